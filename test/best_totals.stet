// Runs the built program, $PROGRAM, on towns of a real size. When it says that no plan has more, or
// that nothing fits, a planner that tries every set of stops has to agree. Each timetable is
// followed too.
import /src/tour { Tour }
import ./command { check, check_plan, check_settled }
import ./towns { hard_town, random_town, with_lunch_between }

fn main() {
  for seed in 0..30 { check("12 stops, town {seed}", random_town(u64(seed), 12)) }
  for seed in 0..3 { check("18 stops, town {seed}", random_town(u64(seed), 18)) }
  check("18 stops with every walk listed", random_town(3, 18, nearest: 30))

  // README.md says that a guide can count on these being settled in the usual time. The totals are
  // from `most_interest`, which takes most of a minute over them.
  for (seed, most) in [(1, 81), (2, 75), (3, 80)] {
    check_settled("hard town {seed}", hard_town(u64(seed), 15), most)
  }

  // Lunch is at a booked table, within two hours, or at any time.
  for seed in 0..18 {
    (from, until) = [(750, 795), (720, 840), (540, 1020)][seed % 3]
    check("lunch, town {seed}", with_lunch_between(from, until, random_town(u64(seed), 12)))
  }

  // These are to be settled in the usual time too, and their totals came the same way.
  for (seed, from, until, most) in [(1, 750, 795, 77), (2, 720, 840, 75), (3, 540, 1020, 80)] {
    tour = with_lunch_between(from, until, hard_town(u64(seed), 15))
    check_settled("lunch in hard town {seed}", tour, most)
  }

  // The time at the door is shorter than a rest, as long, longer, or longer than lunch.
  for seed in 0..16 {
    town = Tour { ..random_town(u64(seed), 12), early_minutes: [5, 15, 20, 50][seed % 4] }
    check("early, town {seed}", if seed < 8 { town } else { with_lunch_between(720, 840, town) })
  }

  // Being early mustn't keep the hard towns from being settled in the usual time.
  for (seed, early_minutes, most) in [(1, 5, 79), (2, 10, 75), (3, 20, 79)] {
    tour = Tour { ..with_lunch_between(720, 840, hard_town(u64(seed), 15)), early_minutes }
    check_settled("early in hard town {seed}", tour, most)
  }

  // This town can't be settled, but it gets a plan that has its lunch.
  city = with_lunch_between(750, 795, random_town(1, 1000, nearest: 12))
  check_plan("1,000 stops", city, "LUNCH")

  // A frail group has few plans or none, and they're hard to find.
  for seed in 0..30 {
    tour = Tour { ..random_town(u64(seed), 18), max_between_rests: 12 + seed }
    check("a frail group, town {seed}", tour)
    if seed % 3 == 0 {
      check("a frail group's lunch, town {seed}", with_lunch_between(570, 615, tour))
    }
  }
}
