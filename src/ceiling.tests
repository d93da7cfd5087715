import ./model { TourKind, best_by_brute_force }
import ./sample { corner, sight, street, with_lunch, with_seats }

// The ceiling for a group that has toured the street's first place by minute 0.
fn gain_from_first(tour: Tour) -> Int {
  routes = Routes(tour)
  ceilings = Ceilings(tour.stops(), tour, routes)
  ceilings.gain(0, Group.at_start(tour), ceilings.prospects, tour, routes)
}

test "the ceiling is exact when the other stops just fit, and falls when they don't" {
  places = [sight(50, 0), sight(8, 10), sight(6, 10), sight(4, 10)]
  expect gain_from_first(street(places, finish_by: 60)) == 18
  expect gain_from_first(street(places, finish_by: 59)) == 17
  expect gain_from_first(street(places, finish_by: 60, limit: 30)) == 15
}

test "a stop whose last slot is out of reach adds nothing" {
  expect gain_from_first(street([sight(1, 0), sight(8, 10, [10]), corner()])) == 8
  expect gain_from_first(street([sight(1, 0), sight(8, 10, [9, 990]), corner()])) == 0
}

test "rests are taken out of the time that's left" {
  group = Group { time: 0, strain: 10, latest: 0 }
  on_foot = [20, 25, 30, 31, 60, 70, 71].map(finish_by => {
    most_minutes_on_foot(group, street([corner()], finish_by, limit: 30))
  })

  expect on_foot == [20, 20, 20, 21, 50, 50, 51]
}

test "so is lunch, as one of those rests, until it has been eaten" {
  tour = with_lunch(street([corner()], finish_by: 100, limit: 30), 40, from: 0, until: 100)
  fed = Group { time: 0, strain: 0, latest: 0 }
  expect most_minutes_on_foot(fed, tour) == 80
  expect most_minutes_on_foot(Group { ..fed, needs_lunch: true }, tour) == 60
}

test "a timed stop is charged for being early, with or without seating" {
  timed = each(sight(8, 10, [15]), with_seats(sight(8, 10, [15])))
  tour = Tour { ..street([sight(50, 0), timed, sight(4, 10)]), early_minutes: 5 }
  expect gain_from_first(Tour { ..tour, finish_by: 45 }) == 12
  expect gain_from_first(Tour { ..tour, finish_by: 44 }) == 11
}

test "each rest gives back its overlap, but no more than its length" {
  tour = with_lunch(street([corner()], finish_by: 100, limit: 30), 40, from: 0, until: 100)
  hungry = Group.at_start(tour)
  expect [4, 15, 50].map(overlap => most_minutes_on_foot(hungry, tour, overlap)) == [64, 75, 100]
  expect most_minutes_on_foot(Group { ..hungry, needs_lunch: false }, tour, overlap: 4) == 88
}

test "the ceiling is never below what the model gains after the same stop" {
  set_time_limit(120s)
  (batch, kind) = (each(0..8), each(TourKind.all))
  for seed in batch * 500..(batch + 1) * 500 {
    var tour = kind.draw(u64(seed))
    if tour.places[tour.start].stop is none { continue }
    routes = Routes(tour)
    ceilings = Ceilings(tour.stops(), tour, routes)
    ceiling = ceilings.gain(tour.start, Group.at_start(tour), ceilings.prospects, tour, routes)

    tour.places[tour.start].stop = none  // It has been toured.
    if best_by_brute_force(tour) is some(best) { expect (seed, best.interest) <= (seed, ceiling) }
  }
}
