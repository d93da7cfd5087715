import /test/exhaustive { most_interest }
import /test/towns { random_town, with_lunch_between }
import ./model { Best, TourKind, best_by_brute_force }
import ./tour { Place }
import ./sample { bench, cafe, corner, sight, street, with_lunch, with_seats }

fn summary(day: Itinerary) -> Best {
  last = day.steps.last() else panic("a plan has a stop")
  Best { interest: day.interest(), finish_time: last.ends }
}

fn best_plan(tour: Tour) -> Itinerary? {
  outcome = plan(tour, () => false)
  expect outcome.ending == :complete
  outcome.best
}

fn best_interest(tour: Tour) -> Int? { best_plan(tour).map(day => day.interest()) }

fn is_honest(outcome: Outcome, tour: Tour) -> Bool {
  found = outcome.best.map(day => day.interest())
  outcome.ending != :complete or found == best_by_brute_force(tour).map(best => best.interest)
}

fn plan_in_turns(tour: Tour, turns: Int) -> Outcome {
  var asked = 0
  plan(tour, () => {
    asked += 1
    asked > turns
  })
}

// Checks all of the search's verdict, and the total of the planner that the scripts use.
fn expect_agreement_with_model(kind: TourKind, seed: u64, max_places: Int = 6) {
  tour = kind.draw(seed, max_places)
  expected = best_by_brute_force(tour)
  outcome = plan(tour, () => false)
  expect (seed, outcome.ending) == (seed, :complete)
  expect (seed, outcome.best.map(day => summary(day))) == (seed, expected)
  expect (seed, most_interest(tour)) == (seed, expected.map(best => best.interest))

  is_only_lunch = expected is none and best_by_brute_force(tour.without_lunch()) is not none
  expect (seed, outcome.without_lunch is not none) == (seed, is_only_lunch)
}

test "the plan has the most interest, and none is found only if none exists" (seed: u64) {
  expect_agreement_with_model(each(TourKind.all), seed)
}

test "a search that's stopped never passes off a lesser plan as the best" (seed: u64, turns: u8) {
  tour = each(TourKind.all).draw(seed)
  expect is_honest(plan_in_turns(tour, turns % 32), tour)
}

test "nor does a search that runs out of room" (seed: u64, extra: u8) {
  tour = each(TourKind.all).draw(seed)
  expect is_honest(plan(tour, () => false, max_width: 1 + Int(extra) % 4), tour)
}

test "nor does one that's stopped, or runs out of room, in a wide pass" {
  set_time_limit(120s)

  // Each of these towns hides its best plan from every pass up to this width.
  (seed, stop_count, too_narrow) = each((26, 10, 64), (65, 10, 256), (1, 12, 1024))
  tour = random_town(u64(seed), stop_count)
  most = most_interest(tour) else panic("the town has a plan")

  var narrow_turns = 0
  narrow = plan(tour, max_width: too_narrow, should_stop: () => {
    narrow_turns += 1
    false
  })

  expect narrow.ending == :out_of_room and narrow.best?.interest() is some(found) and found < most

  // Stop it a few times in each pass, and once just as the next wider one begins.
  var turns = 1, earlier = 0
  expect plan_in_turns(tour, narrow_turns + 1).ending == :stopped
  loop {
    outcome = plan_in_turns(tour, turns)
    interest = outcome.best?.interest() else 0
    expect earlier <= interest <= most
    if outcome.ending == :complete {
      expect interest == most
      break
    }

    (turns, earlier) = (turns + 1 + turns / 2, interest)
  }
}

test "a search that's cut short keeps its best plan so far, and says why it ended" {
  // There's time for three and a half visits, so the ceilings stay above the best plan.
  tour = street(List.filled(8, sight(10, 20)), finish_by: 140)
  stopped = plan_in_turns(tour, 2)
  expect stopped.ending == :stopped and stopped.best is not none
  narrow = plan(tour, () => false, max_width: 1)
  expect narrow.ending == :out_of_room and narrow.best is not none
}

test "two lesser stops beat one great one" {
  places = [corner(), sight(5, 30), sight(3, 15), sight(3, 15)]
  expect best_interest(street(places, finish_by: 60)) == 6
  expect best_interest(street(places, finish_by: 59)) == 3
}

test "a long wait for a slot needs a seat" {
  gallery = sight(1, 10, [100])
  expect best_interest(street([corner(), gallery], limit: 30)) is none
  expect best_interest(street([corner(), with_seats(gallery)], limit: 30)) == 1
  expect best_interest(street([bench(), gallery], limit: 30)) == 1
}

test "a seated wait that's a minute too short isn't a rest" {
  expect best_interest(street([corner(), with_seats(sight(1, 20, [20]))], limit: 25)) == 1
  expect best_interest(street([corner(), with_seats(sight(1, 20, [19]))], limit: 25)) is none
}

test "a later slot is taken when the first would mean standing too long at the next stop" {
  places = [bench(), sight(1, 5, [20, 80]), sight(1, 5, [100])]
  expect best_interest(street(places, finish_by: 105, limit: 35)) == 2
}

test "the group goes back to the same bench as often as it needs" {
  places = [sight(1, 10), bench(), sight(1, 10)]
  tour = Tour { ..street(places, limit: 30), start: 1, finish: 1 }
  expect best_interest(tour) == 2
}

test "a stop is left out if the finish can't be reached after it" {
  expect best_interest(street([corner(), sight(1, 10), corner()], limit: 30)) == 1
  expect best_interest(street([corner(), sight(1, 11), corner()], limit: 30)) is none
}

test "lunch is a rest, and the group may rest on its way there and back" {
  expect best_interest(
    with_lunch(street([sight(1, 20), cafe(), sight(1, 20)], finish_by: 90, limit: 30), 30, 30, 60)
  ) == 2

  far = Tour { ..street([sight(1, 0), bench(), cafe()], limit: 10), finish: 0 }
  expect best_plan(with_lunch(far, 30, 30, 60)).map(day => summary(day))
    == Best { interest: 1, finish_time: 90 }
  expect best_interest(with_lunch(far, 30, 29, 59)) is none
}

test "lunch may be at the start or the finish, and is waited for" {
  at_start = with_lunch(street([cafe(), sight(1, 5)], limit: 15), 30, 100, 200)
  expect best_plan(at_start).map(day => summary(day)) == Best { interest: 1, finish_time: 145 }
  at_finish = with_lunch(street([sight(1, 5), cafe()], limit: 15), 30, 100, 200)
  expect best_plan(at_finish).map(day => summary(day)) == Best { interest: 1, finish_time: 130 }
}

test "a visit isn't lunch, and lunch alone isn't a tour" {
  market = Place { ..cafe(), stop: sight(4, 30).stop }
  expect best_interest(with_lunch(street([market], finish_by: 60), 30, 0, 60)) == 4
  expect best_interest(with_lunch(street([market], finish_by: 59), 30, 0, 60)) is none
}

test "standing at the door counts toward the limit, even after a long rest" {
  tour = street([bench(), sight(1, 10, [100])], limit: 30)
  expect best_interest(Tour { ..tour, early_minutes: 10 }) == 1
  expect best_interest(Tour { ..tour, early_minutes: 11 }) is none
}

test "a rest at the door counts toward being early, whichever is longer" {
  tour = street([corner(), with_seats(sight(1, 20, [25]))], limit: 20)
  expect best_interest(Tour { ..tour, early_minutes: each(1, 10, 15) }) == 1
  expect best_interest(Tour { ..tour, early_minutes: 16 }) is none
}

test "so does lunch there, along with the wait for the lunch hours" {
  museum = Place { ..cafe(), stop: sight(1, 20, [70]).stop }
  tour = with_lunch(street([corner(), museum]), 30, from: 40, until: 70)
  expect best_interest(Tour { ..tour, early_minutes: 60 }) == 1
  expect best_interest(Tour { ..tour, early_minutes: 61 }) is none
}

test "a group that can never be early enough still tours the stops without slots" {
  tour = street([sight(1, 5), with_seats(sight(7, 5, [500]))])
  expect best_interest(Tour { ..tour, early_minutes: u32.max_value() }) == 1
}

// Some slips only show in one tour in thousands, which is more than a generated test tries.
test "the search, and the planner that the scripts use, agree with the model on many tours" {
  set_time_limit(120s)
  (kind, batch) = (each(TourKind.all), each(0..8))
  max_places = if kind is :plain { 7 } else { 6 }  // The model is slower on the other kinds.
  for seed in batch * 500..(batch + 1) * 500 {
    expect_agreement_with_model(kind, u64(seed), max_places)
  }
}

test "a large town with no way to the finish is soon found to have no plan" {
  // The last two places have no seats, so the finish is too far from the last rest.
  places = List.filled_by(42, id => if id < 40 { with_seats(sight(1, 5)) } else { corner() })
  outcome = plan_in_turns(street(places, limit: 15), 100)
  expect outcome.ending == :complete and outcome.best is none
}

test "a large town with no time for lunch is soon found to have a tour without it" {
  places =
    List.filled_by(42, id => if id < 41 { with_seats(sight(1 + id % 7, 25)) } else { cafe() })
  outcome = plan_in_turns(with_lunch(street(places), 30, from: 0, until: 100), 100)
  expect outcome.ending == :complete and outcome.best is none and outcome.without_lunch is not none
}

test "a search that's stopped doesn't guess whether a tour would fit without lunch" {
  tour = with_lunch(street([sight(1, 5), cafe()]), 30, from: 0, until: 30)
  outcome = plan_in_turns(tour, each(0..3))
  expect outcome.ending == :stopped and outcome.best is none and outcome.without_lunch is none
  expect plan_in_turns(tour, 3).without_lunch is not none
}

test "even the narrowest search doesn't tour through lunch and lose the afternoon" {
  tour = with_lunch_between(12 * 60, 13 * 60, random_town(u64(each(0..4)), 60, nearest: 8))
  day = plan(tour, () => false, max_width: 1).best else panic("the town has a plan")
  expect day.steps.any(step => step.activity is :visit and step.begins >= 15 * 60)
}
