import ./tour { Place, Stop }

const gate = 0
const tower = 1
const park = 2

fn town(max_between_rests: Int) -> Tour {
  Tour {
    places: [
      Place { name: "Gate" },
      Place { name: "Tower", stop: Stop { interest: 7, visit_minutes: 20, slots: [15, 35] } },
      Place { name: "Park", has_seating: true, stop: Stop { interest: 2, visit_minutes: 10 } },
    ],
    walks: Map.of_pairs([((gate, tower), 10), ((tower, park), 5), ((park, gate), 30)]),
    start: gate,
    start_time: 0,
    finish: gate,
    finish_by: 100,
    rest_minutes: 10,
    max_between_rests,
  }
}

// Makes steps that follow each other from minute 0, given the length of each.
fn day(parts: [(Activity, Int, Int)]) -> List<Step> {
  var steps = List<Step>(), now = 0
  for (activity, place, minutes) in parts {
    steps.push(Step { activity, place, begins: now, ends: now + minutes })
    now += minutes
  }

  steps
}

// Stands in line at the tower, tours it, and then spends `minutes` in the park.
fn tower_then_park(in_line: Int, in_park: Activity, minutes: Int) -> List<Step> {
  day([
    (:walk, tower, 10),
    (:wait, tower, in_line),
    (:visit, tower, 20),
    (:walk, park, 5),
    (in_park, park, minutes),
    (:walk, gate, 30),
  ])
}

test "walking, standing in line and touring count toward the limit, which may be met exactly" {
  steps = tower_then_park(5, :wait, 10)
  expect Itinerary.check(town(40), steps).interest() == 7
  expect Itinerary.check(town(39), steps) fails :too_long_without_rest
}

test "a short wait, a wait with no seats and a visit aren't rests" {
  expect longest_stretch(town(40), tower_then_park(5, :wait, 9)) == 79
  expect longest_stretch(town(40), tower_then_park(25, :wait, 10)) == 60
  expect longest_stretch(town(40), tower_then_park(5, :visit, 10)) == 80
}

test "a timed stop is entered at a slot, and not a minute before or after" {
  expect Itinerary.check(town(99), tower_then_park(each(4, 6), :wait, 10)) fails :impossible_step
}

test "the day may end at the finish time, but not later or elsewhere" {
  expect Itinerary.check(town(100), tower_then_park(25, :visit, 10)).interest() == 9
  expect Itinerary.check(town(100), tower_then_park(25, :wait, 11)) fails :bad_finish
  expect Itinerary.check(town(100), day([(:walk, tower, 10)])) fails :bad_finish
}

test "a step that can't be taken is refused" {
  steps = each(
    day([(:walk, tower, 9)]),
    day([(:walk, park, 30)]),
    day([(:wait, park, 10)]),
    day([(:wait, 3, 10)]),
    day([(:visit, gate, 0)]),
    tower_then_park(5, :visit, 9),
  )
  expect Itinerary.check(town(100), steps) fails :impossible_step
}

test "time can't go missing" {
  var steps = tower_then_park(5, :wait, 10)
  _ = steps.remove(1)
  expect Itinerary.check(town(100), steps) fails :gap
}

test "a stop isn't toured twice" {
  steps = day([
    (:walk, tower, 10),
    (:walk, park, 5),
    (:visit, park, 10),
    (:visit, park, 10),
    (:walk, gate, 30),
  ])
  expect Itinerary.check(town(100), steps) fails :repeated_stop
}

// The group can only eat in the park.
fn town_with_lunch(minutes: Int, from: Int, until: Int) -> Tour {
  var tour = Tour { ..town(100), lunch: Lunch { minutes, from, until } }
  tour.places[park].is_lunch_place = true
  tour
}

test "lunch needs its full time within both the rest and the lunch hours" {
  steps = tower_then_park(5, :wait, 20)  // The rest is from 40 to 60.
  for (from, until) in [(0, 100), (0, 55), (45, 100), (42, 57)] {
    expect Itinerary.check(town_with_lunch(15, from, until), steps) succeeds
  }

  for (from, until) in [(0, 54), (46, 100), (42, 56)] {
    expect Itinerary.check(town_with_lunch(15, from, until), steps) fails :no_lunch
  }

  expect Itinerary.check(town_with_lunch(21, 0, 100), steps) fails :no_lunch
}

test "a visit isn't lunch, and nor is a rest where the group can't eat" {
  var tour = town_with_lunch(10, 0, 100)
  expect Itinerary.check(tour, tower_then_park(5, :wait, 10)) succeeds
  expect Itinerary.check(tour, tower_then_park(5, :visit, 10)) fails :no_lunch

  tour.places[park].is_lunch_place = false
  expect Itinerary.check(tour, tower_then_park(5, :wait, 10)) fails :no_lunch
}

test "exactly early_minutes at the door is enough, and a stop without slots needs none" {
  steps = tower_then_park(5, :visit, 10)
  expect Itinerary.check(Tour { ..town(100), early_minutes: 5 }, steps) succeeds
  expect Itinerary.check(Tour { ..town(100), early_minutes: 6 }, steps) fails :not_early_enough
}

test "waiting elsewhere, passing by and meeting at the slot aren't being early" {
  var tour = Tour { ..town(100), finish: tower, early_minutes: 5 }
  tour.walks[(park, tower)] = 5
  elsewhere = day([(:wait, gate, 5), (:walk, tower, 10), (:visit, tower, 20)])
  expect Itinerary.check(tour, elsewhere) fails :not_early_enough

  passing_by = day([
    (:walk, tower, 10),
    (:wait, tower, 15),
    (:walk, park, 5),
    (:walk, tower, 5),
    (:visit, tower, 20),
  ])
  expect Itinerary.check(tour, passing_by) fails :not_early_enough

  at_once = Step { activity: :visit, place: tower, begins: 15, ends: 35 }
  expect Itinerary.check(Tour { ..tour, start: tower, start_time: 15 }, [
    at_once,
  ]) fails :not_early_enough
}
