import ./sample { corner, street, with_lunch }

fn tour_with_limit_30() -> Tour { street([corner()], finish_by: 100, limit: 30) }

test "a group may reach its limit and the finish time, but not pass them" {
  tour = tour_with_limit_30()
  group = Group.at_start(tour)
  expect group.after(30, tour) == Group { time: 30, strain: 30, can_linger: false }
  expect group.after(31, tour) is none

  late = Group { ..group, time: 90 }
  expect late.after(10, tour) is not none and late.after(11, tour) is none
  expect late.after_rest(tour) == Group { time: 100, strain: 0, can_linger: true }
  expect Group { ..group, time: 91 }.after_rest(tour) is none
}

test "a group stands in line for a slot unless it can linger" {
  tour = tour_with_limit_30()
  standing = Group { time: 20, strain: 5, can_linger: false }
  expect standing.at_slot(19, tour) is none
  expect standing.at_slot(45, tour) == Group { time: 45, strain: 30, can_linger: false }
  expect standing.at_slot(46, tour) is none

  lingering = Group { ..standing, can_linger: true }
  expect lingering.at_slot(90, tour) == Group { time: 90, strain: 5, can_linger: false }
}

test "being earlier and fresher is only sure to be as good for a group that can linger" {
  early = Group { time: 20, strain: 5, can_linger: false }
  late = Group { time: 40, strain: 10, can_linger: false }
  expect not early.is_as_good_as(late)
  expect Group { ..early, can_linger: true }.is_as_good_as(late)
  expect early.is_as_good_as(Group { ..late, strain: 25 })
  expect not early.is_as_good_as(Group { ..late, strain: 25, can_linger: true })
}

test "a group waits for the lunch hours, and has to have eaten by their end and the day's" {
  tour = with_lunch(tour_with_limit_30(), 20, from: 40, until: 70)
  hungry = Group.at_start(tour)
  expect hungry.needs_lunch and hungry.after_rest(tour)?.needs_lunch == true
  expect hungry.after_lunch(tour) == Group { time: 60, strain: 0, can_linger: true }
  expect Group { ..hungry, time: 50 }.after_lunch(tour)?.time == 70
  expect Group { ..hungry, time: 51 }.after_lunch(tour) is none
  expect hungry.after_lunch(Tour { ..tour, finish_by: 59 }) is none
}

test "a group that still needs lunch is never as good as one that has had it" {
  fed = Group { time: 20, strain: 5, can_linger: true }
  hungry = Group { ..fed, needs_lunch: true }
  expect fed.is_as_good_as(hungry)
  expect not Group { ..hungry, time: 0, strain: 0 }.is_as_good_as(fed)
}
