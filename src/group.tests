import ./sample { corner, street, with_lunch }

fn tour_with_limit_30() -> Tour { street([corner()], finish_by: 100, limit: 30) }

test "a group may reach its limit and the finish time, but not pass them" {
  tour = tour_with_limit_30()
  group = Group.at_start(tour)
  expect group.after(30, tour) == Group { time: 30, strain: 30, latest: 30 }
  expect group.after(31, tour) is none

  late = Group { ..group, time: 90, latest: 90 }
  expect late.after(10, tour) is not none and late.after(11, tour) is none
  expect late.after_rest(tour) == Group { time: 100, strain: 0, latest: 100 }
  expect Group { ..group, time: 91, latest: 91 }.after_rest(tour) is none
}

test "a group stands in line for a slot unless it can linger" {
  tour = tour_with_limit_30()
  standing = Group { time: 20, strain: 5, latest: 20 }
  expect standing.at_slot(19, tour) is none
  expect standing.at_slot(45, tour) == Group { time: 45, strain: 30, latest: 45 }
  expect standing.at_slot(46, tour) is none

  lingering = Group { ..standing, latest: 100 }
  expect lingering.at_slot(90, tour) == Group { time: 90, strain: 5, latest: 90 }
}

test "a group that can linger for some times only stands from the last of them" {
  group = Group { time: 20, strain: 5, latest: 40, gap: 10 }
  expect [20, 29, 30, 40, 55].map(time => group.standing_until(time)) == [0, 9, 0, 0, 15]
  expect group.at_slots(23, 20, 90, tour_with_limit_30())
    == Group { time: 23, strain: 8, latest: 43, gap: 20 }
  expect group.at_slots(23, 20, 42, tour_with_limit_30())
    == Group { time: 23, strain: 8, latest: 23 }
}

test "being earlier and fresher is only sure to be as good for a group that can linger" {
  early = Group { time: 20, strain: 5, latest: 20 }
  late = Group { time: 40, strain: 10, latest: 40 }
  expect not early.is_as_good_as(late)
  expect Group { ..early, latest: 100 }.is_as_good_as(late)
  expect early.is_as_good_as(Group { ..late, strain: 25 })
  expect not early.is_as_good_as(Group { ..late, strain: 25, latest: 100 })
}

test "a group waits for the lunch hours, and has to have eaten by their end and the day's" {
  tour = with_lunch(tour_with_limit_30(), 20, from: 40, until: 70)
  hungry = Group.at_start(tour)
  expect hungry.needs_lunch and hungry.after_rest(tour)?.needs_lunch == true
  expect hungry.after_lunch(tour) == Group { time: 60, strain: 0, latest: 100 }
  expect Group { ..hungry, time: 50, latest: 50 }.after_lunch(tour)?.time == 70
  expect Group { ..hungry, time: 51, latest: 51 }.after_lunch(tour) is none
  expect hungry.after_lunch(Tour { ..tour, finish_by: 59 }) is none
}

test "a group that still needs lunch is never as good as one that has had it" {
  fed = Group { time: 20, strain: 5, latest: 100 }
  hungry = Group { ..fed, needs_lunch: true }
  expect fed.is_as_good_as(hungry)
  expect not Group { ..hungry, time: 0, strain: 0 }.is_as_good_as(fed)
}
