import ./sample { bench, cafe, sight, street, with_lunch }

fn is_too_late(time: Int, strain: Int, needs_lunch: Bool = true) -> Bool {
  places = [sight(1, 5), bench(), cafe(), cafe()]
  tour = with_lunch(street(places, limit: 40), 30, from: 0, until: 100)
  LunchWalks(tour.stops(), tour, Routes(tour))
    .is_too_late(0, Group { time, strain, latest: time, needs_lunch }, tour)
}

test "a group needs time to walk to the nearest lunch place and eat, unless it has eaten" {
  expect not is_too_late(50, strain: 20)
  expect is_too_late(51, strain: 20)
  expect not is_too_late(51, strain: 20, needs_lunch: false)
}

test "a tired group needs time for a rest on the way too" {
  expect not is_too_late(40, strain: 21)
  expect is_too_late(41, strain: 21)
}
