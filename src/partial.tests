import ./sample { bench, corner, sight, street }

fn rests_from_start(tour: Tour, seats: [PlaceId]) -> List<Frozen<Partial>> {
  with_rests([Partial.at_start(tour)], seats.map(seat => Sitting { seat }), tour, Routes(tour))
}

test "a distant seat is reached by resting on the way, and only as often as needed" {
  tour = street([corner(), bench(), bench(), bench(), corner(), corner(), bench()], limit: 20)
  plans = rests_from_start(tour, [1, 2, 3, 6])
  expect plans.map(plan => (plan.place, plan.group.time)) == [(0, 0), (1, 20), (2, 30), (3, 50)]
  expect plans[3].moves() == [Move { place: 1, action: :rest }, Move { place: 3, action: :rest }]
}

test "later slots aren't tried once one has been turned down" {
  tour = street([bench(), sight(1, 5, [20, 40, 60])])
  stop = tour.places[1].stop else panic("it's a sight")
  ways = visits(rests_from_start(tour, [0]), 1, stop, tour, Routes(tour), group => group.time != 45)
  expect ways.map(way => way.group.time) == [25]
}

test "a visit is kept if it's sooner or leaves the group fresher" {
  tour = street([corner(), bench(), sight(1, 5, [20, 40, 60])])
  stop = tour.places[2].stop else panic("it's a sight")
  ways = visits(rests_from_start(tour, [1]), 2, stop, tour, Routes(tour), _ => true)
  expect ways.map(way => (way.group.time, way.group.strain)) == [(25, 25), (45, 15), (65, 15)]
}
