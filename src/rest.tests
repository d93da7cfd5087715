import ./sample { bench, corner, street }

fn rests_from_start(tour: Tour, seats: [PlaceId]) -> List<Frozen<Partial>> {
  with_rests([Partial.at_start(tour)], seats.map(seat => Sitting { seat }), tour, Routes(tour))
}

fn plan_at(place: PlaceId, group: Group, tour: Tour) -> Partial {
  Partial.following(Frozen.of(Partial.at_start(tour)), Move { place, action: :visit }, group)
}

test "a distant seat is reached by resting on the way, and only as often as needed" {
  tour = street([corner(), bench(), bench(), bench(), corner(), corner(), bench()], limit: 20)
  plans = rests_from_start(tour, [1, 2, 3, 6])
  expect plans.map(plan => (plan.place, plan.group.time)) == [(0, 0), (1, 20), (2, 30), (3, 50)]
  expect plans[3].moves() == [Move { place: 1, action: :rest }, Move { place: 3, action: :rest }]
}

test "a seat that a tired plan can only reach after a rest is taken if that's sooner" {
  tour = street([bench(), bench(), bench()], limit: 30)
  tired = plan_at(0, Group { time: 0, strain: 25, latest: 0 }, tour)
  late = plan_at(2, Group { time: each(29, 31), strain: 0, latest: 31 }, tour)
  plans = with_rests([tired, late], sittings_in(tour), tour, Routes(tour))
  expect plans[2..].map(plan => (plan.place, plan.group.time)).sorted()
    == [(0, 10), (1, 30), (2, min(late.group.time + 10, 40))]
}
