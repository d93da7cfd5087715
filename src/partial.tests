import ./run { runs_in }
import ./sample { bench, corner, sight, street }

fn rests_from_start(tour: Tour, seats: [PlaceId]) -> List<Frozen<Partial>> {
  with_rests([Partial.at_start(tour)], seats.map(seat => Sitting { seat }), tour, Routes(tour))
}

test "a distant seat is reached by resting on the way, and only as often as needed" {
  tour = street([corner(), bench(), bench(), bench(), corner(), corner(), bench()], limit: 20)
  plans = rests_from_start(tour, [1, 2, 3, 6])
  expect plans.map(plan => (plan.place, plan.group.time)) == [(0, 0), (1, 20), (2, 30), (3, 50)]
  expect plans[3].moves() == [Move { place: 1, action: :rest }, Move { place: 3, action: :rest }]
}

test "a seat that a tired plan can only reach after a rest is taken if that's sooner" {
  tour = street([bench(), bench(), bench()], limit: 30)
  tired = Partial { place: 0, group: Group { time: 0, strain: 25, latest: 0 }, came_by: none }
  late = Partial {
    place: 2,
    group: Group { time: each(29, 31), strain: 0, latest: 31 },
    came_by: none,
  }

  plans = with_rests([tired, late], sittings_in(tour), tour, Routes(tour))
  expect plans[2..].map(plan => (plan.place, plan.group.time)).sorted()
    == [(0, 10), (1, 30), (2, min(late.group.time + 10, 40))]
}

// The ways to tour the stop, once the group has had the chance to rest at `seat`.
fn visits_to(
  place: PlaceId,
  seat: PlaceId,
  tour: Tour,
  is_promising: fn(Group) -> Bool,
) -> List<Partial> {
  stop = tour.places[place].stop else panic("it's a sight")
  plans = rests_from_start(tour, [seat])
  visits(plans, place, stop, runs_in(stop.slots), tour, Routes(tour), is_promising)
}

test "later slots aren't tried once one has been turned down" {
  tour = street([bench(), sight(1, 5, [20, 21, 40, 41, 60])])
  ways = visits_to(1, seat: 0, tour: tour, is_promising: group => group.time != 45)
  expect ways.map(way => (way.group.time, way.group.latest)) == [(25, 26)]
}

test "a visit is kept if it's sooner or leaves the group fresher" {
  tour = street([corner(), bench(), sight(1, 5, [20, 40, 60])])
  ways = visits_to(2, seat: 1, tour: tour, is_promising: _ => true)
  expect ways.map(way => way.group) == [
    Group { time: 25, strain: 25, latest: 25 },
    Group { time: 45, strain: 15, latest: 65, gap: 20 },
  ]
}

test "one visit stands for a whole day of slots, and its moves can be put off to any of them" {
  tour = street([bench(), sight(1, 5, List.filled_by(900, minute => 20 + minute))])
  [way] = visits_to(1, seat: 0, tour: tour, is_promising: _ => true) else panic("there's one way")
  expect way.moves(delay: 77)
    == [Move { place: 0, action: :rest }, Move { place: 1, action: :visit_at(97, :stand) }]
}
