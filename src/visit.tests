import ./rest { Sitting, with_rests }
import ./run { runs_in }
import ./sample { bench, corner, sight, street }

// The ways to tour the stop, once the group has had the chance to rest at `seat`.
fn visits_to(
  place: PlaceId,
  seat: PlaceId,
  tour: Tour,
  is_promising: fn(Group) -> Bool,
) -> List<Partial> {
  stop = tour.places[place].stop else panic("it's a sight")
  routes = Routes(tour)
  plans = with_rests([Partial.at_start(tour)], [Sitting { seat }], tour, routes)
  visits(plans, place, stop, runs_in(stop.slots), tour, routes, is_promising)
}

test "later slots aren't tried once one has been turned down" {
  tour = street([bench(), sight(1, 5, [20, 21, 40, 41, 60])])
  ways = visits_to(1, seat: 0, tour: tour, is_promising: group => group.time != 45)
  expect ways.map(way => (way.group.time, way.group.latest)) == [(25, 26)]
}

test "a visit is kept if it's sooner or leaves the group fresher" {
  tour = street([corner(), bench(), sight(1, 5, [20, 40, 60])])
  ways = visits_to(2, seat: 1, tour: tour, is_promising: _ => true)
  expect ways.map(way => way.group) == [
    Group { time: 25, strain: 25, latest: 25 },
    Group { time: 45, strain: 15, latest: 65, gap: 20 },
  ]
}

test "one visit stands for a whole day of slots, and its moves can be put off to any of them" {
  tour = street([bench(), sight(1, 5, List.filled_by(900, minute => 20 + minute))])
  [way] = visits_to(1, seat: 0, tour: tour, is_promising: _ => true) else panic("there's one way")
  expect way.moves(delay: 77)
    == [Move { place: 0, action: :rest }, Move { place: 1, action: :visit_at(97, :stand) }]
}
