// The quickest ways between places, which may lead through other places.
import graph
import parallel
import ./tour { PlaceId, Tour }

// There are routes from the places where a group may halt: the start, the stops and the seats.
pub type Routes { from: List<graph.ShortestPaths?> }

pub fn Routes.new(tour: Tour) -> Routes {
  network = network_of(tour)
  costs = tour.walks.map((_, minutes) => u32(minutes))

  from = parallel.filled_by(tour.places.size, id => {
    place = tour.places[id]
    may_halt = id == tour.start or place.has_seating or place.stop is not none

    // allow(slow-guard): the guard only looks at the one start.
    if may_halt { some(network.shortest_paths([id], costs)) } else { none }
  })

  Routes { from }
}

fn Routes.paths(self, from: PlaceId) -> read graph.ShortestPaths {
  @from[from] else panic("a route begins where a group may halt")
}

// Returns none if no walks lead there.
pub fn Routes.minutes(self, from: PlaceId, to: PlaceId) -> Int? { @paths(from).cost(to) }

// The places along the way, including both ends.
pub fn Routes.places(self, from: PlaceId, to: PlaceId) -> List<PlaceId>? {
  path = try @paths(from).path(to)
  path.nodes.map(node => PlaceId(node))
}

// The places that no walks lead to from the start, however long the day.
pub fn cut_off_places(tour: Tour) -> List<PlaceId> {
  var places = List<PlaceId>()

  // allow(slow-guard): the guard only looks at the one start.
  for id, is_reached in network_of(tour).graph.reached([tour.start]) {
    if not is_reached { places.push(id) }
  }

  places
}

// Its edges are numbered in the order of `tour.walks`.
fn network_of(tour: Tour) -> graph.Network {
  ends: List<(Int, Int)> = tour.walks.map(((from, to), _) => (from, to))
  graph.Network.from_edges(tour.places.size, ends)
    else panic("a tour's walks are between its places")
}
