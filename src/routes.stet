// The quickest ways between places, which may lead through other places.
import graph
import ./tour { PlaceId, Tour }

// There are routes from the places where a group may halt: the start, the stops and the seats.
pub type Routes { from: List<graph.ShortestPaths?> }

pub fn Routes.new(tour: Tour) -> Routes {
  ends: List<(Int, Int)> = tour.walks.map(((from, to), _) => (from, to))
  network = graph.Network.from_edges(tour.places.size, ends)
    else panic("a tour's walks are between its places")
  costs = tour.walks.map((_, minutes) => u32(minutes))

  var from = List<graph.ShortestPaths?>()
  for id, place in tour.places {
    may_halt = id == tour.start or place.has_seating or place.stop is not none
    from.push(if may_halt { network.shortest_paths([id], costs) } else { none })
  }

  Routes { from }
}

fn Routes.paths(self, from: PlaceId) -> read graph.ShortestPaths {
  @from[from] else panic("a route begins where a group may halt")
}

// Returns none if no walks lead there.
pub fn Routes.minutes(self, from: PlaceId, to: PlaceId) -> Int? { @paths(from).cost(to) }

// The places along the way, including both ends.
pub fn Routes.places(self, from: PlaceId, to: PlaceId) -> List<PlaceId>? {
  path = try @paths(from).path(to)
  path.nodes.map(node => PlaceId(node))
}
