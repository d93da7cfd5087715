// The quickest ways between places, which may lead through other places.
import graph
import parallel
import ./tour { PlaceId, Tour, minutes_in_day }

// There are routes from the places where a group may halt: the start, the stops and the seats.
pub type Routes { from: List<graph.ShortestPaths?> }

// What `minutes` returns, and none for a place that has no routes.
pub spec fn Routes.distance(self, from: PlaceId, to: PlaceId) -> Size? {
  if from < @from.size and @from[from] is some(paths) { length_of(paths, to) } else { none }
}

// Within a day, no way along the tour's walks is quicker than a route, or leads where none does.
pub spec fn Routes.are_quickest(self, tour: Tour) -> Bool {
  opaque
  @from.size == tour.places.size and every from, paths in @from {
    if paths is some(found) {
      are_quickest_from(found, from, tour)
    } else {
      not tour.may_halt_at(from)
    }
  }
}

// The graph library doesn't claim that a cost is a Size, so `minutes` has a guard for that.
spec fn length_of(paths: graph.ShortestPaths, to: PlaceId) -> Size? {
  (try paths.cost(to)).clamp(0, 1 << 56)
}

spec fn are_quickest_from(paths: graph.ShortestPaths, from: PlaceId, tour: Tour) -> Bool {
  length_of(paths, from) == 0 and every (near, far), minutes in tour.walks {
    if length_of(paths, near) is some(to_near) and to_near <= minutes_in_day {
      length_of(paths, far) is some(to_far) and to_far <= to_near + minutes
    }
  }
}

pub fn Routes.new(tour: Tour) -> Routes {
  claim result.are_quickest(tour)

  network = network_of(tour)
  costs = tour.walks.map((_, minutes) => u32(minutes))

  from = parallel.filled_by(tour.places.size, id => {
    if tour.may_halt_at(id) { some(paths_from(id, network, costs, tour)) } else { none }
  })

  Routes { from }
}

fn paths_from(
  from: PlaceId,
  network: graph.Network,
  costs: [u32],
  tour: Tour,
) -> graph.ShortestPaths {
  claim if has_every_walk(network, tour) and every edge, walk in tour.walks.entry_list() {
    costs.get(edge) is some(cost) and cost == walk.value
  } {
    are_quickest_from(result, from, tour)
  }

  // allow(slow-guard): the guard only looks at the one start.
  paths = network.shortest_paths([from], costs)
  prove every edge, walk in tour.walks.entry_list() {
    if network.has_numbered_edge(walk.key.0, walk.key.1, edge) and paths.has_path(walk.key.0) {
      edge < costs.size and paths.cost_spec(walk.key.1) <= paths.cost_spec(walk.key.0) + costs[edge]
    }
  }

  paths
}

spec fn has_every_walk(network: graph.Network, tour: Tour) -> Bool {
  every edge, walk in tour.walks.entry_list() {
    network.has_numbered_edge(walk.key.0, walk.key.1, edge)
  }
}

pub proof fn Routes.stay_put(self, tour: Tour, place: PlaceId) {
  require @are_quickest(tour) and place < tour.places.size and tour.may_halt_at(place)

  claim @distance(place, place) == 0
}

fn Routes.paths(self, from: PlaceId) -> read graph.ShortestPaths {
  @from[from] else panic("a route begins where a group may halt")
}

// Returns none if no walks lead there.
pub fn Routes.minutes(self, from: PlaceId, to: PlaceId) -> Size? {
  claim result == @distance(from, to)

  Size(try @paths(from).cost(to))
}

// The places along the way, including both ends.
pub fn Routes.places(self, from: PlaceId, to: PlaceId) -> List<PlaceId>? {
  path = try @paths(from).path(to)
  path.nodes.map(node => PlaceId(node))
}

// The places that no walks lead to from the start, however long the day.
pub fn cut_off_places(tour: Tour) -> List<PlaceId> {
  var places = List<PlaceId>()

  // allow(slow-guard): the guard only looks at the one start.
  for id, is_reached in network_of(tour).graph.reached([tour.start]) {
    if not is_reached { places.push(id) }
  }

  places
}

// Its edges are numbered in the order of `tour.walks`.
fn network_of(tour: Tour) -> graph.Network {
  claim has_every_walk(result, tour)

  ends: List<(Int, Int)> = tour.walks.map(((from, to), _) => (from, to))
  graph.Network.from_edges(tour.places.size, ends)
    else panic("a tour's walks are between its places")
}
