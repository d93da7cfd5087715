// Finds the plan with the most interest.
//
// The search works in layers: first the plans with one stop, then those with two, and so on. Plans
// that have toured the same stops share a branch, where the ones that are beaten are dropped.
import bitset { BitSet }
import ./itinerary { Itinerary }
import ./partial { Partial, visits, with_rests }
import ./routes { Routes }
import ./schedule { steps_for }
import ./tour { PlaceId, Stop, Time, Tour }

// Returns none if no stop fits.
pub fn plan(tour: Tour) -> Itinerary? {
  var search = Search(tour)
  search.run()
  search.itinerary()
}

// The plans that have toured just these stops, and have done nothing since the last of them.
type Branch { toured: BitSet, interest: Int, arrivals: List<Partial> }

// A plan that only needs the walk to the finish.
type Finished { interest: Int, time: Time, plan: Frozen<Partial> }

type Search {
  tour: read Tour,
  routes: Routes,
  seats: List<PlaceId>,
  stops: List<(PlaceId, Stop)>,
  best: Finished? = none,
}

fn Search.new(tour: Tour) -> Search {
  var seats = List<PlaceId>(), stops = List<(PlaceId, Stop)>()
  for id, place in tour.places {
    if place.has_seating { seats.push(id) }
    if place.stop is some(stop) { stops.push((id, stop)) }
  }

  Search { tour, routes: Routes(tour), seats, stops }
}

fn Search.run(edit self) {
  start = Branch { toured: BitSet(), interest: 0, arrivals: [Partial.at_start(@tour)] }
  var layer: List<Branch> = [start]
  while not layer.is_empty() {
    var next = Map<List<u64>, Branch>()
    for branch in layer {
      plans = with_rests(branch.arrivals, @seats, @tour, @routes)
      if not branch.toured.is_empty() { @try_finishing(plans, branch.interest) }

      for (place, stop) in @stops {
        if branch.toured.has(place) { continue }
        for arrival in visits(plans, place, stop, @tour, @routes) {
          var toured = copy branch.toured
          toured.add(place)
          grown = Branch { toured, interest: branch.interest + stop.interest, arrivals: [] }
          next.get_or_insert(toured.key(), grown).arrivals.push(arrival)
        }
      }
    }

    layer = next.values()
  }
}

// Of two plans with the same interest, the one that finishes sooner is kept.
fn Search.try_finishing(edit self, plans: [Frozen<Partial>], interest: Int) {
  for plan in plans {
    group = plan.walk_to(@tour.finish, @tour, @routes) else continue
    if @best is some(best) and (interest, -group.time) <= (best.interest, -best.time) { continue }
    @best = Finished { interest, time: group.time, plan }
  }
}

fn Search.itinerary(self) -> Itinerary? {
  best = try @best
  Itinerary.check(@tour, steps_for(best.plan.moves(), @tour, @routes)) catch violation {
    panic("the search's plan breaks a rule: {violation}")
  }
}
