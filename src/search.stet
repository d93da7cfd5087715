// Finds the plan with the most interest.
//
// The search works in layers: first the plans with one stop, then those with two, and so on. Plans
// that have toured the same stops share a branch, where the ones that are beaten are dropped. So is
// any plan whose ceiling is below the best so far.
import bitset { BitSet }
import ./ceiling { Ceilings }
import ./itinerary { Itinerary }
import ./partial { Partial, visits, with_rests }
import ./routes { Routes }
import ./schedule { steps_for }
import ./tour { PlaceId, Stop, Time, Tour }

// Returns none if no stop fits.
pub fn plan(tour: Tour) -> Itinerary? {
  var search = Search(tour)
  search.run()
  search.itinerary()
}

// The plans that have toured just these stops, and have done nothing since the last of them.
type Branch { toured: BitSet, interest: Int, arrivals: List<Partial> }

// A plan for the next layer. `parent` is the position of its branch in this one.
type Candidate { parent: Size, plan: Partial, interest: Int }

// A plan that only needs the walk to the finish.
type Finished { interest: Int, time: Time, plan: Frozen<Partial> }

type Search {
  tour: read Tour,
  routes: Routes,
  ceilings: Ceilings,
  seats: List<PlaceId>,
  stops: List<(PlaceId, Stop)>,
  best: Finished? = none,
}

fn Search.new(tour: Tour) -> Search {
  routes = Routes(tour)
  ceilings = Ceilings(tour, routes)
  Search { tour, routes, ceilings, seats: tour.seats(), stops: tour.stops() }
}

fn Search.run(edit self) {
  start = Branch { toured: BitSet(), interest: 0, arrivals: [Partial.at_start(@tour)] }
  var layer: List<Branch> = [start]
  while not layer.is_empty() {
    var candidates = List<Candidate>()
    for parent, branch in layer {
      plans = with_rests(branch.arrivals, @seats, @tour, @routes)
      if not branch.toured.is_empty() { @try_finishing(plans, branch.interest) }
      @each_candidate(parent, branch, plans, candidate => candidates.push(candidate))
    }

    layer = branches_of(candidates, layer)
  }
}

// Offers each way to add a stop to the branch that could still match the best plan.
fn Search.each_candidate(
  self,
  parent: Size,
  branch: Branch,
  plans: [Frozen<Partial>],
  offer: fn(Candidate),
) {
  var arrivals = List<(Partial, Int)>(), reachable = BitSet()
  for (place, stop) in @stops {
    if branch.toured.has(place) { continue }
    for arrival in take visits(plans, place, stop, @tour, @routes) {
      arrivals.push((arrival, branch.interest + stop.interest))
      reachable.add(place)
    }
  }

  // A stop that can't come next can't come later either, since a visit is no rest.
  open = @ceilings.prospects.filter(prospect => reachable.has(prospect.place))
  for (plan, interest) in take arrivals {
    ceiling = interest + @ceilings.gain(plan.place, plan.group, open, @tour, @routes)
    if @best is some(best) and ceiling < best.interest { continue }
    offer(Candidate { parent, plan, interest })
  }
}

fn branches_of(take candidates: List<Candidate>, parents: [Branch]) -> List<Branch> {
  var branches = List<Branch>(), positions = Map<List<u64>, Size>()
  for candidate in take candidates {
    var toured = copy parents[candidate.parent].toured
    toured.add(candidate.plan.place)
    at = positions.get_or_insert(toured.key(), branches.size)
    if at == branches.size {
      branches.push(Branch { toured, interest: candidate.interest, arrivals: [] })
    }

    branches[at].arrivals.push(take candidate.plan)
  }

  branches
}

// Of two plans with the same interest, the one that finishes sooner is kept.
fn Search.try_finishing(edit self, plans: [Frozen<Partial>], interest: Int) {
  for plan in plans {
    group = plan.walk_to(@tour.finish, @tour, @routes) else continue
    if @best is some(best) and (interest, -group.time) <= (best.interest, -best.time) { continue }
    @best = Finished { interest, time: group.time, plan }
  }
}

fn Search.itinerary(self) -> Itinerary? {
  best = try @best
  Itinerary.check(@tour, steps_for(best.plan.moves(), @tour, @routes)) catch violation {
    panic("the search's plan breaks a rule: {violation}")
  }
}
