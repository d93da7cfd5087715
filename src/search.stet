// Finds the plan with the most interest.
//
// The search works in layers: first the plans with one stop, then those with two, and so on. Plans
// that have toured the same stops share a branch, where the ones that are beaten are dropped. So is
// any plan whose ceiling is below the best so far.
//
// A pass keeps only so many plans in each layer, and each pass is wider than the last. So a good
// plan comes early, and it's known to be the best once a pass drops nothing that could beat it.
import bitset { BitSet }
import ./beam { Beam, Rank, Width }
import ./ceiling { Ceilings }
import ./itinerary { Itinerary }
import ./partial { Partial, visits, with_rests }
import ./routes { Routes }
import ./schedule { steps_for }
import ./tour { PlaceId, Stop, Time, Tour }

// `best` is none if no plan was found. Only a complete search shows that there's nothing better.
pub data Outcome { best: Itinerary?, ending: Ending }
pub type Ending = complete | stopped | out_of_room

// This bounds the search's memory, however long it's given.
const widest_pass = 1 << 20

// Passes go on to this width even when the interest can't be beaten, to look for an earlier finish.
const tie_breaking_width = 1 << 12

// `should_stop` is asked often.
pub fn plan(tour: Tour, should_stop: fn() -> Bool, max_width: Width = widest_pass) -> Outcome {
  var search = Search(tour), width = 1, is_settled = false
  loop {
    highest_dropped = search.pass(width, should_stop) catch Stopped {} {
      return search.outcome(if is_settled { :complete } else { :stopped })
    }

    ceiling = highest_dropped else break
    if search.best is some(best) and best.interest >= ceiling {
      is_settled = true
      if best.interest > ceiling { break }
    }

    if is_settled and width >= min(tie_breaking_width, max_width) { break }
    if width >= max_width { return search.outcome(:out_of_room) }
    width = min(width * 4, max_width)
  }

  search.outcome(:complete)
}

type Stopped {}

// The plans that have toured just these stops, and have done nothing since the last of them.
type Branch { toured: BitSet, interest: Int, arrivals: List<Partial> }

// A plan for the next layer. `parent` is the position of its branch in this one.
type Candidate { parent: Size, plan: Partial, interest: Int }

// A plan that only needs the walk to the finish.
type Finished { interest: Int, time: Time, plan: Frozen<Partial> }

type Search {
  tour: read Tour,
  routes: Routes,
  ceilings: Ceilings,
  seats: List<PlaceId>,
  stops: List<(PlaceId, Stop)>,
  best: Finished? = none,
}

fn Search.new(tour: Tour) -> Search {
  routes = Routes(tour)
  seats = tour.seats()

  // A stop that can't come first can't come later either, since a visit is no rest.
  openings = with_rests([Partial.at_start(tour)], seats, tour, routes)
  stops = tour.stops().filter(((place, stop)) => {
    not visits(openings, place, stop, tour, routes, _ => true).is_empty()
  })

  ceilings = Ceilings(stops, tour, routes)
  Search { tour, routes, ceilings, seats, stops }
}

// Returns the highest ceiling among the plans that there wasn't room for, if there were any.
fn Search.pass(edit self, width: Width, should_stop: fn() -> Bool) -> Int? {
  start = Branch { toured: BitSet(), interest: 0, arrivals: [Partial.at_start(@tour)] }
  var layer: List<Branch> = [start], dropped = List<Int>()
  while not layer.is_empty() {
    var beam = Beam.new<Candidate>(width)
    for parent, branch in layer {
      if should_stop() { fail Stopped {} }
      plans = with_rests(branch.arrivals, @seats, @tour, @routes)

      // More stops can't bring the finish within reach.
      finished = @soonest_finish(plans, branch.interest) else continue
      if not branch.toured.is_empty() and finished.beats(@best) { @best = finished }
      @add_candidates(parent, branch, plans, edit beam)
    }

    if beam.highest_dropped is some(ceiling) { dropped.push(ceiling) }
    layer = branches_of(beam.into_items(), layer)
  }

  dropped.max()
}

// Offers each way to add a stop to the branch that could still match the best plan.
fn Search.add_candidates(
  self,
  parent: Size,
  branch: Branch,
  plans: [Frozen<Partial>],
  edit beam: Beam<Candidate>,
) {
  // A plan below a ceiling that the beam has dropped would be dropped too, and change nothing.
  bar = max(@best?.interest else 0, beam.highest_dropped else 0)
  open = @ceilings.still_open(branch.toured)
  for (place, stop) in @stops {
    if branch.toured.has(place) { continue }
    leave_by = @tour.finish_by - (@routes.minutes(place, @tour.finish) else continue)
    interest = branch.interest + stop.interest
    arrivals = visits(plans, place, stop, @tour, @routes, group => {
      group.time <= leave_by
        and interest + @ceilings.gain(place, group, open, @tour, @routes) >= bar
    })

    for plan in take arrivals {
      ceiling = interest + @ceilings.gain(place, plan.group, open, @tour, @routes)
      beam.offer(Rank { ceiling, time: plan.group.time }, Candidate { parent, plan, interest })
    }
  }
}

fn branches_of(take candidates: List<Candidate>, parents: [Branch]) -> List<Branch> {
  var branches = List<Branch>(), positions = Map<List<u64>, Size>()
  for candidate in take candidates {
    var toured = copy parents[candidate.parent].toured
    toured.add(candidate.plan.place)
    at = positions.get_or_insert(toured.key(), branches.size)
    if at == branches.size {
      branches.push(Branch { toured, interest: candidate.interest, arrivals: [] })
    }

    branches[at].arrivals.push(take candidate.plan)
  }

  branches
}

// Returns none if the finish is out of reach.
fn Search.soonest_finish(self, plans: [Frozen<Partial>], interest: Int) -> Finished? {
  finishes = plans.filter_map(plan => {
    group = try plan.walk_to(@tour.finish, @tour, @routes)
    Finished { interest, time: group.time, plan }
  })

  try finishes.min_by(finished => finished.time)
}

// Of two plans with the same interest, the one that finishes sooner is better.
fn Finished.beats(self, other: Finished?) -> Bool {
  best = other else return true
  (@interest, -@time) > (best.interest, -best.time)
}

fn Search.outcome(self, ending: Ending) -> Outcome {
  best = @best else return Outcome { best: none, ending }
  steps = steps_for(best.plan.moves(), @tour, @routes)
  day = Itinerary.check(@tour, steps) catch violation {
    panic("the search's plan breaks a rule: {violation}")
  }

  Outcome { best: day, ending }
}
