// Finds the plan with the most interest.
//
// The search works in layers: first the plans with one stop, then those with two, and so on. Plans
// that have toured the same stops share a branch, where the ones that are beaten are dropped. So is
// any plan whose ceiling is below the best so far.
//
// A pass keeps only so many plans in each layer, and each pass is four times as wide as the last.
// So a good plan comes early, and the interest is settled once a pass drops nothing that could beat
// it. proofs/search.stet says why. In a town of many seats, where a narrow pass soon costs nearly
// as much as a wide one, the search skips ahead to the widest.
//
// If the interest is settled by a narrow pass, a few wider ones look for an earlier finish.
part proofs/search

import bitset { BitSet }
import ./beam { Beam, Rank, Width }
import ./ceiling { Ceilings, Prospect, is_listed }
import ./group { Group }
import ./itinerary { Itinerary, interest_of }
import ./lunch { LunchWalks }
import ./partial { Partial }
import ./rest { Sitting, begins_with, has_every_rest, has_every_sitting, sittings_in, with_rests }
import ./rival
import ./routes { Routes }
import ./run { Run, hold_all, runs_in }
import ./schedule { steps_for }
import ./tour { PlaceId, Stop, Time, Tour, is_among }
import ./visit { can_tour, visits }

// `best` is none if no plan was found. Only a complete search shows that there's nothing better.
pub data Outcome {
  best: Itinerary?,
  ending: Ending,
  without_lunch: Itinerary? = none,  // A day that would fit, if it's only lunch that doesn't.
}

pub type Ending = complete | stopped | out_of_room

// This bounds the search's memory, however long it's given.
const widest_pass = 1 << 20

// Passes go on to this width even when the interest can't be beaten, to look for an earlier finish.
const tie_breaking_width = 1 << 12

// Whether the day keeps this tour's rules and has a stop.
pub spec fn is_plan_for(day: Itinerary, tour: Tour) -> Bool {
  identical(day.tour, tour) and any step in day.steps { step.activity is :visit }
}

pub spec fn total(day: Itinerary) -> Int { day.steps.sum(step => interest_of(day.tour, step)) }

// `should_stop` is asked often.
pub fn plan(tour: Tour, should_stop: fn() -> Bool, max_width: Width = widest_pass) -> Outcome {
  claim if result.best is some(best) { identical(best.tour, tour) }

  // Unless it was cut short, it finds a plan if there's any, and no plan has more interest.
  claim if result.ending is :complete {
    every day: Itinerary {
      if is_plan_for(day, tour) { result.best is some(best) and total(day) <= total(best) }
    }
  }

  // It only blames lunch if no plan has it, and it has found a day that fits without it.
  claim if result.without_lunch is some(other) {
    result.ending is :complete
      and result.best is none
      and tour.lunch is not none
      and identical(other.tour, tour.without_lunch())
  }

  // If it finds that nothing fits and doesn't blame lunch, then nothing fits without lunch either.
  claim if result.ending is :complete and result.best is none and result.without_lunch is none {
    every day: Itinerary { not is_plan_for(day, tour.without_lunch()) }
  }

  outcome = look_for(:best_plan, tour, should_stop, max_width)
  if outcome.best is not none or outcome.ending is not :complete or tour.lunch is none {
    return outcome
  }

  // Any plan at all shows that lunch is to blame, even if this search is stopped just after.
  other = look_for(:any_plan, tour.without_lunch(), should_stop, max_width)
  Outcome {
    best: none,
    ending: if other.best is none { other.ending } else { :complete },
    without_lunch: other.best,
  }
}

type Goal = best_plan | any_plan

// The outcome is complete if the search has met its goal.
fn look_for(goal: Goal, tour: Tour, should_stop: fn() -> Bool, max_width: Width) -> Outcome {
  claim result.without_lunch is none
  claim if result.best is some(best) { identical(best.tour, tour) }
  claim if result.ending is :complete {
    every day: Itinerary {
      if is_plan_for(day, tour) {
        result.best is some(best) and (goal is :any_plan or total(day) <= total(best))
      }
    }
  }

  var search = Search(tour)
  last = search.widen_until(goal, should_stop, max_width) catch Stopped {} {
    return search.outcome(:stopped)
  }

  if not search.has_met(goal, last) { return search.outcome(:out_of_room) }
  if goal is :best_plan { search.break_ties(last, should_stop, max_width) }
  search.outcome(:complete)
}

type Stopped {}

// A pass that has run to its end.
type Pass {
  width: Width,
  highest_dropped: Int?,  // The highest ceiling among any plans that there wasn't room for.
  branches_tried: Int,
}

fn Pass.next_width(self, max_width: Width) -> Width { min(@width * 4, max_width) }

// The plans that have toured just these stops, and have done nothing since the last of them.
type Branch { toured: BitSet, interest: Int, arrivals: List<Partial> }

// A plan for the next layer. `parent` is the position of its branch in this one.
type Candidate { parent: Size, plan: Partial, interest: Int }

// A plan that only needs the walk to the finish.
type Finished { interest: Int, time: Time, plan: Frozen<Partial> }

type Search {
  tour: read Tour,
  routes: Routes,
  ceilings: Ceilings,
  lunch_walks: LunchWalks,
  sittings: List<Sitting>,
  stops: List<(PlaceId, Stop)>,
  runs: List<List<Run>>,  // The slots of each of those stops.
  best: Finished? = none,
}
  claim @routes.are_quickest(@tour) and @ceilings.are_fair(@stops, @tour, @routes)
  claim has_every_sitting(@sittings, @tour) and @tour.are_stops(@stops)
  claim every (place, _) in @stops { @lunch_walks.are_fair_from(place, @tour, @routes) }
  claim has_every_usable_stop(@stops, @tour)
  claim @runs.size == @stops.size
    and every i, (_, stop) in @stops { hold_all(@runs[i], stop.slots) }

fn Search.new(tour: Tour) -> Search {
  claim identical(result.tour, tour)

  routes = Routes(tour)
  sittings = sittings_in(tour)

  // A stop that can't come first can't come later either, since a visit is no rest.
  openings = with_rests([Partial.at_start(tour)], sittings, tour, routes)
  stops = tour.stops().filter(((place, stop)) => can_visit(place, stop, openings, tour, routes))
  prove every day: Itinerary {
    every at in 0..day.steps.size {
      if identical(day.tour, tour) and rival.is_visit(day, at) {
        is_among(day.steps[at].place, stops)
      }
    }
  } by {
    could_come_first(day, at, openings, sittings, routes)
  }

  ceilings = Ceilings(stops, tour, routes)
  lunch_walks = LunchWalks(stops, tour, routes)
  runs = stops.map(((_, stop)) => runs_in(stop.slots))
  Search { tour, routes, ceilings, lunch_walks, sittings, stops, runs }
}

fn can_visit(
  place: PlaceId,
  stop: Stop,
  plans: [Frozen<Partial>],
  tour: Tour,
  routes: Routes,
) -> Bool {
  claim every done: Group {
    if can_tour(plans, place, stop, done, tour, routes) { result }
  }

  not visits(plans, place, stop, runs_in(stop.slots), tour, routes, _ => true).is_empty()
}

// Runs ever wider passes until one meets the goal or is the widest, and returns that one.
fn Search.widen_until(edit self, goal: Goal, should_stop: fn() -> Bool, max_width: Width) -> Pass {
  claim identical(@tour, old @tour)
  claim if succeeds { @is_unbeaten(result.highest_dropped) }

  var last = @pass(1, should_stop)
  while not @has_met(goal, last) and last.width < max_width {
    width = if @is_near_its_full_cost(last) { max_width } else { last.next_width(max_width) }
    last = @pass(width, should_stop)
  }

  last
}

// A pass that dropped nothing has tried every plan, so it meets either goal even if it found none.
fn Search.has_met(self, goal: Goal, last: Pass) -> Bool {
  ceiling = last.highest_dropped else return true
  best = @best else return false
  match goal {
    :any_plan => true
    :best_plan => best.interest >= ceiling
  }
}

// Whether to skip to the widest pass. With many seats, a pass spends its time on each branch's
// rests, however few plans it keeps. Once it has tried an eighth of all the sets of stops, the
// widest has at most eight times as many to try, and costs less than working up to it.
fn Search.is_near_its_full_cost(self, last: Pass) -> Bool {
  // A branch's rests take work for each pair of sittings, and its visits for each sitting and stop.
  // The 2 is a rough line for where the rests take over. With few seats, skipping can be slower.
  has_many_seats = @sittings.size > 2 * @stops.size

  // No pass has room for an eighth of the sets of 32 stops, and with many more the shift overflows.
  has_many_seats and @stops.size < 32 and 8 * last.branches_tried >= 1 << @stops.size
}

// Once the interest is settled, looks for a plan that has as much and finishes sooner. That's only
// a best effort, so to be stopped here doesn't cut the search short.
fn Search.break_ties(edit self, settling: Pass, should_stop: fn() -> Bool, max_width: Width) {
  claim identical(@tour, old @tour) and is_no_worse(@best, old @best)

  var last = settling
  while @may_have_dropped_a_tie(last) and last.width < min(tie_breaking_width, max_width) {
    last = @pass(last.next_width(max_width), should_stop) catch Stopped {} { return }
  }
}

fn Search.may_have_dropped_a_tie(self, last: Pass) -> Bool {
  last.highest_dropped is some(ceiling) and @best is some(best) and ceiling >= best.interest
}

fn Search.pass(edit self, width: Width, should_stop: fn() -> Bool) -> Pass {
  claim identical(@tour, old @tour) and is_no_worse(@best, old @best)
  claim if succeeds { @is_unbeaten(result.highest_dropped) }

  start = Branch { toured: BitSet(), interest: 0, arrivals: [Partial.at_start(@tour)] }
  var layer: List<Branch> = [start], dropped = List<Int>(), branches_tried = 0
  proof @follows_from_the_start(layer[0])
  while not layer.is_empty() {
    // Every plan is matched by the best so far, or by a ceiling that was dropped, or has a branch
    // that can still do all that it does.
    invariant every day: Itinerary {
      if is_plan_for(day, @tour) {
        is_matched(day, @best, dropped) or any branch in layer { branch.follows(day, @routes) }
      }
    }

    var beam = Beam.new<Candidate>(width)
    for parent, branch in layer {
      invariant every day: Itinerary {
        if is_plan_for(day, @tour) {
          is_matched(day, @best, dropped)
            or is_in_hand(day, beam, layer, @routes)
            or any i in parent..layer.size { layer[i].follows(day, @routes) }
        }
      }

      if should_stop() { fail Stopped {} }
      branches_tried += 1
      plans = with_rests(branch.arrivals, @sittings, @tour, @routes)
      proof @follows_through_the_rests(branch, plans)

      // More stops can't bring lunch or the finish within reach.
      finished = @soonest_finish(plans, branch.interest) else continue
      if not branch.toured.is_empty() and finished.beats(@best) { @best = finished }
      @add_candidates(layer, parent, plans, edit beam)
    }

    if beam.highest_dropped is some(ceiling) { dropped.push(ceiling) }
    spec (offered, parents) = (beam, layer)
    layer = branches_of(beam.into_items(), layer)
    proof @follows_into_the_next_layer(layer, offered, parents)
  }

  Pass { width, highest_dropped: dropped.max(), branches_tried }
}

// Offers each way to add a stop to the branch that could still match the best plan.
fn Search.add_candidates(
  self,
  layer: [Branch],
  parent: Size,
  plans: [Frozen<Partial>],
  edit beam: Beam<Candidate>,
) {
  require parent < layer.size
  claim @has_lost_nothing(beam, old beam, layer)
  claim every day: Itinerary {
    every at in 0..day.steps.size {
      if @is_at_door(layer[parent], plans, day, at) { @is_dealt_with(day, beam, layer) }
    }
  }

  branch = layer[parent]

  // A plan below a ceiling that the beam has dropped would be dropped too, and change nothing.
  bar = max(@best?.interest else 0, beam.highest_dropped else 0)
  open = @ceilings.still_open(branch.toured)
  proof @allows_for_every_visit(branch, plans, open)
  for tried, (place, stop) in @stops {
    invariant @has_lost_nothing(beam, old beam, layer)
    invariant every day: Itinerary {
      every at in 0..day.steps.size {
        if @is_at_door(branch, plans, day, at)
            and any i in 0..tried { @stops[i].0 == day.steps[at].place } {
          @is_dealt_with(day, beam, layer)
        }
      }
    }

    if branch.toured.has(place) { continue }
    leave_by = @tour.finish_by - (@routes.minutes(place, @tour.finish) else continue)
    interest = branch.interest + stop.interest
    arrivals = visits(plans, place, stop, @runs[tried], @tour, @routes, group => {
      group.time <= leave_by
        and not @lunch_walks.is_too_late(place, group, @tour)
        and interest + @ceilings.gain(place, group, open, @tour, @routes) >= bar
    })

    // A visit is only passed over if no plan that makes it reaches the bar.
    prove every day: Itinerary {
      every at in 0..day.steps.size {
        if @is_at_door(branch, plans, day, at) and day.steps[at].place == place {
          total(day) < bar or any plan in arrivals { has_toured_too(plan, day, at) }
        }
      }
    }

    spec (earlier, offered) = (beam, arrivals)
    for done, plan in take arrivals {
      invariant @has_lost_nothing(beam, earlier, layer)
      invariant every day: Itinerary {
        every at in 0..day.steps.size {
          if @is_at_door(branch, plans, day, at)
              and any i in 0..done { has_toured_too(offered[i], day, at) } {
            is_in_hand(day, beam, layer, @routes)
          }
        }
      }

      ceiling = interest + @ceilings.gain(place, plan.group, open, @tour, @routes)
      rank = Rank { ceiling, time: plan.group.time }
      candidate = Candidate { parent, plan, interest }
      proof @follows_through_the_visit(candidate, ceiling, layer, plans, open)
      beam.offer(rank, candidate)
    }
  }
}

fn branches_of(take candidates: List<Candidate>, parents: [Branch]) -> List<Branch> {
  claim every candidate in old candidates {
    any branch in result { branch.takes_in(candidate, parents) }
  }

  var branches = List<Branch>(), positions = Map<List<u64>, Size>()
  for candidate in take candidates {
    var toured = copy parents[candidate.parent].toured
    toured.add(candidate.plan.place)
    at = positions.get_or_insert(toured.key(), branches.size)
    if at == branches.size {
      branches.push(Branch { toured, interest: candidate.interest, arrivals: [] })
    } else if not branches[at].has_just(toured, candidate.interest) {
      panic("plans with the same key have toured the same stops")
    }

    branches[at].arrivals.push(take candidate.plan)
  }

  branches
}

// The bitset library doesn't claim that equal keys mean equal sets, so this is checked.
fn Branch.has_just(self, toured: BitSet, interest: Int) -> Bool {
  @interest == interest and @toured.has_all(toured) and toured.has_all(@toured)
}

// Returns none if no plan that has had its lunch can reach the finish.
fn Search.soonest_finish(self, plans: [Frozen<Partial>], interest: Int) -> Finished? {
  claim if result is some(finished) { finished.interest == interest }
  claim every plan in plans {
    plan.group.needs_lunch
      or plan.arrival_at(@tour.finish, @tour, @routes) is none
      or result is not none
  }

  finishes = plans.filter_map(plan => {
    if plan.group.needs_lunch { return none }
    group = try plan.walk_to(@tour.finish, @tour, @routes)
    Finished { interest, time: group.time, plan }
  })

  try finishes.min_by(finished => finished.time)
}

// Of two plans with the same interest, the one that finishes sooner is better.
fn Finished.beats(self, other: Finished?) -> Bool {
  best = other else return true
  (@interest, -@time) > (best.interest, -best.time)
}

fn Search.outcome(self, ending: Ending) -> Outcome {
  claim result.ending == ending and result.without_lunch is none
  claim if result.best is some(day) { identical(day.tour, @tour) }
  claim if @best is some(best) { result.best is some(day) and total(day) == best.interest }

  best = @best else return Outcome { best: none, ending }
  steps = steps_for(best.plan.moves(), @tour, @routes)
  day = Itinerary.check(@tour, steps) catch violation {
    panic("the search's plan breaks a rule: {violation}")
  }

  if day.interest() != best.interest { panic("the plan has the interest that the search counted") }
  Outcome { best: day, ending }
}
