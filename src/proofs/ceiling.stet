// Why no itinerary gains more than the ceiling.
part of ceiling

// Whether the ceilings allow for every way to tour `stops`.
pub spec fn Ceilings.are_fair(self, stops: [(PlaceId, Stop)], tour: Tour, routes: Routes) -> Bool {
  opaque
  is_in_order(@prospects)
    and are_different(@prospects)
    and every prospect in @prospects { prospect.is_fair(stops, @overlap, tour, routes) }
    and every (place, _) in stops {
      has_fair_end(@end_costs.get(place), place, stops, tour, routes)
        and (not could_follow(place, stops, tour, routes) or is_listed(place, @prospects))
    }
}

// Whether `open` has only prospects, in their order.
pub spec fn Ceilings.has_selection(self, open: [Prospect]) -> Bool {
  opaque
  every chosen in open {
    any prospect in @prospects { prospect == chosen }
  }
    and if is_in_order(@prospects) and are_different(@prospects) {
      is_in_order(open) and are_different(open)
    }
}

pub spec fn is_listed(place: PlaceId, prospects: [Prospect]) -> Bool {
  any prospect in prospects { prospect.place == place }
}

spec fn is_in_order(prospects: [Prospect]) -> Bool {
  every j in 0..prospects.size {
    every i in 0..j { not prospects[j].is_worth_more_than(prospects[i]) }
  }
}

spec fn are_different(prospects: [Prospect]) -> Bool {
  every j in 0..prospects.size {
    every i in 0..j { prospects[i].place != prospects[j].place }
  }
}

proof fn worth_is_an_order(prospects: [Prospect]) {
  claim is_strict_weak_order(prospects, (a, b) => a.is_worth_more_than(b))
}

spec fn admits_at(stop: Stop, time: Time) -> Bool {
  stop.slots.size == 0 or any slot in stop.slots { slot == time }
}

// Whether the stop has some interest, and might be toured between another one and the finish.
spec fn could_follow(place: PlaceId, stops: [(PlaceId, Stop)], tour: Tour, routes: Routes) -> Bool {
  opaque
  tour.stop_at(place) is some(stop)
    and stop.interest > 0
    and routes.distance(place, tour.finish) is some(to_finish)
    and any entry: Time {
      admits_at(stop, entry) and entry + stop.visit_minutes + to_finish <= tour.finish_by
    }
    and any (from, _) in stops {
      from != place
        and routes.distance(from, place) is some(way_in)
        and way_in + tour.minutes_early_for(stop) + stop.visit_minutes + to_finish <= minutes_in_day
    }
}

// The prospect's last entry is never too early, and its cost is never too high.
spec fn Prospect.is_fair(
  self,
  stops: [(PlaceId, Stop)],
  overlap: Minutes,
  tour: Tour,
  routes: Routes,
) -> Bool {
  opaque
  tour.stop_at(@place) is some(stop)
    and @interest == stop.interest
    and routes.distance(@place, tour.finish) is some(to_finish)
    and every entry: Time {
      if admits_at(stop, entry) and entry + stop.visit_minutes + to_finish <= tour.finish_by {
        entry <= @latest_entry
      }
    }
    and every (from, _) in stops {
      if from != @place and routes.distance(from, @place) is some(way_in) {
        at_stop = door_charge(@place, overlap, tour) + stop.visit_minutes
        @cost <= way_in + 2 * at_stop + to_finish and every (to, _) in stops {
          if to != @place and to != from and routes.distance(@place, to) is some(way_out) {
            @cost <= way_in + 2 * at_stop + way_out
          }
        }
      }
    }
}

// The cost is no more than any walk from here to another stop and any stop's walk to the finish.
spec fn has_fair_end(
  end_cost: Int?,
  here: PlaceId,
  stops: [(PlaceId, Stop)],
  tour: Tour,
  routes: Routes,
) -> Bool {
  opaque
  every (next, _) in stops {
    every (last, _) in stops {
      if next != here
          and routes.distance(here, next) is some(first_walk)
          and routes.distance(last, tour.finish) is some(last_walk) {
        end_cost is some(cost) and cost <= first_walk + last_walk
      }
    }
  }
}

// Whether the first of `nearest` is as near as `place`, and so is the second if the first isn't it.
spec fn stands_for(nearest: [Neighbor], place: PlaceId, walk: Size?) -> Bool {
  minutes = walk else return true
  nearest.size > 0
    and nearest[0].minutes <= minutes
    and (nearest[0].place == place
      or (nearest.size > 1
        and nearest[1].minutes <= minutes
        and nearest[1].place != nearest[0].place))
}

// What `gain` works out.
pub spec fn Ceilings.most_gain(
  self,
  here: PlaceId,
  group: Group,
  open: [Prospect],
  tour: Tour,
  routes: Routes,
) -> Int {
  opaque
  end_cost = @end_costs.get(here) else return 0
  budget = 2 * most_minutes_on_foot(group, tour, @overlap) - end_cost
  if budget < 0 { 0 } else { filled(open, 0, budget, here, group, routes) }
}

// What the prospects from position `first` on give, when they're taken in turn within the budget.
spec fn filled(
  open: [Prospect],
  first: Int,
  budget: Int,
  here: PlaceId,
  group: Group,
  routes: Routes,
) -> Int {
  decreases open.size - first
  claim if budget >= 0 { result >= 0 }

  if not (0 <= first < open.size) { return 0 }
  prospect = open[first]
  if not prospect.is_in_reach(here, group, routes) {
    return filled(open, first + 1, budget, here, group, routes)
  }

  if budget < 0 { return 0 }
  if prospect.cost > budget { return prospect.interest * budget / prospect.cost }
  prospect.interest + filled(open, first + 1, budget - prospect.cost, here, group, routes)
}

spec fn Prospect.is_in_reach(self, here: PlaceId, group: Group, routes: Routes) -> Bool {
  @place != here
    and routes.distance(here, @place) is some(walk)
    and group.time + walk <= @latest_entry
}

// If the rival's step `at` is a visit, what it gains afterward is within the ceiling of any group
// that has toured that stop and is no worse off.
pub proof fn Ceilings.is_never_too_low(
  self,
  day: Itinerary,
  at: Int,
  group: Group,
  open: [Prospect],
  stops: [(PlaceId, Stop)],
  routes: Routes,
) {
  require routes.are_quickest(day.tour),
    @are_fair(stops, day.tour, routes),
    rival.keeps_to(day, stops)
  require rival.is_visit(day, at), @has_selection(open)
  require every prospect in @prospects {
    not rival.will_tour(day, at + 1, prospect.place) or is_listed(prospect.place, open)
  }

  require group.is_no_worse_off(rival.group_at(day, at + 1))

  claim rival.interest_from(day, at + 1)
    <= @most_gain(day.steps[at].place, group, open, day.tour, routes)

  (tour, here, end) = (day.tour, day.steps[at].place, day.steps.size)
  next = rival.next_visit(day, at + 1)
  rival.only_visits_count(day, at + 1)
  if next < end {
    prove is_in_order(open) and are_different(open)

    // The end cost, and the costs of the prospects that the rival tours, fit in the budget.
    rival.walks_at_least_the_route(day, at, next, routes)
    last = last_visit(day, next)
    rival.walks_at_least_the_route(day, last, end, routes)
    prove has_fair_end(@end_costs.get(here), here, stops, tour, routes)
    visits_pay_for_their_walks(day, at, next, open, stops, @overlap, routes)
    pays_for_the_leg(day, at, next, @overlap, routes)
    has_time_for_the_rest(day, at + 1, group, @overlap)
    budget = 2 * most_minutes_on_foot(group, tour, @overlap) - (@end_costs.get(here) else 0)

    // The rival only tours prospects that the filling could take, so it does no better.
    prove every prospect in open {
      if rival.will_tour(day, next, prospect.place) { prospect.is_in_reach(here, group, routes) }
    } by {
      is_reached_in_time(prospect, day, at, group, stops, @overlap, routes)
    }

    filling_is_best(open, 0, budget, 0, 0, day, next, here, group, routes)
  }
}

// The position of the last visit, given that of any visit.
spec fn last_visit(day: Itinerary, at: Int) -> Int {
  decreases day.steps.size - at
  claim if rival.is_visit(day, at) { at <= result and rival.is_visit(day, result) }

  if not rival.is_visit(day, at) { return at }
  next = rival.next_visit(day, at + 1)
  if next < day.steps.size { last_visit(day, next) } else { at }
}

// The length of the route from the visit `at` to wherever the rival is later.
spec fn leg(day: Itinerary, at: Int, later: Int, routes: Routes) -> Int {
  routes.distance(rival.place_at(day, at + 1), rival.place_at(day, later)) else 0
}

// What the rests among the first `count` steps give back.
spec fn given_back(day: Itinerary, count: Int, overlap: Minutes) -> Int {
  if not (0 < count <= day.steps.size) { return 0 }
  step = day.steps[count - 1]
  given_back(day, count - 1, overlap)
    + if is_long_seated_wait(day.tour, step) { min(step.ends - step.begins, overlap) } else { 0 }
}

// The minutes of the budget that the first `count` steps use.
spec fn used(day: Itinerary, count: Int, overlap: Minutes) -> Int {
  rival.on_foot(day, count) + given_back(day, count, overlap)
}

// What the step `at` is charged for being early.
spec fn charge_at(day: Itinerary, at: Int, overlap: Minutes) -> Int {
  if rival.is_visit(day, at) { door_charge(day.steps[at].place, overlap, day.tour) } else { 0 }
}

// A rest gives back no more than the overlap, and what's beyond that still takes time.
proof fn rests_give_back(day: Itinerary, at: Int, later: Int, overlap: Minutes) {
  require 0 <= at <= later <= day.steps.size
  decreases later

  spec rests = rival.rests_between(day, at, later)
  claim 0 <= given_back(day, later, overlap) - given_back(day, at, overlap) <= rests * overlap
  claim used(day, later, overlap)
      - used(day, at, overlap)
      + rests * beyond(overlap, day.tour.rest_minutes)
    <= rival.time_at(day, later) - rival.time_at(day, at)

  if at < later { rests_give_back(day, at, later - 1, overlap) }
}

// One of the rests is as long as lunch, if that's among the steps.
proof fn lunch_takes_longer(day: Itinerary, at: Int, meal: Int, later: Int, overlap: Minutes) {
  require 0 <= at <= meal < later <= day.steps.size, rival.is_lunch(day, meal)
  decreases later

  spec other_rests = rival.rests_between(day, at, later) - 1
  claim day.tour.lunch is some(lunch)
    and used(day, later, overlap)
        - used(day, at, overlap)
        + other_rests * beyond(overlap, day.tour.rest_minutes)
        + beyond(overlap, lunch.minutes)
      <= rival.time_at(day, later) - rival.time_at(day, at)

  rests_give_back(day, at, meal, overlap)
  if meal + 1 < later { lunch_takes_longer(day, at, meal, later - 1, overlap) }
}

// After the visit `at`, the rival uses enough to pay for the route and for being early at its end.
proof fn pays_for_the_leg(day: Itinerary, at: Int, later: Int, overlap: Minutes, routes: Routes) {
  require routes.are_quickest(day.tour), rival.is_visit(day, at), at < later <= day.steps.size

  claim leg(day, at, later, routes) + charge_at(day, later, overlap)
    <= used(day, later, overlap) - used(day, at + 1, overlap)

  door = rival.door_of(day, later)
  rival.walks_at_least_the_route(day, at, door, routes)
}

// The interest of the prospects, from position `first` on, that the rival has yet to tour.
spec fn interest_ahead(open: [Prospect], first: Int, day: Itinerary, at: Int) -> Int {
  decreases open.size - first
  claim result >= 0

  if not (0 <= first < open.size) { return 0 }
  interest_ahead(open, first + 1, day, at)
    + if rival.will_tour(day, at, open[first].place) { open[first].interest } else { 0 }
}

spec fn cost_ahead(open: [Prospect], first: Int, day: Itinerary, at: Int) -> Int {
  decreases open.size - first
  claim result >= 0
  claim at < day.steps.size or result == 0

  if not (0 <= first < open.size) { return 0 }
  cost_ahead(open, first + 1, day, at)
    + if rival.will_tour(day, at, open[first].place) { open[first].cost } else { 0 }
}

// A visit takes its own prospect, if it has one, out of what's ahead.
proof fn visit_counts_once(open: [Prospect], first: Int, day: Itinerary, at: Int) {
  require 0 <= first <= open.size, are_different(open), rival.is_visit(day, at)
  decreases open.size - first

  spec next = rival.next_visit(day, at + 1)
  spec interest = interest_ahead(open, first, day, at) - interest_ahead(open, first, day, next)
  spec cost = cost_ahead(open, first, day, at) - cost_ahead(open, first, day, next)
  claim every i in first..open.size {
    if open[i].place == day.steps[at].place {
      interest == open[i].interest and cost == open[i].cost
    }
  }

  claim if every i in first..open.size { open[i].place != day.steps[at].place } {
    interest == 0 and cost == 0
  }

  if first < open.size { visit_counts_once(open, first + 1, day, at) }
}

// From the visit `at` on, the prospects have all of the rival's interest. Their costs charge no
// walk more than twice, and the walks at each end only once.
proof fn visits_pay_for_their_walks(
  day: Itinerary,
  before: Int,
  at: Int,
  open: [Prospect],
  stops: [(PlaceId, Stop)],
  overlap: Minutes,
  routes: Routes,
) {
  require routes.are_quickest(day.tour), rival.keeps_to(day, stops), are_different(open)
  require before < at, rival.is_visit(day, before), rival.is_visit(day, at)
  require every prospect in open { prospect.is_fair(stops, overlap, day.tour, routes) }
  require every (place, _) in stops {
    if could_follow(place, stops, day.tour, routes) and rival.will_tour(day, at, place) {
      is_listed(place, open)
    }
  }

  decreases day.steps.size - at

  spec end = day.steps.size
  claim rival.interest_from(day, at) <= interest_ahead(open, 0, day, at)
  claim cost_ahead(open, 0, day, at) + leg(day, last_visit(day, at), end, routes)
    <= leg(day, before, at, routes)
      + 2 * (charge_at(day, at, overlap) + used(day, end, overlap) - used(day, at, overlap))

  next = rival.next_visit(day, at + 1)
  step = day.steps[at]
  visit_counts_once(open, 0, day, at)
  rival.only_visits_count(day, at + 1)
  pays_for_the_leg(day, at, next, overlap, routes)
  if next < end {
    visits_pay_for_their_walks(day, at, next, open, stops, overlap, routes)
  }

  if open.first_where(prospect => prospect.place == step.place) is some(prospect) {
    is_priced_fairly(prospect, day, before, at, stops, overlap, routes)
  } else {
    is_a_prospect(day, before, at, stops, routes)
  }
}

proof fn is_a_prospect(
  day: Itinerary,
  before: Int,
  at: Int,
  stops: [(PlaceId, Stop)],
  routes: Routes,
) {
  require routes.are_quickest(day.tour), rival.keeps_to(day, stops)
  require before < at, rival.is_visit(day, before), rival.is_visit(day, at)

  claim interest_of(day.tour, day.steps[at]) == 0
    or could_follow(day.steps[at].place, stops, day.tour, routes)

  rival.walks_at_least_the_route(day, before, rival.door_of(day, at), routes)
  rival.walks_at_least_the_route(day, at, day.steps.size, routes)
}

proof fn is_priced_fairly(
  prospect: Prospect,
  day: Itinerary,
  before: Int,
  at: Int,
  stops: [(PlaceId, Stop)],
  overlap: Minutes,
  routes: Routes,
) {
  require routes.are_quickest(day.tour), rival.keeps_to(day, stops)
  require before < at, rival.is_visit(day, before), rival.is_visit(day, at)
  require prospect.place == day.steps[at].place, prospect.is_fair(stops, overlap, day.tour, routes)

  spec step = day.steps[at]
  spec next = rival.next_visit(day, at + 1)
  claim prospect.interest == interest_of(day.tour, step) and step.begins <= prospect.latest_entry
  claim prospect.cost
    <= leg(day, before, at, routes)
      + 2 * (charge_at(day, at, overlap) + step.ends - step.begins)
      + leg(day, at, next, routes)

  rival.walks_at_least_the_route(day, before, at, routes)
  rival.walks_at_least_the_route(day, at, next, routes)
  rival.walks_at_least_the_route(day, at, day.steps.size, routes)
  prove day.tour.stop_at(step.place) is some(stop) and admits_at(stop, step.begins)
}

proof fn is_reached_in_time(
  prospect: Prospect,
  day: Itinerary,
  at: Int,
  group: Group,
  stops: [(PlaceId, Stop)],
  overlap: Minutes,
  routes: Routes,
) {
  require routes.are_quickest(day.tour),
    rival.keeps_to(day, stops),
    prospect.is_fair(stops, overlap, day.tour, routes)
  require rival.is_visit(day, at), group.time <= rival.time_at(day, at + 1)

  claim if rival.will_tour(day, at + 1, prospect.place) {
    prospect.is_in_reach(day.steps[at].place, group, routes)
  }

  prove every later in at + 1..day.steps.size {
    if rival.is_visit(day, later) and day.steps[later].place == prospect.place {
      prospect.is_in_reach(day.steps[at].place, group, routes)
    }
  } by {
    is_priced_fairly(prospect, day, at, later, stops, overlap, routes)
    rival.walks_at_least_the_route(day, at, later, routes)
  }
}

proof fn has_time_for_the_rest(day: Itinerary, at: Int, group: Group, overlap: Minutes) {
  require 0 <= at <= day.steps.size
  require group.is_no_worse_off(rival.group_at(day, at))

  spec end = day.steps.size
  claim used(day, end, overlap) - used(day, at, overlap)
    <= most_minutes_on_foot(group, day.tour, overlap)

  rests_give_back(day, at, end, overlap)
  rival.needs_its_rests(day, at, end)
  rival.stays_within_limits(day, end)
  if group.needs_lunch {
    lunch_takes_longer(day, at, rival.next_lunch(day, at), end, overlap)
  }
}

// No choice of prospects within the budget beats taking them in order. The filling is ahead of the
// rival by `lead`, for which it has spent `spent` more, and that was at least as good a buy as any
// left.
proof fn filling_is_best(
  open: [Prospect],
  first: Int,
  budget: Int,
  lead: Int,
  spent: Int,
  day: Itinerary,
  at: Int,
  here: PlaceId,
  group: Group,
  routes: Routes,
) {
  require 0 <= first <= open.size, is_in_order(open), budget >= 0, lead >= 0, spent >= 0
  require every prospect in open {
    if rival.will_tour(day, at, prospect.place) { prospect.is_in_reach(here, group, routes) }
  }

  require cost_ahead(open, first, day, at) <= budget + spent
  require every i in first..open.size { spent * open[i].interest <= lead * open[i].cost }
  decreases open.size - first

  claim interest_ahead(open, first, day, at)
    <= lead + filled(open, first, budget, here, group, routes)

  if first < open.size {
    prospect = open[first]
    if not prospect.is_in_reach(here, group, routes) {
      filling_is_best(open, first + 1, budget, lead, spent, day, at, here, group, routes)
    } else if prospect.cost > budget {
      none_is_a_better_buy(open, first, prospect, day, at)
    } else if rival.will_tour(day, at, prospect.place) {
      filling_is_best(
        open,
        first + 1,
        budget - prospect.cost,
        lead,
        spent,
        day,
        at,
        here,
        group,
        routes,
      )
    } else {
      filling_is_best(
        open,
        first + 1,
        budget - prospect.cost,
        lead + prospect.interest,
        spent + prospect.cost,
        day,
        at,
        here,
        group,
        routes,
      )
    }
  }
}

proof fn none_is_a_better_buy(
  open: [Prospect],
  first: Int,
  best: Prospect,
  day: Itinerary,
  at: Int,
) {
  require 0 <= first <= open.size,
    every i in first..open.size { not open[i].is_worth_more_than(best) }
  decreases open.size - first

  claim interest_ahead(open, first, day, at) * best.cost
    <= cost_ahead(open, first, day, at) * best.interest

  if first < open.size { none_is_a_better_buy(open, first + 1, best, day, at) }
}
