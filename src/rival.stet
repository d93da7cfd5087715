// Facts about a rival, which is any itinerary that keeps the rules, however it was found. The proof
// that no plan has more interest follows a rival through the search. None of this is built.
//
// A position `at` is the moment when the rival has taken that many steps.
import ./group { Group, Pastime }
import ./itinerary {
  Itinerary, interest_of, is_long_seated_wait, is_timed_entry, place_after, time_after,
  would_do_for_lunch,
}
import ./partial { Partial }
import ./rest { Sitting, has_every_rest, has_every_sitting, rest_ends }
import ./routes { Routes }
import ./tour { PlaceId, Stop, Time, is_among }
import ./visit { can_tour, gets_in, leads_to }

pub spec fn place_at(rival: Itinerary, at: Int) -> PlaceId {
  place_after(rival.tour, rival.steps, at)
}

pub spec fn time_at(rival: Itinerary, at: Int) -> Time { time_after(rival.tour, rival.steps, at) }

// The minutes since the last rest.
pub spec fn strain_at(rival: Itinerary, at: Int) -> Int {
  claim result >= 0

  if not (0 < at <= rival.steps.size) { return 0 }
  step = rival.steps[at - 1]
  if is_long_seated_wait(rival.tour, step) {
    0
  } else {
    strain_at(rival, at - 1) + step.ends - step.begins
  }
}

pub spec fn is_lunch(rival: Itinerary, at: Int) -> Bool {
  0 <= at < rival.steps.size and would_do_for_lunch(rival.tour, rival.steps[at])
}

// Whether lunch was asked for, and is still to come.
pub spec fn needs_lunch(rival: Itinerary, at: Int) -> Bool {
  rival.tour.lunch is not none and every i in 0..at { not is_lunch(rival, i) }
}

// The position of the first step from here on that would do for lunch, or the end if there's none.
pub spec fn next_lunch(rival: Itinerary, at: Int) -> Int {
  decreases rival.steps.size - at
  claim if 0 <= at <= rival.steps.size {
    at <= result
      and (result == rival.steps.size or is_lunch(rival, result))
      and every i in at..result { not is_lunch(rival, i) }
  }

  if at < 0 or at >= rival.steps.size or is_lunch(rival, at) {
    at
  } else {
    next_lunch(rival, at + 1)
  }
}

pub spec fn is_visit(rival: Itinerary, at: Int) -> Bool {
  0 <= at < rival.steps.size and rival.steps[at].activity is :visit
}

// The position of the first visit from here on, or the end if there's none.
pub spec fn next_visit(rival: Itinerary, at: Int) -> Int {
  decreases rival.steps.size - at
  claim if 0 <= at <= rival.steps.size {
    at <= result
      and (result == rival.steps.size or is_visit(rival, result))
      and every i in at..result { not is_visit(rival, i) }
  }

  if at < 0 or at >= rival.steps.size or is_visit(rival, at) {
    at
  } else {
    next_visit(rival, at + 1)
  }
}

pub spec fn will_tour(rival: Itinerary, at: Int, place: PlaceId) -> Bool {
  any i in at..rival.steps.size { is_visit(rival, i) and rival.steps[i].place == place }
}

pub spec fn keeps_to(rival: Itinerary, stops: [(PlaceId, Stop)]) -> Bool {
  every step in rival.steps { step.activity is not :visit or is_among(step.place, stops) }
}

// The interest that's still to come.
pub spec fn interest_from(rival: Itinerary, at: Int) -> Int {
  decreases rival.steps.size - at
  claim result >= 0

  if not (0 <= at < rival.steps.size) { return 0 }
  interest_of(rival.tour, rival.steps[at]) + interest_from(rival, at + 1)
}

pub proof fn interest_adds_up(rival: Itinerary, at: Int) {
  require 0 <= at <= rival.steps.size
  decreases rival.steps.size - at

  claim interest_from(rival, at) == rival.steps[at..].sum(step => interest_of(rival.tour, step))

  if at < rival.steps.size { interest_adds_up(rival, at + 1) }
}

pub proof fn only_visits_count(rival: Itinerary, at: Int) {
  require 0 <= at <= rival.steps.size
  decreases rival.steps.size - at

  claim interest_from(rival, at) == interest_from(rival, next_visit(rival, at))

  if at < rival.steps.size and not is_visit(rival, at) { only_visits_count(rival, at + 1) }
}

pub proof fn stays_within_limits(rival: Itinerary, at: Int) {
  require 0 <= at <= rival.steps.size

  claim time_at(rival, at) <= rival.tour.finish_by
  claim strain_at(rival, at) <= rival.tour.max_between_rests

  time_goes_on(rival, at, rival.steps.size)
  first = stretch_began(rival, at)
  if first < at {
    prove strain_at(rival, at) == rival.steps[at - 1].ends - rival.steps[first].begins
  }
}

pub proof fn time_goes_on(rival: Itinerary, at: Int, later: Int) {
  require 0 <= at <= later <= rival.steps.size
  decreases later

  claim time_at(rival, at) <= time_at(rival, later)

  if at < later { time_goes_on(rival, at, later - 1) }
}

spec fn stretch_began(rival: Itinerary, at: Int) -> Int {
  claim if 0 <= at <= rival.steps.size {
    0 <= result <= at
      and strain_at(rival, at) == time_at(rival, at) - time_at(rival, result)
      and every i in result..at { not is_long_seated_wait(rival.tour, rival.steps[i]) }
  }

  if not (0 < at <= rival.steps.size) or is_long_seated_wait(rival.tour, rival.steps[at - 1]) {
    return at
  }

  stretch_began(rival, at - 1)
}

// Whether the plan's group can be where the rival is, when it is, and no more tired or hungry.
pub spec fn keeps_up(plan: Partial, rival: Itinerary, at: Int, routes: Routes) -> Bool {
  plan.can_be_at(place_at(rival, at), time_at(rival, at), strain_at(rival, at), routes)
    and (needs_lunch(rival, at) or not plan.group.needs_lunch)
}

pub spec fn one_keeps_up(
  plans: [Frozen<Partial>],
  rival: Itinerary,
  at: Int,
  routes: Routes,
) -> Bool {
  any plan in plans { keeps_up(plan, rival, at, routes) }
}

// Quickest walks and soonest rests are enough to keep up with any walking, waiting, resting or
// lunch.
pub proof fn goes_on_keeping_up(
  plans: [Frozen<Partial>],
  sittings: [Sitting],
  rival: Itinerary,
  at: Int,
  later: Int,
  routes: Routes,
) {
  require routes.are_quickest(rival.tour), has_every_sitting(sittings, rival.tour)
  require has_every_rest(plans, sittings, rival.tour, routes)
  require 0 <= at <= later <= rival.steps.size, one_keeps_up(plans, rival, at, routes)
  decreases later - at

  claim one_keeps_up(plans, rival, later, routes)

  if at < later and plans.first_where(plan => keeps_up(plan, rival, at, routes)) is some(plan) {
    step = rival.steps[at]
    stays_within_limits(rival, at)
    if is_long_seated_wait(rival.tour, step) {
      routes.stay_put(rival.tour, step.place)
      is_before_lunch = plan.group.needs_lunch and not is_lunch(rival, at)
      sitting = Sitting { seat: step.place, is_before_lunch }
      stays_within_limits(rival, at + 1)
      prove rest_ends(plan, sitting, rival.tour, routes) is some(time) and time <= step.ends
    }

    goes_on_keeping_up(plans, sittings, rival, at + 1, later, routes)
  }
}

pub spec fn group_at(rival: Itinerary, at: Int) -> Group {
  Group {
    time: time_at(rival, at),
    strain: min(strain_at(rival, at), rival.tour.max_between_rests),
    latest: time_at(rival, at),
    needs_lunch: needs_lunch(rival, at),
  }
}

// Where the visit `at` begins, counting the wait before it if the rival has to be early.
pub spec fn door_of(rival: Itinerary, at: Int) -> Int {
  must_be_early = is_visit(rival, at)
    and is_timed_entry(rival.tour, rival.steps[at])
    and rival.tour.early_minutes > 0
  if must_be_early { at - 1 } else { at }
}

// Whether the rival has done nothing since the start or a visit, so isn't partway through a door.
pub spec fn is_setting_off(rival: Itinerary, at: Int) -> Bool { at == 0 or is_visit(rival, at - 1) }

// A plan that keeps up with the rival as far as a door can go in with it.
pub proof fn can_go_in_too(
  plans: [Frozen<Partial>],
  rival: Itinerary,
  at: Int,
  stop: Stop,
  routes: Routes,
) {
  require is_visit(rival, at), one_keeps_up(plans, rival, door_of(rival, at), routes)
  require rival.tour.stop_at(rival.steps[at].place) == stop

  claim can_tour(plans, rival.steps[at].place, stop, group_at(rival, at + 1), rival.tour, routes)

  stays_within_limits(rival, at + 1)
  door = door_of(rival, at)
  if door < at and plans.first_where(plan => keeps_up(plan, rival, door, routes)) is some(plan) {
    can_be_early_too(plan, rival, at, stop, routes)
  }
}

// The plan spends its time at the door as the rival does.
proof fn can_be_early_too(plan: Partial, rival: Itinerary, at: Int, stop: Stop, routes: Routes) {
  require is_visit(rival, at), door_of(rival, at) < at, keeps_up(plan, rival, at - 1, routes)
  require rival.tour.stop_at(rival.steps[at].place) == stop

  spec (tour, place, done) = (rival.tour, rival.steps[at].place, group_at(rival, at + 1))
  claim plan.arrival_at(place, tour, routes) is some(arrived)
    and gets_in(arrived, place, stop, done, tour)

  stays_within_limits(rival, at - 1)
  stays_within_limits(rival, at + 1)
  pastime: Pastime = if is_lunch(rival, at - 1) {
    :lunch
  } else if is_long_seated_wait(tour, rival.steps[at - 1]) {
    :rest
  } else {
    :stand
  }

  // It arrives no later, so the same pastime has it ready by the rival's slot.
  prove plan.arrival_at(place, tour, routes) is some(arrived)
    and arrived.after_being_early(pastime, tour.places[place], tour) is some(ready)
    and leads_to(ready, stop, done, tour)
}

// The minutes of the first `count` steps that aren't spent resting.
pub spec fn on_foot(rival: Itinerary, count: Int) -> Int {
  if not (0 < count <= rival.steps.size) { return 0 }
  step = rival.steps[count - 1]
  on_foot(rival, count - 1)
    + if is_long_seated_wait(rival.tour, step) { 0 } else { step.ends - step.begins }
}

// The rival can't get anywhere with less time on its feet than the route takes.
pub proof fn walks_at_least_the_route(rival: Itinerary, at: Int, later: Int, routes: Routes) {
  require routes.are_quickest(rival.tour), is_visit(rival, at), at < later <= rival.steps.size
  decreases later

  claim routes.distance(rival.steps[at].place, place_at(rival, later)) is some(walk)
    and walk <= on_foot(rival, later) - on_foot(rival, at + 1)
    and walk <= time_at(rival, later) - time_at(rival, at + 1)

  if later > at + 1 { walks_at_least_the_route(rival, at, later - 1, routes) }
}

// How many of the steps from `at` up to `later` are rests. Each takes time, and ends a stretch.
pub spec fn rests_between(rival: Itinerary, at: Int, later: Int) -> Int {
  decreases later
  claim if 0 <= at <= later <= rival.steps.size {
    walked = on_foot(rival, later) - on_foot(rival, at)
    0 <= result
      and 0 <= walked
      and walked + result * rival.tour.rest_minutes <= time_at(rival, later) - time_at(rival, at)
  }

  if not (0 <= at < later <= rival.steps.size) { return 0 }
  rests_between(rival, at, later - 1)
    + if is_long_seated_wait(rival.tour, rival.steps[later - 1]) { 1 } else { 0 }
}

pub proof fn needs_its_rests(rival: Itinerary, at: Int, later: Int) {
  require 0 <= at <= later <= rival.steps.size
  decreases later

  claim strain_at(rival, at) + on_foot(rival, later) - on_foot(rival, at)
    <= rests_between(rival, at, later) * rival.tour.max_between_rests + strain_at(rival, later)

  if at < later {
    needs_its_rests(rival, at, later - 1)
    stays_within_limits(rival, later - 1)
  }
}
