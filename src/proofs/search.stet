// Why a complete search misses no plan. Take any plan, and call it the rival. The first layer can
// do all that the rival does. So can each later one, until the best plan so far has as much
// interest as the rival, or else the beam drops a ceiling that does.
part of search

spec fn has_at_least(best: Finished?, interest: Int) -> Bool {
  best is some(finished) and interest <= finished.interest
}

spec fn is_no_worse(best: Finished?, earlier: Finished?) -> Bool {
  if earlier is some(finished) { has_at_least(best, finished.interest) } else { true }
}

// No plan has more interest than both the best so far and `ceiling`.
spec fn Search.is_unbeaten(self, ceiling: Int?) -> Bool {
  every day: Itinerary {
    if is_plan_for(day, @tour) {
      has_at_least(@best, total(day)) or (ceiling is some(most) and total(day) <= most)
    }
  }
}

spec fn is_matched(day: Itinerary, best: Finished?, dropped: [Int]) -> Bool {
  has_at_least(best, total(day)) or any ceiling in dropped { total(day) <= ceiling }
}

spec fn has_every_usable_stop(stops: [(PlaceId, Stop)], tour: Tour) -> Bool {
  every day: Itinerary {
    if identical(day.tour, tour) { rival.keeps_to(day, stops) }
  }
}

// Whether the branch has as much interest as the rival has by step `at`, and has used up none of
// its later stops.
spec fn Branch.is_on_course(self, day: Itinerary, at: Int) -> Bool {
  total(day) <= @interest + rival.interest_from(day, at)
    and (rival.next_visit(day, at) < day.steps.size or @has_begun())
    and every i in at..day.steps.size {
      not (rival.is_visit(day, i) and @toured.has(day.steps[i].place))
    }
}

spec fn Branch.has_begun(self) -> Bool {
  any place: PlaceId { @toured.has(place) }
}

spec fn Branch.follows(self, day: Itinerary, routes: Routes) -> Bool {
  opaque
  any at in 0..=day.steps.size {
    rival.is_setting_off(day, at)
      and @is_on_course(day, at)
      and any plan in @arrivals { rival.keeps_up(plan, day, at, routes) }
  }
}

// Whether the rival's step `at` is a visit that the branch, with these rests, is ready for.
spec fn Branch.is_at_door(
  self,
  plans: [Frozen<Partial>],
  day: Itinerary,
  at: Int,
  routes: Routes,
) -> Bool {
  opaque
  rival.is_visit(day, at)
    and @is_on_course(day, at)
    and rival.one_keeps_up(plans, day, rival.door_of(day, at), routes)
}

spec fn Search.is_at_door(
  self,
  branch: Branch,
  plans: [Frozen<Partial>],
  day: Itinerary,
  at: Int,
) -> Bool {
  identical(day.tour, @tour) and branch.is_at_door(plans, day, at, @routes)
}

// Whether the plan has made the rival's visit at step `at`, and is no worse off.
spec fn has_toured_too(plan: Partial, day: Itinerary, at: Int) -> Bool {
  rival.is_visit(day, at)
    and plan.place == day.steps[at].place
    and plan.group.is_as_good_as(rival.group_at(day, at + 1))
}

// The branch can have its lunch and reach the finish, and either matches the rival or is ready for
// its next visit.
spec fn Branch.goes_on_with(
  self,
  plans: [Frozen<Partial>],
  day: Itinerary,
  routes: Routes,
) -> Bool {
  any plan in plans {
    not plan.group.needs_lunch and plan.arrival_at(day.tour.finish, day.tour, routes) is not none
  }
    and ((@has_begun() and total(day) <= @interest)
      or any at in 0..day.steps.size { @is_at_door(plans, day, at, routes) })
}

spec fn Candidate.follows(self, parents: [Branch], day: Itinerary, routes: Routes) -> Bool {
  opaque
  @parent < parents.size and any at in 0..=day.steps.size {
    total(day) <= @interest + rival.interest_from(day, at)
      and rival.is_setting_off(day, at)
      and rival.keeps_up(@plan, day, at, routes)
      and every i in at..day.steps.size {
        place = day.steps[i].place
        not rival.is_visit(day, i)
          or (place != @plan.place and not parents[@parent].toured.has(place))
      }
  }
}

spec fn Branch.takes_in(self, candidate: Candidate, parents: [Branch]) -> Bool {
  candidate.parent < parents.size
    and @interest == candidate.interest
    and @has_begun()
    and any plan in @arrivals {
      plan.place == candidate.plan.place and plan.group == candidate.plan.group
    }
    and every place: PlaceId {
      if @toured.has(place) {
        place == candidate.plan.place or parents[candidate.parent].toured.has(place)
      }
    }
}

// Whether the beam has a candidate that follows the rival, or has dropped a ceiling that covers it.
spec fn is_in_hand(
  day: Itinerary,
  beam: Beam<Candidate>,
  parents: [Branch],
  routes: Routes,
) -> Bool {
  beam.has_dropped(total(day)) or any entry in beam.entries() {
    total(day) <= entry.0.ceiling and entry.1.follows(parents, day, routes)
  }
}

spec fn Search.is_dealt_with(
  self,
  day: Itinerary,
  beam: Beam<Candidate>,
  parents: [Branch],
) -> Bool {
  has_at_least(@best, total(day)) or is_in_hand(day, beam, parents, @routes)
}

spec fn Search.has_lost_nothing(
  self,
  beam: Beam<Candidate>,
  earlier: Beam<Candidate>,
  parents: [Branch],
) -> Bool {
  (if earlier.highest_dropped is some(highest) { beam.has_dropped(highest) } else { true })
    and every day: Itinerary {
      if is_in_hand(day, earlier, parents, @routes) { is_in_hand(day, beam, parents, @routes) }
    }
}

// Whether none of the tests in `add_candidates` rules out the rival's visit at step `at`.
spec fn Search.allows_for(
  self,
  day: Itinerary,
  at: Int,
  branch: Branch,
  plans: [Frozen<Partial>],
  open: [Prospect],
) -> Bool {
  if not rival.is_visit(day, at) { return false }

  place = day.steps[at].place
  done = rival.group_at(day, at + 1)
  0 <= total(day)
    and is_among(place, @stops)
    and not branch.toured.has(place)
    and @routes.distance(place, @tour.finish) is some(walk)
    and done.time + walk <= @tour.finish_by
    and @tour.stop_at(place) is some(stop)
    and can_tour(plans, place, stop, done, @tour, @routes)
    and every group: Group {
      if group.is_no_worse_off(done) {
        not @lunch_walks.is_too_late(place, group, @tour)
          and total(day)
            <= branch.interest
              + stop.interest
              + @ceilings.most_gain(place, group, open, @tour, @routes)
      }
    }
}

spec fn Search.allows_for_all(
  self,
  branch: Branch,
  plans: [Frozen<Partial>],
  open: [Prospect],
) -> Bool {
  every day: Itinerary {
    every at in 0..day.steps.size {
      if @is_at_door(branch, plans, day, at) { @allows_for(day, at, branch, plans, open) }
    }
  }
}

proof fn could_come_first(
  day: Itinerary,
  at: Int,
  openings: [Frozen<Partial>],
  sittings: [Sitting],
  routes: Routes,
) {
  require routes.are_quickest(day.tour),
    has_every_sitting(sittings, day.tour),
    rival.is_visit(day, at)
  require begins_with(openings, [Partial.at_start(day.tour)]),
    has_every_rest(openings, sittings, day.tour, routes)

  spec place = day.steps[at].place
  claim day.tour.stop_at(place) is some(stop)
    and can_tour(openings, place, stop, rival.group_at(day, at + 1), day.tour, routes)

  rival.goes_on_keeping_up(openings, sittings, day, 0, rival.door_of(day, at), routes)
  if day.tour.stop_at(place) is some(stop) { rival.can_go_in_too(openings, day, at, stop, routes) }
}

proof fn Search.follows_from_the_start(self, start: Branch) {
  require start.interest == 0, not start.has_begun(), start.arrivals == [Partial.at_start(@tour)]

  claim every day: Itinerary {
    if is_plan_for(day, @tour) { start.follows(day, @routes) }
  } by {
    prove start.is_on_course(day, 0) and rival.keeps_up(start.arrivals[0], day, 0, @routes)
  }
}

proof fn Search.follows_through_the_rests(self, branch: Branch, plans: [Frozen<Partial>]) {
  require begins_with(plans, branch.arrivals), has_every_rest(plans, @sittings, @tour, @routes)

  claim every day: Itinerary {
    if is_plan_for(day, @tour) and branch.follows(day, @routes) {
      branch.goes_on_with(plans, day, @routes)
    }
  } by {
    follows_to_the_next_visit(branch, plans, @sittings, day, @routes)
  }
}

proof fn follows_to_the_next_visit(
  branch: Branch,
  plans: [Frozen<Partial>],
  sittings: [Sitting],
  day: Itinerary,
  routes: Routes,
) {
  require routes.are_quickest(day.tour),
    has_every_sitting(sittings, day.tour),
    branch.follows(day, routes)
  require begins_with(plans, branch.arrivals), has_every_rest(plans, sittings, day.tour, routes)

  claim branch.goes_on_with(plans, day, routes)

  end = day.steps.size
  prove every at in 0..=end {
    if rival.is_setting_off(day, at)
        and branch.is_on_course(day, at)
        and any plan in branch.arrivals { rival.keeps_up(plan, day, at, routes) } {
      branch.goes_on_with(plans, day, routes)
    }
  } by {
    next = rival.next_visit(day, at)
    rival.goes_on_keeping_up(plans, sittings, day, at, rival.door_of(day, next), routes)
    rival.goes_on_keeping_up(plans, sittings, day, at, end, routes)
    rival.stays_within_limits(day, end)
    rival.only_visits_count(day, at)
    prove next == end or branch.is_at_door(plans, day, next, routes)
  }
}

proof fn Search.allows_for_every_visit(
  self,
  branch: Branch,
  plans: [Frozen<Partial>],
  open: [Prospect],
) {
  require @ceilings.has_selection(open)
  require every prospect in @ceilings.prospects {
    branch.toured.has(prospect.place) or is_listed(prospect.place, open)
  }

  claim @allows_for_all(branch, plans, open)

  prove every day: Itinerary {
    every at in 0..day.steps.size {
      if @is_at_door(branch, plans, day, at) { @allows_for(day, at, branch, plans, open) }
    }
  } by {
    @allows_for_the_visit(day, at, branch, plans, open)
  }
}

proof fn Search.allows_for_the_visit(
  self,
  day: Itinerary,
  at: Int,
  branch: Branch,
  plans: [Frozen<Partial>],
  open: [Prospect],
) {
  require identical(day.tour, @tour), branch.is_at_door(plans, day, at, @routes)
  require @ceilings.has_selection(open)
  require every prospect in @ceilings.prospects {
    branch.toured.has(prospect.place) or is_listed(prospect.place, open)
  }

  claim @allows_for(day, at, branch, plans, open)

  place = day.steps[at].place
  done = rival.group_at(day, at + 1)
  rival.interest_adds_up(day, 0)
  rival.walks_at_least_the_route(day, at, day.steps.size, @routes)
  if @tour.stop_at(place) is some(stop) { rival.can_go_in_too(plans, day, at, stop, @routes) }
  prove every group: Group {
    if group.is_no_worse_off(done) {
      rival.interest_from(day, at + 1) <= @ceilings.most_gain(place, group, open, @tour, @routes)
        and not @lunch_walks.is_too_late(place, group, @tour)
    }
  } by {
    @lunch_walks.give_up_on_no_rival(day, at, group, @routes)
    @ceilings.is_never_too_low(day, at, group, open, @stops, @routes)
  }
}

proof fn Search.follows_through_the_visit(
  self,
  candidate: Candidate,
  ceiling: Int,
  parents: [Branch],
  plans: [Frozen<Partial>],
  open: [Prospect],
) {
  require candidate.parent < parents.size, @allows_for_all(parents[candidate.parent], plans, open)
  require @tour.stop_at(candidate.plan.place) is some(stop)
    and candidate.interest == parents[candidate.parent].interest + stop.interest
  require ceiling
    == candidate.interest
      + @ceilings.most_gain(candidate.plan.place, candidate.plan.group, open, @tour, @routes)

  claim every day: Itinerary {
    every at in 0..day.steps.size {
      if @is_at_door(parents[candidate.parent], plans, day, at)
          and has_toured_too(candidate.plan, day, at) {
        total(day) <= ceiling and candidate.follows(parents, day, @routes)
      }
    }
  }
}

proof fn Search.follows_into_the_next_layer(
  self,
  layer: [Branch],
  beam: Beam<Candidate>,
  parents: [Branch],
) {
  require every entry in beam.entries() {
    any branch in layer { branch.takes_in(entry.1, parents) }
  }

  claim every day: Itinerary {
    if is_in_hand(day, beam, parents, @routes) {
      beam.has_dropped(total(day)) or any branch in layer { branch.follows(day, @routes) }
    }
  }
}
