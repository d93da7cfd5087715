// What it means for no rest to be passed over.
part of rest

pub spec fn has_every_sitting(sittings: [Sitting], tour: Tour) -> Bool {
  every seat, place in tour.places {
    if place.has_seating {
      any sitting in sittings { sitting.seat == seat and not sitting.is_before_lunch }
        and (tour.lunch is none
          or any sitting in sittings { sitting.seat == seat and sitting.is_before_lunch })
    }
  }
}

pub spec fn begins_with(plans: [Frozen<Partial>], arrivals: [Partial]) -> Bool {
  arrivals.size <= plans.size and every i, arrival in arrivals {
    plans[i].place == arrival.place and plans[i].group == arrival.group
  }
}

// Wherever one of the plans could rest next, one of them has rested there as soon.
pub spec fn has_every_rest(
  plans: [Frozen<Partial>],
  sittings: [Sitting],
  tour: Tour,
  routes: Routes,
) -> Bool {
  every plan in plans {
    every sitting in sittings {
      if rest_ends(plan, sitting, tour, routes) is some(time) {
        one_has_sat(plans, sitting, time, tour)
      }
    }
  }
}

pub spec fn rest_ends(plan: Partial, sitting: Sitting, tour: Tour, routes: Routes) -> Time? {
  opaque

  claim if result is some(time) {
    plan.group.time + tour.rest_minutes <= time <= tour.finish_by
      and (plan.group.needs_lunch or not sitting.is_before_lunch)
  }

  sitting.taken_by(try plan.arrival_at(sitting.seat, tour, routes), tour)?.time
}

// Whether one of the plans gets up from this sitting by `latest`.
pub spec fn one_has_sat(
  plans: [Frozen<Partial>],
  sitting: Sitting,
  latest: Int,
  tour: Tour,
) -> Bool {
  any plan in plans {
    plan.place == sitting.seat
      and is_fresh_from(sitting, plan.group, tour)
      and plan.group.time <= latest
  }
}

pub spec fn is_fresh_from(sitting: Sitting, group: Group, tour: Tour) -> Bool {
  group == Group.rested(group.time, sitting.is_before_lunch, tour)
}

// Each rest that the plan could have next is matched by a certain one or an open one.
spec fn is_considered(
  plan: Partial,
  plans: [Frozen<Partial>],
  open: [OpenSitting],
  sittings: [Sitting],
  tour: Tour,
  routes: Routes,
) -> Bool {
  every sitting in sittings {
    if rest_ends(plan, sitting, tour, routes) is some(time) {
      one_has_sat(plans, sitting, time, tour)
        or any entry in open { entry.sitting == sitting and entry.ends <= time }
    }
  }
}
