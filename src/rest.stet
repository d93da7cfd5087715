// Finds how soon a group can have rested at each seat. proofs/rest.stet has the terms that the
// claims use.
part proofs/rest

import ./group { Group }
import ./partial { Partial }
import ./routes { Routes }
import ./schedule { Action, Move }
import ./tour { PlaceId, Time, Tour }

// A rest at a seat. Lunch is one too, so a sitting that isn't before lunch is the meal itself for a
// group that still needs it, and a plain rest for any other.
pub data Sitting { seat: PlaceId, is_before_lunch: Bool = false }

pub fn sittings_in(tour: Tour) -> List<Sitting> {
  claim has_every_sitting(result, tour)

  seats = tour.seats()
  sittings = seats.map(seat => Sitting { seat })
  if tour.lunch is none { return sittings }
  sittings + seats.map(seat => Sitting { seat, is_before_lunch: true })
}

// The group as it gets up, or none if it can't have this sitting.
fn Sitting.taken_by(self, arrived: Group, tour: Tour) -> Group? {
  if arrived.needs_lunch == @is_before_lunch { return arrived.after_rest(tour) }
  if arrived.needs_lunch and tour.is_lunch_place(@seat) { arrived.after_lunch(tour) } else { none }
}

// Returns `arrivals`, and for each sitting the plan that has the group rested there soonest,
// perhaps after other rests on the way. No later one is needed, since a rested group can linger.
pub fn with_rests(
  take arrivals: List<Partial>,
  sittings: [Sitting],
  tour: Tour,
  routes: Routes,
) -> List<Frozen<Partial>> {
  claim begins_with(result, old arrivals)
  claim has_every_rest(result, sittings, tour, routes)

  var plans = List<Frozen<Partial>>()
  plans.reserve(arrivals.size + sittings.size)
  for arrival in take arrivals { plans.push(Frozen.of(arrival)) }

  // This is Dijkstra's algorithm. `open` has the sittings whose soonest end isn't yet certain.
  needs_lunch = plans.any(plan => plan.group.needs_lunch)
  var open = sittings.filter_map(sitting => {
    if sitting.is_before_lunch and not needs_lunch { none } else { OpenSitting { sitting } }
  })

  var considered = 0
  spec var settled_by = 0  // None of the certain rests ends later, and no other can end sooner.
  loop {
    invariant needs_lunch or every plan in plans { not plan.group.needs_lunch }
    invariant needs_lunch or every entry in open { not entry.sitting.is_before_lunch }
    invariant every i in considered..plans.size {
      settled_by <= plans[i].group.time + tour.rest_minutes
    }

    invariant settled_by <= tour.finish_by and every entry in open { settled_by <= entry.ends }
    invariant every sitting in sittings {
      (sitting.is_before_lunch and not needs_lunch)
        or one_has_sat(plans, sitting, settled_by, tour)
        or any entry in open { entry.sitting == sitting }
    }

    invariant every i in 0..considered {
      is_considered(plans[i], plans, open, sittings, tour, routes)
    }

    consider_all(edit open, plans, considered, tour, routes)
    considered = plans.size
    prove every plan in plans { is_considered(plan, plans, open, sittings, tour, routes) }
    soonest = open.min_by(entry => entry.ends)?.ends else break
    if soonest > tour.finish_by { break }

    // A rest that follows any of the open ones can't end before this.
    certain_by = min(soonest + tour.rest_minutes, tour.finish_by)
    add_rests(edit plans, open, certain_by, tour)
    open.retain(entry => entry.ends > certain_by)
    spec settled_by = certain_by
  }

  plans
}

// Has each open sitting consider the plans from position `first` on.
fn consider_all(
  edit open: [OpenSitting],
  plans: [Frozen<Partial>],
  first: Size,
  tour: Tour,
  routes: Routes,
) {
  claim every j, entry in old open {
    open[j].sitting == entry.sitting and open[j].ends <= entry.ends
  }

  claim every j, entry in old open {
    open[j].ends == entry.ends
      or any i in first..plans.size { plans[i].group.time + tour.rest_minutes <= open[j].ends }
  }

  claim every i in first..plans.size {
    every entry in open {
      if rest_ends(plans[i], entry.sitting, tour, routes) is some(time) { entry.ends <= time }
    }
  }

  for from in first..plans.size {
    plan = plans[from]
    for edit entry in open { entry.consider(from, plan, tour, routes) }
  }
}

// Adds a plan for each of the open sittings that ends by this time.
fn add_rests(edit plans: List<Frozen<Partial>>, open: [OpenSitting], latest: Int, tour: Tour) {
  require latest <= tour.finish_by

  claim old plans.size <= plans.size and every i, plan in old plans { identical(plans[i], plan) }
  claim every i in old plans.size..plans.size {
    any entry in open {
      plans[i].group.time == entry.ends
        and plans[i].group.needs_lunch == entry.sitting.is_before_lunch
    }
  }

  claim every entry in open {
    entry.ends > latest or one_has_sat(plans, entry.sitting, entry.ends, tour)
  }

  for entry in open {
    if entry.ends > latest { continue }
    group = Group.rested(entry.ends, entry.sitting.is_before_lunch, tour)
      else panic("a certain rest ends within the day")
    earlier = plans[entry.from]
    action: Action = if group.needs_lunch == earlier.group.needs_lunch { :rest } else { :lunch }
    move = Move { place: entry.sitting.seat, action }
    plans.push(Frozen.of(Partial.following(earlier, move, group)))
  }
}

// `ends` is the soonest that's been found, and `from` the position of the plan to come from.
type OpenSitting { sitting: Sitting, ends: Int = Int.max_value(), from: Size = 0 }

// Takes the rest that `plan`, at position `from`, could have here, if that's the soonest so far.
// A tie goes to the earlier plan, so a group that's early for lunch takes no needless rest first.
fn OpenSitting.consider(edit self, from: Size, plan: Partial, tour: Tour, routes: Routes) {
  claim @sitting == old @sitting and @ends <= old @ends
  claim if rest_ends(plan, @sitting, tour, routes) is some(time) { @ends <= time }
  claim @ends == old @ends or plan.group.time + tour.rest_minutes <= @ends

  walk = routes.minutes(plan.place, @sitting.seat) else return
  if plan.group.time + walk + tour.rest_minutes >= @ends { return }
  arrived = plan.group.after(walk, tour) else return
  rested = @sitting.taken_by(arrived, tour) else return
  if rested.time < @ends { (@ends, @from) = (rested.time, from) }
}
