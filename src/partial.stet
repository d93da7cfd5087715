// Partial plans, and the moves that extend them.
part proofs/partial

import ./group { Group, Pastime, keeps_its_lead, passes_on_its_lead, stands_no_longer }
import ./routes { Routes }
import ./run { Run, common_cycle, hold_all, remainders_add_up }
import ./schedule { Action, Move }
import ./tour { Place, PlaceId, Stop, Time, Tour }

// A plan so far. Plans that begin alike share that beginning.
pub type Partial {
  pub readonly place: PlaceId,
  pub readonly group: Group,
  came_by: (Frozen<Partial>, Action)?,
}

pub fn Partial.at_start(tour: Tour) -> Partial {
  Partial { place: tour.start, group: Group.at_start(tour), came_by: none }
}

// The group on reaching `goal`, if it can walk there without a rest.
pub fn Partial.walk_to(self, goal: PlaceId, tour: Tour, routes: Routes) -> Group? {
  claim result == @arrival_at(goal, tour, routes)

  @group.after(try routes.minutes(@place, goal), tour)
}

pub spec fn Partial.arrival_at(self, goal: PlaceId, tour: Tour, routes: Routes) -> Group? {
  @group.after(try routes.distance(@place, goal), tour)
}

// Whether the group can be at `goal` at just this time with no more than this strain, and no rest.
pub spec fn Partial.can_be_at(
  self,
  goal: PlaceId,
  time: Time,
  strain: Int,
  routes: Routes,
) -> Bool {
  routes.distance(@place, goal) is some(walk)
    and @group.time + walk <= time
    and @group.strain + walk + @group.standing_until(time - walk) <= strain
}

// The moves that have the group here `delay` minutes after its time, which it can linger for.
//
// A timed entry is recorded at the soonest of the slots that it stands for, so the one that's taken
// depends on what follows. Say that a plan gets up from a rest at 9:20, for a Gallery that admits
// at 9:30 and every ten minutes after. The next plan goes on to a Tower at 11:05, and to get in it
// was last fresh at 10:20. So the group lingers for an hour, and the Gallery is put off to 10:30.
pub fn Partial.moves(self, delay: Int = 0) -> List<Move> {
  (earlier, action) = @came_by else return []

  // A rest in this move takes up the delay. Otherwise, the two plans have the same last rest.
  lingering = if action.includes_rest() {
    0
  } else {
    @group.fresh_at() + delay - earlier.group.fresh_at()
  }

  delayed: Action = if action is :visit_at(slot, pastime) {
    :visit_at(slot + delay, pastime)
  } else {
    action
  }

  earlier.moves(lingering) + [Move { place: @place, action: delayed }]
}

// A rest at a seat. Lunch is one too, so a sitting that isn't before lunch is the meal itself for a
// group that still needs it, and a plain rest for any other.
pub data Sitting { seat: PlaceId, is_before_lunch: Bool = false }

pub fn sittings_in(tour: Tour) -> List<Sitting> {
  claim has_every_sitting(result, tour)

  seats = tour.seats()
  sittings = seats.map(seat => Sitting { seat })
  if tour.lunch is none { return sittings }
  sittings + seats.map(seat => Sitting { seat, is_before_lunch: true })
}

pub spec fn has_every_sitting(sittings: [Sitting], tour: Tour) -> Bool {
  every seat, place in tour.places {
    if place.has_seating {
      any sitting in sittings { sitting.seat == seat and not sitting.is_before_lunch }
        and (tour.lunch is none
          or any sitting in sittings { sitting.seat == seat and sitting.is_before_lunch })
    }
  }
}

// The group as it gets up, or none if it can't have this sitting.
fn Sitting.taken_by(self, arrived: Group, tour: Tour) -> Group? {
  if arrived.needs_lunch == @is_before_lunch { return arrived.after_rest(tour) }
  if arrived.needs_lunch and tour.is_lunch_place(@seat) { arrived.after_lunch(tour) } else { none }
}

// Returns `arrivals`, and for each sitting the plan that has the group rested there soonest,
// perhaps after other rests on the way. No later one is needed, since a rested group can linger.
pub fn with_rests(
  take arrivals: List<Partial>,
  sittings: [Sitting],
  tour: Tour,
  routes: Routes,
) -> List<Frozen<Partial>> {
  claim begins_with(result, old arrivals)
  claim has_every_rest(result, sittings, tour, routes)

  var plans = List<Frozen<Partial>>()
  plans.reserve(arrivals.size + sittings.size)
  for arrival in take arrivals { plans.push(Frozen.of(arrival)) }

  // This is Dijkstra's algorithm. `open` has the sittings whose soonest end isn't yet certain.
  needs_lunch = plans.any(plan => plan.group.needs_lunch)
  var open = sittings.filter_map(sitting => {
    if sitting.is_before_lunch and not needs_lunch { none } else { OpenSitting { sitting } }
  })

  var considered = 0
  spec var settled_by = 0  // None of the certain rests ends later, and no other can end sooner.
  loop {
    invariant needs_lunch or every plan in plans { not plan.group.needs_lunch }
    invariant needs_lunch or every entry in open { not entry.sitting.is_before_lunch }
    invariant every i in considered..plans.size {
      settled_by <= plans[i].group.time + tour.rest_minutes
    }

    invariant settled_by <= tour.finish_by and every entry in open { settled_by <= entry.ends }
    invariant every sitting in sittings {
      (sitting.is_before_lunch and not needs_lunch)
        or has_rested(plans, sitting, settled_by, tour)
        or any entry in open { entry.sitting == sitting }
    }

    invariant every i in 0..considered {
      is_considered(plans[i], plans, open, sittings, tour, routes)
    }

    consider_all(edit open, plans, considered, tour, routes)
    considered = plans.size
    prove every plan in plans { is_considered(plan, plans, open, sittings, tour, routes) }
    soonest = open.min_by(entry => entry.ends)?.ends else break
    if soonest > tour.finish_by { break }

    // A rest that follows any of the open ones can't end before this.
    certain_by = min(soonest + tour.rest_minutes, tour.finish_by)
    add_rests(edit plans, open, certain_by, tour)
    open.retain(entry => entry.ends > certain_by)
    spec settled_by = certain_by
  }

  plans
}

// Has each open sitting consider the plans from position `first` on.
fn consider_all(
  edit open: [OpenSitting],
  plans: [Frozen<Partial>],
  first: Size,
  tour: Tour,
  routes: Routes,
) {
  claim every j, entry in old open {
    open[j].sitting == entry.sitting and open[j].ends <= entry.ends
  }

  claim every j, entry in old open {
    open[j].ends == entry.ends
      or any i in first..plans.size { plans[i].group.time + tour.rest_minutes <= open[j].ends }
  }

  claim every i in first..plans.size {
    every entry in open {
      if rest_ends(plans[i], entry.sitting, tour, routes) is some(time) { entry.ends <= time }
    }
  }

  for from in first..plans.size {
    plan = plans[from]
    for edit entry in open { entry.consider(from, plan, tour, routes) }
  }
}

// Adds a plan for each of the open sittings that ends by this time.
fn add_rests(edit plans: List<Frozen<Partial>>, open: [OpenSitting], latest: Int, tour: Tour) {
  require latest <= tour.finish_by

  claim old plans.size <= plans.size and every i, plan in old plans { identical(plans[i], plan) }
  claim every i in old plans.size..plans.size {
    any entry in open {
      plans[i].group.time == entry.ends
        and plans[i].group.needs_lunch == entry.sitting.is_before_lunch
    }
  }

  claim every entry in open {
    entry.ends > latest or has_rested(plans, entry.sitting, entry.ends, tour)
  }

  for entry in open {
    if entry.ends > latest { continue }
    group = Group.rested(entry.ends, entry.sitting.is_before_lunch, tour)
      else panic("a certain rest ends within the day")
    earlier = plans[entry.from]
    action: Action = if group.needs_lunch == earlier.group.needs_lunch { :rest } else { :lunch }
    plans.push(Frozen.of(Partial { place: entry.sitting.seat, group, came_by: (earlier, action) }))
  }
}

pub spec fn begins_with(plans: [Frozen<Partial>], arrivals: [Partial]) -> Bool {
  arrivals.size <= plans.size and every i, arrival in arrivals {
    plans[i].place == arrival.place and plans[i].group == arrival.group
  }
}

// Wherever one of the plans could rest next, one of them has rested there as soon.
pub spec fn has_every_rest(
  plans: [Frozen<Partial>],
  sittings: [Sitting],
  tour: Tour,
  routes: Routes,
) -> Bool {
  every plan in plans {
    every sitting in sittings {
      if rest_ends(plan, sitting, tour, routes) is some(time) {
        has_rested(plans, sitting, time, tour)
      }
    }
  }
}

pub spec fn rest_ends(plan: Partial, sitting: Sitting, tour: Tour, routes: Routes) -> Time? {
  opaque

  claim if result is some(time) {
    plan.group.time + tour.rest_minutes <= time <= tour.finish_by
      and (plan.group.needs_lunch or not sitting.is_before_lunch)
  }

  sitting.taken_by(try plan.arrival_at(sitting.seat, tour, routes), tour)?.time
}

pub spec fn has_rested(
  plans: [Frozen<Partial>],
  sitting: Sitting,
  latest: Int,
  tour: Tour,
) -> Bool {
  any plan in plans {
    plan.place == sitting.seat
      and is_fresh_from(sitting, plan.group, tour)
      and plan.group.time <= latest
  }
}

pub spec fn is_fresh_from(sitting: Sitting, group: Group, tour: Tour) -> Bool {
  group == Group.rested(group.time, sitting.is_before_lunch, tour)
}

// `ends` is the soonest that's been found, and `from` the position of the plan to come from.
type OpenSitting { sitting: Sitting, ends: Int = Int.max_value(), from: Size = 0 }

// Takes the rest that `plan`, at position `from`, could have here, if that's the soonest so far.
// A tie goes to the earlier plan, so a group that's early for lunch takes no needless rest first.
fn OpenSitting.consider(edit self, from: Size, plan: Partial, tour: Tour, routes: Routes) {
  claim @sitting == old @sitting and @ends <= old @ends
  claim if rest_ends(plan, @sitting, tour, routes) is some(time) { @ends <= time }
  claim @ends == old @ends or plan.group.time + tour.rest_minutes <= @ends

  walk = routes.minutes(plan.place, @sitting.seat) else return
  if plan.group.time + walk + tour.rest_minutes >= @ends { return }
  arrived = plan.group.after(walk, tour) else return
  rested = @sitting.taken_by(arrived, tour) else return
  if rested.time < @ends { (@ends, @from) = (rested.time, from) }
}

// The ways to go on from any of `plans` and tour one stop, apart from those that another beats.
// `runs` has its slots. `is_promising` is asked of the group after the visit. Once it has turned
// down a group that didn't stand in line, it isn't asked about that way in at a later slot.
pub fn visits(
  plans: [Frozen<Partial>],
  place: PlaceId,
  stop: Stop,
  runs: [Run],
  tour: Tour,
  routes: Routes,
  is_promising: fn(Group) -> Bool,
) -> List<Partial> {
  proved require hold_all(runs, stop.slots)
  claim every plan in result { plan.place == place }

  // Each way is matched by one that's kept, unless a group that's no worse off was turned down.
  claim every done: Group {
    if can_tour(plans, place, stop, done, tour, routes) {
      any plan in result { plan.group.is_as_good_as(done) } or is_turned_down(done, is_promising)
    }
  }

  var at_door = List<Way>()
  at_door.reserve(usual_ways)
  for from, plan in plans {
    invariant every i in 0..from {
      if plans[i].arrival_at(place, tour, routes) is some(arrived) { covers(at_door, arrived) }
    }

    group = plan.walk_to(place, tour, routes) else continue
    keep_best(edit at_door, Way { from, group })
  }

  if tour.minutes_early_for(stop) > 0 {
    at_door = ways_to_be_early(at_door, tour.places[place], tour)
  }

  var toured = List<Way>()
  toured.reserve(usual_ways)
  for at, way in at_door {
    invariant every done: Group {
      if any i in 0..at { leads_to(at_door[i].group, stop, done, tour) } {
        covers(toured, done) or is_turned_down(done, is_promising)
      }
    }

    spec before = toured
    if stop.slots.is_empty() { try_at_once(edit toured, way, stop, tour, is_promising) }

    // The first slot isn't always the best. After a longer rest, a later one can mean less standing
    // at the next stop.
    for tried, run in runs {
      invariant every done: Group {
        if covers(before, done) { covers(toured, done) }
      }

      invariant every done: Group {
        if leads_to(way.group, stop, done, tour)
            and (stop.slots.size == 0
              or any i in 0..tried { runs[i].has(done.time - stop.visit_minutes) }) {
          covers(toured, done) or is_turned_down(done, is_promising)
        }
      }

      if run.last < way.group.time { continue }
      if not try_run(edit toured, way, run, stop, tour, is_promising) { break }
    }
  }

  prove every done: Group {
    every way in at_door {
      every arrived: Group {
        if way.group.is_as_good_as(arrived) and leads_to(arrived, stop, done, tour) {
          leads_to(way.group, stop, done, tour)
        }
      }
    }
  } by {
    stands_no_longer(way.group, arrived, done.time - stop.visit_minutes)
  }

  toured.map(way => Partial { place, group: way.group, came_by: (plans[way.from], way.action()) })
}

// Adds the way to go straight in, at a stop with no slots.
fn try_at_once(
  edit toured: List<Way>,
  way: Way,
  stop: Stop,
  tour: Tour,
  is_promising: fn(Group) -> Bool,
) {
  claim every done: Group {
    if covers(old toured, done) { covers(toured, done) }
  }

  claim every done: Group {
    if leads_to(way.group, stop, done, tour) {
      covers(toured, done) or is_turned_down(done, is_promising)
    }
  }

  group = way.group.after(stop.visit_minutes, tour) else return
  if is_promising(group) { keep_best(edit toured, Way { ..way, group }) }
}

// Adds the ways to go in at the run's slots. Returns whether any later slots are worth trying.
fn try_run(
  edit toured: List<Way>,
  way: Way,
  run: Run,
  stop: Stop,
  tour: Tour,
  is_promising: fn(Group) -> Bool,
) -> Bool {
  claim every done: Group {
    if covers(old toured, done) { covers(toured, done) }
  }

  claim every done: Group {
    entry = done.time - stop.visit_minutes
    if leads_to(way.group, stop, done, tour)
        and (run.has(entry) or (not result and run.last <= entry)) {
      covers(toured, done) or is_turned_down(done, is_promising)
    }
  }

  // The group's times and the slots fall the same way every `cycle` minutes, so each slot of the
  // first cycle stands for those of the later ones, as long as the group can linger.
  cycle = common_cycle(run.gap, way.group.gap)
  first = run.first_from(way.group.time)
  var slot = first
  while slot <= run.last {
    invariant first <= slot and (slot - run.first) % run.gap == 0
    invariant every done: Group {
      if covers(old toured, done) { covers(toured, done) }
    }

    invariant every done: Group {
      entry = done.time - stop.visit_minutes
      if leads_to(way.group, stop, done, tour)
          and is_passed(entry, slot, first, cycle, run, way.group) {
        covers(toured, done) or is_turned_down(done, is_promising)
      }
    }

    if not try_slots(edit toured, way, slot, cycle, run.last, stop, tour, is_promising) {
      return false
    }

    spec tried = slot
    slot += run.gap
    if slot == first + cycle { slot = max(slot, run.first_from(way.group.latest)) }
    proof passes_no_other_slot(tried, slot, first, cycle, run, way.group)
  }

  true
}

// Adds the way to go in at `slot`, or a whole number of cycles later. Returns whether any later
// slots are worth trying.
fn try_slots(
  edit toured: List<Way>,
  way: Way,
  slot: Time,
  cycle: Int,
  last: Time,
  stop: Stop,
  tour: Tour,
  is_promising: fn(Group) -> Bool,
) -> Bool {
  proved require way.group.time <= slot, cycle > 0, cycle % way.group.gap == 0
  claim every done: Group {
    if covers(old toured, done) { covers(toured, done) }
  }

  claim every done: Group {
    entry = done.time - stop.visit_minutes
    if leads_to(way.group, stop, done, tour)
        and (stands_for(slot, entry, cycle, last, way.group) or (not result and slot <= entry)) {
      covers(toured, done) or is_turned_down(done, is_promising)
    }
  }

  prove every done: Group {
    entry = done.time - stop.visit_minutes
    if leads_to(way.group, stop, done, tour)
        and (stands_for(slot, entry, cycle, last, way.group)
          or (slot <= entry and way.group.standing_until(slot) == slot - way.group.latest)) {
      way.group.at_slots(slot, cycle, last, tour)?.after(stop.visit_minutes, tour) is some(group)
        and group.is_as_good_as(done)
    }
  }

  // If it has had to stand, it might be fresher for a later slot.
  standing = way.group.standing_until(slot)
  group = way.group.at_slots(slot, cycle, last, tour)?.after(stop.visit_minutes, tour)
  if group is some(toured_by) and is_promising(toured_by) {
    keep_best(edit toured, Way { ..way, group: toured_by, slot })
  } else if standing == 0 {
    return false
  }

  // Once it can linger no more, a later slot only means more standing.
  standing > slot - way.group.latest
}

// The ways to spend `early_minutes` at the door, apart from those that another beats. A rest there
// counts from the group's arrival, so it beats a plan that has rested there and only then waits.
fn ways_to_be_early(arrivals: [Way], door: Place, tour: Tour) -> List<Way> {
  claim every arrived: Group {
    if covers(arrivals, arrived) { covers_being_early(result, arrived, door, tour) }
  }

  var ways = List<Way>()
  for at, way in arrivals {
    invariant every i in 0..at { covers_being_early(ways, arrivals[i].group, door, tour) }

    for pastime in Pastime.all {
      group = way.group.after_being_early(pastime, door, tour) else continue
      keep_best(edit ways, Way { ..way, group, pastime })
    }
  }

  prove every way in arrivals {
    every arrived: Group {
      if way.group.is_as_good_as(arrived) { covers_being_early(ways, arrived, door, tour) }
    }
  } by {
    is_early_as_well(ways, way.group, arrived, door, tour)
  }

  ways
}

spec fn covers_being_early(ways: [Way], arrived: Group, door: Place, tour: Tour) -> Bool {
  every pastime: Pastime {
    if arrived.after_being_early(pastime, door, tour) is some(ready) { covers(ways, ready) }
  }
}

// Whether one of the plans can go on to tour the stop, and leave the group no worse off than
// `done`.
pub spec fn can_tour(
  plans: [Frozen<Partial>],
  place: PlaceId,
  stop: Stop,
  done: Group,
  tour: Tour,
  routes: Routes,
) -> Bool {
  any plan in plans {
    plan.arrival_at(place, tour, routes) is some(arrived)
      and gets_in(arrived, place, stop, done, tour)
  }
}

// As `leads_to`, for a group that has only just arrived, and may have to be early.
pub spec fn gets_in(arrived: Group, place: PlaceId, stop: Stop, done: Group, tour: Tour) -> Bool {
  if tour.minutes_early_for(stop) == 0 { return leads_to(arrived, stop, done, tour) }

  place < tour.places.size and any pastime: Pastime {
    arrived.after_being_early(pastime, tour.places[place], tour) is some(ready)
      and leads_to(ready, stop, done, tour)
  }
}

pub spec fn leads_to(at_door: Group, stop: Stop, done: Group, tour: Tour) -> Bool {
  entry = done.time - stop.visit_minutes
  done.latest == done.time
    and (done.needs_lunch or not at_door.needs_lunch)
    and done.time <= tour.finish_by
    and done.strain <= tour.max_between_rests
    and at_door.time <= entry
    and at_door.strain + at_door.standing_until(entry) + stop.visit_minutes <= done.strain
    and (stop.slots.size == 0 or any slot in stop.slots { slot == entry })
}

pub spec fn is_turned_down(done: Group, is_promising: fn(Group) -> Bool) -> Bool {
  any asked: Group {
    asked.is_no_worse_off(done) and answer_of(is_promising, asked) == false
  }
}

// To a proof, this is none if the call panics, so that only a real answer turns a group down.
fn answer_of(is_promising: fn(Group) -> Bool, group: Group) -> Bool? { is_promising(group) }

// A way to tour a stop from the plan at position `from`, and the group as far as it has got.
type Way { from: Size, group: Group, pastime: Pastime = :stand, slot: Time? = none }

fn Way.action(self) -> Action {
  if @slot is some(slot) { :visit_at(slot, @pastime) } else { :visit }
}

// Room for this many saves growing a list of ways a few times over.
const usual_ways = 8

fn keep_best(edit ways: List<Way>, way: Way) {
  // A way is only dropped for one that's as good, which `keeps_its_lead` shows to be safe.
  claim covers(ways, way.group)
  claim every group: Group {
    if covers(old ways, group) or way.group.is_as_good_as(group) { covers(ways, group) }
  }

  prove every kept in ways {
    every group: Group {
      if kept.group.is_as_good_as(way.group) and way.group.is_as_good_as(group) {
        kept.group.is_as_good_as(group)
      }
    }
  } by {
    passes_on_its_lead(kept.group, way.group, group)
  }

  // The newest ways have mostly just rested, so they're the likeliest to be as good.
  if ways.find_last_where(kept => kept.group.is_as_good_as(way.group)) is not none { return }

  ways.retain(kept => not way.group.is_as_good_as(kept.group))
  ways.push(way)
}

spec fn covers(ways: [Way], group: Group) -> Bool {
  any way in ways { way.group.is_as_good_as(group) }
}
