// Finds the ways to tour one stop: walk to its door, be early if need be, and go in.
// proofs/visit.stet has the terms that the claims use, and the lemmas.
part proofs/visit

import ./group { Group, Pastime, keeps_its_lead, passes_on_its_lead, stands_no_longer }
import ./partial { Partial }
import ./routes { Routes }
import ./run { Run, common_cycle, hold_all, remainders_add_up }
import ./schedule { Action, Move }
import ./tour { Place, PlaceId, Stop, Time, Tour }

// The ways to go on from any of `plans` and tour one stop, apart from those that another beats.
// `runs` has its slots. `is_promising` is asked of the group after the visit. Once it has turned
// down a group that didn't stand in line, it isn't asked about that way in at a later slot.
pub fn visits(
  plans: [Frozen<Partial>],
  place: PlaceId,
  stop: Stop,
  runs: [Run],
  tour: Tour,
  routes: Routes,
  is_promising: fn(Group) -> Bool,
) -> List<Partial> {
  proved require hold_all(runs, stop.slots)
  claim every plan in result { plan.place == place }

  // Each way is matched by one that's kept, unless a group that's no worse off was turned down.
  claim every done: Group {
    if can_tour(plans, place, stop, done, tour, routes) {
      any plan in result { plan.group.is_as_good_as(done) } or is_turned_down(done, is_promising)
    }
  }

  var at_door = room_for_ways()
  for from, plan in plans {
    invariant every i in 0..from {
      if plans[i].arrival_at(place, tour, routes) is some(arrived) { covers(at_door, arrived) }
    }

    group = plan.walk_to(place, tour, routes) else continue
    keep_best(edit at_door, Way { from, group })
  }

  if tour.minutes_early_for(stop) > 0 {
    at_door = ways_to_be_early(at_door, tour.places[place], tour)
  }

  var entrance = Entrance { stop, tour, toured: room_for_ways() }
  for at, way in at_door {
    invariant every done: Group {
      if any i in 0..at { leads_to(at_door[i].group, stop, done, tour) } {
        covers(entrance.toured, done) or is_turned_down(done, is_promising)
      }
    }

    entrance.admit(way, runs, is_promising)
  }

  prove every done: Group {
    every way in at_door {
      every arrived: Group {
        if way.group.is_as_good_as(arrived) and leads_to(arrived, stop, done, tour) {
          leads_to(way.group, stop, done, tour)
        }
      }
    }
  } by {
    stands_no_longer(way.group, arrived, done.time - stop.visit_minutes)
  }

  entrance.toured.map(way => {
    Partial.following(plans[way.from], Move { place, action: way.action() }, way.group)
  })
}

// Takes in the ways to a stop's door, and keeps the best of the ways to have toured it.
type Entrance { stop: read Stop, tour: read Tour, toured: List<Way> }

// Lets a group at the door go straight in, or if the stop has slots, at each one that's worthwhile.
fn Entrance.admit(edit self, way: Way, runs: [Run], is_promising: fn(Group) -> Bool) {
  proved require hold_all(runs, @stop.slots)
  claim still_covers(@toured, old @toured)
  claim every done: Group {
    if leads_to(way.group, @stop, done, @tour) {
      covers(@toured, done) or is_turned_down(done, is_promising)
    }
  }

  if @stop.slots.is_empty() {
    group = way.group.after(@stop.visit_minutes, @tour) else return
    if is_promising(group) { keep_best(edit @toured, Way { ..way, group }) }
    return
  }

  // The first slot isn't always the best. After a longer rest, a later one can mean less standing
  // at the next stop.
  for tried, run in runs {
    invariant every done: Group {
      if leads_to(way.group, @stop, done, @tour)
          and any i in 0..tried { runs[i].has(done.time - @stop.visit_minutes) } {
        covers(@toured, done) or is_turned_down(done, is_promising)
      }
    }

    if run.last < way.group.time { continue }
    if not @admit_at_each_slot(way, run, is_promising) { break }
  }
}

// Lets the group in at each of the run's slots. Returns whether any later ones are worth trying.
fn Entrance.admit_at_each_slot(
  edit self,
  way: Way,
  run: Run,
  is_promising: fn(Group) -> Bool,
) -> Bool {
  claim still_covers(@toured, old @toured)
  claim every done: Group {
    entry = done.time - @stop.visit_minutes
    if leads_to(way.group, @stop, done, @tour)
        and (run.has(entry) or (not result and run.last <= entry)) {
      covers(@toured, done) or is_turned_down(done, is_promising)
    }
  }

  // The group's times and the slots fall the same way every `cycle` minutes, so each slot of the
  // first cycle stands for those of the later ones, as long as the group can linger.
  cycle = common_cycle(run.gap, way.group.gap)
  first = run.first_from(way.group.time)
  var slot = first
  while slot <= run.last {
    invariant first <= slot and (slot - run.first) % run.gap == 0
    invariant every done: Group {
      entry = done.time - @stop.visit_minutes
      if leads_to(way.group, @stop, done, @tour)
          and is_passed(entry, slot, first, cycle, run, way.group) {
        covers(@toured, done) or is_turned_down(done, is_promising)
      }
    }

    if not @admit_at_one_slot(way, slot, cycle, run.last, is_promising) { return false }

    spec tried = slot
    slot += run.gap
    if slot == first + cycle { slot = max(slot, run.first_from(way.group.latest)) }
    proof passes_no_other_slot(tried, slot, first, cycle, run, way.group)
  }

  true
}

// Lets the group in at one slot, which also stands for those a whole number of cycles later, up to
// `last`. Returns whether any later slots are worth trying.
fn Entrance.admit_at_one_slot(
  edit self,
  way: Way,
  slot: Time,
  cycle: Int,
  last: Time,
  is_promising: fn(Group) -> Bool,
) -> Bool {
  proved require way.group.time <= slot, cycle > 0, cycle % way.group.gap == 0
  claim still_covers(@toured, old @toured)
  claim every done: Group {
    entry = done.time - @stop.visit_minutes
    if leads_to(way.group, @stop, done, @tour)
        and (stands_for(slot, entry, cycle, last, way.group) or (not result and slot <= entry)) {
      covers(@toured, done) or is_turned_down(done, is_promising)
    }
  }

  prove every done: Group {
    entry = done.time - @stop.visit_minutes
    if leads_to(way.group, @stop, done, @tour)
        and (stands_for(slot, entry, cycle, last, way.group)
          or (slot <= entry and way.group.standing_until(slot) == slot - way.group.latest)) {
      way.group.at_slots(slot, cycle, last, @tour)?.after(@stop.visit_minutes, @tour) is some(group)
        and group.is_as_good_as(done)
    }
  }

  // If it has had to stand, it might be fresher for a later slot.
  standing = way.group.standing_until(slot)
  group = way.group.at_slots(slot, cycle, last, @tour)?.after(@stop.visit_minutes, @tour)
  if group is some(toured_by) and is_promising(toured_by) {
    keep_best(edit @toured, Way { ..way, group: toured_by, slot })
  } else if standing == 0 {
    return false
  }

  // Once it can linger no more, a later slot only means more standing.
  standing > slot - way.group.latest
}

// The ways to spend `early_minutes` at the door, apart from those that another beats. A rest there
// counts from the group's arrival, so it beats a plan that has rested there and only then waits.
fn ways_to_be_early(arrivals: [Way], door: Place, tour: Tour) -> List<Way> {
  claim every arrived: Group {
    if covers(arrivals, arrived) { covers_being_early(result, arrived, door, tour) }
  }

  var ways = room_for_ways()
  for at, way in arrivals {
    invariant every i in 0..at { covers_being_early(ways, arrivals[i].group, door, tour) }

    for pastime in Pastime.all {
      group = way.group.after_being_early(pastime, door, tour) else continue
      keep_best(edit ways, Way { ..way, group, pastime })
    }
  }

  prove every way in arrivals {
    every arrived: Group {
      if way.group.is_as_good_as(arrived) { covers_being_early(ways, arrived, door, tour) }
    }
  } by {
    is_early_as_well(ways, way.group, arrived, door, tour)
  }

  ways
}

// A way to tour a stop from the plan at position `from`, and the group as far as it has got.
type Way { from: Size, group: Group, pastime: Pastime = :stand, slot: Time? = none }

fn Way.action(self) -> Action {
  if @slot is some(slot) { :visit_at(slot, @pastime) } else { :visit }
}

// An empty list, with enough room to save growing it a few times over.
fn room_for_ways() -> List<Way> {
  var ways = List<Way>()
  ways.reserve(8)
  ways
}

fn keep_best(edit ways: List<Way>, way: Way) {
  // A way is only dropped for one that's as good, which `keeps_its_lead` shows to be safe.
  claim covers(ways, way.group)
  claim every group: Group {
    if covers(old ways, group) or way.group.is_as_good_as(group) { covers(ways, group) }
  }

  prove every kept in ways {
    every group: Group {
      if kept.group.is_as_good_as(way.group) and way.group.is_as_good_as(group) {
        kept.group.is_as_good_as(group)
      }
    }
  } by {
    passes_on_its_lead(kept.group, way.group, group)
  }

  // The newest ways have mostly just rested, so they're the likeliest to be as good.
  if ways.find_last_where(kept => kept.group.is_as_good_as(way.group)) is not none { return }

  ways.retain(kept => not way.group.is_as_good_as(kept.group))
  ways.push(way)
}
