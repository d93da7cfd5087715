// Why no way to be early and no slot is passed over.
part of visit

// Whether one of the plans can go on to tour the stop, and leave the group no worse off than
// `done`.
pub spec fn can_tour(
  plans: [Frozen<Partial>],
  place: PlaceId,
  stop: Stop,
  done: Group,
  tour: Tour,
  routes: Routes,
) -> Bool {
  any plan in plans {
    plan.arrival_at(place, tour, routes) is some(arrived)
      and gets_in(arrived, place, stop, done, tour)
  }
}

// As `leads_to`, for a group that has only just arrived, and may have to be early.
pub spec fn gets_in(arrived: Group, place: PlaceId, stop: Stop, done: Group, tour: Tour) -> Bool {
  if tour.minutes_early_for(stop) == 0 { return leads_to(arrived, stop, done, tour) }

  place < tour.places.size and any pastime: Pastime {
    arrived.after_being_early(pastime, tour.places[place], tour) is some(ready)
      and leads_to(ready, stop, done, tour)
  }
}

pub spec fn leads_to(at_door: Group, stop: Stop, done: Group, tour: Tour) -> Bool {
  entry = done.time - stop.visit_minutes
  done.latest == done.time
    and (done.needs_lunch or not at_door.needs_lunch)
    and done.time <= tour.finish_by
    and done.strain <= tour.max_between_rests
    and at_door.time <= entry
    and at_door.strain + at_door.standing_until(entry) + stop.visit_minutes <= done.strain
    and (stop.slots.size == 0 or any slot in stop.slots { slot == entry })
}

pub spec fn is_turned_down(done: Group, is_promising: fn(Group) -> Bool) -> Bool {
  any asked: Group {
    asked.is_no_worse_off(done) and answer_of(is_promising, asked) == false
  }
}

// To a proof, this is none if the call panics, so that only a real answer turns a group down.
fn answer_of(is_promising: fn(Group) -> Bool, group: Group) -> Bool? { is_promising(group) }

spec fn covers(ways: [Way], group: Group) -> Bool {
  any way in ways { way.group.is_as_good_as(group) }
}

spec fn still_covers(ways: [Way], earlier: [Way]) -> Bool {
  every group: Group {
    if covers(earlier, group) { covers(ways, group) }
  }
}

spec fn covers_being_early(ways: [Way], arrived: Group, door: Place, tour: Tour) -> Bool {
  every pastime: Pastime {
    if arrived.after_being_early(pastime, door, tour) is some(ready) { covers(ways, ready) }
  }
}

proof fn is_early_as_well(ways: [Way], kept: Group, dropped: Group, door: Place, tour: Tour) {
  require kept.is_as_good_as(dropped), covers_being_early(ways, kept, door, tour)

  claim covers_being_early(ways, dropped, door, tour)

  prove every pastime: Pastime {
    if dropped.after_being_early(pastime, door, tour) is some(behind) { covers(ways, behind) }
  } by {
    if kept.after_being_early(pastime, door, tour) is some(ahead)
        and dropped.after_being_early(pastime, door, tour) is some(behind)
        and ways.first_where(way => way.group.is_as_good_as(ahead)) is some(way) {
      passes_on_its_lead(way.group, ahead, behind)
    }
  }
}

// Whether the way in at `slot` is also one at `entry`.
spec fn stands_for(slot: Int, entry: Int, cycle: Int, last: Int, group: Group) -> Bool {
  entry == slot
    or (slot < entry <= min(last, group.latest) and cycle > 0 and (entry - slot) % cycle == 0)
}

// Whether a slot before `next` has stood for the run's slot at `entry`.
spec fn is_passed(entry: Int, next: Int, first: Int, cycle: Int, run: Run, group: Group) -> Bool {
  run.has(entry)
    and first <= entry
    and cycle > 0
    and (entry < next or (entry <= group.latest and first + (entry - first) % cycle < next))
}

proof fn passes_no_other_slot(
  tried: Int,
  next: Int,
  first: Int,
  cycle: Int,
  run: Run,
  group: Group,
) {
  require run.first <= first <= tried, run.has(tried), (first - run.first) % run.gap == 0
  require cycle > 0, cycle % run.gap == 0, (next - run.first) % run.gap == 0
  require next == tried + run.gap
    or (tried + run.gap == first + cycle and next < group.latest + run.gap)

  claim every entry: Int {
    if is_passed(entry, next, first, cycle, run, group) {
      is_passed(entry, tried, first, cycle, run, group)
        or stands_for(tried, entry, cycle, run.last, group)
    }
  } by {
    if first <= entry {
      remainders_add_up(first - run.first, entry - first, run.gap, cycle)
    }
  }
}
