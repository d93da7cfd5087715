// Why no rest, no way to be early and no slot is passed over.
part of partial

// Each rest that the plan could have next is matched by a certain one or an open one.
spec fn is_considered(
  plan: Partial,
  plans: [Frozen<Partial>],
  open: [OpenSitting],
  sittings: [Sitting],
  tour: Tour,
  routes: Routes,
) -> Bool {
  every sitting in sittings {
    if rest_ends(plan, sitting, tour, routes) is some(time) {
      has_rested(plans, sitting, time, tour)
        or any entry in open { entry.sitting == sitting and entry.ends <= time }
    }
  }
}

proof fn is_early_as_well(ways: [Way], kept: Group, dropped: Group, door: Place, tour: Tour) {
  require kept.is_as_good_as(dropped), covers_being_early(ways, kept, door, tour)

  claim covers_being_early(ways, dropped, door, tour)

  prove every pastime: Pastime {
    if dropped.after_being_early(pastime, door, tour) is some(behind) { covers(ways, behind) }
  } by {
    if kept.after_being_early(pastime, door, tour) is some(ahead)
        and dropped.after_being_early(pastime, door, tour) is some(behind)
        and ways.first_where(way => way.group.is_as_good_as(ahead)) is some(way) {
      passes_on_its_lead(way.group, ahead, behind)
    }
  }
}

// Whether the way in at `slot` is also one at `entry`.
spec fn stands_for(slot: Int, entry: Int, cycle: Int, last: Int, group: Group) -> Bool {
  entry == slot
    or (slot < entry <= min(last, group.latest) and cycle > 0 and (entry - slot) % cycle == 0)
}

// Whether a slot before `next` has stood for the run's slot at `entry`.
spec fn is_passed(entry: Int, next: Int, first: Int, cycle: Int, run: Run, group: Group) -> Bool {
  run.has(entry)
    and first <= entry
    and cycle > 0
    and (entry < next or (entry <= group.latest and first + (entry - first) % cycle < next))
}

proof fn passes_no_other_slot(
  tried: Int,
  next: Int,
  first: Int,
  cycle: Int,
  run: Run,
  group: Group,
) {
  require run.first <= first <= tried, run.has(tried), (first - run.first) % run.gap == 0
  require cycle > 0, cycle % run.gap == 0, (next - run.first) % run.gap == 0
  require next == tried + run.gap
    or (tried + run.gap == first + cycle and next < group.latest + run.gap)

  claim every entry: Int {
    if is_passed(entry, next, first, cycle, run, group) {
      is_passed(entry, tried, first, cycle, run, group)
        or stands_for(tried, entry, cycle, run.last, group)
    }
  } by {
    if first <= entry {
      remainders_add_up(first - run.first, entry - first, run.gap, cycle)
    }
  }
}
