// Partial plans, and the moves that extend them.
import ./group { Group }
import ./routes { Routes }
import ./schedule { Action, Move }
import ./tour { PlaceId, Stop, Tour }

// A plan so far. Plans that begin alike share that beginning.
pub type Partial {
  pub readonly place: PlaceId,
  pub readonly group: Group,
  came_by: (Frozen<Partial>, Action)?,
}

pub fn Partial.at_start(tour: Tour) -> Partial {
  Partial { place: tour.start, group: Group.at_start(tour), came_by: none }
}

// The group on reaching `goal`, if it can walk there without a rest.
pub fn Partial.walk_to(self, goal: PlaceId, tour: Tour, routes: Routes) -> Group? {
  @group.after(try routes.minutes(@place, goal), tour)
}

pub fn Partial.moves(self) -> List<Move> {
  (earlier, action) = @came_by else return []
  earlier.moves() + [Move { place: @place, action }]
}

// Returns `arrivals`, and for each seat the plan that has the group rested there soonest, perhaps
// after other rests on the way. No later one is needed, since a rested group can linger.
pub fn with_rests(
  take arrivals: List<Partial>,
  seats: [PlaceId],
  tour: Tour,
  routes: Routes,
) -> List<Frozen<Partial>> {
  var plans = List<Frozen<Partial>>()
  for arrival in take arrivals { plans.push(Frozen.of(arrival)) }

  // This is Dijkstra's algorithm. `open` has the seats whose soonest rest isn't yet certain.
  var open = seats.map(seat => OpenSeat { seat }), next = 0
  while next < plans.size {
    for edit entry in open {
      arrived = plans[next].walk_to(entry.seat, tour, routes) else continue
      rested = arrived.after_rest(tour) else continue
      if rested.time < entry.time() { entry.soonest = (next, rested) }
    }

    next += 1
    if next < plans.size { continue }

    entry = open.swap_remove(open.find_min_by(other => other.time()) else break)
    (from, group) = entry.soonest else break
    plans.push(Frozen.of(Partial { place: entry.seat, group, came_by: (plans[from], :rest) }))
  }

  plans
}

// `soonest` has the position of the plan to come from, and the group after its rest here.
type OpenSeat { seat: PlaceId, soonest: (Size, Group)? = none }

fn OpenSeat.time(self) -> Int {
  if @soonest is some((_, group)) { group.time } else { Int.max_value() }
}

// The ways to go on from any of `plans` and tour one stop, apart from those that another beats.
// `is_promising` is asked of the group after the visit. Once it has turned a group down, it isn't
// asked about the same strain at a later slot.
pub fn visits(
  plans: [Frozen<Partial>],
  place: PlaceId,
  stop: Stop,
  tour: Tour,
  routes: Routes,
  is_promising: fn(Group) -> Bool,
) -> List<Partial> {
  var at_door = List<Way>()
  for from, plan in plans {
    group = plan.walk_to(place, tour, routes) else continue
    keep_best(edit at_door, Way { from, group, action: :visit })
  }

  var toured = List<Way>()
  for way in at_door {
    if stop.slots.is_empty() and way.group.after(stop.visit_minutes, tour) is some(group) {
      if is_promising(group) { keep_best(edit toured, Way { ..way, group }) }
    }

    // The first slot isn't always the best. After a longer rest, a later one can mean less standing
    // at the next stop.
    for slot in stop.slots {
      admitted = way.group.at_slot(slot, tour) else continue
      group = admitted.after(stop.visit_minutes, tour) else break
      if not is_promising(group) { break }
      keep_best(edit toured, Way { from: way.from, group, action: :visit_at(slot) })
      if not way.group.can_linger { break }
    }
  }

  toured.map(way => Partial { place, group: way.group, came_by: (plans[way.from], way.action) })
}

// A move from the plan at position `from`, and the group that results.
type Way { from: Size, action: Action, group: Group }

fn keep_best(edit ways: List<Way>, way: Way) {
  if ways.any(kept => kept.group.is_as_good_as(way.group)) { return }
  ways.retain(kept => not way.group.is_as_good_as(kept.group))
  ways.push(way)
}
