// A ceiling on the interest that a partial plan can still gain. The search gives up on a plan whose
// ceiling is below its best, so a ceiling must never be too low.
//
// It fills the time that's left with the stops that give the most interest for their time, and the
// last may count in part. A walk is charged half to each of its ends, so costs are in half minutes.
//
// A timed stop is also charged for being early. Where it has seating, that time may be a rest too,
// and mustn't be counted twice. So such a door is charged at most `overlap`, and up to that much of
// every rest is given back. Any overlap is safe.
part proofs/ceiling

import bitset { BitSet }
import ./group { Group }
import ./itinerary { Itinerary, interest_of, is_long_seated_wait }
import ./rival
import ./routes { Routes }
import ./tour { Interest, Minutes, PlaceId, Stop, Time, Tour, is_among, minutes_in_day }

// A stop that may be toured after another one.
pub type Prospect {
  pub readonly place: PlaceId,
  interest: Interest,
  cost: Cost,  // The visit, being early, and its share of the shortest walks in and out.
  latest_entry: Int,
} where interest > 0

type Cost = Int where 0 <= it <= 2 * minutes_in_day

pub type Ceilings {
  pub readonly prospects: List<Prospect>,  // The most interest for the cost comes first.
  // For each stop that another can follow, the least that it and the finish are charged for walks.
  end_costs: Map<PlaceId, Int>,
  overlap: Minutes,
}

pub fn Ceilings.new(stops: [(PlaceId, Stop)], tour: Tour, routes: Routes) -> Ceilings {
  proved require tour.are_stops(stops)
  claim result.are_fair(stops, tour, routes)

  last_walk = stops.filter_map(((place, _)) => routes.minutes(place, tour.finish)).min()
  overlap = overlap_for(stops, tour)
  var prospects = List<Prospect>(), end_costs = Map<PlaceId, Int>()
  for at, (place, stop) in stops {
    invariant every i in 0..at {
      has_fair_end(end_costs.get(stops[i].0), stops[i].0, stops, tour, routes)
    }

    invariant every i in 0..at {
      if could_follow(stops[i].0, stops, tour, routes) { is_listed(stops[i].0, prospects) }
    }

    invariant every prospect in prospects { prospect.is_fair(stops, overlap, tour, routes) }
    invariant every prospect in prospects {
      every i in at..stops.size { prospect.place < stops[i].0 }
    }

    others = stops.map(((other, _)) => other).filter(other => other != place)
    ways_in = two_nearest(others, other => routes.minutes(other, place))
    ways_out = two_nearest(others, other => routes.minutes(place, other))
    prove every (other, _) in stops {
      other == place or stands_for(ways_in, other, routes.distance(other, place))
    }

    prove every (other, _) in stops {
      other == place or stands_for(ways_out, other, routes.distance(place, other))
    }

    if ways_out.first() is some(way) and last_walk is some(minutes) {
      end_costs[place] = way.minutes + minutes
    }

    if prospect_for(place, stop, ways_in, ways_out, overlap, tour, routes) is some(prospect) {
      prospects.push(prospect)
    }
  }

  spec unsorted = prospects
  proof worth_is_an_order(prospects)
  prospects.sort_with((a, b) => a.is_worth_more_than(b))
  prove are_different(prospects)
  prove is_in_order(prospects)
  prove every prospect in unsorted { is_listed(prospect.place, prospects) }
  Ceilings { prospects, end_costs, overlap }
}

// An overlap only lowers the ceiling if there are more doors to charge than rests to give back.
fn overlap_for(stops: [(PlaceId, Stop)], tour: Tour) -> Minutes {
  doors = stops.count(((id, stop)) => tour.places[id].has_seating and not stop.slots.is_empty())
  rests = (tour.finish_by - tour.start_time) / (tour.max_between_rests + tour.rest_minutes)
  if doors > rests { tour.early_minutes } else { 0 }
}

// The minutes that a stop is charged for being early.
fn door_charge(place: PlaceId, overlap: Minutes, tour: Tour) -> Minutes {
  door = tour.places.get(place) else return 0
  early = tour.minutes_early_for(door.stop else return 0)
  if door.has_seating { min(early, overlap) } else { early }
}

// Returns none if the stop adds nothing, or can't be toured after another.
fn prospect_for(
  place: PlaceId,
  stop: Stop,
  ways_in: [Neighbor],
  ways_out: [Neighbor],
  overlap: Minutes,
  tour: Tour,
  routes: Routes,
) -> Prospect? {
  claim if result is some(prospect) { prospect.place == place }
  claim every stops: List<(PlaceId, Stop)> {
    if tour.stop_at(place) == stop and every (other, _) in stops {
      other == place
        or (stands_for(ways_in, other, routes.distance(other, place))
          and stands_for(ways_out, other, routes.distance(place, other)))
    } {
      if result is some(prospect) {
        prospect.is_fair(stops, overlap, tour, routes)
      } else {
        not could_follow(place, stops, tour, routes)
      }
    }
  }

  to_finish = try routes.minutes(place, tour.finish)
  latest_entry = try latest_entry_to(stop, tour.finish_by - to_finish)
  at_stop = door_charge(place, overlap, tour) + stop.visit_minutes
  cost = 2 * at_stop + try least_walking(ways_in, ways_out, to_finish)
  if stop.interest == 0 or cost > 2 * minutes_in_day { return none }
  Prospect { place, interest: stop.interest, cost, latest_entry }
}

fn Prospect.is_worth_more_than(self, other: Prospect) -> Bool {
  @interest * other.cost > other.interest * @cost
}

// The prospects that aren't among `toured`.
pub fn Ceilings.still_open(self, toured: BitSet) -> List<Prospect> {
  claim @has_selection(result)
  claim every prospect in @prospects {
    toured.has(prospect.place) or is_listed(prospect.place, result)
  }

  @prospects.filter(prospect => not toured.has(prospect.place))
}

type Neighbor { place: PlaceId, minutes: Size }

fn two_nearest(places: [PlaceId], walk: fn(PlaceId) -> Size?) -> List<Neighbor> {
  proved require every j in 0..places.size {
    every i in 0..j { places[i] != places[j] }
  }

  claim every place in places { stands_for(result, place, walk(place)) }

  neighbors = places.filter_map(place => Neighbor { place, minutes: try walk(place) })
  prove every j in 0..neighbors.size {
    every i in 0..j { neighbors[i].place != neighbors[j].place }
  }

  sorted = neighbors.sorted_by(neighbor => neighbor.minutes)

  copy sorted.first_items(2)
}

// The group comes from one stop, and goes on to a different one or to the finish.
fn least_walking(ways_in: [Neighbor], ways_out: [Neighbor], to_finish: Size) -> Int? {
  claim if result is some(least) { least >= 0 }
  claim every way_in in ways_in {
    result is some(least) and least <= way_in.minutes + to_finish and every way_out in ways_out {
      way_out.place == way_in.place or least <= way_in.minutes + way_out.minutes
    }
  }

  var totals = List<Int>()
  for at, way_in in ways_in {
    invariant every i in 0..at {
      totals.has(ways_in[i].minutes + to_finish) and every way_out in ways_out {
        way_out.place == ways_in[i].place or totals.has(ways_in[i].minutes + way_out.minutes)
      }
    }

    totals.push(way_in.minutes + to_finish)
    for way_out in ways_out {
      if way_out.place != way_in.place { totals.push(way_in.minutes + way_out.minutes) }
    }
  }

  totals.min()
}

fn latest_entry_to(stop: Stop, leave_by: Int) -> Int? {
  claim every entry: Time {
    if admits_at(stop, entry) and entry + stop.visit_minutes <= leave_by {
      result is some(latest) and entry <= latest
    }
  }

  latest = leave_by - stop.visit_minutes
  if stop.slots.is_empty() { latest } else { try stop.slots.last_where(slot => slot <= latest) }
}

// The most that a group that has just toured `here` could gain from `open`, which is some of the
// prospects, in their order.
pub fn Ceilings.gain(
  self,
  here: PlaceId,
  group: Group,
  open: [Prospect],
  tour: Tour,
  routes: Routes,
) -> Int {
  // `is_never_too_low` shows that no itinerary gains more than this.
  claim result == @most_gain(here, group, open, tour, routes)

  end_cost = @end_costs.get(here) else return 0
  var budget = 2 * most_minutes_on_foot(group, tour, @overlap) - end_cost, gain = 0
  if budget < 0 { return 0 }

  for at, prospect in open {
    invariant budget >= 0
    invariant gain + filled(open, at, budget, here, group, routes)
      == @most_gain(here, group, open, tour, routes)

    walk = routes.minutes(here, prospect.place) else continue
    if prospect.place == here or group.time + walk > prospect.latest_entry { continue }
    if prospect.cost > budget { return gain + prospect.interest * budget / prospect.cost }
    budget -= prospect.cost
    gain += prospect.interest
  }

  gain
}

// How much of the day is left once the rests that it needs are taken out, but for their overlap.
fn most_minutes_on_foot(group: Group, tour: Tour, overlap: Minutes = 0) -> Int {
  // No number of rests allows more.
  claim every rests: Time {
    resting = rests * beyond(overlap, tour.rest_minutes) + extra_for_lunch(group, tour, overlap)
    min(
      tour.finish_by - group.time - resting,
      (rests + 1) * tour.max_between_rests + rests * overlap - group.strain,
    ) <= result
  }

  left = tour.finish_by - group.time - extra_for_lunch(group, tour, overlap)
  before_rest = tour.max_between_rests - group.strain
  if left <= before_rest { return left }

  rest = beyond(overlap, tour.rest_minutes)
  stretch = overlap + tour.max_between_rests
  cycles = (left - before_rest) / (rest + stretch)
  last_stretch = max((left - before_rest) % (rest + stretch) - rest, 0)
  before_rest + cycles * stretch + last_stretch
}

// If lunch is still to come, at least this much more is taken out for one of the rests.
fn extra_for_lunch(group: Group, tour: Tour, overlap: Minutes) -> Int {
  if group.needs_lunch and tour.lunch is some(lunch) {
    beyond(overlap, lunch.minutes) - beyond(overlap, tour.rest_minutes)
  } else {
    0
  }
}

// The part of a rest that isn't given back.
fn beyond(overlap: Minutes, rest: Minutes) -> Minutes { max(rest - overlap, 0) }
