// A ceiling on the interest that a partial plan can still gain. The search gives up on a plan whose
// ceiling is below its best, so a ceiling must never be too low.
//
// It fills the time that's left with the stops that give the most interest for their time, and the
// last may count in part. A walk is charged half to each of its ends, so costs are in half minutes.
import ./group { Group }
import ./routes { Routes }
import ./tour { Interest, PlaceId, Stop, Time, Tour, minutes_in_day }

// A stop that may be toured after another one.
pub type Prospect {
  pub readonly place: PlaceId,
  interest: Interest,
  cost: Int,  // The visit, and its share of the shortest walks in and out.
  latest_entry: Int,
}

pub type Ceilings {
  pub readonly prospects: List<Prospect>,  // The most interest for the cost comes first.
  // For each stop that another can follow, the least that it and the finish are charged for walks.
  end_costs: Map<PlaceId, Int>,
}

pub fn Ceilings.new(stops: [(PlaceId, Stop)], tour: Tour, routes: Routes) -> Ceilings {
  last_walk = stops.filter_map(((place, _)) => routes.minutes(place, tour.finish)).min()
  var prospects = List<Prospect>(), end_costs = Map<PlaceId, Int>()
  for (place, stop) in stops {
    others = stops.map(((other, _)) => other).filter(other => other != place)
    ways_in = two_nearest(others, other => routes.minutes(other, place))
    ways_out = two_nearest(others, other => routes.minutes(place, other))
    if ways_out.first() is some(way) and last_walk is some(minutes) {
      end_costs[place] = way.minutes + minutes
    }

    to_finish = routes.minutes(place, tour.finish) else continue
    latest_entry = latest_entry_to(stop, tour.finish_by - to_finish) else continue
    cost = 2 * stop.visit_minutes + (least_walking(ways_in, ways_out, to_finish) else continue)
    if stop.interest > 0 and cost <= 2 * minutes_in_day {
      prospects.push(Prospect { place, interest: stop.interest, cost, latest_entry })
    }
  }

  prospects.sort_with((a, b) => a.interest * b.cost > b.interest * a.cost)
  Ceilings { prospects, end_costs }
}

type Neighbor { place: PlaceId, minutes: Int }

fn two_nearest(places: [PlaceId], walk: fn(PlaceId) -> Int?) -> List<Neighbor> {
  neighbors = places.filter_map(place => Neighbor { place, minutes: try walk(place) })
  copy neighbors.sorted_by(neighbor => neighbor.minutes).first_items(2)
}

// The group comes from one stop, and goes on to a different one or to the finish.
fn least_walking(ways_in: [Neighbor], ways_out: [Neighbor], to_finish: Int) -> Int? {
  var totals = List<Int>()
  for way_in in ways_in {
    totals.push(way_in.minutes + to_finish)
    for way_out in ways_out {
      if way_out.place != way_in.place { totals.push(way_in.minutes + way_out.minutes) }
    }
  }

  totals.min()
}

fn latest_entry_to(stop: Stop, leave_by: Int) -> Int? {
  latest = leave_by - stop.visit_minutes
  if stop.slots.is_empty() { latest } else { try stop.slots.last_where(slot => slot <= latest) }
}

// The most that a group that has just toured `here` could gain from `open`, which is some of the
// prospects, in their order.
pub fn Ceilings.gain(
  self,
  here: PlaceId,
  group: Group,
  open: [Prospect],
  tour: Tour,
  routes: Routes,
) -> Int {
  end_cost = @end_costs.get(here) else return 0
  var budget = 2 * most_minutes_on_foot(group, tour) - end_cost, gain = 0
  if budget < 0 { return 0 }

  for prospect in open {
    walk = routes.minutes(here, prospect.place) else continue
    if prospect.place == here or group.time + walk > prospect.latest_entry { continue }
    if prospect.cost > budget { return gain + prospect.interest * budget / prospect.cost }
    budget -= prospect.cost
    gain += prospect.interest
  }

  gain
}

// How much of the day is left once the rests that it needs are taken out.
fn most_minutes_on_foot(group: Group, tour: Tour) -> Int {
  // No number of rests allows more.
  claim every rests: Time {
    min(
      tour.finish_by - group.time - rests * tour.rest_minutes,
      (rests + 1) * tour.max_between_rests - group.strain,
    ) <= result
  }

  left = tour.finish_by - group.time
  before_rest = tour.max_between_rests - group.strain
  if left <= before_rest { return left }

  cycle = tour.rest_minutes + tour.max_between_rests
  cycles = (left - before_rest) / cycle
  last_stretch = max((left - before_rest) % cycle - tour.rest_minutes, 0)
  before_rest + cycles * tour.max_between_rests + last_stretch
}
