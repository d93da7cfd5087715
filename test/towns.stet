// Random towns of a real size, for tests.
import random
import /src/tour { Lunch, Place, Stop, Time, Tour }

// An eight-hour day, with a rest of 15 minutes at least every 90. Each place has walks to its
// nearest few, visits take 5 to 60 minutes, and a third of the stops have slots every 20 to 120.
pub fn random_town(seed: u64, stop_count: Int, nearest: Int = 4) -> Tour {
  var rng = random.new(seed)
  count = 2 + stop_count + stop_count / 5
  var tour = Tour {
    places: List.filled_by(count, id => Place {
      name: "Place {id}",
      has_seating: id >= 2 + stop_count or rng.below(5) == 0,
      stop: if 2 <= id < 2 + stop_count { random_stop(edit rng) } else { none },
    }),
    walks: Map(),
    start: 0,
    start_time: 9 * 60,
    finish: rng.below(2),
    finish_by: 17 * 60,
    rest_minutes: 15,
    max_between_rests: 90,
  }

  spots = List.filled_by(count, _ => (rng.below(30), rng.below(30)))
  for from, (x, y) in spots {
    distances = spots.map(((u, v)) => 1 + ((u - x).pow(2) + (v - y).pow(2)).isqrt())
    others = List.filled_by(count, to => to).filter(to => to != from)
    for to in others.sorted_by(other => distances[other]).first_items(nearest) {
      tour.walks[(from, to)] = distances[to]
      tour.walks[(to, from)] = distances[to] + rng.below(3)  // Some are uphill.
    }
  }

  tour
}

// A town where most of the stops fit, in many orders. Its walks are half as long, over half of its
// places have seats, and more of its visits are short.
pub fn hard_town(seed: u64, stop_count: Int) -> Tour {
  var tour = random_town(seed, stop_count)
  for _, edit minutes in tour.walks { minutes = minutes.ceil_div(2) }
  for id, edit place in tour.places {
    if id % 2 == 0 { place.has_seating = true }
    if edit place.stop is some(stop) {
      stop.visit_minutes = 5 + (stop.visit_minutes - 5).pow(2) / 55
    }
  }

  tour
}

// The same town with a lunch of 45 minutes, at every other one of its seats.
pub fn with_lunch_between(from: Time, until: Time, town: Tour) -> Tour {
  var tour = Tour { ..town, lunch: Lunch { minutes: 45, from, until } }
  for at, seat in town.seats() { tour.places[seat].is_lunch_place = at % 2 == 0 }
  tour
}

// Places in rows of `width`, each `walk` minutes from its neighbors, with no seats or stops. The
// day is as in `random_town`, and starts and finishes at the first corner.
pub fn grid_town(place_count: Int, width: Int, walk: Int) -> Tour {
  var tour = Tour {
    ..random_town(0, 0),
    places: List.filled_by(place_count, id => Place { name: "P{id}" }),
    walks: Map(),
    finish: 0,
  }

  for id in 0..place_count {
    for other in [if id % width > 0 { id - 1 } else { -1 }, id - width] {
      if other < 0 { continue }
      tour.walks[(other, id)] = walk
      tour.walks[(id, other)] = walk
    }
  }

  tour
}

pub fn slots_every(gap: Int, from: Int = 9 * 60, until: Int = 17 * 60) -> List<Time> {
  var slots = List<Time>()
  for slot in from..until by gap { slots.push(slot) }
  slots
}

// A grid of up to `most_places`, whose stops have frequent slots, and may open late or close early.
// They're equally interesting, and only most of 15 would fit, so many plans have to be ruled out.
pub fn town_with_frequent_slots(seed: u64, stop_count: Int, most_places: Int) -> Tour {
  var rng = random.new(seed)
  place_count = stop_count + 1 + rng.below(most_places - stop_count)
  var tour = grid_town(place_count, width: 4 + rng.below(3), walk: 3 + rng.below(4))
  tour.rest_minutes = 10 + rng.below(11)
  tour.max_between_rests = 50 + rng.below(60)
  tour.early_minutes = rng.below(2) * rng.below(8)

  seat_gap = 1 + rng.below(3)
  for id, edit place in tour.places { place.has_seating = id % seat_gap == 0 }

  gaps = [1, 1, 2, 3, 5, 10, 15]
  (usual_gap, is_mixed) = (gaps[rng.below(gaps.size)], rng.below(3) == 0)
  for edit place in tour.places[1..stop_count + 1] {
    slots = slots_every(
      if is_mixed { gaps[rng.below(gaps.size)] } else { usual_gap },
      from: 9 * 60 + rng.below(2) * rng.below(90),
      until: 17 * 60 - rng.below(2) * rng.below(90),
    )
    place.stop = Stop { interest: 5, visit_minutes: 12 + rng.below(14), slots }
  }

  if rng.below(2) == 0 { with_lunch_between(12 * 60, 14 * 60, tour) } else { tour }
}

fn random_stop(edit rng: random.Rng) -> Stop {
  var slots = List<Time>()
  if rng.below(3) == 0 {
    gap = 20 + rng.below(101)
    for slot in 9 * 60 + rng.below(gap)..17 * 60 by gap { slots.push(slot) }
  }

  Stop { interest: 1 + rng.below(10), visit_minutes: 5 + rng.below(56), slots }
}
