// A slow planner, written from SPEC.md and the rules for lunch and for being early alone, and
// random tours to compare the real one on.
import random
import ./tour { Lunch, Place, Stop, Time, Tour }

pub data Best { interest: Int, finish_time: Int }

data State {
  place: Int,
  time: Int,
  on_feet: Int,
  toured: Int,
  has_eaten: Bool = false,
  waited: Int = 0,  // The minutes of waiting since the last walk, counted up to `early_minutes`.
}

// Tries every walk, every visit and every length of wait, from every state that can be reached.
pub fn best_by_brute_force(tour: Tour) -> Best? {
  start = State { place: tour.start, time: tour.start_time, on_feet: 0, toured: 0 }
  var seen = Set.of([start]), pending: List<State> = [start], endings = List<Best>()
  while pending.pop() is some(state) {
    if state.place == tour.finish
        and state.toured != 0
        and (state.has_eaten or tour.lunch is none) {
      endings.push(Best { interest: interest_of(state.toured, tour), finish_time: state.time })
    }

    for next in successors(state, tour) {
      is_allowed = next.time <= tour.finish_by and next.on_feet <= tour.max_between_rests
      if is_allowed and seen.add(next) { pending.push(next) }
    }
  }

  try endings.max_by(ending => (ending.interest, -ending.finish_time))
}

fn successors(state: State, tour: Tour) -> List<State> {
  var next = List<State>()
  here = tour.places[state.place]
  for (from, to), minutes in tour.walks {
    if from == state.place {
      next.push(State { ..later(state, minutes), place: to, waited: 0 })
    }
  }

  next.push(after_waiting(state, 1, tour))
  if here.has_seating {
    for time in state.time + tour.rest_minutes..=tour.finish_by {
      has_eaten = state.has_eaten or (here.is_lunch_place and holds_lunch(state.time, time, tour))
      next.push(State { ..after_waiting(state, time - state.time, tour), on_feet: 0, has_eaten })
    }
  }

  bit = 1 << state.place
  if here.stop is some(stop) and (state.toured & bit) == 0 {
    is_early = state.waited >= tour.early_minutes
    if stop.slots.is_empty() or (is_early and stop.slots.any(slot => slot == state.time)) {
      next.push(State { ..later(state, stop.visit_minutes), toured: state.toured | bit })
    }
  }

  next
}

// Whether enough of the minutes of a rest are within the lunch hours.
fn holds_lunch(begins: Int, ends: Int, tour: Tour) -> Bool {
  lunch = tour.lunch else return false
  var minutes = 0
  for minute in begins..ends {
    if lunch.from <= minute < lunch.until { minutes += 1 }
  }

  minutes >= lunch.minutes
}

fn later(state: State, minutes: Int) -> State {
  State { ..state, time: state.time + minutes, on_feet: state.on_feet + minutes }
}

fn after_waiting(state: State, minutes: Int, tour: Tour) -> State {
  State { ..later(state, minutes), waited: min(state.waited + minutes, tour.early_minutes) }
}

fn interest_of(toured: Int, tour: Tour) -> Int {
  var total = 0
  for id, place in tour.places {
    if ((toured >> id) & 1) == 1 and place.stop is some(stop) { total += stop.interest }
  }

  total
}

// The kinds of random tour. A test that takes `each(TourKind.all)` also gets any that's added.
pub type TourKind = plain | with_lunch | early | with_runs

pub fn TourKind.draw(self, seed: u64, max_places: Int = 6) -> Tour {
  match self {
    :plain => random_tour(seed, max_places)
    :with_lunch => random_tour_with_lunch(seed, max_places)
    :early => random_early_tour(seed, max_places)
    :with_runs => random_tour_with_runs(seed, max_places)
  }
}

// The numbers are small, so that limits are often met exactly and plans often tie. Walks may be
// missing, take no time, or differ by direction.
fn random_tour(seed: u64, max_places: Int) -> Tour {
  var rng = random.new(seed)
  count = 1 + max(rng.below(max_places), rng.below(max_places))
  start_time = rng.below(3)
  finish_by = start_time + 8 + rng.below(30)
  var tour = Tour {
    places: List.filled_by(count, id => random_place(edit rng, id, finish_by)),
    walks: Map(),
    start: rng.below(count),
    start_time,
    finish: rng.below(count),
    finish_by,
    rest_minutes: 1 + rng.below(4),
    max_between_rests: 3 + rng.below(14),
  }

  for from in 0..count {
    for to in 0..count {
      if from != to and rng.below(3) > 0 { tour.walks[(from, to)] = rng.below(7) }
    }
  }

  tour
}

// The lunch hours are often no longer than the meal, and may reach outside the day.
fn random_tour_with_lunch(seed: u64, max_places: Int) -> Tour {
  var tour = random_tour(seed, max_places), rng = random.new(~seed)
  minutes = tour.rest_minutes + rng.below(5)
  from = rng.below(tour.finish_by - minutes + 1)
  tour.lunch = Lunch { minutes, from, until: from + minutes + rng.below(2) * rng.below(20) }

  certain = rng.below(tour.places.size)
  tour.places[certain].has_seating = true
  for id, edit place in tour.places {
    place.is_lunch_place = place.has_seating and (id == certain or rng.below(2) == 0)
  }

  tour
}

// Half of these have lunch. The time at the door may be shorter or longer than a rest or the meal.
fn random_early_tour(seed: u64, max_places: Int) -> Tour {
  tour = if seed % 2 == 0 {
    random_tour(seed, max_places)
  } else {
    random_tour_with_lunch(seed, max_places)
  }

  Tour { ..tour, early_minutes: [1, 1, 2, 3, 4, 6, 9][seed % 7] }
}

// Most stops have a few runs of evenly spaced slots. The days are longer, so that the group can
// linger for many of them.
fn random_tour_with_runs(seed: u64, max_places: Int) -> Tour {
  var tour = if seed % 3 == 0 {
    random_tour(seed, max_places)
  } else {
    random_early_tour(seed / 3, max_places)
  }

  var rng = random.new(seed +% 1)
  if seed % 3 == 1 { tour.early_minutes = 0 }
  tour.finish_by += rng.below(20)
  for edit place in tour.places {
    edit stop = place.stop else continue
    var slots = List<Time>(), slot = 0
    for _ in 0..rng.below(4) {
      slot += rng.below(16)
      gap = 1 + rng.below(6)
      for _ in 0..1 + rng.below(12) {
        slots.push(slot)
        slot += gap
      }
    }

    stop.slots = slots
  }

  tour
}

fn random_place(edit rng: random.Rng, id: Int, finish_by: Int) -> Place {
  slot_count = if rng.below(2) == 0 { 0 } else { 1 + rng.below(3) }
  slots: List<Time> = List.filled_by(slot_count, _ => Time(rng.below(finish_by + 2)))
  stop = Stop { interest: rng.below(10), visit_minutes: rng.below(6), slots: slots.sorted() }
  Place {
    name: "Place {id}",
    has_seating: rng.below(3) == 0,
    stop: if rng.below(6) > 0 { stop } else { none },
  }
}
