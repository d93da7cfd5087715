// The rules of a day's tour. An Itinerary can only be made by checking its steps here, so none of
// these rules depends on the search being right.
import ./tour { Lunch, PlaceId, Time, Tour }

pub type Activity = walk | wait | visit

// For a walk, `place` is where it leads.
pub data Step { activity: Activity, place: PlaceId, begins: Time, ends: Time } where begins <= ends

pub type Itinerary { pub readonly tour: Tour, pub readonly steps: List<Step> }
  // The day runs from the start to the finish with no gaps, and ends on time.
  claim every i, step in @steps { step.begins == time_after(@tour, @steps, i) }
  claim place_after(@tour, @steps, @steps.size) == @tour.finish
  claim time_after(@tour, @steps, @steps.size) <= @tour.finish_by
  // Every walk and visit gets its full time, and a timed stop is entered at one of its slots.
  claim every i, step in @steps { can_follow(@tour, place_after(@tour, @steps, i), step) }
  // The group is early enough for every timed entry.
  claim every i in 0..@steps.size { is_early_enough(@tour, @steps, i) }
  // No stop is toured twice.
  claim is_without_repeats(@steps)
  // The group never exceeds its limit between rests.
  claim is_rested_enough(@tour, @steps)
  // If lunch was asked for, the group has it.
  claim @tour.lunch is none or any step in @steps { would_do_for_lunch(@tour, step) }

// Where the group is once it has taken `count` steps.
pub spec fn place_after(tour: Tour, steps: [Step], count: Int) -> PlaceId {
  if 0 < count <= steps.size { steps[count - 1].place } else { tour.start }
}

pub spec fn time_after(tour: Tour, steps: [Step], count: Int) -> Time {
  if 0 < count <= steps.size { steps[count - 1].ends } else { tour.start_time }
}

spec fn can_follow(tour: Tour, from: Int, step: Step) -> Bool {
  if not (0 <= from < tour.places.size and step.place < tour.places.size) { return false }

  match step.activity {
    :walk =>
      tour.walks.get((from, step.place)) is some(minutes) and step.ends == step.begins + minutes
    :wait => step.place == from
    :visit => step.place == from
      and tour.places[from].stop is some(stop)
      and step.ends == step.begins + stop.visit_minutes
      and (stop.slots.size == 0 or any slot in stop.slots { slot == step.begins })
  }
}

pub spec fn is_timed_entry(tour: Tour, step: Step) -> Bool {
  step.activity is :visit and tour.stop_at(step.place) is some(stop) and stop.slots.size > 0
}

// If the step `at` is a timed entry, it comes straight after a wait of `early_minutes` or more.
spec fn is_early_enough(tour: Tour, steps: [Step], at: Int) -> Bool {
  if 0 <= at < steps.size and tour.early_minutes > 0 and is_timed_entry(tour, steps[at]) {
    at > 0
      and steps[at - 1].activity is :wait
      and steps[at - 1].begins + tour.early_minutes <= steps[at - 1].ends
  } else {
    true
  }
}

spec fn is_without_repeats(steps: [Step]) -> Bool {
  every j in 0..steps.size {
    every i in 0..j {
      if steps[i].activity is :visit and steps[j].activity is :visit {
        steps[i].place != steps[j].place
      }
    }
  }
}

pub spec fn is_long_seated_wait(tour: Tour, step: Step) -> Bool {
  step.activity is :wait
    and step.place < tour.places.size
    and tour.places[step.place].has_seating
    and step.ends >= step.begins + tour.rest_minutes
}

// A rest at a lunch place, with at least the length of lunch within the lunch hours.
pub spec fn would_do_for_lunch(tour: Tour, step: Step) -> Bool {
  tour.lunch is some(lunch)
    and is_long_seated_wait(tour, step)
    and tour.places[step.place].is_lunch_place
    and min(step.ends, lunch.until) - max(step.begins, lunch.from) >= lunch.minutes
}

spec fn has_no_rest(tour: Tour, steps: [Step], first: Int, last: Int) -> Bool {
  0 <= first <= last < steps.size
    and every i in first..=last { not is_long_seated_wait(tour, steps[i]) }
}

// Any run of steps that's longer than the limit has a rest in it.
spec fn is_rested_enough(tour: Tour, steps: [Step]) -> Bool {
  every last in 0..steps.size {
    every first in 0..=last {
      if steps[last].ends - steps[first].begins > tour.max_between_rests {
        any i in first..=last { is_long_seated_wait(tour, steps[i]) }
      }
    }
  }
}

pub type Violation =
  | gap
  | impossible_step
  | not_early_enough
  | repeated_stop
  | too_long_without_rest
  | bad_finish
  | no_lunch

pub fn Itinerary.check(tour: Tour, steps: [Step]) -> Itinerary {
  claim if succeeds { identical(result.tour, tour) and result.steps == steps }

  var place = tour.start, now = tour.start_time
  for i, step in steps {
    invariant place == place_after(tour, steps, i) and now == time_after(tour, steps, i)

    if step.begins != now { fail Violation.gap }
    if not step.is_possible(tour, place) { fail Violation.impossible_step }
    (place, now) = (step.place, step.ends)
  }

  if place != tour.finish or now > tour.finish_by { fail Violation.bad_finish }
  if cuts_it_fine(tour, steps) { fail Violation.not_early_enough }
  if repeats_a_stop(steps) { fail Violation.repeated_stop }
  if longest_stretch(tour, steps) > tour.max_between_rests { fail Violation.too_long_without_rest }
  if tour.lunch is not none and not steps.any(step => step.meal(tour) is not none) {
    fail Violation.no_lunch
  }

  Itinerary { tour, steps: copy steps }
}

pub fn Step.minutes(self) -> Int { @ends - @begins }

pub fn Step.is_rest(self, tour: Tour) -> Bool {
  claim result == is_long_seated_wait(tour, self)

  @activity is :wait and tour.places[@place].has_seating and @minutes() >= tour.rest_minutes
}

// The part of a rest that's spent eating.
pub data Meal { begins: Time, ends: Time }

// The earliest meal that this step has room for, or none if it wouldn't do for lunch.
pub fn Step.meal(self, tour: Tour) -> Meal? {
  claim (result is not none) == would_do_for_lunch(tour, self)

  lunch = try tour.lunch
  if not (@is_rest(tour) and tour.places[@place].is_lunch_place) { return none }
  begins = lunch.begins(@begins)
  ends = begins + lunch.minutes
  if ends > @ends or ends > lunch.until { return none }
  Meal { begins, ends }
}

fn Step.is_possible(self, tour: Tour, from: PlaceId) -> Bool {
  claim result == can_follow(tour, from, self)

  if from >= tour.places.size or @place >= tour.places.size { return false }

  match @activity {
    :walk => tour.walks.get((from, @place)) is some(minutes) and minutes == @minutes()
    :wait => @place == from
    :visit => {
      stop = tour.places[@place].stop else return false
      is_admitted = stop.slots.is_empty() or stop.slots.has(@begins)
      @place == from and is_admitted and stop.visit_minutes == @minutes()
    }
  }
}

fn cuts_it_fine(tour: Tour, steps: [Step]) -> Bool {
  claim result == any i in 0..steps.size { not is_early_enough(tour, steps, i) }

  for i, step in steps {
    if step.activity is :visit and tour.places[step.place].stop is some(stop) {
      waited = if i > 0 and steps[i - 1].activity is :wait { steps[i - 1].minutes() } else { 0 }
      if waited < tour.minutes_early_for(stop) { return true }
    }
  }

  false
}

fn repeats_a_stop(steps: [Step]) -> Bool {
  claim result == not is_without_repeats(steps)

  for i, step in steps {
    if step.activity is not :visit { continue }
    if steps[..i].any(other => other.activity is :visit and other.place == step.place) {
      return true
    }
  }

  false
}

// The most minutes that pass without a rest.
pub fn longest_stretch(tour: Tour, steps: [Step]) -> Int {
  proved require every i, step in steps { step.begins == time_after(tour, steps, i) }
  claim (result <= tour.max_between_rests) == is_rested_enough(tour, steps)

  // No run of steps without a rest is longer, and one is just that long.
  claim every last in 0..steps.size {
    every first in 0..=last {
      if has_no_rest(tour, steps, first, last) { steps[last].ends - steps[first].begins <= result }
    }
  }

  claim result == 0 or any last in 0..steps.size {
    any first in 0..=last {
      has_no_rest(tour, steps, first, last) and steps[last].ends - steps[first].begins == result
    }
  }

  var longest = 0, rested_at = tour.start_time
  spec var since = 0         // The position of the first step after the latest rest.
  spec var from = 0, to = 0  // The first and last steps of the longest stretch.
  for at, step in steps {
    invariant every i in since..at { not is_long_seated_wait(tour, steps[i]) }
    invariant 0 <= since <= at and rested_at == time_after(tour, steps, since)
    invariant since == 0 or is_long_seated_wait(tour, steps[since - 1])
    invariant every i in since..at { rested_at <= steps[i].begins }

    // The longest stretch so far is a real one.
    invariant longest == 0
      or (has_no_rest(tour, steps, from, to) and steps[to].ends - steps[from].begins == longest)

    // So far, any run of steps that's longer than `longest` has a rest in it.
    invariant every last in 0..at {
      every first in 0..=last {
        if steps[last].ends - steps[first].begins > longest {
          any i in first..=last { is_long_seated_wait(tour, steps[i]) }
        }
      }
    }

    if step.is_rest(tour) {
      rested_at = step.ends
      spec since = at + 1
    }

    spec from = if step.ends - rested_at > longest { since } else { from }
    spec to = if step.ends - rested_at > longest { at } else { to }
    longest = max(longest, step.ends - rested_at)
  }

  longest
}

// The harm that the limit is there to prevent, told by the clock: pick any part of the day that's
// longer than the limit, and the group spends one of its minutes on a proper rest.
pub proof fn nobody_is_worn_out(day: Itinerary, from: Time, until: Time) {
  require day.tour.start_time <= from and until <= time_after(day.tour, day.steps, day.steps.size)
  require until - from > day.tour.max_between_rests

  claim any step in day.steps {
    is_long_seated_wait(day.tour, step) and step.begins < until and from < step.ends
  }

  first = step_during(day, from, day.steps.size)
  last = step_during(day, until - 1, day.steps.size)
  in_time_order(day, day.steps.size)
  prove first <= last
  prove any i in first..=last { is_long_seated_wait(day.tour, day.steps[i]) }
}

// The harm that a missed lunch would do, told by the clock: there's a time in the lunch hours from
// which the group spends every minute of the meal seated at one lunch place, and not touring it.
pub proof fn nobody_goes_hungry(day: Itinerary, lunch: Lunch) {
  require day.tour.lunch == lunch

  claim any begins: Time {
    lunch.from <= begins and begins + lunch.minutes <= lunch.until and any step in day.steps {
      step.activity is :wait
        and day.tour.places.get(step.place) is some(place)
        and place.has_seating
        and place.is_lunch_place
        and step.begins <= begins
        and begins + lunch.minutes <= step.ends
    }
  }
}

// The harm that being late would do, told by the clock: pick any of the `early_minutes` before a
// timed entry, and the group has met by then, and is doing nothing but waiting at that door.
pub proof fn no_booking_is_lost(day: Itinerary, entry: Size, minute: Int) {
  require entry < day.steps.size, is_timed_entry(day.tour, day.steps[entry])
  require day.steps[entry].begins - day.tour.early_minutes <= minute < day.steps[entry].begins

  claim day.tour.start_time <= minute
  claim any step in day.steps { step.begins <= minute < step.ends }
  claim every step in day.steps {
    if step.begins <= minute < step.ends {
      step.activity is :wait and step.place == day.steps[entry].place
    }
  }

  in_time_order(day, day.steps.size)
}

// The position of the step, among the first `count`, that's under way in the given minute.
spec fn step_during(day: Itinerary, minute: Int, count: Int) -> Int {
  claim if 0 <= count <= day.steps.size
      and day.tour.start_time <= minute < time_after(day.tour, day.steps, count) {
    0 <= result < count and day.steps[result].begins <= minute < day.steps[result].ends
  }

  if not (0 < count <= day.steps.size) { return 0 }
  if day.steps[count - 1].begins <= minute {
    count - 1
  } else {
    step_during(day, minute, count - 1)
  }
}

proof fn in_time_order(day: Itinerary, count: Int) {
  require 0 <= count <= day.steps.size

  claim every j in 0..count {
    every i in 0..j { day.steps[i].ends <= day.steps[j].begins }
  }

  if count > 0 { in_time_order(day, count - 1) }
}

pub spec fn interest_of(tour: Tour, step: Step) -> Int {
  if step.activity is :visit and tour.places.get(step.place)?.stop is some(stop) {
    stop.interest
  } else {
    0
  }
}

pub fn Itinerary.interest(self) -> Int {
  claim result == @steps.sum(step => interest_of(@tour, step))

  @steps.sum(step => {
    if step.activity is :visit and @tour.places[step.place].stop is some(stop) {
      stop.interest
    } else {
      0
    }
  })
}
