// What the guide is shown of an itinerary: its rows and its figures. report.stet only words them.
import ./itinerary {
  Itinerary, Meal, Step, interest_of, is_long_seated_wait, place_after, time_after,
  would_do_for_lunch,
}
import ./tour { Interest, PlaceId, Time, Tour }

pub type Task =
  | walk(via: List<PlaceId>)
  | rest(meal: Meal?)  // Only the rest that's marked as lunch has a meal.
  | wait
  | visit(interest: Interest, is_timed: Bool)

// For a walk, `place` is where it leads.
pub data Row { task: Task, place: PlaceId, begins: Time, ends: Time }

// A row for each step, except that walks which follow each other share one.
pub fn rows_of(day: Itinerary) -> List<Row> {
  // The rows show the steps in order, with none left out.
  claim steps_in(result) == day.steps.size
  claim every i, row in result { shows(row, day, steps_in(result[..i])) }

  // The rows alone lead from the start to the finish on time, and each can be done as it says.
  claim every i, row in result {
    row.begins == clock_after(day.tour, result, i)
      and can_be_done(row, day.tour, whereabouts_after(day.tour, result, i))
  }

  claim whereabouts_after(day.tour, result, result.size) == day.tour.finish
  claim clock_after(day.tour, result, result.size) <= day.tour.finish_by

  // The interest beside the stops adds up to the total.
  claim result.sum(row => interest_shown(row)) == day.steps.sum(step => interest_of(day.tour, step))

  // If lunch was asked for, a row is marked with it. That's the first rest that would do, and no
  // other.
  claim day.tour.lunch is none or any row in result { is_marked(row) }
  claim marks_only_the_first(result, day.tour)

  // The time at the door of a timed entry is all in the row before it.
  claim shows_time_at_doors(result, day.tour)

  tour = day.tour
  var rows = List<Row>(), via = List<PlaceId>(), now = tour.start_time, has_eaten = false
  for at, step in day.steps {
    spec first = at - via.size

    invariant 0 <= first and steps_in(rows) == first
    invariant every i, row in rows {
      row.begins == clock_after(tour, rows, i)
        and can_be_done(row, tour, whereabouts_after(tour, rows, i))
    }

    invariant now == time_after(tour, day.steps, first)
      and now == clock_after(tour, rows, rows.size)
    invariant whereabouts_after(tour, rows, rows.size) == place_after(tour, day.steps, first)
    invariant every i, place in via {
      day.steps[first + i].activity is :walk and day.steps[first + i].place == place
    }

    invariant via.size == 0 or (at < day.steps.size and day.steps[at].activity is :walk)
    invariant minutes_along(tour, place_after(tour, day.steps, first), via)
      == time_after(tour, day.steps, at) - now
    invariant rows.sum(row => interest_shown(row))
      == day.steps[..at].sum(done => interest_of(tour, done))

    invariant marks_only_the_first(rows, tour)
    invariant has_eaten == any row in rows { is_marked(row) }
    invariant has_eaten or every i in 0..at { not would_do_for_lunch(tour, day.steps[i]) }

    invariant shows_time_at_doors(rows, tour)
    invariant if at > 0 and day.steps[at - 1].activity is :wait {
      minutes_waited(rows, rows.size) == day.steps[at - 1].minutes()
    }

    if step.activity is :walk and day.steps.get(at + 1)?.activity == :walk {
      via.push(step.place)
      continue
    }

    meal = if has_eaten { none } else { step.meal(tour) }
    if meal is not none { has_eaten = true }
    rows.push(Row {
      task: task_of(step, via, meal, tour),
      place: step.place,
      begins: now,
      ends: step.ends,
    })

    now = step.ends
    via.clear()
  }

  rows
}

fn task_of(step: Step, via: [PlaceId], meal: Meal?, tour: Tour) -> Task {
  match step.activity {
    :walk => :walk(copy via)
    :wait => if step.is_rest(tour) { :rest(meal) } else { :wait }
    :visit => {
      stop = tour.places[step.place].stop else panic("an itinerary only visits stops")
      :visit(stop.interest, not stop.slots.is_empty())
    }
  }
}

// The stops that aren't toured, in the order of the guide's file.
pub fn left_out(day: Itinerary) -> List<PlaceId> {
  claim every id, place in day.tour.places {
    result.has(id)
      == (place.stop is not none
        and every step in day.steps { not (step.activity is :visit and step.place == id) })
  }

  var places = List<PlaceId>()
  for id, place in day.tour.places {
    is_toured = day.steps.any(step => step.activity is :visit and step.place == id)
    if place.stop is not none and not is_toured { places.push(id) }
  }

  places
}

spec fn passed(row: Row) -> [PlaceId] {
  if row.task is :walk(via) { via } else { [] }
}

spec fn steps_in(rows: [Row]) -> Int { rows.sum(row => 1 + passed(row).size) }

spec fn interest_shown(row: Row) -> Int {
  if row.task is :visit(interest, _) { interest } else { 0 }
}

spec fn is_marked(row: Row) -> Bool { row.task is :rest(some(_)) }

spec fn has_room_for_lunch(row: Row, tour: Tour) -> Bool {
  row.task is :rest(_)
    and tour.is_lunch_place(row.place)
    and tour.lunch is some(lunch)
    and min(row.ends, lunch.until) - max(row.begins, lunch.from) >= lunch.minutes
}

spec fn marks_only_the_first(rows: [Row], tour: Tour) -> Bool {
  every j, row in rows {
    is_marked(row)
      == (has_room_for_lunch(row, tour)
        and every i in 0..j { not has_room_for_lunch(rows[i], tour) })
  }
}

// The length of the last of `count` rows, if that's a wait or a rest.
spec fn minutes_waited(rows: [Row], count: Int) -> Int {
  row = rows.get(count - 1) else return 0
  if row.task is :wait | :rest(_) { row.ends - row.begins } else { 0 }
}

spec fn shows_time_at_doors(rows: [Row], tour: Tour) -> Bool {
  every i, row in rows {
    if row.task is :visit(_, true) and tour.early_minutes > 0 {
      minutes_waited(rows, i) >= tour.early_minutes
    }
  }
}

// Whether the row stands for the steps from `first` on, which are a walk to each place that it
// passes and then its own.
spec fn shows(row: Row, day: Itinerary, first: Int) -> Bool {
  last = first + passed(row).size
  if not (0 <= first and last < day.steps.size) { return false }

  step = day.steps[last]
  row.begins == day.steps[first].begins
    and row.ends == step.ends
    and row.place == step.place
    and (row.task is :walk(_)) == (step.activity is :walk)
    and (row.task is :visit(_, _)) == (step.activity is :visit)
    and (row.task is :rest(_)) == is_long_seated_wait(day.tour, step)
    and every i, place in passed(row) {
      day.steps[first + i].activity is :walk and day.steps[first + i].place == place
    }
}

spec fn whereabouts_after(tour: Tour, rows: [Row], count: Int) -> PlaceId {
  if 0 < count <= rows.size { rows[count - 1].place } else { tour.start }
}

spec fn clock_after(tour: Tour, rows: [Row], count: Int) -> Int {
  if 0 < count <= rows.size { rows[count - 1].ends } else { tour.start_time }
}

// Whether the guide's files bear out all that the row says, for a group that's at `from`.
spec fn can_be_done(row: Row, tour: Tour, from: PlaceId) -> Bool {
  if row.place >= tour.places.size { return false }

  place = tour.places[row.place]
  minutes = row.ends - row.begins
  is_rest = place.has_seating and minutes >= tour.rest_minutes
  match row.task {
    :walk(via) => minutes_along(tour, from, via + [row.place]) == minutes
    :rest(none) => row.place == from and is_rest
    :rest(some(meal)) => row.place == from
      and is_rest
      and place.is_lunch_place
      and tour.lunch is some(lunch)
      and meal.begins == max(row.begins, lunch.from)
      and meal.ends == meal.begins + lunch.minutes
      and meal.ends <= min(row.ends, lunch.until)
    :wait => row.place == from and minutes >= 0 and not is_rest
    :visit(interest, is_timed) => row.place == from
      and place.stop is some(stop)
      and interest == stop.interest
      and minutes == stop.visit_minutes
      and is_timed == (stop.slots.size > 0)
      and (not is_timed or any slot in stop.slots { slot == row.begins })
  }
}

// How long it takes to walk to each of `places` in turn, or none if a walk isn't listed.
spec fn minutes_along(tour: Tour, from: PlaceId, places: [PlaceId]) -> Int? {
  to = places.last() else return 0
  earlier = places[..places.size - 1]
  so_far = try minutes_along(tour, from, earlier)
  so_far + try tour.walks.get((earlier.last() else from, to))
}
