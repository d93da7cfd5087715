// README.md says to count on an eight-hour day of 15 stops being settled in the usual time. This
// holds the built program, $PROGRAM, to that where there are frequent slots or many seats.
import /src/tour { Lunch, Stop, Tour }
import ./command { check_against }
import ./towns { grid_town, slots_every }

fn stop_every(gap: Int) -> Stop {
  Stop { interest: 5, visit_minutes: 10, slots: slots_every(gap) }
}

// Bug 2 in REVIEWS.md.
fn town_of_seats() -> Tour {
  var tour = grid_town(60, width: 5, walk: 3)
  tour.lunch = Lunch { minutes: 30, from: 11 * 60 + 30, until: 14 * 60 + 30 }
  tour.early_minutes = 5
  for id, edit place in tour.places {
    (place.has_seating, place.is_lunch_place) = (true, true)
    if id % 2 == 1 and id < 30 { place.stop = stop_every(10) }
  }

  tour
}

// Bug 3 in REVIEWS.md.
fn town_with_slots_every(gap: Int) -> Tour {
  var tour = Tour { ..grid_town(16, width: 4, walk: 7), rest_minutes: 10, max_between_rests: 60 }
  for id, edit place in tour.places {
    place.has_seating = id % 4 == 0
    if id > 0 { place.stop = stop_every(gap) }
  }

  tour
}

fn main() {
  for gap in 1..=3 {
    check_against("slots every {gap}", town_with_slots_every(gap), 70, in_usual_time: true)
  }

  check_against("60 seats", town_of_seats(), 70, in_usual_time: true)
}
