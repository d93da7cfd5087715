// README.md says to count on an eight-hour day of 15 stops being settled in the usual time. This
// holds the built program, $PROGRAM, to that where there are frequent slots or many seats.
import /src/tour { Lunch, Stop, Tour }
import ./command { check, check_settled }
import ./towns { grid_town, slots_every, town_with_frequent_slots }

fn stop_every(gap: Int) -> Stop {
  Stop { interest: 5, visit_minutes: 10, slots: slots_every(gap) }
}

// Fifteen stops among 60 places where the group can sit and eat. Every set of stops has many rests
// to choose from, and being early multiplies the ways to each door.
fn town_of_seats() -> Tour {
  var tour = grid_town(60, width: 5, walk: 3)
  tour.lunch = Lunch { minutes: 30, from: 11 * 60 + 30, until: 14 * 60 + 30 }
  tour.early_minutes = 5
  for id, edit place in tour.places {
    (place.has_seating, place.is_lunch_place) = (true, true)
    if id % 2 == 1 and id < 30 { place.stop = stop_every(10) }
  }

  tour
}

// Fifteen stops whose slots are so frequent that they stand for opening hours. A search that made a
// plan for each slot would run out of room.
fn town_with_slots_every(gap: Int) -> Tour {
  var tour = Tour { ..grid_town(16, width: 4, walk: 7), rest_minutes: 10, max_between_rests: 60 }
  for id, edit place in tour.places {
    place.has_seating = id % 4 == 0
    if id > 0 { place.stop = stop_every(gap) }
  }

  tour
}

fn main() {
  for gap in 1..=3 {
    check_settled("slots every {gap}", town_with_slots_every(gap), most: 70)
  }

  check_settled("60 seats", town_of_seats(), most: 70)

  for seed in 0..12 {
    check_settled("town {seed}", town_with_frequent_slots(u64(seed), 15, most_places: 60))
  }

  // These are small enough for their totals to be checked. They end early, or all would fit.
  for seed in 0..40 {
    town = town_with_frequent_slots(u64(seed), 9, most_places: 16)
    check("9 stops, town {seed}", Tour { ..town, finish_by: 13 * 60 + seed })
  }
}
