// Helpers for writing small tours in tests.
import ./tour { Lunch, Place, Stop, Tour }

pub fn corner() -> Place { Place { name: "Corner" } }

pub fn bench() -> Place { Place { name: "Bench", has_seating: true } }

pub fn cafe() -> Place {
  Place { name: "Cafe", has_seating: true, is_lunch_place: true }
}

pub fn sight(interest: Int, visit_minutes: Int, slots: List<Int> = []) -> Place {
  Place { name: "Sight", stop: Stop { interest, visit_minutes, slots: slots.map(slot => slot) } }
}

pub fn with_seats(place: Place) -> Place { Place { ..place, has_seating: true } }

// A tour from one end of a street to the other, whose places are 10 minutes apart. It starts at
// minute 0, and a rest takes 10 minutes.
pub fn street(places: [Place], finish_by: Int = 1000, limit: Int = 1000) -> Tour {
  var tour = Tour {
    places: copy places,
    walks: Map(),
    start: 0,
    start_time: 0,
    finish: places.size - 1,
    finish_by,
    rest_minutes: 10,
    max_between_rests: limit,
  }

  for id in 1..places.size {
    tour.walks[(id - 1, id)] = 10
    tour.walks[(id, id - 1)] = 10
  }

  tour
}

pub fn with_lunch(tour: Tour, minutes: Int, from: Int, until: Int) -> Tour {
  Tour { ..tour, lunch: Lunch { minutes, from, until } }
}
