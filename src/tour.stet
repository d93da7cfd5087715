// What the guide knows about the town and the group. Everything is in whole minutes.

pub const minutes_in_day = 24 * 60

// A time of day, in minutes since midnight.
pub type Time = Int where 0 <= it <= minutes_in_day
pub type Minutes = Int where 0 <= it < 1 << 32
pub type Interest = Int where 0 <= it < 1 << 32

// A position in `Tour.places`.
pub type PlaceId = Size

// A stop with no slots admits a group at any time.
pub data Stop { interest: Interest, visit_minutes: Minutes, slots: List<Time> = [] }
  where slots.is_sorted()

// A place with no stop is only somewhere to start, finish, sit or pass through.
pub data Place {
  name: Text,
  has_seating: Bool = false,
  stop: Stop? = none,
  is_lunch_place: Bool = false,
}

// The group eats for this many minutes, at some time from `from` to `until`.
pub data Lunch { minutes: Minutes, from: Time, until: Time }

// When the meal begins, for a group that sits down at this time.
pub fn Lunch.begins(self, seated_at: Time) -> Time { max(seated_at, @from) }

pub data Tour {
  places: List<Place>,
  walks: Map<(PlaceId, PlaceId), Minutes>,  // The key is (from, to).
  start: PlaceId,
  start_time: Time,
  finish: PlaceId,
  finish_by: Time,
  rest_minutes: Minutes,
  max_between_rests: Minutes,
  lunch: Lunch? = none,
  early_minutes: Minutes = 0,  // How long the group is at a timed stop before its slot.
}
  where start < places.size,
    finish < places.size,
    start_time <= finish_by,
    rest_minutes > 0,
    rest_minutes <= (lunch?.minutes else rest_minutes)

pub fn Tour.stops(self) -> List<(PlaceId, Stop)> {
  claim @are_stops(result)
  claim every id, place in @places {
    if place.stop is not none { is_among(id, result) }
  }

  var stops = List<(PlaceId, Stop)>()
  for id, place in @places {
    if place.stop is some(stop) { stops.push((id, stop)) }
  }

  stops
}

pub fn Tour.seats(self) -> List<PlaceId> {
  claim @has_no_other_seats(result)

  var seats = List<PlaceId>()
  for id, place in @places {
    if place.has_seating { seats.push(id) }
  }

  seats
}

pub fn Tour.without_lunch(self) -> Tour {
  // The search's claims use this too, so it has its own: lunch is gone, and all else is as it was.
  claim result.lunch is none and identical(Tour { ..result, lunch: @lunch }, self)

  Tour { ..self, lunch: none }
}

pub fn Tour.is_lunch_place(self, id: PlaceId) -> Bool {
  id < @places.size and @places[id].is_lunch_place
}

// How long the group has to be at this stop's door before it goes in.
pub fn Tour.minutes_early_for(self, stop: Stop) -> Minutes {
  if stop.slots.is_empty() { 0 } else { @early_minutes }
}

// Whether a walk may set off from this place.
pub fn Tour.may_halt_at(self, id: PlaceId) -> Bool {
  id == @start or (id < @places.size and (@places[id].has_seating or @places[id].stop is not none))
}

pub spec fn Tour.stop_at(self, id: PlaceId) -> Stop? {
  if id < @places.size { @places[id].stop } else { none }
}

// Whether these are some of the tour's stops, in order.
pub spec fn Tour.are_stops(self, stops: [(PlaceId, Stop)]) -> Bool {
  every j, (id, stop) in stops {
    @stop_at(id) == stop and every i in 0..j { stops[i].0 < id }
  }
}

pub spec fn is_among(id: PlaceId, stops: [(PlaceId, Stop)]) -> Bool {
  any entry in stops { entry.0 == id }
}

pub spec fn Tour.has_no_other_seats(self, seats: [PlaceId]) -> Bool {
  every id, place in @places {
    if place.has_seating {
      any seat in seats { seat == id }
    }
  }
}
