// Reads a tour from the guide's three files. README.md describes them.
import unicode
import ./clock
import ./sheet { OptionalColumns, Row, Sheet }
import ./tour { Lunch, Minutes, Place, PlaceId, Stop, Tour }

pub fn read_tour(day: Sheet, places: Sheet, walks: Sheet) -> Tour {
  var town = Town {}
  places.each_row(place_columns, row => town.add_place(row))
  walks.each_row(["from", "to", "minutes"], row => town.add_walk(row))

  var found: Tour? = none
  day.each_row(day_columns, optional: optional_day_columns, row => {
    if found is not none {
      fail row.mistake("there must be only one row below the headings")
    }

    found = town.tour(row)
  })

  var tour = found else fail day.mistake("there must be a row below the headings")

  // Only now is it known whether the places' lunch column is needed, or is an extra one.
  if tour.lunch is not none {
    places.each_row(place_columns + ["lunch"], row => {
      mark_lunch_place(edit tour.places[town.place_in(row, "name")], row)
    })

    if not tour.places.any(place => place.is_lunch_place) {
      fail places.mistake("the day has lunch, so lunch must be yes for at least one place")
    }
  } else {
    places.each_row(place_columns, row => check_for_slipped_slots(row))
  }

  tour
}

const place_columns: [Str] = ["name", "seating", "interest", "visit_minutes", "slots"]

const day_columns: [Str] = [
  "start",
  "start_time",
  "finish",
  "finish_by",
  "rest_minutes",
  "max_minutes_between_rests",
]

const lunch_columns: [Str] = ["lunch_minutes", "lunch_from", "lunch_until"]

const optional_day_columns: [OptionalColumns] = [
  OptionalColumns { word: "lunch", columns: lunch_columns },
  OptionalColumns { word: "early", columns: ["early_minutes"] },
]

type Town {
  places: List<Place> = [],
  ids: Map<Text, PlaceId> = Map(),  // By `unicode.name_key`, so that case doesn't matter.
  listed_walks: Map<(PlaceId, PlaceId), Minutes> = Map(),
}

fn Town.add_place(edit self, row: Row) {
  name = row.cell("name")
  if name.is_empty() { fail row.mistake("the place has no name") }
  if @ids.put(unicode.name_key(name), @places.size) is not none {
    fail row.mistake("\"{name}\" is listed twice")
  }

  @places.push(Place { name, has_seating: row.is_yes("seating"), stop: read_stop(row) })
}

fn read_stop(row: Row) -> Stop? {
  if ["interest", "visit_minutes", "slots"].all(column => row.cell(column).is_empty()) {
    return none
  }

  Stop {
    interest: row.number("interest"),
    visit_minutes: row.number("visit_minutes"),
    slots: row.times("slots"),
  }
}

fn mark_lunch_place(edit place: Place, row: Row) {
  place.is_lunch_place = row.is_yes("lunch")
  if place.is_lunch_place and not place.has_seating {
    fail row.misfit("seating", "yes where lunch is yes")
  }
}

// The lunch column is often next to the slots. To ignore one there would be to plan around it.
fn check_for_slipped_slots(row: Row) {
  for cell in row.cells("lunch") {
    if clock.parse_all(cell) is some(slots) and not slots.is_empty() {
      fail row.mistake(
        "\"{cell}\" is under lunch, but looks like slots. Move it into slots, or reword it"
      )
    }
  }
}

fn Town.add_walk(edit self, row: Row) {
  ends = (@place_in(row, "from"), @place_in(row, "to"))
  minutes = row.number("minutes")
  if ends.0 == ends.1 and minutes > 0 { fail row.mistake("the walk leads from a place to itself") }
  if @listed_walks.put(ends, minutes) is some(earlier) and earlier != minutes {
    fail row.mistake("this walk is already listed as taking {earlier} minutes")
  }
}

fn Town.place_in(self, row: Row, column: Str) -> PlaceId {
  @ids.get(unicode.name_key(row.cell(column))) else fail row.misfit(column, "one of the places")
}

// A walk takes as long in both directions, unless the way back is listed too.
fn Town.walks(self) -> Map<(PlaceId, PlaceId), Minutes> {
  var walks = copy @listed_walks
  for (from, to), minutes in @listed_walks {
    if not walks.has((to, from)) { walks[(to, from)] = minutes }
  }

  walks
}

fn Town.tour(self, row: Row) -> Tour {
  start_time = row.time("start_time")
  finish_by = row.time("finish_by")
  if finish_by < start_time { fail row.mistake("finish_by is before start_time") }

  var tour = Tour {
    places: @places,
    walks: @walks(),
    start: @place_in(row, "start"),
    start_time,
    finish: @place_in(row, "finish"),
    finish_by,
    rest_minutes: row.number("rest_minutes", least: 1),
    max_between_rests: row.number("max_minutes_between_rests", least: 1),
    early_minutes: if row.is_filled("early_minutes") { row.number("early_minutes") } else { 0 },
  }

  tour.lunch = read_lunch(row, tour)
  tour
}

fn read_lunch(row: Row, tour: Tour) -> Lunch? {
  if not lunch_columns.any(column => row.is_filled(column)) { return none }

  lunch = Lunch {
    minutes: row.number("lunch_minutes", least: 1),
    from: row.time("lunch_from"),
    until: row.time("lunch_until"),
  }

  if lunch.minutes < tour.rest_minutes {
    fail row.mistake("lunch_minutes is less than rest_minutes")
  }

  if min(lunch.until, tour.finish_by) - max(lunch.from, tour.start_time) < lunch.minutes {
    fail row.mistake(
      "fewer than lunch_minutes from lunch_from to lunch_until are within the day. Times are 24-hour"
    )
  }

  lunch
}
