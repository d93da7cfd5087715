// The guide's three files, as the tests write them. The headings here are typed from README.md, and
// aren't taken from the code that reads them.
import /src/clock
import /src/tour { Place, Tour }

// In the order that the command takes them.
pub type File = day | places | walks

// What each file holds, but for the line break at its end.
pub data Files { day: Text, places: Text, walks: Text }

pub fn Files.text(self, file: File) -> edit Text {
  match file {
    :day => @day
    :places => @places
    :walks => @walks
  }
}

pub const lunch_headings = "lunch_minutes,lunch_from,lunch_until"

// Each of these three puts the required headings above the rows, and then any `more_headings`.
pub fn day_file(row: Str, more_headings: Str? = none) -> Text {
  headings = "start,start_time,finish,finish_by,rest_minutes,max_minutes_between_rests"
  file_with(headings, more_headings, row)
}

pub fn places_file(rows: Str, more_headings: Str? = none) -> Text {
  file_with("name,seating,interest,visit_minutes,slots", more_headings, rows)
}

pub fn walks_file(rows: Str, more_headings: Str? = none) -> Text {
  file_with("from,to,minutes", more_headings, rows)
}

fn file_with(headings: Str, more_headings: Str?, rows: Str) -> Text {
  if more_headings is some(more) { "{headings},{more}\n{rows}" } else { "{headings}\n{rows}" }
}

// The same files, with more columns on the right of the day's.
pub fn Files.with_day_columns(self, headings: Str, cells: Str) -> Files {
  [first_headings, first_cells] = @day.lines() else panic("a day has one row")
  Files { ..self, day: "{first_headings},{headings}\n{first_cells},{cells}" }
}

// The files that describe a tour.
pub fn files_for(tour: Tour) -> Files {
  names = tour.places.map(place => place.name)
  has_lunch = tour.lunch is not none
  place_rows = tour.places.map(place => row_for(place, has_lunch))
  walk_rows = tour.walks.map(((from, to), minutes) => "{names[from]},{names[to]},{minutes}")
  var files = Files {
    day: day_file(
      "{names[tour.start]},{clock.text(tour.start_time)},"
        + "{names[tour.finish]},{clock.text(tour.finish_by)},"
        + "{tour.rest_minutes},{tour.max_between_rests}"
    ),
    places: places_file(place_rows.join("\n"), if has_lunch { "lunch" } else { none }),
    walks: walks_file(walk_rows.join("\n")),
  }

  if tour.lunch is some(lunch) {
    cells = "{lunch.minutes},{clock.text(lunch.from)},{clock.text(lunch.until)}"
    files = files.with_day_columns(lunch_headings, cells)
  }

  if tour.early_minutes == 0 { return files }
  files.with_day_columns("early_minutes", "{tour.early_minutes}")
}

fn row_for(place: Place, has_lunch: Bool) -> Text {
  stop_cells = if place.stop is some(stop) {
    "{stop.interest},{stop.visit_minutes},{stop.slots.map(slot => clock.text(slot)).join(" ")}"
  } else {
    ",,"
  }

  row = "{place.name},{yes_or_no(place.has_seating)},{stop_cells}"
  if has_lunch { "{row},{yes_or_no(place.is_lunch_place)}" } else { row }
}

fn yes_or_no(is_so: Bool) -> Str {
  if is_so { "yes" } else { "no" }
}
