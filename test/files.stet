// The guide's three files, as the tests write them. The headings here are typed from README.md, and
// aren't taken from the code that reads them.

// In the order that the command takes them. A test gives each file its case's name.
pub type File = day | places | walks

// What each file holds, but for the line break at its end.
pub data Files { day: Text, places: Text, walks: Text }

pub fn Files.text(self, file: File) -> edit Text {
  match file {
    :day => @day
    :places => @places
    :walks => @walks
  }
}

pub const lunch_headings = "lunch_minutes,lunch_from,lunch_until"

// Each of these three puts the required headings above the rows, and then any `more_headings`.
pub fn day_file(row: Str, more_headings: Str? = none) -> Text {
  headings = "start,start_time,finish,finish_by,rest_minutes,max_minutes_between_rests"
  file_with(headings, more_headings, row)
}

pub fn places_file(rows: Str, more_headings: Str? = none) -> Text {
  file_with("name,seating,interest,visit_minutes,slots", more_headings, rows)
}

pub fn walks_file(rows: Str, more_headings: Str? = none) -> Text {
  file_with("from,to,minutes", more_headings, rows)
}

fn file_with(headings: Str, more_headings: Str?, rows: Str) -> Text {
  if more_headings is some(more) { "{headings},{more}\n{rows}" } else { "{headings}\n{rows}" }
}

// The same files, with more columns on the right of the day's.
pub fn Files.with_day_columns(self, headings: Str, cells: Str) -> Files {
  [first_headings, first_cells] = @day.lines() else panic("a day has one row")
  Files { ..self, day: "{first_headings},{headings}\n{first_cells},{cells}" }
}
