import random
import /test/files { File, Files, day_file, files_for, lunch_headings, places_file, walks_file }
import /test/towns { random_town, with_lunch_between }
import ./sheet { Mistake }

const good_day = "Gate,9:00,café,12:30,10,45"
const good_places = "Gate,,,,\nCafé,yes,,,\nTower,no,7,20,11:00 9:30"
const good_walks = "Gate,Tower,5\nTOWER,Café,8\nCafé,Tower,12"

const good = Files {
  day: day_file(good_day),
  places: places_file(good_places),
  walks: walks_file(good_walks),
}

fn tour_in(files: Files) -> Tour {
  sheets = File.all.map(file => Sheet { name: file.name, text: files.text(file) })
  read_tour(sheets[0], sheets[1], sheets[2])
}

fn mistake_in(files: Files) -> Text {
  _ = tour_in(files) catch Mistake(found) { return found.describe() }
  "no mistake"
}

// A file's rows, with its headings first.
type Cells = List<List<Text>>

fn cells_in(files: Files, file: File) -> Cells {
  files.text(file).lines().map(line => line.split(',').map(cell => "{cell}"))
}

// The same files, once `change` has edited the cells of one of them.
fn retyped(take files: Files, file: File, change: fn(edit Cells)) -> Files {
  var rows = cells_in(files, file)
  change(edit rows)
  files.text(file) = rows.map(cells => cells.join(",")).join("\n")
  files
}

// Moves a cell's text from `cut_at` on into the cell that's `distance` to its right.
fn move_end_of_cell(edit cells: [Text], column: Size, cut_at: Size, distance: Size) {
  cells[column + distance] = copy cells[column][cut_at..]
  cells[column].truncate(cut_at)
}

fn with_headings(take files: Files, retype: fn(Str) -> Text) -> Files {
  for file in File.all {
    files =
      retyped(files, file, (edit rows) => { rows[0] = rows[0].map(heading => retype(heading)) })
  }

  files
}

// A town with or without lunch, and with or without early_minutes.
fn each_day(town: Tour) -> Tour {
  Tour { ..each(town, with_lunch_between(12 * 60, 14 * 60, town)), early_minutes: each(0, 10) }
}

test "three files make a tour" {
  expect tour_in(good) == Tour {
    places: [
      Place { name: "Gate" },
      Place { name: "Café", has_seating: true },
      Place { name: "Tower", stop: Stop { interest: 7, visit_minutes: 20, slots: [570, 660] } },
    ],
    walks: Map.of_pairs([((0, 2), 5), ((2, 0), 5), ((2, 1), 8), ((1, 2), 12)]),
    start: 0,
    start_time: 540,
    finish: 1,
    finish_by: 750,
    rest_minutes: 10,
    max_between_rests: 45,
  }
}

test "a town's files read back as that town" (seed: u64) {
  tour = each_day(random_town(seed, 12))
  expect tour_in(files_for(tour)) == tour
}

test "mistakes in the places" {
  (rows, expected) = each(
    (",yes,,,", "line 2: the place has no name"),
    ("Gate,,,,\ngate,,,,", `line 3: "gate" is listed twice`),
    (
      "Gate,,3,,",
      `line 2: visit_minutes must be a whole number from 0 to 4,294,967,295, but is ""`,
    ),
    ("Gate,,,5,", `line 2: interest must be a whole number from 0 to 4,294,967,295, but is ""`),
    ("Gate,,,,9:00", `line 2: interest must be a whole number from 0 to 4,294,967,295, but is ""`),
  )
  expect mistake_in(Files { ..good, places: places_file(rows) }) == "places: {expected}"
}

test "mistakes in the walks" {
  (rows, expected) = each(
    ("Gate,Towr,5", `walks: line 2: to must be one of the places, but is "Towr"`),
    ("Gate,Gate,5", "walks: line 2: the walk leads from a place to itself"),
    (
      "Gate,Tower,5\nGate,Tower,6",
      "walks: line 3: this walk is already listed as taking 5 minutes",
    ),
    ("Gate,Gate,0\nGate,Tower,5\nGate,Tower,5", "no mistake"),
  )
  expect mistake_in(Files { ..good, walks: walks_file(rows) }) == expected
}

test "mistakes in the day" {
  (rows, expected) = each(
    ("", "there must be a row below the headings"),
    ("{good_day}\n{good_day}", "line 3: there must be only one row below the headings"),
    ("Gate,9:00,Gate,5:00,10,45", "line 2: finish_by is before start_time"),
    ("Pier,9:00,Gate,9:00,10,45", `line 2: start must be one of the places, but is "Pier"`),
    (
      "Gate,9:00,Gate,9:00,0,45",
      `line 2: rest_minutes must be a whole number from 1 to 4,294,967,295, but is "0"`,
    ),
  )
  expect mistake_in(Files { ..good, day: day_file(rows) }) == "day: {expected}"
}

test "a damaged file is read or refused, with no panic" (file: u8, position: u8, patch: Text) {
  var texts: List<Text> = [good_day, good_places, good_walks]
  edit text = texts[file % 3]
  at = Int(position) % text.size
  text = "{text.first_bytes(at)}{patch}{text.last_bytes(text.size - at - 1)}"
  _ = mistake_in(Files {
    day: day_file(texts[0]),
    places: places_file(texts[1]),
    walks: walks_file(texts[2]),
  })
}

test "nonsense in any cell but a name is pointed out, with its file and line" {
  (files, file) = (files_for(each_day(random_town(1, 6))), each(File.all))
  typed = cells_in(files, file)
  for row in 1..typed.size {
    for column, heading in typed[0] {
      if heading == "name" { continue }
      damaged = retyped(files, file, (edit rows) => { rows[row][column] = "1O" })
      expect mistake_in(damaged).starts_with("{file}: line {row + 1}: ")
    }
  }
}

test "no part of a cell is lost by spilling into the cells beside it" {
  files = files_for(each_day(random_town(1, 6)))
  expect files.places.contains(":")  // Some stops are timed.
  (file, distance) = (each(File.all), each(1, 2))
  typed = cells_in(files, file)
  for row in 1..typed.size {
    for column, cell in typed[row] {
      for cut_at in 0..cell.size {
        // A spreadsheet saves the columns that it spills into with no heading.
        spilled = retyped(files, file, (edit rows) => {
          for edit cells in rows {
            for _ in 0..distance { cells.insert(column + 1, "") }
          }

          move_end_of_cell(edit rows[row], column, cut_at, distance)
        })

        expect mistake_in(spilled).starts_with("{file}: line {row + 1}: ")
      }
    }
  }
}

test "no slot is lost by slipping into another of README.md's columns" (seed: u64) {
  tour = each_day(random_town(seed, 6))

  // Each of the other columns takes a turn on the right of the slots.
  slots = place_columns.size - 1
  neighbor = each(1, 2, 3, 5)
  files = retyped(files_for(tour), :places, (edit rows) => {
    for at, edit cells in rows {
      if tour.lunch is none {
        cells.push(if at == 0 { "lunch" } else { "" })
      }

      cells.swap(neighbor, slots + 1)
    }
  })

  typed = cells_in(files, :places)
  for row in 1..typed.size {
    for cut_at in 0..typed[row][slots].size {
      slipped = retyped(files, :places, (edit rows) => {
        move_end_of_cell(edit rows[row], slots, cut_at, distance: 1)
      })

      expect mistake_in(slipped).starts_with("places: line {row + 1}: ")
    }
  }
}

// The no-break and zero-width spaces, and the plain one.
const spaces = " \u{a0}\u{2007}\u{202f}\u{200b}\u{200c}\u{200d}\u{2060}\u{feff}"

fn some_spaces(edit rng: random.Rng) -> Text {
  choices = spaces.char_list()
  List.filled_by(rng.below(3), _ => "{choices[rng.below(choices.size)]}").join("")
}

test "headings that look right are read, whatever spaces are around them" (seed: u64) {
  tour = each_day(random_town(seed, 6))
  var rng = random.new(seed)
  files = with_headings(files_for(tour), heading => {
    "{some_spaces(edit rng)}{heading}{some_spaces(edit rng)}"
  })

  expect tour_in(files) == tour
}

test "being early and lunch aren't lost while their headings have the word" (
  before: Text,
  after: Text,
  is_upper: Bool,
) {
  tour = Tour { ..with_lunch_between(12 * 60, 14 * 60, random_town(1, 6)), early_minutes: 10 }
  (word, column) = each(("early", "early_minutes"), ("lunch", "lunch_minutes"))
  typed = "?{before}{if is_upper { word.upper_ascii() } else { word }}{after}?"
  files = with_headings(files_for(tour), heading => {
    if heading.contains(word) and heading != word {
      "\"{typed.replace("\"", "\"\"")}\""
    } else {
      heading
    }
  })

  expect mistake_in(files)
    .starts_with("day: there's no column named {column}, but there's \"{typed}\"")
}

// The good day is from 9:00 to 12:30, with rests of 10 minutes. Here its Café is a lunch place.
const with_lunch_place = Files {
  ..good,
  places: places_file("Gate,,,,,no\nCafé,yes,,,, YES\nTower,no,7,20,11:00 9:30,", "lunch"),
}

fn with_lunch(cells: Str) -> Files { with_lunch_place.with_day_columns(lunch_headings, cells) }

test "lunch is read from the day, and its places from theirs" {
  var expected = Tour { ..tour_in(good), lunch: Lunch { minutes: 30, from: 660, until: 780 } }
  expected.places[1].is_lunch_place = true
  expect tour_in(with_lunch("30,11:00,13:00")) == expected

  headings = "Lunch_Until,notes,lunch_minutes,lunch_from"
  expect tour_in(with_lunch_place.with_day_columns(headings, "13:00,x,30,11:00")) == expected
}

test "a day without lunch ignores the places' lunch column, unless it holds slots" {
  (headings, cells) = each((lunch_headings, ", ,"), ("notes", "x"))
  places = each(
    places_file("Gate,,,,,yes\nCafé,yes,,,,closed on Mondays\nTower,no,7,20,11:00 9:30,", "lunch"),
    places_file(
      "Gate,,,,,12\nCafé,yes,,,,opens at 12:30\nTower,no,7,20,11:00 9:30,12:00-14:00",
      "lunch",
    ),
    places_file("Gate,,,,,,\nCafé,yes,,,,,\nTower,no,7,20,11:00 9:30,,12:00", "lunch,"),
    places_file("Gate,,,,,,yes,\nCafé,yes,,,,,,\nTower,no,7,20,11:00 9:30,,,", "lunch,,lunch"),
  )
  expect tour_in(Files { ..good.with_day_columns(headings, cells), places }) == tour_in(good)
}

test "slots are pointed out in any lunch column, and for a place that isn't a stop" {
  cell = each("12:00", " 09:30:00  24:00\u{a0}")
  places = places_file("Gate,,,,,,\nCafé,yes,,,,yes,{cell}\nTower,,,,,,", "lunch,Lunch")
  expect mistake_in(Files { ..good, places })
    .starts_with("places: line 3: \"{unicode.trim(cell)}\" is under lunch, but looks like slots")
}

test "the day has all of its lunch columns, once each, or none" {
  expect mistake_in(good.with_day_columns("lunch_minutes,lunch_from", each("30,11:00", ",")))
    == "day: there's no column named lunch_until"
  expect mistake_in(good.with_day_columns("lunch_until", "13:00"))
    == "day: there's no column named lunch_minutes"
  expect mistake_in(with_lunch(each("30,11:00,13:00", ",,")).with_day_columns("lunch_from", ""))
    == "day: there's more than one column named lunch_from"
}

test "the day's lunch cells are all filled, or none is" {
  (cells, column) = each(
    (",11:00,13:00", "lunch_minutes"),
    (",,13:00", "lunch_minutes"),
    ("30,,13:00", "lunch_from"),
    ("30,,", "lunch_from"),
    ("30,11:00,", "lunch_until"),
  )
  expect mistake_in(with_lunch(cells)).starts_with("day: line 2: {column} must be ")
}

test "a spilled lunch cell is pointed out, even if it leaves all three empty" {
  expect mistake_in(with_lunch(",,").with_day_columns("", "13:00"))
    == `day: line 2: "13:00" has no heading. Move it into lunch_until, or give its column a heading`
}

test "lunch is at least as long as a rest" {
  expect mistake_in(with_lunch("10,11:00,13:00")) == "no mistake"
  expect mistake_in(with_lunch("9,11:00,13:00"))
    == "day: line 2: lunch_minutes is less than rest_minutes"
}

test "the meal has to fit in the part of the lunch hours that's within the day" {
  for cells in ["30,12:00,24:00", "30,0:00,9:30", "30,11:00,11:30", "210,0:00,24:00"] {
    expect mistake_in(with_lunch(cells)) == "no mistake"
  }

  cells = each(
    "30,12:01,24:00",
    "30,0:00,9:29",
    "30,11:00,11:29",
    "30,12:00,1:30",
    "4294967295,0:00,24:00",
  )
  expect mistake_in(with_lunch(cells))
    .starts_with("day: line 2: fewer than lunch_minutes from lunch_from to lunch_until are within")
}

test "mistakes in the lunch places" {
  (headings, rows, expected) = each(
    ("notes", "Gate,,,,,\nCafé,yes,,,,yes\nTower,,,,,", "there's no column named lunch"),
    (
      "lunch,Lunch",
      "Gate,,,,,,\nCafé,yes,,,,yes,yes\nTower,,,,,,",
      "there's more than one column named lunch",
    ),
    (
      "lunch",
      "Gate,,,,,\nCafé,yes,,,,no\nTower,,,,,",
      "the day has lunch, so lunch must be yes for at least one place",
    ),
    (
      "lunch",
      "Gate,,,,,\nCafé,yes,,,,yes\nTower,no,,,,yes",
      `line 4: seating must be yes where lunch is yes, but is "no"`,
    ),
    (
      "lunch",
      "Gate,,,,,\nCafé,yes,,,,maybe\nTower,,,,,",
      `line 3: lunch must be yes or no, but is "maybe"`,
    ),
  )
  files = Files { ..with_lunch("30,11:00,13:00"), places: places_file(rows, headings) }
  expect mistake_in(files) == "places: {expected}"
}

test "early_minutes may be empty, 0, or longer than the day" {
  expect tour_in(good.with_day_columns("early_minutes", each("", " ", "0"))) == tour_in(good)
  expect tour_in(good.with_day_columns("Early_Minutes", " 5000"))
    == Tour { ..tour_in(good), early_minutes: 5000 }
}

test "a heading may have early or lunch in it if the day has those columns, or in other files" {
  expect tour_in(good.with_day_columns("early_minutes,why_early", ",x")) == tour_in(good)
  expect tour_in(good.with_day_columns("{lunch_headings},lunch_notes", ",,,x")) == tour_in(good)
  places =
    places_file("Gate,,,,,,\nCafé,yes,,,,,\nTower,no,7,20,11:00 9:30,5,12:00", "early,lunch notes")
  expect tour_in(Files { ..good, places }) == tour_in(good)
}

test "mistakes in early_minutes" {
  for cell in ["-1", "2.5", "0:10"] {
    expect mistake_in(good.with_day_columns("early_minutes", cell))
      .starts_with("day: line 2: early_minutes must be a whole number from 0")
  }

  expect mistake_in(good.with_day_columns("early_minutes,early_minutes", each("5,5", ",")))
    == "day: there's more than one column named early_minutes"
  expect mistake_in(good.with_day_columns("early_minutes,", ",10"))
    == `day: line 2: "10" has no heading. Move it into early_minutes, or give its column a heading`
}
