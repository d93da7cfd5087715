import random
import /test/towns { files_for, random_town, with_lunch_between }
import ./sheet { Mistake }

const good_day = "Gate,9:00,café,12:30,10,45"
const good_places = "Gate,,,,\nCafé,yes,,,\nTower,no,7,20,11:00 9:30"
const good_walks = "Gate,Tower,5\nTOWER,Café,8\nCafé,Tower,12"

fn read(day: Str = good_day, places: Str = good_places, walks: Str = good_walks) -> Tour {
  read_tour(
    Sheet { name: "day", text: "{day_columns.join(",")}\n{day}" },
    Sheet { name: "places", text: "name,seating,interest,visit_minutes,slots\n{places}" },
    Sheet { name: "walks", text: "from,to,minutes\n{walks}" },
  )
}

fn mistake(day: Str = good_day, places: Str = good_places, walks: Str = good_walks) -> Text {
  _ = read(day, places, walks) catch Mistake(found) { return found.describe() }
  "no mistake"
}

fn mistake_in(sheets: [Sheet]) -> Text {
  _ = read_tour(sheets[0], sheets[1], sheets[2]) catch Mistake(found) { return found.describe() }
  "no mistake"
}

// A town with or without lunch, and with or without early_minutes.
fn each_day(town: Tour) -> Tour {
  Tour { ..each(town, with_lunch_between(12 * 60, 14 * 60, town)), early_minutes: each(0, 10) }
}

test "three files make a tour" {
  expect read() == Tour {
    places: [
      Place { name: "Gate" },
      Place { name: "Café", has_seating: true },
      Place { name: "Tower", stop: Stop { interest: 7, visit_minutes: 20, slots: [570, 660] } },
    ],
    walks: Map.of_pairs([((0, 2), 5), ((2, 0), 5), ((2, 1), 8), ((1, 2), 12)]),
    start: 0,
    start_time: 540,
    finish: 1,
    finish_by: 750,
    rest_minutes: 10,
    max_between_rests: 45,
  }
}

test "a town's files read back as that town" (seed: u64) {
  tour = each_day(random_town(seed, 12))
  sheets = files_for(tour).map(((name, text)) => Sheet { name, text })
  expect read_tour(sheets[0], sheets[1], sheets[2]) == tour
}

test "mistakes in the places" {
  expect mistake(places: ",yes,,,") == "places: line 2: the place has no name"
  expect mistake(places: "Gate,,,,\ngate,,,,") == `places: line 3: "gate" is listed twice`
  expect mistake(places: "Gate,,3,,").starts_with("places: line 2: visit_minutes must be")
  expect mistake(places: each("Gate,,,5,", "Gate,,,,9:00"))
    .starts_with("places: line 2: interest must be")
}

test "mistakes in the walks" {
  expect mistake(walks: "Gate,Towr,5")
    == `walks: line 2: to must be one of the places, but is "Towr"`
  expect mistake(walks: "Gate,Gate,5") == "walks: line 2: the walk leads from a place to itself"
  expect mistake(walks: "Gate,Tower,5\nGate,Tower,6")
    == "walks: line 3: this walk is already listed as taking 5 minutes"
  expect mistake(walks: "Gate,Gate,0\nGate,Tower,5\nGate,Tower,5") == "no mistake"
}

test "mistakes in the day" {
  expect mistake(day: "") == "day: there must be a row below the headings"
  expect mistake(day: "{good_day}\n{good_day}")
    == "day: line 3: there must be only one row below the headings"
  expect mistake(day: "Gate,9:00,Gate,5:00,10,45") == "day: line 2: finish_by is before start_time"
  expect mistake(day: "Pier,9:00,Gate,9:00,10,45").starts_with("day: line 2: start must be one of")
  expect mistake(day: "Gate,9:00,Gate,9:00,0,45").starts_with("day: line 2: rest_minutes must be")
}

test "a damaged file is read or refused, with no panic" (file: u8, position: u8, patch: Text) {
  var texts: List<Text> = [good_day, good_places, good_walks]
  edit text = texts[file % 3]
  at = Int(position) % text.size
  text = "{text.first_bytes(at)}{patch}{text.last_bytes(text.size - at - 1)}"
  _ = mistake(texts[0], texts[1], texts[2])
}

test "nonsense in any cell but a name is pointed out, with its file and line" {
  files = files_for(each_day(random_town(1, 6)))
  for damaged, (file, text) in files {
    rows = text.lines().map(line => line.split(',').list())
    for row in 1..rows.size {
      for column, heading in rows[0] {
        if heading == "name" { continue }
        var cells = copy rows
        cells[row][column] = "1O"
        var sheets = files.map(((name, contents)) => Sheet { name, text: contents })
        sheets[damaged].text = cells.map(line => line.join(",")).join("\n")
        expect mistake_in(sheets).starts_with("{file}: line {row + 1}: ")
      }
    }
  }
}

// The rows as a spreadsheet saves them once the end of one cell is moved `distance` cells to its
// right, into columns that have no heading.
fn with_spill(rows: [List<Str>], row: Size, column: Size, cut_at: Size, distance: Size) -> Text {
  var cells = copy rows
  for edit line in cells {
    for _ in 0..distance { line.insert(column + 1, "") }
  }

  cells[row][column] = rows[row][column][..cut_at]
  cells[row][column + distance] = rows[row][column][cut_at..]
  cells.map(line => line.join(",")).join("\n")
}

test "no part of a cell is lost by spilling into the cells beside it" {
  files = files_for(each_day(random_town(1, 6)))
  expect files[1].1.contains(":")  // Some stops are timed.
  (damaged, distance) = (each(0..3), each(1, 2))
  (file, text) = files[damaged]
  rows = text.lines().map(line => line.split(',').list())
  for row in 1..rows.size {
    for column, cell in rows[row] {
      for cut_at in 0..cell.size {
        var sheets = files.map(((name, contents)) => Sheet { name, text: contents })
        sheets[damaged].text = with_spill(rows, row, column, cut_at, distance)
        expect mistake_in(sheets).starts_with("{file}: line {row + 1}: ")
      }
    }
  }
}

// The rows once the end of one cell has been typed in the cell to its right.
fn with_slip(rows: [List<Str>], row: Size, column: Size, cut_at: Size) -> Text {
  var cells = copy rows
  cells[row][column] = rows[row][column][..cut_at]
  cells[row][column + 1] = rows[row][column][cut_at..]
  cells.map(line => line.join(",")).join("\n")
}

test "no slot is lost by slipping into another of README.md's columns" (seed: u64) {
  tour = each_day(random_town(seed, 6))
  var sheets = files_for(tour).map(((name, text)) => Sheet { name, text })
  text = copy sheets[1].text
  var rows = text.lines().map(line => line.split(',').list())
  if tour.lunch is none {
    for at, edit cells in rows {
      cells.push(if at == 0 { "lunch" } else { "" })
    }
  }

  // Each of the other columns takes a turn on the right of the slots.
  slots = place_columns.size - 1
  neighbor = each(1, 2, 3, 5)
  for edit cells in rows { cells.swap(neighbor, slots + 1) }
  for row in 1..rows.size {
    for cut_at in 0..rows[row][slots].size {
      sheets[1].text = with_slip(rows, row, slots, cut_at)
      expect mistake_in(sheets).starts_with("places.csv: line {row + 1}: ")
    }
  }
}

// The tour's files, with their headings as `retype` gives them.
fn sheets_with_headings(tour: Tour, retype: fn(Str) -> Text) -> List<Sheet> {
  files_for(tour).map(((name, text)) => {
    (headings, some(rows)) = text.cut('\n') else panic("a file has rows")
    Sheet { name, text: "{headings.split(',').map(heading => retype(heading)).join(",")}\n{rows}" }
  })
}

// The no-break and zero-width spaces, and the plain one.
const spaces = " \u{a0}\u{2007}\u{202f}\u{200b}\u{200c}\u{200d}\u{2060}\u{feff}"

fn some_spaces(edit rng: random.Rng) -> Text {
  choices = spaces.char_list()
  List.filled_by(rng.below(3), _ => "{choices[rng.below(choices.size)]}").join("")
}

test "headings that look right are read, whatever spaces are around them" (seed: u64) {
  tour = each_day(random_town(seed, 6))
  var rng = random.new(seed)
  sheets = sheets_with_headings(tour, heading => {
    "{some_spaces(edit rng)}{heading}{some_spaces(edit rng)}"
  })

  expect tour_in(sheets) == tour
}

test "being early and lunch aren't lost while their headings have the word" (
  before: Text,
  after: Text,
  is_upper: Bool,
) {
  tour = Tour { ..with_lunch_between(12 * 60, 14 * 60, random_town(1, 6)), early_minutes: 10 }
  (word, column) = each(("early", "early_minutes"), ("lunch", "lunch_minutes"))
  typed = "?{before}{if is_upper { word.upper_ascii() } else { word }}{after}?"
  sheets = sheets_with_headings(tour, heading => {
    if heading.contains(word) and heading != word {
      "\"{typed.replace("\"", "\"\"")}\""
    } else {
      heading
    }
  })

  expect mistake_in(sheets)
    .starts_with("day.csv: there's no column named {column}, but there's \"{typed}\"")
}

const lunch_headings = "lunch_minutes,lunch_from,lunch_until"
const lunch_places = "lunch\nGate,,,,,no\nCafé,yes,,,, YES\nTower,no,7,20,11:00 9:30,"

// The day is from 9:00 to 12:30, with rests of 10 minutes. `places` begins with its last headings.
fn lunch_sheets(
  cells: Str = "30,11:00,13:00",
  headings: Str = lunch_headings,
  places: Str = lunch_places,
) -> List<Sheet> {
  [
    Sheet { name: "day", text: "{day_columns.join(",")},{headings}\n{good_day},{cells}" },
    Sheet { name: "places", text: "{place_columns.join(",")},{places}" },
    Sheet { name: "walks", text: "from,to,minutes\n{good_walks}" },
  ]
}

fn tour_in(sheets: [Sheet]) -> Tour { read_tour(sheets[0], sheets[1], sheets[2]) }

test "lunch is read from the day, and its places from theirs" {
  var expected = Tour { ..read(), lunch: Lunch { minutes: 30, from: 660, until: 780 } }
  expected.places[1].is_lunch_place = true
  expect tour_in(lunch_sheets()) == expected
  expect tour_in(lunch_sheets("13:00,x,30,11:00", "Lunch_Until,notes,lunch_minutes,lunch_from"))
    == expected
}

test "a day without lunch ignores the places' lunch column, unless it holds slots" {
  (cells, headings) = each((", ,", lunch_headings), ("x", "notes"))
  places = each(
    "lunch\nGate,,,,,yes\nCafé,yes,,,,closed on Mondays\nTower,no,7,20,11:00 9:30,",
    "lunch\nGate,,,,,12\nCafé,yes,,,,opens at 12:30\nTower,no,7,20,11:00 9:30,12:00-14:00",
    "lunch,\nGate,,,,,,\nCafé,yes,,,,,\nTower,no,7,20,11:00 9:30,,12:00",
    "lunch,,lunch\nGate,,,,,,yes,\nCafé,yes,,,,,,\nTower,no,7,20,11:00 9:30,,,",
  )
  expect tour_in(lunch_sheets(cells, headings, places)) == read()
}

test "slots are pointed out in any lunch column, and for a place that isn't a stop" {
  cell = each("12:00", " 09:30:00  24:00\u{a0}")
  places = "lunch,Lunch\nGate,,,,,,\nCafé,yes,,,,yes,{cell}\nTower,,,,,,"
  expect mistake_in(lunch_sheets("x", "notes", places))
    .starts_with("places: line 3: \"{unicode.trim(cell)}\" is under lunch, but looks like slots")
}

test "the day has all of its lunch columns, once each, or none" {
  expect mistake_in(lunch_sheets(each("30,11:00", ","), "lunch_minutes,lunch_from"))
    == "day: there's no column named lunch_until"
  expect mistake_in(lunch_sheets("13:00", "lunch_until"))
    == "day: there's no column named lunch_minutes"
  expect mistake_in(lunch_sheets(each("30,11:00,13:00,", ",,,"), "{lunch_headings},lunch_from"))
    == "day: there's more than one column named lunch_from"
}

test "the day's lunch cells are all filled, or none is" {
  (cells, column) = each(
    (",11:00,13:00", "lunch_minutes"),
    (",,13:00", "lunch_minutes"),
    ("30,,13:00", "lunch_from"),
    ("30,,", "lunch_from"),
    ("30,11:00,", "lunch_until"),
  )
  expect mistake_in(lunch_sheets(cells)).starts_with("day: line 2: {column} must be ")
}

test "a spilled lunch cell is pointed out, even if it leaves all three empty" {
  expect mistake_in(lunch_sheets(",,,13:00", "{lunch_headings},"))
    == `day: line 2: "13:00" has no heading. Move it into lunch_until, or give its column a heading`
}

test "lunch is at least as long as a rest" {
  expect mistake_in(lunch_sheets("10,11:00,13:00")) == "no mistake"
  expect mistake_in(lunch_sheets("9,11:00,13:00"))
    == "day: line 2: lunch_minutes is less than rest_minutes"
}

test "the meal has to fit in the part of the lunch hours that's within the day" {
  for cells in ["30,12:00,24:00", "30,0:00,9:30", "30,11:00,11:30", "210,0:00,24:00"] {
    expect mistake_in(lunch_sheets(cells)) == "no mistake"
  }

  cells = each(
    "30,12:01,24:00",
    "30,0:00,9:29",
    "30,11:00,11:29",
    "30,12:00,1:30",
    "4294967295,0:00,24:00",
  )
  expect mistake_in(lunch_sheets(cells))
    .starts_with("day: line 2: fewer than lunch_minutes from lunch_from to lunch_until are within")
}

test "mistakes in the lunch places" {
  (places, expected) = each(
    ("notes\nGate,,,,,\nCafé,yes,,,,yes\nTower,,,,,", "there's no column named lunch"),
    (
      "lunch,Lunch\nGate,,,,,,\nCafé,yes,,,,yes,yes\nTower,,,,,,",
      "there's more than one column named lunch",
    ),
    (
      "lunch\nGate,,,,,\nCafé,yes,,,,no\nTower,,,,,",
      "the day has lunch, so lunch must be yes for at least one place",
    ),
    (
      "lunch\nGate,,,,,\nCafé,yes,,,,yes\nTower,no,,,,yes",
      `line 4: seating must be yes where lunch is yes, but is "no"`,
    ),
    (
      "lunch\nGate,,,,,\nCafé,yes,,,,maybe\nTower,,,,,",
      `line 3: lunch must be yes or no, but is "maybe"`,
    ),
  )
  expect mistake_in(lunch_sheets(places: places)) == "places: {expected}"
}

test "early_minutes may be empty, 0, or longer than the day" {
  expect tour_in(lunch_sheets(each("", " ", "0"), "early_minutes")) == read()
  expect tour_in(lunch_sheets(" 5000", "Early_Minutes")) == Tour { ..read(), early_minutes: 5000 }
}

test "a heading may have early or lunch in it if the day has those columns, or in other files" {
  expect tour_in(lunch_sheets(",x", "early_minutes,why_early")) == read()
  expect tour_in(lunch_sheets(",,,x", "{lunch_headings},lunch_notes")) == read()
  places = "early,lunch notes\nGate,,,,,,\nCafé,yes,,,,,\nTower,no,7,20,11:00 9:30,5,12:00"
  expect tour_in(lunch_sheets("x", "notes", places)) == read()
}

test "mistakes in early_minutes" {
  for cell in ["-1", "2.5", "0:10"] {
    expect mistake_in(lunch_sheets(cell, "early_minutes"))
      .starts_with("day: line 2: early_minutes must be a whole number from 0")
  }

  expect mistake_in(lunch_sheets(each("5,5", ","), "early_minutes,early_minutes"))
    == "day: there's more than one column named early_minutes"
  expect mistake_in(lunch_sheets(",10", "early_minutes,"))
    == `day: line 2: "10" has no heading. Move it into early_minutes, or give its column a heading`
}
