import random

// Reads a sheet whose columns are n, at and ok, and returns its rows or its mistake.
fn read(text: Str) -> Text {
  var rows = List<Text>()
  Sheet { name: "a.csv", text }.each_row(["n", "at", "ok"], row => {
    rows.push("{row.number("n", least: 1)} {row.times("at")} {row.is_yes("ok")}")
  }) catch mistake {
    return mistake.describe()
  }

  rows.join("; ")
}

test "a sheet is read as a person or a spreadsheet writes it" {
  expect read("n,at,ok\n1,2:00 1:00 2:00,yes\n4294967295,,\n")
    == "1 [60, 120] true; 4294967295 [] false"
  expect read("\u{feff}OK; At ;notes;N\r\n\r\nNo;0:01;\"a;b\"; 7 \r\n;;;\r\n") == "7 [1] false"
}

test "a blank row is ignored, wherever it is and however many cells it has" {
  blank = each(" ", ",", ",,", ",,,,")
  expect read("n,at,ok\n1,,yes\n{blank}\n") == "1 [] true"
  expect read("{blank}\nn,at,ok\n1,,yes\n") == "1 [] true"
}

test "extra columns are ignored, even if they have the same heading" {
  expect read("n,notes,at,ok,Notes\n1,a,,yes,b\n") == "1 [] true"
}

test "a column with no heading is ignored if it's empty, comes first or follows an extra one" {
  expect read(",n,,at,ok,notes,\n0,1, ,,yes,a,b\n") == "1 [] true"
}

test "a mistake is named, with its line" {
  expect read("") == "a.csv: there's no column named n"
  expect read("n,att,ok\n") == "a.csv: there's no column named at"
  expect read("n,at,ok\n1,,\n\n1,,maybe\n") == `a.csv: line 4: ok must be yes or no, but is "maybe"`
  expect read("n,at,ok\n1,9:00 10,\n").starts_with("a.csv: line 2: at must be 24-hour times")
  expect read("n,at,ok\n1,,\n1,\n").starts_with("a.csv: line 3: ")
  expect read("n,at,ok\n1,,yes,no\n")
    == "a.csv: line 2: the row has a different number of cells than the headings"
  expect read("n,at,ok,At\n") == "a.csv: there's more than one column named at"
  expect read(`"from";"to"`) == "a.csv: there's no column named n"
}

test "a quotation mark in the middle of a cell is blamed, and not a good note below it" {
  expect read("n,at,ok,notes\n1,,,a 6\" step\n1,,,\"a,\"\n").starts_with("a.csv: line 2: ")
}

test "a ditto mark's line counts those of a note before it in the row" {
  expect read("n,at,ok,a,b\n1,,,\"x\ny\",\"\n1,,,,\"\n")
    .starts_with("a.csv: line 3: a quotation mark on its own")
}

test "a number has to be whole and in range" {
  cell = each("", "0", "-1", "1.5", "ten", "4294967296", "99999999999999999999999")
  expect read("n,at,ok\n{cell},,no\n")
    == "a.csv: line 2: n must be a whole number from 1 to 4,294,967,295, but is \"{cell}\""
}

const wanted: [Str] = ["n", "at", "ok"]

// Each of the separators turns up in other cells too, as it would in "Church, St Mary's".
const phrases: [Str] = ["notes", "Notes", "7", "a, b", "a; b; c; d; e; f", "a\tb", "a|b", "\"a\""]

// A row's line in its file, and its cells under the wanted headings.
type Entry = (Size, List<Text>)

fn entries_in(text: Str) -> List<Entry> {
  var entries = List<Entry>()
  Sheet { name: "a.csv", text }.each_row(wanted, row => {
    line = row.mistake("").line else panic("a row has a line")
    entries.push((line, wanted.map(column => "{row.cell(column)}")))
  })

  entries
}

fn pick(edit rng: random.Rng, choices: [Str]) -> Text { choices[rng.below(choices.size)] }

// A file that's being written in one of the ways that NOTES.md allows.
type Draft { rng: random.Rng, separator: Text, line_ending: Text, lines: List<Text> = [] }

fn Draft.new(seed: u64) -> Draft {
  var rng = random.new(seed)
  separator = pick(edit rng, [",", ";", "\t"])
  line_ending = pick(edit rng, ["\n", "\r\n"])
  Draft { rng, separator, line_ending }
}

// Adds the row, perhaps below some blank ones, and returns its line.
fn Draft.add(edit self, cells: [Text]) -> Size {
  blank_rows = [0, 0, 0, 1, 2, 25][@rng.below(6)]
  for _ in 0..blank_rows {
    @write(List.filled_by(1 + @rng.below(7), _ => pick(edit @rng, ["", " "])))
  }

  @write(cells)
  @lines.size
}

fn Draft.write(edit self, cells: [Text]) {
  quotes_all = @rng.below(4) == 0
  written = cells.map(cell => {
    needs_quotes = quotes_all or cell.contains(@separator) or cell.contains("\"")
    if needs_quotes { "\"{cell.replace("\"", "\"\"")}\"" } else { cell }
  })

  @lines.push(written.join(@separator))
}

fn Draft.text(self) -> Text { @lines.join(@line_ending) }

test "a sheet gives the same cells however it's laid out" {
  for seed in 0..2000 {
    var draft = Draft(u64(seed)), expected = List<Entry>()
    var headings = wanted.map(column => pick(edit draft.rng, [column, " {column.upper_ascii()} "]))
    for _ in 0..draft.rng.below(4) { headings.push(pick(edit draft.rng, phrases)) }
    var order = List.filled_by(headings.size, at => at)
    draft.rng.shuffle(edit order)

    _ = draft.add(order.map(at => headings[at]))
    for _ in 0..draft.rng.below(5) {
      cells = headings.map(_ => pick(edit draft.rng, phrases))
      line = draft.add(order.map(at => cells[at]))
      expected.push((line, copy cells[..wanted.size]))
    }

    found = entries_in(draft.text()) catch mistake { panic("seed {seed}: {mistake.describe()}") }
    expect (seed, found) == (seed, expected)
  }
}

// Notes that are quoted as they should be. A comma stands for the separator. The first three would
// do as headings, which a blank one wouldn't.
const quoted_notes: [Str] = [
  "\"cobbles,\nthen steps\"",
  "\"a\n\n\"",
  "\", or by tram\"",
  "\" \"",
  "\"\"",
  "\"\"\"\"",
  "\"\"\"\nsee above\"",
  "\" \"\",\nsee above\"",
  "\"a \"\",\n\"\"\n\"",
]

const ditto_marks: [Str] = ["\"", "\"  ", "\"\u{a0}"]

test "every row that was typed is read, or else the first ditto mark is pointed out" {
  for seed in 0..3000 {
    var rng = random.new(u64(seed)), text = pick(edit rng, ["", "\u{feff}"])
    var expected = List<Entry>(), first_ditto: Int? = none
    notes_column = rng.below(wanted.size + 1)
    for row in 0..1 + rng.below(6) {
      line = 1 + text.count("\n")
      var cells = wanted.map(column => if row == 0 { "{column}" } else { "{row}" })
      if row > 0 { expected.push((line, cells)) }
      is_ditto = rng.below(4) == 0
      if is_ditto and first_ditto is none { first_ditto = line }
      notes = if is_ditto {
        ditto_marks
      } else if row == 0 {
        quoted_notes[..3]
      } else {
        quoted_notes
      }

      cells.insert(notes_column, pick(edit rng, notes))
      text.add("{cells.join(",")}\n")
    }

    separator = pick(edit rng, [",", ";", "\t", "|"])
    text = text.replace(",", separator).replace("\n", pick(edit rng, ["\n", "\r\n"]))
    found = entries_in(text) catch mistake {
      expect (seed, mistake.line) == (seed, first_ditto)
      continue
    }

    expect (seed, found, first_ditto) == (seed, expected, none)
  }
}
