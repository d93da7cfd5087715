// Reads a CSV file's cells by their column's name, and says where any mistake is.
import csv
import unicode
import ./clock
import ./tour { Time }

pub data Mistake { file: Text, line: Size?, message: Text }

pub fn Mistake.describe(self) -> Text {
  if @line is some(line) { "{@file}: line {line}: {@message}" } else { "{@file}: {@message}" }
}

// A file's name, for messages, and what it holds.
pub data Sheet { name: Text, text: Text }

pub fn Sheet.mistake(self, message: Str) -> Mistake { Mistake { file: @name, line: none, message } }

pub type Row { file: Str, headings: [Text], reader: read csv.Reader }

// Columns that may be left out together. They then can't be told from misspelled ones, so it's a
// mistake if another heading has `word` in it.
pub data OptionalColumns { word: Str, columns: [Str] }

// Calls `handle` for each row that isn't blank. Every one of `required` has to be there, so that a
// misspelled heading can't make its cells count as empty. So does every column of a group in
// `optional`, if any of that group is. Other columns are ignored.
pub fn Sheet.each_row(
  self,
  required: [Str],
  optional: [OptionalColumns] = [],
  handle: fn(Row) fails Mistake,
) {
  separator = @separator_for(required)
  if @line_of_ditto_mark(separator) is some(line) {
    message = "a quotation mark on its own takes in the lines below it. "
      + "If it's a ditto mark, write the words out"
    fail Mistake { file: @name, line, message }
  }

  {
    var reader = csv.reader(@text, separator)
    headings = read_headings(edit reader)
    var columns = copy required
    for group in optional {
      if group.columns.any(column => headings.has(column)) { columns.extend(group.columns) }
    }

    for column in columns {
      count = headings.count(heading => heading == column)
      if count == 0 { fail @mistake("there's no column named {column}") }
      if count > 1 { fail @mistake("there's more than one column named {column}") }
    }

    for group in optional {
      if columns.has(group.columns[0]) { continue }
      at = headings.find_where(heading => heading.contains(group.word)) else continue
      fail @mistake(
        "there's no column named {group.columns[0]}, but there's \"{trim_blanks(reader.row[at])}\". "
          + "Correct that heading, or take \"{group.word}\" out of it"
      )
    }

    while next_filled_row(edit reader) {
      row = Row { file: @name, headings, reader }
      row.check_layout(columns)
      handle(row)
    }
  } catch csv.ParseError(e) {
    fail Mistake { file: @name, line: e.line, message: e.kind.message().text() }
  }
}

const separators: [csv.Separator] = [',', ';', '\t', '|']

// The separator that finds the most of `columns` among the headings. The other rows aren't a safe
// guide, since blank ones have any width, and names and notes hold commas. If a ditto mark hides
// the headings from all of them, it's the one that shows up the mark.
fn Sheet.separator_for(self, columns: [Str]) -> csv.Separator {
  best = separators.max_by(separator => {
    var reader = csv.reader(@text, separator)
    found = {
      headings = read_headings(edit reader)
      columns.count(column => headings.has(column))
    } catch csv.ParseError(_) {
      -1
    }

    (found, found <= 0 and @line_of_ditto_mark(separator) is not none)
  })

  best else panic("there are separators")
}

// To CSV, a ditto mark opens a cell that takes in every row down to the next quotation mark. This
// looks at the text itself, since the reader might only fail there, and name the wrong line.
fn Sheet.line_of_ditto_mark(self, separator: csv.Separator) -> Size? {
  text = @text.trim_prefix("\u{feff}")
  var line = 1, is_quoted = false, stands_alone = false
  for at, byte in text.bytes {
    if byte == '\n' {
      if is_quoted and stands_alone { return line }
      line += 1
    } else if byte == '"' {
      is_quoted = not is_quoted
      previous = text.get(at - 1) else '\n'
      if not is_quoted or previous == '"' { continue }  // A doubled mark is within its cell.
      if previous != '\n' and previous != separator { return none }  // The reader refuses this.
      stands_alone = text[at + 1..].cut('\n').0.cut(separator).0.is_blank()
    }
  }

  none
}

fn read_headings(edit reader: csv.Reader) -> List<Text> {
  if not next_filled_row(edit reader) { return [] }
  reader.row.map(heading => trim_blanks(heading).lower_ascii())
}

// Unlike `unicode.trim`, this takes off zero-width spaces too.
fn trim_blanks(text: Str) -> Text {
  letters = text.char_list().map(char => "{char}")
  first = letters.find_where(letter => not letter.is_blank()) else return ""
  last = letters.find_last_where(letter => not letter.is_blank()) else first
  letters[first..last + 1].join("")
}

// Returns false if only blank rows are left.
fn next_filled_row(edit reader: csv.Reader) -> Bool {
  while reader.next() {
    if not reader.row.all(cell => cell.is_blank()) { return true }
  }

  false
}

// Fails if a cell may not be under the heading that it was meant for.
fn Row.check_layout(self, columns: [Str]) {
  if @reader.row.size != @headings.size {
    fail @mistake("the row has a different number of cells than the headings")
  }

  // A cell with no heading most likely goes with the nearest heading to its left, as a second slot
  // would. If we read that column, then to ignore the cell would be to plan around it.
  var nearest: Str = ""
  for at, heading in @headings {
    cell = @reader.row[at]
    if not heading.is_blank() {
      nearest = heading
    } else if columns.has(nearest) and not cell.is_blank() {
      fail @mistake(
        "\"{cell}\" has no heading. Move it into {nearest}, or give its column a heading"
      )
    }
  }
}

pub fn Row.mistake(self, message: Str) -> Mistake {
  Mistake { file: @file, line: @reader.line, message }
}

// The mistake for a cell that doesn't hold what it should.
pub fn Row.misfit(self, column: Str, expected: Str) -> Mistake {
  @mistake("{column} must be {expected}, but is \"{@cell(column)}\"")
}

// Whether an optional column is there, with something in this row's cell.
pub fn Row.is_filled(self, column: Str) -> Bool {
  @headings.has(column) and not @cell(column).is_empty()
}

pub fn Row.cell(self, column: Str) -> Str {
  at = @headings.find_where(heading => heading == column)
    else panic("each_row was told of every column")
  unicode.trim(@reader.row[at])
}

pub fn Row.number(self, column: Str, least: u32 = 0) -> u32 {
  if @cell(column).to_u64() is some(digits) and u32.of(digits) is some(number) and number >= least {
    return number
  }

  fail @misfit(column, "a whole number from {least} to {Int(u32.max_value()).with_commas()}")
}

pub fn Row.time(self, column: Str) -> Time {
  clock.parse(@cell(column)) else fail @misfit(column, "a 24-hour time such as 14:30")
}

// What's under every heading of this name, which may be that of an extra column.
pub fn Row.cells(self, column: Str) -> List<Str> {
  var cells = List<Str>()
  for at, heading in @headings {
    if heading == column { cells.push(unicode.trim(@reader.row[at])) }
  }

  cells
}

pub fn Row.times(self, column: Str) -> List<Time> {
  clock.parse_all(@cell(column))
    else fail @misfit(column, "24-hour times with spaces between them, such as 9:30 14:00")
}

// An empty cell means no.
pub fn Row.is_yes(self, column: Str) -> Bool {
  match @cell(column).lower_ascii() {
    "yes" => true
    "no" | "" => false
    else => fail @misfit(column, "yes or no")
  }
}
