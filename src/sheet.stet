// Reads a CSV file's cells by their column's name, and says where any mistake is.
import csv
import unicode
import ./clock
import ./tour { Time }

pub data Mistake { file: Text, line: Size?, message: Text }

pub fn Mistake.describe(self) -> Text {
  if @line is some(line) { "{@file}: line {line}: {@message}" } else { "{@file}: {@message}" }
}

// A file's name, for messages, and what it holds.
pub data Sheet { name: Text, text: Text }

pub fn Sheet.mistake(self, message: Str) -> Mistake { Mistake { file: @name, line: none, message } }

pub type Row { file: Str, headings: read Headings, reader: read csv.Reader }

// Columns that may be left out together. They then can't be told from misspelled ones, so it's a
// mistake if another heading has `word` in it.
pub data OptionalColumns { word: Str, columns: [Str] }

// Calls `handle` for each row that isn't blank. Every one of `required` has to be there, so that a
// misspelled heading can't make its cells count as empty. So does every column of a group in
// `optional`, if any of that group is. Other columns are ignored.
pub fn Sheet.each_row(
  self,
  required: [Str],
  optional: [OptionalColumns] = [],
  handle: fn(Row) fails Mistake,
) {
  likeliest = @likeliest_separators(required)
  for separator in likeliest { @check_for_ditto_mark(separator) }

  {
    var reader = csv.reader(@text, likeliest[0])
    headings = read_headings(edit reader)
    columns = headings.columns_to_read(required, optional)
    for column in columns { @check_listed_once(column, headings) }
    for group in optional { @check_for_near_miss(group, headings) }

    while next_filled_row(edit reader) {
      row = Row { file: @name, headings, reader }
      row.check_layout(columns)
      handle(row)
    }
  } catch csv.ParseError(e) {
    fail Mistake { file: @name, line: e.line, message: e.kind.message().text() }
  }
}

const separators: [csv.Separator] = [',', ';', '\t', '|']

// The separator that finds the most of `columns` among the headings. The other rows aren't a safe
// guide, since blank ones have any width, and names and notes hold commas. If none of them finds a
// column, there's no telling which was meant, so this has all that do equally well.
fn Sheet.likeliest_separators(self, columns: [Str]) -> List<csv.Separator> {
  counts = separators.map(separator => (separator, @count_found(columns, separator)))
  (best, most) = counts.max_by(((_, count)) => count) else panic("there are separators")
  if most > 0 { return [best] }
  counts.filter_map(((separator, count)) => if count == most { separator } else { none })
}

// How many of `columns` are among the headings, or -1 if those can't even be read this way.
fn Sheet.count_found(self, columns: [Str], separator: csv.Separator) -> Int {
  var reader = csv.reader(@text, separator)
  headings = read_headings(edit reader) catch csv.ParseError(_) { return -1 }
  columns.count(column => headings.has(column))
}

fn Sheet.check_for_ditto_mark(self, separator: csv.Separator) {
  line = @line_of_ditto_mark(separator) else return
  message = "a quotation mark on its own takes in the lines below it. "
    + "If it's a ditto mark, write the words out"
  fail Mistake { file: @name, line, message }
}

// To CSV, a ditto mark opens a cell that takes in every row down to the next quotation mark. This
// looks at the text itself, since the reader might only fail there, and name the wrong line.
fn Sheet.line_of_ditto_mark(self, separator: csv.Separator) -> Size? {
  text = @text.trim_prefix("\u{feff}")
  var line = 1, is_quoted = false, stands_alone = false
  for at, byte in text.bytes {
    if byte == '\n' {
      if is_quoted and stands_alone { return line }
      line += 1
    } else if byte == '"' {
      is_quoted = not is_quoted
      previous = text.get(at - 1) else '\n'
      if not is_quoted or previous == '"' { continue }  // A doubled mark is within its cell.
      if previous != '\n' and previous != separator { return none }  // The reader refuses this.
      stands_alone = text[at + 1..].cut('\n').0.cut(separator).0.is_blank()
    }
  }

  none
}

fn Sheet.check_listed_once(self, column: Str, headings: Headings) {
  count = headings.positions_of(column).size
  if count == 0 { fail @mistake("there's no column named {column}") }
  if count > 1 { fail @mistake("there's more than one column named {column}") }
}

// Fails if the group is left out, but some heading may have been meant for it.
fn Sheet.check_for_near_miss(self, group: OptionalColumns, headings: Headings) {
  if headings.has_any_of(group) { return }
  at = headings.names.find_where(name => name.contains(group.word)) else return
  fail @mistake(
    "there's no column named {group.columns[0]}, but there's \"{headings.typed[at]}\". "
      + "Correct that heading, or take \"{group.word}\" out of it"
  )
}

// A file's first row that isn't blank.
type Headings {
  typed: List<Text>,                 // Without the spaces around them.
  names: List<Text>,                 // The same, in lower case.
  positions: Map<Text, List<Size>>,  // By name.
}

fn read_headings(edit reader: csv.Reader) -> Headings {
  typed = if next_filled_row(edit reader) { reader.row.map(cell => trim_blanks(cell)) } else { [] }
  names = typed.map(heading => heading.lower_ascii())
  var positions = Map<Text, List<Size>>()
  for at, name in names { positions.get_or_insert(name, []).push(at) }
  Headings { typed, names, positions }
}

// Where the column is, which for an extra or an optional one may be nowhere, or in several places.
fn Headings.positions_of(self, column: Str) -> [Size] {
  if @positions.get(column) is some(found) { found } else { [] }
}

fn Headings.has(self, column: Str) -> Bool { not @positions_of(column).is_empty() }

fn Headings.has_any_of(self, group: OptionalColumns) -> Bool {
  group.columns.any(column => @has(column))
}

fn Headings.columns_to_read(self, required: [Str], optional: [OptionalColumns]) -> List<Str> {
  var columns = copy required
  for group in optional {
    if @has_any_of(group) { columns.extend(group.columns) }
  }

  columns
}

// Unlike `unicode.trim`, this takes off zero-width spaces too.
fn trim_blanks(text: Str) -> Text {
  letters = text.char_list().map(char => "{char}")
  first = letters.find_where(letter => not letter.is_blank()) else return ""
  last = letters.find_last_where(letter => not letter.is_blank()) else first
  letters[first..last + 1].join("")
}

// Returns false if only blank rows are left.
fn next_filled_row(edit reader: csv.Reader) -> Bool {
  while reader.next() {
    if not reader.row.all(cell => cell.is_blank()) { return true }
  }

  false
}

// Fails if a cell may not be under the heading that it was meant for.
fn Row.check_layout(self, columns: [Str]) {
  if @reader.row.size != @headings.names.size {
    fail @mistake("the row has a different number of cells than the headings")
  }

  // A cell with no heading most likely goes with the nearest heading to its left, as a second slot
  // would. If we read that column, then to ignore the cell would be to plan around it.
  var nearest: Str = ""
  for at, heading in @headings.names {
    cell = @reader.row[at]
    if not heading.is_blank() {
      nearest = heading
    } else if columns.has(nearest) and not cell.is_blank() {
      fail @mistake(
        "\"{cell}\" has no heading. Move it into {nearest}, or give its column a heading"
      )
    }
  }
}

pub fn Row.mistake(self, message: Str) -> Mistake {
  Mistake { file: @file, line: @reader.line, message }
}

// The mistake for a cell that doesn't hold what it should.
pub fn Row.misfit(self, column: Str, expected: Str) -> Mistake {
  @mistake("{column} must be {expected}, but is \"{@cell(column)}\"")
}

// The cell of a column that `each_row` has found to be there, once.
pub fn Row.cell(self, column: Str) -> Str {
  [at] = @headings.positions_of(column) else panic("each_row was told of every column")
  @cell_at(at)
}

// What's under every heading of this name, which may be that of an extra column.
pub fn Row.cells(self, column: Str) -> List<Str> {
  @headings.positions_of(column).map(at => @cell_at(at))
}

// Whether an optional column is there, with something in this row's cell.
pub fn Row.is_filled(self, column: Str) -> Bool { @cells(column).any(cell => not cell.is_empty()) }

fn Row.cell_at(self, at: Size) -> Str { unicode.trim(@reader.row[at]) }

pub fn Row.number(self, column: Str, least: u32 = 0) -> u32 {
  if @cell(column).to_u64() is some(digits) and u32.of(digits) is some(number) and number >= least {
    return number
  }

  fail @misfit(column, "a whole number from {least} to {Int(u32.max_value()).with_commas()}")
}

pub fn Row.time(self, column: Str) -> Time {
  clock.parse(@cell(column)) else fail @misfit(column, "a 24-hour time such as 14:30")
}

pub fn Row.times(self, column: Str) -> List<Time> {
  clock.parse_all(@cell(column))
    else fail @misfit(column, "24-hour times with spaces between them, such as 9:30 14:00")
}

// An empty cell means no.
pub fn Row.is_yes(self, column: Str) -> Bool {
  match @cell(column).lower_ascii() {
    "yes" => true
    "no" | "" => false
    else => fail @misfit(column, "yes or no")
  }
}
