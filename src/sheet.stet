// Reads a CSV file's cells by their column's name, and says where any mistake is.
import csv
import unicode
import ./clock
import ./tour { Time }

pub data Mistake { file: Text, line: Size?, message: Text }

pub fn Mistake.describe(self) -> Text {
  if @line is some(line) { "{@file}: line {line}: {@message}" } else { "{@file}: {@message}" }
}

// A file's name, for messages, and what it holds.
pub data Sheet { name: Text, text: Text }

pub fn Sheet.mistake(self, message: Str) -> Mistake { Mistake { file: @name, line: none, message } }

pub type Row { file: Str, reader: read csv.Reader }

// Calls `handle` for each row that isn't blank. Every one of `columns` has to be there, so that a
// misspelled heading can't make its cells count as empty. Other columns are ignored.
pub fn Sheet.each_row(self, columns: [Str], handle: fn(Row) fails Mistake) {
  {
    var reader = csv.named_reader(@text, csv.guess_separator(@text))
    reader.rename_columns(name => name.trim().lower_ascii())
    for column in columns {
      if not reader.names.has(column) { fail @mistake("there's no column named {column}") }
    }

    while reader.next() {
      if not reader.row.all(cell => cell.is_blank()) { handle(Row { file: @name, reader }) }
    }
  } catch csv.ParseError(e) {
    fail Mistake { file: @name, line: e.line, message: e.kind.message().text() }
  }
}

pub fn Row.mistake(self, message: Str) -> Mistake {
  Mistake { file: @file, line: @reader.line, message }
}

// The mistake for a cell that doesn't hold what it should.
pub fn Row.misfit(self, column: Str, expected: Str) -> Mistake {
  @mistake("{column} must be {expected}, but is \"{@cell(column)}\"")
}

pub fn Row.cell(self, column: Str) -> Str {
  unicode.trim(@reader.get(column) else panic("each_row was told of every column"))
}

pub fn Row.number(self, column: Str, least: u32 = 0) -> u32 {
  if @cell(column).to_u64() is some(digits) and u32.of(digits) is some(number) and number >= least {
    return number
  }

  fail @misfit(column, "a whole number from {least} to {Int(u32.max_value()).with_commas()}")
}

pub fn Row.time(self, column: Str) -> Time {
  clock.parse(@cell(column)) else fail @misfit(column, "a 24-hour time such as 14:30")
}

// Returns the times in order, each once.
pub fn Row.times(self, column: Str) -> List<Time> {
  var times = List<Time>()
  for word in @cell(column).words() {
    time = clock.parse(word)
      else fail @misfit(column, "24-hour times with spaces between them, such as 9:30 14:00")
    times.push_unique(time)
  }

  times.sorted()
}

// An empty cell means no.
pub fn Row.is_yes(self, column: Str) -> Bool {
  match @cell(column).lower_ascii() {
    "yes" => true
    "no" | "" => false
    else => fail @misfit(column, "yes or no")
  }
}
