// Reads the analyst's CSV files a row at a time, and says on which line a mistake is.
import csv
import ./clock { Time }

// A mistake in a file.
pub data Mistake { line: Int, message: Text }

pub type Row { reader: csv.Reader }

// Calls `handle` with each row below the header. A column that isn't listed is a mistake, since a
// misspelled optional one would otherwise change the results without a word.
pub fn each_row(text: Str, required: [Str], optional: [Str], handle: fn(Row) fails Mistake) {
  {
    var row = Row { reader: csv.named_reader(text, ',') }
    row.reader.rename_columns(name => name.trim().lower_ascii())
    check_header(row.reader.names, required, optional)
    while row.reader.next() { handle(row) }
  } catch csv.ParseError(e) {
    fail Mistake { line: e.line, message: "{e.kind.message()}" }
  }
}

fn check_header(names: [Text], required: [Str], optional: [Str]) {
  if required.first_where(column => not names.any(name => name == column)) is some(missing) {
    fail Mistake { line: 1, message: "there's no column called {missing}" }
  }

  for name in names {
    if not required.has(name) and not optional.has(name) {
      fail Mistake { line: 1, message: "the column \"{name}\" isn't one that this file can have" }
    }
  }
}

pub fn Row.line(self) -> Int { @reader.line }

pub fn Row.mistake(self, take message: Text) -> Mistake { Mistake { line: @line(), message } }

// Returns none if the cell is blank, or if its column was left out.
pub fn Row.optional(self, column: Str) -> Str? {
  cell = (try @reader.get(column)).trim()
  if cell.is_empty() { return none }

  // Names go into the report as they are.
  if cell.chars.any(c => c.is_unsafe_to_print()) {
    fail @mistake("{column} has a control character in it")
  }

  cell
}

pub fn Row.text(self, column: Str) -> Str {
  @optional(column) else fail @mistake("{column} is blank")
}

pub fn Row.time(self, column: Str) -> Time {
  cell = @text(column)
  clock.parse(cell) else fail @mistake("\"{cell}\" isn't a time like 2027-01-08 07:05:30")
}
