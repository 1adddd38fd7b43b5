// Reads the cells of a CSV file by their column names, and says where any mistake is.
import csv
import unicode
import ./korean_time { Stamp, Time }

pub data Mistake { file: Text, line: Int? = none, message: Text }

pub fn Mistake.describe(self) -> Text {
  if @line is some(line) { "{@file}, line {line}: {@message}" } else { "{@file}: {@message}" }
}

// Every row has a cell for each heading, and `positions` has just the columns that are read.
pub type Sheet { file: Text, reader: csv.Reader, headings: List<Text>, positions: Map<Text, Size> }

fn csv_mistake(file: Str, error: csv.ParseError) -> Mistake {
  Mistake { file, line: error.line, message: "{error.kind.message()}" }
}

// So "Return cost" is the heading of return_cost.
fn heading_key(heading: Str) -> List<Char> {
  unicode.name_key(heading)
    .char_list()
    .filter(char => not char.is_space() and char is not '_' | '-')
}

pub fn Sheet.new(file: Str, text: Str, required: [Str], optional: [Str] = []) -> Sheet {
  var reader = csv.reader(text, ','), positions = Map<Text, Size>()
  _ = reader.next() catch e { fail csv_mistake(file, e) }
  for column in required + optional {
    for at, heading in reader.row {
      if heading_key(heading) != heading_key(column) { continue }
      if positions.has(column) {
        fail Mistake { file, line: reader.line, message: "two columns are named {column}" }
      }

      positions[column] = at
    }
  }

  for column in required {
    if not positions.has(column) {
      fail Mistake { file, message: "there's no column named {column}" }
    }
  }

  headings = reader.row.map(heading => "{unicode.trim(heading)}")
  Sheet { file, reader, headings, positions }
}

// Moves to the next row, past any that a spreadsheet saved as just commas.
pub fn Sheet.next(edit self) -> Bool {
  loop {
    has_row = @reader.next() catch e { fail csv_mistake(@file, e) }
    if not has_row { return false }
    if @reader.row.size != @headings.size {
      fail @mistake("{csv.ErrorKind.wrong_cell_count.message()}")
    }

    if @reader.row.any(cell => not cell.is_blank()) { return true }
  }
}

pub fn Sheet.line(self) -> Int { @reader.line }

pub fn Sheet.mistake(self, message: Str) -> Mistake {
  Mistake { file: @file, line: @line(), message }
}

pub fn Sheet.has_column(self, column: Str) -> Bool { @positions.has(column) }

// The first heading that begins with this name, as "Fee (won)" does with fee.
pub fn Sheet.heading_that_begins_with(self, column: Str) -> Text? {
  key = heading_key(column)
  @headings.first_where(heading => heading_key(heading).first_items(key.size) == key)
}

// An optional column that the file lacks reads as empty.
pub fn Sheet.cell(self, column: Str) -> Str {
  at = @positions.get(column) else return ""
  unicode.trim(@reader.row[at])
}

pub fn Sheet.misfit(self, column: Str, expected: Str) -> Mistake {
  @mistake("{column} must be {expected}, but is \"{@cell(column)}\"")
}

pub fn Sheet.id(self, column: Str) -> Str {
  id = @cell(column)
  if id.is_empty() { fail @mistake("{column} is empty") }
  id
}

// Reads 12000 or 12,000, but not 12,00, whose comma may be a decimal mark.
pub fn Sheet.number(self, column: Str, low: Int, high: Int) -> Int {
  claim if succeeds { low <= result <= high }

  written = @cell(column)
  if written.replace(",", "").to_int() is some(number) and low <= number <= high {
    if not written.has(',') or number.with_commas() == written { return number }
  }

  fail @misfit(column, "a whole number from {low.with_commas()} to {high.with_commas()}")
}

pub fn Sheet.number_or_zero(self, column: Str, low: Int, high: Int) -> Int {
  if @cell(column).is_empty() { 0 } else { @number(column, low, high) }
}

pub fn Sheet.time(self, column: Str) -> Stamp {
  if korean_time.parse(@cell(column)) is some(stamp) and stamp.has_time_of_day { return stamp }
  fail @misfit(column, "a time such as 2025-03-04 21:30")
}
