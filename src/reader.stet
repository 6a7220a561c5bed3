// Reads a recording from a CSV file, as an oscilloscope or a logger exports it.
import csv
import ./columns { Columns, usual_columns }
import ./marks { Current }
import ./recording { Recording }
import ./rows { Rows }

pub type Problem =
  | no_rows
  | only_marks
  | not_csv(csv.ParseError)
  | bad_number(line: Int, column: Column)
  | missing_column(line: Int, number: Int)
  | time_goes_back(line: Int)

pub type Column = time | current | pulse

pub fn Problem.message(self) -> Text {
  match self {
    :no_rows => "there are no rows of numbers, which should be time, current and timing pulse"
    :only_marks => "every current is off the scale. Use a higher range on the clamp or the logger."
    :not_csv(error) => "line {error.line}: {error.kind.message()}"
    :bad_number(line, column) => "line {line}: the {column.name} isn't a number in range"
    :missing_column(line, number) => "line {line}: column {number} is missing or blank"
    :time_goes_back(line) => "line {line}: the time is earlier than the row before"
  }
}

// Scopes write numbers such as 9.9e37 for a reading that's off the scale. The limit leaves room for
// a Unix time in microseconds.
const max_magnitude = 1e18

// Columns count from 1.
const time_column = 1

fn has_cell(row: [Text], column: Int) -> Bool {
  row.get(column - 1) is some(cell) and not cell.is_blank()
}

// Returns none for a missing cell too.
fn parse_number(row: [Text], column: Int) -> F64? {
  cell = (try row.get(column - 1)).trim()
  number = try (cell.to_float() else cell.replace(",", ".").to_float())
  if number.abs() <= max_magnitude { number } else { none }
}

fn is_mark(cell: Str) -> Bool {
  unsigned = cell.strip_prefix("+") else cell.strip_prefix("-") else cell
  if unsigned.lower_ascii() is "∞" | "inf" | "infinity" { return true }

  number = cell.replace(",", ".").parse_float() catch error { return error is :too_large }
  number.abs() > max_magnitude
}

fn parse_current(row: [Text], column: Int) -> Current? {
  if parse_number(row, column) is some(number) { return :ordinary(number) }
  if is_mark((try row.get(column - 1)).trim()) { :mark } else { none }
}

const word_breaks = ascii_set(" _-.,:()[]<>/\"")

// Finds the unit in a heading such as "Time (ms)" or "time_us". A plain "Time" is in seconds.
fn units_per_second(heading: Str) -> F64? {
  var found: F64? = none
  for word in heading.lower_ascii().split_in(word_breaks) {
    match word {
      "ms" | "millis" | "milliseconds" => return 1e3
      "us" | "µs" | "μs" | "micros" | "microseconds" => return 1e6
      "s" | "seconds" | "time" => found = 1
      else => {}
    }
  }

  found
}

const separators = ascii_set(",;\t|")
const before_digits = ascii_set(" \t\"+-.")

// Only the first few lines are used for a guess, so it has to begin where the numbers do.
fn guess_separator(text: Str) -> csv.Separator {
  var rest = text
  while rest.cut('\n') is (line, some(after)) {
    if line.trim_chars(before_digits).get(0) is some('0'..='9')
        and line.find_in(separators) is not none {
      break
    }

    rest = after
  }

  csv.guess_separator(rest)
}

// A title is free text, so it needn't be valid CSV.
fn cells_of(line: Str, separator: csv.Separator) -> List<Text> {
  var reader = csv.reader(line, separator)
  _ = reader.next() catch _ { return line.split(separator).map(cell => "{cell}") }
  reader.row
}

// What follows a file's headings, and what those said.
data Body { text: Str, lines_above: Int = 0, per_second: F64 = 1 }

// Lines before the first that begins with a number are headings. Titles and settings come before
// the columns' own, so the last word on the time's unit is the one that counts.
fn after_headings(text: Str, separator: csv.Separator) -> Body {
  var body = Body { text }
  while not body.text.is_empty() {
    (line, after) = body.text.cut('\n')
    heading = line.trim_suffix("\r")
    cells = cells_of(heading, separator)

    // Lines that end in a CR alone would all pass for one title. The reader says what's wrong.
    if parse_number(cells, time_column) is not none or heading.has('\r') { break }

    if cells is [first, _, ..] {
      body.per_second = units_per_second(first) else body.per_second
    }

    body.text = after else ""
    body.lines_above += 1
  }

  body
}

fn parse_rows(body: Body, separator: csv.Separator, columns: Columns) -> Recording
    fails Problem | csv.ParseError {
  var lines = csv.reader(body.text, separator), first_time = 0.0, pulse_column: Int? = none
  var times = List<F64>(), stamps = List<F64>(), currents = List<Current>(), pulse = List<F64>()
  while lines.next() {
    row = lines.row
    line = body.lines_above + lines.line
    if row.all(cell => cell.is_blank()) { continue }

    time = parse_number(row, time_column) else fail Problem.bad_number(line, :time)
    if times.is_empty() {
      first_time = time
      for column in columns.named {
        if not has_cell(row, column) { fail Problem.missing_column(line, column) }
      }

      if columns.pulse is some(column) and has_cell(row, column) { pulse_column = column }
    }

    seconds = (time - first_time) / body.per_second
    if times.last() is some(before) and seconds < before { fail Problem.time_goes_back(line) }

    times.push(seconds)
    stamps.push(time)
    currents.push(parse_current(row, columns.current) else fail Problem.bad_number(line, :current))
    if pulse_column is some(column) {
      pulse.push(parse_number(row, column) else fail Problem.bad_number(line, :pulse))
    }
  }

  if times.is_empty() { fail Problem.no_rows }
  carried = marks.carried(currents) else fail Problem.only_marks
  Recording { rows: Rows { times, currents: carried, marked: marks.runs(currents) }, stamps, pulse }
}

pub fn parse(text: Str, columns: Columns = usual_columns) -> Recording {
  separator = guess_separator(text)
  body = after_headings(text, separator)
  parse_rows(body, separator, columns) catch csv.ParseError(error) {
    fail Problem.not_csv(csv.ParseError { ..error, line: body.lines_above + error.line })
  }
}
