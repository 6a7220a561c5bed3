// Reads a recording as an oscilloscope or a logger exports it: rows of time, current and,
// optionally, the timing pulse.
import csv
import ./trace { Span }

// Times are in seconds from the first row, and never go back. `pulse` is empty if the file has no
// third column.
pub type Recording {
  pub readonly times: List<F64> = [],
  pub readonly currents: List<F64> = [],
  pub readonly pulse: List<F64> = [],
}

// Returns the index of the first row in a span, and of the first one after it.
pub fn Recording.rows_in(self, span: Span) -> (Int, Int) {
  (
    @times.partition_point(time => time < span.start),
    @times.partition_point(time => time < span.end),
  )
}

pub type Problem =
  | no_rows
  | not_csv(csv.ParseError)
  | bad_number(line: Int, column: Column)
  | time_goes_back(line: Int)

pub type Column = time | current | pulse

pub fn Problem.message(self) -> Text {
  match self {
    :no_rows => "there are no rows of numbers, which should be time, current and timing pulse"
    :not_csv(error) => "line {error.line}: {error.kind.message()}"
    :bad_number(line, column) => "line {line}: the {column.name} isn't a number in range"
    :time_goes_back(line) => "line {line}: the time is earlier than the row before"
  }
}

// Scopes write numbers such as 9.9e37 for a reading that's off the scale. The limit leaves room for
// a Unix time in microseconds.
const max_magnitude = 1e18

// Returns none for a missing cell too.
fn parse_number(row: [Text], column: Column) -> F64? {
  cell = (try row.get(Int(column))).trim()
  number = try (cell.to_float() else cell.replace(",", ".").to_float())
  if number.abs() <= max_magnitude { number } else { none }
}

const word_breaks = ascii_set(" _()[]/")

// Finds the unit in a heading such as "Time (ms)" or "time_us".
fn units_per_second(heading: Str) -> F64? {
  for word in heading.lower_ascii().split_in(word_breaks) {
    match word {
      "ms" | "millis" | "milliseconds" => return 1e3
      "us" | "µs" | "μs" | "micros" | "microseconds" => return 1e6
      else => {}
    }
  }

  none
}

// Rows before the first that begins with a number are headings.
fn parse_rows(text: Str) -> Recording fails Problem | csv.ParseError {
  var rows = csv.reader(text, csv.guess_separator(text)), recording = Recording {}
  var per_second = 1.0, first_time = 0.0, has_pulse = false
  while rows.next() {
    row = rows.row
    line = rows.line
    if row.all(cell => cell.is_blank()) { continue }

    if recording.times.is_empty() {
      first_time = parse_number(row, :time) else {
        per_second = units_per_second(row[0]) else per_second
        continue
      }

      has_pulse = row.size > 2 and not row[2].is_blank()
    }

    time = parse_number(row, :time) else fail Problem.bad_number(line, :time)
    seconds = (time - first_time) / per_second
    if recording.times.last() is some(before) and seconds < before {
      fail Problem.time_goes_back(line)
    }

    recording.times.push(seconds)
    recording.currents.push(
      parse_number(row, :current) else fail Problem.bad_number(line, :current)
    )
    if has_pulse {
      recording.pulse.push(parse_number(row, :pulse) else fail Problem.bad_number(line, :pulse))
    }
  }

  if recording.times.is_empty() { fail Problem.no_rows }
  recording
}

pub fn parse(text: Str) -> Recording {
  parse_rows(text) catch csv.ParseError(error) { fail Problem.not_csv(error) }
}
