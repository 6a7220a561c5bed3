// What sensors, loggers and the ignition do to a recording's rows.
import random
import ./engines { Row }
import ./trace

// Changes the rows in a stretch of time.
pub fn changed(rows: [Row], start: F64, end: F64, change: fn(Row) -> Row) -> List<Row> {
  rows.map(row => if start <= row.time < end { change(row) } else { row })
}

// What a sensor reads if it rests at `rest`, and moves by `gain` for each amp.
pub fn sensed(rows: [Row], rest: F64, gain: F64) -> List<Row> {
  rows.map(row => Row { ..row, current: rest + gain * row.current })
}

// What a logger that adds up to `noise` amps either way reads from a clamp that stops at `limit`.
pub fn limited(rows: [Row], limit: F64, noise: F64 = 0.5) -> List<Row> {
  var rng = random.new(rows.size)
  rows.map(row => Row { ..row, current: min(row.current, limit) + noise * (2 * rng.float() - 1) })
}

// An infinite current is printed as `inf`, which is a mark.
pub const mark = F64.infinity()

// What a scope writes for the currents that are beyond either end of its scale.
pub fn marked(rows: [Row], highest: F64, lowest: F64 = -mark) -> List<Row> {
  rows.map(row => if lowest <= row.current <= highest { row } else { Row { ..row, current: mark } })
}

// What a logger reads if its levels are `step` amps apart, and one of them is at `through`.
pub fn in_steps(rows: [Row], step: F64, through: F64 = 0) -> List<Row> {
  rows.map(row => Row { ..row, current: through + step * ((row.current - through) / step).round() })
}

// What a slow sensor reads, if it covers 63% of a sudden change in `lag` seconds.
pub fn lagged(take rows: List<Row>, lag: F64) -> List<Row> {
  for at in 1..rows.size {
    before = rows[at - 1]
    left = ((before.time - rows[at].time) / lag).exp()
    rows[at].current += left * (before.current - rows[at].current)
  }

  rows
}

pub type Shape = square | climbing | falling | ringing

// What the ignition adds to the current. It's in one row at least, and may be `mark` amps tall.
pub data Spike { amps: F64, seconds: F64 = 0, shape: Shape = :square }

// `passed` is the share of the spike that has gone by.
fn Spike.amps_at(self, passed: F64) -> F64 {
  @amps * match @shape {
    :square => 1.0
    :climbing => 0.2 + 0.8 * passed
    :falling => 1 - passed
    :ringing => (10 * passed).cos()
  }
}

// Adds the spike from the first row of each pulse, as the pickup's lead can.
pub fn Spike.at_pulses(self, take rows: List<Row>) -> List<Row> {
  var spark = -1.0
  for at in 1..rows.size {
    if rows[at].pulse > rows[at - 1].pulse { spark = rows[at].time }

    since = rows[at].time - spark
    if since <= @seconds {
      rows[at].current += @amps_at(if since > 0 { since / @seconds } else { 0 })
    }
  }

  rows
}

// Adds the spike at the end of every `spacing` seconds, whatever the engine is doing.
pub fn Spike.repeated(self, take rows: List<Row>, spacing: F64) -> List<Row> {
  lasts = max(@seconds, rows[1].time - rows[0].time)
  for edit row in rows {
    since = row.time.floor_mod(spacing) - (spacing - lasts)
    if since >= 0 { row.current += @amps_at(since / lasts) }
  }

  rows
}

// One recording that goes on into another.
pub fn joined(first: [Row], second: [Row]) -> List<Row> {
  later = first[first.size - 1].time + first[1].time - first[0].time
  first + second.map(row => Row { ..row, time: row.time + later })
}

// The current that this share of a recording's rows are above, once the surge is over.
pub fn level_exceeded_by(rows: [Row], share: F64) -> F64 {
  cranked = rows.map(row => row.current).filter(current => current > 50)
  trace.quantile(cranked[cranked.size / 8..], 1 - share)
}
