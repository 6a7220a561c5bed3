// Finds the timing pulses from the pickup's cylinder.
import ./recording { Recording }
import ./trace { Span, intervals, median }
import ./wasted_spark

// A wasted spark comes twice in each cycle.
pub type Spark = once | wasted

// In seconds. A spark rings for a few milliseconds, and the next is at least half a cycle away.
const ringing_time = 0.05

// In seconds, which is 60 rpm.
pub const slowest_cycle = 2.0

// A pulse has to be this many times the channel's usual noise.
const min_signal_to_noise = 10.0

// A cycle's length is within this share of the median, even as the battery sags.
pub const length_tolerance = 0.25

// Each of the times begins a cycle. With a wasted spark, `bridged` has the index of each that's
// followed by a missed or a stray pulse before the next.
pub data Pulses { times: List<F64>, cycle_length: F64, bridged: List<Int> = [] }

// A missed pulse doubles the time between two, and a stray one shortens it.
fn is_usual(length: F64, usual: F64) -> Bool { (length - usual).abs() <= length_tolerance * usual }

pub fn Pulses.is_one_cycle(self, length: F64) -> Bool { is_usual(length, @cycle_length) }

// Whether most of the lengths are about the same.
pub fn is_steady(lengths: [F64]) -> Bool {
  if lengths.is_empty() { return false }

  usual = median(lengths)
  2 * lengths.count(length => is_usual(length, usual)) > lengths.size
}

// Each part has a pulse in it, so the median of their tallest isn't misled by one great spike.
fn usual_pulse_height(swings: [F64], duration: F64) -> F64 {
  parts = (duration / slowest_cycle).to_int_clamped(1, swings.size)
  tallest =
    swings.chunks(swings.size.ceil_div(parts)).map(part => part.max() else panic("it has rows"))
  tallest.sorted()[(tallest.size - 1) / 2]
}

// Returns when each pulse begins. A pulse may go either way from the channel's resting level.
fn leading_edges(times: [F64], levels: [F64]) -> List<F64> {
  if levels.is_empty() { return [] }

  resting = median(levels)
  swings = levels.map(level => (level - resting).abs())
  height = usual_pulse_height(swings, times[times.size - 1] - times[0])
  if height <= min_signal_to_noise * median(swings) { return [] }

  // A signal that's on for nearly half of the time doesn't show which of its edges leads.
  if 3 * swings.count(swing => swing > height / 2) > swings.size { return [] }

  // A pulse that's under way as the rows begin has no edge to go by.
  var edges = List<F64>(), last_on: F64? = none
  for at, swing in swings {
    if swing <= height / 2 { continue }
    if at > 0 and not (last_on is some(before) and times[at] - before <= ringing_time) {
      edges.push(times[at])
    }

    last_on = times[at]
  }

  edges
}

// Returns none unless the recording has a steady pulse during `span`. It reads the rows themselves,
// since a spark can be briefer than the interval of the resampled trace.
pub fn find(recording: Recording, span: Span, spark: Spark = :once) -> Pulses? {
  claim if recording.pulse.is_empty() { result is none }

  if recording.pulse.is_empty() { return none }

  (first, end) = recording.rows.range_in(span)
  times = leading_edges(recording.rows.times[first..end], recording.pulse[first..end])
  if spark == :wasted { return wasted_spark.cycle_starts(times) }

  lengths = intervals(times)
  if is_steady(lengths) { Pulses { times, cycle_length: median(lengths) } } else { none }
}

pub spec fn has_two_values(column: [F64]) -> Bool {
  any off in column {
    any on in column {
      on != off and every level in column { level == off or level == on }
    }
  }
}

// Whether a column reads as a pickup on a digital input does.
pub fn is_on_off(column: [F64]) -> Bool {
  claim result == has_two_values(column)

  first = column.first() else return false
  other = column.first_where(level => level != first) else return false
  column.all(level => level == first or level == other)
}
