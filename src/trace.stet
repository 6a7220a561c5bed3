// Current at evenly spaced times.
import sorted

// A stretch of a recording, in seconds from its first row.
pub data Span { start: F64, end: F64 }

pub fn Span.length(self) -> F64 { @end - @start }
pub fn Span.has(self, time: F64) -> Bool { @start <= time < @end }

// Each of the values is a sample, and `values[i]` is the current at `start + i * interval` seconds.
pub data Trace { start: F64, interval: F64, values: List<F64> } where values.size > 0

// A hump lasts tens of milliseconds, so anything finer than this is only noise.
const shortest_interval = 0.001

// Averages the rows that fall on each sample. A sample that has no row repeats the one before.
pub fn Trace.resample(times: [F64], currents: [F64]) -> Trace {
  require times.size > 0 and times.size == currents.size

  duration = times[times.size - 1] - times[0]
  interval = max(shortest_interval, duration / F64(max(times.size - 1, 1)))
  var values = List<F64>(), row = 0
  while row < times.size {
    bin_end = times[0] + (F64(values.size) + 0.5) * interval
    first = row
    while row < times.size and times[row] < bin_end { row += 1 }
    values.push(if row > first { mean(currents[first..row]) } else { values[values.size - 1] })
  }

  Trace { start: times[0], interval, values }
}

pub fn Trace.time_of(self, index: Int) -> F64 { @start + F64(index) * @interval }

pub fn Trace.span(self) -> Span { Span { start: @start, end: @time_of(@values.size - 1) } }

// The times whose nearest sample is from `first` up to `end`.
pub fn Trace.span_of(self, first: Int, end: Int) -> Span {
  nearly_half = 0.499 * @interval
  Span { start: @time_of(first) - nearly_half, end: @time_of(end - 1) + nearly_half }
}

// How many samples are in this many seconds, to the nearest.
pub fn Trace.samples_in(self, seconds: F64) -> Int {
  (seconds / @interval).round().to_int() else panic("a stretch of a trace has a countable size")
}

pub fn Trace.index_of(self, time: F64) -> Int { @samples_in(time - @start) }

// The current at the nearest sample to a time within the trace.
pub fn Trace.at(self, time: F64) -> F64 { @values[@index_of(time)] }

pub fn Trace.part(self, first: Int, end: Int) -> Trace {
  Trace { start: @time_of(first), interval: @interval, values: @values[first..end] }
}

// Closes the trace up over these spans, which are in order. Returns none if nothing is left.
pub fn Trace.without(self, spans: [Span]) -> Trace? {
  var values = List<F64>(), next = 0
  for span in spans {
    for at in next..min(@index_of(span.start), @values.size) { values.push(@values[at]) }
    next = @index_of(span.end) + 1
  }

  for at in next..@values.size { values.push(@values[at]) }
  if values.is_empty() { none } else { Trace { start: @start, interval: @interval, values } }
}

// A moving average, `width` seconds wide. It's centered, so it doesn't move a hump, and near
// either end it averages what there is.
pub fn Trace.smoothed(self, width: F64) -> Trace {
  reach = @samples_in(width) / 2
  var sums: List<F64> = [0]
  for at, value in @values { sums.push(sums[at] + value) }

  values = List.filled_by(@values.size, at => {
    first = max(at - reach, 0)
    end = min(at + reach + 1, @values.size)
    (sums[end] - sums[first]) / F64(end - first)
  })

  Trace { start: @start, interval: @interval, values }
}

// A moving median of five samples, which takes out a stray one or two and keeps an edge sharp. Two
// samples are lost at each end, unless the trace is too short for it.
pub fn Trace.without_strays(self) -> Trace {
  if @values.size < 5 { return self }

  values = List.filled_by(@values.size - 4, at => {
    var five = [@values[at], @values[at + 1], @values[at + 2], @values[at + 3], @values[at + 4]]
    five.sort()
    five[2]
  })

  Trace { start: @time_of(2), interval: @interval, values }
}

// In seconds. A surge stays above the humps for longer than this, and a glitch doesn't.
pub const longest_glitch = 0.02

// The median of each stretch that's longer than a glitch. It's coarse, but no spike shows in it.
pub fn Trace.lasting(self) -> Trace {
  samples = max(@samples_in(longest_glitch), 5)
  values = List.filled_by(max(@values.size / samples, 1), at => {
    median(@values[at * samples..].first_items(samples))
  })

  Trace { start: @time_of(samples / 2), interval: F64(samples) * @interval, values }
}

pub fn intervals(times: [F64]) -> List<F64> {
  List.filled_by(max(times.size - 1, 0), at => times[at + 1] - times[at])
}

pub fn mean(numbers: [F64]) -> F64 { numbers.sum() / F64(numbers.size) }

// The value that has this fraction of the numbers below it.
pub fn quantile(numbers: [F64], fraction: F64) -> F64 {
  require numbers.size > 0

  (sorted.quantiles(numbers, [fraction]) else panic("the numbers are finite"))[0]
}

pub fn median(numbers: [F64]) -> F64 { quantile(numbers, 0.5) }

// The highest of the numbers, but for a few strays.
pub fn top(numbers: [F64]) -> F64 { quantile(numbers, 0.99) }
