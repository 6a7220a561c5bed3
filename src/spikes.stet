// Deals with the spikes that sparks put on the current. A spike comes at the same place in every
// cycle, so averaging wouldn't take it out. No one pass can catch them all, so there are four:
//
// 1. `find_bulges` finds a spike of up to 3 ms by its shape, and `bridged` takes it out. That's
//    exact enough to keep a hump's tip, and comes first, since a spike could pass for the key, the
//    surge or a cut-off top. But it needs fast rows, and a smooth current on each side.
// 2. `find_marked` finds a spike that went off the scale. Its marks repeat the reading before them,
//    so it has no shape to go by, and would flatten a hump. It's bridged in the same way.
// 3. `ceiling` changes nothing, but lets the check for cut-off humps ignore any spike that's left.
//    One that stood above the sensor's limit would hide that limit.
// 4. `without_remainders` takes a spike of a sample or two out of steady cranking, just before the
//    humps are measured. It's cruder than the first pass, but works in slow or rough rows.
import ./marks { Run }
import ./rows { Rows }
import ./trace { Span, Trace, intervals, mean, median, quantile }

// In seconds. The first pass looks for no spike that's longer.
const longest_bulge = 0.003

// In seconds. If the samples are further apart, a hump's own tip could pass for a bulge.
const longest_searched_interval = 0.006

// The most samples that a spike can touch, if the rows are evenly spaced.
fn spike_width(trace: Trace) -> Int { trace.samples_in(longest_bulge + trace.interval / 2 + 1e-9) }

// The spikes are measured against blocks of that many samples.
fn level(values: [F64], first: Int, block: Int) -> F64 { mean(values[first..first + block]) }

// Where the two blocks on each side of a gap begin.
fn flanks(first: Int, end: Int, block: Int) -> [Int; 4] {
  [first - 2 * block, first - block, end, end + block]
}

fn levels_at(values: [F64], starts: [Int; 4], block: Int) -> [F64; 4] {
  var levels = [0.0; 4]
  for which, start in starts { levels[which] = level(values, start, block) }
  levels
}

// Replaces the values from `first` to `end` with a cubic through two blocks on each side. A
// straight line would cut the tip off a hump.
fn bridge(edit values: [F64], first: Int, end: Int, block: Int) {
  starts = flanks(first, end, block)
  levels = levels_at(values, starts, block)
  for at in first..end {
    place = F64(at) - F64(block - 1) / 2
    values[at] = 0
    for which, start in starts {
      var weight = 1.0
      for other in starts {
        if other != start { weight *= (place - F64(other)) / F64(start - other) }
      }

      values[at] += weight * levels[which]
    }
  }
}

// Bridges each span, unless it's too near an end of the trace.
pub fn bridged(take trace: Trace, spans: [Span]) -> Trace {
  block = spike_width(trace)
  for span in spans {
    (first, end) = (trace.index_of(span.start), trace.index_of(span.end) + 1)
    if first >= 2 * block and end + 2 * block <= trace.values.size {
      bridge(edit trace.values[..], first, end, block)
    }
  }

  trace
}

// How far the block at `first` stands from a bridge across it, either way. It's near 0 on a hump.
fn bulge(values: [F64], first: Int, block: Int) -> F64 {
  [a, b, c, d] = levels_at(values, flanks(first, first + block, block), block)
  (level(values, first, block) - (4 * (b + c) - (a + d)) / 6).abs()
}

// A spike's bulge is more than all of these: so many times the noise's, a share of the humps'
// swing, and so many of the logger's steps.
const noise_ratio = 8.0
const swing_share = 0.05
const logger_steps = 2.0

// In seconds. The noise and the swing are measured afresh in each stretch that's this long.
const stretch = 0.5

fn least_bulge(values: [F64], block: Int, logger_step: F64) -> F64 {
  noise =
    median(List.filled_by(values.size - 4, at => bulge(values, at + 2, 1))) / F64(block).sqrt()
  swing = quantile(values, 0.85) - quantile(values, 0.15)
  max(noise_ratio * noise, max(swing_share * swing, logger_steps * logger_step))
}

// Whether the values leap by over `least` and stay there, as at the key. A spike comes back.
fn is_edge(values: [F64], first: Int, end: Int, block: Int, least: F64) -> Bool {
  [a, b, c, d] = levels_at(values, flanks(first, end, block), block)
  slope = (b - a + d - c) / F64(2 * block)
  (c - b - slope * F64(end - first + block)).abs() > least
}

// Once a tall spike is bridged, no more than this share of its bulge is left.
const remainder_share = 0.05

// How many blocks on each side of a bulge are looked at.
const reach = 5

// Takes the values around a bulge, and returns the first and the end of the spike that makes it, if
// bridging one would smooth it out. Uneven rows can spread a spike over one more sample.
fn spike_in(around: [F64], block: Int, least: F64) -> (Int, Int)? {
  peak = reach * block
  nearby = List.filled_by(2 * block + 1, at => peak - block + at)
  height = bulge(around, peak, block)
  for width in [block, block + 1] {
    remainders = nearby.map(first => {
      var values = copy around
      bridge(edit values[..], first, first + width, block)
      nearby.map(at => bulge(values, at, block)).max() else panic("it has the peak")
    })

    best = remainders.find_min_by(remainder => remainder) else panic("it has the peak")
    (first, end) = (nearby[best], nearby[best] + width)
    if remainders[best] <= max(least, remainder_share * height)
        and not is_edge(around, first, end, block, height) {
      return (first, end)
    }
  }

  none
}

// The first pass, which returns the spikes in order. `logger_step` is the least that two of the
// logger's readings can differ by.
pub fn find_bulges(trace: Trace, logger_step: F64) -> List<Span> {
  if trace.interval > longest_searched_interval { return [] }

  values = trace.values
  block = spike_width(trace)
  margin = reach * block
  size = trace.samples_in(stretch)
  var found = List<Span>(), at = margin, measured_to = 0, least = 0.0
  while at + 3 * block + margin <= values.size {
    if at >= measured_to {
      measured_to = at + size
      least = least_bulge(values.first_items(measured_to).last_items(size), block, logger_step)
    }

    if bulge(values, at, block) <= least {
      at += 1
      continue
    }

    // A spike first shows when it's in the furthest block of a bridge.
    peak = List
        .filled_by(3 * block + 1, ahead => at + ahead)
        .max_by(next => bulge(values, next, block))
      else panic("it has samples")
    start = peak - margin
    if spike_in(values[start..peak + margin], block, least) is some((first, end)) {
      found.push(trace.span_of(start + first, start + end))
    }

    at = peak + 3 * block + 1
  }

  found
}

// In seconds from the first mark to the last, which is three rows at 200 a second. It can be longer
// than a bulge, since the marks say just where the spike is.
const longest_marked_spike = 0.011

pub fn is_marked_spike(rows: Rows, run: Run) -> Bool {
  rows.span_of(run).length() <= longest_marked_spike
}

// The second pass, which returns the spikes in order.
pub fn find_marked(rows: Rows) -> List<Span> {
  rows.marked.filter(run => is_marked_spike(rows, run)).map(run => rows.span_of(run))
}

// When the current was off the scale for longer than a spike.
pub fn longer_marks(rows: Rows) -> List<Span> {
  rows.marked.filter(run => not is_marked_spike(rows, run)).map(run => rows.span_of(run))
}

// A row is a spike if it's this share of the swing above any current that lasts. Less is noise.
const ceiling_share = 0.1

// The third pass, which returns the current above which there are only spikes. The logger's leads
// pick those up from the ignition, so they say nothing of the clamp's range.
pub fn ceiling(trace: Trace, troughs: F64) -> F64 {
  lasting = quantile(trace.lasting().values, 1)
  lasting + ceiling_share * (lasting - troughs).abs()
}

// A leftover spike stands out by this many times the usual change from one sample to the next.
const leftover_ratio = 3.0

// The fourth pass. It takes out only the strays that are plainly spikes, so that the tips of the
// humps stay as they are.
pub fn without_leftovers(trace: Trace) -> Trace {
  if trace.values.size < 5 { return trace }

  least = leftover_ratio * quantile(intervals(trace.values).map(change => change.abs()), 0.75)
  var values = copy trace.values
  for at, usual in trace.without_strays().values {
    if not values[at + 2].is_near(usual, least) { values[at + 2] = usual }
  }

  Trace { start: trace.start, interval: trace.interval, values }
}
