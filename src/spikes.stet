// Finds the spikes that sparks put on the current, and bridges them. A spike comes at the same
// place in every cycle, so averaging wouldn't take it out.
import ./trace { Span, Trace, mean, median, quantile }

// In seconds.
const longest_spike = 0.003

// In seconds. If the samples are further apart, a hump's own tip could pass for a spike.
const longest_searched_interval = 0.006

// The most samples that a spike can touch, if the rows are evenly spaced.
fn spike_width(trace: Trace) -> Int { trace.samples_in(longest_spike + trace.interval / 2 + 1e-9) }

// The spikes are measured against blocks of that many samples.
fn level(values: [F64], first: Int, block: Int) -> F64 { mean(values[first..first + block]) }

// Where the two blocks on each side of a gap begin.
fn flanks(first: Int, end: Int, block: Int) -> [Int; 4] {
  [first - 2 * block, first - block, end, end + block]
}

fn levels_at(values: [F64], starts: [Int; 4], block: Int) -> [F64; 4] {
  var levels = [0.0; 4]
  for which, start in starts { levels[which] = level(values, start, block) }
  levels
}

// Replaces the values from `first` to `end` with a cubic through two blocks on each side. A
// straight line would cut the tip off a hump.
fn bridge(edit values: [F64], first: Int, end: Int, block: Int) {
  starts = flanks(first, end, block)
  levels = levels_at(values, starts, block)
  for at in first..end {
    place = F64(at) - F64(block - 1) / 2
    values[at] = 0
    for which, start in starts {
      var weight = 1.0
      for other in starts {
        if other != start { weight *= (place - F64(other)) / F64(start - other) }
      }

      values[at] += weight * levels[which]
    }
  }
}

// Bridges each span, unless it's too near an end of the trace.
pub fn bridged(take trace: Trace, spans: [Span]) -> Trace {
  block = spike_width(trace)
  for span in spans {
    (first, end) = (trace.index_of(span.start), trace.index_of(span.end) + 1)
    if first >= 2 * block and end + 2 * block <= trace.values.size {
      bridge(edit trace.values[..], first, end, block)
    }
  }

  trace
}

// How far the block at `first` stands from a bridge across it, either way. It's near 0 on a hump.
fn bulge(values: [F64], first: Int, block: Int) -> F64 {
  [a, b, c, d] = levels_at(values, flanks(first, first + block, block), block)
  (level(values, first, block) - (4 * (b + c) - (a + d)) / 6).abs()
}

// A spike's bulge is more than all of these: so many times the noise's, a share of the humps'
// swing, and so many of the logger's steps.
const noise_ratio = 8.0
const swing_share = 0.05
const logger_steps = 2.0

// In seconds. The noise and the swing are measured afresh in each stretch that's this long.
const stretch = 0.5

fn least_bulge(values: [F64], block: Int, logger_step: F64) -> F64 {
  noise =
    median(List.filled_by(values.size - 4, at => bulge(values, at + 2, 1))) / F64(block).sqrt()
  swing = quantile(values, 0.85) - quantile(values, 0.15)
  max(noise_ratio * noise, max(swing_share * swing, logger_steps * logger_step))
}

// Whether the values leap by over `least` and stay there, as at the key. A spike comes back.
fn is_edge(values: [F64], first: Int, end: Int, block: Int, least: F64) -> Bool {
  [a, b, c, d] = levels_at(values, flanks(first, end, block), block)
  slope = (b - a + d - c) / F64(2 * block)
  (c - b - slope * F64(end - first + block)).abs() > least
}

// Once a tall spike is bridged, no more than this share of its bulge is left.
const leftover_share = 0.05

// How many blocks on each side of a bulge are looked at.
const reach = 5

// Takes the values around a bulge, and returns the first and the end of the spike that makes it, if
// bridging one would smooth it out. Uneven rows can spread a spike over one more sample.
fn spike_in(around: [F64], block: Int, least: F64) -> (Int, Int)? {
  peak = reach * block
  nearby = List.filled_by(2 * block + 1, at => peak - block + at)
  height = bulge(around, peak, block)
  for width in [block, block + 1] {
    leftovers = nearby.map(first => {
      var values = copy around
      bridge(edit values[..], first, first + width, block)
      nearby.map(at => bulge(values, at, block)).max() else panic("it has the peak")
    })

    best = leftovers.find_min_by(leftover => leftover) else panic("it has the peak")
    (first, end) = (nearby[best], nearby[best] + width)
    if leftovers[best] <= max(least, leftover_share * height)
        and not is_edge(around, first, end, block, height) {
      return (first, end)
    }
  }

  none
}

// Returns the spikes in order. `logger_step` is the least that two of its readings can differ by.
pub fn find(trace: Trace, logger_step: F64) -> List<Span> {
  if trace.interval > longest_searched_interval { return [] }

  values = trace.values
  block = spike_width(trace)
  margin = reach * block
  size = trace.samples_in(stretch)
  var found = List<Span>(), at = margin, measured_to = 0, least = 0.0
  while at + 3 * block + margin <= values.size {
    if at >= measured_to {
      measured_to = at + size
      least = least_bulge(values.first_items(measured_to).last_items(size), block, logger_step)
    }

    if bulge(values, at, block) <= least {
      at += 1
      continue
    }

    // A spike first shows when it's in the furthest block of a bridge.
    peak = List
        .filled_by(3 * block + 1, ahead => at + ahead)
        .max_by(next => bulge(values, next, block))
      else panic("it has samples")
    start = peak - margin
    if spike_in(values[start..peak + margin], block, least) is some((first, end)) {
      found.push(trace.span_of(start + first, start + end))
    }

    at = peak + 3 * block + 1
  }

  found
}
