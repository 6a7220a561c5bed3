import math { pi }

// Two seconds of humps that are 40 high and last 80 ms.
fn humps(interval: F64) -> Trace {
  size = (2 / interval).round().to_int() else panic("it's small")
  Trace {
    start: 0,
    interval,
    values: List.filled_by(size, at => 130 + 40 * (pi * F64(at) * interval / 0.08).sin().powi(2)),
  }
}

fn raised(take trace: Trace, first: Int, end: Int, amps: F64) -> Trace {
  for edit value in trace.values[first..end] { value += amps }
  trace
}

test "a spike is bridged on any part of a hump, and the tip stays" {
  (interval, width) = each((0.005, 1), (0.002, 2), (0.001, 4))
  clean = humps(interval)
  first = clean.index_of(1) + each(0..16) * width
  spiky = raised(clean, first, first + width, each(8.0, -8.0, 5000.0))
  found = find_bulges(spiky, logger_step: 0)
  expect found == [clean.span_of(first, first + width)]
  for at, value in bridged(spiky, found).values { expect value.is_near(clean.values[at], 0.3) }
}

test "humps, the key's edges and a logger's flicker aren't spikes" {
  clean = humps(each(0.005, 0.002, 0.001))
  first = clean.index_of(1)
  expect find_bulges(clean, logger_step: 0) == []
  expect find_bulges(raised(clean, first, clean.values.size, each(-130.0, 30.0, 500.0)), 0) == []
  expect find_bulges(raised(clean, first, first + 1, 8), logger_step: 8) == []
}

test "a span that's too near an end is left as it is" {
  spiky = raised(humps(0.005), 1, 2, 99)
  expect bridged(spiky, [spiky.span_of(1, 2), spiky.span_of(398, 399)]) == spiky
}

test "a spike is taken out, and the tip of a hump isn't" {
  spiky = Trace { start: 0, interval: 1, values: [0, 1, 2, 3, 2, 1, 0, 1, 2, 50, 2, 1, 0, 1] }
  expect without_leftovers(spiky).values == [0, 1, 2, 3, 2, 1, 0, 1, 2, 2, 2, 1, 0, 1]
}
