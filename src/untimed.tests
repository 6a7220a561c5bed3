import ./engines { Engine, to_trace }

test "the slot's length is found through noise and flat slots" {
  heights: List<F64> = each([1, 1], [1, 0, 1], [1, 0, 0, 1], [1, 1, 1, 0, 1, 1, 1, 1])
  rpm = each(100.0, 300.0)
  engine = Engine { heights, rpm, noise: each(0.0, 3.0), surge: 0, sag: 0, idle: 0 }
  found = slot_length(to_trace(engine.rows()), heights.size) else panic("there are humps")
  expect (found * rpm * F64(heights.size) / 120).is_near(1, 0.05)
}

test "noise has no slot length" {
  engine = Engine { heights: [0, 0], noise: 3, surge: 0, sag: 0, idle: 0, seed: each(0..20) }
  expect slot_length(to_trace(engine.rows()), 2) is none
}

fn cycle_starts(peaks: List<F64>) -> List<F64> {
  ripple = Ripple { trace: Trace { start: 0, interval: 1, values: [0] }, peaks, least_hump: 0 }
  frame(ripple, 1, 3).map(span => span.start)
}

test "the count is kept through a flat slot and past an extra hump" {
  expect cycle_starts([2, 3, 5, 5.5, 6, 8, 9]) == [1.5, 4.5, 7.5]
}

test "once the count is lost, only the longer stretch is used" {
  expect cycle_starts([2, 3, 4, 10.5, 11.5, 12.5, 13.5, 14.5, 15.5]) == [10, 13]
  expect cycle_starts([]) == []
}
