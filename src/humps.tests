import ./engines { Engine, to_trace }

// At 200 rpm, a four's slot takes 0.15 s. Its first whole hump is the third, at 0.18 s.
fn trace_of(heights: [F64], noise: F64) -> Trace {
  engine = Engine { heights, noise, surge: 0, sag: 0, idle: 0, seconds: 1.35 }
  denoised(to_trace(engine.rows()), 0.15)
}

test "each hump is found once, through noise" {
  times = find(trace_of([1, 0.4, 1, 1], noise: each(0.0, 5.0)), 0.15).filter(time => time > 0.1)
  expect times.size == 8
  for at, time in times { expect time.is_near(0.18 + 0.15 * F64(at), 0.02) }
}

test "a flat slot has no hump" {
  times = find(trace_of([1, 1, 1, 0], noise: 2), 0.15)
  expect times.count(time => time > 0.1) == 6
  expect not times.any(time => 0.25 < time < 0.41)
}

test "a peak needs a rise before it and a fall after it" {
  expect peaks([9, 0, 5, 4, 6, 0, 9], 2) == [4]
  expect peaks([3, 3, 3], 0) == []
}

test "a sloping baseline doesn't change a hump's height" {
  slope = each(0.0, -3.0, 3.0)
  values = List.filled_by(3, at => 100 + slope * F64(at) + if at == 1 { 40.0 } else { 0.0 })
  expect height(Trace { start: 5, interval: 1, values }, 6, 2) == 40
}

test "a dip has a negative height" {
  expect height(Trace { start: 0, interval: 1, values: [9, 1, 9] }, 1, 2) == -8
}
