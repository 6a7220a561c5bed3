import ./engines { Engine, Row, to_trace }

const four = Engine { heights: [1, 1, 1, 1] }

fn steady(rows: [Row]) -> Trace { steady_part(to_trace(rows)) else panic("it's cranked") }

test "the surge and the idle time are cut off, and little else" {
  surge_decay = each(0.05, 0.12, 0.3)
  part = steady(Engine { ..four, surge_decay, idle: each(0.0, 0.5, 20.0) }.rows())
  expect part.values.all(value => 110 < value < 180)
  expect part.span().length() > 5.4 - 4 * surge_decay
}

test "a recording that begins after the surge loses little" {
  expect steady(Engine { ..four, surge: 0, idle: 0 }.rows()).span().length() > 5.3
}

test "of two attempts, the longer is used" {
  short = Engine { ..four, seconds: 2 }.rows()
  long = four.rows().map(row => Row { ..row, time: row.time + 3 })
  span = steady(short + long).span()
  expect 3.5 < span.start < 4.2 and 9.2 < span.end < 9.5
}

test "a starter that's off, or only blipped, has no steady part" {
  expect steady_part(to_trace(four.rows().map(row => Row { ..row, current: 0 }))) is none
  expect steady_part(to_trace(Engine { ..four, seconds: 0.2, idle: 0.1 }.rows())) is none
}

test "a steep sag under a small ripple isn't taken for the surge" {
  expect steady(Engine { ..four, sag: 0.3, ripple: 3 }.rows()).span().length() > 4.5
}
