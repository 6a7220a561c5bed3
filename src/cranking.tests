import ./edits { joined }
import ./engines { Engine, Row, sound_four, to_trace }
import ./physics { crank }

fn steady(rows: [Row]) -> Trace { steady_part(to_trace(rows)) else panic("it's cranked") }

test "the surge and the idle time are cut off, and little else" {
  surge_decay = each(0.05, 0.12, 0.3)
  part = steady(Engine { ..sound_four, surge_decay, idle: each(0.0, 0.5, 20.0) }.rows())
  expect part.values.all(value => 110 < value < 180)
  expect part.span().length() > 5.4 - 4 * surge_decay
}

test "a recording that begins after the surge loses little" {
  expect steady(Engine { ..sound_four, surge: 0, idle: 0 }.rows()).span().length() > 5.3
}

test "of two attempts, the longer is used" {
  short = Engine { ..sound_four, seconds: 2 }.rows()
  long = sound_four.rows().map(row => Row { ..row, time: row.time + 3 })
  span = steady(short + long).span()
  expect 3.5 < span.start < 4.2 and 9.2 < span.end < 9.5
}

// In milliseconds.
type Pause = Int where 100 <= it <= 1000
type Attempt = Int where 1000 <= it <= 5000

test "after any pause, the steady part is all within the longer attempt" (
  pause: Pause,
  shorter: Attempt,
  is_short_first: Bool,
) {
  long = Engine { ..sound_four, noise: 1, surge: each(0.0, 400.0), idle: F64(pause) / 2000 }
  short = Engine { ..long, seconds: F64(shorter) / 1000 }
  rows = if is_short_first {
    joined(short.rows(), long.rows())
  } else {
    joined(long.rows(), short.rows())
  }

  key = long.idle + if is_short_first { short.seconds + 2 * short.idle } else { 0.0 }
  span = steady(rows).span()

  // A moment's rest at the very end of a recording may be kept, as it is in the README's example.
  end = key + 6 + if is_short_first and long.idle < 0.2 { long.idle } else { 0.0 }
  expect key <= span.start < key + 1 and key + 5.5 < span.end <= end
}

test "an engine that runs ahead of its starter after each hump isn't taken for a pause" {
  seals = List.filled(each(2, 3, 4, 8), 1.0)
  expect steady(crank(seals, flywheel: each(0.06, 0.1))).span().length() > 5
}

test "a starter that's off, or only blipped, has no steady part" {
  expect steady_part(to_trace(sound_four.rows().map(row => Row { ..row, current: 0 }))) is none
  expect steady_part(to_trace(Engine { ..sound_four, seconds: 0.2, idle: 0.1 }.rows())) is none
}

test "a steep sag under a small ripple isn't taken for the surge" {
  expect steady(Engine { ..sound_four, sag: 0.3, ripple: 3 }.rows()).span().length() > 4.5
}
