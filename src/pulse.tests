import random
import ./engines { Row, to_recording }

// Looks for pulses in 6 s of a channel whose level is given for each millisecond.
fn found_in(level: fn(Int) -> F64) -> Pulses? {
  rows = List.filled_by(6000, ms => Row { time: F64(ms) / 1000, current: 0, pulse: level(ms) })
  find(to_recording(rows), Span { start: 0, end: 6 })
}

fn spark(ms: Int) -> F64 {
  if ms % 1000 == 500 { 1 } else { 0 }
}

const each_second = Pulses { times: [0.5, 1.5, 2.5, 3.5, 4.5, 5.5], cycle_length: 1 }

test "a pulse can go up or down from any level" {
  (resting, size) = each((0.0, 5.0), (12.0, -12.0), (-0.3, 0.01))
  expect found_in(ms => resting + size * spark(ms)) == each_second
}

test "a spark that rings is one pulse" {
  expect found_in(ms => spark(ms) - spark(ms - 2) + 0.8 * spark(ms - 9)) == each_second
}

test "the other leads' crosstalk and one great spike don't count" {
  expect found_in(ms => spark(ms) + 0.3 * spark(ms + 250)) == each_second
  expect found_in(ms => spark(ms) * if ms == 2500 { 20.0 } else { 1.0 }) == each_second
}

test "a pulse that's under way at the start is skipped" {
  expect found_in(ms => if (ms + 20) % 1000 < 100 { 1 } else { 0 }).map(found => found.times[0])
    == 0.98
}

test "a lead that has fallen off gives no pulse" {
  var rng = random.new(1)
  expect found_in(_ => 0) is none
  expect found_in(_ => rng.normal()) is none
  expect found_in(ms => (F64(ms) * 0.314).sin()) is none
  expect found_in(ms => if ms == 900 { 1 } else { 0 }) is none
}

test "an uneven pulse or a square wave isn't trusted" {
  expect found_in(ms => if [100, 300, 1500, 2000, 5000].has(ms) { 1 } else { 0 }) is none
  expect found_in(ms => if ms % 1000 < 480 { 1 } else { 0 }) is none
}

test "a cycle may be a quarter longer or shorter than usual" {
  expect each_second.is_one_cycle(each(0.75, 1.25))
  expect not each_second.is_one_cycle(each(0.74, 1.26))
}

test "an on/off column has exactly two values" {
  expect is_on_off([0, 0, 5, 0]) and is_on_off([12, -3.3]) and is_on_off([0, -0.0, 5])
  expect not is_on_off([]) and not is_on_off([5, 5]) and not is_on_off([0, 5, 0, 5.001])
}
