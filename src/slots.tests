import math { pi }

// A trace with a hump of each height, each in a slot that lasts a second.
fn ripple_of(heights: [F64], slot_length: F64 = 1) -> Ripple {
  values = List.filled_by(heights.size * 100, at => {
    100 + heights[at / 100] * (pi * F64(at) / 100).sin().powi(2)
  })

  Ripple.of(Trace { start: 0, interval: 0.01, values }, slot_length)
}

const middle_four = Span { start: 1, end: 5 }

test "each slot's strength is read in order" {
  strengths = ripple_of([40, 40, 20, 0, 36, 40]).read_cycle(middle_four, 4).strengths
  for at, expected in [1000, 500, 0, 900] { expect (strengths[at] - expected).abs() <= 25 }
}

test "two dead cylinders that alternate are flat slots" {
  expect ripple_of([0, 40, 0, 40, 0, 40]).read_cycle(middle_four, 4).strengths == [1000, 0, 1000, 0]
}

test "the troughs between wide humps aren't flat slots" {
  ripple = ripple_of([40, 40, 40, 40, 40, 40], slot_length: 0.5)
  expect ripple.read_cycle(Span { start: 1.25, end: 3.25 }, 4) fails :few_humps
}

test "a cycle with more humps than cylinders isn't used" {
  expect ripple_of(List.filled(7, 40.0)).read_cycle(middle_four, 2) fails :extra_hump
}

test "humps that fall between the slots aren't used" {
  expect ripple_of([40, 40, 40, 40, 40, 40]).read_cycle(middle_four, 5) fails :out_of_step
}

test "a cycle with no ripple isn't used" {
  expect ripple_of([0, 0, 0, 0, 0, 0]).read_cycle(middle_four, 4) fails :no_humps
}

test "a cycle at the very edge of the trace isn't covered" {
  expect not ripple_of([40, 40, 40, 40, 40]).covers(middle_four, 4)
}
