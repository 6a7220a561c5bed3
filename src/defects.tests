import ./engines { Row, to_recording }

test "a stall counts as a gap from a quarter of a slot" {
  (missing, is_gap) = each((23, false), (25, true))
  rows = List
    .filled_by(500, ms => ms)
    .filter(ms => not (200 < ms <= 200 + missing))
    .map(ms => Row { time: F64(ms) / 1000, current: 0, pulse: 0 })
  expect has_gap(to_recording(rows).rows, Span { start: 0, end: 0.4 }, 4) == is_gap
}
