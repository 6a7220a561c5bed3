// Most tests of `analyze` are in end_to_end/, by subject, and use the helpers here.
import ./drawn { Cylinders }
import ./edits { mark }
import ./engines { Engine, Row, to_csv, to_recording, weak_four }
import ./reader

pub fn analyzed(rows: [Row], cylinders: Size = 4) -> Analysis {
  analyze(to_recording(rows), cylinders)
}

pub fn weak_slots(analysis: Analysis) -> List<Int> {
  List
    .filled_by(analysis.findings.size, slot => slot)
    .filter(slot => analysis.findings[slot].is_weak)
}

// The tolerance is in thousandths.
pub fn has_heights(analysis: Analysis, heights: [F64], tolerance: F64) -> Bool {
  List
    .filled_by(heights.size, slot => F64(analysis.findings[slot].strength) - 1000 * heights[slot])
    .all(error => error.abs() <= tolerance)
}

pub fn is_refused_as_clipped(rows: [Row], cylinders: Size) -> Bool {
  _ = analyzed(rows, cylinders) catch refusal { return refusal is :clipped }
  false
}

test "a slot needs six rows" {
  steady = Trace { start: 0, interval: 1, values: List.filled(50, 1.0) }
  expect ripple_of(steady, slot_length: 6) succeeds
  expect ripple_of(steady, slot_length: 5.9) fails :rows_too_far_apart(_)
}

// Holds the current at a level or off the scale, and the pulse at a level, for a number of rows.
data Damage { at: u16, rows: u8, current: i16, pulse: i8, is_marked: Bool }

test "a damaged recording is judged or refused, and never panics" (
  damages: List<Damage>,
  cylinders: Cylinders,
  cut: u16,
) {
  var rows = Engine { ..weak_four, rate: 100 }.rows()
  for damage in damages {
    first = Int(damage.at) % rows.size
    for edit row in rows[first..min(first + Int(damage.rows), rows.size)] {
      row = Row { ..row, current: F64(damage.current), pulse: F64(damage.pulse) }
      if damage.is_marked { row.current = mark }
    }
  }

  rows.truncate(rows.size - Int(cut) % rows.size)
  parsed = reader.parse(to_csv(rows)) catch :only_marks { return }
  _ = analyze(parsed, cylinders) catch _ { return }
}
