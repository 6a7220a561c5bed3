import random
import ./analysis { Analysis }
import ./drawn { Pairs }
import ./edits { changed }
import ./engines { Engine, Lapse, Row, to_recording }
import ./pairs { in_table_order }

fn analyzed(rows: [Row], cylinders: Size = 4) -> Analysis {
  analysis.analyze(to_recording(rows), cylinders, :wasted)
}

fn Analysis.low_counts(self) -> List<Int> {
  in_table_order(self).map(finding => finding.low_cycles)
}

// Its pulses are 0.3 s apart. Of those from 3.065 s on, the first begins a cycle.
const wasted_four = Engine {
  heights: [1, 0.5, 1, 1],
  wastes_spark: true,
  sag: 0,
  seconds: 8,
  noise: 1,
}

test "a stray pulse, or a missed one in mid-cycle, costs nothing" {
  rows = wasted_four.rows()
  expect analyzed(changed(rows, 3.3, 3.5, row => Row { ..row, pulse: 0 })) == analyzed(rows)

  stray = each(3.15, 3.25, 3.45, 3.6)
  expect analyzed(changed(rows, stray, stray + 0.01, row => Row { ..row, pulse: 5 }))
    == analyzed(rows)
}

test "a missed pulse at a cycle's start costs the two cycles beside it" {
  rows = wasted_four.rows()
  missed = analyzed(changed(rows, 3, 3.2, row => Row { ..row, pulse: 0 }))
  expect missed.left_out == [:wrong_length] and missed.used() == analyzed(rows).used() - 2
  expect missed.low_counts() == [0, missed.used(), 0, 0]
}

// For `lasts` seconds from `start`, no pulse is seen, and the engine takes `delay` longer.
fn with_labor(rows: [Row], start: F64, lasts: F64, delay: F64) -> List<Row> {
  changed(rows, start, start + lasts, row => Row { ..row, pulse: 0 })
    .map(row => Row { ..row, time: row.time + delay * ((row.time - start) / lasts).clamp(0, 1) })
}

test "an engine that loses half a cycle while its pulses are missed isn't averaged across that" {
  start = each(2.5, 2.8, 4.0, 4.3, 6.1, 6.4)
  slowed = analyzed(with_labor(wasted_four.rows(), start, lasts: each(0.5, 0.8, 1.1), delay: 0.3))
  expect slowed.low_counts() == [0, slowed.used(), 0, 0]
}

test "a leak that moves to its partner while no pulse is missed is counted in both" {
  lapses =
    List.filled_by(14, cycle => Lapse { cycle, slot: if cycle < 7 { 1 } else { 3 }, height: 0.5 })
  moved = analyzed(Engine { ..wasted_four, heights: [1, 1, 1, 1], lapses }.rows())

  // The cycles begin at the third slot, so the one in which it moves has neither leak.
  expect moved.used() == 11 and moved.low_counts() == [0, 5, 0, 5]
}

fn with_faults(take rows: List<Row>, missed: Int, strays: Int, seed: Int) -> List<Row> {
  var rng = random.new(seed)
  for fault in 0..missed + strays {
    time = 0.5 + 8 * rng.float()
    (lasts, level) = if fault < missed { (0.3, 0.0) } else { (0.01, 5.0) }
    rows = changed(rows, time, time + lasts, row => Row { ..row, pulse: level })
  }

  rows
}

test "strays that stand in for missed pulses don't walk the count over to the other half" {
  twin = Engine { ..wasted_four, heights: [0.35, 1], sag: 0.2 }
  rows = with_faults(twin.rows(), missed: 10, strays: 9, seed: 3)
  expect analyzed(rows, 2).low_counts() == [3, 0]
}

test "three strays near the end of a sagging recording don't get it refused" {
  rows = Engine { ..wasted_four, heights: [0.35, 1, 1, 1], sag: 0.2 }.rows()
  found = analyzed(with_faults(rows, missed: 0, strays: 3, seed: 65535))
  expect found.low_counts() == analyzed(rows).low_counts()
}

test "if strays stand in for one spark's pulses, the count goes by its partner's" {
  eight = Engine { ..wasted_four, heights: [0.35, 1, 1, 1, 1, 1, 1, 1] }
  found = analyzed(with_faults(eight.rows(), missed: 10, strays: 9, seed: 48), 8)
  expect found.low_counts() == [found.used(), 0, 0, 0, 0, 0, 0, 0]
}

type Faults = Int where 0 <= it <= 10

test "no missed or stray pulses hide a weak cylinder or blame its partner" (
  pair_count: Pairs,
  weak: u8,
  missed: Faults,
  strays: Faults,
  seed: u16,
) {
  set_time_limit(120s)
  cylinders = 2 * pair_count
  slot = Int(weak) % cylinders
  heights = List.filled_by(cylinders, at => if at == slot { 0.35 } else { 1.0 })
  rows =
    with_faults(Engine { ..wasted_four, heights, sag: each(0.0, 0.2) }.rows(), missed, strays, seed)

  // With many faults, the pulse may be given up on.
  found = analyzed(rows, cylinders) catch _ {
    expect missed + strays > 3
    return
  }

  findings = in_table_order(found)
  expect findings.count(finding => finding.is_weak) == 1
  if not found.is_paired() {
    expect missed + strays > 3
    return
  }

  expect findings[slot % pair_count].is_weak
  expect findings[slot % pair_count + pair_count].low_cycles == 0
}
