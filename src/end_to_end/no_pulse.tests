// Without a timing pulse, the humps are counted, and get letters.
import server/scenarios { CommandResult, run_command }
import ../analysis { analyzed, has_heights, weak_slots }
import ../drawn { as_low }
import ../edits { changed, joined, lagged, limited }
import ../engines { Engine, Row, Row, to_csv, weak_four }
import ../main { uneven_four, untimed_four, with_files }
import ../physics { crank, seals_with }
import ../samples

fn in_two_columns(rows: [Row]) -> Text { rows.map(row => "{row.time},{row.current}\n").join("") }

test "without a pulse that can be trusted, no cylinder is named" with scenarios {
  between = Engine { ..uneven_four, pulse_lead: 0.65 }
  files = [
    ("silent", to_csv(untimed_four.rows())),
    ("between", to_csv(between.rows())),
    ("absent", in_two_columns(untimed_four.rows())),
  ]
  with_files(files, () => {
    for name in ["silent", "between", "absent"] {
      printed = run_command("{name} --order 1342").stdout
      expect printed.contains("so no cylinder is named") and printed.count(" is weak") == 1
      expect not printed.contains("Cylinder")
    }
  })
}

test "without the pulse, a clean result comes with its warnings" with scenarios {
  halved = Engine { ..untimed_four, heights: [1, 0, 1, 0], seconds: 9 }
  with_files([("halved", to_csv(halved.rows())), ("four", to_csv(untimed_four.rows()))], () => {
    expect run_command("halved --order 1342").stdout.contains("at half the speed")
    expect run_command("four --order 12453").stdout.contains("in changing places")
  })
}

test "without the pulse, an order of the wrong length gets the warning about changing places"
    with scenarios {
  with_files([("four.csv", in_two_columns(samples.untimed()))], () => {
    expect run_command("four.csv --order 1-2-4-5-3") == CommandResult {
      stdout: """
        Steady cranking from 1.6 s to 7.8 s, at 152 rpm.
        Averaged 7 cycles.
        There's no steady timing pulse, so no cylinder is named.

                Strength  Low in
        Hump A       92%  2 of 7  ##################
        Hump B      100%  1 of 7  ####################
        Hump C       92%  2 of 7  ##################
        Hump D       92%  2 of 7  ##################
        Hump E       91%  2 of 7  ##################

        Nothing is low in most cycles, so no cylinder is called weak.
        Check that the speed above is right. Without the pulse, an engine with every second
        cylinder dead looks like a sound one that turns at half the speed.
        But there were many low humps, in changing places. Check the firing order's length,
        and record again.

        """,
    }
  })
}

test "without the pulse, cranking has to be 60 rpm or faster" {
  slow = Engine { ..weak_four, rpm: 62, sag: 0, seconds: 14, pulse_lead: none }
  expect weak_slots(analyzed(slow.rows())).size == 1
  expect analyzed(Engine { ..slow, rpm: 58 }.rows()) fails :no_regular_humps
}

test "without the pulse, the same strengths are found from some starting place" {
  heights: List<F64> = each([1, 0.5], [0, 1, 0.9], [1, 0.7, 0.85, 0], [1, 1, 1, 0.3, 1, 1, 0.9, 1])
  engine = Engine { heights, noise: 1, sag: each(0.0, 0.25), pulse_lead: none }
  analysis = analyzed(engine.rows(), heights.size)
  expect analysis.timing == :no_pulse and analysis.left_out == []

  rotations = List.filled_by(heights.size, first => heights[first..] + heights[..first])
  expect rotations.any(rotated => has_heights(analysis, rotated, tolerance: 30))
}

test "without the pulse, an extra hump doesn't shift the cycles after it" {
  // The first spike is on the edge between two cycles, so it also raises the baseline of one hump
  // in the cycle that's kept.
  (time, disturbed) = each((3.06, 1), (3.215, 0), (3.37, 0))
  rows = Engine { ..weak_four, pulse_lead: none }.rows()
  analysis = analyzed(changed(rows, time - 0.015, time + 0.015, row => Row {
    ..row,
    current: row.current + 60,
  }))

  expect analysis.left_out == [:extra_hump]
  expect analysis.findings.map(finding => finding.low_cycles).sorted()
    == [0, 0, disturbed, analysis.used()]
}

test "without the pulse, a quick second try doesn't share the weak hump between two slots" {
  first = Engine { ..weak_four, sag: 0, seconds: 4.2, idle: 0.1, pulse_lead: none }
  analysis = analyzed(joined(first.rows(), first.rows()))
  expect weak_slots(analysis).size == 1
  expect analysis.findings.map(finding => finding.low_cycles).sorted() == [0, 0, 0, analysis.used()]
}

test "in a simulated engine with no pulse, as many humps are weak as cylinders are dead" {
  cylinders = each(3, 4, 6, 8)
  dead: List<Int> = each([], [1], [1, 2])
  if dead.size == cylinders - 1 { return }  // One hump a cycle can't be told from a slow engine.
  rows = crank(seals_with(cylinders, dead, 0), flywheel: each(0.15, 0.4), has_pulse: false)
  expect weak_slots(analyzed(rows, cylinders)).size == dead.size
}

test "without the pulse, humps that are 7 or 8 rows apart are regular" {
  engine = Engine {
    heights: seals_with(10, [0], as_low(0.5, 10)),
    rpm: 320,
    sag: 0,
    noise: 1,
    seconds: 8,
    idle: 1,
    rate: 200,
    pulse_lead: none,
  }

  rows = lagged(limited(engine.rows().filter(row => row.time < 9), 9999), 0.001)
  expect weak_slots(analyzed(rows, 10)).size == 1
}
