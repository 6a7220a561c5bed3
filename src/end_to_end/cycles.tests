// Which cycles are used, and the refusal of a recording that has too few.
import server/scenarios { CommandResult, run_command }
import ../analysis { analyzed, has_heights, weak_slots }
import ../edits { changed }
import ../engines { Engine, Row, sound_four, to_csv, weak_four }
import ../main { with_files }
import ../refusal { Refusal }
import ../samples

test "the cycles that are left out are counted, and the rest are judged" with scenarios {
  with_files([("dry.csv", to_csv(samples.flawed()))], () => {
    expect run_command("dry.csv --order 1-3-4-2") == CommandResult {
      stdout: """
        Steady cranking from 1.6 s to 9.9 s, at 200 rpm.
        Averaged 8 cycles. Left out 1 with an extra hump, 1 with a missed or stray pulse, 1 with a gap in the rows.

                    Strength  Low in
        Cylinder 1       99%  0 of 8  ####################
        Cylinder 3      100%  0 of 8  ####################
        Cylinder 4       48%  8 of 8  ########## weak
        Cylinder 2      100%  0 of 8  ####################

        Cylinder 4 is weak: it was low in 8 of 8 cycles.

        """,
    }
  })
}

test "a cycle with an extra hump is left out" {
  rows = changed(weak_four.rows(), 3.045, 3.075, row => Row { ..row, current: row.current + 60 })
  analysis = analyzed(rows)
  expect analysis.left_out == [:extra_hump]
  expect analysis.used() == analyzed(weak_four.rows()).used() - 1
  expect has_heights(analysis, weak_four.heights, tolerance: 20)
}

test "a missed or a stray pulse costs only the cycles beside it" {
  missed = analyzed(changed(weak_four.rows(), 2.5, 3.1, row => Row { ..row, pulse: 0 }))
  expect missed.left_out == [:wrong_length] and weak_slots(missed) == [2]

  stray = analyzed(changed(weak_four.rows(), 3.1, 3.11, row => Row { ..row, pulse: 5 }))
  expect stray.left_out == [:wrong_length, :wrong_length] and weak_slots(stray) == [2]
}

test "a cycle in which the logger stalled is left out" {
  engine = Engine { ..sound_four, pulse_lead: each(some(0.1), none) }
  analysis = analyzed(engine.rows().filter(row => not (3.08 < row.time < 3.18)))
  expect analysis.left_out == [:gap]
  expect analysis.findings.all(finding => finding.low_cycles == 0)
}

test "the wrong number of cylinders is refused" {
  actual = each(2, 3, 4, 6, 8)
  given = each(2, 3, 4, 5, 6, 8, 12)
  if actual == given { return }
  expect analyzed(Engine { heights: List.filled(actual, 1.0) }.rows(), given) fails Refusal
}

test "a short, slow or rippleless recording is refused" {
  expect analyzed(Engine { ..sound_four, seconds: 2.5 }.rows()) fails :too_few_cycles(_, [])
  expect analyzed(Engine { ..sound_four, rate: each(5, 30) }.rows()) fails Refusal
  expect analyzed(Engine { ..sound_four, ripple: 0, noise: each(0.0, 3.0) }.rows()) fails Refusal
}
