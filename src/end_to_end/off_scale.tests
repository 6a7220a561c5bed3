// A scope may write marks for the surge, but not for the humps.
import server/scenarios { CommandResult, run_command }
import ../analysis { analyzed, weak_slots }
import ../drawn { CutPercent, Rig, Session }
import ../edits { changed, lagged, level_exceeded_by, mark, marked, sensed }
import ../engines { Engine, Row, dry_example, sound_four, to_csv, weak_four }
import ../main { cut_off, error_exit, in_columns, with_files }
import ../physics { crank, seals_with, with_idle }
import ../samples

test "a surge that's off the scale doesn't cost the report" with scenarios {
  scope = to_csv(samples.surge_four(), mark: "∞")
    .replace("time,current,pulse", "Time,Channel A,Channel B\n(s),(A),(V)\n")
  with_files([("scope.csv", scope)], () => {
    expect run_command("scope.csv --order 1-3-4-2") == CommandResult {
      stdout: """
        Steady cranking from 1.7 s to 7.0 s, at 189 rpm.
        Averaged 7 cycles.

                    Strength  Low in
        Cylinder 1      100%  0 of 7  ####################
        Cylinder 3      100%  0 of 7  ####################
        Cylinder 4       49%  7 of 7  ########## weak
        Cylinder 2      100%  0 of 7  ####################

        Cylinder 4 is weak: it was low in 7 of 7 cycles.

        """,
    }
  })
}

test "a reversed clamp's marks are read from the column that's chosen" with scenarios {
  rows = in_columns(samples.surge_six(), current: 3, pulse: 4, filler: "11.2")
  with_files([("reversed.csv", rows.replace("inf", "-9.9E+37"))], () => {
    expect run_command("reversed.csv --order 1-5-3-6-2-4 --current 3 --pulse 4") == CommandResult {
      stdout: """
        Steady cranking from 1.7 s to 7.0 s, at 160 rpm.
        Averaged 6 cycles.

                    Strength  Low in
        Cylinder 1      100%  0 of 6  ####################
        Cylinder 5      100%  0 of 6  ####################
        Cylinder 3       39%  6 of 6  ######## weak
        Cylinder 6      101%  0 of 6  ####################
        Cylinder 2      100%  0 of 6  ####################
        Cylinder 4       99%  0 of 6  ####################

        Cylinder 3 is weak: it was low in 6 of 6 cycles.

        """,
    }
  })
}

test "both recordings may have marks" with scenarios {
  files = [
    ("dry.csv", to_csv(samples.surge_dry(), mark: "Infinity")),
    ("oiled.csv", to_csv(samples.surge_oiled(), mark: "+INF")),
  ]
  with_files(files, () => {
    expect run_command("dry.csv --order 1-3-4-2 --oil oiled.csv --wasted-spark") == CommandResult {
      stdout: """
        DRY
        Steady cranking from 1.7 s to 7.0 s, at 189 rpm.
        Averaged 7 cycles.
        With a wasted spark, either every first number is right, or every second one is.

                         Strength  Low in
        Cylinder 1 or 4       99%  0 of 7  ####################
        Cylinder 3 or 2       48%  7 of 7  ########## weak
        Cylinder 4 or 1      100%  0 of 7  ####################
        Cylinder 2 or 3       99%  0 of 7  ####################

        Cylinder 3 or 2 is weak: it was low in 7 of 7 cycles.

        WITH OIL
        Steady cranking from 1.7 s to 7.0 s, at 190 rpm.
        Averaged 7 cycles.
        With a wasted spark, either every first number is right, or every second one is.

                         Strength  Low in
        Cylinder 1 or 4       99%  0 of 7  ####################
        Cylinder 3 or 2       89%  0 of 7  ##################
        Cylinder 4 or 1      100%  0 of 7  ####################
        Cylinder 2 or 3       99%  0 of 7  ####################

        Nothing is low in most cycles, so no cylinder is called weak.

        COMPARED
                          Dry  With oil  Change
        Cylinder 1 or 4   99%       99%       0
        Cylinder 3 or 2   48%       89%     +41
        Cylinder 4 or 1  100%      100%       0
        Cylinder 2 or 3   99%       99%       0

        Cylinder 3 or 2 recovers with oil, which points to worn rings or a worn bore.

        """,
    }
  })
}

test "marks don't excuse a bad current, a pulse that's off the scale, or having no current"
    with scenarios {
  (rows, problem) = each(
    (
      "0.000,∞,0\n0.005,∞,0\n0.010,240.5,0\n0.015,NaN,0\n0.020,221.0,0\n",
      "line 5: the current isn't a number in range",
    ),
    (
      "0.000,0.1,0\n0.005,∞,0\n0.010,240.5,∞\n0.015,230.2,0\n",
      "line 4: the pulse isn't a number in range",
    ),
    (
      "0.000,∞,0\n0.005,∞,0\n",
      "every current is off the scale. Use a higher range on the clamp or the logger.",
    ),
  )

  with_files([("bad", "time,current,pulse\n{rows}")], () => {
    expect run_command("bad --order 1-3-4-2") == error_exit(2, "bad: {problem}")
  })
}

test "humps that go off the scale are refused, in either recording" with scenarios {
  files = [
    ("dry", to_csv(dry_example())),
    ("cut", to_csv(marked(dry_example(), each(100.0, 130.0, 140.0)), mark: "∞")),
  ]
  with_files(files, () => {
    expect run_command("cut --order 1342") == error_exit(1, "cut: {cut_off}")
    expect run_command("dry --order 1342 --oil cut") == error_exit(1, "cut: {cut_off}")
  })
}

// With a slow sensor, the last reading before the marks may be anywhere on the way up.
test "whatever reading is carried over a surge's marks, they change no verdict" {
  set_time_limit(120s)
  (rest, gain) = each((0.0, 1.0), (2.5, -0.004))
  engine = Engine { ..weak_four, surge_decay: 0.3, noise: 1, idle: each(0.05, 1.2), rate: 200 }
  var rows = marked(engine.rows(), 190)
  key = rows.find_where(row => row.current > 190) else panic("it has a surge")
  rows[key].current = 10 * F64(each(0..=19))

  analysis = analyzed(sensed(rows, rest, gain))
  expect weak_slots(analysis) == [2] and not analysis.is_sensor_guessed

  // The surge is wholly off the scale for this long.
  expect analysis.steady.start > engine.idle + 0.55
}

test "a surge that's off the scale doesn't hide the weak cylinder" (session: Session) {
  set_time_limit(120s)
  (rest, gain) = each((0.0, 1.0), (2.5, -0.004))
  rows = lagged(session.rows(least_wait: 1), each(0.0001, 0.005))
  cut = marked(rows, level_exceeded_by(rows, 0) + each(10.0, 100.0))
  analysis = analyzed(sensed(cut, rest, gain), session.cylinders)
  expect session.is_found_in(analysis) and not analysis.is_sensor_guessed
}

test "in a simulated engine, a surge that's off the scale doesn't hide the leak" (rig: Rig) {
  set_time_limit(120s)
  (rest, gain) = each((0.0, 1.0), (2.5, -0.004))
  rows = lagged(rig.rows(rig.seals(0.5), least_wait: 0.01), each(0.0001, 0.002))
  cut = marked(rows, level_exceeded_by(rows, 0) + 10)
  expect rig.is_found_in(analyzed(sensed(cut, rest, gain), rig.cylinders))
}

test "a recording may begin among the surge's marks" {
  rows = marked(Engine { ..weak_four, noise: 1, idle: 0 }.rows(), each(180.0, 300.0))
  expect weak_slots(analyzed(rows[each(0, 20, 40)..])) == [2]
}

test "one stretch of marks costs nothing until it's a tenth of the steady rows" {
  rows = Engine { ..weak_four, noise: 1 }.rows()
  expect weak_slots(analyzed(changed(rows, 3, 3.45, row => Row { ..row, current: mark }))) == [2]
  expect analyzed(changed(rows, 3, 3.6, row => Row { ..row, current: mark })) fails :clipped
}

test "a scale that only covers the humps doesn't have them read upside down" {
  engine = Engine { ..weak_four, noise: 1, idle: 1.2, surge_decay: each(0.05, 0.12, 0.3) }
  rows = marked(engine.rows(), each(180.0, 250.0), lowest: 100)
  analysis = analyzed(rows)
  expect weak_slots(analysis) == [2] and analysis.is_sensor_guessed

  // It ends before the first row after the key is let go.
  expect analysis.steady.end < engine.idle + engine.seconds + 0.5 / F64(engine.rate)
}

test "a long surge's marks aren't taken for the wait, just after the first row" {
  engine = Engine { ..weak_four, surge: 800, surge_decay: 0.3, noise: 1, seconds: 8 }
  begins = each(0.495, 0.51)
  rows = marked(engine.rows(), each(185.0, 230.0)).filter(row => row.time > begins)
  expect weak_slots(analyzed(rows)) == [2]
}

test "marks that last to the end of the file condemn nothing" {
  set_time_limit(120s)
  rows = with_idle(crank([1, 0.55, 1, 1], flywheel: 0.25), before: 2, after: 1)
  first = 2.5 + 0.1 * F64(each(0..50))
  analysis = analyzed(changed(rows, first, 99, row => Row { ..row, current: mark })) catch _ {
    expect first < 5.5
    return
  }

  expect weak_slots(analysis) == [1] and analysis.steady.end <= first
}

test "humps that go off the scale are refused, whatever the limit and the sensor" (
  session: Session,
) {
  set_time_limit(120s)
  (rest, gain) = each((0.0, 1.0), (2.5, -0.004))
  rows = session.rows(least_wait: 1, rate: each(200, 1000))
  cut = marked(rows, level_exceeded_by(rows, each(0.2, 0.6, 0.9)))
  expect analyzed(sensed(cut, rest, gain), session.cylinders) fails :clipped
}

test "a scale that ends below the troughs is refused as clipping" {
  rows = marked(Engine { ..weak_four, idle: 1 }.rows(), 100)
  expect analyzed(sensed(rows, rest: each(0.0, 2.5), gain: each(1.0, -0.004))) fails :clipped
}

test "marks that are too few to be refused change no verdict" (rig: Rig, cut: CutPercent) {
  set_time_limit(120s)
  rows = rig.rows(rig.seals(each(0.6, 0.0)), least_wait: 0.01)
  limit = level_exceeded_by(rows, F64(cut) / 100)
  analysis = analyzed(marked(rows, limit), rig.cylinders) catch :clipped { return }
  expect rig.is_found_in(analysis)
}

test "one hump that goes off the scale is refused, though it's under a tenth of the rows" {
  cylinders = each(2, 5, 6, 8, 12)
  rows = with_idle(crank(seals_with(cylinders, [1], 0.3), flywheel: 0.25), before: 1, after: 0.5)
  expect analyzed(marked(rows, level_exceeded_by(rows, 0.08)), cylinders) fails :clipped
}

test "troughs that go off the bottom of the scale are refused too" {
  upside_down = sensed(weak_four.rows().filter(row => 0.5 < row.time < 6.5), rest: 0, gain: -1)
  expect analyzed(marked(upside_down, -135)) fails :clipped
}

test "a sensor's rest isn't judged as cranking if that's nearly all off the scale" {
  var rows =
    marked(Engine { ..sound_four, noise: 2, idle: 1.2 }.rows().filter(row => row.time < 7), 100)
  rows[rows.size - 50].current = 100
  expect analyzed(sensed(rows, rest: 2.5, gain: -0.004)) fails :clipped
}
