// A sensor may rest at any level, be on backwards or be slow.
import server/scenarios { CommandResult, run_command }
import ../analysis { Analysis, analyzed, has_heights, is_refused_as_clipped, weak_slots }
import ../drawn { Amps, Percent, Rig, Session }
import ../edits { changed, lagged, level_exceeded_by, limited, sensed }
import ../engines { Row, dry_example, oiled_example, to_csv, to_trace }
import ../firing_order { FiringOrder }
import ../main { example_report, limit_line, twelve_order, with_files }
import ../physics { crank, uneven_twelve, with_idle }
import ../report
import ../sensor { Sensor }

test "a reversed sensor that doesn't rest at zero gives the same report" with scenarios {
  with_files([("volts", to_csv(sensed(dry_example(), rest: 2.5, gain: -0.004)))], () => {
    expect run_command("volts --order 1342") == CommandResult { stdout: example_report }
  })
}

test "the dry and the oil test may come from different sensors" with scenarios {
  files = [
    ("amps", to_csv(dry_example())),
    ("counts", to_csv(sensed(dry_example(), rest: 512, gain: -1))),
    ("oiled", to_csv(oiled_example())),
  ]
  with_files(files, () => {
    compared = run_command("counts --order 1342 --oil oiled")
    expect compared == run_command("amps --order 1342 --oil oiled")
    expect compared.stdout.ends_with(
      "\n\nCylinder 4 recovers with oil, which points to worn rings or a worn bore.\n"
    )
  })
}

const guess_line =
  "The sensor wasn't seen at rest, so it's taken to rest at zero. Record before turning the key.\n"

const late_report =
  "Steady cranking from 0.1 s to 4.8 s, at 227 rpm.\nAveraged 7 cycles.\n" + guess_line + """

                Strength  Low in
    Cylinder 1       98%  0 of 7  ####################
    Cylinder 3       95%  0 of 7  ###################
    Cylinder 4       52%  7 of 7  ########## weak
    Cylinder 2      100%  0 of 7  ####################

    Cylinder 4 is weak: it was low in 7 of 7 cycles.

    """

test "a recording that begins after the key says that its sensor is a guess" with scenarios {
  with_files([("late", to_csv(dry_example()[100..])), ("dry", to_csv(dry_example()))], () => {
    expect run_command("late --order 1342") == CommandResult { stdout: late_report }

    // With an oil test, it's only said of that recording.
    expect run_command("late --order 1342 --oil dry").stdout
      .starts_with("DRY\n{late_report}\nWITH OIL\n{example_report}\nCOMPARED\n")
    expect run_command("dry --order 1342 --oil late").stdout
      .starts_with("DRY\n{example_report}\nWITH OIL\n{late_report}\nCOMPARED\n")
  })
}

test "the guess comes after the line about the pulse, and a twelve's limit after its cautions"
    with scenarios {
  with_files([("late", to_csv(uneven_twelve(third: 0.93, has_pulse: false)[1800..]))], () => {
    printed = run_command("late --order {twelve_order}").stdout
    expect printed.contains(
      " cycles.\nThere's no steady timing pulse, so no cylinder is named.\n{guess_line}\n"
    )

    expect printed.contains("\nNothing is low in most cycles, so no cylinder is called weak.\n")
    expect printed.ends_with("turns at half the speed.\n{limit_line}")
  })
}

test "no sensor's resting level, unit or direction changes the findings" (session: Session) {
  set_time_limit(120s)
  rest_in_amps = each(60.0, 181.0, 625.0, -3000.0)
  gain = each(1000.0, -0.004)
  rows = session.rows()
  in_amps = analyzed(rows, session.cylinders)
  analysis = analyzed(sensed(rows, rest_in_amps * gain.abs(), gain), session.cylinders)
  expect session.is_found_in(analysis)

  // The resting level is measured in noise, which can gain or lose the cycle at the very end.
  heights = in_amps.findings.map(finding => F64(finding.strength) / 1000)
  expect has_heights(analysis, heights, tolerance: 10)
}

fn Analysis.warns_of_guess(self) -> Bool {
  order = FiringOrder.of(List.filled_by(@findings.size, slot => slot + 1)) catch _ {
    panic("it's whole")
  }

  report.describe(self, order).contains("The sensor wasn't seen at rest")
}

test "wherever a recording begins, no sensor changes the findings without a warning" (
  session: Session,
  skipped: Percent,
) {
  set_time_limit(120s)
  (rest, gain) = each((0.0, -1.0), (2.5, -0.004), (-3000.0, 1.0))
  rows = Session { ..session, wait: 0 }.rows(least_wait: 1.5)

  // It begins from a second and a half before the key to a second after it.
  begins = 2.5 * F64(skipped) / 100
  readings = sensed(rows.filter(row => row.time >= begins), rest, gain)
  analysis = analyzed(readings, session.cylinders) catch _ {
    expect begins >= 1.5
    return
  }

  expect analysis.warns_of_guess() == (begins >= 1.5)
  expect analysis.warns_of_guess() or session.is_found_in(analysis)
}

test "moving a reversed clamp after the key is let go doesn't blame a sound cylinder" {
  // With the lighter flywheel, the troughs reach zero.
  rows = with_idle(crank([1, 1, 0.5, 1], flywheel: each(0.25, 0.1)), before: 2, after: 0.5)
  moved = changed(rows, 8.3, 8.5, row => Row { ..row, current: row.current - 100 })
  expect weak_slots(analyzed(sensed(moved, rest: 2.5, gain: -0.004))) == [2]
}

// Something other than the starter that moves the reading.
type Disturbance = glitch_in_wait | load_before_key | jolt_after_release

test "after a second's wait, nothing else that moves the reading makes the sensor matter" (
  session: Session,
  amps: Amps,
) {
  set_time_limit(120s)
  (rest, gain) = each((2.5, -0.004), (-3000.0, 1.0))
  rows = Session { ..session, has_release: true }.rows(least_wait: 4)
  key = (rows.first_where(row => row.current > 50) else panic("it's cranked")).time
  release = (rows.last_where(row => row.current > 50) else panic("it's cranked")).time
  glitch = F64(session.seed % 4) * 0.3
  (start, end, change) = match each(Disturbance.all) {
    :glitch_in_wait => (glitch, glitch + 0.03, F64(amps))
    :load_before_key => (1.0, key, F64(amps.abs()) / 6)
    :jolt_after_release => (release + 1, release + 1.3, F64(amps))
  }

  disturbed = changed(rows, start, end, row => Row { ..row, current: row.current + change })
  found = Sensor.of(to_trace(sensed(disturbed, rest, gain)))
  expect found.is_reversed == (gain < 0) and found.rest.is_near(rest, gain.abs())
}

// In milliseconds. Beyond this, little is left of a large engine's humps.
type Lag = Int where 1 <= it <= 40

test "a second before the key is enough for a sensor that's slow and may cut off the surge" (
  session: Session,
  lag: Lag,
) {
  set_time_limit(120s)
  (rest, gain) = each((2.5, -0.004), (-3000.0, 1.0))
  rows = session.rows(least_wait: 1, rate: 200)
  room = each(5.0, 999.0)

  // Cutting before the lag hides the key better than cutting after it, which leaves a steep edge.
  slow = lagged(limited(rows, level_exceeded_by(rows, 0) + room), F64(lag) / 1000)
  readings = sensed(slow, rest, gain)

  // If the rows keep in step with the humps, those at the tips can look like a pile to a sensor
  // that shows so little of the surge. It's then refused in amps too.
  expect if room == 5 and is_refused_as_clipped(slow, session.cylinders) {
    is_refused_as_clipped(readings, session.cylinders)
  } else {
    session.is_found_in(analyzed(readings, session.cylinders))
  }
}

test "in a simulated engine, no sensor's resting level or direction hides the leak" (rig: Rig) {
  set_time_limit(120s)
  (rest, gain) = each((0.0, -1.0), (2.5, -0.004), (-3000.0, 1.0))
  rows = rig.rows(rig.seals(0.5), least_wait: 0.01)
  expect rig.is_found_in(analyzed(sensed(rows, rest, gain), rig.cylinders))
}

test "in a simulated engine, a second before the key is enough for a slow, cut-off sensor" (
  rig: Rig,
  lag: Lag,
) {
  set_time_limit(120s)
  rows = rig.rows(rig.seals(0.5), least_wait: 1)
  slow = lagged(limited(rows, level_exceeded_by(rows, 0) + 20), F64(lag) / 1000)
  readings = sensed(slow, rest: 2.5, gain: -0.004)

  // The lag can merge a twelve's two tallest humps into what looks like a cut-off top.
  is_refused = rig.cylinders >= 10 and is_refused_as_clipped(slow, rig.cylinders)
  expect is_refused_as_clipped(readings, rig.cylinders) == is_refused
  if is_refused { return }

  in_amps = analyzed(slow, rig.cylinders)
  analysis = analyzed(readings, rig.cylinders)
  expect analysis.findings[rig.slot()].is_weak

  // A slow sensor smears the humps, so it's the same sensor in amps that says what to expect.
  expect has_heights(analysis, in_amps.findings.map(finding => F64(finding.strength) / 1000), 30)
}
