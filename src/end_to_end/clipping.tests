// A sensor at the end of its range may cut off the surge, but not the humps.
import server/scenarios { CommandResult, run_command }
import ../analysis { analyzed, is_refused_as_clipped, weak_slots }
import ../drawn { CutPercent, Rig, Session, SpikeLength, SpikeRate }
import ../edits { Spike, changed, in_steps, level_exceeded_by, limited, sensed }
import ../engines { Engine, Row, dry_example, to_csv, weak_four }
import ../main { cut_off, error_exit, example_report, with_files }
import ../physics { crank, seals_with, with_idle }

test "a clamp at the end of its range is refused, in spite of noise" with scenarios {
  (limit, rest, gain) = each((130.0, 0.0, 1.0), (100.0, 0.0, 1.0), (130.0, 2.5, -0.004))
  files = [
    ("dry", to_csv(dry_example())),
    ("cut", to_csv(sensed(limited(dry_example(), limit), rest, gain))),
  ]
  with_files(files, () => {
    expect run_command("cut --order 1342") == error_exit(1, "cut: {cut_off}")
    expect run_command("dry --order 1342 --oil cut") == error_exit(1, "cut: {cut_off}")
  })
}

test "the sparks' interference doesn't let an overloaded clamp pass a weak cylinder"
    with scenarios {
  var rows = limited(dry_example(), each(130.0, 140.0))
  for at in 78..rows.size by 26 { rows[at].current += 40 }  // One row for each spark.

  with_files([("cut", to_csv(rows))], () => {
    expect run_command("cut --order 1342") == error_exit(1, "cut: {cut_off}")
  })
}

test "a recording is still judged if only its surge is cut off" with scenarios {
  with_files([("cut", to_csv(limited(dry_example(), 250)))], () => {
    expect run_command("cut --order 1342") == CommandResult { stdout: example_report }
  })
}

test "humps that were cut off are refused, but a surge that was is harmless" {
  rows = Engine { ..weak_four, sag: 0, noise: 1 }.rows()
  expect analyzed(limited(rows, 155, noise: 0)) fails :clipped
  expect weak_slots(analyzed(limited(rows, 200, noise: 0))) == [2]
}

// A recording that stays at the limit for this long after the key. That's so near the small humps
// that it passes for steady cranking.
fn stuck_for(seconds: F64) -> List<Row> {
  rows = Engine { ..weak_four, ripple: 8, surge: 0, sag: 0, noise: 0.2 }.rows()
  limited(changed(rows, 0.5, 0.5 + seconds, row => Row { ..row, current: 999 }), 139, noise: 0.1)
}

test "a cut-off surge is harmless until it's a tenth of the steady rows" {
  expect weak_slots(analyzed(stuck_for(0.7))) == [2]
  expect analyzed(stuck_for(0.85)) fails :clipped
}

// Puts up to two rows, side by side, far above any limit.
fn Session.with_strays(self, take rows: List<Row>) -> List<Row> {
  first = Int(@seed) * 7919 % (rows.size - 2)
  for edit row in rows[first..first + Int(@seed) % 3] { row.current = 900 }
  rows
}

test "humps that are cut off are refused, whatever the limit and the sensor" (session: Session) {
  set_time_limit(120s)
  (rest, gain) = each((0.0, 1.0), (2.5, -0.004))
  rows = session.rows()
  limit = level_exceeded_by(rows, each(0.2, 0.6, 1.0))
  cut = session.with_strays(limited(rows, limit, noise: each(0.0, 0.5)))
  expect analyzed(sensed(cut, rest, gain), session.cylinders) fails :clipped
}

test "a limit that's above the humps doesn't hide the weak cylinder" (session: Session) {
  set_time_limit(120s)
  (rest, gain) = each((0.0, 1.0), (2.5, -0.004))
  rows = session.rows()
  cut = limited(rows, level_exceeded_by(rows, 0) + each(5.0, 100.0))
  expect session.is_found_in(analyzed(sensed(cut, rest, gain), session.cylinders))
}

type SpikeAmps = Int where 10 <= it <= 300

test "no brief spikes hide humps that are cut off" (
  session: Session,
  amps: SpikeAmps,
  milliseconds: SpikeLength,
  per_second: SpikeRate,
) {
  set_time_limit(120s)
  spike = Spike { amps: F64(amps), seconds: F64(milliseconds) / 1000 }
  (rest, gain) = each((0.0, 1.0), (2.5, -0.004))
  rows = session.rows(least_wait: 1, rate: each(200, 1000))
  cut = spike.repeated(limited(rows, level_exceeded_by(rows, each(0.2, 0.6))), 1 / F64(per_second))
  expect analyzed(sensed(cut, rest, gain), session.cylinders) fails :clipped
}

test "no brief spikes make whole humps look cut off" (
  session: Session,
  amps: SpikeAmps,
  milliseconds: SpikeLength,
  per_second: SpikeRate,
) {
  set_time_limit(120s)
  spike = Spike { amps: F64(amps), seconds: F64(milliseconds) / 1000 }
  rows = session.rows(least_wait: 1)
  spared = limited(rows, level_exceeded_by(rows, 0) + 20)
  expect not is_refused_as_clipped(spike.repeated(spared, 1 / F64(per_second)), session.cylinders)
}

test "spikes that rise from the troughs to just above the humps aren't cut-off tops" {
  session = Session {
    cylinders: 12,
    rpm: 120,
    weak: 4,
    sag: 0,
    wait: 14,
    has_pulse: false,
    has_release: false,
    seed: 20,
  }

  rows = session.rows(least_wait: 1)
  spike = Spike { amps: 47, seconds: 0.003 }
  spared = limited(rows, level_exceeded_by(rows, 0) + 20)
  expect not is_refused_as_clipped(spike.repeated(spared, spacing: 0.05), session.cylinders)
}

test "humps that are cut off are refused even in coarse steps" {
  rows = in_steps(
    limited(dry_example(), each(100.0, 130.0, 135.0, 140.0)),
    each(4.0, 8.0, 10.0, 16.0, 20.0),
  )
  expect analyzed(rows[each(0, 200)..]) fails :clipped
}

test "a range that's too low even for the troughs is refused as clipping" {
  (rest, gain) = each((0.0, 1.0), (2.5, -0.004))
  rows = limited(dry_example(), each(30.0, 60.0, 80.0))
  expect analyzed(sensed(rows, rest, gain)) fails :clipped
}

test "a reversed sensor that's stuck from the key to the last row is refused as clipping" {
  rows = Engine { ..weak_four, noise: 1, idle: 2 }.rows().filter(row => row.time < 8)
  expect analyzed(sensed(limited(rows, 120, noise: 0), 2.5, -0.004)) fails :clipped
}

test "flat slots, a small ripple and coarse steps aren't taken for clipping" {
  (heights, weak): (List<F64>, List<Int>) = each(([1, 1, 1, 1], []), ([1, 0, 0, 0], [1, 2, 3]))
  (ripple, step) = each((4.0, 0.01), (40.0, 0.01), (40.0, 8.0))
  engine = Engine { heights, ripple, sag: each(0.0, 0.1), noise: 0.2 }

  // With the whole surge, with its top cut off, and with none of it.
  (limit, start) = each((999.0, 0.0), (200.0, 0.0), (999.0, 2.0))
  rows = limited(engine.rows(), limit, noise: 0).filter(row => row.time >= start)
  expect weak_slots(analyzed(in_steps(rows, step))) == weak
}

test "a simulated engine's cut-off humps are refused, but not its cut-off surge" (rig: Rig) {
  set_time_limit(120s)
  (rest, gain) = each((0.0, 1.0), (2.5, -0.004))
  rows = rig.rows(rig.seals(0.5), least_wait: 0.01)
  cut = limited(rows, level_exceeded_by(rows, each(0.2, 0.6)))
  expect analyzed(sensed(cut, rest, gain), rig.cylinders) fails :clipped

  spared = limited(rows, level_exceeded_by(rows, 0) + 5)
  expect rig.is_found_in(analyzed(sensed(spared, rest, gain), rig.cylinders))
}

test "a limit that's too slight to be refused changes no verdict" (rig: Rig, cut: CutPercent) {
  set_time_limit(120s)
  rows = rig.rows(rig.seals(each(0.6, 0.0)), least_wait: 0.01)
  limit = level_exceeded_by(rows, F64(cut) / 100)
  analysis = analyzed(limited(rows, limit), rig.cylinders) catch :clipped { return }
  expect rig.is_found_in(analysis)
}

test "one hump that's cut flat is refused, though it's under a tenth of the rows" {
  cylinders = each(2, 5, 6, 8, 12)
  rows = with_idle(crank(seals_with(cylinders, [1], 0.3), flywheel: 0.25), before: 1, after: 0.5)
  cut = limited(rows, level_exceeded_by(rows, 0.08), noise: each(0.0, 0.5))
  expect analyzed(cut, cylinders) fails :clipped
}
