// The spikes that sparks put on the current, as numbers or as marks.
import server/scenarios { CommandResult, run_command }
import ../analysis { analyzed, has_heights, weak_slots }
import ../drawn { Amps, Rig, Session, SpikeLength, SpikeRate, as_low }
import ../edits { Shape, Spike, level_exceeded_by, limited, mark, marked, sensed }
import ../engines { Engine, sound_four, to_csv }
import ../main { with_files }
import ../physics { crank, seals_with, with_idle }
import ../samples

test "a spike of 2 ms in fast rows doesn't condemn a sound six" with scenarios {
  with_files([("spikes.csv", to_csv(samples.fast_six(), mark: "∞"))], () => {
    expect run_command("spikes.csv --order 1-5-3-6-2-4") == CommandResult {
      stdout: """
        Steady cranking from 0.7 s to 4.6 s, at 209 rpm.
        Averaged 5 cycles.

                    Strength  Low in
        Cylinder 1      101%  0 of 5  ####################
        Cylinder 5      101%  0 of 5  ####################
        Cylinder 3       95%  0 of 5  ###################
        Cylinder 6       95%  0 of 5  ###################
        Cylinder 2      100%  0 of 5  ####################
        Cylinder 4       99%  0 of 5  ####################

        Nothing is low in most cycles, so no cylinder is called weak.

        """,
    }
  })
}

test "a spike that climbs and then goes off the scale doesn't hide a weak cylinder" with scenarios {
  with_files([("spikes.csv", to_csv(samples.fast_four(), mark: "∞"))], () => {
    expect run_command("spikes.csv --order 1-3-4-2") == CommandResult {
      stdout: """
        Steady cranking from 0.7 s to 4.6 s, at 200 rpm.
        Averaged 5 cycles.

                    Strength  Low in
        Cylinder 1       65%  5 of 5  ############# weak
        Cylinder 3      100%  0 of 5  ####################
        Cylinder 4       97%  0 of 5  ###################
        Cylinder 2       96%  0 of 5  ###################

        Cylinder 1 is weak: it was low in 5 of 5 cycles.

        """,
    }
  })
}

test "a spark's spike that's off the scale doesn't cost the report" with scenarios {
  with_files([("spikes.csv", to_csv(samples.spikes(), mark: "inf"))], () => {
    expect run_command("spikes.csv --order 1-3-4-2") == CommandResult {
      stdout: """
        Steady cranking from 1.8 s to 7.0 s, at 189 rpm.
        Averaged 7 cycles.

                    Strength  Low in
        Cylinder 1      100%  0 of 7  ####################
        Cylinder 3       59%  7 of 7  ############ weak
        Cylinder 4      100%  0 of 7  ####################
        Cylinder 2       99%  0 of 7  ####################

        Cylinder 3 is weak: it was low in 7 of 7 cycles.

        """,
    }
  })
}

test "a spike from cylinder 1's spark doesn't condemn the other three" {
  rows = Engine { ..sound_four, rate: 200, noise: 1 }.rows()
  expect weak_slots(analyzed(Spike { amps: 100 }.at_pulses(rows))) == []
}

test "no spike at the pulse, of any size, changes which cylinder is weak" (
  session: Session,
  amps: Amps,
) {
  set_time_limit(120s)
  timed_session = Session { ..session, has_pulse: true }

  // In fewer rows than these, a hump itself is little more than a spike.
  rate = each(max(200, 50 * session.cylinders), 1000)
  rows = Spike { amps: F64(amps) }.at_pulses(timed_session.rows(least_wait: 1, rate))
  expect timed_session.is_found_in(analyzed(rows, session.cylinders))
}

type SpikeMicroseconds = Int where 100 <= it <= 3000
type Rate = Int where 200 <= it <= 5000

test "at any fit rate, a recording reads the same with a spike of up to 3 ms at the spark" (
  session: Session,
  amps: Amps,
  microseconds: SpikeMicroseconds,
  shape: Shape,
  drawn: Rate,
  has_marks: Bool,
) {
  set_time_limit(120s)
  slowest = max(200, 50 * session.cylinders)  // What README.md asks for, if there are spikes.
  engine = Engine {
    heights: seals_with(session.cylinders, [session.slot()], as_low(0.7, session.cylinders)),
    rpm: F64(session.rpm),
    noise: 0.3,
    idle: 1,
    rate: each(slowest, 1000, max(slowest, drawn)),
    seed: session.seed,
  }

  spike = Spike { amps: F64(amps), seconds: F64(microseconds) / 1e6, shape }
  (lowest, highest) = if has_marks { (-20.0, 250.0) } else { (-9999.0, 9999.0) }
  without = analyzed(marked(engine.rows(), highest, lowest), session.cylinders)
  analysis = analyzed(marked(spike.at_pulses(engine.rows()), highest, lowest), session.cylinders)
  expect analysis.timing == :timed and weak_slots(analysis) == [session.slot()]
  expect has_heights(analysis, without.findings.map(finding => F64(finding.strength) / 1000), 50)
}

test "in a simulated engine, a tall spike costs no report, whatever the sensor and its scale" (
  rig: Rig,
) {
  set_time_limit(120s)
  (rest, gain) = each((0.0, 1.0), (2.5, -0.004))
  rows = rig.rows(rig.seals(0.5), least_wait: 0.01)
  spike = Spike { amps: each(600.0, -600.0), seconds: 0.003, shape: :climbing }
  top = level_exceeded_by(rows, 0) + 20
  cut = if each(true, false) {
    marked(spike.at_pulses(rows), top)
  } else {
    spike.at_pulses(limited(rows, top))
  }

  analysis = analyzed(sensed(cut, rest, gain), rig.cylinders)
  expect rig.is_found_in(analysis) and not analysis.is_sensor_guessed
}

test "no spikes that are off the scale change which cylinder is weak" (
  session: Session,
  milliseconds: SpikeLength,
  per_second: SpikeRate,
) {
  set_time_limit(120s)
  (rest, gain) = each((0.0, 1.0), (2.5, -0.004))
  rows = session.rows(least_wait: 1, rate: each(max(200, 50 * session.cylinders), 1000))
  spiked =
    Spike { amps: 300, seconds: F64(milliseconds) / 1000 }.repeated(rows, 1 / F64(per_second))
  cut = marked(spiked, level_exceeded_by(rows, 0) + each(10.0, 100.0))
  expect session.is_found_in(analyzed(sensed(cut, rest, gain), session.cylinders))
}

test "marks at the pulse change no verdict, though it comes near a hump's tip" (session: Session) {
  set_time_limit(120s)
  timed_session = Session { ..session, has_pulse: true }
  rate = max(200, 50 * session.cylinders)
  rows = timed_session.rows(least_wait: 1, rate)
  spike = Spike { amps: mark, seconds: each(0.5, 1.5) / F64(rate) }  // It's in one row, or two.
  cut = marked(spike.at_pulses(rows), level_exceeded_by(rows, 0) + each(5.0, 999.0))
  expect timed_session.is_found_in(analyzed(cut, session.cylinders))
}

test "a spike's marks don't make a pile of the broad hump after a dead cylinder" {
  rows = with_idle(crank(seals_with(8, [7], 0.3), flywheel: 0.15), before: 1, after: 0)
  spike = Spike { amps: mark, seconds: each(0.0015, 0.0045, 0.0095) }  // It's in 2, 5 or 10 rows.
  expect weak_slots(analyzed(spike.at_pulses(rows), 8)) == [7]
}

test "a row that catches each spark's spike at the top of the scale isn't a hump that reaches it" {
  engine = Engine { heights: seals_with(8, [2], 0.5), rpm: 250, noise: 1, idle: 1, rate: 2000 }
  var rows = marked(engine.rows(), 400)
  for at in 4000..13_900 by 120 {
    rows[at].current = 400
    for edit row in rows[at + 1..at + 6] { row.current = mark }
  }

  expect weak_slots(analyzed(rows, 8)) == [2]
}

test "three marks at a hump's tip are bridged, even in slow rows" {
  rows =
    Engine { heights: List.filled(6, 1.0), rpm: 250, idle: 1, rate: 200, pulse_lead: 0.2 }.rows()
  spike = Spike { amps: mark, seconds: 0.0125 }
  expect has_heights(analyzed(spike.at_pulses(rows), 6), List.filled(6, 1.0), tolerance: 30)
}
