// Telling a battery's voltage from a timing pulse.
import server/scenarios { CommandResult, run_command }
import ../analysis { Timing, analyze, analyzed }
import ../drawn { Percent, Rig, SparkDegrees }
import ../edits { Spike, marked }
import ../engines { Engine, Row, to_csv, to_recording }
import ../main { with_files }
import ../physics { sparked }
import ../pulse { Spark }
import ../samples

test "a battery's voltage isn't taken for a twin's timing pulse" with scenarios {
  with_files([("volts.csv", to_csv(samples.twin_with_volts()))], () => {
    expect run_command("volts.csv --order 1-2") == CommandResult {
      stdout: """
        Steady cranking from 0.9 s to 5.8 s, at 240 rpm.
        Averaged 9 cycles.
        There's no steady timing pulse, so no cylinder is named.

                Strength  Low in
        Hump A      100%  0 of 9  ####################
        Hump B       66%  9 of 9  ############# weak

        Hump B is weak: it was low in 9 of 9 cycles.

        """,
    }
  })
}

type Millivolts = Int where 1 <= it <= 2000

// A channel that follows the current up or down, as a battery's voltage does.
data Battery { falls: Bool, step: Millivolts, offset: Percent, sag: Percent }

fn Battery.volts(self, row: Row) -> F64 {
  drop = 0.01 * row.current + 0.001 * F64(@sag) * row.time
  step = F64(@step) / 1000
  step * ((12 + F64(@offset) / 100 + if @falls { -drop } else { drop }) / step).round()
}

fn outcome(rows: [Row], cylinders: Size, spark: Spark) -> Text {
  analysis = analyze(to_recording(rows), cylinders, spark) catch refusal { return "{refusal}" }
  "{analysis.timing} {analysis.findings}"
}

test "a column that only follows the current is read as no pulse" (
  rig: Rig,
  battery: Battery,
  is_wasted: Bool,
) {
  set_time_limit(120s)
  engine = Rig { ..rig, cylinders: each(2, rig.cylinders) }
  spark = if is_wasted and engine.cylinders % 2 == 0 { Spark.wasted } else { Spark.once }
  rows = engine.rows(engine.seals(each(0.4, 0.0)), has_pulse: false, least_wait: 0.1)
  with_volts = rows.map(row => Row { ..row, pulse: battery.volts(row) })
  expect outcome(with_volts, engine.cylinders, spark) == outcome(rows, engine.cylinders, spark)
}

test "a real pulse counts, with or without a battery's ripple under it" (
  rig: Rig,
  battery: Battery,
  degrees: SparkDegrees,
  is_tall: Bool,
  goes_down: Bool,
) {
  set_time_limit(120s)

  // The spark is often at the tip of a twin's one tall hump, just where a voltage would dip.
  engine = Rig { ..rig, cylinders: each(2, rig.cylinders) }
  rows = sparked(engine.seals(0.5), engine.inertia(), volts: 11, degrees: degrees)
  plain = analyzed(rows, engine.cylinders)
  expect plain.timing != :no_pulse

  gain = (if is_tall { 6.0 } else { 1.0 }) * if goes_down { -1.0 } else { 1.0 }
  rippled = rows.map(row => Row { ..row, pulse: gain * row.pulse + battery.volts(row) })

  // A pulse has to be ten times its column's usual noise, which 5 V may not be here. Nor
  // can it be told from a voltage's flicker unless it leaps three steps, against a step of ripple.
  is_lost =
    pulse.find(to_recording(rippled), plain.steady) != pulse.find(to_recording(rows), plain.steady)
  if not is_tall and (is_lost or battery.step > 1250) { return }

  expect outcome(rippled, engine.cylinders, :once) == outcome(rows, engine.cylinders, :once)
}

test "a voltage whose dips are two steps of 2 V is no pulse" {
  rig = Rig { cylinders: 2, leaking: 0, flywheel: 1, wait: 0, has_release: false, seed: 0 }
  battery = Battery { falls: true, step: 1994, offset: 1, sag: 0 }
  rows = rig.rows(rig.seals(0.4), has_pulse: false, least_wait: 0.1)
  expect analyzed(rows.map(row => Row { ..row, pulse: battery.volts(row) }), 2).timing == :no_pulse
}

const leaky_twin = Engine { heights: [0.5, 1], noise: 0.3, sag: 0, idle: 1, pulse_lead: none }

test "a voltage is no pulse, however late it begins, unless it has two values and shows the rest" {
  (start, end) = each((0.0, 9.0), (2.5, 9.0), (2.5, 6.9))
  rows = leaky_twin.rows().filter(row => start <= row.time < end)

  // The second is a single step, which only the taller hump reaches.
  is_coarse = each(false, true)
  with_volts = rows.map(row => {
    steps = if is_coarse {
      if row.current > 160 { 1.0 } else { 0.0 }
    } else {
      (row.current / 32).floor()
    }

    Row { ..row, pulse: 12.6 - 0.2 * steps }
  })

  timing = if is_coarse and start == 0 { Timing.timed } else { Timing.no_pulse }
  expect analyzed(marked(with_volts, each(185.0, 999.0)), 2).timing == timing
}

test "a spike is a pulse only if its column leaps by more than the current says" {
  rows = Spike { amps: 400 }.at_pulses(Engine { ..leaky_twin, pulse_lead: 0.1 }.rows())
  (pulse_share, timing) = each((0.0, Timing.no_pulse), (1.0, Timing.timed))
  with_volts =
    rows.map(row => Row { ..row, pulse: 12.6 - 0.01 * row.current - pulse_share * row.pulse })
  expect analyzed(with_volts, 2).timing == timing
}

test "a pickup that reads nothing until the key is turned still counts" {
  rows = Engine { ..leaky_twin, heights: [1, 0.5], pulse_lead: 0.04 }.rows()
  switched = rows.map(row => Row { ..row, pulse: if row.current > 50 { 5 - row.pulse } else { 0 } })
  expect analyzed(switched, 2).timing == :timed
}
