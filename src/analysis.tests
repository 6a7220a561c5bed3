// The tests of `analyze` are in end_to_end/, by subject, and use the helpers here.
import ./drawn { Cylinders, Percent, Rig, SparkDegrees }
import ./edits { Spike, mark, marked }
import ./engines { Engine, Row, to_csv, to_recording, weak_four }
import ./physics { crank, sparked, with_idle }
import ./reader

pub fn analyzed(rows: [Row], cylinders: Size = 4) -> Analysis {
  analyze(to_recording(rows), cylinders)
}

pub fn weak_slots(analysis: Analysis) -> List<Int> {
  List
    .filled_by(analysis.findings.size, slot => slot)
    .filter(slot => analysis.findings[slot].is_weak)
}

// The tolerance is in thousandths.
pub fn has_heights(analysis: Analysis, heights: [F64], tolerance: F64) -> Bool {
  List
    .filled_by(heights.size, slot => F64(analysis.findings[slot].strength) - 1000 * heights[slot])
    .all(error => error.abs() <= tolerance)
}

pub fn is_refused_as_clipped(rows: [Row], cylinders: Size) -> Bool {
  _ = analyzed(rows, cylinders) catch refusal { return refusal is :clipped }
  false
}

test "a slot needs six rows" {
  steady = Trace { start: 0, interval: 1, values: List.filled(50, 1.0) }
  expect ripple_of(steady, slot_length: 6) succeeds
  expect ripple_of(steady, slot_length: 5.9) fails :rows_too_far_apart(_)
}

type Millivolts = Int where 1 <= it <= 2000

// A channel that follows the current up or down, as a battery's voltage does.
data Battery { falls: Bool, step: Millivolts, offset: Percent, sag: Percent }

fn Battery.volts(self, row: Row) -> F64 {
  drop = 0.01 * row.current + 0.001 * F64(@sag) * row.time
  step = F64(@step) / 1000
  step * ((12 + F64(@offset) / 100 + if @falls { -drop } else { drop }) / step).round()
}

fn outcome(rows: [Row], cylinders: Size, spark: Spark) -> Text {
  analysis = analyze(to_recording(rows), cylinders, spark) catch refusal { return "{refusal}" }
  "{analysis.timing} {analysis.findings}"
}

test "a column that only follows the current is read as no pulse" (
  rig: Rig,
  battery: Battery,
  is_wasted: Bool,
) {
  set_time_limit(120s)
  engine = Rig { ..rig, cylinders: each(2, rig.cylinders) }
  spark = if is_wasted and engine.cylinders % 2 == 0 { Spark.wasted } else { Spark.once }
  rows = engine.rows(engine.seals(each(0.4, 0.0)), has_pulse: false, least_wait: 0.1)
  with_volts = rows.map(row => Row { ..row, pulse: battery.volts(row) })
  expect outcome(with_volts, engine.cylinders, spark) == outcome(rows, engine.cylinders, spark)
}

test "a real pulse counts, with or without a battery's ripple under it" (
  rig: Rig,
  battery: Battery,
  degrees: SparkDegrees,
  is_tall: Bool,
  goes_down: Bool,
) {
  set_time_limit(120s)

  // The spark is often at the tip of a twin's one tall hump, just where a voltage would dip.
  engine = Rig { ..rig, cylinders: each(2, rig.cylinders) }
  rows = sparked(engine.seals(0.5), engine.inertia(), volts: 11, degrees: degrees)
  plain = analyzed(rows, engine.cylinders)
  expect plain.timing != :no_pulse

  gain = (if is_tall { 6.0 } else { 1.0 }) * if goes_down { -1.0 } else { 1.0 }
  rippled = rows.map(row => Row { ..row, pulse: gain * row.pulse + battery.volts(row) })

  // A pulse has to be ten times its column's usual noise, which 5 V may not be here. Nor
  // can it be told from a voltage's flicker unless it leaps three steps, against a step of ripple.
  is_lost =
    pulse.find(to_recording(rippled), plain.steady) != pulse.find(to_recording(rows), plain.steady)
  if not is_tall and (is_lost or battery.step > 1250) { return }

  expect outcome(rippled, engine.cylinders, :once) == outcome(rows, engine.cylinders, :once)
}

test "a voltage whose dips are two steps of 2 V is no pulse" {
  rig = Rig { cylinders: 2, leaking: 0, flywheel: 1, wait: 0, has_release: false, seed: 0 }
  battery = Battery { falls: true, step: 1994, offset: 1, sag: 0 }
  rows = rig.rows(rig.seals(0.4), has_pulse: false, least_wait: 0.1)
  expect analyzed(rows.map(row => Row { ..row, pulse: battery.volts(row) }), 2).timing == :no_pulse
}

const leaky_twin = Engine { heights: [0.5, 1], noise: 0.3, sag: 0, idle: 1, pulse_lead: none }

test "a voltage is no pulse, however late it begins, unless it has two values and shows the rest" {
  (start, end) = each((0.0, 9.0), (2.5, 9.0), (2.5, 6.9))
  rows = leaky_twin.rows().filter(row => start <= row.time < end)

  // The second is a single step, which only the taller hump reaches.
  is_coarse = each(false, true)
  with_volts = rows.map(row => {
    steps = if is_coarse {
      if row.current > 160 { 1.0 } else { 0.0 }
    } else {
      (row.current / 32).floor()
    }

    Row { ..row, pulse: 12.6 - 0.2 * steps }
  })

  timing = if is_coarse and start == 0 { Timing.timed } else { Timing.no_pulse }
  expect analyzed(marked(with_volts, each(185.0, 999.0)), 2).timing == timing
}

test "a spike is a pulse only if its column leaps by more than the current says" {
  rows = Spike { amps: 400 }.at_pulses(Engine { ..leaky_twin, pulse_lead: 0.1 }.rows())
  (pulse_share, timing) = each((0.0, Timing.no_pulse), (1.0, Timing.timed))
  with_volts =
    rows.map(row => Row { ..row, pulse: 12.6 - 0.01 * row.current - pulse_share * row.pulse })
  expect analyzed(with_volts, 2).timing == timing
}

test "a pickup that reads nothing until the key is turned still counts" {
  rows = Engine { ..leaky_twin, heights: [1, 0.5], pulse_lead: 0.04 }.rows()
  switched = rows.map(row => Row { ..row, pulse: if row.current > 50 { 5 - row.pulse } else { 0 } })
  expect analyzed(switched, 2).timing == :timed
}

type Wiring = rises | drops | drops_after_key
type PulseLength = Int where 1 <= it <= 40

// A pickup on a digital input, which reads `low` or 5 more.
data Pickup { wiring: Wiring, milliseconds: PulseLength, low: i8 }

// Replaces the pulses with its own, which begin at the same rows. The key is turned at `key`.
fn Pickup.fitted_to(self, rows: [Row], key: F64) -> List<Row> {
  var fitted = List<Row>(), spark = -1.0
  for at, row in rows {
    if at > 0 and row.pulse > rows[at - 1].pulse { spark = row.time }

    is_spark = row.time - spark < F64(@milliseconds) / 1000
    is_high = match @wiring {
      :rises => is_spark
      :drops => not is_spark
      :drops_after_key => row.time >= key and not is_spark
    }

    fitted.push(Row { ..row, pulse: F64(@low) + if is_high { 5.0 } else { 0.0 } })
  }

  fitted
}

test "with the rest recorded, an on/off pickup counts, whatever its wiring and its pulse's length" (
  rig: Rig,
  pickup: Pickup,
  drawn: SparkDegrees,
  is_dead: Bool,
  is_wasted: Bool,
) {
  set_time_limit(120s)
  engine = Rig { ..rig, cylinders: each(2, rig.cylinders) }
  spark = if is_wasted and engine.cylinders % 2 == 0 { Spark.wasted } else { Spark.once }

  // An early spark is often at the hump's tip, where a voltage would move too.
  cranked = crank(
    engine.seals(if is_dead { 0 } else { 0.5 }),
    engine.inertia(),
    wastes_spark: spark == :wasted,
    spark_advance: F64(each(drawn, 20, 30)).to_radians(),
  )

  rows = with_idle(cranked, before: 1, after: if engine.has_release { 0.5 } else { 0 })
  fitted = pickup.fitted_to(rows, key: 1)
  analysis = analyze(to_recording(fitted), engine.cylinders, spark)
  plain = analyze(to_recording(rows), engine.cylinders, spark)
  expect analysis.timing != :no_pulse
  expect analysis.timing == plain.timing and analysis.findings == plain.findings
}

// Holds the current at a level or off the scale, and the pulse at a level, for a number of rows.
data Damage { at: u16, rows: u8, current: i16, pulse: i8, is_marked: Bool }

test "a damaged recording is judged or refused, and never panics" (
  damages: List<Damage>,
  cylinders: Cylinders,
  cut: u16,
) {
  var rows = Engine { ..weak_four, rate: 100 }.rows()
  for damage in damages {
    first = Int(damage.at) % rows.size
    for edit row in rows[first..min(first + Int(damage.rows), rows.size)] {
      row = Row { ..row, current: F64(damage.current), pulse: F64(damage.pulse) }
      if damage.is_marked { row.current = mark }
    }
  }

  rows.truncate(rows.size - Int(cut) % rows.size)
  parsed = reader.parse(to_csv(rows)) catch :only_marks { return }
  _ = analyze(parsed, cylinders) catch _ { return }
}
