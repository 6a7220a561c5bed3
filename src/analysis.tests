// The tests of `analyze` are in end_to_end/, by subject, and use the helpers here.
import ./drawn {
  Amps, CutPercent, Cylinders, Percent, Rig, Session, SparkDegrees, SpikeLength, SpikeRate, as_low,
}
import ./edits { Shape, Spike, changed, lagged, level_exceeded_by, limited, mark, marked, sensed }
import ./engines { Engine, Row, sound_four, to_csv, to_recording, weak_four }
import ./physics { crank, seals_with, sparked, with_idle }
import ./reader

pub fn analyzed(rows: [Row], cylinders: Size = 4) -> Analysis {
  analyze(to_recording(rows), cylinders)
}

pub fn weak_slots(analysis: Analysis) -> List<Int> {
  List
    .filled_by(analysis.findings.size, slot => slot)
    .filter(slot => analysis.findings[slot].is_weak)
}

// The tolerance is in thousandths.
pub fn has_heights(analysis: Analysis, heights: [F64], tolerance: F64) -> Bool {
  List
    .filled_by(heights.size, slot => F64(analysis.findings[slot].strength) - 1000 * heights[slot])
    .all(error => error.abs() <= tolerance)
}

pub fn is_refused_as_clipped(rows: [Row], cylinders: Size) -> Bool {
  _ = analyzed(rows, cylinders) catch refusal { return refusal is :clipped }
  false
}

test "a spike from cylinder 1's spark doesn't condemn the other three" {
  rows = Engine { ..sound_four, rate: 200, noise: 1 }.rows()
  expect weak_slots(analyzed(Spike { amps: 100 }.at_pulses(rows))) == []
}

test "a slot needs six rows" {
  steady = Trace { start: 0, interval: 1, values: List.filled(50, 1.0) }
  expect ripple_of(steady, slot_length: 6) succeeds
  expect ripple_of(steady, slot_length: 5.9) fails :rows_too_far_apart(_)
}

test "no spike at the pulse, of any size, changes which cylinder is weak" (
  session: Session,
  amps: Amps,
) {
  set_time_limit(120s)
  timed_session = Session { ..session, has_pulse: true }

  // In fewer rows than these, a hump itself is little more than a spike.
  rate = each(max(200, 50 * session.cylinders), 1000)
  rows = Spike { amps: F64(amps) }.at_pulses(timed_session.rows(least_wait: 1, rate))
  expect timed_session.is_found_in(analyzed(rows, session.cylinders))
}

// With a slow sensor, the last reading before the marks may be anywhere on the way up.
test "whatever reading is carried over a surge's marks, they change no verdict" {
  set_time_limit(120s)
  (rest, gain) = each((0.0, 1.0), (2.5, -0.004))
  engine = Engine { ..weak_four, surge_decay: 0.3, noise: 1, idle: each(0.05, 1.2), rate: 200 }
  var rows = marked(engine.rows(), 190)
  key = rows.find_where(row => row.current > 190) else panic("it has a surge")
  rows[key].current = 10 * F64(each(0..=19))

  analysis = analyzed(sensed(rows, rest, gain))
  expect weak_slots(analysis) == [2] and not analysis.is_sensor_guessed

  // The surge is wholly off the scale for this long.
  expect analysis.steady.start > engine.idle + 0.55
}

test "a surge that's off the scale doesn't hide the weak cylinder" (session: Session) {
  set_time_limit(120s)
  (rest, gain) = each((0.0, 1.0), (2.5, -0.004))
  rows = lagged(session.rows(least_wait: 1), each(0.0001, 0.005))
  cut = marked(rows, level_exceeded_by(rows, 0) + each(10.0, 100.0))
  analysis = analyzed(sensed(cut, rest, gain), session.cylinders)
  expect session.is_found_in(analysis) and not analysis.is_sensor_guessed
}

test "in a simulated engine, a surge that's off the scale doesn't hide the leak" (rig: Rig) {
  set_time_limit(120s)
  (rest, gain) = each((0.0, 1.0), (2.5, -0.004))
  rows = lagged(rig.rows(rig.seals(0.5), least_wait: 0.01), each(0.0001, 0.002))
  cut = marked(rows, level_exceeded_by(rows, 0) + 10)
  expect rig.is_found_in(analyzed(sensed(cut, rest, gain), rig.cylinders))
}

test "a recording may begin among the surge's marks" {
  rows = marked(Engine { ..weak_four, noise: 1, idle: 0 }.rows(), each(180.0, 300.0))
  expect weak_slots(analyzed(rows[each(0, 20, 40)..])) == [2]
}

test "humps that go off the scale are refused, whatever the limit and the sensor" (
  session: Session,
) {
  set_time_limit(120s)
  (rest, gain) = each((0.0, 1.0), (2.5, -0.004))
  rows = session.rows(least_wait: 1, rate: each(200, 1000))
  cut = marked(rows, level_exceeded_by(rows, each(0.2, 0.6, 0.9)))
  expect analyzed(sensed(cut, rest, gain), session.cylinders) fails :clipped
}

test "a scale that ends below the troughs is refused as clipping" {
  rows = marked(Engine { ..weak_four, idle: 1 }.rows(), 100)
  expect analyzed(sensed(rows, rest: each(0.0, 2.5), gain: each(1.0, -0.004))) fails :clipped
}

test "marks that are too few to be refused change no verdict" (rig: Rig, cut: CutPercent) {
  set_time_limit(120s)
  rows = rig.rows(rig.seals(each(0.6, 0.0)), least_wait: 0.01)
  limit = level_exceeded_by(rows, F64(cut) / 100)
  analysis = analyzed(marked(rows, limit), rig.cylinders) catch :clipped { return }
  expect rig.is_found_in(analysis)
}

test "one hump that goes off the scale is refused, though it's under a tenth of the rows" {
  cylinders = each(2, 5, 6, 8, 12)
  rows = with_idle(crank(seals_with(cylinders, [1], 0.3), flywheel: 0.25), before: 1, after: 0.5)
  expect analyzed(marked(rows, level_exceeded_by(rows, 0.08)), cylinders) fails :clipped
}

test "troughs that go off the bottom of the scale are refused too" {
  upside_down = sensed(weak_four.rows().filter(row => 0.5 < row.time < 6.5), rest: 0, gain: -1)
  expect analyzed(marked(upside_down, -135)) fails :clipped
}

test "one stretch of marks costs nothing until it's a tenth of the steady rows" {
  rows = Engine { ..weak_four, noise: 1 }.rows()
  expect weak_slots(analyzed(changed(rows, 3, 3.45, row => Row { ..row, current: mark }))) == [2]
  expect analyzed(changed(rows, 3, 3.6, row => Row { ..row, current: mark })) fails :clipped
}

test "a scale that only covers the humps doesn't have them read upside down" {
  engine = Engine { ..weak_four, noise: 1, idle: 1.2, surge_decay: each(0.05, 0.12, 0.3) }
  rows = marked(engine.rows(), each(180.0, 250.0), lowest: 100)
  analysis = analyzed(rows)
  expect weak_slots(analysis) == [2] and analysis.is_sensor_guessed

  // It ends before the first row after the key is let go.
  expect analysis.steady.end < engine.idle + engine.seconds + 0.5 / F64(engine.rate)
}

test "a long surge's marks aren't taken for the wait, just after the first row" {
  engine = Engine { ..weak_four, surge: 800, surge_decay: 0.3, noise: 1, seconds: 8 }
  begins = each(0.495, 0.51)
  rows = marked(engine.rows(), each(185.0, 230.0)).filter(row => row.time > begins)
  expect weak_slots(analyzed(rows)) == [2]
}

test "marks that last to the end of the file condemn nothing" {
  set_time_limit(120s)
  rows = with_idle(crank([1, 0.55, 1, 1], flywheel: 0.25), before: 2, after: 1)
  first = 2.5 + 0.1 * F64(each(0..50))
  analysis = analyzed(changed(rows, first, 99, row => Row { ..row, current: mark })) catch _ {
    expect first < 5.5
    return
  }

  expect weak_slots(analysis) == [1] and analysis.steady.end <= first
}

test "a sensor's rest isn't judged as cranking if that's nearly all off the scale" {
  var rows =
    marked(Engine { ..sound_four, noise: 2, idle: 1.2 }.rows().filter(row => row.time < 7), 100)
  rows[rows.size - 50].current = 100
  expect analyzed(sensed(rows, rest: 2.5, gain: -0.004)) fails :clipped
}

test "no spikes that are off the scale change which cylinder is weak" (
  session: Session,
  milliseconds: SpikeLength,
  per_second: SpikeRate,
) {
  set_time_limit(120s)
  (rest, gain) = each((0.0, 1.0), (2.5, -0.004))
  rows = session.rows(least_wait: 1, rate: each(max(200, 50 * session.cylinders), 1000))
  spiked =
    Spike { amps: 300, seconds: F64(milliseconds) / 1000 }.repeated(rows, 1 / F64(per_second))
  cut = marked(spiked, level_exceeded_by(rows, 0) + each(10.0, 100.0))
  expect session.is_found_in(analyzed(sensed(cut, rest, gain), session.cylinders))
}

test "marks at the pulse change no verdict, though it comes near a hump's tip" (session: Session) {
  set_time_limit(120s)
  timed_session = Session { ..session, has_pulse: true }
  rate = max(200, 50 * session.cylinders)
  rows = timed_session.rows(least_wait: 1, rate)
  spike = Spike { amps: mark, seconds: each(0.5, 1.5) / F64(rate) }  // It's in one row, or two.
  cut = marked(spike.at_pulses(rows), level_exceeded_by(rows, 0) + each(5.0, 999.0))
  expect timed_session.is_found_in(analyzed(cut, session.cylinders))
}

test "a spike's marks don't make a pile of the broad hump after a dead cylinder" {
  rows = with_idle(crank(seals_with(8, [7], 0.3), flywheel: 0.15), before: 1, after: 0)
  spike = Spike { amps: mark, seconds: each(0.0015, 0.0045, 0.0095) }  // It's in 2, 5 or 10 rows.
  expect weak_slots(analyzed(spike.at_pulses(rows), 8)) == [7]
}

type SpikeMicroseconds = Int where 100 <= it <= 3000
type Rate = Int where 200 <= it <= 5000

test "at any fit rate, a recording reads the same with a spike of up to 3 ms at the spark" (
  session: Session,
  amps: Amps,
  microseconds: SpikeMicroseconds,
  shape: Shape,
  drawn: Rate,
  has_marks: Bool,
) {
  set_time_limit(120s)
  slowest = max(200, 50 * session.cylinders)  // What README.md asks for, if there are spikes.
  engine = Engine {
    heights: seals_with(session.cylinders, [session.slot()], as_low(0.7, session.cylinders)),
    rpm: F64(session.rpm),
    noise: 0.3,
    idle: 1,
    rate: each(slowest, 1000, max(slowest, drawn)),
    seed: session.seed,
  }

  spike = Spike { amps: F64(amps), seconds: F64(microseconds) / 1e6, shape }
  (lowest, highest) = if has_marks { (-20.0, 250.0) } else { (-9999.0, 9999.0) }
  without = analyzed(marked(engine.rows(), highest, lowest), session.cylinders)
  analysis = analyzed(marked(spike.at_pulses(engine.rows()), highest, lowest), session.cylinders)
  expect analysis.timing == :timed and weak_slots(analysis) == [session.slot()]
  expect has_heights(analysis, without.findings.map(finding => F64(finding.strength) / 1000), 50)
}

test "in a simulated engine, a tall spike costs no report, whatever the sensor and its scale" (
  rig: Rig,
) {
  set_time_limit(120s)
  (rest, gain) = each((0.0, 1.0), (2.5, -0.004))
  rows = rig.rows(rig.seals(0.5), least_wait: 0.01)
  spike = Spike { amps: each(600.0, -600.0), seconds: 0.003, shape: :climbing }
  top = level_exceeded_by(rows, 0) + 20
  cut = if each(true, false) {
    marked(spike.at_pulses(rows), top)
  } else {
    spike.at_pulses(limited(rows, top))
  }

  analysis = analyzed(sensed(cut, rest, gain), rig.cylinders)
  expect rig.is_found_in(analysis) and not analysis.is_sensor_guessed
}

test "a row that catches each spark's spike at the top of the scale isn't a hump that reaches it" {
  engine = Engine { heights: seals_with(8, [2], 0.5), rpm: 250, noise: 1, idle: 1, rate: 2000 }
  var rows = marked(engine.rows(), 400)
  for at in 4000..13_900 by 120 {
    rows[at].current = 400
    for edit row in rows[at + 1..at + 6] { row.current = mark }
  }

  expect weak_slots(analyzed(rows, 8)) == [2]
}

test "three marks at a hump's tip are bridged, even in slow rows" {
  rows =
    Engine { heights: List.filled(6, 1.0), rpm: 250, idle: 1, rate: 200, pulse_lead: 0.2 }.rows()
  spike = Spike { amps: mark, seconds: 0.0125 }
  expect has_heights(analyzed(spike.at_pulses(rows), 6), List.filled(6, 1.0), tolerance: 30)
}

type Millivolts = Int where 1 <= it <= 2000

// A channel that follows the current up or down, as a battery's voltage does.
data Battery { falls: Bool, step: Millivolts, offset: Percent, sag: Percent }

fn Battery.volts(self, row: Row) -> F64 {
  drop = 0.01 * row.current + 0.001 * F64(@sag) * row.time
  step = F64(@step) / 1000
  step * ((12 + F64(@offset) / 100 + if @falls { -drop } else { drop }) / step).round()
}

fn outcome(rows: [Row], cylinders: Size, spark: Spark) -> Text {
  analysis = analyze(to_recording(rows), cylinders, spark) catch refusal { return "{refusal}" }
  "{analysis.timing} {analysis.findings}"
}

test "a column that only follows the current is read as no pulse" (
  rig: Rig,
  battery: Battery,
  is_wasted: Bool,
) {
  set_time_limit(120s)
  engine = Rig { ..rig, cylinders: each(2, rig.cylinders) }
  spark = if is_wasted and engine.cylinders % 2 == 0 { Spark.wasted } else { Spark.once }
  rows = engine.rows(engine.seals(each(0.4, 0.0)), has_pulse: false, least_wait: 0.1)
  with_volts = rows.map(row => Row { ..row, pulse: battery.volts(row) })
  expect outcome(with_volts, engine.cylinders, spark) == outcome(rows, engine.cylinders, spark)
}

test "a real pulse counts, with or without a battery's ripple under it" (
  rig: Rig,
  battery: Battery,
  degrees: SparkDegrees,
  is_tall: Bool,
  goes_down: Bool,
) {
  set_time_limit(120s)

  // The spark is often at the tip of a twin's one tall hump, just where a voltage would dip.
  engine = Rig { ..rig, cylinders: each(2, rig.cylinders) }
  rows = sparked(engine.seals(0.5), engine.inertia(), volts: 11, degrees: degrees)
  plain = analyzed(rows, engine.cylinders)
  expect plain.timing != :no_pulse

  gain = (if is_tall { 6.0 } else { 1.0 }) * if goes_down { -1.0 } else { 1.0 }
  rippled = rows.map(row => Row { ..row, pulse: gain * row.pulse + battery.volts(row) })

  // A pulse has to be ten times its column's usual noise, which 5 V may not be here. Nor
  // can it be told from a voltage's flicker unless it leaps three steps, against a step of ripple.
  is_lost =
    pulse.find(to_recording(rippled), plain.steady) != pulse.find(to_recording(rows), plain.steady)
  if not is_tall and (is_lost or battery.step > 1250) { return }

  expect outcome(rippled, engine.cylinders, :once) == outcome(rows, engine.cylinders, :once)
}

test "a voltage whose dips are two steps of 2 V is no pulse" {
  rig = Rig { cylinders: 2, leaking: 0, flywheel: 1, wait: 0, has_release: false, seed: 0 }
  battery = Battery { falls: true, step: 1994, offset: 1, sag: 0 }
  rows = rig.rows(rig.seals(0.4), has_pulse: false, least_wait: 0.1)
  expect analyzed(rows.map(row => Row { ..row, pulse: battery.volts(row) }), 2).timing == :no_pulse
}

const leaky_twin = Engine { heights: [0.5, 1], noise: 0.3, sag: 0, idle: 1, pulse_lead: none }

test "a voltage is no pulse, however late it begins, unless it has two values and shows the rest" {
  (start, end) = each((0.0, 9.0), (2.5, 9.0), (2.5, 6.9))
  rows = leaky_twin.rows().filter(row => start <= row.time < end)

  // The second is a single step, which only the taller hump reaches.
  is_coarse = each(false, true)
  with_volts = rows.map(row => {
    steps = if is_coarse {
      if row.current > 160 { 1.0 } else { 0.0 }
    } else {
      (row.current / 32).floor()
    }

    Row { ..row, pulse: 12.6 - 0.2 * steps }
  })

  timing = if is_coarse and start == 0 { Timing.timed } else { Timing.no_pulse }
  expect analyzed(marked(with_volts, each(185.0, 999.0)), 2).timing == timing
}

test "a spike is a pulse only if its column leaps by more than the current says" {
  rows = Spike { amps: 400 }.at_pulses(Engine { ..leaky_twin, pulse_lead: 0.1 }.rows())
  (pulse_share, timing) = each((0.0, Timing.no_pulse), (1.0, Timing.timed))
  with_volts =
    rows.map(row => Row { ..row, pulse: 12.6 - 0.01 * row.current - pulse_share * row.pulse })
  expect analyzed(with_volts, 2).timing == timing
}

test "a pickup that reads nothing until the key is turned still counts" {
  rows = Engine { ..leaky_twin, heights: [1, 0.5], pulse_lead: 0.04 }.rows()
  switched = rows.map(row => Row { ..row, pulse: if row.current > 50 { 5 - row.pulse } else { 0 } })
  expect analyzed(switched, 2).timing == :timed
}

type Wiring = rises | drops | drops_after_key
type PulseLength = Int where 1 <= it <= 40

// A pickup on a digital input, which reads `low` or 5 more.
data Pickup { wiring: Wiring, milliseconds: PulseLength, low: i8 }

// Replaces the pulses with its own, which begin at the same rows. The key is turned at `key`.
fn Pickup.fitted_to(self, rows: [Row], key: F64) -> List<Row> {
  var fitted = List<Row>(), spark = -1.0
  for at, row in rows {
    if at > 0 and row.pulse > rows[at - 1].pulse { spark = row.time }

    is_spark = row.time - spark < F64(@milliseconds) / 1000
    is_high = match @wiring {
      :rises => is_spark
      :drops => not is_spark
      :drops_after_key => row.time >= key and not is_spark
    }

    fitted.push(Row { ..row, pulse: F64(@low) + if is_high { 5.0 } else { 0.0 } })
  }

  fitted
}

test "with the rest recorded, an on/off pickup counts, whatever its wiring and its pulse's length" (
  rig: Rig,
  pickup: Pickup,
  drawn: SparkDegrees,
  is_dead: Bool,
  is_wasted: Bool,
) {
  set_time_limit(120s)
  engine = Rig { ..rig, cylinders: each(2, rig.cylinders) }
  spark = if is_wasted and engine.cylinders % 2 == 0 { Spark.wasted } else { Spark.once }

  // An early spark is often at the hump's tip, where a voltage would move too.
  cranked = crank(
    engine.seals(if is_dead { 0 } else { 0.5 }),
    engine.inertia(),
    wastes_spark: spark == :wasted,
    spark_advance: F64(each(drawn, 20, 30)).to_radians(),
  )

  rows = with_idle(cranked, before: 1, after: if engine.has_release { 0.5 } else { 0 })
  fitted = pickup.fitted_to(rows, key: 1)
  analysis = analyze(to_recording(fitted), engine.cylinders, spark)
  plain = analyze(to_recording(rows), engine.cylinders, spark)
  expect analysis.timing != :no_pulse
  expect analysis.timing == plain.timing and analysis.findings == plain.findings
}

// Holds the current at a level or off the scale, and the pulse at a level, for a number of rows.
data Damage { at: u16, rows: u8, current: i16, pulse: i8, is_marked: Bool }

test "a damaged recording is judged or refused, and never panics" (
  damages: List<Damage>,
  cylinders: Cylinders,
  cut: u16,
) {
  var rows = Engine { ..weak_four, rate: 100 }.rows()
  for damage in damages {
    first = Int(damage.at) % rows.size
    for edit row in rows[first..min(first + Int(damage.rows), rows.size)] {
      row = Row { ..row, current: F64(damage.current), pulse: F64(damage.pulse) }
      if damage.is_marked { row.current = mark }
    }
  }

  rows.truncate(rows.size - Int(cut) % rows.size)
  parsed = reader.parse(to_csv(rows)) catch :only_marks { return }
  _ = analyze(parsed, cylinders) catch _ { return }
}
