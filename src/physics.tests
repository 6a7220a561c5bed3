// A second source of recordings, which assumes nothing about humps: a DC motor turns a flywheel
// against the air in each cylinder. Its speed varies within a cycle, and its strokes overlap.
import math { pi, tau }
import random
import ./engines { Row }

const compression_ratio = 8.5
const valve_closes = 2.3  // Radians before the top of the stroke.
const tick = 0.0005       // Seconds.

// As a share of the swept volume, at an angle from the top of the stroke.
fn volume(angle: F64) -> F64 {
  1 / (compression_ratio - 1) + (1 - angle.cos() + 0.14 * angle.sin().powi(2)) / 2
}

// The torque of a cylinder that seals, in newton meters for each liter. The air cools, so it gives
// back less than it took.
fn air_torque(crank_angle: F64) -> F64 {
  angle = (crank_angle + tau).floor_mod(2 * tau) - tau
  if angle.abs() > valve_closes { return 0 }

  bars = (volume(valve_closes) / volume(angle)).pow(1.3) - 1
  leverage = angle.sin() * (1 + 0.28 * angle.cos()) / 2
  100 * bars * leverage * if angle > 0 { 0.85 } else { 1.0 }
}

// Cranks for 6 s. `seals` is the share of its pressure that each cylinder holds, in firing order,
// and `flywheel` is a four's inertia in kg m². A larger engine gets more of everything.
// A wasted spark comes at the top of the exhaust stroke too.
pub fn crank(
  seals: [F64],
  flywheel: F64,
  has_pulse: Bool = true,
  wastes_spark: Bool = false,
  spark_advance: F64 = 0.14,  // Radians before the top of the stroke.
  volts: F64 = 11,
) -> List<Row> {
  between_sparks = if wastes_spark { tau } else { 2 * tau }
  count = F64(seals.size)
  scale = max(count / 5, 1)
  liters = if seals.size <= 6 { 0.45 } else { 0.6 }
  torque_per_amp = 0.33 * scale.sqrt()
  ohms = 0.022 / scale.sqrt()

  var rng = random.new(1), rows = List<Row>(), angle = 1.0, speed = 0.0
  for at in 0..12_000 {
    time = F64(at) * tick
    current = max((volts - 0.15 * time - torque_per_amp * speed) / ohms, 0)
    var torque = torque_per_amp * current - 35 * scale
    for slot, seal in seals {
      torque += seal * liters * air_torque(angle - F64(slot) * 4 * pi / count)
    }

    speed = max(speed + torque / (flywheel * scale) * tick, 0)
    angle += speed * tick

    is_spark = has_pulse and (angle + spark_advance).floor_mod(between_sparks) < 0.1
    if at % 2 == 0 {
      rows.push(Row {
        time,
        current: current + 3 * rng.normal(),
        pulse: if is_spark { 5 } else { 0 },
      })
    }
  }

  rows
}

// Adds the rows from before the key is turned, and from after it's let go.
pub fn with_idle(rows: [Row], before: F64, after: F64) -> List<Row> {
  var rng = random.new(2), all = List<Row>()
  step = rows[1].time - rows[0].time
  first = (before / step).round().to_int() else panic("it's small")
  end = rows.size + ((after / step).round().to_int() else panic("it's small"))
  for at in -first..end {
    row = rows.get(at) else Row { time: 0, current: 3 * rng.normal(), pulse: 0 }
    all.push(Row { ..row, time: F64(first + at) * step })
  }

  all
}

// The cylinders in the `leaking` slots hold `seal` of their pressure, and the rest hold all of it.
pub fn seals_with(cylinders: Size, leaking: [Int], seal: F64) -> List<F64> {
  List.filled_by(cylinders, slot => if leaking.has(slot) { seal } else { 1 })
}

// The spark comes `degrees` before the top of the stroke.
pub fn sparked(seals: [F64], flywheel: F64, volts: F64, degrees: Int) -> List<Row> {
  rows = crank(seals, flywheel, spark_advance: F64(degrees).to_radians(), volts: volts)
  with_idle(rows, before: 1, after: 0)
}

// A simulated twelve in which each cylinder holds 88% or more, but for the third to fire.
pub fn uneven_twelve(third: F64, has_pulse: Bool = true) -> List<Row> {
  seals = [1, 0.88, third, 1, 0.95, 0.97, 0.94, 0.93, 1, 0.98, 0.88, 0.96]
  with_idle(crank(seals, flywheel: 0.25, has_pulse), before: 1, after: 0.5)
}
