import ./edits { changed, lagged, limited, sensed }
import ./engines { Engine, Row, dry_example, to_trace, weak_four }
import ./physics { crank }

const four = Engine { ..weak_four, noise: 1, rate: 200 }
const zeroed = Sensor { rest: 0, is_reversed: false, is_guess: true }

fn sensor_of(rows: [Row]) -> Sensor { Sensor.of(to_trace(rows)) }

// Whether a logger whose counts fall from 512 is recognized in these rows.
fn shows_its_sensor(rows: [Row]) -> Bool {
  found = sensor_of(sensed(rows, rest: 512, gain: -1))
  found.is_reversed and found.rest.is_near(512, 10)
}

test "a clamp that's on backwards gives the same trace" {
  rows = Engine { ..four, noise: 0, idle: each(0.0, 0.5, 400.0), rate: 100 }.rows()
  backwards = to_trace(sensed(rows, rest: 0, gain: -1))
  expect Sensor.of(backwards).currents(backwards) == to_trace(rows)
}

test "one row before the key is enough, even if the surge is cut off" {
  limit = each(130.0, 250.0, 999.0)
  rows = limited(dry_example(), limit, noise: 0)
  expect shows_its_sensor(rows[each(0, 27, 28, 29, 30)..])
}

test "a slow sensor with a cut-off surge is recognized by a long wait, or by the release" {
  (idle, end) = each((1.5, 7.0), (0.5, 9.0))
  rows = Engine { ..four, idle }.rows().filter(row => row.time < end)
  expect shows_its_sensor(rows.map(row => Row {
    ..row,
    current: min(row.current, 190) * ((row.time - idle) / 0.06).clamp(0, 1),
  }))
}

test "a wait of exactly one second is a long one" {
  engine = Engine { ..four, idle: 1, rate: each(200, 500, 1000) }
  rows = limited(engine.rows().filter(row => row.time < 7), 180)
  for lag in 1..=40 { expect shows_its_sensor(lagged(rows, F64(lag) / 1000)) }
}

test "neither the ignition, a stray first row nor a false start hides the key" {
  rows = Engine { ..four, idle: 3 }.rows()
  (start, end, amps) = each((2.5, 99.0, 8.0), (0.0, 0.007, -900.0), (1.0, 1.2, 450.0))
  expect shows_its_sensor(changed(rows, start, end, row => Row {
    ..row,
    current: row.current + amps,
  }))
}

test "a recording that begins after the key is taken to rest at zero" {
  limit = each(130.0, 250.0, 999.0)
  rows = limited(dry_example(), limit, noise: 0)
  for first in 31..200 by 3 { expect sensor_of(rows[first..]) == zeroed }
}

test "a cut-off surge isn't taken for rest because the last hump is cut off too" {
  seals = List.filled_by(each(2, 8, 12), slot => if slot == 1 { 0.0 } else { 1.0 })
  rows = crank(seals, flywheel: each(0.15, 0.25, 0.4))
  limit = quantile(rows[750..].map(row => row.current), each(0.995, 0.98, 0.95))
  last = rows.find_last_where(row => row.current > limit) else panic("a hump is cut off")
  expect sensor_of(limited(rows[..last + 1], limit)) == zeroed
}

test "letting go of the key isn't taken for turning it" {
  rows = Engine { ..four, ripple: each(5.0, 40.0), sag: each(0.0, 0.25), idle: 8 }.rows()
  for first in 1800..1920 by 8 { expect sensor_of(rows[first..]) == zeroed }
}

test "a surge that's cut off for a whole second isn't taken for the wait" {
  rows = Engine { ..four, ripple: 10, surge_decay: 0.3, sag: each(0.0, 0.2), idle: 1 }.rows()
  cut = limited(rows, each(145.0, 150.0))
  expect sensor_of(cut.filter(row => row.time > 1.02)) == zeroed
  expect shows_its_sensor(cut.filter(row => row.time > 0.95))
}
