import ./engines { Row, to_recording, to_trace }

// A long break in the rows makes the trace's interval that long.
test "a cycle may be briefer than the trace's interval" {
  burst = List.filled_by(1000, ms => Row {
    time: F64(ms) / 1000,
    current: 100,
    pulse: if ms % 60 == 30 { 5 } else { 0 },
  })

  rows = burst + [Row { time: 90, current: 100, pulse: 0 }]
  (recorded, whole) = (to_recording(rows), to_trace(rows))
  pulses = pulse.find(recorded, whole.span()) else panic("it's steady")
  signal = Signal {
    rows: recorded.rows,
    whole,
    steady: whole,
    sensor: Sensor { rest: 0, is_reversed: false },
    logger: Steps.of(recorded.rows.currents),
  }

  expect not follows_current(recorded, signal, pulses)
}
