// Made-up recordings for the tests, with humps whose true heights are known.
import math { pi }
import random
import ./reader
import ./recording { Recording }
import ./trace { Trace }

pub data Engine {
  heights: List<F64>,  // Of each hump in firing order, where a sound one is 1.
  rpm: F64 = 200,
  ripple: F64 = 40,         // Amps in a sound hump.
  surge: F64 = 400,         // Amps.
  surge_decay: F64 = 0.12,  // Seconds.
  sag: F64 = 0.1,           // The share of the current and of the speed that's lost by the end.
  noise: F64 = 0,           // Amps.
  idle: F64 = 0.5,          // Seconds before and after cranking.
  seconds: F64 = 6,         // Of cranking.
  rate: Int = 500,          // Rows a second.
  pulse_lead: F64? = 0.1,   // Slots from the pulse to cylinder 1's peak, or none for no pulse.
  wastes_spark: Bool = false,
  seed: Int = 1,
  lapses: List<Lapse> = [],
}

pub const sound_four = Engine { heights: [1, 1, 1, 1] }
pub const weak_four = Engine { heights: [1, 1, 0.6, 1] }

// One hump that doesn't have its usual height, as when a valve sticks now and then.
pub data Lapse { cycle: Int, slot: Int, height: F64 }

pub data Row { time: F64, current: F64, pulse: F64 }

// How many slots have gone by. Cylinder 1 peaks at 0.5.
fn Engine.slots_turned(self, elapsed: F64) -> F64 {
  slots_a_second = @rpm / 120 * F64(@heights.size)
  1.3 + slots_a_second * elapsed * (1 - @sag * elapsed / @seconds / 2)
}

// Which cycle is under way at a time in the recording.
pub fn Engine.cycle_at(self, time: F64) -> Int {
  (@slots_turned(time - @idle) / F64(@heights.size)).floor().to_int() else panic("it's small")
}

fn Engine.row(self, time: F64) -> Row {
  elapsed = time - @idle
  if elapsed < 0 or elapsed > @seconds { return Row { time, current: 0, pulse: 0 } }

  count = F64(@heights.size)
  turned = @slots_turned(elapsed)
  slot = turned.floor_mod(count).floor().to_int() else panic("it's small")
  lapse = @lapses.first_where(each => each.slot == slot and each.cycle == @cycle_at(time))
  hump = @ripple * (lapse?.height else @heights[slot]) * (pi * turned).sin().powi(2)
  surge = @surge * (-elapsed / @surge_decay).exp()
  between_sparks = if @wastes_spark { count / 2 } else { count }
  is_pulse =
    @pulse_lead is some(lead) and (turned - 0.5 + lead).floor_mod(between_sparks) < 0.02 * count
  Row {
    time,
    current: (130 + hump) * (1 - @sag * elapsed / @seconds) + surge,
    pulse: if is_pulse { 5 } else { 0 },
  }
}

pub fn Engine.rows(self) -> List<Row> {
  var rng = random.new(@seed), rows = List<Row>()
  count = ((@seconds + 2 * @idle) * F64(@rate)).to_int() else panic("it's small")
  for at in 0..count {
    row = @row(F64(at) / F64(@rate))
    rows.push(Row { ..row, current: row.current + @noise * rng.normal() })
  }

  rows
}

// An infinite current is written as `mark`.
pub fn to_csv(rows: [Row], mark: Str = "inf") -> Text {
  lines = rows.map(row => "{row.time},{row.current},{row.pulse}\n")
  "time,current,pulse\n" + lines.join("").replace("inf", mark)
}

pub fn to_recording(rows: [Row]) -> Recording {
  reader.parse(to_csv(rows)) catch e { panic("{e.message()}") }
}

pub fn to_trace(rows: [Row]) -> Trace {
  Trace.resample(rows.map(row => row.time), rows.map(row => row.current))
}

const dry_csv: Str = embed "../examples/dry.csv"
const oiled_csv: Str = embed "../examples/oiled.csv"

fn rows_of(text: Str) -> List<Row> {
  parsed = reader.parse(text) catch e { panic("{e.message()}") }
  List.filled_by(parsed.rows.times.size, at => Row {
    time: parsed.rows.times[at],
    current: parsed.rows.currents[at],
    pulse: parsed.pulse[at],
  })
}

// The README's engine, in which the third to fire is weak, and recovers with oil.
pub fn dry_example() -> List<Row> { rows_of(dry_csv) }
pub fn oiled_example() -> List<Row> { rows_of(oiled_csv) }
