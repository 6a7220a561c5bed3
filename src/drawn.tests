// The kinds of value, and the whole engines, that tests draw at random.
import random
import ./analysis { Analysis, weak_slots }
import ./engines { Engine, Row }
import ./physics { crank, seals_with, with_idle }

pub type Cylinders = Int where 2 <= it <= 12
pub type Pairs = Int where 1 <= it <= 6
pub type Rpm = Int where 120 <= it <= 320
pub type Percent = Int where 0 <= it <= 100
pub type SparkDegrees = Int where -5 <= it <= 30
pub type Amps = Int where -600 <= it <= 600
pub type CutPercent = Int where 1 <= it <= 15
pub type SpikeLength = Int where 1 <= it <= 5
pub type SpikeRate = Int where 1 <= it <= 20

// Takes a hump's height that's low up to nine cylinders, and gives one that's as low for any
// number.
pub fn as_low(height: F64, cylinders: Size) -> F64 {
  if cylinders < 10 { height } else { height * 50 / 80 }
}

// Any engine with one weak cylinder, recorded from before the key is turned.
pub data Session {
  cylinders: Cylinders,
  rpm: Rpm,
  weak: u8,
  sag: Percent,
  wait: Percent,
  has_pulse: Bool,
  has_release: Bool,
  seed: u16,
}

pub fn Session.slot(self) -> Int { Int(@weak) % @cylinders }

pub fn Session.rows(self, least_wait: F64 = 0.01, rate: Int = 500) -> List<Row> {
  engine = Engine {
    heights: seals_with(@cylinders, [@slot()], as_low(0.5, @cylinders)),
    rpm: F64(@rpm),
    sag: 0.15 * F64(@sag) / 100,
    noise: 1,
    seconds: 8,
    idle: least_wait + 12 * (F64(@wait) / 100).powi(3),
    pulse_lead: if @has_pulse { 0.1 } else { none },
    seed: @seed,
    rate,
  }

  engine.rows().filter(row => @has_release or row.time < engine.idle + engine.seconds)
}

pub fn Session.is_found_in(self, analysis: Analysis) -> Bool {
  if @has_pulse { weak_slots(analysis) == [@slot()] } else { weak_slots(analysis).size == 1 }
}

// Any simulated engine. As in a real one, its sound cylinders aren't all alike.
pub data Rig {
  cylinders: Cylinders,
  leaking: u8,
  flywheel: Percent,
  wait: Percent,
  has_release: Bool,
  seed: u16,
}

pub fn Rig.slot(self) -> Int { Int(@leaking) % @cylinders }

// The leaking cylinder holds `seal` of its pressure, and each other has lost up to `wear` of it.
pub fn Rig.seals(self, seal: F64, wear: F64 = 0.05) -> List<F64> {
  var rng = random.new(@seed)
  var seals = List.filled_by(@cylinders, _ => 1 - wear * rng.float())
  seals[@slot()] = min(seals[@slot()], seal)
  seals
}

pub fn Rig.inertia(self) -> F64 { 0.15 + 0.25 * F64(@flywheel) / 100 }

pub fn Rig.rows(self, seals: [F64], has_pulse: Bool = true, least_wait: F64 = 0) -> List<Row> {
  with_idle(
    crank(seals, @inertia(), has_pulse),
    before: least_wait + F64(@wait) / 100,
    after: if @has_release { 0.5 } else { 0 },
  )
}

pub fn Rig.is_found_in(self, analysis: Analysis) -> Bool {
  analysis.timing == :timed and weak_slots(analysis) == [@slot()]
}
