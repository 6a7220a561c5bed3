// Works out what a sensor reads when no current flows, and which way the current moves it.
import ./cranking { noise_width }
import ./trace { Trace, mean, median, quantile, top }

// It's a guess if the recording didn't show the sensor at rest.
pub data Sensor { rest: F64, is_reversed: Bool, is_guess: Bool = false }

// The current in the sensor's own unit, which is 0 at rest and rises as the starter draws more.
pub fn Sensor.current(self, reading: F64) -> F64 {
  if @is_reversed { @rest - reading } else { reading - @rest }
}

pub fn Sensor.currents(self, readings: Trace) -> Trace {
  Trace { ..readings, values: readings.values.map(reading => @current(reading)) }
}

// Two shares of the farthest that the reading ever gets from its opening level. Within the first
// it's at rest. Beyond the second, it's the starter that's on, and not just the ignition.
const resting_share = 0.05
const starter_share = 1.0 / 3

// Within `surge_time` seconds of the key, any start reaches `least_start` times the cranking
// current, and a surge that isn't cut off passes `least_surge` times the tops of the humps.
const surge_time = 0.1
const least_start = 0.7
const least_surge = 1.2

// In `switch_time` seconds, the key switches on more than this share of the cranking current.
const switch_time = 0.005
const switched_share = 0.3

// In seconds. README.md asks for a full one, of which the first rows are lost as possible strays.
const long_wait = 0.95

// The current, supposing that the trace opens at rest and that the key is turned at the index
// `key`. If it really opens in the surge or among the humps, this won't look like a start.
data Start { sensor: Sensor, trace: Trace, key: Int, steady: Trace }

// How far the values move in each stretch of this many samples.
fn changes(values: [F64], samples: Int) -> List<F64> {
  List.filled_by(values.size, at => (values[at] - values[max(at - samples, 0)]).abs())
}

// The side of a hump and the fall of a surge are both more gradual than the key.
fn Start.is_sudden(self) -> Bool {
  samples = max(@trace.samples_in(switch_time), 1)
  least = max(switched_share * median(@steady.values), 2 * top(changes(@steady.values, samples)))
  across_key = @trace.values.first_items(@key + samples).last_items(2 * samples)
  changes(across_key, samples).any(change => change > least)
}

// How far the values range, but for this share of them at each end.
fn spread(values: [F64], ignored: F64 = 0.05) -> F64 {
  quantile(values, 1 - ignored) - quantile(values, ignored)
}

// A short wait could be a flat slot or a cut-off top, so it has to end suddenly. A long one has to
// be stiller than what follows, or it's cranking, and the jump that ends it is the key's release.
fn Start.waits_for_key(self) -> Bool {
  first = @key - @trace.samples_in(long_wait)
  if first < 0 { return @is_sudden() }

  waiting = spread(@trace.values[first..@key])
  ripple = spread(@steady.values)
  if waiting < ripple / 2 { return true }

  // A sensor that's stuck at its limit is as still as one at rest, but is less likely to read zero.
  level = median(@steady.values)
  is_stuck = waiting < level / 10 and not level.is_near(@sensor.current(0), level / 10)
  (waiting < ripple or is_stuck) and @is_sudden()
}

// Whether the trace ends at the level that it waited at, and cranking keeps well clear of that.
fn Start.returns_to_rest(self) -> Bool {
  troughs = quantile(@steady.values, 0.1)
  wait: List<F64> = [0] + @trace.values[..@key / 2]

  // If a hump reaches that level, it's the sensor's limit and not its rest. The later rows can't
  // show this, since they may run on past the key's release.
  nearest = quantile(@steady.values[..@steady.values.size.ceil_div(2)], 0)
  troughs > top(@steady.values) / 4
    and nearest > troughs / 10
    and spread(wait) < troughs / 10
    and @trace.values[@trace.values.size - 1].abs() < troughs / 10
}

fn Start.is_believable(self) -> Bool {
  cranking_current = median(@steady.values)
  lowest = quantile(@trace.smoothed(noise_width).values, 0)
  surge = quantile(@trace.values[@key..].first_items(@trace.samples_in(surge_time)), 1)

  // A starter only adds to the current. It comes on soon after the key, and not before.
  if lowest <= -cranking_current / 2 { return false }
  if surge < least_start * cranking_current or @steady.start < @trace.time_of(@key) { return false }

  // The surge is the surest sign, but a sensor at the end of its range doesn't show it.
  surge > least_surge * top(@steady.values) or @waits_for_key() or @returns_to_rest()
}

// Returns none unless the readings rest near `opening` until the key is turned.
fn resting_at(opening: F64, readings: Trace) -> Sensor? {
  distances = readings.values.map(reading => (reading - opening).abs())
  farthest = try distances.max()
  key = try distances.find_where(distance => distance > starter_share * farthest)
  resting = [opening]
    + readings.values[..key].filter(reading => reading.is_near(opening, resting_share * farthest))

  // If zero is within the noise, the sensor was zeroed, and that's more exact than a median.
  is_zeroed = quantile(resting, 0) <= 0 <= quantile(resting, 1)
  sensor = Sensor {
    rest: if is_zeroed { 0 } else { median(resting) },
    is_reversed: readings.values[key] < opening,
  }

  trace = sensor.currents(readings)
  start = Start { steady: try cranking.steady_part(trace), sensor, trace, key }
  if start.is_believable() { sensor } else { none }
}

// The first row or two may be strays, or may be all that was recorded before the key.
fn shown_by_key(readings: Trace) -> Sensor? {
  clean = readings.without_strays()
  resting_at(clean.values[0], clean) else resting_at(readings.values[0], clean)
}

// A wait is still if no more than this share of it is disturbed.
const disturbed_share = 0.1

// Whether the starter was switched on between a wait and the second that begins at `cranked`. A
// surge that's cut off can be as still as a wait, but the current only creeps away from that.
fn is_switched_on(currents: Trace, cranked: Int) -> Bool {
  second = currents.samples_in(long_wait)
  tops = top(currents.values[cranked..cranked + second])
  start = currents.values[second..cranked]
  if start.any(current => current > least_surge * tops) { return true }

  // With no surge to show, it still has to go straight from rest to near the tops of the humps.
  reached = start.find_where(current => current > 0.9 * tops) else return false
  earlier = currents.values[..second + reached - currents.samples_in(2 * surge_time)]
  mean(earlier.last_items(second / 2)) < tops / 10
}

// A trace that opens with a still second rests at that level, and the starter is the first thing
// that keeps it rippling well away from there. So no glitch, other load or later jolt matters.
fn shown_by_wait(readings: Trace) -> Sensor? {
  lasting = readings.lasting()
  second = lasting.samples_in(long_wait)
  seconds = lasting.values.chunks(second).list()
  rest = median(seconds[0])
  stillness = spread(seconds[0], disturbed_share)
  farthest = try lasting.values.map(reading => (reading - rest).abs()).max()

  // A second is all cranking only if those on both sides of it ripple too.
  for at in 2..seconds.size - 1 {
    ripples = seconds[at - 1..at + 2].all(each => spread(each, disturbed_share) > 2 * stillness)
    load = median(seconds[at]) - rest
    if ripples and load.abs() > resting_share * farthest {
      sensor = Sensor { rest, is_reversed: load < 0 }
      if is_switched_on(sensor.currents(lasting), cranked: at * second) { return sensor }
    }
  }

  none
}

// Unless the wait or the key shows otherwise, a sensor rests at zero, and is on backwards if it
// reads negative. Squaring keeps a small offset during a long idle from outvoting the starter.
pub fn Sensor.of(readings: Trace) -> Sensor {
  shown_by_wait(readings) else shown_by_key(readings) else Sensor {
    rest: 0,
    is_reversed: readings.values.sum(reading => reading * reading.abs()) < 0,
    is_guess: true,
  }
}
