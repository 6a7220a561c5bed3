// Tells a column that only follows the current, as a battery's voltage does, from a timing pulse.
//
// A voltage can dip just once in each cycle, at the tip of the tallest hump, and a spark can come
// there too. But the voltage also moves with the key and the surge. So does a pulse's column if it
// has ripple, but then its pulses leap clear of that.
import ./pulse { Pulses }
import ./recording { Recording }
import ./sensor { Sensor }
import ./signal { Signal }
import ./spikes
import ./steps { Steps }
import ./timed
import ./trace { Span, Trace, mean, median, quantile, top }

// The current at one sample of a trace, and the column's level then. It's marked if it was off the
// scale.
data Sample { time: F64, current: F64, level: F64, is_marked: Bool }

fn samples_of(currents: Trace, recording: Recording) -> List<Sample> {
  var samples = List<Sample>(), row = 0
  for at, current in currents.values {
    time = currents.time_of(at)
    while row + 1 < recording.rows.times.size
        and recording.rows.times[row] < time - currents.interval / 2 {
      row += 1
    }

    samples.push(Sample { time, current, level: recording.pulse[row], is_marked: false })
  }

  for span in spikes.longer_marks(recording.rows) {
    end = min(currents.index_of(span.end) + 1, samples.size)
    for at in currents.index_of(span.start)..end { samples[at].is_marked = true }
  }

  samples
}

fn during(span: Span, samples: [Sample]) -> [Sample] {
  first = samples.partition_point(sample => sample.time < span.start)
  samples[first..samples.partition_point(sample => sample.time <= span.end)]
}

fn usual_level(samples: [Sample]) -> F64 { median(samples.map(sample => sample.level)) }

// How far the level moves from the `count` lowest currents to the `count` highest.
fn movement(samples: [Sample], count: Int) -> F64 {
  if samples.is_empty() { return 0 }

  ranked = samples.sorted_by(sample => sample.current)
  (usual_level(ranked.last_items(count)) - usual_level(ranked.first_items(count))).abs()
}

// In seconds. The surge, the rest and a hump's tip count only if they last this long, since a spark
// covers less than half of it.
const least_time = 0.025

// The starter is off under this share of the cranking current.
const resting_share = 0.1

// Whether the column moves by more than `least` where the current is at its highest or its lowest.
fn moves_with_current(samples: [Sample], steady: Trace, cycles: [Span], least: F64) -> Bool {
  count = max(steady.samples_in(least_time), 1)
  cranked = during(steady.span(), samples)
  (cranking, load, tops) = (usual_level(cranked), median(steady.values), top(steady.values))

  // A pickup that the key switches on differs at rest too, but not in the way that its pulses say.
  rest = samples.filter(sample => {
    sample.current < resting_share * load
      and not sample.is_marked
      and not steady.span().has(sample.time)
  })

  if rest.size >= count {
    rise = cranking - usual_level(rest)
    pulsed = cranked.filter(sample => not sample.level.is_near(cranking, least))
    trend = pulsed.sum(sample => (sample.level - cranking) * (sample.current - load))
    if rise.abs() > least and rise * trend >= 0 { return true }
  }

  surge = samples.filter(sample => {
    sample.time < steady.start and (sample.current > tops or sample.is_marked)
  })

  if surge.size >= count {
    return not usual_level(surge.first_items(2 * count)).is_near(cranking, least)
  }

  // That leaves the humps' tips. As the battery sags, they may show in only some of the cycles.
  quantile(cycles.map(cycle => movement(during(cycle, samples), count)), 0.75) > least
}

// How far the level moves for each unit of current, by least squares.
fn slope_of(samples: [Sample]) -> F64 {
  usual = mean(samples.map(sample => sample.current))
  samples.sum(sample => (sample.current - usual) * sample.level)
    / samples.sum(sample => (sample.current - usual).powi(2))
}

// In seconds. A spark covers half of its height within this, and a hump doesn't.
const leap_time = 0.004

// Noise can move a voltage by two of its steps from one row to the next.
const flicker_steps = 2.5

// A voltage leaps too if the current does. It's then within this share of what the slope says, and
// a step.
const slope_tolerance = 0.1

// Returns the row just before the pulse that begins at `time`, and the one that it leaps to.
fn leap_at(time: F64, recording: Recording) -> (Int, Int) {
  (first, end) =
    recording.rows.range_in(Span { start: time - leap_time / 2, end: time + leap_time / 2 })
  before = max(first - 1, 0)
  distances = recording.pulse[first..end].map(level => (level - recording.pulse[before]).abs())
  (before, first + (distances.find_max_by(distance => distance) else panic("it has the pulse")))
}

// Whether most of the pulses begin with a leap of more than `least` that isn't the current's.
fn leaps_clear(
  recording: Recording,
  sensor: Sensor,
  slope: F64,
  pulses: Pulses,
  least: F64,
) -> Bool {
  step = Steps.of(recording.pulse).size
  leaps = pulses.times.count(time => {
    (before, after) = leap_at(time, recording)
    leap = recording.pulse[after] - recording.pulse[before]
    amps = sensor.current(recording.rows.currents[after])
      - sensor.current(recording.rows.currents[before])
    leap.abs() > max(least, flicker_steps * step)
      and not leap.is_near(slope * amps, slope_tolerance * leap.abs() + step)
  })

  2 * leaps > pulses.times.size
}

// The `pulses` were found in the signal's steady part.
pub fn follows_current(recording: Recording, signal: Signal, pulses: Pulses) -> Bool {
  samples = samples_of(signal.whole, recording)
  cranking = usual_level(during(signal.steady.span(), samples))
  cycles = timed.between_pulses(pulses)
  height = median(cycles.map(cycle => {
    (first, end) = recording.rows.range_in(cycle)
    recording.pulse[first..end].map(level => (level - cranking).abs()).max()
      else panic("it has a pulse")
  }))

  // A voltage's pulse may be two of its steps high, and then a move of one has to count.
  if not moves_with_current(samples, signal.steady, cycles, least: height / 3) { return false }

  slope = slope_of(samples.filter(sample => not sample.is_marked))
  not leaps_clear(recording, signal.sensor, slope, pulses, least: height / 2)
}
