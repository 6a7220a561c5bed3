// Turns the rows of a recording into the starter's current, and finds the steady cranking in it.
import ./cranking
import ./refusal { Refusal }
import ./rows { Rows }
import ./sensor { Sensor }
import ./spikes
import ./steps { Steps }
import ./trace { Trace }

// The current, with its spikes' bulges taken out. It's kept in two forms. The traces are evenly
// spaced and rise from 0 at rest, which suits following its shape. But they average the rows and
// fill in their gaps, so the logger's steps, a pile at its limit and a stall show only in the rows.
pub data Signal {
  rows: Rows,
  whole: Trace,
  steady: Trace,  // The part of `whole` that's steady cranking.
  sensor: Sensor,
  logger: Steps,
}

// In seconds. No engine's humps can be followed in samples that are further apart.
const longest_usable_interval = 0.1

pub fn Signal.of(raw: Rows) -> Signal {
  resampled = Trace.resample(raw.times, raw.currents)
  if resampled.interval > longest_usable_interval {
    fail Refusal.rows_too_far_apart(resampled.interval)
  }

  logger = Steps.of(raw.currents)
  bulges = spikes.find_bulges(resampled, logger.size)
  readings = spikes.bridged(resampled, bulges)

  // A reading that's carried over marks is so still that it could pass for the sensor's rest.
  off_scale = spikes.longer_marks(raw)
  sensor = Sensor.of(readings.without(off_scale) else fail Refusal.clipped)
  whole = sensor.currents(readings)
  steady = cranking.steady_part(whole, off_scale) else {
    // If even the troughs are off the scale, the marks hide all of the cranking.
    is_hidden = off_scale.any(span => span.length() > cranking.longer_than_a_surge)
    fail if is_hidden { Refusal.clipped } else { Refusal.not_cranking }
  }

  Signal { rows: raw.mended(bulges, readings, logger), whole, steady, sensor, logger }
}

// Steady cranking with the rest of its spikes out too, which is what the humps are measured in.
pub fn Signal.humps(self) -> Trace {
  spikes.without_leftovers(spikes.bridged(@steady, spikes.find_marked(@rows)))
}
