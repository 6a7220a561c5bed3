// Finds the humps in steady cranking, and measures them.
//
// Everything here compares the current with its own value a moment before and after. That's what
// removes the battery's sag, which moves all of them together.
import ./trace { Trace, quantile }

// A peak has to rise and fall by this share of the usual ripple. Less than that is flat.
const min_prominence = 0.15

// A hump is smoothed over this share of its slot, which keeps nearly all of its height.
pub const smoothing_share = 1.0 / 6

// Two passes take out brush noise and mains hum much better than one.
pub fn denoised(trace: Trace, slot_length: F64) -> Trace {
  width = slot_length * smoothing_share
  trace.smoothed(width).smoothed(width)
}

// How far the current swings within a slot. The upper quartile still finds a hump when most
// cylinders are dead.
pub fn usual_ripple(trace: Trace, slot_length: F64) -> F64 {
  swings = trace.values.chunks(max(trace.samples_in(slot_length), 1))
    .map(chunk => { quantile(chunk, 1) - quantile(chunk, 0) })
  quantile(swings, 0.75)
}

// Returns the index of each value that stands more than `prominence` above the lowest value on
// each side, as far as the next peak.
fn peaks(values: [F64], prominence: F64) -> List<Int> {
  var found = List<Int>(), extreme = 0, is_rising = false
  for at, value in values {
    gain = if is_rising { value - values[extreme] } else { values[extreme] - value }
    if gain > 0 {
      extreme = at
    } else if -gain > prominence {
      if is_rising { found.push(extreme) }
      is_rising = not is_rising
      extreme = at
    }
  }

  found
}

// The fewest amps that count as a hump, in a denoised trace.
pub fn least_hump(trace: Trace, slot_length: F64) -> F64 {
  min_prominence * usual_ripple(trace, slot_length)
}

// Returns the time of each hump's peak, in a denoised trace.
pub fn find(trace: Trace, slot_length: F64) -> List<F64> {
  peaks(trace.values, least_hump(trace, slot_length)).map(at => trace.time_of(at))
}

// How far the current at `time` stands above the line between the two ends of a slot around it. A
// dip's height is negative.
pub fn height(trace: Trace, time: F64, slot_length: F64) -> F64 {
  base = (trace.at(time - slot_length / 2) + trace.at(time + slot_length / 2)) / 2
  trace.at(time) - base
}
