// Marks out engine cycles by the timing pulse.
import math { tau }
import ./pulse { Pulses }
import ./slots { Ripple }
import ./trace { Span, mean }

// A spark comes just before its cylinder's peak, or a little after if it's retarded. These are the
// earliest and the latest that the peak can be, in slots after the pulse. In what's left of a slot,
// the pulse could belong to the hump on either side.
const earliest_peak = -0.3
const latest_peak = 0.6

// If all humps are at the same point of their slots, their agreement is 1. If the engine has
// another number of cylinders, they're spread all around, and it's near 0.
const min_agreement = 0.5

pub data Framing { cycles: List<Span>, begins_at_cylinder_one: Bool }

pub fn between_pulses(pulses: Pulses) -> List<Span> {
  times = pulses.times
  List.filled_by(max(times.size - 1, 0), at => Span { start: times[at], end: times[at + 1] })
}

// Returns how many slots the humps peak after a pulse, or none if they don't keep to the slots.
fn peak_delay(ripple: Ripple, pulses: Pulses, cylinders: Size) -> F64? {
  angles = between_pulses(pulses)
    .filter(span => pulses.is_one_cycle(span.length()))
    .flat_map(span => {
      ripple.peaks_in(span).map(time => tau * F64(cylinders) * (time - span.start) / span.length())
    })

  if angles.is_empty() { return none }

  x = mean(angles.map(angle => angle.cos_full_range()))
  y = mean(angles.map(angle => angle.sin_full_range()))
  if x.hypot(y) < min_agreement { return none }

  earliest_peak + (y.atan2(x) / tau - earliest_peak).floor_mod(1)
}

// Returns a cycle for each two pulses, shifted to put the humps in the middle of their slots.
pub fn frame(ripple: Ripple, pulses: Pulses, cylinders: Size) -> Framing? {
  delay = try peak_delay(ripple, pulses, cylinders)
  cycles = between_pulses(pulses).map(span => {
    shift = (delay - 0.5) * span.length() / F64(cylinders)
    Span { start: span.start + shift, end: span.end + shift }
  })

  Framing { cycles, begins_at_cylinder_one: delay <= latest_peak }
}
