// Marks out engine cycles by the timing pulse.
import math { tau }
import ./humps
import ./pulse { Pulses }
import ./slots { Ripple }
import ./trace { Span, mean }

// A spark comes just before its cylinder's peak, or a little after if it's retarded. These are the
// earliest and the latest that the peak can be, in slots after the pulse. In what's left of a slot,
// the pulse could belong to the hump on either side.
const earliest_peak = -0.3
const latest_peak = 0.6

// If all humps are at the same point of their slots, their agreement is 1. If the engine has
// another number of cylinders, they're spread all around, and it's near 0.
const min_agreement = 0.5

pub data Framing { cycles: List<Span>, begins_at_pickup: Bool }

pub fn between_pulses(pulses: Pulses) -> List<Span> {
  times = pulses.times
  List.filled_by(max(times.size - 1, 0), at => Span { start: times[at], end: times[at + 1] })
}

// Returns how many slots the humps peak after a pulse, or none if they don't keep to the slots.
fn peak_delay(ripple: Ripple, pulses: Pulses, cylinders: Size) -> F64? {
  angles = between_pulses(pulses)
    .filter(span => pulses.is_one_cycle(span.length()))
    .flat_map(span => {
      ripple.peaks_in(span).map(time => tau * F64(cylinders) * (time - span.start) / span.length())
    })

  if angles.is_empty() { return none }

  x = mean(angles.map(angle => angle.cos_full_range()))
  y = mean(angles.map(angle => angle.sin_full_range()))
  if x.hypot(y) < min_agreement { return none }

  earliest_peak + (y.atan2(x) / tau - earliest_peak).floor_mod(1)
}

// Whether most cycles have a peak from `first` to `last` slots after their pulse.
fn usually_peaks(ripple: Ripple, pulses: Pulses, cylinders: Size, first: F64, last: F64) -> Bool {
  if first >= last { return false }

  spans = between_pulses(pulses).filter(span => pulses.is_one_cycle(span.length()))
  peaked = spans.count(span => {
    slot_length = span.length() / F64(cylinders)
    window = Span { start: span.start + first * slot_length, end: span.start + last * slot_length }
    not ripple.peaks_in(window).is_empty()
  })

  2 * peaked > spans.size
}

// An engine lurches if the current's swings in one cycle add up to this many times its average. A
// very light flywheel or slow cranking does that. Each hump then peaks so early that the pickup's
// can come before `earliest_peak`, and the next as soon as `latest_lurching_peak`.
const lurching_swings = 6.0
const latest_lurching_peak = 0.45

fn lurches(ripple: Ripple, pulses: Pulses, cylinders: Size) -> Bool {
  swing = humps.usual_ripple(ripple.trace, pulses.cycle_length / F64(cylinders))
  F64(cylinders) * swing > lurching_swings * mean(ripple.trace.values)
}

// Whether the slot whose middle is `delay` slots after the pulse is plainly the pickup's.
fn is_pickup_slot(delay: F64, ripple: Ripple, pulses: Pulses, cylinders: Size) -> Bool {
  if delay > latest_peak { return false }

  // The engine hurries through a dead cylinder, so the humps near it aren't where the delay says.
  // If the next slot's hump peaks where the pickup's could, this slot may be the one before.
  if usually_peaks(ripple, pulses, cylinders, delay + 0.5, latest_peak) { return false }

  delay <= latest_lurching_peak
    or not lurches(ripple, pulses, cylinders)
    or usually_peaks(ripple, pulses, cylinders, delay - 0.5, latest_lurching_peak)
}

// Returns a cycle for each two pulses, shifted to put the humps in the middle of their slots.
pub fn frame(ripple: Ripple, pulses: Pulses, cylinders: Size) -> Framing? {
  delay = try peak_delay(ripple, pulses, cylinders)
  cycles = between_pulses(pulses).map(span => {
    shift = (delay - 0.5) * span.length() / F64(cylinders)
    Span { start: span.start + shift, end: span.end + shift }
  })

  Framing { cycles, begins_at_pickup: is_pickup_slot(delay, ripple, pulses, cylinders) }
}

// Adds up the heights in the even slots and in the odd ones, counting on from cycle to cycle.
fn Framing.alternate_heights(self, ripple: Ripple, pulses: Pulses, cylinders: Size) -> [F64; 2] {
  var totals = [0.0, 0.0], slots_passed = 0
  for span in @cycles {
    if pulses.is_one_cycle(span.length()) and ripple.covers(span, cylinders) {
      slot_length = span.length() / F64(cylinders)
      for slot in 0..cylinders {
        middle = span.start + (F64(slot) + 0.5) * slot_length
        totals[(slots_passed + slot) % 2] += humps.height(ripple.trace, middle, slot_length)
      }
    }

    cycles = (span.length() / pulses.cycle_length).round().to_int() else panic("there are few")
    slots_passed += cycles * cylinders
  }

  totals
}

// Troughs are deeper than this share of the humps' height, and dead cylinders' slots aren't.
const trough_depth = 0.4

// A pulse that comes twice a cycle puts a trough in every second slot. If the number of cylinders
// is even, dead ones can keep to those slots too, so the troughs have to be deep. A twin's are
// flat, which is why its report has a warning.
pub fn Framing.is_wasted_spark(self, ripple: Ripple, pulses: Pulses, cylinders: Size) -> Bool {
  [even, odd] = @alternate_heights(ripple, pulses, cylinders)
  depth = if cylinders % 2 == 0 { trough_depth } else { 0.0 }
  min(even, odd) < -depth * max(even, odd)
}
