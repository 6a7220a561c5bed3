// Marks out engine cycles by counting humps, for a recording that has no timing pulse. Each cycle
// begins at the same cylinder, but nothing says which one that is.
import ./pulse { slowest_cycle }
import ./slots { Ripple, max_drift }
import ./trace { Span, Trace, intervals, mean, median, quantile }

// In seconds. A V12's slot takes this long at 330 rpm, and mains hum is quicker.
const first_guess = 0.03
const guess_growth = 1.5
const spacing_tolerance = 0.1

// Smoothed noise has peaks too, but they're about half of the guessed slot apart.
const min_share_of_guess = 0.8

// Humps are regular if this share of the gaps between them are near a whole number of slots.
const regular_share = 0.8

// How much of a hump's lateness is taken as a shift of the slots, and how much as a change of
// speed.
const shift_gain = 0.7
const speed_gain = 0.15

// An engine speeds up through flat slots, so a longer gap is allowed to be further out.
fn is_near_whole(slots: F64) -> Bool {
  whole = max(slots.round(), 1)
  (slots - whole).abs() <= 0.1 + 0.15 * whole
}

// A flat slot makes a gap of two slots or more, so the length is taken from the shorter gaps.
fn regular_spacing(peaks: [F64]) -> F64? {
  gaps = intervals(peaks)
  if gaps.is_empty() { return none }

  short = quantile(gaps, 0.25)
  spacing = median(gaps.filter(gap => gap < 1.5 * short))
  regular = gaps.count(gap => is_near_whole(gap / spacing))
  if F64(regular) >= regular_share * F64(gaps.size) { spacing } else { none }
}

fn spacing_at(steady: Trace, guess: F64) -> F64? { regular_spacing(Ripple.of(steady, guess).peaks) }

// Smooths the trace more and more, until what's left has regular humps. Real ones keep their
// spacing through one more round, and those that noise made don't.
pub fn slot_length(steady: Trace, cylinders: Size) -> F64? {
  longest = slowest_cycle / F64(cylinders)
  rounding = 1.01 * steady.interval  // Peaks fall on samples, so two spacings can differ by one.
  var guess = first_guess, found = spacing_at(steady, guess)
  while guess <= longest {
    smoother = spacing_at(steady, guess * guess_growth)
    if found is some(spacing)
        and smoother is some(again)
        and min_share_of_guess * guess <= spacing <= longest
        and again.is_near(spacing, max(spacing_tolerance * spacing, rounding)) {
      return spacing
    }

    guess *= guess_growth
    found = smoother
  }

  none
}

// Returns the middle of each slot from the hump at `start` on, following the engine's speed and
// coasting through flat slots. It stops when a whole cycle goes by without a hump where one is due.
fn follow(ripple: Ripple, start: F64, usual_length: F64, cylinders: Size) -> List<F64> {
  var middles: List<F64> = [start], length = usual_length, coasted = 0
  while coasted < cylinders {
    due = middles[middles.size - 1] + length
    near = ripple.peaks_in(Span { start: due - max_drift * length, end: due + max_drift * length })
    if near.min_by(time => (time - due).abs()) is some(time) {
      middles.push(due + shift_gain * (time - due))
      length += speed_gain * (time - due) / F64(coasted + 1)
      coasted = 0
    } else {
      middles.push(due)
      coasted += 1
    }
  }

  middles
}

// Returns the cycles of the longest stretch in which the count was never lost. Cycles from two
// stretches can't be averaged together, since they may begin at different cylinders.
pub fn frame(ripple: Ripple, usual_length: F64, cylinders: Size) -> List<Span> {
  var longest = List<F64>(), followed_to = ripple.trace.start + usual_length
  for time in ripple.peaks {
    if time <= followed_to { continue }
    middles = follow(ripple, time, usual_length, cylinders)
    followed_to = middles[middles.size - 1 - cylinders] + usual_length / 2
    if middles.size > longest.size { longest = middles }
  }

  List.filled_by(max(longest.size - 1, 0) / cylinders, at => {
    first = at * cylinders
    length = longest[first + cylinders] - longest[first]
    middle = mean(longest[first..first + cylinders])
    Span { start: middle - length / 2, end: middle + length / 2 }
  })
}
