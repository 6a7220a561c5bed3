// Checks a wasted spark's count against the humps. Where pulses were missed, the count goes by the
// time that passed, so it's half a cycle out if the engine slowed enough just then. A weak hump
// would then move to its partner's slot.
import ./pulse { Pulses }
import ./slots { Ripple }
import ./trace { Span, mean }

// One of a pair is plainly the taller if it leads by this share of the cycle's tallest hump.
const plain_lead = 0.1

// The cycles after a missed pulse are compared with up to this many before it.
const recent_cycles = 10

// Returns how far each hump of the first half stands above its partner, if the cycle can be read.
fn leads_in(span: Span, ripple: Ripple, pulses: Pulses, cylinders: Size) -> List<F64>? {
  if not pulses.is_one_cycle(span.length()) or not ripple.covers(span, cylinders) { return none }

  heights = ripple.heights(span, cylinders)
  tallest = heights.max() else panic("there are cylinders")
  if tallest <= 0 { return none }

  pairs = cylinders / 2
  List.filled_by(pairs, slot => (heights[slot] - heights[slot + pairs]) / tallest)
}

fn mean_lead(cycles: [List<F64>?], pair: Int) -> F64? {
  leads = cycles.filter_map(cycle => (try cycle)[pair])
  if leads.is_empty() { none } else { mean(leads) }
}

fn has_swapped(before: [List<F64>?], after: [List<F64>?], pairs: Size) -> Bool {
  for pair in 0..pairs {
    if mean_lead(before.last_items(recent_cycles), pair) is some(earlier)
        and mean_lead(after, pair) is some(later)
        and earlier * later < 0
        and min(earlier.abs(), later.abs()) > plain_lead {
      return true
    }
  }

  false
}

// Takes a cycle for each two of the pulses, and returns the longest stretch of them in which no
// pair's humps change places across a missed pulse.
pub fn longest_unswapped(
  cycles: [Span],
  ripple: Ripple,
  pulses: Pulses,
  cylinders: Size,
) -> [Span] {
  if pulses.bridged.is_empty() { return cycles }

  leads = cycles.map(span => leads_in(span, ripple, pulses, cylinders))

  // The count can slip anywhere in a cycle with a missed pulse, so each is compared by itself.
  edges = pulses.bridged.flat_map(at => [at, at + 1]) + [cycles.size]
  var stretches = List<(Int, Int)>(), first = 0
  for at in 1..edges.size {
    start = edges[at - 1]
    if has_swapped(leads[first..start], leads[start..edges[at]], cylinders / 2) {
      stretches.push((first, if pulses.bridged.has(start - 1) { start - 1 } else { start }))
      first = start
    }
  }

  stretches.push((first, cycles.size))
  (start, end) = stretches.max_by(((from, to)) => to - from) else panic("there's one at least")
  cycles[start..end]
}
