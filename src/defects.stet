// Faults of the recording itself, which could pass for the engine's.
import ./recording { Recording }
import ./trace { Span, intervals }

// A hump's tip is brief. If this share of the rows are at the very top, the tips were cut off.
const clipped_share = 0.1

// Whether the clamp or the logger was at the end of its range, which makes unequal humps look
// equal.
pub fn is_clipped(recording: Recording, span: Span) -> Bool {
  limit = recording.currents.map(current => current.abs()).max() else return false
  (first, end) = recording.rows_in(span)
  at_limit = recording.currents[first..end].count(current => current.abs() == limit)
  F64(at_limit) > clipped_share * F64(end - first)
}

// A stall that's longer than this share of a slot could hide a hump's tip.
const longest_stall = 0.25

// Whether the logger stalled during a cycle, which could make a sound cylinder look flat.
pub fn has_gap(recording: Recording, cycle: Span, cylinders: Size) -> Bool {
  (first, end) = recording.rows_in(cycle)
  times = [cycle.start] + recording.times[first..end] + [cycle.end]
  longest = longest_stall * cycle.length() / F64(cylinders)
  intervals(times).any(interval => interval > longest)
}
