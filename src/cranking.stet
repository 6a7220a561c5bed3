// Finds the part of a trace in which the starter turns the engine steadily, after its first surge.
import ./trace { Span, Trace }

// All in seconds. The load is the current averaged over long enough to bridge the humps.
const load_width = 0.5
pub const longer_than_a_surge = 1.0
pub const noise_width = 0.02

// The starter is on while the load is above this share of its working load. The ignition and the
// lamps draw far less.
const on_share = 0.3

// The key was let go if the current stays under this share of the working load for this many
// seconds. An engine that runs ahead of its starter after a hump does so for about half as long.
const off_share = 0.15
const shortest_pause = 0.075

// A sagging battery can keep the current a little above what follows for as long as it's cranked.
const settled_ratio = 1.05

// Returns the first index and the end of the longest run of values above the threshold.
fn longest_run(values: [F64], threshold: F64) -> (Int, Int) {
  var longest = (0, 0), first = 0
  for at, value in values {
    if value <= threshold {
      first = at + 1
    } else if at + 1 - first > longest.1 - longest.0 {
      longest = (first, at + 1)
    }
  }

  longest
}

// Returns the first index and the end of each pause that has current on both sides of it.
fn pauses(trace: Trace, working_load: F64) -> List<(Int, Int)> {
  current = trace.smoothed(noise_width).values
  off = off_share * working_load
  var found = List<(Int, Int)>(), first = 0
  for run in current.chunks_by(value => value < off) {
    end = first + run.size
    is_inside = first > 0 and end < current.size
    if is_inside and run[0] < off and run.size >= trace.samples_in(shortest_pause) {
      found.push((first, end))
    }

    first = end
  }

  found
}

// Returns the longest time for which the key was held.
fn longest_attempt(trace: Trace) -> Trace? {
  var load = trace.smoothed(load_width).values
  working_load = try load.sorted().get(load.size - 1 - trace.samples_in(longer_than_a_surge))
  on = on_share * working_load

  // Averaging bridges a short pause too, and the engine may start again at any cylinder.
  for (start, end) in pauses(trace, working_load) {
    if load[start..end].all(value => value > on) {
      for edit value in load[start..end] { value = 0 }
    }
  }

  (first, run_end) = longest_run(load, on)

  // Averaging carries the load on past the key's release, where the drop could pass for a flat
  // slot.
  end = if run_end < load.size { run_end - trace.samples_in(load_width / 2) } else { run_end }
  if first < end { trace.part(first, end) } else { none }
}

// The surge has nearly gone when the current first falls close to the average of what follows.
// Half as long again lets its tail die away.
fn after_surge(attempt: Trace) -> Trace? {
  current = attempt.smoothed(noise_width).values
  average = attempt.smoothed(longer_than_a_surge).values
  ahead = attempt.samples_in(longer_than_a_surge / 2)

  peak = try current.first_items(attempt.samples_in(load_width)).find_max_by(value => value)
  var fallen = peak
  while current[fallen] > settled_ratio * (try average.get(fallen + ahead)) { fallen += 1 }

  first = fallen + (fallen - peak) / 2
  if first < current.size { attempt.part(first, current.size) } else { none }
}

// If the current goes off the scale for good, the reading that's carried on isn't cranking.
fn before_last_marks(attempt: Trace, off_scale: [Span]) -> Trace? {
  last = attempt.values.size - 1
  marks = off_scale.first_where(span => attempt.index_of(span.end) >= last) else return attempt
  end = min(attempt.index_of(marks.start), attempt.values.size)
  if end > 0 { attempt.part(0, end) } else { none }
}

// The current has to rise from 0 at rest. Returns none if the starter never settles to a steady
// load.
pub fn steady_part(trace: Trace, off_scale: [Span] = []) -> Trace? {
  attempt = try before_last_marks(try longest_attempt(trace), off_scale)
  steady = try after_surge(attempt)

  // The reading that's carried over a surge's marks may be from part of the way up, and so low that
  // the surge seems to have gone.
  surge = off_scale.first_where(span => span.end > attempt.start) else return steady
  if surge.start > attempt.start + load_width or surge.end < steady.start { return steady }

  back = attempt.index_of(surge.end) + 1
  if back < attempt.values.size {
    after_surge(attempt.part(back, attempt.values.size))
  } else {
    none
  }
}
