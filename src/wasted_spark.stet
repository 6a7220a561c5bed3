// Counts the pulses of a wasted spark, which comes twice in each cycle, to find every second one.
//
// A dead cylinder can make one half of a cycle twice as long as the other, which looks just like a
// missed pulse. So the count goes by whole cycles, and skips the pulse in mid-cycle. A stride is
// the way from one pulse that's counted to the next.
import ./pulse { Pulses, is_steady, length_tolerance }
import ./trace { Span, intervals, median }

// A pulse is counted if it's within this share of a cycle from where it's due. Its partner's is at
// least twice as far off.
const due_tolerance = 0.15

// A true pulse is nearly always within this share, so one that isn't may be a stray.
const punctual_tolerance = 0.05

// After this many cycles with no pulse where one is due, the count is in doubt.
const longest_stride = 3

// A cycle's length is looked for from one to about four times the usual gap between two pulses.
const guesses = 30
const guess_growth = 1.05
const guess_tolerance = 0.1

// The speed at any time is taken from this many of the cycles around it.
const nearby_cycles = 5

// Returns the index of the nearest of some rising values, unless it's further than `reach`.
fn nearest(values: [F64], due: F64, reach: F64) -> Int? {
  first = values.partition_point(value => value < due - reach)
  end = values.partition_point(value => value <= due + reach)
  first + (try values[first..end].find_min_by(value => (value - due).abs()))
}

// Returns a span from each pulse that has another about `length` after it.
fn repeats(times: [F64], length: F64, tolerance: F64) -> List<Span> {
  times.filter_map(start => Span {
    start,
    end: times[try nearest(times, start + length, tolerance * length)],
  })
}

fn has_middle_pulse(times: [F64], span: Span) -> Bool {
  nearest(times, (span.start + span.end) / 2, span.length() / 4) is not none
}

fn usual_length(spans: [Span]) -> F64 { median(spans.map(span => span.length())) }

// The pulses repeat after half a cycle too, but that seldom has another in its middle. The wide
// tolerance takes in the whole recording, and not just a part where strays are thick.
fn could_be_cycle(times: [F64], length: F64) -> Bool {
  spans = repeats(times, length, length_tolerance)
  3 * spans.count(span => has_middle_pulse(times, span)) > spans.size
}

// Returns a cycle's length. The pulses also repeat after one and a half cycles, so shorter is
// better.
fn usual_cycle(times: [F64]) -> F64? {
  halves = intervals(times)
  pairs = List.filled_by(max(times.size - 2, 0), at => times[at + 2] - times[at])
  if not (is_steady(halves) or is_steady(pairs)) { return none }

  gap = median(halves)
  found = List
    .filled_by(guesses, at => gap * guess_growth.powi(at))
    .filter(guess => could_be_cycle(times, guess))
    .map(guess => repeats(times, guess, guess_tolerance))
    .filter(spans => not spans.is_empty())
  usual_length(try found.max_by(spans => F64(spans.size) / usual_length(spans)))
}

fn cycle_length_at(time: F64, cycles: [Span]) -> F64 {
  before = cycles.partition_point(cycle => cycle.start + cycle.length() / 2 < time)
  first = max(min(before - nearby_cycles / 2, cycles.size - nearby_cycles), 0)
  usual_length(cycles[first..].first_items(nearby_cycles))
}

// Returns how many cycles each pulse is after the first, allowing for the battery's sag.
fn phases_of(times: [F64], cycles: [Span]) -> List<F64> {
  var phases: List<F64> = [0]
  for at, interval in intervals(times) {
    phases.push(phases[at] + interval / cycle_length_at(times[at] + interval / 2, cycles))
  }

  phases
}

// Returns the pulse at `from` and those that are whole cycles after it, or before it if `direction`
// is -1, until the count is lost.
fn follow(phases: [F64], from: Int, direction: Int) -> List<Int> {
  var starts: List<Int> = [from], cycles = 1
  while cycles <= longest_stride {
    due = phases[starts[starts.size - 1]] + F64(direction * cycles)
    if nearest(phases, due, due_tolerance) is some(next) {
      starts.push(next)
      cycles = 1
    } else {
      cycles += 1
    }
  }

  starts
}

// The pulse at `first` may be a stray that's nearly in step, so the count is taken back again from
// the next.
fn stretch_from(phases: [F64], first: Int) -> List<Int> {
  starts = follow(phases, first, 1)
  if starts.size < 2 { starts } else { follow(phases, starts[1], -1).reversed() + starts[2..] }
}

fn is_single_cycle(phases: [F64], start: Int, end: Int) -> Bool {
  (phases[end] - phases[start]).round() == 1
}

// Returns the length of each stride that's a single cycle, in seconds.
fn single_cycles(starts: [Int], times: [F64], phases: [F64]) -> List<F64> {
  List
    .filled_by(starts.size - 1, at => (starts[at], starts[at + 1]))
    .filter(((start, end)) => is_single_cycle(phases, start, end))
    .map(((start, end)) => times[end] - times[start])
}

// Returns each stride but those of one cycle that have just the partner's pulse, in its usual
// place.
fn bridged_strides(starts: [Int], phases: [F64]) -> List<Int> {
  places: List<F64?> = List.filled_by(starts.size - 1, at => {
    (start, end) = (starts[at], starts[at + 1])
    if end - start != 2 or not is_single_cycle(phases, start, end) { return none }
    (phases[start + 1] - phases[start]) / (phases[end] - phases[start])
  })

  strides = List.filled_by(places.size, at => at)
  known = places.filter_map(place => place)
  if known.is_empty() { return strides }

  usual = median(known)
  strides.filter(at => not (places[at] is some(place) and place.is_near(usual, punctual_tolerance)))
}

// A stray that stands in for a missed pulse is seldom just on time, so it adds nothing to this.
fn punctual_strides(starts: [Int], phases: [F64]) -> Int {
  intervals(starts.map(start => phases[start]))
    .count(cycles => cycles.is_near(cycles.round(), punctual_tolerance * cycles))
}

// A stretch can be counted from either of its first two pulses. The first is used unless it has
// more than this many fewer punctual strides.
const first_pulse_lead = 2

fn is_better(later: [Int], earlier: [Int], phases: [F64]) -> Bool {
  last = earlier.last() else return true
  if later[0] >= last { return later.size > earlier.size }

  punctual_strides(later, phases) > punctual_strides(earlier, phases) + first_pulse_lead
}

// Returns the pulses that begin a cycle, in the longest stretch in which the count was never lost.
// Two stretches can't be averaged together, since they may be half a cycle apart.
pub fn cycle_starts(times: [F64]) -> Pulses? {
  phases = phases_of(times, repeats(times, try usual_cycle(times), length_tolerance))
  var longest = List<Int>(), is_counted = List.filled(times.size, false)
  for first in 0..times.size {
    if is_counted[first] { continue }

    starts = stretch_from(phases, first)
    for start in starts { is_counted[start] = true }

    is_regular = 2 * single_cycles(starts, times, phases).size > starts.size - 1
    if is_regular and is_better(starts, longest, phases) { longest = starts }
  }

  if longest.is_empty() { return none }

  Pulses {
    times: longest.map(start => times[start]),
    cycle_length: median(single_cycles(longest, times, phases)),
    bridged: bridged_strides(longest, phases),
  }
}
