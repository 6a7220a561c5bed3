// Faults of the recording itself, which could pass for the engine's.
import ./cranking { longer_than_a_surge }
import ./marks { Run }
import ./rows { Rows }
import ./signal { Signal }
import ./spikes
import ./trace { Span, Trace, intervals, longest_glitch, mean, median, quantile, top }

// A hump's tip is brief. If this share of the rows are at the very top, the tips were cut off.
const clipped_share = 0.1

// The hump after a weak one can stand far above the rest, and be cut flat in fewer rows than that.
// It then reads low, so this share of a single slot is too many as well.
const clipped_share_of_slot = 0.25

// That's kept between these shares of the rows. A twelve that nearly stalls after a dead cylinder
// makes a small pile by itself, and a twin's humps are much narrower than its slots.
const least_hump_share = 0.03
const greatest_hump_share = 0.06

fn hump_share(cylinders: Size) -> F64 {
  (clipped_share_of_slot / F64(cylinders)).clamp(least_hump_share, greatest_hump_share)
}

fn after_first_second(span: Span) -> Span {
  Span { ..span, start: min(span.start + longer_than_a_surge, span.end) }
}

// In seconds. Cranking has a trough in any stretch that's this long.
const trough_spacing = 0.5

// The highest current that the sensor is known to be able to show.
fn highest_shown(whole: Trace, troughs: F64) -> F64 {
  ceiling = spikes.ceiling(whole, troughs)
  currents = whole.without_strays().values.filter(current => current <= ceiling)
  quantile(currents, 1 - F64(whole.samples_in(longest_glitch)) / F64(currents.size))
}

// The current in each row of a span, but for those above the spikes' ceiling.
fn currents_in(signal: Signal, span: Span, ceiling: F64) -> List<F64> {
  rows = signal.rows
  (first, end) = rows.range_in(span)
  var currents = rows.currents[first..end].map(reading => signal.sensor.current(reading))

  // A spike's marks repeat one reading, which would add to a pile.
  for run in rows.runs_in(span).filter(run => spikes.is_marked_spike(rows, run)) {
    for edit current in currents[run.first - first..run.end - first] { current = F64.infinity() }
  }

  currents.filter(current => current <= ceiling)
}

// Where steady cranking lies in the sensor's range.
data Levels {
  currents: List<F64>,  // Of the steady rows, but for spikes.
  troughs: F64,
  tops: F64,
  spike_ceiling: F64,
  limit: F64,       // The highest current shown, which is the sensor's limit if it reached one.
  has_surge: Bool,  // It began at rest, so it has a surge, even if that was cut off.
}

// Returns none if there are too few rows to tell.
fn Levels.of(signal: Signal) -> Levels? {
  steady = signal.steady
  stretches = steady.values.chunks(steady.samples_in(trough_spacing))
  troughs = median(stretches.map(stretch => quantile(stretch, 0)))
  spike_ceiling = spikes.ceiling(steady, troughs)
  currents = currents_in(signal, steady.span(), spike_ceiling)
  if currents.size < 2 { return none }

  tops = top(currents)
  limit = highest_shown(signal.whole, troughs)
  has_surge = signal.whole.values[0] < tops / 10
  Levels { currents, troughs, tops, spike_ceiling, limit, has_surge }
}

fn Levels.swing(self) -> F64 { @tops - @troughs }

// Noise spreads a cut-off top over a band. These widths are tried, as shares of the humps' swing.
const widest_band = 0.25
const bands: List<F64> = [0, 0.01, 0.02, 0.04, 0.08, 0.12, 0.18, widest_band]

// Whether the sensor showed more than `current`, by more than noise could explain.
fn Levels.has_range_above(self, current: F64) -> Bool { @limit > current + widest_band * @swing() }

// Rounded tips put at most 1 / (√2 - 1), or 2.4 times, as many rows in the top band as in the next.
const piled_ratio = 3.0

// Whether, for some width, far more currents are in the band at the tops than in the next band
// down. That one begins at a row, so that it can't fall between two of a logger's coarse steps.
fn Levels.has_pile_in(self, currents: [F64], share: F64) -> Bool {
  bands.any(band => {
    width = band * @swing()
    lower = currents.filter(current => current < @tops - width)
    next = lower.max() else return true
    piled = F64(currents.size - lower.size)
    beneath = F64(lower.count(current => current >= next - width))
    piled > piled_ratio * beneath and piled - beneath > share * F64(currents.size)
  })
}

// Catches a range that's too low for most of the humps, even with noise on their flat tops.
fn are_tops_flat(levels: Levels) -> Bool { levels.has_pile_in(levels.currents, clipped_share) }

// Catches a range that's too low for just the tallest hump. It leaves out the first second, where
// the end of a cut-off surge would make a pile that small.
fn is_one_top_flat(levels: Levels, signal: Signal, cylinders: Size) -> Bool {
  steady = signal.steady
  settled = after_first_second(steady.span())
  later = currents_in(signal, settled, levels.spike_ceiling)
  if later.is_empty() { return false }

  // That surge also lets taller spikes count as rows, so the later humps have to near the limit.
  later_humps = steady.part(steady.index_of(settled.start), steady.values.size)
  not levels.has_range_above(spikes.ceiling(later_humps, levels.troughs))
    and levels.has_pile_in(later, hump_share(cylinders))
}

// Humps have to be this many of a logger's steps high for their tops to have a shape. They need
// more if noise shares the tops between two steps.
const fewest_steps = 4.5
const fewest_flickering_steps = 7.5

fn flickers(at_limit: [Bool]) -> Bool {
  for row in 2..at_limit.size {
    if at_limit[row - 2] and not at_limit[row - 1] and at_limit[row] { return true }
  }

  false
}

// Catches tops that are cut off in steps too coarse to show a pile: too many rows read exactly the
// limit, but for the rounding of an average. If no surge shows that it is a limit, it may be just
// the top step, so this then counts only if the steps are too coarse to give the tops a shape.
fn sits_on_limit(levels: Levels) -> Bool {
  limit = levels.limit
  rounding = 1e-9 * limit.abs()
  next = levels.currents.filter(current => current < limit - rounding).max() else return true
  at_limit = levels.currents.map(current => current.is_near(limit, rounding))
  if F64(at_limit.count(is_at => is_at)) <= clipped_share * F64(at_limit.size) { return false }

  steps = if flickers(at_limit) { fewest_flickering_steps } else { fewest_steps }
  levels.has_surge or levels.swing() < steps * (limit - next)
}

// A current that's stuck at the limit is within this share of it, even with noise.
const stuck_share = 0.1

// Catches a range that's too low even for the troughs, so that no humps are left: most rows are
// within their own noise of the limit.
fn is_stuck_at_limit(levels: Levels) -> Bool {
  if not levels.has_surge { return false }

  noise = mean(intervals(levels.currents).map(change => change.abs()))
  levels.limit - median(levels.currents) <= min(2 * noise, stuck_share * levels.limit)
}

// Whether the clamp or the logger was at the end of its range, which makes unequal humps look
// equal.
pub fn is_clipped(signal: Signal, cylinders: Size) -> Bool {
  levels = Levels.of(signal) else return false

  // If the sensor showed the surge well above the humps, it had range to spare for them.
  if levels.has_range_above(levels.tops) { return false }

  are_tops_flat(levels)
    or is_one_top_flat(levels, signal, cylinders)
    or sits_on_limit(levels)
    or is_stuck_at_limit(levels)
}

// How far the current usually moves from one row to the next. Returns none if it never does.
fn usual_change(currents: [F64]) -> F64? {
  changes = intervals(currents).map(change => change.abs()).filter(change => change > 0)
  if changes.is_empty() { none } else { quantile(changes, 0.75) }
}

// Returns the runs of marks that aren't spikes'. A hump climbs to an end of the scale, so a row
// beside even a brief run of its marks is within a usual `change` of that end. A spike leaps there.
fn hump_runs(runs: [Run], rows: Rows, change: F64) -> List<Run> {
  lowest = rows.currents.min() else panic("it has rows")
  highest = rows.currents.max() else panic("it has rows")
  runs.filter(run => {
    not spikes.is_marked_spike(rows, run)
      or [run.first - 1, run.end]
        .filter_map(row => rows.currents.get(row))
        .any(current => current <= lowest + change or current >= highest - change)
  })
}

// Catches a scale that's too low for most of the humps.
fn are_tops_marked(runs: [Run], rows: Rows, steady: Span) -> Bool {
  (first, end) = rows.range_in(steady)
  F64(runs.sum(run => run.size())) > clipped_share * F64(end - first)
}

// Catches a scale that's too low for just the tallest hump. That's cut off in cycle after cycle, so
// no run counts for more than the second longest.
fn is_one_top_marked(runs: [Run], rows: Rows, steady: Span, cylinders: Size) -> Bool {
  (settled, end) = rows.range_in(after_first_second(steady))
  sizes = runs.filter(run => run.first > settled).map(run => run.size())
  most = sizes.sorted().get(sizes.size - 2) else return false
  F64(sizes.sum(size => min(size, most))) > hump_share(cylinders) * F64(end - settled)
}

// Whether the humps go off the scale. That makes no pile, since each run of marks takes a reading
// of its own, so the marks are counted against a pile's limits.
pub fn is_off_scale(signal: Signal, cylinders: Size) -> Bool {
  rows = signal.rows
  steady = signal.steady.span()
  marked = rows.runs_in(steady)
  if marked.is_empty() { return false }

  // If the current never moves, the marks hide all of the cranking.
  change = usual_change(rows.currents_in(steady)) else return true
  runs = hump_runs(marked, rows, change)
  are_tops_marked(runs, rows, steady) or is_one_top_marked(runs, rows, steady, cylinders)
}

// A stall that's longer than this share of a slot could hide a hump's tip.
const longest_stall = 0.25

// Whether the logger stalled during a cycle, which could make a sound cylinder look flat.
pub fn has_gap(rows: Rows, cycle: Span, cylinders: Size) -> Bool {
  (first, end) = rows.range_in(cycle)
  times = [cycle.start] + rows.times[first..end] + [cycle.end]
  longest = longest_stall * cycle.length() / F64(cylinders)
  intervals(times).any(interval => interval > longest)
}
