// Faults of the recording itself, which could pass for the engine's.
import ./cranking { longer_than_a_surge }
import ./marks { Run }
import ./rows { Rows }
import ./signal { Signal }
import ./spikes
import ./trace { Span, Trace, intervals, longest_glitch, mean, median, quantile, top }

// A hump's tip is brief. If this share of the rows are at the very top, the tips were cut off.
const clipped_share = 0.1

// The hump after a weak one can stand far above the rest, and be cut flat in fewer rows than that.
// It then reads low, so this share of a single slot is too many as well.
const clipped_share_of_slot = 0.25

// That's kept between these shares of the rows. A twelve that nearly stalls after a dead cylinder
// makes a small pile by itself, and a twin's humps are much narrower than its slots.
const least_hump_share = 0.03
const greatest_hump_share = 0.06

fn hump_share(cylinders: Size) -> F64 {
  (clipped_share_of_slot / F64(cylinders)).clamp(least_hump_share, greatest_hump_share)
}

fn after_first_second(span: Span) -> Span {
  Span { ..span, start: min(span.start + longer_than_a_surge, span.end) }
}

// Noise spreads a cut-off top over a band. These widths are tried, as shares of the humps' swing.
const widest_band = 0.25
const bands: List<F64> = [0, 0.01, 0.02, 0.04, 0.08, 0.12, 0.18, widest_band]

// Rounded tips put at most 1 / (√2 - 1), or 2.4 times, as many rows in the top band as in the next.
const piled_ratio = 3.0

// Humps have to be this many of a logger's steps high for their tops to have a shape. They need
// more if noise shares the tops between two steps.
const fewest_steps = 4.5
const fewest_flickering_steps = 7.5

// In seconds. Cranking has a trough in any stretch that's this long.
const trough_spacing = 0.5

// A current that's stuck at the limit is within this share of it, even with noise.
const stuck_share = 0.1

// The highest current that the sensor is known to be able to show.
fn highest_shown(whole: Trace, troughs: F64) -> F64 {
  ceiling = spikes.ceiling(whole, troughs)
  currents = whole.without_strays().values.filter(current => current <= ceiling)
  quantile(currents, 1 - F64(whole.samples_in(longest_glitch)) / F64(currents.size))
}

// The current in each row of a span, but for those above the spikes' ceiling.
fn currents_in(signal: Signal, span: Span, ceiling: F64) -> List<F64> {
  recorded = signal.rows
  (first, end) = recorded.range_in(span)
  var rows = recorded.currents[first..end].map(reading => signal.sensor.current(reading))

  // A spike's marks repeat one reading, which would add to a pile.
  for run in recorded.runs_in(span).filter(run => spikes.is_marked_spike(recorded, run)) {
    for edit row in rows[run.first - first..run.end - first] { row = F64.infinity() }
  }

  rows.filter(row => row <= ceiling)
}

// Whether far more rows are within `width` of the tops than in the next band of that width. That
// one begins at a row, so that it can't fall between two of a logger's coarse steps.
fn is_piled_up(rows: [F64], tops: F64, width: F64, share: F64) -> Bool {
  lower = rows.filter(row => row < tops - width)
  next = lower.max() else return true
  piled = F64(rows.size - lower.size)
  beneath = F64(lower.count(row => row >= next - width))
  piled > piled_ratio * beneath and piled - beneath > share * F64(rows.size)
}

fn flickers(at_limit: [Bool]) -> Bool {
  for row in 2..at_limit.size {
    if at_limit[row - 2] and not at_limit[row - 1] and at_limit[row] { return true }
  }

  false
}

// Whether too many rows read exactly `limit`, but for the rounding of an average. If no surge shows
// that it is a limit, it may be just the top step, so this counts only if the steps are too coarse
// to give the tops a shape.
fn sits_on(rows: [F64], limit: F64, swing: F64, has_surge: Bool) -> Bool {
  rounding = 1e-9 * limit.abs()
  next = rows.filter(row => row < limit - rounding).max() else return true
  at_limit = rows.map(row => row.is_near(limit, rounding))
  if F64(at_limit.count(is_at => is_at)) <= clipped_share * F64(rows.size) { return false }

  steps = if flickers(at_limit) { fewest_flickering_steps } else { fewest_steps }
  has_surge or swing < steps * (limit - next)
}

// Whether most rows are within their own noise of `limit`. This tells where no humps are left.
fn is_stuck_at(rows: [F64], limit: F64) -> Bool {
  noise = mean(intervals(rows).map(change => change.abs()))
  limit - median(rows) <= min(2 * noise, stuck_share * limit)
}

// Whether the clamp or the logger was at the end of its range, which makes unequal humps look
// equal.
pub fn is_clipped(signal: Signal, cylinders: Size) -> Bool {
  steady = signal.steady
  troughs =
    median(steady.values.chunks(steady.samples_in(trough_spacing)).map(part => quantile(part, 0)))
  ceiling = spikes.ceiling(steady, troughs)
  span = steady.span()
  rows = currents_in(signal, span, ceiling)
  if rows.size < 2 { return false }

  tops = top(rows)
  swing = tops - troughs

  // If the sensor showed the surge well above the humps, it had range to spare for them.
  highest = highest_shown(signal.whole, troughs)
  if highest > tops + widest_band * swing { return false }

  // A recording that begins at rest has a surge in it, which must have been cut off at `highest`.
  has_surge = signal.whole.values[0] < tops / 10

  // The end of a cut-off surge can be among the first steady rows, and would make a small pile.
  settled = after_first_second(span)
  later = currents_in(signal, settled, ceiling)
  one_hump = hump_share(cylinders)

  // It also lets taller spikes count as rows, so it's the later humps that have to near the limit.
  later_humps = steady.part(steady.index_of(settled.start), steady.values.size)
  nears_limit = highest <= spikes.ceiling(later_humps, troughs) + widest_band * swing

  bands.any(band => is_piled_up(rows, tops, band * swing, clipped_share))
    or (later.size > 0
      and nears_limit
      and bands.any(band => is_piled_up(later, tops, band * swing, one_hump)))
    or sits_on(rows, highest, swing, has_surge)
    or (has_surge and is_stuck_at(rows, highest))
}

// Whether a row beside the run is within `change` of either end of the scale. A hump climbs to the
// end, but a spike leaps there.
fn is_reached(run: Run, currents: [F64], scale: (F64, F64), change: F64) -> Bool {
  [run.first - 1, run.end]
    .filter_map(row => currents.get(row))
    .any(current => current <= scale.0 + change or current >= scale.1 - change)
}

// Whether the humps go off the scale. That makes no pile, since each run of marks takes a reading
// of its own, so the marks are counted against a pile's limits.
pub fn is_off_scale(signal: Signal, cylinders: Size) -> Bool {
  recorded = signal.rows
  steady = signal.steady.span()
  runs = recorded.runs_in(steady)
  if runs.is_empty() { return false }

  currents = recorded.currents
  (first, end) = recorded.range_in(steady)
  changes = intervals(currents[first..end]).map(change => change.abs()).filter(change => change > 0)
  if changes.is_empty() { return true }

  usual = quantile(changes, 0.75)
  scale = (currents.min() else panic("it has rows"), currents.max() else panic("it has rows"))
  cut = runs.filter(
    run => not spikes.is_marked_spike(recorded, run) or is_reached(run, currents, scale, usual)
  )
  if F64(cut.sum(run => run.size())) > clipped_share * F64(end - first) { return true }

  (settled, _) = recorded.range_in(after_first_second(steady))
  later = cut.filter(run => run.first > settled).map(run => run.size())

  // A hump is cut off in cycle after cycle, so no run counts for more than the second longest.
  most = later.sorted().get(later.size - 2) else return false
  F64(later.sum(size => min(size, most))) > hump_share(cylinders) * F64(end - settled)
}

// A stall that's longer than this share of a slot could hide a hump's tip.
const longest_stall = 0.25

// Whether the logger stalled during a cycle, which could make a sound cylinder look flat.
pub fn has_gap(recorded: Rows, cycle: Span, cylinders: Size) -> Bool {
  (first, end) = recorded.range_in(cycle)
  times = [cycle.start] + recorded.times[first..end] + [cycle.end]
  longest = longest_stall * cycle.length() / F64(cylinders)
  intervals(times).any(interval => interval > longest)
}
