// Takes one recording all the way to a finding for each slot.
import ./battery
import ./cycle { Cycle, Flaw }
import ./defects
import ./pulse { Pulses, Spark }
import ./recording { Recording }
import ./refusal { Refusal, fastest_rpm }
import ./sensor { Sensor }
import ./signal { Signal }
import ./slots { Ripple }
import ./steps
import ./swaps
import ./timed
import ./trace { Span, Trace, mean, median }
import ./untimed
import ./verdict { Finding, times_low }

// Only if it's `timed` is the first slot known to be the pickup's cylinder or, with a wasted spark,
// either that or its partner.
pub type Timing = timed | between_humps | no_pulse

// It keeps the cycles that were used, so that its findings can't say anything that they don't.
pub type Analysis {
  pub readonly timing: Timing,
  pub readonly spark: Spark,
  pub readonly is_sensor_guessed: Bool,
  pub readonly steady: Span,
  pub readonly rpm: F64,
  pub readonly steps_spanned: F64,  // Of the logger's, by a usual cycle.
  pub readonly cycles: List<Cycle>,
  pub readonly left_out: List<Flaw>,
  pub readonly findings: List<Finding>,
}
  claim @cycles.size >= 3 and every cycle in @cycles { cycle.slots.size == @findings.size }
  claim if @spark == :wasted { @findings.size >= 2 and @findings.size % 2 == 0 }
  claim every slot, finding in @findings {
    finding.low_cycles == times_low(@cycles, slot)
      and finding.is_weak == (2 * times_low(@cycles, slot) > @cycles.size)
  }

pub fn Analysis.used(self) -> Size { @cycles.size }

// Whether each hump is known to be one of two cylinders.
pub fn Analysis.is_paired(self) -> Bool { @timing == :timed and @spark == :wasted }

// These two are apart from `analyze`, since any other refusal of either recording comes first.
pub fn Analysis.speed_or_steps_refusal(self) -> Refusal? {
  // If the pulse is wrong then so are the cycles, and their steps say nothing.
  if @timing != :no_pulse and not (@rpm < fastest_rpm + 0.5) { return :too_fast(@rpm) }
  if not steps.are_enough(@steps_spanned, @findings.size) { return :too_few_steps(@steps_spanned) }

  none
}

// Returns none if there's no steady pulse, or its column only follows the current. Once the signal
// is made, only this reads the raw recording. A spark can be briefer than a sample, and it's the
// spike in the raw current that shows whether a leap in that column is only a voltage's.
fn timing_pulses(recording: Recording, signal: Signal, spark: Spark) -> Pulses? {
  pulses = try pulse.find(recording, signal.steady.span(), spark)

  // The key and the surge give nearly any voltage a third value, but a late recording lacks them.
  if not signal.sensor.is_guess and pulse.is_on_off(recording.pulse) { return pulses }
  if battery.follows_current(recording, signal, pulses) { none } else { pulses }
}

// With fewer samples than this to a slot, a hump's height depends on where the rows happen to fall.
const min_samples_per_slot = 6.0

// The cycles that were found in a trace, before any is judged.
data Candidates { timing: Timing, ripple: Ripple, cycles: List<Span>, left_out: List<Flaw> }

fn ripple_of(steady: Trace, slot_length: F64) -> Ripple {
  if slot_length < min_samples_per_slot * steady.interval {
    fail Refusal.rows_too_far_apart(steady.interval)
  }

  Ripple.of(steady, slot_length)
}

fn timed_candidates(steady: Trace, pulses: Pulses, cylinders: Size) -> Candidates {
  ripple = ripple_of(steady, pulses.cycle_length / F64(cylinders))
  framing = timed.frame(ripple, pulses, cylinders) else {
    counts = timed.between_pulses(pulses).map(span => F64(ripple.peaks_in(span).size))
    fail Refusal.humps_do_not_fit(median(counts))
  }

  if framing.is_wasted_spark(ripple, pulses, cylinders) { fail Refusal.wasted_spark }

  counted = swaps.longest_unswapped(framing.cycles, ripple, pulses, cylinders)
  cycles = counted.filter(span => pulses.is_one_cycle(span.length()))
  Candidates {
    timing: if framing.begins_at_pickup { :timed } else { :between_humps },
    left_out: List.filled(counted.size - cycles.size, Flaw.wrong_length),
    ripple,
    cycles,
  }
}

fn untimed_candidates(steady: Trace, cylinders: Size) -> Candidates {
  slot_length = untimed.slot_length(steady, cylinders) else fail Refusal.no_regular_humps
  ripple = ripple_of(steady, slot_length)
  Candidates {
    timing: :no_pulse,
    cycles: untimed.frame(ripple, slot_length, cylinders),
    ripple,
    left_out: [],
  }
}

fn judge(signal: Signal, candidates: Candidates, cylinders: Size, spark: Spark) -> Analysis {
  require if spark == :wasted { cylinders >= 2 and cylinders % 2 == 0 }
  claim if succeeds { result.spark == spark }

  // No cycle is dropped without being counted, unless it wasn't all recorded.
  claim if succeeds {
    result.cycles.size + result.left_out.size
      == candidates.left_out.size
        + candidates.cycles.count(span => candidates.ripple.covers(span, cylinders))
  }

  ripple = candidates.ripple
  var cycles = List<Cycle>(), spans = List<Span>(), left_out = copy candidates.left_out
  for span in candidates.cycles {
    if not ripple.covers(span, cylinders) { continue }
    if defects.has_gap(signal.rows, span, cylinders) {
      left_out.push(:gap)
      continue
    }

    cycles.push(ripple.read_cycle(span, cylinders) catch flaw {
      left_out.push(flaw)
      continue
    })

    spans.push(span)
  }

  findings =
    verdict.judge(cycles, cylinders) else fail Refusal.too_few_cycles(cycles.size, left_out)
  Analysis {
    timing: candidates.timing,
    spark,
    is_sensor_guessed: signal.sensor.is_guess,
    steady: ripple.trace.span(),
    rpm: 2 * 60 / mean(spans.map(span => span.length())),  // A four-stroke turns twice in a cycle.
    steps_spanned: median(
      spans.map(span => signal.logger.spanned_by(signal.rows.currents_in(span)))
    ),
    cycles,
    left_out,
    findings,
  }
}

pub fn analyze(recording: Recording, cylinders: Size, spark: Spark = :once) -> Analysis {
  require cylinders >= 2 and (spark == :once or cylinders % 2 == 0)
  claim if succeeds { result.spark == spark }
  claim if succeeds and recording.pulse.is_empty() { result.timing == :no_pulse }

  // There's a finding for each cylinder, and all that it says comes from the cycles that were used.
  claim if succeeds { result.findings.size == cylinders }
  claim if succeeds { verdict.judge(result.cycles, cylinders) == result.findings }

  // A cycle that's fit to use is used, however low its humps are.
  claim if succeeds {
    every Ripple.read_cycle(_, _, _) returned read { result.cycles.has(read) }
  }

  // It's timed only if a steady pulse was found, and that was matched to a hump.
  claim if succeeds and result.timing == :timed {
    pulse.find returned some(_)
      and any timed.frame(_, _, _) returned some(framing) { framing.begins_at_pickup }
  }

  // If the sensor was seen at rest, an on/off pickup's steady pulse is never ignored, whether that
  // would end in a report or a refusal.
  claim if pulse.has_two_values(recording.pulse) and pulse.find returned some(_) {
    every Sensor.of(_) returned found {
      found.is_guess or (untimed_candidates never called and (fails or result.timing != :no_pulse))
    }
  }

  // Any other pulses are used only if their column was found not to follow the current.
  claim if succeeds and result.timing != :no_pulse {
    (pulse.has_two_values(recording.pulse) and not result.is_sensor_guessed)
      or battery.follows_current returned false
  }

  // Nothing is judged unless it has passed the checks for humps cut off by a limit, or by marks.
  claim if succeeds {
    defects.is_clipped returned false and defects.is_off_scale returned false
  }

  // A guess about the sensor is always passed on.
  claim if succeeds {
    any Sensor.of(_) returned found { result.is_sensor_guessed == found.is_guess }
  }

  signal = Signal.of(recording.rows)
  if defects.is_clipped(signal, cylinders) or defects.is_off_scale(signal, cylinders) {
    fail Refusal.clipped
  }

  candidates = match timing_pulses(recording, signal, spark) {
    some(pulses) => timed_candidates(signal.humps(), pulses, cylinders)
    none => untimed_candidates(signal.humps(), cylinders)
  }

  judge(signal, candidates, cylinders, spark)
}
