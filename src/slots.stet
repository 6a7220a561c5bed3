// Divides one engine cycle into a slot for each cylinder, and sees what's in each.
import ./cycle { Cycle, Flaw, Slot }
import ./humps
import ./trace { Span, Trace }

// How far a peak may be from the middle of its slot, in slots. An engine never turns evenly.
pub const max_drift = 0.3

// A slot is a dip, and not flat, if it's this deep as a share of the tallest hump.
const dip_depth = 0.3

// Heights are passed on as whole numbers, with this for the tallest.
const tallest_height = 1_000_000

// A denoised trace of steady cranking, and the times of its humps.
pub data Ripple { trace: Trace, peaks: List<F64>, least_hump: F64 }

pub fn Ripple.of(steady: Trace, slot_length: F64) -> Ripple {
  trace = humps.denoised(steady, slot_length)
  Ripple {
    peaks: humps.find(trace, slot_length),
    least_hump: humps.least_hump(trace, slot_length),
    trace,
  }
}

pub fn Ripple.peaks_in(self, span: Span) -> [F64] {
  first = @peaks.partition_point(time => time < span.start)
  @peaks[first..@peaks.partition_point(time => time < span.end)]
}

// Whether all of a cycle was recorded, with half a slot to spare for measuring its outer humps.
pub fn Ripple.covers(self, span: Span, cylinders: Size) -> Bool {
  margin = span.length() / F64(cylinders) / 2
  @trace.span().has(span.start - margin) and @trace.span().has(span.end + margin)
}

data Reading { humps: Size, amps: F64, drift: F64 }

fn Reading.slot(self, tallest_amps: F64) -> Slot {
  share = if @amps > 0 { @amps / tallest_amps } else { 0.0 }
  height =
    (share * F64(tallest_height)).round().to_int(0, tallest_height) else panic("none is taller")
  Slot { humps: @humps, height }
}

fn Ripple.read_slot(self, slot: Span) -> Reading {
  middle = (slot.start + slot.end) / 2
  peaks = @peaks_in(slot)
  time = if peaks is [only] { only } else { middle }
  amps = humps.height(@trace, time, slot.length())

  // On the steep slope beside a V12's dead cylinder, a sound hump is a bulge with no peak.
  is_bulge = peaks.is_empty() and amps > @least_hump
  Reading {
    humps: if is_bulge { 1 } else { peaks.size },
    amps,
    drift: (time - middle).abs() / slot.length(),
  }
}

fn Ripple.read_slots(self, span: Span, cylinders: Size) -> List<Reading> {
  edges = List.filled_by(cylinders + 1, at => span.start + span.length() * F64(at) / F64(cylinders))
  List.filled_by(cylinders, at => @read_slot(Span { start: edges[at], end: edges[at + 1] }))
}

// In amps, whether or not the cycle can be used.
pub fn Ripple.heights(self, span: Span, cylinders: Size) -> List<F64> {
  require cylinders > 0 and @covers(span, cylinders)

  @read_slots(span, cylinders).map(reading => reading.amps)
}

// Fails with a Flaw if the cycle can't be used.
pub fn Ripple.read_cycle(self, span: Span, cylinders: Size) -> Cycle {
  require cylinders > 0 and @covers(span, cylinders)

  readings = @read_slots(span, cylinders)
  tallest = readings.map(reading => reading.amps).max() else panic("there are cylinders")
  usable = Cycle.of(readings.map(reading => reading.slot(tallest)))
  if readings.any(reading => reading.drift > max_drift) { fail Flaw.out_of_step }

  // If there are more slots than cylinders, each hump is spread over two or more. The troughs
  // between them would pass for dead cylinders, except that they aren't flat.
  dips = readings.count(reading => reading.amps < -dip_depth * tallest)
  if dips >= readings.count(reading => reading.humps > 0) { fail Flaw.few_humps }

  usable
}
