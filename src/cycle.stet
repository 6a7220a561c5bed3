// The rule for which engine cycles are used.
import ./strength { Strength, is_low, low_limit, strengths_of }

// One cylinder's share of a cycle: how many humps peak in it, and how high the current rises there.
pub data Slot { humps: Size, height: Size }

// A cycle that's fit to use, with a strength for each slot. Only `Cycle.of` makes one.
pub type Cycle { pub readonly slots: List<Slot>, pub readonly strengths: List<Strength> }
  claim @slots.size == @strengths.size
    and every at, slot in @slots { is_one_cylinder(slot, @strengths[at], @slots.size) }

// Why a cycle was left out.
pub table Flaw | phrase: Str {
  extra_hump   | "with an extra hump"
  unclear_hump | "with a slot that's neither a hump nor flat"
  no_humps     | "with no humps"
  few_humps    | "with too few humps"
  out_of_step  | "with a hump out of step"
  wrong_length | "with a missed or stray pulse"
  gap          | "with a gap in the rows"
}

// Returns a sentence with a space before it, or nothing if no cycle was left out.
pub fn left_out_text(flaws: [Flaw]) -> Text {
  if flaws.is_empty() { return "" }
  counts = Flaw.all
    .filter(flaw => flaws.has(flaw))
    .map(flaw => { "{flaws.count(other => other == flaw)} {flaw.phrase}" })
  " Left out {counts.join(", ")}."
}

// A slot stands for one cylinder if it has one hump, or if it has none and so counts as a weak one.
spec fn is_one_cylinder(slot: Slot, strength: Int, cylinders: Int) -> Bool {
  slot.humps == 1 or (slot.humps == 0 and strength < low_limit(cylinders))
}

fn heights(slots: [Slot]) -> List<Size> { slots.map(slot => slot.height) }

pub fn Cycle.of(slots: [Slot]) -> Cycle {
  claim if succeeds { result.slots == slots }
  claim if succeeds { result.strengths == strengths_of(heights(slots)) }
  claim if succeeds {
    every at, slot in slots { is_one_cylinder(slot, result.strengths[at], slots.size) }
  }

  // This rule never throws a cycle away for having a flat slot.
  spec flat_ratio = if slots.size <= 9 { 4 } else { 6 }
  claim if slots.any(slot => slot.height > 0)
      and slots.all(
        slot => slot.humps == 1
          or (slot.humps == 0 and slots.any(other => flat_ratio * slot.height < other.height))
      ) {
    succeeds
  }

  if slots.any(slot => slot.humps > 1) { fail Flaw.extra_hump }
  if slots.all(slot => slot.height == 0) { fail Flaw.no_humps }

  strengths = strengths_of(heights(slots))
  for at, slot in slots {
    if slot.humps == 0 and not is_low(strengths[at], slots.size) { fail Flaw.unclear_hump }
  }

  Cycle { slots, strengths }
}
