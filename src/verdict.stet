// Averages the usable cycles, and decides which slots are weak.
import ./cycle { Cycle }
import ./strength { Strength, is_low, strengths_of }

// With fewer cycles than this, "most cycles" would mean very little.
pub const min_cycles = 3

// What all the cycles say about one slot.
pub data Finding { strength: Strength, low_cycles: Size, is_weak: Bool }

spec fn times_low(cycles: [Cycle], slot: Int) -> Int {
  cycles.count(cycle => (cycle.strengths.get(slot) else 1000) < 800)
}

// Returns a finding for each slot, or none if there are too few cycles to judge by.
pub fn judge(cycles: [Cycle], slot_count: Size) -> List<Finding>? {
  require cycles.all(cycle => cycle.strengths.size == slot_count)
  claim (result is none) == (cycles.size < 3)
  claim if result is some(findings) {
    findings.size == slot_count and every slot, finding in findings {
      finding.low_cycles == times_low(cycles, slot)
        and finding.is_weak == (2 * times_low(cycles, slot) > cycles.size)
    }
  }

  // One bad cycle condemns nothing, and one good cycle hides nothing.
  claim if result is some(findings) {
    every slot, finding in findings {
      (if times_low(cycles, slot) <= 1 { not finding.is_weak })
        and (if times_low(cycles, slot) >= cycles.size - 1 { finding.is_weak })
    }
  }

  if cycles.size < min_cycles { return none }

  // Each cycle is already relative to its own sound hump, so a sagging battery doesn't make the
  // later ones count for less.
  totals = List.filled_by(slot_count, slot => Size(cycles.sum(cycle => cycle.strengths[slot])))
  averages = strengths_of(totals)

  List.filled_by(slot_count, slot => {
    low_cycles = cycles.count(cycle => is_low(cycle.strengths[slot]))
    Finding { strength: averages[slot], low_cycles, is_weak: 2 * low_cycles > cycles.size }
  })
}
