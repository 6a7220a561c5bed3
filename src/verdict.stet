// Averages the usable cycles, and decides which slots are weak.
import ./cycle { Cycle }
import ./strength { Strength, is_low, low_limit, strengths_of }

// With fewer cycles than this, "most cycles" would mean very little.
pub const min_cycles = 3

// What all the cycles say about one slot.
pub data Finding { strength: Strength, low_cycles: Size, is_weak: Bool }

pub spec fn times_low(cycles: [Cycle], slot: Int) -> Int {
  cycles.count(cycle => (cycle.strengths.get(slot) else 1000) < low_limit(cycle.strengths.size))
}

spec fn times_flat(cycles: [Cycle], slot: Int) -> Int {
  cycles.count(cycle => cycle.slots.get(slot) is some(read) and read.humps == 0)
}

spec fn total(cycles: [Cycle], slot: Int) -> Int {
  cycles.sum(cycle => cycle.strengths.get(slot) else 0)
}

// Returns a finding for each slot, or none if there are too few cycles to judge by.
pub fn judge(cycles: [Cycle], slot_count: Size) -> List<Finding>? {
  require cycles.all(cycle => cycle.strengths.size == slot_count)
  claim (result is none) == (cycles.size < 3)
  claim if result is some(findings) {
    findings.size == slot_count and every slot, finding in findings {
      finding.low_cycles == times_low(cycles, slot)
        and finding.is_weak == (2 * times_low(cycles, slot) > cycles.size)
    }
  }

  // One bad cycle condemns nothing, and one good cycle hides nothing.
  claim if result is some(findings) {
    every slot, finding in findings {
      (if times_low(cycles, slot) <= 1 { not finding.is_weak })
        and (if times_low(cycles, slot) >= cycles.size - 1 { finding.is_weak })
    }
  }

  // In an engine of any size, a slot that's flat in most cycles is weak.
  claim if result is some(findings) {
    every slot, finding in findings {
      if 2 * times_flat(cycles, slot) > cycles.size { finding.is_weak }
    }
  }

  // The averages are measured against each other just as one cycle's humps are.
  claim if result is some(findings) {
    any totals: List<Size> {
      totals.size == slot_count
        and every slot in 0..slot_count { totals[slot] == total(cycles, slot) }
        and findings.map(finding => finding.strength) == strengths_of(totals)
    }
  }

  // So up to five cylinders, a strength is the slot's share of the best average.
  claim if result is some(findings) and slot_count < 6 {
    any best in 0..slot_count {
      total(cycles, best) > 0 and every slot, finding in findings {
        total(cycles, slot) <= total(cycles, best)
          and finding.strength == 1000 * total(cycles, slot) / total(cycles, best)
      }
    }
  }

  // A slot with the better average is never shown as the weaker.
  claim if result is some(findings) {
    every slot, finding in findings {
      every other_slot, other in findings {
        if total(cycles, slot) >= total(cycles, other_slot) { finding.strength >= other.strength }
      }
    }
  }

  if cycles.size < min_cycles { return none }

  // Each cycle is already relative to its own sound hump, so a sagging battery doesn't make the
  // later ones count for less.
  totals = List.filled_by(slot_count, slot => Size(cycles.sum(cycle => cycle.strengths[slot])))
  prove every slot in 0..slot_count { totals[slot] == total(cycles, slot) }
  prove every slot in 0..slot_count { times_flat(cycles, slot) <= times_low(cycles, slot) }
  averages = strengths_of(totals)

  List.filled_by(slot_count, slot => {
    low_cycles = cycles.count(cycle => is_low(cycle.strengths[slot], slot_count))
    Finding { strength: averages[slot], low_cycles, is_weak: 2 * low_cycles > cycles.size }
  })
}
