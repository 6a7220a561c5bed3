// Compares the dry test with one made with oil in the cylinders. Oil seals worn rings for a few
// turns, but does nothing for a valve or a gasket.
import ./analysis { Analysis }
import ./pairs { in_table_order, matched_to, partner }
import ./strength { overlapping_cylinders }
import ./verdict { Finding }

// In thousandths. A smaller gain could be just the difference between two runs.
const min_gain = 100

// In thousandths. Where the strokes overlap, a hump is gone long before its cylinder's pressure is.
// Under this, oil can double the pressure and add nothing to the hump.
const least_telling = 100

fn hides_gain(dry: Finding, oiled: Finding, cylinders: Size) -> Bool {
  cylinders >= overlapping_cylinders and max(dry.strength, oiled.strength) < least_telling
}

pub table Effect | meaning: Str {
  recovered      | "recovers with oil, which points to worn rings or a worn bore"
  improved       | "gains with oil but is still weak, which points to worn rings and another leak"
  unchanged      | "is still weak with oil, which points to a valve, the head gasket or a holed piston"
  too_low        | "reads too low in both tests to show a gain. Check it with a gauge, dry and with oil"
  borderline     | "isn't weak with oil, but gains too little to say why. Repeat both tests"
  newly_weak     | "is weak only with oil. It may have had less oil than the rest, so repeat the test"
  both_weak      | "are both weak, and the oil test can't tell them apart"
}

// Returns none for a cylinder that's weak in neither test.
fn effect_on(dry: Finding, oiled: Finding, cylinders: Size) -> Effect? {
  claim (result is none) == (not dry.is_weak and not oiled.is_weak)
  claim result != :both_weak
  claim (result == :recovered or result == :improved)
    == (dry.is_weak and oiled.strength >= dry.strength + 100)

  // Nobody is sent to the valves of a cylinder that passed either test, or told that a cylinder
  // has recovered while it's still weak.
  claim if result == :unchanged { dry.is_weak and oiled.is_weak }
  claim if result == :recovered { not oiled.is_weak }

  claim (result == :too_low)
    == (dry.is_weak
      and oiled.is_weak
      and cylinders >= 6
      and dry.strength < 100
      and oiled.strength < 100)

  if not dry.is_weak {
    return if oiled.is_weak { :newly_weak } else { none }
  }

  if oiled.strength - dry.strength >= min_gain {
    if oiled.is_weak { :improved } else { :recovered }
  } else if oiled.is_weak {
    if hides_gain(dry, oiled, cylinders) { :too_low } else { :unchanged }
  } else {
    :borderline
  }
}

// If both of a pair are weak dry, nothing says which of them is the one that's still weak. That's
// said once, at the first of their rows.
fn paired_effect(dry: [Finding], oiled: [Finding], row: Size) -> Effect? {
  require row < dry.size and dry.size == oiled.size and dry.size % 2 == 0

  spec mate = (row + dry.size / 2) % dry.size
  claim if dry[row].is_weak and dry[mate].is_weak and (oiled[row].is_weak or oiled[mate].is_weak) {
    if 2 * row < dry.size { result == :both_weak } else { result is none }
  } else {
    result == effect_on(dry[row], oiled[row], dry.size)
  }

  other = partner(row, dry.size)
  if dry[row].is_weak and dry[other].is_weak and (oiled[row].is_weak or oiled[other].is_weak) {
    return if row < other { :both_weak } else { none }
  }

  effect_on(dry[row], oiled[row], dry.size)
}

pub data Change { dry: Finding, oiled: Finding, effect: Effect? }

// Returns a change for each row of the dry test's table. Without a pulse in both tests, the same
// slot may be a different cylinder in each, so there's nothing to compare.
pub fn compare(dry: Analysis, oiled: Analysis) -> List<Change>? {
  require dry.findings.size == oiled.findings.size and dry.spark == oiled.spark
  claim (result is not none) == (dry.timing == :timed and oiled.timing == :timed)
  claim if result is some(changes) and dry.spark == :once {
    changes.size == dry.findings.size and every slot, change in changes {
      change.dry == dry.findings[slot]
        and change.oiled == oiled.findings[slot]
        and change.effect == effect_on(change.dry, change.oiled, changes.size)
    }
  }

  claim if result is some(changes) and dry.spark == :wasted {
    rows = in_table_order(dry)
    matched = matched_to(in_table_order(oiled), rows)
    changes.size == rows.size and every row, change in changes {
      change.dry == rows[row]
        and change.oiled == matched[row]
        and change.effect == paired_effect(rows, matched, row)
    }
  }

  // From six cylinders up, nobody is sent to the valves by figures that are too low to show a gain.
  claim if result is some(changes) and changes.size >= 6 {
    every change in changes {
      if change.effect == :unchanged { change.dry.strength >= 100 or change.oiled.strength >= 100 }
    }
  }

  if dry.timing != :timed or oiled.timing != :timed { return none }

  // With a wasted spark, the oil test may be half a cycle out. It's assumed that the weaker of a
  // pair is the same cylinder in both tests.
  before = in_table_order(dry)
  after = if dry.is_paired() { matched_to(in_table_order(oiled), before) } else { oiled.findings }
  List.filled_by(before.size, row => Change {
    dry: before[row],
    oiled: after[row],
    effect: if dry.is_paired() {
      paired_effect(before, after, row)
    } else {
      effect_on(before[row], after[row], before.size)
    },
  })
}
