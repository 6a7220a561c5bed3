// Compares the dry test with one made with oil in the cylinders. Oil seals worn rings for a few
// turns, but does nothing for a valve or a gasket.
import ./analysis { Analysis }
import ./verdict { Finding }

// In thousandths. A smaller gain could be just the difference between two runs.
const min_gain = 100

pub table Effect | meaning: Str {
  recovered      | "recovers with oil, which points to worn rings or a worn bore"
  improved       | "gains with oil but is still weak, which points to worn rings and another leak"
  unchanged      | "is still weak with oil, which points to a valve, the head gasket or a holed piston"
  borderline     | "isn't weak with oil, but gains too little to say why. Repeat both tests"
  newly_weak     | "is weak only with oil. It may have had less oil than the rest, so repeat the test"
}

// Returns none for a cylinder that's weak in neither test.
fn effect_on(dry: Finding, oiled: Finding) -> Effect? {
  claim (result is none) == (not dry.is_weak and not oiled.is_weak)
  claim (result == :recovered or result == :improved)
    == (dry.is_weak and oiled.strength >= dry.strength + 100)

  // Nobody is sent to the valves of a cylinder that passed either test, or told that a cylinder
  // has recovered while it's still weak.
  claim if result == :unchanged { dry.is_weak and oiled.is_weak }
  claim if result == :recovered { not oiled.is_weak }

  if not dry.is_weak {
    return if oiled.is_weak { :newly_weak } else { none }
  }

  if oiled.strength - dry.strength >= min_gain {
    if oiled.is_weak { :improved } else { :recovered }
  } else {
    if oiled.is_weak { :unchanged } else { :borderline }
  }
}

pub data Change { dry: Finding, oiled: Finding, effect: Effect? }

// Returns a change for each slot. Without a pulse in both tests, the same slot may be a different
// cylinder in each, so there's nothing to compare.
pub fn compare(dry: Analysis, oiled: Analysis) -> List<Change>? {
  require dry.findings.size == oiled.findings.size
  claim (result is not none) == (dry.timing == :timed and oiled.timing == :timed)
  claim if result is some(changes) {
    changes.size == dry.findings.size and every slot, change in changes {
      change.dry == dry.findings[slot]
        and change.oiled == oiled.findings[slot]
        and change.effect == effect_on(change.dry, change.oiled)
    }
  }

  if dry.timing != :timed or oiled.timing != :timed { return none }

  List.filled_by(dry.findings.size, slot => {
    before = dry.findings[slot]
    after = oiled.findings[slot]
    Change { dry: before, oiled: after, effect: effect_on(before, after) }
  })
}
