// Which cylinders are called weak.
import random
import server/scenarios { CommandResult, run_command }
import ../analysis { analyzed, has_heights, weak_slots }
import ../drawn { Cylinders, Percent, Rig, Rpm, as_low }
import ../engines { Engine, Lapse, sound_four, to_csv }
import ../main { uneven_four, with_files }
import ../physics { crank, seals_with }
import ../samples

test "a sound engine has no weak cylinder" with scenarios {
  with_files([("dry", to_csv(Engine { ..uneven_four, heights: [1, 0.9, 0.85, 1] }.rows()))], () => {
    expect run_command("dry --order 1342").stdout
      .ends_with("\n\nNothing is low in most cycles, so no cylinder is called weak.\n")
  })
}

// Cylinder 4 has this height in some of the 8 cycles that are used, and is sound in the rest.
fn lapsing(cycles: Int, height: F64) -> Engine {
  lapses = List.filled_by(cycles, at => Lapse { cycle: 3 + at, slot: 2, height })
  Engine { heights: [1, 1, 1, 1], rate: 200, sag: 0, seconds: 6.6, lapses }
}

test "it's the count of low cycles that makes a cylinder weak, and not its average" with scenarios {
  files = [("half", to_csv(lapsing(4, 0).rows())), ("most", to_csv(lapsing(5, 0.75).rows()))]
  with_files(files, () => {
    half = run_command("half --order 1342").stdout
    expect half.contains("\nCylinder 4       50%  4 of 8  ##########\n")
    expect half.ends_with("\n\nNothing is low in most cycles, so no cylinder is called weak.\n")

    most = run_command("most --order 1342").stdout
    expect most.contains("\nCylinder 4       84%  5 of 8  ################# weak\n")
    expect most.ends_with("\n\nCylinder 4 is weak: it was low in 5 of 8 cycles.\n")
  })
}

test "a large engine with one sound cylinder left isn't passed without a caution" with scenarios {
  with_files([("worn", to_csv(Engine { heights: [1, 0.5, 0.5, 0.5, 0.5, 0.5] }.rows()))], () => {
    expect run_command("worn --order 153624").stdout.ends_with(
      "A hump reads well over 100% if it follows a weak one, or if most of the others are worn.\n"
    )
  })
}

test "of two cylinders that come and go, only the one that's low in most cycles is weak"
    with scenarios {
  with_files([("sticky.csv", to_csv(samples.sticky()))], () => {
    expect run_command("sticky.csv --order 1342") == CommandResult {
      stdout: """
        Steady cranking from 1.6 s to 7.4 s, at 200 rpm.
        Averaged 8 cycles.

                    Strength  Low in
        Cylinder 1      100%  0 of 8  ####################
        Cylinder 3       50%  4 of 8  ##########
        Cylinder 4      100%  0 of 8  ####################
        Cylinder 2       79%  5 of 8  ################ weak

        Cylinder 2 is weak: it was low in 5 of 8 cycles.

        """,
    }
  })
}

test "each cylinder's strength is recovered" {
  heights: List<F64> = each([1, 0.5], [0, 1, 0.9], [1, 0.7, 0.85, 0], [1, 1, 1, 0.3, 1, 1, 0.9, 1])
  analysis = analyzed(Engine { heights, noise: 1 }.rows(), heights.size)
  expect analysis.timing == :timed and analysis.left_out == []
  expect has_heights(analysis, heights, tolerance: 30)
  expect analysis.rpm.is_near(190, 3)
}

test "neither the surge nor the sag makes a sound cylinder look weak" {
  engine = Engine {
    ..sound_four,
    surge: each(0.0, 800.0),
    surge_decay: each(0.05, 0.3),
    sag: each(0.0, 0.3),
    ripple: each(10.0, 100.0),
  }

  analysis = analyzed(engine.rows())
  expect analysis.findings.all(finding => finding.low_cycles == 0)
  expect has_heights(analysis, engine.heights, tolerance: 40)
}

test "in a simulated engine, the leaking cylinder is found and no other" {
  cylinders = each(2, 3, 4, 6, 8, 12)
  seal = each(1.0, 0.6, 0.0)
  rows = crank(seals_with(cylinders, [1], seal), flywheel: each(0.15, 0.4))
  analysis = analyzed(rows, cylinders)
  expect analysis.timing == :timed
  expect weak_slots(analysis) == if seal < 1 { [1] } else { [] }
}

test "in a simulated engine, several dead cylinders are found and no other" {
  cylinders = each(4, 6, 8)
  dead: List<Int> = each([1, 2], [1, 3], [1, 2, 3])
  rows = crank(seals_with(cylinders, dead, 0), flywheel: each(0.15, 0.4))
  expect weak_slots(analyzed(rows, cylinders)) == dead
}

test "in any engine, one weak cylinder is found and no other" (
  cylinders: Cylinders,
  rpm: Rpm,
  weak: u8,
  depth: Percent,
  sag: Percent,
  has_pulse: Bool,
  seed: u16,
) {
  slot = Int(weak) % cylinders
  engine = Engine {
    heights: seals_with(cylinders, [slot], as_low(0.7 * F64(depth) / 100, cylinders)),
    rpm: F64(rpm),
    sag: 0.25 * F64(sag) / 100,
    noise: 1,
    seconds: 8,
    pulse_lead: if has_pulse { 0.1 } else { none },
    seed,
  }

  // Without the pulse, a twin with a flat slot can't be told from a slow engine (README.md).
  if cylinders == 2 and not has_pulse and engine.heights[slot] < 0.3 { return }

  found = weak_slots(analyzed(engine.rows(), cylinders))
  if has_pulse { expect found == [slot] } else { expect found.size == 1 }
}

type UpToNine = Int where 2 <= it <= 9

test "up to nine cylinders, the worn ones are found however many they are" (
  cylinders: UpToNine,
  sound_count: u8,
  has_pulse: Bool,
  seed: u16,
) {
  set_time_limit(120s)
  var rng = random.new(seed)
  var heights = List.filled_by(cylinders, at => {
    if at <= Int(sound_count) % cylinders {
      1 - 0.05 * rng.float()
    } else {
      0.3 + 0.2 * rng.float()
    }
  })

  rng.shuffle(edit heights)
  engine = Engine { heights, noise: 1, seconds: 8, pulse_lead: if has_pulse { 0.1 } else { none } }
  found = weak_slots(analyzed(engine.rows(), cylinders))
  worn = List.filled_by(cylinders, slot => slot).filter(slot => heights[slot] < 0.6)
  if has_pulse { expect found == worn } else { expect found.size == worn.size }
}

test "a cylinder that comes and goes is weak only if it's low in over half of the cycles" (
  cylinders: Cylinders,
  rpm: Rpm,
  weak: u8,
  depth: Percent,
  has_pulse: Bool,
  seed: u16,
) {
  set_time_limit(120s)
  slot = Int(weak) % cylinders
  sound = Engine {
    heights: List.filled(cylinders, 1.0),
    rpm: F64(rpm),
    noise: 1,
    seconds: 12,
    pulse_lead: if has_pulse { 0.1 } else { none },
    seed,
  }

  // The lapses are put in any of the cycles that are sure to be used. One in the first second
  // could move the end of the surge.
  usual = analyzed(sound.rows(), cylinders)
  first = sound.cycle_at(usual.steady.start + 1) + 1
  var cycles = List.filled_by(sound.cycle_at(usual.steady.end) - 1 - first, at => first + at)
  var rng = random.new(seed)
  rng.shuffle(edit cycles)

  times_low = usual.used() / 2 + each(0, 1)
  height = as_low(0.7 * F64(depth) / 100, cylinders)
  lapses = cycles[..times_low].map(cycle => Lapse { cycle, slot, height })
  analysis = analyzed(Engine { ..sound, lapses }.rows(), cylinders)

  // Without the pulse, the count may begin at another hump, and so fit in one cycle more or fewer.
  expect analysis.left_out == []
    and (analysis.used() - usual.used()).abs() <= if has_pulse { 0 } else { 1 }

  low = List.filled_by(cylinders, at => at).filter(at => analysis.findings[at].low_cycles > 0)
  expect low.size == 1 and (low == [slot] or not has_pulse)
  expect analysis.findings[low[0]].low_cycles == times_low
  expect weak_slots(analysis) == if 2 * times_low > analysis.used() { low } else { [] }
}

test "in a simulated engine that's sound but uneven, nothing is weak" (rig: Rig, has_pulse: Bool) {
  set_time_limit(120s)
  expect weak_slots(analyzed(rig.rows(rig.seals(1), has_pulse), rig.cylinders)) == []
}

test "in an uneven simulated engine, the leaking cylinder is found" (rig: Rig) {
  set_time_limit(120s)
  expect rig.is_found_in(analyzed(rig.rows(rig.seals(each(0.6, 0.3, 0.0))), rig.cylinders))
}
