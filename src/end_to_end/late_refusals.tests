// The refusals for speed and for coarse steps, and which refusal comes first.
import server/scenarios { CommandResult, run_command }
import ../drawn { Cylinders }
import ../edits { Spike, in_steps, sensed }
import ../engines { Engine, Row, dry_example, to_csv }
import ../main { error_exit, same_recording, short_four, uneven_four, with_files }
import ../samples

fn is_refused_for(ended: CommandResult, file: Str, words: [Str]) -> Bool {
  ended.exit_code == 1
    and ended.stdout == ""
    and ended.stderr.starts_with("compression: {file}: ")
    and words.all(word => ended.stderr.contains(word))
}

const about_steps: List<Str> = ["steps", "lower range"]
const about_pickup: List<Str> = ["pickup", "only one plug's lead"]

fn order_of(cylinders: Size) -> Text { List.filled_by(cylinders, at => "{at + 1}").join("-") }

test "a pickup on the coil's lead doesn't condemn a sound eight" with scenarios {
  with_files([("coil.csv", to_csv(samples.coil()))], () => {
    expect is_refused_for(run_command("coil.csv --order 1-8-4-3-6-5-7-2"), "coil.csv", about_pickup)
  })
}

test "a pulse is refused over 600 rpm, even if it's wasted or between humps" with scenarios {
  (pulse_lead, wastes_spark) = each((0.1, false), (0.1, true), (0.65, false))
  options = "--order 1342{if wastes_spark { " --wasted-spark" } else { "" }}"
  limit = Engine { ..uneven_four, rpm: 600, sag: 0, rate: 1000, pulse_lead, wastes_spark }
  files = [("limit", to_csv(limit.rows())), ("fast", to_csv(Engine { ..limit, rpm: 601 }.rows()))]
  with_files(files, () => {
    expect run_command("limit {options}").stdout.contains("at 600 rpm")
    expect run_command("fast {options}") == error_exit(
      1,
      "fast: the timing pulse gives 601 rpm, and cranking is never over 600. Check that the pickup "
        + "sees only one plug's lead.",
    )

    expect run_command("fast {options} --pulse none").stdout.contains("at 601 rpm")
  })
}

test "cross-talk from the other plug leads doesn't condemn a sound engine" with scenarios {
  cylinders = each(3, 4, 6, 8)
  rows = Engine { heights: List.filled(cylinders, 1.0), rpm: 230, noise: 1, rate: 1000 }.rows()

  // The pickup sees a spark just before each hump's tip.
  sparks = Engine { heights: [1], rpm: 230 * F64(cylinders), rate: 1000 }.rows()
  coil = List.filled_by(rows.size, at => Row { ..rows[at], pulse: sparks[at].pulse })
  with_files([("coil", to_csv(coil))], () => {
    expect not run_command("coil --order {order_of(cylinders)}").stdout.contains(" is weak")
  })
}

test "steps of 8 A don't condemn an eight's sound cylinder" with scenarios {
  with_files([("eight.csv", to_csv(samples.coarse_eight()))], () => {
    expect is_refused_for(
      run_command("eight.csv --order 1-8-4-3-6-5-7-2"),
      "eight.csv",
      about_steps,
    )
  })
}

type StepCount = Int where 4 <= it <= 30

test "a recording is refused under 6 steps a cycle, or from seven cylinders up 10, and else is right" (
  cylinders: Cylinders,
  drawn: StepCount,
  has_pulse: Bool,
  has_spikes: Bool,
) with scenarios {
  set_time_limit(120s)
  needed = if cylinders < 7 { 6 } else { 10 }
  steps = each(needed - 1, needed, drawn)
  (rest, gain) = each((0.0, 1.0), (2.5, -0.004))

  // One hump is weak, and a sound one rises from 130 A to 170 A.
  var rows = Engine {
    heights: List.filled_by(cylinders, slot => if slot == 1 { 0.35 } else { 1 }),
    sag: 0,
    pulse_lead: if has_pulse { 0.1 } else { none },
  }.rows()

  // A spike adds nothing to the humps' steps, wherever it comes in the cycle.
  if has_spikes {
    rows = Spike { amps: 200, seconds: 0.002 }.repeated(rows, spacing: each(0.6, 0.31))
  }

  rows = in_steps(rows, 40 / F64(steps), through: 130)
  with_files([("dry", to_csv(sensed(rows, rest, gain)))], () => {
    ended = run_command("dry --order {order_of(cylinders)}")
    if steps < needed {
      expect is_refused_for(ended, "dry", about_steps)
    } else {
      expect ended.stdout.count(" is weak") == 1
      expect ended.stdout.contains("\nCylinder 2 is weak") == has_pulse
    }
  })
}

test "an oil test that can't be judged is refused by its name" with scenarios {
  with_files([("dry", to_csv(uneven_four.rows())), ("short", to_csv(short_four.rows()))], () => {
    expect run_command("dry --order 1342 --oil short")
      == error_exit(1, "short: found 2 usable cycles, and 3 are needed. Crank for longer.")
  })
}

test "a file that's given twice is first reported as bad, or as one that can't be judged"
    with scenarios {
  files = [
    ("short", to_csv(short_four.rows())),
    ("bad", "0,1\n1,x\n"),
    ("dry", to_csv(dry_example())),
    ("ms", to_csv(dry_example()).replace("time", "time (ms)")),
  ]
  with_files(files, () => {
    expect run_command("bad --order 1342 --oil bad")
      == error_exit(2, "bad: line 2: the current isn't a number in range")
    expect run_command("short --order 1342 --oil short")
      == error_exit(1, "short: found 2 usable cycles, and 3 are needed. Crank for longer.")
    expect run_command("short --order 1342 --oil bad").exit_code == 1

    // It's the same rows, but its heading makes them too brief to judge.
    expect run_command("dry --order 1342 --oil ms")
      == error_exit(1, "ms: found no steady cranking. Crank for at least five seconds.")
  })
}

test "either recording is refused for its steps, but any other refusal comes first" with scenarios {
  coarse = in_steps(Engine { heights: [1, 0.35, 1, 1], sag: 0 }.rows(), 8, through: 130)
  files = [
    ("fine", to_csv(uneven_four.rows())),
    ("short", to_csv(short_four.rows())),
    ("coarse", to_csv(coarse)),
  ]
  with_files(files, () => {
    too_coarse = error_exit(
      1,
      "coarse: the current is read in steps that are too coarse: a usual cycle spans 5, and 6 are "
        + "needed. Use a lower range on the clamp or the logger.",
    )

    expect run_command("coarse --order 1342 --oil fine") == too_coarse
    expect run_command("fine --order 1342 --oil coarse") == too_coarse
    expect run_command("coarse --order 153624").stderr.contains("don't fall into 6 even slots")
    expect run_command("coarse --order 1342 --oil short") == run_command("short --order 1342")
    expect run_command("coarse --order 1342 --oil gone") == run_command("gone --order 1342")
    expect run_command("coarse --order 1342 --oil coarse") == same_recording("coarse", "coarse")
  })
}

test "either recording is refused for its speed, but a bad file or a copy comes first"
    with scenarios {
  fast = Engine { ..uneven_four, rpm: 700, rate: 1000 }
  with_files([("dry", to_csv(uneven_four.rows())), ("fast", to_csv(fast.rows()))], () => {
    expect is_refused_for(run_command("dry --order 1342 --oil fast"), "fast", about_pickup)
    expect is_refused_for(run_command("fast --order 1342 --oil dry"), "fast", about_pickup)
    expect run_command("fast --order 1342 --oil gone") == run_command("gone --order 1342")
    expect run_command("fast --order 1342 --oil fast") == same_recording("fast", "fast")
  })
}

test "the dry test's steps are refused after the oil test's other faults, but before its speed"
    with scenarios {
  files = [
    ("coarse.csv", to_csv(samples.coarse_four())),
    ("short.csv", to_csv(samples.too_short())),
    ("fast.csv", to_csv(samples.too_fast())),
  ]
  with_files(files, () => {
    with_oil = "coarse.csv --order 1-3-4-2 --oil"
    expect is_refused_for(run_command("{with_oil} short.csv"), "short.csv", ["usable cycle"])
    expect run_command("{with_oil} coarse.csv") == same_recording("coarse.csv", "coarse.csv")
    expect is_refused_for(run_command("{with_oil} fast.csv"), "coarse.csv", about_steps)
    expect is_refused_for(run_command("fast.csv --order 1-3-4-2"), "fast.csv", about_pickup)
  })
}
