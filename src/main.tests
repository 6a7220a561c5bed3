// These tests run the real main on a simulated machine. Those in end_to_end/ use the same helpers.
import server/scenarios { CommandResult, run_command }
import ./drawn { Cylinders }
import ./edits { Spike, changed, in_steps, sensed }
import ./engines { Engine, Row, dry_example, oiled_example, to_csv }
import ./samples

// Its third to fire is weak, and its second is a little worn.
pub const uneven_four = Engine { heights: [1, 0.9, 0.6, 1], rate: 200 }
pub const short_four = Engine { ..uneven_four, seconds: 2.7 }

// Runs a test's commands on a machine that has these files, each a name and its text.
pub fn with_files(files: [(Str, Text)], scene: fn()) {
  scenarios.run(main, autostart: false, () => {
    for (name, text) in files { scenarios.write_file(name, text) }
    scene()
  })
}

pub fn with_no_files(scene: fn()) { with_files([], scene) }

pub fn error_exit(exit_code: u8, message: Str) -> CommandResult {
  CommandResult { exit_code, stderr: "compression: {message}\n" }
}

pub const twelve_order = "1-7-5-11-3-9-6-12-2-8-4-10"

pub const limit_line =
  "With this many cylinders the figures exaggerate, so a hump is low only under 50%.\n"

pub fn in_two_columns(rows: [Row]) -> Text {
  rows.map(row => "{row.time},{row.current}\n").join("")
}

pub const untimed_four = Engine { ..uneven_four, pulse_lead: none }

pub const example_report = """
  Steady cranking from 0.4 s to 5.3 s, at 228 rpm.
  Averaged 8 cycles.

              Strength  Low in
  Cylinder 1       98%  0 of 8  ####################
  Cylinder 3       95%  0 of 8  ###################
  Cylinder 4       52%  8 of 8  ########## weak
  Cylinder 2      100%  0 of 8  ####################

  Cylinder 4 is weak: it was low in 8 of 8 cycles.

  """

pub fn same_recording(dry: Str, oiled: Str) -> CommandResult {
  error_exit(2, "{dry} and {oiled} are the same recording. Record again with oil in the cylinders.")
}

pub const cut_off = "the current is stuck at its highest reading, so the humps are cut off. Use a "
  + "higher range on the clamp or the logger."

// Writes the time first, the current and the pulse in their columns, and `filler` in all the rest.
pub fn in_columns(rows: [Row], current: Int, pulse: Int, filler: Str) -> Text {
  rows
    .map(row => {
      var cells = List.filled_by(max(current, pulse) + 1, _ => "{filler}")
      cells[0] = "{row.time}"
      cells[current - 1] = "{row.current}"
      cells[pulse - 1] = "{row.pulse}"
      "{cells.join(",")}\n"
    })
    .join("")
}

pub fn is_refused_for(ended: CommandResult, file: Str, words: [Str]) -> Bool {
  ended.exit_code == 1
    and ended.stdout == ""
    and ended.stderr.starts_with("compression: {file}: ")
    and words.all(word => ended.stderr.contains(word))
}

pub const about_steps: List<Str> = ["steps", "lower range"]

pub fn order_of(cylinders: Size) -> Text { List.filled_by(cylinders, at => "{at + 1}").join("-") }

pub const about_pickup: List<Str> = ["pickup", "only one plug's lead"]

// The sag shrinks these humps by 1% within each cycle, which shows in the last two rows.
test "the weak cylinder is named by the firing order" with scenarios {
  with_files([("dry", to_csv(uneven_four.rows()))], () => {
    expect run_command("dry --order 1-3-4-2") == CommandResult {
      stdout: """
        Steady cranking from 1.1 s to 6.3 s, at 189 rpm.
        Averaged 7 cycles.

                    Strength  Low in
        Cylinder 1      100%  0 of 7  ####################
        Cylinder 3       90%  0 of 7  ##################
        Cylinder 4       59%  7 of 7  ############ weak
        Cylinder 2       99%  0 of 7  ####################

        Cylinder 4 is weak: it was low in 7 of 7 cycles.

        """,
    }

    expect run_command("dry --order 2-4-3-1").stdout.contains("Cylinder 4 is weak")
    expect run_command("dry --order 1-4-3-2").stdout.contains("Cylinder 3 is weak")
  })
}

test "a trace that can't be judged exits with 1" with scenarios {
  with_files([("dry", to_csv(uneven_four.rows())), ("short", to_csv(short_four.rows()))], () => {
    expect run_command("short --order 1342")
      == error_exit(1, "short: found 2 usable cycles, and 3 are needed. Crank for longer.")
    expect run_command("dry --order 153624") == error_exit(
      1,
      "dry: the humps don't fall into 6 even slots, and there are about 4 from one pulse to the "
        + "next. Check the firing order.",
    )
  })
}

test "a bad file or firing order exits with 2" with scenarios {
  with_files([("bad", "0,1\n1,x\n")], () => {
    expect run_command("bad --order 12")
      == error_exit(2, "bad: line 2: the current isn't a number in range")
    expect run_command("gone --order 12") == error_exit(2, "gone: no such file or folder")
    expect run_command("bad --order 1")
      == error_exit(2, "--order needs at least two cylinders to compare")
    expect run_command("bad").exit_code == 2
  })
}

test "an oil test that can't be judged is refused by its name" with scenarios {
  with_files([("dry", to_csv(uneven_four.rows())), ("short", to_csv(short_four.rows()))], () => {
    expect run_command("dry --order 1342 --oil short")
      == error_exit(1, "short: found 2 usable cycles, and 3 are needed. Crank for longer.")
  })
}

test "the dry recording is refused as the oil test" with scenarios {
  files = [("dry.csv", to_csv(dry_example())), ("copy.csv", "With oil\n" + to_csv(dry_example()))]
  with_files(files, () => {
    for oiled in ["copy.csv", "dry.csv"] {
      expect run_command("dry.csv --order 1-3-4-2 --oil {oiled}")
        == same_recording("dry.csv", oiled)
    }
  })
}

// How another tool might save the same rows.
data Export { has_title: Bool, has_headings: Bool, has_decimal_commas: Bool, has_crlf: Bool }

fn Export.of(self, rows: [Row]) -> Text {
  var text = rows
    .map(row => "{row.time.to_fixed(4)},{row.current.to_fixed(3)},{row.pulse.to_fixed(1)}\n")
    .join("")

  if @has_headings { text = "t (s),amps,spark\n" + text }
  if @has_title { text = "With oil\n\n" + text }
  if @has_decimal_commas { text = text.replace(",", ";").replace(".", ",") }
  if @has_crlf { text.replace("\n", "\r\n") } else { text }
}

type Difference = nothing | sign_of_zero | one_time | one_current | one_pulse | every_time

test "an oil test is refused exactly when its numbers are the dry test's" (
  export: Export,
  at: u16,
  has_pulse: Bool,
) with scenarios {
  set_time_limit(120s)
  dry = dry_example().map(row => Row { ..row, pulse: if has_pulse { row.pulse } else { 0 } })
  var oiled = copy dry
  changed = Int(at) % dry.size
  difference = each(Difference.all)
  match difference {
    :nothing => {}
    :sign_of_zero => oiled[0].pulse = -0.0
    :one_time => oiled[changed].time += 0.0001
    :one_current => oiled[changed].current += 0.001
    :one_pulse => oiled[changed].pulse += 0.1
    :every_time => for edit row in oiled { row.time += 10 }
  }

  with_files([("dry", to_csv(dry)), ("oiled", export.of(oiled))], () => {
    ended = run_command("dry --order 1342 --oil oiled")
    if difference is :nothing | :sign_of_zero {
      expect ended == same_recording("dry", "oiled")
    } else {
      expect ended.exit_code == 0 and ended.stdout.contains("\nCOMPARED\n")
    }
  })
}

test "a file that's given twice is first reported as bad, or as one that can't be judged"
    with scenarios {
  files = [
    ("short", to_csv(short_four.rows())),
    ("bad", "0,1\n1,x\n"),
    ("dry", to_csv(dry_example())),
    ("ms", to_csv(dry_example()).replace("time", "time (ms)")),
  ]
  with_files(files, () => {
    expect run_command("bad --order 1342 --oil bad")
      == error_exit(2, "bad: line 2: the current isn't a number in range")
    expect run_command("short --order 1342 --oil short")
      == error_exit(1, "short: found 2 usable cycles, and 3 are needed. Crank for longer.")
    expect run_command("short --order 1342 --oil bad").exit_code == 1

    // It's the same rows, but its heading makes them too brief to judge.
    expect run_command("dry --order 1342 --oil ms")
      == error_exit(1, "ms: found no steady cranking. Crank for at least five seconds.")
  })
}

test "a scope's columns are read where they are" with scenarios {
  rows = in_columns(samples.four(), current: 3, pulse: 4, filler: "12.6")
  with_files([("scope.csv", "Time,Battery,Clamp,Pickup\n(s),(V),(A),(V)\n\n{rows}")], () => {
    expect run_command("scope.csv --order 1-3-4-2 --current 3 --pulse 4") == CommandResult {
      stdout: """
        Steady cranking from 1.8 s to 7.0 s, at 189 rpm.
        Averaged 7 cycles.

                    Strength  Low in
        Cylinder 1       95%  0 of 7  ###################
        Cylinder 3      100%  0 of 7  ####################
        Cylinder 4       49%  7 of 7  ########## weak
        Cylinder 2      100%  0 of 7  ####################

        Cylinder 4 is weak: it was low in 7 of 7 cycles.

        """,
    }
  })
}

test "with the current in column 3, no pulse is read unless it's named" with scenarios {
  rows = samples.four().map(row => "{row.time},{row.pulse},{row.current}\n").join("")
  with_files([("swapped.csv", "Time,Pickup,Clamp\n{rows}")], () => {
    expect run_command("swapped.csv --order 1-3-4-2 --current 3") == CommandResult {
      stdout: """
        Steady cranking from 1.8 s to 7.0 s, at 190 rpm.
        Averaged 7 cycles.
        There's no steady timing pulse, so no cylinder is named.

                Strength  Low in
        Hump A       49%  7 of 7  ########## weak
        Hump B      100%  0 of 7  ####################
        Hump C       95%  0 of 7  ###################
        Hump D       99%  0 of 7  ####################

        Hump A is weak: it was low in 7 of 7 cycles.

        """,
    }

    expect run_command("swapped.csv --order 1-3-4-2 --current 3 --pulse 4")
      == error_exit(2, "swapped.csv: line 2: column 4 is missing or blank")
  })
}

type ColumnNumber = Int where 2 <= it <= 6

test "no choice of columns changes a report" (current: ColumnNumber, pulse: ColumnNumber)
    with scenarios {
  set_time_limit(120s)
  filler = each("", "12.6", "over")
  files = [
    ("dry", to_csv(dry_example())),
    ("oiled", to_csv(oiled_example())),
    ("dry_moved", in_columns(dry_example(), current, pulse, filler)),
    ("oiled_moved", in_columns(oiled_example(), current, pulse, filler)),
  ]
  with_files(files, () => {
    moved = "--order 1342 --current {current} --pulse {pulse}"
    if current == pulse {
      expect run_command("gone {moved}") == error_exit(
        2,
        "--current and --pulse can't be the same column. By default they're 2 and 3",
      )
      return
    }

    usual = run_command("dry --oil oiled --order 1342")
    expect usual.exit_code == 0 and run_command("dry_moved --oil oiled_moved {moved}") == usual
  })
}

test "columns that aren't read don't make a recording another one" with scenarios {
  rows = dry_example()
  files = [
    ("dry", in_columns(rows, current: 4, pulse: 2, filler: "12.6")),
    ("volts", in_columns(rows, current: 4, pulse: 2, filler: "11.9")),
    ("pulse", in_columns(rows, current: 4, pulse: 3, filler: "0")),
  ]
  with_files(files, () => {
    expect run_command("dry --order 1342 --oil volts --current 4 --pulse 2")
      == same_recording("dry", "volts")
    expect run_command("dry --order 1342 --oil pulse --current 4 --pulse none")
      == same_recording("dry", "pulse")
  })
}

test "a bad column is refused before any file is read" with scenarios {
  column = each("1", "-3", "2.5", "B")
  with_no_files(() => {
    expect run_command("gone --order 1342 --current {column}")
      == error_exit(2, "--current should be a whole number from 2 up")
    expect run_command("gone --order 1342 --pulse {column}")
      == error_exit(2, "--pulse should be a whole number from 2 up, or none")
  })
}

test "files that differ only in how their marks are written are the same recording" with scenarios {
  files = [
    ("dry.csv", to_csv(samples.surge_four(), mark: "∞")),
    ("copy.csv", to_csv(samples.surge_four(), mark: each("9.9e37", "-∞"))),
  ]
  with_files(files, () => {
    expect run_command("dry.csv --order 1-3-4-2 --oil copy.csv")
      == same_recording("dry.csv", "copy.csv")
  })
}

test "steps of 8 A don't condemn an eight's sound cylinder" with scenarios {
  with_files([("eight.csv", to_csv(samples.coarse_eight()))], () => {
    expect is_refused_for(
      run_command("eight.csv --order 1-8-4-3-6-5-7-2"),
      "eight.csv",
      about_steps,
    )
  })
}

type StepCount = Int where 4 <= it <= 30

test "a recording is refused under 6 steps a cycle, or from seven cylinders up 10, and else is right" (
  cylinders: Cylinders,
  drawn: StepCount,
  has_pulse: Bool,
  has_spikes: Bool,
) with scenarios {
  set_time_limit(120s)
  needed = if cylinders < 7 { 6 } else { 10 }
  steps = each(needed - 1, needed, drawn)
  (rest, gain) = each((0.0, 1.0), (2.5, -0.004))

  // One hump is weak, and a sound one rises from 130 A to 170 A.
  var rows = Engine {
    heights: List.filled_by(cylinders, slot => if slot == 1 { 0.35 } else { 1 }),
    sag: 0,
    pulse_lead: if has_pulse { 0.1 } else { none },
  }.rows()

  // A spike adds nothing to the humps' steps, wherever it comes in the cycle.
  if has_spikes {
    rows = Spike { amps: 200, seconds: 0.002 }.repeated(rows, spacing: each(0.6, 0.31))
  }

  rows = in_steps(rows, 40 / F64(steps), through: 130)
  with_files([("dry", to_csv(sensed(rows, rest, gain)))], () => {
    ended = run_command("dry --order {order_of(cylinders)}")
    if steps < needed {
      expect is_refused_for(ended, "dry", about_steps)
    } else {
      expect ended.stdout.count(" is weak") == 1
      expect ended.stdout.contains("\nCylinder 2 is weak") == has_pulse
    }
  })
}

test "either recording is refused for its steps, but any other refusal comes first" with scenarios {
  coarse = in_steps(Engine { heights: [1, 0.35, 1, 1], sag: 0 }.rows(), 8, through: 130)
  files = [
    ("fine", to_csv(uneven_four.rows())),
    ("short", to_csv(short_four.rows())),
    ("coarse", to_csv(coarse)),
  ]
  with_files(files, () => {
    too_coarse = error_exit(
      1,
      "coarse: the current is read in steps that are too coarse: a usual cycle spans 5, and 6 are "
        + "needed. Use a lower range on the clamp or the logger.",
    )

    expect run_command("coarse --order 1342 --oil fine") == too_coarse
    expect run_command("fine --order 1342 --oil coarse") == too_coarse
    expect run_command("coarse --order 153624").stderr.contains("don't fall into 6 even slots")
    expect run_command("coarse --order 1342 --oil short") == run_command("short --order 1342")
    expect run_command("coarse --order 1342 --oil gone") == run_command("gone --order 1342")
    expect run_command("coarse --order 1342 --oil coarse") == same_recording("coarse", "coarse")
  })
}

test "a pickup on the coil's lead doesn't condemn a sound eight" with scenarios {
  with_files([("coil.csv", to_csv(samples.coil()))], () => {
    expect is_refused_for(run_command("coil.csv --order 1-8-4-3-6-5-7-2"), "coil.csv", about_pickup)
  })
}

test "a pulse is refused over 600 rpm, even if it's wasted or between humps" with scenarios {
  (pulse_lead, wastes_spark) = each((0.1, false), (0.1, true), (0.65, false))
  options = "--order 1342{if wastes_spark { " --wasted-spark" } else { "" }}"
  limit = Engine { ..uneven_four, rpm: 600, sag: 0, rate: 1000, pulse_lead, wastes_spark }
  files = [("limit", to_csv(limit.rows())), ("fast", to_csv(Engine { ..limit, rpm: 601 }.rows()))]
  with_files(files, () => {
    expect run_command("limit {options}").stdout.contains("at 600 rpm")
    expect run_command("fast {options}") == error_exit(
      1,
      "fast: the timing pulse gives 601 rpm, and cranking is never over 600. Check that the pickup "
        + "sees only one plug's lead.",
    )

    expect run_command("fast {options} --pulse none").stdout.contains("at 601 rpm")
  })
}

test "either recording is refused for its speed, but a bad file or a copy comes first"
    with scenarios {
  fast = Engine { ..uneven_four, rpm: 700, rate: 1000 }
  with_files([("dry", to_csv(uneven_four.rows())), ("fast", to_csv(fast.rows()))], () => {
    expect is_refused_for(run_command("dry --order 1342 --oil fast"), "fast", about_pickup)
    expect is_refused_for(run_command("fast --order 1342 --oil dry"), "fast", about_pickup)
    expect run_command("fast --order 1342 --oil gone") == run_command("gone --order 1342")
    expect run_command("fast --order 1342 --oil fast") == same_recording("fast", "fast")
  })
}

test "cross-talk from the other plug leads doesn't condemn a sound engine" with scenarios {
  cylinders = each(3, 4, 6, 8)
  rows = Engine { heights: List.filled(cylinders, 1.0), rpm: 230, noise: 1, rate: 1000 }.rows()

  // The pickup sees a spark just before each hump's tip.
  sparks = Engine { heights: [1], rpm: 230 * F64(cylinders), rate: 1000 }.rows()
  coil = List.filled_by(rows.size, at => Row { ..rows[at], pulse: sparks[at].pulse })
  with_files([("coil", to_csv(coil))], () => {
    expect not run_command("coil --order {order_of(cylinders)}").stdout.contains(" is weak")
  })
}

test "the dry test's steps are refused after the oil test's other faults, but before its speed"
    with scenarios {
  files = [
    ("coarse.csv", to_csv(samples.coarse_four())),
    ("short.csv", to_csv(samples.too_short())),
    ("fast.csv", to_csv(samples.too_fast())),
  ]
  with_files(files, () => {
    with_oil = "coarse.csv --order 1-3-4-2 --oil"
    expect is_refused_for(run_command("{with_oil} short.csv"), "short.csv", ["usable cycle"])
    expect run_command("{with_oil} coarse.csv") == same_recording("coarse.csv", "coarse.csv")
    expect is_refused_for(run_command("{with_oil} fast.csv"), "coarse.csv", about_steps)
    expect is_refused_for(run_command("fast.csv --order 1-3-4-2"), "fast.csv", about_pickup)
  })
}
