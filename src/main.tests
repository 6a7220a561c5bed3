// These tests run the real main on a simulated machine. Most are in end_to_end/, by subject, and
// use the helpers here.
import server/scenarios { CommandResult, run_command }
import ./engines { Engine, Row, to_csv }

// Its third to fire is weak, and its second is a little worn.
pub const uneven_four = Engine { heights: [1, 0.9, 0.6, 1], rate: 200 }
pub const short_four = Engine { ..uneven_four, seconds: 2.7 }
pub const untimed_four = Engine { ..uneven_four, pulse_lead: none }

// Runs a test's commands on a machine that has these files, each a name and its text.
pub fn with_files(files: [(Str, Text)], scene: fn()) {
  scenarios.run(main, autostart: false, () => {
    for (name, text) in files { scenarios.write_file(name, text) }
    scene()
  })
}

pub fn with_no_files(scene: fn()) { with_files([], scene) }

pub fn error_exit(exit_code: u8, message: Str) -> CommandResult {
  CommandResult { exit_code, stderr: "compression: {message}\n" }
}

pub const twelve_order = "1-7-5-11-3-9-6-12-2-8-4-10"

pub const limit_line =
  "With this many cylinders the figures exaggerate, so a hump is low only under 50%.\n"

pub const example_report = """
  Steady cranking from 0.4 s to 5.3 s, at 228 rpm.
  Averaged 8 cycles.

              Strength  Low in
  Cylinder 1       98%  0 of 8  ####################
  Cylinder 3       95%  0 of 8  ###################
  Cylinder 4       52%  8 of 8  ########## weak
  Cylinder 2      100%  0 of 8  ####################

  Cylinder 4 is weak: it was low in 8 of 8 cycles.

  """

pub fn same_recording(dry: Str, oiled: Str) -> CommandResult {
  error_exit(2, "{dry} and {oiled} are the same recording. Record again with oil in the cylinders.")
}

pub const cut_off = "the current is stuck at its highest reading, so the humps are cut off. Use a "
  + "higher range on the clamp or the logger."

// Writes the time first, the current and the pulse in their columns, and `filler` in all the rest.
pub fn in_columns(rows: [Row], current: Int, pulse: Int, filler: Str) -> Text {
  rows
    .map(row => {
      var cells = List.filled_by(max(current, pulse) + 1, _ => "{filler}")
      cells[0] = "{row.time}"
      cells[current - 1] = "{row.current}"
      cells[pulse - 1] = "{row.pulse}"
      "{cells.join(",")}\n"
    })
    .join("")
}

// The sag shrinks these humps by 1% within each cycle, which shows in the last two rows.
test "the weak cylinder is named by the firing order" with scenarios {
  with_files([("dry", to_csv(uneven_four.rows()))], () => {
    expect run_command("dry --order 1-3-4-2") == CommandResult {
      stdout: """
        Steady cranking from 1.1 s to 6.3 s, at 189 rpm.
        Averaged 7 cycles.

                    Strength  Low in
        Cylinder 1      100%  0 of 7  ####################
        Cylinder 3       90%  0 of 7  ##################
        Cylinder 4       59%  7 of 7  ############ weak
        Cylinder 2       99%  0 of 7  ####################

        Cylinder 4 is weak: it was low in 7 of 7 cycles.

        """,
    }

    expect run_command("dry --order 2-4-3-1").stdout.contains("Cylinder 4 is weak")
    expect run_command("dry --order 1-4-3-2").stdout.contains("Cylinder 3 is weak")
  })
}

test "a trace that can't be judged exits with 1" with scenarios {
  with_files([("dry", to_csv(uneven_four.rows())), ("short", to_csv(short_four.rows()))], () => {
    expect run_command("short --order 1342")
      == error_exit(1, "short: found 2 usable cycles, and 3 are needed. Crank for longer.")
    expect run_command("dry --order 153624") == error_exit(
      1,
      "dry: the humps don't fall into 6 even slots, and there are about 4 from one pulse to the "
        + "next. Check the firing order.",
    )
  })
}

test "a bad file or firing order exits with 2" with scenarios {
  with_files([("bad", "0,1\n1,x\n")], () => {
    expect run_command("bad --order 12")
      == error_exit(2, "bad: line 2: the current isn't a number in range")
    expect run_command("gone --order 12") == error_exit(2, "gone: no such file or folder")
    expect run_command("bad --order 1")
      == error_exit(2, "--order needs at least two cylinders to compare")
    expect run_command("bad").exit_code == 2
  })
}
