// The options that choose a file's columns.
import server/scenarios { CommandResult, run_command }
import ../engines { dry_example, oiled_example, to_csv }
import ../main { error_exit, in_columns, with_files, with_no_files }
import ../samples

test "a scope's columns are read where they are" with scenarios {
  rows = in_columns(samples.four(), current: 3, pulse: 4, filler: "12.6")
  with_files([("scope.csv", "Time,Battery,Clamp,Pickup\n(s),(V),(A),(V)\n\n{rows}")], () => {
    expect run_command("scope.csv --order 1-3-4-2 --current 3 --pulse 4") == CommandResult {
      stdout: """
        Steady cranking from 1.8 s to 7.0 s, at 189 rpm.
        Averaged 7 cycles.

                    Strength  Low in
        Cylinder 1       95%  0 of 7  ###################
        Cylinder 3      100%  0 of 7  ####################
        Cylinder 4       49%  7 of 7  ########## weak
        Cylinder 2      100%  0 of 7  ####################

        Cylinder 4 is weak: it was low in 7 of 7 cycles.

        """,
    }
  })
}

test "with the current in column 3, no pulse is read unless it's named" with scenarios {
  rows = samples.four().map(row => "{row.time},{row.pulse},{row.current}\n").join("")
  with_files([("swapped.csv", "Time,Pickup,Clamp\n{rows}")], () => {
    expect run_command("swapped.csv --order 1-3-4-2 --current 3") == CommandResult {
      stdout: """
        Steady cranking from 1.8 s to 7.0 s, at 190 rpm.
        Averaged 7 cycles.
        There's no steady timing pulse, so no cylinder is named.

                Strength  Low in
        Hump A       49%  7 of 7  ########## weak
        Hump B      100%  0 of 7  ####################
        Hump C       95%  0 of 7  ###################
        Hump D       99%  0 of 7  ####################

        Hump A is weak: it was low in 7 of 7 cycles.

        """,
    }

    expect run_command("swapped.csv --order 1-3-4-2 --current 3 --pulse 4")
      == error_exit(2, "swapped.csv: line 2: column 4 is missing or blank")
  })
}

type ColumnNumber = Int where 2 <= it <= 6

test "no choice of columns changes a report" (current: ColumnNumber, pulse: ColumnNumber)
    with scenarios {
  set_time_limit(120s)
  filler = each("", "12.6", "over")
  files = [
    ("dry", to_csv(dry_example())),
    ("oiled", to_csv(oiled_example())),
    ("dry_moved", in_columns(dry_example(), current, pulse, filler)),
    ("oiled_moved", in_columns(oiled_example(), current, pulse, filler)),
  ]
  with_files(files, () => {
    moved = "--order 1342 --current {current} --pulse {pulse}"
    if current == pulse {
      expect run_command("gone {moved}") == error_exit(
        2,
        "--current and --pulse can't be the same column. By default they're 2 and 3",
      )
      return
    }

    usual = run_command("dry --oil oiled --order 1342")
    expect usual.exit_code == 0 and run_command("dry_moved --oil oiled_moved {moved}") == usual
  })
}

test "a bad column is refused before any file is read" with scenarios {
  column = each("1", "-3", "2.5", "B")
  with_no_files(() => {
    expect run_command("gone --order 1342 --current {column}")
      == error_exit(2, "--current should be a whole number from 2 up")
    expect run_command("gone --order 1342 --pulse {column}")
      == error_exit(2, "--pulse should be a whole number from 2 up, or none")
  })
}
