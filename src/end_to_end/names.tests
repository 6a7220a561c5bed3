// Which hump is put down to which cylinder.
import server/scenarios { CommandResult, run_command }
import ../analysis { analyzed, weak_slots }
import ../drawn { Rig, SparkDegrees }
import ../edits { lagged }
import ../engines { Engine, dry_example, oiled_example, to_csv, weak_four }
import ../main { error_exit, with_files, with_no_files }
import ../physics { seals_with, sparked }
import ../samples

test "the table begins at the pickup's cylinder" with scenarios {
  with_files([("six.csv", to_csv(samples.six()))], () => {
    expect run_command("six.csv --order 1-5-3-6-2-4 --pickup 6") == CommandResult {
      stdout: """
        Steady cranking from 1.7 s to 7.0 s, at 189 rpm.
        Averaged 7 cycles.

                    Strength  Low in
        Cylinder 6      100%  0 of 7  ####################
        Cylinder 2      100%  0 of 7  ####################
        Cylinder 4      100%  0 of 7  ####################
        Cylinder 1      100%  0 of 7  ####################
        Cylinder 5       48%  7 of 7  ########## weak
        Cylinder 3       95%  0 of 7  ###################

        Cylinder 5 is weak: it was low in 7 of 7 cycles.

        """,
    }
  })
}

test "the pickup's number changes only the names, in both recordings" with scenarios {
  (pickup, names) = each((1, "1342"), (3, "3421"), (4, "4213"), (2, "2134"))
  with_files([("dry", to_csv(dry_example())), ("oiled", to_csv(oiled_example()))], () => {
    // With the order 1234, each cylinder is named for its place after the pulse.
    var renamed = run_command("dry --order 1234 --oil oiled").stdout.replace("Cylinder ", "Place ")
    for at, name in names.char_list() {
      renamed = renamed.replace("Place {at + 1}", "Cylinder {name}")
    }

    expect renamed.contains("\nCylinder {names.char_list()[2]} recovers with oil")
    expect run_command("dry --order 1342 --oil oiled --pickup {pickup}")
      == CommandResult { stdout: renamed }
  })
}

test "a pickup that isn't in the firing order is refused before any file is read" with scenarios {
  with_no_files(() => {
    expect run_command("gone --order 1342 --pickup {each(0, 5)}")
      == error_exit(2, "--pickup should be a cylinder in the firing order")

    not_a_number = run_command("gone --order 1342 --pickup A")
    expect not_a_number.exit_code == 2 and not_a_number.stderr.contains("--pickup")
  })
}

test "the pulse may come a little before or after cylinder 1's peak" {
  analysis =
    analyzed(Engine { ..weak_four, pulse_lead: each(-0.28, -0.25, 0.0, 0.3, 0.5, 0.58) }.rows())
  expect analysis.timing == :timed and weak_slots(analysis) == [2]
}

test "a pulse that could belong to either of two humps isn't trusted" {
  pulse_lead = each(-0.32, 0.62, 0.65)
  expect analyzed(Engine { ..weak_four, pulse_lead }.rows()).timing == :between_humps
}

test "a spark 5° late doesn't put a lurching six's leak on the cylinder before" {
  rows = sparked(seals_with(6, [1], 0.6), flywheel: 0.03, volts: 9.5, degrees: -5)
  expect analyzed(rows, 6).timing == :between_humps
}

test "a spark 30° early doesn't put a twelve's dead last cylinder on cylinder 1" {
  rows = sparked(seals_with(12, [11], 0), flywheel: 0.2, volts: 11, degrees: 30)
  expect analyzed(lagged(rows, 0.005), 12).timing == :between_humps
}

test "with the spark from 30° early to 5° late, names are right or withheld" (
  rig: Rig,
  drawn: SparkDegrees,
) {
  set_time_limit(120s)
  rows = sparked(rig.seals(each(0.6, 0.0)), rig.inertia(), volts: 11, degrees: each(-5, drawn, 30))
  analysis = analyzed(lagged(rows, 0.005), rig.cylinders)
  expect rig.is_found_in(analysis) or analysis.timing == :between_humps
}

test "at either end of the spark's range, an ordinary engine of any size is named" {
  set_time_limit(120s)
  cylinders = each(2..=12)
  rows = sparked(seals_with(cylinders, [1], 0.6), each(0.15, 0.4), volts: 11, degrees: each(-5, 30))
  analysis = analyzed(rows, cylinders)
  expect analysis.timing == :timed and weak_slots(analysis) == [1]
}

test "at either end of the spark's range, a slow or lurching engine's leak is never misnamed" {
  set_time_limit(120s)
  cylinders = each(2..=12)
  leaking = each(0, 1, cylinders - 1)
  (seal, flywheel) = each((0.6, 0.03), (0.0, 0.2))
  rows =
    sparked(seals_with(cylinders, [leaking], seal), flywheel, volts: 9.5, degrees: each(-5, 30))
  analysis = analyzed(rows, cylinders) catch _ { return }  // Some of these stall.
  expect analysis.timing != :timed or analysis.findings[leaking].is_weak
}
