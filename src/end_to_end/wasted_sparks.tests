// A pulse that comes twice in each cycle, with its option and without it.
import server/scenarios { CommandResult, run_command }
import ../analysis { analyzed, weak_slots }
import ../drawn { Rig }
import ../edits { limited }
import ../engines { Engine, Row, to_csv }
import ../firing_order { FiringOrder }
import ../main { error_exit, with_files, with_no_files }
import ../physics { crank, with_idle }
import ../refusal { Refusal }
import ../report
import ../samples

test "with a wasted spark, each hump has two names" with scenarios {
  with_files([("wasted.csv", to_csv(samples.wasted()))], () => {
    expect run_command("wasted.csv --order 1-3-4-2 --wasted-spark") == CommandResult {
      stdout: """
        Steady cranking from 1.8 s to 7.0 s, at 213 rpm.
        Averaged 8 cycles.
        With a wasted spark, either every first number is right, or every second one is.

                         Strength  Low in
        Cylinder 1 or 4      100%  0 of 8  ####################
        Cylinder 3 or 2       42%  8 of 8  ######## weak
        Cylinder 4 or 1       95%  0 of 8  ###################
        Cylinder 2 or 3       99%  0 of 8  ####################

        Cylinder 3 or 2 is weak: it was low in 8 of 8 cycles.

        """,
    }
  })
}

test "with a wasted spark, the comparison keeps the dry table's names and order" with scenarios {
  files = [("dry", to_csv(samples.two_leaks_dry())), ("oiled", to_csv(samples.two_leaks_oiled()))]
  with_files(files, () => {
    expect run_command("dry --order 1-3-4-2 --oil oiled --pickup 3 --wasted-spark")
      == CommandResult {
        stdout: """
          DRY
          Steady cranking from 1.8 s to 7.0 s, at 172 rpm.
          Averaged 6 cycles.
          With a wasted spark, either every first number is right, or every second one is.

                           Strength  Low in
          Cylinder 3 or 2       96%  0 of 6  ###################
          Cylinder 4 or 1       39%  6 of 6  ######## weak
          Cylinder 2 or 3       59%  6 of 6  ############ weak
          Cylinder 1 or 4      100%  0 of 6  ####################

          Cylinder 4 or 1 is weak: it was low in 6 of 6 cycles.
          Cylinder 2 or 3 is weak: it was low in 6 of 6 cycles.

          WITH OIL
          Steady cranking from 1.8 s to 7.0 s, at 189 rpm.
          Averaged 7 cycles.
          With a wasted spark, either every first number is right, or every second one is.

                           Strength  Low in
          Cylinder 3 or 2       61%  7 of 7  ############ weak
          Cylinder 4 or 1      100%  0 of 7  ####################
          Cylinder 2 or 3       95%  0 of 7  ###################
          Cylinder 1 or 4       90%  0 of 7  ##################

          Cylinder 3 or 2 is weak: it was low in 7 of 7 cycles.

          COMPARED
                            Dry  With oil  Change
          Cylinder 3 or 2   96%       95%      -1
          Cylinder 4 or 1   39%       90%     +51
          Cylinder 2 or 3   59%       61%      +2
          Cylinder 1 or 4  100%      100%       0

          Cylinder 4 or 1 recovers with oil, which points to worn rings or a worn bore.
          Cylinder 2 or 3 is still weak with oil, which points to a valve, the head gasket or a holed piston.

          """,
      }
  })
}

test "the oil test can't tell a weak pair apart" with scenarios {
  files = [("dry", to_csv(samples.weak_pair_dry())), ("oiled", to_csv(samples.weak_pair_oiled()))]
  with_files(files, () => {
    expect run_command("dry --order 1-3-4-2 --oil oiled --wasted-spark") == CommandResult {
      stdout: """
        DRY
        Steady cranking from 1.8 s to 7.0 s, at 207 rpm.
        Averaged 8 cycles.
        With a wasted spark, either every first number is right, or every second one is.

                         Strength  Low in
        Cylinder 1 or 4      100%  0 of 8  ####################
        Cylinder 3 or 2       38%  8 of 8  ######## weak
        Cylinder 4 or 1       95%  0 of 8  ###################
        Cylinder 2 or 3       58%  8 of 8  ############ weak

        Cylinder 3 or 2 is weak: it was low in 8 of 8 cycles.
        Cylinder 2 or 3 is weak: it was low in 8 of 8 cycles.

        WITH OIL
        Steady cranking from 1.8 s to 7.0 s, at 181 rpm.
        Averaged 7 cycles.
        With a wasted spark, either every first number is right, or every second one is.

                         Strength  Low in
        Cylinder 1 or 4       95%  0 of 7  ###################
        Cylinder 3 or 2       59%  7 of 7  ############ weak
        Cylinder 4 or 1      100%  0 of 7  ####################
        Cylinder 2 or 3       89%  0 of 7  ##################

        Cylinder 3 or 2 is weak: it was low in 7 of 7 cycles.

        COMPARED
                          Dry  With oil  Change
        Cylinder 1 or 4  100%      100%       0
        Cylinder 3 or 2   38%       59%     +21
        Cylinder 4 or 1   95%       95%       0
        Cylinder 2 or 3   58%       89%     +31

        Cylinders 3 and 2 are both weak, and the oil test can't tell them apart.

        """,
    }
  })
}

test "with no pulse read, a wasted spark changes nothing" with scenarios {
  files = [("dry", to_csv(samples.two_leaks_dry())), ("oiled", to_csv(samples.two_leaks_oiled()))]
  with_files(files, () => {
    lettered = run_command("dry --order 1342 --oil oiled --pulse none")
    expect lettered.stdout.contains("\nHump A") and lettered.stdout.contains("can't be matched")
    expect run_command("dry --order 1342 --oil oiled --pulse none --wasted-spark") == lettered
  })
}

test "an odd number of cylinders can't have a wasted spark, whatever the file" with scenarios {
  with_no_files(() => {
    expect run_command("gone --order {each("132", "12453")} --wasted-spark")
      == error_exit(2, "--wasted-spark needs an even number of cylinders")
  })
}

test "a pulse that comes once in each cycle is refused with --wasted-spark" with scenarios {
  with_files([("once.csv", to_csv(samples.four()))], () => {
    expect run_command("once.csv --order 1-3-4-2 --wasted-spark") == error_exit(
      1,
      "once.csv: the humps don't fall into 4 even slots, and there are about 8 from one pulse to "
        + "the next but one. Check the firing order, and --wasted-spark, which is for a pulse that "
        + "comes twice in each cycle.",
    )
  })
}

test "with the option, flat slots in every second place only cast doubt on the order's length"
    with scenarios {
  heights: List<F64> = each([1, 0], [0, 1], [1, 0, 1, 0], [1, 0, 1, 0, 1, 0], [0, 1, 0, 1, 0, 1])
  with_files([("flat", to_csv(Engine { heights, wastes_spark: true }.rows()))], () => {
    printed = run_command("flat --order {"123456"[..heights.size]} --wasted-spark").stdout
    expect printed.ends_with(
      " cycles.\nBut a sound engine can read like this if the firing order is too long. Check its length.\n"
    )
  })
}

test "a sound twin with a wasted spark gets the warning about its speed, however fast it is"
    with scenarios {
  with_files([("twin.csv", to_csv(samples.twin()))], () => {
    expect run_command("twin.csv --order 1-2 --wasted-spark") == CommandResult {
      stdout: """
        Steady cranking from 1.8 s to 7.0 s, at 340 rpm.
        Averaged 13 cycles.
        With a wasted spark, either every first number is right, or every second one is.

                         Strength   Low in
        Cylinder 1 or 2       95%  0 of 13  ###################
        Cylinder 2 or 1      100%  0 of 13  ####################

        Nothing is low in most cycles, so no cylinder is called weak.
        Check that the speed above is right. If every second spark was missed, an engine with
        every second cylinder dead looks like a sound one that turns at half the speed.

        """,
    }
  })
}

test "a wasted spark is refused without the option, which is offered" with scenarios {
  with_files([("wasted", to_csv(samples.wasted()))], () => {
    expect run_command("wasted --order 1342") == error_exit(
      1,
      "wasted: only every second slot has a hump, as with a wasted spark. If the engine has one, "
        + "add --wasted-spark. If not, check the firing order's length.",
    )
  })
}

test "a sound twin with a wasted spark isn't condemned without a warning" with scenarios {
  with_files([("twin", to_csv(crank([1, 1], flywheel: 0.25, wastes_spark: true)))], () => {
    expect run_command("twin --order 12").stdout.contains("wasted spark")
  })
}

test "a wasted spark isn't taken for dead cylinders" {
  rows = crank([1, 1, 1, 1], flywheel: each(0.15, 0.4))
  sparks = rows.filter(row => row.pulse > 0).map(row => row.time)
  half_cycle = 60 / analyzed(rows).rpm
  doubled = rows.map(row => {
    is_wasted = sparks.any(spark => (row.time - spark - half_cycle).abs() < 0.001)
    if is_wasted { Row { ..row, pulse: 5 } } else { row }
  })

  expect analyzed(doubled) fails Refusal
}

test "a wasted spark doesn't condemn a sound three or five" {
  cylinders = each(3, 5)
  rows = crank(List.filled(cylinders, 1.0), flywheel: 0.25, wastes_spark: true)
  expect analyzed(rows, cylinders) fails :wasted_spark
}

test "a wasted spark is noticed even if every second pulse is early" {
  rows = crank([1, 0.3, 1], flywheel: 0.06, wastes_spark: true)
  expect analyzed(with_idle(rows, before: 1, after: 0.5), 3) fails :wasted_spark
}

test "a wasted spark is refused even if noise puts peaks in the troughs" {
  cylinders = each(3, 8, 12)
  rows = crank(List.filled(cylinders, 1.0), flywheel: 0.4, wastes_spark: true)
  expect analyzed(limited(rows, 9999, noise: 30), cylinders) fails Refusal
}

test "any engine with a wasted spark is refused, or if it's a twin, has a warning" (rig: Rig) {
  set_time_limit(120s)
  rows = crank(rig.seals(each(1.0, 0.5, 0.0)), rig.inertia(), wastes_spark: true)
  analysis = analyzed(rows, rig.cylinders) catch _ { return }

  // A twin's then looks just like one that has a dead cylinder, which has to be reported.
  expect rig.cylinders == 2
  expect report.describe(analysis, FiringOrder.parse("12")).contains("wasted spark")
}

test "dead cylinders aren't taken for a wasted spark" {
  seals: List<F64> = each(
    [1, 0],
    [0, 1],
    [1, 0, 0],
    [1, 0, 1, 0],
    [0, 0, 1, 0],
    [1, 0, 1, 0, 0],
    [1, 0, 1, 0, 1, 0],
    [1, 0, 1, 0, 1, 0, 1, 1],
  )

  dead = List.filled_by(seals.size, slot => slot).filter(slot => seals[slot] == 0)
  expect weak_slots(analyzed(crank(seals, flywheel: each(0.15, 0.4)), seals.size)) == dead
}
