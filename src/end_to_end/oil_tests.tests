// Comparing the dry test with the one with oil.
import server/scenarios { CommandResult, run_command }
import ../analysis { analyzed }
import ../drawn { Rig }
import ../engines { Engine, Row, to_csv }
import ../main { uneven_four, untimed_four, with_files }
import ../oil { Effect }
import ../samples

// Smoothing lets each hump take about a point from each of its neighbors.
test "the oil test tells rings from valves" with scenarios {
  dry = Engine { ..uneven_four, heights: [1, 0.5, 0.6, 1], sag: 0 }
  oiled = Engine { ..dry, heights: [1, 0.95, 0.6, 1], ripple: 50, rpm: 180 }
  with_files([("dry", to_csv(dry.rows())), ("oiled", to_csv(oiled.rows()))], () => {
    (_, compared) = run_command("dry --order 1342 --oil oiled").stdout.cut_text("COMPARED\n")
    expect compared == """
                   Dry  With oil  Change
      Cylinder 1  100%       99%      -1
      Cylinder 3   49%       95%     +46
      Cylinder 4   59%       58%      -1
      Cylinder 2  100%      100%       0

      Cylinder 3 recovers with oil, which points to worn rings or a worn bore.
      Cylinder 4 is still weak with oil, which points to a valve, the head gasket or a holed piston.

      """
  })
}

test "oil may help in part, help too little to say why, or seem to make a leak" with scenarios {
  files = [
    ("dry.csv", to_csv(samples.mixed_five_dry())),
    ("oiled.csv", to_csv(samples.mixed_five_oiled())),
  ]
  with_files(files, () => {
    expect run_command("dry.csv --order 1-2-4-5-3 --oil oiled.csv") == CommandResult {
      stdout: """
        DRY
        Steady cranking from 1.6 s to 6.8 s, at 200 rpm.
        Averaged 7 cycles.

                    Strength  Low in
        Cylinder 1      100%  0 of 7  ####################
        Cylinder 2       38%  7 of 7  ######## weak
        Cylinder 4       76%  7 of 7  ############### weak
        Cylinder 5       99%  0 of 7  ####################
        Cylinder 3       91%  0 of 7  ##################

        Cylinder 2 is weak: it was low in 7 of 7 cycles.
        Cylinder 4 is weak: it was low in 7 of 7 cycles.

        WITH OIL
        Steady cranking from 1.6 s to 6.8 s, at 200 rpm.
        Averaged 7 cycles.

                    Strength  Low in
        Cylinder 1      100%  0 of 7  ####################
        Cylinder 2       59%  7 of 7  ############ weak
        Cylinder 4       83%  0 of 7  #################
        Cylinder 5      100%  0 of 7  ####################
        Cylinder 3       69%  7 of 7  ############## weak

        Cylinder 2 is weak: it was low in 7 of 7 cycles.
        Cylinder 3 is weak: it was low in 7 of 7 cycles.

        COMPARED
                     Dry  With oil  Change
        Cylinder 1  100%      100%       0
        Cylinder 2   38%       59%     +21
        Cylinder 4   76%       83%      +7
        Cylinder 5   99%      100%      +1
        Cylinder 3   91%       69%     -22

        Cylinder 2 gains with oil but is still weak, which points to worn rings and another leak.
        Cylinder 4 isn't weak with oil, but gains too little to say why. Repeat both tests.
        Cylinder 3 is weak only with oil. It may have had less oil than the rest, so repeat the test.

        """,
    }
  })
}

test "the tests aren't matched unless both have the pulse" with scenarios {
  again = Engine { ..untimed_four, rpm: 190 }
  files = [
    ("timed", to_csv(uneven_four.rows())),
    ("untimed", to_csv(untimed_four.rows())),
    ("again", to_csv(again.rows())),
  ]
  with_files(files, () => {
    for (dry, oiled) in [("timed", "untimed"), ("untimed", "timed"), ("untimed", "again")] {
      expect run_command("{dry} --order 1342 --oil {oiled}").stdout.ends_with(
        "COMPARED\nThe tests can't be matched cylinder by cylinder unless both have the timing pulse.\n"
      )
    }
  })
}

test "an oil test whose pulse falls between two humps gets letters, and isn't compared"
    with scenarios {
  files = [
    ("dry.csv", to_csv(samples.between_dry())),
    ("oiled.csv", to_csv(samples.between_oiled())),
  ]
  with_files(files, () => {
    expect run_command("dry.csv --order 4,2,1,3 --oil oiled.csv") == CommandResult {
      stdout: """
        DRY
        Steady cranking from 1.6 s to 6.8 s, at 189 rpm.
        Averaged 7 cycles.

                    Strength  Low in
        Cylinder 1      100%  0 of 7  ####################
        Cylinder 3       58%  7 of 7  ############ weak
        Cylinder 4       99%  0 of 7  ####################
        Cylinder 2       98%  0 of 7  ####################

        Cylinder 3 is weak: it was low in 7 of 7 cycles.

        WITH OIL
        Steady cranking from 1.6 s to 6.8 s, at 189 rpm.
        Averaged 7 cycles.
        The timing pulse falls between two humps, so no cylinder is named.

                Strength  Low in
        Hump A      100%  0 of 7  ####################
        Hump B       58%  7 of 7  ############ weak
        Hump C      100%  0 of 7  ####################
        Hump D       99%  0 of 7  ####################

        Hump B is weak: it was low in 7 of 7 cycles.

        COMPARED
        The tests can't be matched cylinder by cylinder unless both have the timing pulse.

        """,
    }
  })
}

// The last part of the report on a dry test and one with oil.
fn comparison_of(dry: [Row], oiled: [Row], order: Str) -> Text {
  var printed = ""
  with_files([("dry", to_csv(dry)), ("oiled", to_csv(oiled))], () => {
    printed = run_command("dry --order {order} --oil oiled").stdout
  })

  (_, compared) = printed.cut_text("COMPARED\n")
  compared else panic("both can be judged")
}

test "an eight's leak that's too bad to show a gain isn't put down to a valve" with scenarios {
  compared = comparison_of(samples.leaky_eight_dry(), samples.leaky_eight_oiled(), "18436572")
  expect compared == """
                 Dry  With oil  Change
    Cylinder 1   99%      100%      +1
    Cylinder 8  113%      105%      -8
    Cylinder 4    0%        1%      +1
    Cylinder 3  156%      146%     -10
    Cylinder 6   97%       97%       0
    Cylinder 5   99%       99%       0
    Cylinder 7  100%      100%       0
    Cylinder 2  100%      100%       0

    Cylinder 4 reads too low in both tests to show a gain. Check it with a gauge, dry and with oil.

    """
}

test "a six's leak points to a valve if it reads 10% or more" with scenarios {
  compared = comparison_of(samples.leaky_six_dry(), samples.leaky_six_oiled(), "153624")
  expect compared == """
                 Dry  With oil  Change
    Cylinder 1  103%      102%      -1
    Cylinder 5    1%        3%      +2
    Cylinder 3  100%      103%      +3
    Cylinder 6  101%      100%      -1
    Cylinder 2   13%       14%      +1
    Cylinder 4   99%      100%      +1

    Cylinder 5 reads too low in both tests to show a gain. Check it with a gauge, dry and with oil.
    Cylinder 2 is still weak with oil, which points to a valve, the head gasket or a holed piston.

    """
}

test "a five's leak points to a valve, however low it reads" with scenarios {
  compared = comparison_of(samples.leaky_five_dry(), samples.leaky_five_oiled(), "12453")
  expect compared == """
                 Dry  With oil  Change
    Cylinder 1   98%       99%      +1
    Cylinder 2   96%       97%      +1
    Cylinder 4    0%        0%       0
    Cylinder 5  100%      100%       0
    Cylinder 3   96%       96%       0

    Cylinder 4 is still weak with oil, which points to a valve, the head gasket or a holed piston.

    """
}

test "in a simulated engine, oil tells worn rings from a valve" (rig: Rig, apart: u8) {
  set_time_limit(120s)
  (has_rings, has_valve) = each((true, false), (false, true), (true, true))
  if has_rings and has_valve and rig.cylinders == 2 { return }  // None is left to compare with.

  rings = rig.slot()
  valve = (rings + 1 + Int(apart) % (rig.cylinders - 1)) % rig.cylinders
  var dry = rig.seals(if has_rings { 0.5 } else { 1 })
  var oiled = rig.seals(1).map(seal => 1.05 * seal)  // Oil helps the sound cylinders a little too.
  if has_valve {
    dry[valve] = 0.5
    oiled[valve] = 1.05 * 0.5
  }

  changes =
    oil.compare(analyzed(rig.rows(dry), rig.cylinders), analyzed(rig.rows(oiled), rig.cylinders))
  for slot, change in changes else panic("both have the pulse") {
    if has_rings and slot == rings {
      expect change.effect == Effect.recovered
    } else if has_valve and slot == valve {
      is_too_low = rig.cylinders >= 6 and change.dry.strength < 100 and change.oiled.strength < 100
      expect change.effect == if is_too_low { Effect.too_low } else { Effect.unchanged }
    } else {
      expect change.effect is none
    }
  }
}
