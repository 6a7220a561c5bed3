// From six cylinders up, the humps overlap, and a leak disturbs its neighbors.
import server/scenarios { run_command }
import ../analysis { analyzed, weak_slots }
import ../drawn { Rig }
import ../engines { Engine, to_csv }
import ../main { limit_line, twelve_order, with_files }
import ../physics { crank, uneven_twelve }

// The humps of a six in which four cylinders hold about a quarter of their pressure.
const worn_six = Engine { heights: [1, 0.29, 0.35, 0.34, 0.34, 0.86], noise: 1, idle: 1 }

test "a six's four worn cylinders are weak, and recover with oil" with scenarios {
  oiled = Engine { ..worn_six, heights: [0.99, 0.92, 0.95, 0.93, 0.95, 1] }
  with_files([("six", to_csv(worn_six.rows())), ("oiled", to_csv(oiled.rows()))], () => {
    expect run_command("six --order 1-5-3-6-2-4").stdout.ends_with("""


      Cylinder 5 is weak: it was low in 7 of 7 cycles.
      Cylinder 3 is weak: it was low in 7 of 7 cycles.
      Cylinder 6 is weak: it was low in 7 of 7 cycles.
      Cylinder 2 is weak: it was low in 7 of 7 cycles.
      A hump reads well over 100% if it follows a weak one, or if most of the others are worn.

      """)

    expect run_command("six --order 1-5-3-6-2-4 --oil oiled").stdout.ends_with("""


      Cylinder 5 recovers with oil, which points to worn rings or a worn bore.
      Cylinder 3 recovers with oil, which points to worn rings or a worn bore.
      Cylinder 6 recovers with oil, which points to worn rings or a worn bore.
      Cylinder 2 recovers with oil, which points to worn rings or a worn bore.

      """)
  })
}

test "the tall hump after an eight's dead cylinder condemns no other" with scenarios {
  eight = Engine { ..worn_six, heights: [0.99, 1, 1.13, 0, 1.54, 0.97, 1, 1] }
  with_files([("eight", to_csv(eight.rows()))], () => {
    printed = run_command("eight --order 1-8-4-3-6-5-7-2").stdout
    expect printed.count(" is weak") == 1 and printed.contains("Cylinder 3 is weak")
  })
}

test "a twelve that's sound but uneven has no weak cylinder" with scenarios {
  with_files([("twelve", to_csv(uneven_twelve(third: 0.93)))], () => {
    printed = run_command("twelve --order {twelve_order}").stdout
    expect printed.contains("\nCylinder 7        66%  0 of 6  #############\n")
    expect printed.ends_with(
      "\n\nNothing is low in most cycles, so no cylinder is called weak.\n{limit_line}"
    )
  })
}

test "a twelve's one leak takes no sound cylinder with it" with scenarios {
  with_files([("twelve", to_csv(uneven_twelve(third: 0)))], () => {
    expect run_command("twelve --order {twelve_order}").stdout.ends_with(
      "\n\nCylinder 5 is weak: it was low in 6 of 6 cycles.\n"
        + "A hump reads well over 100% if it follows a weak one, or if most of the others are worn.\n"
        + limit_line
    )
  })
}

test "from ten cylinders up, each recording's report ends with the limit" with scenarios {
  nine = Engine { heights: List.filled(9, 1.0) }
  ten = Engine { heights: [1, 1, 0.3, 1, 1, 0.6, 1, 1, 1, 1] }
  oiled = Engine { ..ten, heights: [1, 1, 0.6, 1, 1, 0.6, 1, 1, 1, 1] }
  files = [
    ("nine", to_csv(nine.rows())),
    ("ten", to_csv(ten.rows())),
    ("oiled", to_csv(oiled.rows())),
  ]
  with_files(files, () => {
    expect run_command("nine --order 123456789").stdout.ends_with("no cylinder is called weak.\n")

    printed = run_command("ten --order 1-2-3-4-5-6-7-8-9-10 --oil oiled").stdout
    expect printed.contains("{limit_line}\nWITH OIL\n")
    expect printed.contains("{limit_line}\nCOMPARED\n")
    expect printed.ends_with(
      "\n\nCylinder 3 recovers with oil, which points to worn rings or a worn bore.\n"
    )
  })
}

test "from ten cylinders up, none that holds 88% of its pressure is called weak" (rig: Rig) {
  set_time_limit(120s)
  large = Rig { ..rig, cylinders: 10 + rig.cylinders % 3 }
  seal = each(1.0, 0.6, 0.0)
  analysis = analyzed(large.rows(large.seals(seal, wear: 0.12)), large.cylinders)
  expect weak_slots(analysis) == if seal < 1 { [large.slot()] } else { [] }
}

test "in a simulated twelve, a dead cylinder takes no nearly sound one with it" {
  var seals = List.filled(12, 1.0)
  seals[1] = 0
  seals[3] = 0.95
  expect weak_slots(analyzed(crank(seals, flywheel: 0.25), 12)) == [1]
}
