import ./oil { Effect }

fn change(effect: Effect?) -> Change {
  finding = Finding { strength: 0, low_cycles: 0, is_weak: false }
  Change { dry: finding, oiled: finding, effect }
}

test "each effect of the oil is put into its own words" {
  effects: List<Effect?> = [:recovered, none, :improved, :unchanged, :borderline, :newly_weak]
  expect diagnoses(effects.map(effect => change(effect)), ["A", "B", "C", "D", "E", "F"]) == """
    A recovers with oil, which points to worn rings or a worn bore.
    C gains with oil but is still weak, which points to worn rings and another leak.
    D is still weak with oil, which points to a valve, the head gasket or a holed piston.
    E isn't weak with oil, but gains too little to say why. Repeat both tests.
    F is weak only with oil. It may have had less oil than the rest, so repeat the test.

    """
}
