import ./oil { Effect }

fn change(effect: Effect?) -> Change {
  finding = Finding { strength: 0, low_cycles: 0, is_weak: false }
  Change { dry: finding, oiled: finding, effect }
}

test "each effect of the oil is put into its own words" {
  effects: List<Effect?> = [:recovered, none, :improved, :unchanged, :borderline, :newly_weak]
  expect diagnoses(effects.map(effect => change(effect)), ["A", "B", "C", "D", "E", "F"]) == """
    A recovers with oil, which points to worn rings or a worn bore.
    C gains with oil but is still weak, which points to worn rings and another leak.
    D is still weak with oil, which points to a valve, the head gasket or a holed piston.
    E isn't weak with oil, but gains too little to say why. Repeat both tests.
    F is weak only with oil. It may have had less oil than the rest, so repeat the test.

    """
}

test "the cycles that were left out are counted by reason" {
  expect left_out_text([:gap, :extra_hump, :gap])
    == " Left out 1 with an extra hump, 2 with a gap in the rows."
}

test "a refusal says what's wrong, and what to do" {
  order = FiringOrder.parse("1342")
  expect explain(:rows_too_far_apart(0.05), order).starts_with("the rows are 0.050 s apart")
  expect explain(:not_cranking, order).starts_with("found no steady cranking.")
  expect explain(:no_regular_humps, order).ends_with("no regular humps in the current.")
  expect explain(:wasted_spark, order).contains("If the engine has one, add --wasted-spark.")
  expect explain(:too_few_cycles(1, [:gap]), order)
    == "found 1 usable cycle, and 3 are needed. Left out 1 with a gap in the rows. Crank for longer."
  expect explain(:too_few_cycles(1, [:gap, :few_humps]), order)
    .ends_with("Check the firing order, and that the pulse comes once in each cycle.")
}

test "a refusal that a wasted spark could cause offers what suits the number of cylinders" {
  (text, remedy) = each(("1342", "add --wasted-spark."), ("12453", "use --pulse none."))
  order = FiringOrder.parse(text)
  expect explain(each(Refusal.wasted_spark, :humps_do_not_fit(2)), order).contains(remedy)
  expect explain(:humps_do_not_fit(8), order).ends_with("to the next. Check the firing order.")
}

test "with the option, each refusal of a pulse that doesn't fit says to check it" {
  refusal = each(
    Refusal.wasted_spark,
    :humps_do_not_fit(8),
    :too_few_cycles(2, []),
    :too_few_cycles(0, [:extra_hump]),
  )

  expect explain(refusal, FiringOrder.parse("1342"), :wasted).ends_with(check_option)
}
