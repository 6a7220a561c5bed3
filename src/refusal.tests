test "a refusal says what's wrong, and what to do" {
  expect explain(:rows_too_far_apart(0.05), 4).starts_with("the rows are 0.050 s apart")
  expect explain(:not_cranking, 4).starts_with("found no steady cranking.")
  expect explain(:no_regular_humps, 4).ends_with("no regular humps in the current.")
  expect explain(:wasted_spark, 4).contains("If the engine has one, add --wasted-spark.")
  expect explain(:too_few_cycles(1, [:gap]), 4)
    == "found 1 usable cycle, and 3 are needed. Left out 1 with a gap in the rows. Crank for longer."
  expect explain(:too_few_cycles(1, [:gap, :few_humps]), 4)
    .ends_with("Check the firing order, and that the pulse comes once in each cycle.")
}

test "a refusal that a wasted spark could cause offers what suits the number of cylinders" {
  (cylinders, remedy) = each((4, "add --wasted-spark."), (5, "use --pulse none."))
  expect explain(each(Refusal.wasted_spark, :humps_do_not_fit(2)), cylinders).contains(remedy)
  expect explain(:humps_do_not_fit(8), cylinders).ends_with("to the next. Check the firing order.")
}

test "with the option, each refusal of a pulse that doesn't fit says to check it" {
  refusal = each(
    Refusal.wasted_spark,
    :humps_do_not_fit(8),
    :too_few_cycles(2, []),
    :too_few_cycles(0, [:extra_hump]),
  )

  expect explain(refusal, 4, :wasted).ends_with(check_option)
}
