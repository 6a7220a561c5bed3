test "a step is the least difference between two unequal readings, wherever they are" {
  expect Steps.of([8, 24, 24, 0, 16, 2]).size == 2
  expect Steps.of([5, 5]).size == 0
}

test "a value goes to the nearest reading that there is" {
  steps = Steps.of([8, 0, 24])
  expect [-5.0, 3, 5, 8, 17, 99].map(value => steps.nearest(value)) == [0, 0, 8, 8, 24, 24]
}
