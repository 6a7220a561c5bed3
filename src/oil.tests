fn at(strength: Size) -> Finding {
  Finding { strength, low_cycles: if strength < 800 { 5 } else { 0 }, is_weak: strength < 800 }
}

test "what the oil does points to the leak" {
  expect effect_on(at(600), at(950), 4) == :recovered
  expect effect_on(at(300), at(400), 4) == :improved
  expect effect_on(at(300), at(399), 4) == :unchanged
  expect effect_on(at(600), at(400), 4) == :unchanged
}

test "just crossing the line isn't a recovery" {
  expect effect_on(at(790), at(810), 4) == :borderline
}

test "a cylinder that passed the dry test gets no diagnosis" {
  expect effect_on(at(850), at(1000), 4) is none
  expect effect_on(at(850), at(700), 4) == :newly_weak
}

test "from six cylinders up, under 10% in both tests is too low to show a gain" {
  expect effect_on(at(each(0, 99)), at(each(0, 99)), each(6, 12)) == :too_low
  expect effect_on(at(0), at(0), 5) == :unchanged
  expect effect_on(at(99), at(100), 6) == :unchanged
  expect effect_on(at(100), at(99), 6) == :unchanged
  expect effect_on(at(0), at(100), 6) == :improved
}
