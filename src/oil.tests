fn at(strength: Size) -> Finding {
  Finding { strength, low_cycles: if strength < 800 { 5 } else { 0 }, is_weak: strength < 800 }
}

test "what the oil does points to the leak" {
  expect effect_on(at(600), at(950)) == :recovered
  expect effect_on(at(300), at(400)) == :improved
  expect effect_on(at(300), at(399)) == :unchanged
  expect effect_on(at(600), at(400)) == :unchanged
}

test "just crossing the line isn't a recovery" { expect effect_on(at(790), at(810)) == :borderline }

test "a cylinder that passed the dry test gets no diagnosis" {
  expect effect_on(at(850), at(1000)) is none
  expect effect_on(at(850), at(700)) == :newly_weak
}
