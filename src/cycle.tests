fn hump(height: Size) -> Slot { Slot { humps: 1, height } }
fn flat(height: Size) -> Slot { Slot { humps: 0, height } }

test "a cycle with one hump in each slot is used" {
  expect Cycle.of([hump(50), hump(45), hump(30)]).strengths == [1000, 900, 600]
}

test "a flat slot counts as a weak hump" {
  expect Cycle.of([hump(50), flat(2), hump(50), flat(0)]).strengths == [1000, 40, 1000, 0]
}

test "a flat slot doesn't make up for an extra hump elsewhere" {
  expect Cycle.of([hump(50), Slot { humps: 2, height: 50 }, flat(0)]) fails :extra_hump
}

test "a slot that's high without a hump isn't flat" {
  expect Cycle.of([hump(50), flat(45), hump(50)]) fails :unclear_hump
}

test "from ten cylinders up, a slot with no hump is flat only under 50%" {
  nine = List.filled(9, hump(100))
  expect Cycle.of(nine + [flat(49)]).strengths[9] == 490
  expect Cycle.of(nine + [flat(50)]) fails :unclear_hump
  expect Cycle.of(nine[1..] + [flat(79)]).strengths[8] == 790
}

test "a cycle of flat slots isn't used" {
  expect Cycle.of([flat(0), flat(0)]) fails :no_humps
  expect Cycle.of([flat(1), flat(2)]) fails :unclear_hump
  expect Cycle.of([]) fails :no_humps
}

test "the cycles that were left out are counted by reason" {
  expect left_out_text([:gap, :extra_hump, :gap])
    == " Left out 1 with an extra hump, 2 with a gap in the rows."
}
