import ./cycle { Slot }

// Judges a twin whose first hump is always 100 high, and whose second has these heights.
fn second_of_twin(heights: [Size]) -> Finding? {
  cycles =
    heights.map(height => Cycle.of([Slot { humps: 1, height: 100 }, Slot { humps: 1, height }]))
  (try judge(cycles, 2))[1]
}

test "a slot that's low in most cycles is weak" {
  expect second_of_twin([70, 100, 70]) == Finding { strength: 800, low_cycles: 2, is_weak: true }
}

test "low in exactly half of the cycles isn't most" {
  expect second_of_twin([70, 100, 70, 100])?.is_weak == false
}

test "a low average isn't enough" {
  expect second_of_twin([0, 100, 100]) == Finding { strength: 666, low_cycles: 1, is_weak: false }
}

test "two cycles are too few to judge by" {
  expect second_of_twin([0, 0]) is none
  expect second_of_twin([]) is none
}

test "a cycle counts the same however small its humps are" {
  cycles = [[900, 900], [10, 4], [10, 4]].map(heights => Cycle.of(heights.map(height => Slot {
    humps: 1,
    height,
  })))

  expect judge(cycles, 2).map(findings => findings[1].strength) == 600
}
