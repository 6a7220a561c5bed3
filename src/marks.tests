test "marks side by side make one run" {
  expect runs([:mark, :mark, :ordinary(1), :ordinary(2), :mark])
    == [Run { first: 0, end: 2 }, Run { first: 4, end: 5 }]
  expect runs([:ordinary(1)]) == []
}
