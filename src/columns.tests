test "the pulse is in column 3, unless the current is" {
  expect Columns.choose(none, none) == usual_columns
  expect Columns.choose("4", none) == Columns { current: 4, pulse: 3, named: [4] }
  expect Columns.choose("3", none) == Columns { current: 3, pulse: none, named: [3] }
}

test "the pulse can be in any other column, or in none" {
  expect Columns.choose("3", "2") == Columns { current: 3, pulse: 2, named: [3, 2] }
  expect Columns.choose(none, "3") == Columns { current: 2, pulse: 3, named: [3] }
  expect Columns.choose(none, "none") == Columns { current: 2, pulse: none }
}

test "a column is a whole number from 2 up" {
  text = each("1", "0", "-2", "2.5", "", "B")
  expect Columns.choose(text, none) fails :bad_current
  expect Columns.choose(none, text) fails :bad_pulse
  expect Columns.choose("none", none) fails :bad_current
}

test "one column can't be both" {
  expect Columns.choose("4", "4") fails :same_column
  expect Columns.choose(none, "2") fails :same_column
}
