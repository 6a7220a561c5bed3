test "an order can be written in the usual ways" {
  text = each("1-3-4-2", "1,3,4,2", "1 3 4 2", " 1, 3, 4, 2 ", "1342")
  expect FiringOrder.parse(text).cylinders == [1, 3, 4, 2]
}

test "an order is rotated to begin at cylinder 1" {
  expect FiringOrder.parse("4-2-1-3").cylinders == [1, 3, 4, 2]
}

test "an order is rotated to begin at the pickup, which has to be in it" {
  expect FiringOrder.parse("4-2-1-3", pickup: 3).cylinders == [3, 4, 2, 1]
  expect FiringOrder.parse("1-3-4-2", pickup: each(-1, 0, 5)) fails :no_such_pickup
}

test "a twelve has numbers of two digits" {
  expect FiringOrder.parse("1-7-5-11-3-9-6-12-2-8-4-10").cylinders[3] == 11
}

test "a mistyped order is refused" {
  expect FiringOrder.parse(each("", "1", "-")) fails :too_few
  expect FiringOrder.parse(each("1-3-3-2", "1-3-5-2", "0-1-2", "2-3")) fails :not_each_once
  expect FiringOrder.parse(each("1-a", "four", "1.3.4.2", "1é")) fails :not_numbers
}
