test "a small engine is measured against its tallest hump" {
  expect strengths_of([40, 50, 25, 0]) == [800, 1000, 500, 0]
  expect strengths_of([60, 100, 60, 60, 60]) == [600, 1000, 600, 600, 600]
}

test "the tall hump after a V8's dead cylinder doesn't make the rest look weak" {
  expect strengths_of([50, 0, 100, 50, 50, 50, 50, 50])
    == [1000, 0, 2000, 1000, 1000, 1000, 1000, 1000]
  expect strengths_of([50, 0, 90, 50, 0, 90]) == [1000, 0, 1800, 1000, 0, 1800]
}

test "nor do the four tall humps beside two dead cylinders" {
  expect strengths_of([65, 0, 90, 0, 75, 50, 50, 50]) == [1300, 0, 1800, 0, 1500, 1000, 1000, 1000]
}

test "half of a large engine can be low" {
  expect strengths_of([100, 70, 100, 70, 100, 70]) == [1000, 700, 1000, 700, 1000, 700]
}

test "flat slots are low even if nearly all are flat" {
  expect strengths_of([1, 2, 90, 1, 0, 2]) == [33, 66, 3000, 33, 0, 66]
}

test "low means under 80%, or from ten cylinders up, under 50%" {
  (cylinders, limit) = each((2, 800), (9, 800), (10, 500), (16, 500))
  expect is_low(limit - 1, cylinders) and not is_low(limit, cylinders)
}

test "a hump is passed over as the standard only beside one that's under half of it" {
  expect strengths_of([120, 49, 120, 100, 90, 90, 90])[4] == 1000
  expect strengths_of([120, 50, 120, 100, 90, 90, 90])[4] == 900
}

test "from six to nine cylinders, 100% is at least three quarters of the tallest hump" {
  cylinders = each(6..=9)
  expect strengths_of([101] + List.filled(cylinders - 1, 60))
    == [1333] + List.filled(cylinders - 1, 792)
  expect strengths_of([5] + List.filled(cylinders - 1, 3))[1] == 800
  expect strengths_of([100] + List.filled(9, 50))[1] == 1000
}

test "that tallest is never one that's over five times the hump before it" {
  expect strengths_of([20, 100, 50, 50, 50, 50])[3] == 666
  expect strengths_of([20, 101, 50, 50, 50, 50])[3] == 1000
  expect strengths_of([101, 50, 50, 50, 50, 20])[3] == 1000
  expect strengths_of([101, 20, 50, 50, 50, 50])[3] == 660
}
