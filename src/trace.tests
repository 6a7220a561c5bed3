test "evenly spaced rows are kept as they are" {
  expect Trace.resample([0, 0.25, 0.5], [1, 5, 3])
    == Trace { start: 0, interval: 0.25, values: [1, 5, 3] }
}

test "rows less than a millisecond apart are averaged" {
  expect Trace.resample([0, 0.0004, 0.0008, 0.0012], [1, 3, 10, 20]).values == [2, 15]
  expect Trace.resample([0, 0], [1, 3]).values == [2]
}

test "a sample with no row repeats the one before" {
  expect Trace.resample([0, 0.1, 2.9, 3], [1, 3, 7, 9]).values == [2, 2, 2, 8]
}

test "smoothing spreads a spike without moving it" {
  spike = Trace { start: 0, interval: 1, values: [0, 0, 9, 0, 0] }
  expect spike.smoothed(3).values == [0, 3, 3, 3, 0]
}

test "a stray sample or two is taken out, and an edge stays where it was" {
  spiky = Trace { start: 0, interval: 1, values: [0, 0, 9, 9, 0, 0, 0, 5, 5, 5] }
  expect spiky.without_strays() == Trace { start: 2, interval: 1, values: [0, 0, 0, 0, 0, 5] }
}

test "a spike doesn't last, and nor does a part stretch at the end" {
  spiky = Trace { start: 0, interval: 1, values: [0, 9, 9, 0, 0, 5, 5, 0, 5, 5, 9] }
  expect spiky.lasting() == Trace { start: 2, interval: 5, values: [0, 5] }
}

test "a trace is closed up over the spans that are left out" {
  six = Trace { start: 0, interval: 1, values: [0, 1, 2, 3, 4, 5] }
  expect six.without([]) == six
  expect six.without([Span { start: 0, end: 1 }, Span { start: 4, end: 4 }])?.values == [2, 3, 5]
  expect six.without([Span { start: 0, end: 5 }]) is none
}
