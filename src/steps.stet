// A logger reads in steps, so only certain currents are in its file. A step is always one of
// these. The time between two samples of a trace is its interval.
import ./trace { intervals }

// `levels` has each of those once, in rising order. `size` is the least that two of them differ by,
// or 0 if there's only one.
pub type Steps { levels: List<F64>, pub readonly size: F64 }

pub fn Steps.of(readings: [F64]) -> Steps {
  var levels = readings.sorted()
  levels.dedup()
  Steps { size: intervals(levels).min() else 0, levels }
}

// What the logger would have read.
pub fn Steps.nearest(self, value: F64) -> F64 {
  above = @levels.partition_point(level => level < value)
  @levels[max(above - 1, 0)..].first_items(2).min_by(level => (level - value).abs())
    else panic("it has readings")
}

// How many steps there are from the lowest of some readings to the highest.
pub fn Steps.spanned_by(self, readings: [F64]) -> F64 {
  highest = readings.max() else panic("there are readings")
  lowest = readings.min() else panic("there are readings")

  // Decimals aren't exact as floats, so six steps of 0.1 could come out just under six.
  (highest - lowest) / @size + 1e-6
}

// The fewest steps that a cycle may span. A large engine's humps are a smaller part of that.
pub fn needed(cylinders: Size) -> Int {
  if cylinders < 7 { 6 } else { 10 }
}

pub fn are_enough(spanned: F64, cylinders: Size) -> Bool { spanned >= F64(needed(cylinders)) }
