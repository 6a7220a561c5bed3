// A logger reads in steps, so only certain currents are in its file.
import ./trace { intervals }

// `levels` has each of those once, in rising order. `size` is the least that two of them differ by,
// or 0 if there's only one.
pub type Steps { levels: List<F64>, pub readonly size: F64 }

pub fn Steps.of(readings: [F64]) -> Steps {
  var levels = readings.sorted()
  levels.dedup()
  Steps { size: intervals(levels).min() else 0, levels }
}

// What the logger would have read.
pub fn Steps.nearest(self, value: F64) -> F64 {
  above = @levels.partition_point(level => level < value)
  @levels[max(above - 1, 0)..].first_items(2).min_by(level => (level - value).abs())
    else panic("it has readings")
}
