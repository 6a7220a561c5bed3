// Relative strength: how a hump compares with a sound hump of the same engine.

// In thousandths of a sound hump.
pub type Strength = Size

pub const sound = 1000
pub const low_limit = 800

pub fn is_low(strength: Strength) -> Bool { strength < low_limit }

// From six cylinders up, compression strokes overlap. The engine gains speed through a weak one,
// which can make the next hump twice as tall, so the tallest humps aren't a fair standard.
const overlapping_cylinders = 6

// Returns the height that stands for a sound cylinder. In a small engine that's the tallest. In a
// large one it's the tallest after the top third, unless nearly all of the others are flat.
fn sound_height(heights: [Size]) -> Size {
  require heights.size > 0
  claim every height in heights { height <= 3 * result }
  claim any height in heights { result <= height }
  claim if heights.size < 6 {
    every height in heights { height <= result }
  }

  rising = heights.sorted()
  last = rising.size - 1
  passed_over = if heights.size < overlapping_cylinders { 0 } else { heights.size / 3 }
  max(rising[last - passed_over], rising[last].ceil_div(3))
}

// The heights can be in any unit, so long as it's the same for all.
pub fn strengths_of(heights: [Size]) -> List<Strength> {
  require heights.any(height => height > 0)
  claim result.size == heights.size

  // A hump within a fifth of every other is never low, and one under a quarter of another always
  // is.
  claim every at, height in heights {
    if heights.all(other => 5 * height >= 4 * other) { result[at] >= 800 }
  }

  claim every at, height in heights {
    if heights.any(other => 4 * height < other) { result[at] < 800 }
  }

  standard = sound_height(heights)
  heights.map(height => height * sound / standard)
}
