// Relative strength: how a hump compares with a sound hump of the same engine.

// In thousandths of a sound hump.
pub type Strength = Size

pub const sound = 1000
pub const low_limit = 800

pub fn is_low(strength: Strength) -> Bool { strength < low_limit }

// From six cylinders up, compression strokes overlap. The engine gains speed through a weak one,
// which can make a hump beside it twice as tall, so the tallest humps aren't a fair standard.
const overlapping_cylinders = 6

// The tallest height that's left after the top third.
fn upper_height(heights: [Size]) -> Size {
  require heights.size > 0
  claim heights.has(result)

  heights.sorted()[heights.size - 1 - heights.size / 3]
}

// A large engine's standard comes from the humps that have no very weak one beside them, if any.
fn undisturbed_height(heights: [Size]) -> Size {
  require heights.size > 0
  claim heights.has(result)

  rough = upper_height(heights)
  count = heights.size
  var undisturbed = List<Size>()
  for at, height in heights {
    least = min(height, min(heights[(at + count - 1) % count], heights[(at + 1) % count]))
    if 2 * least >= rough { undisturbed.push(height) }
  }

  if undisturbed.is_empty() { rough } else { upper_height(undisturbed) }
}

// Returns the height that stands for a sound cylinder. It's at least a third of the tallest, so
// that flat slots never set the standard.
fn sound_height(heights: [Size]) -> Size {
  require heights.size > 0
  claim every height in heights { height <= 3 * result }
  claim any height in heights { result <= height }
  claim if heights.size < 6 {
    every height in heights { height <= result }
  }

  tallest = heights.max() else panic("there are heights")
  if heights.size < overlapping_cylinders { return tallest }
  max(undisturbed_height(heights), tallest.ceil_div(3))
}

// The heights can be in any unit, so long as it's the same for all.
pub fn strengths_of(heights: [Size]) -> List<Strength> {
  require heights.any(height => height > 0)
  claim result.size == heights.size

  // A hump within a fifth of every other is never low, and one under a quarter of another always
  // is.
  claim every at, height in heights {
    if heights.all(other => 5 * height >= 4 * other) { result[at] >= 800 }
  }

  claim every at, height in heights {
    if heights.any(other => 4 * height < other) { result[at] < 800 }
  }

  standard = sound_height(heights)
  heights.map(height => height * sound / standard)
}
