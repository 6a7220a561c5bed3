// Relative strength: how a hump compares with a sound hump of the same engine.

// In thousandths of a sound hump.
pub type Strength = Size

pub const sound = 1000

// From six cylinders up, compression strokes overlap. The engine gains speed through a weak one,
// which can make a hump beside it twice as tall, so the tallest humps aren't a fair standard.
pub const overlapping_cylinders = 6

// From ten up, they overlap so far that sound cylinders' humps can be nearly two to one.
pub const many_cylinders = 10

// Claims use this, so that a slip in `is_low` can't change them too.
pub spec fn low_limit(cylinders: Int) -> Int {
  if cylinders <= 9 { 800 } else { 500 }
}

pub fn is_low(strength: Strength, cylinders: Size) -> Bool {
  strength < if cylinders < many_cylinders { 800 } else { 500 }
}

// More than a third of the humps reach `level`, and no more than a third pass it.
spec fn is_upper_third(heights: [Size], level: Int) -> Bool {
  3 * heights.count(height => height > level) <= heights.size
    and 3 * heights.count(height => height >= level) > heights.size
}

// The tallest height that's left after the top third.
fn upper_height(heights: [Size]) -> Size {
  require heights.size > 0
  claim heights.has(result)
  claim is_upper_third(heights, result)

  heights.sorted()[heights.size - 1 - heights.size / 3]
}

// No hump is under half of another.
spec fn has_no_deep_dip(heights: [Size]) -> Bool {
  every height in heights {
    every other in heights { 2 * height >= other }
  }
}

// A large engine's standard comes from the humps that have no very weak one beside them, if any.
fn undisturbed_height(heights: [Size]) -> Size {
  require heights.size > 0
  claim heights.has(result)
  claim if has_no_deep_dip(heights) { is_upper_third(heights, result) }

  rough = upper_height(heights)
  count = heights.size
  var undisturbed = List<Size>()
  for at, height in heights {
    invariant if has_no_deep_dip(heights) { undisturbed == heights[..at] }

    least = min(height, min(heights[(at + count - 1) % count], heights[(at + 1) % count]))
    if 2 * least >= rough { undisturbed.push(height) }
  }

  if undisturbed.is_empty() { rough } else { upper_height(undisturbed) }
}

// Returns the height of a typical good hump. It's at least a third of the tallest, so that flat
// slots never set the standard.
fn good_height(heights: [Size]) -> Size {
  require heights.size > 0
  claim every height in heights { height <= 3 * result }
  claim any height in heights { result <= height }
  claim if heights.size < 6 {
    every height in heights { height <= result }
  }

  claim if heights.size >= 6 and has_no_deep_dip(heights) { is_upper_third(heights, result) }

  tallest = heights.max() else panic("there are heights")
  if heights.size < overlapping_cylinders { return tallest }
  max(undisturbed_height(heights), tallest.ceil_div(3))
}

// A hump is over five times the one before it. The first slot comes after the last.
spec fn is_lifted(heights: [Size], at: Int) -> Bool {
  before = if at == 0 { heights.size - 1 } else { at - 1 }
  (heights.get(at) else 0) > 5 * (heights.get(before) else 0)
}

// The height is under 60% of a hump that no bad leak has lifted.
spec fn is_outdone(height: Int, heights: [Size]) -> Bool {
  any at, other in heights { 5 * height < 3 * other and not is_lifted(heights, at) }
}

fn tallest_unlifted(heights: [Size]) -> Size {
  claim every at, height in heights { is_lifted(heights, at) or height <= result }
  claim result == 0 or any at, height in heights { height == result and not is_lifted(heights, at) }

  var tallest = 0
  for at, height in heights {
    before = heights[if at == 0 { heights.size - 1 } else { at - 1 }]
    if height <= 5 * before { tallest = max(tallest, height) }
  }

  tallest
}

// Returns the height that counts as 100%, in quarters so that nothing is rounded. If most cylinders
// are worn, a typical good hump is worn too, so three quarters of the tallest is the least.
fn sound_quarters(heights: [Size]) -> Int {
  require heights.size > 0

  good = 4 * good_height(heights)
  if heights.size < many_cylinders { max(good, 3 * tallest_unlifted(heights)) } else { good }
}

// The heights can be in any unit, so long as it's the same for all.
pub fn strengths_of(heights: [Size]) -> List<Strength> {
  require heights.any(height => height > 0)
  claim result.size == heights.size

  // A hump within a fifth of every other is never low. Up to nine cylinders, one under a quarter of
  // another always is.
  claim every at, height in heights {
    if heights.all(other => 5 * height >= 4 * other) { result[at] >= 800 }
  }

  claim every at, height in heights {
    if heights.any(other => 4 * height < other) { result[at] < 800 }
  }

  // From ten up, where low is under 500, those shares are a half and a sixth.
  claim every at, height in heights {
    (if heights.all(other => 2 * height >= other) { result[at] >= 500 })
      and (if heights.any(other => 6 * height < other) { result[at] < 500 })
  }

  // Up to nine cylinders, worn ones can't pass by being in the majority.
  claim if heights.size <= 9 {
    every at, height in heights {
      if is_outdone(height, heights) { result[at] < 800 }
    }
  }

  // Up to five cylinders, a strength is the share of the tallest hump, so a hump is low exactly
  // when it's under four fifths of another.
  claim if heights.size < 6 {
    heights.max() is some(tallest)
      and every at, height in heights { result[at] == 1000 * height / tallest }
  }

  claim if heights.size < 6 {
    every at, height in heights {
      (result[at] < 800) == heights.any(other => 5 * height < 4 * other)
    }
  }

  // From six up, a hump reads under 80% if it's under four fifths of more than a third of the humps
  // or, up to nine, under 60% of one. A deep dip lifts its neighbors, so those are then passed
  // over, and this says nothing.
  claim if heights.size >= 6 and has_no_deep_dip(heights) {
    every at, height in heights {
      (result[at] < 800)
        == (3 * heights.count(other => 5 * height < 4 * other) > heights.size
          or (heights.size <= 9 and is_outdone(height, heights)))
    }
  }

  // A hump that a leak has lifted never raises the standard above a typical good one.
  claim every at, height in heights {
    if 5 * height >= 4 * good_height(heights) and not is_outdone(height, heights) {
      result[at] >= 800
    }
  }

  // In any engine, a hump is never blamed while a shorter one passes.
  claim every at, height in heights {
    every other_at, other in heights {
      if height >= other { result[at] >= result[other_at] }
    }
  }

  quarters = sound_quarters(heights)
  spec good = good_height(heights)

  // Rounding down doesn't move a limit, and the standard's rank turns that limit into a count.
  prove every height in heights {
    (4 * height * 1000 / quarters < 500) == (8 * height < quarters)
  }

  prove every height in heights {
    (4 * height * 1000 / quarters < 800) == (5 * height < quarters)
  }

  prove every height in heights {
    if is_upper_third(heights, good) {
      (5 * height < 4 * good) == (3 * heights.count(other => 5 * height < 4 * other) > heights.size)
    }
  }

  heights.map(height => 4 * height * sound / quarters)
}
