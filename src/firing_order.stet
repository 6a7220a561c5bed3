// The order in which an engine's cylinders reach the top of their compression strokes.

// The order begins at cylinder 1, since that's where the timing pulse comes from.
pub type FiringOrder { pub readonly cylinders: List<Int> }
  claim @cylinders.size >= 2 and @cylinders[0] == 1
  claim every number in 1..=@cylinders.size { @cylinders.has(number) }

pub table Problem | message: Str {
  not_numbers     | "should be cylinder numbers, as in 1-3-4-2"
  too_few         | "needs at least two cylinders to compare"
  not_each_once   | "should have each number from 1 to the number of cylinders, once"
}

// Accepts an order that begins at any cylinder, as some workshop manuals print it.
pub fn FiringOrder.of(numbers: [Int]) -> FiringOrder {
  claim succeeds == (numbers.size >= 2 and every number in 1..=numbers.size { numbers.has(number) })

  // The order is only rotated, so each cylinder keeps its neighbors.
  claim if succeeds {
    numbers.find(1) is some(first) and result.cylinders == numbers[first..] + numbers[..first]
  }

  if numbers.size < 2 { fail Problem.too_few }
  for number in 1..numbers.size + 1 {
    if not numbers.has(number) { fail Problem.not_each_once }
  }

  first = numbers.find(1) else panic("every number is there")
  FiringOrder { cylinders: numbers[first..] + numbers[..first] }
}

const separators = ascii_set("-, ")

// Reads "1-3-4-2", "1,3,4,2", "1 3 4 2" or "1342".
pub fn FiringOrder.parse(text: Str) -> FiringOrder {
  var words = text.split_in(separators).filter(word => not word.is_empty()).map(word => "{word}")
  if words.size == 1 { words = words[0].char_list().map(digit => "{digit}") }

  FiringOrder.of(words.map(word => word.to_int() else fail Problem.not_numbers))
}

pub fn FiringOrder.size(self) -> Size { @cylinders.size }
