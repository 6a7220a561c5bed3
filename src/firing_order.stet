// The order in which an engine's cylinders reach the top of their compression strokes.

// The order begins at the pickup's cylinder, since that's where the timing pulse comes from.
pub type FiringOrder { pub readonly cylinders: List<Int> }
  claim @cylinders.size >= 2
  claim every number in 1..=@cylinders.size { @cylinders.has(number) }

pub table Problem | message: Str {
  not_numbers     | "--order should be cylinder numbers, as in 1-3-4-2"
  too_few         | "--order needs at least two cylinders to compare"
  not_each_once   | "--order should have each number from 1 to the number of cylinders, once"
  no_such_pickup  | "--pickup should be a cylinder in the firing order"
}

// Accepts an order that begins at any cylinder, as some workshop manuals print it.
pub fn FiringOrder.of(numbers: [Int], pickup: Int = 1) -> FiringOrder {
  claim succeeds
    == (numbers.size >= 2
      and numbers.has(pickup)
      and every number in 1..=numbers.size { numbers.has(number) })
  claim if succeeds { result.cylinders[0] == pickup }

  // The order is only rotated, so each cylinder keeps its neighbors.
  claim if succeeds {
    numbers.find(pickup) is some(first) and result.cylinders == numbers[first..] + numbers[..first]
  }

  if numbers.size < 2 { fail Problem.too_few }
  for number in 1..numbers.size + 1 {
    if not numbers.has(number) { fail Problem.not_each_once }
  }

  first = numbers.find(pickup) else fail Problem.no_such_pickup
  FiringOrder { cylinders: numbers[first..] + numbers[..first] }
}

const separators = ascii_set("-, ")

// Reads "1-3-4-2", "1,3,4,2", "1 3 4 2" or "1342".
pub fn FiringOrder.parse(text: Str, pickup: Int = 1) -> FiringOrder {
  claim if succeeds { result.cylinders[0] == pickup }

  var words = text.split_in(separators).filter(word => not word.is_empty()).map(word => "{word}")
  if words.size == 1 { words = words[0].char_list().map(digit => "{digit}") }

  FiringOrder.of(words.map(word => word.to_int() else fail Problem.not_numbers), pickup)
}

pub fn FiringOrder.size(self) -> Size { @cylinders.size }
