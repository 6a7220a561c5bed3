// A scope writes a mark in place of a current that's off its scale.

// A mark holds nothing, so how it was written can't reach the answer.
pub type Current = ordinary(F64) | mark

// Gives each mark the nearest ordinary current above it or, if there's none, the nearest below.
// Returns none if there are only marks.
pub fn carried(currents: [Current]) -> List<F64>? {
  claim (result is none) == currents.all(current => current is :mark)
  claim if result is some(numbers) {
    numbers.size == currents.size and every row, current in currents {
      match current {
        :ordinary(number) => identical(numbers[row], number)
        :mark => if row > 0 { identical(numbers[row], numbers[row - 1]) }
      }
    }
  }

  // Marks at the top of the file all take the first ordinary current.
  claim if result is some(numbers) {
    every row, current in currents {
      if current is :ordinary(number) and currents[..row].all(above => above is :mark) {
        identical(numbers[0], number)
      }
    }
  }

  :ordinary(first) = try currents.first_where(current => current is not :mark) else return none
  var numbers = List<F64>(), last = first
  for current in currents {
    if current is :ordinary(number) { last = number }
    numbers.push(last)
  }

  numbers
}

// Rows that are all marks, from the index `first` up to `end`.
pub data Run { first: Int, end: Int }

pub fn Run.size(self) -> Int { @end - @first }

pub fn runs(currents: [Current]) -> List<Run> {
  var found = List<Run>(), first = 0
  for chunk in currents.chunks_by(current => current is :mark) {
    if chunk[0] is :mark { found.push(Run { first, end: first + chunk.size }) }
    first += chunk.size
  }

  found
}
