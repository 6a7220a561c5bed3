// The times of 17 pulses. A cycle takes a second at first, and its first half has `share` of that.
// By the end it's longer by `slowing`.
fn pulses(share: F64 = 0.5, slowing: F64 = 0) -> List<F64> {
  List.filled_by(17, at => {
    turned = F64(at / 2) + F64(at % 2) * share
    turned + slowing * turned * turned / 16
  })
}

fn all_but(times: [F64], missed: [Int]) -> List<F64> {
  List.filled_by(times.size, at => at).filter(at => not missed.has(at)).map(at => times[at])
}

fn starts_in(times: [F64]) -> List<F64> { (cycle_starts(times) else panic("it's steady")).times }

const mid_cycle: List<Int> = [1, 3, 5, 7, 9, 11, 13, 15]

test "every second pulse begins a cycle, however uneven the halves and the speed" {
  times = pulses(share: each(0.3, 0.38, 0.45, 0.5, 0.67), slowing: each(0.0, 0.4))
  starts = all_but(times, mid_cycle)
  expect cycle_starts(times) == Pulses { times: starts, cycle_length: median(intervals(starts)) }
}

test "any two missed pulses after the first leave the count as it was" {
  times = pulses(share: each(0.35, 0.45, 0.5), slowing: each(0.0, 0.15))
  missed = [each(1..17), each(1..17)]
  expect starts_in(all_but(times, missed)) == all_but(times, mid_cycle + missed)
}

// The speed is then harder to tell at either end, so the count may begin later.
test "if the battery sags badly, any two missed pulses still leave the halves apart" {
  times = pulses(share: each(0.35, 0.45, 0.5), slowing: 0.3)
  starts = starts_in(all_but(times, [each(0..17), each(0..17)]))
  halves = starts.map(start => (times.find(start) else panic("it's a pulse")) % 2)
  expect starts.size >= 5 and halves.all(half => half == halves[0])
}

test "missed pulses that spoil most pairs don't change a cycle's length" {
  expect cycle_starts(all_but(pulses(), [3, 7, 11, 15]))
    == Pulses { times: all_but(pulses(), mid_cycle), cycle_length: 1, bridged: [1, 3, 5, 7] }
}

test "a stray pulse is passed over, even if it comes first" {
  times = pulses(share: each(0.45, 0.5), slowing: each(0.0, 0.15))
  stray = -0.31 + 0.1 * F64(each(0..80))
  if times.any(time => time.is_near(stray, 0.05)) { return }
  expect starts_in((times + [stray]).sorted()) == all_but(times, mid_cycle)
}

test "strays in an uneven engine's longer halves don't make those pass for cycles" {
  times = pulses(share: 0.42)
  expect starts_in((times + [1.52, 3.9, 6.52]).sorted()) == all_but(times, mid_cycle)
}

test "strays that keep in step with each other don't take over the count" {
  expect starts_in((pulses() + [-0.25, 0.75, 1.75, 2.75]).sorted()) == all_but(pulses(), mid_cycle)
}

test "after a long break, or one that puts the pulses out of step, the longest stretch is used" {
  expect starts_in([0, 0.5, 1, 1.5, 2, 6.5, 7, 7.5, 8, 8.5, 9, 9.5]) == [6.5, 7.5, 8.5, 9.5]
  expect starts_in([0, 0.5, 1, 1.5, 2, 2.5, 3, 7, 7.5, 8, 8.5, 9]) == [0, 1, 2, 3]
  expect starts_in([0, 0.5, 1, 1.5, 2, 2.75, 3.25, 3.75, 4.25, 4.75, 5.25, 5.75])
    == [2.75, 3.75, 4.75, 5.75]
}

test "pulses that are too few or unsteady aren't counted" {
  times: List<F64> = each([], [1], [1, 2], [0.1, 0.3, 1.5, 1.6, 2, 5, 5.2, 5.9])
  expect cycle_starts(times) is none
}

// In milliseconds. Pulses that are closer are taken for one that rings.
type Gap = Int where 51 <= it <= 3000

test "whatever the pulses, those that begin a cycle are some of them, in order" (gaps: List<Gap>) {
  times = List.filled_by(gaps.size, at => F64(gaps[..at + 1].sum()) / 1000)
  found = cycle_starts(times) else return
  expect found.times.all(time => times.has(time)) and found.cycle_length > 0
  expect intervals(found.times).all(length => length > 0)
}
