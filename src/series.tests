test "two series line up only if nothing else is likely" {
  expect line_up([1, 2, 4], [11, 12, 14]) == 10
  expect line_up([1, 2, 3], [0, 1, 2]) == -1
  expect line_up([5], [5]) == 0
  expect line_up([1, 2, 3], [2, 3, 4]) is none
  expect line_up([1, 2, 3], [1, 2]) is none
  expect line_up([1, 2, 3], [11, 12, 14]) is none
  expect line_up([1], [7]) is none
  expect line_up([0, Int.max_value()], [1, 2]) is none
}

test "the numbers that fit a shift are counted as a plain search counts them" (
  a: List<u8>,
  b: List<u8>,
  step: u8,
) {
  scheduled = Set.of(a.map(each => Int(each) % 8)).keys().sorted()
  installed = Set.of(b.map(each => Int(each) % 8)).keys().sorted()
  shift = Int(step) % 7 - 3
  expect count_fits(scheduled, installed, shift)
    == scheduled.count(each => installed.has(each + shift))
}
