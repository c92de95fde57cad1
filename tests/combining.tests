// The three forms of combining, as a user calls them.

import bit_string { BitString, Operator, max_size }
import sim
import tasks

fn bits(text: Str) -> BitString { BitString.parse(text) else panic("it has only 0s and 1s") }

// Returns a string with ones at the multiples of a number.
fn multiples(step: Size, size: Size) -> BitString {
  var row = List.filled(size.ceil_div(64), u64(0))
  for at in 0..size by step { row[at / 64] |= u64(1) << (at % 64) }
  BitString.of_words(row, size)
}

fn ones_between(from: Size, to: Size, size: Size) -> BitString {
  var string = BitString.filled(size, false)
  string.set_range(from, to, true)
  string
}

fn expect_panic(call: fn()) {
  sim.allow_panics(1)
  expect tasks.isolated(() => call()) fails tasks.StopReport { reason: :panic, .. }
}

test "a second string is combined at a position" {
  (operator, count) = each((Operator.and, 1), (:or, 3), (:xor, 2), (:and_not, 1))
  var first = bits("11110000")
  expect first.count_combined(operator, 2, bits("1010")) == count
}

test "the range may reach the end, and an empty one may start there" {
  operator = each(Operator.all)
  var first = bits("11110000")
  expect first.count_combined(operator, each(0, 3, 8), BitString.new()) == 0
  expect first.count_combined(operator, 4, bits("1010")) == [0, 2, 2, 0][Int(operator)]
}

// A run has no words whose bounds would catch a wrong position.
test "a range that isn't inside the first string panics" {
  (operator, second) =
    (each(Operator.all), each(bits("1010"), bits(""), BitString.filled(999, true)))
  first = each(bits("11110000"), BitString.filled(1000, false))
  at = each(-1, first.size() - second.size() + 1, Int.min_value(), Int.max_value())
  expect_panic(() => { _ = first.count_combined(operator, at, second) })
}

test "dense strings are combined at an odd alignment" {
  (operator, count) =
    each((Operator.and, 46_667), (:or, 326_667), (:xor, 280_000), (:and_not, 186_666))
  var first = multiples(3, 1_000_003)
  second = multiples(5, 700_001)
  expect first.count_combined(operator, 12_346, second) == count
}

test "the longest strings are combined at once" {
  (operator, count) = each(
    (Operator.and, 1 << 54),
    (:or, (1 << 56) - 11),
    (:xor, 3 * (1 << 54) - 11),
    (:and_not, (1 << 54) - 10),
  )
  var first = ones_between(10, 1 << 55, max_size)
  second = ones_between(1 << 54, max_size - 1, max_size)
  expect first.count_combined(operator, 0, second) == count
}
