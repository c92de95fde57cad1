// The three forms of combining, as a user calls them.

import bit_string { BitString, Operator, max_size }
import sim
import tasks

fn bits(text: Str) -> BitString { BitString.parse(text) else panic("it has only 0s and 1s") }

// Returns a string with ones at the multiples of a number.
fn multiples(step: Size, size: Size) -> BitString {
  var row = List.filled(size.ceil_div(64), u64(0))
  for at in 0..size by step { row[at / 64] |= u64(1) << (at % 64) }
  BitString.of_words(row, size)
}

fn ones_between(from: Size, to: Size, size: Size) -> BitString {
  var string = BitString.filled(size, false)
  string.set_range(from, to, true)
  string
}

fn expect_panic(call: fn()) {
  sim.allow_panics(1)
  expect tasks.isolated(() => call()) fails tasks.StopReport { reason: :panic, .. }
}

test "two strings give a new one, and stay as they were" {
  (operator, text) = each((Operator.and, "1000"), (:or, "1110"), (:xor, "0110"), (:and_not, "0100"))
  (first, second) = (bits("1100"), bits("1010"))
  expect "{first.combined(operator, second)}" == text
  expect "{first}" == "1100" and "{second}" == "1010"
  expect "{second.combined(:and_not, first)}" == "0010"
  expect BitString.new().combined(operator, BitString.new()).is_empty()
}

test "a new string from different sizes panics" {
  (operator, short) =
    (each(Operator.all), each(bits(""), bits("1100"), BitString.filled(999, true)))
  long = each(bits("10100"), BitString.filled(1000, false))
  expect_panic(() => { _ = short.combined(operator, long) })
  expect_panic(() => { _ = long.combined(operator, short) })
}

test "a second string is combined at a position" {
  (operator, count) = each((Operator.and, 1), (:or, 3), (:xor, 2), (:and_not, 1))
  var first = bits("11110000")
  expect first.count_combined(operator, 2, bits("1010")) == count
}

test "the range may reach the end, and an empty one may start there" {
  operator = each(Operator.all)
  var first = bits("11110000")
  expect first.count_combined(operator, each(0, 3, 8), BitString.new()) == 0
  expect first.count_combined(operator, 4, bits("1010")) == [0, 2, 2, 0][Int(operator)]
}

// A run has no words whose bounds would catch a wrong position.
test "a range that isn't inside the first string panics" {
  (operator, second) =
    (each(Operator.all), each(bits("1010"), bits(""), BitString.filled(999, true)))
  first = each(bits("11110000"), BitString.filled(1000, false))
  at = each(-1, first.size() - second.size() + 1, Int.min_value(), Int.max_value())
  expect_panic(() => { _ = first.count_combined(operator, at, second) })
}

test "dense strings are combined at an odd alignment" {
  (operator, count) =
    each((Operator.and, 46_667), (:or, 326_667), (:xor, 280_000), (:and_not, 186_666))
  var first = multiples(3, 1_000_003)
  second = multiples(5, 700_001)
  expect first.count_combined(operator, 12_346, second) == count
}

test "the longest strings are combined at once" {
  (operator, count) = each(
    (Operator.and, 1 << 54),
    (:or, (1 << 56) - 11),
    (:xor, 3 * (1 << 54) - 11),
    (:and_not, (1 << 54) - 10),
  )
  var first = ones_between(10, 1 << 55, max_size)
  second = ones_between(1 << 54, max_size - 1, max_size)
  expect first.count_combined(operator, 0, second) == count

  for combined in [first.combined(operator, second)] {
    expect combined.size() == max_size and combined.count_ones() == count
    expect combined.heap_bytes() < 100_000
    if operator is :xor { expect combined.nth_one((1 << 54) - 10) == 1 << 55 }
  }
}

test "filtering a dense string gives room back" {
  var first = multiples(3, 10_000_000)
  filtered = first.combined(:and, multiples(1000, 10_000_000))
  expect filtered.count_ones() == 3334 and filtered.nth_one(1) == 3000
  expect filtered.heap_bytes() < 250_000

  unchanged = first.combined(:xor, copy first)
  expect unchanged.count_ones() == 0 and unchanged.heap_bytes() <= 1024
}

test "four billion bits in long runs are combined in little memory, and stay as runs" {
  var first = BitString.filled(4_000_000_000, false), second = BitString.filled(4_000_000_000, true)
  for start in 0..4_000_000_000 by 4_000_000 {
    first.set_range(start, start + 500_000, true)
    second.set_range(start + 400_000, start + 900_000, false)
  }

  var both = BitString.new()
  expect sim.bytes_allocated(() => { both = first.combined(:and, second) }) < 10_000_000
  expect both.count_ones() == 400_000_000 and both.heap_bytes() <= first.heap_bytes()
}
