// Removing marked bits, as a user calls it.

import bit_string { BitString, max_size }
import ../support/strings { multiples, ones_between }
import ./helpers/calls { expect_panic, parsed }

test "the same marks are removed from each flag in turn" {
  var first = parsed("1101001"), second = parsed("0011110")
  marks = parsed("0100101")
  first.remove_marked(marks)
  expect "{first}" == "1010" and "{marks}" == "0100101"
  second.remove_marked(marks)
  expect "{second}" == "0111"
}

test "any number of bits may be marked, even in an empty string" {
  (before, marks, after) =
    each(("1011", "0000", "1011"), ("1011", "1001", "01"), ("1011", "1111", ""), ("", "", ""))
  var string = parsed(before)
  string.remove_marked(parsed(marks))
  expect "{string}" == after
}

// A run has no words whose bounds would catch a wrong size.
test "marks of another size panic" {
  original = each(parsed("1011"), BitString.filled(1000, true))
  marks = each(
    parsed("010"),
    parsed("01000"),
    parsed(""),
    BitString.filled(999, false),
    BitString.filled(1001, false),
  )
  expect_panic(original, (edit string) => string.remove_marked(marks))
}

test "a string can be its own marks" {
  var short = parsed("10110"), long = multiples(3, 300_000)
  short.remove_marked(short)
  expect "{short}" == "00"
  long.remove_marked(long)
  expect long == BitString.filled(200_000, false) and long.heap_bytes() == 0
}

test "every tenth bit is removed from a dense string" {
  var string = multiples(3, 1_000_003)
  marks = multiples(10, 1_000_003)
  string.remove_marked(marks)
  expect string.size() == 900_002 and string.count_ones() == 300_001
  expect "{string.slice(0, 12)}" == "001001001010" and string.ones_before(500_000) == 166_667
  expect string.nth_one(100_000) == 300_002 and string.nth_zero(100_000) == 150_000
  expect marks == multiples(10, 1_000_003)
}

test "marks are removed from the longest string at once" {
  var string = ones_between(10, 1 << 55, max_size), marks = ones_between(5, 20, max_size)
  marks.set_range((1 << 55) - 1000, (1 << 55) + 3000, true)
  string.remove_marked(marks)
  expect string.size() == max_size - 4015 and string.count_ones() == (1 << 55) - 1020
  expect string.nth_one(0) == 5 and string.nth_zero(5) == (1 << 55) - 1015
}

test "the README's selected rows are deleted" {
  var starred = parsed("11010"), unread = parsed("00111")
  selected = parsed("01001")
  starred.remove_marked(selected)
  unread.remove_marked(selected)
  expect "{starred} {unread}" == "101 011"
}
