// The answers that the three forms of combining give, and what they refuse.

import bit_string { BitString, Operator, max_size }
import random
import ../storage/plain { combine_bits, combine_lists }
import ../support/strings { multiples, ones_between }
import ./helpers/calls { expect_panic, in_both_forms, parsed }
import ./helpers/lists {
  any_string, edit_both, expect_compact, expect_matches, pushed, random_list,
}
import ./helpers/runs { Run, any_runs, any_size, cut, expect_runs, size_of, string_of }

test "two strings give a new one, and stay as they were" {
  (operator, text) = each((Operator.and, "1000"), (:or, "1110"), (:xor, "0110"), (:and_not, "0100"))
  (first, second) = (parsed("1100"), parsed("1010"))
  expect "{first.combined(operator, second)}" == text
  expect "{first}" == "1100" and "{second}" == "1010"
  expect "{second.combined(:and_not, first)}" == "0010"
  expect BitString.new().combined(operator, BitString.new()).is_empty()
}

test "a new string from different sizes panics" {
  (operator, short) =
    (each(Operator.all), each(parsed(""), parsed("1100"), BitString.filled(999, true)))
  long = each(parsed("10100"), BitString.filled(1000, false))
  expect_panic(short, (edit string) => { _ = string.combined(operator, long) })
  expect_panic(long, (edit string) => { _ = string.combined(operator, short) })
}

test "a second string is combined at a position" {
  (operator, count, text) = each(
    (Operator.and, 1, "11100000"),
    (:or, 3, "11111000"),
    (:xor, 2, "11011000"),
    (:and_not, 1, "11010000"),
  )
  var first = parsed("11110000")
  second = parsed("1010")
  expect first.count_combined(operator, 2, second) == count and "{first}" == "11110000"
  first.combine(operator, 2, second)
  expect "{first}" == text and "{second}" == "1010"
}

test "the range may reach the end, and an empty one may start there" {
  operator = each(Operator.all)
  var first = parsed("11110000")
  for at in 0..=8 {
    expect first.count_combined(operator, at, BitString.new()) == 0
    first.combine(operator, at, BitString.new())
    expect "{first}" == "11110000"
  }

  expect first.count_combined(operator, 4, parsed("1010")) == [0, 2, 2, 0][Int(operator)]
  first.combine(operator, 4, parsed("1010"))
  expect "{first}" == ["11110000", "11111010", "11111010", "11110000"][Int(operator)]
}

test "an empty second string changes nothing in a long one" {
  (operator, at, original) = (each(Operator.all), each(0, 24_576, 50_000), multiples(3, 50_000))
  var first = copy original
  expect first.count_combined(operator, at, BitString.new()) == 0
  first.combine(operator, at, BitString.new())
  expect first == original
}

test "a string can be combined with itself" {
  var first = multiples(3, each(100, 50_000))
  expect first.count_combined(:and, 0, first) == first.count_ones()
  first.combine(:xor, 0, first)
  expect first.count_ones() == 0
}

// A run has no words whose bounds would catch a wrong position.
test "a range that isn't inside the first string panics" {
  (operator, second) =
    (each(Operator.all), each(parsed("1010"), parsed(""), BitString.filled(999, true)))
  first = each(parsed("11110000"), BitString.filled(1000, false))
  at = each(-1, first.size() - second.size() + 1, Int.min_value(), Int.max_value())
  expect_panic(first, (edit string) => { _ = string.count_combined(operator, at, second) })
  expect_panic(first, (edit string) => string.combine(operator, at, second))
}

test "dense strings are combined at an odd alignment" {
  (operator, count, total, position) = each(
    (Operator.and, 46_667, 146_669, 859_998),
    (:or, 326_667, 426_669, 217_812),
    (:xor, 280_000, 380_002, 252_057),
    (:and_not, 186_666, 286_668, 371_913),
  )
  var first = multiples(3, 1_000_003)
  second = multiples(5, 700_001)
  expect first.count_combined(operator, 12_346, second) == count

  first.combine(operator, 12_346, second)
  expect first.count_ones() == total and first.nth_one(100_000) == position
  if operator is :xor {
    first.combine(:xor, 12_346, second)
    expect first == multiples(3, 1_000_003)
  }
}

test "the longest strings are combined at once" {
  (operator, count) = each(
    (Operator.and, 1 << 54),
    (:or, (1 << 56) - 11),
    (:xor, 3 * (1 << 54) - 11),
    (:and_not, (1 << 54) - 10),
  )
  first = ones_between(10, 1 << 55, max_size)
  second = ones_between(1 << 54, max_size - 1, max_size)
  expect first.count_combined(operator, 0, second) == count

  for combined in in_both_forms(first, operator, second) {
    expect combined.size() == max_size and combined.count_ones() == count
    expect combined.heap_bytes() < 100_000
    if operator is :xor { expect combined.nth_one((1 << 54) - 10) == 1 << 55 }
  }
}

test "the README's rows are filtered" {
  (selected, visible) = (parsed("110110"), parsed("011100"))
  shown = selected.combined(:and, visible)
  expect "{shown}" == "010100" and shown.nth_one(0) == 1
  expect selected.count_combined(:and_not, 0, visible) == 2

  var flags = copy selected
  flags.combine(:xor, 2, parsed("111"))
  expect "{flags}" == "111000"
}

test "a combination matches two plain lists, however the strings were built" (seed: u32) {
  var rng = random.new(seed)
  (size, operator) = (rng.below(1 << rng.between(9, 17)), Operator.all[rng.below(4)])
  (first, first_model) = any_string(edit rng, size)
  (second, second_model) = any_string(edit rng, size)
  var bits = first.combined(operator, second)
  var model = combine_lists(operator, first_model, second_model)
  expect first.count_combined(operator, 0, second) == model.count(bit => bit)
  expect bits == BitString.of(model)
  expect_compact(bits)

  // The result is an ordinary string.
  for _ in 0..5 {
    edit_both(edit bits, edit model, rng.between(0, model.size), edit rng)
  }

  expect bits == BitString.of(model)
  expect_compact(bits)
}

test "combining in place matches two plain lists, at any alignment" (seed: u32) {
  var rng = random.new(seed)
  var (bits, model) = any_string(edit rng, rng.below(1 << rng.between(9, 17)))
  for _ in 0..3 {
    (size, operator) = (min(rng.below(1 << rng.below(18)), model.size), Operator.all[rng.below(4)])
    margin = min(rng.below(1 << rng.below(18)), model.size - size)
    at = if rng.chance(0.5) { margin } else { model.size - size - margin }
    (second, second_model) = any_string(edit rng, size)
    range = combine_lists(operator, model[at..at + size], second_model)
    expect bits.count_combined(operator, at, second) == range.count(bit => bit)

    bits.combine(operator, at, second)
    model.replace_range(at, at + size, range)
    expect bits == BitString.of(model)
    expect_compact(bits)
  }
}

test "combining in place can start or end on either side of the bits that were pushed last" {
  var rng = random.new(10), model = random_list(edit rng, 1200), bits = pushed(model)
  (from, to) = (each(0, 1, 991, 992, 993), each(993, 1199, 1200))
  second = random_list(edit rng, to - from)
  bits.combine(:xor, from, pushed(second))
  model.replace_range(from, to, combine_lists(:xor, model[from..to], second))
  expect_matches(bits, model)
}

fn combine_runs(operator: Operator, first: [Run], second: [Run]) -> List<Run> {
  var runs = List<Run>(), at = 0
  for other in second {
    for run in cut(first, at, at + other.size) {
      runs.push(Run { ..run, bit: combine_bits(operator, run.bit, other.bit) })
    }

    at += other.size
  }

  runs
}

test "combinations of any size up to the largest match a list of runs" (seed: u32) {
  var rng = random.new(seed)
  size = if rng.chance(0.2) { max_size } else { any_size(edit rng, max_size) }
  var runs = any_runs(edit rng, size), bits = string_of(runs)
  for _ in 0..4 {
    from = if rng.chance(0.3) { 0 } else { any_size(edit rng, size) }
    to = size - if rng.chance(0.3) { 0 } else { any_size(edit rng, size - from) }
    (operator, second) = (Operator.all[rng.below(4)], any_runs(edit rng, to - from))
    (other, range) = (string_of(second), combine_runs(operator, cut(runs, from, to), second))
    expect bits.count_combined(operator, from, other) == size_of(range.filter(run => run.bit))
    expect_runs(bits.slice(from, to).combined(operator, other), range)

    bits.combine(operator, from, other)
    runs = cut(runs, 0, from) + range + cut(runs, to, size)
    expect_runs(bits, runs)
  }
}
