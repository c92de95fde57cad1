// The bits that removing marked ones leaves, and the marks that it refuses.

import bit_string { BitString, max_size }
import random
import ../storage/plain { unmarked_list }
import ../storage/shape { expect_string_shape }
import ../support/strings { multiples, ones_between }
import ./helpers/calls { expect_panic, parsed }
import ./helpers/lists {
  any_string, edit_both, expect_compact, expect_matches, pushed, random_list,
}
import ./helpers/runs { Run, any_runs, any_size, cut, expect_runs, string_of }

test "the same marks are removed from each flag in turn" {
  var first = parsed("1101001"), second = parsed("0011110")
  marks = parsed("0100101")
  first.remove_marked(marks)
  expect "{first}" == "1010" and "{marks}" == "0100101"
  second.remove_marked(marks)
  expect "{second}" == "0111"
}

test "any number of bits may be marked, even in an empty string" {
  (before, marks, after) =
    each(("1011", "0000", "1011"), ("1011", "1001", "01"), ("1011", "1111", ""), ("", "", ""))
  var string = parsed(before)
  string.remove_marked(parsed(marks))
  expect "{string}" == after
}

// A run has no words whose bounds would catch a wrong size.
test "marks of another size panic" {
  original = each(parsed("1011"), BitString.filled(1000, true))
  marks = each(
    parsed("010"),
    parsed("01000"),
    parsed(""),
    BitString.filled(999, false),
    BitString.filled(1001, false),
  )
  expect_panic(original, (edit string) => string.remove_marked(marks))
}

test "a string can be its own marks" {
  var short = parsed("10110"), long = multiples(3, 300_000)
  short.remove_marked(short)
  expect "{short}" == "00"
  long.remove_marked(long)
  expect long == BitString.filled(200_000, false) and long.heap_bytes() == 0
}

test "every tenth bit is removed from a dense string" {
  var string = multiples(3, 1_000_003)
  marks = multiples(10, 1_000_003)
  string.remove_marked(marks)
  expect string.size() == 900_002 and string.count_ones() == 300_001
  expect "{string.slice(0, 12)}" == "001001001010" and string.ones_before(500_000) == 166_667
  expect string.nth_one(100_000) == 300_002 and string.nth_zero(100_000) == 150_000
  expect marks == multiples(10, 1_000_003)
}

test "marks are removed from the longest string at once" {
  var string = ones_between(10, 1 << 55, max_size), marks = ones_between(5, 20, max_size)
  marks.set_range((1 << 55) - 1000, (1 << 55) + 3000, true)
  string.remove_marked(marks)
  expect string.size() == max_size - 4015 and string.count_ones() == (1 << 55) - 1020
  expect string.nth_one(0) == 5 and string.nth_zero(5) == (1 << 55) - 1015
}

test "the README's selected rows are deleted" {
  var starred = parsed("11010"), unread = parsed("00111")
  selected = parsed("01001")
  starred.remove_marked(selected)
  unread.remove_marked(selected)
  expect "{starred} {unread}" == "101 011"
}

test "removing marked bits matches a plain list, however the strings were built" (seed: u32) {
  var rng = random.new(seed)
  var (bits, model) = any_string(edit rng, rng.below(1 << rng.between(9, 17)))
  for _ in 0..2 {
    (marks, marked) = any_string(edit rng, model.size)
    (size, ones) = (bits.size() - marks.count_ones(), bits.count_combined(:and_not, 0, marks))
    bits.remove_marked(marks)
    model = unmarked_list(model, marked)
    expect bits == BitString.of(model) and bits.size() == size and bits.count_ones() == ones
    expect_compact(bits)

    // What's left is an ordinary string.
    for _ in 0..3 {
      edit_both(edit bits, edit model, rng.between(0, model.size), edit rng)
    }
  }

  expect bits == BitString.of(model)
  expect_compact(bits)
}

test "marks apply to the bits that were pushed last, and may have been pushed themselves" {
  var rng = random.new(12)
  size = each(1, 495, 496, 497, 1487)
  (model, marked) = (random_list(edit rng, size), random_list(edit rng, size))
  var bits = each(pushed(model), BitString.of(model))
  bits.remove_marked(each(pushed(marked), BitString.of(marked)))
  expect_matches(bits, unmarked_list(model, marked))
}

// A leaf can be packed afresh with 31,248 bits, but inserts can take its 63 blocks to 32,256.
test "a leaf whose blocks are all full can lose any number of bits" {
  var rng = random.new(13), model = random_list(edit rng, 31_248), bits = pushed(model)
  for start in reverse 0..31_248 by 496 {
    for bit in random_list(edit rng, 16) {
      bits.insert(start + 1, bit)
      model.insert(start + 1, bit)
    }
  }

  expect expect_string_shape(bits) == 0 and bits.size() == 32_256

  var marked = List.filled(model.size, false)
  for n in 0..each(1, 1007, 1008) { marked[31 * n] = true }
  bits.remove_marked(BitString.of(marked))
  expect_matches(bits, unmarked_list(model, marked))
}

test "a sparse leaf with all the runs that it can list can lose bits from each" {
  (first, length) = (each(0, 500), each(1, 3))
  var rng = random.new(15), model = List.filled(65_535, false)
  var bits = BitString.filled(model.size, false)
  for start in first..62_001 by 1000 {
    for at in start..start + length {
      bits.set(at, true)
      model[at] = true
    }
  }

  expect bits.heap_bytes() == 256

  marked = each(random_list(edit rng, model.size), List.filled_by(model.size, at => at % 1000 == 1))
  bits.remove_marked(BitString.of(marked))
  expect_matches(bits, unmarked_list(model, marked))
}

test "removing marks of any size up to the largest matches a list of runs" (seed: u32) {
  var rng = random.new(seed)
  size = if rng.chance(0.2) { max_size } else { any_size(edit rng, max_size) }
  var runs = any_runs(edit rng, size), bits = string_of(runs)
  for _ in 0..4 {
    marks = any_runs(edit rng, bits.size())
    var kept = List<Run>(), at = 0
    for mark in marks {
      if not mark.bit { kept.append(cut(runs, at, at + mark.size)) }
      at += mark.size
    }

    bits.remove_marked(string_of(marks))
    runs = kept
    expect_runs(bits, runs)
  }
}
