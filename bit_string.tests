// Making a string, reading it and comparing two. AGENTS.md says where the other tests are.

import random
import ./tests/helpers/calls { parsed }
import ./tests/helpers/lists { expect_matches, pushed, random_list }

test "an empty string has nothing to find" {
  expect_matches(BitString.new(), [])
  expect_matches(BitString.of([]), [])
  expect_matches(BitString.filled(0, true), [])
}

test "a new string matches its bits" {
  var rng = random.new(1)
  model = random_list(edit rng, each(1, 64, 4096, 4097, 7000, 24_576, 24_577))
    + List.filled(each(0, 9000, 60_000), true)
    + random_list(edit rng, each(0, 100))

  expect_matches(BitString.of(model), model)
}

test "words are read from their lowest bit, and only as far as the size" {
  expect_matches(BitString.of_words([0b1111_0010, 7], 5), [false, true, false, false, true])
}

test "strings are equal exactly when their bits are, however many were pushed last" {
  var rng = random.new(7), model = random_list(edit rng, each(2, 495, 496, 512, 1300))
  bits = pushed(model)
  expect bits == BitString.of(model) and bits != BitString.of(model + [false])

  // A swap keeps the size and the count of ones.
  for at in 1..model.size by 7 {
    model.swap(at - 1, at)
    expect (bits == BitString.of(model)) == (model[at - 1] == model[at])
    model.swap(at - 1, at)
  }
}

test "text and words are read and written with position 0 first" {
  bits = try BitString.parse("01001")
  expect_matches(bits, [false, true, false, false, true])
  expect "{bits}" == "01001" and bits.to_words() == [0b10010]
  expect BitString.filled(66, true).to_words() == [u64.max_value(), 3]
  expect BitString.parse("") == BitString.new()
  expect BitString.parse(each("012", "0 1", "é")) is none
}

test "going through a string gives each bit, and then none however often it's asked" {
  bits = parsed("10")
  var rest = bits.iter()
  expect rest.next() == true
  expect rest.next() == false
  expect rest.next() is none
  expect rest.next() is none
}

test "looking up the least or the greatest Int gives none" {
  bits = each(parsed("101"), BitString.filled(max_size, true))
  n = each(Int.min_value(), Int.max_value())
  expect bits.get(n) is none and bits.nth_one(n) is none and bits.nth_zero(n) is none
}

test "the last word has only zeros after the bits, even if they were inverted" {
  var bits = BitString.filled(70, false)
  bits.flip_range(0, 70)
  bits.remove_range(0, 5)
  expect bits.to_words() == [u64.max_value(), 1]
}
