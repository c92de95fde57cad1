// Edits that split and merge branches, in trees that have up to three levels of them.

import bit_string { BitString }
import random
import ../storage/shape { expect_string_shape }
import ../support/strings { stripes }
import ./helpers/lists { expect_compact }

// No leaf can hold two runs that are this long, so a tall tree of them takes little memory.
const stripe = 1 << 16

fn expect_striped(bits: BitString, pairs: Int) {
  expect_compact(bits)
  expect bits.size() == 2 * pairs * stripe and bits.count_ones() == pairs * stripe
  for pair in 0..pairs by 1 + pairs / 50 {
    (n, at) = (pair * stripe + pair, 2 * pair * stripe + pair)
    expect bits.nth_zero(n) == at and bits.zeros_before(at) == n
    expect bits.nth_one(n) == at + stripe and bits.ones_before(at + stripe) == n
  }
}

test "a tall tree stays balanced and full as it grows by a run at a time" {
  var bits = BitString.new()
  for n in 0..2 * 1500 { bits.append(BitString.filled(stripe, n % 2 == 1)) }
  expect expect_string_shape(bits) == 3
  expect_striped(bits, 1500)
}

type Place = front | back | anywhere

test "a tall tree stays balanced and full as it's cut down, wherever and however much at a time" {
  (place, longest_cut) = (each(Place.all), each(1, 12, 300))
  var rng = random.new(9), pairs = 1500, bits = stripes(2 * pairs, stripe, 0)
  expect expect_string_shape(bits) == 3
  while pairs > 0 {
    cut = rng.between(1, min(longest_cut, pairs))
    pairs -= cut
    first = match place {
      :front => 0
      :back => pairs
      :anywhere => rng.between(0, pairs)
    }

    expect_striped(bits.remove_range(2 * first * stripe, 2 * (first + cut) * stripe), cut)
    if cut > 1 or pairs % 4 == 0 { expect_striped(bits, pairs) }
  }
}

test "a tall tree stays balanced and full as its ranges are copied and moved" (seed: u32) {
  pairs = 700
  var rng = random.new(seed), bits = stripes(2 * pairs, stripe, 0)
  for _ in 0..10 {
    count = rng.below(1 << rng.below(10))
    from = 2 * stripe * rng.between(0, pairs - count)
    to = from + 2 * stripe * count
    expect_striped(bits.slice(from, to), count)
    moved = bits.remove_range(from, to)
    bits.insert_all(2 * stripe * rng.between(0, pairs - count), moved)
    expect_striped(bits, pairs)
  }
}
