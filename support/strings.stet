// Strings that the tests, the scripts and the benchmarks start from.

import random
import ../bit_string { BitString }

// Returns random bits.
pub fn noise(edit rng: random.Rng, size: Size) -> BitString {
  BitString.of_words(List.filled_by(size.ceil_div(64), _ => rng.next()), size)
}

// Returns a string with ones at the multiples of a number.
pub fn multiples(step: Size, size: Size) -> BitString {
  var row = List.filled(size.ceil_div(64), u64(0))
  for at in 0..size by step { row[at / 64] |= u64(1) << (at % 64) }
  BitString.of_words(row, size)
}

pub fn ones_between(from: Size, to: Size, size: Size) -> BitString {
  var bits = BitString.filled(size, false)
  bits.set_range(from, to, true)
  bits
}

// Returns runs of zeros and of ones in turn. The first is shorter by `shift`.
pub fn stripes(count: Int, length: Size, shift: Size) -> BitString {
  var bits = BitString.filled(count * length, false)
  for n in 1..count by 2 {
    bits.set_range(n * length - shift, (n + 1) * length - shift, true)
  }

  bits
}

// Returns the same bits, freshly converted from words.
pub fn converted(bits: BitString) -> BitString { BitString.of_words(bits.to_words(), bits.size()) }
