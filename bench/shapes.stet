// The strings that combining and removing marked bits are timed on.

import random
import ../bit_string { BitString }
import ../support/strings { noise }

pub type Shape = noise | edited_noise | scattered | runs

pub fn Shape.string(self, edit rng: random.Rng, size: Size) -> BitString {
  match self {
    :noise => noise(edit rng, size)
    :edited_noise => {
      // Moving some bits leaves blocks that don't line up with another string's.
      var bits = noise(edit rng, size)
      for _ in 0..size / 100 {
        bit = bits.remove(rng.below(size))
        bits.insert(rng.below(size), bit)
      }

      bits
    }
    :scattered => runs(edit rng, size, 2000, 1)
    :runs => runs(edit rng, size, 20_000, 20_000)
  }
}

fn runs(edit rng: random.Rng, size: Size, most_zeros: Size, most_ones: Size) -> BitString {
  var bits = BitString.filled(size, false), at = 0
  while at < size {
    at += rng.between(1, most_zeros)
    ones = rng.between(1, most_ones)
    if at + ones <= size { bits.set_range(at, at + ones, true) }
    at += ones
  }

  bits
}
