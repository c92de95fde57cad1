// Edits a string of a billion bits, which has a taller tree than the other tests can afford.

import random
import ../bit_string { BitString }
import ../support/room { any_room }
import ../support/script { check }

const size = 1_000_000_000

type Undo = insert(Int, Bool) | remove(Int) | flip(Int) | splice(Int, Int, BitString)

// Compares the string with a plain count of its words, at one bit of every hundredth word.
fn check_counts(bits: BitString, words: [u64]) {
  var ones = 0
  for index, word in words[..bits.size() / 64] {
    if index % 100 == 0 {
      offset = index / 100 % 64
      at = 64 * index + offset
      before = ones + (word & ((u64(1) << offset) - 1)).count_ones()
      bit = ((word >> offset) & 1) == 1
      check(bits.get(at) == bit and bits.ones_before(at) == before, "counting")
      check((if bit { bits.nth_one(before) } else { bits.nth_zero(at - before) }) == at, "finding")
    }

    ones += word.count_ones()
  }
}

fn edit_at_random(edit bits: BitString, edit rng: random.Rng) -> Undo {
  at = rng.below(bits.size())
  match rng.below(10) {
    0..=2 => :insert(at, bits.remove(at))
    3..=5 => {
      bits.insert(at, rng.chance(0.5))
      :remove(at)
    }
    6..=8 => {
      bits.flip(at)
      :flip(at)
    }
    else => {
      length = min(rng.below(1 << rng.below(20)), bits.size() - at)
      from = rng.below(bits.size() - length + 1)
      added = bits.slice(from, from + length - length / 100)
      :splice(at, at + added.size(), bits.splice(at, at + length, added))
    }
  }
}

fn main() {
  var rng = random.new(1)
  original = List.filled_by(size / 64, _ => rng.next())
  var bits = BitString.of_words(original, size)
  check_counts(bits, original)

  history = List.filled_by(300_000, _ => edit_at_random(edit bits, edit rng))
  check_counts(bits, bits.to_words())
  for undo in reverse history {
    match undo {
      :insert(at, bit) => bits.insert(at, bit)
      :remove(at) => _ = bits.remove(at)
      :flip(at) => _ = bits.flip(at)
      :splice(from, to, removed) => _ = bits.splice(from, to, removed)
    }
  }

  check(bits.to_words() == original, "undoing every edit restores the string")

  while bits.size() > 1000 {
    for at in reverse 0..bits.size() - 1000 by 4000 { bits.remove_range(at, at + 1000) }
    check(bits.heap_bytes() <= any_room(bits.size()), "the storage is never mostly empty")
  }
}
