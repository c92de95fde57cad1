// Combines strings of a billion bits in each form, and removes one's marks from the other. It
// compares the results with plain words.

import random
import ../bit_string { BitString, Operator }
import ../support/room { any_room }
import ../support/script { check }

const size = 1_000_000_000

// Returns stretches of noise, scattered ones, zeros and ones.
fn any_words(edit rng: random.Rng) -> List<u64> {
  var words = List<u64>()
  while words.size < size / 64 {
    (kind, count) = (rng.below(4), min(rng.below(1 << rng.below(16)), size / 64 - words.size))
    for _ in 0..count {
      words.push(match kind {
        0 => rng.next()
        1 => u64(Int(rng.below(20) == 0)) << rng.below(64)
        2 => 0
        else => u64.max_value()
      })
    }
  }

  words
}

fn by_hand(operator: Operator, first: [u64], second: [u64]) -> List<u64> {
  List.filled_by(first.size, k => match operator {
    :and => first[k] & second[k]
    :or => first[k] | second[k]
    :xor => first[k] ^ second[k]
    :and_not => first[k] & ~second[k]
  })
}

fn unmarked_by_hand(source: [u64], marks: [u64]) -> BitString {
  var row = List.filled(source.size, u64(0)), kept = 0
  for k, word in source {
    for at in 0..64 {
      if ((marks[k] >> at) & 1) == 1 { continue }
      row[kept / 64] |= ((word >> at) & 1) << (kept % 64)
      kept += 1
    }
  }

  BitString.of_words(row, kept)
}

fn main() {
  var rng = random.new(1)
  (first_words, second_words) = (any_words(edit rng), any_words(edit rng))
  (first, second) = (BitString.of_words(first_words, size), BitString.of_words(second_words, size))
  for operator in Operator.all {
    words = by_hand(operator, first_words, second_words)
    (expected, combined) = (BitString.of_words(words, size), first.combined(operator, second))
    check(combined.to_words() == words, "a new string has the right bits")
    check(combined.heap_bytes() <= expected.heap_bytes(), "it takes no more room than converting")

    // The margins put the range at an odd position.
    var padded = BitString.filled(rng.below(100_000), true)
    at = padded.size()
    padded.append(first)
    padded.append(BitString.filled(100, true))
    check(padded.count_combined(operator, at, second) == expected.count_ones(), "counting")

    padded.combine(operator, at, second)
    check(padded.slice(at, at + size) == expected, "the range has the right bits")
    check(padded.count_ones() == at + expected.count_ones() + 100, "the margins are kept")
  }

  var thinned = first
  thinned.remove_marked(second)
  check(thinned == unmarked_by_hand(first_words, second_words), "the unmarked bits are left")
  check(thinned.heap_bytes() <= any_room(thinned.size()), "the storage isn't mostly empty")
}
