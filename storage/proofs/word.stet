// Lemmas on how a word's bytes add up.

part of word

spec fn byte_at(word: u64, k: Int) -> u8 {
  require 0 <= k < 8

  u8.wrap(word >> (8 * k))
}

spec fn ones_in_bytes(word: u64, count: Int) -> Int {
  require 0 <= count <= 8

  (if count < 8 { before(word, 8 * count) } else { word }).count_ones()
}

proof fn byte_adds_its_ones(word: u64, k: Int) {
  require 0 <= k < 8
  claim ones_in_bytes(word, k + 1) == ones_in_bytes(word, k) + byte_at(word, k).count_ones()
}

proof fn bit_of_byte(word: u64, k: Int, at: Int) {
  require 0 <= k < 8, 0 <= at < 8
  claim get(word, 8 * k + at) == get(byte_at(word, k), at)
  claim before(word, 8 * k + at).count_ones()
    == ones_in_bytes(word, k) + before(byte_at(word, k), at).count_ones()
}

pub proof fn bit_adds_itself(word: u64, at: Offset) {
  claim (if at < 63 { before(word, at + 1) } else { word }).count_ones()
    == before(word, at).count_ones() + Int(get(word, at))
}

proof fn high_bit_compares(totals: u64, n: Offset, k: Int) {
  require 0 <= k < 8, (totals & high_bits) == 0
  claim get((((u64(n) *% low_bits) | high_bits) -% totals) & high_bits, 8 * k + 7)
    == (byte_at(totals, k) <= n)
}

proof fn leading_flags(flags: u64) {
  require (flags & high_bits) == flags
  require every k in 0..7 { get(flags, 8 * k + 7) or not get(flags, 8 * (k + 1) + 7) }
  claim every k in 0..8 { get(flags, 8 * k + 7) == (k < flags.count_ones()) }
}

// The zeros of a word are the ones of its inverse.
pub proof fn inverted(word: u64, bit: Bool, at: Offset) {
  spec marks = word ^ filled(not bit)
  spec ones = before(word, at).count_ones()

  claim get(marks, at) == (get(word, at) == bit)
  claim marks.count_ones() == if bit { word.count_ones() } else { 64 - word.count_ones() }
  claim before(marks, at).count_ones() == if bit { ones } else { at - ones }
}

pub proof fn list_has_its_ones(word: u64) {
  claim ones(bits_of(word)) == word.count_ones()

  start_has_its_ones(word, 63)
  bit_adds_itself(word, 63)
}

proof fn start_has_its_ones(word: u64, at: Offset) {
  claim ones(bits_of(word)[..at]) == before(word, at).count_ones()

  if at > 0 {
    start_has_its_ones(word, at - 1)
    bit_adds_itself(word, at - 1)
  }
}

// What a word's bit should be once all of its marked bits are removed.
pub spec fn unmarked_bit(word: u64, marks: u64, at: Int) -> Bool {
  lists.bit_at(unmarked(bits_of(word), bits_of(marks)), at)
}

// Removing the first marked bit, with its mark, leaves one mark fewer and the same end result.
pub proof fn first_is_removed(word: u64, marks: u64) {
  spec rest = without_first_marked(word, marks)
  spec left = without_first_marked(marks, marks)
  claim left.count_ones() == max(marks.count_ones() - 1, 0)
  claim every i in 0..64 { unmarked_bit(rest, left, i) == unmarked_bit(word, marks, i) }

  if marks != 0 {
    at = marks.trailing_zeros()
    lists.one_is_removed(bits_of(word), bits_of(marks), at, bits_of(rest), bits_of(left))
    list_has_its_ones(marks)
  }
}

pub proof fn none_marked(word: u64, marks: u64) {
  require marks.count_ones() == 0
  claim every i in 0..64 { unmarked_bit(word, marks, i) == get(word, i) }

  lists.none_marked(bits_of(word), bits_of(marks))
}
