// Operations on the bits of one word. Bit 0 is the lowest.

part proofs/word

import ./lists { ones, unmarked }

pub type Offset = Int where 0 <= it < 64

pub inline fn get(word: u64, at: Offset) -> Bool { ((word >> at) & 1) == 1 }

pub spec fn bits_of(word: u64) -> List<Bool> {
  opaque

  claim result.size == 64 and every i in 0..64 { result[i] == get(word, i) }

  range_list(0, 64).map(at => get(word, at))
}

// Returns a word whose bits are all the same.
pub inline fn filled(bit: Bool) -> u64 {
  claim every i in 0..64 { get(result, i) == bit }

  0 -% u64(Int(bit))
}

// Keeps the bits before a position, and clears the rest.
pub inline fn before(word: u64, at: Offset) -> u64 {
  claim every i in 0..64 { get(result, i) == (i < at and get(word, i)) }

  word & ~(u64.max_value() <<% at)
}

// Returns the 64 bits that start at a position in one word, and go on into the next.
pub inline fn straddling(low: u64, high: u64, at: Offset) -> u64 {
  claim every i in 0..64 {
    get(result, i) == if at + i < 64 { get(low, at + i) } else { get(high, at + i - 64) }
  }

  (low >> at) | ((high <<% 1) <<% (63 - at))
}

// Marks the bits from a position on that don't have the given value.
pub inline fn others_from(word: u64, at: Offset, bit: Bool) -> u64 {
  claim every i in 0..64 { get(result, i) == (i >= at and get(word, i) != bit) }

  (word ^ filled(bit)) & (u64.max_value() <<% at)
}

// Removes the lowest bit whose mark is one, if there is one. The highest bit then becomes zero.
pub inline fn without_first_marked(word: u64, marks: u64) -> u64 {
  claim if marks == 0 { result == word }
  claim every i in 0..64 {
    get(result, i)
      == if i < marks.trailing_zeros() { get(word, i) } else { i < 63 and get(word, i + 1) }
  }

  below = (marks -% 1) & ~marks
  (word & below) | ((word >> 1) & ~below)
}

// Returns the position of the one that has n ones before it. It has no branches, since none could
// be predicted.
pub inline fn nth_one(word: u64, n: Offset) -> Int {
  require n < word.count_ones()

  claim 0 <= result < 64 and get(word, result) and before(word, result).count_ones() == n

  totals = running_totals(word)
  start = 8 * bytes_at_most(totals, n)
  skipped = u8.wrap((totals <<% 8) >> start)
  prove 0 <= start <= 56 and start % 8 == 0
  prove skipped == before(word, start).count_ones()
  proof byte_adds_its_ones(word, start / 8)
  prove skipped <= n < skipped + u8.wrap(word >> start).count_ones()
  offset = nth_in_byte(u8.wrap(word >> start), n - skipped)
  proof bit_of_byte(word, start / 8, offset)
  start + offset
}

// Each byte of the result counts the ones up to the end of that byte of the word.
inline fn running_totals(word: u64) -> u64 {
  claim every k in 0..8 { byte_at(result, k) == ones_in_bytes(word, k + 1) }

  pairs = word -% ((word >> 1) & 0x5555_5555_5555_5555)
  nibbles = (pairs & 0x3333_3333_3333_3333) +% ((pairs >> 2) & 0x3333_3333_3333_3333)
  bytes = (nibbles +% (nibbles >> 4)) & 0x0f0f_0f0f_0f0f_0f0f
  bytes *% low_bits
}

// Counts the running totals that are at most n.
inline fn bytes_at_most(totals: u64, n: Offset) -> Int {
  proved require every k in 0..7 { byte_at(totals, k) <= byte_at(totals, k + 1) }
  proved require n < byte_at(totals, 7) <= 64
  claim 0 <= result < 8 and n < byte_at(totals, result)
  claim result == 0 or byte_at(totals, result - 1) <= n

  // A byte's high bit survives the subtraction if its running total is at most n.
  flags = (((u64(n) *% low_bits) | high_bits) -% totals) & high_bits
  prove every k in 0..8 { get(flags, 8 * k + 7) == (byte_at(totals, k) <= n) } by {
    high_bit_compares(totals, n, k)
  }

  proof leading_flags(flags)
  flags.count_ones()
}

inline fn nth_in_byte(byte: u8, n: Int) -> Int {
  proved require 0 <= n < byte.count_ones()
  claim 0 <= result < 8 and get(byte, result) and before(byte, result).count_ones() == n

  ones_in_byte[8 * Int(byte) + n]
}

const low_bits: u64 = 0x0101_0101_0101_0101
const high_bits: u64 = 0x8080_8080_8080_8080

// Each byte has eight entries, which begin with the positions of its ones.
const ones_in_byte: ByteTable = list_ones_in_bytes()

// The build tests every entry, so that proofs can rely on them.
type ByteTable = List<u8>
  where it.size == 2048 and every i in 0..2048 { is_nth_one(u8.wrap(i / 8), i % 8, it[i]) }

// Any position will do if the byte has too few ones.
fn is_nth_one(byte: u8, n: Int, at: u8) -> Bool {
  n >= byte.count_ones() or (at < 8 and get(byte, at) and before(byte, at).count_ones() == n)
}

fn list_ones_in_bytes() -> List<u8> {
  var positions = List<u8>()
  for byte in 0..256 {
    for at in 0..8 {
      if get(u64(byte), at) { positions.push(u8(at)) }
    }

    positions.grow_to(8 * (byte + 1), 0)
  }

  positions
}
