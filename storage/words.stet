// Operations on bits that are packed into a row of words. Bit i is bit i % 64 of word i / 64.
// The loops are inlined, so that a `simd` caller gets vector code for them.

import ./word

pub inline fn needed_for(bits: Size) -> Size { (bits + 63) / 64 }

pub inline fn get(words: [u64], at: Size) -> Bool { word.get(words[at / 64], at % 64) }

pub inline fn flip(edit words: [u64], at: Size) { words[at / 64] ^= u64(1) << (at % 64) }

// Inverts the first `size` bits.
pub simd fn flip_first(edit words: [u64], size: Size) {
  for edit each in words[..size / 64] { each = ~each }
  if size % 64 > 0 { words[size / 64] ^= word.before(u64.max_value(), size % 64) }
}

pub inline fn count_ones(words: [u64]) -> Size {
  var ones: u64 = 0
  for each in words { ones +%= u64(each.count_ones()) }  // No row has 2^64 bits.
  Int(ones)
}

// Counts the ones before a bit, given how many the whole row has. It starts from the nearer end.
pub inline fn ones_before(words: [u64], total: Size, at: Size) -> Size {
  index = at / 64
  earlier = if index <= words.size / 2 {
    count_ones(words[..index])
  } else {
    total - count_ones(words[index..])
  }

  earlier + word.before(words[index], at % 64).count_ones()
}

// Returns the position of the nth bit that has the given value. There has to be one.
pub inline fn nth(words: [u64], bit: Bool, n: Size) -> Size {
  inversion = word.filled(not bit)
  var left = n
  for index, each in words {
    matches = each ^ inversion
    count = matches.count_ones()
    if left < count { return 64 * index + word.nth_one(matches, left) }
    left -= count
  }

  panic("the row has fewer such bits than its count says")
}

// Inserts a bit. The row's last one falls off.
pub inline fn insert(edit words: [u64], at: Size, bit: Bool) {
  edit rest = words[at / 64..]
  for i in reverse 1..rest.size { rest[i] = (rest[i] <<% 1) | (rest[i - 1] >> 63) }
  rest[0] = word.with_inserted(rest[0], at % 64, bit)
}

// Removes a bit. The row's last one becomes zero.
pub inline fn remove(edit words: [u64], at: Size) {
  edit rest = words[at / 64..]
  rest[0] = word.without(rest[0], at % 64)
  if rest.size == 1 { return }

  rest[0] |= rest[1] <<% 63
  for i in 1..rest.size - 1 { rest[i] = (rest[i] >> 1) | (rest[i + 1] <<% 63) }
  rest[rest.size - 1] >>= 1
}

// Returns the `count` bits that start at a position, as the low bits of a word.
pub inline fn read_bits(words: [u64], at: Size, count: Int) -> u64 {
  require 1 <= count <= 64

  offset = at % 64
  var bits = words[at / 64] >> offset
  if offset + count > 64 { bits |= words[at / 64 + 1] <<% (64 - offset) }
  bits & (u64.max_value() >> (64 - count))
}

// Copies bits at any alignment, to a range of the target that has only zeros.
pub simd fn copy_bits(edit target: [u64], to: Size, source: [u64], from: Size, count: Size) {
  (head, whole, tail) = divide(to, count)
  if head > 0 {
    target[to / 64] |= read_bits(source, from, head) << (to % 64)
  }

  if tail > 0 {
    target[(to + count) / 64] |= read_bits(source, from + count - tail, tail)
  }

  if whole == 0 { return }

  edit middle = target[needed_for(to)..][..whole]
  (index, offset) = ((from + head) / 64, (from + head) % 64)
  low = source[index..][..whole]
  if offset == 0 { return middle.copy_from(low) }

  high = source[index + 1..][..whole]
  for i in 0..whole { middle[i] = (low[i] >> offset) | (high[i] <<% (64 - offset)) }
}

pub fn set_ones(edit target: [u64], to: Size, count: Size) {
  (head, whole, tail) = divide(to, count)
  if head > 0 {
    target[to / 64] |= word.before(u64.max_value(), head) << (to % 64)
  }

  if tail > 0 {
    target[(to + count) / 64] |= word.before(u64.max_value(), tail)
  }

  target[needed_for(to)..][..whole].fill(u64.max_value())
}

// Divides a range into the bits before its first whole word, the whole words, and the bits after.
inline fn divide(start: Size, count: Size) -> (word.Offset, Size, word.Offset) {
  head = min(count, (64 - start % 64) % 64)
  (head, (count - head) / 64, (count - head) % 64)
}
