// Reads and writes a row of words at any alignment. Bit i of a row is bit i % 64 of word i / 64.

import ./block { Block, Count }
import ./word

// A block that isn't aligned lies in this many words.
const span = 9

pub inline fn needed_for(bits: Size) -> Size { (bits + 63) / 64 }

// Returns a row of zeros, with room to write a block at any position up to `bits`.
pub fn padded_row(bits: Size) -> List<u64> { List.filled(bits / 64 + span, u64(0)) }

// Returns the `count` bits that start at a position.
pub inline fn read_block(row: [u64], at: Size, count: Count) -> Block {
  claim block.ends_by(result, count)

  rest = row[at / 64..]
  if rest.size >= span { return block.before(aligned(rest, at % 64), count) }

  var padded = [u64(0); span]
  padded[..rest.size].copy_from(rest)
  block.before(aligned(padded, at % 64), count)
}

inline fn aligned(row: [u64], shift: Int) -> Block {
  require row.size >= span, 0 <= shift < 64

  block.of(k => (row[k] >> shift) | ((row[k + 1] <<% 1) <<% (63 - shift)))
}

// Writes a block to a padded row that has only zeros from the position on.
pub inline fn write_block(edit row: [u64], at: Size, bits: Block) {
  edit target = row[at / 64..][..span]
  (first, shift) = (target[0], at % 64)
  shifted = block.shifted_up(bits, shift)
  for k in 0..8 { target[k] = shifted[k] }
  target[0] |= first
  target[8] = (bits[7] >> 1) >> (63 - shift)
}

// Sets every bit of a range, if it has any. The row has to be padded.
pub inline fn set_ones(edit row: [u64], from: Int, to: Int) {
  if from >= to { return }

  (head, tail) = (u64.max_value() <<% (from % 64), word.before(u64.max_value(), to % 64))
  if from / 64 == to / 64 {
    row[from / 64] |= head & tail
  } else {
    row[from / 64] |= head
    row[from / 64 + 1..to / 64].fill(u64.max_value())
    row[to / 64] |= tail
  }
}

// Whether a range has at most `limit` runs of ones.
pub inline fn has_few_runs(row: [u64], from: Size, to: Size, limit: Size) -> Bool {
  var runs = 0, previous = false
  for at in from..to by block.capacity {
    bits = read_block(row, at, min(to - at, block.capacity))
    earlier = block.with_inserted(bits, 0, previous)
    runs += block.count_ones(block.of(k => bits[k] & ~earlier[k]))
    if runs > limit { return false }
    previous = block.get(bits, block.capacity - 1)
  }

  true
}

// Returns the first position in a range that doesn't have the given bit, or else the range's end.
pub inline fn run_end(row: [u64], from: Size, to: Size, bit: Bool) -> Size {
  if from == to { return to }

  rest = row[..needed_for(to)]
  var index = from / 64
  var others = (rest[index] ^ word.filled(bit)) & (u64.max_value() <<% (from % 64))
  while others == 0 {
    index += 1
    if index == rest.size { return to }
    others = rest[index] ^ word.filled(bit)
  }

  min(64 * index + others.trailing_zeros(), to)
}
