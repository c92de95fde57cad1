// Reads and writes a row of words at any alignment. Bit i of a row is bit i % 64 of word i / 64.

part proofs/words

import ./block { Block, Count }
import ./word

// A block that isn't aligned lies in this many words.
const span = 9

pub inline fn needed_for(bits: Size) -> Size { (bits + 63) / 64 }

// A proof can ask for any position. Those outside the row have zeros.
pub spec fn bit_at(row: [u64], at: Int) -> Bool {
  opaque

  0 <= at < 64 * row.size and word.get(row[at / 64], at % 64)
}

// Whether a row has only zeros from a position on.
pub spec fn ends_by(row: [u64], size: Int) -> Bool {
  every i in size..64 * row.size { not bit_at(row, i) }
}

pub spec fn ones_in(row: [u64], from: Int, to: Int) -> Int {
  decreases to - from

  if to <= from { 0 } else { ones_in(row, from, to - 1) + Int(bit_at(row, to - 1)) }
}

// Counts the runs of ones in a range.
pub spec fn runs_in(row: [u64], from: Int, to: Int) -> Int {
  decreases to - from
  claim result >= 0

  if to <= from {
    0
  } else {
    runs_in(row, from, to - 1) + Int(starts_run(row, from, to - 1))
  }
}

pub spec fn starts_run(row: [u64], from: Int, at: Int) -> Bool {
  bit_at(row, at) and (at == from or not bit_at(row, at - 1))
}

// Returns a row of zeros, with room to write a block at any position up to `bits`.
pub fn padded_row(bits: Size) -> List<u64> {
  claim ends_by(result, 0) and result.size == bits / 64 + span

  List.filled(bits / 64 + span, u64(0))
}

// Returns the `count` bits that start at a position.
pub inline fn read_block(row: [u64], at: Size, count: Count) -> Block {
  claim every i in 0..512 {
    block.bit_at(result, i) == (i < count and bit_at(row, at + i))
  }

  rest = row[at / 64..]
  if rest.size >= span { return block.before(aligned(rest, at % 64), count) }

  var padded = [u64(0); span]
  padded[..rest.size].copy_from(rest)

  block.before(aligned(padded, at % 64), count)
}

inline fn aligned(row: [u64], shift: Int) -> Block {
  require row.size >= span, 0 <= shift < 64

  claim every i in 0..512 { block.bit_at(result, i) == bit_at(row, shift + i) }

  block.of(k => word.straddling(row[k], row[k + 1], shift))
}

// Writes a block to a padded row that has only zeros from the position on.
pub inline fn write_block(edit row: [u64], at: Size, bits: Block) {
  claim if ends_by(old row, at) {
    every i in 0..64 * row.size {
      bit_at(row, i) == if i < at { bit_at(old row, i) } else { block.bit_at(bits, i - at) }
    }
  }

  edit target = row[at / 64..][..span]
  (first, shift) = (target[0], at % 64)
  shifted = block.shifted_up(bits, shift)
  for k in 0..8 { target[k] = shifted[k] }
  target[0] |= first
  target[8] = (bits[7] >> 1) >> (63 - shift)
}

// Sets every bit of a range, if it has any. The row has to be padded.
pub inline fn set_ones(edit row: [u64], from: Int, to: Int) {
  claim if from >= 0 {
    every i in 0..64 * row.size { bit_at(row, i) == (bit_at(old row, i) or from <= i < to) }
  }

  if from >= to { return }

  (head, tail) = (u64.max_value() <<% (from % 64), word.before(u64.max_value(), to % 64))
  if from / 64 == to / 64 {
    row[from / 64] |= head & tail
  } else {
    row[from / 64] |= head
    row[from / 64 + 1..to / 64].fill(u64.max_value())
    row[to / 64] |= tail
  }
}

// Whether a range has at most `limit` runs of ones.
pub inline fn has_few_runs(row: [u64], from: Size, to: Size, limit: Size) -> Bool {
  claim result == (runs_in(row, from, to) <= limit)

  var runs = 0, previous = false, at: Int = from
  while at < to {
    invariant from <= at and runs == runs_in(row, from, min(at, to)) and runs <= limit
    invariant at >= to or previous == (at > from and bit_at(row, at - 1))

    count = min(to - at, block.capacity)
    bits = read_block(row, at, count)
    starts = block.run_starts(bits, previous)
    proof {
      runs_by_block(row, from, at, starts, count)
      block.uniform_rank(starts, count, block.capacity, false)
    }

    runs += block.count_ones(starts)
    if runs > limit { return false }
    previous = block.get(bits, block.capacity - 1)
    at += block.capacity
  }

  true
}

// Returns the first position in a range that doesn't have the given bit, or else the range's end.
pub inline fn run_end(row: [u64], from: Size, to: Size, bit: Bool) -> Size {
  require from <= to

  claim from <= result <= to and (result == to or bit_at(row, result) != bit)
  claim every i in from..result { bit_at(row, i) == bit }

  if from == to { return to }

  rest = row[..needed_for(to)]
  var index = from / 64
  var others = word.others_from(rest[index], from % 64, bit)
  proof marks_others(row, from, bit, index, others)
  while others == 0 {
    invariant is_next_other(row, from, bit, index, others)

    index += 1
    if index == rest.size { return to }
    others = word.others_from(rest[index], 0, bit)
  }

  min(64 * index + others.trailing_zeros(), to)
}
