// Lemmas on counting a combination's ones.

part of combination

proof fn run_adds_its_ones<min_size, fanout>(
  bits: Combination<min_size, fanout>,
  from: Int,
  to: Int,
  bit: Bool,
) {
  require 0 <= from <= to, every i in from..to { bits.bit_at(i) == bit }
  decreases to - from
  claim bits.rank(to) == bits.rank(from) + if bit { to - from } else { 0 }

  if from < to { run_adds_its_ones(bits, from, to - 1, bit) }
}

proof fn block_adds_its_ones<min_size, fanout>(
  bits: Combination<min_size, fanout>,
  at: Int,
  size: Count,
  part: Block,
) {
  require at >= 0, bits.is_block_at(at, size, part)
  claim bits.rank(at + size) == bits.rank(at) + block.ones_in(part)

  prove every i in 0..size + 1 { bits.rank(at + i) == bits.rank(at) + block.rank(part, i) }

  block.uniform_rank(part, size, block.capacity, false)
}
