// Lemmas on counting a block's ones.

part of block

// Ranges that have the same bits have as many ones.
pub proof fn same_ranks(a: Block, a_from: Int, b: Block, b_from: Int, size: Int) {
  require a_from >= 0, b_from >= 0, size >= 0
  require every i in a_from..a_from + size { bit_at(a, i) == bit_at(b, i - a_from + b_from) }
  claim rank(a, a_from + size) - rank(a, a_from) == rank(b, b_from + size) - rank(b, b_from)

  if size > 0 { same_ranks(a, a_from, b, b_from, size - 1) }
}

pub proof fn uniform_rank(block: Block, from: Int, to: Int, bit: Bool) {
  require 0 <= from <= to, every i in from..to { bit_at(block, i) == bit }
  claim rank(block, to) - rank(block, from) == if bit { to - from } else { 0 }

  if from < to { uniform_rank(block, from, to - 1, bit) }
}

pub proof fn rank_grows(block: Block, from: Int, to: Int) {
  require 0 <= from <= to
  claim 0 <= rank(block, to) - rank(block, from) <= to - from

  if from < to { rank_grows(block, from, to - 1) }
}

proof fn bit_of_word(block: Block, k: Int, at: word.Offset) {
  require 0 <= k < 8
  claim bit_at(block, 64 * k + at) == word.get(block[k], at)
}

proof fn rank_in_word(block: Block, k: Int, at: word.Offset) {
  require 0 <= k < 8
  claim rank(block, 64 * k + at) == rank(block, 64 * k) + word.before(block[k], at).count_ones()
  claim bit_at(block, 64 * k + at) == word.get(block[k], at)

  bit_of_word(block, k, at)
  if at > 0 {
    rank_in_word(block, k, at - 1)
    word.bit_adds_itself(block[k], at - 1)
  }
}

proof fn ranks_of_words(block: Block) {
  claim every k in 0..8 {
    rank(block, 64 * k + 64) == rank(block, 64 * k) + block[k].count_ones()
  } by {
    rank_in_word(block, k, 63)
    word.bit_adds_itself(block[k], 63)
  }
}
