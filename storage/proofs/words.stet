// Lemmas on a row's bits and runs.

part of words

pub proof fn uniform_ones(row: [u64], from: Int, start: Int, end: Int, bit: Bool) {
  require from <= start <= end, every i in start..end { bit_at(row, i) == bit }
  decreases end - start
  claim ones_in(row, from, end) == ones_in(row, from, start) + if bit { end - start } else { 0 }

  if start < end { uniform_ones(row, from, start, end - 1, bit) }
}

pub proof fn runs_grow(row: [u64], from: Int, at: Int, to: Int) {
  require from <= at <= to
  decreases to - at
  claim runs_in(row, from, at) <= runs_in(row, from, to)

  if at < to { runs_grow(row, from, at, to - 1) }
}

proof fn runs_by_block(row: [u64], from: Int, at: Int, starts: Block, count: Count) {
  require from <= at,
    every i in 0..count { block.bit_at(starts, i) == starts_run(row, from, at + i) }
  claim runs_in(row, from, at + count) == runs_in(row, from, at) + block.rank(starts, count)

  if count > 0 { runs_by_block(row, from, at, starts, count - 1) }
}

// Whether a run goes on to the first bit that's marked in a word, or through the word if none is.
spec fn is_next_other(row: [u64], from: Int, bit: Bool, index: Int, marks: u64) -> Bool {
  end = 64 * index + marks.trailing_zeros()
  from <= end
    and (if marks == 0 { end == 64 * index + 64 } else { bit_at(row, end) != bit })
    and every i in from..end { bit_at(row, i) == bit }
}

proof fn marks_others(row: [u64], from: Int, bit: Bool, index: Int, marks: u64) {
  require 0 <= index < row.size, 0 <= from < 64 * index + 64
  require every i in from..64 * index { bit_at(row, i) == bit }
  require every i in 0..64 {
    word.get(marks, i) == (64 * index + i >= from and word.get(row[index], i) != bit)
  }

  claim is_next_other(row, from, bit, index, marks)
}
