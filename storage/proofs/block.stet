// Lemmas on counting a block's ones.

part of block

// Ranges that have the same bits have as many ones.
pub proof fn same_ranks(a: Block, a_from: Int, b: Block, b_from: Int, size: Int) {
  require a_from >= 0, b_from >= 0, size >= 0
  require every i in a_from..a_from + size { bit_at(a, i) == bit_at(b, i - a_from + b_from) }
  claim rank(a, a_from + size) - rank(a, a_from) == rank(b, b_from + size) - rank(b, b_from)

  if size > 0 { same_ranks(a, a_from, b, b_from, size - 1) }
}

pub proof fn uniform_rank(block: Block, from: Int, to: Int, bit: Bool) {
  require 0 <= from <= to, every i in from..to { bit_at(block, i) == bit }
  claim rank(block, to) - rank(block, from) == if bit { to - from } else { 0 }

  if from < to { uniform_rank(block, from, to - 1, bit) }
}

pub proof fn rank_grows(block: Block, from: Int, to: Int) {
  require 0 <= from <= to
  claim 0 <= rank(block, to) - rank(block, from) <= to - from

  if from < to { rank_grows(block, from, to - 1) }
}

proof fn rank_in_word(block: Block, k: Int, at: word.Offset) {
  require 0 <= k < 8
  claim rank(block, 64 * k + at) == rank(block, 64 * k) + word.before(block[k], at).count_ones()
  claim bit_at(block, 64 * k + at) == word.get(block[k], at)

  if at > 0 {
    rank_in_word(block, k, at - 1)
    word.bit_adds_itself(block[k], at - 1)
  }
}

proof fn ranks_of_words(block: Block) {
  claim every k in 0..8 {
    rank(block, 64 * k + 64) == rank(block, 64 * k) + block[k].count_ones()
  } by {
    rank_in_word(block, k, 63)
    word.bit_adds_itself(block[k], 63)
  }
}

pub proof fn holds_its_ones(block: Block, size: Count) {
  require ends_by(block, size)
  claim holds(block, size, rank(block, size)), holds(block, size, ones_in(block))

  uniform_rank(block, size, capacity, false)
}

// The rest say what a block holds after each edit.

pub proof fn leading_ones_hold(size: Count, ones: Count) {
  require ones <= size
  claim holds(leading_ones(ones), size, ones)

  uniform_rank(leading_ones(ones), 0, ones, true)
  holds_its_ones(leading_ones(ones), size)
}

pub proof fn before_holds(block: Block, at: Count) {
  claim holds(before(block, at), at, rank(block, at))

  same_ranks(before(block, at), 0, block, 0, at)
  holds_its_ones(before(block, at), at)
}

// `edited` has `added` bits in place of the `removed` bits at a position.
proof fn splice_holds(
  block: Block,
  size: Count,
  edited: Block,
  at: Count,
  removed: Count,
  added: Count,
) {
  require holds(block, size, ones_in(block)),
    at + removed <= size,
    size - removed + added <= capacity
  require every i in 0..at { bit_at(edited, i) == bit_at(block, i) }
  require every i in at + added..capacity {
    bit_at(edited, i) == bit_at(block, i - added + removed)
  }

  spec lost = rank(block, at + removed) - rank(block, at)
  spec gained = rank(edited, at + added) - rank(edited, at)
  claim holds(edited, size - removed + added, ones_in(block) - lost + gained)

  same_ranks(edited, 0, block, 0, at)
  same_ranks(edited, at + added, block, at + removed, size - at - removed)
  holds_its_ones(edited, size - removed + added)
}

pub proof fn with_bit_holds(block: Block, size: Count, at: Offset, bit: Bool) {
  require holds(block, size, ones_in(block)), at < size
  claim holds(with_bit(block, at, bit), size, ones_in(block) + Int(bit) - Int(bit_at(block, at)))

  splice_holds(block, size, with_bit(block, at, bit), at, 1, 1)
}

pub proof fn with_inserted_holds(block: Block, size: Offset, at: Offset, bit: Bool) {
  require holds(block, size, ones_in(block)), at <= size
  claim holds(with_inserted(block, at, bit), size + 1, ones_in(block) + Int(bit))

  splice_holds(block, size, with_inserted(block, at, bit), at, 0, 1)
}

pub proof fn with_all_inserted_holds(
  block: Block,
  size: Count,
  at: Offset,
  more: Block,
  count: Offset,
) {
  require holds(block, size, ones_in(block)), holds(more, count, ones_in(more))
  require at <= size, size + count <= capacity

  spec edited = with_all_inserted(block, at, more, count)
  claim holds(edited, size + count, ones_in(block) + ones_in(more))

  splice_holds(block, size, edited, at, 0, count)
  same_ranks(edited, at, more, 0, count)
}

pub proof fn appended_holds(block: Block, size: Offset, more: Block, count: Count) {
  require holds(block, size, ones_in(block)), holds(more, count, ones_in(more))
  require size + count <= capacity
  claim holds(appended(block, size, more), size + count, ones_in(block) + ones_in(more))

  splice_holds(block, size, appended(block, size, more), size, 0, count)
  same_ranks(appended(block, size, more), size, more, 0, count)
}

pub proof fn without_range_holds(block: Block, size: Count, at: Offset, count: Offset) {
  require holds(block, size, ones_in(block)), at + count <= size

  spec lost = rank(block, at + count) - rank(block, at)
  claim holds(without_range(block, at, count), size - count, ones_in(block) - lost)

  splice_holds(block, size, without_range(block, at, count), at, count, 0)
}

pub proof fn without_holds(block: Block, size: Count, at: Offset) {
  require holds(block, size, ones_in(block)), at < size
  claim holds(without(block, at), size - 1, ones_in(block) - Int(bit_at(block, at)))

  splice_holds(block, size, without(block, at), at, 1, 0)
}

pub proof fn slice_holds(block: Block, from: Offset, to: Count) {
  require from <= to
  claim holds(slice(block, from, to), to - from, rank(block, to) - rank(block, from))

  same_ranks(slice(block, from, to), 0, block, from, to - from)
  holds_its_ones(slice(block, from, to), to - from)
}

pub proof fn with_range_holds(block: Block, size: Count, from: Count, to: Count, other: Block) {
  require holds(block, size, ones_in(block)), to <= size

  spec edited = with_range(block, from, to, other)
  claim holds(edited, size, ones_in(edited))

  holds_its_ones(edited, size)
}

pub proof fn flipped_holds(block: Block, size: Count) {
  require holds(block, size, ones_in(block))
  claim holds(flipped(block, size), size, size - ones_in(block))

  prove every i in 0..size + 1 { rank(flipped(block, size), i) == i - rank(block, i) }

  holds_its_ones(flipped(block, size), size)
}

// Setting a bit of one word sets that bit of the block, and no other.
pub proof fn pushed_holds(block: Block, size: Offset, bit: Bool, edited: Block) {
  require holds(block, size, ones_in(block))
  require every k in 0..8 {
    edited[k] == if k == size / 64 { block[k] | u64(Int(bit) << (size % 64)) } else { block[k] }
  }

  claim every i in 0..capacity {
    bit_at(edited, i) == if i == size { bit } else { bit_at(block, i) }
  }

  claim holds(edited, size + 1, ones_in(block) + Int(bit))

  prove every k in 0..8 { edited[k] == either(block, only(size, bit))[k] }

  splice_holds(block, size, edited, size, 0, 1)
}

// A list that has the bits of a range has as many ones.
pub proof fn list_has_its_ones(block: Block, from: Int, bits: [Bool]) {
  require from >= 0, every i in 0..bits.size { bits[i] == bit_at(block, from + i) }
  claim lists.ones(bits) == rank(block, from + bits.size) - rank(block, from)

  if bits.size > 0 { list_has_its_ones(block, from, bits[..bits.size - 1]) }
}

// The zeros after a block's bits make no difference to what's left of them.
pub proof fn without_marked_holds(block: Block, marks: Block, size: Count) {
  require ends_by(block, size), ends_by(marks, size)

  spec kept = unmarked(bits_of(block, size), bits_of(marks, size))
  claim kept.size == size - ones_in(marks)
  claim every i in 0..512 {
    bit_at(without_marked(block, marks), i) == lists.bit_at(kept, i)
  }

  (bits, marked) = (bits_of(block, capacity), bits_of(marks, capacity))
  prove bits == bits_of(block, size) + bits[size..]
  prove marked == bits_of(marks, size) + marked[size..]
  lists.unmarked_join(bits_of(block, size), bits_of(marks, size), bits[size..], marked[size..])
  lists.run_stays_uniform(bits[size..], marked[size..], false)
  list_has_its_ones(marks, 0, bits_of(marks, size))
  holds_its_ones(marks, size)
}
