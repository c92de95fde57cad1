// A stretch of bits at the bottom of the tree. If they're all the same it's a *run*, which is only
// a length and can be any size. Any other leaf is cut into pieces, and keeps their running totals.
// - A *packed* leaf has a block for each piece, with a little room to spare, so reading or editing
//   a bit touches only one block.
// - A *sparse* leaf needs no blocks. Each piece is some ones followed by some zeros, so the totals
//   say where every bit is. It suits bits that seldom differ from the one before. README.md keeps
//   the word for such bits, and says that this kind of leaf lists its runs.

part builder, convert, in_place, invert, parts, rebuild, slack, proofs/leaf

import ./block { Block }
import ./chunk { Chunk }
import ./counts { Counts, Item, sum_of_bits }
import ./lists
import ./operator { Operator }
import ./words

// The last slot always counts the whole leaf, so every piece has a slot where it ends.
const slots = 64

internal type PieceCounts = Counts<u16, slots>

internal type Leaf<min_size> {
  pub readonly size: Int,
  pub readonly ones: Int,

  // A run has no counts.
  pub readonly counts: Box<PieceCounts>?,

  // Only a packed leaf has these. A block's bits after the end of its piece are zeros. A piece may
  // be empty.
  pub readonly blocks: List<Block>,
}
  claim 0 <= @ones <= @size
  // A leaf is only a length exactly when its bits are all the same.
  claim (@counts is none) == (@ones == 0 or @ones == @size)
  claim @counts is not none or @blocks.size == 0
  // Its totals are those of its pieces.
  claim if @counts is some(counts) {
    counts.size() == @size
      and counts.count_ones() == @ones
      and (@blocks.size == 0 or counts_blocks(counts.value, @blocks))
  }
  claim fills_blocks(@size, @blocks.size)

// Apart from two, a leaf's blocks have at least this many bits on average, which is seven eighths
// of what they hold. The limit on memory rests on it.
const min_average_fill = 448

internal spec fn fills_blocks(size: Int, blocks: Int) -> Bool {
  min_average_fill * (blocks - 2) <= size
}

// Whether the totals are those of some blocks.
spec fn counts_blocks(counts: PieceCounts, blocks: [Block]) -> Bool {
  blocks.size < slots
    and counts.bits_before(blocks.size) == counts.size()
    and every piece in 0..blocks.size {
      block.holds(blocks[piece], counts.bits_in(piece), counts.ones_in(piece))
    }
}

// The bits that a leaf stands for.
internal spec fn Leaf.bit_at(self, at: Int) -> Bool {
  if @counts is some(counts) { stored_bit(counts.value, @blocks, at) } else { @ones > 0 }
}

// The same bits as a list.
internal spec fn Leaf.bits(self) -> List<Bool> {
  opaque

  claim result.size == @size and every i in 0..@size { result[i] == @bit_at(i) }

  range_list(0, @size).map(at => @bit_at(at))
}

spec fn stored_bit(counts: PieceCounts, blocks: [Block], at: Int) -> Bool {
  opaque

  piece = counts.item_at(at)
  piece_bit(counts, blocks, piece, at - counts.bits_before(piece))
}

spec fn piece_bit(counts: PieceCounts, blocks: [Block], piece: Int, offset: Int) -> Bool {
  0 <= piece < slots - 1
    and if piece < blocks.size {
      block.bit_at(blocks[piece], offset)
    } else {
      offset < counts.ones_in(piece)
    }
}

// Counts the ones before a position, a bit at a time.
internal spec fn Leaf.rank(self, at: Int) -> Int {
  if at <= 0 { 0 } else { @rank(at - 1) + Int(@bit_at(at - 1)) }
}

// The limits all follow from `min_size`, so that tests can make them tiny. The claims are only
// about the real ones.

inline fn block_size(min_size: Int) -> Int { min(block.capacity, min_size) }
inline fn max_pieces(min_size: Int) -> Int { min(slots - 1, 4 * min_size / block_size(min_size)) }

// It's the most that a u16 can count, if `min_size` is as large as it can be.
inline fn max_sparse_size(min_size: Int) -> Int { 8 * min_size - 1 }

// A new piece gets at most this many bits, which leaves room for some inserts.
internal inline fn piece_size(min_size: Int) -> Int {
  block_size(min_size) - block_size(min_size) / 32
}

internal inline fn blocks_needed(min_size: Int, size: Int) -> Int {
  size.ceil_div(piece_size(min_size))
}

// The most bits that can be packed afresh. Blocks that have used their spare room hold more.
internal inline fn max_fresh_size(min_size: Int) -> Int {
  max_pieces(min_size) * piece_size(min_size)
}

// Whether so few bits in so many blocks should be packed again. It's the code's own test, which
// also suits tiny blocks, and the claim holds it to the rule for real ones.
inline fn is_loose(min_size: Int, size: Int, blocks: Int) -> Bool {
  claim if min_size >= block.capacity { result == not fills_blocks(size, blocks) }

  average_fill = block_size(min_size) * 7 / 8
  average_fill * (blocks - 2) > size
}

inline fn is_uniform(size: Int, ones: Int) -> Bool { ones == 0 or ones == size }

internal fn Leaf.run(size: Int, bit: Bool) -> Leaf<min_size> {
  require size >= 0

  claim result.size == size and result.is_run() and result.ones == if bit { size } else { 0 }

  Leaf { size, ones: if bit { size } else { 0 }, counts: none, blocks: [] }
}

internal inline fn Leaf.is_run(self) -> Bool { @counts is none }
inline fn Leaf.is_packed(self) -> Bool { not @blocks.is_empty() }
internal inline fn Leaf.is_sparse(self) -> Bool { not @is_run() and not @is_packed() }
internal inline fn Leaf.is_underfilled(self) -> Bool { @size < min_size }

internal fn Leaf.heap_bytes(self) -> Int {
  if @is_run() { 0 } else { 4 * slots + @blocks.size * (block.capacity / 8) }
}

internal inline fn Leaf.get(self, at: Int) -> Bool {
  proved require 0 <= at < @size
  claim result == @bit_at(at)

  counts = @counts else return @ones > 0
  piece = counts.find(at)
  if not @is_packed() { return at - piece.start < counts.ones_in(piece.index) }
  block.get_by_vector(@blocks[piece.index], at - piece.start)
}

internal inline fn Leaf.ones_before(self, at: Int) -> Int {
  proved require 0 <= at < @size
  claim result == @rank(at)

  proof read_at(self, at)

  counts = @counts else return min(at, @ones)
  piece = counts.find(at)
  if not @is_packed() {
    return min(piece.ones + at - piece.start, counts.ones_before(piece.index + 1))
  }

  piece.ones + block.ones_before(@blocks[piece.index], at - piece.start)
}

// Returns the position of the nth bit that has the given value.
internal inline fn Leaf.nth(self, bit: Bool, n: Int) -> Int {
  proved require 0 <= n < if bit { @ones } else { @size - @ones }
  claim 0 <= result < @size and @bit_at(result) == bit
  claim n == if bit { @rank(result) } else { result - @rank(result) }

  counts = @counts else return n
  piece = counts.find_nth(bit, n)
  at = if @is_packed() {
    offset = block.nth(@blocks[piece.index], bit, n - piece.before(bit))
    proof if offset >= counts.bits_in(piece.index) {
      block.rank_grows(@blocks[piece.index], counts.bits_in(piece.index), offset)
    }

    piece.start + offset
  } else {
    n + if bit { piece.before(false) } else { counts.ones_before(piece.index + 1) }
  }

  proof read_at(self, at)
  at
}

// Returns some of the bits that start at a position: at least one, and at most `limit`.
internal inline fn Leaf.chunk_at(self, at: Int, limit: Int) -> Chunk {
  proved require 0 <= at < @size and limit > 0
  claim 0 < result.size <= min(limit, @size - at)
  claim if @is_packed() and @counts is some(counts) {
    result.size == min(limit, counts.bits_before(counts.item_at(at) + 1) - at)
  }

  claim every i in 0..result.size { block.bit_at(result.bits, i) == @bit_at(at + i) }
  claim result.ones == @rank(at + result.size) - @rank(at)
  claim if @counts is some(counts) { counts.is_in(counts.item_at(at), at + result.size - 1) }

  proof read_at(self, at)

  counts = @counts else return Chunk.filled(min(min(limit, @size - at), block.capacity), @ones > 0)
  piece = counts.find(at)
  offset = at - piece.start
  size = min(min(limit, counts.bits_in(piece.index) - offset), block.capacity)
  proof rank_in_piece(self, counts.value, piece.index, offset + size)
  if not @is_packed() {
    return Chunk.leading_ones(size, (counts.ones_in(piece.index) - offset).clamp(0, size))
  }

  proof block.slice_holds(@blocks[piece.index], offset, offset + size)
  Chunk.of(block.slice(@blocks[piece.index], offset, offset + size), size)
}

// Whether a block is what comes of combining the `size` bits at a position into another.
internal spec fn Leaf.is_combined(
  self,
  at: Int,
  size: Int,
  operator: Operator,
  before: Block,
  after: Block,
) -> Bool {
  every i in 0..512 {
    block.bit_at(after, i) == operator.gives(block.bit_at(before, i), i < size and @bit_at(at + i))
  }
}

// Combines a range's bits into some blocks, which are laid out like those of a new leaf.
internal simd fn Leaf.combine_into(
  self,
  from: Size,
  to: Size,
  operator: Operator,
  edit blocks: [Block],
) {
  require from < to <= @size, blocks.size == blocks_needed(min_size, to - from)

  spec step = piece_size(min_size)
  claim every k in 0..blocks.size {
    @is_combined(
      from + k * step,
      min(step, to - from - k * step),
      operator,
      (old blocks)[k],
      blocks[k],
    )
  }

  // Packed leaves get a copy of the loop that needn't test for the other kinds.
  if @is_packed() and @counts is not none {
    @combine_each_block(from, to, operator, edit blocks)
  } else {
    @combine_each_block(from, to, operator, edit blocks)
  }
}

inline fn Leaf.combine_each_block(
  self,
  from: Size,
  to: Size,
  operator: Operator,
  edit blocks: [Block],
) {
  proved require from < to <= @size and blocks.size == blocks_needed(min_size, to - from)
  claim every k in 0..blocks.size {
    @is_combined(
      from + k * piece_size(min_size),
      min(piece_size(min_size), to - from - k * piece_size(min_size)),
      operator,
      (old blocks)[k],
      blocks[k],
    )
  }

  step = piece_size(min_size)
  var piece = if @counts is some(counts) { counts.find(from).index } else { 0 }
  for k in 0..blocks.size {
    at = from + k * step
    size = min(step, to - at)
    bits = @block_at(at, size, edit piece)

    // The usual size has its own branch so that its mask is a constant.
    kept = if size == step { block.before(bits, step) } else { block.before(bits, size) }
    blocks[k] = operator.apply_to_blocks(blocks[k], kept)
  }
}

spec fn Leaf.starts_by(self, piece: Int, at: Int) -> Bool {
  counts = @counts else return true
  0 <= piece < slots - 1 and counts.bits_before(piece) <= at
}

// Returns a block that begins with the `size` bits at a position, and may have anything after them.
// The search for them goes on from `piece`, and leaves it at the last one that was read.
inline fn Leaf.block_at(self, at: Int, size: Int, edit piece: Int) -> Block {
  proved require 0 <= at and 0 < size <= min(block.capacity, @size - at) and @starts_by(piece, at)
  claim @starts_by(piece, at + size)
  claim every i in 0..size { block.bit_at(result, i) == @bit_at(at + i) }

  counts = @counts else return block.leading_ones(if @ones > 0 { block.capacity } else { 0 })
  while counts.bits_before(piece + 1) <= at { piece += 1 }

  var bits = @rest_of_piece(counts.value, piece, at - counts.bits_before(piece))
  while counts.bits_before(piece + 1) < at + size {
    invariant @starts_by(piece, at + size) and at < counts.bits_before(piece + 1)
    invariant every i in 0..512 {
      block.bit_at(bits, i) == (at + i < counts.bits_before(piece + 1) and @bit_at(at + i))
    }

    piece += 1
    next = @rest_of_piece(counts.value, piece, 0)
    bits = block.appended(bits, counts.bits_before(piece) - at, next)
  }

  bits
}

// Returns a piece's bits from an offset on, or as many as a block holds.
inline fn Leaf.rest_of_piece(self, counts: PieceCounts, piece: Int, offset: Int) -> Block {
  proved require @counts is some(own) and identical(own.value, counts)
  proved require 0 <= piece < slots - 1
    and 0 <= offset
    and (offset == 0 or offset < counts.bits_in(piece))
  claim every i in 0..512 {
    block.bit_at(result, i)
      == (offset + i < counts.bits_in(piece) and @bit_at(counts.bits_before(piece) + offset + i))
  }

  if not @is_packed() {
    return block.leading_ones((counts.ones_in(piece) - offset).clamp(0, block.capacity))
  }

  if offset == 0 { @blocks[piece] } else { block.shifted_down(@blocks[piece], offset) }
}

// Some bits that are all the same.
internal data Run { size: Int = 0, bit: Bool = false }

// Returns the bits from a position on that are stored as one run. It's empty in a packed leaf.
internal inline fn Leaf.run_at(self, at: Int) -> Run {
  proved require 0 <= at < @size
  claim 0 <= result.size <= @size - at
    and every i in at..at + result.size { @bit_at(i) == result.bit }

  counts = @counts else return Run { size: @size - at, bit: @ones > 0 }
  if @is_packed() { return Run {} }

  piece = counts.find(at)
  first_zero = piece.start + counts.ones_in(piece.index)
  end = if at < first_zero { first_zero } else { counts.bits_before(piece.index + 1) }
  Run { size: end - at, bit: at < first_zero }
}

// Whether a row has kept its bits before `at`, and then has those of a range and only zeros.
spec fn Leaf.is_copied(self, from: Int, to: Int, before: [u64], after: [u64], at: Int) -> Bool {
  every i in 0..64 * after.size {
    words.bit_at(after, i)
      == if i < at {
        words.bit_at(before, i)
      } else {
        i - at < to - from and @bit_at(from + i - at)
      }
  }
}

// Copies some of the bits to a padded row that has only zeros from `at` on.
internal simd fn Leaf.copy_to(self, from: Int, to: Int, edit row: [u64], at: Int) {
  require 0 <= from <= to <= @size

  claim if at >= 0 and words.ends_by(old row, at) { @is_copied(from, to, old row, row, at) }

  if from == to or @ones == 0 { return }

  counts = @counts else return words.set_ones(edit row, at, at + (to - from))
  for piece in counts.find(from).index..counts.find(to - 1).index + 1 {
    invariant if at >= 0 and words.ends_by(old row, at) {
      @is_copied(from, min(max(counts.bits_before(piece), from), to), old row, row, at)
    }

    start = counts.bits_before(piece)
    (first, end) = (max(start, from), min(counts.bits_before(piece + 1), to))
    proof if @is_packed() { block_has_piece(self, counts.value, piece) }
    prove if at >= 0 and words.ends_by(old row, at) { words.ends_by(row, at + (first - from)) }
    if not @is_packed() {
      words.set_ones(
        edit row,
        at + (first - from),
        at + (min(start + counts.ones_in(piece), to) - from),
      )
    } else if end - first == counts.bits_in(piece) {
      words.write_block(edit row, at + (first - from), @blocks[piece])
    } else {
      words.write_block(
        edit row,
        at + (first - from),
        block.slice(@blocks[piece], first - start, end - start),
      )
    }
  }
}

// Whether `size` bits of this leaf are the same as those at a position in another.
internal fn Leaf.matches(self, at: Int, other: Leaf<min_size>, other_at: Int, size: Int) -> Bool {
  if @is_run() and other.is_run() { return @is_same_run(other) }

  var row = words.padded_row(size), other_row = words.padded_row(size)
  @copy_to(at, at + size, edit row, 0)
  other.copy_to(other_at, other_at + size, edit other_row, 0)
  row == other_row
}

inline fn Leaf.is_same_run(self, next: Leaf<min_size>) -> Bool {
  @is_run() and next.is_run() and (@ones > 0) == (next.ones > 0)
}
