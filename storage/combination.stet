// The bits that come of combining a second string with a range of a first. They're worked out as
// they're asked for: a run at a time where the strings store runs, and a block at a time where
// either is packed.

part proofs/combination

import ./block { Block, Count }
import ./chunk { Chunk }
import ./leaf { Builder, Leaf, Run, blocks_needed, piece_size }
import ./node { Node, bits_of, push_tidily }
import ./operator { Operator }
import ./reader { Reader }
import ./tree { Tree, fresh_leaf_size }

// Its positions are those of the second string. The range starts at `start` in the first.
internal type Combination<min_size, fanout> {
  operator: Operator,
  first: Reader<min_size, fanout>,
  start: Int,
  second: Reader<min_size, fanout>,
}
  claim 0 <= @start <= @first.size() - @second.size()

// The bits that it stands for.
internal spec fn Combination.bit_at(self, at: Int) -> Bool {
  @operator.gives(@first.bit_at(@start + at), @second.bit_at(at))
}

// Counts the ones before a position, a bit at a time.
internal spec fn Combination.rank(self, at: Int) -> Int {
  if at <= 0 { 0 } else { @rank(at - 1) + Int(@bit_at(at - 1)) }
}

// Whether a block has the `size` bits at a position, and then only zeros.
internal spec fn Combination.is_block_at(self, at: Int, size: Int, bits: Block) -> Bool {
  every i in 0..512 { block.bit_at(bits, i) == (i < size and @bit_at(at + i)) }
}

// Whether it combines the same bits as another, in the same way.
spec fn Combination.is_like(self, other: Combination<min_size, fanout>) -> Bool {
  @operator == other.operator
    and @start == other.start
    and @first.is_like(other.first)
    and @second.is_like(other.second)
}

internal inline fn Combination.of(
  operator: Operator,
  take first: Reader<min_size, fanout>,
  start: Int,
  take second: Reader<min_size, fanout>,
) -> Combination<min_size, fanout> {
  require 0 <= start <= first.size() - second.size()

  Combination { operator, first, start, second }
}

internal inline fn Combination.size(self) -> Int { @second.size() }

// Returns the run that starts at a position. It's empty if packed bits would have to be read.
inline fn Combination.run_at(edit self, at: Int) -> Run {
  claim @is_like(old self) and 0 <= at and 0 <= result.size <= @size() - at
  claim every i in at..at + result.size { (old self).bit_at(i) == result.bit }

  (first, second) = (@first.run_at(@start + at), @second.run_at(at))
  var size = min(first.size, second.size)

  // One run may settle the answer, as zeros do for `and`. Then the other string is skipped.
  if @operator.apply(first.bit, false) == @operator.apply(first.bit, true) {
    size = max(size, min(first.size, @size() - at))
  }

  if @operator.apply(false, second.bit) == @operator.apply(true, second.bit) {
    size = max(size, second.size)
  }

  Run { size, bit: @operator.apply(first.bit, second.bit) }
}

// Replaces a list's blocks with a range's bits, laid out like those of a new leaf.
inline fn Combination.read_blocks(edit self, from: Int, to: Int, edit blocks: List<Block>) {
  spec step = piece_size(min_size)

  proved require 0 <= from <= to <= @size()
  claim @is_like(old self) and blocks.size == blocks_needed(min_size, to - from)
  claim every k in 0..blocks.size {
    (old self).is_block_at(from + k * step, min(step, to - from - k * step), blocks[k])
  }

  blocks.clear()
  blocks.reserve_exact(blocks_needed(min_size, to - from))
  blocks.grow_by(blocks_needed(min_size, to - from), block.zeros)
  @first.combine_into(@start + from, @start + to, :or, edit blocks)
  @second.combine_into(from, to, @operator, edit blocks)
}

internal simd fn Combination.count_ones(take self) -> Int {
  claim result == @rank(@size())

  spec step = piece_size(min_size)
  var blocks = List<Block>(), ones = 0, at = 0
  while at < @size() {
    invariant @is_like(old self) and 0 <= at <= @size() and ones == (old self).rank(at)

    run = @run_at(at)
    if run.size > 0 {
      proof run_adds_its_ones(old self, at, at + run.size, run.bit)
      if run.bit { ones += run.size }
      at += run.size
    } else {
      end = min(at + fresh_leaf_size(min_size), @size())
      @read_blocks(at, end, edit blocks)
      for k, bits in blocks {
        invariant ones == (old self).rank(min(at + k * step, end))

        proof block_adds_its_ones(old self, at + k * step, min(step, end - at - k * step), bits)
        ones += block.count_ones(bits)
      }

      at = end
    }
  }

  ones
}

// It has to be shorter than a block, and then takes no heap.
internal simd fn Combination.to_chunk(take self) -> Chunk {
  claim result.size == @size() and @is_block_at(0, @size(), result.bits)

  size = @size()
  if size == 0 { return Chunk.new() }

  (first, second) = (@first.block_at(@start, size), @second.block_at(0, size))
  Chunk.of(@operator.apply_to_blocks(first, second), size)
}

// Every leaf is packed afresh, and ends where `Tree.of_words` would end it unless it's a run. So
// the tree takes about the room that converting its bits would, whatever room the strings took.
internal simd fn Combination.to_tree(take self) -> Tree<min_size, fanout> {
  claim result.size == @size() and every i in 0..@size() { result.root.bit_at(i) == @bit_at(i) }

  if @size() == 0 { return Tree.run(0, false) }

  var leaves = List<Node<min_size, fanout>>(), at = 0
  loop {
    invariant @is_like(old self) and at < @size() and bits_of(leaves).size == at
    invariant every i in 0..at { bits_of(leaves)[i] == (old self).bit_at(i) }

    leaf = @leaf_at(at)
    if leaf.size == @size() { return Tree.of(:leaf(leaf)) }

    at += leaf.size
    push_tidily(edit leaves, leaf)
    if at == @size() { return Tree.of(Node.root_of(leaves)) }
  }
}

// Returns the leaf that starts at a position.
inline fn Combination.leaf_at(edit self, at: Int) -> Leaf<min_size> {
  proved require 0 <= at < @size()
  claim @is_like(old self) and 0 < result.size <= @size() - at
  claim every i in 0..result.size { result.bit_at(i) == (old self).bit_at(at + i) }

  size = min(fresh_leaf_size(min_size), @size() - at)
  run = @run_at(at)
  if run.size > 0 {
    kept = @run_leaf_end(at + run.size) - at
    if kept >= min_size { return Leaf.run(kept, run.bit) }
    if @sparse_leaf_at(at, size) is some(leaf) { return leaf }
  }

  var blocks = List<Block>()
  @read_blocks(at, at + size, edit blocks)
  Leaf.of_blocks(blocks, size)
}

// Lists the runs of a range, unless it has too many or packed bits would have to be read.
inline fn Combination.sparse_leaf_at(edit self, at: Int, size: Int) -> Leaf<min_size>? {
  proved require 0 <= at and 0 <= size <= min(fresh_leaf_size(min_size), @size() - at)
  claim @is_like(old self)
  claim if result is some(leaf) {
    leaf.size == size and every i in 0..size { leaf.bit_at(i) == (old self).bit_at(at + i) }
  }

  var builder = Builder<min_size>.new(0), done = 0
  while done < size {
    invariant @is_like(old self) and builder.is_sparse() and builder.size() == done and done <= size
    invariant every i in 0..done { builder.bit_at(i) == (old self).bit_at(at + i) }

    run = @run_at(at + done)
    count = min(run.size, size - done)
    if count == 0 or not builder.add_run(count, run.bit) { return none }
    done += count
  }

  builder.finish()
}

// Returns where a run's leaf should end, given where the run does. It goes back to the start of a
// fresh leaf, unless the next run is long enough to do that in its turn.
inline fn Combination.run_leaf_end(edit self, end: Int) -> Int {
  step = fresh_leaf_size(min_size)
  if end == @size() or @run_at(end).size >= step + min_size { end } else { end - end % step }
}
