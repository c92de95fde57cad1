// The bits that come of combining a second string with a range of a first. They're worked out as
// they're asked for: a run at a time where the strings store runs, and a block at a time
// where either is packed.

import ./block { Block }
import ./chunk { Chunk }
import ./leaf { Leaf, Run, blocks_needed }
import ./node { Node, push_tidily }
import ./operator { Operator }
import ./reader { Reader }
import ./tree { Tree, fresh_leaf_size }

// Its positions are those of the second string. The range starts at `start` in the first.
internal type Combination<min_size, fanout> {
  operator: Operator,
  first: Reader<min_size, fanout>,
  start: Int,
  second: Reader<min_size, fanout>,
}

internal inline fn Combination.of(
  operator: Operator,
  take first: Reader<min_size, fanout>,
  start: Int,
  take second: Reader<min_size, fanout>,
) -> Combination<min_size, fanout> {
  require 0 <= start <= first.size() - second.size()

  Combination { operator, first, start, second }
}

inline fn Combination.size(self) -> Int { @second.size() }

// Returns the run that starts at a position. It's empty if packed bits would have to be read.
inline fn Combination.run_at(edit self, at: Int) -> Run {
  (first, second) = (@first.run_at(@start + at), @second.run_at(at))
  var size = min(first.size, second.size)

  // One run may settle the answer, as zeros do for `and`. Then the other string is skipped.
  if @operator.apply(first.bit, false) == @operator.apply(first.bit, true) {
    size = max(size, min(first.size, @size() - at))
  }

  if @operator.apply(false, second.bit) == @operator.apply(true, second.bit) {
    size = max(size, second.size)
  }

  Run { size, bit: @operator.apply(first.bit, second.bit) }
}

// Replaces a list's blocks with a range's bits, laid out like those of a new leaf.
inline fn Combination.read_blocks(edit self, from: Int, to: Int, edit blocks: List<Block>) {
  blocks.clear()
  blocks.reserve_exact(blocks_needed(min_size, to - from))
  blocks.grow_by(blocks_needed(min_size, to - from), block.zeros)
  @first.combine_into(@start + from, @start + to, :or, edit blocks)
  @second.combine_into(from, to, @operator, edit blocks)
}

internal simd fn Combination.count_ones(take self) -> Int {
  var blocks = List<Block>(), ones = 0, at = 0
  while at < @size() {
    run = @run_at(at)
    if run.size > 0 {
      if run.bit { ones += run.size }
      at += run.size
    } else {
      end = min(at + fresh_leaf_size(min_size), @size())
      @read_blocks(at, end, edit blocks)
      for bits in blocks { ones += block.count_ones(bits) }
      at = end
    }
  }

  ones
}

// It has to be shorter than a block, and then takes no heap.
internal simd fn Combination.to_chunk(take self) -> Chunk {
  size = @size()
  if size == 0 { return Chunk.new() }

  (first, second) = (@first.block_at(@start, size), @second.block_at(0, size))
  Chunk.of(@operator.apply_to_blocks(first, second), size)
}

// Every leaf is packed afresh, and ends where `Tree.of_words` would end it unless it's a run. So
// the tree takes about the room that converting its bits would, whatever room the strings took.
internal simd fn Combination.to_tree(take self) -> Tree<min_size, fanout> {
  if @size() == 0 { return Tree.run(0, false) }

  var leaves = List<Node<min_size, fanout>>(), at = 0
  loop {
    leaf = @leaf_at(at)
    if leaf.size == @size() { return Tree.of(:leaf(leaf)) }

    at += leaf.size
    push_tidily(edit leaves, leaf)
    if at == @size() { return Tree.of(Node.root_of(leaves)) }
  }
}

// Returns the leaf that starts at a position.
inline fn Combination.leaf_at(edit self, at: Int) -> Leaf<min_size> {
  size = min(fresh_leaf_size(min_size), @size() - at)
  run = @run_at(at)
  if run.size > 0 {
    kept = @run_leaf_end(at + run.size) - at
    if kept >= min_size { return Leaf.run(kept, run.bit) }
    if Leaf<min_size>.of_runs(size, offset => @run_at(at + offset)) is some(leaf) { return leaf }
  }

  var blocks = List<Block>()
  @read_blocks(at, at + size, edit blocks)
  Leaf.of_blocks(blocks, size)
}

// Returns where a run's leaf should end, given where the run does. It goes back to the start of a
// fresh leaf, unless the next run is long enough to do that in its turn.
inline fn Combination.run_leaf_end(edit self, end: Int) -> Int {
  step = fresh_leaf_size(min_size)
  if end == @size() or @run_at(end).size >= step + min_size { end } else { end - end % step }
}
