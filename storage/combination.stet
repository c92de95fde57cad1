// The bits that come of combining a second string with a range of a first. They're worked out as
// they're asked for: a run at a time where the strings store runs, and a row of words at a time
// where either is packed.

import ./block
import ./chunk { Chunk }
import ./leaf { Leaf, Run }
import ./node { Node, push_tidily }
import ./operator { Operator }
import ./reader { Reader }
import ./tree { Tree, fresh_leaf_size }
import ./words

// Its positions are those of the second string. The range starts at `start` in the first.
internal type Combination<min_size, fanout> {
  operator: Operator,
  first: Reader<min_size, fanout>,
  start: Int,
  second: Reader<min_size, fanout>,
}

internal inline fn Combination.of(
  operator: Operator,
  take first: Reader<min_size, fanout>,
  start: Int,
  take second: Reader<min_size, fanout>,
) -> Combination<min_size, fanout> {
  require 0 <= start <= first.size() - second.size()

  Combination { operator, first, start, second }
}

inline fn Combination.size(self) -> Int { @second.size() }

// Returns the run that starts at a position. It's empty if packed bits would have to be read.
inline fn Combination.run_at(edit self, at: Int) -> Run {
  (first, second) = (@first.run_at(@start + at), @second.run_at(at))
  var size = min(first.size, second.size)

  // One run may settle the answer, as zeros do for `and`. Then the other string is skipped.
  if @operator.apply(first.bit, false) == @operator.apply(first.bit, true) {
    size = max(size, min(first.size, @size() - at))
  }

  if @operator.apply(false, second.bit) == @operator.apply(true, second.bit) {
    size = max(size, second.size)
  }

  Run { size, bit: @operator.apply(first.bit, second.bit) }
}

// Fills a padded row with the bits of a range, and then zeros. It overwrites `spare`, which has to
// be as long.
fn Combination.copy_to(edit self, from: Int, to: Int, edit row: [u64], edit spare: [u64]) {
  @first.copy_to(@start + from, @start + to, edit row)
  @second.copy_to(from, to, edit spare)
  @operator.apply_to_row(edit row, spare)
}

// Returns a padded row for as many bits as are combined at once.
inline fn Combination.new_row(self) -> List<u64> {
  words.padded_row(min(@size(), fresh_leaf_size(min_size)))
}

internal simd fn Combination.count_ones(take self) -> Int {
  var row = @new_row(), spare = @new_row(), ones = 0, at = 0
  while at < @size() {
    run = @run_at(at)
    if run.size > 0 {
      if run.bit { ones += run.size }
      at += run.size
    } else {
      end = min(at + fresh_leaf_size(min_size), @size())
      @copy_to(at, end, edit row, edit spare)
      ones += words.count_ones(row, end - at)
      at = end
    }
  }

  ones
}

// It has to be shorter than a block, and then takes no heap.
internal fn Combination.to_chunk(take self) -> Chunk {
  var row = [u64(0); 2 * block.capacity / 64], spare = [u64(0); 2 * block.capacity / 64]
  @copy_to(0, @size(), edit row, edit spare)
  Chunk.of_words(row, @size())
}

// Every leaf is packed afresh, and ends where `Tree.of_words` would end it unless it's a run. So
// the tree takes about the room that converting its bits would, whatever room the strings took.
internal simd fn Combination.to_tree(take self) -> Tree<min_size, fanout> {
  if @size() == 0 { return Tree.run(0, false) }

  var row = @new_row(), spare = @new_row(), leaves = List<Node<min_size, fanout>>(), at = 0
  loop {
    leaf = @leaf_at(at, edit row, edit spare)
    if leaf.size == @size() { return Tree.of(:leaf(leaf)) }

    at += leaf.size
    push_tidily(edit leaves, leaf)
    if at == @size() { return Tree.of(Node.root_of(leaves)) }
  }
}

// Returns the leaf that starts at a position. It overwrites both rows.
inline fn Combination.leaf_at(
  edit self,
  at: Int,
  edit row: [u64],
  edit spare: [u64],
) -> Leaf<min_size> {
  size = min(fresh_leaf_size(min_size), @size() - at)
  run = @run_at(at)
  if run.size > 0 {
    kept = @run_leaf_end(at + run.size) - at
    if kept >= min_size { return Leaf.run(kept, run.bit) }
    if Leaf<min_size>.of_runs(size, offset => @run_at(at + offset)) is some(leaf) { return leaf }
  }

  @copy_to(at, at + size, edit row, edit spare)
  Leaf.of_words(row, 0, size)
}

// Returns where a run's leaf should end, given where the run does. It goes back to the start of a
// fresh leaf, unless the next run is long enough to do that in its turn.
inline fn Combination.run_leaf_end(edit self, end: Int) -> Int {
  step = fresh_leaf_size(min_size)
  if end == @size() or @run_at(end).size >= step + min_size { end } else { end - end % step }
}
