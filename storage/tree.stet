// All of a string's bits but its tail. Its limits are parameters so that tests can grow a tall tree
// from a few bits. `min_size` has to be from 2 to 8,192, and `fanout` at least 4. Callers check
// their positions.

import ./chunk { Chunk }
import ./leaf { Change, Leaf, Part, Slack, concat_with_slack, nearest_bit, size_of }
import ./node { Edited, Node, all_ones_are_counted, are_full, have_depth, push_tidily }

// It repeats the root's totals, which nearly every call reads, so that they take one load.
internal type Tree<min_size, fanout> {
  pub readonly size: Size,
  pub readonly ones: Size,
  pub readonly root: Node<min_size, fanout>,
  pub readonly slack: Slack,
}
  claim @size == @root.size() and @ones == @root.ones()
  claim not @root.has_only_child()

internal fn Tree.of(
  take root: Node<min_size, fanout>,
  slack: Slack = Slack.new(),
) -> Tree<min_size, fanout> {
  proved require not root.has_only_child()

  Tree { size: root.size(), ones: root.ones(), root, slack }
}

internal fn Tree.into_root(take self) -> Node<min_size, fanout> { take @root }

internal fn Tree.run(size: Int, bit: Bool) -> Tree<min_size, fanout> {
  Tree.of(:leaf(Leaf.run(size, bit)))
}

// Each leaf of a new tree starts with room both to grow and to shrink.
internal inline fn fresh_leaf_size(min_size: Int) -> Int { 3 * min_size }

internal fn Tree.of_words(source: [u64], size: Size) -> Tree<min_size, fanout> {
  step = fresh_leaf_size(min_size)
  if size <= step { return Tree.of(:leaf(Leaf.of_words(source, 0, size))) }

  var leaves = List<Node<min_size, fanout>>()
  for done in 0..size.ceil_div(step) {
    from = done * step
    push_tidily(edit leaves, Leaf.of_words(source, from, min(step, size - from)))
  }

  Tree.of(Node.root_of(leaves))
}

internal inline fn Tree.count(self, bit: Bool) -> Int {
  if bit { @ones } else { @size - @ones }
}

internal fn Tree.heap_bytes(self) -> Int { @root.heap_bytes() }

internal simd fn Tree.get(self, at: Int) -> Bool {
  require 0 <= at < @size

  claim result == @root.bit_at(at)

  (leaf, start, _) = @root.leaf_at(at)
  leaf.get(at - start)
}

internal simd fn Tree.ones_before(self, at: Int) -> Int {
  proved require 0 <= at <= @size
  claim result == @root.rank(at)

  proof all_ones_are_counted(@root)
  if at == @size { return @ones }

  (leaf, start, ones) = @root.leaf_at(at)
  ones + leaf.ones_before(at - start)
}

// Returns the position of the nth bit that has the given value, if there is one.
internal inline fn Tree.nth(self, bit: Bool, n: Int) -> Size? {
  if not 0 <= n < @count(bit) { return none }
  if bit { @nth_one(n) } else { @nth_zero(n) }
}

simd fn Tree.nth_one(self, n: Size) -> Size {
  proved require n < @count(true)
  claim @root.is_nth(true, n, result)

  @root.nth(true, n)
}

simd fn Tree.nth_zero(self, n: Size) -> Size {
  proved require n < @count(false)
  claim @root.is_nth(false, n, result)

  @root.nth(false, n)
}

// Returns the leaf that has a bit, and the bit's offset in it.
internal simd fn Tree.locate(self, at: Int) -> (read Leaf<min_size>, Int) {
  require 0 <= at < @size

  (leaf, start, _) = @root.leaf_at(at)
  (leaf, at - start)
}

// Returns some of the bits that start at a position: at least one, and at most `limit`.
internal simd fn Tree.chunk_at(self, at: Int, limit: Int) -> Chunk {
  require 0 <= at < @size, limit > 0

  (leaf, start, _) = @root.leaf_at(at)
  leaf.chunk_at(at - start, limit)
}

// Copies every bit to the start of a padded row that has only zeros.
internal fn Tree.copy_to(self, edit row: [u64]) {
  var at = 0
  while at < @size {
    (leaf, _) = @locate(at)
    leaf.copy_to(0, leaf.size, edit row, at)
    at += leaf.size
  }
}

// Whether the bits before `end` are the same. Where a tree's leaves begin depends on its history,
// so this compares their overlaps.
internal fn Tree.starts_like(self, other: Tree<min_size, fanout>, end: Int) -> Bool {
  var at = 0
  while at < end {
    (left, left_at) = @locate(at)
    (right, right_at) = other.locate(at)
    size = min(min(left.size - left_at, right.size - right_at), end - at)
    if not left.matches(left_at, right, right_at, size) { return false }

    at += size
  }

  true
}

internal simd fn Tree.insert(edit self, at: Int, bit: Bool) {
  if at == @size or @edit_in_place(at, (edit leaf, offset) => leaf.insert(offset, bit)) is none {
    @replace_short(at, at, Leaf.run(1, bit))
  }
}

// Returns the bit that was removed.
internal simd fn Tree.remove(edit self, at: Int) -> Bool {
  if @edit_in_place(at, (edit leaf, offset) => leaf.remove(offset)) is some(change) {
    return change.ones < 0
  }

  bit = @get(at)
  @replace_short(at, at + 1, Leaf.run(0, false))
  bit
}

// Returns the bit's new value.
internal simd fn Tree.flip(edit self, at: Int) -> Bool {
  if @edit_in_place(at, (edit leaf, offset) => leaf.update(offset, bit => not bit))
      is some(change) {
    return change.ones > 0
  }

  bit = not @get(at)
  @replace_short(at, at + 1, Leaf.run(1, bit))
  bit
}

internal simd fn Tree.set(edit self, at: Int, bit: Bool) {
  if @edit_in_place(at, (edit leaf, offset) => leaf.update(offset, _ => bit)) is none {
    @replace_short(at, at + 1, Leaf.run(1, bit))
  }
}

internal simd fn Tree.push_chunk(edit self, chunk: Chunk) {
  if @edit_in_place(max(@size - 1, 0), (edit leaf, _) => leaf.push_chunk(chunk)) is none {
    @replace(@size, @size, Tree.of_words(chunk.bits, chunk.size))
  }
}

// There has to be a bit at the position.
internal simd fn Tree.insert_chunk(edit self, at: Int, chunk: Chunk) {
  if @edit_in_place(at, (edit leaf, offset) => leaf.insert_chunk(offset, chunk)) is none {
    @replace(at, at, Tree.of_words(chunk.bits, chunk.size))
  }
}

// Removes and returns a range that's shorter than a block.
internal simd fn Tree.remove_chunk(edit self, at: Int, size: Int) -> Chunk {
  var removed = Chunk.new()
  while removed.size < size {
    limit = size - removed.size
    made = @edit_in_place(at, (edit leaf, offset) => leaf.remove_chunk(offset, limit, edit removed))
    if made is some(change) {
      @leave_slack(at, change.slack_offset)
    } else {
      chunk = @chunk_at(at, limit)
      @replace_short(at, at + chunk.size, Leaf.run(0, false))
      removed.append(chunk)
    }
  }

  removed
}

// A range that's this short lies in at most three leaves, and its bits fit in one.
inline fn is_short(min_size: Int, size: Int) -> Bool { size < 2 * min_size }

// Replaces a short range, a leaf at a time. Each leaf but the last gets as many of the new bits as
// it loses, while they last, so replacing a range with one as long leaves their sizes alone.
simd fn Tree.replace_short(edit self, from: Int, to: Int, bits: Leaf<min_size>) {
  var to_remove = to - from, added = 0
  while to_remove > 0 or added < bits.size {
    // The end of the string is in no leaf, so it's found by the bit before it.
    is_at_end = from + added == @size and @size > 0
    anchor = from + added - Int(is_at_end)
    @edit_leaf(anchor, (edit leaf, offset) => {
      start = offset + Int(is_at_end)
      removed = min(to_remove, leaf.size - start)
      to_remove -= removed
      share =
        bits.part(added, if to_remove == 0 { bits.size } else { min(added + removed, bits.size) })
      added += share.size()
      leaf.replace(start, start + removed, share)
    })
  }
}

// Lets a leaf keep its slack for now, if an edit at a position reported any. slack.stet has the
// rules.
inline fn Tree.leave_slack(edit self, at: Int, slack_offset: Int?) {
  offset = slack_offset else return
  if @slack.remember(at - offset) is some(forgotten) { @take_up_slack_at(forgotten) }
}

fn Tree.take_up_slack(edit self) {
  slack = @slack
  slack.for_each_start(start => @take_up_slack_at(start))
}

fn Tree.take_up_slack_at(edit self, start: Int) {
  @root.take_up_slack(nearest_bit(start, @size))
  if @root.has_only_child() { self = Tree.of(Node.root_of([@root.take_out()]), @slack) }
}

// Replaces a range with other bits, and discards those that were there.
internal fn Tree.replace(edit self, from: Int, to: Int, take other: Tree<min_size, fanout>) {
  if is_short(min_size, to - from) and other.root is :leaf(bits) {
    return @replace_short(from, to, bits)
  }

  _ = @splice(from, to, other)
}

// Replaces a range with other bits, and returns those that were there.
internal fn Tree.splice(
  edit self,
  from: Int,
  to: Int,
  take other: Tree<min_size, fanout>,
) -> Tree<min_size, fanout> {
  // Most splices are short, and needn't cut the tree.
  if is_short(min_size, to - from) and other.root is :leaf(bits) {
    removed = @slice(from, to)
    @replace_short(from, to, bits)
    return removed
  }

  // The trees that come of cutting and joining wouldn't know which leaves had slack.
  @take_up_slack()
  other.take_up_slack()

  after = @split_off(to)
  removed = @split_off(from)
  @join(other)
  @join(after)
  removed
}

internal fn Tree.flip_range(edit self, from: Int, to: Int) {
  var leaves = List<Node<min_size, fanout>>()
  @splice(from, to, Tree.run(0, false)).root.flip_into(edit leaves)
  @replace(from, from, Tree.of(Node.root_of(leaves)))
}

// Removes and returns the bits from a position on.
internal fn Tree.split_off(edit self, at: Int) -> Tree<min_size, fanout> {
  if at == @size { return Tree.run(0, false) }

  rest = @root.split_off(at)
  self = Tree.of(Node.root_of([@root.take_out()]))
  Tree.of(Node.root_of([rest]))
}

internal simd fn Tree.slice(self, from: Int, to: Int) -> Tree<min_size, fanout> {
  if from == to { return Tree.run(0, false) }
  if not is_short(min_size, to - from) {
    return Tree.of(Node.root_of([@root.slice(from, to)]), @slack.within(from, to))
  }

  first = @part_at(from, to)
  var parts = [first, first, first], count = 1, at = from + first.size()
  while at < to {
    invariant 0 < count <= 3 and at <= to and size_of(parts[..count]) == at - from

    parts[count] = @part_at(at, to)
    at += parts[count].size()
    count += 1
  }

  Tree.of(:leaf(concat_with_slack(parts[..count])))
}

// Returns as much of a range as is in its first leaf.
inline fn Tree.part_at(self, from: Int, to: Int) -> Part<min_size> {
  require 0 <= from < @size
  claim result.size() <= to - from

  (leaf, start, _) = @root.leaf_at(from)
  leaf.part(from - start, min(to - start, leaf.size))
}

fn Tree.join(edit self, take other: Tree<min_size, fanout>) {
  if other.size == 0 { return }

  height = max(@root.height(), other.root.height())
  self =
    Tree.of(Node.root_of([@root.take_out().raised_to(height), (take other.root).raised_to(height)]))
}

inline fn Tree.edit_in_place(
  edit self,
  at: Int,
  change: fn(edit Leaf<min_size>, Int) -> Change?,
) -> Change? {
  made = try @root.edit_in_place(at, change)
  @size += made.bits
  @ones += made.ones
  @slack.add(at, made.bits)
  made
}

inline fn Tree.edit_leaf(
  edit self,
  anchor: Int,
  change: fn(edit Leaf<min_size>, Int) -> List<Leaf<min_size>>,
) {
  Edited { split_off, slack_offset } = @root.edit_leaf(anchor, change)
  @slack.add(anchor, @root.size() - @size)
  (@size, @ones) = (@root.size(), @root.ones())
  if not split_off.is_empty() or @root.has_only_child() {
    var nodes = split_off
    nodes.insert(0, @root.take_out())
    self = Tree.of(Node.root_of(nodes), @slack)
  }

  @leave_slack(anchor, slack_offset)
}
