// The nodes of a B-tree whose leaves are all at the same depth.
//
// The children of a branch are *tidy*: none is underfilled, and no two neighbors are runs of the
// same bit. The one exception is an only child, which may be underfilled. That's how a change
// passes a problem up to the first branch that has a neighbor to solve it with, so a finished tree
// has no only children.
//
// Tidying also merges small sparse leaves, but an edit within one leaf may leave those side by
// side.

part finger, proofs/node

import ./child_counts { ChildCounts, are_in_order }
import ./counts { Found, Item }
import ./leaf { Change, Leaf, ones_are_counted }
import ./memory_limit

internal type Node<min_size, fanout> = leaf(Leaf<min_size>) | branch(Branch<min_size, fanout>)

internal type Branch<min_size, fanout> {
  counts: ChildCounts<fanout>,
  pub readonly children: List<Node<min_size, fanout>>,
}
  // Its totals are those of its children.
  claim @children.size <= fanout and @counts.bits_before(@children.size) == @counts.size
  claim every i in 0..@children.size {
    @counts.bits_in(i) == @children[i].size() and @counts.ones_in(i) == @children[i].ones()
  }
  claim is_level(@children) and are_full(@children)

// The number of branches above each of its leaves.
internal spec fn Node.depth(self) -> Int {
  claim result >= 0

  if self is :branch(branch) and branch.children.size > 0 {
    1 + branch.children[0].depth()
  } else {
    0
  }
}

internal spec fn have_depth<min_size, fanout>(nodes: [Node<min_size, fanout>], depth: Int) -> Bool {
  every i in 0..nodes.size { nodes[i].depth() == depth }
}

// Whether there are some nodes, and they have the same depth.
internal spec fn is_level<min_size, fanout>(nodes: [Node<min_size, fanout>]) -> Bool {
  nodes.size > 0 and have_depth(nodes, nodes[0].depth())
}

internal spec fn Node.is_full_enough(self) -> Bool {
  match self {
    :leaf(leaf) => leaf.size >= min_size
    :branch(branch) => 3 * branch.children.size >= fanout
  }
}

// Whether only an only child is underfilled.
internal spec fn are_full<min_size, fanout>(nodes: [Node<min_size, fanout>]) -> Bool {
  nodes.size <= 1 or every i in 0..nodes.size { nodes[i].is_full_enough() }
}

fn Branch.of(take children: List<Node<min_size, fanout>>) -> Branch<min_size, fanout> {
  require children.size <= fanout

  proved require is_level(children) and are_full(children)
  claim identical(result.children, children)

  children.shrink_to_fit()
  var items = [Item {}; fanout]
  for index, child in children {
    items[index] = Item { bits: child.size(), ones: child.ones() }
  }

  Branch { counts: ChildCounts<fanout>.of(items[..children.size]), children }
}

// Finds the child that has a bit, for a caller that hasn't proved that there's one.
inline fn Branch.find(self, at: Int) -> Found {
  require 0 <= at < @counts.size

  @counts.find(at)
}

internal inline fn Node.size(self) -> Int {
  match self {
    :leaf(leaf) => leaf.size
    :branch(branch) => branch.counts.size
  }
}

internal inline fn Node.ones(self) -> Int {
  claim 0 <= result <= @size()

  match self {
    :leaf(leaf) => leaf.ones
    :branch(branch) => branch.counts.ones
  }
}

internal spec fn Node.count(self, bit: Bool) -> Int {
  if bit { @ones() } else { @size() - @ones() }
}

// The bits that a node stands for, which are those of its children in order.
internal spec fn Node.bit_at(self, at: Int) -> Bool {
  match self {
    :leaf(leaf) => leaf.bit_at(at)
    :branch(branch) => {
      index = branch.counts.child_at(at)
      index < branch.children.size
        and branch.children[index].bit_at(at - branch.counts.bits_before(index))
    }
  }
}

// The same bits as a list, which suits claims about nodes that are joined or regrouped.
internal spec fn Node.bits(self) -> List<Bool> {
  opaque

  claim result.size == @size() and every i in 0..@size() { result[i] == @bit_at(i) }

  range_list(0, @size()).map(at => @bit_at(at))
}

internal spec fn bits_of<min_size, fanout>(nodes: [Node<min_size, fanout>]) -> List<Bool> {
  nodes.flat_map(node => node.bits())
}

// Counts the ones before a position, a bit at a time.
internal spec fn Node.rank(self, at: Int) -> Int {
  if at <= 0 { 0 } else { @rank(at - 1) + Int(@bit_at(at - 1)) }
}

// Whether a position has the given bit, with n more of them before it.
internal spec fn Node.is_nth(self, bit: Bool, n: Int, at: Int) -> Bool {
  0 <= at < @size() and @bit_at(at) == bit and n == if bit { @rank(at) } else { at - @rank(at) }
}

// Returns the leaf that has a bit, with the number of bits and ones in the leaves before it.
internal inline fn Node.leaf_at(self, at: Int) -> (read Leaf<min_size>, Int, Int) {
  proved require 0 <= at < @size()
  claim 0 <= at - result.1 < result.0.size
  claim @bit_at(at) == result.0.bit_at(at - result.1)
  claim @rank(at) == result.2 + result.0.rank(at - result.1)

  var node: read Node<min_size, fanout> = self, start = 0, ones = 0
  loop {
    invariant @bit_at(at) == node.bit_at(at - start) and @rank(at) == ones + node.rank(at - start)

    proof step_down(node, at - start)
    match node {
      :leaf(leaf) => return (leaf, start, ones)
      :branch(branch) => {
        found = branch.counts.find(at - start)
        start += found.start
        ones += found.ones
        node = branch.children[found.index]
      }
    }
  }
}

// Returns the position of the nth bit that has the given value.
internal inline fn Node.nth(self, bit: Bool, n: Int) -> Int {
  proved require 0 <= n < @count(bit)
  claim @is_nth(bit, n, result)

  var node: read Node<min_size, fanout> = self, start = 0, left = n
  loop {
    invariant 0 <= left < node.count(bit)
    invariant every at in 0..node.size() {
      if node.is_nth(bit, left, at) { @is_nth(bit, n, start + at) }
    }

    match node {
      :leaf(leaf) => return start + leaf.nth(bit, left)
      :branch(branch) => {
        found = branch.counts.find_nth(bit, left)
        proof are_in_order(branch.counts, found.index, found.index + 1)
        spec child = branch.children[found.index]
        prove every at in 0..child.size() {
          if child.is_nth(bit, left - found.before(bit), at) {
            @is_nth(bit, n, start + found.start + at)
          }
        } by {
          read_in_child(node, branch, found.index, at)
        }

        start += found.start
        left -= found.before(bit)
        node = branch.children[found.index]
      }
    }
  }
}

// Whether an edit made the change that it reported, if any.
internal spec fn is_reported<min_size, fanout>(
  before: Node<min_size, fanout>,
  after: Node<min_size, fanout>,
  made: Change?,
) -> Bool {
  change = made else Change { bits: 0, ones: 0 }
  after.size() == before.size() + change.bits
    and after.ones() == before.ones() + change.ones
    and after.depth() == before.depth()
    and (after.is_full_enough() or not before.is_full_enough())
    and after.has_only_child() == before.has_only_child()
}

// Makes one of a leaf's edits in place. `change` gets the leaf that has a bit, and its offset
// there. The first two levels are inlined, so only a taller tree needs a call for each level.
internal inline fn Node.edit_in_place(
  edit self,
  at: Int,
  change: fn(edit Leaf<min_size>, Int) -> Change?,
) -> Change? {
  claim is_reported(old self, self, result)

  :branch(root) = edit self else return @edit_below(at, change)
  root.edit_child(at, (edit child, offset) => match edit child {
    :leaf(leaf) => change(edit leaf, offset)
    :branch(branch) => branch.edit_in_place(offset, change)
  })
}

simd fn Node.edit_below(
  edit self,
  at: Int,
  change: fn(edit Leaf<min_size>, Int) -> Change?,
) -> Change? {
  claim is_reported(old self, self, result)

  match edit self {
    :leaf(leaf) => change(edit leaf, at)
    :branch(branch) => branch.edit_in_place(at, change)
  }
}

inline fn Branch.edit_in_place(
  edit self,
  at: Int,
  change: fn(edit Leaf<min_size>, Int) -> Change?,
) -> Change? {
  claim is_reported<min_size, fanout>(:branch(old self), :branch(self), result)

  @edit_child(at, (edit child, offset) => {
    if edit child is :leaf(leaf) { return change(edit leaf, offset) }
    child.edit_below(offset, change)
  })
}

inline fn Branch.edit_child(
  edit self,
  at: Int,
  change: fn(edit Node<min_size, fanout>, Int) -> Change?,
) -> Change? {
  claim is_reported<min_size, fanout>(:branch(old self), :branch(self), result)

  Found { index, start, .. } = @find(at)
  made = try change(edit @children[index], at - start)
  prove 0 <= @children[index].ones() <= @children[index].size()
  @counts.add(index, made.bits, made.ones)
  made
}

// The nodes that an edit split off one. If it may have left slack, `slack_offset` is where in the
// leaf it was made.
internal data Edited<min_size, fanout> {
  split_off: List<Node<min_size, fanout>>,
  slack_offset: Int?,
}

// Edits the leaf that has the bit at `anchor`. `change` gets that leaf and the anchor's offset in
// it, and returns any leaves that it split off.
internal simd fn Node.edit_leaf(
  edit self,
  anchor: Int,
  change: fn(edit Leaf<min_size>, Int) -> List<Leaf<min_size>>,
) -> Edited<min_size, fanout> {
  claim @depth() == (old self).depth() and have_depth(result.split_off, @depth())

  match edit self {
    :leaf(leaf) => {
      before = leaf.outline()
      split_off = change(edit leaf, anchor)
      Edited {
        split_off: if split_off.is_empty() { [] } else { Node.of_leaves(split_off) },
        slack_offset: if leaf.may_have_gained_slack(before) { anchor } else { none },
      }
    }
    :branch(branch) => {
      Found { index, start, .. } = branch.find(anchor)
      edit child = branch.children[index]
      (size, ones) = (child.size(), child.ones())
      Edited { split_off, slack_offset } = child.edit_leaf(anchor - start, change)
      (added_bits, added_ones) = (child.size() - size, child.ones() - ones)
      if split_off.is_empty() and is_tidy_at(branch.children, index) {
        branch.counts.add(index, added_bits, added_ones)
        return Edited { split_off: [], slack_offset }
      }

      var children = branch.children.take()
      add_split_off(edit children, index, split_off)
      tidy(edit children, index - 1)
      if children.size <= fanout {
        branch = Branch.of(children)
        return Edited { split_off: [], slack_offset }
      }

      var branches = grouped(children)
      self = branches.remove(0)
      Edited { split_off: branches, slack_offset }
    }
  }
}

// Puts the nodes that split off a child after it. If that's a branch and a neighbor has room, they
// share their children instead, since fuller branches make a shallower tree.
fn add_split_off<min_size, fanout>(
  edit children: List<Node<min_size, fanout>>,
  index: Int,
  take nodes: List<Node<min_size, fanout>>,
) {
  spec depth = (old children)[0].depth()

  proved require 0 <= index < children.size and is_level(children) and have_depth(nodes, depth)
  claim children.size > 0 and have_depth(children, depth)
  claim children.size >= index - 1
    and every i in 0..index - 1 { identical(children[i], (old children)[i]) }

  end = index + 1 + nodes.size
  children.reserve_exact(nodes.size)
  children.replace_range(index + 1, index + 1, nodes)
  if end == index + 1 or children[index] is :leaf(_) { return }

  if not share(edit children, index - 1, end) { _ = share(edit children, index, end + 1) }
}

// Regroups the children of a range of branches, if that saves a branch and leaves some room.
fn share<min_size, fanout>(
  edit branches: List<Node<min_size, fanout>>,
  from: Int,
  to: Int,
) -> Bool {
  spec depth = (old branches)[0].depth()

  proved require from < to and is_level(branches) and depth > 0
  claim branches.size > 0 and have_depth(branches, depth)
  claim result or identical(branches, old branches)
  claim if result {
    branches.size >= from and every i in 0..from { identical(branches[i], (old branches)[i]) }
  }

  group = branches.slice(from, to) else return false
  if group.sum(node => node.child_count()) >= (group.size - 1) * fanout { return false }

  var shared = List<Node<min_size, fanout>>()
  for index in from..to {
    invariant have_depth(shared, depth - 1) and (index == from or shared.size > 0)

    shared.append(branches[index].take_out().into_children())
  }

  branches.replace_range(from, to, grouped(tidied(shared)))
  true
}

fn Node.child_count(self) -> Int {
  :branch(branch) = self else panic("only a branch has children")
  branch.children.size
}

internal fn Node.into_children(take self) -> List<Node<min_size, fanout>> {
  claim have_depth(result, @depth() - 1) and result.size > 0 and bits_of(result) == @bits()

  proof has_bits_of_children(self)
  :branch(branch) = take self else panic("only a branch has children")
  take branch.children
}

// Only a run has to be compared with its neighbors, which saves loading them for most edits. A
// small sparse leaf waits for `take_up_slack`.
inline fn is_tidy_at<min_size, fanout>(children: [Node<min_size, fanout>], index: Int) -> Bool {
  child = children[index]
  if child is :leaf(leaf) and leaf.is_run() and not suits_neighbors(children, index) {
    return false
  }

  not child.is_underfilled()
}

inline fn suits_neighbors<min_size, fanout>(
  children: [Node<min_size, fanout>],
  index: Int,
) -> Bool {
  child = children[index]
  if index > 0 and children[index - 1].must_rebalance(child) { return false }
  not (children.get(index + 1) is some(next) and child.must_rebalance(next))
}

// Unpacks the leaf that has a bit, and merges it with a neighbor, where that saves room.
internal simd fn Node.take_up_slack(edit self, at: Int) {
  claim @depth() == (old self).depth() and @bits() == (old self).bits()
  claim @size() == (old self).size() and @ones() == (old self).ones() by {
    same_bits_same_ones(old self, self, @size())
  }

  proof has_bits_of_children(self)
  match edit self {
    :leaf(leaf) => leaf.unpack()
    :branch(branch) => {
      Found { index, start, .. } = branch.find(at)
      branch.children[index].take_up_slack(at - start)
      if not suits_neighbors(branch.children, index) {
        var children = branch.children.take()
        tidy(edit children, index - 1)
        branch = Branch.of(children)
      }
    }
  }
}

internal inline fn Node.has_only_child(self) -> Bool {
  self is :branch(branch) and branch.children.size == 1
}

// Inverts every bit, and adds the leaves to a list.
internal fn Node.flip_into(take self, edit leaves: List<Node<min_size, fanout>>) {
  proved require have_depth(leaves, 0) and are_full(leaves)
  claim leaves.size > 0 and have_depth(leaves, 0) and are_full(leaves)

  match take self {
    :leaf(original) => {
      var leaf = original
      rest = leaf.flip_all()
      push_tidily(edit leaves, leaf)
      if take rest is some(next) { push_tidily(edit leaves, next) }
    }
    :branch(branch) => for child in take branch.children {
      // allow(may-not-terminate): each call goes one level down the tree.
      child.flip_into(edit leaves)
    }
  }
}

// Removes and returns the bits from a position on. Both halves keep their height, so the nodes
// along the cut may be left as only children.
internal fn Node.split_off(edit self, at: Int) -> Node<min_size, fanout> {
  require 0 <= at < @size()

  claim @depth() == (old self).depth() and result.depth() == @depth()

  match edit self {
    :leaf(leaf) => :leaf(leaf.split_off(at))
    :branch(branch) => {
      Found { index, start, .. } = branch.counts.find(at)
      var left = branch.children.take(), right = left.split_off(index + 1)
      right.insert(0, left[index].split_off(at - start))
      branch = Branch.of(tidied(left))
      :branch(Branch.of(tidied(right)))
    }
  }
}

// Returns a copy of a range that isn't empty. It has the same height, as in `split_off`.
internal fn Node.slice(self, from: Int, to: Int) -> Node<min_size, fanout> {
  require 0 <= from < to <= @size()

  claim result.depth() == @depth()

  if to - from == @size() { return self }

  match self {
    :leaf(leaf) => :leaf(leaf.slice(from, to))
    :branch(branch) => {
      first = branch.counts.find(from)
      var pieces = List<Node<min_size, fanout>>(), start = first.start
      last = branch.counts.find(to - 1).index
      for done, child in branch.children[first.index..last + 1] {
        invariant pieces.size == done and have_depth(pieces, @depth() - 1)

        pieces.push(child.slice(max(from - start, 0), min(to - start, child.size())))
        start += child.size()
      }

      :branch(Branch.of(tidied(pieces)))
    }
  }
}

// A node takes this much room in its parent's list.
const node_bytes = 64

// A branch's counts take at most this much.
spec fn most_count_bytes(fanout: Int) -> Int { 16 * fanout }

// What each node spares for its parent. A branch that's full enough has at least 11 children, whose
// shares pay for its counts (512 bytes), its place in its own parent (64) and its own share.
const parent_share = 58

internal fn Node.heap_bytes(self) -> Int {
  claim @has_only_child() or result <= memory_limit.for_string(@size())
  claim if @is_full_enough() {
    result + node_bytes + parent_share <= memory_limit.for_bits(@size())
  }

  match self {
    :leaf(leaf) => leaf.heap_bytes()
    :branch(branch) => {
      var bytes = branch.counts.heap_bytes()
      for done, child in branch.children {
        invariant @has_only_child()
          or bytes - most_count_bytes(fanout) + parent_share * done
            <= memory_limit.for_bits(branch.counts.bits_before(done))

        bytes += node_bytes + child.heap_bytes()
      }

      bytes
    }
  }
}

internal fn Node.height(self) -> Int {
  claim result == @depth()

  if self is :branch(branch) { 1 + branch.children[0].height() } else { 0 }
}

// Puts a node under a chain of only children, so that it can be the neighbor of a taller one.
internal fn Node.raised_to(take self, height: Int) -> Node<min_size, fanout> {
  proved require height >= @depth()
  claim result.depth() == height

  var node = self
  for reached in node.height()..height {
    invariant node.depth() == reached

    node = :branch(Branch.of([node]))
  }

  node
}

// Builds a finished tree from one or more nodes of the same height.
internal fn Node.root_of(take nodes: List<Node<min_size, fanout>>) -> Node<min_size, fanout> {
  proved require is_level(nodes)
  claim not result.has_only_child() and result.bits() == bits_of(nodes)

  spec bits = bits_of(nodes)
  var level = tidied(nodes)
  while level.size > 1 {
    invariant is_level(level) and are_full(level) and bits_of(level) == bits

    level = grouped(level)
  }

  var root = level.remove(0)
  while root.has_only_child() {
    invariant root.bits() == bits

    var children = root.into_children()
    root = children.remove(0)
  }

  root
}

// Merges and borrows among nodes of the same height until they're tidy. Those before `first`
// already are.
fn tidy<min_size, fanout>(edit nodes: List<Node<min_size, fanout>>, first: Int) {
  spec depth = (old nodes)[0].depth()

  proved require is_level(nodes) and are_full_before(nodes, first)
  claim nodes.size > 0 and have_depth(nodes, depth) and are_full(nodes)
  claim bits_of(nodes) == bits_of(old nodes)

  var index = max(first, 1)

  // allow(may-not-terminate): each rebalance leaves fewer nodes, or fewer that are underfilled.
  while index < nodes.size {
    invariant index >= 1 and nodes.size > 0 and have_depth(nodes, depth)
    invariant are_full_before(nodes, index) and bits_of(nodes) == bits_of(old nodes)

    if nodes[index - 1].must_rebalance(nodes[index]) {
      spec before = nodes
      rebalanced = nodes[index - 1].take_out().rebalance(nodes[index].take_out())
      spec added = rebalanced
      nodes.replace_range(index - 1, index + 1, rebalanced)
      proof pair_is_replaced(before, index, added, nodes)

      // What comes of them may be a run that matches the one before.
      index = max(index - 1, 1)
    } else {
      index += 1
    }
  }
}

// The first node is only looked at along with the second.
spec fn are_full_before<min_size, fanout>(nodes: [Node<min_size, fanout>], end: Int) -> Bool {
  end <= 1 or every i in 0..min(end, nodes.size) { nodes[i].is_full_enough() }
}

internal fn tidied<min_size, fanout>(
  take nodes: List<Node<min_size, fanout>>,
) -> List<Node<min_size, fanout>> {
  proved require is_level(nodes)
  claim result.size > 0 and have_depth(result, nodes[0].depth()) and are_full(result)
  claim bits_of(result) == bits_of(nodes)

  tidy(edit nodes, 0)
  nodes
}

// A long list is kept tidy as it's built, since merging in the middle would move all the rest.
internal fn push_tidily<min_size, fanout>(
  edit leaves: List<Node<min_size, fanout>>,
  take leaf: Leaf<min_size>,
) {
  proved require have_depth(leaves, 0) and are_full(leaves)
  claim leaves.size > 0 and have_depth(leaves, 0) and are_full(leaves)
  claim bits_of(leaves) == bits_of(old leaves) + Node<min_size, fanout>.leaf(leaf).bits()

  leaves.push(:leaf(leaf))
  tidy(edit leaves, leaves.size - 1)
}

// Returns the node, and leaves an empty one in its place.
internal inline fn Node.take_out(edit self) -> Node<min_size, fanout> {
  replace(edit self, :leaf(Leaf.run(0, false)))
}

inline fn Node.must_rebalance(self, next: Node<min_size, fanout>) -> Bool {
  if self is :leaf(left) and next is :leaf(right) { return left.must_rebalance(right) }
  @is_underfilled() or next.is_underfilled()
}

inline fn Node.is_underfilled(self) -> Bool {
  match self {
    :leaf(leaf) => leaf.is_underfilled()
    :branch(branch) => 3 * branch.children.size < fanout
  }
}

// Merges two neighbors, or has one borrow. It returns one node, or two that aren't underfilled.
fn Node.rebalance(take self, take next: Node<min_size, fanout>) -> List<Node<min_size, fanout>> {
  proved require @depth() == next.depth()
  claim result.size > 0 and have_depth(result, @depth())
  claim bits_of(result) == @bits() + next.bits()

  proof {
    has_bits_of_children(self)
    has_bits_of_children(next)
  }

  match take (self, next) {
    (:leaf(left), :leaf(right)) => Node.of_leaves(left.rebalance(right))
    (:branch(left), :branch(right)) => {
      var children = take left.children
      children.append(take right.children)
      grouped(tidied(children))
    }
    else => panic("neighbors have the same height")
  }
}

fn Node.of_leaves(take leaves: List<Leaf<min_size>>) -> List<Node<min_size, fanout>> {
  claim result.size == leaves.size and have_depth(result, 0)
  claim every i in 0..leaves.size { result[i] is :leaf(leaf) and identical(leaf, leaves[i]) }

  var nodes = List<Node<min_size, fanout>>()
  for leaf in take leaves { nodes.push(:leaf(leaf)) }
  nodes
}

// Shares tidy nodes evenly among as few branches as will hold them.
internal fn grouped<min_size, fanout>(
  take nodes: List<Node<min_size, fanout>>,
) -> List<Node<min_size, fanout>> {
  proved require is_level(nodes) and are_full(nodes)
  claim result.size > 0 and have_depth(result, nodes[0].depth() + 1) and are_full(result)
  claim bits_of(result) == bits_of(nodes)

  spec depth = nodes[0].depth()
  spec bits = bits_of(nodes)
  var branches = List<Node<min_size, fanout>>()
  while nodes.size > fanout {
    invariant nodes.size > 0 and have_depth(nodes, depth) and are_full(nodes)
    invariant branches.size == 0 or 2 * nodes.size >= fanout
    invariant have_depth(branches, depth + 1)
      and every branch in branches { branch.is_full_enough() }
    invariant bits_of(nodes) + bits_of(branches.reversed()) == bits

    branches.push(:branch(Branch.of(nodes.split_off(nodes.size - even_share<fanout>(nodes.size)))))
    proof has_bits_of_children(branches[branches.size - 1])
  }

  branches.push(:branch(Branch.of(nodes)))
  proof has_bits_of_children(branches[branches.size - 1])
  branches.reverse()
  branches
}

inline fn even_share<fanout>(count: Size) -> Int {
  proved require count > fanout
  claim result <= fanout <= 2 * result <= count

  count / count.ceil_div(fanout)
}
