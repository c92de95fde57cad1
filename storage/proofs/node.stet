// Lemmas that tie a branch's totals to its bits.

part of node

proof fn rank_of_leaf<min_size, fanout>(node: Node<min_size, fanout>, at: Int) {
  claim if node is :leaf(leaf) { node.rank(at) == leaf.rank(at) }

  if at > 0 { rank_of_leaf(node, at - 1) }
}

proof fn bit_in_child<min_size, fanout>(
  node: Node<min_size, fanout>,
  branch: Branch<min_size, fanout>,
  index: Int,
  at: Int,
) {
  require node is :branch(own) and identical(own, branch)
  require 0 <= index < branch.children.size, 0 <= at < branch.children[index].size()
  claim node.bit_at(branch.counts.bits_before(index) + at) == branch.children[index].bit_at(at)

  are_in_order(branch.counts, index, index + 1)
}

proof fn rank_in_child<min_size, fanout>(
  node: Node<min_size, fanout>,
  branch: Branch<min_size, fanout>,
  index: Int,
  at: Int,
) {
  require node is :branch(own) and identical(own, branch)
  require every child in branch.children { child.rank(child.size()) == child.ones() }
  require 0 <= index < branch.children.size, 0 <= at <= branch.children[index].size()
  decreases (index, at)
  claim node.rank(branch.counts.bits_before(index) + at)
    == branch.counts.ones_before(index) + branch.children[index].rank(at)

  if at > 0 {
    rank_in_child(node, branch, index, at - 1)
    bit_in_child(node, branch, index, at - 1)
  } else if index > 0 {
    rank_in_child(node, branch, index - 1, branch.children[index - 1].size())
  }
}

// A node's count of ones is the number of its bits that are set.
internal proof fn all_ones_are_counted<min_size, fanout>(node: Node<min_size, fanout>) {
  claim node.rank(node.size()) == node.ones()

  if node is :leaf(leaf) {
    rank_of_leaf(node, leaf.size)
    ones_are_counted(leaf)
  }

  if node is :branch(branch) {
    prove every child in branch.children { child.rank(child.size()) == child.ones() } by {
      all_ones_are_counted(child)
    }

    count = branch.children.size
    if count > 0 {
      rank_in_child(node, branch, count - 1, branch.children[count - 1].size())
    }
  }
}

proof fn read_in_child<min_size, fanout>(
  node: Node<min_size, fanout>,
  branch: Branch<min_size, fanout>,
  index: Int,
  at: Int,
) {
  require node is :branch(own) and identical(own, branch)
  require 0 <= index < branch.children.size, 0 <= at < branch.children[index].size()

  spec start = branch.counts.bits_before(index)
  claim node.bit_at(start + at) == branch.children[index].bit_at(at)
  claim node.rank(start + at) == branch.counts.ones_before(index) + branch.children[index].rank(at)

  prove every child in branch.children { child.rank(child.size()) == child.ones() } by {
    all_ones_are_counted(child)
  }

  bit_in_child(node, branch, index, at)
  rank_in_child(node, branch, index, at)
}

// What the child that has a position says about it.
proof fn step_down<min_size, fanout>(node: Node<min_size, fanout>, at: Int) {
  require 0 <= at < node.size()
  claim if node is :leaf(leaf) { node.rank(at) == leaf.rank(at) }
  claim if node is :branch(branch) {
    index = branch.counts.child_at(at)
    offset = at - branch.counts.bits_before(index)
    index < branch.children.size
      and node.bit_at(at) == branch.children[index].bit_at(offset)
      and node.rank(at) == branch.counts.ones_before(index) + branch.children[index].rank(offset)
  }

  if node is :branch(branch) {
    index = branch.counts.child_at(at)
    read_in_child(node, branch, index, at - branch.counts.bits_before(index))
  }
}

// The fewest bits in a node that's full enough.
internal spec fn fewest_bits<min_size, fanout>(depth: Int) -> Int {
  claim result >= 0

  if depth <= 0 {
    min_size
  } else {
    fanout.ceil_div(3) * fewest_bits<min_size, fanout>(depth - 1)
  }
}

internal proof fn depth_takes_bits<min_size, fanout>(node: Node<min_size, fanout>) {
  claim if node.is_full_enough() { node.size() >= fewest_bits<min_size, fanout>(node.depth()) }
  claim if node.depth() > 0 and not node.has_only_child() {
    node.size() >= 2 * fewest_bits<min_size, fanout>(node.depth() - 1)
  }

  if node is :branch(branch) and branch.children.size > 1 {
    fewest = fewest_bits<min_size, fanout>(node.depth() - 1)
    prove every child in branch.children { child.size() >= fewest } by { depth_takes_bits(child) }
    prove every i in 0..branch.children.size + 1 { branch.counts.bits_before(i) >= i * fewest }
  }
}

proof fn child_is_in<min_size, fanout>(
  root: Node<min_size, fanout>,
  place: Place<min_size, fanout>,
  branch: Branch<min_size, fanout>,
  index: Int,
) {
  require place.is_in(root), place.node is :branch(own) and identical(own, branch)
  require 0 <= index < branch.children.size

  spec start = place.start + branch.counts.bits_before(index)
  spec child = branch.children[index]
  claim 0 <= start <= root.size() - child.size()
  claim every i in start..start + child.size() { root.bit_at(i) == child.bit_at(i - start) }

  are_in_order(branch.counts, index, index + 1)
}

proof fn has_bits_of_children<min_size, fanout>(node: Node<min_size, fanout>) {
  claim if node is :branch(branch) { node.bits() == bits_of(branch.children) }

  if node is :branch(branch) { starts_with_children(node, branch, branch.children.size) }
}

proof fn starts_with_children<min_size, fanout>(
  node: Node<min_size, fanout>,
  branch: Branch<min_size, fanout>,
  count: Int,
) {
  require node is :branch(own) and identical(own, branch), 0 <= count <= branch.children.size

  spec bits = bits_of(branch.children[..count])
  claim bits.size == branch.counts.bits_before(count)
    and every i in 0..bits.size { bits[i] == node.bit_at(i) }

  if count > 0 {
    starts_with_children(node, branch, count - 1)
    start = branch.counts.bits_before(count - 1)
    prove every i in start..bits.size { bits[i] == node.bit_at(i) } by {
      bit_in_child(node, branch, count - 1, i - start)
    }
  }
}

proof fn pair_is_replaced<min_size, fanout>(
  before: [Node<min_size, fanout>],
  second: Int,
  added: [Node<min_size, fanout>],
  after: [Node<min_size, fanout>],
) {
  require 0 < second < before.size,
    identical(after, before[..second - 1] + added + before[second + 1..])
  require bits_of(added) == before[second - 1].bits() + before[second].bits()
  claim bits_of(after) == bits_of(before)
}

proof fn same_bits_same_ones<min_size, fanout>(
  node: Node<min_size, fanout>,
  other: Node<min_size, fanout>,
  at: Int,
) {
  require node.bits() == other.bits(), 0 <= at <= node.size()
  claim node.rank(at) == other.rank(at) and (at < node.size() or node.ones() == other.ones())

  all_ones_are_counted(node)
  if at > 0 { same_bits_same_ones(node, other, at - 1) }
}
