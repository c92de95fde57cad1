// Checks the rules that keep a tree shallow and its storage full, at any limits. The limits are
// worked out again here, so that a slip in the code's own doesn't change both.

import ./block
import ./leaf { Leaf }
import ./node { Node }
import ./string { BitString }
import ./tree { Tree }

// Returns the height of the string's tree.
pub fn expect_string_shape(bits: BitString) -> ignorable Int { expect_shape(bits.tree) }

// Returns the tree's height.
pub fn expect_shape<min_size, fanout>(tree: Tree<min_size, fanout>) -> ignorable Int {
  expect tree.size == tree.root.size() and tree.ones == tree.root.ones()
  height = checked_height(tree.root, true)

  // This is what makes the times logarithmic.
  expect height == 0 or tree.size >= 2 * min_size * fanout.ceil_div(3).pow(height - 1)
  height
}

fn checked_height<min_size, fanout>(node: Node<min_size, fanout>, is_root: Bool) -> Int {
  match node {
    :leaf(leaf) => {
      expect is_root or leaf.size >= min_size
      expect_leaf_shape(leaf)
      0
    }
    :branch(branch) => {
      children = branch.children
      expect (if is_root { 2 } else { fanout.ceil_div(3) }) <= children.size <= fanout
      expect node.size() == children.sum(child => Int(child.size()))
      expect node.ones() == children.sum(child => Int(child.ones()))
      for i in 1..children.size {
        if children[i - 1] is :leaf(left) and children[i] is :leaf(right) {
          expect 0 < left.ones + right.ones < left.size + right.size
        }
      }

      heights = children.map(child => checked_height(child, false))
      expect heights.all(height => height == heights[0])
      heights[0] + 1
    }
  }
}

pub fn expect_leaf_shape<min_size>(leaf: Leaf<min_size>) {
  expect leaf.is_run() == (leaf.ones == 0 or leaf.ones == leaf.size)
  counts = leaf.counts else {
    expect leaf.blocks.is_empty()
    return
  }

  block_size = min(min_size, 512)
  pieces = max(leaf.blocks.size, counts.find(leaf.size - 1).index + 1)
  expect pieces <= min(4 * min_size / block_size, 63) and leaf.size < 8 * min_size
  expect leaf.blocks.size <= leaf.size / (block_size * 7 / 8) + 2

  // A sparse leaf has no more pieces than it needs.
  if leaf.blocks.is_empty() {
    for index in 1..pieces {
      expect counts.ones_in(index - 1) < counts.bits_in(index - 1)
      expect 0 < counts.ones_in(index) <= counts.bits_in(index)
    }
  }

  for index, bits in leaf.blocks {
    size = counts.bits_in(index)
    expect size <= block_size and block.before(bits, size) == bits
    expect counts.ones_in(index) == bits.sum(word => word.count_ones())
  }

  for slot in [pieces, 63] {
    expect counts.bits_before(slot) == leaf.size and counts.ones_before(slot) == leaf.ones
  }
}
