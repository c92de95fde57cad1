// These tests use tiny limits, so that a few hundred bits make a tree of four or five levels.

const min_leaf = 4
const most_children = 5

type Tiny = Tree<min_leaf, most_children>

// A stretch is all zeros, all ones or noise, so that runs and packed leaves end up side by side.
type Stretch = same(Bool, u8) | noise(u8, u8)
type Stretches = List<Stretch> where it.size <= 5

fn Stretch.bits(self) -> List<Bool> {
  match self {
    :same(bit, size) => List.filled(size, bit)
    :noise(seed, size) => List.filled_by(size, i => (Int(seed) + i).pow(3) % 251 % 2 == 1)
  }
}

fn tree_of(bits: [Bool]) -> Tiny {
  var row = List.filled(bits.size.ceil_div(64), u64(0))
  for at, bit in bits { row[at / 64] |= u64(Int(bit)) << (at % 64) }
  Tiny.of_words(row, bits.size)
}

// Asks every question that has an answer, and those just outside.
fn expect_matches(tree: Tiny, model: [Bool]) {
  expect_shape(tree)
  var ones = 0
  for at, bit in model {
    expect tree.get(at) == bit
    expect tree.ones_before(at) == ones
    expect tree.nth(bit, if bit { ones } else { at - ones }) == at
    ones += Int(bit)
  }

  expect tree.size() == model.size and tree.ones() == ones and tree.ones_before(model.size) == ones
  expect tree.nth(true, ones) is none and tree.nth(false, model.size - ones) is none
  expect tree.nth(true, -1) is none and tree.nth(false, -1) is none
}

// Checks the rules that keep a tree shallow and its storage full.
fn expect_shape(tree: Tiny) { _ = checked_height(tree.root, true) }

fn checked_height(node: Node<min_leaf, most_children>, is_root: Bool) -> Int {
  match node {
    :leaf(leaf) => {
      expect is_root or leaf.size >= min_leaf
      expect leaf.row.is_empty() == (leaf.ones == 0 or leaf.ones == leaf.size)
      if not leaf.row.is_empty() {
        expect leaf.size <= 3 * min_leaf and leaf.row.size <= leaf.size.ceil_div(64) + 2
        expect leaf.ones == leaf.row.sum(word => word.count_ones())
      }

      0
    }
    :branch(branch) => {
      children = branch.children
      expect 2 <= children.size <= most_children
      expect node.size() == children.sum(child => Int(child.size()))
      expect node.ones() == children.sum(child => Int(child.ones()))
      for i in 1..children.size {
        if children[i - 1] is :leaf(left) and children[i] is :leaf(right) {
          expect 0 < left.ones + right.ones < left.size + right.size
        }
      }

      heights = children.map(child => checked_height(child, false))
      expect heights.all(height => height == heights[0])
      heights[0] + 1
    }
  }
}

test "a new tree matches its bits" (stretches: Stretches) {
  model = stretches.flat_map(stretch => stretch.bits())
  expect_matches(tree_of(model), model)
}

test "a tree of any size is well shaped" {
  for size in 0..=255 { expect_shape(tree_of(Stretch.noise(1, u8(size)).bits())) }
}
