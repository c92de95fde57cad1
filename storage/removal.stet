// Takes the marked bits out of a tree. The marks are a second string, whose positions are those
// that the bits had before. Each leaf is freed as soon as its replacement is made, so only one is
// ever held twice.

import ./block
import ./leaf { Builder, Leaf, blocks_needed, max_fresh_size, piece_size }
import ./node { Node, grouped, tidied }
import ./reader { Reader }
import ./tree { Tree }
import ./words

internal fn tree_without_marked<min_size, fanout>(
  take tree: Tree<min_size, fanout>,
  edit marks: Reader<min_size, fanout>,
) -> Tree<min_size, fanout> {
  require tree.size <= marks.size()

  if tree.size == 0 { return tree }
  Tree.of(Node.root_of(node_without_marked(tree.into_root(), 0, edit marks)))
}

// Returns one or more nodes of the same height, which may be underfilled or empty. The node's marks
// begin at `start`.
simd fn node_without_marked<min_size, fanout>(
  take node: Node<min_size, fanout>,
  start: Int,
  edit marks: Reader<min_size, fanout>,
) -> List<Node<min_size, fanout>> {
  run = marks.run_at(start)
  if not run.bit and run.size >= node.size() { return [node] }

  if node is :leaf(leaf) {
    marked = marks.count_ones(start, start + leaf.size)
    if marked == 0 { return [node] }

    if leaf.is_run() or marked == leaf.size {
      return [:leaf(Leaf.run(leaf.size - marked, leaf.ones > 0))]
    }

    if leaf.is_sparse() {
      return [:leaf(sparse_without_marked(leaf, start, edit marks))]
    }

    return packed_without_marked(leaf, start, edit marks)
  }

  var kept = List<Node<min_size, fanout>>(), at = start
  for child in node.into_children() {
    size = child.size()
    kept.append(node_without_marked(child, at, edit marks))
    at += size
  }

  grouped(tidied(kept))
}

// Each run loses as many bits as it has marks, wherever in it they are.
inline fn sparse_without_marked<min_size, fanout>(
  leaf: Leaf<min_size>,
  start: Int,
  edit marks: Reader<min_size, fanout>,
) -> Leaf<min_size> {
  var builder = Builder<min_size>.new(0), at = 0
  while at < leaf.size {
    run = leaf.run_at(at)
    kept = run.size - marks.count_ones(start + at, start + at + run.size)
    if kept > 0 and not builder.add_run(kept, run.bit) { panic("removing bits adds no runs") }
    at += run.size
  }

  builder.finish()
}

// What's left is packed afresh. That takes two leaves if the blocks had used their spare room, and
// lose few bits.
inline fn packed_without_marked<min_size, fanout>(
  leaf: Leaf<min_size>,
  start: Int,
  edit marks: Reader<min_size, fanout>,
) -> List<Node<min_size, fanout>> {
  count = blocks_needed(min_size, leaf.size)
  var blocks = List.filled(count, block.zeros), mark_blocks = List.filled(count, block.zeros)
  leaf.combine_into(0, leaf.size, :or, edit blocks)
  marks.combine_into(start, start + leaf.size, :or, edit mark_blocks)

  step = piece_size(min_size)
  var row = words.padded_row(leaf.size), size = 0
  for k in 0..count {
    words.write_block(edit row, size, block.without_marked(blocks[k], mark_blocks[k]))
    size += min(step, leaf.size - k * step) - block.count_ones(mark_blocks[k])
  }

  if size <= max_fresh_size(min_size) { return [:leaf(Leaf.of_words(row, 0, size))] }

  half = size / 2
  [:leaf(Leaf.of_words(row, 0, half)), :leaf(Leaf.of_words(row, half, size - half))]
}
