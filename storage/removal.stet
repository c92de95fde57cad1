// Takes the marked bits out of a tree. The marks are a second string, whose positions are those
// that the bits had before. Each leaf is freed as soon as its replacement is made, so only one is
// ever held twice.

import ./block
import ./leaf { Builder, Leaf, blocks_needed, fits_in_two, max_fresh_size, piece_size }
import ./lists { unmarked }
import ./node { Node, bits_of, grouped, have_depth, tidied }
import ./reader { Reader }
import ./tree { Tree }
import ./words

internal fn tree_without_marked<min_size, fanout>(
  take tree: Tree<min_size, fanout>,
  edit marks: Reader<min_size, fanout>,
) -> Tree<min_size, fanout> {
  require tree.size <= marks.size()

  claim result.root.bits() == unmarked(tree.root.bits(), (old marks).bits()[..tree.size])

  if tree.size == 0 { return tree }

  slack = tree.slack.without_marked(tree.size, at => marks.count_ones(0, at))
  Tree.of(Node.root_of(node_without_marked(tree.into_root(), 0, edit marks)), slack)
}

// Returns one or more nodes of the same height, which may be underfilled or empty. The node's marks
// begin at `start`.
simd fn node_without_marked<min_size, fanout>(
  take node: Node<min_size, fanout>,
  start: Int,
  edit marks: Reader<min_size, fanout>,
) -> List<Node<min_size, fanout>> {
  proved require 0 <= start <= marks.size() - node.size()

  spec bits = (old node).bits()
  spec marked = (old marks).bits()[start..start + bits.size]
  spec depth = (old node).depth()
  claim marks.is_like(old marks) and result.size > 0 and have_depth(result, depth)
  claim bits_of(result) == unmarked(bits, marked)

  proof if lists.ones(marked) == 0 { lists.none_marked(bits, marked) }

  // A run of zeros in the marks skips a whole branch, without visiting its leaves.
  run = marks.run_at(start)
  if not run.bit and run.size >= node.size() { return [node] }

  if node is :leaf(leaf) {
    prove bits == leaf.bits()
    lost = marks.count_ones(start, start + leaf.size)
    if lost == 0 { return [node] }

    if leaf.is_run() or lost == leaf.size {
      proof if leaf.is_run() { lists.run_stays_uniform(bits, marked, leaf.ones > 0) }
      return [:leaf(Leaf.run(leaf.size - lost, leaf.ones > 0))]
    }

    if leaf.is_sparse() {
      return [:leaf(sparse_without_marked(leaf, start, edit marks))]
    }

    return packed_without_marked(leaf, start, edit marks)
  }

  children = node.into_children()
  spec all = children
  var kept = List<Node<min_size, fanout>>(), at = start
  for done, child in take children {
    invariant marks.is_like(old marks) and have_depth(kept, depth - 1) and kept.size >= done
    invariant at - start == bits_of(all[..done]).size and at - start <= bits.size
    invariant bits_of(kept) == unmarked(bits[..at - start], marked[..at - start])

    size = child.size()
    prove all == all[..done] + [child] + all[done + 1..]
    prove bits == bits_of(all[..done]) + child.bits() + bits_of(all[done + 1..])
    proof lists.next_range(bits, marked, at - start, child.bits(), marks.bits()[at..at + size])

    // allow(may-not-terminate): each call goes one level down the tree.
    kept.append(node_without_marked(child, at, edit marks))
    at += size
  }

  grouped(tidied(kept))
}

// Each run loses as many bits as it has marks, wherever in it they are.
inline fn sparse_without_marked<min_size, fanout>(
  leaf: Leaf<min_size>,
  start: Int,
  edit marks: Reader<min_size, fanout>,
) -> Leaf<min_size> {
  proved require 0 <= start <= marks.size() - leaf.size and not leaf.is_run()

  spec bits = leaf.bits()
  spec marked = (old marks).bits()[start..start + leaf.size]
  claim marks.is_like(old marks) and result.bits() == unmarked(bits, marked)

  var builder = Builder<min_size>.new(0), at = 0
  while at < leaf.size {
    invariant builder.size() == unmarked(bits[..at], marked[..at]).size
    invariant every i in 0..builder.size() {
      builder.bit_at(i) == unmarked(bits[..at], marked[..at])[i]
    }

    run = leaf.run_at(at)
    proof {
      lists.next_range(bits, marked, at, bits[at..at + run.size], marked[at..at + run.size])
      lists.run_stays_uniform(bits[at..at + run.size], marked[at..at + run.size], run.bit)
    }

    kept = run.size - marks.count_ones(start + at, start + at + run.size)
    if kept > 0 and not builder.add_run(kept, run.bit) { panic("removing bits adds no runs") }
    at += run.size
  }

  builder.finish()
}

// What's left is packed afresh. That takes two leaves if the blocks had used their spare room, and
// lose few bits.
inline fn packed_without_marked<min_size, fanout>(
  leaf: Leaf<min_size>,
  start: Int,
  edit marks: Reader<min_size, fanout>,
) -> List<Node<min_size, fanout>> {
  proved require 0 <= start <= marks.size() - leaf.size and leaf.blocks.size > 0

  spec bits = leaf.bits()
  spec marked = (old marks).bits()[start..start + leaf.size]
  claim marks.is_like(old marks) and result.size > 0 and have_depth(result, 0)
  claim bits_of(result) == unmarked(bits, marked)

  // Combining into zeros lines up the bits and their marks, block for block.
  count = blocks_needed(min_size, leaf.size)
  var blocks = List.filled(count, block.zeros), mark_blocks = List.filled(count, block.zeros)
  leaf.combine_into(0, leaf.size, :or, edit blocks)
  marks.combine_into(start, start + leaf.size, :or, edit mark_blocks)

  step = piece_size(min_size)
  var row = words.padded_row(leaf.size), size = 0
  for k in 0..count {
    invariant leaf.size <= 64 * row.size
    invariant is_in_row(
      row,
      size,
      unmarked(bits[..min(k * step, leaf.size)], marked[..min(k * step, leaf.size)]),
    )

    in_block = min(step, leaf.size - k * step)
    proof {
      block.without_marked_holds(blocks[k], mark_blocks[k], in_block)
      lists.next_range(
        bits,
        marked,
        k * step,
        block.bits_of(blocks[k], in_block),
        block.bits_of(mark_blocks[k], in_block),
      )
    }

    words.write_block(edit row, size, block.without_marked(blocks[k], mark_blocks[k]))
    size += in_block - block.count_ones(mark_blocks[k])
  }

  if size <= max_fresh_size(min_size) { return [:leaf(Leaf.of_words(row, 0, size))] }

  proof fits_in_two(leaf)
  half = size / 2
  [:leaf(Leaf.of_words(row, 0, half)), :leaf(Leaf.of_words(row, half, size - half))]
}

// Whether a row has the `size` bits of a list, and then only zeros.
spec fn is_in_row(row: [u64], size: Int, bits: [Bool]) -> Bool {
  size == bits.size
    and every i in 0..64 * row.size { words.bit_at(row, i) == lists.bit_at(bits, i) }
}
