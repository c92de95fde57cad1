// Reads a string's tree and tail where they are, as runs or as words. It's quickest if each read is
// near the last one.

import ./block
import ./chunk { Chunk }
import ./leaf { Run }
import ./node { Finger }
import ./tree { Tree }
import ./words

internal type Reader<min_size, fanout> { finger: Finger<min_size, fanout>, tail: read Chunk }

internal inline fn Reader.of(
  tree: Tree<min_size, fanout>,
  tail: Chunk,
) -> Reader<min_size, fanout> {
  Reader { finger: tree.root.finger(), tail }
}

inline fn Reader.tail_start(self) -> Int { @finger.root.size() }
internal inline fn Reader.size(self) -> Int { @tail_start() + @tail.size }

// Returns the bits from a position on that are stored as one run. It's empty where they're packed.
internal inline fn Reader.run_at(edit self, at: Int) -> Run {
  require 0 <= at < @size()

  if at >= @tail_start() { return Run {} }

  (leaf, offset) = @finger.locate(at)
  leaf.run_at(offset)
}

// Fills a padded row with the bits of a range, and then zeros.
internal simd fn Reader.copy_to(edit self, from: Int, to: Int, edit row: [u64]) {
  require 0 <= from <= to <= @size()

  row.fill(0)
  tail_start = @tail_start()
  var at = from
  while at < min(to, tail_start) {
    (leaf, offset) = @finger.locate(at)
    size = min(leaf.size - offset, to - at)
    leaf.copy_to(offset, offset + size, edit row, at - from)
    at += size
  }

  if at < to {
    words.write_block(
      edit row,
      at - from,
      block.slice(@tail.bits, at - tail_start, to - tail_start),
    )
  }
}
