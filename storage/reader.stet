// Reads a string's tree and tail where they are, as runs or as blocks. It's quickest if each read
// is near the last one.

import ./block { Block, Offset }
import ./chunk { Chunk }
import ./leaf { Run, blocks_needed, piece_size }
import ./node { Finger }
import ./operator { Operator }
import ./tree { Tree }

internal type Reader<min_size, fanout> { finger: Finger<min_size, fanout>, tail: read Chunk }

internal inline fn Reader.of(
  tree: Tree<min_size, fanout>,
  tail: Chunk,
) -> Reader<min_size, fanout> {
  Reader { finger: tree.root.finger(), tail }
}

inline fn Reader.tail_start(self) -> Int { @finger.root.size() }
internal inline fn Reader.size(self) -> Int { @tail_start() + @tail.size }

// Returns the bits from a position on that are stored as one run. It's empty where they're packed.
internal inline fn Reader.run_at(edit self, at: Int) -> Run {
  require 0 <= at < @size()

  if at >= @tail_start() { return Run {} }

  (leaf, offset) = @finger.locate(at)
  leaf.run_at(offset)
}

// Combines a range's bits into some blocks, which are laid out like those of a new leaf.
internal simd fn Reader.combine_into(
  edit self,
  from: Int,
  to: Int,
  operator: Operator,
  edit blocks: [Block],
) {
  require 0 <= from <= to <= @size(), blocks.size == blocks_needed(min_size, to - from)

  step = piece_size(min_size)
  var done = 0
  while done < blocks.size {
    at = from + done * step
    if at < @tail_start() {
      (leaf, offset) = @finger.locate(at)
      left = leaf.size - offset
      end = if to - at <= left { blocks.size } else { done + left / step }
      if end > done {
        size = min((end - done) * step, to - at)
        leaf.combine_into(offset, offset + size, operator, edit blocks[done..end])
        done = end
        continue
      }
    }

    // This block runs past the end of a leaf, or is in the tail.
    blocks[done] = operator.apply_to_blocks(blocks[done], @block_at(at, min(step, to - at)))
    done += 1
  }
}

// Returns the `size` bits that start at a position.
internal simd fn Reader.block_at(edit self, at: Int, size: Offset) -> Block {
  require size > 0, 0 <= at <= @size() - size

  var chunk = @chunk_at(at, size)
  while chunk.size < size { chunk.append(@chunk_at(at + chunk.size, size - chunk.size)) }
  chunk.bits
}

// Returns some of the bits that start at a position: at least one, and at most `limit`.
inline fn Reader.chunk_at(edit self, at: Int, limit: Offset) -> Chunk {
  require limit > 0, 0 <= at <= @size() - limit

  in_tail = at - @tail_start()
  if in_tail >= 0 {
    return Chunk.of(block.slice(@tail.bits, in_tail, in_tail + limit), limit)
  }

  (leaf, offset) = @finger.locate(at)
  leaf.chunk_at(offset, limit)
}
