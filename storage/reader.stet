// Reads a string's tree and tail where they are, as runs or as blocks. It's quickest if each read
// is near the last one.

import ./block { Block, Offset }
import ./chunk { Chunk }
import ./leaf { Run, blocks_needed, list_has_its_ones, piece_size }
import ./lists
import ./node { Finger }
import ./operator { Operator }
import ./tree { Tree }

internal type Reader<min_size, fanout> { finger: Finger<min_size, fanout>, tail: read Chunk }

internal inline fn Reader.of(
  tree: Tree<min_size, fanout>,
  tail: Chunk,
) -> Reader<min_size, fanout> {
  Reader { finger: tree.root.finger(), tail }
}

inline fn Reader.tail_start(self) -> Int { @finger.root.size() }
internal inline fn Reader.size(self) -> Int { @tail_start() + @tail.size }

// The bits that it reads.
internal spec fn Reader.bit_at(self, at: Int) -> Bool {
  if at < @tail_start() {
    @finger.root.bit_at(at)
  } else {
    block.bit_at(@tail.bits, at - @tail_start())
  }
}

// The same bits as a list.
internal spec fn Reader.bits(self) -> List<Bool> {
  opaque

  claim result.size == @size() and every i in 0..@size() { result[i] == @bit_at(i) }

  range_list(0, @size()).map(at => @bit_at(at))
}

// Whether it has the same string as another.
internal spec fn Reader.is_like(self, other: Reader<min_size, fanout>) -> Bool {
  identical(@finger.root, other.finger.root) and identical(@tail, other.tail)
}

// Whether a block is what comes of combining the `size` bits at a position into another.
internal spec fn Reader.is_combined(
  self,
  at: Int,
  size: Int,
  operator: Operator,
  before: Block,
  after: Block,
) -> Bool {
  every i in 0..512 {
    block.bit_at(after, i) == operator.gives(block.bit_at(before, i), i < size and @bit_at(at + i))
  }
}

// Returns the bits from a position on that are stored as one run. It's empty where they're packed.
internal inline fn Reader.run_at(edit self, at: Int) -> Run {
  require 0 <= at < @size()

  claim @is_like(old self) and 0 <= result.size <= @size() - at
  claim every i in at..at + result.size { @bit_at(i) == result.bit }

  if at >= @tail_start() { return Run {} }

  (leaf, offset) = @finger.locate(at)
  leaf.run_at(offset)
}

// Counts the ones in a range, from the totals of its leaves.
internal simd fn Reader.count_ones(edit self, from: Int, to: Int) -> Int {
  require 0 <= from <= to <= @size()

  spec bits = (old self).bits()
  claim @is_like(old self) and result == lists.ones(bits[from..to])

  var ones = 0, at = from
  while at < min(to, @tail_start()) {
    invariant @is_like(old self) and from <= at <= to and ones == lists.ones(bits[from..at])

    (leaf, offset) = @finger.locate(at)
    size = min(leaf.size - offset, to - at)
    proof list_has_its_ones(leaf, offset, bits[at..at + size])
    ones += leaf.part(offset, offset + size).ones()
    at += size
  }

  if at == to { return ones }

  proof block.list_has_its_ones(@tail.bits, at - @tail_start(), bits[at..to])
  ones + @tail.ones_before(to - @tail_start()) - @tail.ones_before(at - @tail_start())
}

// Combines a range's bits into some blocks, which are laid out like those of a new leaf.
internal simd fn Reader.combine_into(
  edit self,
  from: Int,
  to: Int,
  operator: Operator,
  edit blocks: [Block],
) {
  require 0 <= from <= to <= @size(), blocks.size == blocks_needed(min_size, to - from)

  claim @is_like(old self)
  claim every k in 0..blocks.size {
    (old self).is_combined(
      from + k * piece_size(min_size),
      min(piece_size(min_size), to - from - k * piece_size(min_size)),
      operator,
      (old blocks)[k],
      blocks[k],
    )
  }

  step = piece_size(min_size)
  var done = 0
  while done < blocks.size {
    // The blocks before `done` have been combined, and the rest are as they were.
    invariant every k in 0..done {
      size = min(step, to - from - k * step)
      (old self).is_combined(from + k * step, size, operator, (old blocks)[k], blocks[k])
    }

    invariant every k in done..blocks.size { blocks[k] == (old blocks)[k] }

    at = from + done * step
    if at < @tail_start() {
      (leaf, offset) = @finger.locate(at)
      left = leaf.size - offset
      end = if to - at <= left { blocks.size } else { done + left / step }
      if end > done {
        size = min((end - done) * step, to - at)
        leaf.combine_into(offset, offset + size, operator, edit blocks[done..end])
        done = end
        continue
      }
    }

    // This block runs past the end of a leaf, or is in the tail.
    blocks[done] = operator.apply_to_blocks(blocks[done], @block_at(at, min(step, to - at)))
    done += 1
  }
}

// Returns the `size` bits that start at a position.
internal simd fn Reader.block_at(edit self, at: Int, size: Offset) -> Block {
  require size > 0, 0 <= at <= @size() - size

  claim @is_like(old self)
  claim every i in 0..512 { block.bit_at(result, i) == (i < size and @bit_at(at + i)) }

  var chunk = @chunk_at(at, size)
  while chunk.size < size {
    invariant every i in 0..chunk.size { block.bit_at(chunk.bits, i) == @bit_at(at + i) }

    chunk.append(@chunk_at(at + chunk.size, size - chunk.size))
  }

  chunk.bits
}

// Returns some of the bits that start at a position: at least one, and at most `limit`.
inline fn Reader.chunk_at(edit self, at: Int, limit: Offset) -> Chunk {
  require limit > 0, 0 <= at <= @size() - limit

  claim @is_like(old self) and 0 < result.size <= limit
  claim every i in 0..result.size { block.bit_at(result.bits, i) == @bit_at(at + i) }

  in_tail = at - @tail_start()
  if in_tail >= 0 {
    return Chunk.of(block.slice(@tail.bits, in_tail, in_tail + limit), limit)
  }

  (leaf, offset) = @finger.locate(at)
  leaf.chunk_at(offset, limit)
}
