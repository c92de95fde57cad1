// Lemmas that tie a leaf's totals to its bits.

part of leaf

spec fn piece_rank(counts: PieceCounts, blocks: [Block], piece: Int, offset: Int) -> Int {
  require 0 <= piece < slots - 1

  if piece < blocks.size {
    block.rank(blocks[piece], offset)
  } else {
    min(offset, counts.ones_in(piece))
  }
}

proof fn rank_in_piece<min_size>(
  leaf: Leaf<min_size>,
  counts: PieceCounts,
  piece: Int,
  offset: Int,
) {
  require leaf.counts is some(own) and identical(own.value, counts)
  require 0 <= piece < slots - 1, 0 <= offset <= counts.bits_in(piece)
  decreases (piece, offset)
  claim leaf.rank(counts.bits_before(piece) + offset)
    == counts.ones_before(piece) + piece_rank(counts, leaf.blocks, piece, offset)

  if offset > 0 {
    rank_in_piece(leaf, counts, piece, offset - 1)
  } else if piece > 0 {
    rank_in_piece(leaf, counts, piece - 1, counts.bits_in(piece - 1))
  }
}

proof fn rank_of_run<min_size>(leaf: Leaf<min_size>, at: Int) {
  require leaf.is_run(), 0 <= at <= leaf.size
  claim leaf.rank(at) == min(at, leaf.ones)

  if at > 0 { rank_of_run(leaf, at - 1) }
}

// What the piece that has a position says about it.
proof fn read_at<min_size>(leaf: Leaf<min_size>, at: Int) {
  require 0 <= at < leaf.size
  claim if leaf.counts is some(counts) {
    piece = counts.item_at(at)
    offset = at - counts.bits_before(piece)
    piece < slots - 1
      and (leaf.blocks.size == 0 or piece < leaf.blocks.size)
      and leaf.bit_at(at) == piece_bit(counts.value, leaf.blocks, piece, offset)
      and leaf.rank(at)
        == counts.ones_before(piece) + piece_rank(counts.value, leaf.blocks, piece, offset)
  } else {
    leaf.rank(at) == min(at, leaf.ones)
  }

  if leaf.counts is some(counts) {
    piece = counts.item_at(at)
    rank_in_piece(leaf, counts.value, piece, at - counts.bits_before(piece))
  }
}

// A leaf's count of ones is the number of its bits that are set.
internal proof fn ones_are_counted<min_size>(leaf: Leaf<min_size>) {
  claim leaf.rank(leaf.size) == leaf.ones

  if leaf.counts is some(counts) {
    rank_in_piece(leaf, counts.value, slots - 2, counts.bits_in(slots - 2))
  }
}

// Cutting a piece leaves no more ones than bits on either side.
proof fn cut_in_piece<min_size>(leaf: Leaf<min_size>, counts: PieceCounts, piece: Int, at: Int) {
  require leaf.counts is some(own) and identical(own.value, counts)
  require 0 <= piece < slots - 1, counts.bits_before(piece) <= at <= counts.bits_before(piece + 1)
  claim leaf.rank(at)
    == counts.ones_before(piece)
      + piece_rank(counts, leaf.blocks, piece, at - counts.bits_before(piece))
  claim 0 <= leaf.rank(at) - counts.ones_before(piece) <= at - counts.bits_before(piece)
  claim 0 <= counts.ones_before(piece + 1) - leaf.rank(at) <= counts.bits_before(piece + 1) - at

  rank_in_piece(leaf, counts, piece, at - counts.bits_before(piece))
  if piece < leaf.blocks.size {
    block.rank_grows(leaf.blocks[piece], at - counts.bits_before(piece), counts.bits_in(piece))
  }
}

// So two packed leaves together still fit a u16.
proof fn packed_size(counts: PieceCounts, blocks: [Block]) {
  require counts_blocks(counts, blocks)
  claim counts.size() <= block.capacity * blocks.size
}

// Two new leaves can hold all the bits of a packed one.
internal proof fn fits_in_two<min_size>(leaf: Leaf<min_size>) {
  require leaf.is_packed()
  claim leaf.size <= 2 * max_fresh_size(min_size)

  if leaf.counts is some(counts) { packed_size(counts.value, leaf.blocks) }
}

// Pieces whose totals have no ones or no zeros have no such bits.
proof fn uniform_pieces(counts: PieceCounts, blocks: [Block]) {
  require blocks.size == 0 or counts_blocks(counts, blocks)
  claim if counts.count_ones() == 0 or counts.count_ones() == counts.size() {
    every i in 0..counts.size() { stored_bit(counts, blocks, i) == (counts.count_ones() > 0) }
  } by {
    prove every i in 0..counts.size() {
      stored_bit(counts, blocks, i) == (counts.count_ones() > 0)
    } by {
      piece = counts.item_at(i)
      offset = i - counts.bits_before(piece)
      if piece < blocks.size {
        block.rank_grows(blocks[piece], offset + 1, counts.bits_in(piece))
      }
    }
  }
}

proof fn uniform_range<min_size>(leaf: Leaf<min_size>, from: Int, to: Int) {
  require 0 <= from <= to
  decreases to - from

  spec ones = leaf.rank(to) - leaf.rank(from)
  claim 0 <= ones <= to - from
  claim if ones == 0 or ones == to - from {
    every i in from..to { leaf.bit_at(i) == (ones > 0) }
  }

  if from < to { uniform_range(leaf, from, to - 1) }
}

proof fn uniform_parts<min_size>(parts: [Part<min_size>]) {
  spec ones = parts.sum(part => part.leaf.rank(part.to) - part.leaf.rank(part.from))
  claim 0 <= ones <= size_of(parts)
  claim if ones == 0 or ones == size_of(parts) {
    every i in 0..size_of(parts) { bit_of_parts(parts, i) == (ones > 0) }
  }

  if parts.last() is some(last) {
    uniform_parts(parts[..parts.size - 1])
    uniform_range(last.leaf, last.from, last.to)
  }
}

proof fn bit_in_piece(counts: PieceCounts, blocks: [Block], piece: Int, offset: Int) {
  require 0 <= piece < slots - 1, 0 <= offset < counts.bits_in(piece)
  claim stored_bit(counts, blocks, counts.bits_before(piece) + offset)
    == piece_bit(counts, blocks, piece, offset)
}

// A block has the bits of its piece, and then only zeros.
proof fn block_has_piece<min_size>(leaf: Leaf<min_size>, counts: PieceCounts, piece: Int) {
  require leaf.counts is some(own) and identical(own.value, counts), 0 <= piece < leaf.blocks.size
  claim every i in 0..512 {
    block.bit_at(leaf.blocks[piece], i)
      == (i < counts.bits_in(piece) and leaf.bit_at(counts.bits_before(piece) + i))
  }
}

// A list that has the bits of a range has as many ones.
internal proof fn list_has_its_ones<min_size>(leaf: Leaf<min_size>, from: Int, bits: [Bool]) {
  require from >= 0, every i in 0..bits.size { bits[i] == leaf.bit_at(from + i) }
  claim lists.ones(bits) == leaf.rank(from + bits.size) - leaf.rank(from)

  if bits.size > 0 { list_has_its_ones(leaf, from, bits[..bits.size - 1]) }
}
