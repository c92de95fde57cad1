// Lemmas that tie a leaf's totals to its bits.

part of leaf

spec fn piece_rank(counts: PieceCounts, blocks: [Block], piece: Int, offset: Int) -> Int {
  require 0 <= piece < slots - 1

  if piece < blocks.size {
    block.rank(blocks[piece], offset)
  } else {
    min(offset, counts.ones_in(piece))
  }
}

proof fn rank_in_piece<min_size>(
  leaf: Leaf<min_size>,
  counts: PieceCounts,
  piece: Int,
  offset: Int,
) {
  require leaf.counts is some(own) and identical(own.value, counts)
  require 0 <= piece < slots - 1, 0 <= offset <= counts.bits_in(piece)
  decreases (piece, offset)
  claim leaf.rank(counts.bits_before(piece) + offset)
    == counts.ones_before(piece) + piece_rank(counts, leaf.blocks, piece, offset)

  if offset > 0 {
    rank_in_piece(leaf, counts, piece, offset - 1)
  } else if piece > 0 {
    rank_in_piece(leaf, counts, piece - 1, counts.bits_in(piece - 1))
  }
}

proof fn rank_of_run<min_size>(leaf: Leaf<min_size>, at: Int) {
  require leaf.is_run(), 0 <= at <= leaf.size
  claim leaf.rank(at) == min(at, leaf.ones)

  if at > 0 { rank_of_run(leaf, at - 1) }
}

// What the piece that has a position says about it.
proof fn read_at<min_size>(leaf: Leaf<min_size>, at: Int) {
  require 0 <= at < leaf.size
  claim if leaf.counts is some(counts) {
    piece = counts.item_at(at)
    offset = at - counts.bits_before(piece)
    piece < slots - 1
      and (leaf.blocks.size == 0 or piece < leaf.blocks.size)
      and leaf.bit_at(at) == piece_bit(counts.value, leaf.blocks, piece, offset)
      and leaf.rank(at)
        == counts.ones_before(piece) + piece_rank(counts.value, leaf.blocks, piece, offset)
  } else {
    leaf.rank(at) == min(at, leaf.ones)
  }

  if leaf.counts is some(counts) {
    piece = counts.item_at(at)
    rank_in_piece(leaf, counts.value, piece, at - counts.bits_before(piece))
  }
}

// A leaf's count of ones is the number of its bits that are set.
internal proof fn ones_are_counted<min_size>(leaf: Leaf<min_size>) {
  claim leaf.rank(leaf.size) == leaf.ones

  if leaf.counts is some(counts) {
    rank_in_piece(leaf, counts.value, slots - 2, counts.bits_in(slots - 2))
  }
}

// Cutting a piece leaves no more ones than bits on either side.
proof fn cut_in_piece<min_size>(leaf: Leaf<min_size>, counts: PieceCounts, piece: Int, at: Int) {
  require leaf.counts is some(own) and identical(own.value, counts)
  require 0 <= piece < slots - 1, counts.bits_before(piece) <= at <= counts.bits_before(piece + 1)
  claim leaf.rank(at)
    == counts.ones_before(piece)
      + piece_rank(counts, leaf.blocks, piece, at - counts.bits_before(piece))
  claim 0 <= leaf.rank(at) - counts.ones_before(piece) <= at - counts.bits_before(piece)
  claim 0 <= counts.ones_before(piece + 1) - leaf.rank(at) <= counts.bits_before(piece + 1) - at

  rank_in_piece(leaf, counts, piece, at - counts.bits_before(piece))
  if piece < leaf.blocks.size {
    block.rank_grows(leaf.blocks[piece], at - counts.bits_before(piece), counts.bits_in(piece))
  }
}

// So two packed leaves together still fit a u16.
proof fn packed_size(counts: PieceCounts, blocks: [Block]) {
  require counts_blocks(counts, blocks)
  claim counts.size() <= block.capacity * blocks.size
}
