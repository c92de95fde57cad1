// Inverts all of a leaf's bits.

part of leaf

// Inverts every bit. A sparse leaf may then need another piece, and if it has no room, it keeps the
// first bits and returns the others.
internal simd fn Leaf.flip_all(edit self) -> Leaf<min_size>? {
  if not @is_packed() and @counts is some(counts) {
    cut = if is_full(min_size, counts.value) {
      counts.bits_before(max_pieces(min_size) / 2)
    } else {
      @size
    }

    prove cut == 0 or counts.item_at(cut - 1) < slots - 2
    prove cut == @size or counts.item_at(cut) > 0
    rest = if cut < @size { flipped_sparse(@part(cut, @size)) } else { none }
    self = flipped_sparse(@part(0, cut))
    return rest
  }

  @ones = @size - @ones
  if edit @counts is some(counts) { flip_packed(edit counts.value, edit @blocks) }

  none
}

inline fn flip_packed(edit counts: PieceCounts, edit blocks: [Block]) {
  proved require counts_blocks(counts, blocks)
  claim counts_blocks(counts, blocks) and counts.size() == (old counts).size()
  claim counts.count_ones() == counts.size() - (old counts).count_ones()

  counts.flip_all()
  for piece in 0..blocks.size {
    proof block.flipped_holds(blocks[piece], counts.bits_in(piece))
    blocks[piece] = block.flipped(blocks[piece], counts.bits_in(piece))
  }
}

// The part has to be whole pieces of a sparse leaf. Inverting them takes one more.
simd fn flipped_sparse<min_size>(part: Part<min_size>) -> Leaf<min_size> {
  require part.size() > 0

  proved require pieces_in(part) < slots - 1

  counts = part.leaf.counts else panic("a sparse leaf has counts")
  var builder = Builder<min_size>.new(0)
  first = counts.find(part.from).index
  for piece in first..counts.find(part.to - 1).index + 1 {
    invariant builder.is_sparse() and builder.pieces <= piece - first + 1
    invariant builder.size() == counts.bits_before(piece) - counts.bits_before(first)

    zeros = counts.bits_in(piece) - counts.ones_in(piece)
    builder.add_piece(counts.ones_in(piece), 0)
    builder.add_piece(zeros, zeros)
  }

  builder.finish()
}
