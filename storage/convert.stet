// Makes a leaf from plain words or blocks, and lists its runs in place of packing them if it can.

part of leaf

internal simd fn Leaf.of_words(source: [u64], from: Int, size: Int) -> Leaf<min_size> {
  proved require 0 <= size <= max_fresh_size(min_size)
  claim result.size == size
    and every i in 0..size { result.bit_at(i) == words.bit_at(source, from + i) }

  if sparse_of_words<min_size>(source, from, size) is some(leaf) { return leaf }

  step = piece_size(min_size)
  pieces = size.ceil_div(step)
  var blocks = List<Block>(), items = [Item {}; slots]
  blocks.reserve_exact(pieces)
  for piece in 0..pieces {
    invariant blocks.size == piece and are_fresh<min_size>(blocks, items, size, piece)

    count = min(step, size - piece * step)
    bits = words.read_block(source, from + piece * step, count)
    blocks.push(bits)
    items[piece] = item_of(bits, count)
  }

  packed_of<min_size>(blocks, items, size)
}

// The most runs of ones that are worth listing, in place of packing so many bits. One piece is
// kept for any zeros before the first run.
inline fn most_runs(min_size: Int, size: Int) -> Int {
  min(max_pieces(min_size) - 1, 2 + size / 64)
}

// Returns none unless the bits have few enough runs of ones to be worth listing.
inline fn sparse_of_words<min_size>(source: [u64], from: Int, size: Int) -> Leaf<min_size>? {
  proved require 0 <= size <= max_sparse_size(min_size)
  claim if result is some(leaf) {
    leaf.size == size and every i in 0..size { leaf.bit_at(i) == words.bit_at(source, from + i) }
  }

  if not words.has_few_runs(source, from, from + size, most_runs(min_size, size)) { return none }

  var builder = Builder<min_size>.new(0)
  add_pieces_of(edit builder.counts.value, edit builder.pieces, source, from, from + size)
  builder.finish()
}

// Returns the leaf that `of_words` would, for bits that are laid out like its blocks. It keeps the
// list, which mustn't have spare capacity.
internal inline fn Leaf.of_blocks(take blocks: List<Block>, size: Int) -> Leaf<min_size> {
  proved require 0 <= size <= max_fresh_size(min_size)
    and blocks.size == blocks_needed(min_size, size)
  proved require every k in 0..blocks.size {
    block.ends_by(blocks[k], min(piece_size(min_size), size - k * piece_size(min_size)))
  }

  claim result.size == size
  claim every i in 0..size {
    result.bit_at(i) == block.bit_at(blocks[i / piece_size(min_size)], i % piece_size(min_size))
  }

  step = piece_size(min_size)
  var items = [Item {}; slots], runs = 0
  for piece, bits in blocks {
    // This is what `packed_of` needs once every block is counted.
    invariant are_fresh<min_size>(blocks, items, size, piece)

    items[piece] = item_of(bits, min(step, size - piece * step))

    // This misses a run that starts a block, so it only rules out that there are few.
    if runs <= most_runs(min_size, size) { runs += later_runs(bits) }
  }

  leaf = packed_of<min_size>(blocks, items, size)
  if leaf.is_run() or runs > most_runs(min_size, size) { return leaf }
  repacked([leaf.whole()], size)
}

// Whether the first blocks of a new leaf have their share of its bits, and the items count them.
spec fn are_fresh<min_size>(blocks: [Block], items: [Item], size: Int, count: Int) -> Bool {
  every i in 0..count {
    items[i].bits == min(piece_size(min_size), size - i * piece_size(min_size))
      and block.holds(blocks[i], items[i].bits, items[i].ones)
  }
}

inline fn item_of(bits: Block, size: block.Count) -> Item {
  proved require block.ends_by(bits, size)
  claim result.bits == size and block.holds(bits, size, result.ones)

  proof block.holds_its_ones(bits, size)

  Item { bits: size, ones: block.count_ones(bits) }
}

// Makes a packed leaf of some new blocks, or a run if their bits are all the same. The caller
// counts each block while it has it at hand, which saves a second pass.
inline fn packed_of<min_size>(
  take blocks: List<Block>,
  items: [Item; slots],
  size: Int,
) -> Leaf<min_size> {
  spec step = piece_size(min_size)

  proved require 0 <= size <= max_fresh_size(min_size)
    and blocks.size == blocks_needed(min_size, size)
  proved require are_fresh<min_size>(blocks, items, size, blocks.size)
  claim result.size == size
  claim every i in 0..size { result.bit_at(i) == block.bit_at(blocks[i / step], i % step) }

  prove every i in 0..blocks.size + 1 { sum_of_bits(items[..i]) == min(i * step, size) }
  counts = PieceCounts.of(items[..blocks.size])

  prove every i in 0..size {
    stored_bit(counts, blocks, i) == block.bit_at(blocks[i / step], i % step)
  } by {
    bit_in_piece(counts, blocks, i / step, i % step)
  }

  ones = counts.ones_before(slots - 1)
  proof uniform_pieces(counts, blocks)
  if is_uniform(size, ones) { return Leaf.run(size, ones > 0) }

  Leaf { size, ones, counts: Box.of(counts), blocks }
}

// Counts a block's runs of ones, apart from one that starts it.
inline fn later_runs(bits: Block) -> Int { block.count_ones(block.run_starts(bits, true)) }
