// The edits that a leaf can make without being rebuilt. Each one changes nothing and returns none
// if there's no room, or if the leaf would become uniform, underfilled or loose. So the tree above
// only has to update its counts. There has to be a bit at the position.

part of leaf

// The bits and ones that an edit added, which are negative if it took some away.
pub data Change { bits: Int, ones: Int }

pub inline fn Leaf.insert(edit self, at: Int, bit: Bool) -> Change? {
  change = Change { bits: 1, ones: Int(bit) }
  edit counts = @counts else return if bit == (@ones > 0) { @apply(change) } else { none }
  if @blocks.is_empty() {
    if @size == max_sparse_size(min_size) { return none }
    return if insert_sparse(min_size, edit counts.value, at, bit) { @apply(change) } else { none }
  }

  piece = counts.find(at)
  if counts.bits_in(piece.index) == block_size(min_size) { return none }

  edit bits = @blocks[piece.index]
  bits = block.with_inserted(bits, at - piece.start, bit)
  counts.add(piece.index, 1, change.ones)
  @apply(change)
}

pub inline fn Leaf.remove(edit self, at: Int) -> Change? {
  if not @can_lose(1) { return none }

  edit counts = @counts else return @apply(Change { bits: -1, ones: -Int(@ones > 0) })
  piece = counts.find(at)
  if @blocks.is_empty() {
    lost = Int(at - piece.start < counts.ones_in(piece.index))
    if is_uniform(@size - 1, @ones - lost) { return none }

    resize_sparse(edit counts.value, piece.index, -1, -lost)
    return @apply(Change { bits: -1, ones: -lost })
  }

  edit bits = @blocks[piece.index]
  change = Change { bits: -1, ones: -Int(block.get(bits, at - piece.start)) }
  if is_uniform(@size - 1, @ones + change.ones) { return none }

  bits = block.without(bits, at - piece.start)
  counts.add(piece.index, -1, change.ones)
  @apply(change)
}

pub inline fn Leaf.insert_chunk(edit self, at: Int, chunk: Chunk) -> Change? {
  edit counts = @counts else return none
  piece = counts.find(at)
  edit bits = @blocks.get(piece.index) else return none
  if counts.bits_in(piece.index) + chunk.size > block_size(min_size) { return none }

  bits = block.with_all_inserted(bits, at - piece.start, chunk.bits, chunk.size)
  counts.add(piece.index, chunk.size, chunk.ones)
  @apply(Change { bits: chunk.size, ones: chunk.ones })
}

// Moves some bits to the end of `removed`: at least one, and at most `limit`.
pub inline fn Leaf.remove_chunk(edit self, at: Int, limit: Int, edit removed: Chunk) -> Change? {
  chunk = @chunk_at(at, limit)
  change = Change { bits: -chunk.size, ones: -chunk.ones }
  if not @can_lose(chunk.size) { return none }

  if edit @counts is some(counts) {
    if is_uniform(@size + change.bits, @ones + change.ones) { return none }

    piece = counts.find(at)
    if edit @blocks.get(piece.index) is some(bits) {
      bits = block.without_range(bits, at - piece.start, chunk.size)
      counts.add(piece.index, change.bits, change.ones)
    } else {
      resize_sparse(edit counts.value, piece.index, change.bits, change.ones)
    }
  }

  removed.append(chunk)
  @apply(change)
}

// Adds a chunk to the end of the leaf.
pub inline fn Leaf.push_chunk(edit self, chunk: Chunk) -> Change? {
  change = Change { bits: chunk.size, ones: chunk.ones }
  edit counts = @counts else {
    return if is_uniform(@size + chunk.size, @ones + chunk.ones) { @apply(change) } else { none }
  }

  if @blocks.is_empty() {
    if @size + chunk.size > max_sparse_size(min_size) { return none }
    return if push_sparse(min_size, edit counts.value, @size, chunk) {
      @apply(change)
    } else {
      none
    }
  }

  if chunk.size > block_size(min_size) or @blocks.size == max_pieces(min_size) { return none }
  if is_loose(min_size, @size + chunk.size, @blocks.size + 1) { return none }

  counts.add(@blocks.size, chunk.size, chunk.ones)
  @blocks.reserve_exact(1)
  @blocks.push(chunk.bits)
  @apply(change)
}

// Replaces as many bits as the part has. A sparse leaf or part is left to a rebuild, which is cheap
// for those, and may save the blocks.
simd fn Leaf.overwrite(edit self, at: Int, part: Part<min_size>) -> Change? {
  to = at + part.size()
  if not @is_packed() or part.leaf.is_sparse() { return none }

  change = Change { bits: 0, ones: part.ones() - @part(at, to).ones() }
  if is_uniform(@size, @ones + change.ones) { return none }

  if part.leaf.is_run() {
    same = Chunk.filled(block.capacity, part.leaf.ones > 0)
    @overwrite_blocks(at, to, _ => same.bits)
  } else {
    // The first piece may start up to a block before the range does.
    var row = words.padded_row(block.capacity + part.size())
    part.leaf.copy_to(part.from, part.to, edit row, block.capacity)
    @overwrite_blocks(
      at,
      to,
      start => words.read_block(row, block.capacity + start - at, block.capacity),
    )
  }

  @apply(change)
}

// `new_bits` gets the position where a piece starts, and returns a block that lines up with it.
inline fn Leaf.overwrite_blocks(edit self, from: Int, to: Int, new_bits: fn(Int) -> Block) {
  edit counts = @counts else panic("a packed leaf has counts")
  before = copy counts.value
  var after = copy before
  for piece in before.find(from).index..=before.find(to - 1).index {
    (start, end) = (before.bits_before(piece), before.bits_before(piece + 1))
    edit bits = @blocks[piece]
    bits = block.with_range(bits, max(from - start, 0), min(to, end) - start, new_bits(start))
    after.add(piece, 0, block.count_ones(bits) - before.ones_in(piece))
  }

  counts.value = after
}

// Replaces a bit with what `new_bit` makes of it.
pub inline fn Leaf.update(edit self, at: Int, new_bit: fn(Bool) -> Bool) -> Change? {
  edit counts = @counts else {
    return if new_bit(@ones > 0) == (@ones > 0) { Change { bits: 0, ones: 0 } } else { none }
  }

  piece = counts.find(at)
  offset = at - piece.start
  old_bit = if @blocks.is_empty() {
    offset < counts.ones_in(piece.index)
  } else {
    block.get(@blocks[piece.index], offset)
  }

  bit = new_bit(old_bit)
  change = Change { bits: 0, ones: Int(bit) - Int(old_bit) }
  if is_uniform(@size, @ones + change.ones) { return none }

  if not @blocks.is_empty() {
    edit bits = @blocks[piece.index]
    bits = block.with_bit(bits, offset, bit)
    counts.add(piece.index, 0, change.ones)
  } else if bit != old_bit and not flip_sparse(min_size, edit counts.value, piece.index, offset) {
    return none
  }

  @apply(change)
}

// Returns false if there's no room.
inline fn insert_sparse(min_size: Int, edit counts: PieceCounts, at: Int, bit: Bool) -> Bool {
  // Between two pieces, a one joins the ones of the second, and a zero the zeros of the first.
  piece = counts.find(max(at - Int(not bit), 0))
  (offset, ones) = (at - piece.start, counts.ones_in(piece.index))
  if (offset - ones) * (2 * Int(bit) - 1) <= 0 {
    counts.add(piece.index, 1, Int(bit))
    return true
  }

  // It's a one among the zeros, or a zero among the ones.
  if is_full(min_size, counts) { return false }

  counts.split(piece.index, offset, min(offset, ones))
  counts.add(piece.index + Int(bit), 1, Int(bit))
  true
}

// Returns false if there's no room.
inline fn flip_sparse(min_size: Int, edit counts: PieceCounts, piece: Int, offset: Int) -> Bool {
  ones = counts.ones_in(piece)
  was_one = offset < ones
  added = 1 - 2 * Int(was_one)

  // A new one would begin a piece here, and a new zero would end one.
  cut = offset + Int(was_one)
  if cut == ones {
    resize_sparse(edit counts, piece, 0, added)
    return true
  }

  if is_full(min_size, counts) { return false }

  counts.split(piece, cut, min(cut, ones))
  resize_sparse(edit counts, piece + Int(not was_one), 0, added)
  true
}

// Returns false if there's no room.
inline fn push_sparse(min_size: Int, edit counts: PieceCounts, size: Int, chunk: Chunk) -> Bool {
  var pieces = counts.find(size - 1).index + 1
  if is_uniform(chunk.size, chunk.ones) and pieces < max_pieces(min_size) {
    add_piece(edit counts, edit pieces, chunk.size, chunk.ones)
    return true
  }

  if not words.has_few_runs(chunk.bits, 0, chunk.size, max_pieces(min_size) - pieces) {
    return false
  }

  add_pieces_of(edit counts, edit pieces, chunk.bits, 0, chunk.size)
  true
}

// If the piece is left with no ones it joins the one before, and with no zeros the one after.
inline fn resize_sparse(edit counts: PieceCounts, piece: Int, added_bits: Int, added_ones: Int) {
  (size, ones) = (counts.bits_in(piece) + added_bits, counts.ones_in(piece) + added_ones)
  counts.add(piece, added_bits, added_ones)
  if (ones == size) | ((ones == 0) & (piece > 0)) { counts.merge(piece + Int(ones == size)) }
}

inline fn is_full(min_size: Int, counts: PieceCounts) -> Bool {
  counts.bits_in(max_pieces(min_size) - 1) > 0
}

// A leaf that's underfilled already is the root, which can be any size.
inline fn Leaf.can_lose(self, bits: Int) -> Bool {
  size = @size - bits
  (size >= min_size or @is_underfilled()) and not is_loose(min_size, size, @blocks.size)
}

inline fn Leaf.apply(edit self, change: Change) -> Change {
  @size += change.bits
  @ones += change.ones
  change
}
