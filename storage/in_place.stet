// The edits that a leaf can make without being rebuilt. Each one changes nothing and returns none
// if there's no room, or if the leaf would become uniform, underfilled or loose. So the tree above
// only has to update its counts.

part of leaf

// The bits and ones that an edit added, which are negative if it took some away. If it may have
// left slack, `slack_offset` is where in the leaf it was made.
internal data Change { bits: Int, ones: Int, slack_offset: Int? = none }

// What the tree relies on after each of these edits: the change that's reported is the one that was
// made, a leaf that was full enough still is, and it hasn't become a run or stopped being one.
internal spec fn is_reported<min_size>(
  before: Leaf<min_size>,
  after: Leaf<min_size>,
  made: Change?,
) -> Bool {
  change = made else return identical(after, before)
  after.size == before.size + change.bits
    and after.ones == before.ones + change.ones
    and (after.size >= min_size or before.size < min_size)
    and after.is_run() == before.is_run()
}

internal inline fn Leaf.insert(edit self, at: Int, bit: Bool) -> Change? {
  require 0 <= at < @size

  claim is_reported(old self, self, result)

  change = Change { bits: 1, ones: Int(bit) }
  edit counts = @counts
    else return if bit == (@ones > 0) { change.add_to(edit @size, edit @ones) } else { none }
  if @blocks.is_empty() {
    if @size == max_sparse_size(min_size) { return none }
    return if insert_sparse<min_size>(edit counts.value, at, bit) {
      change.add_to(edit @size, edit @ones)
    } else {
      none
    }
  }

  piece = counts.find(at)
  if counts.bits_in(piece.index) == block_size(min_size) { return none }

  edit bits = @blocks[piece.index]
  proof block.with_inserted_holds(bits, counts.bits_in(piece.index), at - piece.start, bit)
  bits = block.with_inserted(bits, at - piece.start, bit)
  counts.add(piece.index, 1, change.ones)
  change.add_to(edit @size, edit @ones)
}

internal inline fn Leaf.remove(edit self, at: Int) -> Change? {
  require 0 <= at < @size

  claim is_reported(old self, self, result)

  if not @can_lose(1) { return none }

  edit counts =
    @counts else return Change { bits: -1, ones: -Int(@ones > 0) }.add_to(edit @size, edit @ones)
  piece = counts.find(at)
  if @blocks.is_empty() {
    lost = Int(at - piece.start < counts.ones_in(piece.index))
    if is_uniform(@size - 1, @ones - lost) { return none }

    resize_sparse(edit counts.value, piece.index, -1, -lost)
    return Change { bits: -1, ones: -lost }.add_to(edit @size, edit @ones)
  }

  edit bits = @blocks[piece.index]
  change = Change { bits: -1, ones: -Int(block.get(bits, at - piece.start)) }
  if is_uniform(@size - 1, @ones + change.ones) { return none }

  proof block.without_holds(bits, counts.bits_in(piece.index), at - piece.start)
  bits = block.without(bits, at - piece.start)
  counts.add(piece.index, -1, change.ones)
  change.add_to(edit @size, edit @ones)
}

internal inline fn Leaf.insert_chunk(edit self, at: Int, chunk: Chunk) -> Change? {
  require 0 <= at < @size

  claim is_reported(old self, self, result)

  edit counts = @counts else return none
  piece = counts.find(at)
  edit bits = @blocks.get(piece.index) else return none
  if counts.bits_in(piece.index) + chunk.size > block_size(min_size) { return none }

  proof block.with_all_inserted_holds(
    bits,
    counts.bits_in(piece.index),
    at - piece.start,
    chunk.bits,
    chunk.size,
  )
  bits = block.with_all_inserted(bits, at - piece.start, chunk.bits, chunk.size)
  counts.add(piece.index, chunk.size, chunk.ones)
  Change { bits: chunk.size, ones: chunk.ones }.add_to(edit @size, edit @ones)
}

// Moves some bits to the end of `removed`: at least one, and at most `limit`.
internal inline fn Leaf.remove_chunk(
  edit self,
  at: Int,
  limit: Int,
  edit removed: Chunk,
) -> Change? {
  require 0 <= at < @size, 0 < limit < block.capacity

  claim is_reported(old self, self, result)

  chunk = @chunk_at(at, limit)
  change = Change { bits: -chunk.size, ones: -chunk.ones }
  if not @can_lose(chunk.size) { return none }

  proof if @counts is some(counts) {
    cut_in_piece(self, counts.value, counts.item_at(at), at)
    cut_in_piece(self, counts.value, counts.item_at(at), at + chunk.size)
  }

  if edit @counts is some(counts) {
    if is_uniform(@size + change.bits, @ones + change.ones) { return none }

    piece = counts.find(at)
    if edit @blocks.get(piece.index) is some(bits) {
      proof block.without_range_holds(
        bits,
        counts.bits_in(piece.index),
        at - piece.start,
        chunk.size,
      )
      bits = block.without_range(bits, at - piece.start, chunk.size)
      counts.add(piece.index, change.bits, change.ones)
    } else {
      resize_sparse(edit counts.value, piece.index, change.bits, change.ones)
    }
  }

  removed.append(chunk)
  made = change.add_to(edit @size, edit @ones)
  Change { ..made, slack_offset: if @is_no_denser_before(at, removed) { at } else { none } }
}

// Adds a chunk to the end of the leaf.
internal inline fn Leaf.push_chunk(edit self, chunk: Chunk) -> Change? {
  claim is_reported(old self, self, result)

  change = Change { bits: chunk.size, ones: chunk.ones }
  edit counts = @counts else {
    return if is_uniform(@size + chunk.size, @ones + chunk.ones) {
      change.add_to(edit @size, edit @ones)
    } else {
      none
    }
  }

  if @blocks.is_empty() {
    if @size + chunk.size > max_sparse_size(min_size) { return none }
    return if push_sparse<min_size>(edit counts.value, @size, chunk) {
      change.add_to(edit @size, edit @ones)
    } else {
      none
    }
  }

  if chunk.size > block_size(min_size) or @blocks.size == max_pieces(min_size) { return none }
  if is_loose(min_size, @size + chunk.size, @blocks.size + 1) { return none }

  counts.add(@blocks.size, chunk.size, chunk.ones)
  @blocks.reserve_exact(1)
  @blocks.push(chunk.bits)
  change.add_to(edit @size, edit @ones)
}

// Replaces as many bits as the part has. It returns false for a sparse leaf or part, since a
// rebuild is cheap for those, and may save the blocks. Unlike the other edits, it may leave a run.
simd fn Leaf.overwrite(edit self, at: Int, part: Part<min_size>) -> Bool {
  proved require 0 <= at and at + part.size() <= @size
  claim @size == old @size and (result or identical(self, old self))

  to = at + part.size()
  if not @is_packed() or part.leaf.is_sparse() { return false }
  if at == to { return true }

  if part.leaf.is_run() {
    same = Chunk.filled(block.capacity, part.leaf.ones > 0)
    @overwrite_blocks(at, to, _ => same.bits)
  } else {
    // The first piece may start up to a block before the range does.
    var row = words.padded_row(block.capacity + part.size())
    part.leaf.copy_to(part.from, part.to, edit row, block.capacity)
    @overwrite_blocks(
      at,
      to,
      start => words.read_block(row, block.capacity + start - at, block.capacity),
    )
  }

  true
}

// `new_bits` gets the position where a piece starts, and returns a block that lines up with it.
inline fn Leaf.overwrite_blocks(edit self, from: Int, to: Int, new_bits: fn(Int) -> Block) {
  proved require 0 <= from < to <= @size and @is_packed()
  claim @size == old @size

  edit counts = @counts else panic("a packed leaf has counts")
  before = copy counts.value
  var after = copy before
  for piece in before.find(from).index..before.find(to - 1).index + 1 {
    invariant @blocks.size == (old @blocks).size and counts_blocks(after, @blocks)
    invariant every i in 0..slots { after.bits_before(i) == before.bits_before(i) }

    (start, end) = (before.bits_before(piece), before.bits_before(piece + 1))
    (first, last, other) = (max(from - start, 0), min(to, end) - start, new_bits(start))
    edit bits = @blocks[piece]
    proof block.with_range_holds(bits, end - start, first, last, other)
    bits = block.with_range(bits, first, last, other)
    after.add(piece, 0, block.count_ones(bits) - before.ones_in(piece))
  }

  counts.value = after
  @ones = after.ones_before(slots - 1)
  if is_uniform(@size, @ones) { self = Leaf.run(@size, @ones > 0) }
}

// Replaces a bit with what `new_bit` makes of it.
internal inline fn Leaf.update(edit self, at: Int, new_bit: fn(Bool) -> Bool) -> Change? {
  require 0 <= at < @size

  claim is_reported(old self, self, result)

  edit counts = @counts else {
    return if new_bit(@ones > 0) == (@ones > 0) { Change { bits: 0, ones: 0 } } else { none }
  }

  piece = counts.find(at)
  offset = at - piece.start
  old_bit = if @blocks.is_empty() {
    offset < counts.ones_in(piece.index)
  } else {
    block.get(@blocks[piece.index], offset)
  }

  bit = new_bit(old_bit)
  change = Change { bits: 0, ones: Int(bit) - Int(old_bit) }
  if is_uniform(@size, @ones + change.ones) { return none }

  if not @blocks.is_empty() {
    edit bits = @blocks[piece.index]
    proof block.with_bit_holds(bits, counts.bits_in(piece.index), offset, bit)
    bits = block.with_bit(bits, offset, bit)
    counts.add(piece.index, 0, change.ones)
  } else if bit != old_bit and not flip_sparse<min_size>(edit counts.value, piece.index, offset) {
    return none
  }

  change.add_to(edit @size, edit @ones)
}

spec fn has_grown(before: PieceCounts, after: PieceCounts, bits: Int, ones: Int) -> Bool {
  after.size() == before.size() + bits and after.count_ones() == before.count_ones() + ones
}

// Returns false if there's no room.
inline fn insert_sparse<min_size>(edit counts: PieceCounts, at: Int, bit: Bool) -> Bool {
  proved require 0 <= at < counts.size() < u16.max_value()
  claim if result {
    has_grown(old counts, counts, 1, Int(bit))
  } else {
    identical(counts, old counts)
  }

  // Between two pieces, a one joins the ones of the second, and a zero the zeros of the first.
  piece = counts.find(max(at - Int(not bit), 0))
  (offset, ones) = (at - piece.start, counts.ones_in(piece.index))
  if (offset - ones) * (2 * Int(bit) - 1) <= 0 {
    counts.add(piece.index, 1, Int(bit))
    return true
  }

  // It's a one among the zeros, or a zero among the ones.
  if is_full(min_size, counts) { return false }

  counts.split(piece.index, offset, min(offset, ones))
  counts.add(piece.index + Int(bit), 1, Int(bit))
  true
}

// Returns false if there's no room.
inline fn flip_sparse<min_size>(edit counts: PieceCounts, piece: Int, offset: Int) -> Bool {
  proved require 0 <= piece < slots - 1 and 0 <= offset < counts.bits_in(piece)
  claim if result {
    has_grown(old counts, counts, 0, if offset < (old counts).ones_in(piece) { -1 } else { 1 })
  } else {
    identical(counts, old counts)
  }

  ones = counts.ones_in(piece)
  was_one = offset < ones
  added = 1 - 2 * Int(was_one)

  // A new one would begin a piece here, and a new zero would end one.
  cut = offset + Int(was_one)
  if cut == ones {
    resize_sparse(edit counts, piece, 0, added)
    return true
  }

  if is_full(min_size, counts) { return false }

  counts.split(piece, cut, min(cut, ones))
  resize_sparse(edit counts, piece + Int(not was_one), 0, added)
  true
}

// Returns false if there's no room.
inline fn push_sparse<min_size>(edit counts: PieceCounts, size: Int, chunk: Chunk) -> Bool {
  proved require 0 < size and size == counts.size() and size + chunk.size <= u16.max_value()
  claim if result {
    has_grown(old counts, counts, chunk.size, chunk.ones)
  } else {
    identical(counts, old counts)
  }

  var pieces = counts.find(size - 1).index + 1
  if is_uniform(chunk.size, chunk.ones) and pieces < max_pieces(min_size) {
    add_piece(edit counts, edit pieces, chunk.size, chunk.ones)
    return true
  }

  if not words.has_few_runs(chunk.bits, 0, chunk.size, max_pieces(min_size) - pieces) {
    return false
  }

  add_pieces_of(edit counts, edit pieces, chunk.bits, 0, chunk.size)
  true
}

// If the piece is left with no ones it joins the one before, and with no zeros the one after.
inline fn resize_sparse(edit counts: PieceCounts, piece: Int, added_bits: Int, added_ones: Int) {
  proved require 0 <= piece < slots - 1 and added_bits <= 0
  proved require 0 <= counts.ones_in(piece) + added_ones <= counts.bits_in(piece) + added_bits
  claim has_grown(old counts, counts, added_bits, added_ones)

  (size, ones) = (counts.bits_in(piece) + added_bits, counts.ones_in(piece) + added_ones)
  counts.add(piece, added_bits, added_ones)
  if (ones == size) | ((ones == 0) & (piece > 0)) { counts.merge(piece + Int(ones == size)) }
}

inline fn is_full(min_size: Int, counts: PieceCounts) -> Bool {
  counts.bits_in(max_pieces(min_size) - 1) > 0
}

// A leaf that's underfilled already is the root, which can be any size.
inline fn Leaf.can_lose(self, bits: Int) -> Bool {
  size = @size - bits
  (size >= min_size or @is_underfilled()) and not is_loose(min_size, size, @blocks.size)
}

// It can't take the leaf, whose claims don't hold again until this is done.
inline fn Change.add_to(self, edit size: Int, edit ones: Int) -> Change {
  size += @bits
  ones += @ones
  self
}
