// Puts a leaf together from left to right, a piece at a time.

part of leaf

internal type Builder<min_size> { counts: Box<PieceCounts>, pieces: Int, blocks: List<Block> }

internal spec fn Builder.size(self) -> Int { @counts.size() }
internal spec fn Builder.bit_at(self, at: Int) -> Bool { stored_bit(@counts.value, @blocks, at) }

internal spec fn Builder.is_sparse(self) -> Bool {
  @blocks.size == 0 and ends_at(@counts.value, @pieces)
}

internal spec fn Builder.is_packed(self) -> Bool {
  @blocks.size == @pieces and counts_blocks(@counts.value, @blocks)
}

// Whether it has an earlier builder's bits, and then those from a position in a leaf.
spec fn Builder.has_added(
  self,
  earlier: Builder<min_size>,
  leaf: Leaf<min_size>,
  from: Int,
) -> Bool {
  every i in 0..@size() {
    @bit_at(i)
      == if i < earlier.size() { earlier.bit_at(i) } else { leaf.bit_at(from + i - earlier.size()) }
  }
}

internal inline fn Builder.new(most_blocks: Int) -> Builder<min_size> {
  claim result.pieces == 0 and result.size() == 0 and result.is_sparse() and result.is_packed()

  var blocks = List<Block>()
  blocks.reserve_exact(most_blocks)
  Builder { counts: Box.of(PieceCounts.new()), pieces: 0, blocks }
}

// Returns how many more bits the last block should take.
inline fn Builder.room(self) -> Int {
  if @pieces == 0 { 0 } else { piece_size(min_size) - @counts.bits_in(@pieces - 1) }
}

inline fn Builder.add_chunk(edit self, chunk: Chunk) {
  spec fits_last = chunk.size <= (old self).room()

  proved require @is_packed() and chunk.size > 0 and (fits_last or @pieces < slots - 1)
  claim @is_packed() and @size() == (old self).size() + chunk.size
  claim @pieces == old @pieces + Int(not fits_last)
  claim @room() == (if fits_last { (old self).room() } else { piece_size(min_size) }) - chunk.size
  claim every i in 0..@size() {
    @bit_at(i)
      == if i < (old self).size() {
        (old self).bit_at(i)
      } else {
        block.bit_at(chunk.bits, i - (old self).size())
      }
  }

  if chunk.size <= @room() {
    edit last = @blocks[@pieces - 1]
    proof block.appended_holds(last, @counts.bits_in(@pieces - 1), chunk.bits, chunk.size)
    last = block.appended(last, @counts.bits_in(@pieces - 1), chunk.bits)
  } else {
    @blocks.push(chunk.bits)
    @pieces += 1
  }

  @counts.add(@pieces - 1, chunk.size, chunk.ones)
}

inline fn Builder.add_packed(edit self, part: Part<min_size>) {
  proved require @is_packed() and @pieces + blocks_for(part) < slots
  claim @is_packed() and @size() == (old self).size() + part.size()
  claim @pieces <= old @pieces + blocks_for(part)
  claim @has_added(old self, part.leaf, part.from)

  Part { leaf, from, to } = part
  if not leaf.is_packed() { return @add_unpacked(part) }
  counts = leaf.counts else panic("a packed leaf has counts")
  if from == to { return }

  @add_chunk(leaf.chunk_at(from, to - from))
  next = counts.find(from).index + 1
  if counts.bits_before(next) < to { @add_blocks(leaf, counts.value, next, to) }
}

// Copies a packed leaf's blocks from `first` on, and cuts them off at a position.
inline fn Builder.add_blocks(
  edit self,
  leaf: Leaf<min_size>,
  counts: PieceCounts,
  first: Int,
  to: Int,
) {
  spec added = counts.item_at(to - 1) - first + 1

  proved require leaf.is_packed() and leaf.counts is some(own) and identical(own.value, counts)
  proved require @is_packed() and first >= 0 and 0 < to <= leaf.size and 0 < added < slots - @pieces
  claim @is_packed() and @pieces == old @pieces + added
  claim @size() == (old self).size() + to - counts.bits_before(first)
  claim @has_added(old self, leaf, counts.bits_before(first))

  last = counts.find(to - 1)
  proof {
    packed_size(@counts.value, @blocks)
    packed_size(counts, leaf.blocks)
    cut_in_piece(leaf, counts, last.index, to)
    block.before_holds(leaf.blocks[last.index], to - last.start)
  }

  @blocks.extend(leaf.blocks[first..last.index])
  @blocks.push(block.before(leaf.blocks[last.index], to - last.start))
  @counts.append(@pieces, counts, first, to, leaf.ones_up_to(to))

  @pieces = @blocks.size

  spec kept = (old self).size()
  prove every i in 0..kept { @bit_at(i) == (old self).bit_at(i) } by {
    piece = (old self).counts.item_at(i)
    bit_in_piece(@counts.value, @blocks, piece, i - @counts.bits_before(piece))
  }

  prove every i in kept..@size() {
    @bit_at(i) == leaf.bit_at(counts.bits_before(first) + i - kept)
  } by {
    piece = @counts.item_at(i)
    offset = i - @counts.bits_before(piece)
    prove old @pieces <= piece < @pieces
    bit_in_piece(counts, leaf.blocks, piece - old @pieces + first, offset)
  }
}

// Packs bits that weren't in blocks, starting with as many as the last block has room for.
inline fn Builder.add_unpacked(edit self, part: Part<min_size>) {
  proved require not part.leaf.is_packed()
  proved require @is_packed() and @pieces + blocks_for(part) < slots
  claim @is_packed() and @size() == (old self).size() + part.size()
  claim @pieces <= old @pieces + blocks_for(part)
  claim @has_added(old self, part.leaf, part.from)

  var at = part.from
  while at < part.to {
    // Each new block but the last has been filled.
    invariant @pieces == old @pieces
      or (@pieces > old @pieces
        and 0 <= @room() < piece_size(min_size)
        and (@pieces - old @pieces) * piece_size(min_size) - @room() <= at - part.from)

    room = if @room() > 0 { @room() } else { piece_size(min_size) }
    chunk = part.leaf.chunk_at(at, min(room, part.to - at))
    @add_chunk(chunk)
    at += chunk.size
  }
}

inline fn Builder.add_piece(edit self, size: Int, ones: Int) {
  add_piece(edit @counts.value, edit @pieces, size, ones)
}

// Adds a run to a sparse leaf. It returns false if there's no room.
internal inline fn Builder.add_run(edit self, size: Int, bit: Bool) -> Bool {
  proved require @is_sparse() and 0 < size <= max_sparse_size(min_size) - @size()
  claim if result {
    @is_sparse() and @size() == (old self).size() + size and every i in 0..@size() {
      @bit_at(i) == if i < (old self).size() { (old self).bit_at(i) } else { bit }
    }
  }

  if bit and @pieces >= max_pieces(min_size) { return false }

  @add_piece(size, if bit { size } else { 0 })
  true
}

// Whether the first pieces have all the bits, and leave a slot for the total.
spec fn ends_at(counts: PieceCounts, pieces: Int) -> Bool {
  0 <= pieces < slots and counts.bits_before(pieces) == counts.size()
}

// Adds some ones and then some zeros to a sparse leaf.
inline fn add_piece(edit counts: PieceCounts, edit pieces: Int, size: Int, ones: Int) {
  proved require ends_at(counts, pieces)
    and 0 <= ones <= size
    and counts.size() + size <= u16.max_value()
  proved require pieces < slots - 1 or ones == 0
  claim has_grown(old counts, counts, size, ones) and ends_at(counts, pieces)
  claim pieces <= max(old pieces + Int(ones > 0), Int(size > 0))
  claim every i in 0..counts.size() {
    stored_bit(counts, [], i)
      == if i < (old counts).size() {
        stored_bit(old counts, [], i)
      } else {
        i - (old counts).size() < ones
      }
  }

  if size == 0 { return }

  pieces += Int(
    pieces == 0 or (ones > 0) & (counts.ones_in(pieces - 1) < counts.bits_in(pieces - 1))
  )
  counts.add(pieces - 1, size, ones)
}

// Whether a sparse leaf has kept its bits, and then has those from a position in a row.
spec fn has_added_row(before: PieceCounts, after: PieceCounts, row: [u64], from: Int) -> Bool {
  every i in 0..after.size() {
    stored_bit(after, [], i)
      == if i < before.size() {
        stored_bit(before, [], i)
      } else {
        words.bit_at(row, from + i - before.size())
      }
  }
}

// Adds a range of a row's bits to a sparse leaf.
inline fn add_pieces_of(
  edit counts: PieceCounts,
  edit pieces: Int,
  row: [u64],
  from: Int,
  to: Int,
) {
  proved require ends_at(counts, pieces)
    and from <= to
    and counts.size() + to - from <= u16.max_value()
  proved require max(pieces, 1) + words.runs_in(row, from, to) < slots
  claim has_grown(old counts, counts, to - from, words.ones_in(row, from, to))
    and ends_at(counts, pieces)
  claim has_added_row(old counts, counts, row, from)

  var at = from
  while at < to {
    invariant from <= at <= to and (at == from or at == to or words.starts_run(row, from, at))
    invariant has_grown(old counts, counts, at - from, words.ones_in(row, from, at))
    invariant ends_at(counts, pieces)
      and pieces <= max(old pieces, 1) + words.runs_in(row, from, at)

    zeros = words.run_end(row, at, to, true)
    end = words.run_end(row, zeros, to, false)
    proof {
      words.uniform_ones(row, from, at, zeros, true)
      words.runs_grow(row, from, at + 1, end)
    }

    add_piece(edit counts, edit pieces, end - at, zeros - at)
    at = end
  }
}

inline fn Builder.add_sparse(edit self, part: Part<min_size>) {
  proved require @is_sparse() and has_no_blocks(part)
  proved require @pieces + pieces_in(part) < slots and @size() + part.size() <= u16.max_value()
  claim @is_sparse() and @size() == (old self).size() + part.size()
  claim @pieces <= old @pieces + pieces_in(part)
  claim @has_added(old self, part.leaf, part.from)

  Part { leaf, from, to } = part
  counts = leaf.counts else return @add_piece(part.size(), part.ones())
  if from == to { return }

  (first, last) = (counts.find(from).index, counts.find(to - 1).index)

  ones_to_end = leaf.ones_up_to(to)
  @add_piece(
    min(counts.bits_before(first + 1), to) - from,
    min(counts.ones_before(first + 1), ones_to_end) - leaf.ones_before(from),
  )
  if last == first { return }

  @counts.append(@pieces, counts.value, first + 1, to, ones_to_end)
  @pieces += last - first
}

internal inline fn Builder.finish(take self) -> Leaf<min_size> {
  proved require @is_sparse() or (@is_packed() and fills_blocks(@size(), @pieces))
  claim result.size == @size() and every i in 0..@size() { result.bit_at(i) == @bit_at(i) }

  proof uniform_pieces(@counts.value, @blocks)
  (size, ones) = (@counts.bits_before(@pieces), @counts.ones_before(@pieces))
  if is_uniform(size, ones) { return Leaf.run(size, ones > 0) }

  @blocks.shrink_to_fit()
  Leaf { size, ones, counts: take @counts, blocks: take @blocks }
}
