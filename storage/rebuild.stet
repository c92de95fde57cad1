// Makes new leaves from ranges of others, which is how leaves splice, split, borrow and merge.
// Whole pieces are copied as they are, so only those at the ends of a range are shifted and
// counted.

part of leaf

// A range of a leaf's bits.
pub type Part<min_size> { leaf: read Leaf<min_size>, from: Int, to: Int }

pub inline fn Leaf.part(self, from: Int, to: Int) -> Part<min_size> {
  Part { leaf: self, from, to }
}

pub inline fn Leaf.whole(self) -> Part<min_size> { @part(0, @size) }

pub inline fn Part.size(self) -> Int { @to - @from }

inline fn Part.ones(self) -> Int { @leaf.ones_up_to(@to) - @leaf.ones_up_to(@from) }

inline fn Leaf.ones_up_to(self, at: Int) -> Int {
  if at == @size { @ones } else { @ones_before(at) }
}

inline fn Part.pieces(self) -> Int {
  if @size() == 0 { return 0 }
  counts = @leaf.counts else return 1
  counts.find(@to - 1).index - counts.find(@from).index + 1
}

// Returns what's left of the part after it's cut down to a range. The range's positions count from
// the part's start, and may be outside it.
inline fn Part.within(self, from: Int, to: Int) -> Part<min_size> {
  @leaf.part(@from + from.clamp(0, @size()), @from + to.clamp(0, @size()))
}

// The bits have to fit in a packed leaf, as three times `min_size` do.
pub simd fn Leaf.of_words(source: [u64], from: Int, size: Int) -> Leaf<min_size> {
  if sparse_of_words<min_size>(source, from, size) is some(leaf) { return leaf }

  step = piece_size(min_size)
  pieces = size.ceil_div(step)
  var blocks = List<Block>()
  blocks.reserve_exact(pieces)
  for piece in 0..pieces {
    blocks.push(words.read_block(source, from + piece * step, min(step, size - piece * step)))
  }

  counts = PieceCounts.of(
    pieces,
    piece => (min(step, size - piece * step), block.count_ones(blocks[piece])),
  )
  Builder<min_size> { counts: Box.of(counts), pieces, blocks }.finish()
}

// Returns none unless the bits have few enough runs of ones to be worth listing.
inline fn sparse_of_words<min_size>(source: [u64], from: Int, size: Int) -> Leaf<min_size>? {
  most_runs = min(max_pieces(min_size) - 1, 2 + size / 64)
  if not words.has_few_runs(source, from, from + size, most_runs) { return none }

  var builder = Builder<min_size>.new(0)
  add_pieces_of(edit builder.counts.value, edit builder.pieces, source, from, from + size)
  builder.finish()
}

// Joins some parts, unless that's too much for one leaf. Under twice `min_size` never is.
pub simd fn joined<min_size>(parts: [Part<min_size>]) -> Leaf<min_size>? {
  var size = 0, ones = 0, pieces = 0, blocks = 0, packed_bits = 0, sparse_bits = 0
  for part in parts {
    if part.size() == 0 { continue }

    size += part.size()
    ones += part.ones()
    if part.leaf.is_packed() {
      blocks += part.pieces()
      packed_bits += part.size()
    } else {
      pieces += part.pieces()
      blocks += part.size().ceil_div(piece_size(min_size))
      if part.leaf.is_sparse() { sparse_bits += part.size() }
    }
  }

  if is_uniform(size, ones) { return Leaf.run(size, ones > 0) }

  if packed_bits == 0 and pieces <= max_pieces(min_size) and size <= max_sparse_size(min_size) {
    var builder = Builder<min_size>.new(0)
    for part in parts { builder.add_sparse(part) }
    return builder.finish()
  }

  // A sparse leaf that's out of pieces would rather split than be packed.
  if packed_bits == 0 or blocks > max_pieces(min_size) {
    return if size < 2 * min_size { repacked(parts, size) } else { none }
  }

  // Repacking finds out whether the bits can be sparse, so a few packed ones don't spread.
  if sparse_bits > packed_bits or is_loose(min_size, size, blocks) {
    return if size <= max_fresh_size(min_size) { repacked(parts, size) } else { none }
  }

  var builder = Builder<min_size>.new(blocks)
  for part in parts { builder.add_packed(part) }
  builder.finish()
}

pub fn concat<min_size>(parts: [Part<min_size>]) -> Leaf<min_size> {
  joined(parts) else panic("the parts fit in one leaf")
}

fn repacked<min_size>(parts: [Part<min_size>], size: Int) -> Leaf<min_size> {
  var row = words.padded_row(size), at = 0
  for part in parts {
    part.leaf.copy_to(part.from, part.to, edit row, at)
    at += part.size()
  }

  Leaf.of_words(row, 0, size)
}

pub fn Leaf.slice(self, from: Int, to: Int) -> Leaf<min_size> { concat([@part(from, to)]) }

// Removes and returns the bits from a position on.
pub fn Leaf.split_off(edit self, at: Int) -> Leaf<min_size> {
  rest = @slice(at, @size)
  self = @slice(0, at)
  rest
}

// Replaces a range with part of another leaf. If that's too much for one leaf, this one keeps the
// first bits, and the others are returned. Any of the leaves may be underfilled.
pub fn Leaf.replace(edit self, from: Int, to: Int, bits: Part<min_size>) -> List<Leaf<min_size>> {
  if to - from == bits.size() and @overwrite(from, bits) { return [] }

  (before, after) = (@part(0, from), @part(to, @size))
  if joined([before, bits, after]) is some(leaf) {
    self = leaf
    return []
  }

  end = from + bits.size()
  size = end + after.size()

  // A string that's growing at its end is likely to go on, so it leaves fuller leaves behind. The
  // new leaf is repacked, in case the bits have become sparse.
  if from == @size and bits.size() <= min_size {
    last = repacked([@part(size - min_size, from), bits], min_size)
    self = @slice(0, size - min_size)
    return [last]
  }

  cut = size / 2
  first = joined([before.within(0, cut), bits.within(0, cut - from), after.within(0, cut - end)])
  second =
    joined([before.within(cut, size), bits.within(cut - from, size), after.within(cut - end, size)])
  if take (first, second) is (some(left), some(right)) {
    self = left
    return [right]
  }

  rest = concat([after])
  self = concat([before])
  [concat([bits]), rest]
}

// Whether two neighbors shouldn't stay as they are.
pub inline fn Leaf.must_combine(self, next: Leaf<min_size>) -> Bool {
  @is_underfilled() or next.is_underfilled() or @is_same_run(next)
}

// Merges two neighbors if one leaf can hold both. Otherwise the underfilled one borrows until it
// has half as much again as it needs, or until they're even.
pub fn Leaf.combine(self, next: Leaf<min_size>) -> List<Leaf<min_size>> {
  require @must_combine(next)

  if joined([@whole(), next.whole()]) is some(merged) { return [merged] }

  enough = min(min_size + min_size / 2, (@size + next.size) / 2)
  if @is_underfilled() {
    cut = enough - @size
    [concat([@whole(), next.part(0, cut)]), next.slice(cut, next.size)]
  } else {
    cut = @size - (enough - next.size)
    [@slice(0, cut), concat([@part(cut, @size), next.whole()])]
  }
}

// Inverts every bit. A sparse leaf may then need another piece, and if it has no room, it keeps the
// first bits and returns the others.
pub simd fn Leaf.flip_all(edit self) -> Leaf<min_size>? {
  if not @is_packed() and @counts is some(counts) {
    cut = if is_full(min_size, counts.value) {
      counts.bits_before(max_pieces(min_size) / 2)
    } else {
      @size
    }

    rest = if cut < @size { flipped_sparse(@part(cut, @size)) } else { none }
    self = flipped_sparse(@part(0, cut))
    return rest
  }

  @ones = @size - @ones
  if edit @counts is some(counts) {
    counts.flip_all()
    for index, edit bits in @blocks { bits = block.flipped(bits, counts.bits_in(index)) }
  }

  none
}

// The part has to be whole pieces of a sparse leaf.
simd fn flipped_sparse<min_size>(part: Part<min_size>) -> Leaf<min_size> {
  counts = part.leaf.counts else panic("a sparse leaf has counts")
  var builder = Builder<min_size>.new(0)
  for piece in counts.find(part.from).index..=counts.find(part.to - 1).index {
    zeros = counts.bits_in(piece) - counts.ones_in(piece)
    builder.add_piece(counts.ones_in(piece), 0)
    builder.add_piece(zeros, zeros)
  }

  builder.finish()
}

// A leaf that's being put together from left to right.
type Builder<min_size> { counts: Box<PieceCounts>, pieces: Int, blocks: List<Block> }

inline fn Builder.new(most_blocks: Int) -> Builder<min_size> {
  var blocks = List<Block>()
  blocks.reserve_exact(most_blocks)
  Builder { counts: Box.of(PieceCounts.new()), pieces: 0, blocks }
}

// Returns how many more bits the last block should take.
inline fn Builder.room(self) -> Int {
  if @pieces == 0 { 0 } else { piece_size(min_size) - @counts.bits_in(@pieces - 1) }
}

inline fn Builder.add_chunk(edit self, chunk: Chunk) {
  if chunk.size <= @room() {
    edit last = @blocks[@pieces - 1]
    last = block.appended(last, @counts.bits_in(@pieces - 1), chunk.bits)
  } else {
    @blocks.push(chunk.bits)
    @pieces += 1
  }

  @counts.add(@pieces - 1, chunk.size, chunk.ones)
}

inline fn Builder.add_packed(edit self, part: Part<min_size>) {
  Part { leaf, from, to } = part
  if not leaf.is_packed() { return @add_unpacked(part) }
  counts = leaf.counts else panic("a packed leaf has counts")
  if from == to { return }

  @add_chunk(leaf.chunk_at(from, to - from))
  (first, last) = (counts.find(from).index, counts.find(to - 1))
  if last.index == first { return }

  @blocks.extend(leaf.blocks[first + 1..last.index])
  @blocks.push(block.before(leaf.blocks[last.index], to - last.start))
  @counts.append(@pieces, counts.value, first + 1, to, leaf.ones_up_to(to))
  @pieces += last.index - first
}

// Packs bits that weren't in blocks, starting with as many as the last block has room for.
inline fn Builder.add_unpacked(edit self, part: Part<min_size>) {
  var at = part.from
  while at < part.to {
    room = if @room() > 0 { @room() } else { piece_size(min_size) }
    chunk = part.leaf.chunk_at(at, min(room, part.to - at))
    @add_chunk(chunk)
    at += chunk.size
  }
}

inline fn Builder.add_piece(edit self, size: Int, ones: Int) {
  add_piece(edit @counts.value, edit @pieces, size, ones)
}

// Whether the first pieces have all the bits, and leave a slot for the total.
spec fn ends_at(counts: PieceCounts, pieces: Int) -> Bool {
  0 <= pieces < slots and counts.bits_before(pieces) == counts.size()
}

// Adds some ones and then some zeros to a sparse leaf.
inline fn add_piece(edit counts: PieceCounts, edit pieces: Int, size: Int, ones: Int) {
  proved require ends_at(counts, pieces)
    and 0 <= ones <= size
    and counts.size() + size <= u16.max_value()
  proved require pieces < slots - 1 or ones == 0
  claim has_grown(old counts, counts, size, ones) and ends_at(counts, pieces)
  claim pieces <= max(old pieces + Int(ones > 0), Int(size > 0))

  if size == 0 { return }

  pieces += Int(
    pieces == 0 or (ones > 0) & (counts.ones_in(pieces - 1) < counts.bits_in(pieces - 1))
  )
  counts.add(pieces - 1, size, ones)
}

// Adds a range of a row's bits to a sparse leaf.
inline fn add_pieces_of(
  edit counts: PieceCounts,
  edit pieces: Int,
  row: [u64],
  from: Int,
  to: Int,
) {
  proved require ends_at(counts, pieces)
    and from <= to
    and counts.size() + to - from <= u16.max_value()
  proved require max(pieces, 1) + words.runs_in(row, from, to) < slots
  claim has_grown(old counts, counts, to - from, words.ones_in(row, from, to))
    and ends_at(counts, pieces)

  var at = from
  while at < to {
    invariant from <= at <= to and (at == from or at == to or words.starts_run(row, from, at))
    invariant has_grown(old counts, counts, at - from, words.ones_in(row, from, at))
    invariant ends_at(counts, pieces)
      and pieces <= max(old pieces, 1) + words.runs_in(row, from, at)

    zeros = words.run_end(row, at, to, true)
    end = words.run_end(row, zeros, to, false)
    proof {
      words.uniform_ones(row, from, at, zeros, true)
      words.uniform_ones(row, from, zeros, end, false)
      words.runs_grow(row, from, at + 1, end)
      words.runs_grow(row, from, end, to)
    }

    add_piece(edit counts, edit pieces, end - at, zeros - at)
    at = end
  }
}

inline fn Builder.add_sparse(edit self, part: Part<min_size>) {
  Part { leaf, from, to } = part
  counts = leaf.counts else return @add_piece(part.size(), part.ones())
  if from == to { return }

  (first, last) = (counts.find(from).index, counts.find(to - 1).index)
  ones_to_end = leaf.ones_up_to(to)
  @add_piece(
    min(counts.bits_before(first + 1), to) - from,
    min(counts.ones_before(first + 1), ones_to_end) - leaf.ones_before(from),
  )
  if last == first { return }

  @counts.append(@pieces, counts.value, first + 1, to, ones_to_end)
  @pieces += last - first
}

inline fn Builder.finish(take self) -> Leaf<min_size> {
  (size, ones) = (@counts.bits_before(@pieces), @counts.ones_before(@pieces))
  if is_uniform(size, ones) { return Leaf.run(size, ones > 0) }

  @blocks.shrink_to_fit()
  Leaf { size, ones, counts: take @counts, blocks: take @blocks }
}
