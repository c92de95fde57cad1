// Makes new leaves from ranges of others, which is how leaves splice, split, borrow and merge.
// Whole pieces are copied as they are, so only those at the ends of a range are shifted and
// counted.

part of leaf

// A range of a leaf's bits.
internal type Part<min_size> { leaf: read Leaf<min_size>, from: Int, to: Int }
  claim 0 <= @from <= @to <= @leaf.size

internal inline fn Leaf.part(self, from: Int, to: Int) -> Part<min_size> {
  require 0 <= from <= to <= @size

  Part { leaf: self, from, to }
}

internal inline fn Leaf.whole(self) -> Part<min_size> { @part(0, @size) }

internal inline fn Part.size(self) -> Int { @to - @from }

internal inline fn Part.ones(self) -> Int { @leaf.ones_up_to(@to) - @leaf.ones_up_to(@from) }

inline fn Leaf.ones_up_to(self, at: Int) -> Int {
  proved require 0 <= at <= @size
  claim result == @rank(at)

  proof ones_are_counted(self)

  if at == @size { @ones } else { @ones_before(at) }
}

inline fn Part.pieces(self) -> Int {
  claim result == pieces_in(self)

  if @size() == 0 { return 0 }
  counts = @leaf.counts else return 1
  counts.find(@to - 1).index - counts.find(@from).index + 1
}

spec fn pieces_in<min_size>(part: Part<min_size>) -> Int {
  claim 0 <= result < slots and (part.leaf.blocks.size == 0 or result <= part.leaf.blocks.size)

  if part.from == part.to { return 0 }
  counts = part.leaf.counts else return 1
  counts.item_at(part.to - 1) - counts.item_at(part.from) + 1
}

// The most blocks that a part adds to a packed leaf.
spec fn blocks_for<min_size>(part: Part<min_size>) -> Int {
  claim result >= 0

  if part.leaf.blocks.size > 0 {
    pieces_in(part)
  } else {
    (part.to - part.from).ceil_div(piece_size(min_size))
  }
}

internal spec fn size_of<min_size>(parts: [Part<min_size>]) -> Int {
  parts.sum(part => part.to - part.from)
}

// The bits of some parts, one after another.
internal spec fn bit_of_parts<min_size>(parts: [Part<min_size>], at: Int) -> Bool {
  last = parts.last() else return false
  earlier = parts[..parts.size - 1]
  if at < size_of(earlier) {
    bit_of_parts(earlier, at)
  } else {
    last.leaf.bit_at(last.from + at - size_of(earlier))
  }
}

internal spec fn Leaf.has_bits_of(self, parts: [Part<min_size>]) -> Bool {
  @size == size_of(parts) and every i in 0..@size { @bit_at(i) == bit_of_parts(parts, i) }
}

// Returns what's left of the part after it's cut down to a range. The range's positions count from
// the part's start, and may be outside it.
inline fn Part.within(self, from: Int, to: Int) -> Part<min_size> {
  @leaf.part(@from + from.clamp(0, @size()), @from + to.clamp(0, @size()))
}

internal simd fn Leaf.of_words(source: [u64], from: Int, size: Int) -> Leaf<min_size> {
  proved require 0 <= size <= max_fresh_size(min_size)
  claim result.size == size
    and every i in 0..size { result.bit_at(i) == words.bit_at(source, from + i) }

  if sparse_of_words<min_size>(source, from, size) is some(leaf) { return leaf }

  step = piece_size(min_size)
  pieces = size.ceil_div(step)
  var blocks = List<Block>(), items = [Item {}; slots]
  blocks.reserve_exact(pieces)
  for piece in 0..pieces {
    invariant blocks.size == piece
    invariant every i in 0..piece { items[i].bits == min(step, size - i * step) }

    count = min(step, size - piece * step)
    bits = words.read_block(source, from + piece * step, count)
    proof block.holds_its_ones(bits, count)
    blocks.push(bits)
    items[piece] = Item { bits: count, ones: block.count_ones(bits) }
  }

  prove every i in 0..pieces + 1 { sum_of_bits(items[..i]) == min(i * step, size) }
  counts = PieceCounts.of(items[..pieces])
  prove every i in 0..pieces {
    counts.bits_in(i) == items[i].bits and counts.ones_in(i) == items[i].ones
  }

  prove every i in 0..size {
    stored_bit(counts, blocks, i) == words.bit_at(source, from + i)
  } by {
    bit_in_piece(counts, blocks, i / step, i % step)
  }

  Builder<min_size> { counts: Box.of(counts), pieces, blocks }.finish()
}

// The most runs of ones that are worth listing, in place of packing so many bits.
inline fn most_runs(min_size: Int, size: Int) -> Int {
  min(max_pieces(min_size) - 1, 2 + size / 64)
}

// Returns none unless the bits have few enough runs of ones to be worth listing.
inline fn sparse_of_words<min_size>(source: [u64], from: Int, size: Int) -> Leaf<min_size>? {
  proved require 0 <= size <= max_sparse_size(min_size)
  claim if result is some(leaf) {
    leaf.size == size and every i in 0..size { leaf.bit_at(i) == words.bit_at(source, from + i) }
  }

  if not words.has_few_runs(source, from, from + size, most_runs(min_size, size)) { return none }

  var builder = Builder<min_size>.new(0)
  add_pieces_of(edit builder.counts.value, edit builder.pieces, source, from, from + size)
  builder.finish()
}

// Returns the leaf that `of_words` would, for bits that are laid out like its blocks. It keeps the
// list, which mustn't have spare capacity.
internal inline fn Leaf.of_blocks(take blocks: List<Block>, size: Int) -> Leaf<min_size> {
  proved require 0 <= size <= max_fresh_size(min_size)
    and blocks.size == blocks_needed(min_size, size)
  proved require every k in 0..blocks.size {
    block.ends_by(blocks[k], min(piece_size(min_size), size - k * piece_size(min_size)))
  }

  claim result.size == size
  claim every i in 0..size {
    result.bit_at(i) == block.bit_at(blocks[i / piece_size(min_size)], i % piece_size(min_size))
  }

  step = piece_size(min_size)
  var items = [Item {}; slots], runs = 0
  for piece, bits in blocks {
    invariant every i in 0..piece {
      items[i].bits == min(step, size - i * step)
        and block.holds(blocks[i], items[i].bits, items[i].ones)
    }

    proof block.holds_its_ones(bits, min(step, size - piece * step))
    items[piece] = Item { bits: min(step, size - piece * step), ones: block.count_ones(bits) }

    // This misses a run that starts a block, so it only rules out that there are few.
    if runs <= most_runs(min_size, size) { runs += later_runs(bits) }
  }

  prove every i in 0..blocks.size + 1 { sum_of_bits(items[..i]) == min(i * step, size) }
  counts = PieceCounts.of(items[..blocks.size])
  prove every i in 0..blocks.size {
    counts.bits_in(i) == items[i].bits and counts.ones_in(i) == items[i].ones
  }

  prove every i in 0..size {
    stored_bit(counts, blocks, i) == block.bit_at(blocks[i / step], i % step)
  } by {
    bit_in_piece(counts, blocks, i / step, i % step)
  }

  ones = counts.ones_before(slots - 1)
  proof uniform_pieces(counts, blocks)
  if is_uniform(size, ones) { return Leaf.run(size, ones > 0) }

  leaf = Leaf<min_size> { size, ones, counts: Box.of(counts), blocks }
  if runs > most_runs(min_size, size) { leaf } else { repacked([leaf.whole()], size) }
}

// Joins some parts, unless that's too much for one leaf. The result is only packed if it has dense
// bits or is underfilled, unless the caller may leave it with slack, which slack.stet explains.
internal simd fn joined<min_size>(
  parts: [Part<min_size>],
  may_leave_slack: Bool = false,
) -> Leaf<min_size>? {
  claim if result is some(leaf) { leaf.has_bits_of(parts) } else { not surely_fit(parts) }

  Needs { size, ones, pieces, blocks, packed_bits, sparse_bits } = needs_of(parts)
  proof if parts is [part] and part.leaf.is_run() { rank_of_run(part.leaf, part.from) }

  proof uniform_parts(parts)
  if is_uniform(size, ones) { return Leaf.run(size, ones > 0) }

  if packed_bits == 0 and pieces <= max_pieces(min_size) and size <= max_sparse_size(min_size) {
    return joined_sparse(parts)
  }

  // A sparse leaf that's out of pieces would rather split than be packed.
  if packed_bits == 0 or blocks > max_pieces(min_size) {
    return if size < 2 * min_size { repacked(parts, size) } else { none }
  }

  // Repacking finds out whether the bits can be sparse, so a few packed ones don't spread.
  unpacked_bits = if may_leave_slack { sparse_bits } else { size - packed_bits }
  if unpacked_bits > packed_bits or is_loose(min_size, size, blocks) {
    return if size <= max_fresh_size(min_size) { repacked(parts, size) } else { none }
  }

  var leaf = joined_packed(parts, blocks)
  if not may_leave_slack and not leaf.is_underfilled() { leaf.unpack() }
  leaf
}

internal spec fn surely_fit<min_size>(parts: [Part<min_size>]) -> Bool {
  parts.size == 1 or size_of(parts) < 2 * min_size
}

// What some parts add up to, and the most pieces or blocks that a sparse or a packed leaf would
// need for them.
data Needs { size: Int, ones: Int, pieces: Int, blocks: Int, packed_bits: Int, sparse_bits: Int }

inline fn needs_of<min_size>(parts: [Part<min_size>]) -> Needs {
  claim are_needs_of(result, parts)

  var needs = Needs { size: 0, ones: 0, pieces: 0, blocks: 0, packed_bits: 0, sparse_bits: 0 }
  for part in parts {
    if part.size() == 0 { continue }

    pieces = part.pieces()
    needs.size += part.size()
    needs.ones += part.ones()
    needs.pieces += pieces
    if part.leaf.is_packed() {
      needs.blocks += pieces
      needs.packed_bits += part.size()
    } else {
      needs.blocks += part.size().ceil_div(piece_size(min_size))
      if part.leaf.is_sparse() { needs.sparse_bits += part.size() }
    }
  }

  needs
}

spec fn are_needs_of<min_size>(needs: Needs, parts: [Part<min_size>]) -> Bool {
  needs.size == size_of(parts)
    and needs.ones == parts.sum(part => part.leaf.rank(part.to) - part.leaf.rank(part.from))
    and needs.pieces == parts.sum(part => pieces_in(part))
    and needs.blocks == parts.sum(part => blocks_for(part))
    and needs.packed_bits >= 0
    and (parts.size > 1
      or needs.packed_bits == 0
      or (needs.packed_bits == needs.size and needs.sparse_bits == 0))
    and (parts.size > 0 or needs.sparse_bits == 0)
    and (needs.packed_bits == 0) == every part in parts { has_no_blocks(part) }
}

spec fn has_no_blocks<min_size>(part: Part<min_size>) -> Bool {
  part.from == part.to or part.leaf.blocks.size == 0
}

inline fn joined_sparse<min_size>(parts: [Part<min_size>]) -> Leaf<min_size> {
  proved require parts.sum(part => pieces_in(part)) < slots and size_of(parts) <= u16.max_value()
  proved require every part in parts { has_no_blocks(part) }
  claim result.has_bits_of(parts)

  var builder = Builder<min_size>.new(0)
  for done, part in parts {
    invariant builder.is_sparse() and builder.size() == size_of(parts[..done])
    invariant every i in 0..builder.size() { builder.bit_at(i) == bit_of_parts(parts[..done], i) }
    invariant builder.pieces <= parts[..done].sum(each => pieces_in(each))

    builder.add_sparse(part)
  }

  builder.finish()
}

inline fn joined_packed<min_size>(parts: [Part<min_size>], blocks: Int) -> Leaf<min_size> {
  proved require parts.sum(part => blocks_for(part)) <= blocks < slots
  proved require 448 * (blocks - 2) <= size_of(parts)
  claim result.has_bits_of(parts)

  var builder = Builder<min_size>.new(blocks)
  for done, part in parts {
    invariant builder.is_packed() and builder.size() == size_of(parts[..done])
    invariant every i in 0..builder.size() { builder.bit_at(i) == bit_of_parts(parts[..done], i) }
    invariant builder.pieces <= parts[..done].sum(each => blocks_for(each))

    builder.add_packed(part)
  }

  builder.finish()
}

// Makes a packed leaf sparse, if it has few enough runs.
internal simd fn Leaf.unpack(edit self) {
  claim @size == old @size and every i in 0..@size { @bit_at(i) == (old self).bit_at(i) }

  if not @is_packed() or @has_many_runs(@blocks.size) { return }

  var row = words.padded_row(@size)
  @copy_to(0, @size, edit row, 0)
  if sparse_of_words<min_size>(row, 0, @size) is some(leaf) { self = leaf }
}

// Whether its first blocks have too many runs of ones to list, even without any that start one.
inline fn Leaf.has_many_runs(self, blocks: Size) -> Bool {
  var runs = 0
  for bits in @blocks[..blocks] {
    runs += later_runs(bits)
    if runs > most_runs(min_size, @size) { return true }
  }

  false
}

// What a leaf was like before an edit.
internal data Outline { size: Int, is_run: Bool, is_packed: Bool }

internal inline fn Leaf.outline(self) -> Outline {
  Outline { size: @size, is_run: @is_run(), is_packed: @is_packed() }
}

// A quick test that's true if a leaf has shrunk or changed its kind, and could now be unpacked or
// merged to save room.
internal inline fn Leaf.may_have_gained_slack(self, before: Outline) -> Bool {
  if @size >= before.size and not before.is_run and @is_packed() == before.is_packed {
    return false
  }

  if @is_packed() { return not @has_many_runs(1) }
  @is_sparse() and @size + min_size < min_pair_size(min_size)
}

// Whether the block before a position has no more runs than some bits that were cut out there. If
// so, they may have been the reason that the leaf is packed.
internal inline fn Leaf.is_no_denser_before(self, at: Int, cut: Chunk) -> Bool {
  require 0 <= at <= @size

  counts = @counts else return false
  if not @is_packed() { return false }

  left = later_runs(@blocks[counts.find(max(at - 1, 0)).index])
  max(left, 1) <= block.count_ones(block.run_starts(cut.bits, false))
}

// Counts a block's runs of ones, apart from one that starts it.
inline fn later_runs(bits: Block) -> Int { block.count_ones(block.run_starts(bits, true)) }

internal fn concat<min_size>(
  parts: [Part<min_size>],
  may_leave_slack: Bool = false,
) -> Leaf<min_size> {
  proved require surely_fit(parts)
  claim result.has_bits_of(parts)

  joined(parts, may_leave_slack) else panic("the parts fit in one leaf")
}

fn repacked<min_size>(parts: [Part<min_size>], size: Int) -> Leaf<min_size> {
  proved require size == size_of(parts) and size <= max_fresh_size(min_size)
  claim result.has_bits_of(parts)

  var row = words.padded_row(size), at = 0
  for done, part in parts {
    invariant at == size_of(parts[..done]) and words.ends_by(row, at) and size <= 64 * row.size
    invariant every i in 0..at { words.bit_at(row, i) == bit_of_parts(parts[..done], i) }

    part.leaf.copy_to(part.from, part.to, edit row, at)
    at += part.size()
  }

  Leaf.of_words(row, 0, size)
}

internal fn Leaf.slice(self, from: Int, to: Int) -> Leaf<min_size> {
  claim result.size == to - from
    and every i in 0..to - from { result.bit_at(i) == @bit_at(from + i) }

  concat([@part(from, to)])
}

// Removes and returns the bits from a position on.
internal fn Leaf.split_off(edit self, at: Int) -> Leaf<min_size> {
  rest = @slice(at, @size)
  self = @slice(0, at)
  rest
}

// Replaces a range with part of another leaf. If that's too much for one leaf, this one keeps the
// first bits, and the others are returned. Any of the leaves may be underfilled.
internal fn Leaf.replace(
  edit self,
  from: Int,
  to: Int,
  bits: Part<min_size>,
) -> List<Leaf<min_size>> {
  require 0 <= from <= to <= @size

  if to - from == bits.size() and @overwrite(from, bits) { return [] }

  (before, after) = (@part(0, from), @part(to, @size))
  if joined([before, bits, after], may_leave_slack: true) is some(leaf) {
    self = leaf
    return []
  }

  end = from + bits.size()
  size = end + after.size()

  // A string that's growing at its end is likely to go on, so it leaves fuller leaves behind. The
  // new leaf is repacked, in case the bits have become sparse.
  if from == @size and bits.size() <= min_size {
    last = repacked([@part(size - min_size, from), bits], min_size)
    self = @slice(0, size - min_size)
    return [last]
  }

  cut = size / 2
  first = joined([before.within(0, cut), bits.within(0, cut - from), after.within(0, cut - end)])
  second =
    joined([before.within(cut, size), bits.within(cut - from, size), after.within(cut - end, size)])
  if take (first, second) is (some(left), some(right)) {
    self = left
    return [right]
  }

  rest = concat([after])
  self = concat([before])
  [concat([bits]), rest]
}

// Whether two neighbors shouldn't stay as they are.
internal inline fn Leaf.must_combine(self, next: Leaf<min_size>) -> Bool {
  @is_underfilled() or next.is_underfilled() or @is_same_run(next) or @wastes_room_with(next)
}

// A sparse leaf takes the same room however few bits it has, so it merges with a small neighbor
// that has no blocks. They need a few pieces to spare, or the next edit would split them again.
inline fn Leaf.wastes_room_with(self, next: Leaf<min_size>) -> Bool {
  if @size + next.size >= min_pair_size(min_size) or @is_packed() or next.is_packed() {
    return false
  }

  // The first test is quicker than counting, and rules out most pairs that have too many.
  most = max_pieces(min_size) - max_pieces(min_size) / 16
  (@is_sparse() or next.is_sparse())
    and (@ends_within(most / 2) or next.ends_within(most / 2))
    and next.ends_within(most - @whole().pieces())
}

// Whether it has at most so many pieces.
inline fn Leaf.ends_within(self, pieces: Int) -> Bool {
  pieces > 0 and (@counts?.bits_before(pieces) else @size) == @size
}

// Merges two neighbors if one leaf can hold both. Otherwise the underfilled one borrows until it
// has half as much again as it needs, or until they're even.
internal fn Leaf.combine(self, next: Leaf<min_size>) -> List<Leaf<min_size>> {
  require @must_combine(next)

  claim result.sum(leaf => leaf.size) == @size + next.size
  claim result.size == 1
    or (result is [left, right] and left.size >= min_size and right.size >= min_size)
  claim every i in 0..@size + next.size {
    (if i < result[0].size {
      result[0].bit_at(i)
    } else {
      result[result.size - 1].bit_at(i - result[0].size)
    }) == if i < @size { @bit_at(i) } else { next.bit_at(i - @size) }
  }

  if joined([@whole(), next.whole()]) is some(merged) { return [merged] }

  enough = min(min_size + min_size / 2, (@size + next.size) / 2)
  if @is_underfilled() {
    cut = enough - @size
    [concat([@whole(), next.part(0, cut)]), next.slice(cut, next.size)]
  } else {
    cut = @size - (enough - next.size)
    [@slice(0, cut), concat([@part(cut, @size), next.whole()])]
  }
}

// Inverts every bit. A sparse leaf may then need another piece, and if it has no room, it keeps the
// first bits and returns the others.
internal simd fn Leaf.flip_all(edit self) -> Leaf<min_size>? {
  if not @is_packed() and @counts is some(counts) {
    cut = if is_full(min_size, counts.value) {
      counts.bits_before(max_pieces(min_size) / 2)
    } else {
      @size
    }

    prove cut == 0 or counts.item_at(cut - 1) < slots - 2
    prove cut == @size or counts.item_at(cut) > 0
    rest = if cut < @size { flipped_sparse(@part(cut, @size)) } else { none }
    self = flipped_sparse(@part(0, cut))
    return rest
  }

  @ones = @size - @ones
  if edit @counts is some(counts) { flip_packed(edit counts.value, edit @blocks) }

  none
}

inline fn flip_packed(edit counts: PieceCounts, edit blocks: [Block]) {
  proved require counts_blocks(counts, blocks)
  claim counts_blocks(counts, blocks) and counts.size() == (old counts).size()
  claim counts.count_ones() == counts.size() - (old counts).count_ones()

  counts.flip_all()
  for piece in 0..blocks.size {
    proof block.flipped_holds(blocks[piece], counts.bits_in(piece))
    blocks[piece] = block.flipped(blocks[piece], counts.bits_in(piece))
  }
}

// The part has to be whole pieces of a sparse leaf. Inverting them takes one more.
simd fn flipped_sparse<min_size>(part: Part<min_size>) -> Leaf<min_size> {
  require part.size() > 0

  proved require pieces_in(part) < slots - 1

  counts = part.leaf.counts else panic("a sparse leaf has counts")
  var builder = Builder<min_size>.new(0)
  first = counts.find(part.from).index
  for piece in first..counts.find(part.to - 1).index + 1 {
    invariant builder.is_sparse() and builder.pieces <= piece - first + 1
    invariant builder.size() == counts.bits_before(piece) - counts.bits_before(first)

    zeros = counts.bits_in(piece) - counts.ones_in(piece)
    builder.add_piece(counts.ones_in(piece), 0)
    builder.add_piece(zeros, zeros)
  }

  builder.finish()
}

// A leaf that's being put together from left to right.
internal type Builder<min_size> { counts: Box<PieceCounts>, pieces: Int, blocks: List<Block> }

internal spec fn Builder.size(self) -> Int { @counts.size() }
internal spec fn Builder.bit_at(self, at: Int) -> Bool { stored_bit(@counts.value, @blocks, at) }

internal spec fn Builder.is_sparse(self) -> Bool {
  @blocks.size == 0 and ends_at(@counts.value, @pieces)
}

internal spec fn Builder.is_packed(self) -> Bool {
  @blocks.size == @pieces and counts_blocks(@counts.value, @blocks)
}

// Whether it has an earlier builder's bits, and then those from a position in a leaf.
spec fn Builder.has_added(
  self,
  earlier: Builder<min_size>,
  leaf: Leaf<min_size>,
  from: Int,
) -> Bool {
  every i in 0..@size() {
    @bit_at(i)
      == if i < earlier.size() { earlier.bit_at(i) } else { leaf.bit_at(from + i - earlier.size()) }
  }
}

internal inline fn Builder.new(most_blocks: Int) -> Builder<min_size> {
  claim result.pieces == 0 and result.size() == 0 and result.is_sparse() and result.is_packed()

  var blocks = List<Block>()
  blocks.reserve_exact(most_blocks)
  Builder { counts: Box.of(PieceCounts.new()), pieces: 0, blocks }
}

// Returns how many more bits the last block should take.
inline fn Builder.room(self) -> Int {
  if @pieces == 0 { 0 } else { piece_size(min_size) - @counts.bits_in(@pieces - 1) }
}

inline fn Builder.add_chunk(edit self, chunk: Chunk) {
  spec fits_last = chunk.size <= (old self).room()

  proved require @is_packed() and chunk.size > 0 and (fits_last or @pieces < slots - 1)
  claim @is_packed() and @size() == (old self).size() + chunk.size
  claim @pieces == old @pieces + Int(not fits_last)
  claim @room() == (if fits_last { (old self).room() } else { piece_size(min_size) }) - chunk.size
  claim every i in 0..@size() {
    @bit_at(i)
      == if i < (old self).size() {
        (old self).bit_at(i)
      } else {
        block.bit_at(chunk.bits, i - (old self).size())
      }
  }

  if chunk.size <= @room() {
    edit last = @blocks[@pieces - 1]
    proof block.appended_holds(last, @counts.bits_in(@pieces - 1), chunk.bits, chunk.size)
    last = block.appended(last, @counts.bits_in(@pieces - 1), chunk.bits)
  } else {
    @blocks.push(chunk.bits)
    @pieces += 1
  }

  @counts.add(@pieces - 1, chunk.size, chunk.ones)
}

inline fn Builder.add_packed(edit self, part: Part<min_size>) {
  proved require @is_packed() and @pieces + blocks_for(part) < slots
  claim @is_packed() and @size() == (old self).size() + part.size()
  claim @pieces <= old @pieces + blocks_for(part)
  claim @has_added(old self, part.leaf, part.from)

  Part { leaf, from, to } = part
  if not leaf.is_packed() { return @add_unpacked(part) }
  counts = leaf.counts else panic("a packed leaf has counts")
  if from == to { return }

  @add_chunk(leaf.chunk_at(from, to - from))
  next = counts.find(from).index + 1
  if counts.bits_before(next) < to { @add_blocks(leaf, counts.value, next, to) }
}

// Copies a packed leaf's blocks from `first` on, and cuts them off at a position.
inline fn Builder.add_blocks(
  edit self,
  leaf: Leaf<min_size>,
  counts: PieceCounts,
  first: Int,
  to: Int,
) {
  spec added = counts.item_at(to - 1) - first + 1

  proved require leaf.is_packed() and leaf.counts is some(own) and identical(own.value, counts)
  proved require @is_packed() and first >= 0 and 0 < to <= leaf.size and 0 < added < slots - @pieces
  claim @is_packed() and @pieces == old @pieces + added
  claim @size() == (old self).size() + to - counts.bits_before(first)
  claim @has_added(old self, leaf, counts.bits_before(first))

  last = counts.find(to - 1)
  proof {
    packed_size(@counts.value, @blocks)
    packed_size(counts, leaf.blocks)
    cut_in_piece(leaf, counts, last.index, to)
    block.before_holds(leaf.blocks[last.index], to - last.start)
  }

  @blocks.extend(leaf.blocks[first..last.index])
  @blocks.push(block.before(leaf.blocks[last.index], to - last.start))
  @counts.append(@pieces, counts, first, to, leaf.ones_up_to(to))

  @pieces = @blocks.size

  spec kept = (old self).size()
  prove every i in 0..kept { @bit_at(i) == (old self).bit_at(i) } by {
    piece = (old self).counts.item_at(i)
    bit_in_piece(@counts.value, @blocks, piece, i - @counts.bits_before(piece))
  }

  prove every i in kept..@size() {
    @bit_at(i) == leaf.bit_at(counts.bits_before(first) + i - kept)
  } by {
    piece = @counts.item_at(i)
    offset = i - @counts.bits_before(piece)
    prove old @pieces <= piece < @pieces
    bit_in_piece(counts, leaf.blocks, piece - old @pieces + first, offset)
  }
}

// Packs bits that weren't in blocks, starting with as many as the last block has room for.
inline fn Builder.add_unpacked(edit self, part: Part<min_size>) {
  proved require not part.leaf.is_packed()
  proved require @is_packed() and @pieces + blocks_for(part) < slots
  claim @is_packed() and @size() == (old self).size() + part.size()
  claim @pieces <= old @pieces + blocks_for(part)
  claim @has_added(old self, part.leaf, part.from)

  var at = part.from
  while at < part.to {
    // Each new block but the last has been filled.
    invariant @pieces == old @pieces
      or (@pieces > old @pieces
        and 0 <= @room() < piece_size(min_size)
        and (@pieces - old @pieces) * piece_size(min_size) - @room() <= at - part.from)

    room = if @room() > 0 { @room() } else { piece_size(min_size) }
    chunk = part.leaf.chunk_at(at, min(room, part.to - at))
    @add_chunk(chunk)
    at += chunk.size
  }
}

inline fn Builder.add_piece(edit self, size: Int, ones: Int) {
  add_piece(edit @counts.value, edit @pieces, size, ones)
}

// Adds a run to a sparse leaf. It returns false if there's no room.
internal inline fn Builder.add_run(edit self, size: Int, bit: Bool) -> Bool {
  proved require @is_sparse() and 0 < size <= max_sparse_size(min_size) - @size()
  claim if result {
    @is_sparse() and @size() == (old self).size() + size and every i in 0..@size() {
      @bit_at(i) == if i < (old self).size() { (old self).bit_at(i) } else { bit }
    }
  }

  if bit and @pieces >= max_pieces(min_size) { return false }

  @add_piece(size, if bit { size } else { 0 })
  true
}

// Whether the first pieces have all the bits, and leave a slot for the total.
spec fn ends_at(counts: PieceCounts, pieces: Int) -> Bool {
  0 <= pieces < slots and counts.bits_before(pieces) == counts.size()
}

// Adds some ones and then some zeros to a sparse leaf.
inline fn add_piece(edit counts: PieceCounts, edit pieces: Int, size: Int, ones: Int) {
  proved require ends_at(counts, pieces)
    and 0 <= ones <= size
    and counts.size() + size <= u16.max_value()
  proved require pieces < slots - 1 or ones == 0
  claim has_grown(old counts, counts, size, ones) and ends_at(counts, pieces)
  claim pieces <= max(old pieces + Int(ones > 0), Int(size > 0))
  claim every i in 0..counts.size() {
    stored_bit(counts, [], i)
      == if i < (old counts).size() {
        stored_bit(old counts, [], i)
      } else {
        i - (old counts).size() < ones
      }
  }

  if size == 0 { return }

  pieces += Int(
    pieces == 0 or (ones > 0) & (counts.ones_in(pieces - 1) < counts.bits_in(pieces - 1))
  )
  counts.add(pieces - 1, size, ones)
}

// Whether a sparse leaf has kept its bits, and then has those from a position in a row.
spec fn has_added_row(before: PieceCounts, after: PieceCounts, row: [u64], from: Int) -> Bool {
  every i in 0..after.size() {
    stored_bit(after, [], i)
      == if i < before.size() {
        stored_bit(before, [], i)
      } else {
        words.bit_at(row, from + i - before.size())
      }
  }
}

// Adds a range of a row's bits to a sparse leaf.
inline fn add_pieces_of(
  edit counts: PieceCounts,
  edit pieces: Int,
  row: [u64],
  from: Int,
  to: Int,
) {
  proved require ends_at(counts, pieces)
    and from <= to
    and counts.size() + to - from <= u16.max_value()
  proved require max(pieces, 1) + words.runs_in(row, from, to) < slots
  claim has_grown(old counts, counts, to - from, words.ones_in(row, from, to))
    and ends_at(counts, pieces)
  claim has_added_row(old counts, counts, row, from)

  var at = from
  while at < to {
    invariant from <= at <= to and (at == from or at == to or words.starts_run(row, from, at))
    invariant has_grown(old counts, counts, at - from, words.ones_in(row, from, at))
    invariant ends_at(counts, pieces)
      and pieces <= max(old pieces, 1) + words.runs_in(row, from, at)

    zeros = words.run_end(row, at, to, true)
    end = words.run_end(row, zeros, to, false)
    proof {
      words.uniform_ones(row, from, at, zeros, true)
      words.runs_grow(row, from, at + 1, end)
    }

    add_piece(edit counts, edit pieces, end - at, zeros - at)
    at = end
  }
}

inline fn Builder.add_sparse(edit self, part: Part<min_size>) {
  proved require @is_sparse() and has_no_blocks(part)
  proved require @pieces + pieces_in(part) < slots and @size() + part.size() <= u16.max_value()
  claim @is_sparse() and @size() == (old self).size() + part.size()
  claim @pieces <= old @pieces + pieces_in(part)
  claim @has_added(old self, part.leaf, part.from)

  Part { leaf, from, to } = part
  counts = leaf.counts else return @add_piece(part.size(), part.ones())
  if from == to { return }

  (first, last) = (counts.find(from).index, counts.find(to - 1).index)

  ones_to_end = leaf.ones_up_to(to)
  @add_piece(
    min(counts.bits_before(first + 1), to) - from,
    min(counts.ones_before(first + 1), ones_to_end) - leaf.ones_before(from),
  )
  if last == first { return }

  @counts.append(@pieces, counts.value, first + 1, to, ones_to_end)
  @pieces += last - first
}

internal inline fn Builder.finish(take self) -> Leaf<min_size> {
  proved require @is_sparse() or (@is_packed() and 448 * (@pieces - 2) <= @size())
  claim result.size == @size() and every i in 0..@size() { result.bit_at(i) == @bit_at(i) }

  proof uniform_pieces(@counts.value, @blocks)
  (size, ones) = (@counts.bits_before(@pieces), @counts.ones_before(@pieces))
  if is_uniform(size, ones) { return Leaf.run(size, ones > 0) }

  @blocks.shrink_to_fit()
  Leaf { size, ones, counts: take @counts, blocks: take @blocks }
}
