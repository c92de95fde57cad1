// Makes new leaves from ranges of others, which is how leaves splice, split, borrow and merge.
// Whole pieces are copied as they are, so only those at the ends of a range are shifted and
// counted.

part of leaf

// Joins some parts, unless that's too much for one leaf. The result is only packed if it has dense
// bits or is underfilled. slack.stet has a quicker way, which doesn't make sure of that.
internal simd fn joined<min_size>(parts: [Part<min_size>]) -> Leaf<min_size>? {
  claim is_joined(parts, result)

  // Repacking finds out whether the bits can be sparse, so a few packed ones don't spread.
  needs = needs_of(parts)
  if not needs.can_keep_blocks(min_size) or needs.size - needs.packed_bits > needs.packed_bits {
    return joined_afresh(parts, needs)
  }

  var leaf = joined_packed(parts, needs.blocks)
  if not leaf.is_underfilled() { leaf.unpack() }
  leaf
}

// Whether a leaf has the bits of some parts, or there's none and they may not have fit in one.
internal spec fn is_joined<min_size>(parts: [Part<min_size>], made: Leaf<min_size>?) -> Bool {
  if made is some(leaf) { leaf.has_bits_of(parts) } else { not surely_fit(parts) }
}

internal spec fn surely_fit<min_size>(parts: [Part<min_size>]) -> Bool {
  parts.size == 1 or size_of(parts) < 2 * min_size
}

// What some parts add up to, and the most pieces or blocks that a sparse or a packed leaf would
// need for them.
data Needs { size: Int, ones: Int, pieces: Int, blocks: Int, packed_bits: Int, sparse_bits: Int }

inline fn needs_of<min_size>(parts: [Part<min_size>]) -> Needs {
  claim are_needs_of(result, parts)

  var needs = Needs { size: 0, ones: 0, pieces: 0, blocks: 0, packed_bits: 0, sparse_bits: 0 }
  for part in parts {
    if part.size() == 0 { continue }

    pieces = part.pieces()
    needs.size += part.size()
    needs.ones += part.ones()
    needs.pieces += pieces
    if part.leaf.is_packed() {
      needs.blocks += pieces
      needs.packed_bits += part.size()
    } else {
      needs.blocks += part.size().ceil_div(piece_size(min_size))
      if part.leaf.is_sparse() { needs.sparse_bits += part.size() }
    }
  }

  needs
}

// Whether the parts have blocks, which would make a sound packed leaf if they were copied.
inline fn Needs.can_keep_blocks(self, min_size: Int) -> Bool {
  not is_uniform(@size, @ones)
    and @packed_bits > 0
    and @blocks <= max_pieces(min_size)
    and not is_loose(min_size, @size, @blocks)
}

spec fn are_needs_of<min_size>(needs: Needs, parts: [Part<min_size>]) -> Bool {
  needs.size == size_of(parts)
    and needs.ones == parts.sum(part => part.leaf.rank(part.to) - part.leaf.rank(part.from))
    and needs.pieces == parts.sum(part => pieces_in(part))
    and needs.blocks == parts.sum(part => blocks_for(part))
    and needs.packed_bits >= 0
    and (parts.size > 1
      or needs.packed_bits == 0
      or (needs.packed_bits == needs.size and needs.sparse_bits == 0))
    and (parts.size > 0 or needs.sparse_bits == 0)
    and (needs.packed_bits == 0) == every part in parts { has_no_blocks(part) }
}

spec fn has_no_blocks<min_size>(part: Part<min_size>) -> Bool {
  part.from == part.to or part.leaf.blocks.size == 0
}

// Joins parts without keeping their blocks, as a run, a sparse leaf or one that's packed again.
inline fn joined_afresh<min_size>(parts: [Part<min_size>], needs: Needs) -> Leaf<min_size>? {
  proved require are_needs_of(needs, parts)
  proved require parts.size > 1 or not needs.can_keep_blocks(min_size)
  claim is_joined(parts, result)

  Needs { size, ones, pieces, blocks, packed_bits, .. } = needs
  proof if parts is [part] and part.leaf.is_run() { rank_of_run(part.leaf, part.from) }

  proof uniform_parts(parts)
  if is_uniform(size, ones) { return Leaf.run(size, ones > 0) }

  if packed_bits == 0 and pieces <= max_pieces(min_size) and size <= max_sparse_size(min_size) {
    return joined_sparse(parts)
  }

  // A sparse leaf that's out of pieces would rather split than be packed.
  if packed_bits == 0 or blocks > max_pieces(min_size) {
    return if size < 2 * min_size { repacked(parts, size) } else { none }
  }

  if size <= max_fresh_size(min_size) { repacked(parts, size) } else { none }
}

inline fn joined_sparse<min_size>(parts: [Part<min_size>]) -> Leaf<min_size> {
  proved require parts.sum(part => pieces_in(part)) < slots and size_of(parts) <= u16.max_value()
  proved require every part in parts { has_no_blocks(part) }
  claim result.has_bits_of(parts)

  var builder = Builder<min_size>.new(0)
  for done, part in parts {
    invariant builder.is_sparse() and builder.size() == size_of(parts[..done])
    invariant every i in 0..builder.size() { builder.bit_at(i) == bit_of_parts(parts[..done], i) }
    invariant builder.pieces <= parts[..done].sum(each => pieces_in(each))

    builder.add_sparse(part)
  }

  builder.finish()
}

inline fn joined_packed<min_size>(parts: [Part<min_size>], blocks: Int) -> Leaf<min_size> {
  proved require parts.sum(part => blocks_for(part)) <= blocks < slots
  proved require fills_blocks(size_of(parts), blocks)
  claim result.has_bits_of(parts)

  var builder = Builder<min_size>.new(blocks)
  for done, part in parts {
    invariant builder.is_packed() and builder.size() == size_of(parts[..done])
    invariant every i in 0..builder.size() { builder.bit_at(i) == bit_of_parts(parts[..done], i) }
    invariant builder.pieces <= parts[..done].sum(each => blocks_for(each))

    builder.add_packed(part)
  }

  builder.finish()
}

fn concat<min_size>(parts: [Part<min_size>]) -> Leaf<min_size> {
  proved require surely_fit(parts)
  claim result.has_bits_of(parts)

  joined(parts) else panic("the parts fit in one leaf")
}

fn repacked<min_size>(parts: [Part<min_size>], size: Int) -> Leaf<min_size> {
  proved require size == size_of(parts) and size <= max_fresh_size(min_size)
  claim result.has_bits_of(parts)

  var row = words.padded_row(size), at = 0
  for done, part in parts {
    invariant at == size_of(parts[..done]) and words.ends_by(row, at) and size <= 64 * row.size
    invariant every i in 0..at { words.bit_at(row, i) == bit_of_parts(parts[..done], i) }

    part.leaf.copy_to(part.from, part.to, edit row, at)
    at += part.size()
  }

  Leaf.of_words(row, 0, size)
}

internal fn Leaf.slice(self, from: Int, to: Int) -> Leaf<min_size> {
  claim result.size == to - from
    and every i in 0..to - from { result.bit_at(i) == @bit_at(from + i) }

  concat([@part(from, to)])
}

// Removes and returns the bits from a position on.
internal fn Leaf.split_off(edit self, at: Int) -> Leaf<min_size> {
  rest = @slice(at, @size)
  self = @slice(0, at)
  rest
}

// Replaces a range with part of another leaf. If that's too much for one leaf, this one keeps the
// first bits, and the others are returned. Any of the leaves may be underfilled.
internal fn Leaf.replace(
  edit self,
  from: Int,
  to: Int,
  bits: Part<min_size>,
) -> List<Leaf<min_size>> {
  require 0 <= from <= to <= @size

  if to - from == bits.size() and @overwrite(from, bits) { return [] }

  (before, after) = (@part(0, from), @part(to, @size))
  if joined_with_slack([before, bits, after]) is some(leaf) {
    self = leaf
    return []
  }

  end = from + bits.size()
  size = end + after.size()

  // A string that's growing at its end is likely to go on, so it leaves fuller leaves behind. The
  // new leaf is repacked, in case the bits have become sparse.
  if from == @size and bits.size() <= min_size {
    last = repacked([@part(size - min_size, from), bits], min_size)
    self = @slice(0, size - min_size)
    return [last]
  }

  cut = size / 2
  first = joined([before.within(0, cut), bits.within(0, cut - from), after.within(0, cut - end)])
  second =
    joined([before.within(cut, size), bits.within(cut - from, size), after.within(cut - end, size)])
  if take (first, second) is (some(left), some(right)) {
    self = left
    return [right]
  }

  rest = concat([after])
  self = concat([before])
  [concat([bits]), rest]
}

// Whether two neighbors shouldn't stay as they are.
internal inline fn Leaf.must_rebalance(self, next: Leaf<min_size>) -> Bool {
  @is_underfilled() or next.is_underfilled() or @is_same_run(next) or @wastes_room_with(next)
}

// Merges two neighbors if one leaf can hold both. Otherwise the underfilled one borrows until it
// has half as much again as it needs, or until they're even.
internal fn Leaf.rebalance(self, next: Leaf<min_size>) -> List<Leaf<min_size>> {
  require @must_rebalance(next)

  claim result.sum(leaf => leaf.size) == @size + next.size
  claim result.size == 1
    or (result is [left, right] and left.size >= min_size and right.size >= min_size)
  claim every i in 0..@size + next.size {
    (if i < result[0].size {
      result[0].bit_at(i)
    } else {
      result[result.size - 1].bit_at(i - result[0].size)
    }) == if i < @size { @bit_at(i) } else { next.bit_at(i - @size) }
  }

  if joined([@whole(), next.whole()]) is some(merged) { return [merged] }

  enough = min(min_size + min_size / 2, (@size + next.size) / 2)
  if @is_underfilled() {
    cut = enough - @size
    [concat([@whole(), next.part(0, cut)]), next.slice(cut, next.size)]
  } else {
    cut = @size - (enough - next.size)
    [@slice(0, cut), concat([@part(cut, @size), next.whole()])]
  }
}
