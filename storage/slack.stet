// When room is given back. A leaf has *slack* if unpacking it, or merging it with a neighbor, would
// save room. No answer depends on it, and nor does the proved limit on memory, but README.md's
// figures for sparse bits do.
//
// Taking slack up at once would rebuild a spot each time that it's edited back and forth. So:
// - An edit within one leaf leaves its slack there. If a quick test says that there may be some,
//   the tree remembers the leaf.
// - A tree remembers two leaves, which is enough for a spot that lies across two. A third makes it
//   take up the slack of the one that has waited longest.
// - A splice that cuts or joins whole trees takes up their slack first, since the new trees
//   wouldn't know where it was.
// - A leaf that splits, borrows or merges is being rebuilt anyway, so `joined` leaves it none.
// - Nothing is noticed when one bit is edited in place, or packed bits are overwritten. README.md
//   warns that those may keep their room.
//
// README.md's section on speed has the two patterns of edits that still pay for this.

part of leaf

// Where the two remembered leaves start. A leaf that's split or merged has no slack, so its old
// start may end up inside another or outside the tree, and then stands for the nearest leaf. So a
// root that's a leaf may always have slack.
internal type Slack { older: Int, newer: Int }

internal inline fn Slack.new() -> Slack { Slack { older: 0, newer: 0 } }

// Remembers the leaf that starts at a position. If it's a third, this forgets the oldest and
// returns its start, and the caller has to take up that leaf's slack.
internal inline fn Slack.remember(edit self, start: Int) -> Int? {
  if start == @older or start == @newer { return none }

  forgotten = @older
  self = Slack { older: @newer, newer: start }
  forgotten
}

internal inline fn Slack.for_each_start(self, visit: fn(Int)) {
  visit(@older)
  if @newer != @older { visit(@newer) }
}

// Returns the position that a start stands for in a tree of some size, or zero if that's empty.
internal inline fn nearest_bit(start: Int, size: Int) -> Int { start.clamp(0, max(size - 1, 0)) }

// Records that the leaf that has a position has gained some bits, or lost them.
internal inline fn Slack.add(edit self, at: Int, bits: Int) {
  // Most strings have none to move, which is quicker to test.
  if (@older | @newer) == 0 { return }

  @older += if at < @older { bits } else { 0 }
  @newer += if at < @newer { bits } else { 0 }
}

// Returns the starts in a copy of a range. One that's outside it moves to its edge, or slices of
// slices could take it ever further away.
internal inline fn Slack.within(self, from: Int, to: Int) -> Slack {
  Slack { older: @older.clamp(from, to) - from, newer: @newer.clamp(from, to) - from }
}

// Returns the starts once the marked bits are removed from a tree of some size.
internal inline fn Slack.without_marked(self, size: Int, marks_before: fn(Int) -> Int) -> Slack {
  (older, newer) = (nearest_bit(@older, size), nearest_bit(@newer, size))
  Slack { older: older - marks_before(older), newer: newer - marks_before(newer) }
}

// Joins parts as `joined` does, for an edit within one leaf or a copy of a short range. It doesn't
// try to unpack the result, and only repacks where sparse bits outnumber packed ones.
simd fn joined_with_slack<min_size>(parts: [Part<min_size>]) -> Leaf<min_size>? {
  claim is_joined(parts, result)

  needs = needs_of(parts)
  if not needs.can_keep_blocks(min_size) or needs.sparse_bits > needs.packed_bits {
    return joined_afresh(parts, needs)
  }

  joined_packed(parts, needs.blocks)
}

internal fn concat_with_slack<min_size>(parts: [Part<min_size>]) -> Leaf<min_size> {
  proved require surely_fit(parts)
  claim result.has_bits_of(parts)

  joined_with_slack(parts) else panic("the parts fit in one leaf")
}

// What a leaf was like before an edit.
internal data Outline { size: Int, is_run: Bool, is_packed: Bool }

internal inline fn Leaf.outline(self) -> Outline {
  Outline { size: @size, is_run: @is_run(), is_packed: @is_packed() }
}

// The quick test after a range is replaced. Only a leaf that has shrunk or changed its kind gains
// slack.
internal inline fn Leaf.may_have_gained_slack(self, before: Outline) -> Bool {
  if @size >= before.size and not before.is_run and @is_packed() == before.is_packed {
    return false
  }

  // One block is enough to rule out random bits, which have twice the runs that a leaf can list.
  if @is_packed() { return not @has_many_runs(1) }

  // No neighbor has fewer than `min_size` bits.
  @is_sparse() and @size + min_size < min_pair_size(min_size)
}

// The quick test after less than a block is cut out in place. If the block before the cut has no
// more runs than the cut bits, they may have been the reason that the leaf is packed.
inline fn Leaf.is_no_denser_before(self, at: Int, cut: Chunk) -> Bool {
  require 0 <= at <= @size

  counts = @counts else return false
  if not @is_packed() { return false }

  left = later_runs(@blocks[counts.find(max(at - 1, 0)).index])
  max(left, 1) <= block.count_ones(block.run_starts(cut.bits, false))
}

// Makes a packed leaf sparse, if it has as few runs as converting its bits would list.
internal simd fn Leaf.unpack(edit self) {
  claim @size == old @size and every i in 0..@size { @bit_at(i) == (old self).bit_at(i) }

  if not @is_packed() or @has_many_runs(@blocks.size) { return }

  var row = words.padded_row(@size)
  @copy_to(0, @size, edit row, 0)
  if sparse_of_words<min_size>(row, 0, @size) is some(leaf) { self = leaf }
}

// Whether its first blocks have too many runs of ones to list, even without any that start one.
inline fn Leaf.has_many_runs(self, blocks: Size) -> Bool {
  var runs = 0
  for bits in @blocks[..blocks] {
    runs += later_runs(bits)
    if runs > most_runs(min_size, @size) { return true }
  }

  false
}

// A sparse leaf takes 256 bytes however few bits it has, and about 80 more in its parent. Two of
// them stay under README.md's 0.2 bits for each bit if they have this many, which is 32,768.
inline fn min_pair_size(min_size: Int) -> Int { 4 * min_size }

// A merged leaf needs a few pieces to spare, or the next edit would split it again. That leaves 60,
// and each leaf of a pair may have one more piece than its share of the runs. So README.md's sparse
// bits are those with at most 58 runs in `min_pair_size` bits.
inline fn max_pair_pieces(min_size: Int) -> Int { max_pieces(min_size) - max_pieces(min_size) / 16 }

// Whether a sparse leaf and a neighbor that has no blocks are small enough to merge.
inline fn Leaf.wastes_room_with(self, next: Leaf<min_size>) -> Bool {
  if @size + next.size >= min_pair_size(min_size) or @is_packed() or next.is_packed() {
    return false
  }

  // The first test is quicker than counting, and rules out most pairs that have too many.
  most = max_pair_pieces(min_size)
  (@is_sparse() or next.is_sparse())
    and (@ends_within(most / 2) or next.ends_within(most / 2))
    and next.ends_within(most - @whole().pieces())
}

// Whether it has at most so many pieces.
inline fn Leaf.ends_within(self, pieces: Int) -> Bool {
  pieces > 0 and (@counts?.bits_before(pieces) else @size) == @size
}
