// Ranges of leaves, which are what a new leaf is joined from.

part of leaf

// A range of a leaf's bits.
internal type Part<min_size> { leaf: read Leaf<min_size>, from: Int, to: Int }
  claim 0 <= @from <= @to <= @leaf.size

internal inline fn Leaf.part(self, from: Int, to: Int) -> Part<min_size> {
  require 0 <= from <= to <= @size

  Part { leaf: self, from, to }
}

internal inline fn Leaf.whole(self) -> Part<min_size> { @part(0, @size) }

internal inline fn Part.size(self) -> Int { @to - @from }

internal inline fn Part.ones(self) -> Int { @leaf.ones_up_to(@to) - @leaf.ones_up_to(@from) }

inline fn Leaf.ones_up_to(self, at: Int) -> Int {
  proved require 0 <= at <= @size
  claim result == @rank(at)

  proof ones_are_counted(self)

  if at == @size { @ones } else { @ones_before(at) }
}

inline fn Part.pieces(self) -> Int {
  claim result == pieces_in(self)

  if @size() == 0 { return 0 }
  counts = @leaf.counts else return 1
  counts.find(@to - 1).index - counts.find(@from).index + 1
}

spec fn pieces_in<min_size>(part: Part<min_size>) -> Int {
  claim 0 <= result < slots and (part.leaf.blocks.size == 0 or result <= part.leaf.blocks.size)

  if part.from == part.to { return 0 }
  counts = part.leaf.counts else return 1
  counts.item_at(part.to - 1) - counts.item_at(part.from) + 1
}

// The most blocks that a part adds to a packed leaf.
spec fn blocks_for<min_size>(part: Part<min_size>) -> Int {
  claim result >= 0

  if part.leaf.blocks.size > 0 {
    pieces_in(part)
  } else {
    (part.to - part.from).ceil_div(piece_size(min_size))
  }
}

internal spec fn size_of<min_size>(parts: [Part<min_size>]) -> Int {
  parts.sum(part => part.to - part.from)
}

// The bits of some parts, one after another.
internal spec fn bit_of_parts<min_size>(parts: [Part<min_size>], at: Int) -> Bool {
  last = parts.last() else return false
  earlier = parts[..parts.size - 1]
  if at < size_of(earlier) {
    bit_of_parts(earlier, at)
  } else {
    last.leaf.bit_at(last.from + at - size_of(earlier))
  }
}

internal spec fn Leaf.has_bits_of(self, parts: [Part<min_size>]) -> Bool {
  @size == size_of(parts) and every i in 0..@size { @bit_at(i) == bit_of_parts(parts, i) }
}

// Returns what's left of the part after it's cut down to a range. The range's positions count from
// the part's start, and may be outside it.
inline fn Part.within(self, from: Int, to: Int) -> Part<min_size> {
  @leaf.part(@from + from.clamp(0, @size()), @from + to.clamp(0, @size()))
}
