// A stretch of bits at the bottom of the tree. If they're all the same it's a run, which is only a
// length and can be any size. Otherwise they're packed into words, and there are at most three
// times `min_size` of them. That gap keeps a leaf that has just split from merging again at once.

import ./words

pub type Leaf<min_size> {
  pub readonly size: Size,
  pub readonly ones: Size,

  // This is empty in a run. Otherwise the bits from `size` on are zeros.
  pub readonly row: List<u64>,
}

// A range of a leaf's bits.
type Part<min_size> { leaf: read Leaf<min_size>, from: Size, to: Size }

pub fn Leaf.run(size: Size, bit: Bool) -> Leaf<min_size> {
  Leaf { size, ones: if bit { size } else { 0 }, row: [] }
}

pub fn Leaf.of_words(source: [u64], from: Size, size: Size) -> Leaf<min_size> {
  var row = new_row(size)
  words.copy_bits(edit row, 0, source, from, size)
  var leaf = Leaf<min_size> { size, ones: words.count_ones(row), row }
  leaf.fit_row()
  leaf
}

pub inline fn Leaf.max_packed(self) -> Size { 3 * min_size }
pub inline fn Leaf.is_run(self) -> Bool { @row.is_empty() }
pub inline fn Leaf.is_underfilled(self) -> Bool { @size < min_size }

pub inline fn Leaf.get(self, at: Size) -> Bool {
  if @is_run() { @ones > 0 } else { words.get(@row, at) }
}

pub inline fn Leaf.ones_before(self, at: Size) -> Size {
  if at == @size { return @ones }
  if @is_run() { min(at, @ones) } else { words.ones_before(@row, @ones, at) }
}

// Returns the position of the nth bit that has the given value. There has to be one.
pub inline fn Leaf.nth(self, bit: Bool, n: Size) -> Size {
  if @is_run() { n } else { words.nth(@row, bit, n) }
}

// Slices with the same bits are equal, since a new row's size depends only on how many it holds.
pub fn Leaf.slice(self, from: Size, to: Size) -> Leaf<min_size> { concat([@part(from, to)]) }

// Copies some of the bits to a range of the target that has only zeros.
pub fn Leaf.copy_to(self, from: Size, to: Size, edit target: [u64], at: Size) {
  if not @is_run() {
    words.copy_bits(edit target, at, @row, from, to - from)
  } else if @ones > 0 {
    words.set_ones(edit target, at, to - from)
  }
}

// An edit may split a leaf. This one then keeps the first piece, and the edit returns the others.
// Any of the pieces may be underfilled.

pub inline fn Leaf.insert(edit self, at: Size, bit: Bool) -> List<Leaf<min_size>> {
  if @is_run() and @ones == @size * Int(bit) {
    self = Leaf.run(@size + 1, bit)
    return []
  }

  @edit_packed(at, (edit leaf, offset) => {
    if leaf.size == 64 * leaf.row.size { leaf.grow_row() }
    words.insert(edit leaf.row, offset, bit)
    leaf.size += 1
    leaf.ones += Int(bit)
  })
}

pub inline fn Leaf.flip(edit self, at: Size) -> List<Leaf<min_size>> {
  @edit_packed(at, (edit leaf, offset) => {
    words.flip(edit leaf.row, offset)
    leaf.ones += 2 * Int(words.get(leaf.row, offset)) - 1
  })
}

pub fn Leaf.flip_all(edit self) {
  @ones = @size - @ones
  if not @is_run() { words.flip_first(edit @row, @size) }
}

pub inline fn Leaf.remove(edit self, at: Size) {
  @ones -= Int(@get(at))
  @size -= 1
  if @is_run() { return }

  words.remove(edit @row, at)
  @fit_row()
}

// Replaces a range with another leaf's bits.
pub fn Leaf.replace(edit self, from: Size, to: Size, bits: Leaf<min_size>) -> List<Leaf<min_size>> {
  size = @size - (to - from) + bits.size
  if size <= @max_packed() or @is_same_run(bits) {
    self = concat([@part(0, from), bits.whole(), @part(to, @size)])
    return []
  }

  after = @slice(to, @size)
  self = @slice(0, from)
  [bits, after]
}

// Calls `change` with a packed leaf that has the position, and with its offset there.
inline fn Leaf.edit_packed(
  edit self,
  at: Size,
  change: fn(edit Leaf<min_size>, Size),
) -> List<Leaf<min_size>> {
  if @size > @max_packed() {
    (from, to) = @block_around(at)
    var block = @slice(from, to)
    block.unpack_run()
    change(edit block, at - from)
    block.fit_row()
    after = @slice(to, @size)
    self = @slice(0, from)
    return [block, after]
  }

  if @is_run() { @unpack_run() }
  change(edit self, at)
  @fit_row()
  if @size > @max_packed() { [@split_off(@size / 2)] } else { [] }
}

// Chooses the part of a long run to unpack, so that what's on each side is empty or fills a leaf.
fn Leaf.block_around(self, at: Size) -> (Size, Size) {
  last = (@size / min_size - 1) * min_size
  from = at.round_down(min_size)
  if from >= last { (last, @size) } else { (from, from + min_size) }
}

fn Leaf.unpack_run(edit self) {
  var row = new_row(@size)
  @copy_to(0, @size, edit row, 0)
  @row = row
}

// Removes and returns the bits from a position on.
pub fn Leaf.split_off(edit self, at: Size) -> Leaf<min_size> {
  rest = @slice(at, @size)
  self = @slice(0, at)
  rest
}

// Whether two neighbors shouldn't stay as they are.
pub inline fn Leaf.must_combine(self, next: Leaf<min_size>) -> Bool {
  @is_underfilled() or next.is_underfilled() or @is_same_run(next)
}

// Merges two neighbors if one leaf can hold both. Otherwise the underfilled one borrows until it's
// half full, which leaves the other at least as much.
pub fn Leaf.combine(self, next: Leaf<min_size>) -> List<Leaf<min_size>> {
  require @must_combine(next)

  if is_uniform(@size + next.size, @ones + next.ones) or @size + next.size <= @max_packed() {
    return [concat([@whole(), next.whole()])]
  }

  half = @max_packed() / 2
  if @is_underfilled() {
    cut = half - @size
    [concat([@whole(), next.part(0, cut)]), next.slice(cut, next.size)]
  } else {
    cut = @size - (half - next.size)
    [@slice(0, cut), concat([@part(cut, @size), next.whole()])]
  }
}

inline fn Leaf.is_same_run(self, next: Leaf<min_size>) -> Bool {
  @is_run() and next.is_run() and (@ones > 0) == (next.ones > 0)
}

fn Leaf.part(self, from: Size, to: Size) -> Part<min_size> { Part { leaf: self, from, to } }
fn Leaf.whole(self) -> Part<min_size> { @part(0, @size) }

// The parts have to be all the same bit, or few enough to pack.
simd fn concat<min_size>(parts: [Part<min_size>]) -> Leaf<min_size> {
  var size = 0, ones = 0
  for part in parts {
    size += part.to - part.from
    ones += part.leaf.ones_before(part.to) - part.leaf.ones_before(part.from)
  }

  if is_uniform(size, ones) { return Leaf.run(size, ones > 0) }

  var row = new_row(size), at = 0
  for part in parts {
    part.leaf.copy_to(part.from, part.to, edit row, at)
    at += part.to - part.from
  }

  Leaf { size, ones, row }
}

inline fn is_uniform(size: Int, ones: Int) -> Bool { ones == 0 or ones == size }

// A new row has a word to spare, so a leaf that hovers around one size isn't reallocated.
fn row_size(bits: Size) -> Size { words.needed_for(bits) + 1 }
fn new_row(bits: Size) -> List<u64> { List.filled(row_size(bits), u64(0)) }

// A List that's left to grow by itself would double, and be half empty.
fn Leaf.grow_row(edit self) {
  @row.reserve_exact(2)
  @row.grow_by(2, 0)
}

// Frees the row if the bits are all the same, and trims it if it has more than two words to spare.
inline fn Leaf.fit_row(edit self) {
  if is_uniform(@size, @ones) {
    @row = []
  } else if @row.size > row_size(@size) + 1 {
    @row = copy @row[..row_size(@size)]
  }
}
