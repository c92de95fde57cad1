// The calls that the package offers. They check their positions, and keep the last bits in a tail.
//
// They're in this folder so that all that's generic in the tree's limits can be `internal`. If it
// were `pub`, its claims would have to hold at limits that make no sense, such as a fanout of 1.

part proofs/string

import ./block
import ./chunk { Chunk }
import ./combination { Combination }
import ./leaf
import ./memory_limit
import ./lists { unmarked }
import ./node { all_ones_are_counted, depth_takes_bits, fewest_bits }
import ./operator { Operator }
import ./reader { Reader }
import ./removal { tree_without_marked }
import ./tree { Tree }
import ./words

// A string can have as many bits as a Size can count.
pub const max_size = 1 << 56

// A packed leaf holds 8,192 to 32,256 bits, and a branch has 11 to 32 children. With smaller
// leaves, the counts could take enough room to break the limit on `heap_bytes`.
const min_leaf_size = 8192
const fanout = 32

type Storage = Tree<min_leaf_size, fanout>

// The last bits wait in `tail` until there are this many, so most pushes don't visit the tree, and
// a short string needs no memory on the heap.
const tail_limit = leaf.piece_size(min_leaf_size)

pub type BitString { internal readonly tree: Storage, tail: Chunk = Chunk.new() }

// The bits that a string stands for. The claims below say that every question is answered as it
// would be for a plain list of these.
pub spec fn BitString.bit_at(self, at: Int) -> Bool {
  if at < @tree.size { @tree.root.bit_at(at) } else { block.bit_at(@tail.bits, at - @tree.size) }
}

// The same bits as a list.
pub spec fn BitString.bits(self) -> List<Bool> {
  opaque

  claim result.size == @tree.size + @tail.size
  claim every i in 0..result.size { result[i] == @bit_at(i) }

  range_list(0, @tree.size + @tail.size).map(at => @bit_at(at))
}

pub spec fn BitString.count_before(self, bit: Bool, at: Int) -> Int {
  if at <= 0 { 0 } else { @count_before(bit, at - 1) + Int(@bit_at(at - 1) == bit) }
}

// The nth bit of a value has n such bits before it. It's none exactly when there are too few.
pub spec fn BitString.is_nth(self, bit: Bool, n: Int, found: Size?) -> Bool {
  exists = 0 <= n < @count_before(bit, @tree.size + @tail.size)
  at = found else return not exists
  exists and at < @tree.size + @tail.size and @bit_at(at) == bit and @count_before(bit, at) == n
}

// The ones that two plain lists would give, if the first `size` bits of the second were combined
// with those at a position in the first.
pub spec fn BitString.combined_ones(
  self,
  operator: Operator,
  at: Int,
  other: BitString,
  size: Int,
) -> Int {
  claim 0 <= result <= max(size, 0)

  if size <= 0 { return 0 }
  @combined_ones(operator, at, other, size - 1)
    + Int(operator.gives(@bit_at(at + size - 1), other.bit_at(size - 1)))
}

// A search passes one branch at each level, and each level takes eleven times as many bits.
pub proof fn depth_is_logarithmic(bits: BitString) {
  spec depth = bits.tree.root.depth()
  claim depth == 0 or bits.tree.size >= 16_384 * 11.power(depth - 1)

  depth_takes_bits(bits.tree.root)
  prove every levels in 0..depth {
    fewest_bits<min_leaf_size, fanout>(levels) == 8192 * 11.power(levels)
  }
}

pub fn BitString.new() -> BitString { BitString.of_chunk(Chunk.new()) }

inline fn BitString.of_chunk(take tail: Chunk) -> BitString {
  BitString { tree: Storage.run(0, false), tail }
}

// Returns a string of one repeated bit. It takes constant time and memory, whatever its size.
pub fn BitString.filled(size: Size, bit: Bool) -> BitString {
  if size < tail_limit { return BitString.of_chunk(Chunk.filled(size, bit)) }
  BitString { tree: Storage.run(size, bit) }
}

pub fn BitString.of(bits: [Bool]) -> BitString {
  var row = List.filled(words.needed_for(bits.size), u64(0))
  for at, bit in bits { row[at / 64] |= u64(Int(bit)) << (at % 64) }
  BitString.of_words(row, bits.size)
}

// Returns the first `size` bits of some words, starting with the lowest bit of the first word.
pub fn BitString.of_words(source: [u64], size: Size) -> BitString {
  require size <= 64 * source.size

  if size < tail_limit { return BitString.of_chunk(Chunk.of_words(source, size)) }
  BitString { tree: Storage.of_words(source, size) }
}

// Reads a text of 0s and 1s, with position 0 first. It returns none if there's anything else.
pub fn BitString.parse(text: Str) -> BitString? {
  if not text.bytes.all(byte => byte is '0' | '1') { return none }
  BitString.of(text.bytes.map(byte => byte == '1'))
}

pub fn BitString.size(self) -> Size { @tree.size + @tail.size }
pub fn BitString.is_empty(self) -> Bool { @size() == 0 }

pub fn BitString.count_ones(self) -> Size {
  claim result == @count_before(true, @size())

  proof count_by_parts(self, @tree.size + @tail.size)

  @tree.ones + @tail.ones
}

pub fn BitString.count_zeros(self) -> Size {
  claim result == @count_before(false, @size())

  @size() - @count_ones()
}

// Returns the memory that the leaves and the tree take, not counting the allocator's overhead. It's
// at most 1.65 bits for each bit, plus 1 KB. Working it out visits every leaf.
pub fn BitString.heap_bytes(self) -> Int {
  claim result <= memory_limit.for_string(@size())

  @tree.heap_bytes()
}

pub fn BitString.get(self, at: Int) -> Bool? {
  claim if 0 <= at < @size() { result == @bit_at(at) } else { result is none }

  if 0 <= at < @tree.size { return @tree.get(at) }
  if 0 <= at < @size() { @tail.get(at - @tree.size) } else { none }
}

// Counts the ones before a position, which is often called rank.
pub fn BitString.ones_before(self, at: Int) -> Size {
  require 0 <= at <= @size()

  claim result == @count_before(true, at)

  proof count_by_parts(self, at)

  if at < @tree.size { return @tree.ones_before(at) }
  @tree.ones + @tail.ones_before(at - @tree.size)
}

pub fn BitString.zeros_before(self, at: Int) -> Size {
  require 0 <= at <= @size()

  claim result == @count_before(false, at)

  at - @ones_before(at)
}

// Returns the position of the one that has n ones before it, which is often called select.
pub fn BitString.nth_one(self, n: Int) -> Size? {
  claim @is_nth(true, n, result)
  claim if result is some(at) and @ones_before(at) returns count { count == n }

  @nth(true, n)
}

// Returns the position of the zero that has n zeros before it.
pub fn BitString.nth_zero(self, n: Int) -> Size? {
  claim @is_nth(false, n, result)
  claim if result is some(at) and @zeros_before(at) returns count { count == n }

  @nth(false, n)
}

inline fn BitString.nth(self, bit: Bool, n: Int) -> Size? {
  claim @is_nth(bit, n, result) by {
    count_by_parts(self, @tree.size + @tail.size)
    if result is some(at) { count_by_parts(self, at) }
  }

  if n < @tree.count(bit) { return @tree.nth(bit, n) }
  @tree.size + (try @tail.nth(bit, n - @tree.count(bit)))
}

// Inserts a bit before a position, or at the end if that's the string's size.
pub fn BitString.insert(edit self, at: Int, bit: Bool) {
  require 0 <= at <= @size(), @size() < max_size

  if at < @tree.size { return @tree.insert(at, bit) }

  @tail.insert(at - @tree.size, bit)
  if @tail.size == tail_limit { @flush() }
}

pub fn BitString.push(edit self, bit: Bool) {
  require @size() < max_size

  @tail.push(bit)
  if @tail.size == tail_limit { @flush() }
}

// Moves the tail's bits into the tree.
fn BitString.flush(edit self) {
  if @tail.size == 0 { return }

  @tree.push_chunk(@tail)
  @tail = Chunk.new()
}

// Removes a bit and returns it.
pub fn BitString.remove(edit self, at: Int) -> ignorable Bool {
  require 0 <= at < @size()

  if at < @tree.size { @tree.remove(at) } else { @tail.remove(at - @tree.size) }
}

pub fn BitString.set(edit self, at: Int, bit: Bool) {
  require 0 <= at < @size()

  if at < @tree.size { @tree.set(at, bit) } else { @tail.set(at - @tree.size, bit) }
}

// Inverts a bit and returns its new value.
pub fn BitString.flip(edit self, at: Int) -> ignorable Bool {
  require 0 <= at < @size()

  if at < @tree.size { @tree.flip(at) } else { @tail.flip(at - @tree.size) }
}

// Replaces a range with any number of other bits, and returns those that were there. If the caller
// goes on using `bits`, they're copied first.
pub fn BitString.splice(
  edit self,
  from: Int,
  to: Int,
  take bits: BitString,
) -> ignorable BitString {
  require 0 <= from <= to <= @size(), @size() - (to - from) + bits.size() <= max_size

  if bits.tree.size == 0 {
    removed = @remove_range(from, to)
    @insert_chunk(from, bits.tail)
    return removed
  }

  if to > @tree.size { @flush() }
  bits.flush()
  BitString { tree: @tree.splice(from, to, take bits.tree) }
}

fn BitString.insert_chunk(edit self, at: Int, chunk: Chunk) {
  if chunk.size == 0 { return }

  if at >= @tree.size and @tail.size + chunk.size >= tail_limit { @flush() }
  if at < @tree.size {
    @tree.insert_chunk(at, chunk)
  } else {
    @tail.insert_all(at - @tree.size, chunk)
  }
}

pub fn BitString.insert_all(edit self, at: Int, take bits: BitString) { @splice(at, at, bits) }
pub fn BitString.append(edit self, take bits: BitString) { @insert_all(@size(), bits) }

// Removes a range and returns it.
pub fn BitString.remove_range(edit self, from: Int, to: Int) -> ignorable BitString {
  require 0 <= from <= to <= @size()

  end = @tree.size
  if from >= end {
    return BitString.of_chunk(@tail.remove_range(from - end, to - end))
  }

  if to > end { @flush() }
  if to - from < tail_limit {
    return BitString.of_chunk(@tree.remove_chunk(from, to - from))
  }

  BitString { tree: @tree.splice(from, to, Storage.run(0, false)) }
}

// Removes each bit whose mark is one. The bits that stay close up, in their old order. If both
// strings are in one list, pick them with `edit_two`, or the marks are copied first.
pub fn BitString.remove_marked(edit self, marks: BitString) {
  require marks.size() == @size()

  claim @bits() == unmarked((old self).bits(), marks.bits())

  // It loses a bit for each mark that's one, and just the ones that were marked.
  claim @size() == (old self).size() - marks.count_before(true, marks.size())
      and @count_before(true, @size())
        == (old self).count_before(true, marks.size())
          - (old self).combined_ones(:and, 0, marks, marks.size()) by {
    list_has_its_ones(self, @size())
    marked_ones_are_lost(old self, marks, marks.size())
  }

  spec end = @tree.size
  proof {
    is_tree_then_tail(self)
    lists.unmarked_join(
      @tree.root.bits(),
      marks.bits()[..end],
      block.bits_of(@tail.bits, @tail.size),
      marks.bits()[end..],
    )
  }

  // The tail goes first, while the tree's size still says where its marks are.
  var reader = Reader.of(marks.tree, marks.tail)
  prove reader.bits() == marks.bits()
  if @tail.size > 0 {
    tail_marks = reader.block_at(@tree.size, @tail.size)
    prove block.bits_of(tail_marks, @tail.size) == marks.bits()[end..]
    @tail.remove_marked(tail_marks)
  }

  @tree = tree_without_marked(@tree, edit reader)
}

// Removes and returns the bits from a position on.
pub fn BitString.split_off(edit self, at: Int) -> BitString { @remove_range(at, @size()) }

pub fn BitString.set_range(edit self, from: Int, to: Int, bit: Bool) {
  require 0 <= from <= to <= @size()

  end = @tree.size
  if from >= end { return @tail.set_range(from - end, to - end, bit) }

  if to > end { @flush() }
  @tree.replace(from, to, Storage.run(to - from, bit))
}

// Inverts every bit of a range. Unlike the other edits, it visits each leaf in the range.
pub fn BitString.flip_range(edit self, from: Int, to: Int) {
  require 0 <= from <= to <= @size()

  if to > @tree.size { @flush() }
  @tree.flip_range(from, to)
}

// Returns a copy of a range.
pub fn BitString.slice(self, from: Int, to: Int) -> BitString {
  require 0 <= from <= to <= @size()

  end = @tree.size
  BitString {
    tree: @tree.slice(min(from, end), min(to, end)),
    tail: @tail.slice(max(from - end, 0), max(to - end, 0)),
  }
}

// Returns a new string that has each bit of this one combined with the same bit of another.
pub fn BitString.combined(self, operator: Operator, other: BitString) -> BitString {
  require @size() == other.size()

  claim result.size() == @size()
  claim every i in 0..@size() {
    result.bit_at(i) == operator.gives(@bit_at(i), other.bit_at(i))
  }

  combination = @combination(operator, 0, other)
  if @size() < tail_limit { return BitString.of_chunk(combination.to_chunk()) }
  BitString { tree: combination.to_tree() }
}

// Combines bit i of another string into the bit at `at + i`, and leaves the rest as they are.
// If both are in one list, pick them with `edit_two`, or `other` is copied first.
pub fn BitString.combine(edit self, operator: Operator, at: Int, other: BitString) {
  require 0 <= at <= @size() - other.size()

  // No claim says which bits a splice leaves, so a shorter range is only tested.
  claim if other.size() == (old self).size() {
    @size() == other.size() and every i in 0..@size() {
      @bit_at(i) == operator.gives((old self).bit_at(i), other.bit_at(i))
    }
  }

  // A splice could keep the old leaves' room, where a new string gives it back.
  if other.size() == @size() {
    self = @combined(operator, other)
  } else if at >= @tree.size {
    chunk = @combination(operator, at, other).to_chunk()
    @splice(at, at + chunk.size, BitString.of_chunk(chunk))
  } else {
    bits = @combination(operator, at, other).to_tree()
    if at + bits.size > @tree.size { @flush() }
    @tree.replace(at, at + bits.size, bits)
  }
}

// Counts the ones that the range would have after `combine`. It builds no result.
pub fn BitString.count_combined(self, operator: Operator, at: Int, other: BitString) -> Size {
  require 0 <= at <= @size() - other.size()

  claim result == @combined_ones(operator, at, other, other.size())

  @combination(operator, at, other).count_ones()
}

inline fn BitString.combination(
  self,
  operator: Operator,
  at: Int,
  other: BitString,
) -> Combination<min_leaf_size, fanout> {
  Combination.of(operator, Reader.of(@tree, @tail), at, Reader.of(other.tree, other.tail))
}

// Returns the bits as `of_words` takes them. The rest of the last word is zeros.
pub fn BitString.to_words(self) -> List<u64> {
  var row = words.padded_row(@size())
  @tree.copy_to(edit row)
  words.write_block(edit row, @tree.size, @tail.bits)
  row.truncate(words.needed_for(@size()))
  row
}

// Goes through the bits in order, as in `for bit in bits.iter()`.
pub fn BitString.iter(self) -> Iter { Iter { bits: self, chunk: Chunk.new(), end: 0, offset: 0 } }

// It keeps a few hundred bits, which stop at `end`, and only searches the tree when they run out.
pub type Iter { bits: read BitString, chunk: Chunk, end: Size, offset: Size }

pub Iter is Iterator {
  fn next(edit self) -> Bool? {
    if @offset >= @chunk.size {
      if @end == @bits.size() { return none }

      @chunk = @bits.chunk_at(@end)
      @end += @chunk.size
      @offset = 0
    }

    @offset += 1
    @chunk.get(@offset - 1)
  }
}

// Returns one or more of the bits that start at a position.
fn BitString.chunk_at(self, at: Size) -> Chunk {
  if at < @tree.size {
    @tree.chunk_at(at, max_size)
  } else {
    @tail.slice(at - @tree.size, @tail.size)
  }
}

// Strings are equal if they have the same bits, however they came by them.
pub BitString is Equal {
  fn equals(self, other: BitString) -> Bool {
    if @size() != other.size() or @count_ones() != other.count_ones() { return false }

    in_both_trees = min(@tree.size, other.tree.size)
    var at = in_both_trees
    while at < @size() {
      (left, right) = (@chunk_at(at), other.chunk_at(at))
      size = min(left.size, right.size)
      if left.slice(0, size) != right.slice(0, size) { return false }
      at += size
    }

    @tree.starts_like(other.tree, in_both_trees)
  }
}

pub BitString is Shown {
  fn text(self) -> Text {
    var text = ""
    for bit in @iter() {
      text.push(if bit { '1' } else { '0' })
    }

    text
  }
}
