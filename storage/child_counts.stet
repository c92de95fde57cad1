// The running totals of a branch's children. They take 32 bits each unless it's too large for that.

import ./counts { Counts, Found, Item, sum_of_bits, sum_of_ones, sums_grow }

// With a slot for each child, there may be none left to count them all.
internal type ChildCounts<slots> { pub readonly size: Int, pub readonly ones: Int, row: Row<slots> }
  claim match @row {
    :narrow(counts) =>
      0 <= @ones - counts.count_ones() <= @size - counts.size() and @size <= u32.max_value()
    :wide(counts) => 0 <= @ones - counts.count_ones() <= @size - counts.size()
  }

type Row<slots> = narrow(Box<Counts<u32, slots>>) | wide(Box<Counts<Int, slots>>)

inline fn is_narrow(size: Int) -> Bool { size <= u32.max_value() }

internal spec fn ChildCounts.bits_before(self, child: Int) -> Int {
  opaque

  if not 0 <= child < slots { return @size }
  match @row {
    :narrow(counts) => counts.bits_before(child)
    :wide(counts) => counts.bits_before(child)
  }
}

internal spec fn ChildCounts.ones_before(self, child: Int) -> Int {
  opaque

  if not 0 <= child < slots { return @ones }
  match @row {
    :narrow(counts) => counts.ones_before(child)
    :wide(counts) => counts.ones_before(child)
  }
}

internal spec fn ChildCounts.count_before(self, bit: Bool, child: Int) -> Int {
  if bit { @ones_before(child) } else { @bits_before(child) - @ones_before(child) }
}

internal spec fn ChildCounts.bits_in(self, child: Int) -> Int {
  @bits_before(child + 1) - @bits_before(child)
}

internal spec fn ChildCounts.ones_in(self, child: Int) -> Int {
  @ones_before(child + 1) - @ones_before(child)
}

internal spec fn ChildCounts.child_at(self, at: Int) -> Int {
  opaque

  claim 0 <= result < slots
  claim if 0 <= at < @size { @bits_before(result) <= at < @bits_before(result + 1) }

  match @row {
    :narrow(counts) => counts.item_at(at)
    :wide(counts) => counts.item_at(at)
  }
}

internal proof fn are_in_order<slots>(counts: ChildCounts<slots>, first: Int, end: Int) {
  require 0 <= first <= end <= slots
  claim counts.bits_before(0) == 0 and counts.ones_before(0) == 0
  claim 0 <= counts.ones_before(first) <= counts.bits_before(first)
  claim 0
    <= counts.ones_before(end) - counts.ones_before(first)
    <= counts.bits_before(end) - counts.bits_before(first)
  claim 0 <= counts.ones - counts.ones_before(end) <= counts.size - counts.bits_before(end)
}

internal inline fn ChildCounts.of(children: [Item]) -> ChildCounts<slots> {
  proved require children.size <= slots
    and every child in children { 0 <= child.ones <= child.bits }
  claim every i, child in children {
    result.bits_in(i) == child.bits and result.ones_in(i) == child.ones
  }

  claim result.bits_before(children.size) == result.size

  (size, ones) = (children.sum(child => child.bits), children.sum(child => child.ones))
  row: Row<slots> = if is_narrow(size) {
    :narrow(Box.of(Counts<u32, slots>.of(children)))
  } else {
    :wide(Box.of(Counts<Int, slots>.of(children)))
  }

  proof sums_grow(children, min(slots - 1, children.size), children.size)
  counts = ChildCounts { size, ones, row }
  prove every i in 0..children.size + 1 { counts.bits_before(i) == sum_of_bits(children[..i]) } by {
    unfold counts.bits_before(i)
  }

  prove every i in 0..children.size + 1 { counts.ones_before(i) == sum_of_ones(children[..i]) } by {
    unfold counts.ones_before(i)
  }

  counts
}

// Records that a child has gained some bits and ones, or lost them if the numbers are negative.
internal inline fn ChildCounts.add(edit self, child: Int, bits: Int, ones: Int) {
  proved require 0 <= child < slots and 0 <= @ones_in(child) + ones <= @bits_in(child) + bits
  claim @size == old @size + bits and @ones == old @ones + ones
  claim every i in 0..slots + 1 {
    @bits_before(i) == (old self).bits_before(i) + if i > child { bits } else { 0 }
  }

  claim every i in 0..slots + 1 {
    @ones_before(i) == (old self).ones_before(i) + if i > child { ones } else { 0 }
  }

  if bits > 0 and not is_narrow(@size + bits) { @widen() }
  @size += bits
  @ones += ones
  match edit @row {
    :narrow(counts) => counts.add(child, bits, ones)
    :wide(counts) => counts.add(child, bits, ones)
  }
}

fn ChildCounts.widen(edit self) {
  claim @row is :wide(_) and @size == old @size and @ones == old @ones
  claim every i in 0..slots + 1 {
    @bits_before(i) == (old self).bits_before(i) and @ones_before(i) == (old self).ones_before(i)
  }

  if @row is :narrow(counts) { @row = :wide(Box.of(counts.widened())) }
}

// Finds the child that has the bit at a position.
internal inline fn ChildCounts.find(self, at: Int) -> Found {
  proved require 0 <= at < @size
  claim result.index == @child_at(at)
  claim result.start == @bits_before(result.index) and result.ones == @ones_before(result.index)

  match @row {
    :narrow(counts) => counts.find(at)
    :wide(counts) => counts.find(at)
  }
}

// Finds the child that has the nth bit with the given value.
internal inline fn ChildCounts.find_nth(self, bit: Bool, n: Int) -> Found {
  proved require 0 <= n < if bit { @ones } else { @size - @ones }
  claim 0 <= result.index < slots
  claim @count_before(bit, result.index) <= n < @count_before(bit, result.index + 1)
  claim result.start == @bits_before(result.index) and result.ones == @ones_before(result.index)

  match @row {
    :narrow(counts) => counts.find_nth(bit, n)
    :wide(counts) => counts.find_nth(bit, n)
  }
}

internal fn ChildCounts.heap_bytes(self) -> Int {
  if @row is :narrow(_) { 8 * slots } else { 16 * slots }
}
