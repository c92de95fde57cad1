// Running totals of the bits and ones in a row of items, such as a branch's children. Each search
// or update visits every slot and has no branch, so that it becomes a few vector instructions.

import ./total { Total }

// Slot i counts what's in the items before item i, so the unused slots count everything.
pub type Counts<T: Total + Ordered + Plain, slots> { bits: [T; slots], ones: [T; slots] }

// Totals some items, given each one's bits and ones.
pub inline fn Counts.of(items: Size, measure: fn(Int) -> (Size, Size)) -> Counts<T, slots> {
  require items <= slots

  var counts = Counts<T, slots> { bits: [T.wrapped(0); slots], ones: [T.wrapped(0); slots] }
  for slot in 1..slots {
    (bits, ones) = if slot <= items { measure(slot - 1) } else { (0, 0) }
    counts.bits[slot] = counts.bits[slot - 1].plus(T.wrapped(bits))
    counts.ones[slot] = counts.ones[slot - 1].plus(T.wrapped(ones))
  }

  counts
}

pub inline fn Counts.bits_before(self, item: Size) -> Int { @bits[item].count() }
pub inline fn Counts.ones_before(self, item: Size) -> Int { @ones[item].count() }

// Records that an item has gained some bits and ones, or lost them if the numbers are negative.
pub inline fn Counts.add(edit self, item: Size, bits: Int, ones: Int) {
  (changed, zero) = (T.wrapped(item), T.wrapped(0))
  (added_bits, added_ones) = (T.wrapped(bits), T.wrapped(ones))
  for slot in 0..slots {
    @bits[slot] = @bits[slot].plus(if T.wrapped(slot) > changed { added_bits } else { zero })
  }

  for slot in 0..slots {
    @ones[slot] = @ones[slot].plus(if T.wrapped(slot) > changed { added_ones } else { zero })
  }
}

// An item that a search found, with the totals of those before it.
pub data Found { index: Size, start: Int, ones: Int }

// Counts the bits with the given value in the earlier items.
pub inline fn Found.before(self, bit: Bool) -> Int {
  if bit { @ones } else { @start - @ones }
}

// Finds the item that has the bit at a position. There has to be such a bit.
pub inline fn Counts.find(self, at: Size) -> Found {
  target = T.wrapped(at)
  @last_slot(slot => @bits[slot] <= target)
}

// Finds the item that has the nth bit with the given value. There has to be such a bit.
pub inline fn Counts.find_nth(self, bit: Bool, n: Size) -> Found {
  target = T.wrapped(n)
  if bit {
    @last_slot(slot => @ones[slot] <= target)
  } else {
    @last_slot(slot => @bits[slot].minus(@ones[slot]) <= target)
  }
}

// The test has to pass for the first slot, and for none after one that fails it.
inline fn Counts.last_slot(self, passes: fn(Int) -> Bool) -> Found {
  var count = 0
  for slot in 0..slots { count += Int(passes(slot)) }
  index = count - 1
  Found { index, start: @bits_before(index), ones: @ones_before(index) }
}

// A branch's totals take 32 bits each unless it's too large for that.
pub type ChildCounts<slots> = narrow(Box<Counts<u32, slots>>) | wide(Box<Counts<Int, slots>>)

pub inline fn is_narrow(size: Size) -> Bool { size <= u32.max_value() }

// `size` is the number of bits in all the children.
pub inline fn ChildCounts.of(
  size: Size,
  children: Size,
  measure: fn(Int) -> (Size, Size),
) -> ChildCounts<slots> {
  if is_narrow(size) {
    :narrow(Box.of(Counts<u32, slots>.of(children, measure)))
  } else {
    :wide(Box.of(Counts<Int, slots>.of(children, measure)))
  }
}

pub inline fn ChildCounts.add(edit self, child: Size, bits: Int, ones: Int) {
  match edit self {
    :narrow(counts) => counts.add(child, bits, ones)
    :wide(counts) => counts.add(child, bits, ones)
  }
}

pub inline fn ChildCounts.find(self, at: Size) -> Found {
  match self {
    :narrow(counts) => counts.find(at)
    :wide(counts) => counts.find(at)
  }
}

pub inline fn ChildCounts.find_nth(self, bit: Bool, n: Size) -> Found {
  match self {
    :narrow(counts) => counts.find_nth(bit, n)
    :wide(counts) => counts.find_nth(bit, n)
  }
}

pub fn ChildCounts.heap_bytes(self) -> Int {
  if self is :narrow(_) { 8 * slots } else { 16 * slots }
}
