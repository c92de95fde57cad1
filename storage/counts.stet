// Running totals of the bits and ones in a row of items, such as a branch's children. Each search
// or update visits every slot and has no branch, so that it becomes a few vector instructions.

import ./total { Total }

const max_slots = 64

// Slot i counts what's in the items before item i, so the unused slots count everything.
pub type Counts<T: Total + Ordered + Plain, slots> { bits: [T; slots], ones: [T; slots] }

pub inline fn Counts.new() -> Counts<T, slots> {
  Counts { bits: [T.wrapped(0); slots], ones: [T.wrapped(0); slots] }
}

// Totals some items, given each one's bits and ones. It measures each once, in order.
pub inline fn Counts.of(items: Int, measure: fn(Int) -> (Int, Int)) -> Counts<T, slots> {
  require items <= slots

  var counts = Counts<T, slots>.new()
  var bits = 0, ones = 0
  used = min(items + 1, slots)
  for slot in 1..used {
    (item_bits, item_ones) = measure(slot - 1)
    (bits, ones) = (bits + item_bits, ones + item_ones)
    (counts.bits[slot], counts.ones[slot]) = (T.wrapped(bits), T.wrapped(ones))
  }

  replace_from(edit counts.bits, used, [T.wrapped(bits); slots])
  replace_from(edit counts.ones, used, [T.wrapped(ones); slots])

  counts
}

pub inline fn Counts.bits_before(self, item: Int) -> Int { @bits[item].count() }
pub inline fn Counts.ones_before(self, item: Int) -> Int { @ones[item].count() }

pub inline fn Counts.bits_in(self, item: Int) -> Int { @bits_before(item + 1) - @bits_before(item) }

pub inline fn Counts.ones_in(self, item: Int) -> Int { @ones_before(item + 1) - @ones_before(item) }

// Records that an item has gained some bits and ones, or lost them if the numbers are negative.
pub inline fn Counts.add(edit self, item: Int, bits: Int, ones: Int) {
  (changed, zero) = (T.wrapped(item), T.wrapped(0))
  (added_bits, added_ones) = (T.wrapped(bits), T.wrapped(ones))
  for slot in 0..slots {
    @bits[slot] = @bits[slot].plus(if T.wrapped(slot) > changed { added_bits } else { zero })
  }

  for slot in 0..slots {
    @ones[slot] = @ones[slot].plus(if T.wrapped(slot) > changed { added_ones } else { zero })
  }
}

// Splits an item in two, given the bits and ones in the first part. There has to be an unused slot.
pub inline fn Counts.split(edit self, item: Int, bits: Int, ones: Int) {
  insert_total(edit @bits, item + 1, T.wrapped(@bits_before(item) + bits))
  insert_total(edit @ones, item + 1, T.wrapped(@ones_before(item) + ones))
}

inline fn insert_total<T: Total + Ordered + Plain, slots>(
  edit totals: [T; slots],
  at: Int,
  total: T,
) {
  var moved = [total; slots]
  for slot in 0..slots { moved[slot] = totals[max(slot - 1, 0)] }
  for slot in 0..slots {
    moved[slot] = if T.wrapped(slot) > T.wrapped(at) { moved[slot] } else { total }
  }

  replace_from(edit totals, at, moved)
}

// Makes an item part of the one before it.
pub inline fn Counts.merge(edit self, item: Int) {
  remove_total(edit @bits, item)
  remove_total(edit @ones, item)
}

inline fn remove_total<T: Total + Ordered + Plain, slots>(edit totals: [T; slots], at: Int) {
  var moved = [T.wrapped(0); slots]
  for slot in 0..slots { moved[slot] = totals[min(slot + 1, slots - 1)] }
  replace_from(edit totals, at, moved)
}

inline fn replace_from<T: Total + Ordered + Plain, slots>(
  edit totals: [T; slots],
  at: Int,
  others: [T; slots],
) {
  first = T.wrapped(at)
  for slot in 0..slots {
    totals[slot] = if T.wrapped(slot) >= first { others[slot] } else { totals[slot] }
  }
}

// Records that every bit has been inverted.
pub inline fn Counts.flip_all(edit self) {
  for slot in 0..slots { @ones[slot] = @bits[slot].minus(@ones[slot]) }
}

// Follows this row's `items` with those of another, from `first` on. They're cut off where the
// other's totals reach `bits` and `ones`.
pub inline fn Counts.append(
  edit self,
  items: Int,
  other: Counts<T, slots>,
  first: Int,
  bits: Int,
  ones: Int,
) {
  append_totals(edit @bits, items, other.bits, first, T.wrapped(bits))
  append_totals(edit @ones, items, other.ones, first, T.wrapped(ones))
}

inline fn append_totals<T: Total + Ordered + Plain, slots>(
  edit totals: [T; slots],
  items: Int,
  other: [T; slots],
  first: Int,
  limit: T,
) {
  require items < slots, first < slots

  // With a margin on each side, the other's totals can be read from any slot as whole vectors.
  var padded = [limit; 3 * max_slots]
  for slot in 0..slots { padded[max_slots + slot] = min(other[slot], limit) }
  (source, base) = (padded[max_slots + first - items..][..slots], totals[items].minus(other[first]))
  var moved = [base; slots]
  for slot in 0..slots { moved[slot] = source[slot].plus(base) }
  replace_from(edit totals, items + 1, moved)
}

// An item that a search found, with the totals of those before it.
pub data Found { index: Int, start: Int, ones: Int }

// Counts the bits with the given value in the earlier items.
pub inline fn Found.before(self, bit: Bool) -> Int {
  if bit { @ones } else { @start - @ones }
}

// Finds the item that has the bit at a position. There has to be such a bit.
pub inline fn Counts.find(self, at: Int) -> Found {
  target = T.wrapped(at)
  @last_slot(slot => @bits[slot] <= target)
}

// Finds the item that has the nth bit with the given value. There has to be such a bit.
pub inline fn Counts.find_nth(self, bit: Bool, n: Int) -> Found {
  target = T.wrapped(n)
  if bit {
    @last_slot(slot => @ones[slot] <= target)
  } else {
    @last_slot(slot => @bits[slot].minus(@ones[slot]) <= target)
  }
}

// The test has to pass for the first slot, and for none after one that fails it.
inline fn Counts.last_slot(self, passes: fn(Int) -> Bool) -> Found {
  // Counting each half by itself is quicker than joining their masks.
  var low = 0, high = 0
  for slot in 0..slots / 2 { low += Int(passes(slot)) }
  for slot in 0..slots - slots / 2 { high += Int(passes(slots / 2 + slot)) }
  index = low + high - 1
  Found { index, start: @bits_before(index), ones: @ones_before(index) }
}

// A branch's totals take 32 bits each unless it's too large for that.
pub type ChildCounts<slots> = narrow(Box<Counts<u32, slots>>) | wide(Box<Counts<Int, slots>>)

inline fn is_narrow(size: Int) -> Bool { size <= u32.max_value() }

// `size` is the number of bits in all the children.
pub inline fn ChildCounts.of(
  size: Int,
  children: Int,
  measure: fn(Int) -> (Int, Int),
) -> ChildCounts<slots> {
  if is_narrow(size) {
    :narrow(Box.of(Counts<u32, slots>.of(children, measure)))
  } else {
    :wide(Box.of(Counts<Int, slots>.of(children, measure)))
  }
}

pub inline fn ChildCounts.can_count(self, size: Int) -> Bool { is_narrow(size) or self is :wide(_) }

pub inline fn ChildCounts.add(edit self, child: Int, bits: Int, ones: Int) {
  match edit self {
    :narrow(counts) => counts.add(child, bits, ones)
    :wide(counts) => counts.add(child, bits, ones)
  }
}

pub inline fn ChildCounts.find(self, at: Int) -> Found {
  match self {
    :narrow(counts) => counts.find(at)
    :wide(counts) => counts.find(at)
  }
}

pub inline fn ChildCounts.find_nth(self, bit: Bool, n: Int) -> Found {
  match self {
    :narrow(counts) => counts.find_nth(bit, n)
    :wide(counts) => counts.find_nth(bit, n)
  }
}

pub fn ChildCounts.heap_bytes(self) -> Int {
  if self is :narrow(_) { 8 * slots } else { 16 * slots }
}
