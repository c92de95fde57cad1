// Running totals of the bits and ones in a row of items, such as a branch's children. Each search
// or update visits every slot and has no branch, so that it becomes a few vector instructions.
//
// The arithmetic wraps, so each caller has to prove that the new totals fit, and each update claims
// their exact values.

import ./total { Total }

const max_slots = 64

// Slot i counts what's in the items before item i, so the unused slots count everything.
internal type Counts<T: Total + Ordered + Plain, slots> { bits: [T; slots], ones: [T; slots] }
  claim are_running_totals(@bits, @ones)

// They start at zero, and no stretch of items has fewer than no ones, or more ones than bits.
spec fn are_running_totals<T: Total + Ordered + Plain, slots>(
  bits: [T; slots],
  ones: [T; slots],
) -> Bool {
  bits[0].count() == 0 and ones[0].count() == 0 and every j in 0..slots {
    every i in 0..j + 1 {
      0 <= ones[j].count() - ones[i].count() <= bits[j].count() - bits[i].count()
    }
  }
}

internal spec fn Counts.size(self) -> Int { @bits_before(slots - 1) }
internal spec fn Counts.count_ones(self) -> Int { @ones_before(slots - 1) }

internal spec fn Counts.count_before(self, bit: Bool, item: Int) -> Int {
  require 0 <= item < slots

  if bit { @ones_before(item) } else { @bits_before(item) - @ones_before(item) }
}

// Whether a position is in an item. The last slot's item has no end.
internal spec fn Counts.is_in(self, item: Int, at: Int) -> Bool {
  0 <= item < slots
    and @bits_before(item) <= at
    and (item == slots - 1 or at < @bits_before(item + 1))
}

internal spec fn Counts.item_at(self, at: Int) -> Int {
  opaque

  claim 0 <= result < slots and (at < 0 or @is_in(result, at))

  @last_by(at, slots - 1)
}

spec fn Counts.last_by(self, at: Int, last: Int) -> Int {
  require 0 <= last < slots
  claim 0 <= result <= last and (at < 0 or @bits_before(result) <= at)
  claim result == last or at < @bits_before(result + 1)

  if last == 0 or @bits_before(last) <= at { last } else { @last_by(at, last - 1) }
}

internal inline fn Counts.new() -> Counts<T, slots> {
  claim every i in 0..slots { result.bits_before(i) == 0 and result.ones_before(i) == 0 }

  Counts { bits: [T.wrapped(0); slots], ones: [T.wrapped(0); slots] }
}

// The bits and ones in one item.
internal data Item { bits: Int = 0, ones: Int = 0 }

internal spec fn sum_of_bits(items: [Item]) -> Int { items.sum(item => item.bits) }
internal spec fn sum_of_ones(items: [Item]) -> Int { items.sum(item => item.ones) }

internal proof fn sums_grow(items: [Item], first: Int, end: Int) {
  require 0 <= first <= end <= items.size, every item in items { 0 <= item.ones <= item.bits }
  claim 0
    <= sum_of_ones(items[..end]) - sum_of_ones(items[..first])
    <= sum_of_bits(items[..end]) - sum_of_bits(items[..first])

  if first < end { sums_grow(items, first, end - 1) }
}

internal inline fn Counts.of(items: [Item]) -> Counts<T, slots> {
  proved require every item in items { 0 <= item.ones <= item.bits }
  proved require sum_of_bits(items) <= T.most()
  claim every i in 0..slots {
    result.bits_before(i) == sum_of_bits(items[..min(i, items.size)])
  }

  claim every i in 0..slots {
    result.ones_before(i) == sum_of_ones(items[..min(i, items.size)])
  }

  var bits = [T.wrapped(0); slots], ones = [T.wrapped(0); slots], sum = Item {}
  used = min(items.size + 1, slots)
  for slot in 1..used {
    invariant sum.bits == sum_of_bits(items[..slot - 1])
      and sum.ones == sum_of_ones(items[..slot - 1])
    invariant 0 <= sum.ones <= sum.bits <= T.most()
    invariant every i in 0..slot { bits[i].count() == sum_of_bits(items[..i]) }
    invariant every i in 0..slot { ones[i].count() == sum_of_ones(items[..i]) }

    proof sums_grow(items, slot, items.size)
    sum = Item { bits: sum.bits + items[slot - 1].bits, ones: sum.ones + items[slot - 1].ones }
    (bits[slot], ones[slot]) = (T.wrapped(sum.bits), T.wrapped(sum.ones))
  }

  replace_from(edit bits, used, [T.wrapped(sum.bits); slots])
  replace_from(edit ones, used, [T.wrapped(sum.ones); slots])
  prove every j in 0..slots {
    every i in 0..j + 1 {
      0 <= ones[j].count() - ones[i].count() <= bits[j].count() - bits[i].count()
    }
  } by {
    sums_grow(items, min(i, items.size), min(j, items.size))
  }

  Counts { bits, ones }
}

internal fn Counts.widened(self) -> Counts<Int, slots> {
  claim every i in 0..slots {
    result.bits_before(i) == @bits_before(i) and result.ones_before(i) == @ones_before(i)
  }

  var bits = [0; slots], ones = [0; slots]
  for slot in 0..slots { bits[slot] = @bits_before(slot) }
  for slot in 0..slots { ones[slot] = @ones_before(slot) }
  Counts { bits, ones }
}

internal inline fn Counts.bits_before(self, item: Int) -> Int { @bits[item].count() }
internal inline fn Counts.ones_before(self, item: Int) -> Int { @ones[item].count() }

internal inline fn Counts.bits_in(self, item: Int) -> Int {
  @bits_before(item + 1) - @bits_before(item)
}

internal inline fn Counts.ones_in(self, item: Int) -> Int {
  @ones_before(item + 1) - @ones_before(item)
}

// Records that an item has gained some bits and ones, or lost them if the numbers are negative.
internal inline fn Counts.add(edit self, item: Int, bits: Int, ones: Int) {
  proved require 0 <= item < slots
  proved require item == slots - 1
    or (0 <= @ones_in(item) + ones <= @bits_in(item) + bits and @size() + bits <= T.most())
  claim every i in 0..slots {
    @bits_before(i) == (old self).bits_before(i) + if i > item { bits } else { 0 }
  }

  claim every i in 0..slots {
    @ones_before(i) == (old self).ones_before(i) + if i > item { ones } else { 0 }
  }

  add_after(edit @bits, item, bits)
  add_after(edit @ones, item, ones)
}

inline fn add_after<T: Total + Ordered + Plain, slots>(
  edit totals: [T; slots],
  item: Int,
  count: Int,
) {
  proved require 0 <= item < slots
  proved require every i in item + 1..slots { 0 <= totals[i].count() + count <= T.most() }
  claim every i in 0..slots {
    totals[i].count() == (old totals)[i].count() + if i > item { count } else { 0 }
  }

  (changed, added, zero) = (T.wrapped(item), T.wrapped(count), T.wrapped(0))
  for slot in 0..slots {
    totals[slot] = totals[slot].plus(if T.wrapped(slot) > changed { added } else { zero })
  }
}

// Splits an item in two, given the bits and ones in the first part.
internal inline fn Counts.split(edit self, item: Int, bits: Int, ones: Int) {
  proved require 0 <= item < slots - 2 and @bits_in(slots - 2) == 0
  proved require 0 <= ones <= bits and 0 <= @ones_in(item) - ones <= @bits_in(item) - bits
  claim every i in 0..slots {
    @bits_before(i)
      == if i == item + 1 {
        (old self).bits_before(item) + bits
      } else {
        (old self).bits_before(if i > item { i - 1 } else { i })
      }
  }

  claim every i in 0..slots {
    @ones_before(i)
      == if i == item + 1 {
        (old self).ones_before(item) + ones
      } else {
        (old self).ones_before(if i > item { i - 1 } else { i })
      }
  }

  (bits_to_cut, ones_to_cut) = (@bits_before(item) + bits, @ones_before(item) + ones)
  insert_total(edit @bits, item + 1, T.wrapped(bits_to_cut))
  insert_total(edit @ones, item + 1, T.wrapped(ones_to_cut))
}

inline fn insert_total<T: Total + Ordered + Plain, slots>(
  edit totals: [T; slots],
  at: Int,
  total: T,
) {
  proved require 0 <= at < slots
  claim every i in 0..slots {
    totals[i].count()
      == if i == at {
        total.count()
      } else {
        (old totals)[if i < at { i } else { i - 1 }].count()
      }
  }

  var moved = [total; slots]
  for slot in 0..slots { moved[slot] = totals[max(slot - 1, 0)] }
  for slot in 0..slots {
    moved[slot] = if T.wrapped(slot) > T.wrapped(at) { moved[slot] } else { total }
  }

  replace_from(edit totals, at, moved)
}

// Makes an item part of the one before it.
internal inline fn Counts.merge(edit self, item: Int) {
  proved require 0 < item < slots
  claim every i in 0..slots {
    @bits_before(i) == (old self).bits_before(if i < item { i } else { min(i + 1, slots - 1) })
  }

  claim every i in 0..slots {
    @ones_before(i) == (old self).ones_before(if i < item { i } else { min(i + 1, slots - 1) })
  }

  remove_total(edit @bits, item)
  remove_total(edit @ones, item)
}

inline fn remove_total<T: Total + Ordered + Plain, slots>(edit totals: [T; slots], at: Int) {
  proved require 0 <= at < slots
  claim every i in 0..slots {
    totals[i].count() == (old totals)[if i < at { i } else { min(i + 1, slots - 1) }].count()
  }

  var moved = [T.wrapped(0); slots]
  for slot in 0..slots { moved[slot] = totals[min(slot + 1, slots - 1)] }
  replace_from(edit totals, at, moved)
}

inline fn replace_from<T: Total + Ordered + Plain, slots>(
  edit totals: [T; slots],
  at: Int,
  others: [T; slots],
) {
  proved require 0 <= at <= slots
  claim every i in 0..slots {
    totals[i].count() == if i < at { (old totals)[i].count() } else { others[i].count() }
  }

  first = T.wrapped(at)
  for slot in 0..slots {
    totals[slot] = if T.wrapped(slot) >= first { others[slot] } else { totals[slot] }
  }
}

// Records that every bit has been inverted.
internal inline fn Counts.flip_all(edit self) {
  claim every i in 0..slots { @bits_before(i) == (old self).bits_before(i) }
  claim every i in 0..slots { @ones_before(i) == (old self).count_before(false, i) }

  for slot in 0..slots { @ones[slot] = @bits[slot].minus(@ones[slot]) }
}

// Follows this row's `items` with those of another, from `first` on. They're cut off where the
// other's totals reach `bits` and `ones`.
internal inline fn Counts.append(
  edit self,
  items: Int,
  other: Counts<T, slots>,
  first: Int,
  bits: Int,
  ones: Int,
) {
  spec last = other.item_at(bits - 1)

  proved require 0 <= items and 0 <= first <= last < slots - 1 and items + last - first < slots - 1
  proved require bits > 0 and 0 <= ones - other.ones_before(last) <= bits - other.bits_before(last)
  proved require 0 <= other.ones_before(last + 1) - ones <= other.bits_before(last + 1) - bits
  proved require @bits_before(items) + bits - other.bits_before(first) <= T.most()
  claim every i in 0..slots {
    @bits_before(i)
      == if i <= items {
        (old self).bits_before(i)
      } else {
        (old self).bits_before(items)
          - other.bits_before(first)
          + if i - items + first <= last { other.bits_before(i - items + first) } else { bits }
      }
  }

  claim every i in 0..slots {
    @ones_before(i)
      == if i <= items {
        (old self).ones_before(i)
      } else {
        (old self).ones_before(items)
          - other.ones_before(first)
          + if i - items + first <= last { other.ones_before(i - items + first) } else { ones }
      }
  }

  append_totals(edit @bits, items, other.bits, first, T.wrapped(bits))
  append_totals(edit @ones, items, other.ones, first, T.wrapped(ones))
}

inline fn append_totals<T: Total + Ordered + Plain, slots>(
  edit totals: [T; slots],
  items: Int,
  other: [T; slots],
  first: Int,
  limit: T,
) {
  require items < slots, first < slots

  spec shift = (old totals)[items].count() - other[first].count()

  proved require items >= 0 and first >= 0 and totals[items].count() >= 0
  proved require 0 <= other[first].count() <= limit.count() and shift + limit.count() <= T.most()
  proved require every i in first..slots { other[first].count() <= other[i].count() }
  claim every i in 0..items + 1 { totals[i].count() == (old totals)[i].count() }
  claim every i in items + 1..slots {
    source = i - items + first
    totals[i].count()
      == shift
        + if source < slots { min(other[source].count(), limit.count()) } else { limit.count() }
  }

  // With a margin on each side, the other's totals can be read from any slot as whole vectors.
  var padded = [limit; 3 * max_slots]
  for slot in 0..slots { padded[max_slots + slot] = min(other[slot], limit) }
  (source, base) = (padded[max_slots + first - items..][..slots], totals[items].minus(other[first]))
  var moved = [base; slots]
  for slot in 0..slots { moved[slot] = source[slot].plus(base) }
  replace_from(edit totals, items + 1, moved)
}

// An item that a search found, with the totals of those before it.
internal data Found { index: Int, start: Int, ones: Int }

// Counts the bits with the given value in the earlier items.
internal inline fn Found.before(self, bit: Bool) -> Int {
  if bit { @ones } else { @start - @ones }
}

// Finds the item that has the bit at a position.
internal inline fn Counts.find(self, at: Int) -> Found {
  proved require 0 <= at <= T.most()
  claim result.index == @item_at(at) and @is_in(result.index, at)
  claim result.start == @bits_before(result.index) and result.ones == @ones_before(result.index)

  target = T.wrapped(at)
  @last_slot(slot => @bits[slot] <= target)
}

// Finds the item that has the nth bit with the given value.
internal inline fn Counts.find_nth(self, bit: Bool, n: Int) -> Found {
  proved require 0 <= n <= T.most()
  claim 0 <= result.index < slots and @count_before(bit, result.index) <= n
  claim result.index == slots - 1 or n < @count_before(bit, result.index + 1)
  claim result.start == @bits_before(result.index) and result.ones == @ones_before(result.index)

  target = T.wrapped(n)
  if bit {
    @last_slot(slot => @ones[slot] <= target)
  } else {
    @last_slot(slot => @bits[slot].minus(@ones[slot]) <= target)
  }
}

// Finds the last slot that passes a test.
inline fn Counts.last_slot(self, passes: fn(Int) -> Bool) -> Found {
  proved require passes(0) and every j in 0..slots {
    every i in 0..j { passes(i) or not passes(j) }
  }

  claim 0 <= result.index < slots and passes(result.index)
  claim result.index == slots - 1 or not passes(result.index + 1)
  claim result.start == @bits_before(result.index) and result.ones == @ones_before(result.index)

  // Counting each half by itself is quicker than joining their masks.
  var low = 0, high = 0
  for slot in 0..slots / 2 {
    invariant 0 <= low <= slot
      and (low == 0 or passes(low - 1))
      and (low == slot or not passes(low))

    low += Int(passes(slot))
  }

  for slot in 0..slots - slots / 2 {
    invariant 0 <= high <= slot
      and (high == 0 or passes(slots / 2 + high - 1))
      and (high == slot or not passes(slots / 2 + high))

    high += Int(passes(slots / 2 + slot))
  }

  index = low + high - 1
  Found { index, start: @bits_before(index), ones: @ones_before(index) }
}
