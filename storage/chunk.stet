// A string that's short enough for one block, and so needs no memory on the heap.

import ./block { Block, Count, Offset, bit_at, rank }
import ./lists { unmarked }
import ./words

pub type Chunk { pub readonly bits: Block, pub readonly size: Count, pub readonly ones: Int }
  claim block.holds(@bits, @size, @ones)

pub inline fn Chunk.new() -> Chunk {
  claim result.size == 0

  Chunk { bits: block.zeros, size: 0, ones: 0 }
}

pub inline fn Chunk.of(bits: Block, size: Count) -> Chunk {
  proved require block.ends_by(bits, size)
  claim result.bits == bits and result.size == size

  proof block.holds_its_ones(bits, size)

  Chunk { bits, size, ones: block.count_ones(bits) }
}

pub simd fn Chunk.of_words(source: [u64], size: Count) -> Chunk {
  Chunk.of(words.read_block(source, 0, size), size)
}

pub inline fn Chunk.filled(size: Count, bit: Bool) -> Chunk {
  Chunk.leading_ones(size, if bit { size } else { 0 })
}

// Returns a chunk that begins with some ones, and has zeros after them.
pub inline fn Chunk.leading_ones(size: Count, ones: Count) -> Chunk {
  proved require ones <= size
  claim result.size == size and result.ones == ones
  claim every i in 0..512 { bit_at(result.bits, i) == (i < ones) }

  proof block.leading_ones_hold(size, ones)

  Chunk { bits: block.leading_ones(ones), size, ones }
}

pub simd fn Chunk.slice(self, from: Offset, to: Count) -> Chunk {
  claim result.size == to - from
  claim every i in 0..result.size { bit_at(result.bits, i) == bit_at(@bits, from + i) }

  Chunk.of(block.slice(@bits, from, to), to - from)
}

pub inline fn Chunk.get(self, at: Offset) -> Bool { block.get(@bits, at) }

pub simd fn Chunk.ones_before(self, at: Count) -> Int { block.ones_before(@bits, at) }

// Returns the position of the nth bit that has the given value, if there is one.
pub simd fn Chunk.nth(self, bit: Bool, n: Int) -> Int? {
  claim (result is not none) == (0 <= n < if bit { @ones } else { @size - @ones })
  claim if result is some(at) {
    0 <= at < @size
      and bit_at(@bits, at) == bit
      and n == if bit { rank(@bits, at) } else { at - rank(@bits, at) }
  }

  count = if bit { @ones } else { @size - @ones }
  if 0 <= n < count { block.nth(@bits, bit, n) } else { none }
}

pub inline fn Chunk.push(edit self, bit: Bool) {
  claim @size == old @size + 1
  claim every i in 0..@size {
    bit_at(@bits, i) == if i < old @size { bit_at(old @bits, i) } else { bit }
  }

  @bits[@size / 64] |= u64(Int(bit)) << (@size % 64)
  proof block.pushed_holds(old @bits, @size, bit, @bits)
  @size += 1
  @ones += Int(bit)
}

pub inline fn Chunk.append(edit self, more: Chunk) {
  require @size + more.size < block.capacity

  claim @size == old @size + more.size
  claim every i in 0..@size {
    bit_at(@bits, i)
      == if i < old @size { bit_at(old @bits, i) } else { bit_at(more.bits, i - old @size) }
  }

  proof block.appended_holds(@bits, @size, more.bits, more.size)
  @bits = block.appended(@bits, @size, more.bits)
  @size += more.size
  @ones += more.ones
}

pub simd fn Chunk.insert_all(edit self, at: Offset, more: Chunk) {
  require at <= @size, @size + more.size < block.capacity

  proof block.with_all_inserted_holds(@bits, @size, at, more.bits, more.size)

  @bits = block.with_all_inserted(@bits, at, more.bits, more.size)
  @size += more.size
  @ones += more.ones
}

pub simd fn Chunk.set_range(edit self, from: Count, to: Count, bit: Bool) {
  require to <= @size

  prove block.ends_by(@bits, @size)

  self = Chunk.of(block.with_range(@bits, from, to, Chunk.filled(to, bit).bits), @size)
}

// Removes a range and returns it.
pub simd fn Chunk.remove_range(edit self, from: Offset, to: Offset) -> Chunk {
  require from <= to <= @size

  proof {
    block.slice_holds(@bits, from, to)
    block.without_range_holds(@bits, @size, from, to - from)
  }

  removed = @slice(from, to)
  @bits = block.without_range(@bits, from, to - from)
  @size -= removed.size
  @ones -= removed.ones
  removed
}

// Removes each bit whose mark is one.
pub simd fn Chunk.remove_marked(edit self, marks: Block) {
  proved require block.ends_by(marks, @size)
  claim block.bits_of(@bits, @size)
    == unmarked(block.bits_of(old @bits, old @size), block.bits_of(marks, old @size))

  proof block.without_marked_holds(@bits, marks, @size)

  self = Chunk.of(block.without_marked(@bits, marks), @size - block.count_ones(marks))
}

pub simd fn Chunk.insert(edit self, at: Offset, bit: Bool) {
  require at <= @size < block.capacity

  proof block.with_inserted_holds(@bits, @size, at, bit)

  @bits = block.with_inserted(@bits, at, bit)
  @size += 1
  @ones += Int(bit)
}

// Returns the bit that was removed.
pub simd fn Chunk.remove(edit self, at: Offset) -> Bool {
  require at < @size

  proof block.without_holds(@bits, @size, at)

  bit = @get(at)
  @bits = block.without(@bits, at)
  @size -= 1
  @ones -= Int(bit)
  bit
}

pub simd fn Chunk.set(edit self, at: Offset, bit: Bool) {
  require at < @size

  proof block.with_bit_holds(@bits, @size, at, bit)

  @ones += Int(bit) - Int(@get(at))
  @bits = block.with_bit(@bits, at, bit)
}

// Returns the bit's new value.
pub fn Chunk.flip(edit self, at: Offset) -> Bool {
  bit = not @get(at)
  @set(at, bit)
  bit
}
