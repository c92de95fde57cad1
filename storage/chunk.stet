// A string that's short enough for one block, and so needs no memory on the heap.

import ./block { Block, Count, Offset }
import ./words

// The block's bits from `size` on are zeros.
pub type Chunk { pub readonly bits: Block, pub readonly size: Count, pub readonly ones: Int }

pub inline fn Chunk.new() -> Chunk { Chunk { bits: block.zeros, size: 0, ones: 0 } }

pub inline fn Chunk.of(bits: Block, size: Count) -> Chunk {
  Chunk { bits, size, ones: block.count_ones(bits) }
}

pub simd fn Chunk.of_words(source: [u64], size: Count) -> Chunk {
  Chunk.of(words.read_block(source, 0, size), size)
}

pub inline fn Chunk.filled(size: Count, bit: Bool) -> Chunk {
  Chunk.leading_ones(size, if bit { size } else { 0 })
}

// Returns a chunk that begins with some ones, and has zeros after them.
pub inline fn Chunk.leading_ones(size: Count, ones: Count) -> Chunk {
  Chunk { bits: block.leading_ones(ones), size, ones }
}

pub simd fn Chunk.slice(self, from: Offset, to: Count) -> Chunk {
  Chunk.of(block.slice(@bits, from, to), to - from)
}

pub inline fn Chunk.get(self, at: Offset) -> Bool { block.get(@bits, at) }

pub simd fn Chunk.ones_before(self, at: Count) -> Int { block.ones_before(@bits, at) }

// Returns the position of the nth bit that has the given value, if there is one.
pub simd fn Chunk.nth(self, bit: Bool, n: Int) -> Int? {
  count = if bit { @ones } else { @size - @ones }
  if 0 <= n < count { block.nth(@bits, bit, n) } else { none }
}

pub inline fn Chunk.push(edit self, bit: Bool) {
  @bits[@size / 64] |= u64(Int(bit)) << (@size % 64)
  @size += 1
  @ones += Int(bit)
}

pub inline fn Chunk.append(edit self, more: Chunk) {
  @bits = block.appended(@bits, @size, more.bits)
  @size += more.size
  @ones += more.ones
}

// There has to be room in the block.
pub simd fn Chunk.insert_all(edit self, at: Offset, more: Chunk) {
  @bits = block.with_all_inserted(@bits, at, more.bits, more.size)
  @size += more.size
  @ones += more.ones
}

pub simd fn Chunk.set_range(edit self, from: Count, to: Count, bit: Bool) {
  self = Chunk.of(block.with_range(@bits, from, to, Chunk.filled(to, bit).bits), @size)
}

// Removes a range and returns it.
pub simd fn Chunk.remove_range(edit self, from: Offset, to: Offset) -> Chunk {
  removed = @slice(from, to)
  @bits = block.without_range(@bits, from, to - from)
  @size -= removed.size
  @ones -= removed.ones
  removed
}

pub simd fn Chunk.insert(edit self, at: Offset, bit: Bool) {
  @bits = block.with_inserted(@bits, at, bit)
  @size += 1
  @ones += Int(bit)
}

// Returns the bit that was removed.
pub simd fn Chunk.remove(edit self, at: Offset) -> Bool {
  bit = @get(at)
  @bits = block.without(@bits, at)
  @size -= 1
  @ones -= Int(bit)
  bit
}

pub simd fn Chunk.set(edit self, at: Offset, bit: Bool) {
  @ones += Int(bit) - Int(@get(at))
  @bits = block.with_bit(@bits, at, bit)
}

// Returns the bit's new value.
pub fn Chunk.flip(edit self, at: Offset) -> Bool {
  bit = not @get(at)
  @set(at, bit)
  bit
}
