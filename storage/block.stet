// Operations on a block of 512 bits, which is one or two vectors. Bit i is bit i % 64 of word
// i / 64. The loops visit every word and have no branches, and they're inlined, so that a `simd`
// caller gets a few vector instructions for each.

part proofs/block

import ./lists { unmarked }
import ./word

pub const capacity = 512

pub type Block = [u64; 8]
pub type Offset = Int where 0 <= it < capacity
pub type Count = Int where 0 <= it <= capacity

pub const zeros: Block = [0; 8]

pub inline fn of(word_at: fn(Int) -> u64) -> Block {
  var block = [u64(0); 8]
  for k in 0..8 { block[k] = word_at(k) }
  block
}

// Returns a block that begins with some ones, and has zeros after them.
pub inline fn leading_ones(count: Count) -> Block {
  claim every i in 0..512 { bit_at(result, i) == (i < count) }

  of(k => {
    in_word = max(count - 64 * k, 0)
    if in_word < 64 { word.before(u64.max_value(), in_word) } else { u64.max_value() }
  })
}

pub inline fn get(block: Block, at: Offset) -> Bool {
  claim result == bit_at(block, at)

  word.get(block[at / 64], at % 64)
}

// A proof can ask for any position. Those outside the block have zeros.
pub spec fn bit_at(block: Block, at: Int) -> Bool {
  opaque

  0 <= at < capacity and word.get(block[at / 64], at % 64)
}

// The first bits of a block, as a list.
pub spec fn bits_of(block: Block, size: Count) -> List<Bool> {
  opaque

  claim result.size == size and every i in 0..size { result[i] == bit_at(block, i) }

  range_list(0, size).map(at => bit_at(block, at))
}

// Whether a block has only zeros from a position on.
pub spec fn ends_by(block: Block, size: Int) -> Bool {
  every i in size..capacity { not bit_at(block, i) }
}

// Counts the ones before a position, a bit at a time.
pub spec fn rank(block: Block, at: Int) -> Int {
  claim 0 <= result <= max(at, 0)

  if at <= 0 { 0 } else { rank(block, at - 1) + Int(bit_at(block, at - 1)) }
}

pub spec fn ones_in(block: Block) -> Int { rank(block, capacity) }

// Whether a block has `size` bits with so many ones among them, and then only zeros.
pub spec fn holds(block: Block, size: Int, ones: Int) -> Bool {
  opaque

  claim if result {
    0 <= ones <= size <= capacity and ones_in(block) == ones and rank(block, size) == ones
  }

  0 <= size <= capacity
    and ends_by(block, size)
    and rank(block, size) == ones
    and ones_in(block) == ones
}

// It gives what `get` does. A `simd` function only gets a version for AVX-512 if it works on a
// whole block somewhere, and that version searches the tree faster.
pub inline fn get_by_vector(block: Block, at: Offset) -> Bool {
  claim result == bit_at(block, at)

  place = only(at, true)
  var found = 0
  for k in 0..8 { found += Int((block[k] & place[k]) != 0) }
  found > 0
}

// Keeps the bits before a position, and clears the rest.
pub inline fn before(block: Block, at: Count) -> Block {
  claim every i in 0..512 { bit_at(result, i) == (i < at and bit_at(block, i)) }

  mask = leading_ones(at)
  of(k => block[k] & mask[k])
}

pub inline fn count_ones(block: Block) -> Count {
  claim result == rank(block, capacity)

  proof ranks_of_words(block)

  counts = of(k => u64(block[k].count_ones()))
  var ones: u64 = 0
  for k in 0..8 { ones +%= counts[k] }  // An overflow test would keep this from being vector code.
  Int(ones)
}

pub inline fn ones_before(block: Block, at: Count) -> Count {
  claim result == rank(block, at)

  proof before_holds(block, at)
  count_ones(before(block, at))
}

// Returns the position of the nth bit that has the given value. There has to be one.
pub inline fn nth(block: Block, bit: Bool, n: Offset) -> Offset {
  claim bit_at(block, result) == bit
  claim n == if bit { rank(block, result) } else { result - rank(block, result) }

  inversion = word.filled(not bit)
  counts = of(k => u64((block[k] ^ inversion).count_ones()))
  totals = running_totals(counts)
  proof ranks_of_words(block)
  prove every k in 0..8 {
    counts[k] == if bit { block[k].count_ones() } else { 64 - block[k].count_ones() }
  } by {
    word.inverted(block[k], bit, 0)
  }

  prove every k in 0..8 {
    totals[k] == if bit { rank(block, 64 * k + 64) } else { 64 * k + 64 - rank(block, 64 * k + 64) }
  }

  var index = 0
  for k in 0..8 { index += Int(totals[k] <= u64(n)) }

  skipped = of(k => totals[k] -% counts[k])
  offset = word.nth_one(block[index] ^ inversion, n - Int(skipped[index]))
  proof {
    word.inverted(block[index], bit, offset)
    rank_in_word(block, index, offset)
  }

  prove skipped[index] == totals[index] - counts[index]
  64 * index + offset
}

inline fn running_totals(counts: Block) -> Block {
  proved require every k in 0..8 { counts[k] <= 64 }
  claim result[0] == counts[0]
  claim every k in 1..8 { result[k] == result[k - 1] + counts[k] } by { cases k }

  plus_earlier(plus_earlier(plus_earlier(counts, 1), 2), 4)
}

// Adds to each count the one that's some words before it. No sum is more than 512.
inline fn plus_earlier(counts: Block, distance: Int) -> Block {
  earlier = words_up(counts, distance)
  of(k => counts[k] +% earlier[k])
}

pub inline fn with_bit(block: Block, at: Offset, bit: Bool) -> Block {
  claim every i in 0..512 {
    bit_at(result, i) == if i == at { bit } else { bit_at(block, i) }
  }

  place = only(at, true)
  of(k => (block[k] & ~place[k]) | (word.filled(bit) & place[k]))
}

// Inserts a bit. The highest one falls off.
pub inline fn with_inserted(block: Block, at: Offset, bit: Bool) -> Block {
  claim every i in 0..512 {
    bit_at(result, i)
      == if i == at {
        bit
      } else {
        bit_at(block, if i < at { i } else { i - 1 })
      }
  }

  (low, added) = (before(block, at), only(at, bit))
  high = of(k => block[k] ^ low[k])
  prove every i in 0..512 { bit_at(high, i) == (bit_at(block, i) != bit_at(low, i)) }
  either(either(low, added), shifted_up(high, 1))
}

// Inserts the first `count` bits of `more`, which has zeros after them. As many of the highest bits
// fall off.
pub inline fn with_all_inserted(block: Block, at: Offset, more: Block, count: Offset) -> Block {
  claim if ends_by(more, count) {
    every i in 0..512 {
      bit_at(result, i)
        == if at <= i < at + count {
          bit_at(more, i - at)
        } else {
          bit_at(block, if i < at { i } else { i - count })
        }
    }
  }

  appended(before(block, at), at, appended(more, count, shifted_down(block, at)))
}

// Removes a bit. The highest one becomes zero.
pub inline fn without(block: Block, at: Offset) -> Block {
  claim every i in 0..512 {
    bit_at(result, i) == bit_at(block, if i < at { i } else { i + 1 })
  }

  without_range(block, at, 1)
}

// Removes some bits. As many of the highest ones become zeros.
pub inline fn without_range(block: Block, at: Offset, count: Offset) -> Block {
  claim every i in 0..512 {
    bit_at(result, i) == bit_at(block, if i < at { i } else { i + count })
  }

  spliced(block, at, shifted_down(block, count))
}

// Removes each bit whose mark is one. As many of the highest ones become zeros.
pub inline fn without_marked(block: Block, marks: Block) -> Block {
  spec bits = bits_of(block, capacity)
  spec marked = bits_of(marks, capacity)
  claim every i in 0..512 { bit_at(result, i) == lists.bit_at(unmarked(bits, marked), i) }

  packed = words_without_marked(block, marks)
  var joined = zeros, size = 0
  for k in 0..8 {
    invariant size == unmarked(bits[..64 * k], marked[..64 * k]).size
    invariant every i in 0..512 {
      bit_at(joined, i) == lists.bit_at(unmarked(bits[..64 * k], marked[..64 * k]), i)
    }

    proof {
      word.list_has_its_ones(marks[k])
      lists.next_range(bits, marked, 64 * k, word.bits_of(block[k]), word.bits_of(marks[k]))
    }

    joined = appended(joined, size, of_word(packed[k]))
    size += 64 - marks[k].count_ones()
  }

  joined
}

// Closes up each word by itself. A pass takes one marked bit out of every word that has any left.
inline fn words_without_marked(block: Block, marks: Block) -> Block {
  claim every k in 0..8 {
    every i in 0..64 {
      word.get(result[k], i) == word.unmarked_bit(block[k], marks[k], i)
    }
  }

  var passes = 0
  for k in 0..8 { passes = max(passes, marks[k].count_ones()) }

  var bits = block, left = marks
  for done in 0..passes {
    invariant every k in 0..8 { left[k].count_ones() <= passes - done }
    invariant every k in 0..8 {
      every i in 0..64 {
        word.unmarked_bit(bits[k], left[k], i) == word.unmarked_bit(block[k], marks[k], i)
      }
    }

    spec earlier = bits
    spec earlier_left = left
    bits = of(k => word.without_first_marked(bits[k], left[k]))
    left = of(k => word.without_first_marked(left[k], left[k]))
    prove every k in 0..8 {
      left[k].count_ones() <= passes - done - 1 and every i in 0..64 {
        word.unmarked_bit(bits[k], left[k], i) == word.unmarked_bit(block[k], marks[k], i)
      }
    } by {
      word.first_is_removed(earlier[k], earlier_left[k])
    }
  }

  prove every k in 0..8 {
    every i in 0..64 {
      word.get(bits[k], i) == word.unmarked_bit(block[k], marks[k], i)
    }
  } by {
    word.none_marked(bits[k], left[k])
  }

  bits
}

// Takes a range from another block.
pub inline fn with_range(block: Block, from: Count, to: Count, other: Block) -> Block {
  claim every i in 0..512 {
    bit_at(result, i) == if from <= i < to { bit_at(other, i) } else { bit_at(block, i) }
  }

  spliced(block, from, spliced(other, to, block))
}

// Returns the bits of a range, moved to the start.
pub inline fn slice(block: Block, from: Offset, to: Count) -> Block {
  claim every i in 0..512 {
    bit_at(result, i) == (from + i < to and bit_at(block, from + i))
  }

  shifted_down(before(block, to), from)
}

// Puts more bits after the first `size`. The block has to have only zeros there.
pub inline fn appended(block: Block, size: Offset, more: Block) -> Block {
  claim every i in 0..512 {
    bit_at(result, i) == (bit_at(block, i) or bit_at(more, i - size))
  }

  either(block, shifted_up(words_up(more, size / 64), size % 64))
}

// Inverts the first `size` bits.
pub inline fn flipped(block: Block, size: Count) -> Block {
  claim every i in 0..512 { bit_at(result, i) == (bit_at(block, i) != (i < size)) }

  mask = leading_ones(size)
  of(k => block[k] ^ mask[k])
}

// Marks each one that follows a zero. `previous` is the bit before the block.
pub inline fn run_starts(block: Block, previous: Bool) -> Block {
  claim every i in 0..512 {
    bit_at(result, i)
      == (bit_at(block, i) and not (if i == 0 { previous } else { bit_at(block, i - 1) }))
  } by {
    prove bit_at(result, i)
      == (bit_at(block, i) and not bit_at(with_inserted(block, 0, previous), i))
  }

  earlier = with_inserted(block, 0, previous)
  of(k => block[k] & ~earlier[k])
}

pub inline fn shifted_up(block: Block, count: word.Offset) -> Block {
  claim every i in 0..512 { bit_at(result, i) == bit_at(block, i - count) }

  carries = words_up(block, 1)
  of(k => (block[k] <<% count) | ((carries[k] >> 1) >> (63 - count)))
}

pub inline fn shifted_down(block: Block, count: Offset) -> Block {
  claim every i in 0..512 { bit_at(result, i) == bit_at(block, i + count) }

  low = words_down(block, count / 64)
  (high, shift) = (words_down(low, 1), count % 64)
  of(k => (low[k] >> shift) | ((high[k] <<% 1) <<% (63 - shift)))
}

// Takes the bits before a position from one block, and the rest from another.
inline fn spliced(low: Block, at: Count, high: Block) -> Block {
  claim every i in 0..512 {
    bit_at(result, i) == if i < at { bit_at(low, i) } else { bit_at(high, i) }
  }

  mask = leading_ones(at)
  of(k => (low[k] & mask[k]) | (high[k] & ~mask[k]))
}

inline fn either(a: Block, b: Block) -> Block {
  claim every i in 0..512 { bit_at(result, i) == (bit_at(a, i) or bit_at(b, i)) }

  of(k => a[k] | b[k])
}

// Returns a block that has a bit at one position, and zeros at the others.
inline fn only(at: Offset, bit: Bool) -> Block {
  claim every i in 0..512 { bit_at(result, i) == (bit and i == at) }

  (index, shifted) = (at / 64, u64(Int(bit)) << (at % 64))
  of(k => if k == index { shifted } else { 0 })
}

// Returns a block that begins with a word, and has zeros after it.
inline fn of_word(first: u64) -> Block {
  claim every i in 0..512 { bit_at(result, i) == (i < 64 and word.get(first, i)) }

  of(k => if k == 0 { first } else { 0 })
}

// The masks on these indexes change nothing, but let the compiler use one shuffle.

inline fn words_up(block: Block, count: Int) -> Block {
  of(k => if k >= count { block[(k - count) & 7] } else { 0 })
}

inline fn words_down(block: Block, count: Int) -> Block {
  of(k => if k + count < 8 { block[(k + count) & 7] } else { 0 })
}
