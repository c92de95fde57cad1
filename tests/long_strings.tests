// Editing, searching and comparing strings that are too long for a list of bits.

import bit_string { BitString, max_size }
import random
import ./helpers/runs { Run, any_size, cut, expect_runs, size_of, string_of }

// Edits a range in any way, and returns the runs that should now be in its place.
fn edit_range(edit bits: BitString, from: Size, inside: [Run], edit rng: random.Rng) -> List<Run> {
  (size, bit) = (size_of(inside), rng.chance(0.5))
  (to, room) = (from + size, max_size - bits.size())
  match rng.below(7) {
    0 if size > 0 => {
      expect bits.remove(from) == inside[0].bit
      cut(inside, 1, size)
    }
    1 if size > 0 => {
      bits.set(from, bit)
      [Run { size: 1, bit }] + cut(inside, 1, size)
    }
    2 if room > 0 => {
      bits.insert(from, bit)
      [Run { size: 1, bit }] + inside
    }
    3 => {
      expect_runs(bits.remove_range(from, to), inside)
      []
    }
    4 => {
      bits.set_range(from, to, bit)
      [Run { size, bit }]
    }
    5 => {
      bits.flip_range(from, to)
      inside.map(run => Run { ..run, bit: not run.bit })
    }
    else => {
      added: List<Run> = [Run { size: any_size(edit rng, room + size), bit }]
      expect_runs(bits.splice(from, to, string_of(added)), inside)
      added
    }
  }
}

test "edits of any size up to the largest match a list of runs" (seed: u32) {
  var rng = random.new(seed), bits = BitString.new(), runs = List<Run>()
  for _ in 0..100 {
    size = size_of(runs)
    margin = any_size(edit rng, size)
    from = if rng.chance(0.5) { margin } else { size - margin }
    to = from + any_size(edit rng, size - from)
    inside = cut(runs, from, to)
    expect_runs(bits.slice(from, to), inside)

    runs = cut(runs, 0, from) + edit_range(edit bits, from, inside, edit rng) + cut(runs, to, size)
    expect_runs(bits, runs)
  }
}

test "the same runs in another order aren't equal" {
  size = each(1, 1000, 1 << 16, 1 << 50)
  (zeros, ones) = (Run { size, bit: false }, Run { size, bit: true })
  expect string_of([zeros, ones]) != string_of([ones, zeros])
}

test "the longest string can be halved by a slice and regrown, any number of times" {
  (half, from) = (max_size / 2, each(0, max_size / 2))
  var string = BitString.filled(max_size, false)
  string.set(max_size - 20_000, true)
  for _ in 0..1000 {
    string = string.slice(from, from + half)
    string.insert_all(0, BitString.filled(half, false))
  }

  expect string.size() == max_size and string.count_ones() == Int(from > 0)
}

test "a run of a trillion bits is counted and searched" {
  trillion = 1_000_000_000_000
  bits = BitString.filled(trillion, true)
  expect bits.ones_before(trillion - 5) == trillion - 5 and bits.zeros_before(trillion) == 0
  expect bits.nth_one(trillion - 1) == trillion - 1 and bits.nth_zero(0) is none
}

test "a string's counts stay right as it grows past 2^32 bits and shrinks again" {
  first_size = (1 << 32) - 3
  var bits = BitString.filled(first_size, true)
  for n in 0..100 { bits.flip(first_size - 1 - n * 100_000) }
  step = each(1, 1000)
  for change in [1, 1, 1, 1, 1, -1, -1, -1, -1, -1] {
    match (change, step) {
      (1, 1) => bits.insert(5, true)
      (1, _) => bits.insert_all(5, BitString.filled(step, true))
      (_, 1) => _ = bits.remove(5)
      else => _ = bits.remove_range(5, 5 + step)
    }

    last = bits.size() - 1
    expect bits.nth_zero(99) == last and bits.nth_one(last - 100) == last - 1
    expect bits.ones_before(last) == last - 99 and bits.ones_before(7) == 7
  }
}

test "the longest string can be edited at both ends" {
  var bits = BitString.filled(max_size - 1, false)
  bits.push(true)
  bits.flip(0)
  expect bits.nth_one(1) == max_size - 1 and bits.nth_zero(max_size - 3) == max_size - 2
  expect bits.remove(0) and bits.nth_one(0) == max_size - 2
}

test "part of the longest string can be replaced" {
  var bits = BitString.filled(max_size, true)
  expect bits.splice(5, max_size - 5, BitString.filled(max_size - 10, false)).count_zeros() == 0
  expect bits.size() == max_size and bits.nth_one(5) == max_size - 5
}

test "long runs are compared without being unpacked" {
  var bits = BitString.filled(1 << 50, false), other = copy bits
  bits.flip(1 << 40)
  other.remove(0)
  other.insert(1 << 40, true)
  expect bits == other

  other.remove(0)
  other.push(false)
  expect bits != other
}

test "the longest string can be inverted from end to end" {
  var bits = BitString.filled(max_size, false)
  bits.set(5, true)
  bits.flip_range(0, max_size)
  expect bits.count_zeros() == 1 and bits.nth_zero(0) == 5 and bits.nth_one(5) == 6
  expect bits.heap_bytes() <= 1024
}
