// The room that README.md promises for each shape of bits.

import bit_string { BitString }
import random
import ../support/room { dense_room, fresh_room, sparse_room, thinned_room }
import ../support/strings { converted, multiples, ones_between }

const ten_million = 10_000_000

test "setting fewer flags doesn't take more room" {
  (step, ones) = each((1000, 10_000), (10_000, 1000), (8200, 1220))
  var bits = BitString.filled(ten_million, false)
  for at in 0..ten_million by step { bits.set(at, true) }
  expect bits.count_ones() == ones and bits.heap_bytes() < 250_000
}

test "ranges that are set from the end backwards take little room" {
  var bits = BitString.filled(ten_million, false)
  for at in reverse 0..ten_million by 2000 { bits.set_range(at, at + 1000, true) }
  expect bits.count_ones() == 5_000_000 and bits.heap_bytes() < 250_000
}

fn alternating(size: Size) -> BitString { multiples(2, size) }

test "dense ranges that are pasted and cut out again give their room back" {
  var bits = multiples(1000, ten_million)
  dense = alternating(1000)
  for at in 0..ten_million by 25_000 {
    bits.insert_all(at, dense)
    bits.remove_range(at, at + 1000)
  }

  expect bits == multiples(1000, ten_million) and bits.heap_bytes() < 250_000
}

// Returns how far apart the runs of some sparse bits start, and how long they are.
fn any_spacing(edit rng: random.Rng) -> (Size, Size) {
  gap = 580 + rng.below(1 << rng.between(8, 16))
  (gap, if rng.chance(0.5) { 1 } else { rng.between(1, gap - 1) })
}

type Order = rising | falling | shuffled

fn Order.multiples(self, step: Size, end: Size, edit rng: random.Rng) -> List<Int> {
  var positions = List.filled_by(end / step, n => n * step)
  if self is :falling { positions.reverse() }
  if self is :shuffled { rng.shuffle(edit positions) }
  positions
}

type Writer = set | flip | set_range | flip_range | splice | combine

// Makes a run of `bit`, where the string has the other. The calls on one bit only write its first.
fn Writer.write(self, edit bits: BitString, at: Int, length: Size, bit: Bool) {
  match self {
    :set => bits.set(at, bit)
    :flip => _ = bits.flip(at)
    :set_range => bits.set_range(at, at + length, bit)
    :flip_range => bits.flip_range(at, at + length)
    :splice => _ = bits.splice(at, at + length, BitString.filled(length, bit))
    :combine => bits.combine(:xor, at, BitString.filled(length, true))
  }
}

test "sparse bits take little room, whichever call writes them and in any order" (seed: u32) {
  var rng = random.new(seed)
  (size, bit, (gap, length)) = (2_000_000, rng.chance(0.5), any_spacing(edit rng))
  (order, writer) = (Order.all[rng.below(3)], Writer.all[rng.below(6)])
  var bits = BitString.filled(size, not bit)
  for at in order.multiples(gap, size, edit rng) { writer.write(edit bits, at, length, bit) }
  expect bits.heap_bytes() <= sparse_room(size)
}

// Returns a range of endless sparse bits.
fn spaced(spacing: (Size, Size), from: Size, to: Size) -> BitString {
  (gap, length) = spacing
  var bits = BitString.filled(to - from, false)
  for start in from - from % gap..to by gap {
    bits.set_range(max(start, from) - from, (start + length).clamp(from, to) - from, true)
  }

  bits
}

test "a few dense bits cost room only near themselves, whatever is inserted by them" (seed: u32) {
  var rng = random.new(seed)
  (dense, spacing) = (20 + rng.below(1 << rng.below(15)), any_spacing(edit rng))
  var bits = alternating(dense), at = [0, dense, rng.below(dense)][rng.below(3)], done = 0
  (longest, is_cursor) = (1 << rng.between(8, 17), rng.chance(0.5))
  while done < 1_000_000 {
    added = spaced(spacing, done, done + rng.between(1, longest))
    done += added.size()
    bits.insert_all(at, added)
    if is_cursor { at += added.size() }
  }

  // Inserting among the dense bits leaves two stretches of them.
  expect bits.heap_bytes() <= sparse_room(done) + dense_room(dense) + dense_room(0)
}

test "dense bits of any length give their room back when they're cut out" (seed: u32) {
  var rng = random.new(seed)
  (size, dense) = (1_000_000, alternating(20 + rng.below(1 << rng.between(6, 16))))
  original = if rng.chance(0.5) {
    multiples(1000, size)
  } else {
    spaced(any_spacing(edit rng), 0, size)
  }

  var bits = copy original
  for _ in 0..100 {
    places = List.filled_by(rng.between(1, 3), _ => rng.below(size))
    for at in places { bits.insert_all(at, dense) }
    for at in reverse places { bits.remove_range(at, at + dense.size()) }
  }

  expect bits == original and bits.heap_bytes() <= sparse_room(size)
}

// Ways to come by a short string that's sparse, though some of its leaves were packed on the way.
type Past = cut | cut_and_sliced | cut_and_thinned | grown | clustered

fn Past.string(self, edit rng: random.Rng) -> BitString {
  size = rng.between(15_000, 60_000)
  var bits = multiples(2000, size), at = rng.below(size)
  match self {
    :grown => {
      bits = alternating(20)
      bits.insert_all(0, BitString.filled(size / 2, false))
    }
    :clustered => bits.insert_all(at, alternating(20))
    else => {
      length = rng.between(200, 1000)
      bits.insert_all(at, alternating(length))
      bits.remove_range(at, at + length)
    }
  }

  if self is :cut_and_sliced { bits = bits.slice(rng.below(size / 2), size) }
  if self is :cut_and_thinned {
    bits.remove_marked(ones_between(0, rng.below(size / 2), size))
  }

  bits
}

test "sparse strings take little room when they're joined, whatever they went through" (seed: u32) {
  var rng = random.new(seed), bits = BitString.new()
  past = Past.all[rng.below(Past.all.size)]
  for _ in 0..40 {
    var other = past.string(edit rng)
    if rng.chance(0.5) { swap(edit bits, edit other) }
    bits.append(other)
  }

  expect bits.heap_bytes() <= sparse_room(bits.size())
}

test "a cluster that's few enough runs to be sparse doesn't pack the run that it's in" {
  (size, cluster) = (2_000_000, alternating(each(20, 100)))
  var bits = BitString.filled(size, false)
  for at in 20_000..size by 40_000 { bits.set_range(at, at + 20_000, true) }
  for at in 10_000..size by 40_000 { bits.splice(at, at + cluster.size(), cluster) }
  expect bits.heap_bytes() <= sparse_room(size)
}

test "the leaves that were cut last keep their room, and that's within the figure" {
  var bits = multiples(1000, 2 * 24_576)
  for at in [10_000, 40_000] {
    bits.insert_all(at, alternating(1000))
    bits.remove_range(at, at + 1000)
  }

  expect bits.heap_bytes() <= sparse_room(bits.size())
}

test "sparse flags take little room after two thirds are marked and removed" {
  var bits = multiples(1000, 30_000_000), marks = multiples(3, 30_000_000)
  marks.flip_range(0, marks.size())
  bits.remove_marked(marks)
  expect bits.size() == ten_million and bits.count_ones() == 10_000
  expect bits.heap_bytes() <= thinned_room(ten_million)
}

test "sparse bits take little room however much is deleted, by any call" (seed: u32) {
  var rng = random.new(seed), bits = multiples(4000, 2_000_000)
  (longest, is_marked) = (1 << rng.between(9, 15), rng.chance(0.5))

  // Each sweep thins all the leaves together, which is the pattern that would leave them emptiest.
  // Cutting out at most two thirds in all leaves the bits sparse.
  while bits.size() > 1_000_000 {
    length = rng.between(longest / 2, longest)
    var marks = BitString.filled(bits.size(), false)
    for at in reverse 0..bits.size() - length by 4 * length {
      if is_marked {
        marks.set_range(at, at + length, true)
      } else {
        bits.remove_range(at, at + length)
      }
    }

    if is_marked { bits.remove_marked(marks) }
    expect bits.heap_bytes() <= thinned_room(bits.size())
  }
}

test "random bits take under 1.2 bits each when they're converted or pushed" {
  var rng = random.new(1), pushed = BitString.new()
  for _ in 0..each(600, 9000, 32_000, 300_000) { pushed.push(rng.chance(0.5)) }
  for bits in [pushed, converted(pushed)] { expect bits.heap_bytes() <= fresh_room(bits.size()) }
}

test "ones that come in clusters aren't sparse, and each cluster costs room only near itself" {
  var row = List.filled(ten_million / 64, u64(0))
  for start in 0..row.size by 1000 { row[start..start + 2].fill(0x5555_5555_5555_5555) }
  bits = BitString.of_words(row, ten_million)
  expect bits.count_ones() == 10_048 and bits.ones_before(32_768) > 58
  expect bits.heap_bytes() <= sparse_room(ten_million) + 157 * dense_room(128)
  expect bits.heap_bytes() <= 565_760
}

test "clusters that are only just sparse take little room, converted or set" {
  var bits = BitString.filled(2_000_000, false)
  for start in 0..bits.size() - 116 by each(32_768 + 116, 50_000) {
    for at in start..start + 116 by 2 { bits.set(at, true) }
  }

  expect bits.heap_bytes() <= sparse_room(bits.size())
  expect converted(bits).heap_bytes() <= sparse_room(bits.size())
}
