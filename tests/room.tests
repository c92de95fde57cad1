// The memory that a string holds once a call has returned. It checks README.md's figures for each
// shape of bits, and that `heap_bytes` tells the truth, which the claims take on trust.

import bit_string { BitString, Operator }
import random
import sim
import tasks
import ../support/room { dense_room, fresh_room, sparse_room, thinned_room }
import ../support/strings { converted, multiples, noise, ones_between, stripes }
import ./helpers/calls { in_both_forms, memory_left, parsed }
import ./helpers/lists { expect_compact, expect_matches, pushed, random_list, written_over_noise }

const ten_million = 10_000_000

test "flags that are set among zeros take under 0.2 bits each, at three spacings" {
  (step, ones) = each((1000, 10_000), (10_000, 1000), (8200, 1220))
  var bits = BitString.filled(ten_million, false)
  for at in 0..ten_million by step { bits.set(at, true) }
  expect bits.count_ones() == ones and bits.heap_bytes() < 250_000
}

test "ranges that are set from the end backwards take little room" {
  var bits = BitString.filled(ten_million, false)
  for at in reverse 0..ten_million by 2000 { bits.set_range(at, at + 1000, true) }
  expect bits.count_ones() == 5_000_000 and bits.heap_bytes() < 250_000
}

fn alternating(size: Size) -> BitString { multiples(2, size) }

test "dense ranges that are pasted and cut out again give their room back" {
  var bits = multiples(1000, ten_million)
  dense = alternating(1000)
  for at in 0..ten_million by 25_000 {
    bits.insert_all(at, dense)
    bits.remove_range(at, at + 1000)
  }

  expect bits == multiples(1000, ten_million) and bits.heap_bytes() < 250_000
}

test "a run takes no heap again once the dense bits that were pasted in it are cut out" {
  var bits = BitString.filled(ten_million, false)
  bits.insert_all(12_345, alternating(200))
  expect bits.count_ones() == 100 and bits.nth_one(99) == 12_543

  expect bits.remove_range(12_345, 12_545) == parsed("10".repeat(100))
  expect bits == BitString.filled(ten_million, false) and bits.heap_bytes() == 0
}

// Returns how far apart the runs of some sparse bits start, and how long they are.
fn any_spacing(edit rng: random.Rng) -> (Size, Size) {
  gap = 580 + rng.below(1 << rng.between(8, 16))
  (gap, if rng.chance(0.5) { 1 } else { rng.between(1, gap - 1) })
}

type Order = rising | falling | shuffled

fn Order.multiples(self, step: Size, end: Size, edit rng: random.Rng) -> List<Int> {
  var positions = List.filled_by(end / step, n => n * step)
  if self is :falling { positions.reverse() }
  if self is :shuffled { rng.shuffle(edit positions) }
  positions
}

type Writer = set | flip | set_range | flip_range | splice | combine

// Makes a run of `bit`, where the string has the other. The calls on one bit only write its first.
fn Writer.write(self, edit bits: BitString, at: Int, length: Size, bit: Bool) {
  match self {
    :set => bits.set(at, bit)
    :flip => _ = bits.flip(at)
    :set_range => bits.set_range(at, at + length, bit)
    :flip_range => bits.flip_range(at, at + length)
    :splice => _ = bits.splice(at, at + length, BitString.filled(length, bit))
    :combine => bits.combine(:xor, at, BitString.filled(length, true))
  }
}

test "sparse bits take little room, whichever call writes them and in any order" (seed: u32) {
  var rng = random.new(seed)
  (size, bit, (gap, length)) = (2_000_000, rng.chance(0.5), any_spacing(edit rng))
  (order, writer) = (Order.all[rng.below(3)], Writer.all[rng.below(6)])
  var bits = BitString.filled(size, not bit)
  for at in order.multiples(gap, size, edit rng) { writer.write(edit bits, at, length, bit) }
  expect bits.heap_bytes() <= sparse_room(size)
}

// Returns a range of endless sparse bits.
fn spaced(spacing: (Size, Size), from: Size, to: Size) -> BitString {
  (gap, length) = spacing
  var bits = BitString.filled(to - from, false)
  for start in from - from % gap..to by gap {
    bits.set_range(max(start, from) - from, (start + length).clamp(from, to) - from, true)
  }

  bits
}

test "a few dense bits cost room only near themselves, whatever is inserted by them" (seed: u32) {
  var rng = random.new(seed)
  (dense, spacing) = (20 + rng.below(1 << rng.below(15)), any_spacing(edit rng))
  var bits = alternating(dense), at = [0, dense, rng.below(dense)][rng.below(3)], done = 0
  (longest, is_cursor) = (1 << rng.between(8, 17), rng.chance(0.5))
  while done < 1_000_000 {
    added = spaced(spacing, done, done + rng.between(1, longest))
    done += added.size()
    bits.insert_all(at, added)
    if is_cursor { at += added.size() }
  }

  // Inserting among the dense bits leaves two stretches of them.
  expect bits.heap_bytes() <= sparse_room(done) + dense_room(dense) + dense_room(0)
}

test "dense bits of any length give their room back when they're cut out" (seed: u32) {
  var rng = random.new(seed)
  (size, dense) = (1_000_000, alternating(20 + rng.below(1 << rng.between(6, 16))))
  original = if rng.chance(0.5) {
    multiples(1000, size)
  } else {
    spaced(any_spacing(edit rng), 0, size)
  }

  var bits = copy original
  for _ in 0..100 {
    places = List.filled_by(rng.between(1, 3), _ => rng.below(size))
    for at in places { bits.insert_all(at, dense) }
    for at in reverse places { bits.remove_range(at, at + dense.size()) }
  }

  expect bits == original and bits.heap_bytes() <= sparse_room(size)
}

// Ways to come by a short string that's sparse, though some of its leaves were packed on the way.
type Past = cut | cut_and_sliced | cut_and_thinned | grown | clustered

fn Past.string(self, edit rng: random.Rng) -> BitString {
  size = rng.between(15_000, 60_000)
  var bits = multiples(2000, size), at = rng.below(size)
  match self {
    :grown => {
      bits = alternating(20)
      bits.insert_all(0, BitString.filled(size / 2, false))
    }
    :clustered => bits.insert_all(at, alternating(20))
    else => {
      length = rng.between(200, 1000)
      bits.insert_all(at, alternating(length))
      bits.remove_range(at, at + length)
    }
  }

  if self is :cut_and_sliced { bits = bits.slice(rng.below(size / 2), size) }
  if self is :cut_and_thinned {
    bits.remove_marked(ones_between(0, rng.below(size / 2), size))
  }

  bits
}

test "sparse strings take little room when they're joined, whatever they went through" (seed: u32) {
  var rng = random.new(seed), bits = BitString.new()
  past = Past.all[rng.below(Past.all.size)]
  for _ in 0..40 {
    var other = past.string(edit rng)
    if rng.chance(0.5) { swap(edit bits, edit other) }
    bits.append(other)
  }

  expect bits.heap_bytes() <= sparse_room(bits.size())
}

test "a cluster that's few enough runs to be sparse doesn't pack the run that it's in" {
  (size, cluster) = (2_000_000, alternating(each(20, 100)))
  var bits = BitString.filled(size, false)
  for at in 20_000..size by 40_000 { bits.set_range(at, at + 20_000, true) }
  for at in 10_000..size by 40_000 { bits.splice(at, at + cluster.size(), cluster) }
  expect bits.heap_bytes() <= sparse_room(size)
}

test "the leaves that were cut last keep their room, and that's within the figure" {
  var bits = multiples(1000, 2 * 24_576)
  for at in [10_000, 40_000] {
    bits.insert_all(at, alternating(1000))
    bits.remove_range(at, at + 1000)
  }

  expect bits.heap_bytes() <= sparse_room(bits.size())
}

test "sparse flags take little room after two thirds are marked and removed" {
  var bits = multiples(1000, 30_000_000), marks = multiples(3, 30_000_000)
  marks.flip_range(0, marks.size())
  bits.remove_marked(marks)
  expect bits.size() == ten_million and bits.count_ones() == 10_000
  expect bits.heap_bytes() <= thinned_room(ten_million)
}

test "sparse bits take little room however much is deleted, by any call" (seed: u32) {
  var rng = random.new(seed), bits = multiples(4000, 2_000_000)
  (longest, is_marked) = (1 << rng.between(9, 15), rng.chance(0.5))

  // Each sweep thins all the leaves together, which is the pattern that would leave them emptiest.
  // Cutting out at most two thirds in all leaves the bits sparse.
  while bits.size() > 1_000_000 {
    length = rng.between(longest / 2, longest)
    var marks = BitString.filled(bits.size(), false)
    for at in reverse 0..bits.size() - length by 4 * length {
      if is_marked {
        marks.set_range(at, at + length, true)
      } else {
        bits.remove_range(at, at + length)
      }
    }

    if is_marked { bits.remove_marked(marks) }
    expect bits.heap_bytes() <= thinned_room(bits.size())
  }
}

test "random bits take under 1.2 bits each when they're converted or pushed" {
  var rng = random.new(1), grown = BitString.new()
  for _ in 0..each(600, 9000, 32_000, 300_000) { grown.push(rng.chance(0.5)) }
  for bits in [grown, converted(grown)] { expect bits.heap_bytes() <= fresh_room(bits.size()) }
}

test "ones that come in clusters aren't sparse, and each cluster costs room only near itself" {
  var row = List.filled(ten_million / 64, u64(0))
  for start in 0..row.size by 1000 { row[start..start + 2].fill(0x5555_5555_5555_5555) }
  bits = BitString.of_words(row, ten_million)
  expect bits.count_ones() == 10_048 and bits.ones_before(32_768) > 58
  expect bits.heap_bytes() <= sparse_room(ten_million) + 157 * dense_room(128)
  expect bits.heap_bytes() <= 565_760
}

test "clusters that are only just sparse take little room, converted or set" {
  var bits = BitString.filled(2_000_000, false)
  for start in 0..bits.size() - 116 by each(32_768 + 116, 50_000) {
    for at in start..start + 116 by 2 { bits.set(at, true) }
  }

  expect bits.heap_bytes() <= sparse_room(bits.size())
  expect converted(bits).heap_bytes() <= sparse_room(bits.size())
}

test "heavy deletion never leaves the storage mostly empty" {
  var rng = random.new(5), bits = noise(edit rng, 300_000)
  longest_cut = each(1, 100, 5000)

  // Each sweep thins all the leaves together, which is the pattern that would leave them emptiest.
  while not bits.is_empty() {
    for at in reverse 0..bits.size() by 10 * longest_cut {
      if longest_cut == 1 {
        bits.remove(at)
      } else {
        bits.remove_range(at, min(at + longest_cut, bits.size()))
      }
    }

    expect_compact(bits)
  }

  expect bits.heap_bytes() == 0
}

test "a string that becomes uniform shrinks to a length" {
  var rng = random.new(6), bits = noise(edit rng, 20_000)
  match each(0..3) {
    0 => while bits.nth_one(0) is some(at) { bits.flip(at) }
    1 => while bits.nth_zero(bits.count_zeros() / 2) is some(at) { bits.remove(at) }
    else => for at in 0..20_000 by 1000 { bits.set_range(at, at + 1000, true) }
  }

  expect bits.size() > 9000 and bits.heap_bytes() == 0
}

test "bits that seldom change take little room, even when they're pushed after noise" {
  var rng = random.new(8), bits = pushed(random_list(edit rng, 1000))
  for _ in 0..500_000 { bits.push(rng.below(1000) == 0) }
  expect bits.heap_bytes() < 8000
}

test "scattered ones cost the same in a string of any length, until they're cleared" {
  gap = each(1 << 14, 1 << 45)
  var bits = BitString.filled(1000 * gap, false)
  for n in 0..1000 { bits.set(n * gap + n, true) }
  for n in 0..1000 {
    expect bits.nth_one(n) == n * gap + n and bits.ones_before(n * gap + n) == n
  }

  expect bits.heap_bytes() < 1000 * 500

  for n in 0..1000 { bits.set(n * gap + n, false) }
  expect bits.heap_bytes() == 0
}

test "filtering a dense string gives room back" {
  first = multiples(3, 10_000_000)
  for filtered in in_both_forms(first, :and, multiples(1000, 10_000_000)) {
    expect filtered.count_ones() == 3334 and filtered.nth_one(1) == 3000
    expect filtered.heap_bytes() < 250_000
  }

  for changed in in_both_forms(first, :xor, copy first) {
    expect changed.count_ones() == 0 and changed.heap_bytes() <= 1024
  }
}

test "a nearly uniform result takes about the room of its bits freshly converted" (seed: u32) {
  var rng = random.new(seed)
  (size, bit, gap) = (rng.below(1 << rng.between(9, 18)), rng.chance(0.5), 1 << rng.between(8, 15))
  var model = List.filled(size, bit)
  for _ in 0..size / gap { model[rng.below(size)] = not bit }

  // Either the first string's packed leaves pass through unchanged, or they're filtered.
  (first, operator, second) = if rng.chance(0.5) {
    (written_over_noise(edit rng, model), Operator.or, BitString.filled(size, false))
  } else {
    (noise(edit rng, size), if bit { Operator.or } else { :and }, BitString.of(model))
  }

  var edited = copy first
  edited.combine(operator, 0, second)
  for bits in [first.combined(operator, second), edited] {
    fresh = converted(bits).heap_bytes()
    expect bits.heap_bytes() <= fresh + fresh / 10
  }
}

// A fresh leaf has 24,576 bits, and is sparse if it has at most 62 runs of ones.
test "ones that only just fit in sparse leaves take no more room than when they're converted" {
  (leaf, gap, quiet) = (24_576, each(2, 300), each(0, 3))
  var rng = random.new(11), mask = BitString.filled(12 * leaf, false)
  for edge in leaf..mask.size() by (2 + quiet) * leaf {
    for n in -62..62 { mask.set(edge + n * gap + 1, true) }
  }

  fresh = converted(mask)
  dense = noise(edit rng, mask.size()).combined(:or, mask)
  for bits in [dense.combined(:and, mask), mask.combined(:or, mask)] {
    expect bits == mask and bits.heap_bytes() <= fresh.heap_bytes()
  }
}

test "marks that leave almost nothing give the room back" {
  var rng = random.new(14), bits = noise(edit rng, 3_000_000)
  var marks = BitString.filled(bits.size(), true), model = List<Bool>()
  for at in 0..bits.size() by each(100, 30_000, 3_000_000) {
    marks.set(at, false)
    model.push(try bits.get(at))
  }

  bits.remove_marked(marks)
  expect_matches(bits, model)
}

test "heap_bytes is what a copy allocates" {
  var rng = random.new(4), bits = noise(edit rng, 300_000), duplicate = BitString.new()
  bits.set_range(10_000, 50_000, true)
  expect sim.bytes_allocated(() => { duplicate = copy bits }) == bits.heap_bytes()
  expect duplicate == bits
}

type History = made | pushed | inserted | thinned | moved | scattered | combined | unmarked

fn History.string(self, edit rng: random.Rng) -> BitString {
  var bits = noise(edit rng, 1_000_000)
  match self {
    :made => {}
    :pushed => {
      bits = BitString.new()
      for _ in 0..each(9000, 17_000, 100_000) { bits.push(rng.chance(0.5)) }
    }
    :inserted => for _ in 0..1000 { bits.insert_all(rng.below(bits.size()), noise(edit rng, 20)) }
    :thinned => while bits.size() > 100_000 {
      for at in reverse 0..bits.size() - 1000 by 4000 { bits.remove_range(at, at + 1000) }
    }
    :moved => for _ in 0..100 {
      at = rng.below(bits.size() / 2)
      bits.insert_all(at / 2, bits.remove_range(at, at + bits.size() / 4))
    }
    :combined => {
      count = each(10, 1000, 10_000)
      bits = bits.combined(:and, stripes(count, bits.size() / count, 0))
      bits.combine(:xor, 12_345, noise(edit rng, each(100, 100_000)))
    }
    :unmarked => {
      count = each(10, 1000, 10_000)
      bits.remove_marked(stripes(count, bits.size() / count, 0))
      bits.remove_marked(multiples(each(2, 1000), bits.size()))
    }
    :scattered => {
      gap = each(1 << 10, 1 << 16, 1 << 40)
      bits = BitString.filled(1000 * gap, false)
      length = each(1, gap / 2)
      for n in 0..1000 { bits.set_range(n * gap, n * gap + length, true) }
    }
  }

  bits
}

test "heap_bytes is what a string holds, however it came about" {
  history = each(History.all)
  (held, reported) = tasks.isolated(limits: tasks.Limits { memory: 1 << 30 }, () => {
    var rng = random.new(3), bits = history.string(edit rng)
    (left, bytes) = (memory_left(), bits.heap_bytes())
    bits = BitString.new()
    (memory_left() - left, bytes)
  })

  // The allocator adds about 32 bytes to each list, which is under 4% of the smallest full branch.
  expect reported <= held <= reported + reported / 25
}
