import ./shape { expect_leaf_shape }

// It's underfilled below 50 bits, and packs at most four blocks, which start with 49.
type Small = Leaf<50>

type Pattern = zeros | ones | noise

fn make(pattern: Pattern, size: Size) -> Small {
  match pattern {
    :zeros => Small.run(size, false)
    :ones => Small.run(size, true)
    :noise => Small.of_words([0x9e37_79b9_7f4a_7c15, 0xbf58_476d_1ce4_e5b9, 0x94d0_49bb], 1, size)
  }
}

fn bits_of(leaves: [Small]) -> List<Bool> {
  leaves.flat_map(leaf => List.filled_by(leaf.size, at => leaf.get(at)))
}

test "uniform words shrink to a length" {
  expect Small.of_words([0xffff_ffff_ffff_fff0, 0x0f], 4, 64) == Small.run(64, true)
  expect Small.of_words([0x0f, 0xf0], 4, 64) == Small.run(64, false)
  expect Small.of_words([0b0111_1000], 0, 8).slice(3, 7) == Small.run(4, true)
}

test "bits that seldom change need no blocks, and stay that way when a few packed ones join them" {
  sparse = Small.of_words([0xff00, 1 << 20], 0, 128)
  expect sparse.blocks.is_empty() and sparse.nth(true, 8) == 84 and sparse.nth(false, 8) == 16

  few = make(:noise, 100).slice(0, 3)
  expect few.is_packed() and not (try joined([sparse.whole(), few.whole()])).is_packed()
}

test "every bit of a leaf is counted and found" {
  leaf = make(each(Pattern.all), each(0, 1, 63, 64, 65, 128, 150))
  var ones = 0
  for at, bit in bits_of([leaf]) {
    expect leaf.ones_before(at) == ones
    expect leaf.nth(bit, if bit { ones } else { at - ones }) == at
    ones += Int(bit)
  }

  expect leaf.ones == ones and leaf.ones_up_to(leaf.size) == ones
}

test "an underfilled leaf merges if there's room, and otherwise borrows" {
  short = make(each(Pattern.all), each(0, 1, 49))
  other = make(each(Pattern.all), each(50, 101, 102, 147, 148, 150))
  (left, right) = if each(true, false) { (short, other) } else { (other, short) }

  leaves = left.rebalance(right)
  bits = bits_of([left, right])
  expect bits_of(leaves) == bits
  expect leaves.all(leaf => leaf.size >= 50 and leaf.blocks.size <= 4)
  has_room = short.size == 0 or other.size <= 3 * 49 or (left.is_run() and right.is_run())
  expect leaves.size == if has_room { 1 } else { 2 }
}

test "a leaf borrows from a long run without unpacking it" {
  leaves = Small.run(1, true).rebalance(Small.run(1 << 40, false))
  expect leaves.map(leaf => (leaf.size, leaf.ones)) == [(75, 1), ((1 << 40) - 74, 0)]
}

test "neighboring runs merge only if they're of the same bit" {
  ones = Small.run(1000, true)
  expect ones.rebalance(ones) == [Small.run(2000, true)]
  expect not ones.must_rebalance(Small.run(1000, false))
}

test "a small sparse leaf merges with a neighbor that has no blocks" {
  (sparse, run) = (Small.of_words([0xff00, 0], 0, 100), Small.run(99, each(true, false)))
  for other in [run, sparse.slice(0, 99)] {
    expect sparse.must_rebalance(other) and other.must_rebalance(sparse)
    expect sparse.rebalance(other).size == 1
    expect bits_of(sparse.rebalance(other)) == bits_of([sparse, other])
  }

  expect not sparse.must_rebalance(sparse) and not sparse.must_rebalance(make(:noise, 99))
  expect not Small.run(99, true).must_rebalance(Small.run(99, false))
}

// Its blocks start with 496 bits and can grow to 512, so 63 of them can hold more than a new leaf.
type Real = Leaf<8192>

// Returns a packed leaf whose first blocks have taken `extra` more bits, at most 16 each.
fn swollen(blocks: Int, extra: Int) -> Real {
  var leaf = Real.of_words(List.filled(8 * blocks, u64(0x5555_5555_5555_5555)), 0, 496 * blocks)
  for n in 0..extra { expect leaf.insert(n / 16 * 512, true) is not none }
  leaf
}

fn words_of(parts: [Part<8192>]) -> List<u64> {
  var row = words.padded_row(parts.sum(part => part.size())), at = 0
  for part in parts {
    part.leaf.copy_to(part.from, part.to, edit row, at)
    at += part.size()
  }

  row
}

test "parts that just fill a real leaf, or just overfill it, keep their bits" {
  blocks = each(1, 20, 30, 31, 32, 62)
  packed = swollen(blocks, each(0, 1, 16 * blocks))
  size = 496 * (63 - blocks) + each(-496, -16, -1, 0, 1)
  (one, zeros) = (Real.run(each(0, 1), true), Real.run(max(size, 1), false))
  other = concat([one.whole(), zeros.part(one.size, zeros.size)])

  (outer, inner) = if each(true, false) { (packed, other) } else { (other, packed) }
  at = each(0, outer.size / 2, outer.size)
  var first = copy outer
  rest = first.replace(at, at, inner.whole())
  leaves = [first] + rest
  var parts = List<Part<8192>>()
  for leaf in leaves { parts.push(leaf.whole()) }
  for leaf in leaves { expect_leaf_shape(leaf) }
  expect words_of(parts) == words_of([outer.part(0, at), inner.whole(), outer.part(at, outer.size)])
}

fn has_bits(leaf: Real, parts: [Part<8192>]) -> Bool {
  leaf.size == parts.sum(part => part.size()) and words_of([leaf.whole()]) == words_of(parts)
}

test "a block that has used its spare room is edited in place at every position" {
  extra = each(15, 16)
  (full, one) = (swollen(3, extra), Real.run(1, true))
  noise = Real.of_words(List.filled(8, u64(0x9e37_79b9_7f4a_7c15)), 0, 100)
  for at in 0..496 + extra {
    before = full.part(0, at)
    var leaf = copy full
    expect leaf.overwrite(at, noise.whole())
    expect has_bits(leaf, [before, noise.whole(), full.part(at + 100, full.size)])

    leaf = copy full
    expect leaf.update(at, _ => true) is not none
    expect has_bits(leaf, [before, one.whole(), full.part(at + 1, full.size)])
    expect leaf.remove(at) is not none
    expect has_bits(leaf, [before, full.part(at + 1, full.size)])
    expect leaf.insert(at, true) is not none
    expect has_bits(leaf, [before, one.whole(), full.part(at + 1, full.size)])
  }
}
