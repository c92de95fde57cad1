// It's underfilled below 50 bits, and packs at most four blocks, which start with 49.
type Small = Leaf<50>

type Pattern = zeros | ones | noise

fn make(pattern: Pattern, size: Size) -> Small {
  match pattern {
    :zeros => Small.run(size, false)
    :ones => Small.run(size, true)
    :noise => Small.of_words([0x9e37_79b9_7f4a_7c15, 0xbf58_476d_1ce4_e5b9, 0x94d0_49bb], 1, size)
  }
}

fn bits_of(leaves: [Small]) -> List<Bool> {
  leaves.flat_map(leaf => List.filled_by(leaf.size, at => leaf.get(at)))
}

test "uniform words shrink to a length" {
  expect Small.of_words([0xffff_ffff_ffff_fff0, 0x0f], 4, 64) == Small.run(64, true)
  expect Small.of_words([0x0f, 0xf0], 4, 64) == Small.run(64, false)
  expect Small.of_words([0b0111_1000], 0, 8).slice(3, 7) == Small.run(4, true)
}

test "bits that seldom change need no blocks, and stay that way when a few packed ones join them" {
  sparse = Small.of_words([0xff00, 1 << 20], 0, 128)
  expect sparse.blocks.is_empty() and sparse.nth(true, 8) == 84 and sparse.nth(false, 8) == 16

  few = make(:noise, 100).slice(0, 3)
  expect few.is_packed() and not concat([sparse.whole(), few.whole()]).is_packed()
}

test "every bit of a leaf is counted and found" {
  leaf = make(each(Pattern.all), each(0, 1, 63, 64, 65, 128, 150))
  var ones = 0
  for at, bit in bits_of([leaf]) {
    expect leaf.ones_before(at) == ones
    expect leaf.nth(bit, if bit { ones } else { at - ones }) == at
    ones += Int(bit)
  }

  expect leaf.ones == ones and leaf.ones_up_to(leaf.size) == ones
}

test "an underfilled leaf merges if there's room, and otherwise borrows" {
  short = make(each(Pattern.all), each(0, 1, 49))
  other = make(each(Pattern.all), each(50, 101, 102, 147, 148, 150))
  (left, right) = if each(true, false) { (short, other) } else { (other, short) }

  combined = left.combine(right)
  bits = bits_of([left, right])
  expect bits_of(combined) == bits
  expect combined.all(leaf => leaf.size >= 50 and leaf.blocks.size <= 4)
  has_room = short.size == 0 or other.size <= 3 * 49 or (left.is_run() and right.is_run())
  expect combined.size == if has_room { 1 } else { 2 }
}

test "a leaf borrows from a long run without unpacking it" {
  combined = Small.run(1, true).combine(Small.run(1 << 40, false))
  expect combined.map(leaf => (leaf.size, leaf.ones)) == [(75, 1), ((1 << 40) - 74, 0)]
}

test "neighboring runs merge only if they're of the same bit" {
  ones = Small.run(1000, true)
  expect ones.combine(ones) == [Small.run(2000, true)]
  expect not ones.must_combine(Small.run(1000, false))
}
