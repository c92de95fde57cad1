import random
import ./storage/shape { expect_string_shape }
import ./support/strings { stripes }
import ./tests/helpers/calls { expect_panic }
import ./tests/helpers/lists {
  any_shape, edit_both, expect_compact, expect_matches, pushed, random_list,
}

test "an empty string has nothing to find" {
  expect_matches(BitString.new(), [])
  expect_matches(BitString.of([]), [])
  expect_matches(BitString.filled(0, true), [])
}

test "a new string matches its bits" {
  var rng = random.new(1)
  model = random_list(edit rng, each(1, 64, 4096, 4097, 7000, 24_576, 24_577))
    + List.filled(each(0, 9000, 60_000), true)
    + random_list(edit rng, each(0, 100))

  expect_matches(BitString.of(model), model)
}

test "words are read from their lowest bit, and only as far as the size" {
  expect_matches(BitString.of_words([0b1111_0010, 7], 5), [false, true, false, false, true])
}

test "a run of a trillion bits is counted and searched" {
  trillion = 1_000_000_000_000
  bits = BitString.filled(trillion, true)
  expect bits.ones_before(trillion - 5) == trillion - 5 and bits.zeros_before(trillion) == 0
  expect bits.nth_one(trillion - 1) == trillion - 1 and bits.nth_zero(0) is none
}

test "a string that's pushed, edited and emptied matches a plain list" {
  chance_of_one = each(0.0005, 0.5, 0.9995)
  var rng = random.new(2), bits = BitString.new(), model = List<Bool>()
  while model.size < 40_000 {
    bit = rng.chance(chance_of_one)
    at = if model.size < 27_000 { model.size } else { rng.below(model.size) }
    if at == model.size { bits.push(bit) } else { bits.insert(at, bit) }
    model.insert(at, bit)
  }

  for _ in 0..10 {
    (flipped, set) = (rng.below(model.size), rng.below(model.size))
    model[flipped] = not model[flipped]
    expect bits.flip(flipped) == model[flipped]
    model[set] = true
    bits.set(set, true)
  }

  while model.size > 0 {
    if model.size % 10_000 == 0 { expect_matches(bits, model) }
    at = rng.below(model.size)
    expect bits.remove(at) == model.remove(at)
  }

  expect_matches(bits, [])
}

test "edits among the bits that were pushed last match a plain list" (seed: u32) {
  var rng = random.new(seed), model = any_shape(edit rng, rng.below(1200)), bits = pushed(model)
  for _ in 0..30 {
    for bit in any_shape(edit rng, rng.below(1 << rng.below(10))) {
      bits.push(bit)
      model.push(bit)
    }

    edit_both(edit bits, edit model, max(model.size - rng.below(1 << rng.below(11)), 0), edit rng)
  }

  expect_matches(bits, model)
}

// A push only empties a tail that has just reached its limit, so no call may leave one there.
test "a string of about one block can go on growing, however it was made" {
  (size, is_pushed) = (each(494, 495, 496, 497, 511, 512, 513), each(true, false))
  var model = List.filled(size, true), longer = pushed(List.filled(1400, true))
  var bits = match each(0..7) {
    0 => BitString.filled(size, true)
    1 => BitString.of(model)
    2 => longer.remove_range(3, 3 + size)
    3 => longer.split_off(longer.size() - size)
    4 => longer.slice(longer.size() - size, longer.size())
    5 => pushed(model).combined(:or, BitString.filled(size, false))
    else => {
      var joined = BitString.filled(100, true)
      joined.append(BitString.filled(size - 100, true))
      joined
    }
  }

  for _ in 0..20 {
    if is_pushed { bits.push(false) } else { bits.insert(bits.size(), false) }
    model.push(false)
  }

  expect_matches(bits, model)
}

test "strings are equal exactly when their bits are, however many were pushed last" {
  var rng = random.new(7), model = random_list(edit rng, each(2, 495, 496, 512, 1300))
  bits = pushed(model)
  expect bits == BitString.of(model) and bits != BitString.of(model + [false])

  // A swap keeps the size and the count of ones.
  for at in 1..model.size by 7 {
    model.swap(at - 1, at)
    expect (bits == BitString.of(model)) == (model[at - 1] == model[at])
    model.swap(at - 1, at)
  }
}

test "a sparse string's counts stay right as it grows past 2^16 bits" {
  (bit, is_pushed) = (each(true, false), each(true, false))
  var model = [not bit] + List.filled(65_000, bit), bits = BitString.filled(65_001, bit)
  bits.flip(0)
  for _ in 0..1000 {
    if is_pushed { bits.push(bit) } else { bits.insert(1, bit) }
    model.push(bit)
    last = model.size - 1
    expect (if bit { bits.nth_one(last - 1) } else { bits.nth_zero(last - 1) }) == last
  }

  expect_matches(bits, model)
}

test "a string's counts stay right as it grows past 2^32 bits and shrinks again" {
  first_size = (1 << 32) - 3
  var bits = BitString.filled(first_size, true)
  for n in 0..100 { bits.flip(first_size - 1 - n * 100_000) }
  step = each(1, 1000)
  for change in [1, 1, 1, 1, 1, -1, -1, -1, -1, -1] {
    match (change, step) {
      (1, 1) => bits.insert(5, true)
      (1, _) => bits.insert_all(5, BitString.filled(step, true))
      (_, 1) => _ = bits.remove(5)
      else => _ = bits.remove_range(5, 5 + step)
    }

    last = bits.size() - 1
    expect bits.nth_zero(99) == last and bits.nth_one(last - 100) == last - 1
    expect bits.ones_before(last) == last - 99 and bits.ones_before(7) == 7
  }
}

test "the longest string can be edited at both ends" {
  var bits = BitString.filled(max_size - 1, false)
  bits.push(true)
  bits.flip(0)
  expect bits.nth_one(1) == max_size - 1 and bits.nth_zero(max_size - 3) == max_size - 2
  expect bits.remove(0) and bits.nth_one(0) == max_size - 2
}

test "splices of any size and alignment match a plain list" {
  var rng = random.new(each(0..4))
  var model = random_list(edit rng, each(15_000, 70_000)), bits = BitString.of(model)
  for _ in 0..60 {
    from = rng.between(0, model.size)
    to = min(from + rng.below(1 << rng.below(15)), model.size)
    size = rng.below(1 << rng.below(15))
    added = if rng.chance(0.5) {
      random_list(edit rng, size)
    } else {
      List.filled(size, rng.chance(0.5))
    }

    removed = bits.splice(from, to, BitString.of(added))
    expect_matches(removed, model[from..to])
    model.replace_range(from, to, added)
  }

  expect_matches(bits, model)
}

test "each kind of splice has a name" {
  var bits = BitString.of([true, false, false])
  bits.append(bits)
  bits.insert_all(1, BitString.filled(2, true))
  expect_matches(bits, [true, true, true, false, false, true, false, false])
  expect_matches(bits.slice(2, 6), [true, false, false, true])
  expect_matches(bits.remove_range(1, 4), [true, true, false])
  expect_matches(bits.split_off(2), [true, false, false])
  expect_matches(bits, [true, false])
}

test "part of the longest string can be replaced" {
  var bits = BitString.filled(max_size, true)
  expect bits.splice(5, max_size - 5, BitString.filled(max_size - 10, false)).count_zeros() == 0
  expect bits.size() == max_size and bits.nth_one(5) == max_size - 5
}

test "a range is flipped or set at any alignment" {
  (from, to) = each((0, 0), (3, 67), (64, 128), (4000, 4200), (1, 12_999), (0, 13_000))
  var rng = random.new(3), model = random_list(edit rng, 13_000), bits = BitString.of(model)
  bits.flip_range(from, to)
  for edit bit in model[from..to] { bit = not bit }
  expect_matches(bits, model)

  bit = each(true, false)
  bits.set_range(from, to, bit)
  model[from..to].fill(bit)
  expect_matches(bits, model)
}

test "text and words are read and written with position 0 first" {
  bits = try BitString.parse("01001")
  expect_matches(bits, [false, true, false, false, true])
  expect "{bits}" == "01001" and bits.to_words() == [0b10010]
  expect BitString.filled(66, true).to_words() == [u64.max_value(), 3]
  expect BitString.parse("") == BitString.new()
  expect BitString.parse(each("012", "0 1", "é")) is none
}

test "long runs are compared without being unpacked" {
  var bits = BitString.filled(1 << 50, false), other = copy bits
  bits.flip(1 << 40)
  other.remove(0)
  other.insert(1 << 40, true)
  expect bits == other

  other.remove(0)
  other.push(false)
  expect bits != other
}

test "edits across packed, sparse and uniform leaves match a plain list" (seed: u32) {
  var rng = random.new(seed), model = List<Bool>()
  for _ in 0..3 { model.append(any_shape(edit rng, rng.below(30_000))) }
  model.grow_by(rng.below(20_000), rng.chance(0.5))

  var bits = if rng.chance(0.5) { pushed(model) } else { BitString.of(model) }
  for _ in 0..100 {
    edit_both(edit bits, edit model, rng.between(0, model.size), edit rng)
    expect_compact(bits)
  }

  expect_matches(bits, model)
}

// Tries a string that's only a tail, one that's only a run, and one that has both. A run has no
// words whose bounds would catch a wrong position, so only the checks on the way in can.
fn each_layout() -> BitString {
  var bits = BitString.filled(each(10, 1000), false)
  bits.append(BitString.filled(each(0, 10), false))
  bits
}

test "a position outside the string panics" {
  string = each_layout()
  (bit, gap) = each((-1, -1), (Int(string.size()), string.size() + 1))
  call = each(0..8)
  expect_panic(string, (edit bits) => match call {
    0 => bits.insert(gap, false)
    1 => bits.insert_all(gap, BitString.new())
    2 => _ = bits.remove(bit)
    3 => bits.set(bit, false)
    4 => _ = bits.flip(bit)
    5 => _ = bits.split_off(gap)
    6 => _ = bits.ones_before(gap)
    else => _ = bits.zeros_before(gap)
  })
}

test "a range that's backward or outside the string panics" {
  string = each_layout()
  past = string.size() + 1
  (from, to) = each((-1, 10), (-1, -1), (5, -1), (6, 5), (5, past), (past, past), (past, 10))
  call = each(0..6)
  expect_panic(string, (edit bits) => match call {
    0 => _ = bits.splice(from, to, BitString.new())
    1 => _ = bits.splice(from, to, BitString.filled(1000, false))
    2 => _ = bits.remove_range(from, to)
    3 => bits.set_range(from, to, false)
    4 => bits.flip_range(from, to)
    else => _ = bits.slice(from, to)
  })
}

test "growing past the largest size panics" {
  (full, at) = (BitString.filled(max_size, false), each(0, max_size))
  match each(0..4) {
    0 => expect_panic(full, (edit bits) => bits.push(false))
    1 => expect_panic(full, (edit bits) => bits.insert(at, false))
    2 => expect_panic(full, (edit bits) => bits.insert_all(at, BitString.filled(1, false)))
    else =>
      expect_panic(each_layout(), (edit bits) => bits.append(full.slice(bits.size() - 1, max_size)))
  }
}

test "asking for more bits than the words have panics" {
  source = List.filled(each(0, 1, 20), u64(5))
  expect_panic(BitString.new(), (edit bits) => {
    bits = BitString.of_words(source, 64 * source.size + 1)
  })
}

test "a packed string and a sparse one that together just fill a leaf can be joined" {
  (packed, sparse) = ("01".repeat(4960), "1" + "0".repeat(21_327))
  var bits = try BitString.parse(packed)
  bits.insert(0, true)
  bits.append(try BitString.parse(sparse))
  expect bits.size() == 31_249 and bits.count_ones() == 4962
  expect_matches(bits, "1{packed}{sparse}".bytes.map(byte => byte == '1'))
}

// No leaf can hold two runs that are this long, so a tall tree of them takes little memory.
const stripe = 1 << 16

fn expect_striped(bits: BitString, pairs: Int) {
  expect_compact(bits)
  expect bits.size() == 2 * pairs * stripe and bits.count_ones() == pairs * stripe
  for pair in 0..pairs by 1 + pairs / 50 {
    (n, at) = (pair * stripe + pair, 2 * pair * stripe + pair)
    expect bits.nth_zero(n) == at and bits.zeros_before(at) == n
    expect bits.nth_one(n) == at + stripe and bits.ones_before(at + stripe) == n
  }
}

test "a tall tree stays balanced and full as it grows by a run at a time" {
  var bits = BitString.new()
  for n in 0..2 * 1500 { bits.append(BitString.filled(stripe, n % 2 == 1)) }
  expect expect_string_shape(bits) == 3
  expect_striped(bits, 1500)
}

type Place = front | back | anywhere

test "a tall tree stays balanced and full as it's cut down, wherever and however much at a time" {
  (place, longest_cut) = (each(Place.all), each(1, 12, 300))
  var rng = random.new(9), pairs = 1500, bits = stripes(2 * pairs, stripe, 0)
  expect expect_string_shape(bits) == 3
  while pairs > 0 {
    cut = rng.between(1, min(longest_cut, pairs))
    pairs -= cut
    first = match place {
      :front => 0
      :back => pairs
      :anywhere => rng.between(0, pairs)
    }

    expect_striped(bits.remove_range(2 * first * stripe, 2 * (first + cut) * stripe), cut)
    if cut > 1 or pairs % 4 == 0 { expect_striped(bits, pairs) }
  }
}

test "a tall tree stays balanced and full as its ranges are copied and moved" (seed: u32) {
  pairs = 700
  var rng = random.new(seed), bits = stripes(2 * pairs, stripe, 0)
  for _ in 0..10 {
    count = rng.below(1 << rng.below(10))
    from = 2 * stripe * rng.between(0, pairs - count)
    to = from + 2 * stripe * count
    expect_striped(bits.slice(from, to), count)
    moved = bits.remove_range(from, to)
    bits.insert_all(2 * stripe * rng.between(0, pairs - count), moved)
    expect_striped(bits, pairs)
  }
}

// Returns a size that's at or near one of a leaf's limits, or a whole number of new blocks.
fn awkward_size(edit rng: random.Rng) -> Size {
  limits = [496 * rng.between(1, 63), 496 * rng.between(1, 63), 8192, 16_384, 32_256, 65_535]
  limits[rng.below(limits.size)] + [-16, -1, 0, 0, 1, 16][rng.below(6)]
}

// Returns noise whose blocks have used some of their spare room, or else some runs, which may be
// about as many as a sparse leaf holds.
fn awkward_string(edit rng: random.Rng) -> (BitString, List<Bool>) {
  (size, bit) = (awkward_size(edit rng), rng.chance(0.5))
  is_noise = size < 40_000 and rng.chance(0.5)
  var model = if is_noise { random_list(edit rng, size) } else { List.filled(size, bit) }
  var bits = if is_noise { pushed(model) } else { BitString.filled(size, bit) }
  for _ in 0..[0, 1, 31, 62, 63, 64][rng.below(6)] {
    at = rng.below(size - 8)
    if is_noise {
      bits.insert_all(at, BitString.filled(8, bit))
      model.replace_range(at, at, List.filled(8, bit))
    } else {
      bits.set_range(at, at + 8, not bit)
      model[at..at + 8].fill(not bit)
    }
  }

  (bits, model)
}

test "leaves that are at their limits can be joined, flipped and cut" (seed: u32) {
  var rng = random.new(seed)
  var (bits, model) = awkward_string(edit rng)
  for _ in 0..3 {
    (more, added) = awkward_string(edit rng)
    from = [0, model.size, min(awkward_size(edit rng), model.size)][rng.below(3)]
    to = min(from + [0, 0, added.size, awkward_size(edit rng)][rng.below(4)], model.size)
    expect bits.splice(from, to, more).iter().list() == model[from..to]
    model.replace_range(from, to, added)
    expect_compact(bits)
    if rng.chance(0.3) {
      bits.flip_range(from, model.size)
      for edit bit in model[from..] { bit = not bit }
      expect_compact(bits)
    }

    edit_both(edit bits, edit model, from, edit rng)
    expect_compact(bits)
  }

  expect bits.iter().list() == model
}
