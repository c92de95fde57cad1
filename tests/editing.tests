// Edits of bits and of ranges, checked against a plain list.

import bit_string { BitString }
import random
import ../support/strings { multiples }
import ./helpers/calls { parsed }
import ./helpers/lists { any_shape, edit_both, expect_compact, expect_matches, pushed, random_list }

test "the README's flags shift with their messages" {
  var unread = BitString.of([true, false, false, true])
  unread.insert(0, true)
  unread.remove(1)
  unread.set(2, true)
  expect "{unread}" == "1011" and unread.count_ones() == 3
  expect unread.ones_before(3) == 2 and unread.nth_one(1) == 2
}

test "each kind of splice has a name" {
  var bits = BitString.of([true, false, false])
  bits.append(bits)
  bits.insert_all(1, BitString.filled(2, true))
  expect_matches(bits, [true, true, true, false, false, true, false, false])
  expect_matches(bits.slice(2, 6), [true, false, false, true])
  expect_matches(bits.remove_range(1, 4), [true, true, false])
  expect_matches(bits.split_off(2), [true, false, false])
  expect_matches(bits, [true, false])
}

test "a string that's pushed, edited and emptied matches a plain list" {
  chance_of_one = each(0.0005, 0.5, 0.9995)
  var rng = random.new(2), bits = BitString.new(), model = List<Bool>()
  while model.size < 40_000 {
    bit = rng.chance(chance_of_one)
    at = if model.size < 27_000 { model.size } else { rng.below(model.size) }
    if at == model.size { bits.push(bit) } else { bits.insert(at, bit) }
    model.insert(at, bit)
  }

  for _ in 0..10 {
    (flipped, set) = (rng.below(model.size), rng.below(model.size))
    model[flipped] = not model[flipped]
    expect bits.flip(flipped) == model[flipped]
    model[set] = true
    bits.set(set, true)
  }

  while model.size > 0 {
    if model.size % 10_000 == 0 { expect_matches(bits, model) }
    at = rng.below(model.size)
    expect bits.remove(at) == model.remove(at)
  }

  expect_matches(bits, [])
}

test "a range is flipped or set at any alignment" {
  (from, to) = each((0, 0), (3, 67), (64, 128), (4000, 4200), (1, 12_999), (0, 13_000))
  var rng = random.new(3), model = random_list(edit rng, 13_000), bits = BitString.of(model)
  bits.flip_range(from, to)
  for edit bit in model[from..to] { bit = not bit }
  expect_matches(bits, model)

  bit = each(true, false)
  bits.set_range(from, to, bit)
  model[from..to].fill(bit)
  expect_matches(bits, model)
}

test "splices of any size and alignment match a plain list" {
  var rng = random.new(each(0..4))
  var model = random_list(edit rng, each(15_000, 70_000)), bits = BitString.of(model)
  for _ in 0..60 {
    from = rng.between(0, model.size)
    to = min(from + rng.below(1 << rng.below(15)), model.size)
    size = rng.below(1 << rng.below(15))
    added = if rng.chance(0.5) {
      random_list(edit rng, size)
    } else {
      List.filled(size, rng.chance(0.5))
    }

    removed = bits.splice(from, to, BitString.of(added))
    expect_matches(removed, model[from..to])
    model.replace_range(from, to, added)
  }

  expect_matches(bits, model)
}

test "edits across packed, sparse and uniform leaves match a plain list" (seed: u32) {
  var rng = random.new(seed), model = List<Bool>()
  for _ in 0..3 { model.append(any_shape(edit rng, rng.below(30_000))) }
  model.grow_by(rng.below(20_000), rng.chance(0.5))

  var bits = if rng.chance(0.5) { pushed(model) } else { BitString.of(model) }
  for _ in 0..100 {
    edit_both(edit bits, edit model, rng.between(0, model.size), edit rng)
    expect_compact(bits)
  }

  expect_matches(bits, model)
}

test "edits among the bits that were pushed last match a plain list" (seed: u32) {
  var rng = random.new(seed), model = any_shape(edit rng, rng.below(1200)), bits = pushed(model)
  for _ in 0..30 {
    for bit in any_shape(edit rng, rng.below(1 << rng.below(10))) {
      bits.push(bit)
      model.push(bit)
    }

    edit_both(edit bits, edit model, max(model.size - rng.below(1 << rng.below(11)), 0), edit rng)
  }

  expect_matches(bits, model)
}

// A push only empties a tail that has just reached its limit, so no call may leave one there.
test "a string of about one block can go on growing, however it was made" {
  (size, is_pushed) = (each(494, 495, 496, 497, 511, 512, 513), each(true, false))
  var model = List.filled(size, true), longer = pushed(List.filled(1400, true))
  var bits = match each(0..7) {
    0 => BitString.filled(size, true)
    1 => BitString.of(model)
    2 => longer.remove_range(3, 3 + size)
    3 => longer.split_off(longer.size() - size)
    4 => longer.slice(longer.size() - size, longer.size())
    5 => pushed(model).combined(:or, BitString.filled(size, false))
    else => {
      var joined = BitString.filled(100, true)
      joined.append(BitString.filled(size - 100, true))
      joined
    }
  }

  for _ in 0..20 {
    if is_pushed { bits.push(false) } else { bits.insert(bits.size(), false) }
    model.push(false)
  }

  expect_matches(bits, model)
}

test "a sparse string's counts stay right as it grows past 2^16 bits" {
  (bit, is_pushed) = (each(true, false), each(true, false))
  var model = [not bit] + List.filled(65_000, bit), bits = BitString.filled(65_001, bit)
  bits.flip(0)
  for _ in 0..1000 {
    if is_pushed { bits.push(bit) } else { bits.insert(1, bit) }
    model.push(bit)
    last = model.size - 1
    expect (if bit { bits.nth_one(last - 1) } else { bits.nth_zero(last - 1) }) == last
  }

  expect_matches(bits, model)
}

test "a packed string and a sparse one that together just fill a leaf can be joined" {
  (packed, sparse) = ("01".repeat(4960), "1" + "0".repeat(21_327))
  var bits = try BitString.parse(packed)
  bits.insert(0, true)
  bits.append(try BitString.parse(sparse))
  expect bits.size() == 31_249 and bits.count_ones() == 4962
  expect_matches(bits, "1{packed}{sparse}".bytes.map(byte => byte == '1'))
}

// Returns a size that's at or near one of a leaf's limits, or a whole number of new blocks.
fn awkward_size(edit rng: random.Rng) -> Size {
  limits = [496 * rng.between(1, 63), 496 * rng.between(1, 63), 8192, 16_384, 32_256, 65_535]
  limits[rng.below(limits.size)] + [-16, -1, 0, 0, 1, 16][rng.below(6)]
}

// Returns noise whose blocks have used some of their spare room, or else some runs, which may be
// about as many as a sparse leaf holds.
fn awkward_string(edit rng: random.Rng) -> (BitString, List<Bool>) {
  (size, bit) = (awkward_size(edit rng), rng.chance(0.5))
  is_noise = size < 40_000 and rng.chance(0.5)
  var model = if is_noise { random_list(edit rng, size) } else { List.filled(size, bit) }
  var bits = if is_noise { pushed(model) } else { BitString.filled(size, bit) }
  for _ in 0..[0, 1, 31, 62, 63, 64][rng.below(6)] {
    at = rng.below(size - 8)
    if is_noise {
      bits.insert_all(at, BitString.filled(8, bit))
      model.replace_range(at, at, List.filled(8, bit))
    } else {
      bits.set_range(at, at + 8, not bit)
      model[at..at + 8].fill(not bit)
    }
  }

  (bits, model)
}

test "leaves that are at their limits can be joined, flipped and cut" (seed: u32) {
  var rng = random.new(seed)
  var (bits, model) = awkward_string(edit rng)
  for _ in 0..3 {
    (more, added) = awkward_string(edit rng)
    from = [0, model.size, min(awkward_size(edit rng), model.size)][rng.below(3)]
    to = min(from + [0, 0, added.size, awkward_size(edit rng)][rng.below(4)], model.size)
    expect bits.splice(from, to, more).iter().list() == model[from..to]
    model.replace_range(from, to, added)
    expect_compact(bits)
    if rng.chance(0.3) {
      bits.flip_range(from, model.size)
      for edit bit in model[from..] { bit = not bit }
      expect_compact(bits)
    }

    edit_both(edit bits, edit model, from, edit rng)
    expect_compact(bits)
  }

  expect bits.iter().list() == model
}

test "a range can be replaced with the string itself" {
  var bits = parsed("10110")
  removed = bits.splice(1, 3, bits)
  expect "{removed}" == "01" and "{bits}" == "11011010"
}

test "an empty range at the end changes nothing, and splitting at the start takes everything" {
  var bits = parsed("101")
  match each(0..5) {
    0 => bits.set_range(3, 3, each(true, false))
    1 => bits.flip_range(3, 3)
    2 => expect bits.slice(3, 3).is_empty()
    3 => expect bits.remove_range(3, 3).is_empty()
    else => expect bits.split_off(3).is_empty()
  }

  expect "{bits}" == "101"
  rest = bits.split_off(0)
  expect "{rest}" == "101" and bits.is_empty()
}

test "a copy of a range stays as it was when the original is inverted" {
  var bits = multiples(3, 100_000)
  part = bits.slice(10, 70_010)
  bits.flip_range(0, bits.size())
  expect bits.count_ones() == 66_666
  expect part.count_ones() == 23_333 and part.nth_one(0) == 2
}
