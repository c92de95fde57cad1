// A plain list of bits as the model of a string: drawing the two together, editing both, and
// comparing them.

import bit_string { BitString }
import random
import ../../storage/shape { expect_string_shape }
import ../../support/room { any_room }
import ../../support/strings { noise }

pub fn random_list(edit rng: random.Rng, size: Size) -> List<Bool> {
  List.filled_by(size, _ => rng.below(2) == 1)
}

// Asks every question that has an answer, and those just outside.
pub fn expect_matches(bits: BitString, model: [Bool]) {
  var ones = 0, zeros = 0
  for at, bit in model {
    expect bits.get(at) == bit
    expect bits.ones_before(at) == ones and bits.zeros_before(at) == zeros
    expect (if bit { bits.nth_one(ones) } else { bits.nth_zero(zeros) }) == at
    if bit { ones += 1 } else { zeros += 1 }
  }

  expect_compact(bits)
  expect bits.iter().list() == model
  expect BitString.of_words(bits.to_words(), model.size) == bits
  expect bits.size() == model.size and bits.is_empty() == model.is_empty()
  expect bits.count_ones() == ones and bits.count_zeros() == zeros
  expect bits.ones_before(model.size) == ones and bits.zeros_before(model.size) == zeros
  expect bits.get(-1) is none and bits.get(model.size) is none
  expect bits.nth_one(-1) is none and bits.nth_one(ones) is none
  expect bits.nth_zero(-1) is none and bits.nth_zero(zeros) is none
}

pub fn expect_compact(bits: BitString) {
  expect bits.heap_bytes() <= any_room(bits.size())
  expect_string_shape(bits)
}

// Returns noise, scattered ones, scattered zeros or long runs.
pub fn any_shape(edit rng: random.Rng, size: Size) -> List<Bool> {
  (rise, fall) = [(0.5, 0.5), (0.002, 0.9), (0.9, 0.002), (0.001, 0.001)][rng.below(4)]
  var bit = rng.chance(0.5)
  List.filled_by(size, _ => {
    if rng.chance(if bit { fall } else { rise }) { bit = not bit }
    bit
  })
}

pub fn pushed(model: [Bool]) -> BitString {
  var bits = BitString.new()
  for bit in model { bits.push(bit) }
  bits
}

// Makes any one edit at a position, which may be the end.
pub fn edit_both(edit bits: BitString, edit model: List<Bool>, at: Size, edit rng: random.Rng) {
  (to, bit) = (min(at + rng.below(1 << rng.below(12)), model.size), rng.chance(0.5))
  match rng.below(9) {
    0 if at < model.size => expect bits.remove(at) == model.remove(at)
    1 if at < model.size => {
      model[at] = not model[at]
      expect bits.flip(at) == model[at]
    }
    2 if at < model.size => {
      bits.set(at, bit)
      model[at] = bit
    }
    3 => {
      expect bits.slice(at, to).iter().list() == model[at..to]
      expect bits.remove_range(at, to) == BitString.of(model[at..to])
      model.remove_range(at, to)
    }
    4 => {
      bits.set_range(at, to, bit)
      model[at..to].fill(bit)
    }
    5 => {
      bits.flip_range(at, to)
      for edit flag in model[at..to] { flag = not flag }
    }
    6 => {
      added = any_shape(edit rng, rng.below(1 << rng.below(13)))
      removed = bits.splice(at, to, if bit { pushed(added) } else { BitString.of(added) })
      expect removed.iter().list() == model[at..to]
      model.replace_range(at, to, added)
    }
    else => {
      bits.insert(at, bit)
      model.insert(at, bit)
    }
  }
}

// Returns stretches of each shape, converted, pushed or written over noise, and then edited.
pub fn any_string(edit rng: random.Rng, size: Size) -> (BitString, List<Bool>) {
  var bits = BitString.new(), model = List<Bool>()
  while model.size < size {
    count = 1 + rng.below(1 << rng.between(8, 17))
    stretch = if rng.chance(0.3) {
      List.filled(count, rng.chance(0.5))
    } else {
      any_shape(edit rng, min(count, size))
    }

    bits.append(match rng.below(3) {
      0 => BitString.of(stretch)
      1 => pushed(stretch)
      else => written_over_noise(edit rng, stretch)
    })

    model.append(stretch)
    edit_both(edit bits, edit model, rng.between(0, model.size), edit rng)
  }

  // The last bits are pushed again, so that some are outside the tree.
  kept = max(size - rng.below(600), 0)
  bits.remove_range(kept, bits.size())
  for bit in model[kept..size] { bits.push(bit) }
  (bits, model[..size])
}

// The leaves stay packed, however seldom the bits change.
pub fn written_over_noise(edit rng: random.Rng, model: [Bool]) -> BitString {
  var bits = noise(edit rng, model.size), at = 0
  while at < model.size {
    end = at + (model[at..].find(not model[at]) else model.size - at)
    bits.set_range(at, end, model[at])
    at = end
  }

  bits
}
