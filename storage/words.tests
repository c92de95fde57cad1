type Position = Int where 0 <= it < 320

// Returns five words of noise, which is enough for a vector and a remainder.
fn noise(seed: u64) -> List<u64> {
  List.filled_by(5, i => (seed +% u64(i)) *% 0x9e37_79b9_7f4a_7c15)
}

fn unpacked(words: [u64]) -> List<Bool> {
  List.filled_by(64 * words.size, at => ((words[at / 64] >> (at % 64)) & 1) == 1)
}

test "every bit is counted and found" (seed: u64) {
  row = noise(seed)
  var ones = 0
  for at, bit in unpacked(row) {
    expect get(row, at) == bit
    expect ones_before(row, count_ones(row), at) == ones
    expect nth(row, bit, if bit { ones } else { at - ones }) == at
    ones += Int(bit)
  }
}

test "inserting, removing and flipping match a list" (seed: u64, at: Position, bit: Bool) {
  var row = noise(seed), model = unpacked(row)
  insert(edit row, at, bit)
  model.insert(at, bit)
  model.pop()
  expect unpacked(row) == model

  flip(edit row, at)
  model[at] = not bit
  expect unpacked(row) == model

  remove(edit row, at)
  model.remove(at)
  expect unpacked(row) == model + [false]
}

test "a range is written at any alignment, and the bits around it are kept" {
  source = noise(1)
  bits = unpacked(source)
  to = each(0, 1, 37, 63, 64, 65)
  from = each(0, 1, 37, 63, 64)
  count = each(0, 1, 26, 27, 63, 64, 65, 128, 255)

  var around = List.filled(5, u64(0))
  set_ones(edit around, 0, to)
  set_ones(edit around, to + count, 320 - to - count)
  (before, after) = (List.filled(to, true), List.filled(320 - to - count, true))
  expect unpacked(around) == before + List.filled(count, false) + after

  copy_bits(edit around, to, source, from, count)
  expect unpacked(around) == before + bits[from..from + count] + after
}
