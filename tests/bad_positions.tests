// Edits and counts that panic, because they're given a position or a size that's out of range.

import bit_string { BitString, max_size }
import ./helpers/calls { expect_panic }

// Tries a string that's only a tail, one that's only a run, and one that has both. A run has no
// words whose bounds would catch a wrong position, so only the checks on the way in can.
fn each_layout() -> BitString {
  var bits = BitString.filled(each(10, 1000), false)
  bits.append(BitString.filled(each(0, 10), false))
  bits
}

test "a position outside the string panics" {
  string = each_layout()
  (bit, gap) = each((-1, -1), (Int(string.size()), string.size() + 1))
  call = each(0..8)
  expect_panic(string, (edit bits) => match call {
    0 => bits.insert(gap, false)
    1 => bits.insert_all(gap, BitString.new())
    2 => _ = bits.remove(bit)
    3 => bits.set(bit, false)
    4 => _ = bits.flip(bit)
    5 => _ = bits.split_off(gap)
    6 => _ = bits.ones_before(gap)
    else => _ = bits.zeros_before(gap)
  })
}

test "a range that's backward or outside the string panics" {
  string = each_layout()
  past = string.size() + 1
  (from, to) = each((-1, 10), (-1, -1), (5, -1), (6, 5), (5, past), (past, past), (past, 10))
  call = each(0..6)
  expect_panic(string, (edit bits) => match call {
    0 => _ = bits.splice(from, to, BitString.new())
    1 => _ = bits.splice(from, to, BitString.filled(1000, false))
    2 => _ = bits.remove_range(from, to)
    3 => bits.set_range(from, to, false)
    4 => bits.flip_range(from, to)
    else => _ = bits.slice(from, to)
  })
}

test "growing past the largest size panics" {
  (full, at) = (BitString.filled(max_size, false), each(0, max_size))
  match each(0..4) {
    0 => expect_panic(full, (edit bits) => bits.push(false))
    1 => expect_panic(full, (edit bits) => bits.insert(at, false))
    2 => expect_panic(full, (edit bits) => bits.insert_all(at, BitString.filled(1, false)))
    else =>
      expect_panic(each_layout(), (edit bits) => bits.append(full.slice(bits.size() - 1, max_size)))
  }
}

test "asking for more bits than the words have panics" {
  source = List.filled(each(0, 1, 20), u64(5))
  expect_panic(BitString.new(), (edit bits) => {
    bits = BitString.of_words(source, 64 * source.size + 1)
  })
}
