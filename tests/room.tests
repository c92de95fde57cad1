// The room that README.md promises for each shape of bits.

import bit_string { BitString }

const ten_million = 10_000_000

test "setting fewer flags doesn't take more room" {
  (step, ones) = each((1000, 10_000), (10_000, 1000), (8200, 1220))
  var bits = BitString.filled(ten_million, false)
  for at in 0..ten_million by step { bits.set(at, true) }
  expect bits.count_ones() == ones and bits.heap_bytes() < 250_000
}

test "ranges that are set from the end backwards take little room" {
  var bits = BitString.filled(ten_million, false)
  for at in reverse 0..ten_million by 2000 { bits.set_range(at, at + 1000, true) }
  expect bits.count_ones() == 5_000_000 and bits.heap_bytes() < 250_000
}
