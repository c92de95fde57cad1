// What the tests of combining and of removing marked bits share.

import bit_string { BitString }
import sim
import tasks

pub fn bits(text: Str) -> BitString { BitString.parse(text) else panic("it has only 0s and 1s") }

// Returns a string with ones at the multiples of a number.
pub fn multiples(step: Size, size: Size) -> BitString {
  var row = List.filled(size.ceil_div(64), u64(0))
  for at in 0..size by step { row[at / 64] |= u64(1) << (at % 64) }
  BitString.of_words(row, size)
}

pub fn ones_between(from: Size, to: Size, size: Size) -> BitString {
  var string = BitString.filled(size, false)
  string.set_range(from, to, true)
  string
}

pub fn expect_panic(call: fn()) {
  sim.allow_panics(1)
  expect tasks.isolated(() => call()) fails tasks.StopReport { reason: :panic, .. }
}
