// Inserts ten million flags, one at a time, beside a few dense bits. That's too slow for a test
// that isn't optimized.

import ../bit_string { BitString }
import ../support/script { check }
import ../support/strings { multiples }

// Starts with 20 alternating bits. `next` gives the position and the bit for each insert.
fn inserted(next: fn(Int) -> (Int, Bool)) -> BitString {
  var bits = multiples(2, 20)
  for i in 0..10_000_000 {
    (at, bit) = next(i)
    bits.insert(at, bit)
  }

  check(bits.size() == 10_000_020, "no bit is lost")
  check(bits.heap_bytes() < 250_000, "they take little room, and not {bits.heap_bytes()} bytes")
  bits
}

fn main() {
  in_front = inserted(i => (0, i % 1000 == 0))
  check(in_front.count_ones() == 10_010 and in_front.nth_one(0) == 999, "flags in front")
  check(in_front.nth_one(10_000) == 10_000_000, "the dense bits come last")

  at_cursor = inserted(i => (10 + i, i % 1000 == 0))
  check(at_cursor.count_ones() == 10_010 and at_cursor.nth_one(6) == 1010, "flags at a cursor")

  runs = inserted(i => (0, i / 10_000 % 2 == 0))
  check(runs.count_ones() == 5_000_010 and runs.nth_one(0) == 10_000, "long runs in front")
}
