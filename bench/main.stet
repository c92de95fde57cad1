// Times each operation on a string of random bits. Its argument is the string's size.

import random
import ../bit_string { BitString }
import ../support/strings { noise }

const calls = 1_000_000

// The answers are added up and printed, so that the compiler can't leave the work out.
fn time(name: Str, count: Int, call: fn(Int) -> Int) {
  start = Clock.monotonic()
  var checksum = 0
  for i in 0..count { checksum +%= call(i) }
  nanoseconds = (Clock.monotonic() - start).micros() * 1000 / count
  Console.print("{name.pad_end(28)}{"{nanoseconds}".pad_start(6)} ns   ({checksum})")
}

fn main() -> u8 {
  size = Env.args().first()?.to_int() else 0
  if size < 1000 {
    Log.line("give the number of bits, which has to be at least 1000")
    return 2
  }

  var rng = random.new(1), bits = noise(edit rng, size)
  time("get", calls, _ => Int(bits.get(rng.below(size)) == true))
  time("ones_before", calls, _ => bits.ones_before(rng.below(size)))
  time("nth_one", calls, _ => bits.nth_one(rng.below(bits.count_ones())) else panic("it's there"))
  time(
    "nth_zero",
    calls,
    _ => bits.nth_zero(rng.below(bits.count_zeros())) else panic("it's there"),
  )
  time("flip", calls, _ => Int(bits.flip(rng.below(size))))
  time("remove and insert", calls, _ => {
    bit = bits.remove(rng.below(size))
    bits.insert(rng.below(size), bit)
    Int(bit)
  })

  for length in [100, size / 3] {
    time("move {length} bits", calls / 10, _ => {
      from = rng.below(size - length)
      bits.insert_all(rng.below(size - length), bits.remove_range(from, from + length))
      from
    })
  }

  var pushed = BitString.new(), sparse = BitString.filled(size, false)
  time("push", calls, _ => {
    pushed.push(rng.below(2) == 1)
    pushed.size()
  })

  time("flip twice in a run", calls, _ => {
    at = rng.below(size)
    Int(sparse.flip(at)) + Int(sparse.flip(at))
  })

  var rest = pushed.iter()
  time("iter", calls, _ => Int(rest.next() == true))

  0
}
