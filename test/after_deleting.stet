// Removes most of ten million bits, one at a time, and holds what's left to README.md's figures.

import random
import ../bit_string { BitString }

const size = 10_000_000

fn check(holds: Bool, rule: Str) {
  if not holds { panic("broken: {rule}") }
}

fn main() {
  var rng = random.new(1)
  var noise = BitString.of_words(List.filled_by(size / 64, _ => rng.next()), size)
  for at in reverse 0..size {
    if at % 3 != 0 { noise.remove(at) }
  }

  check(noise.size() == 3_333_334, "a third of the random bits are left")
  check(noise.heap_bytes() <= noise.size() * 33 / 160 + 1024, "they take at most 1.65 bits each")

  var flags = BitString.of(List.filled_by(size, at => at % 1000 == 0))
  while flags.size() > 3_500_000 { flags.remove(rng.below(flags.size())) }
  check(flags.heap_bytes() <= flags.size() * 35 / 800 + 10_000, "flags take at most 0.35 bits each")
}
