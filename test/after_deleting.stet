// Removes most of ten million bits, one at a time, and holds what's left to README.md's figures.

import random
import ../support/room { any_room, thinned_room }
import ../support/script { check }
import ../support/strings { multiples, noise }

const size = 10_000_000

fn main() {
  var rng = random.new(1)
  var dense = noise(edit rng, size)
  for at in reverse 0..size {
    if at % 3 != 0 { dense.remove(at) }
  }

  check(dense.size() == 3_333_334, "a third of the random bits are left")
  check(dense.heap_bytes() <= any_room(dense.size()), "they take at most 1.65 bits each")

  var flags = multiples(1000, size)
  while flags.size() > 3_500_000 { flags.remove(rng.below(flags.size())) }
  check(flags.heap_bytes() <= thinned_room(flags.size()), "flags take at most 0.35 bits each")
}
