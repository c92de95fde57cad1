// Times the three forms of combining, and the same job done through words by hand. Its argument is
// the strings' size.

import random
import ../bit_string { BitString }
import ../support/strings { noise }
import ./shapes { Shape }

fn by_hand(first: BitString, second: BitString) -> BitString {
  var row = first.to_words()
  other = second.to_words()
  for index in 0..row.size { row[index] ^= other[index] }
  BitString.of_words(row, first.size())
}

// Prints the best of ten rounds. The answers are added up, so that the work can't be left out.
fn time(name: Str, calls: Int, call: fn() -> Int) {
  var best = Int.max_value(), checksum = 0
  for _ in 0..10 {
    start = Clock.monotonic()
    for _ in 0..calls { checksum +%= call() }
    best = min(best, (Clock.monotonic() - start).micros() * 1000 / calls)
  }

  Console.print("  {name.pad_end(16)}{best.with_commas().pad_start(14)} ns   ({checksum})")
}

fn main() -> u8 {
  size = Env.args().first()?.to_int() else 0
  if size < 100 {
    Log.line("give the number of bits, which has to be at least 100")
    return 2
  }

  calls = 1 + 100_000_000 / max(size, 1000)
  for shape in Shape.all {
    var rng = random.new(1), first = shape.string(edit rng, size)
    (second, short) = (shape.string(edit rng, size), noise(edit rng, 100))
    mask = Shape.scattered.string(edit rng, size)
    Console.print(shape.name)
    time("by hand", calls, () => by_hand(first, second).count_ones())
    time("combined", calls, () => first.combined(:xor, second).count_ones())
    time("and scattered", calls, () => first.combined(:and, mask).count_ones())
    time("count_combined", calls, () => first.count_combined(:xor, 0, second))
    time("combine", calls, () => {
      first.combine(:xor, 0, second)
      first.count_ones()
    })

    time("combine 100 bits", 10_000, () => {
      first.combine(:xor, rng.between(0, size - 100), short)
      first.count_ones()
    })
  }

  0
}
