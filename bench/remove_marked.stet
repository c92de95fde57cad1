// Times removing marked bits in one call, and one at a time. Its argument is the strings' size.

import random
import ../bit_string { BitString }
import ../support/strings { multiples, noise }
import ./shapes { Shape }

type Marks = one | thousandth | tenth | half | most | runs

fn Marks.string(self, edit rng: random.Rng, size: Size) -> BitString {
  match self {
    :one => multiples(size, size)
    :thousandth => multiples(1000, size)
    :tenth => multiples(10, size)
    :half => noise(edit rng, size)
    :most => multiples(100, size).combined(:xor, BitString.filled(size, true))
    :runs => Shape.runs.string(edit rng, size)
  }
}

fn one_at_a_time(edit bits: BitString, marks: BitString) {
  for n in reverse 0..marks.count_ones() {
    bits.remove(marks.nth_one(n) else panic("there are that many marks"))
  }
}

// Returns the best time of some rounds, and what's left. Each round starts from a new copy.
fn time(original: BitString, rounds: Int, remove: fn(edit BitString)) -> (Text, BitString) {
  var best = Int.max_value(), bits = BitString.new()
  for _ in 0..rounds {
    bits = copy original
    start = Clock.monotonic()
    remove(edit bits)
    best = min(best, (Clock.monotonic() - start).micros())
  }

  ("{best.with_commas().pad_start(12)} µs", bits)
}

fn main() -> u8 {
  size = Env.args().first()?.to_int() else 0
  if size < 100 {
    Log.line("give the number of bits, which has to be at least 100")
    return 2
  }

  rounds = 1 + 20_000_000 / max(size, 100_000)
  for shape in Shape.all {
    var rng = random.new(1)
    original = shape.string(edit rng, size)
    Console.print("{shape.name.pad_end(14)}  remove_marked  one at a time")
    for kind in Marks.all {
      marks = kind.string(edit rng, size)
      (quick, left) = time(original, 5 * rounds, (edit bits) => bits.remove_marked(marks))
      (slow, expected) = time(original, rounds, (edit bits) => one_at_a_time(edit bits, marks))
      if left != expected { panic("both ways leave the same bits") }
      Console.print("  {kind.name.pad_end(12)}{quick}{slow}")
    }
  }

  0
}
