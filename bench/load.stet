// Times the flags of a changing list, in three shapes. Each string is built by pushing, given as
// many mixed calls as it has bits, cut to a tenth and read out. The arguments are the number of
// bits and of rounds. The answers go to standard output, so that two builds can be compared, and
// the times and sizes to standard error.

import random { Rng }
import ../bit_string { BitString }

const longest_run = 20_000
const longest_splice = 10_000
const longest_cut = 100

// A call that's near the one before is at most this far from it.
const reach = 64

type Shape = half | sparse | runs

// An endless supply of bits in one shape.
type Source { shape: Shape, run_bit: Bool = false, run_left: Int = 0 }

inline fn Source.next(edit self, edit rng: Rng) -> Bool {
  match @shape {
    :half => rng.below(2) == 0
    :sparse => rng.below(1000) == 0
    :runs => {
      if @run_left == 0 {
        (@run_bit, @run_left) = (not @run_bit, rng.between(1, longest_run))
      }

      @run_left -= 1
      @run_bit
    }
  }
}

fn build(shape: Shape, size: Size, edit rng: Rng) -> BitString {
  var bits = BitString.new(), source = Source { shape }
  for _ in 0..size { bits.push(source.next(edit rng)) }
  bits
}

// Returns a bit that keeps the shape if it's put at a position.
inline fn fitting_bit(shape: Shape, bits: BitString, at: Int, edit rng: Rng) -> Bool {
  match shape {
    :half => rng.below(2) == 0
    :sparse => rng.below(1000) == 0
    :runs => bits.get(at) == true
  }
}

// Returns the sum of the answers. Replacements are copied from `spare`.
fn mix(shape: Shape, edit bits: BitString, spare: BitString, edit rng: Rng) -> Int {
  var sum = 0, at = 0
  for _ in 0..bits.size() {
    size = bits.size()
    (near, far) = ((at + rng.below(2 * reach) - reach).clamp(0, size - 1), rng.below(size))
    at = near + rng.below(2) * (far - near)
    match rng.below(100) {
      0..=14 => sum += bits.ones_before(at)
      15..=29 => sum += bits.zeros_before(at)
      30..=42 => {
        at = bits.nth_one(at * bits.count_ones() / size) else at
        sum += at
      }
      43..=54 => {
        at = bits.nth_zero(at * bits.count_zeros() / size) else at
        sum += at
      }
      55..=64 => sum += Int(bits.get(at) == true)
      65..=76 => bits.insert(at, fitting_bit(shape, bits, at, edit rng))
      77..=88 => sum += Int(bits.remove(at))
      89..=93 => bits.set(at, fitting_bit(shape, bits, at, edit rng))
      94..=98 => {
        // A flip would wear the other shapes down to noise, so there it's undone.
        sum += Int(bits.flip(at))
        if shape is not :half { bits.flip(at) }
      }
      else => splice(shape, edit bits, at, spare, edit rng)
    }
  }

  sum
}

fn splice(shape: Shape, edit bits: BitString, at: Int, spare: BitString, edit rng: Rng) {
  length = min(rng.between(1, longest_splice), bits.size() - at)
  match rng.below(3) {
    0 => {
      moved = bits.remove_range(at, at + length)
      bits.insert_all(rng.between(0, bits.size()), moved)
    }
    1 => {
      from = rng.between(0, spare.size() - length)
      bits.splice(at, at + length, spare.slice(from, from + length))
    }
    else => bits.set_range(at, at + length, fitting_bit(shape, bits, at, edit rng))
  }
}

fn cut_to(size: Size, edit bits: BitString, edit rng: Rng) {
  while bits.size() > size {
    if rng.below(2) == 0 {
      bits.remove(rng.below(bits.size()))
    } else {
      length = min(rng.between(1, longest_cut), bits.size() - size)
      at = rng.between(0, bits.size() - length)
      bits.remove_range(at, at + length)
    }
  }
}

// Returns the sum of the positions of the ones.
fn read_out(bits: BitString) -> Int {
  var sum = 0, at = 0
  for bit in bits.iter() {
    sum += at * Int(bit)
    at += 1
  }

  sum
}

type Stopwatch { last: MonotonicTime, report: Text }

fn Stopwatch.lap(edit self, name: Str, bits: BitString) {
  milliseconds = 1000.0 * (Clock.monotonic() - @last).float_seconds()
  kilobytes = "{bits.heap_bytes() / 1000}"
  @report.add("  {name}{milliseconds.to_fixed(1).pad_start(7)} ms{kilobytes.pad_start(5)} KB")
  @last = Clock.monotonic()
}

fn main() -> u8 {
  size = Env.args().get(0)?.to_int() else 10_000_000
  rounds = Env.args().get(1)?.to_int() else 3
  if size < 1000 {
    Log.line("the number of bits has to be at least 1000")
    return 2
  }

  var rng = random.new(1)
  for shape in Shape.all {
    spare = build(shape, 20 * longest_splice, edit rng)
    for _ in 0..rounds {
      var watch = Stopwatch { last: Clock.monotonic(), report: shape.name.pad_end(6) }
      var bits = build(shape, size, edit rng)
      watch.lap("build", bits)
      answers = mix(shape, edit bits, spare, edit rng)
      watch.lap("mix", bits)
      cut_to(size / 10, edit bits, edit rng)
      watch.lap("cut", bits)
      positions = read_out(bits)
      watch.lap("read", bits)
      Console.print("{shape} {answers} {positions}")
      Log.line("{watch.report}")
    }
  }

  0
}
