// Strings that are too long for a list of bits, checked against a list of runs.

import bit_string { BitString, max_size }
import random
import ./helpers/runs { Run, any_size, cut, expect_runs, size_of, string_of }

// Edits a range in any way, and returns the runs that should now be in its place.
fn edit_range(edit bits: BitString, from: Size, inside: [Run], edit rng: random.Rng) -> List<Run> {
  (size, bit) = (size_of(inside), rng.chance(0.5))
  (to, room) = (from + size, max_size - bits.size())
  match rng.below(7) {
    0 if size > 0 => {
      expect bits.remove(from) == inside[0].bit
      cut(inside, 1, size)
    }
    1 if size > 0 => {
      bits.set(from, bit)
      [Run { size: 1, bit }] + cut(inside, 1, size)
    }
    2 if room > 0 => {
      bits.insert(from, bit)
      [Run { size: 1, bit }] + inside
    }
    3 => {
      expect_runs(bits.remove_range(from, to), inside)
      []
    }
    4 => {
      bits.set_range(from, to, bit)
      [Run { size, bit }]
    }
    5 => {
      bits.flip_range(from, to)
      inside.map(run => Run { ..run, bit: not run.bit })
    }
    else => {
      added: List<Run> = [Run { size: any_size(edit rng, room + size), bit }]
      expect_runs(bits.splice(from, to, string_of(added)), inside)
      added
    }
  }
}

test "edits of any size up to the largest match a list of runs" (seed: u32) {
  var rng = random.new(seed), bits = BitString.new(), runs = List<Run>()
  for _ in 0..100 {
    size = size_of(runs)
    margin = any_size(edit rng, size)
    from = if rng.chance(0.5) { margin } else { size - margin }
    to = from + any_size(edit rng, size - from)
    inside = cut(runs, from, to)
    expect_runs(bits.slice(from, to), inside)

    runs = cut(runs, 0, from) + edit_range(edit bits, from, inside, edit rng) + cut(runs, to, size)
    expect_runs(bits, runs)
  }
}

test "the same runs in another order aren't equal" {
  size = each(1, 1000, 1 << 16, 1 << 50)
  (zeros, ones) = (Run { size, bit: false }, Run { size, bit: true })
  expect string_of([zeros, ones]) != string_of([ones, zeros])
}

test "the longest string can be halved by a slice and regrown, any number of times" {
  (half, from) = (max_size / 2, each(0, max_size / 2))
  var string = BitString.filled(max_size, false)
  string.set(max_size - 20_000, true)
  for _ in 0..1000 {
    string = string.slice(from, from + half)
    string.insert_all(0, BitString.filled(half, false))
  }

  expect string.size() == max_size and string.count_ones() == Int(from > 0)
}
