// A list of runs as the model of a string that's too long for a list of bits.

import bit_string { BitString }
import random

pub data Run { size: Size, bit: Bool }

pub fn size_of(runs: [Run]) -> Size { runs.sum(run => Int(run.size)) }

pub fn cut(runs: [Run], from: Int, to: Int) -> List<Run> {
  var kept = List<Run>(), start = 0
  for run in runs {
    size = min(start + run.size, to) - max(start, from)
    if size > 0 { kept.push(Run { ..run, size }) }
    start += run.size
  }

  kept
}

pub fn string_of(runs: [Run]) -> BitString {
  var bits = BitString.new()
  for run in runs { bits.append(BitString.filled(run.size, run.bit)) }
  bits
}

// The counts at both ends of a run settle every bit in it.
pub fn expect_runs(bits: BitString, runs: [Run]) {
  var at = 0, ones = 0
  for run in runs.filter(run => run.size > 0) {
    expect bits.get(at) == run.bit
    expect (if run.bit { bits.nth_one(ones) } else { bits.nth_zero(at - ones) }) == at
    at += run.size
    if run.bit { ones += run.size }
    expect bits.ones_before(at) == ones
  }

  expect bits.size() == at and bits == string_of(runs)
}

// Sizes of every magnitude are as likely, and half of them are next to a power of two.
pub fn any_size(edit rng: random.Rng, limit: Size) -> Size {
  power = 1 << rng.between(0, 56)
  min(if rng.chance(0.5) { rng.below(power) } else { power + rng.between(-1, 1) }, limit)
}

pub fn any_runs(edit rng: random.Rng, size: Size) -> List<Run> {
  var runs = List<Run>(), left = size, bit = rng.chance(0.5)
  for _ in 0..rng.below(30) {
    run = Run { size: any_size(edit rng, left / 2), bit }
    runs.insert(rng.between(0, runs.size), run)
    (left, bit) = (left - run.size, not bit)
  }

  runs.insert(rng.between(0, runs.size), Run { size: left, bit })
  runs
}
