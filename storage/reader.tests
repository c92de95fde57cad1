// These tests use tiny limits, so that a few hundred bits make a tree of four or five levels.

import random
import ./plain { packed }
import ./samples { Tiny }
import ./words

fn block_of(bits: [Bool]) -> Block { words.read_block(packed(bits), 0, bits.size) }

test "reads in any order match a plain list" (seed: u32) {
  var rng = random.new(seed), model = List<Bool>()
  for _ in 0..rng.below(200) {
    model.grow_by(1 + rng.below(1 << rng.below(6)), rng.chance(0.5))
  }

  in_tree = max(model.size - rng.below(20), 0)
  tree = Tiny.of_words(packed(model), in_tree)
  tail = Chunk.of_words(packed(model[in_tree..]), model.size - in_tree)
  var reader = Reader.of(tree, tail)
  for _ in 0..min(model.size, 50) {
    from = rng.below(model.size)
    run = reader.run_at(from)
    expect model[from..from + run.size].all(bit => bit == run.bit)

    to = rng.between(from, model.size)
    expect reader.count_ones(from, to) == model[from..to].count(bit => bit)

    size = rng.between(1, min(model.size - from, 511))
    expect reader.block_at(from, size) == block_of(model[from..from + size])

    // A new piece has four bits.
    var blocks = List.filled(size.ceil_div(4), block.leading_ones(512))
    reader.combine_into(from, from + size, :and, edit blocks)
    expect blocks == model[from..from + size].chunks(4).map(bits => block_of(bits))
  }
}

test "runs are found in uniform and sparse leaves, and not in packed ones or the tail" {
  (tail, uniform) = (Chunk.filled(3, true), Tiny.run(1 << 50, true))
  (sparse, noise) = (Tiny.of_words([0b0111_0000], 12), Tiny.of_words([0b0101_0101], 12))
  var reader = Reader.of(uniform, tail)
  expect reader.run_at(7) == Run { size: (1 << 50) - 7, bit: true }
  expect reader.run_at(1 << 50).size == 0

  reader = Reader.of(sparse, tail)
  expect reader.run_at(1) == Run { size: 3, bit: false }
  expect reader.run_at(4) == Run { size: 3, bit: true }
  expect reader.run_at(7) == Run { size: 5, bit: false }

  reader = Reader.of(noise, tail)
  expect reader.run_at(8).size == 0
}
