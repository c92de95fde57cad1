// These tests use tiny limits, so that a few hundred bits make a tree of four or five levels.

import random
import ./plain { combine_lists }
import ./samples { any_sample }
import ./shape { expect_shape }

test "any combination matches two plain lists" (seed: u32) {
  var rng = random.new(seed)
  first = any_sample(edit rng, rng.below(1000))
  second = any_sample(edit rng, rng.between(0, first.model.size))
  at = rng.between(0, first.model.size - second.model.size)
  for operator in Operator.all {
    model = combine_lists(operator, first.model[at..][..second.model.size], second.model)
    combination = Combination.of(operator, first.reader(), at, second.reader())
    expect combination.count_ones() == model.count(bit => bit)

    tree = combination.to_tree()
    expect_shape(tree)
    expect List.filled_by(tree.size, i => tree.get(i)) == model
  }
}
