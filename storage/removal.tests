// These tests use tiny limits, so that a few hundred bits make a tree of four or five levels.

import random
import ./plain { unmarked_list }
import ./samples { any_sample }
import ./shape { expect_shape }

test "removing marked bits again and again matches a plain list" (seed: u32) {
  var rng = random.new(seed)
  sample = any_sample(edit rng, rng.below(2000))
  var tree = copy sample.tree, model = copy sample.model[..sample.tree.size]
  for _ in 0..4 {
    // The marks go on past the tree, as they do if the string has a tail.
    marks = any_sample(edit rng, model.size + rng.below(4))
    var reader = marks.reader()
    tree = tree_without_marked(tree, edit reader)
    model = unmarked_list(model, marks.model[..model.size])
    expect_shape(tree)
    expect List.filled_by(tree.size, at => tree.get(at)) == model
  }
}
