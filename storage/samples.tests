// Strings with tiny limits, so that a few hundred bits make a tree of four or five levels.

import random
import ./chunk { Chunk }
import ./plain { packed }
import ./reader { Reader }
import ./tree { Tree }

pub const most_children = 5

pub type Tiny = Tree<4, most_children>

pub data Sample { tree: Tiny, tail: Chunk, model: List<Bool> }

pub fn tree_of(bits: [Bool]) -> Tiny { Tiny.of_words(packed(bits), bits.size) }

// Splices runs and noise together, so that leaves of each kind and size end up side by side.
pub fn any_sample(edit rng: random.Rng, size: Size) -> Sample {
  var tree = tree_of([]), model = List<Bool>()
  in_tree = max(size - rng.below(1 << rng.below(5)), 0)
  while model.size < in_tree {
    (at, chance) = (rng.between(0, model.size), [0.0, 1.0, 0.5, 0.1, 0.9][rng.below(5)])
    count = min(1 + rng.below(1 << rng.below(8)), in_tree - model.size)
    added = List.filled_by(count, _ => rng.chance(chance))
    tree.replace(at, at, tree_of(added))
    model.replace_range(at, at, added)
  }

  last = List.filled_by(size - in_tree, _ => rng.chance(0.5))
  Sample { tree, tail: Chunk.of_words(packed(last), last.size), model: model + last }
}

pub fn Sample.reader(self) -> Reader<4, most_children> { Reader.of(@tree, @tail) }
