// These tests use tiny limits, so that a few hundred bits make a tree of four or five levels.

import random
import ./plain { packed }
import ./samples { Tiny, most_children, tree_of }
import ./shape { expect_shape }
import ./words

// A stretch is all zeros, all ones or noise, so that runs and packed leaves end up side by side.
type Stretch = same(Bool, u8) | noise(u8, u8)
type Stretches = List<Stretch> where it.size <= 5

fn Stretch.bits(self) -> List<Bool> {
  match self {
    :same(bit, size) => List.filled(size, bit)
    :noise(seed, size) => List.filled_by(size, i => (Int(seed) + i).pow(3) % 251 % 2 == 1)
  }
}

fn chunk_of(bits: [Bool]) -> Chunk {
  var chunk = Chunk.new()
  for bit in bits { chunk.push(bit) }
  chunk
}

fn Tree.to_words(self) -> List<u64> {
  var row = words.padded_row(@size)
  @copy_to(edit row)
  row.truncate(words.needed_for(@size))
  row
}

// Asks every question that has an answer, and those just outside.
fn expect_matches(tree: Tiny, model: [Bool]) {
  expect_shape(tree)
  var ones = 0
  for at, bit in model {
    expect tree.get(at) == bit
    expect tree.ones_before(at) == ones
    expect tree.nth(bit, if bit { ones } else { at - ones }) == at
    ones += Int(bit)
  }

  expect tree.to_words() == packed(model)
  expect tree.size == model.size and tree.ones == ones and tree.ones_before(model.size) == ones
  expect tree.nth(true, ones) is none and tree.nth(false, model.size - ones) is none
  expect tree.nth(true, -1) is none and tree.nth(false, -1) is none
}

test "a new tree matches its bits" (stretches: Stretches) {
  model = stretches.flat_map(stretch => stretch.bits())
  expect_matches(tree_of(model), model)
}

test "a tree of any size is well shaped" {
  for size in 0..=255 { expect_shape(tree_of(Stretch.noise(1, u8(size)).bits())) }
}

// A step's numbers are reduced to positions in the string as it is then.
type Step =
  | insert(u16, Bool)
  | remove(u16)
  | flip(u16)
  | set(u16, Bool)
  | splice(u16, u16, Stretch)
  | move(u16, u16, u16)
  | flip_range(u16, u16)
  | push_chunk(Stretch)
  | insert_chunk(u16, Stretch)
  | remove_chunk(u16, u8)

fn Step.apply(self, edit tree: Tiny, edit model: List<Bool>) {
  match self {
    :insert(pick, bit) => {
      at = Int(pick) % (model.size + 1)
      tree.insert(at, bit)
      model.insert(at, bit)
    }
    :remove(pick) => if position(model, pick) is some(at) {
      expect tree.remove(at) == model.remove(at)
    }
    :flip(pick) => if position(model, pick) is some(at) {
      model[at] = not model[at]
      expect tree.flip(at) == model[at]
    }
    :set(pick, bit) => if position(model, pick) is some(at) {
      tree.set(at, bit)
      model[at] = bit
    }
    :splice(start, size, stretch) => {
      (from, to) = range(model, start, size)
      removed = tree.splice(from, to, tree_of(stretch.bits()))
      expect_matches(removed, model[from..to])
      model.replace_range(from, to, stretch.bits())
    }
    :move(start, size, pick) => {
      (from, to) = range(model, start, size)
      moved = copy model[from..to]
      expect_matches(tree.slice(from, to), moved)
      removed = tree.splice(from, to, tree_of([]))
      expect_shape(tree)
      model.remove_range(from, to)

      at = Int(pick) % (model.size + 1)
      expect tree.splice(at, at, removed).size == 0
      model.replace_range(at, at, moved)
    }
    :push_chunk(stretch) => {
      tree.push_chunk(chunk_of(stretch.bits()))
      model.append(stretch.bits())
    }
    :insert_chunk(pick, stretch) => if position(model, pick) is some(at) {
      tree.insert_chunk(at, chunk_of(stretch.bits()))
      model.replace_range(at, at, stretch.bits())
    }
    :remove_chunk(start, size) => {
      (from, to) = range(model, start, size)
      expect tree.remove_chunk(from, to - from) == chunk_of(model[from..to])
      model.remove_range(from, to)
    }
    :flip_range(start, size) => {
      (from, to) = range(model, start, size)
      tree.flip_range(from, to)
      for edit bit in model[from..to] { bit = not bit }
    }
  }
}

fn position(model: [Bool], pick: u16) -> Size? {
  if model.is_empty() { none } else { Int(pick) % model.size }
}

fn range(model: [Bool], start: u16, size: u16) -> (Size, Size) {
  from = Int(start) % (model.size + 1)
  (from, from + Int(size) % (model.size - from + 1))
}

test "any edits match a plain list" (stretches: Stretches, steps: List<Step>) {
  var model = stretches.flat_map(stretch => stretch.bits()), tree = tree_of(model)
  for step in steps {
    step.apply(edit tree, edit model)
    expect_shape(tree)
  }

  expect_matches(tree, model)
}

type Place = front | middle | back | anywhere

fn Place.pick(self, edit rng: random.Rng, choices: Size) -> u16 {
  u16(match self {
    :front => 0
    :middle => choices / 2
    :back => choices - 1
    :anywhere => rng.below(choices)
  })
}

test "a tree grows tall and shrinks to nothing, wherever it's edited" {
  (grow_at, shrink_at, chance_of_one) = (each(Place.all), each(Place.all), each(0.05, 0.5))
  var rng = random.new(1), tree = tree_of([]), model = List<Bool>()
  while model.size < 1000 {
    step = Step.insert(grow_at.pick(edit rng, model.size + 1), rng.chance(chance_of_one))
    step.apply(edit tree, edit model)
    expect_shape(tree)
  }

  expect expect_shape(tree) >= 3
  while model.size > 0 {
    if model.size % 100 == 0 { expect_matches(tree, model) }
    Step.remove(shrink_at.pick(edit rng, model.size)).apply(edit tree, edit model)
    expect_shape(tree)
  }

  expect_matches(tree, [])
}

test "a tree that grows at its end fills its branches" {
  var tree = tree_of([])
  for at in 0..160 { tree.insert(at, at % 2 == 1) }
  :branch(root) = tree.root else panic("that's too many bits for a leaf")
  for child in root.children[..root.children.size - 2] {
    expect child is :branch(branch) and branch.children.size >= most_children - 1
  }
}

test "a run that's flipped a bit at a time, in any order, ends as one run" (seed: u8, bit: Bool) {
  var model = List.filled(200, bit), tree = tree_of(model), rng = random.new(seed)
  var order = List.filled_by(200, at => u16(at))
  rng.shuffle(edit order)
  for at in order {
    Step.flip(at).apply(edit tree, edit model)
    expect_shape(tree)
  }

  expect tree.root == Tiny.run(200, not bit).root
}

test "every range of a tree can be copied, cut out and put back" {
  model = Stretch.noise(3, 40).bits() + List.filled(20, each(true, false)) + [true, false, true]
  whole = tree_of(model)
  for to in 0..=model.size {
    for from in 0..=to {
      expect_matches(whole.slice(from, to), model[from..to])
      var tree = copy whole
      removed = tree.splice(from, to, tree_of([]))
      expect_matches(tree, model[..from] + model[to..])
      _ = tree.splice(from, from, removed)
      expect_matches(tree, model)
    }
  }
}

// Generated lists of steps are short, and their numbers lean toward zero. These are neither.
test "a long mix of edits matches a plain list" (seed: u32) {
  var rng = random.new(seed), model = List<Bool>(), tree = tree_of([])
  for _ in 0..200 {
    random_step(edit rng).apply(edit tree, edit model)
    expect_shape(tree)
  }

  expect_matches(tree, model)
}

fn random_step(edit rng: random.Rng) -> Step {
  (pick, bit) = (u16.wrap(rng.next()), rng.chance(0.5))
  (removed, added) = (u16(rng.below(1 << rng.below(10))), u8(rng.below(1 << rng.below(9))))
  match rng.below(12) {
    0 => :insert(pick, bit)
    1 => :remove(pick)
    2 => :flip(pick)
    3 => :set(pick, bit)
    4 => :splice(pick, removed / 2, :same(bit, added))
    5 => :splice(pick, removed / 2, :noise(u8.wrap(pick), added))
    6 => :flip_range(pick, removed)
    7 => :push_chunk(:same(bit, added % 8))
    8 => :push_chunk(:noise(u8.wrap(pick), added % 8))
    9 => :remove_chunk(pick, added % 32)
    10 => :insert_chunk(pick, :noise(u8.wrap(pick), added % 4))
    else => :move(pick, removed, u16.wrap(rng.next()))
  }
}

test "trees are the same exactly when their bits are" (stretches: Stretches, a: u16, b: u16) {
  var model = stretches.flat_map(stretch => stretch.bits()), pushed = tree_of([])
  for at, bit in model { pushed.insert(at, bit) }
  expect pushed.starts_like(tree_of(model), model.size)
  expect pushed.starts_like(tree_of(model + [true]), model.size)

  // A swap keeps the size and the count of ones.
  if position(model, a) is some(i) and position(model, b) is some(j) {
    model.swap(i, j)
    expect pushed.starts_like(tree_of(model), model.size) == (model[i] == model[j])
  }
}
