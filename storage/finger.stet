// Finds leaves by starting from the last one that it found. Going through a range takes a constant
// time for each leaf, where searching from the root would take a step for each level.

part of node

// `above` leads down from the root to `place`, so a root that's a leaf takes no heap.
internal type Finger<min_size, fanout> {
  pub readonly root: read Node<min_size, fanout>,
  above: List<Place<min_size, fanout>>,
  place: Place<min_size, fanout>,
}
  claim @place.is_in(@root) and every place in @above { place.is_in(@root) }

// A node, and the position of its first bit.
type Place<min_size, fanout> { node: read Node<min_size, fanout>, start: Int }

spec fn Place.is_in(self, root: Node<min_size, fanout>) -> Bool {
  0 <= @start <= root.size() - @node.size()
    and every i in @start..@start + @node.size() { root.bit_at(i) == @node.bit_at(i - @start) }
}

inline fn Place.has(self, at: Int) -> Bool { 0 <= at - @start < @node.size() }

internal inline fn Node.finger(self) -> Finger<min_size, fanout> {
  Finger { root: self, above: [], place: Place { node: self, start: 0 } }
}

// Returns the leaf that has a bit, and the bit's offset in it.
internal inline fn Finger.locate(edit self, at: Int) -> (read Leaf<min_size>, Int) {
  claim identical(@root, old @root)
  claim 0 <= result.1 < result.0.size and 0 <= at - result.1 <= @root.size() - result.0.size
  claim every i in at - result.1..at - result.1 + result.0.size {
    @root.bit_at(i) == result.0.bit_at(i - (at - result.1))
  }

  if @place.node is :leaf(leaf) and 0 <= at - @place.start < leaf.size {
    return (leaf, at - @place.start)
  }

  @move_to(at)
  :leaf(leaf) = @place.node else panic("a finger moves to a leaf")
  (leaf, at - @place.start)
}

simd fn Finger.move_to(edit self, at: Int) {
  claim identical(@root, old @root) and @place.has(at)

  while not @place.has(at) {
    invariant identical(@root, old @root) and @place.is_in(@root)

    @place = @above.pop() else panic("the root has every position")
  }

  while @place.node is :branch(branch) {
    invariant identical(@root, old @root) and @place.has(at) and @place.is_in(@root)

    found = branch.find(at - @place.start)
    proof child_is_in(@root, @place, branch, found.index)
    @above.push(@place)
    @place = Place { node: branch.children[found.index], start: @place.start + found.start }
  }
}
