// Finds leaves by starting from the last one that it found. Going through a range takes a constant
// time for each leaf, where searching from the root would take a step for each level.

part of node

// The path leads from a child of the root to the last leaf, so a root that's a leaf takes no heap.
internal type Finger<min_size, fanout> {
  pub readonly root: read Node<min_size, fanout>,
  path: List<Place<min_size, fanout>>,
}

// A node, and the position of its first bit.
type Place<min_size, fanout> { node: read Node<min_size, fanout>, start: Int }

inline fn Place.has(self, at: Int) -> Bool { 0 <= at - @start < @node.size() }

internal inline fn Node.finger(self) -> Finger<min_size, fanout> { Finger { root: self, path: [] } }

// Returns the leaf that has a bit, and the bit's offset in it.
internal inline fn Finger.locate(edit self, at: Int) -> (read Leaf<min_size>, Int) {
  require 0 <= at < @root.size()

  while @path.last() is some(last) and not last.has(at) { _ = @path.pop() }

  var place = @path.last() else Place { node: @root, start: 0 }
  loop {
    match place.node {
      :leaf(leaf) => return (leaf, at - place.start)
      :branch(branch) => {
        found = branch.find(at - place.start)
        place = Place { node: branch.children[found.index], start: place.start + found.start }
        @path.push(place)
      }
    }
  }
}
