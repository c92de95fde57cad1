part of string

// The tree counts the first bits, and the tail the rest.
proof fn count_by_parts(bits: BitString, at: Int) {
  require at >= 0
  claim bits.count_before(true, at)
    == if at <= bits.tree.size {
      bits.tree.root.rank(at)
    } else {
      bits.tree.ones + block.rank(bits.tail.bits, at - bits.tree.size)
    }

  claim bits.count_before(false, at) == at - bits.count_before(true, at)
  claim bits.tree.root.rank(bits.tree.size) == bits.tree.ones

  all_ones_are_counted(bits.tree.root)
  if at > 0 { count_by_parts(bits, at - 1) }
}

proof fn is_tree_then_tail(bits: BitString) {
  claim bits.bits() == bits.tree.root.bits() + block.bits_of(bits.tail.bits, bits.tail.size)
}

proof fn list_has_its_ones(bits: BitString, at: Int) {
  require 0 <= at <= bits.bits().size
  claim lists.ones(bits.bits()[..at]) == bits.count_before(true, at)

  if at > 0 { list_has_its_ones(bits, at - 1) }
}

proof fn marked_ones_are_lost(bits: BitString, marks: BitString, at: Int) {
  require 0 <= at <= bits.bits().size, at <= marks.bits().size
  claim lists.ones(unmarked(bits.bits()[..at], marks.bits()[..at]))
    == bits.count_before(true, at) - bits.combined_ones(:and, 0, marks, at)

  if at > 0 { marked_ones_are_lost(bits, marks, at - 1) }
}
