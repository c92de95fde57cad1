part of string

// The tree counts the first bits, and the tail the rest.
proof fn count_by_parts(bits: BitString, at: Int) {
  require at >= 0
  claim bits.count_before(true, at)
    == if at <= bits.tree.size {
      bits.tree.root.rank(at)
    } else {
      bits.tree.ones + block.rank(bits.tail.bits, at - bits.tree.size)
    }

  claim bits.count_before(false, at) == at - bits.count_before(true, at)
  claim bits.tree.root.rank(bits.tree.size) == bits.tree.ones

  all_ones_are_counted(bits.tree.root)
  if at > 0 { count_by_parts(bits, at - 1) }
}
