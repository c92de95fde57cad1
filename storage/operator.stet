// The four ways to combine a first bit with a second.

import ./block { Block, bit_at }

// `and_not` gives a one only if the first bit is one and the second is zero.
pub type Operator = and | or | xor | and_not

// What the claims mean by each operator.
pub spec fn Operator.gives(self, first: Bool, second: Bool) -> Bool {
  match (first, second) {
    (false, false) => false
    (false, true) => self is :or | :xor
    (true, false) => self is :or | :xor | :and_not
    (true, true) => self is :and | :or
  }
}

internal inline fn Operator.apply(self, first: Bool, second: Bool) -> Bool {
  claim result == @gives(first, second)

  match self {
    :and => first and second
    :or => first or second
    :xor => first != second
    :and_not => first and not second
  }
}

internal inline fn Operator.apply_to_blocks(self, first: Block, second: Block) -> Block {
  claim every i in 0..512 {
    bit_at(result, i) == @gives(bit_at(first, i), bit_at(second, i))
  }

  match self {
    :and => block.of(k => first[k] & second[k])
    :or => block.of(k => first[k] | second[k])
    :xor => block.of(k => first[k] ^ second[k])
    :and_not => block.of(k => first[k] & ~second[k])
  }
}
