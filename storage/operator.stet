// The four ways to combine a first bit with a second.

import ./block { Block }

// `and_not` gives a one only if the first bit is one and the second is zero.
pub type Operator = and | or | xor | and_not

internal inline fn Operator.apply(self, first: Bool, second: Bool) -> Bool {
  match self {
    :and => first and second
    :or => first or second
    :xor => first != second
    :and_not => first and not second
  }
}

internal inline fn Operator.apply_to_blocks(self, first: Block, second: Block) -> Block {
  match self {
    :and => block.of(k => first[k] & second[k])
    :or => block.of(k => first[k] | second[k])
    :xor => block.of(k => first[k] ^ second[k])
    :and_not => block.of(k => first[k] & ~second[k])
  }
}
