// The four ways to combine a first bit with a second.

// `and_not` gives a one only if the first bit is one and the second is zero.
pub type Operator = and | or | xor | and_not

internal inline fn Operator.apply(self, first: Bool, second: Bool) -> Bool {
  match self {
    :and => first and second
    :or => first or second
    :xor => first != second
    :and_not => first and not second
  }
}

// Combines each word of a row with the same word of another. Two zeros always give a zero, so the
// rows' padding stays clear.
internal simd fn Operator.apply_to_row(self, edit row: [u64], other: [u64]) {
  require row.size == other.size

  for k in 0..row.size { row[k] = @apply_to_words(row[k], other[k]) }
}

inline fn Operator.apply_to_words(self, first: u64, second: u64) -> u64 {
  match self {
    :and => first & second
    :or => first | second
    :xor => first ^ second
    :and_not => first & ~second
  }
}
