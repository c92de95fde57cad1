// What the claims mean by removing marked bits, in terms of plain lists. None of it is built.

pub spec fn ones(bits: [Bool]) -> Int { bits.count(bit => bit) }

// A proof can ask for any position. Those outside the list have zeros.
pub spec fn bit_at(bits: [Bool], at: Int) -> Bool { 0 <= at < bits.size and bits[at] }

// The bits whose marks are zero, in their old order.
pub spec fn unmarked(bits: [Bool], marks: [Bool]) -> List<Bool> {
  claim if bits.size == marks.size { result.size == bits.size - ones(marks) }

  if bits.size == 0 or bits.size != marks.size { return [] }

  last = bits.size - 1
  unmarked(bits[..last], marks[..last]) + if marks[last] { [] } else { [bits[last]] }
}

// Whether a list is a range of another.
pub spec fn is_range(part: [Bool], whole: [Bool], from: Int) -> Bool {
  0 <= from <= whole.size - part.size and every i in 0..part.size { part[i] == whole[from + i] }
}

pub proof fn unmarked_join(a: [Bool], a_marks: [Bool], b: [Bool], b_marks: [Bool]) {
  require a.size == a_marks.size, b.size == b_marks.size
  decreases b.size
  claim unmarked(a + b, a_marks + b_marks) == unmarked(a, a_marks) + unmarked(b, b_marks)

  if b.size > 0 {
    last = b.size - 1
    unmarked_join(a, a_marks, b[..last], b_marks[..last])
  }
}

// The marked bits can be removed a range at a time.
pub proof fn next_range(bits: [Bool], marks: [Bool], from: Int, part: [Bool], part_marks: [Bool]) {
  require is_range(part, bits, from), is_range(part_marks, marks, from)
  require part.size == part_marks.size

  spec to = from + part.size
  claim unmarked(bits[..to], marks[..to])
    == unmarked(bits[..from], marks[..from]) + unmarked(part, part_marks)
}

pub proof fn none_marked(bits: [Bool], marks: [Bool]) {
  require bits.size == marks.size, ones(marks) == 0
  claim unmarked(bits, marks) == bits

  if bits.size > 0 { none_marked(bits[..bits.size - 1], marks[..bits.size - 1]) }
}

pub proof fn run_stays_uniform(bits: [Bool], marks: [Bool], bit: Bool) {
  require bits.size == marks.size, every i in 0..bits.size { bits[i] == bit }

  spec kept = unmarked(bits, marks)
  claim every i in 0..kept.size { kept[i] == bit }

  if bits.size > 0 {
    run_stays_uniform(bits[..bits.size - 1], marks[..bits.size - 1], bit)
  }
}

// Taking out one marked bit, with its mark, and adding an unmarked zero only adds that zero.
pub proof fn one_is_removed(bits: [Bool], marks: [Bool], at: Int, rest: [Bool], left: [Bool]) {
  require bits.size == marks.size, 0 <= at < bits.size, marks[at]
  require rest == bits[..at] + bits[at + 1..] + [false]
  require left == marks[..at] + marks[at + 1..] + [false]
  claim unmarked(rest, left) == unmarked(bits, marks) + [false]

  unmarked_join(bits[..at + 1], marks[..at + 1], bits[at + 1..], marks[at + 1..])
  unmarked_join(bits[..at], marks[..at], bits[at + 1..], marks[at + 1..])
}
