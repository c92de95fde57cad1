// What combining and removing marked bits should give, in terms that share nothing with the code.

import ./operator { Operator }

pub table combine_bits(operator: Operator, first: Bool, second: Bool) -> Bool {
  :and                    | true  | true  => true
  :or                     | true  | true  => true
  :or or :xor or :and_not | true  | false => true
  :or or :xor             | false | true  => true
  _                       | _     | _     => false
}

pub fn combine_lists(operator: Operator, first: [Bool], second: [Bool]) -> List<Bool> {
  expect first.size == second.size
  List.filled_by(first.size, at => combine_bits(operator, first[at], second[at]))
}

pub fn unmarked_list(bits: [Bool], marks: [Bool]) -> List<Bool> {
  expect bits.size == marks.size
  var kept = List<Bool>()
  for at, bit in bits {
    if not marks[at] { kept.push(bit) }
  }

  kept
}
