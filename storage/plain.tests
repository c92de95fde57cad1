// Packing, combining and removing marked bits on plain lists. It shares nothing with the code.

import ./operator { Operator }

pub fn packed(bits: [Bool]) -> List<u64> {
  var row = List.filled(bits.size.ceil_div(64), u64(0))
  for at, bit in bits { row[at / 64] |= u64(Int(bit)) << (at % 64) }
  row
}

pub fn unpacked(words: [u64]) -> List<Bool> {
  List.filled_by(64 * words.size, at => ((words[at / 64] >> (at % 64)) & 1) == 1)
}

pub table combine_bits(operator: Operator, first: Bool, second: Bool) -> Bool {
  :and                    | true  | true  => true
  :or                     | true  | true  => true
  :or or :xor or :and_not | true  | false => true
  :or or :xor             | false | true  => true
  _                       | _     | _     => false
}

pub fn combine_lists(operator: Operator, first: [Bool], second: [Bool]) -> List<Bool> {
  expect first.size == second.size
  List.filled_by(first.size, at => combine_bits(operator, first[at], second[at]))
}

pub fn unmarked_list(bits: [Bool], marks: [Bool]) -> List<Bool> {
  expect bits.size == marks.size
  var kept = List<Bool>()
  for at, bit in bits {
    if not marks[at] { kept.push(bit) }
  }

  kept
}
