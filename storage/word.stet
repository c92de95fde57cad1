// Operations on the bits of one word. Bit 0 is the lowest.

pub type Offset = Int where 0 <= it < 64

pub inline fn get(word: u64, at: Offset) -> Bool { ((word >> at) & 1) == 1 }

// Returns a word whose bits are all the same.
pub inline fn filled(bit: Bool) -> u64 {
  claim every i in 0..64 { get(result, i) == bit }

  0 -% u64(Int(bit))
}

// Keeps the bits before a position, and clears the rest.
pub inline fn before(word: u64, at: Offset) -> u64 {
  claim every i in 0..64 { get(result, i) == (i < at and get(word, i)) }

  word & ~(u64.max_value() <<% at)
}

// Returns the position of the one that has n ones before it. It has no branches, since none could
// be predicted.
pub inline fn nth_one(word: u64, n: Offset) -> Int {
  require n < word.count_ones()

  tested claim get(word, result) and before(word, result).count_ones() == n

  pairs = word -% ((word >> 1) & 0x5555_5555_5555_5555)
  nibbles = (pairs & 0x3333_3333_3333_3333) +% ((pairs >> 2) & 0x3333_3333_3333_3333)
  bytes = (nibbles +% (nibbles >> 4)) & 0x0f0f_0f0f_0f0f_0f0f
  running_totals = bytes *% low_bits

  // A byte's high bit survives the subtraction if its running total is at most n.
  earlier_bytes = (((u64(n) *% low_bits) | high_bits) -% running_totals) & high_bits
  start = 8 * earlier_bytes.count_ones()
  skipped = u8.wrap((running_totals <<% 8) >> start)
  start + ones_in_byte[8 * Int(u8.wrap(word >> start)) + n - skipped]
}

const low_bits: u64 = 0x0101_0101_0101_0101
const high_bits: u64 = 0x8080_8080_8080_8080

// Each byte has eight entries, which begin with the positions of its ones.
const ones_in_byte: List<u8> = list_ones_in_bytes()

fn list_ones_in_bytes() -> List<u8> {
  var positions = List<u8>()
  for byte in 0..256 {
    for at in 0..8 {
      if get(u64(byte), at) { positions.push(u8(at)) }
    }

    positions.grow_to(8 * (byte + 1), 0)
  }

  positions
}
