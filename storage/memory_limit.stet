// What the claims mean by the limit on memory, in bytes. None of it is built.

// Each bit may take 1.65 bits.
const hundredths_per_bit = 165

// This covers the root, which may be underfilled.
const fixed_bytes = 1024

pub spec fn for_bits(size: Int) -> Int { size * hundredths_per_bit / (100 * 8) }
pub spec fn for_string(size: Int) -> Int { for_bits(size) + fixed_bytes }
