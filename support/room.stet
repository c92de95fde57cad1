// README.md's figures for memory, in bytes. They're written out again here, so that a slip in the
// claims' limit doesn't change both.

// Any string takes at most 1.65 bits for each bit, plus 1 KB.
pub fn any_room(size: Size) -> Int { bytes_for(size, 165) + 1024 }

// Random bits take 1.2 when they've just been converted or pushed.
pub fn fresh_room(size: Size) -> Int { bytes_for(size, 120) + 1024 }

// Sparse bits, which have at most 58 runs of ones in any 32,768, take 0.2, plus 10 KB.
pub fn sparse_room(size: Size) -> Int { bytes_for(size, 20) + 10_000 }

// They take 0.35 after deleting.
pub fn thinned_room(size: Size) -> Int { bytes_for(size, 35) + 10_000 }

// Each stretch of dense bits among sparse ones adds this much.
pub fn dense_room(size: Size) -> Int { bytes_for(size, 165) + 10_000 }

// The rate is in hundredths of a bit for each bit.
fn bytes_for(size: Size, rate: u8) -> Int { Int(i128(size) * i128(rate) / 800) }
