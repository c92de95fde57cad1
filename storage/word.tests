test nth_one {
  0b10110, 0          => 1
  0b10110, 2          => 4
  1 << 63, 0          => 63
  u64.max_value(), 63 => 63
}

test "nth_one finds each one of any byte, in any place, among any other bytes" {
  for others in [0, u64.max_value(), 0x9e37_79b9_7f4a_7c15] {
    for start in 0..64 by 8 {
      for byte in 0..256 {
        word = (others & ~(u64(255) << start)) | (u64(byte) << start)
        var n = 0
        for at in 0..64 {
          if ((word >> at) & 1) == 0 { continue }
          expect nth_one(word, n) == at
          n += 1
        }
      }
    }
  }
}
