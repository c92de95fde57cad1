import ./plain { unmarked_list, unpacked }

// Generated words lean toward small numbers, so they're scrambled unless they're all ones.
fn scrambled(block: Block) -> Block {
  of(k => if block[k] == u64.max_value() { block[k] } else { block[k] *% 0x9e37_79b9_7f4a_7c15 })
}

test "every bit of a block is counted and found" (seed: Block) {
  block = scrambled(seed)
  var ones = 0
  for at, bit in unpacked(block) {
    expect get(block, at) == bit and get_by_vector(block, at) == bit
    expect ones_before(block, at) == ones
    expect nth(block, bit, if bit { ones } else { at - ones }) == at
    ones += Int(bit)
  }

  expect ones_before(block, capacity) == ones
}

test "inserting, removing and setting match a list" (seed: Block, at: Offset, bit: Bool) {
  block = scrambled(seed)
  bits = unpacked(block)
  expect unpacked(with_inserted(block, at, bit)) == bits[..at] + [bit] + bits[at..capacity - 1]
  expect unpacked(without(block, at)) == bits[..at] + bits[at + 1..] + [false]
  expect unpacked(with_bit(block, at, bit)) == bits[..at] + [bit] + bits[at + 1..]
}

test "a range is moved at any alignment" (seed: Block, a: Offset, b: Count) {
  (block, from, to) = (scrambled(seed), min(a, b), max(a, b))
  bits = unpacked(block)
  expect unpacked(slice(block, from, to)) == padded(bits[from..to])
  expect unpacked(appended(before(block, a), a, block)) == bits[..a] + bits[..capacity - a]
  expect unpacked(without_range(block, from, a))
    == padded(bits[..from] + bits[min(from + a, capacity)..])
  expect unpacked(with_range(block, from, to, zeros))
    == bits[..from] + List.filled(to - from, false) + bits[to..]
  expect unpacked(with_all_inserted(block, from, before(block, a), a))
    == (bits[..from] + bits[..a] + bits[from..])[..capacity]
  expect unpacked(flipped(block, b)) == bits[..b].map(bit => not bit) + bits[b..]
}

test "marked bits are removed as they are from a list" (seed: Block, mark_seed: Block) {
  (block, marks) = (scrambled(seed), each(mark_seed, scrambled(mark_seed), flipped(mark_seed, 512)))
  expect unpacked(without_marked(block, marks))
    == padded(unmarked_list(unpacked(block), unpacked(marks)))
}

fn padded(bits: [Bool]) -> List<Bool> { bits + List.filled(capacity - bits.size, false) }
