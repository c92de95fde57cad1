// The running totals that a branch keeps for its children. Each loop here visits every slot and has
// no branch, so that it becomes a few vector instructions. The arithmetic wraps only because an
// overflow test would prevent that: no total is negative, or more than the string's size.

// Slot i counts what's in the children before child i, so the unused slots count everything.
pub type Counts<fanout> { pub readonly bits: [Int; fanout], pub readonly ones: [Int; fanout] }

// Totals a list of children, given each one's bits and ones.
pub inline fn Counts.of(children: Size, measure: fn(Int) -> (Size, Size)) -> Counts<fanout> {
  require children <= fanout

  var counts = Counts<fanout> { bits: [0; fanout], ones: [0; fanout] }
  for slot in 1..fanout {
    (bits, ones) = if slot <= children { measure(slot - 1) } else { (0, 0) }
    counts.bits[slot] = counts.bits[slot - 1] + bits
    counts.ones[slot] = counts.ones[slot - 1] + ones
  }

  counts
}

// Records that a child has gained some bits and ones, or lost them if the numbers are negative.
pub inline fn Counts.add(edit self, child: Size, bits: Int, ones: Int) {
  for slot in 0..fanout {
    @bits[slot] +%= if slot > child { bits } else { 0 }
    @ones[slot] +%= if slot > child { ones } else { 0 }
  }
}

// Records that every bit has been inverted.
pub fn Counts.flip_all(edit self) {
  for slot in 0..fanout { @ones[slot] = @bits[slot] - @ones[slot] }
}

// Counts the bits with the given value in the children before one.
pub inline fn Counts.before(self, child: Size, bit: Bool) -> Int {
  if bit { @ones[child] } else { @bits[child] - @ones[child] }
}

// Returns the child that has the bit at a position. There has to be such a bit.
pub inline fn Counts.child_at(self, at: Size) -> Size { @last_slot(slot => @bits[slot] <= at) }

// Returns the child that has the nth bit with the given value. There has to be such a bit.
pub inline fn Counts.child_with_nth(self, bit: Bool, n: Size) -> Size {
  if bit {
    @last_slot(slot => @ones[slot] <= n)
  } else {
    @last_slot(slot => @bits[slot] -% @ones[slot] <= n)
  }
}

// The test has to pass for the first slot, and for none after one that fails it.
inline fn Counts.last_slot(self, passes: fn(Int) -> Bool) -> Size {
  var count = 0
  for slot in 0..fanout { count += Int(passes(slot)) }
  count - 1
}
