// The bits that come of combining a second string with a range of a first. They're worked out as
// they're asked for: a run at a time where the strings store runs, and a row of words at a time
// where either is packed.

import ./leaf { Run }
import ./operator { Operator }
import ./reader { Reader }
import ./tree { fresh_leaf_size }
import ./words

// Its positions are those of the second string. The range starts at `start` in the first.
internal type Combination<min_size, fanout> {
  operator: Operator,
  first: Reader<min_size, fanout>,
  start: Int,
  second: Reader<min_size, fanout>,
}

internal inline fn Combination.of(
  operator: Operator,
  take first: Reader<min_size, fanout>,
  start: Int,
  take second: Reader<min_size, fanout>,
) -> Combination<min_size, fanout> {
  require 0 <= start <= first.size() - second.size()

  Combination { operator, first, start, second }
}

inline fn Combination.size(self) -> Int { @second.size() }

// Returns the run that starts at a position. It's empty if packed bits would have to be read.
inline fn Combination.run_at(edit self, at: Int) -> Run {
  (first, second) = (@first.run_at(@start + at), @second.run_at(at))
  var size = min(first.size, second.size)

  // One run may settle the answer, as zeros do for `and`. Then the other string is skipped.
  if @operator.apply(first.bit, false) == @operator.apply(first.bit, true) {
    size = max(size, min(first.size, @size() - at))
  }

  if @operator.apply(false, second.bit) == @operator.apply(true, second.bit) {
    size = max(size, second.size)
  }

  Run { size, bit: @operator.apply(first.bit, second.bit) }
}

// Fills a padded row with the bits of a range, and then zeros. It overwrites `spare`, which has to
// be as long.
fn Combination.copy_to(edit self, from: Int, to: Int, edit row: [u64], edit spare: [u64]) {
  @first.copy_to(@start + from, @start + to, edit row)
  @second.copy_to(from, to, edit spare)
  @operator.apply_to_row(edit row, spare)
}

// Returns a padded row for as many bits as are combined at once.
inline fn Combination.new_row(self) -> List<u64> {
  words.padded_row(min(@size(), fresh_leaf_size(min_size)))
}

internal simd fn Combination.count_ones(take self) -> Int {
  var row = @new_row(), spare = @new_row(), ones = 0, at = 0
  while at < @size() {
    run = @run_at(at)
    if run.size > 0 {
      if run.bit { ones += run.size }
      at += run.size
    } else {
      end = min(at + fresh_leaf_size(min_size), @size())
      @copy_to(at, end, edit row, edit spare)
      ones += words.count_ones(row, end - at)
      at = end
    }
  }

  ones
}
