import ./plain { unpacked }

test "a range is read and written at any alignment, and the bits before it are kept" {
  to = each(0, 1, 37, 63, 64, 65)
  from = each(0, 1, 37, 63, 64)
  count = each(0, 1, 26, 27, 63, 64, 65, 128, 255, 511, 512)
  source_size = needed_for(from + count) + each(0, 9)
  source = List.filled_by(source_size, i => u64(i + 1) *% 0x9e37_79b9_7f4a_7c15)

  var row = padded_row(to)
  write_block(edit row, 0, block.leading_ones(to))
  write_block(edit row, to, read_block(source, from, count))
  (before, after) = (List.filled(to, true), List.filled(64 * row.size - to - count, false))
  expect unpacked(row) == before + unpacked(source)[from..from + count] + after
}

test "a run of ones is written and found at any alignment" {
  (from, size) = (each(0, 1, 37, 63, 64, 500), each(0, 1, 26, 27, 63, 64, 65, 128, 255))
  var row = padded_row(1000)
  set_ones(edit row, from, from + size)
  expect unpacked(row) == List.filled_by(64 * row.size, at => from <= at < from + size)
  expect run_end(row, 0, 1000, false) == if size > 0 { from } else { 1000 }
  expect run_end(row, from, 1000, true) == from + size
  expect has_few_runs(row, 0, 1000, 1) and has_few_runs(row, 0, 1000, 0) == (size == 0)
}
