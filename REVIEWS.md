# Reviews

## 2027-01-08, at c67e580

I found no wrong bit, count or position, and no panic on a valid call. Two of README.md's promises about memory don't hold.

### What I tried
Each was a caller of the public calls, in an optimized build on a machine with AVX-512. None is committed. I didn't try other processors.
- About 2.6 million random steps against a list of Bools, on strings from empty to a few million bits. They covered every kind of edit, combining and removing marks, with strings built in seven ways, sizes at the limits of a tail, a block and a leaf, and a string as its own argument.
- About 5 million random steps against a list of runs, at sizes around 2^32 and up to exactly 2^56.
- The same bits built in different ways, comparing their room. Edits at one spot, comparing their times on a million and a hundred million bits. A million scattered ones in nearly 2^56 bits.
- README.md's three examples from another project, the demo, and the benchmarks for combining and removing marks.

### Bugs

**1. Flags that are seldom set, or come in long runs, can take six times the room that README.md gives.**

```stet
var bits = BitString.of(List.filled_by(20, i => i % 2 == 0))
for i in 0..10_000_000 { bits.insert(0, i % 1000 == 0) }
```

- Right answer: `heap_bytes()` is under 250,000. README.md says that such bits take under 0.2 bits each, and its only exception is overwriting random bits. Without the first 20 bits, the same inserts take 106,496 bytes.
- What it did: 1,493,312 bytes, or 1.19 bits each, which is as much as random bits take. The same bits freshly converted take 134,656.

These overwrite nothing either, and each ends with ten million bits:

| Input | Bytes | Bits each |
|-|-:|-:|
| As above, but insert at `10 + i`, like a cursor | 1,528,384 | 1.22 |
| As above, but insert `i / 10_000 % 2 == 0`, which makes runs of 10,000 | 1,493,312 | 1.19 |
| Convert ten million bits with ones at the multiples of 1,000. At each multiple of 25,000, `insert_all` 1,000 alternating bits and `remove_range` them again | 1,414,656 | 1.13 |
| Convert 30 million bits with ones at the multiples of 1,000. `remove_marked` every position that isn't a multiple of 3 | 403,776 | 0.32 |

All of them are within the limit of two bits for each bit.

**2. The marks, or the second string of `combine`, are copied if they're in the same list as the string that's edited.**

The input is the ticket's case 7, with both strings in a `List<BitString>`. `flags[0]` has a hundred million random bits, and `flags[1]` marks the multiples of 100. Call `flags[i].remove_marked(flags[j])`, where i is 0 and j is 1, and both are read from the command line.

- Right answer: the call holds at most 4 MB more. README.md says that the marks "aren't copied unless you give a string as its own marks", and says the like of `combine`.
- What it did: the process's peak grew by 14 MB, which is the size of the marks. `stet check` gave no warning, though `--copies` shows the copy at the call.

Likewise, `flags[i].combine(:and, 0, flags[j])` on a hundred million zeros and as many random bits took 9 ms and 14 MB more, where it should skip the second string and take microseconds. The bits are right in both cases. Nothing is copied with constant indexes, or through `flags.edit_two(i, j, …)`.

### Known gaps, for the owner to decide
README.md names each of these, so they aren't bugs.
- **Overwritten random bits keep their room.** Clearing 999 of each 1,000 with `set_range` left 1.15 bits each, against 0.11 when converted. Should edits give that room back, as combining does?
- **The allocator keeps freed memory.** I removed a random half of a billion bits with `remove_marked`, again and again. When the string was down to 74 KB, the process still held 88 MB. Is that acceptable in a program that runs for long?
- **Reading everything spells out runs.** `to_words()` on `filled(max_size, false)` stops the program, out of memory, though the string takes no heap. Should there be a call that reads a string as runs, so that a very long one can be saved?
