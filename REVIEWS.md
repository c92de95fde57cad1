# Reviews

## 2027-01-08, at c67e580

I found no wrong bit, count or position, and no panic on a valid call. Two of README.md's promises about memory don't hold.

### What I tried
Each was a caller of the public calls, in an optimized build on a machine with AVX-512. None is committed. I didn't try other processors.
- About 2.6 million random steps against a list of Bools, on strings from empty to a few million bits. They covered every kind of edit, combining and removing marks, with strings built in seven ways, sizes at the limits of a tail, a block and a leaf, and a string as its own argument.
- About 5 million random steps against a list of runs, at sizes around 2^32 and up to exactly 2^56.
- The same bits built in different ways, comparing their room. Edits at one spot, comparing their times on a million and a hundred million bits. A million scattered ones in nearly 2^56 bits.
- README.md's three examples from another project, the demo, and the benchmarks for combining and removing marks.

### Bugs

**1. Flags that are seldom set, or come in long runs, can take six times the room that README.md gives.**

```stet
var bits = BitString.of(List.filled_by(20, i => i % 2 == 0))
for i in 0..10_000_000 { bits.insert(0, i % 1000 == 0) }
```

- Right answer: `heap_bytes()` is under 250,000. README.md says that such bits take under 0.2 bits each, and its only exception is overwriting random bits. Without the first 20 bits, the same inserts take 106,496 bytes.
- What it did: 1,493,312 bytes, or 1.19 bits each, which is as much as random bits take. The same bits freshly converted take 134,656.

These overwrite nothing either, and each ends with ten million bits:

| Input | Bytes | Bits each |
|-|-:|-:|
| As above, but insert at `10 + i`, like a cursor | 1,528,384 | 1.22 |
| As above, but insert `i / 10_000 % 2 == 0`, which makes runs of 10,000 | 1,493,312 | 1.19 |
| Convert ten million bits with ones at the multiples of 1,000. At each multiple of 25,000, `insert_all` 1,000 alternating bits and `remove_range` them again | 1,414,656 | 1.13 |
| Convert 30 million bits with ones at the multiples of 1,000. `remove_marked` every position that isn't a multiple of 3 | 403,776 | 0.32 |

All of them are within the limit of two bits for each bit.

**2. The marks, or the second string of `combine`, are copied if they're in the same list as the string that's edited.**

The input is the ticket's case 7, with both strings in a `List<BitString>`. `flags[0]` has a hundred million random bits, and `flags[1]` marks the multiples of 100. Call `flags[i].remove_marked(flags[j])`, where i is 0 and j is 1, and both are read from the command line.

- Right answer: the call holds at most 4 MB more. README.md says that the marks "aren't copied unless you give a string as its own marks", and says the like of `combine`.
- What it did: the process's peak grew by 14 MB, which is the size of the marks. `stet check` gave no warning, though `--copies` shows the copy at the call.

Likewise, `flags[i].combine(:and, 0, flags[j])` on a hundred million zeros and as many random bits took 9 ms and 14 MB more, where it should skip the second string and take microseconds. The bits are right in both cases. Nothing is copied with constant indexes, or through `flags.edit_two(i, j, …)`.

### Known gaps, for the owner to decide
README.md names each of these, so they aren't bugs.
- **Overwritten random bits keep their room.** Clearing 999 of each 1,000 with `set_range` left 1.15 bits each, against 0.11 when converted. Should edits give that room back, as combining does?
- **The allocator keeps freed memory.** I removed a random half of a billion bits with `remove_marked`, again and again. When the string was down to 74 KB, the process still held 88 MB. Is that acceptable in a program that runs for long?
- **Reading everything spells out runs.** `to_words()` on `filled(max_size, false)` stops the program, out of memory, though the string takes no heap. Should there be a call that reads a string as runs, so that a very long one can be saved?

## 2027-01-08, a second look, at 4d500ba

I found no wrong bit, count or position, and no panic on a valid call. Two of README.md's figures for memory don't hold. Both bugs are small, and stay within the limit of two bits for each bit. The code hasn't changed since the review above, so its bugs are still open.

### What I tried
Each was a caller in another project, and none is committed. I didn't try ARM, or x86 without AVX2.
- About 320,000 steps against a list of Bools, which made 800 million calls. A step could be a burst of edits that fills blocks, empties them, uses up a sparse leaf's runs or flushes tiny tails. They ran in plain, `--no-avx512`, `--min` and `--dev` builds. About 1,500 steps and the ticket's case 6 also ran as JavaScript and as Wasm.
- Positions from the least Int to the greatest in 18 calls, odd text for `parse`, a string as a constant, and `==` inside lists, tuples, records and `Frozen`.
- `stet release` of a program that uses the package. Marks in another field, an optional or a `Frozen`, and flags in a list or a map that's looped over, none of which `--copies` shows as copied.
- The times of ten kinds of short call on eight shapes of bits, at 1 and 64 million bits. The times of combining and removing marks for every pair of those shapes.
- Room after appending, setting in either direction and deleting. The room of 4,000 combined results, against converting them. The process's memory over three million range edits, which showed no leak.

### Bugs

**1. Setting a few flags in a string of zeros can take 0.32 bits each, where README.md says under 0.2.** It's the same promise as bug 1 above, but these strings never hold any dense bits.

```stet
var bits = BitString.filled(10_000_000, false)
for i in 0..10_000_000 by 10_000 { bits.set(i, true) }
```

- Right answer: `heap_bytes()` is under 250,000, since the bits come in long runs and no random bits were overwritten. Setting ten times as many flags in the same way takes 67,136 bytes, and pushing these same bits takes 57,856.
- What it did: 326,656 bytes, or 0.26 bits each.

| Input | Bytes | Bits each |
|-|-:|-:|
| As above, but `by 8200` | 398,976 | 0.32 |
| From the same zeros, `for i in reverse 0..10_000_000 by 2000 { bits.set_range(i, i + 1000, true) }` | 262,016 | 0.21 |
| Convert ten million bits with ones at the multiples of 1,000. `remove` at random positions until 3,500,000 are left | 134,336 | 0.31 |

**2. After deleting, random bits can take 1.57 bits each, where README.md says 1.15 to 1.35.**

```stet
var rng = random.new(1)
var bits = BitString.of_words(List.filled_by(156_250, _ => rng.next()), 10_000_000)
for i in reverse 0..10_000_000 {
  if i % 3 != 0 { bits.remove(i) }
}
```

- Right answer: the 3,333,334 bits that are left take at most 562,500 bytes. README.md gives that range for random bits, with no exception for deleting.
- What it did: 653,120 bytes. Removing the same positions with `remove_marked` leaves 1.38 bits each, and removing at random positions until 3,500,000 are left leaves 1.50.

### Known gaps, for the owner to decide
- **The allocator's share is large for a string that grows, too.** After a hundred million random bits were inserted at random positions, `heap_bytes()` gave 14 MB and the process had peaked at 24 MB. Removing every thousandth of a hundred million bits and pushing as many again, a thousand times over, gave 16 MB and 29 MB. README.md leaves the allocator out of its limit. Should it give a figure for the whole process?
- **"One in a thousand" only holds if they're spread out.** With 64 ones at every second position, once in each 64,000 bits, a freshly converted string takes 0.45 bits each. Should README.md say so?
