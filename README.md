# bit_string

This package keeps a flag for each item of a changing list, such as whether each message is unread or each line is visible. Its `BitString` is a string of bits that you can insert into and remove from anywhere, so the flags shift along with the items. It counts the ones before a position, and finds the nth one, in logarithmic time.

Counting and finding are proved to be right. Most edits are only tested, as [the last section](#whats-proved-and-whats-tested) explains.

## Keeping a flag for each item

Add the package to a Stet program with `stet add DIR local/bit_string`, where DIR is this folder. Then keep a string beside your list, and insert or remove a bit whenever you insert or remove an item.

```stet
import local/bit_string { BitString }

fn main() {
  var messages: List<Text> = ["Invoice", "Lunch", "Minutes", "Photos"]
  var unread = BitString.of([true, false, false, true])

  // A new message arrives at the top, and the invoice is deleted.
  messages.insert(0, "Tickets")
  unread.insert(0, true)
  messages.remove(1)
  unread.remove(1)

  // The minutes are marked as unread.
  unread.set(2, true)

  Console.print("The flags are {unread}, so {unread.count_ones()} messages are unread.")
  Console.print("{unread.ones_before(3)} of them come before {messages[3]}.")
  if unread.nth_one(1) is some(at) {
    Console.print("The second unread message is {messages[at]}, at position {at}.")
  }
}
```

It prints:

```text
The flags are 1011, so 3 messages are unread.
2 of them come before Photos.
The second unread message is Minutes, at position 2.
```

demo/main.stet is another example, which maps an editor's folded lines to rows on the screen. Build it with `stet build demo/main.stet -o tmp/demo`.

## Calls

The bits are stored in stretches called leaves, under a tree of counts. The times below refer to those leaves.

| To | Call | Time |
|-|-|-|
| Make a string | `new()`, `filled(size, bit)` | Constant |
| Convert to one | `of(bools)`, `of_words(words, size)`, `parse("0110")` | Linear |
| Measure it | `size()`, `is_empty()`, `count_ones()`, `count_zeros()` | Constant |
| Read a bit | `get(at)` | Logarithmic |
| Count (rank) | `ones_before(at)`, `zeros_before(at)` | Logarithmic |
| Find (select) | `nth_one(n)`, `nth_zero(n)` | Logarithmic |
| Edit a bit | `insert(at, bit)`, `push(bit)`, `remove(at)`, `set(at, bit)`, `flip(at)` | Logarithmic |
| Edit a range | `splice(from, to, bits)`, `insert_all(at, bits)`, `append(bits)`, `remove_range(from, to)`, `split_off(at)`, `set_range(from, to, bit)` | Logarithmic, plus freeing any bits that you discard |
| Copy or invert a range | `slice(from, to)`, `flip_range(from, to)` | Also visits each leaf in the range |
| Combine two | `combined(operator, other)`, `combine(operator, at, other)`, `count_combined(operator, at, other)` | Logarithmic, plus the storage that the range and `other` take |
| Remove the marked bits | `remove_marked(marks)` | Follows the storage that the two strings take |
| Compare or weigh it | `==`, `heap_bytes()` | Visits each leaf |
| Read it all | `iter()`, `to_words()`, `"{bits}"` | Linear, even if the bits are all the same |

- Positions and n are numbered from zero, and a range leaves out its end. A string prints with position 0 first.
- `get`, `nth_one` and `nth_zero` return none if there's no such bit. Any other use of a position outside the string panics, as does growing it past `max_size`, which is 2^56 bits.
- A splice takes over the leaves of the string that it's given, unless you go on using that string, in which case it's copied.
- `to_words()` and printing spell out every bit, so they run out of memory on a huge run of equal bits, though the string itself takes none.

## Combining two strings

`:and`, `:or`, `:xor` and `:and_not` combine two strings bit by bit. `:and_not` gives a one only if the first bit is one and the second is zero.

```stet
import local/bit_string { BitString }

fn main() {
  var selected = BitString.of([true, true, false, true, true, false])  // 110110
  visible = BitString.of([false, true, true, true, false, false])      // 011100

  shown = selected.combined(:and, visible)                             // 010100
  hidden = selected.count_combined(:and_not, 0, visible)               // 2
  selected.combine(:xor, 2, BitString.filled(3, true))                 // 111000

  if shown.nth_one(0) is some(row) { Console.print("Row {row} is first, and {hidden} are hidden") }
}
```

- `combined(operator, other)` returns a new string. It panics if the sizes differ.
- `combine(operator, at, other)` combines bit i of `other` into the bit at `at + i`, and leaves the rest alone.
- `count_combined(operator, at, other)` counts the ones that the range would have after `combine`, without building them.

The last two panic before anything changes, unless the range lies inside the string. None of the three changes `other`. `combined` and `count_combined` copy neither string. `combine` only copies `other` if it's the string itself, or [in the same list](#two-strings-in-one-list).

## Removing the marked bits

`remove_marked(marks)` removes each bit whose mark is one, and the rest close up in their old order. Use it to delete the same rows from each of a list's flags.

```stet
import local/bit_string { BitString }

fn main() {
  var starred = BitString.of([true, true, false, true, false])  // 11010
  var unread = BitString.of([false, false, true, true, true])   // 00111
  selected = BitString.of([false, true, false, false, true])    // 01001

  starred.remove_marked(selected)
  unread.remove_marked(selected)
  Console.print("{starred} {unread}")                           // 101 011
}
```

It panics before anything changes, unless the marks are the same size as the string. The marks are left as they are, and are only copied if they're the string itself, or in the same list.

It edits the string where it is, and frees each leaf as soon as its replacement is made. So on a hundred million random bits, it holds at most 4 MB more than the two strings did. But the allocator may not reuse the old leaves' memory for much smaller ones, so the process can grow by more.

## Two strings in one list

Stet copies an argument before a call if the call might change it, and this package can't prevent that. So `flags[i].remove_marked(flags[j])` and `flags[i].combine(:and, 0, flags[j])` copy all of `flags[j]`, unless the indexes are constants that differ. Testing `i != j` first doesn't help. The same goes for two strings in one array or map, or in the fields of one list's items. The bits are right either way, but a copy of a hundred million random bits takes 14 MB and several milliseconds.

Pick the two with `edit_two`, which lists and maps both have, and neither is copied. It panics if the indexes are equal.

```stet
import local/bit_string { BitString }

fn remove_rows(edit flags: List<BitString>, from: Int, marked_by: Int) {
  flags.edit_two(from, marked_by, (edit bits, edit marks) => bits.remove_marked(marks))
}

fn filter(edit flags: List<BitString>, target: Int, mask: Int) {
  flags.edit_two(target, mask, (edit bits, edit other) => bits.combine(:and, 0, other))
}

fn main() {
  var flags: List<BitString> = [
    BitString.of([true, true, false, true]),    // 1101
    BitString.of([true, false, true, true]),    // 1011
    BitString.of([false, true, false, false]),  // 0100
  ]

  filter(edit flags, 0, 1)                      // 1001
  remove_rows(edit flags, 0, 2)
  Console.print("{flags[0]}")                   // 101
}
```

`stet check FILE --copies` shows whether a call of yours makes a copy.

## Memory

The tree is a B-tree, whose branches keep running totals of bits and ones. A leaf splits when it's full, and borrows or merges when it has under 8,192 bits. How a leaf is stored depends on its bits:

- If they're all the same, it keeps only a length, which can be any size.
- If it has at most 63 runs of ones, in up to 65,535 bits, it may just list where each run is. Such a leaf also merges with a neighbor that isn't packed, if the two have under 32,768 bits and their runs fit.
- Otherwise it's packed, in up to 63 blocks of 512 bits. Each block has a little room to spare, so a call touches only one.

Up to 495 of the last bits stay outside the tree. So a string that's filled, converted or pushed to no more than that takes no heap.

The table has the figures to plan by. They're what `heap_bytes()` gives, which leaves out the allocator's overhead, and memory that the allocator keeps for reuse. That share can be large in a program that edits or deletes a great deal.

| The string | Bits of memory for each bit, at most | Plus |
|-|-:|-:|
| Any string, whatever you edit, delete or combine | 1.65 | 1 KB |
| Random bits that were just converted or pushed | 1.2 | 1 KB |
| Sparse bits, if none were deleted | 0.2 | 10 KB |
| Sparse bits, after any deleting | 0.35 | 10 KB |

Only the first row covers random bits that were edited. Removing two of every three, one at a time, left 1.57 bits each.

**Sparse bits** have at most 58 runs of ones in any 32,768 bits in a row, and have had all along. So one flag in every thousand is sparse, and so are runs of 300 bits or more. Flags that are set at random at that rate break the rule too seldom to matter. Flags that come in clusters may not be, however few there are in all: 64 separate ones together, once in each 64,000 bits, take 0.45 bits each.

**Dense bits** are those that break that rule, and they cost room only near themselves. Among sparse bits, each stretch of them adds at most 1.65 bits for each of its bits, plus 10 KB, however many sparse bits you insert beside it later.
- Cutting it out with `remove_range` gives that room back, and counts as deleting. Ten million flags of one in a thousand took 0.11 bits each after 1,000 dense bits were pasted and cut out in 400 places.
- If you overwrite it, or remove it one bit at a time, the stretch around it may go on taking that room. The same may happen if you cut under 496 bits from a leaf, and they have fewer runs than are left right beside them.
- The last two leaves that were cut may keep their room until you cut elsewhere, so that editing one spot back and forth stays quick, apart from one case under [Speed](#speed). The 10 KB for sparse bits covers them.

Combining packs its result afresh, so a new string, or one that's combined in place from end to end, takes about the room that converting its bits would. To repack a string without changing its bits, call `bits.combine(:or, 0, BitString.filled(bits.size(), false))`.

## Speed

On a million random bits, counting, finding or editing a bit takes about 20 to 30 ns, and on a billion it takes 400 to 800 ns. A push takes about 3 ns. Those times were measured before edits began to give room back, and so were all the others in [bench/README.md](bench/README.md).

Giving room back has two costs, which were measured afterward:
- Pasting and cutting 1,000 or 15,000 random bits in turn at three spots among sparse flags takes 2.7 to 4.2 µs a round, where it took under 1 µs.
- Pasting and cutting 60 to 200 random bits at one spot in a long run takes 2 to 3.4 µs, where it took 1.2 µs.

Combining treats a run as a length, and a run that settles the answer, such as zeros for `:and`, skips the other string's bits. Otherwise a run is only turned into bits, a block at a time, where the other string or the result has packed bits nearby. Combining isn't always quicker than going through words by hand. It can be slower on a hundred bits, on a million sparse flags, and on heavily edited random bits without AVX-512.

`remove_marked` only shortens a run, and skips a branch whose marks are one run of zeros. It packs a packed leaf afresh if that has any mark, so on random bits, removing them one at a time is quicker if fewer than about one in 500 are marked.

## What's proved and what's tested

Every answer should be the one that a plain list of bits would give after the same edits. That's proved for counting, finding, removing marked bits and most combining. For the other edits it's only tested.

**These are proved** for every string that any calls can make. A string's bits here are the ones that `get` returns.
- There are n ones before the nth one, and likewise for zeros. `nth_one` and `nth_zero` return none exactly when there are too few.
- `ones_before`, `zeros_before`, `count_ones`, `count_zeros`, `nth_one` and `nth_zero` give what you'd find by going through the bits one at a time.
- `combined` gives a string of the same size, in which each bit is the operator's answer for the two bits at that position. So does `combine`, when its range is the whole string.
- `count_combined` gives the ones that you'd find by combining the range and the other string one bit at a time, wherever the range starts.
- `remove_marked` leaves the bits that a plain list would have with the marked positions taken out. The string is shorter by the number of marks that are one, and has lost exactly the ones that were marked.
- The tree stays balanced and shallow. Below the root, each leaf has at least 8,192 bits and each branch 11 to 32 children. So a tree with d levels of branches has at least 16,384 × 11^(d - 1) bits.
- The storage is never mostly empty: `heap_bytes()` is at most 1.65 bits for each bit, plus 1 KB. That this figure is the memory that the string really holds is only tested.
- A leaf whose bits are all the same is stored as just a length.
- The counts that the tree keeps always match its bits, and never overflow.

**The proofs stop short in four ways.**
- They don't say which bits, or how many, you get from any other call that makes, edits or copies a string, however short it is. That includes `of`, `push`, `insert`, `remove`, `set`, `flip`, `splice`, `slice`, and `combine` on part of a string. A mistake there would give a string with the wrong bits, which it would then count correctly.
- They don't cover reading a string out with `iter`, `to_words` or printing, or comparing two with `==`.
- They're about calls that return, so they don't rule out a panic or an endless loop.
- They don't bound a call's time or working memory. The times above are measurements, and so is the memory for each shape of bits.

The claims on the calls are in storage/string.stet, with what they mean by removing marked bits in storage/lists.stet, and the limit on memory in storage/memory_limit.stet. Those on the storage are under the types `Leaf`, `Branch`, `Tree`, `Counts` and `ChildCounts`. The helpers that move bits within one block have claims too, in storage/block.stet.

**These are only tested.**
- Making, editing and copying a string leaves the bits that a plain list would have, without a panic, and `iter`, `to_words`, printing and `==` agree with that list. This is tested at the real leaf size, with leaves and blocks that are just full, with tiny leaves that make tall trees, and with runs of up to 2^56 bits.
- `combine` on part of a string leaves the bits that plain lists would, and as many ones in the range as `count_combined` said. All three forms are tested against lists of bits, and against lists of runs of up to 2^56 bits.
- Combining costs no more for longer runs, copies neither string, and packs a nearly uniform result about as tightly as converting does.
- `remove_marked` doesn't panic on marks of the right size. It costs no more for longer runs, does less work on dense marks than one at a time, and needs under 4 MB to spare on a hundred million bits.
- Neither call copies a second string that's picked from the same list with `edit_two`.
- `heap_bytes()` is the memory that the string really holds.
- The logarithmic calls do less than twice the work on 64 times as many bits, and so does combining 100 bits into them.
- Neighboring runs of the same bit in a branch are merged.
- The figures for random, sparse and dense bits hold, whichever calls wrote, inserted, cut or joined them.
- Pasting and cutting at one spot does about as much work among flags of one in a thousand as among random bits.
- A billion bits can be edited, searched, restored, combined, thinned by marks and deleted in an optimized build.

The tests check the tree's shape too, with both real leaves and tiny ones. The proofs are about the real ones. AGENTS.md says where each test is.

**Some things are checked at run time.** They are the positions that you pass, those that an edit passes down the tree, and any index or sum inside the package that the compiler couldn't prove safe.
