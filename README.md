# bit_string

A string of bits that you can edit anywhere, and that still counts the ones before a position or finds the nth one in logarithmic time. Use it to keep a flag for each item of a changing list.

Add it to a Stet program with `stet add DIR local/bit_string`, where DIR is this folder.

```stet
import local/bit_string { BitString }

fn main() {
  var flags = BitString.of([true, false, false, true])  // 1001
  flags.insert(1, true)                                 // 11001
  flags.flip(2)                                         // 11101
  flags.remove(0)                                       // 1101
  flags.splice(1, 2, BitString.filled(3, false))        // 100001

  Console.print("{flags} has {flags.ones_before(5)} one before position 5")
  if flags.nth_one(1) is some(at) { Console.print("The next is at {at}") }
}
```

demo/main.stet is a longer example, which maps an editor's folded lines to rows on the screen. Build it with `stet build demo/main.stet -o tmp/demo`.

## Calls

| To | Call | Time |
|-|-|-|
| Make a string | `new()`, `filled(size, bit)` | Constant |
| Convert to one | `of(bools)`, `of_words(words, size)`, `parse("0110")` | Linear |
| Measure it | `size()`, `is_empty()`, `count_ones()`, `count_zeros()` | Constant |
| Read a bit | `get(at)` | Logarithmic |
| Count (rank) | `ones_before(at)`, `zeros_before(at)` | Logarithmic |
| Find (select) | `nth_one(n)`, `nth_zero(n)` | Logarithmic |
| Edit a bit | `insert(at, bit)`, `push(bit)`, `remove(at)`, `set(at, bit)`, `flip(at)` | Logarithmic |
| Edit a range | `splice(from, to, bits)`, `insert_all(at, bits)`, `append(bits)`, `remove_range(from, to)`, `split_off(at)`, `set_range(from, to, bit)` | Logarithmic, plus freeing any bits that you discard |
| Copy or invert a range | `slice(from, to)`, `flip_range(from, to)` | Also visits each leaf in the range |
| Read it all | `iter()`, `to_words()`, `"{bits}"`, `==`, `heap_bytes()` | Visits each leaf |

Positions and n are numbered from zero, and a range leaves out its end. `get`, `nth_one` and `nth_zero` return none if there's no such bit. Any other use of a position outside the string panics, as does growing it past `max_size`, which is 2^56 bits. A splice takes over the leaves of the string that it's given, unless you go on using that string, in which case it's copied.

## Storage and speed

The bits are in the leaves of a B-tree, whose branches keep running totals of bits and ones. A leaf packs 2,048 to 6,144 bits, and splits, borrows or merges to stay in that range. If its bits are all the same, it keeps only a length, which can be any size.

Random bits take about 1.2 bits of memory each. Whatever you delete, a string takes at most two bits for each bit, plus 1 KB. That leaves out the allocator's overhead, and memory that the allocator keeps for reuse.

These are rough times at random positions, on one core of a shared Xeon server. To measure your own, build bench/main.stet and give it a number of bits.

| Call | A million bits | A billion bits |
|-|-:|-:|
| `ones_before` | 80 ns | 450 ns |
| `nth_one` | 100 ns | 750 ns |
| `insert`, `remove` or `flip` | 130 ns | 800 ns |
| Cut out 100 bits and insert them elsewhere | 1 µs | 4 µs |
| The same with a third of the string | 13 µs | 40 µs |

## What's proved and what's tested

**Proved:** within one 64-bit word, inserting a bit, removing one, keeping those before a position and filling the word each leave the right value in every position. Nothing above a single word is proved, and nor is finding the nth one in a word.

**Only tested:**
- Every answer matches a plain list given the same edits, and there are n ones before the nth one. This is tested at the real leaf size, and with tiny leaves that make tall trees.
- With tiny leaves, the tree is balanced after every edit, no node below the root is underfilled, and every uniform leaf is just a length. The logarithmic times rest on that.
- The limit on memory holds throughout heavy deletion.
- A billion bits can be edited, searched, restored and deleted in an optimized build.

**Checked at run time:** the positions that you pass, and any index or sum inside the package that the compiler couldn't prove safe. A few vector loops add up counts without an overflow check, since no count can exceed the string's size.
