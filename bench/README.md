# Measurements

These are rough times, on one core of a shared Xeon server with AVX-512. To measure your own, build a benchmark, as in `stet build bench/main.stet -o tmp/bench`, and give it a number of bits.

**Every time on this page was measured before edits began to give room back.** When that was added, edits of one bit, combining and removing marks stayed within about 10% of their old times. Many edits of a range became 5 to 20% slower, and a few 25 to 35%. [README.md](../README.md#speed) gives two patterns that slowed by more. The figures for the load's memory were measured afterward.

## Single calls

bench/main.stet times calls on random bits, at random positions.

| Call | A million bits | A billion bits |
|-|-:|-:|
| `ones_before` | 18 ns | 400 ns |
| `nth_one` | 30 ns | 650 ns |
| `insert`, `remove` or `flip` | 30 ns | 800 ns |
| Cut out 100 bits and insert them elsewhere | 0.6 µs | 3 µs |
| The same with a third of the string | 6 µs | 30 µs |

## A changing list

bench/load.stet pushes ten million flags, gives them ten million mixed calls, cuts them to a tenth and reads them out. Its times include choosing the calls, and are about 40% longer with only AVX2.

| Shape | A round | Memory when built | After the calls | After the cut |
|-|-:|-:|-:|-:|
| Half set at random | 0.57 s | 1,459 KB | 1,589 KB | 165 KB |
| One in a thousand set | 0.38 s | 63 KB | 99 KB | 18 KB |
| Runs of 1 to 20,000 | 0.39 s | 57 KB | 98 KB | 20 KB |

## Combining

bench/combine.stet times the exclusive or of two strings of the same shape. "By hand" writes both out as words, combines those and converts back.

| Shape | Bits | By hand | `combined` | `combine` | `count_combined` |
|-|-|-:|-:|-:|-:|
| Half set at random | A million | 50 µs | 30 µs | 30 µs | 23 µs |
| | A billion | 175 ms | 87 ms | 83 ms | 46 ms |
| The same, after moving 1% of the bits | A million | 50 µs | 46 µs | 39 µs | 39 µs |
| | A billion | 205 ms | 127 ms | 111 ms | 84 ms |
| One in a thousand set | A million | 60 µs | 81 µs | 85 µs | 67 µs |
| | A billion | 187 ms | 111 ms | 127 ms | 99 ms |
| Runs of 1 to 20,000 | A million | 39 µs | 8 µs | 9 µs | 4 µs |
| | A billion | 150 ms | 26 ms | 23 ms | 13 ms |

Combining 100 bits in place takes 0.2 µs in a million bits, and 1 to 2 µs in a billion. Filtering a million random bits down to the one in a thousand that a mask has takes 85 µs.

Edits leave blocks out of line with another string's, and shifting them is slower without AVX-512. With only AVX2, `combined` on heavily edited random bits takes up to 1.5 times as long as by hand, until they're too large for the cache. It's also about 15% slower than by hand on a hundred bits.

## Removing marked bits

bench/remove_marked.stet times `remove_marked`. "One at a time" calls `nth_one` and `remove` for each mark.

| Shape | Marks | A million bits | One at a time | A hundred million | One at a time |
|-|-|-:|-:|-:|-:|
| Half set at random | Just one | 2 µs | Under 1 µs | 8 µs | 3 µs |
| | Every thousandth | 81 µs | 36 µs | 10 ms | 6 ms |
| | Every tenth | 91 µs | 5 ms | 12 ms | 0.7 s |
| | Half, at random | 144 µs | 26 ms | 18 ms | 3.6 s |
| | 99 in each 100 | 207 µs | 44 ms | 30 ms | 7.7 s |
| One in a thousand set | Every tenth | 34 µs | 4 ms | 4 ms | 0.7 s |
| Runs of 1 to 20,000 | Every tenth | 4 µs | 5 ms | 1.4 ms | 0.8 s |

Both ways take about twice as long with only AVX2.

On a hundred million random bits, the process grew by 8 KB with every hundredth or every tenth bit marked, and by 8 MB with every second.
