# Notes

## Open questions about the spec
- The ticket doesn't say what spelling out a long run is. Here it means taking time or memory for its length. A run that lies opposite packed bits is still turned into bits, at most a leaf's worth at a time, which costs no more than reading those.
- Does "no slower than by hand" cover processors without AVX-512? It holds there for freshly converted random bits, but not for heavily edited or very short ones. README.md has the times.

## Rules that must always hold
1. Every answer is the one that a plain list of bits would give after the same edits.
2. There are exactly n ones before the nth one, numbered from zero, and likewise for zeros.
3. Counting, finding and editing a bit take logarithmic time, whatever edits or combinations came before.
4. However much I delete, and whatever I combine, the storage is never mostly empty. All of a string's memory, the tree of counts included, is at most two bits for each bit, plus 1 KB. That leaves out the allocator.
5. A leaf whose bits are all the same takes no more room than its length.
6. Every combination has the bits that two plain lists would give, however each string was built. A count always equals the ones in the range that it describes.
7. Combining never spells out a long run.

## Other rules
- Looking up a bit outside the string gives none. Any other bad position panics before anything changes.
- A run may have any length up to 2^56, which is also the most bits that a string has.
- Only combining has to shrink a leaf that's nearly uniform. The other edits needn't.
- Two strings combine by and, or, exclusive or and and-not, into a new string, in place at a position, or as a count of the ones that the range would then have.
- A new string needs two of the same size. The other forms need the range to lie inside the first string, so an empty second string may be at any position up to the size. Anything else panics before anything changes.
- A string that a combination only reads is neither changed nor copied, and a count builds no result.
- A combination's time and working memory follow the storage of the range and the second string, plus a logarithm of the sizes. A new string from random bits is no slower than going through words by hand.
- A nearly uniform result takes about the room that the same bits take when freshly converted, if it's a new string or the range is the whole string.
