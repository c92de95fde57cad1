# Notes

## Open questions about the spec
None.

## Rules that must always hold
1. Every answer is the one that a plain list of bits would give after the same edits.
2. There are exactly n ones before the nth one, numbered from zero, and likewise for zeros.
3. Counting, finding and editing a bit take logarithmic time, whatever edits or combinations came before.
4. However much I delete, and whatever I combine, the storage is never mostly empty. All of a string's memory, the tree of counts included, is at most two bits for each bit, plus 1 KB. That leaves out the allocator.
5. A leaf whose bits are all the same takes no more room than its length.
6. Every combination has the bits that two plain lists would give, however each string was built. A count always equals the ones in the range that it describes.
7. Combining never spells out a long run, and nor does removing marked bits. Spelling out a run means taking time or memory for its length.
8. Removing the marked bits leaves what a plain list would have with those positions taken out, however each string was built.
9. The string is then shorter by exactly the number of marks that are one, and has lost exactly the ones that were marked.
10. A few dense bits cost room only near themselves, however many sparse flags or long runs are inserted beside them later.
11. Each promise about memory in README.md holds for every string and call that its words cover.

## Other rules
- Looking up a bit outside the string gives none. Any other bad position panics before anything changes.
- A run may have any length up to 2^56, which is also the most bits that a string has.
- Edits shrink nearly uniform bits as far as README.md's figures need. Only combining has to pack them as tightly as converting does.
- Giving room back mustn't slow a spot that's edited back and forth.
- Two strings combine by and, or, exclusive or and and-not, into a new string, in place at a position, or as a count of the ones that the range would then have.
- A new string needs two of the same size. The other forms need the range to lie inside the first string, so an empty second string may be at any position up to the size. Anything else panics before anything changes.
- A string that a combination only reads is neither changed nor copied, and a count builds no result.
- There's one exception, for that string and for marks. Stet copies the second string before a call that edits the first, if they might be the same one: a string that's given to itself, or two in one list, array or map that are picked at run time. Picking them with `edit_two` avoids the copy.
- A combination's time and working memory follow the storage of the range and the second string, plus a logarithm of the sizes.
- A new string from freshly converted random bits, a million or more, is no slower than going through words by hand. README.md gives the other times.
- A nearly uniform result takes about the room that the same bits take when freshly converted, if it's a new string or the range is the whole string.
- The marks for a removal have to be the same size as the string, or it panics before anything changes. Both may be empty.
- The marks are neither changed nor copied, apart from that exception.
- Removing marked bits edits the string where it is, and doesn't build the whole result beside the old bits. On a hundred million random bits, it holds at most 4 MB more than the two strings did. That leaves out freed memory that the allocator keeps.
- Its time follows the storage of the two strings. On dense marks it's quicker than removing the bits one at a time.
