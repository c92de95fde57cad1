# Notes

## Open questions about the spec
- It doesn't say how empty "mostly empty" is. Here it means under half: all of a string's memory, the tree of counts included, is at most two bits for each bit that it holds, plus 1 KB. That leaves out what the allocator keeps, which can be over ten times `heap_bytes()` after 99% is deleted. Freeing that would mean moving the leaves that are left.
- It doesn't say whether a leaf that's only nearly uniform should shrink. Here overwriting a packed leaf frees nothing until all its bits are the same, so clearing all but one flag in a thousand leaves 1.15 bits for each, where a new string takes about 0.1. The alternative is to look for that in `set`, `flip` and `set_range`, which would slow them.
- It doesn't say what a position outside the string does. Looking up a bit that isn't there gives none. Editing or counting at such a position is the caller's mistake and panics before anything changes, as it does with a List.
- It doesn't say how long a uniform leaf may be. Here it may be any length, so a trillion zeros are one leaf. A string stops at 2^56 bits, the most that a Size can count.

## Rules that must always hold
1. Every answer is the one that a plain list of bits would give after the same edits.
2. There are exactly n ones before the nth one, numbered from zero, and likewise for zeros.
3. Counting, finding and editing a bit take logarithmic time, whatever edits came before.
4. However much I delete, the storage is never mostly empty.
5. A leaf whose bits are all the same takes no more room than its length.
