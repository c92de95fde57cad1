# Notes

## Open questions about the spec
- It doesn't say how empty "mostly empty" is. Here it means under half: all of a string's memory, the tree of counts included, is at most two bits for each bit that it holds, plus 1 KB.
- It doesn't say what a position outside the string does. Looking up a bit that isn't there gives none. Editing or counting at such a position is the caller's mistake and panics before anything changes, as it does with a List.
- It doesn't say how long a uniform leaf may be. Here it may be any length, so a trillion zeros are one leaf. A string stops at 2^56 bits, the most that a Size can count.

## Rules that must always hold
1. Every answer is the one that a plain list of bits would give after the same edits.
2. There are exactly n ones before the nth one, numbered from zero, and likewise for zeros.
3. Counting, finding and editing a bit take logarithmic time, whatever edits came before.
4. However much I delete, the storage is never mostly empty.
5. A leaf whose bits are all the same takes no more room than its length.
