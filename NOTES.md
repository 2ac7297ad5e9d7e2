# Notes

## Open questions about the spec
- **What is one wait?** Here the banks work side by side, so a step costs as many waits as its
  busiest bank has words after the first. The other reading adds up the queues of all banks.
- **Must a wide read be aligned as a whole?** The spec only says contiguous. Real vector loads
  fault otherwise, so here it must, unless the read says `align 1`.
- **Do all lanes of a wide read go at once?** Here they do, unless the read says `group N`. Many
  GPUs serve 16-byte reads 8 lanes at a time, and their users have to say so. Without its `group 8`,
  examples/matmul.tile gets a layout that has 512 waits on such a GPU, and not 0.
- **Should more layouts be tried before a budget is refused?** These are refused, though a layout
  exists. Trying it would mean a longer search.
  - Fields aren't reordered: a 3 by 3 tile of 1 and then 8 bytes needs 88 bytes, and not 81.
  - Arrays start on a word: a 3 by 3 tile of 2 and then 1 byte needs 29, and not 27.
  - A record is only padded to its reads' strictest alignment: one of 10 bytes that's read 4-aligned
    in every column, and 8-aligned in the even ones, takes 16, and not 12.
- **Should a long search give up?** Here it runs to the end in silence, so its answer is always the
  best. README.md has the times. It could stop at a time limit, with the best so far.
- **May a loop start below 0?** Here a stencil's `for d in -1..2` is refused, and has to be shifted.

## Rules that must always hold
1. No two elements ever share a byte.
2. Every element is aligned, and lies within my memory budget.
3. My wide reads stay contiguous, in order and aligned.
4. Lanes that read the same word count as one access, and different words in one bank wait.
5. No layout that was tried has fewer waits than the one I'm given, or as few in less memory.
6. The formula that's printed is the layout that was measured.

## Other rules
- Fields keep their declared order, with a C struct's gaps. Fields with a gap between them can't be
  read in one piece, so declare the more strictly aligned one first: 8 bytes before 12.
- Each separate array starts on a word boundary, and the last row's padding counts toward the size.
- If waits and size both tie, the search prefers fewer XOR terms, and then fewer arrays, counted
  over the whole layout. The answer is the same on any number of cores.
- If nothing fits, the message gives the size of the smallest layout that would be tried. If
  no size would do, it suggests `align 1` only if giving that to every read would get a layout.
- Formulas use 64-bit integers, and division rounds toward zero. Overflow, division by zero, an
  index outside the tile, and a read in which no lane ever takes part are all refused.
- The picture shows the first of a read's worst steps, and doesn't multiply by `times`.
