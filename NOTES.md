# Notes

## Open questions about the spec
- **What is one wait?** Here the banks work side by side, so a step costs as many waits as its
  busiest bank has words after the first. The other reading adds up the queues of all banks.
- **Must a wide read be aligned as a whole?** The spec only says contiguous. Real vector loads
  fault otherwise, so here it must, unless the read says `align 1`.
- **Do all lanes of a wide read go at once?** Here they do, unless the read says `group N`. Many
  GPUs serve 16-byte reads 8 lanes at a time, and their users have to say so.

## Rules that must always hold
1. No two elements ever share a byte.
2. Every element is aligned, and lies within my memory budget.
3. My wide reads stay contiguous, in order and aligned.
4. Lanes that read the same word count as one access, and different words in one bank wait.
5. No layout that was tried has fewer waits than the one I'm given, or as few in less memory.
6. The formula that's printed is the layout that was measured.

## Other rules
- Fields keep their declared order, with a C struct's gaps. Fields with a gap between them can't be
  read in one piece, so declare the more strictly aligned one first: 8 bytes before 12.
- Each separate array starts on a word boundary, and the last row's padding counts toward the size.
- If waits and size both tie, the search prefers fewer XOR terms, and then fewer arrays, counted
  over the whole layout. The answer is the same on any number of cores.
- If nothing fits, the message gives the size of the smallest layout that would be tried. If
  no size would do, it suggests `align 1` only if giving that to every read would get a layout.
- Formulas use 64-bit integers, and division rounds toward zero. Overflow, division by zero, an
  index outside the tile, and a read in which no lane ever takes part are all refused.
- The picture shows the first of a read's worst steps, and doesn't multiply by `times`.
