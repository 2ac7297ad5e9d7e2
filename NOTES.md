# Notes

## Open questions about the spec
None.

## Rules that must always hold
1. No two elements ever share a byte.
2. Every element is aligned, and lies within my memory budget.
3. My wide reads stay contiguous, in order and aligned.
4. Lanes that read the same word count as one access, and different words in one bank wait.
5. No layout that README.md lists as tried has fewer waits than the one I'm given, or as few in less
   memory, however early the search stops.
6. The formula that's printed is the layout that was measured, whether it's in `row` and `col` or in
   `idx`, in bytes or in elements. So rules 1 to 3 hold of what I paste.
7. A flat array's answer is never worse than what I'd get by folding it by hand, at any width that's
   tried, within the same budget.
8. Asking for elements never changes which layout is chosen.
9. `--elements` has no effect on an answer that doesn't ask for it. Byte addresses keep a factor of 1,
   as in `1*col`.
10. If no index reaches a field in the chosen layout, `--elements` is refused, with exit code 2 and the
    field's name.

## Other rules
- The banks work side by side, so a step waits for its busiest bank, and their queues aren't added up.
- A wide read is aligned as a whole, unless its `align` asks for less.
- All lanes go at once, even in a wide read, unless the read says `group N`. The hardware is never
  guessed, so the warning about `group` changes no layout and no count.
- A search runs to its end, in silence, however long that takes.
- Loops start at 0 or more, so a stencil's `for d in -1..2` is refused, and has to be shifted.
- No further layouts are tried before a budget is refused, even if one would fit:
  - Fields aren't reordered: a 3 by 3 tile of 1 and then 8 bytes needs 88 bytes, and not 81.
  - Arrays start on a word: a 3 by 3 tile of 2 and then 1 byte needs 29, and not 27.
  - A record is only padded to its reads' strictest alignment: one of 10 bytes that's read 4-aligned
    in every column, and 8-aligned in the even ones, takes 16, and not 12.
- Fields keep their declared order, with a C struct's gaps. Fields with a gap between them can't be
  read in one piece, so declare the more strictly aligned one first: 8 bytes before 12.
- Each separate array starts on a word boundary, and the last row's padding counts toward the size.
- A flat array of N records is folded at the width N, and at each power of two from 2 up that's below
  N, unless a load would span two rows there. All its fields share the width. The spare records of a
  short last row are padding, and count against the budget.
- A spread, in which one row bit flips three or more neighboring column bits, is tried alone and in
  unpadded rows. It counts as one XOR term for each bit that it flips.
- If waits and size both tie, the search prefers fewer XOR terms, and then fewer arrays, counted
  over the whole layout, and last a flat array's greater width. Of spreads that tie, it takes the
  lowest column bits, and then the lowest row bit. The answer is the same on any number of cores.
- If nothing fits, the message gives the size of the smallest layout that would be tried, at any
  width. If no size would do, it suggests `align 1` only if giving that to every read would get a layout.
- Formulas use signed 64-bit integers, and division rounds toward zero. Overflow, division by zero, a
  load that reaches outside the tile or the array, and a read in which no lane ever takes part are all
  refused.
- The picture shows the first of a read's worst steps, and doesn't multiply by `times`.
- `--elements` is only refused if some element's address isn't a multiple of its size. With one row,
  one column or one record, a stride that's only ever multiplied by 0 needn't be a whole number of
  elements, and is rounded down.
