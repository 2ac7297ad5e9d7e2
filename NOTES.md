# Notes

## Open questions about the spec
None.

## Rules that must always hold
1. No two elements ever share a byte.
2. Every element is aligned, and lies within my memory budget.
3. My wide reads stay contiguous, in order and aligned.
4. Lanes that read the same word count as one access, and different words in one bank wait. The banks
   work side by side, so their queues aren't added up.
5. Within my budget, no layout that README.md lists as tried has fewer waits than the one I'm given, or
   as few in less memory, however early the search stops. For a flat array, that includes what I'd get
   by folding it by hand, at any width that's tried.
6. The formula that's printed is the layout that was measured, whether it's in `row` and `col` or in
   `idx`, in bytes or in elements. So rules 1 to 3 hold of what I paste.
7. Asking for elements never changes which layout is chosen.
8. Byte addresses keep a factor of 1, as in `1*col`.
9. `--elements` is refused, with exit code 2 and the field's name, just when some element's address in
   the chosen layout isn't a multiple of its size. So with one row, one column or one record, a stride
   that's only ever multiplied by 0 needn't be a whole number of elements, and is rounded down.

## Other rules
- Fields keep their declared order, with a C struct's gaps. Fields with a gap between them can't be
  read in one piece, so declare the more strictly aligned one first: 8 bytes before 12.
- Each separate array starts on a word boundary, and the last row's padding counts toward the size.
- No further layouts are tried before a budget is refused, even if one would fit:
  - A 3 by 3 tile of 1 and then 8 bytes needs 88 bytes, though reordered fields would take 81.
  - A 3 by 3 tile of 2 and then 1 byte needs 29, though an array that started mid-word would make it 27.
  - A record of 10 bytes that's read 4-aligned in every column, and 8-aligned in the even ones, is
    padded to 16, though 12 would do.
- If no size would do, the message suggests `align 1` only if giving that to every read would get a
  layout.
- In a tie, XOR terms and arrays are counted over the whole layout. Of spreads that tie, the search
  takes the lowest column bits, and then the lowest row bit. The answer is the same on any number of
  cores.
- A search runs to its end, in silence, however long that takes.
- In a formula, division rounds toward zero. Overflow, division by zero, a load that reaches outside the
  tile, and a read in which no lane ever takes part are all refused.
- The warning about `group` changes no layout and no count.
- The picture shows the first of a read's worst steps, and doesn't multiply by `times`.
