# Reviews

## 2027-01-08, at 850bf5f
One bug, a slow refusal. I saw no wrong answer and no panic.

### What I tried
- 80,000 small generated tiles and arrays, through the built program, with and without `--elements`,
  against a separate brute force. It compared every address and index, wide reads, the report's
  figures, the picture's counts and lanes, ties on XOR terms and arrays, and suggested budgets.
- The examples cut short at every byte, and with a byte changed. Keywords as names, CR LF, a
  byte-order mark, the same text twice, 64-bit extremes, and very deep and very long formulas.
- Shapes at the limits, bad options, a link, pipes, a full disk, and the program piped into itself.
- Times for sorts, FFTs, transposes, lookup tables and up to 64 fields, at scratch memory's sizes.
- README.md's gap about pairs of runs. In a model of the rule for room, no permutation that fits is
  lost, in any tile up to 33 by 64.

### Bugs
1. **It takes minutes to refuse a budget that's smaller than the data.** This is a 256 by 256 RGB
   image, read by pixels and by columns. Run it with `--budget 49152`:

       array 196608
       field v 1
       read pixels for i in 0..2048 for c in 0..3: v[3*(32*i+lane)+c]
       read columns for i in 0..768 for j in 0..8: v[768*(32*j+lane)+i]

   - Right answer: "nothing fits: the smallest layout needs a budget of 196608", within seconds. The
     data alone is 196,608 bytes, and a plain array of that size serves both reads. With both `i`
     loops cut to `0..1`, it says so in 0.2 s.
   - What it did: it printed that after 153 s of silence on four cores, and 175 s in a second run.
     README.md warns that a refusal can take as long as an answer, but the answer for
     `--budget 196608` took only 83 s.
   - A table of 16,384 records with four 1-byte fields, each read at random, took 128 s to be refused
     at the same budget, and 48 s to be answered at 65,536.

### For the owner to decide
These follow README.md and NOTES.md, but could hurt a user.
- **`--elements` refuses a mass followed by a 12-byte position.** This is NOTES.md's open question:

      array 256
      field mass 4
      field pos 12
      read m for i in 0..8: mass[32*i+lane]
      read p for i in 0..8: pos[32*i+lane]

  It exits with 2, since `pos` starts at byte 1,024. Declaring `pos` first gets indexes, with the same
  waits and size. Neither the message nor README.md suggests trying that.
- **A flat array of bytes can take minutes, well below the sizes that README.md warns of.** With no
  budget, the image in bug 1 took 172 s, for 393,216 lane reads. Folded by hand at width 128, it gets
  the same 0 waits and 199,680 bytes in 9 s.
- **Formulas are signed, where a kernel's lane number is often unsigned.** `if lane - 16 < 8` takes
  lanes 0 to 23 here, but 16 to 23 with CUDA's `threadIdx.x`, so other reads are measured without a
  warning. NOTES.md says "64-bit integers", and README.md only "C's operators".

## 2027-01-08, second review, at 55dedf1
One new bug, a slow answer. I saw no wrong answer and no panic. The code hasn't changed since the
review above, so its bug is still open.

### What I tried
- 7,400 generated descriptions at real sizes, against a new brute force: up to 70 by 100 or an array
  of 1,000, with up to 7 fields, 16 to 64 banks (17, 24, 31 and 48 too) and 64 lanes. About 4,000 had
  a layout. For those I cut the budget to a byte under each answer, up to 11 times, and compared
  waits, size, ties, refusals and every printed address.
- The same layouts with the statements shuffled, on one core. The formulas never changed.
- Spellings of options, odd file names, a slow named pipe, closed streams, and C syntax that it lacks.
- A picture of 70 banks, 20,000 reads, and 2^22 steps of one lane each (24 s and 1.3 GB).
- Times where the plain array is already best, and with other banks and words than the default.
- The gaps that NOTES.md names in wide reads, short last rows and widths that aren't powers of two.

### Bugs
1. **It takes minutes to answer when the plain array has no waits and no padding.** This is a palette
   of 256 colors, with a copy for each lane, which is a usual way to avoid collisions:

       array 8192
       field r 1
       field g 1
       field b 1
       field a 1
       read r for i in 0..2048: r[32*(i*i*(lane + 1)/97 % 256) + lane]
       read g for i in 0..2048: g[32*(i*i*(lane + 1)/97 % 256) + lane]
       read b for i in 0..2048: b[32*(i*i*(lane + 1)/97 % 256) + lane]
       read a for i in 0..2048: a[32*(i*i*(lane + 1)/97 % 256) + lane]

   - Right answer: the plain array, `r[idx] = 4*idx` and so on, within seconds. It has 0 waits, no
     padding, no XOR and one array, so nothing can beat it, even in a tie. README.md says that "the
     search stops early at the floor". Add the line `read whole: r, g, b, a[lane]`, and the same
     layout is printed in 0.3 s.
   - What it did: it printed that layout after 136 s of silence on four cores, or 78 s with
     `--budget 32768`. With a hash that scatters the colors more, it took 268 s.
   - A tile is slow too, though less so. As `tile 256 by 32`, with half as many reads, a like palette
     took 14 s.

### For the owner to decide
- **A wide read with no `group` can hide collisions, and look as good as it can be.** NOTES.md says
  that all lanes go at once, but GPUs commonly serve 16-byte loads 8 lanes at a time:

      tile 32 by 32
      field v 4
      read q for i in 0..8: v[4*i + lane%4][lane/4*4] wide 4

  It keeps the plain array, and shows 24 waits for `plain`, `best` and `floor`. With `group 8`, that
  array has 96 waits, and a swizzle of the same size has none. README.md's examples use `group`, but
  nothing tells a user when it's needed.
- **One spare record can cost a flat array its swizzle, under a tight budget.** Read `v[32*lane + i]`
  and `v[32*i + lane]`, for i in 0..32, from an `array 1025` of 4 bytes each. With `--budget 4100`, all
  992 waits stay, and it takes 4,224 bytes to lose them. Yet the formula that's printed then uses
  only the first 4,100. The rest is the short last row, which NOTES.md counts against the budget.
- **README.md's "up to 5 seconds" for a 256 by 256 tile of one field is low.** With 65,536 lane reads
  at random, a field of 1 byte took 9 s, and one of 3 bytes 15 s. Reading 2-byte values by rows and by
  columns took 74 s with `banks 48`, `word 32` and `lanes 128`.
