# Reviews

## 2027-01-08, at 850bf5f
One bug, a slow refusal. I saw no wrong answer and no panic.

### What I tried
- 80,000 small generated tiles and arrays, through the built program, with and without `--elements`,
  against a separate brute force. It compared every address and index, wide reads, the report's
  figures, the picture's counts and lanes, ties on XOR terms and arrays, and suggested budgets.
- The examples cut short at every byte, and with a byte changed. Keywords as names, CR LF, a
  byte-order mark, the same text twice, 64-bit extremes, and very deep and very long formulas.
- Shapes at the limits, bad options, a link, pipes, a full disk, and the program piped into itself.
- Times for sorts, FFTs, transposes, lookup tables and up to 64 fields, at scratch memory's sizes.
- README.md's gap about pairs of runs. In a model of the rule for room, no permutation that fits is
  lost, in any tile up to 33 by 64.

### Bugs
1. **It takes minutes to refuse a budget that's smaller than the data.** This is a 256 by 256 RGB
   image, read by pixels and by columns. Run it with `--budget 49152`:

       array 196608
       field v 1
       read pixels for i in 0..2048 for c in 0..3: v[3*(32*i+lane)+c]
       read columns for i in 0..768 for j in 0..8: v[768*(32*j+lane)+i]

   - Right answer: "nothing fits: the smallest layout needs a budget of 196608", within seconds. The
     data alone is 196,608 bytes, and a plain array of that size serves both reads. With both `i`
     loops cut to `0..1`, it says so in 0.2 s.
   - What it did: it printed that after 153 s of silence on four cores, and 175 s in a second run.
     README.md warns that a refusal can take as long as an answer, but the answer for
     `--budget 196608` took only 83 s.
   - A table of 16,384 records with four 1-byte fields, each read at random, took 128 s to be refused
     at the same budget, and 48 s to be answered at 65,536.

### For the owner to decide
These follow README.md and NOTES.md, but could hurt a user.
- **`--elements` refuses a mass followed by a 12-byte position.** This is NOTES.md's open question:

      array 256
      field mass 4
      field pos 12
      read m for i in 0..8: mass[32*i+lane]
      read p for i in 0..8: pos[32*i+lane]

  It exits with 2, since `pos` starts at byte 1,024. Declaring `pos` first gets indexes, with the same
  waits and size. Neither the message nor README.md suggests trying that.
- **A flat array of bytes can take minutes, well below the sizes that README.md warns of.** With no
  budget, the image in bug 1 took 172 s, for 393,216 lane reads. Folded by hand at width 128, it gets
  the same 0 waits and 199,680 bytes in 9 s.
- **Formulas are signed, where a kernel's lane number is often unsigned.** `if lane - 16 < 8` takes
  lanes 0 to 23 here, but 16 to 23 with CUDA's `threadIdx.x`, so other reads are measured without a
  warning. NOTES.md says "64-bit integers", and README.md only "C's operators".
