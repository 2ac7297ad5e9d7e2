# bankfit

bankfit is a command that works out how to lay out data in fast scratch memory, such as a GPU's shared
memory, so that parallel readers wait for one another as little as possible.

Such memory is divided into *banks*, and its words are dealt out to them in turn. The readers, which
are called *lanes*, all read at the same moment. A bank serves one word at a time, so lanes that want
different words from one bank collide, and have to wait. Lanes that want the same word share it.

You describe your records, as a two-dimensional *tile* or a flat array, and say which of them each lane
reads. One field of one record is an *element*. bankfit tries padding the rows, storing fields in
separate arrays, and *swizzles*, which shuffle each row's columns by XORing bits of the row number into
the column number. It prints the best address formula that it found, the memory that this takes, and
the collisions that remain.

## Running it
Build it, and give it a description:

    stet build -o tmp/bankfit
    tmp/bankfit examples/tight.tile

That file describes a tile of 4-byte values, which 16 lanes read in two ways:

    # The 16-byte reads keep four columns together, so the column reads can't be fully spread out.
    banks 16
    lanes 16
    tile 16 by 16
    field value 4
    budget 1024

    read quads for i in 0..4: value[4*i + lane/4][lane%4 * 4] wide 4 group 4
    read columns for i in 0..16: value[lane][i]

And the answer is:

    Byte addresses
      value[row][col] = 64*row + 4*(col ^ ((row & 3) << 2))

    Memory
      1,024 bytes: 1,024 of data and 0 of padding, starting at a multiple of 16
      A plain array of records takes 1,024 bytes, and the budget is 1,024

    Waits        plain  best  floor
      quads          0     0      0
      columns      240    48      0
      all reads    240    48      0

    Remaining collisions (o is served at once, # has to wait, . is idle)

      columns collides in 16 of 16 steps. The worst has 3 waits, at i = 0:
               bank  0       4       8       12
             turn 1  o . . . o . . . o . . . o . . .
          turns 2-4  # . . . # . . . # . . . # . . .
        Bank 0 serves these lanes in turn: 0, 4, 8, 12

A *step* is a set of lanes that read at the same moment. Its *waits* are the different words in its
busiest bank, less one. The table adds them up for each read. `plain` is for an ordinary array of C
structs, and `best` is for the formula at the top, which is the one to paste into your code. `floor`
is what the sheer number of bytes forces, which no layout can beat and perhaps none can reach.

With no file, or `-`, bankfit reads standard input. `--budget BYTES`, or `-b`, replaces the file's
budget, and `--elements` prints [indexes for typed pointers](#indexes-for-typed-pointers). It exits
with 1 if there's no layout, 2 for bad input or a field that `--elements` can't index, and 3 if output
was lost.

## Describing a tile or an array
Write one statement on each line, in any order. `#` starts a comment.

| Statement | Meaning | Default | At most |
|-|-|-|-|
| `tile ROWS by COLUMNS` | The shape, in records | | 2^20 each, and 4 GiB of data |
| `array N` | A flat array of N records, in place of `tile` | | 2^20, and 4 GiB of data |
| `field NAME BYTES` | The record's next field | | 1024 bytes |
| `banks N` | The number of banks | 32 | 1024 |
| `word BYTES` | A bank's width, a power of two | 4 | 64 |
| `lanes N` | The number of readers | 32 | 1024 |
| `budget BYTES` | The most memory to use | no limit | |
| `read NAME LOOPS: FIELDS[ROW][COLUMN] CLAUSES` | What each lane reads | | 2^22 lanes times iterations, in all |

In a read:
- LOOPS is any number of `for i in START..END`, where END is left out and START is 0 or more. So a
  stencil's `for d in -1..2` has to be shifted.
- FIELDS is one field, or neighbors that are loaded in one piece, as in `x, y`.
- ROW and COLUMN are integer formulas of `lane` and the loops' variables, with C's unary and binary
  operators. Numbers are decimal, or hexadecimal after `0x`. C's octal `017` is refused in a formula,
  and so is `--i`.
- CLAUSES is any of the following, or none. A load of several elements is called a *wide read*.

| Clause | Meaning |
|-|-|
| `wide N` | Each lane loads N neighboring columns, or an array's neighboring records, in one piece, of up to 1024 bytes |
| `align BYTES` | The alignment that the piece needs, a power of two up to 1024 |
| `group N` | Lanes go N at a time, and only collide within their group |
| `times N` | The read counts N times, up to 2^20 |
| `if FORMULA` | Lanes for which this is 0 are idle |

Fields, and pieces with no `align`, are aligned to the largest power of two that divides their size.

### Flat arrays
For a scan, a reduction, a sort or an FFT, describe a flat array. Its reads have one index, and every
record that they load has to be from 0 to N-1. examples/fft.tile says:

    array 4096
    field z 8

    read butterflies for s in 0..12 for w in 0..64 for h in 0..2: z[((32*w + lane) >> s << (s + 1)) + (32*w + lane) % (1 << s) + (h << s)] group 16

Its 1,024 waits all go, in no more memory, and the formula uses `idx` alone:

    z[idx] = 8*(idx ^ (((idx >> 4) & 1) * 15))

### Formulas are signed
Every value in a formula, including `lane`, is a signed 64-bit integer. So `if lane - 16 < 8` takes
lanes 0 to 23, where a kernel with an unsigned lane number, such as `threadIdx.x`, takes 16 to 23. For
the unsigned meaning, write `if lane >= 16 && lane < 24`, or keep the difference's low 32 bits, as in
`if ((lane - 16) & 0xffffffff) < 8`.

### When a read needs `group`
Without `group`, all lanes go at once. But hardware often serves loads that are larger than a word a
few lanes at a time. A GPU with 32 banks of 4 bytes commonly takes 16 lanes of 8-byte loads, and 8
lanes of 16-byte ones. Give such a read `group N` with your hardware's number, or collisions can hide:

    tile 32 by 32
    field v 4
    read q for i in 0..8: v[4*i + lane%4][lane/4*4] wide 4

This keeps the plain array, with `best` at the floor. With `group 8`, that array has 96 waits, and a
swizzle has none. bankfit doesn't guess your hardware, but warns you under the table of waits:

    (q: all lanes go at once. If your hardware serves fewer at a time, add `group N`)

A read gets that line if all of these hold:
- It has no `group`. If your lanes really do go at once, a group of all of them silences it.
- One lane's load is larger than a word, through `wide`, several fields or one large field.
- `lanes` is more than 1, and `lanes` times the load's bytes is more than `banks` times `word`. Idle
  lanes count.

## Indexes for typed pointers
With `--elements`, each formula is an index for a pointer to that field's type. It works for tiles
and flat arrays. examples/particles.tile has three fields of 4 bytes, and
`tmp/bankfit --elements examples/particles.tile` begins:

    Element indexes
      x[row][col] = 48*row + 2*(col ^ ((row >> 1) & 7))
      y[row][col] = 48*row + 2*(col ^ ((row >> 1) & 7)) + 1
      mass[row][col] = 24*row + (col ^ ((row >> 2) & 7)) + 1536

Every pointer points at the start of the whole layout, since the formula includes its field's start.
So here `x`, `y` and `mass` are all `(float *)scratch`. The layout and the rest of the report are the
same as without the option, and memory, alignment and budgets are still in bytes.

A field whose size isn't a power of two can lie between indexes, as one of 12 bytes does in a record
of 16, after 4 bytes of row padding, or in an array that starts at byte 128. If the best layout has
such a field, `--elements` is refused, and the message names it. Declaring that field first may help,
as it does for a 4-byte mass and a 12-byte position. Otherwise, use byte addresses for that layout.

## What it tries
The record is cut into separate arrays at every combination of places between its fields. Each
array then gets its own choice of all of these:
- Its rows are padded by every aligned amount, until both the banks and the alignment repeat.
- Its records are as in C, or rounded up to the strictest alignment of the array's reads.
- It can have a swizzle of one *XOR term*, which XORs any run of the row's bits into the column, among
  the column bits that pass before the banks repeat, if every record stays in its padded row. Unpadded
  rows also get every pair of such terms.
- Or it can have a *spread*, in which any one bit of the row flips three or more neighbors among those
  column bits, as in `col ^ ((row & 1) * 15)`. A spread is tried alone, in unpadded rows, if every
  record stays in its row. In a tie it counts as one XOR term for each bit that it flips.

A flat array of N records is first *folded* into a tile, at the width N and at every power of two from
2 up that's below N. At width W, record `idx` is in row `idx / W` and column `idx % W`, for all
fields, and that tile gets all of the above.
- A width is skipped if any lane's load would span two rows.
- A short last row takes as much memory as a full one. Its spare records count as padding, and
  against the budget. The report's data and plain array are of exactly N records.

The fewest waits wins, then the smaller size, fewer XOR terms, fewer arrays, and last the greater
width. A flat array is only refused if no width has a layout within the budget.

## How long it takes
A budget that's too small is refused without a search for the fewest waits. A plain array that has no
padding, and serves every read at its floor, is kept without one too. Otherwise the time grows with the
reads, the paddings and up to the cube of the number of fields. More or wider banks take longer, since
they bring more paddings and swizzles. A flat array takes a search for each width, so up to 20, though
a good layout at one cuts the others short.

These were measured on four cores, and a slower machine can take twice as long. A *lane read* is one
lane's load in one step.

| Input | Time |
|-|-|
| Each file in examples/ | under 0.1 s |
| An array of 8,192 records with four 1-byte fields, where each lane keeps to its own bank | 0.1 s |
| An array of 196,608 bytes, read once with a stride of 3 and once with a stride of 768 | 3 s |
| Refusing a budget that's too small for those bytes | 0.4 s |
| An FFT of 65,536 values | 1 s |
| A 256 by 256 tile of a 4-byte field, with 65,536 scattered lane reads | 0.4 s |
| The same with a 1-byte field, and with a 3-byte one | 3 s, and 6 s |
| A 256 by 256 tile of a 2-byte field, read by rows and by columns, with `banks 48`, `word 32` and `lanes 128` | 10 s |
| An array of 16,383 with fields of 2 bytes and 1, each with 65,536 scattered lane reads | 30 s |
| A 32 by 32 tile of 32 one-byte fields, each with 1,024 scattered lane reads | 50 s |
| An array of 2^20, with 2^22 strided lane reads | minutes |
| Refusing a budget for that array | 6 s |

Input near several of the limits at once can take much longer.

## What's proved, and what's only tested
**These are proved, for every description that's accepted:**
- The answer is a tried layout within the budget, and no other such layout has fewer waits, or as few
  in less memory. For a flat array, this and the next hold over all the widths that are tried.
- If any tried layout fits the budget, one is chosen, though `--elements` may then be refused. If
  they're all too large, the budget that's suggested is the size of the smallest.
- Waits are counted rightly, in the search and for each read's `plain` and `best`. No layout that
  passes the two checks below beats a read's `floor`, whether or not it's tried.
- Every load is of whole elements inside the tile or the array, and the starting alignment suits the
  word, every field and every read.
- Each record of a flat array has a place in its folded tile, and working out its address from `idx`
  alone gives the same result as from its row and column.
- With `--elements`, an element's index times its size is its byte address. A field is only refused if
  one of its addresses isn't a multiple of its size, which never happens for a power of two.

**Two rules are checked on every run,** before anything is printed, and the program panics if either
fails. It's proved that neither check lets a bad layout through.
- Every element has its own aligned bytes, inside the layout's size.
- Every lane's load, in every step, is contiguous, in order and aligned.

**The proofs have these limits:**
- They don't cover reading your description, or writing the report. So **the formula that you paste
  is only tested,** in bytes and in elements, including a flat array's shifts and row padding.
- They don't show that a run finishes, or that it never panics.
- They leave out layouts with 2^63 waits or more. The input's limits allow none, but that isn't proved.
- They share a few helpers with the code, chiefly `Place.address`, which works out an element's
  address. The tests have their own.
- They show that one XOR term or a spread is tried whenever its records stay in their row, but they
  don't show that for a pair of terms.

**The rest is only tested,** mostly on small generated tiles and arrays:
- Parsing is compared with a generator that knows what each description and formula means. Mistakes,
  `--budget` and exit codes are tested by examples.
- How ties in both waits and size are broken, and that the proofs' list of tried layouts matches "What
  it tries", are compared with brute force.
- The report's sizes, totals and warnings, and the picture's counts on tiles, are compared with a slow
  model. That includes what `plain` is and when it's `-`, that `floor` is no lower than the bytes force,
  and that folding changes neither. The picture's drawing is tested by examples.
- The printed formulas are evaluated, also at real sizes. Answers with and without `--elements` are
  compared, to see that only the heading and the units change, or that the right field is refused.
- Whether a refusal rightly blames a gap or an alignment is tested by following its advice.
- Refusals, plain arrays that can't be beaten and large arrays of bytes are timed at real sizes.
- Allocations are counted, to see that a search needs none for each swizzle that it tries.

To read the claims, start at `best_layout` in src/search.stet and `best_fold` in src/fold.stet. Their
terms are defined in src/promise.stet, src/rules.stet and src/tried.stet. Those about `--elements` are
in src/lemmas/elements.stet.
