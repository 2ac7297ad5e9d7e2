// Whole answers for flat arrays.
import server/scenarios
import ../main { expect_answer }

test "a reduction's array is folded, and its formula is in idx" with scenarios {
  input = """
    array 1024
    field value 4
    read tree for s in 0..10 for w in 0..16: value[(32*w + lane) << (s + 1)] if (32*w + lane) << (s + 1) < 1024
    """
  expected = """
    Byte addresses
      value[idx] = 4*(idx ^ ((idx >> 5) & 31))

    Memory
      4,096 bytes: 4,096 of data and 0 of padding, starting at a multiple of 4
      A plain array of records takes 4,096 bytes

    Waits        plain  best  floor
      tree         155     0      0
      all reads    155     0      0

    No collisions remain.

    """
  expect_answer("", input, expected)
}

test "an FFT's array gets a spread" with scenarios {
  input = """
    array 256
    field z 8
    read butterflies for s in 0..8 for w in 0..4 for h in 0..2: z[((32*w + lane) >> s << (s + 1)) + (32*w + lane) % (1 << s) + (h << s)] group 16
    """
  expected = """
    Byte addresses
      z[idx] = 8*(idx ^ (((idx >> 4) & 1) * 15))

    Memory
      2,048 bytes: 2,048 of data and 0 of padding, starting at a multiple of 8
      A plain array of records takes 2,048 bytes

    Waits          plain  best  floor
      butterflies     64     0      0
      all reads       64     0      0

    No collisions remain.

    """
  expect_answer("", input, expected)
}

test "a plain array with no waits still loses if it has gaps" with scenarios {
  input = """
    array 8
    banks 8
    lanes 8
    field live 1
    field x 4
    field y 4
    read flags: live[lane]
    read xs: x[lane]
    read ys: y[lane]
    """
  expected = """
    Byte addresses
      live[idx] = 1*idx
      x[idx] = 4*idx + 8
      y[idx] = 4*idx + 40

    Memory
      72 bytes: 72 of data and 0 of padding, starting at a multiple of 4
      A plain array of records takes 96 bytes

    Waits        plain  best  floor
      flags          0     0      0
      xs             0     0      0
      ys             0     0      0
      all reads      0     0      0

    No collisions remain.

    """
  expect_answer("", input, expected)
}

test "the spare records of a short last row are padding" with scenarios {
  input = """
    array 100
    banks 8
    lanes 8
    field v 4
    read strides for s in 0..4: v[lane << s] if lane << s < 100
    """
  expected = """
    Byte addresses
      v[idx] = 4*(idx ^ ((idx >> 3) & 7))

    Memory
      416 bytes: 400 of data and 16 of padding, starting at a multiple of 4
      A plain array of records takes 400 bytes

    Waits        plain  best  floor
      strides       11     0      0
      all reads     11     0      0

    No collisions remain.

    """
  expect_answer("", input, expected)
}

test "spare records count against the budget" with scenarios {
  input = """
    array 100
    banks 8
    lanes 8
    field v 4
    read strides for s in 0..4: v[lane << s] if lane << s < 100
    """
  expected = """
    Byte addresses
      v[idx] = 4*(idx ^ ((idx >> 3) & 3))

    Memory
      400 bytes: 400 of data and 0 of padding, starting at a multiple of 4
      A plain array of records takes 400 bytes, and the budget is 400

    Waits        plain  best  floor
      strides       11     1      0
      all reads     11     1      0

    Remaining collisions (o is served at once, # has to wait, . is idle)

      strides collides in 1 of 4 steps. The worst has 1 wait, at s = 3:
               bank  0       4
             turn 1  o o o o . . . .
             turn 2  # # # # . . . .
        Bank 0 serves these lanes in turn: 0, 4

    """
  expect_answer("--budget 400", input, expected)
}

test "an array's fields share a width, and each has its own padding and swizzle" with scenarios {
  input = """
    array 64
    banks 8
    lanes 8
    field key 2
    field value 4
    read keys for i in 0..8: key[8*i + lane]
    read blocks for i in 0..8: value[8*lane + i]
    read triples: value[8*lane + 1] wide 3 group 2
    """
  expected = """
    Byte addresses
      key[idx] = 2*idx
      value[idx] = 4*(idx ^ (((idx >> 3) & 1) << 2)) + 4*(idx >> 3) + 128

    Memory
      416 bytes: 384 of data and 32 of padding, starting at a multiple of 4
      A plain array of records takes 512 bytes

    Waits        plain  best  floor
      keys           8     0      0
      blocks        56     0      0
      triples        -     0      0
      all reads      -     0      0
      (-: a plain array would split or misalign a wide read)

    No collisions remain.

    """
  expect_answer("", input, expected)
}

test "an array whose loads would span the rows of every fold stays in one row" with scenarios {
  input = """
    array 64
    banks 8
    lanes 8
    field v 4
    read windows for i in 0..7: v[8*i + lane] wide 2 align 4
    read eighths: v[8*lane]
    """
  expected = """
    Byte addresses
      v[idx] = 4*idx

    Memory
      256 bytes: 256 of data and 0 of padding, starting at a multiple of 4
      A plain array of records takes 256 bytes

    Waits        plain  best  floor
      windows        7     7      7
      eighths        7     7      0
      all reads     14    14      7
      (windows: all lanes go at once. If your hardware serves fewer at a time, add `group N`)

    Remaining collisions (o is served at once, # has to wait, . is idle)

      windows collides in 7 of 7 steps. The worst has 1 wait, at i = 0:
               bank  0       4
             turn 1  o o o o o o o o
             turn 2  # . . . . . . .
        Bank 0 serves these lanes in turn: 0, 7

      eighths collides in 1 of 1 step. The worst has 7 waits:
               bank  0       4
             turn 1  o . . . . . . .
          turns 2-8  # . . . . . . .
        Bank 0 serves these lanes in turn: 0, 1, 2, 3, 4, 5, 6, 7

    """
  expect_answer("", input, expected)
}

test "an array's record of seven fields is swizzled whole, for the one that's read" with scenarios {
  input = """
    array 16
    banks 4
    lanes 4
    field a 4
    field b 4
    field c 4
    field d 4
    field e 4
    field f 4
    field g 4
    read strided for i in 0..4: d[4*lane + i]
    """
  expected = """
    Byte addresses
      a[idx] = 28*(idx ^ ((idx >> 2) & 3))
      b[idx] = 28*(idx ^ ((idx >> 2) & 3)) + 4
      c[idx] = 28*(idx ^ ((idx >> 2) & 3)) + 8
      d[idx] = 28*(idx ^ ((idx >> 2) & 3)) + 12
      e[idx] = 28*(idx ^ ((idx >> 2) & 3)) + 16
      f[idx] = 28*(idx ^ ((idx >> 2) & 3)) + 20
      g[idx] = 28*(idx ^ ((idx >> 2) & 3)) + 24

    Memory
      448 bytes: 448 of data and 0 of padding, starting at a multiple of 4
      A plain array of records takes 448 bytes

    Waits        plain  best  floor
      strided       12     0      0
      all reads     12     0      0

    No collisions remain.

    """
  expect_answer("", input, expected)
}
