// Whole answers for tiles.
import server/scenarios { run_command }
import ../main { expect_answer, with_tool }

test "it prints the formula, the memory and the waits" with scenarios {
  expected = """
    Byte addresses
      value[row][col] = 128*row + 4*(col ^ (row & 31))

    Memory
      4,096 bytes: 4,096 of data and 0 of padding, starting at a multiple of 4
      A plain array of records takes 4,096 bytes, and the budget is 4,224

    Waits        plain  best  floor
      rows           0     0      0
      columns      992     0      0
      all reads    992     0      0

    No collisions remain.

    """
  expect_answer("transpose", "", expected)
}

test "a spread mends a tile's butterflies" with scenarios {
  index = "((lane >> s << (s + 1)) + lane % (1 << s))"
  input = "tile 2 by 8\nbanks 8\nlanes 8\nfield v 4\nread pairs for s in 0..4: v[{index} / 8][{index} % 8]\n"
  expected = """
    Byte addresses
      v[row][col] = 32*row + 4*(col ^ ((row & 1) * 7))

    Memory
      64 bytes: 64 of data and 0 of padding, starting at a multiple of 4
      A plain array of records takes 64 bytes

    Waits        plain  best  floor
      pairs          3     0      0
      all reads      3     0      0

    No collisions remain.

    """
  expect_answer("", input, expected)
}

test "a plain array that can't serve a wide read gets no count" with scenarios {
  input = "tile 1 by 4\nfield x 4\nfield y 4\nread pair: x[0][0] wide 2"
  with_tool(() => {
    expect run_command("-", input: input).stdout.contains("  all reads      -     0      0\n  (-: ")
  })
}

test "formulas are signed, so a difference can be below 0" with scenarios {
  input = """
    tile 32 by 32
    field v 4
    read down: v[lane][0] if lane - 16 < 8
    """
  expected = """
    Byte addresses
      v[row][col] = 128*row + 4*(col ^ (row & 31))

    Memory
      4,096 bytes: 4,096 of data and 0 of padding, starting at a multiple of 4
      A plain array of records takes 4,096 bytes

    Waits        plain  best  floor
      down          23     0      0
      all reads     23     0      0

    No collisions remain.

    """
  expect_answer("", input, expected)
}

test "-b makes room for padding, and `times` decides which field gets it" with scenarios {
  input = """
    tile 3 by 3
    banks 3
    word 4
    lanes 3
    field x 4
    field y 4
    budget 72
    read seldom: x[lane][0] wide 1 times 1
    read often: y[lane][0] wide 1 times 5
    read pair: x[0][0] wide 2 times 1 group 3
    """
  expected = """
    Byte addresses
      x[row][col] = 12*row + 4*col
      y[row][col] = 16*row + 4*col + 36

    Memory
      84 bytes: 72 of data and 12 of padding, starting at a multiple of 8
      A plain array of records takes 72 bytes, and the budget is 84

    Waits        plain  best  floor
      seldom         2     2      0
      often         10     0      0
      pair           -     0      0
      all reads      -     2      0
      (-: a plain array would split or misalign a wide read)

    Remaining collisions (o is served at once, # has to wait, . is idle)

      seldom collides in 1 of 1 step. The worst has 2 waits:
               bank  0
             turn 1  o . .
          turns 2-3  # . .
        Bank 0 serves these lanes in turn: 0, 1, 2

    """
  expect_answer("- -b 84", input, expected)
}

test "two strides get a pair of XOR terms" with scenarios {
  input = """
    tile 16 by 4
    banks 4
    word 4
    lanes 4
    field x 4
    read near: x[lane][0] wide 1 times 1
    read far: x[4*lane][0] wide 1 times 1
    """
  expected = """
    Byte addresses
      x[row][col] = 16*row + 4*(col ^ (row & 3) ^ ((row >> 2) & 3))

    Memory
      256 bytes: 256 of data and 0 of padding, starting at a multiple of 4
      A plain array of records takes 256 bytes

    Waits        plain  best  floor
      near           3     0      0
      far            3     0      0
      all reads      6     0      0

    No collisions remain.

    """
  expect_answer("", input, expected)
}

test "a picture of many banks wraps, and shows shared words and a long queue" with scenarios {
  input = """
    tile 1 by 720
    banks 36
    word 4
    lanes 20
    field h 2
    read halves: h[0][lane/2*72 + 66 + lane%2] wide 1 times 1
    """
  expected = """
    Byte addresses
      h[row][col] = 1440*row + 2*col

    Memory
      1,440 bytes: 1,440 of data and 0 of padding, starting at a multiple of 4
      A plain array of records takes 1,440 bytes

    Waits        plain  best  floor
      halves         9     9      0
      all reads      9     9      0

    Remaining collisions (o is served at once, # has to wait, . is idle)

      halves collides in 1 of 1 step. The worst has 9 waits:
               bank  0       4       8       12      16      20      24      28
             turn 1  . . . . . . . . . . . . . . . . . . . . . . . . . . . . . . . .
               bank  32
             turn 1  . o . .
         turns 2-10  . # . .
        Bank 33 serves these lanes in turn: 0+1, 2+3, 4+5, 6+7, 8+9, 10+11, 12+13, 14+15, and 2 more turns

    """
  expect_answer("", input, expected)
}

test "a record of nine fields stays plain if its one read has no waits" with scenarios {
  input = """
    tile 4 by 4
    banks 4
    lanes 4
    field a 4
    field b 4
    field c 4
    field d 4
    field e 4
    field f 4
    field g 4
    field h 4
    field i 4
    read across for i in 0..4: e[i][lane]
    """
  expected = """
    Byte addresses
      a[row][col] = 144*row + 36*col
      b[row][col] = 144*row + 36*col + 4
      c[row][col] = 144*row + 36*col + 8
      d[row][col] = 144*row + 36*col + 12
      e[row][col] = 144*row + 36*col + 16
      f[row][col] = 144*row + 36*col + 20
      g[row][col] = 144*row + 36*col + 24
      h[row][col] = 144*row + 36*col + 28
      i[row][col] = 144*row + 36*col + 32

    Memory
      576 bytes: 576 of data and 0 of padding, starting at a multiple of 4
      A plain array of records takes 576 bytes

    Waits        plain  best  floor
      across         0     0      0
      all reads      0     0      0

    No collisions remain.

    """
  expect_answer("", input, expected)
}

test "a record of seven fields stays whole if one swizzle serves both its reads" with scenarios {
  input = """
    tile 4 by 4
    banks 4
    lanes 4
    field a 4
    field b 4
    field c 4
    field d 4
    field e 4
    field f 4
    field g 4
    read down for i in 0..4: g[lane][i]
    read across for i in 0..4: c[i][lane]
    """
  expected = """
    Byte addresses
      a[row][col] = 112*row + 28*(col ^ (row & 3))
      b[row][col] = 112*row + 28*(col ^ (row & 3)) + 4
      c[row][col] = 112*row + 28*(col ^ (row & 3)) + 8
      d[row][col] = 112*row + 28*(col ^ (row & 3)) + 12
      e[row][col] = 112*row + 28*(col ^ (row & 3)) + 16
      f[row][col] = 112*row + 28*(col ^ (row & 3)) + 20
      g[row][col] = 112*row + 28*(col ^ (row & 3)) + 24

    Memory
      448 bytes: 448 of data and 0 of padding, starting at a multiple of 4
      A plain array of records takes 448 bytes

    Waits        plain  best  floor
      down          12     0      0
      across         0     0      0
      all reads     12     0      0

    No collisions remain.

    """
  expect_answer("", input, expected)
}
