// Whole answers for tiles.
import server/scenarios { run_command }
import ../main { expect_answer, with_tool }

test "it prints the formula, the memory and the waits" with scenarios {
  expected = """
    Byte addresses
      value[row][col] = 128*row + 4*(col ^ (row & 31))

    Memory
      4,096 bytes: 4,096 of data and 0 of padding, starting at a multiple of 4
      A plain array of records takes 4,096 bytes, and the budget is 4,224

    Waits        plain  best  floor
      rows           0     0      0
      columns      992     0      0
      all reads    992     0      0

    No collisions remain.

    """
  expect_answer("transpose", "", expected)
}

test "a spread mends a tile's butterflies" with scenarios {
  index = "((lane >> s << (s + 1)) + lane % (1 << s))"
  input = "tile 2 by 8\nbanks 8\nlanes 8\nfield v 4\nread pairs for s in 0..4: v[{index} / 8][{index} % 8]\n"
  expected = """
    Byte addresses
      v[row][col] = 32*row + 4*(col ^ ((row & 1) * 7))

    Memory
      64 bytes: 64 of data and 0 of padding, starting at a multiple of 4
      A plain array of records takes 64 bytes

    Waits        plain  best  floor
      pairs          3     0      0
      all reads      3     0      0

    No collisions remain.

    """
  expect_answer("", input, expected)
}

test "a plain array that can't serve a wide read gets no count" with scenarios {
  input = "tile 1 by 4\nfield x 4\nfield y 4\nread pair: x[0][0] wide 2"
  with_tool(() => {
    expect run_command("-", input: input).stdout.contains("  all reads      -     0      0\n  (-: ")
  })
}

test "formulas are signed, so a difference can be below 0" with scenarios {
  input = """
    tile 32 by 32
    field v 4
    read down: v[lane][0] if lane - 16 < 8
    """
  expected = """
    Byte addresses
      v[row][col] = 128*row + 4*(col ^ (row & 31))

    Memory
      4,096 bytes: 4,096 of data and 0 of padding, starting at a multiple of 4
      A plain array of records takes 4,096 bytes

    Waits        plain  best  floor
      down          23     0      0
      all reads     23     0      0

    No collisions remain.

    """
  expect_answer("", input, expected)
}
