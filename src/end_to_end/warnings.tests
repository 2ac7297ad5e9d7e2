// The warning that a read may need `group`.
import random
import server/scenarios { CommandResult }
import ../main { expect_answer, result_of }
import ../samples

test "a wide read with no group gets a warning" with scenarios {
  input = """
    tile 32 by 32
    field v 4
    read q for i in 0..8: v[4*i + lane%4][lane/4*4] wide 4
    """
  expected = """
    Byte addresses
      v[row][col] = 128*row + 4*col

    Memory
      4,096 bytes: 4,096 of data and 0 of padding, starting at a multiple of 16
      A plain array of records takes 4,096 bytes

    Waits        plain  best  floor
      q             24    24     24
      all reads     24    24     24
      (q: all lanes go at once. If your hardware serves fewer at a time, add `group N`)

    Remaining collisions (o is served at once, # has to wait, . is idle)

      q collides in 8 of 8 steps. The worst has 3 waits, at i = 0:
               bank  0       4       8       12      16      20      24      28
             turn 1  o o o o o o o o o o o o o o o o o o o o o o o o o o o o o o o o
          turns 2-4  # # # # # # # # # # # # # # # # # # # # # # # # # # # # # # # #
        Bank 0 serves these lanes in turn: 0, 1, 2, 3

    """
  expect_answer("", input, expected)
}

test "warnings follow the plain array's note, in the reads' order" with scenarios {
  input = """
    array 16
    banks 4
    lanes 8
    field z 8
    field v 4
    read pairs: v[2*lane] wide 2 if lane < 2
    read singles: v[lane]
    read grouped: z[lane] group 8
    read doubles: z[lane]
    """
  expected = """
    Byte addresses
      z[idx] = 8*idx
      v[idx] = 4*idx + 128

    Memory
      192 bytes: 192 of data and 0 of padding, starting at a multiple of 8
      A plain array of records takes 256 bytes

    Waits        plain  best  floor
      pairs          -     0      0
      singles        7     1      1
      grouped        7     3      3
      doubles        7     3      3
      all reads      -     7      7
      (-: a plain array would split or misalign a wide read)
      (pairs: all lanes go at once. If your hardware serves fewer at a time, add `group N`)
      (doubles: all lanes go at once. If your hardware serves fewer at a time, add `group N`)

    Remaining collisions (o is served at once, # has to wait, . is idle)

      singles collides in 1 of 1 step. The worst has 1 wait:
               bank  0
             turn 1  o o o o
             turn 2  # # # #
        Bank 0 serves these lanes in turn: 0, 4

      grouped collides in 1 of 1 step. The worst has 3 waits:
               bank  0
             turn 1  o o o o
          turns 2-4  # # # #
        Bank 0 serves these lanes in turn: 0, 2, 4, 6

      doubles collides in 1 of 1 step. The worst has 3 waits:
               bank  0
             turn 1  o o o o
          turns 2-4  # # # #
        Bank 0 serves these lanes in turn: 0, 2, 4, 6

    """
  expect_answer("", input, expected)
}

// Goes by the text for `group`, since a group of all the lanes has the same steps as none.
fn expected_warnings(sample: samples.Sample) -> List<Text> {
  memory = sample.meaning.memory
  var warnings = List<Text>()
  for at, line in sample.text.lines().filter(line => line.starts_with("read ")) {
    bytes = sample.meaning.reads[at].load.bytes
    if line.contains(" group ") or bytes <= memory.word_bytes or memory.lanes == 1 { continue }
    if memory.lanes * bytes <= memory.banks * memory.word_bytes { continue }
    warnings.push(
      "  (r{at}: all lanes go at once. If your hardware serves fewer at a time, add `group N`)"
    )
  }

  warnings
}

test "just the reads that may need a group are warned of, under the waits" (seed: u32) {
  var rng = random.new(seed)
  for sample in [samples.draw(edit rng), samples.draw_array(edit rng)] {
    CommandResult { exit_code, stdout: output, .. } = result_of(sample.text)
    if exit_code != 0 { continue }
    from_totals = output.cut_text("  all reads").1 else panic("the totals are missing")
    under_table = from_totals.cut_text("\n\n").0.lines().map(line => "{line}")
    expected = expected_warnings(sample)
    expect under_table[1 + output.count("(-: ")..] == expected
    expect output.count("`group N`") == expected.size
  }
}

test "a warning needs several lanes, even idle ones, and more bytes than the banks hold" {
  (lanes, clause, warnings) =
    each((1, "wide 8", 0), (2, "wide 2", 0), (2, "wide 3 if lane == 0", 1))
  input = "array 8\nbanks 4\nlanes {lanes}\nfield v 4\nread r: v[0] {clause}"
  printed = result_of(input)
  expect printed.exit_code == 0 and printed.stdout.count("`group N`") == warnings
}
