// These tests run the real main on a simulated machine.
import random
import server/scenarios { CommandResult, run_command, write_file }
import ./formula { evaluate }
import ./samples

const transpose: [u8] = embed "../examples/transpose.tile"
const tight: [u8] = embed "../examples/tight.tile"
const particles: [u8] = embed "../examples/particles.tile"
const readme_bytes: [u8] = embed "../README.md"

fn with_tool(scene: fn()) {
  scenarios.run(main, autostart: false, () => {
    write_file("transpose", transpose)
    scene()
  })
}

fn expect_answer(arguments: Str, input: Str, expected: Str) {
  with_tool(() => {
    expect run_command(arguments, input: input) == CommandResult { stdout: expected }
  })
}

fn expect_refusal(arguments: Str, input: Str, exit_code: u8, message: Str) {
  with_tool(() => {
    expect run_command(arguments, input: input) == refused(exit_code, message)
  })
}

fn refused(exit_code: u8, message: Str) -> CommandResult {
  CommandResult { exit_code, stderr: "bankfit: {message}\n" }
}

// What the command would print. It needs no simulated machine, so it suits generated inputs.
fn result_of(text: Str, budget: Size? = none, unit: Unit = :bytes) -> CommandResult {
  stdout = answer(text, budget, unit) catch e { return refused(e.exit.code, e.message) }
  CommandResult { stdout }
}

test "it prints the formula, the memory and the waits" with scenarios {
  expected = """
    Byte addresses
      value[row][col] = 128*row + 4*(col ^ (row & 31))

    Memory
      4,096 bytes: 4,096 of data and 0 of padding, starting at a multiple of 4
      A plain array of records takes 4,096 bytes, and the budget is 4,224

    Waits        plain  best  floor
      rows           0     0      0
      columns      992     0      0
      all reads    992     0      0

    No collisions remain.

    """
  expect_answer("transpose", "", expected)
}

test "it prints README.md's worked example" with scenarios {
  readme = readme_bytes.utf8() else panic("README.md isn't UTF-8")
  with_tool(() => {
    printed = run_command("", input: tight).stdout
    quoted = printed.lines().map(line => if line.is_empty() { "" } else { "    {line}" })
    expect readme.contains("And the answer is:\n\n{quoted.join("\n")}\n\nA *step*")
  })
}

test "it prints README.md's example of --elements" with scenarios {
  readme = readme_bytes.utf8() else panic("README.md isn't UTF-8")
  with_tool(() => {
    printed = run_command("--elements", input: particles).stdout
    quoted = printed.cut_text("\n\n").0.lines().map(line => "    {line}")
    expect readme.contains("begins:\n\n{quoted.join("\n")}\n\nEvery pointer")
  })
}

test "a spread mends a tile's butterflies" with scenarios {
  index = "((lane >> s << (s + 1)) + lane % (1 << s))"
  input = "tile 2 by 8\nbanks 8\nlanes 8\nfield v 4\nread pairs for s in 0..4: v[{index} / 8][{index} % 8]\n"
  expected = """
    Byte addresses
      v[row][col] = 32*row + 4*(col ^ ((row & 1) * 7))

    Memory
      64 bytes: 64 of data and 0 of padding, starting at a multiple of 4
      A plain array of records takes 64 bytes

    Waits        plain  best  floor
      pairs          3     0      0
      all reads      3     0      0

    No collisions remain.

    """
  expect_answer("", input, expected)
}

test "--budget replaces the file's budget, whether it's higher or lower" with scenarios {
  // A word of padding in each row takes 48 bytes, and saves both waits.
  tile = "banks 3\nlanes 3\ntile 3 by 3\nfield x 4\nread r: x[lane][0]\n"
  in_file = each("", "budget 0", "budget 36", "budget 48", "budget 999")
  with_tool(() => {
    roomy = run_command("--budget 48", input: tile + in_file)
    expect roomy == run_command("", input: tile + "budget 48")
    expect roomy.stdout.contains("= 16*row + 4*col\n") and roomy.stdout.contains("budget is 48\n")
    snug = run_command("-b 47", input: tile + in_file)
    expect snug == run_command("", input: tile + "budget 47")
    expect snug.stdout.contains("= 12*row + 4*col\n") and snug.stdout.contains("budget is 47\n")
    expect run_command("--budget 0", input: tile + in_file)
      == refused(1, "nothing fits: the smallest layout needs a budget of 36")
  })
}

test "a byte-order mark is skipped" with scenarios {
  with_tool(() => {
    expect run_command("", input: concat(["\u{feff}", transpose])) == run_command("transpose")
  })
}

test "a plain array that can't serve a wide read gets no count" with scenarios {
  input = "tile 1 by 4\nfield x 4\nfield y 4\nread pair: x[0][0] wide 2"
  with_tool(() => {
    expect run_command("-", input: input).stdout.contains("  all reads      -     0      0\n  (-: ")
  })
}

test "a wide read with no group gets a warning" with scenarios {
  input = """
    tile 32 by 32
    field v 4
    read q for i in 0..8: v[4*i + lane%4][lane/4*4] wide 4
    """
  expected = """
    Byte addresses
      v[row][col] = 128*row + 4*col

    Memory
      4,096 bytes: 4,096 of data and 0 of padding, starting at a multiple of 16
      A plain array of records takes 4,096 bytes

    Waits        plain  best  floor
      q             24    24     24
      all reads     24    24     24
      (q: all lanes go at once. If your hardware serves fewer at a time, add `group N`)

    Remaining collisions (o is served at once, # has to wait, . is idle)

      q collides in 8 of 8 steps. The worst has 3 waits, at i = 0:
               bank  0       4       8       12      16      20      24      28
             turn 1  o o o o o o o o o o o o o o o o o o o o o o o o o o o o o o o o
          turns 2-4  # # # # # # # # # # # # # # # # # # # # # # # # # # # # # # # #
        Bank 0 serves these lanes in turn: 0, 1, 2, 3

    """
  expect_answer("", input, expected)
}

test "warnings follow the plain array's note, in the reads' order" with scenarios {
  input = """
    array 16
    banks 4
    lanes 8
    field z 8
    field v 4
    read pairs: v[2*lane] wide 2 if lane < 2
    read singles: v[lane]
    read grouped: z[lane] group 8
    read doubles: z[lane]
    """
  expected = """
    Byte addresses
      z[idx] = 8*idx
      v[idx] = 4*idx + 128

    Memory
      192 bytes: 192 of data and 0 of padding, starting at a multiple of 8
      A plain array of records takes 256 bytes

    Waits        plain  best  floor
      pairs          -     0      0
      singles        7     1      1
      grouped        7     3      3
      doubles        7     3      3
      all reads      -     7      7
      (-: a plain array would split or misalign a wide read)
      (pairs: all lanes go at once. If your hardware serves fewer at a time, add `group N`)
      (doubles: all lanes go at once. If your hardware serves fewer at a time, add `group N`)

    Remaining collisions (o is served at once, # has to wait, . is idle)

      singles collides in 1 of 1 step. The worst has 1 wait:
               bank  0
             turn 1  o o o o
             turn 2  # # # #
        Bank 0 serves these lanes in turn: 0, 4

      grouped collides in 1 of 1 step. The worst has 3 waits:
               bank  0
             turn 1  o o o o
          turns 2-4  # # # #
        Bank 0 serves these lanes in turn: 0, 2, 4, 6

      doubles collides in 1 of 1 step. The worst has 3 waits:
               bank  0
             turn 1  o o o o
          turns 2-4  # # # #
        Bank 0 serves these lanes in turn: 0, 2, 4, 6

    """
  expect_answer("", input, expected)
}

// Goes by the text for `group`, since a group of all the lanes has the same steps as none.
fn expected_warnings(sample: samples.Sample) -> List<Text> {
  memory = sample.meaning.memory
  var warnings = List<Text>()
  for at, line in sample.text.lines().filter(line => line.starts_with("read ")) {
    bytes = sample.meaning.reads[at].load.bytes
    if line.contains(" group ") or bytes <= memory.word_bytes or memory.lanes == 1 { continue }
    if memory.lanes * bytes <= memory.banks * memory.word_bytes { continue }
    warnings.push(
      "  (r{at}: all lanes go at once. If your hardware serves fewer at a time, add `group N`)"
    )
  }

  warnings
}

test "just the reads that may need a group are warned of, under the waits" (seed: u32) {
  var rng = random.new(seed)
  for sample in [samples.draw(edit rng), samples.draw_array(edit rng)] {
    CommandResult { exit_code, stdout: output, .. } = result_of(sample.text)
    if exit_code != 0 { continue }
    from_totals = output.cut_text("  all reads").1 else panic("the totals are missing")
    under_table = from_totals.cut_text("\n\n").0.lines().map(line => "{line}")
    expected = expected_warnings(sample)
    expect under_table[1 + output.count("(-: ")..] == expected
    expect output.count("`group N`") == expected.size
  }
}

test "a warning needs several lanes, even idle ones, and more bytes than the banks hold" {
  (lanes, clause, warnings) =
    each((1, "wide 8", 0), (2, "wide 2", 0), (2, "wide 3 if lane == 0", 1))
  input = "array 8\nbanks 4\nlanes {lanes}\nfield v 4\nread r: v[0] {clause}"
  printed = result_of(input)
  expect printed.exit_code == 0 and printed.stdout.count("`group N`") == warnings
}

test "each way to fail has its message and exit code" with scenarios {
  with_tool(() => {
    expect run_command("transpose --budget 4095")
      == refused(1, "nothing fits: the smallest layout needs a budget of 4096")
    expect run_command("transpose --budget 4096").exit_code == 0
    expect run_command("", input: "tile 1 by 4\nfield x 4\nread r: x[0][1] wide 2")
      == refused(1, explanation(:wide_reads_clash))
    expect run_command("missing") == refused(2, "\"missing\": no such file or folder")
    expect run_command("", input: "\nword 5") == refused(2, "line 2: word must be a power of two")
    expect run_command("", input: "") == refused(2, "there's no tile statement")
    write_file("binary", [u8(255)])
    expect run_command("binary") == refused(2, "the input isn't UTF-8")
    expect run_command("transpose --budget lots").exit_code == 2
  })
}

test "formulas are signed, so a difference can be below 0" with scenarios {
  input = """
    tile 32 by 32
    field v 4
    read down: v[lane][0] if lane - 16 < 8
    """
  expected = """
    Byte addresses
      v[row][col] = 128*row + 4*(col ^ (row & 31))

    Memory
      4,096 bytes: 4,096 of data and 0 of padding, starting at a multiple of 4
      A plain array of records takes 4,096 bytes

    Waits        plain  best  floor
      down          23     0      0
      all reads     23     0      0

    No collisions remain.

    """
  expect_answer("", input, expected)
}

test "README.md's signed and unsigned conditions take the lanes that it says" {
  (condition, first_lane) = each(
    ("if lane - 16 < 8", 0),
    ("if lane >= 16 && lane < 24", 16),
    ("if ((lane - 16) & 0xffffffff) < 8", 16),
  )
  expect readme_bytes.contains("`{condition}`")
  given = description.parse("array 32\nfield v 4\nread r: v[lane] {condition}")
  expect given.reads[0].steps[0].lanes
    == List.filled_by(24 - first_lane, at => u16(first_lane + at))
}

test "a load outside an array is bad input" with scenarios {
  input = "array 100\nfield v 4\nread last: v[lane + 69]\n"
  expect_refusal("", input, 2, "line 3: at lane 31: record 100 is outside the array")
}

test "a reduction's array is folded, and its formula is in idx" with scenarios {
  input = """
    array 1024
    field value 4
    read tree for s in 0..10 for w in 0..16: value[(32*w + lane) << (s + 1)] if (32*w + lane) << (s + 1) < 1024
    """
  expected = """
    Byte addresses
      value[idx] = 4*(idx ^ ((idx >> 5) & 31))

    Memory
      4,096 bytes: 4,096 of data and 0 of padding, starting at a multiple of 4
      A plain array of records takes 4,096 bytes

    Waits        plain  best  floor
      tree         155     0      0
      all reads    155     0      0

    No collisions remain.

    """
  expect_answer("", input, expected)
}

test "an FFT's array gets a spread" with scenarios {
  input = """
    array 256
    field z 8
    read butterflies for s in 0..8 for w in 0..4 for h in 0..2: z[((32*w + lane) >> s << (s + 1)) + (32*w + lane) % (1 << s) + (h << s)] group 16
    """
  expected = """
    Byte addresses
      z[idx] = 8*(idx ^ (((idx >> 4) & 1) * 15))

    Memory
      2,048 bytes: 2,048 of data and 0 of padding, starting at a multiple of 8
      A plain array of records takes 2,048 bytes

    Waits          plain  best  floor
      butterflies     64     0      0
      all reads       64     0      0

    No collisions remain.

    """
  expect_answer("", input, expected)
}

test "a plain array with no waits still loses if it has gaps" with scenarios {
  input = """
    array 8
    banks 8
    lanes 8
    field live 1
    field x 4
    field y 4
    read flags: live[lane]
    read xs: x[lane]
    read ys: y[lane]
    """
  expected = """
    Byte addresses
      live[idx] = 1*idx
      x[idx] = 4*idx + 8
      y[idx] = 4*idx + 40

    Memory
      72 bytes: 72 of data and 0 of padding, starting at a multiple of 4
      A plain array of records takes 96 bytes

    Waits        plain  best  floor
      flags          0     0      0
      xs             0     0      0
      ys             0     0      0
      all reads      0     0      0

    No collisions remain.

    """
  expect_answer("", input, expected)
}

test "the spare records of a short last row are padding" with scenarios {
  input = """
    array 100
    banks 8
    lanes 8
    field v 4
    read strides for s in 0..4: v[lane << s] if lane << s < 100
    """
  expected = """
    Byte addresses
      v[idx] = 4*(idx ^ ((idx >> 3) & 7))

    Memory
      416 bytes: 400 of data and 16 of padding, starting at a multiple of 4
      A plain array of records takes 400 bytes

    Waits        plain  best  floor
      strides       11     0      0
      all reads     11     0      0

    No collisions remain.

    """
  expect_answer("", input, expected)
}

test "spare records count against the budget" with scenarios {
  input = """
    array 100
    banks 8
    lanes 8
    field v 4
    read strides for s in 0..4: v[lane << s] if lane << s < 100
    """
  expected = """
    Byte addresses
      v[idx] = 4*(idx ^ ((idx >> 3) & 3))

    Memory
      400 bytes: 400 of data and 0 of padding, starting at a multiple of 4
      A plain array of records takes 400 bytes, and the budget is 400

    Waits        plain  best  floor
      strides       11     1      0
      all reads     11     1      0

    Remaining collisions (o is served at once, # has to wait, . is idle)

      strides collides in 1 of 4 steps. The worst has 1 wait, at s = 3:
               bank  0       4
             turn 1  o o o o . . . .
             turn 2  # # # # . . . .
        Bank 0 serves these lanes in turn: 0, 4

    """
  expect_answer("--budget 400", input, expected)
}

test "an array's fields share a width, and each has its own padding and swizzle" with scenarios {
  input = """
    array 64
    banks 8
    lanes 8
    field key 2
    field value 4
    read keys for i in 0..8: key[8*i + lane]
    read blocks for i in 0..8: value[8*lane + i]
    read triples: value[8*lane + 1] wide 3 group 2
    """
  expected = """
    Byte addresses
      key[idx] = 2*idx
      value[idx] = 4*(idx ^ (((idx >> 3) & 1) << 2)) + 4*(idx >> 3) + 128

    Memory
      416 bytes: 384 of data and 32 of padding, starting at a multiple of 4
      A plain array of records takes 512 bytes

    Waits        plain  best  floor
      keys           8     0      0
      blocks        56     0      0
      triples        -     0      0
      all reads      -     0      0
      (-: a plain array would split or misalign a wide read)

    No collisions remain.

    """
  expect_answer("", input, expected)
}

test "an array whose loads would span the rows of every fold stays in one row" with scenarios {
  input = """
    array 64
    banks 8
    lanes 8
    field v 4
    read windows for i in 0..7: v[8*i + lane] wide 2 align 4
    read eighths: v[8*lane]
    """
  expected = """
    Byte addresses
      v[idx] = 4*idx

    Memory
      256 bytes: 256 of data and 0 of padding, starting at a multiple of 4
      A plain array of records takes 256 bytes

    Waits        plain  best  floor
      windows        7     7      7
      eighths        7     7      0
      all reads     14    14      7
      (windows: all lanes go at once. If your hardware serves fewer at a time, add `group N`)

    Remaining collisions (o is served at once, # has to wait, . is idle)

      windows collides in 7 of 7 steps. The worst has 1 wait, at i = 0:
               bank  0       4
             turn 1  o o o o o o o o
             turn 2  # . . . . . . .
        Bank 0 serves these lanes in turn: 0, 7

      eighths collides in 1 of 1 step. The worst has 7 waits:
               bank  0       4
             turn 1  o . . . . . . .
          turns 2-8  # . . . . . . .
        Bank 0 serves these lanes in turn: 0, 1, 2, 3, 4, 5, 6, 7

    """
  expect_answer("", input, expected)
}

test "--elements prints indexes, with no factor of 1" with scenarios {
  input = """
    tile 8 by 8
    banks 8
    lanes 8
    field value 4
    read rows for i in 0..8: value[i][lane]
    read columns for i in 0..8: value[lane][i]
    """
  expected = """
    Element indexes
      value[row][col] = 8*row + (col ^ (row & 7))

    Memory
      256 bytes: 256 of data and 0 of padding, starting at a multiple of 4
      A plain array of records takes 256 bytes

    Waits        plain  best  floor
      rows           0     0      0
      columns       56     0      0
      all reads     56     0      0

    No collisions remain.

    """
  expect_answer("--elements", input, expected)
}

test "each field of a record is counted in its own size" with scenarios {
  input = """
    tile 4 by 4
    banks 8
    lanes 4
    field x 4
    field id 2
    field kind 1
    field live 1
    read records for i in 0..4: x, id, kind, live[lane][i]
    """
  expected = """
    Element indexes
      x[row][col] = 8*row + 2*(col ^ (row & 3))
      id[row][col] = 16*row + 4*(col ^ (row & 3)) + 2
      kind[row][col] = 32*row + 8*(col ^ (row & 3)) + 6
      live[row][col] = 32*row + 8*(col ^ (row & 3)) + 7

    Memory
      128 bytes: 128 of data and 0 of padding, starting at a multiple of 8
      A plain array of records takes 128 bytes

    Waits        plain  best  floor
      records       12     0      0
      all reads     12     0      0

    No collisions remain.

    """
  expect_answer("--elements", input, expected)
}

test "an array's row padding and start are counted in elements" with scenarios {
  input = """
    array 64
    banks 8
    lanes 8
    field key 2
    field value 4
    read keys for i in 0..8: key[8*i + lane]
    read blocks for i in 0..8: value[8*lane + i]
    read triples: value[8*lane + 1] wide 3 group 2
    """
  expected = """
    Element indexes
      key[idx] = idx
      value[idx] = (idx ^ (((idx >> 3) & 1) << 2)) + (idx >> 3) + 32

    Memory
      416 bytes: 384 of data and 32 of padding, starting at a multiple of 4
      A plain array of records takes 512 bytes

    Waits        plain  best  floor
      keys           8     0      0
      blocks        56     0      0
      triples        -     0      0
      all reads      -     0      0
      (-: a plain array would split or misalign a wide read)

    No collisions remain.

    """
  expect_answer("--elements", input, expected)
}

test "an index keeps a spread's multiplier, and its parentheses" with scenarios {
  input = """
    array 16
    banks 16
    lanes 8
    field z 8
    read pairs for s in 0..4: z[(lane >> s << (s + 1)) + lane % (1 << s)]
    """
  expected = """
    Element indexes
      z[idx] = (idx ^ (((idx >> 3) & 1) * 7))

    Memory
      128 bytes: 128 of data and 0 of padding, starting at a multiple of 8
      A plain array of records takes 128 bytes

    Waits        plain  best  floor
      pairs          3     0      0
      all reads      3     0      0

    No collisions remain.

    """
  expect_answer("--elements", input, expected)
}

test "with --elements, the budget is still in bytes" with scenarios {
  input = """
    array 100
    banks 8
    lanes 8
    field v 4
    read strides for s in 0..4: v[lane << s] if lane << s < 100
    """
  expected = """
    Element indexes
      v[idx] = (idx ^ ((idx >> 3) & 3))

    Memory
      400 bytes: 400 of data and 0 of padding, starting at a multiple of 4
      A plain array of records takes 400 bytes, and the budget is 400

    Waits        plain  best  floor
      strides       11     1      0
      all reads     11     1      0

    Remaining collisions (o is served at once, # has to wait, . is idle)

      strides collides in 1 of 4 steps. The worst has 1 wait, at s = 3:
               bank  0       4
             turn 1  o o o o . . . .
             turn 2  # # # # . . . .
        Bank 0 serves these lanes in turn: 0, 4

    """
  expect_answer("--budget 400 --elements", input, expected)
}

test "a row stride of one element is left out" with scenarios {
  input = """
    tile 8 by 1
    banks 8
    lanes 8
    field sum 4
    read down: sum[lane][0]
    """
  expected = """
    Element indexes
      sum[row][col] = row + col

    Memory
      32 bytes: 32 of data and 0 of padding, starting at a multiple of 4
      A plain array of records takes 32 bytes

    Waits        plain  best  floor
      down           0     0      0
      all reads      0     0      0

    No collisions remain.

    """
  expect_answer("--elements", input, expected)
}

test "a field's size needn't be a power of two to have indexes" with scenarios {
  input = """
    tile 8 by 8
    banks 8
    lanes 8
    field point 12
    read columns for i in 0..8: point[lane][i]
    """
  expected = """
    Element indexes
      point[row][col] = 8*row + (col ^ (row & 7))

    Memory
      768 bytes: 768 of data and 0 of padding, starting at a multiple of 4
      A plain array of records takes 768 bytes

    Waits        plain  best  floor
      columns       56    16     16
      all reads     56    16     16
      (columns: all lanes go at once. If your hardware serves fewer at a time, add `group N`)

    Remaining collisions (o is served at once, # has to wait, . is idle)

      columns collides in 8 of 8 steps. The worst has 2 waits, at i = 0:
               bank  0       4
             turn 1  o o o o o o o o
          turns 2-3  # # # # # # # #
        Bank 0 serves these lanes in turn: 0, 2, 5

    """
  expect_answer("--elements", input, expected)
}

test "with --elements, a refusal still suggests a budget in bytes" with scenarios {
  input = "tile 8 by 8\nbanks 8\nlanes 8\nfield value 4\nread rows for i in 0..8: value[i][lane]\nread columns for i in 0..8: value[lane][i]\n"
  message = "nothing fits: the smallest layout needs a budget of 256"
  expect_refusal("--elements --budget 255", input, 1, message)
}

fn cannot_index(name: Str, size: Int) -> CommandResult {
  message = "--elements can't index {name}: in the best layout, its addresses aren't all multiples of its {size} bytes. Leave the option out to get byte addresses"
  refused(2, message)
}

test "--elements is refused if a record, a row or a start falls between indexes" with scenarios {
  (input, size, in_bytes) = each(
    ("tile 4 by 3\nfield p 12\nfield m 4\nread r: p, m[0][0]", 12, "48*row + 16*col"),
    (
      "tile 3 by 3\nbanks 3\nlanes 3\nfield p 3\nread r: p[lane][0]",
      3,
      "13*row + 3*(col ^ (row & 3))",
    ),
    ("array 32\nfield m 4\nfield p 12\nread r: p[lane]\nread s: m[lane]", 12, "12*idx + 128"),
  )
  with_tool(() => {
    expect run_command("--elements", input: input) == cannot_index("p", size)
    expect run_command("", input: input).stdout.contains("] = {in_bytes}\n")
  })
}

test "a position that's refused after a mass has indexes if it's declared first" {
  reads = "array 256\nread m for i in 0..8: mass[32*i+lane]\nread p for i in 0..8: pos[32*i+lane]\n"
  expect result_of(reads + "field mass 4\nfield pos 12", unit: :elements) == cannot_index("pos", 12)
  expect result_of(reads + "field pos 12\nfield mass 4", unit: :elements).stdout
    .starts_with("Element indexes\n  pos[idx] = idx\n  mass[idx] = idx + 768\n")
}

test "a stride that no record uses needn't be a whole number of elements" with scenarios {
  (shape, indexes, lines) = each(
    ("array 1", "[0]", "  p[idx] = idx\n  m[idx] = 4*idx + 3\n"),
    ("tile 1 by 1", "[0][0]", "  p[row][col] = row + col\n  m[row][col] = 4*row + 4*col + 3\n"),
  )
  input = "{shape}\nfield p 12\nfield m 4\nread r: p, m{indexes}"
  with_tool(() => {
    expect run_command("--elements", input: input).stdout.starts_with("Element indexes\n{lines}\n")
  })
}

test "only an index leaves out a factor of 1" with scenarios {
  (input, in_bytes, in_elements) = each(
    ("tile 2 by 1\nfield b 1\nread r: b[0][0]", "1*row + 1*col", "row + col"),
    ("array 2\nfield b 1\nread r: b[0]", "1*idx", "idx"),
  )
  with_tool(() => {
    expect run_command("", input: input).stdout.contains("] = {in_bytes}\n")
    expect run_command("--elements", input: input).stdout.contains("] = {in_elements}\n")
  })
}

test "--elements is in the help, and takes no value" with scenarios {
  with_tool(() => {
    expect run_command("--help").stdout.contains("  --elements  ")
    expect run_command("--elements transpose").stdout.starts_with("Element indexes\n")
    expect run_command("transpose --elements=4").exit_code == 2
  })
}

test "indexes reach the same bytes, and the rest of the answer is the same" (seed: u32) {
  var rng = random.new(seed)
  for _ in 0..2 {
    for sample in [samples.draw(edit rng), samples.draw_array(edit rng)] {
      budget: Size? = if rng.below(2) == 0 {
        none
      } else {
        sample.meaning.data_bytes() + rng.below(24)
      }

      compare_units(sample, budget)
    }
  }
}

fn compare_units(sample: samples.Sample, budget: Size?) {
  in_bytes = result_of(sample.text, budget, :bytes)
  in_elements = result_of(sample.text, budget, :elements)
  if in_bytes.exit_code != 0 {
    expect in_elements == in_bytes
    return
  }

  given = sample.meaning
  for field in given.tile.fields {
    if formula_values(in_bytes.stdout, field, given).any(address => address % field.bytes != 0) {
      expect in_elements == cannot_index(field.name, field.bytes)
      return
    }
  }

  expect in_elements.stdout.cut_text("\n\n").1 == in_bytes.stdout.cut_text("\n\n").1
  for field in given.tile.fields {
    expect formula_values(in_elements.stdout, field, given).map(index => index * field.bytes)
      == formula_values(in_bytes.stdout, field, given)
  }
}

// Evaluates a field's printed formula for every record.
fn formula_values(output: Str, field: Field, given: Problem) -> List<Int> {
  label = if given.array_size is none { "[row][col]" } else { "[idx]" }
  rest = output.cut_text("  {field.name}{label} = ").1 else panic("a formula is missing")
  (printed, _) = rest.cut('\n')
  var values = List<Int>()
  for row in 0..given.tile.rows {
    for column in 0..given.tile.columns {
      values.push(evaluate(printed, ["row", "col", "idx"], [row, column, column]))
    }
  }

  values
}

test "a read that no alignment could mend is blamed on its gap" with scenarios {
  fields_and_reads = each(
    "field a 1\nfield b 4\nread r: a, b[0][0] align 1",
    "field a 12\nfield b 8\nread r: a, b[0][0]",
    "field a 4\nfield b 2\nread r: a, b[0][0] wide 2",
    "field a 4\nfield b 4\nread r: a[0][0] wide 2\nread s: a, b[0][0]",
  )
  message = "no layout tried keeps every wide read contiguous, however it's aligned. One would span a gap between fields, or a field that it doesn't read"
  expect_refusal("", "tile 4 by 4\n{fields_and_reads}", 1, message)
}

fn with_align_1(line: Str) -> Text {
  if not line.starts_with("read ") { return line }
  (before, rest) = line.cut_text(" align ")
  "{before} align 1 {rest?.cut(' ').1 else ""}"
}

test "a refusal's advice works, and is given whenever it would" (seed: u32) {
  var rng = random.new(seed)
  for _ in 0..4 {
    follow_advice(samples.draw(edit rng).text)
    follow_advice(samples.draw_array(edit rng).text)
  }
}

fn follow_advice(text: Str) {
  refusal = result_of(text, 0)
  expect refusal.exit_code == 1
  if refusal.stderr.cut_text("needs a budget of ").1 is some(digits) {
    enough = digits.trim_end().to_int() else panic("the budget isn't a number")
    expect result_of(text, enough).exit_code == 0
    expect result_of(text, enough - 1) == refusal
  } else {
    unaligned = text.lines().map(line => with_align_1(line)).join("\n")
    expect refusal.stderr.contains("`align 1`") == (result_of(unaligned).exit_code == 0)
  }
}

const every_part = "banks 4\nword 4\nlanes 4\nbudget 900\ntile 4 by 8\nfield x 4\nfield y 2\nread r for i in 0..2: x, y[lane][i*2] wide 1 align 4 group 2 times 3 if lane<3"

const flat_parts =
  "banks 4\nlanes 4\narray 21\nfield x 4\nread r for i in 0..2: x[4*lane+i*2] wide 2"

test "a damaged description gets an answer or a refusal, and never a panic" {
  whole = each(every_part, flat_parts)
  for at in 0..whole.size {
    for damage in ["", "0", "9", "-", " ", "\n", "#", "é"] {
      _ = result_of(whole[..at] + damage + whole[at + 1..])
    }
  }

  expect result_of(whole).stdout.starts_with("Byte addresses")
}
