// The answers and refusals of --elements.
import random
import server/scenarios { CommandResult, run_command }
import ../formula { evaluate }
import ../main { expect_answer, expect_refusal, refused, result_of, with_tool }
import ../problem { Field, Problem }
import ../samples

test "--elements prints indexes, with no factor of 1" with scenarios {
  input = """
    tile 8 by 8
    banks 8
    lanes 8
    field value 4
    read rows for i in 0..8: value[i][lane]
    read columns for i in 0..8: value[lane][i]
    """
  expected = """
    Element indexes
      value[row][col] = 8*row + (col ^ (row & 7))

    Memory
      256 bytes: 256 of data and 0 of padding, starting at a multiple of 4
      A plain array of records takes 256 bytes

    Waits        plain  best  floor
      rows           0     0      0
      columns       56     0      0
      all reads     56     0      0

    No collisions remain.

    """
  expect_answer("--elements", input, expected)
}

test "each field of a record is counted in its own size" with scenarios {
  input = """
    tile 4 by 4
    banks 8
    lanes 4
    field x 4
    field id 2
    field kind 1
    field live 1
    read records for i in 0..4: x, id, kind, live[lane][i]
    """
  expected = """
    Element indexes
      x[row][col] = 8*row + 2*(col ^ (row & 3))
      id[row][col] = 16*row + 4*(col ^ (row & 3)) + 2
      kind[row][col] = 32*row + 8*(col ^ (row & 3)) + 6
      live[row][col] = 32*row + 8*(col ^ (row & 3)) + 7

    Memory
      128 bytes: 128 of data and 0 of padding, starting at a multiple of 8
      A plain array of records takes 128 bytes

    Waits        plain  best  floor
      records       12     0      0
      all reads     12     0      0

    No collisions remain.

    """
  expect_answer("--elements", input, expected)
}

test "an array's row padding and start are counted in elements" with scenarios {
  input = """
    array 64
    banks 8
    lanes 8
    field key 2
    field value 4
    read keys for i in 0..8: key[8*i + lane]
    read blocks for i in 0..8: value[8*lane + i]
    read triples: value[8*lane + 1] wide 3 group 2
    """
  expected = """
    Element indexes
      key[idx] = idx
      value[idx] = (idx ^ (((idx >> 3) & 1) << 2)) + (idx >> 3) + 32

    Memory
      416 bytes: 384 of data and 32 of padding, starting at a multiple of 4
      A plain array of records takes 512 bytes

    Waits        plain  best  floor
      keys           8     0      0
      blocks        56     0      0
      triples        -     0      0
      all reads      -     0      0
      (-: a plain array would split or misalign a wide read)

    No collisions remain.

    """
  expect_answer("--elements", input, expected)
}

test "an index keeps a spread's multiplier, and its parentheses" with scenarios {
  input = """
    array 16
    banks 16
    lanes 8
    field z 8
    read pairs for s in 0..4: z[(lane >> s << (s + 1)) + lane % (1 << s)]
    """
  expected = """
    Element indexes
      z[idx] = (idx ^ (((idx >> 3) & 1) * 7))

    Memory
      128 bytes: 128 of data and 0 of padding, starting at a multiple of 8
      A plain array of records takes 128 bytes

    Waits        plain  best  floor
      pairs          3     0      0
      all reads      3     0      0

    No collisions remain.

    """
  expect_answer("--elements", input, expected)
}

test "with --elements, the budget is still in bytes" with scenarios {
  input = """
    array 100
    banks 8
    lanes 8
    field v 4
    read strides for s in 0..4: v[lane << s] if lane << s < 100
    """
  expected = """
    Element indexes
      v[idx] = (idx ^ ((idx >> 3) & 3))

    Memory
      400 bytes: 400 of data and 0 of padding, starting at a multiple of 4
      A plain array of records takes 400 bytes, and the budget is 400

    Waits        plain  best  floor
      strides       11     1      0
      all reads     11     1      0

    Remaining collisions (o is served at once, # has to wait, . is idle)

      strides collides in 1 of 4 steps. The worst has 1 wait, at s = 3:
               bank  0       4
             turn 1  o o o o . . . .
             turn 2  # # # # . . . .
        Bank 0 serves these lanes in turn: 0, 4

    """
  expect_answer("--budget 400 --elements", input, expected)
}

test "a row stride of one element is left out" with scenarios {
  input = """
    tile 8 by 1
    banks 8
    lanes 8
    field sum 4
    read down: sum[lane][0]
    """
  expected = """
    Element indexes
      sum[row][col] = row + col

    Memory
      32 bytes: 32 of data and 0 of padding, starting at a multiple of 4
      A plain array of records takes 32 bytes

    Waits        plain  best  floor
      down           0     0      0
      all reads      0     0      0

    No collisions remain.

    """
  expect_answer("--elements", input, expected)
}

test "a field's size needn't be a power of two to have indexes" with scenarios {
  input = """
    tile 8 by 8
    banks 8
    lanes 8
    field point 12
    read columns for i in 0..8: point[lane][i]
    """
  expected = """
    Element indexes
      point[row][col] = 8*row + (col ^ (row & 7))

    Memory
      768 bytes: 768 of data and 0 of padding, starting at a multiple of 4
      A plain array of records takes 768 bytes

    Waits        plain  best  floor
      columns       56    16     16
      all reads     56    16     16
      (columns: all lanes go at once. If your hardware serves fewer at a time, add `group N`)

    Remaining collisions (o is served at once, # has to wait, . is idle)

      columns collides in 8 of 8 steps. The worst has 2 waits, at i = 0:
               bank  0       4
             turn 1  o o o o o o o o
          turns 2-3  # # # # # # # #
        Bank 0 serves these lanes in turn: 0, 2, 5

    """
  expect_answer("--elements", input, expected)
}

test "with --elements, a refusal still suggests a budget in bytes" with scenarios {
  input = "tile 8 by 8\nbanks 8\nlanes 8\nfield value 4\nread rows for i in 0..8: value[i][lane]\nread columns for i in 0..8: value[lane][i]\n"
  message = "nothing fits: the smallest layout needs a budget of 256"
  expect_refusal("--elements --budget 255", input, 1, message)
}

fn cannot_index(name: Str, size: Int) -> CommandResult {
  message = "--elements can't index {name}: in the best layout, its addresses aren't all multiples of its {size} bytes. Leave the option out to get byte addresses"
  refused(2, message)
}

test "--elements is refused if a record, a row or a start falls between indexes" with scenarios {
  (input, size, in_bytes) = each(
    ("tile 4 by 3\nfield p 12\nfield m 4\nread r: p, m[0][0]", 12, "48*row + 16*col"),
    (
      "tile 3 by 3\nbanks 3\nlanes 3\nfield p 3\nread r: p[lane][0]",
      3,
      "13*row + 3*(col ^ (row & 3))",
    ),
    ("array 32\nfield m 4\nfield p 12\nread r: p[lane]\nread s: m[lane]", 12, "12*idx + 128"),
  )
  with_tool(() => {
    expect run_command("--elements", input: input) == cannot_index("p", size)
    expect run_command("", input: input).stdout.contains("] = {in_bytes}\n")
  })
}

test "the refusal names the field that can't be indexed" with scenarios {
  input = """
    array 8
    banks 8
    word 4
    lanes 8
    field mass 4
    field pos 12
    read masses: mass[lane] wide 1 times 1
    read places: pos[lane] wide 1 times 1
    """
  with_tool(() => {
    expect run_command("--elements", input: input) == cannot_index("pos", 12)
  })
}

test "a position that's refused after a mass has indexes if it's declared first" {
  reads = "array 256\nread m for i in 0..8: mass[32*i+lane]\nread p for i in 0..8: pos[32*i+lane]\n"
  expect result_of(reads + "field mass 4\nfield pos 12", unit: :elements) == cannot_index("pos", 12)
  expect result_of(reads + "field pos 12\nfield mass 4", unit: :elements).stdout
    .starts_with("Element indexes\n  pos[idx] = idx\n  mass[idx] = idx + 768\n")
}

test "a stride that no record uses needn't be a whole number of elements" with scenarios {
  (shape, indexes, lines) = each(
    ("array 1", "[0]", "  p[idx] = idx\n  m[idx] = 4*idx + 3\n"),
    ("tile 1 by 1", "[0][0]", "  p[row][col] = row + col\n  m[row][col] = 4*row + 4*col + 3\n"),
  )
  input = "{shape}\nfield p 12\nfield m 4\nread r: p, m{indexes}"
  with_tool(() => {
    expect run_command("--elements", input: input).stdout.starts_with("Element indexes\n{lines}\n")
  })
}

test "only an index leaves out a factor of 1" with scenarios {
  (input, in_bytes, in_elements) = each(
    ("tile 2 by 1\nfield b 1\nread r: b[0][0]", "1*row + 1*col", "row + col"),
    ("array 2\nfield b 1\nread r: b[0]", "1*idx", "idx"),
  )
  with_tool(() => {
    expect run_command("", input: input).stdout.contains("] = {in_bytes}\n")
    expect run_command("--elements", input: input).stdout.contains("] = {in_elements}\n")
  })
}

test "indexes reach the same bytes, and the rest of the answer is the same" (seed: u32) {
  var rng = random.new(seed)
  for _ in 0..2 {
    for sample in [samples.draw(edit rng), samples.draw_array(edit rng)] {
      budget: Size? = if rng.below(2) == 0 {
        none
      } else {
        sample.meaning.data_bytes() + rng.below(24)
      }

      compare_units(sample, budget)
    }
  }
}

fn compare_units(sample: samples.Sample, budget: Size?) {
  in_bytes = result_of(sample.text, budget, :bytes)
  in_elements = result_of(sample.text, budget, :elements)
  if in_bytes.exit_code != 0 {
    expect in_elements == in_bytes
    return
  }

  given = sample.meaning
  for field in given.tile.fields {
    if formula_values(in_bytes.stdout, field, given).any(address => address % field.bytes != 0) {
      expect in_elements == cannot_index(field.name, field.bytes)
      return
    }
  }

  expect in_elements.stdout.cut_text("\n\n").1 == in_bytes.stdout.cut_text("\n\n").1
  for field in given.tile.fields {
    expect formula_values(in_elements.stdout, field, given).map(index => index * field.bytes)
      == formula_values(in_bytes.stdout, field, given)
  }
}

// Evaluates a field's printed formula for every record.
fn formula_values(output: Str, field: Field, given: Problem) -> List<Int> {
  label = if given.array_size is none { "[row][col]" } else { "[idx]" }
  rest = output.cut_text("  {field.name}{label} = ").1 else panic("a formula is missing")
  (printed, _) = rest.cut('\n')
  var values = List<Int>()
  for row in 0..given.tile.rows {
    for column in 0..given.tile.columns {
      values.push(evaluate(printed, ["row", "col", "idx"], [row, column, column]))
    }
  }

  values
}
