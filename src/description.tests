import random
import ./samples

fn mistake_in(text: Str) -> Text {
  _ = parse(text) catch e { return "{e.line else 0}: {e.message}" }
  "accepted"
}

const small_tile = "tile 4 by 8\nfield x 4\n"

test "statements come in any order, with comments and blank lines" {
  parsed = parse(
    "field x 4 # a float\r\n\n# memory\nword 8\nbanks 7\nlanes 2\nbudget 900\ntile 4 by 8\nfield id 2\nread r: x[0][0]"
  )
  expect parsed.memory == Memory { banks: 7, word_bytes: 8, lanes: 2 }
  expect parsed.budget == 900
  expect (parsed.tile.rows, parsed.tile.columns) == (4, 8)
  expect parsed.tile.fields == [Field { name: "x", bytes: 4 }, Field { name: "id", bytes: 2 }]
  expect parsed.data_bytes() == 192
}

test "the memory is a GPU's unless it's described, and there's no budget" {
  parsed = parse(small_tile + "read r: x[0][0]")
  expect parsed.memory == Memory { banks: 32, word_bytes: 4, lanes: 32 }
  expect parsed.budget is none
}

test "a mistake is reported with its line" {
  expect mistake_in("") == "0: there's no tile statement"
  expect mistake_in("tile 1 by 1") == "0: there's no field statement"
  expect mistake_in("tile 4 8") == "1: expected `tile ROWS by COLUMNS`"
  expect mistake_in("tile 0 by 8") == "1: rows must be from 1 to 1048576"
  expect mistake_in("tile 65536 by 65536\nfield x 2") == "0: the tile holds more than 4 GiB"
  expect mistake_in(small_tile + "tile 1 by 1") == "3: tile is given twice"
  expect mistake_in(small_tile + "field x 2") == "3: two fields are named x"
  expect mistake_in(small_tile + "word 3") == "3: word must be a power of two"
  expect mistake_in(small_tile + "banks 1025") == "3: banks must be from 1 to 1024"
  expect mistake_in(small_tile + "budget -1") == "3: expected a number"
  expect mistake_in(small_tile + "budget 4 KB") == "3: unexpected `KB`"
  expect mistake_in(small_tile + "bank 4") == "3: there's no statement named bank"
}

fn only_read(statement: Str) -> Read {
  parse("read r {statement}\nlanes 4\ntile 4 by 8\nfield x 4\nfield y 4\nfield z 4").reads[0]
}

fn positions(step: Step) -> Text { step.cells.map(cell => "{cell.row}{cell.column}").join(" ") }

test "a read has a step for each iteration of its loops" {
  nested = only_read("for i in 1..3 for j in 0..2: y[i][2 * lane + j] times 5")
  expect nested.steps.map(step => positions(step))
    == ["10 12 14 16", "11 13 15 17", "20 22 24 26", "21 23 25 27"]
  expect problem.loop_labels(nested.loops, nested.steps[2].iteration) == ["i = 2", "j = 0"]
  expect nested.times == 5
}

test "groups of lanes take separate steps, and idle lanes take no part" {
  steps = only_read("for i in 0..2: x[3 / lane][lane] group 3 if lane > 0 && i == 0").steps
  expect steps.map(step => positions(step)) == ["31 12", "13"]
  expect steps[0].lanes == [1, 2] and steps[1].lanes == [3]
}

test "a wide read is aligned by its size, unless it says otherwise" {
  expect only_read(": y[lane][0] wide 4").load
    == Load { first_field: 1, end_field: 2, width: 4, bytes: 16, alignment: 16 }
  expect only_read(": x, y, z[lane][0]").load
    == Load { first_field: 0, end_field: 3, width: 1, bytes: 12, alignment: 4 }
  expect only_read(": x, y, z[lane][0] align 16").load.alignment == 16
}

test "a mistake in a read is reported, with the lane that makes it" {
  expect mistake_in(small_tile) == "0: there's no read statement"
  for (statement, message) in [
    ("r for i in 0..9: x[0][i]", "at i = 8, lane 0: column 8 is outside the tile"),
    ("r: x[lane][0]", "at lane 4: row 4 is outside the tile"),
    ("r: x[-lane][0]", "at lane 1: row -1 is outside the tile"),
    ("r: x[0][-1]", "at lane 0: column -1 is outside the tile"),
    ("r: x[0][6] wide 4", "at lane 0: 4 records from column 6 run past the end of the row"),
    ("r: x[0][1 / lane]", "at lane 0: a formula divides by zero"),
    ("r: y[0][0]", "there's no field named y"),
    ("r: x, x[0][0]", "fields that are read together must be neighbors, in their declared order"),
    ("r: x[i][0]", "there's no variable named i"),
    ("r for lane in 0..2: x[0][0]", "two variables are named lane"),
    ("r for i in 2..2: x[0][0]", "the range of i is empty"),
    ("r: x[0][0] if 0", "no lane ever takes part in this read"),
    ("r: x[0][0] times 2 times 2", "unexpected `times 2`"),
    ("r: x[0][0] group 33", "group must be from 1 to 32"),
    ("r: x[0][0] wide 257", "a lane can read at most 1024 bytes at once"),
    (
      "r for i in 0..0x7fffffffffffffff: x[0][0]",
      "lanes times iterations is over 4194304, for all reads so far",
    ),
  ] {
    expect mistake_in("{small_tile}read {statement}") == "3: {message}"
  }

  expect mistake_in(small_tile + "read r: x[0][0]\n".repeat(2)) == "4: two reads are named r"
}

const small_array = "array 100\nfield x 4\n"

test "an array is one row, and its reads have one index" {
  parsed = parse(small_array + "lanes 3\nread r: x[96 + lane] wide 2")
  expect (parsed.array_size, parsed.tile.rows, parsed.tile.columns) == (100, 1, 100)
  expect positions(parsed.reads[0].steps[0]) == "096 097 098"
}

test "a mistake in an array or its reads is reported" {
  for (text, mistake) in [
    ("array 0", "1: array must be from 1 to 1048576"),
    ("array 1048577", "1: array must be from 1 to 1048576"),
    ("array 4 by 8", "1: unexpected `by 8`"),
    ("array 4\narray 4", "2: array is given twice"),
    ("array 4\ntile 1 by 4", "2: there can be a tile or an array, but not both"),
    ("tile 1 by 4\narray 4", "2: there can be a tile or an array, but not both"),
  ] {
    expect mistake_in(text) == mistake
  }

  for (statement, message) in [
    ("x[0][0]", "an array takes just one index"),
    ("x[lane + 69]", "at lane 31: record 100 is outside the array"),
    ("x[-lane]", "at lane 1: record -1 is outside the array"),
    ("x[-1] wide 2", "at lane 0: record -1 is outside the array"),
    ("x[98] wide 4", "at lane 0: record 100 is outside the array"),
    ("x[0] wide 101", "at lane 0: record 100 is outside the array"),
    ("x[0x7fffffffffffffff] wide 2", "at lane 0: record {Int.max_value()} is outside the array"),
  ] {
    expect mistake_in("{small_array}read r: {statement}") == "3: {message}"
  }

  expect mistake_in(small_array + "read r: x").starts_with("3: expected")
  expect mistake_in(small_tile + "read r: x[0]").starts_with("3: expected")
  full = "array 1048576\nfield a 1024\nfield b 1024\nfield c 1024\nfield d 1024\nread r: a[0]\n"
  expect mistake_in(full) == "accepted"
  expect mistake_in(full + "field e 1") == "0: the array holds more than 4 GiB"
}

test "a drawn description means what README.md says" (seed: u32) {
  var rng = random.new(seed)
  for _ in 0..10 {
    sample = samples.draw(edit rng)
    expect parse(sample.text) == sample.meaning
    array = samples.draw_array(edit rng)
    expect parse(array.text) == array.meaning
  }
}
