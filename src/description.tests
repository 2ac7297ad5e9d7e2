fn mistake_in(text: Str) -> Text {
  _ = parse(text) catch e { return "{e.line else 0}: {e.message}" }
  "accepted"
}

const small_tile = "tile 4 by 8\nfield x 4\n"

test "statements come in any order, with comments and blank lines" {
  parsed = parse(
    "field x 4 # a float\r\n\n# memory\nword 8\nbanks 7\nlanes 2\nbudget 900\ntile 4 by 8\nfield id 2"
  )
  expect parsed.memory == Memory { banks: 7, word_bytes: 8, lanes: 2 }
  expect parsed.budget == 900
  expect (parsed.tile.rows, parsed.tile.columns) == (4, 8)
  expect parsed.tile.fields == [Field { name: "x", bytes: 4 }, Field { name: "id", bytes: 2 }]
  expect parsed.tile.data_bytes() == 192
}

test "the memory is a GPU's unless it's described, and there's no budget" {
  expect parse(small_tile).memory == Memory { banks: 32, word_bytes: 4, lanes: 32 }
  expect parse(small_tile).budget is none
}

test "a mistake is reported with its line" {
  expect mistake_in("") == "0: there's no tile statement"
  expect mistake_in("tile 1 by 1") == "0: there's no field statement"
  expect mistake_in("tile 4 8") == "1: expected `tile ROWS by COLUMNS`"
  expect mistake_in("tile 0 by 8") == "1: rows must be from 1 to 1048576"
  expect mistake_in("tile 65536 by 65536\nfield x 2") == "0: the tile holds more than 4 GiB"
  expect mistake_in(small_tile + "tile 1 by 1") == "3: tile is given twice"
  expect mistake_in(small_tile + "field x 2") == "3: two fields are named x"
  expect mistake_in(small_tile + "word 3") == "3: word must be a power of two"
  expect mistake_in(small_tile + "banks 1025") == "3: banks must be from 1 to 1024"
  expect mistake_in(small_tile + "budget -1") == "3: expected a number"
  expect mistake_in(small_tile + "budget 4 KB") == "3: unexpected `KB`"
  expect mistake_in(small_tile + "bank 4") == "3: there's no statement named bank"
}
