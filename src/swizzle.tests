test "a term moves a run of row bits into the column" {
  swizzle = Swizzle { first: Term { row_bit: 1, column_bit: 3, bits: 2 } }
  expect swizzle.slot(0b1101, 0b00101) == 0b10101
  expect swizzle.slot(0b0110, 0b01101) == 0b10101
  expect Swizzle {}.slot(9, 5) == 5
}

test "two terms are both applied" {
  swizzle = Swizzle { first: Term { bits: 2 }, second: Term { row_bit: 2, bits: 2 } }
  expect swizzle.slot(0b1011, 0b100) == 0b101
  expect swizzle.term_count() == 2
}

test "a spread flips a run of column bits by one row bit, and counts a term for each" {
  swizzle = Swizzle { first: Term { row_bit: 2, column_bit: 1, bits: 3, is_spread: true } }
  expect swizzle.slot(0b0100, 0b10011) == 0b11101
  expect swizzle.slot(0b1011, 0b10011) == 0b10011
  expect swizzle.term_count() == 3
  expect [4, 5].map(rows => swizzle.slots_needed(rows, 24)) == [24, 32]
}

test "a row needs slots up to the last one that's used" {
  swizzle = Swizzle { first: Term { column_bit: 2, bits: 1 } }
  expect [1, 8, 9, 13, 24].map(columns => swizzle.slots_needed(2, columns)) == [5, 8, 13, 16, 24]
  expect swizzle.slots_needed(1, 9) == 9
  expect Swizzle {}.slots_needed(2, 7) == 7
}
