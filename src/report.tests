import scan
import ./formula
import ./layout { Grid }
import ./problem { Cell }
import ./swizzle { Swizzle }

test "a printed formula gives the address that was measured" (place: Place, cell: Cell) {
  printed = address_formula(place)
  var input = scan.new(printed)
  parsed = formula.parse(edit input, ["row", "col"])
  input.expect_end()
  expect parsed.value([cell.row, cell.column]) == place.address(cell)
}

test "a formula leaves out shifts and offsets of 0" {
  grid = Grid { record_bytes: 4, row_bytes: 132 }
  expect address_formula(Place { base: 0, grid, offset: 0 }) == "132*row + 4*col"
  mixed = Swizzle { first: Term { bits: 2 }, second: Term { row_bit: 3, column_bit: 1, bits: 3 } }
  expect address_formula(Place { base: 64, grid: Grid { ..grid, swizzle: mixed }, offset: 2 })
    == "132*row + 4*(col ^ (row & 3) ^ (((row >> 3) & 7) << 1)) + 66"
}
