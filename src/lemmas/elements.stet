// Lemmas that tie an index for a typed pointer to the address that was measured.
import ../front { Candidate }
import ../layout { Mapping, Place }
import ../problem { Cell, Count, Extent, Index, Problem, Tile }
import ../promise
import ../rules { flat_position, tile_position }
import ../tried { cell_of }
import ./indexes

// A field of an answer gets the right indexes, unless one of its elements has none.
pub proof fn indexes_are_exact(given: Problem, best: Candidate, at: Size) {
  require promise.is_answer(given, best), at < given.tile.fields.size

  spec place = best.layout.places[at]
  spec size = given.tile.fields[at].bytes
  claim if place.in_elements(size, given.tile) is some(counted) {
    reaches_the_same_bytes(counted, place, size, given.tile)
  } else {
    has_element_between_indexes(place, size, given.tile) and not size.is_power_of_two()
  }

  indexes.swizzles_stay_in_the_width(given, best.layout.places)
  counting_is_exact(place, size, given.tile)
  refusal_is_needed(place, size, given.tile)
}

// So does a flat array's, where they're worked out from `idx` alone.
pub proof fn flat_indexes_are_exact(
  folded: Problem,
  records: Extent,
  best: Candidate,
  at: Size,
  idx: Index,
) {
  spec width = folded.tile.columns

  require promise.is_answer(folded, best), at < folded.tile.fields.size
  require tried.is_listed(records, width),
    folded.tile.rows == (records + width - 1) / width,
    idx < records

  spec place = best.layout.places[at]
  spec size = folded.tile.fields[at].bytes
  claim if place.in_elements(size, folded.tile) is some(counted) {
    flat_position(counted, width, idx) * size == place.address(cell_of(idx, width))
  }

  indexes.swizzles_stay_in_the_width(folded, best.layout.places)
  counting_is_exact(place, size, folded.tile)
  if place.in_elements(size, folded.tile) is some(counted) {
    indexes.record_is_found(counted, records, width, idx)
  }
}

spec fn reaches_the_same_bytes(counted: Mapping, place: Place, size: Count, tile: Tile) -> Bool {
  every cell: Cell {
    if cell.row < tile.rows and cell.column < tile.columns {
      tile_position(counted, cell) * size == place.address(cell)
    }
  }
}

spec fn has_element_between_indexes(place: Place, size: Count, tile: Tile) -> Bool {
  any cell: Cell {
    cell.row < tile.rows and cell.column < tile.columns and place.address(cell) % size != 0
  }
}

// What the lemmas below need to know of an answer's place. A lone column isn't swizzled.
spec fn is_well_formed(place: Place, size: Count, tile: Tile) -> Bool {
  size <= place.grid.record_bytes <= place.grid.row_bytes
    and Size.of(place.base + place.offset) is not none
    and place.grid.swizzle.stays_below((tile.columns - 1).bit_width())
}

proof fn counting_is_exact(place: Place, size: Count, tile: Tile) {
  require is_well_formed(place, size, tile)
  claim if place.in_elements(size, tile) is some(counted) {
    reaches_the_same_bytes(counted, place, size, tile)
  }
}

proof fn refusal_is_needed(place: Place, size: Count, tile: Tile) {
  require is_well_formed(place, size, tile)
  claim if place.in_elements(size, tile) is none { has_element_between_indexes(place, size, tile) }

  // It's the first record, the one beside it or the one below it.
  grid = place.grid
  start = place.base + place.offset
  prove place.address(Cell { row: 0, column: 0 }) == start
  prove place.address(Cell { row: 0, column: 1 }) == start + grid.record_bytes
  if start % size == 0 and (tile.columns == 1 or grid.record_bytes % size == 0) {
    // A swizzle can only move the one below by whole elements.
    prove tile.columns > 1 or grid.swizzle.slot(1, 0) == 0
    prove place.address(Cell { row: 1, column: 0 }) % size == grid.row_bytes % size
  }
}
