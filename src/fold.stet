// Lays out a flat array, by folding it into a tile at each width and searching those.
import ./front { Candidate }
import ./problem { Cell, Extent, Problem, Read, Step, Tile }
import ./search { NoLayout }

// The best layout of an array that's been folded into this problem's tile.
pub data Fold { folded: Problem, best: Candidate }

pub fn best_fold(flat: Problem) -> Fold {
  proved require flat.is_valid(), flat.tile.rows == 1

  var chosen: Fold? = none
  for width in widths(flat.tile.columns) {
    folded = fold(flat, width) else continue
    best = search.best_fit(folded, search.traffic_of(folded)) else continue

    // The greater width came first, so it stays if all else ties.
    if chosen is some(wider) and cost(wider.best) <= cost(best) { continue }
    chosen = Fold { folded, best }
  }

  chosen else fail why_none(flat)
}

fn cost(best: Candidate) -> (Int, Int, Int, Int) {
  (best.waits, best.layout.bytes, best.xor_terms, best.arrays)
}

fn why_none(flat: Problem) -> NoLayout {
  proved require flat.is_valid(), flat.tile.rows == 1

  var sizes = List<Int>()
  for width in widths(flat.tile.columns) {
    folded = fold(flat, width) else continue
    if search.smallest_size(folded, search.traffic_of(folded)) is some(bytes) { sizes.push(bytes) }
  }

  if sizes.min() is some(smallest) { return :over_budget(smallest) }

  // A gap is within a load, so it's there at every width or at none.
  search.why_no_size_would_do(flat)
}

// Lists the widths that are tried, with the greatest first.
fn widths(size: Extent) -> List<Extent> {
  var found: List<Extent> = [size]
  for bits in reverse 1..(size - 1).bit_width() { found.push(1 << bits) }
  found
}

// Returns none if a load would span two rows.
fn fold(flat: Problem, width: Extent) -> Problem? {
  if not flat.reads.all(statement => stays_in_rows(statement, width)) { return none }
  tile = Tile { ..flat.tile, rows: flat.tile.columns.ceil_div(width), columns: width }
  Problem { ..flat, tile, reads: flat.reads.map(statement => fold_read(statement, width)) }
}

fn stays_in_rows(statement: Read, width: Extent) -> Bool {
  statement.steps.all(
    step => step.cells.all(cell => cell.column % width + statement.load.width <= width)
  )
}

fn fold_read(statement: Read, width: Extent) -> Read {
  steps = statement.steps.map(step => Step {
    ..step,
    cells: step.cells.map(cell => fold_cell(cell, width)),
  })

  Read { ..statement, steps }
}

fn fold_cell(cell: Cell, width: Extent) -> Cell {
  Cell { row: cell.column / u32(width), column: cell.column % u32(width) }
}
