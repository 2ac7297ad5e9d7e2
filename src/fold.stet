// Lays out a flat array, by folding it into a tile at each width and searching those.
import ./front { Candidate }
import ./lemmas/indexes
import ./problem { Cell, Extent, Problem, Read, Step, Tile }
import ./promise
import ./refusal { NoLayout }
import ./rules
import ./search
import ./shortcuts
import ./size_search
import ./traffic { flows_of }
import ./tried { by_hand, is_width }

// The best layout of an array that's been folded into this problem's tile.
pub data Fold { folded: Problem, best: Candidate }

pub fn best_fold(flat: Problem) -> Fold {
  proved require flat.is_valid(), flat.tile.rows == 1
  claim if succeeds { is_answer(flat, result) }

  // It's never worse than folding by hand at a width that's tried, and never refused if that isn't.
  claim every width: Extent {
    if is_width(flat, width) {
      if succeeds {
        promise.is_unbeaten(by_hand(flat, width), result.best)
      } else {
        promise.is_unbeaten(by_hand(flat, width), none)
      }
    }
  }

  // The size that's suggested is that of a layout at some width, and no width has a smaller one.
  claim if fails :over_budget(smallest) {
    has_layout_of(flat, smallest) and has_none_below(flat, smallest)
  }

  claim if fails :wide_reads_clash or fails :wide_read_has_gap { has_none_below(flat, none) }

  all_widths = likeliest_first(flat)
  var chosen: Fold? = none
  for at, width in all_widths {
    invariant every done in all_widths[..at] {
      if is_width(flat, done) { promise.is_unbeaten(by_hand(flat, done), chosen?.best) }
    }

    folded = fold(flat, width) else continue
    flows = flows_of(folded)

    // If what's kept would be ideal at this width, then this width can only tie with it, and only
    // as a plain array. The array's own width came first, has that layout too, and wins such a tie.
    if chosen is some(kept) and shortcuts.is_ideal(folded, flows, kept.best) { continue }
    best = search.best_fit(folded, flows, copy chosen?.best) else continue
    proof indexes.records_are_found(folded, flat.tile.columns, best.layout.places)
    found = Fold { folded, best }
    if chosen is some(kept) and kept.cost() <= found.cost() { continue }
    chosen = found
  }

  chosen else {
    // A gap is within a load, so it's there at every width or at none, and one row can show it.
    smallest = smallest_size(flat) else fail refusal.why_no_size_would_do(flat)
    fail NoLayout.over_budget(smallest)
  }
}

// The array is folded at a width that's tried, and the layout is a safe answer for that tile. The
// addresses in `idx` are that layout's.
spec fn is_answer(flat: Problem, chosen: Fold) -> Bool {
  width = chosen.folded.tile.columns
  is_width(flat, width)
    and chosen.folded == by_hand(flat, width)
    and chosen.folded.is_valid()
    and promise.is_answer(chosen.folded, chosen.best)
    and rules.finds_every_record(chosen.best.layout.places, flat.tile.columns, chosen.folded.tile)
}

spec fn has_layout_of(flat: Problem, bytes: Int) -> Bool {
  any width: Extent {
    is_width(flat, width) and promise.has_layout_of(by_hand(flat, width), bytes)
  }
}

spec fn has_none_below(flat: Problem, least: Int?) -> Bool {
  every width: Extent {
    if is_width(flat, width) { promise.has_none_below(by_hand(flat, width), least) }
  }
}

fn Fold.cost(self) -> (Int, Int, Int, Int, Int) {
  (@best.waits, @best.layout.bytes, @best.xor_terms, @best.arrays, -@folded.tile.columns)
}

// Returns none if no width has a layout of any size.
fn smallest_size(flat: Problem) -> Int? {
  proved require flat.is_valid(), flat.tile.rows == 1
  claim if result is some(bytes) { has_layout_of(flat, bytes) }
  claim has_none_below(flat, result)

  all_widths = widths(flat.tile.columns)
  var smallest: Int? = none
  for at, width in all_widths {
    invariant every done in all_widths[..at] {
      if is_width(flat, done) { promise.has_none_below(by_hand(flat, done), smallest) }
    }

    folded = fold(flat, width) else continue
    bytes = size_search.smallest_size(folded, flows_of(folded), Int.max_value()) else continue
    smallest = min(bytes, smallest else bytes)
  }

  smallest
}

// Lists the widths that are tried, with the greatest first.
fn widths(size: Extent) -> List<Extent> {
  claim every width: Extent { result.has(width) == tried.is_listed(size, width) }

  var found: List<Extent> = [size]
  for bits in reverse 1..(size - 1).bit_width() { found.push(1 << bits) }
  found
}

// A good layout cuts the later widths' searches short. The array's own width comes first, as
// `best_fold` needs for its ties, and then those whose rows come nearest to one sweep of the banks.
fn likeliest_first(flat: Problem) -> List<Extent> {
  claim every width: Extent {
    result.has(width) == tried.is_listed(flat.tile.columns, width)
  }

  smallest = flat.tile.fields.min_by(field => field.bytes) else panic("there are no fields")
  sweep_bits = flat.memory.sweep_bytes().bit_width()
  widths(flat.tile.columns).sorted_by(
    width => (width != flat.tile.columns, ((width * smallest.bytes).bit_width() - sweep_bits).abs())
  )
}

// Returns none if a load would span two rows.
fn fold(flat: Problem, width: Extent) -> Problem? {
  proved require flat.is_valid(), flat.tile.rows == 1
  claim (result is not none) == tried.keeps_loads_in_rows(flat, width)
  claim if result is some(folded) {
    folded == by_hand(flat, width) and folded.is_valid() and folded.tile.columns == width
  }

  if not flat.reads.all(statement => stays_in_rows(statement, width)) { return none }
  tile = Tile { ..flat.tile, rows: flat.tile.columns.ceil_div(width), columns: width }
  Problem { ..flat, tile, reads: flat.reads.map(statement => fold_read(statement, width)) }
}

fn stays_in_rows(statement: Read, width: Extent) -> Bool {
  statement.steps.all(
    step => step.cells.all(cell => cell.column % width + statement.load.width <= width)
  )
}

fn fold_read(statement: Read, width: Extent) -> Read {
  claim result == tried.read_by_hand(statement, width)

  steps = statement.steps.map(step => Step {
    ..step,
    cells: step.cells.map(cell => fold_cell(cell, width)),
  })

  Read { ..statement, steps }
}

fn fold_cell(cell: Cell, width: Extent) -> Cell {
  Cell { row: cell.column / u32(width), column: cell.column % u32(width) }
}
