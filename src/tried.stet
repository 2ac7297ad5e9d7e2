// Which layouts are tried, as README.md lists them. Only claims use this.
import ./layout { Grid, Place, rounded_up }
import ./problem { Cell, Extent, Field, Index, Load, Memory, Problem, Read, Step, Tile }
import ./rules

// Whether this is a layout of the tile's first fields that's tried: a row of arrays, from
// address 0.
pub spec fn is_layout(given: Problem, places: [Place]) -> Bool {
  opaque

  decreases places.size

  places.size == 0 or any cut in 0..places.size {
    ends_with_array(given, places, cut) and is_layout(given, places[..cut])
  }
}

// A tried layout of the first `end` fields that fits. The parser's limits keep waits far below
// 2^63, but that isn't proved, so it's a condition here.
pub spec fn is_option(given: Problem, places: [Place], end: Int, budget: Int) -> Bool {
  places.size == end
    and is_layout(given, places)
    and size_of(places, given.tile) <= budget
    and waits_of(given, places) <= Int.max_value()
}

// The same, if its last array starts at `cut`.
pub spec fn is_option_cut_at(
  given: Problem,
  rival: [Place],
  cut: Int,
  end: Int,
  budget: Int,
) -> Bool {
  0 <= cut < end
    and is_option(given, rival, end, budget)
    and ends_with_array(given, rival, cut)
    and is_layout(given, rival[..cut])
}

pub spec fn waits_of(given: Problem, places: [Place]) -> Int {
  rules.total_waits(given.reads, places, given.memory)
}

// The fields from `first` on are an array of C structs, at the first aligned address after the
// others, in a grid that's tried and that keeps their reads contiguous.
pub spec fn ends_with_array(given: Problem, places: [Place], first: Int) -> Bool {
  opaque

  if not can_be_array(given, first, places.size) { return false }
  tile = Tile { ..given.tile, fields: given.tile.fields[first..places.size] }
  reads = reads_inside(given.reads, first, places.size)
  alignment = alignment_for(tile.fields, reads)
  base = rounded_up(size_of(places[..first], given.tile), max(alignment, given.memory.word_bytes))
  grid = places[first].grid
  is_grid(grid, tile, given.memory, alignment)
    and grid.has_room_for(tile)
    and (every statement in reads { rules.stays_contiguous(statement, given.tile, places) })
    and every at in first..places.size {
      places[at].base == base
        and places[at].grid == grid
        and places[at].offset == layout.offset_in(tile.fields, at - first)
    }
}

// Where the last array ends. Its last row's padding counts too.
pub spec fn size_of(places: [Place], tile: Tile) -> Int {
  claim result >= 0

  last = places.last() else return 0
  last.base + last.grid.row_bytes * tile.rows
}

pub spec fn is_inside(load: Load, first: Int, end: Int) -> Bool {
  first <= load.first_field and load.end_field <= end
}

// The fields `first..end` can be taken apart from the others without cutting through a load.
pub spec fn can_be_array(given: Problem, first: Int, end: Int) -> Bool {
  0 <= first < end <= given.tile.fields.size and every statement in given.reads {
    is_inside(statement.load, first, end)
      or statement.load.end_field <= first
      or statement.load.first_field >= end
  }
}

pub spec fn reads_inside(reads: [Read], first: Int, end: Int) -> [Read] {
  claim every statement in result {
    reads.has(statement) and is_inside(statement.load, first, end)
  }

  claim every statement in reads {
    result.has(statement) or not is_inside(statement.load, first, end)
  }

  last = reads.last() else return []
  earlier = reads_inside(reads[..reads.size - 1], first, end)
  if is_inside(last.load, first, end) { earlier + [last] } else { earlier }
}

// The strictest alignment of any of these fields, or of any of these reads.
pub spec fn alignment_for(fields: [Field], reads: [Read]) -> Int {
  claim layout.alignment_of(fields) <= result <= problem.max_count and result.is_power_of_two()
  claim every statement in reads { statement.load.alignment <= result }

  last = reads.last() else return layout.alignment_of(fields)
  max(alignment_for(fields, reads[..reads.size - 1]), last.load.alignment)
}

// Whether this grid is tried for an array that needs this alignment. `tile` has only its fields.
pub spec fn is_grid(grid: Grid, tile: Tile, memory: Memory, alignment: Int) -> Bool {
  step = layout.alignment_of(tile.fields)
  record_bytes = rounded_up(layout.end_of(tile.fields), step)
  padding = padding_of(grid, tile)
  terms = grid.swizzle.term_count()
  (grid.record_bytes == record_bytes or grid.record_bytes == rounded_up(record_bytes, alignment))
    and 0 <= padding < repeat_after(memory, alignment) * alignment
    and padding % step == 0
    and (terms < 2 or padding == 0)
    and grid.swizzle.is_made_of(
      terms,
      (tile.rows - 1).bit_width(),
      column_bits(tile, memory, grid.record_bytes),
    )
}

pub spec fn padding_of(grid: Grid, tile: Tile) -> Int {
  grid.row_bytes - tile.columns * grid.record_bytes
}

// How many strides of this size pass before the banks repeat.
pub spec fn repeat_after(memory: Memory, stride: Int) -> Int {
  opaque

  claim 1 <= result <= memory.sweep_bytes()

  if not 0 < stride <= Int.max_value() { return 1 }
  memory.sweep_bytes() / memory.sweep_bytes().gcd(stride)
}

pub spec fn column_bits(tile: Tile, memory: Memory, record_bytes: Int) -> Int {
  (min(tile.columns, repeat_after(memory, record_bytes)) - 1).bit_width()
}

// Whether a flat array is folded at this width.
pub spec fn is_width(flat: Problem, width: Extent) -> Bool {
  is_listed(flat.tile.columns, width) and keeps_loads_in_rows(flat, width)
}

pub spec fn is_listed(size: Extent, width: Extent) -> Bool {
  width == size or (2 <= width < size and width.is_power_of_two())
}

// Each load ends in the row where it starts.
pub spec fn keeps_loads_in_rows(flat: Problem, width: Extent) -> Bool {
  every statement in flat.reads {
    every step in statement.steps {
      every cell in step.cells {
        cell.column / width == (Int(cell.column) + statement.load.width - 1) / width
      }
    }
  }
}

// The tile and the reads that a programmer would get by folding the array by hand.
pub spec fn by_hand(flat: Problem, width: Extent) -> Problem {
  opaque

  Problem {
    ..flat,
    tile: Tile { ..flat.tile, rows: (flat.tile.columns + width - 1) / width, columns: width },
    reads: flat.reads.map(statement => read_by_hand(statement, width)),
  }
}

pub spec fn read_by_hand(statement: Read, width: Extent) -> Read {
  Read { ..statement, steps: statement.steps.map(step => step_by_hand(step, width)) }
}

pub spec fn step_by_hand(step: Step, width: Extent) -> Step {
  Step { ..step, cells: step.cells.map(cell => cell_of(cell.column, width)) }
}

pub spec fn cell_of(idx: Index, width: Extent) -> Cell {
  Cell { row: u32(idx / width), column: u32(idx % width) }
}
