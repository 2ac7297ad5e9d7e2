// A read, reduced to what its cost depends on, so that it can be tried on many layouts.
import ./layout { Layout, Place }
import ./lemmas/floors
import ./problem { Cell, Field, Load, Memory, Read, Step, Tile, bytes_of, max_extent }
import ./rules { is_one_piece }

// A set of cells at which loads start at the same moment, which happens `repeats` times. No layout
// can serve it with fewer than `floor` waits.
pub data Pattern { cells: List<Cell>, repeats: Int, floor: Int }

// `starts` has each cell of the patterns once.
pub data Traffic { load: Load, patterns: List<Pattern>, starts: List<Cell>, floor: Int }

pub spec fn Traffic.has_starts_of(self, statement: Read) -> Bool {
  (every step in statement.steps {
    every cell in step.cells { @starts.has(cell) }
  })
    and every cell in @starts {
      any step in statement.steps { step.cells.has(cell) }
    }
}

pub fn Traffic.of(statement: Read, memory: Memory) -> Traffic {
  claim result.load == statement.load and result.has_starts_of(statement)

  load = statement.load
  patterns = merged_steps(statement).map((cells, repeats) => {
    Pattern { cells, repeats, floor: bytes_read(cells, load).ceil_div(memory.sweep_bytes()) - 1 }
  })

  floor = patterns.sum(pattern => pattern.floor * pattern.repeats)
  Traffic { load, patterns, starts: starts_of(patterns), floor }
}

// Returns how often each set of cells is read.
fn merged_steps(statement: Read) -> Map<List<Cell>, Int> {
  claim every step in statement.steps { result.has(distinct_cells(step)) }
  claim every cells, _ in result {
    any step in statement.steps { cells == distinct_cells(step) }
  }

  var repeats_of = Map<List<Cell>, Int>()
  for step in statement.steps {
    repeats_of.get_or_insert(distinct_cells(step), 0) += statement.times
  }

  repeats_of
}

fn distinct_cells(step: Step) -> List<Cell> {
  claim never panics
  claim every cell: Cell { result.has(cell) == step.cells.has(cell) }

  var cells = step.cells.sorted_by(cell => (cell.row, cell.column))
  cells.dedup()
  cells
}

fn starts_of(patterns: [Pattern]) -> List<Cell> {
  claim every pattern in patterns {
    every cell in pattern.cells { result.has(cell) }
  }

  claim every cell in result {
    any pattern in patterns { pattern.cells.has(cell) }
  }

  var starts = Set<Cell>()
  for at, pattern in patterns {
    invariant every done in patterns[..at] {
      every cell in done.cells { starts.has(cell) }
    }

    invariant every cell in starts {
      any done in patterns { done.cells.has(cell) }
    }

    starts.extend(pattern.cells)
  }

  starts.keys()
}

// Counts each byte once, though neighboring loads may overlap. The cells are sorted.
fn bytes_read(cells: [Cell], load: Load) -> Int {
  claim result == floors.records_before(cells, cells.size, load.width) * floors.share_of(load)

  var records = 0
  for at, cell in cells {
    invariant records == floors.records_before(cells, at, load.width)

    records += if cells.get(at + 1) is some(next) and next.row == cell.row {
      min(Int(next.column - cell.column), load.width)
    } else {
      load.width
    }
  }

  records * (load.bytes / load.width)
}

// Whether every load is aligned, with each of its elements just where the one before it ends.
// `fields` and `places` are only those that are read.
pub fn Traffic.stays_whole(self, fields: [Field], places: [Place]) -> Bool {
  require fields.size == places.size, fields.size > 0
  claim result == every start in @starts { is_one_piece(@load, fields, places, start) }

  @starts.all(start => is_whole_at(@load, fields, places, start))
}

inline fn is_whole_at(load: Load, fields: [Field], places: [Place], start: Cell) -> Bool {
  proved require fields.size == places.size, fields.size > 0
  claim result == is_one_piece(load, fields, places, start)

  var next = places[0].address(start)
  spec first = next
  if (next & (load.alignment - 1)) != 0 { return false }
  for record in 0..load.width {
    invariant next == first + record * bytes_of(fields) and start.column + record <= max_extent
    invariant every done in 0..record { rules.record_is_in_place(fields, places, start, done) }

    for at, place in places {
      invariant next == first + record * bytes_of(fields) + bytes_of(fields[..at])
      invariant at == 0 or start.column + record < max_extent
      invariant every done in 0..at {
        places[done].address(start.right(record))
          == first + record * bytes_of(fields) + bytes_of(fields[..done])
      }

      if place.address(start.right(record)) != next { return false }
      next += fields[at].bytes
    }
  }

  true
}

pub fn Traffic.is_whole_in(self, chosen: Layout, tile: Tile) -> Bool {
  (first, end) = (@load.first_field, @load.end_field)
  @stays_whole(tile.fields[first..end], chosen.places[first..end])
}
