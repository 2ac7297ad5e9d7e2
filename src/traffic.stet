// A read, reduced to what its cost depends on, so that it can be tried on many layouts.
import ./layout { Layout, Place }
import ./problem { Cell, Field, Load, Memory, Read, Tile }

// A set of cells at which loads start at the same moment, which happens `repeats` times. No layout
// can serve it with fewer than `floor` waits.
pub data Pattern { cells: List<Cell>, repeats: Int, floor: Int }

// `starts` has each cell of the patterns once.
pub data Traffic { load: Load, patterns: List<Pattern>, starts: List<Cell>, floor: Int }

pub fn Traffic.of(statement: Read, memory: Memory) -> Traffic {
  var repeats_of = Map<List<Cell>, Int>()
  for step in statement.steps {
    var cells = step.cells.sorted_by(cell => (cell.row, cell.column))
    cells.dedup()
    repeats_of.get_or_insert(cells, 0) += statement.times
  }

  var starts = Set<Cell>()
  for cells, _ in repeats_of { starts.extend(cells) }
  load = statement.load
  patterns = repeats_of.map((cells, repeats) => {
    Pattern { cells, repeats, floor: bytes_read(cells, load).ceil_div(memory.sweep_bytes()) - 1 }
  })

  floor = patterns.sum(pattern => pattern.floor * pattern.repeats)
  Traffic { load, patterns, starts: starts.keys(), floor }
}

// Counts each byte once, though neighboring loads may overlap. The cells are sorted.
fn bytes_read(cells: [Cell], load: Load) -> Int {
  var records = 0
  for at, cell in cells {
    records += if cells.get(at + 1) is some(next) and next.row == cell.row {
      min(Int(next.column - cell.column), load.width)
    } else {
      load.width
    }
  }

  records * (load.bytes / load.width)
}

// Whether every load is aligned, with each of its elements just where the one before it ends.
// `fields` and `places` are only those that are read.
pub fn Traffic.stays_whole(self, fields: [Field], places: [Place]) -> Bool {
  require fields.size == places.size, fields.size > 0

  for start in @starts {
    var next = places[0].address(start)
    if (next & (@load.alignment - 1)) != 0 { return false }
    for record in 0..@load.width {
      for at, place in places {
        if place.address(start.right(record)) != next { return false }
        next += fields[at].bytes
      }
    }
  }

  true
}

pub fn Traffic.is_whole_in(self, chosen: Layout, tile: Tile) -> Bool {
  (first, end) = (@load.first_field, @load.end_field)
  @stays_whole(tile.fields[first..end], chosen.places[first..end])
}
