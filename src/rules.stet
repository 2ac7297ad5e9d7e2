// The spec's rules about reads, in the plainest terms. Only claims use these, and they're never
// run.
import ./layout { Place }
import ./problem { Cell, Field, Load, Read, Tile, bytes_of, max_extent }

// The load that starts at this cell is aligned, and its elements follow one another in order, with
// no gaps. `fields` and `places` are only those that it reads.
pub spec fn is_one_piece(load: Load, fields: [Field], places: [Place], start: Cell) -> Bool {
  places.size > 0
    and places[0].address(start) % load.alignment == 0
    and every record in 0..load.width { record_is_in_place(fields, places, start, record) }
}

pub spec fn record_is_in_place(fields: [Field], places: [Place], start: Cell, record: Int) -> Bool {
  places.size == fields.size
    and 0 <= record < max_extent - start.column
    and every at in 0..places.size {
      places[at].address(start.right(record))
        == places[0].address(start) + record * bytes_of(fields) + bytes_of(fields[..at])
    }
}

// Every lane loads one piece, in every step. `places` starts with that of the tile's first field.
pub spec fn stays_contiguous(statement: Read, tile: Tile, places: [Place]) -> Bool {
  (first, end) = (statement.load.first_field, statement.load.end_field)
  first < end <= min(tile.fields.size, places.size) and every step in statement.steps {
    every cell in step.cells {
      is_one_piece(statement.load, tile.fields[first..end], places[first..end], cell)
    }
  }
}
