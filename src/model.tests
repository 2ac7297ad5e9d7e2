// A slow and obvious reading of the spec, which calls none of the program's functions.
import ./layout { Grid, Layout, Place }
import ./problem { Cell, Problem, Read, Tile }
import ./swizzle { Swizzle }

pub fn slot(permutation: Swizzle, row: Int, column: Int) -> Int {
  var found = column
  for term in [permutation.first, permutation.second] {
    for bit in 0..term.bits {
      row_bit = if term.is_spread { term.row_bit } else { term.row_bit + bit }
      if ((row >> row_bit) & 1) == 1 { found ^= 1 << (term.column_bit + bit) }
    }
  }

  found
}

pub fn address(place: Place, row: Int, column: Int) -> Int {
  in_row = slot(place.grid.swizzle, row, column) * place.grid.record_bytes
  place.base + place.offset + row * place.grid.row_bytes + in_row
}

pub fn keeps_records_in_their_rows(tile: Tile, grid: Grid) -> Bool {
  place = Place { base: 0, grid, offset: 0 }
  tile.rows.all_below(row => tile.columns.all_below(column => {
    address(place, row, column) + grid.record_bytes <= (row + 1) * grid.row_bytes
  }))
}

// The address of every byte that one lane reads, in the order that it wants them.
fn bytes_loaded(given: Problem, layout: Layout, statement: Read, cell: Cell) -> List<Int> {
  var bytes = List<Int>()
  for right in 0..statement.load.width {
    for field in statement.load.first_field..statement.load.end_field {
      start = address(layout.places[field], cell.row, Int(cell.column) + right)
      for byte in 0..given.tile.fields[field].bytes { bytes.push(start + byte) }
    }
  }

  bytes
}

// Returns none if a load is misaligned or isn't contiguous.
pub fn read_waits(given: Problem, layout: Layout, statement: Read) -> Int? {
  var total = 0
  for step in statement.steps {
    var banks = List.filled(given.memory.banks, Set<Int>())
    for cell in step.cells {
      bytes = bytes_loaded(given, layout, statement, cell)
      if bytes[0] % statement.load.alignment != 0 { return none }
      for at, byte in bytes {
        if byte != bytes[0] + at { return none }
        word = byte / given.memory.word_bytes
        banks[word % given.memory.banks].add(word)
      }
    }

    busiest = banks.map(words => words.size).max() else panic("there are no banks")
    total += (busiest - 1) * statement.times
  }

  total
}

// Marks every byte of every element.
pub fn gives_each_element_its_own_bytes(given: Problem, layout: Layout) -> Bool {
  var is_used = List.filled(layout.bytes, false)
  for at, field in given.tile.fields {
    for cell in 0..given.tile.rows * given.tile.columns {
      start = address(layout.places[at], cell / given.tile.columns, cell % given.tile.columns)
      if start % alignment_of(field.bytes) != 0 or start + field.bytes > layout.bytes {
        return false
      }

      for byte in start..start + field.bytes {
        if is_used[byte] { return false }
        is_used[byte] = true
      }
    }
  }

  true
}

pub fn alignment_of(bytes: Int) -> Int {
  if bytes % 2 == 1 { 1 } else { 2 * alignment_of(bytes / 2) }
}

// What the number of different bytes in each step forces, wherever those bytes are.
pub fn read_floor(given: Problem, statement: Read) -> Int {
  var total = 0
  for step in statement.steps {
    var bytes = Set<Int>(), turns = 1
    for cell in step.cells {
      bytes.extend(bytes_loaded(given, plain(given), statement, cell))
    }

    while turns * given.memory.banks * given.memory.word_bytes < bytes.size { turns += 1 }
    total += (turns - 1) * statement.times
  }

  total
}

// An array of C structs.
pub fn plain(given: Problem) -> Layout {
  var offsets = List<Size>(), size = 0
  for field in given.tile.fields {
    while size % alignment_of(field.bytes) != 0 { size += 1 }
    offsets.push(size)
    size += field.bytes
  }

  while given.tile.fields.any(field => size % alignment_of(field.bytes) != 0) { size += 1 }
  grid = Grid { record_bytes: size, row_bytes: size * given.tile.columns }
  Layout {
    places: offsets.map(offset => Place { base: 0, grid, offset }),
    bytes: size * given.tile.columns * given.tile.rows,
  }
}
