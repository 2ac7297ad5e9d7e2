// The spec's rules about reads, in the plainest terms. Only claims use these, and they're never
// run.
import ./layout { Mapping, Place }
import ./problem { Cell, Extent, Field, Index, Load, Memory, Read, Tile, bytes_of, max_extent }

// The load that starts at this cell is aligned, and its elements follow one another in order, with
// no gaps. `fields` and `places` are only those that it reads.
pub spec fn is_one_piece(load: Load, fields: [Field], places: [Place], start: Cell) -> Bool {
  opaque

  places.size > 0
    and places[0].address(start) % load.alignment == 0
    and every record in 0..load.width { record_is_in_place(fields, places, start, record) }
}

pub spec fn record_is_in_place(fields: [Field], places: [Place], start: Cell, record: Int) -> Bool {
  places.size == fields.size
    and 0 <= record < max_extent - start.column
    and every at in 0..places.size {
      places[at].address(start.right(record))
        == places[0].address(start) + record * bytes_of(fields) + bytes_of(fields[..at])
    }
}

// Every lane loads one piece, in every step. `places` starts with that of the tile's first field.
pub spec fn stays_contiguous(statement: Read, tile: Tile, places: [Place]) -> Bool {
  opaque

  (first, end) = (statement.load.first_field, statement.load.end_field)
  first < end <= min(tile.fields.size, places.size) and every step in statement.steps {
    every cell in step.cells {
      is_one_piece(statement.load, tile.fields[first..end], places[first..end], cell)
    }
  }
}

// The words that hold the bytes from `address` on.
pub spec fn words_at(address: Int, bytes: Int, word_bytes: Int) -> [Int] {
  require word_bytes > 0

  range_list(address / word_bytes, (address + bytes - 1) / word_bytes + 1)
}

// The words that the loads at these cells read, with any repeats.
pub spec fn words_read(cells: [Cell], place: Place, bytes: Int, word_bytes: Int) -> [Int] {
  require word_bytes > 0
  claim every word in result {
    word >= 0 and any cell in cells { words_at(place.address(cell), bytes, word_bytes).has(word) }
  }

  claim every cell in cells {
    every word in words_at(place.address(cell), bytes, word_bytes) { result.has(word) }
  }

  last = cells.last() else return []
  words_read(cells[..cells.size - 1], place, bytes, word_bytes)
    + words_at(place.address(last), bytes, word_bytes)
}

// The words that one bank has to serve. Lanes that read the same word count as one access.
pub spec fn queue(words: [Int], banks: Int, bank: Int) -> [Int] {
  require banks > 0
  claim result.all_distinct(word => word)
  claim every word in result { words.has(word) and word % banks == bank }
  claim every word in words { word % banks != bank or result.has(word) }

  last = words.last() else return []
  earlier = queue(words[..words.size - 1], banks, bank)
  if last % banks == bank and not earlier.has(last) { earlier + [last] } else { earlier }
}

// The length of the longest queue at the banks below `end`.
pub spec fn longest_queue(words: [Int], banks: Int, end: Int) -> Int {
  require banks > 0
  claim result >= 0 and every bank in 0..end { queue(words, banks, bank).size <= result }
  claim result == 0 or any bank in 0..end { queue(words, banks, bank).size == result }

  if end <= 0 { return 0 }
  max(longest_queue(words, banks, end - 1), queue(words, banks, end - 1).size)
}

// The banks work side by side, so loads at the same moment take as long as the busiest one does.
pub spec fn turns(cells: [Cell], place: Place, bytes: Int, memory: Memory) -> Int {
  longest_queue(words_read(cells, place, bytes, memory.word_bytes), memory.banks, memory.banks)
}

// What a read costs if its first field is at this place. Every turn after a step's first is a wait.
pub spec fn waits(statement: Read, place: Place, memory: Memory) -> Int {
  opaque

  statement.steps.sum(
    step => step_waits(step.cells, place, statement.load.bytes, memory) * statement.times
  )
}

pub spec fn step_waits(cells: [Cell], place: Place, bytes: Int, memory: Memory) -> Int {
  opaque

  turns(cells, place, bytes, memory) - 1
}

// What the reads cost in a layout. If it only has the first few fields, other reads are left out.
pub spec fn total_waits(reads: [Read], places: [Place], memory: Memory) -> Int {
  last = reads.last() else return 0
  earlier = total_waits(reads[..reads.size - 1], places, memory)
  if places.get(last.load.first_field) is some(place) {
    earlier + waits(last, place, memory)
  } else {
    earlier
  }
}

// What a tile's formula says, in the mapping's unit.
pub spec fn tile_position(mapping: Mapping, cell: Cell) -> Int {
  mapping.row_stride * cell.row
    + mapping.record_stride * mapping.swizzle.slot(cell.row, cell.column)
    + mapping.start
}

// What an array's formula says: the record's size times the swizzled index, the row padding times
// the row, and the field's start. The row is taken from `idx` by a shift.
pub spec fn flat_position(mapping: Mapping, width: Extent, idx: Index) -> Int {
  row = idx >> (width - 1).bit_width()
  mapping.record_stride * mapping.swizzle.slot(row, idx)
    + (mapping.row_stride - width * mapping.record_stride) * row
    + mapping.start
}

// Each record of the array is in the tile, and its formula gives the address of that cell.
pub spec fn finds_every_record(places: [Place], size: Extent, tile: Tile) -> Bool {
  every idx: Index {
    if idx < size {
      idx / tile.columns < tile.rows and every place in places {
        flat_position(place.in_bytes(), tile.columns, idx)
          == place.address(Cell { row: u32(idx / tile.columns), column: u32(idx % tile.columns) })
      }
    }
  }
}
