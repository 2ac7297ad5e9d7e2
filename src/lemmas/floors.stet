// Lemmas about how many different bytes a step reads, and the waits that they force.
import ../layout { Place }
import ../problem { Cell, Field, Load, Memory, Tile, bytes_of, max_extent }
import ../rules { queue, words_at, words_read }
import ./queues

// The cells are in reading order, with no repeats.
pub spec fn are_in_order(cells: [Cell]) -> Bool {
  every later in 0..cells.size {
    every earlier in 0..later {
      cells[earlier].row < cells[later].row
        or (cells[earlier].row == cells[later].row and cells[earlier].column < cells[later].column)
    }
  }
}

// What a load takes from each of its records.
pub spec fn share_of(load: Load) -> Int { load.bytes / load.width }

// The load is aligned, and takes its share from each record in turn, with no gaps.
pub spec fn is_packed(load: Load, place: Place, start: Cell) -> Bool {
  place.address(start) % load.alignment == 0
    and start.column + load.width <= max_extent
    and every record in 0..load.width {
      place.address(start.right(record)) == place.address(start) + record * share_of(load)
    }
}

// Record `i` of the load at `a` has no byte in common with record `j` of the load at `b`.
pub spec fn are_clear(load: Load, place: Place, a: Cell, i: Int, b: Cell, j: Int) -> Bool {
  opaque

  place.address(a) + (i + 1) * share_of(load) <= place.address(b) + j * share_of(load)
    or place.address(b) + (j + 1) * share_of(load) <= place.address(a) + i * share_of(load)
}

// Two loads only have bytes in common where they have a record in common.
pub spec fn only_share_records(load: Load, place: Place, a: Cell, b: Cell) -> Bool {
  every i in 0..load.width {
    every j in 0..load.width {
      (a.row == b.row and a.column + i == b.column + j) or are_clear(load, place, a, i, b, j)
    }
  }
}

// All that counting needs to know about where the loads at these cells are.
pub spec fn suit(cells: [Cell], load: Load, place: Place) -> Bool {
  load.bytes == load.width * share_of(load) and every a in cells {
    place.address(a) % load.alignment == 0
      and every b in cells { only_share_records(load, place, a, b) }
  }
}

// Loads that are whole, in records that have room, are all that counting needs them to be.
// `fields` and `places` are only those that are read.
pub proof fn pieces_suit(starts: [Cell], load: Load, fields: [Field], places: [Place], tile: Tile) {
  require places.size == fields.size, places.size > 0, load.bytes == load.width * bytes_of(fields)

  spec place = places[0]
  spec last = places[places.size - 1]

  require place.grid.has_room_for(tile), last.grid == place.grid, last.base == place.base
  require last.offset + fields[fields.size - 1].bytes <= place.grid.record_bytes
  require every start in starts {
    load.can_start_at(start, tile) and rules.is_one_piece(load, fields, places, start)
  }

  claim suit(starts, load, place)

  prove every start in starts {
    is_packed(load, place, start) and bytes_of(fields) <= place.grid.record_bytes
  } by {
    one_piece_is_packed(load, fields, places, start)
  }

  prove every a in starts {
    every b in starts { only_share_records(load, place, a, b) }
  } by {
    packed_loads_only_share_records(load, place, tile, a, b)
  }
}

proof fn one_piece_is_packed(load: Load, fields: [Field], places: [Place], start: Cell) {
  require rules.is_one_piece(load, fields, places, start), share_of(load) == bytes_of(fields)
  claim places.size == fields.size and places.size > 0 and is_packed(load, places[0], start)

  spec last = places.size - 1
  claim places[last].address(start) + fields[last].bytes
    == places[0].address(start) + bytes_of(fields)

  prove rules.record_is_in_place(fields, places, start, 0)
}

proof fn packed_loads_only_share_records(load: Load, place: Place, tile: Tile, a: Cell, b: Cell) {
  require place.grid.has_room_for(tile), share_of(load) <= place.grid.record_bytes
  require is_packed(load, place, a), load.can_start_at(a, tile)
  require is_packed(load, place, b), load.can_start_at(b, tile)
  claim only_share_records(load, place, a, b)

  prove every i in 0..load.width {
    every j in 0..load.width {
      if a.row != b.row or a.column + i != b.column + j { are_clear(load, place, a, i, b, j) }
    }
  } by {
    layout.records_never_overlap(place, tile, a.right(i), b.right(j))
  }
}

pub proof fn loads_are_apart(cells: [Cell], load: Load, place: Place) {
  require are_in_order(cells),
    suit(cells, load, place),
    load.width == 1 or load.alignment >= load.bytes
  claim queues.are_apart(cells, place, load.bytes)

  prove every later in 0..cells.size {
    every earlier in 0..later {
      place.address(cells[earlier]) + load.bytes <= place.address(cells[later])
        or place.address(cells[later]) + load.bytes <= place.address(cells[earlier])
    }
  } by {
    records_are_apart(load, place, cells[earlier], cells[later], 0, 0)
  }
}

proof fn records_are_apart(load: Load, place: Place, a: Cell, b: Cell, i: Int, j: Int) {
  require only_share_records(load, place, a, b), 0 <= i < load.width, 0 <= j < load.width
  require a.row != b.row or a.column + i != b.column + j
  claim place.address(a) + (i + 1) * share_of(load) <= place.address(b) + j * share_of(load)
    or place.address(b) + (j + 1) * share_of(load) <= place.address(a) + i * share_of(load)

  prove are_clear(load, place, a, i, b, j)
}

// How many of a load's records come before the next load's.
pub spec fn own_records(cells: [Cell], at: Int, width: Int) -> Int {
  if 0 <= at < cells.size - 1 and cells[at + 1].row == cells[at].row {
    min(Int(cells[at + 1].column) - cells[at].column, width)
  } else {
    width
  }
}

pub spec fn records_before(cells: [Cell], end: Int, width: Int) -> Int {
  if end <= 0 {
    0
  } else {
    records_before(cells, end - 1, width) + own_records(cells, end - 1, width)
  }
}

pub spec fn different_bytes(cells: [Cell], load: Load) -> Int {
  records_before(cells, cells.size, load.width) * share_of(load)
}

spec fn owns(cells: [Cell], load: Load, place: Place, at: Int, byte: Int) -> Bool {
  0 <= at < cells.size
    and 0 <= byte - place.address(cells[at]) < own_records(cells, at, load.width) * share_of(load)
}

spec fn bytes_before(cells: [Cell], load: Load, place: Place, end: Int) -> [Int] {
  require end <= cells.size
  claim every byte in result {
    any at in 0..end { owns(cells, load, place, at, byte) }
  }

  if end <= 0 { return [] }
  start = place.address(cells[end - 1])
  bytes_before(cells, load, place, end - 1)
    + range_list(start, start + own_records(cells, end - 1, load.width) * share_of(load))
}

proof fn a_byte_has_one_owner(
  cells: [Cell],
  load: Load,
  place: Place,
  earlier: Int,
  later: Int,
  byte: Int,
) {
  require are_in_order(cells), suit(cells, load, place), earlier < later
  require owns(cells, load, place, earlier, byte)
  claim not owns(cells, load, place, later, byte)

  if owns(cells, load, place, later, byte) {
    (a, b) = (cells[earlier], cells[later])
    (into_a, into_b) = (byte - place.address(a), byte - place.address(b))
    records_are_apart(load, place, a, b, into_a / share_of(load), into_b / share_of(load))
  }
}

proof fn bytes_are_counted_once(cells: [Cell], load: Load, place: Place, end: Int) {
  require are_in_order(cells), suit(cells, load, place), 0 <= end <= cells.size

  spec bytes = bytes_before(cells, load, place, end)
  claim bytes.size == records_before(cells, end, load.width) * share_of(load)
  claim bytes.all_distinct(byte => byte)

  if end > 0 {
    bytes_are_counted_once(cells, load, place, end - 1)
    prove every byte in bytes_before(cells, load, place, end - 1) {
      not owns(cells, load, place, end - 1, byte)
    } by {
      prove every at in 0..end - 1 {
        if owns(cells, load, place, at, byte) { not owns(cells, load, place, end - 1, byte) }
      } by {
        a_byte_has_one_owner(cells, load, place, at, end - 1, byte)
      }
    }
  }
}

// A turn serves at most one word from each bank, so no layout can beat the floor.
pub proof fn turns_cover_the_bytes(cells: [Cell], load: Load, place: Place, memory: Memory) {
  require are_in_order(cells), suit(cells, load, place)

  spec turns = rules.turns(cells, place, load.bytes, memory)
  claim different_bytes(cells, load) <= turns * memory.sweep_bytes()

  bytes_are_counted_once(cells, load, place, cells.size)
  bytes = bytes_before(cells, load, place, cells.size)
  words = words_read(cells, place, load.bytes, memory.word_bytes)
  prove every byte in bytes { byte >= 0 and words.has(byte / memory.word_bytes) } by {
    prove every at in 0..cells.size {
      if owns(cells, load, place, at, byte) { byte >= 0 and words.has(byte / memory.word_bytes) }
    } by {
      queues.is_among_words_at(
        place.address(cells[at]),
        load.bytes,
        memory.word_bytes,
        byte / memory.word_bytes,
      )
    }
  }

  bytes_fit_in_turns(bytes, words, memory.banks, memory.word_bytes)
}

// Numbers the bytes in the order that they're served: by turn, then by bank, then within the word.
spec fn serving_order(byte: Int, words: [Int], banks: Int, word_bytes: Int) -> Int {
  if banks <= 0 or word_bytes <= 0 { return 0 }
  word = byte / word_bytes
  turn = queue(words, banks, word % banks).find_where(other => other == word) else 0
  (turn * banks + word % banks) * word_bytes + byte % word_bytes
}

spec fn byte_served(order: Int, words: [Int], banks: Int, word_bytes: Int) -> Int {
  require banks > 0, word_bytes > 0

  word = queue(words, banks, order / word_bytes % banks).get(order / word_bytes / banks) else 0
  word * word_bytes + order % word_bytes
}

proof fn each_byte_has_its_turn(byte: Int, words: [Int], banks: Int, word_bytes: Int) {
  require banks > 0, word_bytes > 0, byte >= 0, words.has(byte / word_bytes)

  spec order = serving_order(byte, words, banks, word_bytes)
  claim 0 <= order < rules.longest_queue(words, banks, banks) * banks * word_bytes
  claim byte_served(order, words, banks, word_bytes) == byte

  word = byte / word_bytes
  turn = queue(words, banks, word % banks).find_where(other => other == word) else 0
  prove 0 <= turn < rules.longest_queue(words, banks, banks)
  index_splits(turn, word % banks, banks)
  index_splits(turn * banks + word % banks, byte % word_bytes, word_bytes)
}

proof fn bytes_fit_in_turns(bytes: [Int], words: [Int], banks: Int, word_bytes: Int) {
  require banks > 0, word_bytes > 0, bytes.all_distinct(byte => byte)
  require every byte in bytes { byte >= 0 and words.has(byte / word_bytes) }

  spec room = rules.longest_queue(words, banks, banks) * banks * word_bytes
  claim bytes.size <= room

  prove every byte in bytes {
    0 <= serving_order(byte, words, banks, word_bytes) < room
      and byte_served(serving_order(byte, words, banks, word_bytes), words, banks, word_bytes)
        == byte
  } by {
    each_byte_has_its_turn(byte, words, banks, word_bytes)
  }

  pigeonhole_in_range(bytes, byte => serving_order(byte, words, banks, word_bytes), 0, room)
}
