// Lemmas about the banks' queues, as rules.stet defines them.
import ../layout { Place }
import ../problem { Cell, Memory, Read, Tile }
import ../rules { longest_queue, queue, words_at, words_read }

// Reading a word makes its own bank's queue one longer, unless it's there already.
pub proof fn after_reading(words: [Int], word: Int, banks: Int) {
  require banks > 0, word >= 0
  claim every bank in 0..banks {
    queue(words + [word], banks, bank).size
      == queue(words, banks, bank).size + Int(bank == word % banks and not words.has(word))
  }

  claim longest_queue(words + [word], banks, banks)
    == max(longest_queue(words, banks, banks), queue(words + [word], banks, word % banks).size)
}

// Queues are no shorter if they have the same words, however many places along.
pub proof fn moved_words(a: [Int], b: [Int], by_words: Int, banks: Int) {
  require banks > 0,
    every word in a {
      word >= 0 and word + by_words >= 0 and b.has(word + by_words)
    }

  claim longest_queue(a, banks, banks) <= longest_queue(b, banks, banks)

  prove every bank in 0..banks { queue(a, banks, bank).size <= longest_queue(b, banks, banks) } by {
    waiting = queue(a, banks, bank)
    if waiting.size > 0 {
      other = (waiting[0] + by_words) % banks

      pigeonhole(waiting, word => word + by_words, queue(b, banks, other))
    }
  }
}

pub proof fn is_among_words_at(address: Int, bytes: Int, word_bytes: Int, word: Int) {
  require address >= 0, bytes > 0, word_bytes > 0
  claim words_at(address, bytes, word_bytes).has(word)
    == (address < (word + 1) * word_bytes and word * word_bytes < address + bytes)

  if address / word_bytes <= word <= (address + bytes - 1) / word_bytes {
    prove words_at(address, bytes, word_bytes)[word - address / word_bytes] == word
  }
}

// No two of these loads share a byte.
pub spec fn are_apart(cells: [Cell], place: Place, bytes: Int) -> Bool {
  every later in 0..cells.size {
    every earlier in 0..later {
      place.address(cells[earlier]) + bytes <= place.address(cells[later])
        or place.address(cells[later]) + bytes <= place.address(cells[earlier])
    }
  }
}

// If all loads are made of whole units, each of several words, then the banks of a unit are equally
// busy, so they can be treated as one.
proof fn units_queue_like_words(
  cells: [Cell],
  place: Place,
  bytes: Int,
  word_bytes: Int,
  per_unit: Int,
  unit_banks: Int,
) {
  require word_bytes > 0, per_unit > 0, unit_banks > 0, bytes > 0

  spec unit_bytes = per_unit * word_bytes
  spec banks = unit_banks * per_unit

  require bytes % unit_bytes == 0, every cell in cells { place.address(cell) % unit_bytes == 0 }

  spec units = words_read(cells, place, bytes, unit_bytes)
  spec words = words_read(cells, place, bytes, word_bytes)
  claim longest_queue(units, unit_banks, unit_banks) == longest_queue(words, banks, banks)

  prove every unit in units { words.has(unit * per_unit) } by {
    index_splits(unit, 0, per_unit)
    prove every cell in cells {
      if words_at(place.address(cell), bytes, unit_bytes).has(unit) { words.has(unit * per_unit) }
    } by {
      word_is_read_with_its_unit(place.address(cell), bytes, word_bytes, per_unit, unit * per_unit)
    }
  }

  prove every word in words { units.has(word / per_unit) } by {
    prove every cell in cells {
      if words_at(place.address(cell), bytes, word_bytes).has(word) { units.has(word / per_unit) }
    } by {
      word_is_read_with_its_unit(place.address(cell), bytes, word_bytes, per_unit, word)
    }
  }

  units_are_no_busier(units, words, per_unit, unit_banks)
  words_are_no_busier(units, words, per_unit, unit_banks)
}

proof fn word_is_read_with_its_unit(
  address: Int,
  bytes: Int,
  word_bytes: Int,
  per_unit: Int,
  word: Int,
) {
  require address >= 0, bytes > 0, word_bytes > 0, per_unit > 0, word >= 0

  spec unit_bytes = per_unit * word_bytes

  require address % unit_bytes == 0, bytes % unit_bytes == 0

  claim words_at(address, bytes, word_bytes).has(word)
    == words_at(address, bytes, unit_bytes).has(word / per_unit)

  first = address / unit_bytes
  end = first + bytes / unit_bytes
  is_among_whole_words(first, end, unit_bytes, word / per_unit)
  is_among_whole_words(first * per_unit, end * per_unit, word_bytes, word)
  quotient_bound(word, per_unit, end)
}

pub proof fn is_among_whole_words(first: Int, end: Int, word_bytes: Int, word: Int) {
  require 0 <= first < end, word_bytes > 0
  claim words_at(first * word_bytes, (end - first) * word_bytes, word_bytes).has(word)
    == (first <= word < end)

  is_among_words_at(first * word_bytes, (end - first) * word_bytes, word_bytes, word)
}

proof fn bank_of_unit(word: Int, per_unit: Int, unit_banks: Int) {
  require word >= 0, per_unit > 0, unit_banks > 0
  claim word % (unit_banks * per_unit) == word / per_unit % unit_banks * per_unit + word % per_unit
}

proof fn units_are_no_busier(units: [Int], words: [Int], per_unit: Int, unit_banks: Int) {
  require per_unit > 0,
    unit_banks > 0,
    every unit in units { unit >= 0 and words.has(unit * per_unit) }

  spec banks = unit_banks * per_unit
  claim longest_queue(units, unit_banks, unit_banks) <= longest_queue(words, banks, banks)

  prove every bank in 0..unit_banks {
    queue(units, unit_banks, bank).size <= longest_queue(words, banks, banks)
  } by {
    waiting = queue(units, unit_banks, bank)
    prove every unit in waiting { unit * per_unit % banks == bank * per_unit }

    pigeonhole(waiting, unit => unit * per_unit, queue(words, banks, bank * per_unit))
  }
}

proof fn words_are_no_busier(units: [Int], words: [Int], per_unit: Int, unit_banks: Int) {
  require per_unit > 0,
    unit_banks > 0,
    every word in words { word >= 0 and units.has(word / per_unit) }

  spec banks = unit_banks * per_unit
  claim longest_queue(words, banks, banks) <= longest_queue(units, unit_banks, unit_banks)

  prove every bank in 0..banks {
    queue(words, banks, bank).size <= longest_queue(units, unit_banks, unit_banks)
  } by {
    waiting = queue(words, banks, bank)
    prove every word in waiting {
      word / per_unit % unit_banks == bank / per_unit and word % per_unit == bank % per_unit
    } by {
      bank_of_unit(word, per_unit, unit_banks)
    }

    pigeonhole(waiting, word => word / per_unit, queue(units, unit_banks, bank / per_unit))
  }
}

pub spec fn are_aligned(cells: [Cell], place: Place, alignment: Int) -> Bool {
  alignment > 0 and every cell in cells { place.address(cell) % alignment == 0 }
}

pub spec fn are_spaced(firsts: [Int], parts: Int) -> Bool {
  every later in 0..firsts.size {
    every earlier in 0..later {
      firsts[earlier] + parts <= firsts[later] or firsts[later] + parts <= firsts[earlier]
    }
  }
}

pub proof fn units_are_spaced(cells: [Cell], place: Place, bytes: Int, unit_bytes: Int) {
  require are_apart(cells, place, bytes),
    are_aligned(cells, place, unit_bytes),
    bytes > 0,
    bytes % unit_bytes == 0
  claim are_spaced(cells.map(cell => place.address(cell) / unit_bytes), bytes / unit_bytes)
}

// `units` has the first `part` units of each load, and one more of those before `at`.
pub spec fn has_parts(units: [Int], firsts: [Int], part: Int, at: Int) -> Bool {
  opaque

  (every unit in units {
    any i, first in firsts { first <= unit < first + part + Int(i < at) }
  })
    and every i, first in firsts {
      every unit in first..first + part + Int(i < at) { units.has(unit) }
    }
}

pub proof fn next_part(units: [Int], firsts: [Int], parts: Int, part: Int, at: Int) {
  require has_parts(units, firsts, part, at), 0 <= part < parts, 0 <= at < firsts.size
  claim has_parts(units + [firsts[at] + part], firsts, part, at + 1)
  claim if are_spaced(firsts, parts) { not units.has(firsts[at] + part) }
}

pub proof fn units_take_the_same_turns(
  units: [Int],
  cells: [Cell],
  place: Place,
  bytes: Int,
  unit_bytes: Int,
  memory: Memory,
) {
  require are_aligned(cells, place, unit_bytes), bytes > 0, bytes % unit_bytes == 0
  require unit_bytes % memory.word_bytes == 0, memory.sweep_bytes() % unit_bytes == 0

  spec firsts = cells.map(cell => place.address(cell) / unit_bytes)

  require has_parts(units, firsts, bytes / unit_bytes, 0)

  spec unit_banks = memory.sweep_bytes() / unit_bytes
  claim unit_banks > 0
    and longest_queue(units, unit_banks, unit_banks) == rules.turns(cells, place, bytes, memory)

  parts = bytes / unit_bytes
  listed = words_read(cells, place, bytes, unit_bytes)
  prove every i, cell in cells {
    words_at(place.address(cell), bytes, unit_bytes) == range_list(firsts[i], firsts[i] + parts)
  }

  prove every unit in units { listed.has(unit) } by {
    prove every i, first in firsts {
      if first <= unit < first + parts { listed.has(unit) }
    } by {
      prove words_at(place.address(cells[i]), bytes, unit_bytes)[unit - first] == unit
    }
  }

  moved_words(units, listed, 0, unit_banks)
  moved_words(listed, units, 0, unit_banks)
  per_unit = unit_bytes / memory.word_bytes
  prove unit_bytes == per_unit * memory.word_bytes
  units_queue_like_words(cells, place, bytes, memory.word_bytes, per_unit, unit_banks)
}

// A step costs the same whichever lanes read its cells, and however many of them read each.
pub proof fn same_cells_same_waits(a: [Cell], b: [Cell], place: Place, bytes: Int, memory: Memory) {
  require every cell in a { b.has(cell) }, every cell in b { a.has(cell) }
  claim rules.step_waits(a, place, bytes, memory) == rules.step_waits(b, place, bytes, memory)

  a_words = words_read(a, place, bytes, memory.word_bytes)
  b_words = words_read(b, place, bytes, memory.word_bytes)
  moved_words(a_words, b_words, 0, memory.banks)
  moved_words(b_words, a_words, 0, memory.banks)
}

// Moving an array by whole words only renumbers its banks.
pub proof fn moving_keeps_waits(statement: Read, at_zero: Place, moved: Place, memory: Memory) {
  require at_zero == Place { ..moved, base: 0 }, moved.base % memory.word_bytes == 0
  claim rules.waits(statement, moved, memory) == rules.waits(statement, at_zero, memory)

  bytes = statement.load.bytes
  prove every step in statement.steps {
    rules.step_waits(step.cells, moved, bytes, memory)
      == rules.step_waits(step.cells, at_zero, bytes, memory)
  } by {
    moving_keeps_turns(step.cells, at_zero, moved, bytes, memory)
  }
}

proof fn moving_keeps_turns(
  cells: [Cell],
  at_zero: Place,
  moved: Place,
  bytes: Int,
  memory: Memory,
) {
  require at_zero == Place { ..moved, base: 0 }, moved.base % memory.word_bytes == 0, bytes > 0
  claim rules.turns(cells, moved, bytes, memory) == rules.turns(cells, at_zero, bytes, memory)

  by_words = moved.base / memory.word_bytes

  moved_loads(cells, at_zero, moved, by_words, bytes, memory)
  moved_loads(cells, moved, at_zero, -by_words, bytes, memory)
}

proof fn moved_loads(cells: [Cell], a: Place, b: Place, by_words: Int, bytes: Int, memory: Memory) {
  spec word_bytes = memory.word_bytes

  require bytes > 0,
    every cell in cells { b.address(cell) == a.address(cell) + by_words * word_bytes }

  claim rules.turns(cells, a, bytes, memory) <= rules.turns(cells, b, bytes, memory)

  (a_words, b_words) =
    (words_read(cells, a, bytes, word_bytes), words_read(cells, b, bytes, word_bytes))
  prove every word in a_words { b_words.has(word + by_words) } by {
    prove every cell in cells {
      if words_at(a.address(cell), bytes, word_bytes).has(word) { b_words.has(word + by_words) }
    } by {
      is_among_words_at(b.address(cell), bytes, word_bytes, word + by_words)
    }
  }

  moved_words(a_words, b_words, by_words, memory.banks)
}

pub proof fn waits_are_never_negative(statement: Read, tile: Tile, place: Place, memory: Memory) {
  require statement.fits(tile)
  claim rules.waits(statement, place, memory) >= 0

  bytes = statement.load.bytes
  prove every step in statement.steps {
    rules.step_waits(step.cells, place, bytes, memory) * statement.times >= 0
  } by {
    address = place.address(step.cells[0])
    word = address / memory.word_bytes
    is_among_words_at(address, bytes, memory.word_bytes, word)
    words = words_read(step.cells, place, bytes, memory.word_bytes)
    prove queue(words, memory.banks, word % memory.banks).has(word)
  }
}
