// Lemmas about the order in which an array's grids are tried. A stage is one padding with one
// number of XOR terms.
part of array_search

spec fn Array.tries_record(self, record_bytes: Int) -> Bool {
  record_bytes == @record.bytes or record_bytes == layout.rounded_up(@record.bytes, @alignment)
}

// This padding is tried with this many terms.
spec fn Array.is_stage(self, padded: Grid, terms: Int) -> Bool {
  padding = tried.padding_of(padded, @tile)
  @tries_record(padded.record_bytes)
    and 0 <= padding < tried.repeat_after(@memory, @alignment) * @alignment
    and padding % @record.alignment == 0
    and 0 <= terms <= @last_stage(padded.record_bytes, padding)
}

spec fn Array.last_stage(self, record_bytes: Int, padding: Int) -> Int {
  if padding == 0 { max(2, tried.column_bits(@tile, @memory, record_bytes)) } else { 1 }
}

spec fn is_in_stage(grid: Grid, padded: Grid, terms: Int) -> Bool {
  grid.record_bytes == padded.record_bytes
    and grid.row_bytes == padded.row_bytes
    and grid.swizzle.term_count() == terms
}

spec fn with_swizzle(padded: Grid, one: Swizzle) -> Grid { Grid { ..padded, swizzle: one } }

// `best` is one of these swizzles, and none that's within the limit has fewer waits.
spec fn Array.is_best(
  self,
  best: Trial?,
  padded: Grid,
  swizzles: [Swizzle],
  most_over_floor: Int,
) -> Bool {
  (if best is some(trial) {
    @is_trial(trial, padded) and swizzles.has(trial.grid.swizzle)
  } else {
    true
  })
    and every one in swizzles {
      @cannot_beat(with_swizzle(padded, one), best, most_over_floor)
    }
}

spec fn Array.is_trial(self, trial: Trial, padded: Grid) -> Bool {
  trial.grid == with_swizzle(padded, trial.grid.swizzle)
    and @can_use(trial.grid)
    and trial.avoidable_waits == @avoidable(trial.grid)
}

spec fn Array.cannot_beat(self, grid: Grid, best: Trial?, most_over_floor: Int) -> Bool {
  not @can_use(grid)
    or @avoidable(grid) > most_over_floor
    or (best is some(trial) and trial.avoidable_waits <= @avoidable(grid))
}

spec fn Array.is_best_of_stage(
  self,
  best: Candidate?,
  padded: Grid,
  terms: Int,
  most_waits: Int,
) -> Bool {
  (if best is some(found) {
    @is_scored(found) and found.layout.bytes == @bytes(padded)
  } else {
    true
  })
    and every grid: Grid {
      if is_in_stage(grid, padded, terms)
          and @tries(grid)
          and @can_use(grid)
          and @waits(grid) <= most_waits {
        best is some(found) and found.waits <= @waits(grid)
      }
    }
}

// A layout with more waits than this is over `most_waits`, or no faster than the last one found.
spec fn is_safe_limit(most_useful_waits: Int, found: [Candidate], most_waits: Int) -> Bool {
  most_useful_waits >= if found.last() is some(last) { last.waits - 1 } else { most_waits }
}

// The search has dealt with every grid that has less padding, or as much and fewer terms.
spec fn Array.has_reached(
  self,
  found: [Candidate],
  record_bytes: Int,
  padding: Int,
  terms: Int,
  budget: Int,
  most_waits: Int,
) -> Bool {
  opaque

  (every kept in found {
    @is_scored(kept) and kept.layout.bytes <= (@tile.columns * record_bytes + padding) * @tile.rows
  })
    and every grid: Grid {
      if @tries(grid)
          and grid.record_bytes == record_bytes
          and comes_before(grid, @tile, padding, terms) {
        @covers(found, grid, budget, most_waits)
      }
    }
}

spec fn comes_before(grid: Grid, tile: Tile, padding: Int, terms: Int) -> Bool {
  tried.padding_of(grid, tile) < padding
    or (tried.padding_of(grid, tile) == padding and grid.swizzle.term_count() < terms)
}

spec fn Array.has_finished(
  self,
  found: [Candidate],
  record_bytes: Int,
  budget: Int,
  most_waits: Int,
) -> Bool {
  (every kept in found { @is_scored(kept) }) and every grid: Grid {
    if @tries(grid) and grid.record_bytes == record_bytes {
      @covers(found, grid, budget, most_waits)
    }
  }
}

proof fn record_is_spaced(array: Array, padded: Grid) {
  require array.tries_record(padded.record_bytes),
    tried.padding_of(padded, array.tile) % array.record.alignment == 0
  require tried.padding_of(padded, array.tile) >= 0
  claim array.is_spaced(padded)

  step = array.record.alignment
  problem.smaller_power_divides(step, array.alignment)
}

// The grids of a stage that are tried are those with the right swizzles.
proof fn stage_is_tried(array: Array, padded: Grid, terms: Int) {
  require array.is_stage(padded, terms)

  spec row_bits = (array.tile.rows - 1).bit_width()
  spec column_bits = tried.column_bits(array.tile, array.memory, padded.record_bytes)
  claim array.is_spaced(padded)
  claim every grid: Grid {
    if grid == with_swizzle(padded, grid.swizzle) {
      (array.tries(grid) and grid.swizzle.term_count() == terms)
        == grid.swizzle.is_made_of(terms, row_bits, column_bits)
    }
  }

  record_is_spaced(array, padded)
}

// No grid that's tried goes below the floor, so the search can stop there.
proof fn floor_is_a_floor(array: Array) {
  spec floor = array.flows.sum(flow => flow.floor)
  claim every grid: Grid { array.waits(grid) == floor + array.avoidable(grid) }
  claim every grid: Grid {
    if array.tries(grid) and array.can_use(grid) { array.waits(grid) >= floor }
  }

  prove every grid: Grid {
    if array.tries(grid) and array.can_use(grid) { array.avoidable(grid) >= 0 }
  } by {
    record_is_spaced(array, grid)
    reads_only_add_waits(array, grid, 0, array.flows.size)
  }
}

proof fn the_rest_cannot_matter(
  array: Array,
  found: [Candidate],
  record_bytes: Int,
  padding: Int,
  budget: Int,
  most_waits: Int,
) {
  require array.has_reached(found, record_bytes, padding, 0, budget, most_waits)

  spec bytes = (array.tile.columns * record_bytes + padding) * array.tile.rows

  require bytes > budget
    or is_safe_limit(array.flows.sum(flow => flow.floor) - 1, found, most_waits)

  claim array.has_finished(found, record_bytes, budget, most_waits)

  floor_is_a_floor(array)
}

proof fn on_to_the_next_padding(
  array: Array,
  found: [Candidate],
  record_bytes: Int,
  padding: Int,
  budget: Int,
  most_waits: Int,
) {
  require padding >= 0, padding % array.record.alignment == 0

  spec end_terms = array.last_stage(record_bytes, padding) + 1

  require array.has_reached(found, record_bytes, padding, end_terms, budget, most_waits)

  spec next = padding + array.record.alignment
  claim array.has_reached(found, record_bytes, next, 0, budget, most_waits)
  claim if next >= tried.repeat_after(array.memory, array.alignment) * array.alignment {
    array.has_finished(found, record_bytes, budget, most_waits)
  }

  prove every grid: Grid {
    if array.tries(grid)
        and grid.record_bytes == record_bytes
        and tried.padding_of(grid, array.tile) < next {
      comes_before(grid, array.tile, padding, end_terms)
    }
  }

  prove (array.tile.columns * record_bytes + padding) * array.tile.rows
    <= (array.tile.columns * record_bytes + next) * array.tile.rows
}

// No grid can be used that has less padding, or as much and fewer terms.
spec fn Array.offers_none_before(self, record_bytes: Int, padding: Int, terms: Int) -> Bool {
  every grid: Grid {
    if @offers(grid) and grid.record_bytes == record_bytes {
      not comes_before(grid, @tile, padding, terms)
    }
  }
}

proof fn no_stage_is_skipped(array: Array, record_bytes: Int, padding: Int) {
  require padding >= 0, padding % array.record.alignment == 0
  require array.offers_none_before(
    record_bytes,
    padding,
    array.last_stage(record_bytes, padding) + 1,
  )
  claim array.offers_none_before(record_bytes, padding + array.record.alignment, 0)
}
