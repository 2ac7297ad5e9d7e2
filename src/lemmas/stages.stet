// Lemmas about the order in which an array's grids are tried.
part of array_search

spec fn Array.tries_record(self, record_bytes: Int) -> Bool {
  record_bytes == @record.bytes or record_bytes == layout.rounded_up(@record.bytes, @alignment)
}

// This padding is tried with this many terms.
spec fn Array.is_stage(self, stage: Stage) -> Bool {
  padding = tried.padding_of(stage.padded, @tile)
  @tries_record(stage.padded.record_bytes)
    and 0 <= padding < tried.repeat_after(@memory, @alignment) * @alignment
    and padding % @record.alignment == 0
    and stage.xor_terms <= @last_stage(stage.padded.record_bytes, padding)
}

spec fn Array.last_stage(self, record_bytes: Int, padding: Int) -> Int {
  if padding == 0 { max(2, tried.column_bits(@tile, @memory, record_bytes)) } else { 1 }
}

spec fn is_in_stage(grid: Grid, stage: Stage) -> Bool {
  grid.record_bytes == stage.padded.record_bytes
    and grid.row_bytes == stage.padded.row_bytes
    and grid.swizzle.term_count() == stage.xor_terms
}

// The grid is in this stage, or in a later one of the same walk.
spec fn is_reached_from(grid: Grid, stage: Stage) -> Bool {
  grid.record_bytes == stage.padded.record_bytes
    and (grid.row_bytes > stage.padded.row_bytes
      or (grid.row_bytes == stage.padded.row_bytes
        and grid.swizzle.term_count() >= stage.xor_terms))
}

// A walk that went from `first` as far as `next`, or else to its end, has passed this grid.
spec fn has_passed(grid: Grid, first: Stage, next: Stage?) -> Bool {
  is_reached_from(grid, first) and not (next is some(stage) and is_reached_from(grid, stage))
}

spec fn with_swizzle(padded: Grid, one: Swizzle) -> Grid { Grid { ..padded, swizzle: one } }

// `best` is one of these swizzles, and none within `most_over_floor` has fewer waits.
spec fn Array.is_best(
  self,
  best: Trial?,
  padded: Grid,
  swizzles: [Swizzle],
  most_over_floor: Int,
) -> Bool {
  (if best is some(trial) {
    @is_trial(trial, padded) and swizzles.has(trial.grid.swizzle)
  } else {
    true
  })
    and every one in swizzles {
      @cannot_beat(with_swizzle(padded, one), best, most_over_floor)
    }
}

spec fn Array.is_trial(self, trial: Trial, padded: Grid) -> Bool {
  trial.grid == with_swizzle(padded, trial.grid.swizzle)
    and @can_use(trial.grid)
    and trial.avoidable_waits == @avoidable(trial.grid)
}

spec fn Array.cannot_beat(self, grid: Grid, best: Trial?, most_over_floor: Int) -> Bool {
  not @can_use(grid)
    or @avoidable(grid) > most_over_floor
    or (best is some(trial) and trial.avoidable_waits <= @avoidable(grid))
}

spec fn Array.is_best_of_stage(self, best: Candidate?, stage: Stage, most_waits: Int) -> Bool {
  (if best is some(found) {
    @is_scored(found) and found.layout.bytes == @bytes(stage.padded)
  } else {
    true
  })
    and every grid: Grid {
      if is_in_stage(grid, stage)
          and @tries(grid)
          and @can_use(grid)
          and @waits(grid) <= most_waits {
        best is some(found) and found.waits <= @waits(grid)
      }
    }
}

// A layout with more waits than this is over `most_waits`, or no faster than the last one found.
spec fn is_safe_limit(most_useful_waits: Int, found: [Candidate], most_waits: Int) -> Bool {
  most_useful_waits >= if found.last() is some(last) { last.waits - 1 } else { most_waits }
}

// The search has dealt with every grid that it has passed.
spec fn Array.has_reached(
  self,
  found: [Candidate],
  first: Stage,
  next: Stage?,
  budget: Int,
  most_waits: Int,
) -> Bool {
  (every kept in found { @is_scored(kept) })
    and (if next is some(stage) {
      @is_stage(stage) and every kept in found { kept.layout.bytes <= @bytes(stage.padded) }
    } else {
      true
    })
    and every grid: Grid {
      if @tries(grid) and has_passed(grid, first, next) { @covers(found, grid, budget, most_waits) }
    }
}

proof fn record_is_spaced(array: Array, padded: Grid) {
  require array.tries_record(padded.record_bytes),
    tried.padding_of(padded, array.tile) % array.record.alignment == 0
  require tried.padding_of(padded, array.tile) >= 0
  claim array.is_spaced(padded)

  step = array.record.alignment
  problem.smaller_power_divides(step, array.alignment)
}

// The grids of a stage that are tried are those with the right swizzles.
proof fn swizzles_make_the_stage(array: Array, stage: Stage, swizzles: [Swizzle]) {
  spec padded = stage.padded
  spec row_bits = (array.tile.rows - 1).bit_width()
  spec column_bits = tried.column_bits(array.tile, array.memory, padded.record_bytes)

  require array.is_stage(stage), swizzle.are_all(swizzles, stage.xor_terms, row_bits, column_bits)

  claim array.is_spaced(padded)
  claim every one in swizzles {
    array.tries(with_swizzle(padded, one)) and is_in_stage(with_swizzle(padded, one), stage)
  }

  claim every grid: Grid {
    if is_in_stage(grid, stage) and array.tries(grid) {
      swizzles.has(grid.swizzle) and grid == with_swizzle(padded, grid.swizzle)
    }
  }

  record_is_spaced(array, padded)
}

// A grid that's tried and has more padding than this stage has a whole step more, within the
// period.
proof fn no_padding_is_skipped(array: Array, stage: Stage) {
  require array.is_stage(stage)

  spec next = tried.padding_of(stage.padded, array.tile) + array.record.alignment
  spec period = tried.repeat_after(array.memory, array.alignment) * array.alignment
  claim every grid: Grid {
    if array.tries(grid)
        and is_reached_from(grid, stage)
        and grid.row_bytes > stage.padded.row_bytes {
      next <= tried.padding_of(grid, array.tile) < period
    }
  }
}

// No grid that's tried goes below the floor, so the search can stop there.
proof fn floor_is_a_floor(array: Array) {
  spec floor = array.flows.sum(flow => flow.floor)
  claim every grid: Grid { array.waits(grid) == floor + array.avoidable(grid) }
  claim every grid: Grid {
    if array.tries(grid) and array.can_use(grid) { array.waits(grid) >= floor }
  }

  prove every grid: Grid {
    if array.tries(grid) and array.can_use(grid) { array.avoidable(grid) >= 0 }
  } by {
    record_is_spaced(array, grid)
    reads_only_add_waits(array, grid, 0, array.flows.size)
  }
}

proof fn the_rest_cannot_matter(
  array: Array,
  found: [Candidate],
  first: Stage,
  stage: Stage,
  budget: Int,
  most_waits: Int,
) {
  require array.has_reached(found, first, stage, budget, most_waits)
  require array.bytes(stage.padded) > budget
    or is_safe_limit(array.flows.sum(flow => flow.floor) - 1, found, most_waits)
  claim array.has_reached(found, first, none, budget, most_waits)

  floor_is_a_floor(array)
}

// No grid that the walk has passed can be used.
spec fn Array.offers_none_before(self, first: Stage, next: Stage?) -> Bool {
  (if next is some(stage) { @is_stage(stage) } else { true }) and every grid: Grid {
    if @offers(grid) { not has_passed(grid, first, next) }
  }
}

// No grid of the walk from `first` is of use and smaller than `least`.
spec fn Array.bounds_walk(self, least: Int?, first: Stage, budget: Int) -> Bool {
  every grid: Grid {
    if is_reached_from(grid, first) { @is_no_smaller(grid, least, budget) }
  }
}
