// The order in which an array's grids are tried, both for the fewest waits and for the smallest
// size. A new kind of layout that's added here reaches both.
part of array_search

// The grids that have this record size and padding, and a swizzle of this many terms. `padded` has
// no swizzle.
data Stage { padded: Grid, xor_terms: Size }

// Each record size has a walk of its own, which starts with no padding or swizzle.
fn Array.first_stages(self) -> List<Stage> {
  claim every stage in result { @is_stage(stage) }
  claim every grid: Grid {
    if @tries(grid) {
      any stage in result { is_reached_from(grid, stage) }
    }
  }

  var stages: List<Stage> = [@unpadded_stage(@record.bytes)]
  if @record.bytes % @alignment != 0 {
    stages.push(@unpadded_stage(@record.bytes.round_up(@alignment)))
  }

  stages
}

fn Array.unpadded_stage(self, record_bytes: layout.Stride) -> Stage {
  Stage { padded: Grid { record_bytes, row_bytes: @tile.columns * record_bytes }, xor_terms: 0 }
}

// A walk goes from small to large, and within a size from simple to complex. There can be millions
// of stages, and most walks stop early, so they aren't listed.
fn Array.stage_after(self, stage: Stage) -> Stage? {
  proved require @is_stage(stage)
  claim if result is some(next) {
    @is_stage(next) and @bytes(stage.padded) <= @bytes(next.padded)
  }

  // No grid is skipped.
  claim every grid: Grid {
    if @tries(grid) and is_reached_from(grid, stage) and not is_in_stage(grid, stage) {
      result is some(next) and is_reached_from(grid, next)
    }
  }

  Grid { record_bytes, row_bytes, .. } = stage.padded
  padding = row_bytes - @tile.columns * record_bytes
  if stage.xor_terms < @most_terms(record_bytes, padding) {
    return Stage { ..stage, xor_terms: stage.xor_terms + 1 }
  }

  proof no_padding_is_skipped(self, stage)
  if padding + @record.alignment >= @padding_period() { return none }
  Stage { padded: Grid { record_bytes, row_bytes: row_bytes + @record.alignment }, xor_terms: 0 }
}

// Only unpadded rows get pairs of terms, and spreads, which count a term for each column bit.
fn Array.most_terms(self, record_bytes: Int, padding: Int) -> Int {
  if padding == 0 { max(2, @column_bits(record_bytes)) } else { 1 }
}

fn Array.swizzles(self, stage: Stage) -> List<Swizzle> {
  claim swizzle.are_all(
    result,
    stage.xor_terms,
    (@tile.rows - 1).bit_width(),
    tried.column_bits(@tile, @memory, stage.padded.record_bytes),
  )

  if stage.xor_terms == 0 { return [Swizzle {}] }
  (row_bits, column_bits) = ((@tile.rows - 1).bit_width(), @column_bits(stage.padded.record_bytes))
  match stage.xor_terms {
    1 => swizzle.singles(row_bits, column_bits)
    2 => {
      singles = swizzle.singles(row_bits, column_bits)
      pairs = swizzle.pairs(singles)
      proof swizzle.pairs_of_all_singles(pairs, singles, row_bits, column_bits)
      pairs
    }
    else => swizzle.spreads(stage.xor_terms, row_bits, column_bits)
  }
}

// With this much padding, every row is back in the same banks, and is aligned as it was.
fn Array.padding_period(self) -> Int {
  claim result == tried.repeat_after(@memory, @alignment) * @alignment

  sweep = @memory.sweep_bytes()
  sweep / sweep.gcd(@alignment) * @alignment
}

// How many bits it takes to number the columns that pass before the banks repeat.
fn Array.column_bits(self, record_bytes: Int) -> Int {
  claim if record_bytes > 0 { result == tried.column_bits(@tile, @memory, record_bytes) }

  sweep = @memory.sweep_bytes()
  (min(@tile.columns, sweep / sweep.gcd(record_bytes)) - 1).bit_width()
}
