// Scores every layout that README.md says is tried, in full and by the model.
import ./layout { Grid, Layout, Place }
import ./model
import ./problem { Cell, Problem }
import ./swizzle { Swizzle, Term }

// A layout's waits, bytes, XOR terms and arrays, which is the order that they matter in.
pub data Score { waits: Int, bytes: Int, xor_terms: Int, arrays: Int }

pub Score is Ordered

// Returns the best score for each size that a layout can have, with the best of all first.
pub fn scores(given: Problem) -> List<Score> {
  nothing_yet = Score { waits: 0, bytes: 0, xor_terms: 0, arrays: 0 }
  var prefixes: List<List<Score>> = [[nothing_yet]]
  for end in 1..=given.tile.fields.size {
    var best_of_size = Map<Int, Score>()
    for first in 0..end {
      (alignment, tails) = array_scores(given, first, end) else continue
      for head in prefixes[first] {
        base = head.bytes.round_up(alignment).round_up(given.memory.word_bytes)
        for tail in tails {
          keep_best(edit best_of_size, Score {
            waits: head.waits + tail.waits,
            bytes: base + tail.bytes,
            xor_terms: head.xor_terms + tail.xor_terms,
            arrays: head.arrays + 1,
          })
        }
      }
    }

    prefixes.push(best_of_size.values())
  }

  prefixes[given.tile.fields.size].sorted()
}

// Returns the tiles that a programmer would get by folding an array by hand, at the widths tried.
pub fn folds(flat: Problem) -> List<Problem> {
  size = flat.tile.columns
  var found = List<Problem>()
  for width in 1..=size {
    if width != size and not [2, 4, 8, 16, 32].has(width) { continue }
    var tile = copy flat, spans_rows = false
    tile.array_size = none
    tile.tile.rows = (size + width - 1) / width
    tile.tile.columns = width
    for edit statement in tile.reads {
      for edit step in statement.steps {
        for edit cell in step.cells {
          first = Int(cell.column)
          if (first + statement.load.width - 1) / width != first / width { spans_rows = true }
          cell = Cell { row: u32(first / width), column: u32(first % width) }
        }
      }
    }

    if not spans_rows { found.push(tile) }
  }

  found
}

fn keep_best(edit best_of_size: Map<Int, Score>, score: Score) {
  edit kept = best_of_size.get_or_insert(score.bytes, score)
  if score < kept { kept = score }
}

// Goes by the places alone. Each array has one field at offset 0.
pub fn score(layout: Layout, waits: Int) -> Score {
  swizzles = layout.places.filter(place => place.offset == 0).map(place => place.grid.swizzle)
  xor_terms = swizzles.sum(one => {
    [one.first, one.second].sum(term => if term.is_spread { term.bits } else { min(term.bits, 1) })
  })

  Score { waits, bytes: layout.bytes, xor_terms, arrays: swizzles.size }
}

fn array_scores(given: Problem, first: Int, end: Int) -> (Int, List<Score>)? {
  reads = given.reads.filter(one => one.load.first_field < end and one.load.end_field > first)
  if reads.any(one => one.load.first_field < first or one.load.end_field > end) { return none }
  var offsets = List.filled(end, 0), packed = 0, step = 1
  for at in first..end {
    bytes = given.tile.fields[at].bytes
    offsets[at] = packed.round_up(model.alignment_of(bytes))
    packed = offsets[at] + bytes
    step = max(step, model.alignment_of(bytes))
  }

  var alignment = step, best_of_size = Map<Int, Score>()
  for one in reads { alignment = max(alignment, one.load.alignment) }
  sweep = given.memory.banks * given.memory.word_bytes
  var period = sweep
  while period % alignment != 0 { period += sweep }
  for record_bytes in Set.of([packed.round_up(step), packed.round_up(alignment)]) {
    for padding in 0..period by step {
      for grid in grids(given, record_bytes, padding) {
        places = offsets.map(offset => Place { base: 0, grid, offset })
        array = Layout { places, bytes: grid.row_bytes * given.tile.rows }
        waits = reads.filter_map(one => model.read_waits(given, array, one))
        if waits.size < reads.size { continue }
        keep_best(
          edit best_of_size,
          score(Layout { ..array, places: places[first..] }, waits.sum()),
        )
      }
    }
  }

  (alignment, best_of_size.values())
}

fn grids(given: Problem, record_bytes: Int, padding: Int) -> List<Grid> {
  columns = given.tile.columns
  row_bytes = columns * record_bytes + padding
  sweep = given.memory.banks * given.memory.word_bytes
  var repeat = 1
  while repeat < columns and repeat * record_bytes % sweep != 0 { repeat += 1 }

  var terms = List<Term>()
  for code in 0..64 {
    term = Term { row_bit: code % 4, column_bit: code / 4 % 4, bits: 1 + code / 16 }
    block = 1 << (term.column_bit + term.bits)
    if (1 << (term.row_bit + term.bits - 1)) >= given.tile.rows or block / 2 >= repeat { continue }
    grid = Grid { record_bytes, row_bytes, swizzle: Swizzle { first: term } }
    if model.keeps_records_in_their_rows(given.tile, grid) { terms.push(term) }
  }

  var swizzles: List<Swizzle> = [Swizzle {}]
  for at, first in terms {
    swizzles.push(Swizzle { first })
    if padding == 0 {
      swizzles.append(terms[..at].map(second => Swizzle { first, second }))
    }
  }

  found = swizzles.map(one => Grid { record_bytes, row_bytes, swizzle: one })
  if padding == 0 { found + spread_grids(given, record_bytes, repeat) } else { found }
}

// `repeat` is how many columns pass before the banks repeat or the row ends.
fn spread_grids(given: Problem, record_bytes: Int, repeat: Int) -> List<Grid> {
  var found = List<Grid>()
  for row_bit in 0..8 {
    for lowest in 0..8 {
      for highest in lowest + 2..8 {
        if (1 << row_bit) >= given.tile.rows or (1 << highest) >= repeat { continue }
        first = Term { row_bit, column_bit: lowest, bits: highest - lowest + 1, is_spread: true }
        row_bytes = given.tile.columns * record_bytes
        grid = Grid { record_bytes, row_bytes, swizzle: Swizzle { first } }
        if model.keeps_records_in_their_rows(given.tile, grid) { found.push(grid) }
      }
    }
  }

  found
}
