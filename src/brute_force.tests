// Scores every layout that README.md says is tried, in full and by the model.
import ./layout { Grid, Layout, Place }
import ./model
import ./problem { Problem }
import ./swizzle { Swizzle, Term }

// Returns the fewest waits for each size that a layout can have.
pub fn waits_by_size(given: Problem) -> Map<Int, Int> {
  var prefixes: List<Map<Int, Int>> = [Map.of_pairs([(0, 0)])]
  for end in 1..=given.tile.fields.size {
    var fewest = Map<Int, Int>()
    for first in 0..end {
      (alignment, costs) = array_costs(given, first, end) else continue
      for used, earlier_waits in prefixes[first] {
        base = used.round_up(alignment).round_up(given.memory.word_bytes)
        for bytes, waits in costs {
          keep_fewest(edit fewest, base + bytes, earlier_waits + waits)
        }
      }
    }

    prefixes.push(fewest)
  }

  prefixes[given.tile.fields.size]
}

fn keep_fewest(edit fewest: Map<Int, Int>, bytes: Int, waits: Int) {
  edit kept = fewest.get_or_insert(bytes, waits)
  kept = min(kept, waits)
}

fn array_costs(given: Problem, first: Int, end: Int) -> (Int, Map<Int, Int>)? {
  reads = given.reads.filter(one => one.load.first_field < end and one.load.end_field > first)
  if reads.any(one => one.load.first_field < first or one.load.end_field > end) { return none }
  var offsets = List.filled(end, 0), packed = 0, step = 1
  for at in first..end {
    bytes = given.tile.fields[at].bytes
    offsets[at] = packed.round_up(model.alignment_of(bytes))
    packed = offsets[at] + bytes
    step = max(step, model.alignment_of(bytes))
  }

  var alignment = step, costs = Map<Int, Int>()
  for one in reads { alignment = max(alignment, one.load.alignment) }
  sweep = given.memory.banks * given.memory.word_bytes
  var period = sweep
  while period % alignment != 0 { period += sweep }
  for record_bytes in Set.of([packed.round_up(step), packed.round_up(alignment)]) {
    for padding in 0..period by step {
      for grid in grids(given, record_bytes, padding) {
        places = offsets.map(offset => Place { base: 0, grid, offset })
        array = Layout { places, bytes: grid.row_bytes * given.tile.rows }
        waits = reads.filter_map(one => model.read_waits(given, array, one))
        if waits.size == reads.size { keep_fewest(edit costs, array.bytes, waits.sum()) }
      }
    }
  }

  (alignment, costs)
}

fn grids(given: Problem, record_bytes: Int, padding: Int) -> List<Grid> {
  columns = given.tile.columns
  row_bytes = columns * record_bytes + padding
  sweep = given.memory.banks * given.memory.word_bytes
  var repeat = 1
  while repeat < columns and repeat * record_bytes % sweep != 0 { repeat += 1 }

  var terms = List<Term>()
  for code in 0..64 {
    term = Term { row_bit: code % 4, column_bit: code / 4 % 4, bits: 1 + code / 16 }
    block = 1 << (term.column_bit + term.bits)
    if (1 << (term.row_bit + term.bits - 1)) >= given.tile.rows or block / 2 >= repeat { continue }
    if columns.round_up(block) * record_bytes <= row_bytes { terms.push(term) }
  }

  var swizzles: List<Swizzle> = [Swizzle {}]
  for at, first in terms {
    swizzles.push(Swizzle { first })
    if padding == 0 {
      swizzles.append(terms[..at].map(second => Swizzle { first, second }))
    }
  }

  swizzles.map(one => Grid { record_bytes, row_bytes, swizzle: one })
}
