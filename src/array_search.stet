// Tries paddings and swizzles for one array, which holds a run of neighboring fields.
import parallel
import ./front { Candidate }
import ./layout { Grid, Layout, Place, Record }
import ./problem { Count, Memory, Problem, Tile }
import ./swizzle { Swizzle }
import ./traffic { Traffic }
import ./waits { Counter }

// `tile` has only this array's fields, and `reads` only the reads of them.
pub type Array {
  memory: Memory,
  tile: Tile,
  first_field: Size,
  record: Record,
  reads: List<Frozen<Traffic>>,
  alignment: Int,  // The strictest of any field or load.
  slack: Count,    // Sizes that are closer than this may tie, once later arrays are aligned.
}

// Returns none if taking these fields apart from the others would cut through a load.
pub fn Array.of(
  given: Problem,
  all_reads: [Frozen<Traffic>],
  first_field: Size,
  end_field: Size,
) -> Array? {
  tile = Tile { ..given.tile, fields: given.tile.fields[first_field..end_field] }
  record = Record.of(tile.fields)
  var reads = List<Frozen<Traffic>>(), alignment: Int = record.alignment
  for flow in all_reads {
    if flow.load.end_field <= first_field or flow.load.first_field >= end_field { continue }
    if flow.load.first_field < first_field or flow.load.end_field > end_field { return none }
    reads.push(flow)
    alignment = max(alignment, flow.load.alignment)
  }

  Array {
    memory: given.memory,
    tile,
    first_field,
    record,
    reads,
    alignment,
    slack: given.alignment(),
  }
}

// Moving an array by whole words only renumbers its banks, so its waits don't depend on its base.
pub fn Array.base_alignment(self) -> Int { max(@alignment, @memory.word_bytes) }

pub fn Array.unpadded_bytes(self) -> Int { @tile.rows * @tile.columns * @record.bytes }

// Returns layouts of this array at address 0. Any other that's within both limits is left out only
// if one of these is no slower and no larger.
pub fn Array.search(self, budget: Int, most_waits: Int) -> List<Candidate> {
  var found = @search_rows(@record.bytes, budget, most_waits)
  if @record.bytes % @alignment != 0 {
    found.append(@search_rows(@record.bytes.round_up(@alignment), budget, most_waits))
  }

  found
}

// Goes from small to large, and from simple to complex, so that a layout only matters if it does
// better than the last one found. Most are given up after a few steps.
fn Array.search_rows(self, record_bytes: Int, budget: Int, most_waits: Int) -> List<Candidate> {
  floor = @reads.sum(flow => flow.floor)
  singles = swizzle.singles((@tile.rows - 1).bit_width(), @column_bits(record_bytes))
  var found = List<Candidate>()
  for padding in 0..@padding_period() by @record.alignment {
    grid = Grid { record_bytes, row_bytes: @tile.columns * record_bytes + padding }
    bytes = grid.row_bytes * @tile.rows
    if bytes > budget or @waits_allowed(found, bytes, 0, most_waits) < floor { return found }

    // There are too many pairs of terms to try them with each padding.
    most_terms = if padding == 0 { 2 } else { 1 }
    for xor_terms in 0..=most_terms {
      limit = @waits_allowed(found, bytes, xor_terms, most_waits) - floor
      if limit < 0 { break }
      swizzles: [Swizzle] = match xor_terms {
        0 => [Swizzle {}]
        1 => singles
        else => swizzle.pairs(singles)
      }

      best = @best_swizzle(grid, swizzles, limit) else continue
      layout = Layout { places: @places(best.grid), bytes }
      found.push(Candidate { layout, waits: floor + best.avoidable_waits, xor_terms, arrays: 1 })
    }
  }

  found
}

// To matter, a layout needs fewer waits than the last one found, or as few with a simpler formula
// and a size that may yet tie.
fn Array.waits_allowed(self, found: [Candidate], bytes: Int, xor_terms: Int, at_first: Int) -> Int {
  last = found.last() else return at_first
  may_win_tie = xor_terms < last.xor_terms and bytes < last.layout.bytes + @slack
  if may_win_tie { last.waits } else { last.waits - 1 }
}

// With this much padding, every row is back in the same banks, and is aligned as it was.
fn Array.padding_period(self) -> Int {
  sweep = @memory.sweep_bytes()
  sweep / sweep.gcd(@alignment) * @alignment
}

// How many bits it takes to number the columns that pass before the banks repeat.
fn Array.column_bits(self, record_bytes: Int) -> Int {
  sweep = @memory.sweep_bytes()
  (min(@tile.columns, sweep / sweep.gcd(record_bytes)) - 1).bit_width()
}

fn Array.places(self, grid: Grid) -> List<Place> {
  @record.offsets.map(offset => Place { base: 0, grid, offset })
}

data Trial { grid: Grid, avoidable_waits: Int }

// The swizzles are divided into this many shares, for the cores to work on.
const share_count = 16

// Returns the first of the swizzles with the fewest avoidable waits, unless that's over `limit`.
fn Array.best_swizzle(self, padded: Grid, swizzles: [Swizzle], limit: Int) -> Trial? {
  if swizzles.is_empty() { return none }
  shares = swizzles.chunks(swizzles.size.ceil_div(share_count)).list()
  winners = parallel.map(shares, share => @best_in_share(padded, share, limit))
  winners.filter_map(winner => winner).min_by(trial => trial.avoidable_waits)
}

fn Array.best_in_share(self, padded: Grid, share: [Swizzle], first_limit: Int) -> Trial? {
  var counter = Counter(@memory), best: Trial? = none, limit = first_limit
  for permutation in share {
    grid = Grid { ..padded, swizzle: permutation }
    avoidable_waits = @avoidable_waits(edit counter, grid, limit) else continue
    best = Trial { grid, avoidable_waits }
    if avoidable_waits == 0 { break }
    limit = avoidable_waits - 1
  }

  best
}

// Returns none if the grid can't be used, or if its avoidable waits are over `limit`.
fn Array.avoidable_waits(self, edit counter: Counter, grid: Grid, limit: Int) -> Int? {
  if not grid.has_room_for(@tile) { return none }
  places = @places(grid)
  if not @reads.all(flow => @keeps_whole(flow, places)) { return none }
  var total = 0
  for flow in @reads {
    place = places[flow.load.first_field - @first_field]
    total += try counter.avoidable_waits(flow, place, limit - total)
  }

  total
}

fn Array.keeps_whole(self, flow: Traffic, places: [Place]) -> Bool {
  first = flow.load.first_field - @first_field
  end = flow.load.end_field - @first_field
  field = @tile.fields[first]
  is_one_element = flow.load.bytes == field.bytes and flow.load.alignment <= field.alignment()
  is_one_element or flow.stays_whole(@tile.fields[first..end], places[first..end])
}
