// Tries paddings and swizzles for one array, which holds a run of neighboring fields.
part lemmas/arrays

import parallel
import ./front { Candidate }
import ./layout { Grid, Layout, Place, Record }
import ./lemmas/floors
import ./lemmas/queues
import ./problem { Cell, Count, Field, Load, Memory, Problem, Read, Tile, bytes_of }
import ./rules { is_one_piece }
import ./swizzle { Swizzle }
import ./traffic { Traffic }
import ./tried
import ./waits { Counter }

// `tile` has only this array's fields, and `reads` only the reads of them.
pub type Array {
  memory: Memory,
  tile: Tile,
  first_field: Size,
  record: Record,
  reads: List<Frozen<Traffic>>,
  alignment: Int,  // The strictest of any field or load.
  slack: Count,    // Sizes that are closer than this may tie, once later arrays are aligned.
  given: ProofOnly<Problem>,
}
  claim @memory == @given.memory
    and @tile.rows == @given.tile.rows
    and @tile.columns == @given.tile.columns
  claim @tile.fields.size > 0
    and @end_field() <= @given.tile.fields.size
    and @tile.fields == @given.tile.fields[@first_field..@end_field()]
  claim @record.is_of(@tile.fields)
  claim every flow in @reads { @holds(flow) }
  claim statements_of(@reads) == tried.reads_inside(@given.reads, @first_field, @end_field())
  claim @alignment == tried.alignment_for(@tile.fields, statements_of(@reads))

pub spec fn Array.end_field(self) -> Int { @first_field + @tile.fields.size }

spec fn Array.holds(self, flow: Traffic) -> Bool {
  flow.memory == @memory
    and flow.statement.fits(@given.tile)
    and tried.is_inside(flow.load, @first_field, @end_field())
}

spec fn statements_of(reads: [Frozen<Traffic>]) -> [Read] { reads.map(flow => flow.statement) }

pub spec fn is_traffic_of(reads: [Frozen<Traffic>], given: Problem) -> Bool {
  given.is_valid() and reads.size == given.reads.size and every at, flow in reads {
    flow.statement == given.reads[at] and flow.memory == given.memory
  }
}

// Returns none if taking these fields apart from the others would cut through a load.
pub fn Array.of(
  given: Problem,
  all_reads: [Frozen<Traffic>],
  first_field: Size,
  end_field: Size,
) -> Array? {
  proved require is_traffic_of(all_reads, given)
  claim (result is not none) == tried.can_be_array(given, first_field, end_field)
  claim if result is some(array) { array.is_for(given, first_field, end_field) }

  tile = Tile { ..given.tile, fields: given.tile.fields[first_field..end_field] }
  record = Record.of(tile.fields)
  var reads = List<Frozen<Traffic>>(), alignment: Int = record.alignment
  for at, flow in all_reads {
    invariant statements_of(reads) == tried.reads_inside(given.reads[..at], first_field, end_field)
    invariant alignment == tried.alignment_for(tile.fields, statements_of(reads))
    invariant every kept in reads {
      kept.memory == given.memory
        and kept.statement.fits(given.tile)
        and tried.is_inside(kept.load, first_field, end_field)
    }

    invariant every done in given.reads[..at] {
      tried.is_inside(done.load, first_field, end_field)
        or done.load.end_field <= first_field
        or done.load.first_field >= end_field
    }

    prove flow.statement == given.reads[at] and flow.statement.fits(given.tile)
    prove given.reads[..at + 1][..at] == given.reads[..at]
    if flow.load.end_field <= first_field or flow.load.first_field >= end_field { continue }
    if flow.load.first_field < first_field or flow.load.end_field > end_field { return none }
    prove statements_of(reads + [flow]) == statements_of(reads) + [flow.statement]
    reads.push(flow)
    alignment = max(alignment, flow.load.alignment)
  }

  Array {
    memory: given.memory,
    tile,
    first_field,
    record,
    reads,
    alignment,
    slack: given.alignment(),
    given: proof_only(given),
  }
}

pub spec fn Array.is_for(self, given: Problem, first_field: Int, end_field: Int) -> Bool {
  @given == given and @first_field == first_field and @end_field() == end_field
}

// The grid has room for a whole record in each slot, and keeps the records aligned.
spec fn Array.is_spaced(self, grid: Grid) -> Bool {
  grid.record_bytes >= @record.bytes
    and grid.record_bytes % @record.alignment == 0
    and grid.row_bytes % @record.alignment == 0
}

spec fn Array.places_in(self, grid: Grid) -> [Place] {
  claim result.size == @record.offsets.size
  claim every at, place in result {
    place == Place { base: 0, grid, offset: @record.offsets[at] }
  }

  @record.offsets.map(offset => Place { base: 0, grid, offset })
}

spec fn Array.place_of(self, load: Load, grid: Grid) -> Place {
  at = load.first_field - @first_field
  Place {
    base: 0,
    grid,
    offset: if 0 <= at < @record.offsets.size { @record.offsets[at] } else { 0 },
  }
}

spec fn Array.is_whole(self, flow: Traffic, grid: Grid) -> Bool {
  (first, end) = (flow.load.first_field - @first_field, flow.load.end_field - @first_field)
  0 <= first < end <= min(@tile.fields.size, @record.offsets.size) and every start in flow.starts {
    is_one_piece(flow.load, @tile.fields[first..end], @places_in(grid)[first..end], start)
  }
}

pub spec fn Array.can_use(self, grid: Grid) -> Bool {
  opaque

  grid.has_room_for(@tile) and every flow in @reads { @is_whole(flow, grid) }
}

// The waits of the first `end` reads, beyond their floors.
spec fn Array.waits_over_floor(self, grid: Grid, end: Int) -> Int {
  if not 0 < end <= @reads.size { return 0 }
  flow = @reads[end - 1]
  @waits_over_floor(grid, end - 1)
    + rules.waits(flow.statement, @place_of(flow.load, grid), @memory)
    - flow.floor
}

// Moving an array by whole words only renumbers its banks, so its waits don't depend on its base.
pub fn Array.base_alignment(self) -> Int { max(@alignment, @memory.word_bytes) }

pub fn Array.unpadded_bytes(self) -> Int { @tile.rows * @tile.columns * @record.bytes }

// Returns layouts of this array at address 0. Any other that's within both limits is left out only
// if one of these is no slower and no larger.
pub fn Array.search(self, budget: Int, most_waits: Int) -> List<Candidate> {
  var found = @search_rows(@record.bytes, budget, most_waits)
  if @record.bytes % @alignment != 0 {
    found.append(@search_rows(@record.bytes.round_up(@alignment), budget, most_waits))
  }

  found
}

// Goes from small to large, and from simple to complex, so that a layout only matters if it does
// better than the last one found. Most are given up after a few steps.
fn Array.search_rows(self, record_bytes: Int, budget: Int, most_waits: Int) -> List<Candidate> {
  floor = @reads.sum(flow => flow.floor)
  singles = swizzle.singles((@tile.rows - 1).bit_width(), @column_bits(record_bytes))
  var found = List<Candidate>()
  for padding in 0..@padding_period() by @record.alignment {
    grid = Grid { record_bytes, row_bytes: @tile.columns * record_bytes + padding }
    bytes = grid.row_bytes * @tile.rows
    if bytes > budget or @waits_allowed(found, bytes, 0, most_waits) < floor { return found }

    // There are too many pairs of terms to try them with each padding.
    most_terms = if padding == 0 { 2 } else { 1 }
    for xor_terms in 0..=most_terms {
      limit = @waits_allowed(found, bytes, xor_terms, most_waits) - floor
      if limit < 0 { break }
      swizzles: [Swizzle] = match xor_terms {
        0 => [Swizzle {}]
        1 => singles
        else => swizzle.pairs(singles)
      }

      best = @best_swizzle(grid, swizzles, limit) else continue
      layout = Layout { places: @places(best.grid), bytes }
      found.push(Candidate { layout, waits: floor + best.avoidable_waits, xor_terms, arrays: 1 })
    }
  }

  found
}

// To matter, a layout needs fewer waits than the last one found, or as few with a simpler formula
// and a size that may yet tie.
fn Array.waits_allowed(self, found: [Candidate], bytes: Int, xor_terms: Int, at_first: Int) -> Int {
  last = found.last() else return at_first
  may_win_tie = xor_terms < last.xor_terms and bytes < last.layout.bytes + @slack
  if may_win_tie { last.waits } else { last.waits - 1 }
}

// With this much padding, every row is back in the same banks, and is aligned as it was.
fn Array.padding_period(self) -> Int {
  sweep = @memory.sweep_bytes()
  sweep / sweep.gcd(@alignment) * @alignment
}

// How many bits it takes to number the columns that pass before the banks repeat.
fn Array.column_bits(self, record_bytes: Int) -> Int {
  sweep = @memory.sweep_bytes()
  (min(@tile.columns, sweep / sweep.gcd(record_bytes)) - 1).bit_width()
}

fn Array.places(self, grid: Grid) -> List<Place> {
  claim result == @places_in(grid)

  @record.offsets.map(offset => Place { base: 0, grid, offset })
}

data Trial { grid: Grid, avoidable_waits: Int }

// The swizzles are divided into this many shares, for the cores to work on.
const share_count = 16

// Returns the first of the swizzles with the fewest avoidable waits, unless that's over `limit`.
fn Array.best_swizzle(self, padded: Grid, swizzles: [Swizzle], limit: Int) -> Trial? {
  if swizzles.is_empty() { return none }
  shares = swizzles.chunks(swizzles.size.ceil_div(share_count)).list()
  winners = parallel.map(shares, share => @best_in_share(padded, share, limit))
  winners.filter_map(winner => winner).min_by(trial => trial.avoidable_waits)
}

fn Array.best_in_share(self, padded: Grid, share: [Swizzle], first_limit: Int) -> Trial? {
  var counter = Counter(@memory), best: Trial? = none, limit = first_limit
  for permutation in share {
    grid = Grid { ..padded, swizzle: permutation }
    avoidable_waits = @avoidable_waits(edit counter, grid, limit) else continue
    best = Trial { grid, avoidable_waits }
    if avoidable_waits == 0 { break }
    limit = avoidable_waits - 1
  }

  best
}

// Returns none if the grid can't be used, or if its avoidable waits are over `limit`.
fn Array.avoidable_waits(self, edit counter: Counter, grid: Grid, limit: Int) -> Int? {
  spec is_ready = (old counter.memory) == @memory and @is_spaced(grid) and limit >= 0
  spec avoidable = @waits_over_floor(grid, @reads.size)
  claim if is_ready {
    (result is not none) == (@can_use(grid) and avoidable <= limit)
  }

  claim if is_ready and result is some(count) { count == avoidable and count >= 0 }
  claim counter.memory == old counter.memory

  if not grid.has_room_for(@tile) { return none }
  places = @places(grid)
  if not @reads.all(flow => @keeps_whole(flow, places)) { return none }
  prove if is_ready { @can_use(grid) }
  var total = 0
  for at, flow in @reads {
    invariant counter.memory == old counter.memory
    invariant if is_ready { total == @waits_over_floor(grid, at) and total <= limit }

    place = places[flow.load.first_field - @first_field]
    prove place == @place_of(flow.load, grid) and @holds(flow)
    prove if is_ready {
      floors.suit(flow.starts, flow.load, place) and @waits_over_floor(grid, at + 1) <= avoidable
    } by {
      whole_loads_suit(self, flow, grid)
      reads_only_add_waits(self, grid, at + 1)
    }

    total += try counter.avoidable_waits(flow, place, limit - total)
  }

  prove if is_ready { total >= 0 } by { reads_only_add_waits(self, grid, 0) }
  total
}

fn Array.keeps_whole(self, flow: Traffic, places: [Place]) -> Bool {
  proved require @holds(flow), places.size > 0
  spec grid = places[0].grid
  claim if @is_spaced(grid) and places == @places_in(grid) { result == @is_whole(flow, grid) }

  first = flow.load.first_field - @first_field
  end = flow.load.end_field - @first_field
  field = @tile.fields[first]
  is_one_element = flow.load.bytes == field.bytes and flow.load.alignment <= field.alignment()
  prove if is_one_element and @is_spaced(grid) { @is_whole(flow, grid) } by {
    one_element_is_whole(self, flow, grid)
  }

  is_one_element or flow.stays_whole(@tile.fields[first..end], places[first..end])
}
