// Searches one array, which holds a run of neighboring fields, for the fewest waits.
part array_checks, array_size, array_stages, lemmas/arrays, lemmas/placing, lemmas/stages

import parallel
import ./front { Candidate }
import ./layout { Grid, Layout, Place, Places, Record }
import ./lemmas/floors
import ./lemmas/queues
import ./problem { Cell, Count, Field, Load, Memory, Problem, Read, Tile, bytes_of }
import ./rules { is_one_piece }
import ./swizzle { Swizzle }
import ./traffic { Traffic, is_traffic_of }
import ./tried
import ./waits { Counter }

// `tile` has only this array's fields, and `flows` only the reads of them.
pub type Array {
  memory: Memory,
  tile: Tile,
  pub readonly first_field: Size,
  record: Record,
  flows: List<Frozen<Traffic>>,
  alignment: Int,  // The strictest of any field or load.
  slack: Count,    // Sizes that are closer than this may tie, once later arrays are aligned.
  pub readonly given: ProofOnly<Problem>,
}
  claim @memory == @given.memory
    and @tile.rows == @given.tile.rows
    and @tile.columns == @given.tile.columns
  claim @tile.fields.size > 0
    and @end_field() <= @given.tile.fields.size
    and @tile.fields == @given.tile.fields[@first_field..@end_field()]
  claim @record.is_of(@tile.fields)
  claim every flow in @flows { @holds(flow) }
  claim statements_of(@flows) == tried.reads_inside(@given.reads, @first_field, @end_field())
  claim @alignment == tried.alignment_for(@tile.fields, statements_of(@flows))

pub spec fn Array.end_field(self) -> Int { @first_field + @tile.fields.size }

// Returns none if taking these fields apart from the others would cut through a load.
pub fn Array.of(
  given: Problem,
  all_flows: [Frozen<Traffic>],
  first_field: Size,
  end_field: Size,
) -> Array? {
  proved require is_traffic_of(all_flows, given)
  claim (result is not none) == tried.can_be_array(given, first_field, end_field)
  claim if result is some(array) { array.is_for(given, first_field, end_field) }

  tile = Tile { ..given.tile, fields: given.tile.fields[first_field..end_field] }
  record = Record.of(tile.fields)
  var flows = List<Frozen<Traffic>>(), alignment: Int = record.alignment
  for at, flow in all_flows {
    prove flow.statement == given.reads[at] and flow.statement.fits(given.tile)
    if flow.load.end_field <= first_field or flow.load.first_field >= end_field { continue }
    if flow.load.first_field < first_field or flow.load.end_field > end_field { return none }
    prove statements_of(flows + [flow]) == statements_of(flows) + [flow.statement]
    flows.push(flow)
    alignment = max(alignment, flow.load.alignment)
  }

  Array {
    memory: given.memory,
    tile,
    first_field,
    record,
    flows,
    alignment,
    slack: given.alignment(),
    given: proof_only(given),
  }
}

pub spec fn Array.is_for(self, given: Problem, first_field: Int, end_field: Int) -> Bool {
  @given == given and @first_field == first_field and @end_field() == end_field
}

pub spec fn Array.can_use(self, grid: Grid) -> Bool {
  opaque

  grid.has_room_for(@tile) and every flow in @flows { @is_whole(flow, grid) }
}

// Moving an array by whole words only renumbers its banks, so its waits don't depend on its base.
pub fn Array.base_alignment(self) -> Int { max(@alignment, @memory.word_bytes) }

pub fn Array.unpadded_bytes(self) -> Int { @tile.rows * @tile.columns * @record.bytes }

pub spec fn Array.tries(self, grid: Grid) -> Bool {
  opaque

  tried.is_grid(grid, @tile, @memory, @alignment)
}

pub spec fn Array.waits(self, grid: Grid) -> Int {
  opaque

  @flows.sum(flow => flow.floor) + @waits_over_floor(grid, @flows.size)
}

pub spec fn Array.bytes(self, grid: Grid) -> Int { grid.row_bytes * @tile.rows }

// The candidate is this array in a grid that's tried, and has that grid's true waits and size.
pub spec fn Array.is_scored(self, candidate: Candidate) -> Bool {
  opaque

  candidate.layout.places.first() is some(place)
    and candidate.layout.places == @places_in(place.grid)
    and @tries(place.grid)
    and @can_use(place.grid)
    and candidate.waits == @waits(place.grid)
    and candidate.layout.bytes == @bytes(place.grid)
}

// Either the grid is of no use within these limits, or a candidate is no slower and no larger.
pub spec fn Array.covers(
  self,
  found: [Candidate],
  grid: Grid,
  budget: Int,
  most_waits: Int,
) -> Bool {
  not @can_use(grid) or @bytes(grid) > budget or @waits(grid) > most_waits or any kept in found {
    kept.waits <= @waits(grid) and kept.layout.bytes <= @bytes(grid)
  }
}

// Returns layouts of this array at address 0. Any other that's within both limits is left out only
// if one of these is no slower and no larger.
pub fn Array.search(self, budget: Int, most_waits: Int) -> List<Candidate> {
  claim every candidate in result { @is_scored(candidate) }
  claim every grid: Grid {
    not @tries(grid) or @covers(result, grid, budget, most_waits)
  }

  firsts = @first_stages()
  var found = List<Candidate>()
  for at, first in firsts {
    invariant every candidate in found { @is_scored(candidate) }
    invariant every done in firsts[..at] { @has_reached(found, done, none, budget, most_waits) }

    found.append(@search_from(first, budget, most_waits))
  }

  found
}

// Returns this array with no padding or swizzle, if that serves all its reads at their floor.
pub fn Array.plain_at_floor(self) -> Candidate? {
  claim if result is some(plain) { @is_scored(plain) }

  floor = @flows.sum(flow => flow.floor)
  @best_in_stage(@unpadded_stage(@record.bytes), floor, floor)
}

// The stages only get larger or more complex, so a layout only matters if it does better than the
// last one found. Most are given up after a few steps.
fn Array.search_from(self, first: Stage, budget: Int, most_waits: Int) -> List<Candidate> {
  proved require @is_stage(first)
  claim @has_reached(result, first, none, budget, most_waits)

  floor = @flows.sum(flow => flow.floor)
  var found = List<Candidate>(), next: Stage? = first
  while next is some(stage) {
    invariant @has_reached(found, first, next, budget, most_waits)

    bytes = stage.padded.row_bytes * @tile.rows
    if bytes > budget or @most_useful_waits(found, bytes, 0, most_waits) < floor {
      proof the_rest_cannot_matter(self, found, first, stage, budget, most_waits)
      return found
    }

    most_stage_waits = @most_useful_waits(found, bytes, stage.xor_terms, most_waits)
    if @best_in_stage(stage, floor, most_stage_waits) is some(best) { found.push(best) }
    next = @stage_after(stage)
  }

  found
}

// Returns none if every grid of the stage is unusable, or has too many waits.
fn Array.best_in_stage(self, stage: Stage, floor: Int, most_waits: Int) -> Candidate? {
  proved require @is_stage(stage), floor == @flows.sum(flow => flow.floor)
  claim @is_best_of_stage(result, stage, most_waits)

  proof floor_is_a_floor(self)
  if most_waits < floor { return none }
  swizzles = @swizzles(stage)
  proof swizzles_make_the_stage(self, stage, swizzles)
  best = try @best_swizzle(stage.padded, swizzles, most_waits - floor)
  layout = Layout { places: @places(best.grid), bytes: stage.padded.row_bytes * @tile.rows }
  waits = floor + best.avoidable_waits
  candidate = Candidate { layout, waits, xor_terms: stage.xor_terms, arrays: 1 }
  prove @tries(best.grid) and candidate.layout.places[0].grid == best.grid
  candidate
}

// To matter, a layout needs fewer waits than the last one found, or as few with a simpler formula
// and a size that may yet tie.
fn Array.most_useful_waits(
  self,
  found: [Candidate],
  bytes: Int,
  xor_terms: Int,
  most_waits: Int,
) -> Int {
  claim is_safe_limit(result, found, most_waits)

  last = found.last() else return most_waits
  may_win_tie = xor_terms < last.xor_terms and bytes < last.layout.bytes + @slack
  if may_win_tie { last.waits } else { last.waits - 1 }
}

fn Array.places(self, grid: Grid) -> List<Place> {
  claim result == @places_in(grid)

  @record.offsets.map(offset => Place { base: 0, grid, offset })
}

data Trial { grid: Grid, avoidable_waits: Int }

// The swizzles are divided into this many shares, for the cores to work on.
const share_count = 16

// Returns the first of the swizzles with the fewest avoidable waits, unless that's over
// `most_over_floor`.
fn Array.best_swizzle(self, padded: Grid, swizzles: [Swizzle], most_over_floor: Int) -> Trial? {
  proved require @is_spaced(padded), most_over_floor >= 0
  claim @is_best(result, padded, swizzles, most_over_floor)

  if swizzles.is_empty() { return none }
  shares = swizzles.chunks(swizzles.size.ceil_div(share_count)).list()
  prove every one in swizzles {
    any share in shares { share.has(one) }
  }

  prove every share in shares {
    every one in share { swizzles.has(one) }
  }

  winners = parallel.map(shares, share => @best_in_share(padded, share, most_over_floor))
  prove every at, winner in winners { @is_best(winner, padded, shares[at], most_over_floor) }
  winners.filter_map(winner => winner).min_by(trial => trial.avoidable_waits)
}

fn Array.best_in_share(self, padded: Grid, share: [Swizzle], most_over_floor: Int) -> Trial? {
  proved require @is_spaced(padded), most_over_floor >= 0
  claim @is_best(result, padded, share, most_over_floor)

  var counter = Counter(@memory)
  var best: Trial? = none
  var most_over_floor_now = most_over_floor
  var first_flow_at = 0
  var suspects = List<Suspect>()
  for at, permutation in share {
    invariant most_over_floor_now
      == if best is some(trial) { trial.avoidable_waits - 1 } else { most_over_floor }
    invariant @is_best(best, padded, share[..at], most_over_floor)

    grid = Grid { ..padded, swizzle: permutation }
    if not @is_usable(grid, edit suspects) { continue }
    avoidable_waits =
      @avoidable_waits(edit counter, edit first_flow_at, grid, most_over_floor_now) else continue
    best = Trial { grid, avoidable_waits }
    if avoidable_waits == 0 {
      prove every one in share {
        @cannot_beat(with_swizzle(padded, one), best, most_over_floor)
      } by {
        if @can_use(with_swizzle(padded, one)) {
          reads_only_add_waits(self, with_swizzle(padded, one), 0, @flows.size)
        }
      }

      break
    }

    most_over_floor_now = avoidable_waits - 1
  }

  best
}

// Returns none if the grid's avoidable waits are over `most_over_floor`. Similar grids fail in the
// same read, so counting goes around from `first_flow_at`, where the last one did.
fn Array.avoidable_waits(
  self,
  edit counter: Counter,
  edit first_flow_at: Int,
  grid: Grid,
  most_over_floor: Int,
) -> Int? {
  proved require @is_spaced(grid), @can_use(grid), counter.memory == @memory
  proved require 0 <= first_flow_at <= @flows.size, most_over_floor >= 0
  spec avoidable = @avoidable(grid)
  claim (result is not none) == (avoidable <= most_over_floor)
  claim if result is some(count) { count == avoidable and count >= 0 }
  claim counter.memory == old counter.memory
  claim 0 <= first_flow_at <= @flows.size

  proof reads_only_add_waits(self, grid, 0, @flows.size)
  var total = 0
  for turn in 0..@flows.size {
    invariant total == @waits_around(grid, first_flow_at, turn) and total <= most_over_floor

    at = if first_flow_at + turn < @flows.size {
      first_flow_at + turn
    } else {
      first_flow_at + turn - @flows.size
    }

    flow = @flows[at]
    place = Place { base: 0, grid, offset: @record.offsets[flow.load.first_field - @first_field] }
    proof whole_loads_suit(self, flow, grid)
    proof one_more_read(self, grid, first_flow_at, turn, at)
    total += counter.avoidable_waits(flow, place, most_over_floor - total) else {
      first_flow_at = at
      return none
    }
  }

  total
}
