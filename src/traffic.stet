// A read, reduced to what its cost depends on, so that it can be tried on many layouts.
import ./hash
import ./layout { Layout, Place, Places }
import ./lemmas/bounds
import ./lemmas/floors
import ./lemmas/queues
import ./problem { Cell, Field, Load, Memory, Problem, Read, Step, Tile, bytes_of, max_extent }
import ./rules { is_one_piece, step_waits }

// A set of cells at which loads start at the same moment, which happens `repeats` times. No layout
// can serve it with fewer than `floor` waits.
pub data Pattern { cells: List<Cell>, repeats: Int, floor: Int }

// `starts` has each cell of the patterns once.
pub type Traffic {
  pub readonly load: Load,
  pub readonly patterns: List<Pattern>,
  pub readonly starts: List<Cell>,
  pub readonly floor: Int,
  pub readonly statement: ProofOnly<Read>,
  pub readonly memory: ProofOnly<Memory>,
}
  claim @load == @statement.load and are_starts_of(@starts, @statement)
  claim cost_the_same(@patterns, @statement, @memory)
  claim every pattern in @patterns { is_reduced(pattern, @starts, @load, @memory) }
  claim @floor == @patterns.sum(pattern => pattern.floor * pattern.repeats)

pub spec fn are_starts_of(starts: [Cell], statement: Read) -> Bool {
  opaque

  (every step in statement.steps {
    every cell in step.cells { starts.has(cell) }
  })
    and every cell in starts {
      any step in statement.steps { step.cells.has(cell) }
    }
}

// In any layout, the patterns have as many waits as the steps that they stand for.
pub spec fn cost_the_same(patterns: [Pattern], statement: Read, memory: Memory) -> Bool {
  opaque

  every place: Place {
    rules.waits(statement, place, memory) == patterns.sum(
      pattern => step_waits(pattern.cells, place, statement.load.bytes, memory) * pattern.repeats
    )
  }
}

pub spec fn is_reduced(pattern: Pattern, starts: [Cell], load: Load, memory: Memory) -> Bool {
  opaque

  floors.are_in_order(pattern.cells)
    and (every cell in pattern.cells { starts.has(cell) })
    and pattern.repeats >= 0
    and pattern.floor * memory.sweep_bytes() < floors.different_bytes(pattern.cells, load)
}

pub fn Traffic.of(statement: Read, memory: Memory) -> Traffic {
  claim result.statement == statement and result.memory == memory

  load = statement.load
  merged = merged_steps(statement, proof_only(memory))
  var patterns = merged.map((cells, repeats) => {
    Pattern { cells, repeats, floor: bytes_read(cells, load).ceil_div(memory.sweep_bytes()) - 1 }
  })

  // Steps that collide often come in runs. With a sample first, a count soon meets some of them.
  patterns.sort_by_int(pattern => Int(not is_in_sample(pattern.cells[0])))
  floor = patterns.sum(pattern => pattern.floor * pattern.repeats)
  starts = starts_of(patterns)

  // Each step has a pattern, and each pattern comes from a step.
  prove every step in statement.steps {
    any pattern in patterns { pattern.cells == distinct_cells(step) }
  }

  prove every pattern in patterns {
    any step in statement.steps { pattern.cells == distinct_cells(step) }
  }

  prove are_starts_of(starts, statement)
  Traffic {
    load,
    patterns,
    starts,
    floor,
    statement: proof_only(statement),
    memory: proof_only(memory),
  }
}

pub spec fn is_traffic_of(flows: [Frozen<Traffic>], given: Problem) -> Bool {
  given.is_valid() and flows.size == given.reads.size and every at, flow in flows {
    flow.statement == given.reads[at] and flow.memory == given.memory
  }
}

pub fn flows_of(given: Problem) -> List<Frozen<Traffic>> {
  claim if given.is_valid() { is_traffic_of(result, given) }

  given.reads.map(statement => Frozen.of(Traffic.of(statement, given.memory)))
}

// The fewest waits that the reads of this field and the later ones could have.
pub fn floor_from(flows: [Frozen<Traffic>], field: Int) -> Int {
  claim result == bounds.floor_from(flows, field)

  flows.sum(flow => if flow.load.first_field >= field { flow.floor } else { 0 })
}

// About one cell in 2^5 is sampled. Shuffling all the patterns would cost too many cache misses.
const sample_bits = 5

fn is_in_sample(cell: Cell) -> Bool {
  hash.bucket(Int(cell.row) * max_extent + cell.column, sample_bits) == 0
}

// Returns how often each set of cells is read.
fn merged_steps(statement: Read, memory: ProofOnly<Memory>) -> Map<List<Cell>, Int> {
  claim every step in statement.steps { result.has(distinct_cells(step)) }
  claim every cells, repeats in result {
    repeats >= 0 and any step in statement.steps { cells == distinct_cells(step) }
  }

  claim every place: Place {
    rules.waits(statement, place, memory)
      == merged_waits(result, place, statement.load.bytes, memory)
  }

  var repeats_of = Map<List<Cell>, Int>()
  for at, step in statement.steps {
    invariant every place: Place {
      merged_waits(repeats_of, place, statement.load.bytes, memory) == statement.steps[..at].sum(
        done => step_waits(done.cells, place, statement.load.bytes, memory) * statement.times
      )
    }

    cells = distinct_cells(step)
    prove every place: Place {
      step_waits(cells, place, statement.load.bytes, memory)
        == step_waits(step.cells, place, statement.load.bytes, memory)
    } by {
      queues.same_cells_same_waits(cells, step.cells, place, statement.load.bytes, memory)
    }

    repeats_of.get_or_insert(cells, 0) += statement.times
  }

  repeats_of
}

spec fn merged_waits(
  repeats_of: Map<List<Cell>, Int>,
  place: Place,
  bytes: Int,
  memory: Memory,
) -> Int {
  repeats_of.entry_list().sum(entry => step_waits(entry.key, place, bytes, memory) * entry.value)
}

fn distinct_cells(step: Step) -> List<Cell> {
  claim never panics
  claim every cell: Cell { result.has(cell) == step.cells.has(cell) }
  claim floors.are_in_order(result)

  var cells = step.cells.sorted_by(cell => (cell.row, cell.column))
  cells.dedup()
  cells
}

fn starts_of(patterns: [Pattern]) -> List<Cell> {
  claim every pattern in patterns {
    every cell in pattern.cells { result.has(cell) }
  }

  claim every cell in result {
    any pattern in patterns { pattern.cells.has(cell) }
  }

  var starts = Set<Cell>()
  for at, pattern in patterns {
    invariant every done in patterns[..at] {
      every cell in done.cells { starts.has(cell) }
    }

    invariant every cell in starts {
      any done in patterns { done.cells.has(cell) }
    }

    starts.extend(pattern.cells)
  }

  starts.keys()
}

// Counts each byte once, though neighboring loads may overlap. The cells are sorted.
fn bytes_read(cells: [Cell], load: Load) -> Int {
  claim result == floors.different_bytes(cells, load)

  var records = 0
  for at, cell in cells {
    records += if cells.get(at + 1) is some(next) and next.row == cell.row {
      min(Int(next.column - cell.column), load.width)
    } else {
      load.width
    }
  }

  records * (load.bytes / load.width)
}

// Whether every load is aligned, with each of its elements just where the one before it ends.
// `fields` and `places` are only those that are read.
pub fn Traffic.stays_whole(self, fields: [Field], places: [Place]) -> Bool {
  require fields.size == places.size, fields.size > 0
  claim result == every start in @starts { is_one_piece(@load, fields, places, start) }

  find_broken(@load, fields, :listed(places), @starts) is none
}

// Returns the position of the first of these starts whose load isn't whole. It's inline so that
// the kind of `places` is known, and isn't tested for each element.
pub inline fn find_broken(load: Load, fields: [Field], places: Places, starts: [Cell]) -> Int? {
  spec listed = places.list()
  proved require fields.size == listed.size, fields.size > 0
  claim (result is none) == every start in starts { is_one_piece(load, fields, listed, start) }

  for at, start in starts {
    if not is_whole_at(load, fields, places, start) { return at }
  }

  none
}

inline fn is_whole_at(load: Load, fields: [Field], places: Places, start: Cell) -> Bool {
  spec listed = places.list()
  proved require fields.size == listed.size, fields.size > 0
  claim result == is_one_piece(load, fields, listed, start)

  var next = places.place(0).address(start)
  spec first = next
  if (next & (load.alignment - 1)) != 0 { return false }
  for record in 0..load.width {
    invariant next == first + record * bytes_of(fields) and start.column + record <= max_extent
    invariant every done in 0..record { rules.record_is_in_place(fields, listed, start, done) }

    for at, field in fields {
      invariant next == first + record * bytes_of(fields) + bytes_of(fields[..at])
      invariant at == 0 or start.column + record < max_extent
      invariant every done in 0..at {
        listed[done].address(start.right(record))
          == first + record * bytes_of(fields) + bytes_of(fields[..done])
      }

      if places.place(at).address(start.right(record)) != next { return false }
      next += field.bytes
    }
  }

  true
}

pub fn Traffic.is_whole_in(self, chosen: Layout, tile: Tile) -> Bool {
  claim result == rules.stays_contiguous(@statement, tile, chosen.places)

  (first, end) = (@load.first_field, @load.end_field)
  @stays_whole(tile.fields[first..end], chosen.places[first..end])
}

// The waits of the first `end` patterns, beyond their floors.
pub spec fn Traffic.waits_over_floor(self, place: Place, end: Int) -> Int {
  if not 0 < end <= @patterns.size { return 0 }
  last = @patterns[end - 1]
  @waits_over_floor(place, end - 1)
    + (step_waits(last.cells, place, @load.bytes, @memory) - last.floor) * last.repeats
}

pub proof fn waits_add_up(flow: Traffic, place: Place) {
  claim flow.waits_over_floor(place, flow.patterns.size)
    == rules.waits(flow.statement, place, flow.memory) - flow.floor

  prove every end in 0..flow.patterns.size + 1 {
    flow.waits_over_floor(place, end)
      == flow.patterns[..end].sum(
        pattern => step_waits(pattern.cells, place, flow.statement.load.bytes, flow.memory)
          * pattern.repeats
      ) - flow.patterns[..end].sum(pattern => pattern.floor * pattern.repeats)
  }
}

pub proof fn pattern_is_usable(flow: Traffic, place: Place, at: Int) {
  require floors.suit(flow.starts, flow.load, place), 0 <= at < flow.patterns.size

  spec pattern = flow.patterns[at]
  claim floors.are_in_order(pattern.cells) and floors.suit(pattern.cells, flow.load, place)
  claim pattern.repeats >= 0
    and step_waits(pattern.cells, place, flow.load.bytes, flow.memory) >= pattern.floor

  prove is_reduced(pattern, flow.starts, flow.load, flow.memory)
  floors.turns_cover_the_bytes(pattern.cells, flow.load, place, flow.memory)
}

// No pattern goes below its floor, so counting can stop once it's over a limit. With `end` at 0,
// this says that no layout beats the read's floor.
pub proof fn waits_only_grow(flow: Traffic, place: Place, end: Int) {
  require floors.suit(flow.starts, flow.load, place), 0 <= end <= flow.patterns.size
  decreases flow.patterns.size - end
  claim flow.waits_over_floor(place, end)
    <= rules.waits(flow.statement, place, flow.memory) - flow.floor

  if end == flow.patterns.size {
    waits_add_up(flow, place)
  } else {
    waits_only_grow(flow, place, end + 1)
    pattern_is_usable(flow, place, end)
  }
}

pub proof fn starts_stand_for_steps(flow: Traffic, tile: Tile, places: [Place]) {
  spec first = flow.load.first_field
  spec end = flow.load.end_field
  claim rules.stays_contiguous(flow.statement, tile, places)
    == (first < end <= min(tile.fields.size, places.size) and every start in flow.starts {
      is_one_piece(flow.load, tile.fields[first..end], places[first..end], start)
    })
}

pub proof fn starts_are_inside(flow: Traffic, tile: Tile) {
  require flow.statement.fits(tile)
  claim every start in flow.starts { flow.load.can_start_at(start, tile) }
}
