// Lemmas that tie an array, which is searched at address 0, to a layout that it's the last part of.
part of array_search

// `places` ends with this array in this grid, at the first aligned address after the other arrays.
pub spec fn Array.is_placed(self, places: [Place], grid: Grid) -> Bool {
  places.size == @end_field() and every at in @first_field..places.size {
    places[at].grid == grid
      and places[at].offset == layout.offset_in(@tile.fields, at - @first_field)
      and places[at].base
        == layout.rounded_up(tried.size_of(places[..@first_field], @given.tile), @base_alignment())
  }
}

proof fn base_is_aligned(array: Array, places: [Place], grid: Grid, alignment: Count) {
  require array.is_placed(places, grid),
    alignment.is_power_of_two(),
    alignment <= array.base_alignment()
  claim every at in array.first_field..places.size { places[at].base % alignment == 0 }

  problem.smaller_power_divides(alignment, array.base_alignment())
}

proof fn whole_wherever_placed(array: Array, places: [Place], grid: Grid, flow: Traffic) {
  require array.is_placed(places, grid), array.holds(flow), flow.load.alignment <= array.alignment
  claim rules.stays_contiguous(flow.statement, array.given.tile, places)
    == array.is_whole(flow, grid)

  base_is_aligned(array, places, grid, flow.load.alignment)
  traffic.starts_stand_for_steps(flow, array.given.tile, places)
  (first, end) = (flow.load.first_field, flow.load.end_field)
  fields = array.given.tile.fields[first..end]
  at_zero = array.places_in(grid)[first - array.first_field..end - array.first_field]
  prove every start in flow.starts {
    is_one_piece(flow.load, fields, places[first..end], start)
      == is_one_piece(flow.load, fields, at_zero, start)
  } by {
    moved_load_is_one_piece(
      flow.load,
      fields,
      at_zero,
      places[first..end],
      places[first].base,
      start,
    )
  }
}

proof fn moved_load_is_one_piece(
  load: Load,
  fields: [Field],
  at_zero: [Place],
  moved: [Place],
  base: Size,
  start: Cell,
) {
  require at_zero.size == moved.size, moved.size > 0, base % load.alignment == 0
  require every at in 0..moved.size {
    at_zero[at].base == 0 and moved[at] == Place { ..at_zero[at], base }
  }

  claim is_one_piece(load, fields, moved, start) == is_one_piece(load, fields, at_zero, start)

  prove every at in 0..moved.size {
    every cell: Cell { moved[at].address(cell) == at_zero[at].address(cell) + base }
  }
}

// The array tries and can use just the grids that README.md says it does.
pub proof fn placed_array_is_tried(array: Array, places: [Place], grid: Grid) {
  require array.is_placed(places, grid),
    tried.can_be_array(array.given, array.first_field, array.end_field())
  claim tried.ends_with_array(array.given, places, array.first_field)
    == (array.tries(grid) and array.can_use(grid))

  statements = statements_of(array.flows)
  prove every at, flow in array.flows {
    rules.stays_contiguous(statements[at], array.given.tile, places) == array.is_whole(flow, grid)
  } by {
    whole_wherever_placed(array, places, grid, flow)
  }

  prove (every statement in statements {
    rules.stays_contiguous(statement, array.given.tile, places)
  }) == every flow in array.flows { array.is_whole(flow, grid) }

  prove array.tile
    == Tile { ..array.given.tile, fields: array.given.tile.fields[array.first_field..places.size] }
  prove places[array.first_field].grid == grid
}

pub proof fn tried_array_is_placed(array: Array, places: [Place]) {
  require places.size == array.end_field(),
    tried.ends_with_array(array.given, places, array.first_field)
  claim array.is_placed(places, places[array.first_field].grid)
}

// No load is cut, so each read's waits belong either to this array or to those before it.
proof fn waits_split(array: Array, places: [Place], grid: Grid, reads: [Read]) {
  require array.is_placed(places, grid)

  spec first = array.first_field

  require every statement in reads {
    statement.load.first_field < statement.load.end_field
      and (tried.is_inside(statement.load, first, places.size)
        or statement.load.end_field <= first
        or statement.load.first_field >= places.size)
  }

  claim rules.total_waits(reads, places, array.memory)
    == rules.total_waits(reads, places[..first], array.memory)
      + array.waits_of(tried.reads_inside(reads, first, places.size), grid)

  if reads.last() is some(last) {
    earlier = reads[..reads.size - 1]
    waits_split(array, places, grid, earlier)
    if tried.is_inside(last.load, first, places.size) {
      base_is_aligned(array, places, grid, array.memory.word_bytes)
      queues.moving_keeps_waits(
        last,
        array.place_of(last.load, grid),
        places[last.load.first_field],
        array.memory,
      )
    }
  }
}

spec fn Array.waits_of(self, reads: [Read], grid: Grid) -> Int {
  last = reads.last() else return 0
  @waits_of(reads[..reads.size - 1], grid) + rules.waits(last, @place_of(last.load, grid), @memory)
}

proof fn floors_cancel(array: Array, grid: Grid, end: Int) {
  require 0 <= end <= array.flows.size
  claim array.waits_of(statements_of(array.flows)[..end], grid)
    == array.flows[..end].sum(flow => flow.floor) + array.waits_over_floor(grid, end)
  claim array.waits_of(statements_of(array.flows)[..end], grid) >= 0

  if end > 0 {
    floors_cancel(array, grid, end - 1)
    flow = array.flows[end - 1]
    queues.waits_are_never_negative(
      flow.statement,
      array.given.tile,
      array.place_of(flow.load, grid),
      array.memory,
    )
  }
}

// Adding the array to a layout adds its waits and its bytes.
pub proof fn placed_array_adds_up(array: Array, places: [Place], grid: Grid) {
  spec given = array.given

  require array.is_placed(places, grid),
    given.is_valid(),
    tried.can_be_array(given, array.first_field, array.end_field())

  claim rules.total_waits(given.reads, places, given.memory)
    == rules.total_waits(given.reads, places[..array.first_field], given.memory) + array.waits(grid)
  claim array.waits(grid) >= 0
  claim tried.size_of(places, given.tile)
    == layout.rounded_up(
      tried.size_of(places[..array.first_field], given.tile),
      array.base_alignment(),
    ) + array.bytes(grid)

  waits_split(array, places, grid, given.reads)
  floors_cancel(array, grid, array.flows.size)
}

pub proof fn padding_only_adds_bytes(array: Array, grid: Grid) {
  require array.tries(grid)
  claim array.bytes(grid) >= array.least_bytes()
}

pub spec fn Array.least_bytes(self) -> Int { @tile.rows * @tile.columns * @record.bytes }

// A scored candidate that's moved to the right base after some others is this array, placed.
pub proof fn moved_candidate_is_placed(
  array: Array,
  tail: Candidate,
  head: [Place],
  places: [Place],
  base: Size,
) {
  require array.is_scored(tail), head.size == array.first_field
  require base == layout.rounded_up(tried.size_of(head, array.given.tile), array.base_alignment())
  require places == head + tail.layout.places.map(place => Place { ..place, base })
  claim tail.layout.places.size > 0 and places[..head.size] == head

  spec grid = tail.layout.places[0].grid
  claim array.is_placed(places, grid) and array.tries(grid) and array.can_use(grid)
  claim tail.waits == array.waits(grid) and tail.layout.bytes == array.bytes(grid)
}

pub spec fn Array.places_at(self, base: Size, grid: Grid) -> [Place] {
  @record.offsets.map(offset => Place { base, grid, offset })
}
