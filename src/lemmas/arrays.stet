// Lemmas about the loads in one array.
part of array_search

spec fn Array.holds(self, flow: Traffic) -> Bool {
  flow.memory == @memory
    and flow.statement.fits(@given.tile)
    and tried.is_inside(flow.load, @first_field, @end_field())
}

spec fn statements_of(flows: [Frozen<Traffic>]) -> [Read] { flows.map(flow => flow.statement) }

// The grid has room for a whole record in each slot, and keeps the records aligned.
spec fn Array.is_spaced(self, grid: Grid) -> Bool {
  grid.record_bytes >= @record.bytes
    and grid.record_bytes % @record.alignment == 0
    and grid.row_bytes % @record.alignment == 0
}

spec fn Array.places_in(self, grid: Grid) -> [Place] {
  claim result.size == @record.offsets.size
  claim every at, place in result {
    place == Place { base: 0, grid, offset: @record.offsets[at] }
  }

  @record.offsets.map(offset => Place { base: 0, grid, offset })
}

spec fn Array.place_of(self, load: Load, grid: Grid) -> Place {
  at = load.first_field - @first_field
  Place {
    base: 0,
    grid,
    offset: if 0 <= at < @record.offsets.size { @record.offsets[at] } else { 0 },
  }
}

spec fn Array.is_whole(self, flow: Traffic, grid: Grid) -> Bool {
  (first, end) = (flow.load.first_field - @first_field, flow.load.end_field - @first_field)
  0 <= first < end <= min(@tile.fields.size, @record.offsets.size) and every start in flow.starts {
    is_one_piece(flow.load, @tile.fields[first..end], @places_in(grid)[first..end], start)
  }
}

// The waits of the first `end` reads, beyond their floors.
spec fn Array.waits_over_floor(self, grid: Grid, end: Int) -> Int {
  if not 0 < end <= @flows.size { return 0 }
  flow = @flows[end - 1]
  @waits_over_floor(grid, end - 1)
    + rules.waits(flow.statement, @place_of(flow.load, grid), @memory)
    - flow.floor
}

spec fn Array.avoidable(self, grid: Grid) -> Int { @waits_over_floor(grid, @flows.size) }

// The same for `count` reads, which start at `first` and go around.
spec fn Array.waits_around(self, grid: Grid, first: Int, count: Int) -> Int {
  @waits_over_floor(grid, min(first + count, @flows.size))
    - @waits_over_floor(grid, first)
    + @waits_over_floor(grid, first + count - @flows.size)
}

proof fn multiples_add_up(place: Place, cell: Cell, alignment: Int) {
  require alignment > 0, place.base % alignment == 0, place.offset % alignment == 0
  require place.grid.record_bytes % alignment == 0, place.grid.row_bytes % alignment == 0
  claim place.address(cell) % alignment == 0
}

// What `Array.of` has checked of each read, in terms of the array's own fields.
proof fn read_fits(array: Array, flow: Traffic) {
  require array.holds(flow)

  spec first = flow.load.first_field - array.first_field
  spec end = flow.load.end_field - array.first_field
  claim 0 <= first < end <= array.tile.fields.size
  claim flow.load.bytes == flow.load.width * bytes_of(array.tile.fields[first..end])
  claim every start in flow.starts { flow.load.can_start_at(start, array.tile) }

  traffic.starts_are_inside(flow, array.given.tile)
}

// A load of one element needs no check, since the grid keeps every element aligned.
proof fn one_element_is_whole(array: Array, flow: Traffic, grid: Grid) {
  require array.holds(flow), array.is_spaced(grid)

  spec first = flow.load.first_field - array.first_field

  require 0 <= first < array.tile.fields.size

  spec field = array.tile.fields[first]

  require flow.load.bytes == field.bytes, flow.load.alignment <= field.alignment()

  claim array.is_whole(flow, grid)

  read_fits(array, flow)
  end = flow.load.end_field - array.first_field
  fields = array.tile.fields[first..end]
  places = array.places_in(grid)[first..end]
  prove bytes_of(fields) == field.bytes + bytes_of(fields[1..])
  prove bytes_of(fields[1..]) >= fields.size - 1
  prove flow.load.width == 1 and fields.size == 1

  alignment = flow.load.alignment
  layout.field_is_aligned(array.tile.fields, first)
  problem.smaller_power_divides(alignment, field.alignment())
  problem.smaller_power_divides(alignment, array.record.alignment)
  problem.divides_in_turn(alignment, field.alignment(), places[0].offset)
  problem.divides_in_turn(alignment, array.record.alignment, grid.record_bytes)
  prove every start in flow.starts { is_one_piece(flow.load, fields, places, start) } by {
    multiples_add_up(places[0], start, alignment)
  }
}

// Loads that are whole in a usable grid are all that the counter needs them to be.
proof fn whole_loads_suit(array: Array, flow: Traffic, grid: Grid) {
  require array.holds(flow),
    array.is_spaced(grid),
    grid.has_room_for(array.tile),
    array.is_whole(flow, grid)
  claim floors.suit(flow.starts, flow.load, array.place_of(flow.load, grid))

  read_fits(array, flow)
  load = flow.load
  (first, end) = (load.first_field - array.first_field, load.end_field - array.first_field)
  fields = array.tile.fields[first..end]
  places = array.places_in(grid)[first..end]
  layout.field_is_in_record(array.tile.fields, end - 1)
  floors.pieces_suit(flow.starts, load, fields, places, array.tile)
}

// No read goes below its floor, so counting can stop once the total is over a limit.
proof fn reads_only_add_waits(array: Array, grid: Grid, end: Int, later: Int) {
  require array.is_spaced(grid), array.can_use(grid), 0 <= end <= later <= array.flows.size
  decreases later - end
  claim array.waits_over_floor(grid, end) <= array.waits_over_floor(grid, later)

  if end < later {
    flow = array.flows[end]
    reads_only_add_waits(array, grid, end + 1, later)
    whole_loads_suit(array, flow, grid)
    traffic.waits_only_grow(flow, array.place_of(flow.load, grid), 0)
  }
}

proof fn one_more_read(array: Array, grid: Grid, first: Int, count: Int, at: Int) {
  spec size = array.flows.size

  require array.is_spaced(grid), array.can_use(grid), 0 <= first <= size, 0 <= count < size
  require 0 <= at < size, at == first + count or at == first + count - size

  spec flow = array.flows[at]
  claim array.waits_around(grid, first, count + 1) <= array.avoidable(grid)
  claim array.waits_around(grid, first, count + 1)
    == array.waits_around(grid, first, count)
      + rules.waits(flow.statement, array.place_of(flow.load, grid), array.memory)
      - flow.floor

  if first + count < size {
    reads_only_add_waits(array, grid, 0, first)
    reads_only_add_waits(array, grid, at + 1, size)
  } else {
    reads_only_add_waits(array, grid, at + 1, first)
  }
}
