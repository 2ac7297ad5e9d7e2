// Where each element of a tile is stored, and what makes a layout safe to use.
import ./problem { Cell, Field, Tile }
import ./swizzle { Swizzle, Term }

pub type Stride = Int where 1 <= it <= 1 << 36

// How one array of records is spaced and permuted.
pub data Grid { record_bytes: Stride, row_bytes: Stride, swizzle: Swizzle = Swizzle {} }

// A field is `offset` bytes into each record of the array that starts at `base`.
pub data Place { base: Size, grid: Grid, offset: Size }

// There's a place for each of the tile's fields, in order.
pub data Layout { places: List<Place>, bytes: Size }

pub fn Place.address(self, cell: Cell) -> Int {
  claim never panics
  claim result >= 0

  slot = @grid.swizzle.slot(cell.row, cell.column)
  @base + cell.row * @grid.row_bytes + slot * @grid.record_bytes + @offset
}

// The places of some fields. `in_grid` is for those of an array at address 0, and saves a search
// from listing them for every grid that it tries.
pub type Places = listed([Place]) | in_grid(grid: Grid, offsets: [Size])

pub spec fn Places.list(self) -> [Place] {
  match self {
    :listed(places) => places
    :in_grid(grid, offsets) => offsets.map(offset => Place { base: 0, grid, offset })
  }
}

pub inline fn Places.place(self, at: Size) -> Place {
  proved require at < @list().size
  claim result == @list()[at]

  match self {
    :listed(places) => places[at]
    :in_grid(grid, offsets) => Place { base: 0, grid, offset: offsets[at] }
  }
}

// The numbers in a field's formula, which count either bytes or elements.
pub data Mapping { start: Int, row_stride: Stride, record_stride: Stride, swizzle: Swizzle }

pub fn Place.in_bytes(self) -> Mapping {
  Mapping {
    start: @base + @offset,
    row_stride: @grid.row_bytes,
    record_stride: @grid.record_bytes,
    swizzle: @grid.swizzle,
  }
}

// Counts in elements of this size, which gives indexes for a typed pointer. Returns none if an
// element lies between two indexes, as one of 12 bytes can.
pub fn Place.in_elements(self, size: problem.Count, tile: Tile) -> Mapping? {
  require size <= @grid.record_bytes <= @grid.row_bytes

  start = @base + @offset
  if start % size != 0 { return none }

  // The stride of a lone row or column is only ever multiplied by 0, so it needn't be whole.
  if tile.columns > 1 and @grid.record_bytes % size != 0 { return none }
  if tile.rows > 1 and @grid.row_bytes % size != 0 { return none }
  Mapping {
    start: start / size,
    row_stride: @grid.row_bytes / size,
    record_stride: @grid.record_bytes / size,
    swizzle: @grid.swizzle,
  }
}

pub fn Grid.has_room_for(self, tile: Tile) -> Bool {
  @swizzle.slots_needed(tile.rows, tile.columns) * @record_bytes <= @row_bytes
}

// Fields that are laid out as in a C struct.
pub data Record { offsets: List<Size>, bytes: Stride, alignment: problem.Count }

pub spec fn rounded_up(bytes: Int, alignment: Int) -> Int {
  claim if bytes >= 0 and alignment > 0 {
    result % alignment == 0 and bytes <= result < bytes + alignment
  }

  if alignment <= 0 or bytes % alignment == 0 {
    bytes
  } else {
    bytes - bytes % alignment + alignment
  }
}

// Each field starts at the first aligned offset after the one before it.
pub spec fn offset_in(fields: [Field], at: Int) -> Int {
  claim result >= 0

  if not 0 < at < fields.size { return 0 }
  rounded_up(offset_in(fields, at - 1) + fields[at - 1].bytes, fields[at].alignment())
}

pub spec fn end_of(fields: [Field]) -> Int {
  last = fields.last() else return 0
  offset_in(fields, fields.size - 1) + last.bytes
}

pub spec fn alignment_of(fields: [Field]) -> Int {
  claim 1 <= result <= problem.max_count and result.is_power_of_two()

  last = fields.last() else return 1
  max(alignment_of(fields[..fields.size - 1]), last.alignment())
}

pub spec fn Record.is_of(self, fields: [Field]) -> Bool {
  @offsets.size == fields.size
    and (every at, offset in @offsets { offset == offset_in(fields, at) })
    and @alignment == alignment_of(fields)
    and @bytes == rounded_up(end_of(fields), alignment_of(fields))
}

pub fn Record.of(fields: [Field]) -> Record {
  require not fields.is_empty()
  claim result.is_of(fields)

  var offsets = List<Size>(), end = 0, alignment = 1
  for at, field in fields {
    invariant offsets.size == at
      and every done, offset in offsets { offset == offset_in(fields, done) }
    invariant end == if at == 0 { 0 } else { offset_in(fields, at - 1) + fields[at - 1].bytes }
    invariant alignment == alignment_of(fields[..at])

    offset = end.round_up(field.alignment())
    offsets.push(offset)
    end = offset + field.bytes
    alignment = max(alignment, field.alignment())
  }

  Record { offsets, bytes: end.round_up(alignment), alignment }
}

// Returns what a programmer would write without this tool: one array of whole records.
pub fn plain(tile: Tile) -> Layout {
  claim sound(result, tile)

  record = Record.of(tile.fields)
  grid = Grid { record_bytes: record.bytes, row_bytes: record.bytes * tile.columns }
  places = record.offsets.map(offset => Place { base: 0, grid, offset })
  bytes: Size = grid.row_bytes * tile.rows
  prove every at, place in places { holds(place, tile.fields[at], tile, bytes) } by {
    plain_field_is_held(tile, record, place, at, bytes)
  }

  prove every later in 0..places.size {
    every earlier in 0..later {
      precedes(places[earlier], tile.fields[earlier], places[later], tile)
    }
  } by {
    fields_keep_their_order(tile.fields, earlier, later)
  }

  Layout { places, bytes }
}

// Checks the strides and offsets alone, so its cost doesn't grow with the rows and columns. The
// lemmas below say what follows for every element.
pub fn Layout.is_sound(self, tile: Tile) -> Bool {
  claim result == sound(self, tile)

  if @places.size != tile.fields.size { return false }
  @places.size.all_below(a => {
    holds(@places[a], tile.fields[a], tile, @bytes)
      and a.all_below(b => precedes(@places[b], tile.fields[b], @places[a], tile))
  })
}

pub spec fn sound(layout: Layout, tile: Tile) -> Bool {
  layout.places.size == tile.fields.size and every a in 0..layout.places.size {
    holds(layout.places[a], tile.fields[a], tile, layout.bytes) and every b in 0..a {
      precedes(layout.places[b], tile.fields[b], layout.places[a], tile)
    }
  }
}

// The field fits in its record, the records in their row, and the rows in the layout, all aligned.
fn holds(place: Place, field: Field, tile: Tile, bytes: Size) -> Bool {
  alignment = field.alignment()
  place.offset + field.bytes <= place.grid.record_bytes
    and place.grid.has_room_for(tile)
    and place.base + tile.rows * place.grid.row_bytes <= bytes
    and place.base % alignment == 0
    and place.offset % alignment == 0
    and place.grid.record_bytes % alignment == 0
    and place.grid.row_bytes % alignment == 0
}

// Either the field's whole array comes before the later one's, or it's earlier in the same record.
fn precedes(place: Place, field: Field, later: Place, tile: Tile) -> Bool {
  place.base + tile.rows * place.grid.row_bytes <= later.base
    or (place.base == later.base
      and place.grid == later.grid
      and place.offset + field.bytes <= later.offset)
}

// One field of one record.
pub data Element { field: Size, cell: Cell }

pub spec fn is_in(tile: Tile, element: Element) -> Bool {
  element.field < tile.fields.size
    and element.cell.row < tile.rows
    and element.cell.column < tile.columns
}

pub proof fn elements_never_overlap(layout: Layout, tile: Tile, a: Element, b: Element) {
  require sound(layout, tile), is_in(tile, a), is_in(tile, b), a != b

  spec a_start = layout.places[a.field].address(a.cell)
  spec b_start = layout.places[b.field].address(b.cell)
  claim a_start + tile.fields[a.field].bytes <= b_start
    or b_start + tile.fields[b.field].bytes <= a_start

  a_place = layout.places[a.field]
  b_place = layout.places[b.field]
  grid = a_place.grid
  ends_in_its_row(a_place, tile.fields[a.field], tile, layout.bytes, a.cell)
  ends_in_its_row(b_place, tile.fields[b.field], tile, layout.bytes, b.cell)

  // Within one array, they differ in their row, in their slot, or else in their offset.
  multiples_are_apart(a.cell.row, b.cell.row, grid.row_bytes)
  swizzle.keeps_columns_apart(grid.swizzle, a.cell.row, a.cell.column, b.cell.column)
  multiples_are_apart(
    grid.swizzle.slot(a.cell.row, a.cell.column),
    grid.swizzle.slot(b.cell.row, b.cell.column),
    grid.record_bytes,
  )
}

pub proof fn elements_are_aligned_and_inside(layout: Layout, tile: Tile, element: Element) {
  require sound(layout, tile), is_in(tile, element)

  spec place = layout.places[element.field]
  spec field = tile.fields[element.field]
  claim 0 <= place.address(element.cell) <= layout.bytes - field.bytes
  claim place.address(element.cell) % field.alignment() == 0

  ends_in_its_row(place, field, tile, layout.bytes, element.cell)
}

proof fn ends_in_its_row(place: Place, field: Field, tile: Tile, bytes: Size, cell: Cell) {
  require holds(place, field, tile, bytes), cell.row < tile.rows, cell.column < tile.columns

  spec row_start = place.base + cell.row * place.grid.row_bytes
  claim place.base <= row_start <= place.address(cell)
  claim place.address(cell) + field.bytes <= row_start + place.grid.row_bytes
  claim row_start + place.grid.row_bytes <= place.base + tile.rows * place.grid.row_bytes

  swizzle.stays_in_row(place.grid.swizzle, tile.rows, tile.columns, cell.row, cell.column)
}

proof fn multiples_are_apart(a: Int, b: Int, stride: Stride) {
  claim if a < b { a * stride + stride <= b * stride }
  claim if b < a { b * stride + stride <= a * stride }
}

pub proof fn records_never_overlap(place: Place, tile: Tile, a: Cell, b: Cell) {
  require place.grid.has_room_for(tile), a != b
  require a.row < tile.rows, a.column < tile.columns, b.row < tile.rows, b.column < tile.columns
  claim place.address(a) + place.grid.record_bytes <= place.address(b)
    or place.address(b) + place.grid.record_bytes <= place.address(a)

  grid = place.grid
  swizzle.stays_in_row(grid.swizzle, tile.rows, tile.columns, a.row, a.column)
  swizzle.stays_in_row(grid.swizzle, tile.rows, tile.columns, b.row, b.column)
  swizzle.keeps_columns_apart(grid.swizzle, a.row, a.column, b.column)
}

// The other side of `ends_in_its_row`: room is only refused if a record would leave its row. Pairs
// of terms are left out, since two can cancel, and are then tried as the one term that remains.
pub proof fn room_is_never_wasted(grid: Grid, tile: Tile) {
  require grid.swizzle.second == Term {}, not grid.has_room_for(tile)
  claim any cell: Cell {
    cell.row < tile.rows
      and cell.column < tile.columns
      and (grid.swizzle.slot(cell.row, cell.column) + 1) * grid.record_bytes > grid.row_bytes
  }

  swizzle.fills_the_row(grid.swizzle, tile.rows, tile.columns)
}

// In a C struct, each field is aligned and ends within the record.
pub proof fn field_is_in_record(fields: [Field], at: Int) {
  require 0 <= at < fields.size
  claim offset_in(fields, at) + fields[at].bytes <= end_of(fields)
  decreases fields.size - at

  if at + 1 < fields.size { field_is_in_record(fields, at + 1) }
}

pub proof fn field_is_aligned(fields: [Field], at: Int) {
  require 0 <= at < fields.size
  claim offset_in(fields, at) % fields[at].alignment() == 0
  claim fields[at].alignment() <= alignment_of(fields)

  if at + 1 < fields.size { field_is_aligned(fields[..fields.size - 1], at) }
}

proof fn fields_keep_their_order(fields: [Field], earlier: Int, later: Int) {
  require 0 <= earlier < later < fields.size
  claim offset_in(fields, earlier) + fields[earlier].bytes <= offset_in(fields, later)

  if earlier + 1 < later { fields_keep_their_order(fields, earlier, later - 1) }
}

proof fn plain_field_is_held(tile: Tile, record: Record, place: Place, at: Int, bytes: Size) {
  require record.is_of(tile.fields), 0 <= at < tile.fields.size
  require place.base == 0, place.offset == record.offsets[at], place.grid.swizzle == Swizzle {}
  require place.grid.record_bytes == record.bytes,
    place.grid.row_bytes == record.bytes * tile.columns
  require bytes == place.grid.row_bytes * tile.rows
  claim holds(place, tile.fields[at], tile, bytes)

  alignment = tile.fields[at].alignment()
  field_is_in_record(tile.fields, at)
  field_is_aligned(tile.fields, at)
  problem.smaller_power_divides(alignment, record.alignment)
  problem.divides_in_turn(alignment, record.bytes, place.grid.row_bytes)
  prove place.grid.swizzle.slots_needed(tile.rows, tile.columns) == tile.columns
}
