import random
import ./model

fn tile_of(sizes: [Int]) -> Tile {
  Tile { rows: 3, columns: 5, fields: sizes.map(bytes => Field { name: "f", bytes }) }
}

test "the plain layout is an array of C structs" {
  tile = tile_of([1, 4, 2])
  layout = plain(tile)
  expect layout.places.map(place => place.address(Cell { row: 2, column: 1 })) == [132, 136, 140]
  expect layout.bytes == 180
  expect layout.is_sound(tile)
}

test "the check refuses each way to spoil a layout" {
  tile = tile_of([4, 4, 2])
  grid = Grid { record_bytes: 12, row_bytes: 72 }
  apart = Place { base: 240, grid: Grid { record_bytes: 4, row_bytes: 26 }, offset: 0 }
  var layout = Layout {
    places: [Place { base: 0, grid, offset: 0 }, Place { base: 0, grid, offset: 4 }, apart],
    bytes: 330,
  }

  expect layout.is_sound(tile)
  match each(0..12) {
    0 => layout.bytes = 317
    1 => layout.places[1].offset = 0
    2 => layout.places[1].offset = 6
    3 => layout.places[1].offset = 12
    4 => layout.places[1].grid.swizzle.first = Term { bits: 1 }
    5 => layout.places[2].base = 214
    6 => layout.places[2].base = 241
    7 => layout.places[2].grid.row_bytes = 18
    8 => layout.places[2].grid.row_bytes = 27
    9 => layout.places[2].grid.record_bytes = 5
    10 => layout.places[2].grid.swizzle.second = Term { bits: 2 }
    else => layout.places.truncate(2)
  }

  expect not layout.is_sound(tile)
}

test "a swizzle has room just when every record stays in its row" (seed: u32) {
  var rng = random.new(seed)
  for _ in 0..20 {
    tile = Tile { rows: 1 + rng.below(20), columns: 1 + rng.below(40), fields: [] }
    is_spread = rng.below(2) == 0
    first = Term { row_bit: rng.below(4), column_bit: rng.below(4), bits: rng.below(4), is_spread }
    row_bytes = 2 * tile.columns + rng.below(32)
    grid = Grid { record_bytes: 2, row_bytes, swizzle: Swizzle { first } }
    expect grid.has_room_for(tile) == model.keeps_records_in_their_rows(tile, grid)
  }
}

test "a place has indexes just when every address is a multiple of the size" (seed: u32) {
  var rng = random.new(seed)
  for _ in 0..50 {
    tile = Tile { rows: 1 + rng.below(3), columns: 1 << rng.below(3), fields: [] }
    size = [1, 3, 4, 6, 12][rng.below(5)]
    step = model.alignment_of(size)
    record_bytes = size + step * rng.below(4)
    row_bytes = tile.columns * record_bytes + step * rng.below(4)
    first = Term { bits: rng.below(tile.columns.bit_width()) }
    grid = Grid { record_bytes, row_bytes, swizzle: Swizzle { first } }
    place = Place { base: step * rng.below(4), grid, offset: step * rng.below(4) }
    if place.in_elements(size, tile) is some(counted) {
      expect indexes(counted, tile).map(index => index * size) == addresses(place, tile)
    } else {
      expect addresses(place, tile).any(address => address % size != 0)
    }
  }
}

fn addresses(place: Place, tile: Tile) -> List<Int> {
  List.filled_by(
    tile.rows * tile.columns,
    at => model.address(place, at / tile.columns, at % tile.columns),
  )
}

fn indexes(counted: Mapping, tile: Tile) -> List<Int> {
  List.filled_by(tile.rows * tile.columns, at => {
    (row, column) = (at / tile.columns, at % tile.columns)
    slot = model.slot(counted.swizzle, row, column)
    counted.start + row * counted.row_stride + slot * counted.record_stride
  })
}

test "a start can be a whole number of elements when its base and offset aren't" {
  place = Place { base: 16, grid: Grid { record_bytes: 24, row_bytes: 120 }, offset: 8 }
  expect place.in_elements(12, tile_of([12]))
    == Mapping { start: 2, row_stride: 10, record_stride: 2, swizzle: Swizzle {} }
}
