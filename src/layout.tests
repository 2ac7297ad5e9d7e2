import random
import ./model

fn tile_of(sizes: [Int]) -> Tile {
  Tile { rows: 3, columns: 5, fields: sizes.map(bytes => Field { name: "f", bytes }) }
}

test "the plain layout is an array of C structs" {
  tile = tile_of([1, 4, 2])
  layout = plain(tile)
  expect layout.places.map(place => place.address(Cell { row: 2, column: 1 })) == [132, 136, 140]
  expect layout.bytes == 180
  expect layout.is_sound(tile)
}

test "the check refuses each way to spoil a layout" {
  tile = tile_of([4, 4, 2])
  grid = Grid { record_bytes: 12, row_bytes: 72 }
  apart = Place { base: 240, grid: Grid { record_bytes: 4, row_bytes: 26 }, offset: 0 }
  var layout = Layout {
    places: [Place { base: 0, grid, offset: 0 }, Place { base: 0, grid, offset: 4 }, apart],
    bytes: 330,
  }

  expect layout.is_sound(tile)
  match each(0..12) {
    0 => layout.bytes = 317
    1 => layout.places[1].offset = 0
    2 => layout.places[1].offset = 6
    3 => layout.places[1].offset = 12
    4 => layout.places[1].grid.swizzle.first = Term { bits: 1 }
    5 => layout.places[2].base = 214
    6 => layout.places[2].base = 241
    7 => layout.places[2].grid.row_bytes = 18
    8 => layout.places[2].grid.row_bytes = 27
    9 => layout.places[2].grid.record_bytes = 5
    10 => layout.places[2].grid.swizzle.second = Term { bits: 2 }
    else => layout.places.truncate(2)
  }

  expect not layout.is_sound(tile)
}

test "a swizzle has room just when every record stays in its row" (seed: u32) {
  var rng = random.new(seed)
  for _ in 0..20 {
    tile = Tile { rows: 1 + rng.below(20), columns: 1 + rng.below(40), fields: [] }
    is_spread = rng.below(2) == 0
    first = Term { row_bit: rng.below(4), column_bit: rng.below(4), bits: rng.below(4), is_spread }
    row_bytes = 2 * tile.columns + rng.below(32)
    grid = Grid { record_bytes: 2, row_bytes, swizzle: Swizzle { first } }
    expect grid.has_room_for(tile) == model.keeps_records_in_their_rows(tile, grid)
  }
}
