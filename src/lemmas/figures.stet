// Lemmas that let waits be counted in any sound layout, such as the plain one that's reported.
import ../layout { Element, Layout, sound }
import ../problem { Cell, Load, Tile, bytes_of }
import ../rules
import ../traffic { Traffic }
import ./floors

// The floor is what the bytes force: no layout beats it, whether or not that layout is tried.
pub proof fn no_layout_beats_the_floor(flow: Traffic, chosen: Layout, tile: Tile) {
  require sound(chosen, tile),
    flow.statement.fits(tile),
    rules.stays_contiguous(flow.statement, tile, chosen.places)
  claim flow.floor <= rules.waits(flow.statement, chosen.places[flow.load.first_field], flow.memory)

  sound_layouts_suit(flow, chosen, tile)
  traffic.waits_only_grow(flow, chosen.places[flow.load.first_field], 0)
}

pub proof fn sound_layouts_suit(flow: Traffic, chosen: Layout, tile: Tile) {
  require sound(chosen, tile),
    flow.statement.fits(tile),
    rules.stays_contiguous(flow.statement, tile, chosen.places)
  claim floors.suit(flow.starts, flow.load, chosen.places[flow.load.first_field])

  load = flow.load
  places = chosen.places[load.first_field..load.end_field]
  traffic.starts_are_inside(flow, tile)
  traffic.starts_stand_for_steps(flow, tile, chosen.places)

  prove every a in flow.starts {
    every b in flow.starts { floors.only_share_records(load, places[0], a, b) }
  } by {
    whole_loads_only_share_records(load, chosen, tile, a, b)
  }
}

proof fn whole_loads_only_share_records(load: Load, chosen: Layout, tile: Tile, a: Cell, b: Cell) {
  require sound(chosen, tile),
    load.fits(tile),
    load.can_start_at(a, tile),
    load.can_start_at(b, tile)

  spec fields = tile.fields[load.first_field..load.end_field]
  spec places = chosen.places[load.first_field..load.end_field]

  require floors.share_of(load) == bytes_of(fields)
  require rules.is_one_piece(load, fields, places, a), rules.is_one_piece(load, fields, places, b)

  claim floors.only_share_records(load, places[0], a, b)

  prove every i in 0..load.width {
    every j in 0..load.width {
      if a.row != b.row or a.column + i != b.column + j {
        floors.are_clear(load, places[0], a, i, b, j)
      }
    }
  } by {
    starts_outside_the_record(load, chosen, tile, a, i, b.right(j), fields.size)
    starts_outside_the_record(load, chosen, tile, b, j, a.right(i), fields.size)
  }
}

// Another record's first field can't start among the first `count` fields of this one.
proof fn starts_outside_the_record(
  load: Load,
  chosen: Layout,
  tile: Tile,
  start: Cell,
  record: Int,
  other: Cell,
  count: Int,
) {
  require sound(chosen, tile),
    load.fits(tile),
    load.can_start_at(start, tile),
    0 <= record < load.width

  spec fields = tile.fields[load.first_field..load.end_field]
  spec places = chosen.places[load.first_field..load.end_field]

  require rules.record_is_in_place(fields, places, start, record), 0 <= count <= fields.size
  require other.row < tile.rows, other.column < tile.columns, other != start.right(record)

  spec distance = places[0].address(other) - places[0].address(start) - record * bytes_of(fields)
  claim distance < 0 or distance >= bytes_of(fields[..count])

  if count > 0 {
    starts_outside_the_record(load, chosen, tile, start, record, other, count - 1)
    layout.elements_never_overlap(
      chosen,
      tile,
      Element { field: load.first_field, cell: other },
      Element { field: load.first_field + count - 1, cell: start.right(record) },
    )
  }
}
