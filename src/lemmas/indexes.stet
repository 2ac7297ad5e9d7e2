// Lemmas that tie an address in `idx` alone to the row and column at which it was measured.
import ../layout { Mapping, Place }
import ../problem { Extent, Index, Problem }
import ../rules { flat_position, tile_position }
import ../swizzle
import ../tried { cell_of }

// In a tried layout of a folded array, each record has a cell in the tile, and is found there.
pub proof fn records_are_found(folded: Problem, size: Extent, places: [Place]) {
  spec width = folded.tile.columns

  require tried.is_listed(size, width), folded.tile.rows == (size + width - 1) / width
  require tried.is_layout(folded, places)

  claim rules.finds_every_record(places, size, folded.tile)

  swizzles_stay_in_the_width(folded, places)
  prove every place in places {
    every idx: Index {
      if idx < size {
        flat_position(place.in_bytes(), width, idx) == place.address(cell_of(idx, width))
      }
    }
  } by {
    if idx < size { record_is_found(place.in_bytes(), size, width, idx) }
  }
}

pub proof fn swizzles_stay_in_the_width(given: Problem, places: [Place]) {
  require tried.is_layout(given, places)
  decreases places.size

  spec bits = (given.tile.columns - 1).bit_width()
  claim every place in places { place.grid.swizzle.stays_below(bits) }

  prove every cut in 0..places.size {
    if tried.ends_with_array(given, places, cut) and tried.is_layout(given, places[..cut]) {
      every place in places { place.grid.swizzle.stays_below(bits) }
    }
  } by {
    swizzles_stay_in_the_width(given, places[..cut])
    prove places[cut].grid.swizzle.stays_below(bits)
  }
}

pub proof fn record_is_found(mapping: Mapping, size: Extent, width: Extent, idx: Index) {
  spec shift = (width - 1).bit_width()

  require tried.is_listed(size, width), idx < size, mapping.swizzle.stays_below(shift)

  claim flat_position(mapping, width, idx) == tile_position(mapping, cell_of(idx, width))

  // At the array's own width, every record is in row 0. Any other width is a power of two.
  if width != size {
    prove width == 1 << shift
    swizzle.keys_leave_the_row_alone(mapping.swizzle, shift, idx)
  }
}
