// Lemmas that let the search stop early: no tried layout is below the floor, or smaller than its
// tile, packed.
import ../layout { Place }
import ../problem { Field, Problem, bytes_of }
import ../rules { total_waits }
import ../traffic { Traffic, is_traffic_of }
import ../tried { ends_with_array, is_layout, size_of }
import ./floors

pub spec fn floor_from(flows: [Frozen<Traffic>], field: Int) -> Int {
  flows.sum(flow => if flow.load.first_field >= field { flow.floor } else { 0 })
}

pub spec fn packed_bytes(given: Problem, fields: [Field]) -> Int {
  given.tile.rows * given.tile.columns * bytes_of(fields)
}

pub proof fn nothing_beats_the_bounds(given: Problem, flows: [Frozen<Traffic>]) {
  require is_traffic_of(flows, given)
  claim floor_from(flows, given.tile.fields.size) == 0
  claim every places: List<Place> {
    if places.size == given.tile.fields.size and is_layout(given, places) {
      tried.waits_of(given, places) >= floor_from(flows, 0)
        and size_of(places, given.tile) >= packed_bytes(given, given.tile.fields)
    }
  } by {
    later_fields_add_their_floor(given, flows, places, 0, flows.size)
    layout_holds_its_data(given, places)
  }
}

// Of the first `count` reads, those of the fields from `cut` on wait at least for their floors.
pub proof fn later_fields_add_their_floor(
  given: Problem,
  flows: [Frozen<Traffic>],
  places: [Place],
  cut: Int,
  count: Int,
) {
  require is_traffic_of(flows, given), is_layout(given, places)
  require 0 <= cut <= places.size, 0 <= count <= flows.size

  spec before_cut = total_waits(given.reads[..count], places[..cut], given.memory)
  claim if cut == 0 { before_cut == 0 }
  claim total_waits(given.reads[..count], places, given.memory) - before_cut
    >= floor_from(flows[..count], cut) - floor_from(flows[..count], places.size)

  if count > 0 {
    flow = flows[count - 1]
    later_fields_add_their_floor(given, flows, places, cut, count - 1)
    if flow.load.first_field < places.size { read_reaches_its_floor(given, places, flow) }
  }
}

proof fn read_reaches_its_floor(given: Problem, places: [Place], flow: Traffic) {
  require given.is_valid(), given.reads.has(flow.statement), is_layout(given, places)
  require flow.load.first_field < places.size
  decreases places.size

  spec place = places[flow.load.first_field]
  claim rules.waits(flow.statement, place, flow.memory) >= flow.floor

  prove every cut in 0..places.size {
    if ends_with_array(given, places, cut) and is_layout(given, places[..cut]) {
      rules.waits(flow.statement, place, flow.memory) >= flow.floor
    }
  } by {
    if flow.load.first_field < cut {
      read_reaches_its_floor(given, places[..cut], flow)
    } else {
      last_array_suits(given, places, cut, flow)
      traffic.waits_only_grow(flow, place, 0)
    }
  }
}

proof fn last_array_suits(given: Problem, places: [Place], cut: Int, flow: Traffic) {
  require given.is_valid(), given.reads.has(flow.statement), ends_with_array(given, places, cut)
  require cut <= flow.load.first_field < places.size
  claim floors.suit(flow.starts, flow.load, places[flow.load.first_field])

  (load, first, end) = (flow.load, flow.load.first_field, flow.load.end_field)
  prove tried.is_inside(load, cut, places.size)
  prove rules.stays_contiguous(flow.statement, given.tile, places)
  traffic.starts_are_inside(flow, given.tile)
  traffic.starts_stand_for_steps(flow, given.tile, places)
  layout.field_is_in_record(given.tile.fields[cut..places.size], end - 1 - cut)
  floors.pieces_suit(
    flow.starts,
    load,
    given.tile.fields[first..end],
    places[first..end],
    given.tile,
  )
}

proof fn layout_holds_its_data(given: Problem, places: [Place]) {
  require is_layout(given, places), places.size <= given.tile.fields.size
  decreases places.size

  spec fields = given.tile.fields[..places.size]
  claim size_of(places, given.tile) >= packed_bytes(given, fields)

  prove every cut in 0..places.size {
    if ends_with_array(given, places, cut) and is_layout(given, places[..cut]) {
      size_of(places, given.tile) >= packed_bytes(given, fields)
    }
  } by {
    layout_holds_its_data(given, places[..cut])
    array_holds_its_data(given, places, cut)
    prove bytes_of(fields)
      == bytes_of(given.tile.fields[..cut]) + bytes_of(given.tile.fields[cut..places.size])
  }
}

proof fn array_holds_its_data(given: Problem, places: [Place], cut: Int) {
  require ends_with_array(given, places, cut), 0 <= cut < places.size <= given.tile.fields.size

  spec fields = given.tile.fields[cut..places.size]
  claim size_of(places, given.tile)
    >= size_of(places[..cut], given.tile) + packed_bytes(given, fields)

  grid = places[cut].grid
  record_holds_its_data(fields, fields.size - 1)
  prove grid.record_bytes >= bytes_of(fields)
  prove grid.row_bytes >= given.tile.columns * bytes_of(fields)
}

proof fn record_holds_its_data(fields: [Field], at: Int) {
  require 0 <= at < fields.size
  claim layout.offset_in(fields, at) + fields[at].bytes >= bytes_of(fields[..at + 1])

  if at > 0 { record_holds_its_data(fields, at - 1) }
}
