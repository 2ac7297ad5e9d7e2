// Finds how small an array can be. That only depends on which grids keep its loads whole, so no
// waits are counted.
part of array_search

pub spec fn Array.offers(self, grid: Grid) -> Bool { @tries(grid) and @can_use(grid) }

pub spec fn Array.can_take(self, bytes: Int) -> Bool {
  any grid: Grid { @offers(grid) and @bytes(grid) == bytes }
}

// Either the grid is of no use within the budget, or it's no smaller than `least`.
pub spec fn Array.is_no_smaller(self, grid: Grid, least: Int?, budget: Int) -> Bool {
  not @offers(grid) or @bytes(grid) > budget or (least is some(bytes) and bytes <= @bytes(grid))
}

// Returns none if no grid that's tried and can be used is within the budget.
pub fn Array.smallest_size(self, budget: Int) -> Int? {
  claim if result is some(bytes) { @can_take(bytes) and bytes <= budget }
  claim every grid: Grid { @is_no_smaller(grid, result, budget) }

  packed = @smallest_with_records(@record.bytes, budget)
  if @record.bytes % @alignment == 0 { return packed }
  @smallest_with_records(@record.bytes.round_up(@alignment), packed else budget) else packed
}

// The load at `@flows[flow_at].starts[start_at]`, which an earlier grid broke. Most grids break the
// same few, so these are checked first.
data Suspect { flow_at: Size, start_at: Size }

fn Array.smallest_with_records(self, record_bytes: Int, budget: Int) -> Int? {
  proved require @tries_record(record_bytes)
  claim if result is some(bytes) { @can_take(bytes) and bytes <= budget }
  claim every grid: Grid {
    grid.record_bytes != record_bytes or @is_no_smaller(grid, result, budget)
  }

  var suspects = List<Suspect>()
  for padding in 0..@padding_period() by @record.alignment {
    invariant @offers_none_before(record_bytes, padding, 0)

    padded = Grid { record_bytes, row_bytes: @tile.columns * record_bytes + padding }
    bytes = padded.row_bytes * @tile.rows
    if bytes > budget { return none }
    for xor_terms in 0..@most_terms(record_bytes, padding) + 1 {
      invariant @offers_none_before(record_bytes, padding, xor_terms)

      if @has_usable_swizzle(padded, xor_terms, edit suspects) { return bytes }
    }

    proof no_stage_is_skipped(self, record_bytes, padding)
  }

  none
}

fn Array.has_usable_swizzle(
  self,
  padded: Grid,
  xor_terms: Int,
  edit suspects: List<Suspect>,
) -> Bool {
  proved require @is_stage(padded, xor_terms)
  claim if result { @can_take(@bytes(padded)) }
  claim every grid: Grid {
    result or not (is_in_stage(grid, padded, xor_terms) and @offers(grid))
  }

  proof stage_is_tried(self, padded, xor_terms)
  swizzles = @swizzles(padded.record_bytes, xor_terms)
  for at, permutation in swizzles {
    invariant every done in swizzles[..at] { not @can_use(with_swizzle(padded, done)) }

    grid = Grid { ..padded, swizzle: permutation }
    prove @tries(grid)
    if @is_usable(grid, edit suspects) { return true }
  }

  prove every grid: Grid {
    if is_in_stage(grid, padded, xor_terms) and @tries(grid) {
      swizzles.has(grid.swizzle) and grid == with_swizzle(padded, grid.swizzle)
    }
  }

  false
}

fn Array.is_usable(self, grid: Grid, edit suspects: List<Suspect>) -> Bool {
  proved require @is_spaced(grid)
  claim result == @can_use(grid)

  if not grid.has_room_for(@tile) { return false }
  places = @places(grid)
  if suspects.any(suspect => @breaks(suspect, places)) { return false }
  flow_at = @flows.find_where(flow => not @keeps_whole(flow, places)) else return true
  var suspect = Suspect { flow_at, start_at: 0 }
  while not @breaks(suspect, places) { suspect.start_at += 1 }
  suspects.push(suspect)
  false
}

fn Array.breaks(self, suspect: Suspect, places: [Place]) -> Bool {
  proved require places.size > 0
  claim if result and places == @places_in(places[0].grid) { not @can_use(places[0].grid) }

  flow = @flows[suspect.flow_at]
  (first, end) = (flow.load.first_field - @first_field, flow.load.end_field - @first_field)
  start = flow.starts[suspect.start_at]
  not traffic.is_whole_at(flow.load, @tile.fields[first..end], places[first..end], start)
}
