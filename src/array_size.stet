// Finds how small an array can be. That only depends on which grids keep its loads whole, so no
// waits are counted.
part of array_search

// Returns none if no grid that's tried and can be used is within the budget.
pub fn Array.smallest_size(self, budget: Int) -> Int? {
  packed = @smallest_with_records(@record.bytes, budget)
  if @record.bytes % @alignment == 0 { return packed }
  @smallest_with_records(@record.bytes.round_up(@alignment), packed else budget) else packed
}

// The load at `@reads[flow].starts[start]`, which an earlier grid broke. Most grids break the same
// few, so these are checked first.
data Suspect { flow: Size, start: Size }

fn Array.smallest_with_records(self, record_bytes: Int, budget: Int) -> Int? {
  var suspects = List<Suspect>()
  for padding in 0..@padding_period() by @record.alignment {
    padded = Grid { record_bytes, row_bytes: @tile.columns * record_bytes + padding }
    bytes = padded.row_bytes * @tile.rows
    if bytes > budget { return none }
    for xor_terms in 0..@most_terms(record_bytes, padding) + 1 {
      if @has_usable_swizzle(padded, xor_terms, edit suspects) { return bytes }
    }
  }

  none
}

fn Array.has_usable_swizzle(
  self,
  padded: Grid,
  xor_terms: Int,
  edit suspects: List<Suspect>,
) -> Bool {
  for permutation in @swizzles(padded.record_bytes, xor_terms) {
    if @is_usable(Grid { ..padded, swizzle: permutation }, edit suspects) { return true }
  }

  false
}

fn Array.is_usable(self, grid: Grid, edit suspects: List<Suspect>) -> Bool {
  if not grid.has_room_for(@tile) { return false }
  places = @places(grid)
  if suspects.any(suspect => @breaks(suspect, places)) { return false }
  flow = @reads.find_where(one => not @keeps_whole(one, places)) else return true
  var suspect = Suspect { flow, start: 0 }
  while not @breaks(suspect, places) { suspect.start += 1 }
  suspects.push(suspect)
  false
}

fn Array.breaks(self, suspect: Suspect, places: [Place]) -> Bool {
  flow = @reads[suspect.flow]
  (first, end) = (flow.load.first_field - @first_field, flow.load.end_field - @first_field)
  start = flow.starts[suspect.start]
  not traffic.is_whole_at(flow.load, @tile.fields[first..end], places[first..end], start)
}
