// Checks that an array can use a grid: that its records have room, and its loads stay whole.
part of array_search

// The load at `@flows[flow_at].starts[start_at]`, which an earlier grid broke. Most grids break the
// same few, so these are checked first.
data Suspect { flow_at: Size, start_at: Size }

fn Array.is_usable(self, grid: Grid, edit suspects: List<Suspect>) -> Bool {
  proved require @is_spaced(grid)
  claim result == @can_use(grid)

  if not grid.has_room_for(@tile) { return false }
  for suspect in suspects {
    flow = @flows[suspect.flow_at]
    if @find_broken(flow, [flow.starts[suspect.start_at]], grid) is not none { return false }
  }

  for flow_at, flow in @flows {
    if @find_broken(flow, flow.starts, grid) is some(start_at) {
      suspects.push(Suspect { flow_at, start_at })
      return false
    }
  }

  true
}

// Returns the position of the first of these starts whose load is split or misaligned.
fn Array.find_broken(self, flow: Traffic, starts: [Cell], grid: Grid) -> Int? {
  proved require @holds(flow), every start in starts { flow.starts.has(start) }
  proved require @is_spaced(grid)
  claim if result is not none { not @is_whole(flow, grid) }
  claim if result is none and starts == flow.starts { @is_whole(flow, grid) }

  (first, end) = (flow.load.first_field - @first_field, flow.load.end_field - @first_field)
  field = @tile.fields[first]
  if flow.load.bytes == field.bytes and flow.load.alignment <= field.alignment() {
    proof one_element_is_whole(self, flow, grid)
    return none
  }

  places = Places.in_grid(grid, @record.offsets[first..end])
  traffic.find_broken(flow.load, @tile.fields[first..end], places, starts)
}
