// Finds how small an array can be. That only depends on which grids keep its loads whole, so no
// waits are counted.
part of array_search

pub spec fn Array.offers(self, grid: Grid) -> Bool { @tries(grid) and @can_use(grid) }

pub spec fn Array.can_take(self, bytes: Int) -> Bool {
  any grid: Grid { @offers(grid) and @bytes(grid) == bytes }
}

// Either the grid is of no use within the budget, or it's no smaller than `least`.
pub spec fn Array.is_no_smaller(self, grid: Grid, least: Int?, budget: Int) -> Bool {
  not @offers(grid) or @bytes(grid) > budget or (least is some(bytes) and bytes <= @bytes(grid))
}

// Returns none if no grid that's tried and can be used is within the budget.
pub fn Array.smallest_size(self, budget: Int) -> Int? {
  claim if result is some(bytes) { @can_take(bytes) and bytes <= budget }
  claim every grid: Grid { @is_no_smaller(grid, result, budget) }

  // Most runs of fields fail this, so it comes before any stage is set up.
  if @unpadded_bytes() > budget { return none }
  firsts = @first_stages()
  var least: Int? = none
  for at, first in firsts {
    invariant every done in firsts[..at] { @bounds_walk(least, done, budget) }

    least = @smallest_from(first, least else budget) else continue
  }

  least
}

fn Array.smallest_from(self, first: Stage, budget: Int) -> Int? {
  proved require @is_stage(first)
  claim if result is some(bytes) { @can_take(bytes) and bytes <= budget }
  claim @bounds_walk(result, first, budget)

  var suspects = List<Suspect>(), next: Stage? = first
  while next is some(stage) {
    invariant @offers_none_before(first, next)

    bytes = stage.padded.row_bytes * @tile.rows
    if bytes > budget { return none }
    if @has_usable_grid(stage, edit suspects) { return bytes }
    next = @stage_after(stage)
  }

  none
}

fn Array.has_usable_grid(self, stage: Stage, edit suspects: List<Suspect>) -> Bool {
  proved require @is_stage(stage)
  claim if result { @can_take(@bytes(stage.padded)) }
  claim every grid: Grid { result or not (is_in_stage(grid, stage) and @offers(grid)) }

  swizzles = @swizzles(stage)
  proof swizzles_make_the_stage(self, stage, swizzles)
  for at, permutation in swizzles {
    invariant every done in swizzles[..at] { not @can_use(with_swizzle(stage.padded, done)) }

    grid = Grid { ..stage.padded, swizzle: permutation }
    if @is_usable(grid, edit suspects) { return true }
  }

  false
}
