// Lemmas about joining arrays into layouts of the first fields of a tile.
part of wait_search

// The candidate is a tried layout of the first `end` fields, with its true waits and size.
pub spec fn is_scored(given: Problem, candidate: Candidate, end: Int) -> Bool {
  opaque

  places = candidate.layout.places
  places.size == end
    and tried.is_layout(given, places)
    and candidate.waits == waits_of(given, places)
    and candidate.layout.bytes == size_of(places, given.tile)
}

spec fn are_scored(given: Problem, kept: Front, end: Int) -> Bool {
  every candidate in kept.candidates { is_scored(given, candidate, end) }
}

spec fn matches(given: Problem, kept: Front, rival: [Place], most_waits: Int) -> Bool {
  waits_of(given, rival) > most_waits
    or kept.achieves(waits_of(given, rival), size_of(rival, given.tile))
}

// For every layout of the first `end` fields that's within both limits, the front has one that's no
// slower and no larger.
spec fn matches_all(given: Problem, kept: Front, end: Int, budget: Int, most_waits: Int) -> Bool {
  opaque

  every rival: List<Place> {
    if is_option(given, rival, end, budget) { matches(given, kept, rival, most_waits) }
  }
}

// The same, for just the layouts whose last array starts at `cut`.
spec fn matches_cut(
  given: Problem,
  kept: Front,
  cut: Int,
  end: Int,
  budget: Int,
  most_waits: Int,
) -> Bool {
  opaque

  every rival: List<Place> {
    if is_option_cut_at(given, rival, cut, end, budget) { matches(given, kept, rival, most_waits) }
  }
}

spec fn is_finished(given: Problem, kept: Front, end: Int, budget: Int, most_waits: Int) -> Bool {
  are_scored(given, kept, end) and matches_all(given, kept, end, budget, most_waits)
}

proof fn no_fields_cost_nothing(
  given: Problem,
  kept: Front,
  start: Candidate,
  budget: Int,
  most_waits: Int,
) {
  require start.layout.places.size == 0, start.layout.bytes == 0, start.waits == 0
  require kept.achieves(0, 0), every candidate in kept.candidates { candidate == start }
  claim is_finished(given, kept, 0, budget, most_waits)
}

proof fn waits_are_never_negative(given: Problem, places: [Place], reads: [Read]) {
  spec waits = rules.total_waits(reads, places, given.memory)
  claim if every statement in reads { statement.fits(given.tile) } { waits >= 0 }
  claim if places.size == 0 { waits == 0 }

  if reads.last() is some(last) {
    waits_are_never_negative(given, places, reads[..reads.size - 1])
    if last.fits(given.tile) and places.get(last.load.first_field) is some(place) {
      queues.waits_are_never_negative(last, given.tile, place, given.memory)
    }
  }
}

proof fn no_array_has_no_layouts(
  given: Problem,
  kept: Front,
  cut: Int,
  end: Int,
  budget: Int,
  most_waits: Int,
) {
  require not tried.can_be_array(given, cut, end)
  claim matches_cut(given, kept, cut, end, budget, most_waits)
}

proof fn cuts_stay_matched(
  given: Problem,
  before: Front,
  after: Front,
  cut: Int,
  end: Int,
  budget: Int,
  most_waits: Int,
) {
  require matches_cut(given, before, cut, end, budget, most_waits), after.improves_on(before)
  claim matches_cut(given, after, cut, end, budget, most_waits)
}

proof fn every_layout_has_a_cut(
  given: Problem,
  kept: Front,
  end: Int,
  budget: Int,
  most_waits: Int,
) {
  require end > 0, every cut in 0..end { matches_cut(given, kept, cut, end, budget, most_waits) }
  claim matches_all(given, kept, end, budget, most_waits)

  prove every rival: List<Place> {
    if is_option(given, rival, end, budget) { matches(given, kept, rival, most_waits) }
  }
}

spec fn base_after(head: Candidate, array: Array) -> Int {
  layout.rounded_up(head.layout.bytes, array.base_alignment())
}

// The front matches this head, followed by the array in this grid.
spec fn matches_join(
  kept: Front,
  head: Candidate,
  array: Array,
  grid: Grid,
  budget: Int,
  most_waits: Int,
) -> Bool {
  bytes = base_after(head, array) + array.bytes(grid)
  if array.tries(grid)
      and array.can_use(grid)
      and bytes <= budget
      and head.waits + array.waits(grid) <= most_waits {
    kept.achieves(head.waits + array.waits(grid), bytes)
  }
}

// The front has one that's no slower and no larger than this head and tail together, if they fit.
spec fn has_joined(
  kept: Front,
  head: Candidate,
  tail: Candidate,
  array: Array,
  budget: Int,
) -> Bool {
  bytes = base_after(head, array) + tail.layout.bytes
  bytes > budget or kept.achieves(head.waits + tail.waits, bytes)
}

// After this head, the array can't matter if it has more than `most_tail_waits`.
spec fn is_enough(
  most_tail_waits: Int,
  kept: Front,
  head: Candidate,
  array: Array,
  most_waits: Int,
) -> Bool {
  head.waits + most_tail_waits >= most_waits
    or kept.achieves(head.waits + most_tail_waits, base_after(head, array) + array.least_bytes())
}

// If a layout's first arrays are swapped for ones that are no worse, it's no worse as a whole.
proof fn best_heads_are_enough(
  given: Problem,
  flows: [Frozen<Traffic>],
  heads: Front,
  kept: Front,
  array: Array,
  budget: Int,
  most_total_waits: Int,
) {
  spec cut = array.first_field
  spec end = array.end_field()
  spec most_head_waits = most_total_waits - bounds.floor_from(flows, cut)
  spec most_waits = most_total_waits - bounds.floor_from(flows, end)

  require array.given == given,
    is_traffic_of(flows, given),
    matches_all(given, heads, cut, budget, most_head_waits)
  require every head in heads.candidates {
    every grid: Grid { matches_join(kept, head, array, grid, budget, most_waits) }
  }

  claim matches_cut(given, kept, cut, end, budget, most_waits)

  prove every rival: List<Place> {
    if is_option_cut_at(given, rival, cut, end, budget) { matches(given, kept, rival, most_waits) }
  } by {
    grid = rival[cut].grid
    earlier = rival[..cut]
    array_search.placed_array_is_tried(array, rival, grid)
    array_search.placed_array_adds_up(array, rival, grid)
    bounds.later_fields_add_their_floor(given, flows, rival, cut, flows.size)
    prove waits_of(given, rival) - waits_of(given, earlier) >= most_waits - most_head_waits
    prove matches(given, heads, earlier, most_head_waits)
    prove every head in heads.candidates {
      if head.waits <= waits_of(given, earlier)
          and head.layout.bytes <= size_of(earlier, given.tile) {
        matches(given, kept, rival, most_waits)
      }
    } by {
      prove matches_join(kept, head, array, grid, budget, most_waits)
    }
  }
}

// A grid that the array's search left out is over a limit, or beaten by one that it returned, or
// beaten by what had been reached already.
proof fn tails_are_enough(
  kept: Front,
  head: Candidate,
  tails: [Candidate],
  array: Array,
  budget: Int,
  most_waits: Int,
  lowest_base: Int,
  most_tail_waits: Int,
) {
  require lowest_base <= base_after(head, array),
    is_enough(most_tail_waits, kept, head, array, most_waits)
  require every grid: Grid {
    not array.tries(grid) or array.covers(tails, grid, budget - lowest_base, most_tail_waits)
  }

  require every tail in tails { has_joined(kept, head, tail, array, budget) }
  claim every grid: Grid { matches_join(kept, head, array, grid, budget, most_waits) }

  prove every grid: Grid {
    if array.tries(grid) { matches_join(kept, head, array, grid, budget, most_waits) }
  } by {
    array_search.padding_only_adds_bytes(array, grid)
  }
}

proof fn joined_is_scored(
  given: Problem,
  head: Candidate,
  tail: Candidate,
  whole: Candidate,
  array: Array,
  base: Size,
) {
  require array.given == given,
    given.is_valid(),
    tried.can_be_array(given, array.first_field, array.end_field())
  require is_scored(given, head, array.first_field),
    array.is_scored(tail),
    base == base_after(head, array)
  require is_join(whole, head, tail, base)
  claim is_scored(given, whole, array.end_field())

  places = whole.layout.places
  array_search.moved_candidate_is_placed(array, tail, head.layout.places, places, base)
  array_search.placed_array_is_tried(array, places, tail.layout.places[0].grid)
  array_search.placed_array_adds_up(array, places, tail.layout.places[0].grid)
}

pub proof fn first_array_is_scored(given: Problem, found: Candidate, array: Array) {
  require array.given == given, given.is_valid(), tried.can_be_array(given, 0, array.end_field())
  require array.first_field == 0, array.is_scored(found)
  claim is_scored(given, found, array.end_field())

  // It's the same as that array after an empty head.
  empty = Candidate { layout: Layout { places: [], bytes: 0 }, waits: 0 }
  waits_are_never_negative(given, empty.layout.places, given.reads)
  joined_is_scored(given, empty, found, found, array, 0)
}

spec fn is_join(whole: Candidate, head: Candidate, tail: Candidate, base: Size) -> Bool {
  whole.layout.places
      == head.layout.places + tail.layout.places.map(place => Place { ..place, base })
    and whole.layout.bytes == base + tail.layout.bytes
    and whole.waits == head.waits + tail.waits
}
