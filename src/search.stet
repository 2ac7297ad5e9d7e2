// Finds the best layout of a whole tile, or says why there's none.
import ./array_search { Array }
import ./front { Candidate }
import ./lemmas/bounds
import ./problem { Problem }
import ./promise { has_layout_of, has_none_below, is_answer, is_unbeaten }
import ./refusal { NoLayout }
import ./size_search { smallest_size }
import ./traffic { Traffic, floor_from, flows_of, is_traffic_of }
import ./wait_search

pub fn best_layout(given: Problem) -> Candidate {
  proved require given.is_valid()
  claim if succeeds { is_answer(given, result) }
  claim if succeeds { is_unbeaten(given, result) } else { is_unbeaten(given, none) }

  // The size that's suggested is that of a tried layout, and none is smaller.
  claim if fails :over_budget(smallest) {
    has_layout_of(given, smallest) and has_none_below(given, smallest)
  }

  claim if fails :wide_reads_clash or fails :wide_read_has_gap { has_none_below(given, none) }

  flows = flows_of(given)
  best_fit(given, flows, none) else {
    fail if smallest_size(given, flows, Int.max_value()) is some(bytes) {
      NoLayout.over_budget(bytes)
    } else {
      refusal.why_no_size_would_do(given)
    }
  }
}

// Returns none if no layout is within the budget, and may if they're all worse than `to_match`.
pub fn best_fit(given: Problem, flows: [Frozen<Traffic>], to_match: Candidate?) -> Candidate? {
  proved require is_traffic_of(flows, given)
  claim if result is some(best) { is_answer(given, best) }
  claim if result is none { is_unbeaten(given, to_match) } else { is_unbeaten(given, result) }

  proof bounds.nothing_beats_the_bounds(given, flows)
  var budget = given.budget else Int.max_value()
  if to_match is some(mark) and mark.waits == floor_from(flows, 0) {
    budget = min(budget, mark.layout.bytes)
  }

  most_waits = to_match?.waits else Int.max_value()
  best = ideal_plain(given, flows) else {
    if smallest_size(given, flows, budget) is none { return none }
    try wait_search.explore(given, flows, budget, most_waits).best_within(budget)
  }

  if best.waits > most_waits or best.layout.bytes > budget { return none }
  if not best.layout.is_sound(given.tile) { panic("the search chose an unsound layout") }
  if not flows.all(flow => flow.is_whole_in(best.layout, given.tile)) {
    panic("the search chose a layout that breaks a wide read")
  }

  best
}

// Whether it's at the floor, in one array with no padding or XOR. Then nothing beats it, even in a
// tie.
pub fn is_ideal(given: Problem, flows: [Frozen<Traffic>], best: Candidate) -> Bool {
  proved require is_traffic_of(flows, given)
  claim if result {
    is_unbeaten(given, best) and best.layout.bytes <= bounds.data_bytes(given, given.tile.fields)
  }

  proof bounds.nothing_beats_the_bounds(given, flows)
  tile = given.tile
  best.waits == floor_from(flows, 0)
    and best.layout.bytes <= tile.rows * tile.columns * tile.fields.sum(field => field.bytes)
    and (best.xor_terms, best.arrays) == (0, 1)
}

// Returns the plain array of records, if it's ideal. `explore` would only come to it last.
fn ideal_plain(given: Problem, flows: [Frozen<Traffic>]) -> Candidate? {
  proved require is_traffic_of(flows, given)
  claim if result is some(plain) {
    wait_search.is_scored(given, plain, given.tile.fields.size)
      and is_unbeaten(given, plain)
      and plain.layout.bytes <= bounds.data_bytes(given, given.tile.fields)
  }

  array = try Array.of(given, flows, 0, given.tile.fields.size)
  plain = try array.plain_at_floor()
  proof wait_search.first_array_is_scored(given, plain, array)
  if is_ideal(given, flows, plain) { plain } else { none }
}
