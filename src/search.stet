// Finds the best layout of a whole tile, or says why there's none.
import ./front { Candidate }
import ./layout { Layout }
import ./problem { Problem }
import ./promise { has_layout_of, has_none_below, is_answer, is_unbeaten }
import ./refusal { NoLayout }
import ./shortcuts
import ./size_search { smallest_size }
import ./traffic { Traffic, flows_of, is_traffic_of }
import ./wait_search

pub fn best_layout(given: Problem) -> Candidate {
  proved require given.is_valid()
  claim if succeeds { is_answer(given, result) }
  claim if succeeds { is_unbeaten(given, result) } else { is_unbeaten(given, none) }

  // The size that's suggested is that of a tried layout, and none is smaller.
  claim if fails :over_budget(smallest) {
    has_layout_of(given, smallest) and has_none_below(given, smallest)
  }

  claim if fails :wide_reads_clash or fails :wide_read_has_gap { has_none_below(given, none) }

  flows = flows_of(given)
  best_fit(given, flows, none) else {
    fail if smallest_size(given, flows, Int.max_value()) is some(bytes) {
      NoLayout.over_budget(bytes)
    } else {
      refusal.why_no_size_would_do(given)
    }
  }
}

// Returns none if no layout is within the budget, and may if they're all worse than `to_match`,
// which is the best that's been found elsewhere.
pub fn best_fit(given: Problem, flows: [Frozen<Traffic>], to_match: Candidate?) -> Candidate? {
  proved require is_traffic_of(flows, given)
  claim if result is some(best) { is_answer(given, best) }
  claim if result is none { is_unbeaten(given, to_match) } else { is_unbeaten(given, result) }

  budget = shortcuts.budget_to_match(given, flows, to_match)
  most_waits = to_match?.waits else Int.max_value()
  best = shortcuts.ideal_plain(given, flows) else try searched(given, flows, budget, most_waits)

  // A layout that's over either bound can't match, and may not even be this tile's best.
  if best.waits > most_waits or best.layout.bytes > budget { return none }
  check_safety(given, flows, best.layout)
  best
}

// The search for waits can take minutes to find that nothing fits, so that's asked first.
fn searched(given: Problem, flows: [Frozen<Traffic>], budget: Int, most_waits: Int) -> Candidate? {
  proved require is_traffic_of(flows, given)

  if smallest_size(given, flows, budget) is none { return none }
  wait_search.explore(given, flows, budget, most_waits).best_within(budget)
}

// Panics on a layout that would corrupt the user's data, whatever found it.
fn check_safety(given: Problem, flows: [Frozen<Traffic>], chosen: Layout) {
  proved require is_traffic_of(flows, given)
  claim promise.is_safe(given, chosen)

  if not chosen.is_sound(given.tile) { panic("the search chose an unsound layout") }
  if not flows.all(flow => flow.is_whole_in(chosen, given.tile)) {
    panic("the search chose a layout that breaks a wide read")
  }
}
