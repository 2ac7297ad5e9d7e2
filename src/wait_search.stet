// Searches a tile for the fewest waits, by trying every way to cut its record into arrays.
part lemmas/cuts

import ./array_search { Array }
import ./front { Candidate, Front }
import ./layout { Grid, Layout, Place }
import ./lemmas/bounds
import ./lemmas/queues
import ./problem { Problem, Read }
import ./rules
import ./traffic { Traffic, floor_from, is_traffic_of }
import ./tried { is_option, is_option_cut_at, size_of, waits_of }

// A load stays within one array, so the arrays' waits simply add up. That means each run of fields
// is searched once, rather than once for every way to lay out the others. Layouts with more
// than `most_waits` may be left out.
pub fn explore(given: Problem, flows: [Frozen<Traffic>], budget: Int, most_waits: Int) -> Front {
  proved require is_traffic_of(flows, given)
  claim is_finished(given, result, given.tile.fields.size, budget, most_waits)

  field_count = given.tile.fields.size
  slack = given.alignment()

  // `fronts[n]` has the layouts of the first n fields.
  var fronts = List.filled(field_count + 1, Front(slack))
  start = Candidate { layout: Layout { places: [], bytes: 0 }, waits: 0 }
  spec empty = start
  fronts[0].add(start)
  proof no_fields_cost_nothing(
    given,
    fronts[0],
    empty,
    budget,
    most_waits - bounds.floor_from(flows, 0),
  )
  for end in 1..field_count + 1 {
    invariant every done in 0..end {
      is_finished(given, fronts[done], done, budget, most_waits - bounds.floor_from(flows, done))
    }

    var reached = Front(slack)
    most_waits_here = most_waits - floor_from(flows, end)

    // Short runs come first. They're quick to search, and set a mark for the long ones to beat.
    for cut in reverse 0..end {
      invariant are_scored(given, reached, end)

      // No layout whose last array starts at a later cut can beat what's been reached.
      invariant every done in cut..end {
        matches_cut(given, reached, done, end, budget, most_waits_here)
      }

      array = Array.of(given, flows, cut, end) else {
        proof no_array_has_no_layouts(given, reached, cut, end, budget, most_waits_here)
        continue
      }

      spec before = reached
      extend(edit reached, fronts[cut].candidates, array, budget, most_waits_here)
      proof best_heads_are_enough(given, flows, fronts[cut], reached, array, budget, most_waits)
      prove every done in cut + 1..end {
        matches_cut(given, reached, done, end, budget, most_waits_here)
      } by {
        cuts_stay_matched(given, before, reached, done, end, budget, most_waits_here)
      }
    }

    proof every_layout_has_a_cut(given, reached, end, budget, most_waits_here)
    fronts[end] = reached
  }

  proof bounds.nothing_beats_the_bounds(given, flows)
  fronts[field_count]
}

// Adds the layouts that consist of one of the heads, followed by the array.
fn extend(edit reached: Front, heads: [Candidate], array: Array, budget: Int, most_waits: Int) {
  spec given = array.given
  spec end = array.end_field()
  proved require given.is_valid(), tried.can_be_array(given, array.first_field, end)
  proved require every head in heads { is_scored(given, head, array.first_field) }
  proved require are_scored(given, reached, end)
  claim are_scored(given, reached, end) and reached.improves_on(old reached)
  claim every head in heads {
    every grid: Grid { matches_join(reached, head, array, grid, budget, most_waits) }
  }

  bases = heads.map(head => head.layout.bytes.round_up(array.base_alignment()))
  prove every at, head in heads { bases[at] == base_after(head, array) }
  lowest_base = bases.min() else return

  // The array is of no use unless, after some head, it can stay within `most_waits` and match
  // what's been reached already.
  var most_tail_waits = -1
  for at, head in heads {
    invariant every done in heads[..at] {
      is_enough(most_tail_waits, reached, done, array, most_waits)
    }

    rival = reached.best_within(bases[at] + array.unpadded_bytes())
    most_tail_waits =
      max(most_tail_waits, min(most_waits, rival?.waits else most_waits) - head.waits)
  }

  tails = array.search(budget - lowest_base, most_tail_waits)
  for number, tail in tails {
    invariant are_scored(given, reached, end) and reached.improves_on(old reached)
    invariant every done in tails[..number] {
      every head in heads { has_joined(reached, head, done, array, budget) }
    }

    add_joined(edit reached, heads, bases, tail, proof_only(array), budget)
  }

  prove every head in heads {
    every grid: Grid { matches_join(reached, head, array, grid, budget, most_waits) }
  } by {
    tails_are_enough(reached, head, tails, array, budget, most_waits, lowest_base, most_tail_waits)
  }
}

fn add_joined(
  edit reached: Front,
  heads: [Candidate],
  bases: [Int],
  tail: Candidate,
  array: ProofOnly<Array>,
  budget: Int,
) {
  spec given = array.given
  spec end = array.end_field()
  proved require given.is_valid(), tried.can_be_array(given, array.first_field, end)
  proved require every head in heads { is_scored(given, head, array.first_field) }
  proved require bases.size == heads.size,
    every at, head in heads { bases[at] == base_after(head, array) }
  proved require are_scored(given, reached, end), array.is_scored(tail)
  claim are_scored(given, reached, end) and reached.improves_on(old reached)
  claim every head in heads { has_joined(reached, head, tail, array, budget) }

  for at, head in heads {
    if bases[at] + tail.layout.bytes > budget { continue }
    whole = joined(head, tail, bases[at])
    proof joined_is_scored(given, head, tail, whole, array, bases[at])
    reached.add(whole)
  }
}

fn joined(head: Candidate, tail: Candidate, base: Size) -> Candidate {
  claim is_join(result, head, tail, base)

  moved = tail.layout.places.map(place => Place { ..place, base })
  Candidate {
    layout: Layout { places: head.layout.places + moved, bytes: base + tail.layout.bytes },
    waits: head.waits + tail.waits,
    xor_terms: head.xor_terms + tail.xor_terms,
    arrays: head.arrays + tail.arrays,
  }
}
