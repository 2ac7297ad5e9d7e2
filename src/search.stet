// Finds the best layout of a whole tile, by trying every way to cut its record into arrays.
part lemmas/cuts, lemmas/sizes

import ./array_search { Array, is_traffic_of }
import ./front { Candidate, Front }
import ./layout { Grid, Layout, Place }
import ./lemmas/bounds
import ./lemmas/queues
import ./problem { Load, Problem, Read }
import ./promise { can_take, has_layout_of, has_none_below, is_answer, is_lower_bound, is_unbeaten }
import ./rules
import ./traffic { Traffic }
import ./tried { is_option, size_of, waits_of }

pub type NoLayout = over_budget(smallest_bytes: Int) | wide_reads_clash | wide_read_has_gap

pub fn best_layout(given: Problem) -> Candidate {
  proved require given.is_valid()
  claim if succeeds { is_answer(given, result) }
  claim if succeeds { is_unbeaten(given, result) } else { is_unbeaten(given, none) }

  // The size that's suggested is that of a tried layout, and none is smaller.
  claim if fails :over_budget(smallest) {
    has_layout_of(given, smallest) and has_none_below(given, smallest)
  }

  claim if fails :wide_reads_clash or fails :wide_read_has_gap { has_none_below(given, none) }

  flows = traffic_of(given)
  best_fit(given, flows, none) else {
    fail if smallest_size(given, flows, Int.max_value()) is some(bytes) {
      NoLayout.over_budget(bytes)
    } else {
      why_no_size_would_do(given)
    }
  }
}

pub fn traffic_of(given: Problem) -> List<Frozen<Traffic>> {
  claim if given.is_valid() { is_traffic_of(result, given) }

  given.reads.map(statement => Frozen.of(Traffic.of(statement, given.memory)))
}

// Returns none if no layout is within the budget, and may if they're all worse than `to_match`.
pub fn best_fit(given: Problem, flows: [Frozen<Traffic>], to_match: Candidate?) -> Candidate? {
  proved require is_traffic_of(flows, given)
  claim if result is some(best) { is_answer(given, best) }
  claim if result is none { is_unbeaten(given, to_match) } else { is_unbeaten(given, result) }

  proof bounds.nothing_beats_the_bounds(given, flows)
  var budget = given.budget else Int.max_value()
  if to_match is some(mark) and mark.waits == floor_from(flows, 0) {
    budget = min(budget, mark.layout.bytes)
  }

  most_waits = to_match?.waits else Int.max_value()
  best = ideal_plain(given, flows) else {
    if smallest_size(given, flows, budget) is none { return none }
    try explore(given, flows, budget, most_waits).best_within(budget)
  }

  if best.waits > most_waits or best.layout.bytes > budget { return none }
  if not best.layout.is_sound(given.tile) { panic("the search chose an unsound layout") }
  if not flows.all(flow => flow.is_whole_in(best.layout, given.tile)) {
    panic("the search chose a layout that breaks a wide read")
  }

  best
}

// Whether it's at the floor, in one array with no padding or XOR. Then nothing beats it, even in a
// tie.
pub fn is_ideal(given: Problem, flows: [Frozen<Traffic>], best: Candidate) -> Bool {
  proved require is_traffic_of(flows, given)
  claim if result {
    is_unbeaten(given, best) and best.layout.bytes <= bounds.data_bytes(given, given.tile.fields)
  }

  proof bounds.nothing_beats_the_bounds(given, flows)
  tile = given.tile
  best.waits == floor_from(flows, 0)
    and best.layout.bytes <= tile.rows * tile.columns * tile.fields.sum(field => field.bytes)
    and (best.xor_terms, best.arrays) == (0, 1)
}

// Returns the plain array of records, if it's ideal. `explore` would only come to it last.
fn ideal_plain(given: Problem, flows: [Frozen<Traffic>]) -> Candidate? {
  proved require is_traffic_of(flows, given)
  claim if result is some(plain) {
    is_scored(given, plain, given.tile.fields.size)
      and is_unbeaten(given, plain)
      and plain.layout.bytes <= bounds.data_bytes(given, given.tile.fields)
  }

  array = try Array.of(given, flows, 0, given.tile.fields.size)
  plain = try array.plain_at_floor()
  proof first_array_is_scored(given, plain, array)
  if is_ideal(given, flows, plain) { plain } else { none }
}

// Returns none if no layout is within the budget. It counts no waits, so it's far quicker than
// `explore`.
pub fn smallest_size(given: Problem, flows: [Frozen<Traffic>], budget: Int) -> Int? {
  proved require is_traffic_of(flows, given)
  claim if result is some(bytes) { has_layout_of(given, bytes) and bytes <= budget }
  claim is_lower_bound(given, result, given.tile.fields.size, budget)

  // `sizes[n]` is the least that the first n fields can take.
  var sizes: List<Int?> = [0]
  proof no_fields_take_nothing(given, budget)
  for end in 1..given.tile.fields.size + 1 {
    invariant sizes.size == end
    invariant every done in 0..end { is_least(given, sizes[done], done, budget) }

    var least: Int? = none
    for cut in reverse 0..end {
      // No layout whose last array starts at a later cut is smaller.
      invariant every done in cut..end { bounds_cut(given, least, done, end, budget) }

      least = smaller_with_cut(given, flows, sizes[cut], cut, end, least, budget)
    }

    proof every_cut_is_bounded(given, least, end, budget)
    sizes.push(least)
  }

  sizes[given.tile.fields.size]
}

// Returns `least`, or a smaller size whose last array starts at `cut`, after `head` bytes.
fn smaller_with_cut(
  given: Problem,
  flows: [Frozen<Traffic>],
  head: Int?,
  cut: Size,
  end: Size,
  least: Int?,
  budget: Int,
) -> Int? {
  proved require is_traffic_of(flows, given), is_least(given, head, cut, budget)
  proved require if least is some(bytes) { can_take(given, end, bytes) and bytes <= budget }
  claim if result is some(bytes) { can_take(given, end, bytes) and bytes <= budget }
  claim is_no_larger(result, least) and bounds_cut(given, result, cut, end, budget)

  array = Array.of(given, flows, cut, end) else return least
  proof smallest_head_is_enough(given, head, array, budget)
  head_bytes = head else return least
  base: Size = head_bytes.round_up(array.base_alignment())
  most_bytes = if least is some(bytes) { bytes - 1 } else { budget }
  tail = array.smallest_size(most_bytes - base) else return least
  proof sizes_join(given, head_bytes, array, base, tail)
  base + tail
}

pub fn why_no_size_would_do(given: Problem) -> NoLayout {
  proved require given.is_valid()
  claim result is :wide_reads_clash | :wide_read_has_gap

  if can_be_contiguous(given) { :wide_reads_clash } else { :wide_read_has_gap }
}

// Whether there would be a layout if no read had to be aligned. A gap is in all of a read's loads
// or in none, so one step of each is enough.
fn can_be_contiguous(given: Problem) -> Bool {
  proved require given.is_valid()

  reads = given.reads.map(statement => {
    load = Load { ..statement.load, alignment: 1 }
    Read { ..statement, load, steps: statement.steps.first_items(1) }
  })

  flows = reads.map(statement => Frozen.of(Traffic.of(statement, given.memory)))
  smallest_size(Problem { ..given, reads }, flows, Int.max_value()) is not none
}

// The fewest waits that the reads of this field and the later ones could have.
fn floor_from(flows: [Frozen<Traffic>], field: Int) -> Int {
  claim result == bounds.floor_from(flows, field)

  flows.sum(flow => if flow.load.first_field >= field { flow.floor } else { 0 })
}

// A load stays within one array, so the arrays' waits simply add up. That means each run of fields
// is searched once, rather than once for every way to lay out the others. Layouts with more
// than `most_waits` may be left out.
fn explore(given: Problem, flows: [Frozen<Traffic>], budget: Int, most_waits: Int) -> Front {
  proved require is_traffic_of(flows, given)
  claim is_finished(given, result, given.tile.fields.size, budget, most_waits)

  field_count = given.tile.fields.size
  slack = given.alignment()

  // `fronts[n]` has the layouts of the first n fields.
  var fronts = List.filled(field_count + 1, Front(slack))
  start = Candidate { layout: Layout { places: [], bytes: 0 }, waits: 0 }
  spec empty = start
  fronts[0].add(start)
  proof no_fields_cost_nothing(
    given,
    fronts[0],
    empty,
    budget,
    most_waits - bounds.floor_from(flows, 0),
  )
  for end in 1..field_count + 1 {
    invariant every done in 0..end {
      is_finished(given, fronts[done], done, budget, most_waits - bounds.floor_from(flows, done))
    }

    var reached = Front(slack)
    most_waits_here = most_waits - floor_from(flows, end)

    // Short runs come first. They're quick to search, and set a mark for the long ones to beat.
    for cut in reverse 0..end {
      invariant are_scored(given, reached, end)

      // No layout whose last array starts at a later cut can beat what's been reached.
      invariant every done in cut..end {
        matches_cut(given, reached, done, end, budget, most_waits_here)
      }

      array = Array.of(given, flows, cut, end) else {
        proof no_array_has_no_layouts(given, reached, cut, end, budget, most_waits_here)
        continue
      }

      spec before = reached
      extend(edit reached, fronts[cut].candidates, array, budget, most_waits_here)
      proof best_heads_are_enough(given, flows, fronts[cut], reached, array, budget, most_waits)
      prove every done in cut + 1..end {
        matches_cut(given, reached, done, end, budget, most_waits_here)
      } by {
        cuts_stay_matched(given, before, reached, done, end, budget, most_waits_here)
      }
    }

    proof every_layout_has_a_cut(given, reached, end, budget, most_waits_here)
    fronts[end] = reached
  }

  proof bounds.nothing_beats_the_bounds(given, flows)
  fronts[field_count]
}

// Adds the layouts that consist of one of the heads, followed by the array.
fn extend(edit reached: Front, heads: [Candidate], array: Array, budget: Int, most_waits: Int) {
  spec given = array.given
  spec end = array.end_field()
  proved require given.is_valid(), tried.can_be_array(given, array.first_field, end)
  proved require every head in heads { is_scored(given, head, array.first_field) }
  proved require are_scored(given, reached, end)
  claim are_scored(given, reached, end) and reached.improves_on(old reached)
  claim every head in heads {
    every grid: Grid { matches_join(reached, head, array, grid, budget, most_waits) }
  }

  bases = heads.map(head => head.layout.bytes.round_up(array.base_alignment()))
  prove every at, head in heads { bases[at] == base_after(head, array) }
  lowest_base = bases.min() else return

  // The array is of no use unless, after some head, it can stay within `most_waits` and match
  // what's been reached already.
  var most_tail_waits = -1
  for at, head in heads {
    invariant every done in heads[..at] {
      is_enough(most_tail_waits, reached, done, array, most_waits)
    }

    rival = reached.best_within(bases[at] + array.unpadded_bytes())
    most_tail_waits =
      max(most_tail_waits, min(most_waits, rival?.waits else most_waits) - head.waits)
  }

  tails = array.search(budget - lowest_base, most_tail_waits)
  for number, tail in tails {
    invariant are_scored(given, reached, end) and reached.improves_on(old reached)
    invariant every done in tails[..number] {
      every head in heads { has_joined(reached, head, done, array, budget) }
    }

    add_joined(edit reached, heads, bases, tail, proof_only(array), budget)
  }

  prove every head in heads {
    every grid: Grid { matches_join(reached, head, array, grid, budget, most_waits) }
  } by {
    tails_are_enough(reached, head, tails, array, budget, most_waits, lowest_base, most_tail_waits)
  }
}

fn add_joined(
  edit reached: Front,
  heads: [Candidate],
  bases: [Int],
  tail: Candidate,
  array: ProofOnly<Array>,
  budget: Int,
) {
  spec given = array.given
  spec end = array.end_field()
  proved require given.is_valid(), tried.can_be_array(given, array.first_field, end)
  proved require every head in heads { is_scored(given, head, array.first_field) }
  proved require bases.size == heads.size,
    every at, head in heads { bases[at] == base_after(head, array) }
  proved require are_scored(given, reached, end), array.is_scored(tail)
  claim are_scored(given, reached, end) and reached.improves_on(old reached)
  claim every head in heads { has_joined(reached, head, tail, array, budget) }

  for at, head in heads {
    if bases[at] + tail.layout.bytes > budget { continue }
    whole = joined(head, tail, bases[at])
    proof joined_is_scored(given, head, tail, whole, array, bases[at])
    reached.add(whole)
  }
}

fn joined(head: Candidate, tail: Candidate, base: Size) -> Candidate {
  claim is_join(result, head, tail, base)

  moved = tail.layout.places.map(place => Place { ..place, base })
  Candidate {
    layout: Layout { places: head.layout.places + moved, bytes: base + tail.layout.bytes },
    waits: head.waits + tail.waits,
    xor_terms: head.xor_terms + tail.xor_terms,
    arrays: head.arrays + tail.arrays,
  }
}
