// Finds the best layout of a whole tile, by trying every way to cut its record into arrays.
import ./array_search { Array, is_traffic_of }
import ./front { Candidate, Front }
import ./layout { Layout, Place }
import ./problem { Problem }
import ./rules
import ./traffic { Traffic }

pub type NoLayout = over_budget(smallest_bytes: Int) | wide_reads_clash

pub fn best_layout(given: Problem) -> Candidate {
  proved require given.is_valid()
  claim if succeeds { layout.sound(result.layout, given.tile) }
  claim if succeeds {
    every statement in given.reads {
      rules.stays_contiguous(statement, given.tile, result.layout.places)
    }
  }

  claim if succeeds and given.budget is some(most) { result.layout.bytes <= most }

  reads = given.reads.map(statement => Frozen.of(Traffic.of(statement, given.memory)))
  budget = given.budget else Int.max_value()
  best = explore(given, reads, budget).best_within(budget) else fail why_none(given, reads)
  if not best.layout.is_sound(given.tile) { panic("the search chose an unsound layout") }
  if not reads.all(flow => flow.is_whole_in(best.layout, given.tile)) {
    panic("the search chose a layout that breaks a wide read")
  }

  best
}

fn why_none(given: Problem, reads: [Frozen<Traffic>]) -> NoLayout {
  proved require is_traffic_of(reads, given)

  unlimited = explore(given, reads, Int.max_value())
  sizes = unlimited.candidates.map(candidate => candidate.layout.bytes)
  if sizes.min() is some(smallest) { :over_budget(smallest) } else { :wide_reads_clash }
}

// A load stays within one array, so the arrays' waits simply add up. That means each run of fields
// is searched once, rather than once for every way to lay out the others.
fn explore(given: Problem, reads: [Frozen<Traffic>], budget: Int) -> Front {
  proved require is_traffic_of(reads, given)

  field_count = given.tile.fields.size
  slack = given.alignment()

  // `fronts[n]` has the layouts of the first n fields.
  var fronts = List.filled(field_count + 1, Front(slack))
  fronts[0].add(Candidate { layout: Layout { places: [], bytes: 0 }, waits: 0 })
  for end in 1..=field_count {
    var reached = Front(slack)

    // Short runs come first. They're quick to search, and set a mark for the long ones to beat.
    for cut in reverse 0..end {
      array = Array.of(given, reads, cut, end) else continue
      extend(edit reached, fronts[cut].candidates, array, budget)
    }

    fronts[end] = reached
  }

  fronts[field_count]
}

// Adds the layouts that consist of one of the heads, followed by the array.
fn extend(edit reached: Front, heads: [Candidate], array: Array, budget: Int) {
  bases = heads.map(head => head.layout.bytes.round_up(array.base_alignment()))
  lowest_base = bases.min() else return

  // The array is of no use unless, after some head, it can match what's been reached already.
  var most_waits = -1
  for at, head in heads {
    rival = reached.best_within(bases[at] + array.unpadded_bytes())
    most_waits = max(most_waits, rival.map(best => best.waits - head.waits) else Int.max_value())
  }

  for tail in array.search(budget - lowest_base, most_waits) {
    for at, head in heads {
      if bases[at] + tail.layout.bytes <= budget { reached.add(joined(head, tail, bases[at])) }
    }
  }
}

fn joined(head: Candidate, tail: Candidate, base: Size) -> Candidate {
  moved = tail.layout.places.map(place => Place { ..place, base })
  Candidate {
    layout: Layout { places: head.layout.places + moved, bytes: base + tail.layout.bytes },
    waits: head.waits + tail.waits,
    xor_terms: head.xor_terms + tail.xor_terms,
    arrays: head.arrays + tail.arrays,
  }
}
