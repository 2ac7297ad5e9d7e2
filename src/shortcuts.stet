// Ways to avoid searching, or to search less. They all rest on two bounds, which lemmas/bounds.stet
// proves: no layout has fewer waits than the floor, and none is smaller than its tile, packed.
import ./array_search { Array }
import ./front { Candidate }
import ./lemmas/bounds
import ./problem { Problem }
import ./promise { is_unbeaten }
import ./traffic { Traffic, floor_from, is_traffic_of }
import ./wait_search

// Returns the most memory that's worth searching. If `to_match` is at the floor, a layout can't
// have fewer waits, so it only matters if it's no larger.
pub fn budget_to_match(given: Problem, flows: [Frozen<Traffic>], to_match: Candidate?) -> Int {
  proved require is_traffic_of(flows, given)

  proof bounds.nothing_beats_the_bounds(given, flows)
  budget = given.budget else Int.max_value()
  if to_match is some(mark) and mark.waits == floor_from(flows, 0) {
    min(budget, mark.layout.bytes)
  } else {
    budget
  }
}

// Whether the candidate meets both of this tile's bounds, in one array with no XOR. Then no layout
// of the tile has fewer waits, bytes, XOR terms or arrays. Only those four figures are looked at,
// so the candidate can be a layout of another tile, such as another fold of the same array.
pub fn is_ideal(given: Problem, flows: [Frozen<Traffic>], best: Candidate) -> Bool {
  proved require is_traffic_of(flows, given)
  claim if result {
    is_unbeaten(given, best) and best.layout.bytes <= bounds.packed_bytes(given, given.tile.fields)
  }

  proof bounds.nothing_beats_the_bounds(given, flows)
  best.waits == floor_from(flows, 0)
    and best.layout.bytes <= given.tile.packed_bytes()
    and (best.xor_terms, best.arrays) == (0, 1)
}

// Returns the plain array of records, if it's ideal. `wait_search` would only come to it last, and
// even `size_search` can be slow, if there are many banks and a field alone would be misaligned.
pub fn ideal_plain(given: Problem, flows: [Frozen<Traffic>]) -> Candidate? {
  proved require is_traffic_of(flows, given)
  claim if result is some(plain) {
    wait_search.is_scored(given, plain, given.tile.fields.size)
      and is_unbeaten(given, plain)
      and plain.layout.bytes <= bounds.packed_bytes(given, given.tile.fields)
  }

  array = try Array.of(given, flows, 0, given.tile.fields.size)
  plain = try array.plain_at_floor()
  proof wait_search.first_array_is_scored(given, plain, array)
  if is_ideal(given, flows, plain) { plain } else { none }
}
