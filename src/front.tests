type Small = Int where 0 <= it < 6

fn costing(waits: Int, bytes: Size) -> Candidate {
  Candidate { layout: Layout { places: [], bytes }, waits }
}

test "the best of a front is the best of all that was added" (
  costs: List<(Small, Small)>,
  budget: Small,
) {
  var front = Front(4)
  for (waits, bytes) in costs { front.add(costing(waits, bytes)) }
  expected = costs.filter(cost => cost.1 <= budget).sorted().first()
  expect front.best_within(budget).map(best => (best.waits, best.layout.bytes)) == expected
}

test "of two that cost the same, the simpler one stays" {
  var front = Front(4)
  for xor_terms in each([0, 1], [1, 0]) { front.add(Candidate { ..costing(1, 8), xor_terms }) }
  expect front.candidates == [costing(1, 8)]
}

test "a simpler one stays if it's larger by less than the slack" {
  swizzled = Candidate { ..costing(1, 8), xor_terms: 1 }
  bytes = each(11, 12)
  var front = Front(4)
  for candidate in each([swizzled, costing(1, bytes)], [costing(1, bytes), swizzled]) {
    front.add(candidate)
  }

  expect front.candidates.has(costing(1, bytes)) == (bytes == 11)
  expect front.best_within(99) == swizzled
}
