// Lemmas about the least that the first fields of a tile can take.
part of size_search

spec fn is_least(given: Problem, least: Int?, end: Int, budget: Int) -> Bool {
  opaque

  is_lower_bound(given, least, end, budget)
    and if least is some(bytes) {
      can_take(given, end, bytes) and (end == 0 or bytes <= budget)
    } else {
      true
    }
}

// No layout whose last array starts at `cut` is smaller.
spec fn bounds_cut(given: Problem, least: Int?, cut: Int, end: Int, budget: Int) -> Bool {
  opaque

  every rival: List<Place> {
    if is_option_cut_at(given, rival, cut, end, budget) {
      least is some(bytes) and bytes <= size_of(rival, given.tile)
    }
  }
}

spec fn is_no_larger(after: Int?, before: Int?) -> Bool {
  if before is some(earlier) { after is some(bytes) and bytes <= earlier }
}

proof fn no_fields_take_nothing(given: Problem, budget: Int) {
  claim is_least(given, 0, 0, budget)

  places: List<Place> = []
  prove tried.is_layout(given, places) and size_of(places, given.tile) == 0
}

proof fn every_cut_is_bounded(given: Problem, least: Int?, end: Int, budget: Int) {
  require end > 0, every cut in 0..end { bounds_cut(given, least, cut, end, budget) }
  require if least is some(bytes) { can_take(given, end, bytes) and bytes <= budget }
  claim is_least(given, least, end, budget)

  prove is_lower_bound(given, least, end, budget)
}

// No layout that ends with this array starts it sooner than the smallest head does.
proof fn smallest_head_is_enough(given: Problem, head: Int?, array: Array, budget: Int) {
  spec cut = array.first_field

  require array.given == given, given.is_valid(), is_least(given, head, cut, budget)

  claim every rival: List<Place> {
    if is_option_cut_at(given, rival, cut, array.end_field(), budget) {
      head is some(bytes)
        and array.offers(rival[cut].grid)
        and layout.rounded_up(bytes, array.base_alignment()) + array.bytes(rival[cut].grid)
          <= size_of(rival, given.tile)
    }
  } by {
    array_search.tried_array_is_placed(array, rival)
    array_search.placed_array_is_tried(array, rival, rival[cut].grid)
    array_search.placed_array_adds_up(array, rival, rival[cut].grid)
    prove head is some(bytes) and 0 <= bytes <= size_of(rival[..cut], given.tile)
  }
}

proof fn sizes_join(given: Problem, head: Int, array: Array, base: Size, tail: Int) {
  spec cut = array.first_field
  spec end = array.end_field()

  require array.given == given, given.is_valid(), tried.can_be_array(given, cut, end)
  require can_take(given, cut, head), array.can_take(tail)
  require base == layout.rounded_up(head, array.base_alignment())

  claim can_take(given, end, base + tail)

  prove every earlier: List<Place> {
    every grid: Grid {
      if earlier.size == cut
          and tried.is_layout(given, earlier)
          and size_of(earlier, given.tile) == head
          and array.offers(grid) {
        can_take(given, end, base + array.bytes(grid))
      }
    }
  } by {
    places = earlier + array.places_at(base, grid)
    array_search.placed_array_is_tried(array, places, grid)
    array_search.placed_array_adds_up(array, places, grid)
    prove tried.is_layout(given, places)
  }
}
