// What the search promises of a tile's layout. Only claims use this.
import ./front { Candidate }
import ./layout { Layout, Place }
import ./problem { Problem }
import ./rules
import ./tried { is_option, size_of, waits_of }

// Every element has its own aligned bytes, and every load is in one piece.
pub spec fn is_safe(given: Problem, chosen: Layout) -> Bool {
  layout.sound(chosen, given.tile) and every statement in given.reads {
    rules.stays_contiguous(statement, given.tile, chosen.places)
  }
}

// A tried layout that's safe to use and within the budget, with its true waits and size.
pub spec fn is_answer(given: Problem, best: Candidate) -> Bool {
  is_safe(given, best.layout)
    and best.layout.bytes <= (given.budget else Int.max_value())
    and tried.is_layout(given, best.layout.places)
    and best.waits == waits_of(given, best.layout.places)
    and best.layout.bytes == size_of(best.layout.places, given.tile)
}

// If any tried layout fits, there's a best. None has fewer waits, or as few in less memory.
pub spec fn is_unbeaten(given: Problem, best: Candidate?) -> Bool {
  every rival: List<Place> {
    if is_option(given, rival, given.tile.fields.size, given.budget else Int.max_value()) {
      best is some(found)
        and (found.waits < waits_of(given, rival)
          or (found.waits == waits_of(given, rival)
            and found.layout.bytes <= size_of(rival, given.tile)))
    }
  }
}

// Some tried layout of the first `end` fields has just this size.
pub spec fn can_take(given: Problem, end: Int, bytes: Int) -> Bool {
  opaque

  any places: List<Place> {
    places.size == end and tried.is_layout(given, places) and size_of(places, given.tile) == bytes
  }
}

// If any tried layout of the first `end` fields is within the budget, there's a least size, and
// none is smaller.
pub spec fn is_lower_bound(given: Problem, least: Int?, end: Int, budget: Int) -> Bool {
  every rival: List<Place> {
    if is_option(given, rival, end, budget) {
      least is some(bytes) and bytes <= size_of(rival, given.tile)
    }
  }
}

// The same two, for all the fields and with no budget.
pub spec fn has_layout_of(given: Problem, bytes: Int) -> Bool {
  can_take(given, given.tile.fields.size, bytes)
}

pub spec fn has_none_below(given: Problem, least: Int?) -> Bool {
  is_lower_bound(given, least, given.tile.fields.size, Int.max_value())
}
