// Finds how small a tile can be. It counts no waits, so it's far quicker than `wait_search`.
part lemmas/sizes

import ./array_search { Array }
import ./layout { Grid, Place }
import ./problem { Problem }
import ./promise { can_take, has_layout_of, is_lower_bound }
import ./traffic { Traffic, is_traffic_of }
import ./tried { is_option_cut_at, size_of }

// Returns none if no layout is within the budget.
pub fn smallest_size(given: Problem, flows: [Frozen<Traffic>], budget: Int) -> Int? {
  proved require is_traffic_of(flows, given)
  claim if result is some(bytes) { has_layout_of(given, bytes) and bytes <= budget }
  claim is_lower_bound(given, result, given.tile.fields.size, budget)

  // `sizes[n]` is the least that the first n fields can take.
  var sizes: List<Int?> = [0]
  proof no_fields_take_nothing(given, budget)
  for end in 1..given.tile.fields.size + 1 {
    invariant sizes.size == end
    invariant every done in 0..end { is_least(given, sizes[done], done, budget) }

    var least: Int? = none
    for cut in reverse 0..end {
      // No layout whose last array starts at a later cut is smaller.
      invariant every done in cut..end { bounds_cut(given, least, done, end, budget) }

      least = smaller_with_cut(given, flows, sizes[cut], cut, end, least, budget)
    }

    proof every_cut_is_bounded(given, least, end, budget)
    sizes.push(least)
  }

  sizes[given.tile.fields.size]
}

// Returns `least`, or a smaller size whose last array starts at `cut`, after `head` bytes.
fn smaller_with_cut(
  given: Problem,
  flows: [Frozen<Traffic>],
  head: Int?,
  cut: Size,
  end: Size,
  least: Int?,
  budget: Int,
) -> Int? {
  proved require is_traffic_of(flows, given), is_least(given, head, cut, budget)
  proved require if least is some(bytes) { can_take(given, end, bytes) and bytes <= budget }
  claim if result is some(bytes) { can_take(given, end, bytes) and bytes <= budget }
  claim is_no_larger(result, least) and bounds_cut(given, result, cut, end, budget)

  array = Array.of(given, flows, cut, end) else return least
  proof smallest_head_is_enough(given, head, array, budget)
  head_bytes = head else return least
  base: Size = head_bytes.round_up(array.base_alignment())
  most_bytes = if least is some(bytes) { bytes - 1 } else { budget }
  tail = array.smallest_size(most_bytes - base) else return least
  proof sizes_join(given, head_bytes, array, base, tail)
  base + tail
}
