// The reasons why a description gets no layout.
import ./problem { Load, Problem, Read }
import ./size_search
import ./traffic

pub type NoLayout = over_budget(smallest_bytes: Int) | wide_reads_clash | wide_read_has_gap

pub fn why_no_size_would_do(given: Problem) -> NoLayout {
  proved require given.is_valid()
  claim result is :wide_reads_clash | :wide_read_has_gap

  if can_be_contiguous(given) { :wide_reads_clash } else { :wide_read_has_gap }
}

// Whether there would be a layout if no read had to be aligned. A gap is in all of a read's loads
// or in none, so one step of each is enough.
fn can_be_contiguous(given: Problem) -> Bool {
  proved require given.is_valid()

  reads = given.reads.map(statement => {
    load = Load { ..statement.load, alignment: 1 }
    Read { ..statement, load, steps: statement.steps.first_items(1) }
  })

  unaligned = Problem { ..given, reads }
  size_search.smallest_size(unaligned, traffic.flows_of(unaligned), Int.max_value()) is not none
}
