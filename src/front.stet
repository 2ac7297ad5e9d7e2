// Compares layouts: the fewest waits wins, and smaller size breaks ties.
import ./layout { Layout }

// A layout of some or all of the fields, and what the reads of those fields cost in it.
pub data Candidate { layout: Layout, waits: Int, xor_terms: Int = 0, arrays: Int = 0 }

// If the costs are the same, the simpler formula stays.
fn Candidate.makes_needless(self, other: Candidate) -> Bool {
  if @waits == other.waits and @layout.bytes == other.layout.bytes {
    return (@xor_terms, @arrays) <= (other.xor_terms, other.arrays)
  }

  @waits <= other.waits and @layout.bytes <= other.layout.bytes
}

// A Pareto front: the candidates that would be best for some budget.
pub type Front { pub readonly candidates: List<Candidate> }

pub fn Front.new() -> Front { Front { candidates: [] } }

pub spec fn Front.achieves(self, waits: Int, bytes: Int) -> Bool {
  any kept in @candidates { kept.waits <= waits and kept.layout.bytes <= bytes }
}

pub fn Front.add(edit self, take candidate: Candidate) {
  // A candidate is only ever dropped for one that's no slower and no larger.
  claim @achieves((old candidate).waits, (old candidate).layout.bytes)
  claim every earlier in old @candidates { @achieves(earlier.waits, earlier.layout.bytes) }

  if @candidates.any(kept => kept.makes_needless(candidate)) { return }
  @candidates.retain(kept => not candidate.makes_needless(kept))
  @candidates.push(candidate)
}

pub fn Front.best_within(self, budget: Int) -> Candidate? {
  claim (result is none) == every kept in @candidates { kept.layout.bytes > budget }
  claim if result is some(best) { @candidates.has(best) and best.layout.bytes <= budget }
  claim if result is some(best) {
    every other in @candidates {
      other.layout.bytes > budget
        or best.waits < other.waits
        or (best.waits == other.waits and best.layout.bytes <= other.layout.bytes)
    }
  }

  @candidates
    .filter(kept => kept.layout.bytes <= budget)
    .min_by(kept => (kept.waits, kept.layout.bytes))
}
