// Compares layouts: the fewest waits wins, and smaller size breaks ties.
import ./layout { Layout }
import ./problem { Count }

// A layout of some or all of the fields, and what the reads of those fields cost in it.
pub data Candidate { layout: Layout, waits: Int, xor_terms: Int = 0, arrays: Int = 0 }

// A simpler formula stays unless it's slower, or larger by `slack` bytes or more.
fn Candidate.makes_needless(self, other: Candidate, slack: Count) -> Bool {
  if @waits == other.waits and (@xor_terms, @arrays) > (other.xor_terms, other.arrays) {
    return @layout.bytes + slack <= other.layout.bytes
  }

  @waits <= other.waits and @layout.bytes <= other.layout.bytes
}

// A Pareto front: the candidates that would be best for some budget. Sizes that are less than
// `slack` apart may yet tie, once the arrays that follow them have been aligned.
pub type Front { pub readonly candidates: List<Candidate>, slack: Count }

pub fn Front.new(slack: Count) -> Front { Front { candidates: [], slack } }

pub spec fn Front.achieves(self, waits: Int, bytes: Int) -> Bool {
  any kept in @candidates { kept.waits <= waits and kept.layout.bytes <= bytes }
}

pub spec fn Front.improves_on(self, before: Front) -> Bool {
  every earlier in before.candidates { @achieves(earlier.waits, earlier.layout.bytes) }
}

pub fn Front.add(edit self, take candidate: Candidate) {
  // A candidate is only ever dropped for one that's no slower and no larger.
  claim @achieves((old candidate).waits, (old candidate).layout.bytes)
  claim @improves_on(old self)
  claim every kept in @candidates { kept == old candidate or (old @candidates).has(kept) }

  if @candidates.any(kept => kept.makes_needless(candidate, @slack)) { return }
  @candidates.retain(kept => not candidate.makes_needless(kept, @slack))
  @candidates.push(candidate)
}

pub fn Front.best_within(self, budget: Int) -> Candidate? {
  claim (result is none) == every kept in @candidates { kept.layout.bytes > budget }
  claim if result is some(best) { @candidates.has(best) and best.layout.bytes <= budget }
  claim if result is some(best) {
    every other in @candidates {
      other.layout.bytes > budget
        or best.waits < other.waits
        or (best.waits == other.waits and best.layout.bytes <= other.layout.bytes)
    }
  }

  @candidates
    .filter(kept => kept.layout.bytes <= budget)
    .min_by(kept => (kept.waits, kept.layout.bytes))
}
