// A hash set of word numbers that can be emptied in constant time, once for every step counted.
import ./hash

// A small set is kept very sparse, so that its first probe nearly always settles the matter.
const least_slot_bits = 10

// A slot is empty unless it has the set's current generation.
data Slot { word: Int = 0, generation: Int = 0 }

pub type WordSet { slots: List<Slot> = [], slot_bits: Int = 0, generation: Int = 0 }
  claim @slots.size == 0 or (0 < @slot_bits < 63 and @slots.size == 1 << @slot_bits)
  claim @generation >= 0 and every slot in @slots { slot.generation <= @generation }
  // A search for a word meets no empty slot before it gets there.
  claim every at, slot in @slots {
    slot.generation != @generation or every passed in 0..@slots.size {
      not is_on_the_way(home(slot.word, @slot_bits), at, passed)
        or @slots[passed].generation == @generation
    }
  }

pub fn WordSet.new() -> WordSet { WordSet {} }

pub spec fn WordSet.has(self, word: Int) -> Bool {
  any slot in @slots { slot.generation == @generation and slot.word == word }
}

// Empties the set. At most `most_words` may be added before the next reset.
pub fn WordSet.reset(edit self, most_words: Size) {
  claim every word: Int { not @has(word) }

  @generation += 1
  if 2 * most_words >= @slots.size {
    @slot_bits = max(most_words.bit_width() + 1, least_slot_bits)
    @slots = List.filled(1 << @slot_bits, Slot {})
  }
}

// Returns whether the word is new.
pub inline fn WordSet.add(edit self, word: Int) -> Bool {
  claim result == not (old self).has(word)
  claim every other: Int { @has(other) == (other == word or (old self).has(other)) }

  var at = hash.bucket(word, @slot_bits)
  while @slots[at].generation == @generation {
    invariant every passed in 0..@slots.size {
      not is_on_the_way(home(word, @slot_bits), at, passed)
        or (@slots[passed].generation == @generation and @slots[passed].word != word)
    }

    if @slots[at].word == word { return false }
    prove (at + 1) & (@slots.size - 1) == if at + 1 == @slots.size { 0 } else { at + 1 }
    at = (at + 1) & (@slots.size - 1)
  }

  @slots[at] = Slot { word, generation: @generation }
  true
}

// Where the search for a word starts. No proof depends on which slot that is.
spec fn home(word: Int, slot_bits: Int) -> Int {
  opaque

  if not (0 <= word <= Int.max_value() and 0 < slot_bits < 63) { return 0 }
  Int((u64(word) *% hash.factor) >> (64 - slot_bits))
}

// Whether a search from `start` passes this slot before it reaches `end`, wrapping around if need
// be.
spec fn is_on_the_way(start: Int, end: Int, slot: Int) -> Bool {
  if start <= end { start <= slot < end } else { slot >= start or slot < end }
}
