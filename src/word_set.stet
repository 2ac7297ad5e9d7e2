// A hash set of word numbers that can be emptied in constant time, once for every step counted.

// A small set is kept very sparse, so that its first probe nearly always settles the matter.
const least_slot_bits = 10

// A slot is empty unless it has the set's current generation.
data Slot { word: Int = 0, generation: Int = 0 }

pub type WordSet { slots: List<Slot> = [], slot_bits: Int = 0, generation: Int = 0 }

pub fn WordSet.new() -> WordSet { WordSet {} }

// Empties the set. At most `most_words` may be added before the next reset.
pub fn WordSet.reset(edit self, most_words: Size) {
  @generation += 1
  if 2 * most_words >= @slots.size {
    @slot_bits = max(most_words.bit_width() + 1, least_slot_bits)
    @slots = List.filled(1 << @slot_bits, Slot {})
  }
}

// Returns whether the word is new.
pub inline fn WordSet.add(edit self, word: Int) -> Bool {
  var at = Int((u64(word) *% 0x9e37_79b9_7f4a_7c15) >> (64 - @slot_bits))
  while @slots[at].generation == @generation {
    if @slots[at].word == word { return false }
    at = (at + 1) & (@slots.size - 1)
  }

  @slots[at] = Slot { word, generation: @generation }
  true
}
