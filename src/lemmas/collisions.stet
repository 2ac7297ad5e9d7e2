// Checks on rules.stet itself, worded by bytes and from the programmer's side.
import ../layout { Place }
import ../problem { Cell, Count, Memory }
import ../rules { queue, step_waits, words_read }
import ./queues

// A lane that only reads words which others are reading anyway costs nothing.
pub proof fn a_shared_word_costs_nothing(
  cells: [Cell],
  extra: Cell,
  place: Place,
  bytes: Count,
  memory: Memory,
) {
  spec words = words_read(cells, place, bytes, memory.word_bytes)

  require every word in rules.words_at(place.address(extra), bytes, memory.word_bytes) {
    words.has(word)
  }

  claim step_waits(cells + [extra], place, bytes, memory) == step_waits(cells, place, bytes, memory)

  more = words_read(cells + [extra], place, bytes, memory.word_bytes)
  queues.moved_words(more, words, 0, memory.banks)
  queues.moved_words(words, more, 0, memory.banks)
}

// A collision is never missed: if any two bytes that are read are in different words of one bank,
// the step waits.
pub proof fn a_collision_always_waits(
  cells: [Cell],
  place: Place,
  bytes: Count,
  memory: Memory,
  a: Cell,
  a_byte: Int,
  b: Cell,
  b_byte: Int,
) {
  require cells.has(a), cells.has(b), 0 <= a_byte < bytes, 0 <= b_byte < bytes

  spec a_word = (place.address(a) + a_byte) / memory.word_bytes
  spec b_word = (place.address(b) + b_byte) / memory.word_bytes

  require a_word != b_word, a_word % memory.banks == b_word % memory.banks

  claim step_waits(cells, place, bytes, memory) >= 1

  queues.is_among_words_at(place.address(a), bytes, memory.word_bytes, a_word)
  queues.is_among_words_at(place.address(b), bytes, memory.word_bytes, b_word)
  waiting =
    queue(words_read(cells, place, bytes, memory.word_bytes), memory.banks, a_word % memory.banks)
  prove waiting.has(a_word) and waiting.has(b_word)
}
