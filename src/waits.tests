import random
import ./description
import ./model
import ./samples
import ./swizzle { Term }

fn plain_waits(field_bytes: Int, statement: Str) -> Int? {
  given = description.parse("tile 32 by 128\nfield x {field_bytes}\nread r {statement}")
  flow = Traffic.of(given.reads[0], given.memory)
  var counter = Counter(given.memory)
  flow.floor + (try counter.avoidable_waits(flow, layout.plain(given.tile).places[0], 1000))
}

test "different words in one bank wait their turn" {
  expect plain_waits(4, ": x[0][lane]") == 0
  expect plain_waits(4, ": x[0][2 * lane]") == 1
  expect plain_waits(4, ": x[0][3 * lane]") == 0
  expect plain_waits(4, "for i in 0..2: x[lane][i] times 10") == 620
}

test "lanes that read the same word count as one access" {
  expect plain_waits(4, ": x[5][5]") == 0
  expect plain_waits(4, ": x[lane % 2][0]") == 1
  expect plain_waits(1, ": x[0][lane]") == 0
  expect plain_waits(1, ": x[lane % 8][lane / 8]") == 7
}

test "a wide read occupies a bank for each of its words" {
  expect plain_waits(4, ": x[0][4 * lane] wide 4") == 3
  expect plain_waits(4, ": x[0][4 * lane] wide 4 group 8") == 0
  expect plain_waits(4, ": x[0][lane] wide 4 align 4") == 1
}

test "counts agree with the model on odd layouts, and stop just past the limit" (seed: u32) {
  var rng = random.new(seed)
  given = samples.draw(edit rng).meaning
  var odd = layout.plain(given.tile)
  term = Term { row_bit: rng.below(2), column_bit: rng.below(2), bits: rng.below(3) }
  slots = 8 + rng.below(5)
  for edit place in odd.places {
    place.grid.swizzle.first = term
    place.grid.row_bytes = slots * place.grid.record_bytes
  }

  var counter = Counter(given.memory)
  for statement in given.reads {
    flow = Traffic.of(statement, given.memory)
    Load { first_field, end_field, .. } = statement.load
    places = odd.places[first_field..end_field]
    expected = model.read_waits(given, odd, statement)
    expect flow.stays_whole(given.tile.fields[first_field..end_field], places)
      == (expected is not none)
    avoidable = (expected else continue) - flow.floor
    expect avoidable >= 0
    expect counter.avoidable_waits(flow, places[0], avoidable) == avoidable
    expect counter.avoidable_waits(flow, places[0], avoidable - 1) is none
  }
}
