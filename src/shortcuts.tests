import random
import ./model
import ./samples
import ./search { best_layout }
import ./traffic { flows_of }

test "the samples have plain arrays that end the search, and ones at the floor that lose" {
  var rng = random.new(1), ideal = 0, beaten = 0
  for _ in 0..200 {
    given = samples.draw(edit rng).meaning
    plain = model.plain(given)
    is_at_floor =
      given.reads.all(one => model.read_waits(given, plain, one) == model.read_floor(given, one))
    if is_at_floor and plain.bytes == given.data_bytes() {
      expect ideal_plain(given, flows_of(given))?.layout == plain
      ideal += 1
    } else {
      expect ideal_plain(given, flows_of(given)) is none
      if is_at_floor and best_layout(given).layout != plain { beaten += 1 }
    }
  }

  expect ideal >= 10 and beaten >= 3
}
