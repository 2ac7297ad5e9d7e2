import random
import sim
import ./description
import ./samples

// Returns the array of all the description's fields.
fn array_of(text: Str) -> Array {
  given = description.parse(text)
  Array.of(given, traffic.flows_of(given), 0, given.tile.fields.size) else panic("nothing is cut")
}

// Returns the bytes, waits and XOR terms of each layout that's found for all the fields together.
fn costs(
  text: Str,
  budget: Int = Int.max_value(),
  most_waits: Int = Int.max_value(),
) -> List<(Int, Int, Int)> {
  candidates = array_of(text).search(budget, most_waits)
  candidates.map(found => (found.layout.bytes, found.waits, found.xor_terms))
}

test "a swizzle mends a transpose at no cost" {
  expect costs("tile 32 by 32\nfield x 4\nread r for i in 0..32: x[lane][i]")
    == [(4096, 992, 0), (4096, 0, 1)]
}

test "padding mends what no swizzle can, if it's within the budget" {
  // Rows of 3 words put a column in one of 3 banks, and leave no room to swap columns.
  text = "tile 3 by 3\nfield x 4\nbanks 3\nlanes 3\nread r: x[lane][0]"
  expect costs(text, 48) == [(36, 2, 0), (48, 0, 0)]
  expect costs(text, 47) == [(36, 2, 0)]
  expect costs(text, 35) == []
  expect costs(text, 48, most_waits: 1) == [(48, 0, 0)]
}

test "two strides can need two terms" {
  text =
    "tile 64 by 8\nfield x 4\nbanks 8\nlanes 8\nread near: x[lane][0]\nread far: x[8 * lane][0]"
  expect costs(text).last() == (2048, 0, 2)
}

test "wide reads are swizzled in whole pieces, down to their floor" {
  expect costs("tile 32 by 32\nfield x 4\nread r: x[lane][0] wide 4").last() == (4096, 3, 1)
}

test "a record is padded if its loads need that" {
  text = "tile 1 by 8\nlanes 8\nfield x 4\nfield y 4\nfield z 4\nread r: x, y, z[0][lane]"
  expect costs(text) == [(96, 0, 0)]
  expect costs(text + " align 16") == [(128, 0, 0)]
}

fn array_of_200_fields() -> Array {
  var text = "tile 32 by 32\n"
  for at in 0..200 { text.add("field f{at} 4\n") }
  text.add("read rows for i in 0..32: f0[i][lane]\n")
  text.add("read cols for i in 0..32: f199[lane][i]\n")
  array_of(text)
}

test "checking a grid builds nothing for each of 200 fields" {
  array = array_of_200_fields()
  grid = array.first_stages()[0].padded
  var suspects = List<Suspect>()
  expect sim.bytes_allocated(() => { _ = array.is_usable(grid, edit suspects) }) == 0
}

// A search tries millions of grids, so its scratch space has to be kept from one to the next.
test "trying the same grids again allocates nothing more, whatever is read" (seed: u32) {
  var rng = random.new(seed)
  array = array_of(samples.draw(edit rng).text)
  for first in array.first_stages() {
    var next: Stage? = first
    while next is some(stage) {
      once = array.swizzles(stage)
      expect bytes_to_try(array, stage, once + once) == bytes_to_try(array, stage, once)
      next = array.stage_after(stage)
    }
  }
}

fn bytes_to_try(array: Array, stage: Stage, swizzles: [Swizzle]) -> Int {
  sim.bytes_allocated(() => {
    _ = array.best_in_share(stage.padded, swizzles, Int.max_value())
  })
}

test "nothing is built to find that 200 fields are over the budget" {
  array = array_of_200_fields()
  expect array.smallest_size(819_199) is none
  expect sim.bytes_allocated(() => { _ = array.smallest_size(819_199) }) == 0
}

// The search for the smallest size asks this of nearly every run of fields.
test "an array is turned down with no allocation if its records alone don't fit" (seed: u32) {
  var rng = random.new(seed)
  array = array_of(samples.draw(edit rng).text)
  budget = each(-1, rng.below(array.unpadded_bytes()), array.unpadded_bytes() - 1)
  expect array.smallest_size(budget) is none
  expect sim.bytes_allocated(() => { _ = array.smallest_size(budget) }) == 0
}
