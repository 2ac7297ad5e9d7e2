import ./description
import ./layout { Grid }
import ./swizzle { Swizzle, Term }

const floats: List<Field> = [Field { name: "x", bytes: 4 }, Field { name: "y", bytes: 4 }]

fn traffic_of(statement: Str) -> Traffic {
  parsed = description.parse("tile 32 by 64\nfield x 4\nfield y 4\nread r {statement}")
  Traffic.of(parsed.reads[0], parsed.memory)
}

test "steps that read the same cells are merged, whichever lanes read them" {
  flow = traffic_of("for i in 0..6: x[i % 2][(lane + i) % 4] times 10")
  expect flow.patterns.map(pattern => (pattern.cells.size, pattern.repeats)) == [(4, 30), (4, 30)]
  expect flow.starts.size == 8
}

test "the floor comes from how many different bytes are read" {
  expect traffic_of(": x[lane][0]").floor == 0
  expect traffic_of(": x[lane][0] wide 4 times 2").floor == 6
  expect traffic_of(": x[0][0] wide 4").floor == 0
  expect traffic_of(": x[0][lane] wide 4").floor == 1
}

test "a wide read survives only padding and swizzles that move it as a whole" {
  flow = traffic_of(": x[lane][4] wide 4")
  for (record_bytes, row_bytes, column_bit, survives) in [
    (4, 272, 2, true),
    (4, 264, 2, false),
    (4, 272, 1, false),
    (8, 512, 2, false),
  ] {
    grid = Grid {
      record_bytes,
      row_bytes,
      swizzle: Swizzle { first: Term { column_bit, bits: 1 } },
    }

    expect flow.stays_whole(floats[..1], [Place { base: 0, grid, offset: 0 }]) == survives
  }
}

test "fields that are read together can have no gap, and can't change places" {
  flow = traffic_of(": x, y[lane][0] align 4")
  x = Place { base: 0, grid: Grid { record_bytes: 16, row_bytes: 1024 }, offset: 4 }
  offset = each(0, 8, 12)
  expect flow.stays_whole(floats, [x, Place { ..x, offset }]) == (offset == 8)
}
