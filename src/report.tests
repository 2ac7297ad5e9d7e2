import random
import ./description
import ./fold
import ./formula { evaluate }
import ./layout { Grid, Place }
import ./model
import ./problem { Cell }
import ./samples
import ./search
import ./swizzle { Swizzle }

test "a printed formula gives the address that was measured" (place: Place, cell: Cell) {
  printed = address_formula(place.in_bytes(), :bytes)
  expect evaluate(printed, ["row", "col"], [cell.row, cell.column]) == place.address(cell)
}

test "a formula leaves out shifts and offsets of 0" {
  grid = Grid { record_bytes: 4, row_bytes: 132 }
  expect address_formula(Place { base: 0, grid, offset: 0 }.in_bytes(), :bytes) == "132*row + 4*col"
  mixed = Swizzle { first: Term { bits: 2 }, second: Term { row_bit: 3, column_bit: 1, bits: 3 } }
  expect address_formula(
    Place { base: 64, grid: Grid { ..grid, swizzle: mixed }, offset: 2 }.in_bytes(),
    :bytes,
  ) == "132*row + 4*(col ^ (row & 3) ^ (((row >> 3) & 7) << 1)) + 66"
}

test "a spread is printed as a product with its mask" {
  for (row_bit, column_bit, bits, printed) in [
    (0, 0, 4, "64*row + 4*(col ^ ((row & 1) * 15))"),
    (2, 1, 3, "64*row + 4*(col ^ (((row >> 2) & 1) * 14))"),
  ] {
    first = Term { row_bit, column_bit, bits, is_spread: true }
    grid = Grid { record_bytes: 4, row_bytes: 64, swizzle: Swizzle { first } }
    expect address_formula(Place { base: 0, grid, offset: 0 }.in_bytes(), :bytes) == printed
  }
}

test "an array's formula takes the row's bits from idx, and leaves out what's 0" {
  grid = Grid { record_bytes: 4, row_bytes: 128 }
  expect flat_formula(Place { base: 0, grid, offset: 0 }.in_bytes(), 32, :bytes) == "4*idx"
  expect flat_formula(Place { base: 0, grid, offset: 2 }.in_bytes(), 16, :bytes)
    == "4*idx + 64*(idx >> 4) + 2"
  mixed = Swizzle { first: Term { column_bit: 2, bits: 1 }, second: Term { row_bit: 1, bits: 2 } }
  expect flat_formula(
    Place { base: 64, grid: Grid { ..grid, swizzle: mixed }, offset: 2 }.in_bytes(),
    32,
    :bytes,
  ) == "4*(idx ^ (((idx >> 5) & 1) << 2) ^ ((idx >> 6) & 3)) + 66"
}

// Returns a report's lines, with single spaces and no commas.
fn plain_lines(report: Str) -> List<Text> {
  report.replace(",", "").lines().map(line => line.words().list().join(" "))
}

fn printed_alignment(report: Str) -> Int? {
  rest = try report.cut_text("starting at a multiple of ").1
  rest.cut('\n').0.to_int()
}

fn expected_memory(given: Problem, best: Layout) -> List<Text> {
  var data_bytes = 0, alignments: List<Int> = [given.memory.word_bytes]
  for field in given.tile.fields {
    data_bytes += field.bytes * given.tile.rows * given.tile.columns
    alignments.push(model.alignment_of(field.bytes))
  }

  for statement in given.reads { alignments.push(statement.load.alignment) }
  strictest = alignments.max() else panic("a word has an alignment")
  budget: Text = given.budget.map(bytes => " and the budget is {bytes}") else ""
  [
    "Memory",
    "{best.bytes} bytes: {data_bytes} of data and {best.bytes - data_bytes} of padding starting at a multiple of {strictest}",
    "A plain array of records takes {model.plain(given).bytes} bytes{budget}",
  ]
}

// `laid_out` is the problem that `best` is for: the given one, or for an array, a fold of it.
fn expected_waits(given: Problem, laid_out: Problem, best: Layout) -> List<Text> {
  var lines: List<Text> = ["Waits plain best floor"]
  var plain_total = 0, best_total = 0, floor_total = 0, plain_serves_all = true
  for at, statement in given.reads {
    before = model.read_waits(given, model.plain(given), statement)
    after = model.read_waits(laid_out, best, laid_out.reads[at]) else panic("a wide read is broken")
    floor = model.read_floor(given, statement)
    lines.push("{statement.name} {before.map(count => "{count}") else "-"} {after} {floor}")
    if before is some(count) { plain_total += count } else { plain_serves_all = false }
    best_total += after
    floor_total += floor
  }

  if plain_serves_all {
    lines.push("all reads {plain_total} {best_total} {floor_total}")
  } else {
    lines.push("all reads - {best_total} {floor_total}")
    lines.push("(-: a plain array would split or misalign a wide read)")
  }

  // end_to_end/warnings.tests has the model of which reads these are.
  lines + given.reads
    .filter(one => may_need_group(one, given.memory))
    .map(
      one => "({one.name}: all lanes go at once. If your hardware serves fewer at a time add `group N`)"
    )
}

test "every line of a report agrees with the model" (seed: u32) {
  var rng = random.new(seed)
  for _ in 0..4 {
    var given = samples.draw(edit rng).meaning
    if rng.below(2) == 0 { given.budget = model.plain(given).bytes + rng.below(24) }
    best = search.best_layout(given).layout catch _ { continue }
    addresses = List.filled_by(best.places.size, at => {
      "f{at}[row][col] = {address_formula(best.places[at].in_bytes(), :bytes)}"
    })

    sections = [
      ["Byte addresses"] + addresses,
      expected_memory(given, best),
      expected_waits(given, given, best),
    ]

    expect plain_lines(text(given, best, :bytes)).join("\n")
      == sections.map(lines => lines.join("\n")).join("\n\n")
  }
}

test "an array's report has the data, plain array and floor of just its records" (seed: u32) {
  var rng = random.new(seed)
  for _ in 0..4 {
    flat = samples.draw_array(edit rng).meaning
    chosen = fold.best_fold(flat) catch _ { continue }
    best = chosen.best.layout
    expect plain_lines(text(chosen.folded, best, :bytes))[flat.tile.fields.size + 2..].join("\n")
      == (expected_memory(flat, best) + [""] + expected_waits(flat, chosen.folded, best)).join("\n")
  }
}

test "an array's printed formulas give each record the address that was measured" (seed: u32) {
  var rng = random.new(seed)
  for _ in 0..4 {
    flat = samples.draw_array(edit rng).meaning
    chosen = fold.best_fold(flat) catch _ { continue }
    lines = text(chosen.folded, chosen.best.layout, :bytes).lines().map(line => "{line}")
    width = chosen.folded.tile.columns
    for at, place in chosen.best.layout.places {
      printed = lines[at + 1].strip_prefix("  f{at}[idx] = ") else panic("a formula is missing")
      for idx in 0..flat.tile.columns {
        expect evaluate(printed, ["idx"], [idx]) == model.address(place, idx / width, idx % width)
      }
    }
  }
}

test "a formula in idx is right for any swizzle within the width" (seed: u32) {
  var rng = random.new(seed)
  shift = 1 + rng.below(19)
  var terms = List<Term>()
  for _ in 0..2 {
    column_bit = rng.below(shift)
    bits = rng.below(shift - column_bit + 1)
    terms.push(Term {
      row_bit: rng.below(20 - shift),
      column_bit,
      bits,
      is_spread: rng.below(2) == 0,
    })
  }

  record_bytes = 1 + rng.below(64)
  row_bytes = (record_bytes << shift) + rng.below(3) * rng.below(64)
  grid = Grid { record_bytes, row_bytes, swizzle: Swizzle { first: terms[0], second: terms[1] } }
  place = Place { base: rng.below(2) * 4096, grid, offset: rng.below(4) }
  for _ in 0..20 {
    idx = rng.below(1 << 20)
    expect evaluate(flat_formula(place.in_bytes(), 1 << shift, :bytes), ["idx"], [idx])
      == model.address(place, idx >> shift, idx % (1 << shift))
  }
}

test "a tile that starts where the report allows is as aligned and as fast as at 0" (seed: u32) {
  var rng = random.new(seed)
  for _ in 0..4 {
    given = samples.draw(edit rng).meaning
    best = search.best_layout(given).layout catch _ { continue }
    alignment = printed_alignment(text(given, best, :bytes)) else panic("no alignment is printed")
    start = alignment * (1 + 2 * rng.below(4))
    moved = Layout {
      places: best.places.map(place => Place { ..place, base: place.base + start }),
      bytes: best.bytes + start,
    }

    expect model.gives_each_element_its_own_bytes(given, moved)
    for statement in given.reads {
      expect model.read_waits(given, moved, statement) == model.read_waits(given, best, statement)
    }
  }
}

fn report_for(description_text: Str) -> Text {
  given = description.parse(description_text)
  text(given, search.best_layout(given).layout, :bytes)
}

test "the start is aligned for the word, the field or the read, whichever needs most" {
  tile = "tile 1 by 8\nfield a 1\nread first: a[0][0]\n"
  expect printed_alignment(report_for(tile + "word 2")) == 2
  expect printed_alignment(report_for(tile + "field b 24\nfield c 1")) == 8
  expect printed_alignment(report_for(tile + "read r: a[0][0] align 64\nread s: a[0][0]")) == 64
}

test "one byte is singular" {
  expect report_for("tile 1 by 1\nfield x 1\nread r: x[0][0]").contains("  1 byte: 1 of data")
}
