// Words the result: the address formulas, the memory that they cost, and the waits.
import unicode
import ./layout { Layout, Mapping }
import ./lemmas/figures
import ./problem { Extent, Field, Memory, Problem, Read }
import ./rules
import ./swizzle { Swizzle, Term }
import ./traffic { Traffic }
import ./waits { Counter }

// What the formulas count in. The rest of the report is always in bytes.
pub table Unit | heading: Str {
  bytes        | "Byte addresses"
  elements     | "Element indexes"
}

// Some of this field's elements lie between two indexes.
pub data NoIndex { field: Field }

pub fn text(given: Problem, best: Layout, unit: Unit) -> Text {
  proved require given.is_valid(), layout.sound(best, given.tile)

  plain = layout.plain(given.tile)
  [
    formulas(given, best, unit),
    memory_cost(given, plain, best),
    waits_table(given, plain, best) + group_warnings(given),
  ].join("\n")
}

// Each formula is a valid expression in C, and in most other languages.
fn formulas(given: Problem, best: Layout, unit: Unit) -> Text {
  var out = "{unit.heading}\n"
  for at, field in given.tile.fields {
    mapping = match unit {
      :bytes => best.places[at].in_bytes()
      :elements => best.places[at].in_elements(field.bytes, given.tile) else fail NoIndex { field }
    }

    out.add(
      if given.array_size is none {
        "  {field.name}[row][col] = {address_formula(mapping, unit)}\n"
      } else {
        "  {field.name}[idx] = {flat_formula(mapping, given.tile.columns, unit)}\n"
      }
    )
  }

  out
}

fn address_formula(mapping: Mapping, unit: Unit) -> Text {
  slot = swizzled("col", mapping.swizzle, "row", 0)
  rows = product(mapping.row_stride, "row", unit)
  "{rows} + {product(mapping.record_stride, slot, unit)}{start_formula(mapping)}"
}

// The width is a power of two or the whole array's, so the row is always the high bits of `idx`.
fn flat_formula(mapping: Mapping, width: Extent, unit: Unit) -> Text {
  row_shift = (width - 1).bit_width()
  padding = mapping.row_stride - width * mapping.record_stride
  slot = swizzled("idx", mapping.swizzle, "idx", row_shift)
  var out = product(mapping.record_stride, slot, unit)
  if padding > 0 {
    out.add(" + {product(padding, shifted("idx", row_shift), unit)}")
  }

  out + start_formula(mapping)
}

fn product(factor: Int, operand: Str, unit: Unit) -> Text {
  if factor == 1 and unit is :elements { operand } else { "{factor}*{operand}" }
}

fn start_formula(mapping: Mapping) -> Text {
  if mapping.start > 0 { " + {mapping.start}" } else { "" }
}

// The row is the bits of the variable `row`, from `row_shift` up.
fn swizzled(index: Str, permutation: Swizzle, row: Str, row_shift: Int) -> Text {
  terms = [permutation.first, permutation.second].filter(term => term.bits > 0)
  keys = terms.map(term => key_formula(term, shifted(row, row_shift + term.row_bit)))
  if keys.is_empty() { index } else { "({index} ^ {keys.join(" ^ ")})" }
}

fn key_formula(term: Term, row_bits: Str) -> Text {
  if term.is_spread {
    return "(({row_bits} & 1) * {term.mask() << term.column_bit})"
  }

  masked = "({row_bits} & {term.mask()})"
  if term.column_bit == 0 { masked } else { "({masked} << {term.column_bit})" }
}

fn shifted(variable: Str, bits: Int) -> Text {
  if bits == 0 { variable } else { "({variable} >> {bits})" }
}

fn memory_cost(given: Problem, plain: Layout, best: Layout) -> Text {
  data_bytes = given.data_bytes()
  var out = "Memory\n  {byte_count(best.bytes)}: {data_bytes.with_commas()} of data"
  out.add(" and {(best.bytes - data_bytes).with_commas()} of padding")

  // The addresses count from the tile's start, so they're only aligned if that is.
  out.add(", starting at a multiple of {given.alignment()}\n")
  plain_bytes = given.record_count() * plain.places[0].grid.record_bytes
  out.add("  A plain array of records takes {byte_count(plain_bytes)}")
  if given.budget is some(budget) { out.add(", and the budget is {budget.with_commas()}") }
  out + "\n"
}

fn byte_count(bytes: Int) -> Text {
  if bytes == 1 { "1 byte" } else { "{bytes.with_commas()} bytes" }
}

fn waits_table(given: Problem, plain: Layout, best: Layout) -> Text {
  proved require given.is_valid(), layout.sound(plain, given.tile), layout.sound(best, given.tile)

  var rows: List<List<Text>> = [["Waits", "plain", "best", "floor"]]
  var plain_total: Int? = 0, best_total = 0, floor_total = 0
  for statement in given.reads {
    flow = Traffic.of(statement, given.memory)
    before = waits_in(given, plain, flow)
    after = waits_in(given, best, flow) else panic("the best layout breaks a wide read")
    rows.push(waits_row(statement.name, before, after, flow.floor))
    plain_total = if (plain_total, before) is (some(sum), some(more)) { sum + more } else { none }
    best_total += after
    floor_total += flow.floor
  }

  rows.push(waits_row("all reads", plain_total, best_total, floor_total))
  var out = unicode.format_table(rows, [:left, :right, :right, :right])
  if plain_total is none {
    out.add("  (-: a plain array would split or misalign a wide read)\n")
  }

  out
}

fn group_warnings(given: Problem) -> Text {
  var out = ""
  for statement in given.reads {
    if not may_need_group(statement, given.memory) { continue }
    out.add("  ({statement.name}: all lanes go at once. ")
    out.add("If your hardware serves fewer at a time, add `group N`)\n")
  }

  out
}

// Hardware often splits wide loads that don't all fit in the banks, and then other lanes collide.
fn may_need_group(statement: Read, memory: Memory) -> Bool {
  not statement.has_group
    and statement.load.bytes > memory.word_bytes
    and memory.lanes > 1
    and memory.lanes * statement.load.bytes > memory.sweep_bytes()
}

fn waits_row(name: Str, plain: Int?, best: Int, floor: Int) -> List<Text> {
  [
    "  {name}",
    plain.map(count => count.with_commas()) else "-",
    best.with_commas(),
    floor.with_commas(),
  ]
}

// Returns none if the layout can't serve the read.
fn waits_in(given: Problem, chosen: Layout, flow: Traffic) -> Int? {
  proved require layout.sound(chosen, given.tile),
    flow.statement.fits(given.tile),
    flow.memory == given.memory
  spec waits = rules.waits(flow.statement, chosen.places[flow.load.first_field], given.memory)
  claim if result is some(count) { count == waits and flow.floor <= count }
  claim if result is not none {
    rules.stays_contiguous(flow.statement, given.tile, chosen.places)
  }

  if not flow.is_whole_in(chosen, given.tile) { return none }
  proof figures.sound_layouts_suit(flow, chosen, given.tile)
  proof figures.no_layout_beats_the_floor(flow, chosen, given.tile)
  var counter = Counter(given.memory)
  place = chosen.places[flow.load.first_field]
  counter.avoidable_waits(flow, place, Int.max_value()).map(avoidable => flow.floor + avoidable)
}
