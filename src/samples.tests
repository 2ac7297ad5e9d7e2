// Draws small problems. Each comes as the text that a user would write, and as what README.md says
// that text means, which is worked out here without the program's parser or any of its functions.
import random
import ./model
import ./problem { Cell, Field, Load, Loop, Memory, Problem, Read, Step, Tile }

pub data Sample { text: Text, meaning: Problem }

pub fn pick(edit rng: random.Rng, choices: [Int]) -> Int { choices[rng.below(choices.size)] }

// Returns a valid description with no budget. Its wide reads may be impossible to lay out.
pub fn draw(edit rng: random.Rng) -> Sample {
  rows = pick(edit rng, [1, 3, 4, 8])
  columns = pick(edit rng, [3, 4, 5, 6, 8])
  draw_with_shape(edit rng, rows, columns, is_flat: false)
}

// The same, for a flat array, which means a tile of one row.
pub fn draw_array(edit rng: random.Rng) -> Sample {
  size = pick(edit rng, [3, 4, 7, 9, 12, 16, 16, 18, 23, 24, 32, 32])
  draw_with_shape(edit rng, 1, size, is_flat: true)
}

fn draw_with_shape(edit rng: random.Rng, rows: Int, columns: Int, is_flat: Bool) -> Sample {
  memory = Memory {
    banks: pick(edit rng, [1, 3, 4, 4, 6, 8]),
    word_bytes: pick(edit rng, [1, 2, 4, 4, 8]),
    lanes: pick(edit rng, [3, 4, 8]),
  }

  var text: Text = if is_flat { "array {columns}" } else { "tile {rows} by {columns}" }
  text.add("\nlanes {memory.lanes}\n")
  text.add("banks {memory.banks}\nword {memory.word_bytes}\n")

  // Fields of one size have no gaps between them, so they can be loaded together.
  sizes = [1, 2, 2, 3, 4, 4, 8]
  usual_size = pick(edit rng, sizes)
  var fields = List<Field>()
  for at in 0..pick(edit rng, [1, 2, 3, 3, 4]) {
    bytes = if rng.below(3) == 0 { usual_size } else { pick(edit rng, sizes) }
    fields.push(Field { name: "f{at}", bytes })
    text.add("field f{at} {bytes}\n")
  }

  var meaning = Problem { memory, tile: Tile { rows, columns, fields }, budget: none }
  if is_flat { meaning.array_size = columns }
  for number in 0..1 + rng.below(3) {
    plan = ReadPlan.draw(edit rng, meaning)
    text.add("read r{number}{plan.text(is_flat)}\n")
    meaning.reads.push(plan.meaning("r{number}", meaning))
  }

  Sample { text, meaning }
}

// Returns a tile that's read as in an FFT, since spreads seldom win on the other samples.
pub fn draw_butterflies(edit rng: random.Rng) -> Text {
  (lanes, wide) = [(8, 1), (8, 1), (16, 1), (16, 1), (8, 2)][rng.below(5)]
  row_step = pick(edit rng, [1, 1, 2])
  columns = lanes * wide + pick(edit rng, [0, 0, 0, 4, 8])
  var text = "tile {row_step + 1} by {columns}\nbanks {lanes * wide}\nlanes {lanes}\nfield f0 4\n"
  if rng.below(3) == 0 { text.add("field f1 {pick(edit rng, [1, 4, 32])}\n") }
  index = "((lane >> s << (s + 1)) + lane % (1 << s))"
  text.add("read r for s in {pick(edit rng, [0, 0, 0, 1])}..{lanes.bit_width()}: ")
  text + "f0[{index} / {lanes} * {row_step}][{index} % {lanes} * {wide}] wide {wide}\n"
}

// The formula `(lane * a / b + i * c + j * d) % count * scale`, with a weight for each loop.
type Formula { lane_times: Int, lane_over: Int, weights: List<Int>, count: Int, scale: Int }

fn Formula.draw(edit rng: random.Rng, loops: [Loop], count: Int, scale: Int) -> Formula {
  var weights = List<Int>()
  for _ in loops { weights.push(pick(edit rng, [0, 1, 1, 2])) }
  Formula { lane_times: rng.below(4), lane_over: 1 + rng.below(3), weights, count, scale }
}

fn Formula.text(self, loops: [Loop]) -> Text {
  var sum = "lane * {@lane_times} / {@lane_over}"
  for at, range in loops { sum.add(" + {range.variable} * {@weights[at]}") }
  "({sum}) % {@count} * {@scale}"
}

fn Formula.value(self, lane: Int, values: [Int]) -> Int {
  var sum = lane * @lane_times / @lane_over
  for at, value in values { sum += value * @weights[at] }
  sum % @count * @scale
}

// A read statement. A clause that's none is left out of its text.
type ReadPlan {
  loops: List<Loop>,
  first_field: Int,
  end_field: Int,
  row: Formula,
  column: Formula,
  wide: Int?,
  align: Int?,
  group: Int?,
  times: Int?,
  condition: Formula?,  // Lane 1 always takes part, whatever this says.
}

// Returns none for a 0.
fn pick_clause(edit rng: random.Rng, choices: [Int]) -> Int? {
  choice = pick(edit rng, choices)
  if choice == 0 { none } else { choice }
}

fn ReadPlan.draw(edit rng: random.Rng, given: Problem) -> ReadPlan {
  var loops = List<Loop>()
  for variable in ["i", "j", "k"].first_items(pick(edit rng, [0, 1, 1, 1, 2, 2, 3])) {
    start = pick(edit rng, [0, 0, 1, 5])
    most = if loops.is_empty() { 3 } else { 2 }
    loops.push(Loop { variable, start, end: start + pick(edit rng, [1, 2, most, most]) })
  }

  field_count = min(pick(edit rng, [1, 1, 1, 1, 2, 3]), given.tile.fields.size)
  first_field = rng.below(given.tile.fields.size - field_count + 1)
  wide = pick_clause(edit rng, [0, 0, 0, 1, 2, 3])
  width = wide else 1

  // The loads of a sliding read can start in any column, so they overlap.
  is_sliding = rng.below(4) == 0
  (count, scale) = if is_sliding {
    (given.tile.columns - width + 1, 1)
  } else {
    stride = if given.array_size is none { width } else { width * pick(edit rng, [1, 1, 2, 4]) }
    ((given.tile.columns - width) / stride + 1, stride)
  }

  alignments: List<Int> = if is_sliding { [1, 1, 2, 4] } else { [0, 0, 0, 0, 0, 0, 1, 8, 16] }
  ReadPlan {
    loops,
    first_field,
    end_field: first_field + field_count,
    row: Formula.draw(edit rng, loops, given.tile.rows, 1),
    column: Formula.draw(edit rng, loops, count, scale),
    wide,
    align: pick_clause(edit rng, alignments),
    group: pick_clause(edit rng, [0, 0, 0, 2, 3, given.memory.lanes]),
    times: pick_clause(edit rng, [0, 1, 2, 3]),
    condition: if rng.below(3) == 0 { Formula.draw(edit rng, loops, 3, 1) } else { none },
  }
}

fn ReadPlan.text(self, is_flat: Bool) -> Text {
  var text = ""
  for range in @loops {
    text.add(" for {range.variable} in {range.start}..{range.end}")
  }

  fields = List.filled_by(@end_field - @first_field, at => "f{@first_field + at}")
  row: Text = if is_flat { "" } else { "[{@row.text(@loops)}]" }
  text.add(": {fields.join(", ")}{row}[{@column.text(@loops)}]")
  if @wide is some(width) { text.add(" wide {width}") }
  if @condition is some(condition) { text.add(" if lane == 1 || {condition.text(@loops)}") }
  if @align is some(bytes) { text.add(" align {bytes}") }
  if @times is some(count) { text.add(" times {count}") }
  if @group is some(size) { text.add(" group {size}") }
  text
}

fn ReadPlan.meaning(self, name: Str, given: Problem) -> Read {
  width = @wide else 1
  var bytes = 0
  for at in @first_field..@end_field { bytes += width * given.tile.fields[at].bytes }
  alignment = @align else model.alignment_of(bytes)
  load = Load { first_field: @first_field, end_field: @end_field, width, bytes, alignment }

  var steps = List<Step>()
  for iteration, values in iterations(@loops) {
    var step_of_group = Map<Int, Step>()
    for lane in 0..given.memory.lanes {
      if lane != 1 and @condition?.value(lane, values) == 0 { continue }
      group = if @group is some(size) { lane / size } else { 0 }
      edit step = step_of_group.get_or_insert(group, Step { iteration, lanes: [], cells: [] })
      step.lanes.push(u16(lane))
      step.cells.push(Cell {
        row: u32(@row.value(lane, values)),
        column: u32(@column.value(lane, values)),
      })
    }

    steps.append(step_of_group.values())
  }

  Read { name, load, times: @times else 1, has_group: @group is not none, loops: @loops, steps }
}

// Lists the variables' values in the order that nested loops would reach them.
fn iterations(loops: [Loop]) -> List<List<Int>> {
  outer = loops.first() else return [[]]
  var found = List<List<Int>>()
  for value in outer.start..outer.end {
    for inner in iterations(loops[1..]) { found.push([value] + inner) }
  }

  found
}
