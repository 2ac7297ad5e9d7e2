// Parses a read statement, and works out which record each lane reads in each step.
part of description

// The formulas' variables are those of the loops, in order, and then `lane`.
type ReadStatement {
  name: Text,
  loops: List<Loop>,
  row: Formula,
  column: Formula,
  is_flat: Bool,  // An array's index is a column of row 0.
  condition: Formula,
  load: Load,
  group_size: Int?,
  times: Int,
}

// What may follow the indexes, in any order.
type Clauses {
  width: Int? = none,
  alignment: Int? = none,
  group_size: Int? = none,
  times: Int? = none,
  condition: Formula? = none,
}

type BadRead { message: Text }

fn parse_read(edit input: scan.Scanner, parsed: Problem, edit names: Set<Text>) -> ReadStatement {
  claim if succeeds { result.load.fits(parsed.tile) }

  name = parse_name(edit input)
  if not names.add(name) { fail input.error("two reads are named {name}") }

  loops = parse_loops(edit input)
  variables = loops.map(range => range.variable) + ["lane"]
  input.expect_token(":")
  (first_field, end_field) = parse_fields(edit input, parsed.tile)
  is_flat = parsed.array_size is not none
  row: Formula = if is_flat { :number(0) } else { parse_index(edit input, variables) }
  column = parse_index(edit input, variables)
  if is_flat and input.eat_token("[") { fail input.error("an array takes just one index") }
  clauses = parse_clauses(edit input, variables, parsed.memory)

  width = clauses.width else 1
  bytes = width * parsed.tile.fields[first_field..end_field].sum(field => field.bytes)
  if bytes > max_count {
    fail input.error("a lane can read at most {max_count} bytes at once")
  }

  alignment = clauses.alignment else problem.natural_alignment(bytes)
  ReadStatement {
    name,
    loops,
    row,
    column,
    is_flat,
    condition: clauses.condition else :number(1),
    load: Load { first_field, end_field, width, bytes, alignment },
    group_size: clauses.group_size,
    times: clauses.times else 1,
  }
}

fn parse_loops(edit input: scan.Scanner) -> List<Loop> {
  var loops = List<Loop>()
  while eat_keyword(edit input, "for") {
    variable = parse_name(edit input)
    if variable == "lane" or loops.any(outer => outer.variable == variable) {
      fail input.error("two variables are named {variable}")
    }

    if not eat_keyword(edit input, "in") { fail input.error("expected `for NAME in START..END`") }
    start = parse_number(edit input)
    input.expect_token("..")
    end = parse_number(edit input)
    if end <= start { fail input.error("the range of {variable} is empty") }
    loops.push(Loop { variable, start, end })
  }

  loops
}

// Returns the range of the fields in a list such as `x, y, z`.
fn parse_fields(edit input: scan.Scanner, tile: Tile) -> (Int, Int) {
  claim if succeeds { 0 <= result.0 < result.1 <= tile.fields.size }

  first = parse_field(edit input, tile)
  var end = first + 1
  while input.eat_token(",") {
    if parse_field(edit input, tile) != end {
      fail input.error("fields that are read together must be neighbors, in their declared order")
    }

    end += 1
  }

  (first, end)
}

fn parse_field(edit input: scan.Scanner, tile: Tile) -> Int {
  name = parse_name(edit input)
  tile.fields.find_where(field => field.name == name)
    else fail input.error("there's no field named {name}")
}

fn parse_index(edit input: scan.Scanner, variables: [Text]) -> Formula {
  input.expect_token("[")
  index = formula.parse(edit input, variables)
  input.expect_token("]")
  index
}

fn parse_clauses(edit input: scan.Scanner, variables: [Text], memory: Memory) -> Clauses {
  var clauses = Clauses {}
  loop {
    if clauses.width is none and eat_keyword(edit input, "wide") {
      clauses.width = parse_amount(edit input, "wide", max_count)
    } else if clauses.alignment is none and eat_keyword(edit input, "align") {
      clauses.alignment = parse_power(edit input, "align", max_count)
    } else if clauses.group_size is none and eat_keyword(edit input, "group") {
      clauses.group_size = parse_amount(edit input, "group", memory.lanes)
    } else if clauses.times is none and eat_keyword(edit input, "times") {
      clauses.times = parse_amount(edit input, "times", max_extent)
    } else if clauses.condition is none and eat_keyword(edit input, "if") {
      clauses.condition = formula.parse(edit input, variables)
    } else {
      return clauses
    }
  }
}

// Returns how often the formulas have to be worked out, or none if that's more than `most`.
fn ReadStatement.lane_reads(self, memory: Memory, most: Int) -> Int? {
  var count: Int = memory.lanes
  for range in @loops { count = try count.checked_mul(range.end - range.start) }
  if count <= most { count } else { none }
}

fn ReadStatement.expand(self, parsed: Problem) -> Read {
  proved require @load.fits(parsed.tile)
  claim if succeeds { result.fits(parsed.tile) }

  var steps = List<Step>(), iterations = 1
  for range in @loops { iterations *= range.end - range.start }
  lanes = parsed.memory.lanes
  group_size = @group_size else lanes
  for iteration in 0..iterations {
    for first_lane in 0..lanes by group_size {
      step = @step(parsed.tile, iteration, first_lane, min(first_lane + group_size, lanes))
      if not step.lanes.is_empty() { steps.push(step) }
    }
  }

  if steps.is_empty() {
    fail BadRead { message: "no lane ever takes part in this read" }
  }

  has_group = @group_size is not none
  Read { name: @name, load: @load, times: @times, has_group, loops: @loops, steps }
}

fn ReadStatement.step(self, tile: Tile, iteration: Size, first_lane: Int, end_lane: Int) -> Step {
  claim if succeeds { result.lanes.size == result.cells.size }
  claim if succeeds {
    every cell in result.cells { @load.can_start_at(cell, tile) }
  }

  var step = Step { iteration, lanes: [], cells: [] }
  var values = problem.loop_values(@loops, iteration) + [first_lane]
  for lane in first_lane..end_lane {
    values[@loops.size] = lane
    found = @cell(tile, values) catch e {
      place = (problem.loop_labels(@loops, iteration) + ["lane {lane}"]).join(", ")
      match e {
        formula.Fault(fault) => fail BadRead { message: "at {place}: a formula {fault.message}" }
        BadRead(bad) => fail BadRead { message: "at {place}: {bad.message}" }
      }
    }

    if found is some(cell) {
      step.lanes.push(u16(lane))
      step.cells.push(cell)
    }
  }

  step
}

// Returns where one lane's load starts, or none if the lane is idle.
fn ReadStatement.cell(self, tile: Tile, values: [Int]) -> Cell? {
  claim if succeeds and result is some(cell) { @load.can_start_at(cell, tile) }

  if @condition.value(values) == 0 { return none }
  row = @row.value(values)
  column = @column.value(values)
  if @is_flat and (column < 0 or column > tile.columns - @load.width) {
    outside = if column < 0 { column } else { max(column, tile.columns) }
    fail BadRead { message: "record {outside} is outside the array" }
  }

  if row < 0 or row >= tile.rows { fail BadRead { message: "row {row} is outside the tile" } }
  if column < 0 or column >= tile.columns {
    fail BadRead { message: "column {column} is outside the tile" }
  }

  if column + @load.width > tile.columns {
    fail BadRead {
      message: "{@load.width} records from column {column} run past the end of the row",
    }
  }

  Cell { row: u32(row), column: u32(column) }
}
