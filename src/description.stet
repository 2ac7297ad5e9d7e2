// Reads the text that describes a problem. Each line is one statement, and README.md lists them.
part read_statement

import scan
import ./formula { Formula, eat_keyword, parse_name, parse_number }
import ./problem { Cell, Extent, Field, Load, Loop, Memory, Problem, Read, Step, Tile }
import ./problem { max_count, max_data_bytes, max_extent, max_lane_reads, max_word_bytes }

// `line` is none if the mistake is in the description as a whole.
pub data Mistake { line: Int?, message: Text }

// The statements that have been read so far.
type Draft {
  banks: Int? = none,
  word_bytes: Int? = none,
  lanes: Int? = none,
  budget: Int? = none,
  shape: (Int, Int)? = none,
  array_size: Extent? = none,
  fields: List<Field> = [],
}

pub fn parse(text: Str) -> Problem {
  claim if succeeds { result.is_valid() }
  claim if succeeds and result.array_size is some(size) {
    result.tile.rows == 1 and result.tile.columns == size
  }

  var draft = Draft {}
  each_statement(text, (edit input) => draft.parse_statement(edit input))

  // Reads take a second pass, since they depend on statements that may come after them.
  var parsed = draft.finish(), lane_reads_left = max_lane_reads, names = Set<Text>()
  each_statement(text, (edit input) => {
    if not eat_keyword(edit input, "read") { return skip_line(edit input) }
    statement = parse_read(edit input, parsed, edit names)
    lane_reads_left -= statement.lane_reads(parsed.memory, lane_reads_left)
      else fail input.error("lanes times iterations is over {max_lane_reads}, for all reads so far")
    parsed.reads.push(statement.expand(parsed) catch e { fail input.error(e.message) })
  })

  if parsed.reads.is_empty() {
    fail Mistake { line: none, message: "there's no read statement" }
  }

  parsed
}

fn skip_line(edit input: scan.Scanner) { _ = input.eat_until('\n') }

fn each_statement(text: Str, parse_line: fn(edit scan.Scanner) fails scan.ParseError) {
  for index, line in text.lines() {
    var input = scan.new(line, scan.Comments { line: "#" })
    if input.skip_to_token() is none { continue }
    {
      parse_line(edit input)
      if input.skip_to_token() is not none { fail input.error("unexpected `{input.rest}`") }
    } catch e {
      fail Mistake { line: index + 1, message: e.message }
    }
  }
}

fn Draft.parse_statement(edit self, edit input: scan.Scanner) {
  keyword = parse_name(edit input)
  match keyword {
    "banks" if @banks is none => @banks = parse_amount(edit input, "banks", max_count)
    "word" if @word_bytes is none => @word_bytes = parse_power(edit input, "word", max_word_bytes)
    "lanes" if @lanes is none => @lanes = parse_amount(edit input, "lanes", max_count)
    "budget" if @budget is none => @budget = parse_number(edit input)
    "tile" if @shape is none => @shape = parse_shape(edit input)
    "array" if @array_size is none => @array_size = parse_amount(edit input, "array", max_extent)
    "banks" | "word" | "lanes" | "budget" | "tile" | "array" => {
      fail input.error("{keyword} is given twice")
    }
    "field" => {
      name = parse_name(edit input)
      if @fields.any(field => field.name == name) {
        fail input.error("two fields are named {name}")
      }

      @fields.push(Field { name, bytes: parse_amount(edit input, "a field's size", max_count) })
    }
    "read" => skip_line(edit input)
    else => fail input.error("there's no statement named {keyword}")
  }

  if @shape is not none and @array_size is not none {
    fail input.error("there can be a tile or an array, but not both")
  }
}

fn parse_shape(edit input: scan.Scanner) -> (Int, Int) {
  rows = parse_amount(edit input, "rows", max_extent)
  if not eat_keyword(edit input, "by") { fail input.error("expected `tile ROWS by COLUMNS`") }
  (rows, parse_amount(edit input, "columns", max_extent))
}

fn parse_amount(edit input: scan.Scanner, what: Str, most: Int) -> Int {
  amount = parse_number(edit input)
  if amount < 1 or amount > most { fail input.error("{what} must be from 1 to {most}") }
  amount
}

fn parse_power(edit input: scan.Scanner, what: Str, most: Int) -> Int {
  amount = parse_amount(edit input, what, most)
  if not amount.is_power_of_two() { fail input.error("{what} must be a power of two") }
  amount
}

fn Draft.finish(self) -> Problem {
  (rows, columns) = if @array_size is some(size) {
    (1, size)
  } else {
    @shape else fail Mistake { line: none, message: "there's no tile statement" }
  }

  if @fields.is_empty() {
    fail Mistake { line: none, message: "there's no field statement" }
  }

  if @fields.sum(field => field.bytes) > max_data_bytes / (rows * columns) {
    whole = if @array_size is none { "tile" } else { "array" }
    fail Mistake { line: none, message: "the {whole} holds more than 4 GiB" }
  }

  Problem {
    memory: Memory { banks: @banks else 32, word_bytes: @word_bytes else 4, lanes: @lanes else 32 },
    tile: Tile { rows, columns, fields: @fields },
    budget: @budget,
    array_size: @array_size,
  }
}
