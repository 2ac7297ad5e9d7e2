// bankfit [FILE] [--budget BYTES] [--elements]
import cli
import io
import system
import ./description
import ./fold
import ./layout { Layout }
import ./picture
import ./problem { Field, Problem }
import ./refusal { NoLayout }
import ./report { Unit }
import ./search

// Finds a layout for a tile or an array of records, so that parallel readers collide less on memory
// banks.
data Options {
  file: cli.FileOrDash?,  // the records and their reads (default: standard input)
  budget: Size?,          // the most memory to use, in place of the file's budget
  elements: Bool,         // print indexes for typed pointers, in place of byte addresses
}

Options is cli.Cli { file as "FILE", budget as "-b --budget BYTES" }

table Exit    | code: u8 {
  no_layout   | 1
  bad_input   | 2
  output_lost | 3
}

type Failure { exit: Exit, message: Text }

fn answer(text: Str, budget: Size?, unit: Unit) -> Text {
  var given = description.parse(text) catch e {
    message = if e.line is some(line) { "line {line}: {e.message}" } else { e.message }
    fail Failure { exit: :bad_input, message }
  }

  if budget is some(bytes) { given.budget = bytes }
  (laid_out, best) = choose_layout(given) catch e {
    fail Failure { exit: :no_layout, message: explanation(e) }
  }

  printed(laid_out, best, unit)
}

// Returns the best layout, and the problem that it's a layout of, which for an array is a fold.
fn choose_layout(take given: Problem) -> (Problem, Layout) {
  proved require given.is_valid(), given.array_size is none or given.tile.rows == 1
  claim if succeeds {
    result.0.is_valid() and layout.sound(result.1, result.0.tile)
  }

  if given.array_size is none {
    best = search.best_layout(given)
    (given, best.layout)
  } else {
    chosen = fold.best_fold(given)
    (chosen.folded, chosen.best.layout)
  }
}

fn printed(given: Problem, best: Layout, unit: Unit) -> Text {
  proved require given.is_valid(), layout.sound(best, given.tile)

  summary = report.text(given, best, unit) catch e {
    fail Failure { exit: :bad_input, message: why_no_index(e.field) }
  }

  summary + "\n" + picture.text(given, best)
}

fn why_no_index(field: Field) -> Text {
  "--elements can't index {field.name}: in the best layout, its addresses aren't all multiples of its {field.bytes} bytes. Leave the option out to get byte addresses"
}

fn explanation(reason: NoLayout) -> Text {
  match reason {
    :over_budget(smallest) => "nothing fits: the smallest layout needs a budget of {smallest}"
    :wide_reads_clash => "no layout tried keeps every wide read contiguous and aligned. If one needn't be aligned, give it `align 1`"
    :wide_read_has_gap => "no layout tried keeps every wide read contiguous, however it's aligned. One would span a gap between fields, or a field that it doesn't read"
  }
}

fn run(options: Options) {
  bytes = io.reader_or_stdin(options.file?.path()).read_all() catch e {
    fail Failure { exit: :bad_input, message: "{e}" }
  }

  text = bytes.utf8() else fail Failure { exit: :bad_input, message: "the input isn't UTF-8" }
  unit: Unit = if options.elements { :elements } else { :bytes }
  output = answer(text.trim_prefix("\u{feff}"), options.budget, unit)
  io.write_stdout(output) catch e {
    fail Failure { exit: :output_lost, message: "output was lost: {e}" }
  }
}

fn main() -> u8 {
  options = cli.read<Options>("bankfit") catch e { return cli.report(e) }
  run(options) catch e {
    return io.report(e.exit.code, "bankfit: {system.unquoted_line(e.message)}")
  }

  0
}
