// Tests the command line and the input. The helpers here also serve the tests in end_to_end/.
import server/scenarios { CommandResult, run_command, write_file }

const transpose: [u8] = embed "../examples/transpose.tile"

pub const alignment_advice = "no layout tried keeps every wide read contiguous and aligned. If one needn't be aligned, give it `align 1`"

// Runs the scene on a machine that has the real main, and a file named transpose.
pub fn with_tool(scene: fn()) {
  scenarios.run(main, autostart: false, () => {
    write_file("transpose", transpose)
    scene()
  })
}

pub fn expect_answer(arguments: Str, input: Str, expected: Str) {
  with_tool(() => {
    expect run_command(arguments, input: input) == CommandResult { stdout: expected }
  })
}

pub fn expect_refusal(arguments: Str, input: Str, exit_code: u8, message: Str) {
  with_tool(() => {
    expect run_command(arguments, input: input) == refused(exit_code, message)
  })
}

pub fn refused(exit_code: u8, message: Str) -> CommandResult {
  CommandResult { exit_code, stderr: "bankfit: {message}\n" }
}

// What the command would print. It needs no simulated machine, so it suits generated inputs.
pub fn result_of(text: Str, budget: Size? = none, unit: Unit = :bytes) -> CommandResult {
  stdout = answer(text, budget, unit) catch e { return refused(e.exit.code, e.message) }
  CommandResult { stdout }
}

test "--budget replaces the file's budget, whether it's higher or lower" with scenarios {
  // A word of padding in each row takes 48 bytes, and saves both waits.
  tile = "banks 3\nlanes 3\ntile 3 by 3\nfield x 4\nread r: x[lane][0]\n"
  in_file = each("", "budget 0", "budget 36", "budget 48", "budget 999")
  with_tool(() => {
    roomy = run_command("--budget 48", input: tile + in_file)
    expect roomy == run_command("", input: tile + "budget 48")
    expect roomy.stdout.contains("= 16*row + 4*col\n") and roomy.stdout.contains("budget is 48\n")
    snug = run_command("-b 47", input: tile + in_file)
    expect snug == run_command("", input: tile + "budget 47")
    expect snug.stdout.contains("= 12*row + 4*col\n") and snug.stdout.contains("budget is 47\n")
    expect run_command("--budget 0", input: tile + in_file)
      == refused(1, "nothing fits: the smallest layout needs a budget of 36")
  })
}

test "a byte-order mark is skipped" with scenarios {
  with_tool(() => {
    expect run_command("", input: concat(["\u{feff}", transpose])) == run_command("transpose")
  })
}

test "a named file can have a byte-order mark, CRLF, comments and hexadecimal" with scenarios {
  lines = [
    "\u{feff}# Saved with a byte-order mark and CRLF",
    "read down for i in 0..8: d[lane & 0x7][i]  # a column",
    "",
    "budget 0x200",
    "field d 8",
    "word 8",
    "banks 8",
    "lanes 8",
    "tile 8 by 8",
  ]

  expected = """
    Byte addresses
      d[row][col] = 64*row + 8*(col ^ (row & 7))

    Memory
      512 bytes: 512 of data and 0 of padding, starting at a multiple of 8
      A plain array of records takes 512 bytes, and the budget is 512

    Waits        plain  best  floor
      down          56     0      0
      all reads     56     0      0

    No collisions remain.

    """
  with_tool(() => {
    write_file("doubles.tile", lines.join("\r\n") + "\r\n")
    expect run_command("doubles.tile") == CommandResult { stdout: expected }
  })
}

test "--elements is in the help, and takes no value" with scenarios {
  with_tool(() => {
    expect run_command("--help").stdout.contains("  --elements  ")
    expect run_command("--elements transpose").stdout.starts_with("Element indexes\n")
    expect run_command("transpose --elements=4").exit_code == 2
  })
}

test "each way to fail has its message and exit code" with scenarios {
  with_tool(() => {
    expect run_command("transpose --budget 4095")
      == refused(1, "nothing fits: the smallest layout needs a budget of 4096")
    expect run_command("transpose --budget 4096").exit_code == 0
    expect run_command("", input: "tile 1 by 4\nfield x 4\nread r: x[0][1] wide 2")
      == refused(1, alignment_advice)
    expect run_command("missing") == refused(2, "\"missing\": no such file or folder")
    expect run_command("", input: "\nword 5") == refused(2, "line 2: word must be a power of two")
    expect run_command("", input: "") == refused(2, "there's no tile statement")
    write_file("binary", [u8(255)])
    expect run_command("binary") == refused(2, "the input isn't UTF-8")
    expect run_command("transpose --budget lots").exit_code == 2
  })
}

const every_part = "banks 4\nword 4\nlanes 4\nbudget 900\ntile 4 by 8\nfield x 4\nfield y 2\nread r for i in 0..2: x, y[lane][i*2] wide 1 align 4 group 2 times 3 if lane<3"

const flat_parts =
  "banks 4\nlanes 4\narray 21\nfield x 4\nread r for i in 0..2: x[4*lane+i*2] wide 2"

test "a damaged description gets an answer or a refusal, and never a panic" {
  whole = each(every_part, flat_parts)
  for at in 0..whole.size {
    for damage in ["", "0", "9", "-", " ", "\n", "#", "é"] {
      _ = result_of(whole[..at] + damage + whole[at + 1..])
    }
  }

  expect result_of(whole).stdout.starts_with("Byte addresses")
}
