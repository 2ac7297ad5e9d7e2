// Descriptions that get no layout, and the advice that's given.
import random
import server/scenarios
import ../main { alignment_advice, expect_refusal, result_of }
import ../samples

const gap_message = "no layout tried keeps every wide read contiguous, however it's aligned. One would span a gap between fields, or a field that it doesn't read"

test "a load outside an array is bad input" with scenarios {
  input = "array 100\nfield v 4\nread last: v[lane + 69]\n"
  expect_refusal("", input, 2, "line 3: at lane 31: record 100 is outside the array")
}

test "the suggested budget can be one that only a padded fold reaches" with scenarios {
  input = """
    array 16
    banks 8
    word 4
    lanes 1
    field x 4
    budget 71
    read first: x[0] wide 2 times 1
    read odd: x[9] wide 2 times 1
    """
  expect_refusal("", input, 1, "nothing fits: the smallest layout needs a budget of 72")
}

test "the suggested budget counts the gaps among seven fields of mixed sizes" with scenarios {
  input = """
    tile 3 by 3
    banks 4
    lanes 3
    field a 1
    field b 2
    field c 1
    field d 4
    field e 1
    field f 2
    field g 1
    budget 108
    read down for i in 0..3: d[lane][i]
    """
  expect_refusal("", input, 1, "nothing fits: the smallest layout needs a budget of 121")
}

test "loads that can't all be aligned get the advice of `align 1`" with scenarios {
  input = """
    tile 4 by 4
    banks 4
    word 4
    lanes 4
    field x 4
    read slide: x[0][lane%2] wide 2 times 1
    """
  expect_refusal("", input, 1, alignment_advice)
}

test "an array's fields can't be read together across a gap" with scenarios {
  input = """
    array 8
    banks 4
    word 4
    lanes 4
    field tag 1
    field v 4
    read both: tag, v[lane] wide 1 times 1
    """
  expect_refusal("", input, 1, gap_message)
}

test "a read that no alignment could mend is blamed on its gap" with scenarios {
  fields_and_reads = each(
    "field a 1\nfield b 4\nread r: a, b[0][0] align 1",
    "field a 12\nfield b 8\nread r: a, b[0][0]",
    "field a 4\nfield b 2\nread r: a, b[0][0] wide 2",
    "field a 4\nfield b 4\nread r: a[0][0] wide 2\nread s: a, b[0][0]",
  )
  expect_refusal("", "tile 4 by 4\n{fields_and_reads}", 1, gap_message)
}

fn with_align_1(line: Str) -> Text {
  if not line.starts_with("read ") { return line }
  (before, rest) = line.cut_text(" align ")
  "{before} align 1 {rest?.cut(' ').1 else ""}"
}

test "a refusal's advice works, and is given whenever it would" (seed: u32) {
  var rng = random.new(seed)
  for _ in 0..4 {
    follow_advice(samples.draw(edit rng).text)
    follow_advice(samples.draw_array(edit rng).text)
  }
}

fn follow_advice(text: Str) {
  refusal = result_of(text, 0)
  expect refusal.exit_code == 1
  if refusal.stderr.cut_text("needs a budget of ").1 is some(digits) {
    enough = digits.trim_end().to_int() else panic("the budget isn't a number")
    expect result_of(text, enough).exit_code == 0
    expect result_of(text, enough - 1) == refusal
  } else {
    unaligned = text.lines().map(line => with_align_1(line)).join("\n")
    expect refusal.stderr.contains("`align 1`") == (result_of(unaligned).exit_code == 0)
  }
}
