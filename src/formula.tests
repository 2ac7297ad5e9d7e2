import random
import ./c_formulas

// Evaluates a whole formula, such as one that was printed. It may only use these variables.
pub fn evaluate(text: Str, variables: [Text], values: [Int]) -> Int {
  var input = scan.new(text)
  formula = parse(edit input, variables)
  input.expect_end()
  formula.value(values)
}

fn value_of(text: Str, lane: Int = 0) -> Int { evaluate(text, ["lane"], [lane]) }

test "operators have C's precedence, and group from the left" {
  expect value_of("1 + 2 * 3") == 7
  expect value_of("(1 + 2) * 3") == 9
  expect value_of("20 - 5 - 3") == 12
  expect value_of("lane / 8 % 2 * 0x10", 27) == 16
  expect value_of("1 << 2 + 1") == 8
  expect value_of("1 | 6 ^ 3 & 2") == 5
  expect value_of("2 & 2 == 2") == 0
  expect value_of("3 < 16 >> 2") == 1
  expect value_of("1 || 0 && 0") == 1
  expect value_of("-lane + ~1 * !0", 5) == -7
}

test "comparisons give 0 or 1" {
  lane = each(3, 4, 5)
  expect value_of("lane < 4", lane) == Int(lane < 4)
  expect value_of("lane <= 4", lane) == Int(lane <= 4)
  expect value_of("lane > 4", lane) == Int(lane > 4)
  expect value_of("lane >= 4", lane) == Int(lane >= 4)
  expect value_of("lane == 4", lane) == Int(lane == 4)
  expect value_of("lane != 4", lane) == Int(lane != 4)
}

test "division rounds toward zero, and && and || skip what they don't need" {
  expect value_of("-7 / 2") == -3
  expect value_of("-7 % 2") == -1
  expect value_of("lane && 8 / lane") == 0
  expect value_of("!lane || 8 / lane") == 1
}

test "arithmetic that has no answer fails" {
  expect value_of("1 % lane") fails Fault.zero_divisor
  expect value_of("1 << 63") fails Fault.bad_shift
  expect value_of("1 >> -1") fails Fault.bad_shift
  expect value_of("4 << 62") fails Fault.overflow
  expect value_of("lane + 1", Int.max_value()) fails Fault.overflow
  expect value_of("lane / -1", Int.min_value()) fails Fault.overflow
}

test "no operands make an operator panic" (operator: Operator, a: Int, b: Int) {
  _ = apply(operator, a, b) catch _ { 0 }
}

test "malformed formulas are refused" {
  text = each("", "1 +", "(1", "row", "12ab", "0x", "99999999999999999999", "1 = 1")
  expect value_of(text) fails scan.ParseError { .. }
}

test "a sign can be + as well as -, and can follow an operator" {
  expect value_of("+lane * +2", 5) == 10
  expect value_of("lane--1", 5) == 6
  expect value_of("- -lane", 5) == 5
}

test "C's increments and octal numbers are refused, and not read as something else" {
  text = each("--lane", "2 * --lane", "++lane", "lane++", "lane & 017")
  expect value_of(text) fails scan.ParseError { .. }
}

test "a drawn formula has its value in C, unless README.md rules it out" (seed: u32) {
  var rng = random.new(seed)
  for _ in 0..50 {
    lane = rng.below(12)
    drawn = c_formulas.draw(edit rng, lane, 1 + rng.below(4))
    parsed: Int? = value_of(drawn.text, lane) catch scan.ParseError { .. } { none }
    expected: Int? = if drawn.is_refused { none } else { drawn.value }
    expect (drawn.text, parsed) == (drawn.text, expected)
  }
}

test "a long formula works, and a deep one is refused" {
  expect value_of("1" + "+1".repeat(50_000)) == 50_001
  expect value_of(each("(", "-").repeat(1000) + "1") fails scan.ParseError { .. }
}
