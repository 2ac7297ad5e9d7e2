// Index formulas: integer expressions with C's operators and precedence.
import scan

// What a name, a keyword or a number is made of.
const token_characters = ascii_set_where(c => c is 'a'..='z' | 'A'..='Z' | '0'..='9' | '_')

// A symbol comes before any other that it starts with, since the first match is taken.
pub table Operator | symbol: Str | precedence: Int {
  either           | "||"        | 1
  both             | "&&"        | 2
  bit_or           | "|"         | 3
  bit_xor          | "^"         | 4
  bit_and          | "&"         | 5
  equal            | "=="        | 6
  unequal          | "!="        | 6
  shift_left       | "<<"        | 8
  shift_right      | ">>"        | 8
  at_most          | "<="        | 7
  at_least         | ">="        | 7
  below            | "<"         | 7
  above            | ">"         | 7
  plus             | "+"         | 9
  minus            | "-"         | 9
  times            | "*"         | 10
  divide           | "/"         | 10
  remainder        | "%"         | 10
}

// A chain is applied from left to right. It's flat so that a long sum doesn't make a deep tree.
pub type Formula = number(Int) | variable(Size) | chain(Formula, List<(Operator, Formula)>)

pub table Fault | message: Str {
  overflow      | "overflows 64 bits"
  zero_divisor  | "divides by zero"
  bad_shift     | "shifts by a count outside 0 to 62"
}

pub fn parse_name(edit input: scan.Scanner) -> Text {
  if input.skip_to_token() is not some('a'..='z' | 'A'..='Z' | '_') {
    fail input.error("expected a name")
  }

  input.eat_word(token_characters)
}

pub fn eat_keyword(edit input: scan.Scanner, keyword: Str) -> Bool {
  input.eat_keyword(keyword, token_characters)
}

// Reads a decimal number, or a hexadecimal one after 0x.
pub fn parse_number(edit input: scan.Scanner) -> Int {
  if input.skip_to_token() is not some('0'..='9') { fail input.error("expected a number") }
  start = input.offset()
  word = input.eat_word(token_characters)
  number = if word.strip_prefix("0x") is some(hex) {
    Int.parse_radix(hex, 16)
  } else {
    word.to_int()
  }

  number else fail input.error_at(start, "{word} isn't a 64-bit number")
}

// Reads a formula, and stops before the first thing that can't continue it.
pub fn parse(edit input: scan.Scanner, variables: [Text]) -> Formula {
  parse_above(edit input, variables, 0) catch TooDeep {} {
    fail input.error("the formula is nested too deeply")
  }
}

// Reads an operand, and then the operators that bind more tightly than `precedence`.
fn parse_above(edit input: scan.Scanner, variables: [Text], precedence: Int) -> Formula {
  max_depth 256

  tightest = Operator.times.precedence
  first: Formula = if eat_prefix(edit input) is some((constant, operator)) {
    :chain(:number(constant), [(operator, parse_above(edit input, variables, tightest))])
  } else if input.eat_token("(") {
    inner = parse_above(edit input, variables, 0)
    input.expect_token(")")
    inner
  } else {
    parse_atom(edit input, variables)
  }

  var rest = List<(Operator, Formula)>()
  while next_operator(edit input) is some(operator) and operator.precedence > precedence {
    input.expect_token(operator.symbol)
    rest.push((operator, parse_above(edit input, variables, operator.precedence)))
  }

  if rest.is_empty() { first } else { :chain(first, rest) }
}

// Each prefix is short for a binary operator: -x is 0 - x, ~x is -1 ^ x, and !x is 0 == x.
fn eat_prefix(edit input: scan.Scanner) -> (Int, Operator)? {
  if input.eat_token("++") or input.eat_token("--") {
    fail input.error("a formula can't change a variable with ++ or --")
  }

  if input.eat_token("+") { return (0, :plus) }
  if input.eat_token("-") { return (0, :minus) }
  if input.eat_token("~") { return (-1, :bit_xor) }
  if input.eat_token("!") { return (0, :equal) }
  none
}

fn next_operator(edit input: scan.Scanner) -> Operator? {
  _ = input.skip_to_token()
  Operator.all.first_where(operator => input.rest.starts_with(operator.symbol))
}

fn parse_atom(edit input: scan.Scanner, variables: [Text]) -> Formula {
  if input.skip_to_token() is some('0'..='9') {
    if input.rest.bytes is ['0', '0'..='9', ..] {
      fail input.error("in C, a number with a leading 0 is octal. Write it in decimal, or after 0x")
    }

    return :number(parse_number(edit input))
  }

  start = input.offset()
  name = input.eat_word(token_characters)
  if name.is_empty() { fail input.error("expected a number, a variable or (") }
  index = variables.find_where(known => known == name)
    else fail input.error_at(start, "there's no variable named {name}")
  :variable(index)
}

// `values` has a number for each variable, in the order that `parse` was given them.
pub fn Formula.value(self, values: [Int]) -> Int {
  match self {
    :number(number) => number
    :variable(index) => values[index]
    :chain(first, rest) => {
      var left = first.value(values)
      for (operator, right) in rest {
        left = match operator {
          :both if left == 0 => 0
          :either if left != 0 => 1
          else => apply(operator, left, right.value(values))
        }
      }

      left
    }
  }
}

fn apply(operator: Operator, a: Int, b: Int) -> Int {
  match operator {
    :divide | :remainder if b == 0 => fail Fault.zero_divisor
    :divide | :remainder if b == -1 and a == Int.min_value() => fail Fault.overflow
    :shift_left | :shift_right if b < 0 or b > 62 => fail Fault.bad_shift
    :either => Int(a != 0 or b != 0)
    :both => Int(a != 0 and b != 0)
    :bit_or => a | b
    :bit_xor => a ^ b
    :bit_and => a & b
    :equal => Int(a == b)
    :unequal => Int(a != b)
    :shift_left => a.checked_mul(1 << b) else fail Fault.overflow
    :shift_right => a >> b
    :at_most => Int(a <= b)
    :at_least => Int(a >= b)
    :below => Int(a < b)
    :above => Int(a > b)
    :plus => a.checked_add(b) else fail Fault.overflow
    :minus => a.checked_sub(b) else fail Fault.overflow
    :times => a.checked_mul(b) else fail Fault.overflow
    :divide => a / b
    :remainder => a % b
  }
}
