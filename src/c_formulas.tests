// Draws formulas as a C programmer would write them, with the values that C gives them. Those are
// worked out here, without the program's operators or its parser.
import random

// `is_refused` is true if it has an increment or an octal number, which README.md rules out.
pub data Drawn { text: Text, value: Int, level: Int, is_refused: Bool }

// C's binary operators, from the loosest to the tightest. An operand's level is one beyond these.
const levels: List<Text> = [
  "||", "&&", "|", "^", "&", "== !=", "< <= > >=", "<< >>", "+ -", "* / %",
]

pub fn draw(edit rng: random.Rng, lane: Int, depth: Int) -> Drawn {
  if depth == 0 { return operand(edit rng, lane) }
  first = draw(edit rng, lane, depth - 1)
  if rng.below(3) == 0 { return prefixed(edit rng, first) }
  second = draw(edit rng, lane, rng.below(depth))
  level = rng.below(levels.size)
  symbols = levels[level].words().list()
  symbol = symbols[rng.below(symbols.size)]
  value = binary_value(symbol, first.value, second.value) else return first

  // Without a space, C would read `a - -b` as `a-- b`.
  right = second.as_operand(level + 1)
  space = if right.starts_with(symbol) or rng.below(2) == 0 { " " } else { "" }
  text = [first.as_operand(level), symbol, right].join(space)
  Drawn { text, value, level, is_refused: first.is_refused or second.is_refused }
}

fn operand(edit rng: random.Rng, lane: Int) -> Drawn {
  value = rng.below(12)
  number = Drawn { text: "{value}", value, level: levels.size, is_refused: false }
  match rng.below(30) {
    0 => Drawn { ..number, text: "0{value.to_radix(8)}", is_refused: true }
    1..=5 => Drawn { ..number, text: "0x{value.hex(2)}" }
    6..=15 => Drawn { ..number, text: "lane", value: lane }
    else => number
  }
}

fn prefixed(edit rng: random.Rng, inner: Drawn) -> Drawn {
  choices = [
    ("+", inner.value),
    ("-", -inner.value),
    ("~", -inner.value - 1),
    ("!", Int(inner.value == 0)),
  ]

  (symbol, value) = choices[rng.below(choices.size)]
  text = [symbol, inner.as_operand(levels.size)].join(" ".repeat(rng.below(2)))
  is_increment = text.starts_with("++") or text.starts_with("--")
  Drawn { text, value, level: levels.size, is_refused: inner.is_refused or is_increment }
}

// Has parentheses only if C needs them.
fn Drawn.as_operand(self, level: Int) -> Text {
  if @level < level { "({@text})" } else { @text }
}

// Returns none where C has no answer, or where a shift would make the numbers large.
fn binary_value(symbol: Str, a: Int, b: Int) -> Int? {
  match symbol {
    "||" => Int(a != 0 or b != 0)
    "&&" => Int(a != 0 and b != 0)
    "|" => a | b
    "^" => a ^ b
    "&" => a & b
    "==" => Int(a == b)
    "!=" => Int(a != b)
    "<" => Int(a < b)
    "<=" => Int(a <= b)
    ">" => Int(a > b)
    ">=" => Int(a >= b)
    "<<" if 0 <= b <= 3 => a * 2.pow(b)
    ">>" if 0 <= b <= 62 => a.floor_div(2.pow(b))
    "+" => a + b
    "-" => a - b
    "*" => a * b
    "/" if b != 0 => a / b
    "%" if b != 0 => a % b
    else => none
  }
}
