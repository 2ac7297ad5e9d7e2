import random
import ./brute_force { Score }
import ./description
import ./model
import ./samples
import ./swizzle { Term }

fn best_for(text: Str) -> Candidate { best_layout(description.parse(text)) }

fn refusal_of(given: Problem) -> NoLayout? {
  _ = best_layout(given) catch e { return e }
  none
}

const two_floats = "tile 1 by 32\nfield x 4\nfield y 4\n"

test "fields are separated if that saves waits or bytes, and not otherwise" {
  faster = best_for(two_floats + "read r: y[0][lane]")
  expect (faster.arrays, faster.waits, faster.layout.bytes) == (2, 0, 256)
  smaller = best_for("tile 1 by 32\nfield x 4\nfield flag 1\nread r: x[0][0]")
  expect (smaller.arrays, smaller.layout.bytes) == (2, 160)
  expect best_for(two_floats + "read r: y[0][0]").arrays == 1
}

test "fields that are read together stay together, whatever it costs" {
  best = best_for(two_floats + "read often: y[0][lane] times 100\nread once: x, y[0][0]")
  expect (best.arrays, best.waits) == (1, 100)
}

test "room for one pad is shared by two fields, or else spent on the busier one" {
  text = """
    banks 3
    lanes 3
    tile 3 by 3
    field x 4
    field y 4
    budget 84
    read seldom: x[lane][0]
    read often: y[lane][0] times 5
    """
  expect best_for(text).layout.places.map(place => place.grid.row_bytes) == [28, 28]
  forced_apart = best_for(text + "\nread pair: x[0][0] wide 2")
  expect forced_apart.layout.places.map(place => place.grid.row_bytes) == [12, 16]
}

fn score_for(text: Str) -> Score {
  best = best_for(text)
  brute_force.score(best.layout, best.waits)
}

test "a tie goes to fewer XOR terms, even in an earlier array that's larger for it" {
  // x takes 16 bytes with a swizzle, and 24 with padding. Either way, y's array starts at 32.
  expect score_for("banks 2\nlanes 2\ntile 2 by 2\nfield x 4\nfield y 32\nread r: x[lane][0]")
    == Score { waits: 0, bytes: 160, xor_terms: 0, arrays: 2 }
}

test "a tie goes to fewer arrays, even if the earlier ones are larger for it" {
  // Apart, a and b take 68 bytes, and together 72. Either way, c's array starts at 72.
  expect score_for("word 8\ntile 3 by 3\nfield a 3\nfield b 4\nfield c 4\nread r: c[0][0] wide 2")
    == Score { waits: 0, bytes: 108, xor_terms: 0, arrays: 2 }
}

test "a swizzle is tried with just the padding that its columns need" {
  // XORing 2 into columns 0 to 16 goes no further than slot 18, so rows of 19 are enough.
  text = """
    banks 16
    lanes 8
    tile 16 by 17
    field x 4
    budget 1216
    read near: x[lane / 2][lane % 4]
    read far: x[lane / 2][lane % 4 * 2]
    """
  expect score_for(text) == Score { waits: 0, bytes: 16 * 19 * 4, xor_terms: 1, arrays: 1 }
}

// Stage s of an FFT reads the columns that have a 0 in bit s, here in rows 0 and 2.
fn butterflies(stages: Int) -> Text {
  index = "((lane >> s << (s + 1)) + lane % (1 << s))"
  "banks 8\nlanes 8\nfield x 4\nread r for s in 0..{stages}: x[{index} / 8 * 2][{index} % 8]\n"
}

test "a spread is only tried if every record stays in its unpadded row" {
  expect score_for(butterflies(3) + "tile 3 by 24")
    == Score { waits: 0, bytes: 288, xor_terms: 3, arrays: 1 }

  // Padded to 16 slots, these rows would have room for the spread, and no waits.
  expect score_for(butterflies(3) + "tile 3 by 12").waits == 1
}

test "a spread loses a tie to a pair of terms" {
  expect score_for(butterflies(2) + "tile 3 by 8")
    == Score { waits: 0, bytes: 96, xor_terms: 2, arrays: 1 }
}

test "on butterflies, where spreads often win, it agrees with brute force" (seed: u32) {
  var rng = random.new(seed)
  compare_with_brute_force(description.parse(samples.draw_butterflies(edit rng)), edit rng)
}

test "it says why there's no layout" {
  expect best_for(two_floats + "read r: x[0][0]\nbudget 255") fails NoLayout.over_budget(256)
  expect best_for(two_floats + "read r: x[0][lane % 2] wide 2") fails NoLayout.wide_reads_clash
}

test "the best layout is safe, and nothing that brute force finds beats it" (seed: u32) {
  var rng = random.new(seed)
  for _ in 0..8 {
    compare_with_brute_force(samples.draw(edit rng).meaning, edit rng)
  }
}

fn compare_with_brute_force(take given: Problem, edit rng: random.Rng) {
  scores = brute_force.scores(given)
  smallest = scores.map(score => score.bytes).min() else {
    var unaligned = copy given
    for edit statement in unaligned.reads { statement.load.alignment = 1 }
    has_gap = brute_force.scores(unaligned).is_empty()
    expect refusal_of(given) == if has_gap { :wide_read_has_gap } else { :wide_reads_clash }
    return
  }

  given.budget = smallest - 1
  expect refusal_of(given) == :over_budget(smallest)
  for budget in [smallest, smallest + rng.below(24), Int.max_value()] {
    given.budget = budget
    best = best_layout(given)
    score = brute_force.score(best.layout, best.waits)
    expect scores.first_where(other => other.bytes <= budget) == score
    expect (best.xor_terms, best.arrays) == (score.xor_terms, score.arrays)
    expect model.gives_each_element_its_own_bytes(given, best.layout)
    waits = given.reads.filter_map(statement => model.read_waits(given, best.layout, statement))
    expect waits.size == given.reads.size and waits.sum() == best.waits
  }
}

test "spreads of both sizes win on the drawn butterflies, and not always" {
  var rng = random.new(1), terms = List<Term>()
  for _ in 0..100 {
    terms.push(best_for(samples.draw_butterflies(edit rng)).layout.places[0].grid.swizzle.first)
  }

  expect terms.count(term => term.is_spread and term.bits == 3) >= 5
  expect terms.count(term => term.is_spread and term.bits == 4) >= 5
  expect terms.any(term => term.is_spread and term.row_bit > 0)
  expect terms.any(term => term.is_spread and term.column_bit > 0)
  expect terms.count(term => not term.is_spread) >= 20
}

test "the samples have every kind of read, and most of them can be laid out" {
  var rng = random.new(1), laid_out = List<Problem>(), conditions = 0
  for _ in 0..200 {
    sample = samples.draw(edit rng)
    if refusal_of(sample.meaning) is not none { continue }
    laid_out.push(sample.meaning)
    conditions += sample.text.count(" if ")
  }

  reads = laid_out.flat_map(given => given.reads)
  expect laid_out.size > 100
  expect conditions >= 10
  expect reads.count(one => one.loops.size > 1) >= 10
  expect reads.count(one => one.load.end_field - one.load.first_field == 3) >= 5
  expect reads.count(one => one.load.width > 1 and one.load.alignment < one.load.bytes) >= 10
}
