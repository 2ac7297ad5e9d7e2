import random
import ./brute_force { Score }
import ./description
import ./samples

fn fold_for(text: Str) -> Fold { best_fold(description.parse(text)) }

fn refusal_of(flat: Problem) -> NoLayout? {
  _ = best_fold(flat) catch e { return e }
  none
}

test "the widths are the array's own, and the powers of two from 2 that are below it" {
  expect widths(1) == [1]
  expect widths(2) == [2]
  expect widths(3) == [3, 2]
  expect widths(8) == [8, 4, 2]
  expect widths(9) == [9, 8, 4, 2]
  expect widths(1 << 20).size == 20
}

test "a width is skipped if any lane's load would span two rows" {
  flat = description.parse("array 20\nlanes 2\nfield x 4\nread r: x[3 * lane] wide 2 align 4")
  expect widths(20).filter(width => fold(flat, width) is not none) == [20, 16, 8]
}

test "if all else ties, the greater width wins" {
  expect fold_for("array 64\nfield x 4\nread r: x[lane]").folded.tile.columns == 64

  // One term mends this at the widths 8, 16 and 32.
  strided = fold_for("array 64\nbanks 8\nlanes 2\nfield x 4\nread r: x[32 * lane]")
  expect (strided.folded.tile.columns, strided.best.waits) == (32, 0)
}

test "a fold can align a load that one row can't, and then sets the suggested budget" {
  // A word of padding after the first 8 records moves record 9 to byte 40.
  text = "array 16\nfield x 4\nread first: x[0] wide 2\nread odd: x[9] wide 2\n"
  expect fold_for(text + "budget 71") fails NoLayout.over_budget(72)
  expect fold_for(text + "budget 72").folded.tile.columns == 8
}

test "it agrees with brute force on every fold by hand, in its answer or its refusal" (seed: u32) {
  var rng = random.new(seed)
  for _ in 0..2 {
    compare_with_folds(samples.draw_array(edit rng).meaning, edit rng)
  }
}

// Returns the scores at all widths, each with its width negated, so that the best is first.
fn scores_by_hand(flat: Problem) -> List<(Score, Int)> {
  brute_force.folds(flat)
    .flat_map(tile => brute_force.scores(tile).map(score => (score, -tile.tile.columns)))
    .sorted()
}

fn compare_with_folds(take flat: Problem, edit rng: random.Rng) {
  scores = scores_by_hand(flat)
  smallest = scores.map(((score, _)) => score.bytes).min() else {
    var unaligned = copy flat
    for edit statement in unaligned.reads { statement.load.alignment = 1 }
    has_gap = scores_by_hand(unaligned).is_empty()
    expect refusal_of(flat) == if has_gap { :wide_read_has_gap } else { :wide_reads_clash }
    return
  }

  flat.budget = smallest - 1
  expect refusal_of(flat) == :over_budget(smallest)
  for budget in [smallest, smallest + rng.below(24), Int.max_value()] {
    flat.budget = budget
    Fold { folded, best } = best_fold(flat)
    expect scores.first_where(((score, _)) => score.bytes <= budget)
      == (brute_force.score(best.layout, best.waits), -folded.tile.columns)
    expect brute_force.folds(flat).has(Problem { ..folded, array_size: none })

    // What the other widths found never changes which of a width's tied layouts is taken.
    expect best == search.best_layout(folded)
  }
}

test "the drawn arrays are folded in every way" {
  var rng = random.new(1), folds = List<Fold>()
  for _ in 0..200 {
    chosen = best_fold(samples.draw_array(edit rng).meaning) catch _ { continue }
    if chosen.folded.tile.rows > 1 { folds.push(chosen) }
  }

  expect folds.count(one => one.folded.record_count() % one.folded.tile.columns != 0) >= 5
  expect folds.count(one => one.best.xor_terms > 0) >= 5
  expect folds.count(one => one.best.arrays > 1) >= 5
  expect folds.count(one => one.folded.reads.any(statement => statement.load.width > 1)) >= 5
  expect folds.count(one => {
    one.best.layout.places.any(
      place => place.grid.row_bytes > one.folded.tile.columns * place.grid.record_bytes
    )
  }) >= 5
}
