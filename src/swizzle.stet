// Permutations of a row's columns, made by XORing bits of the row number into the column number.
import ./problem { Cell, Extent, Index, max_extent }

pub type Bit = Int where 0 <= it <= 20

// Takes `bits` bits of the row, from `row_bit` up, and XORs them into the column from `column_bit`
// up. With no bits, it does nothing. A spread takes only `row_bit`, and XORs it into all of those.
pub data Term { row_bit: Bit = 0, column_bit: Bit = 0, bits: Bit = 0, is_spread: Bool = false }
  where column_bit + bits <= 20

pub fn Term.mask(self) -> u32 { (u32(1) << @bits) - 1 }

// One product serves both kinds of term, so that counting waits doesn't branch for each lane.
fn Term.key(self, row: Index) -> u32 {
  (row_mask, factor) = if @is_spread { (u32(1), @mask()) } else { (@mask(), u32(1)) }
  ((row >> @row_bit) & row_mask) * (factor << @column_bit)
}

fn Term.largest_key(self, rows: Extent) -> Index {
  high = u32(rows - 1) >> @row_bit
  (if @is_spread and high > 0 { @mask() } else { min(high, @mask()) }) << @column_bit
}

// A spread counts as a term for each bit that it flips.
fn Term.count(self) -> Int {
  if @is_spread { @bits } else { Int(@bits > 0) }
}

pub data Swizzle { first: Term = Term {}, second: Term = Term {} }

pub fn Swizzle.term_count(self) -> Int { @first.count() + @second.count() }

// Returns the position of a column in its row.
pub fn Swizzle.slot(self, row: Index, column: Index) -> u32 {
  claim result < max_extent

  // One key at a time is much quicker to prove.
  prove @first.key(row) < max_extent by { key_is_an_index(@first, row) }
  prove @second.key(row) < max_extent by { key_is_an_index(@second, row) }
  column ^ @first.key(row) ^ @second.key(row)
}

// Returns one more than the last slot that's used, or for two terms that cancel, perhaps more.
pub fn Swizzle.slots_needed(self, rows: Extent, columns: Extent) -> Int {
  keys = largest_xor(@first.largest_key(rows), @second.largest_key(rows))
  Int(largest_xor(u32(columns - 1), keys)) + 1
}

// Returns the largest XOR of a number up to `a` with one up to `b`. Where both have a bit, one can
// give it up, and is then free to set all those below.
fn largest_xor(a: Index, b: Index) -> Index { a | b | ((u32(1) << (a & b).bit_width()) - 1) }

pub proof fn stays_in_row(
  swizzle: Swizzle,
  rows: Extent,
  columns: Extent,
  row: Index,
  column: Index,
) {
  require row < rows, column < columns
  claim swizzle.slot(row, column) < swizzle.slots_needed(rows, columns)

  // Each key is at most its term's largest, and the bound carries through both XORs.
  (first, second) = (swizzle.first, swizzle.second)
  key_is_at_most_the_largest(first, rows, row)
  key_is_at_most_the_largest(second, rows, row)
  xor_is_at_most_the_largest(
    first.key(row),
    first.largest_key(rows),
    second.key(row),
    second.largest_key(rows),
  )
  key = first.key(row) ^ second.key(row)
  keys = largest_xor(first.largest_key(rows), second.largest_key(rows))
  xor_is_at_most_the_largest(column, u32(columns - 1), key, keys)
  prove swizzle.slot(row, column) == column ^ key by bits
}

// With one term, some record is in the last slot.
pub proof fn fills_the_row(swizzle: Swizzle, rows: Extent, columns: Extent) {
  require swizzle.second == Term {}
  claim any cell: Cell {
    cell.row < rows
      and cell.column < columns
      and swizzle.slot(cell.row, cell.column) + 1 == swizzle.slots_needed(rows, columns)
  }

  // It's in a row with the largest key, in the column that this key sends there.
  term = swizzle.first
  key = term.largest_key(rows)
  last = u32(columns - 1)
  row = term.row_with_largest_key(rows)
  largest_key_is_reached(term, rows)
  column = largest_xor(last, key) ^ key
  prove column <= last by bits
  cell = Cell { row, column }
  prove swizzle.slot(cell.row, cell.column) + 1 == swizzle.slots_needed(rows, columns)
}

spec fn Term.row_with_largest_key(self, rows: Extent) -> u32 {
  min(u32(rows - 1) >> @row_bit, if @is_spread { 1 } else { @mask() }) << @row_bit
}

proof fn largest_key_is_reached(term: Term, rows: Extent) {
  spec row = term.row_with_largest_key(rows)
  claim row < rows and term.key(row) == term.largest_key(rows)

  // Each kind of term is decided by itself, which keeps the product in its key simple.
  prove row < rows by bits
  if term.is_spread {
    prove term.key(row) == term.largest_key(rows) by bits
  } else {
    prove term.key(row) == term.largest_key(rows) by bits
  }
}

proof fn key_is_an_index(term: Term, row: Index) { claim term.key(row) < max_extent by bits }

proof fn key_is_at_most_the_largest(term: Term, rows: Extent, row: Index) {
  require row < rows
  claim term.key(row) <= term.largest_key(rows) by bits
}

proof fn xor_is_at_most_the_largest(x: Index, a: Index, y: Index, b: Index) {
  require x <= a, y <= b
  claim x ^ y <= largest_xor(a, b) by bits
}

pub proof fn keeps_columns_apart(swizzle: Swizzle, row: Index, a: Index, b: Index) {
  claim if a != b { swizzle.slot(row, a) != swizzle.slot(row, b) } by bits
}

// The swizzle only changes this many low bits of a column.
pub spec fn Swizzle.stays_below(self, bits: Int) -> Bool {
  @first.column_bit + @first.bits <= bits and @second.column_bit + @second.bits <= bits
}

// If the row is the high bits of an index, swizzling the whole index only changes its column.
pub proof fn keys_leave_the_row_alone(swizzle: Swizzle, shift: Bit, idx: Index) {
  require swizzle.stays_below(shift)

  spec row = idx >> shift
  spec column = idx - (row << shift)
  claim swizzle.slot(row, idx) == (row << shift) + swizzle.slot(row, column)

  key_stays_below(swizzle.first, row, shift)
  key_stays_below(swizzle.second, row, shift)
}

proof fn key_stays_below(term: Term, row: Index, shift: Bit) {
  require term.column_bit + term.bits <= shift
  claim term.key(row) >> shift == 0 by bits
}

// The term is a run of some bits, and stays within these low bits of the row and the column.
pub spec fn Term.fits(self, row_bits: Int, column_bits: Int) -> Bool {
  not @is_spread
    and @bits > 0
    and @row_bit + @bits <= row_bits
    and @column_bit + @bits <= column_bits
}

// The same, for a spread that flips this many bits.
pub spec fn Term.spreads_over(self, bits: Int, row_bits: Int, column_bits: Int) -> Bool {
  @is_spread and @bits == bits and @row_bit < row_bits and @column_bit + @bits <= column_bits
}

// An order on terms. XOR doesn't care which of two is first, so pairs are only tried in this one.
pub spec fn Term.rank(self) -> Int { rank_of(@bits, @column_bit, @row_bit) }

spec fn rank_of(bits: Int, column_bit: Int, row_bit: Int) -> Int {
  1024 * bits + 32 * column_bit + row_bit
}

// The swizzle is made of this many different terms, which all fit. More than two are only
// tried as one spread.
pub spec fn Swizzle.is_made_of(self, terms: Int, row_bits: Int, column_bits: Int) -> Bool {
  match terms {
    0 => self == Swizzle {}
    1 => @first.fits(row_bits, column_bits) and @second == Term {}
    2 => @first.fits(row_bits, column_bits)
      and @second.fits(row_bits, column_bits)
      and @first.rank() < @second.rank()
    else => terms >= 3 and @first.spreads_over(terms, row_bits, column_bits) and @second == Term {}
  }
}

// The list has all such swizzles, and no others.
pub spec fn are_all(list: [Swizzle], terms: Int, row_bits: Int, column_bits: Int) -> Bool {
  every one: Swizzle {
    list.has(one) == one.is_made_of(terms, row_bits, column_bits)
  }
}

pub spec fn are_ranked(list: [Swizzle]) -> Bool {
  every later in 0..list.size {
    every earlier in 0..later { list[earlier].first.rank() < list[later].first.rank() }
  }
}

spec fn are_singles_below(list: [Swizzle], rank: Int, row_bits: Int, column_bits: Int) -> Bool {
  are_ranked(list) and every one: Swizzle {
    list.has(one) == (one.is_made_of(1, row_bits, column_bits) and one.first.rank() < rank)
  }
}

// Lists every swizzle of one term that stays within these low bits, with the narrowest first.
pub fn singles(row_bits: Bit, column_bits: Bit) -> List<Swizzle> {
  claim are_all(result, 1, row_bits, column_bits) and are_ranked(result)

  var found = List<Swizzle>()
  for bits in 1..=min(row_bits, column_bits) {
    invariant are_singles_below(found, rank_of(bits, 0, 0), row_bits, column_bits)

    for column_bit in 0..=column_bits - bits {
      invariant are_singles_below(found, rank_of(bits, column_bit, 0), row_bits, column_bits)

      for row_bit in 0..=row_bits - bits {
        invariant are_singles_below(
          found,
          rank_of(bits, column_bit, row_bit),
          row_bits,
          column_bits,
        )

        found.push(Swizzle { first: Term { row_bit, column_bit, bits } })
      }
    }
  }

  found
}

spec fn are_spreads_below(
  list: [Swizzle],
  rank: Int,
  bits: Int,
  row_bits: Int,
  column_bits: Int,
) -> Bool {
  every one: Swizzle {
    list.has(one)
      == (one.first.spreads_over(bits, row_bits, column_bits)
        and one.second == Term {}
        and one.first.rank() < rank)
  }
}

// Lists every spread of this many bits that stays within these low bits.
pub fn spreads(bits: Bit, row_bits: Bit, column_bits: Bit) -> List<Swizzle> {
  claim if bits >= 3 { are_all(result, bits, row_bits, column_bits) }

  var found = List<Swizzle>()
  for column_bit in 0..=column_bits - bits {
    invariant are_spreads_below(found, rank_of(bits, column_bit, 0), bits, row_bits, column_bits)

    for row_bit in 0..row_bits {
      invariant are_spreads_below(
        found,
        rank_of(bits, column_bit, row_bit),
        bits,
        row_bits,
        column_bits,
      )

      found.push(Swizzle { first: Term { row_bit, column_bit, bits, is_spread: true } })
    }
  }

  found
}

// Lists every way to combine two different swizzles of one term.
pub fn pairs(parts: [Swizzle]) -> List<Swizzle> {
  claim are_pairs_of(result, parts, parts.size, 0)

  var found = List<Swizzle>()
  for at, later in parts {
    for done, earlier in parts[..at] {
      invariant are_pairs_of(found, parts, at, done)

      found.push(Swizzle { first: earlier.first, second: later.first })
    }
  }

  found
}

pub spec fn pair_of(earlier: Swizzle, later: Swizzle) -> Swizzle {
  Swizzle { first: earlier.first, second: later.first }
}

// The list has the pairs within `parts[..end]`, and those of the next part with the first `done`.
pub spec fn are_pairs_of(list: [Swizzle], parts: [Swizzle], end: Int, done: Int) -> Bool {
  (every j in 0..parts.size {
    every i in 0..j {
      if j < end or (j == end and i < done) { list.has(pair_of(parts[i], parts[j])) }
    }
  })
    and every pair in list {
      any j in 0..parts.size {
        any i in 0..j { pair == pair_of(parts[i], parts[j]) }
      }
    }
}

pub proof fn pairs_of_all_singles(
  list: [Swizzle],
  parts: [Swizzle],
  row_bits: Int,
  column_bits: Int,
) {
  require are_all(parts, 1, row_bits, column_bits),
    are_ranked(parts),
    are_pairs_of(list, parts, parts.size, 0)
  claim are_all(list, 2, row_bits, column_bits)

  prove every pair: Swizzle {
    if pair.is_made_of(2, row_bits, column_bits) { list.has(pair) }
  } by {
    prove parts.has(Swizzle { first: pair.first }) and parts.has(Swizzle { first: pair.second })
  }
}
