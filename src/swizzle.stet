// Permutations of a row's columns, made by XORing bits of the row number into the column number.
import ./problem { Extent, Index, max_extent }

pub type Bit = Int where 0 <= it <= 20

// Takes `bits` bits of the row, from `row_bit` up, and XORs them into the column from `column_bit`
// up. With no bits, it does nothing.
pub data Term { row_bit: Bit = 0, column_bit: Bit = 0, bits: Bit = 0 } where column_bit + bits <= 20

pub fn Term.mask(self) -> u32 { (u32(1) << @bits) - 1 }

fn Term.key(self, row: Index) -> u32 { ((row >> @row_bit) & @mask()) << @column_bit }

// Covers every bit of the column up to the highest that the term can change.
fn Term.block_mask(self) -> u32 { (u32(1) << (@column_bit + @bits)) - 1 }

pub data Swizzle { first: Term = Term {}, second: Term = Term {} }

pub fn Swizzle.term_count(self) -> Int { Int(@first.bits > 0) + Int(@second.bits > 0) }

// Returns the position of a column in its row.
pub fn Swizzle.slot(self, row: Index, column: Index) -> u32 {
  claim result < max_extent by bits

  column ^ @first.key(row) ^ @second.key(row)
}

// Columns move around within blocks whose size is a power of two, so a row needs whole blocks.
pub fn Swizzle.slots_needed(self, columns: Extent) -> Int {
  Int(u32(columns - 1) | @first.block_mask() | @second.block_mask()) + 1
}

pub proof fn stays_in_row(swizzle: Swizzle, columns: Extent, row: Index, column: Index) {
  require column < columns
  claim swizzle.slot(row, column) < swizzle.slots_needed(columns) by bits
}

pub proof fn keeps_columns_apart(swizzle: Swizzle, row: Index, a: Index, b: Index) {
  claim if a != b { swizzle.slot(row, a) != swizzle.slot(row, b) } by bits
}

// Lists every swizzle of one term that stays within these low bits, with the narrowest first.
pub fn singles(row_bits: Bit, column_bits: Bit) -> List<Swizzle> {
  var found = List<Swizzle>()
  for bits in 1..=min(row_bits, column_bits) {
    for column_bit in 0..=column_bits - bits {
      for row_bit in 0..=row_bits - bits {
        found.push(Swizzle { first: Term { row_bit, column_bit, bits } })
      }
    }
  }

  found
}

// Lists every way to combine two different swizzles of one term.
pub fn pairs(parts: [Swizzle]) -> List<Swizzle> {
  var found = List<Swizzle>()
  for at, later in parts {
    for earlier in parts[..at] {
      found.push(Swizzle { first: earlier.first, second: later.first })
    }
  }

  found
}
