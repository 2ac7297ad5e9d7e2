// What the programmer describes: a banked memory, a tile of records, and how lanes read it.

// The spec gives no limits. These are far beyond any scratch memory, and keep every address and
// every total of waits within 64 bits.
pub const max_count = 1024
pub const max_extent = 1 << 20
pub const max_word_bytes = 64
pub const max_data_bytes = 1 << 32
pub const max_lane_reads = 1 << 22

pub type Count = Int where 1 <= it <= max_count
pub type Extent = Int where 1 <= it <= max_extent
pub type Index = u32 where it < max_extent

pub data Memory { banks: Count, word_bytes: Count, lanes: Count } where word_bytes.is_power_of_two()

// Addresses that are this far apart are in the same bank.
pub fn Memory.sweep_bytes(self) -> Extent { @banks * @word_bytes }

pub data Field { name: Text, bytes: Count }

// Returns the largest power of two that divides the size: 4 for a float, and for three of them.
pub fn natural_alignment(bytes: Count) -> Count {
  claim result.is_power_of_two() and bytes % result == 0 and bytes % (2 * result) != 0

  1 << bytes.trailing_zeros()
}

expect [1, 2, 3, 4, 12, 16, 24].map(bytes => natural_alignment(bytes)) == [1, 2, 1, 4, 4, 16, 8]

pub fn Field.alignment(self) -> Count { natural_alignment(@bytes) }

pub data Tile { rows: Extent, columns: Extent, fields: List<Field> }

// The size of the tile with no gaps or padding, which no layout of it can go below. Unlike
// `Problem.data_bytes`, it counts the spare records of a folded array, since a layout has to.
pub fn Tile.packed_bytes(self) -> Int { @rows * @columns * @fields.sum(field => field.bytes) }

pub spec fn bytes_of(fields: [Field]) -> Int { fields.sum(field => field.bytes) }

// The position of one record in the tile.
pub data Cell { row: Index, column: Index }

pub fn Cell.right(self, columns: Int) -> Cell {
  claim result.row == @row and result.column == @column + columns

  Cell { row: @row, column: u32(@column + columns) }
}

// What one lane reads in one piece: the fields `first_field..end_field`, of `width` records that
// are side by side in a row.
pub data Load { first_field: Size, end_field: Size, width: Count, bytes: Count, alignment: Count }
  where alignment.is_power_of_two()

pub spec fn Load.fits(self, tile: Tile) -> Bool {
  @first_field < @end_field <= tile.fields.size
    and @bytes == @width * bytes_of(tile.fields[@first_field..@end_field])
}

pub spec fn Load.can_start_at(self, cell: Cell, tile: Tile) -> Bool {
  cell.row < tile.rows and cell.column + @width <= tile.columns
}

pub data Loop { variable: Text, start: Int, end: Int } where 0 <= start < end

// Lanes that read at the same moment. Lane `lanes[i]` starts its load at `cells[i]`.
pub data Step { iteration: Size, lanes: List<u16>, cells: List<Cell> }

// A read statement, with its formulas worked out. All its steps happen `times` times.
pub data Read {
  name: Text,
  load: Load,
  times: Extent,
  has_group: Bool,
  loops: List<Loop>,
  steps: List<Step>,
}

pub spec fn Read.fits(self, tile: Tile) -> Bool {
  @load.fits(tile) and every step in @steps {
    step.cells.size > 0 and every cell in step.cells { @load.can_start_at(cell, tile) }
  }
}

// Returns the variables' values in one iteration of nested loops, of which the last is innermost.
pub fn loop_values(loops: [Loop], iteration: Size) -> List<Int> {
  var values = List.filled(loops.size, 0), outer: Int = iteration
  for at, range in reverse loops {
    values[at] = range.start + outer % (range.end - range.start)
    outer /= range.end - range.start
  }

  values
}

// Returns the same values for a message, as in "i = 3".
pub fn loop_labels(loops: [Loop], iteration: Size) -> List<Text> {
  values = loop_values(loops, iteration)
  List.filled_by(loops.size, at => "{loops[at].variable} = {values[at]}")
}

// A flat array is a tile of one row, until it's folded. Either way, it has an `array_size`.
pub data Problem {
  memory: Memory,
  tile: Tile,
  budget: Int?,
  reads: List<Read> = [],
  array_size: Extent? = none,
}

// Leaves out the spare records in a folded array's last row.
pub fn Problem.record_count(self) -> Int {
  if @array_size is some(size) { size } else { @tile.rows * @tile.columns }
}

// The size of the records with no padding at all.
pub fn Problem.data_bytes(self) -> Int { @record_count() * @tile.fields.sum(field => field.bytes) }

// Every lane reads whole elements of the tile. The parser lets nothing else through.
pub spec fn Problem.is_valid(self) -> Bool {
  @tile.fields.size > 0 and every statement in @reads { statement.fits(@tile) }
}

// The strictest alignment of a word, a field or a load. All the others divide it.
pub fn Problem.alignment(self) -> Count {
  claim result % @memory.word_bytes == 0
  claim every field in @tile.fields { result % field.alignment() == 0 }
  claim every statement in @reads { result % statement.load.alignment == 0 }

  var alignment = @memory.word_bytes
  for field in @tile.fields { alignment = max(alignment, field.alignment()) }

  prove every field in @tile.fields { field.alignment() <= alignment }
  for statement in @reads {
    invariant every field in @tile.fields { field.alignment() <= alignment }

    alignment = max(alignment, statement.load.alignment)
  }

  prove every statement in @reads { statement.load.alignment <= alignment }
  prove every field in @tile.fields { alignment % field.alignment() == 0 } by {
    smaller_power_divides(field.alignment(), alignment)
  }

  proof smaller_power_divides(@memory.word_bytes, alignment)
  alignment
}

pub proof fn smaller_power_divides(smaller: Count, larger: Count) {
  require smaller.is_power_of_two(), larger.is_power_of_two(), smaller <= larger
  claim larger % smaller == 0
}

pub proof fn divisor_is_a_power(divisor: Count, power: Count) {
  require power.is_power_of_two(), power % divisor == 0
  claim divisor.is_power_of_two() by bits
}

pub proof fn divides_in_turn(a: Int, b: Int, c: Int) {
  require a > 0, b > 0, c >= 0, b % a == 0, c % b == 0
  claim c % a == 0
}
