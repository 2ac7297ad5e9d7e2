// Counts waits. This is where the search spends its time.
import ./layout { Place }
import ./problem { Cell, Load, Memory }
import ./traffic { Traffic }
import ./word_set { WordSet }

// Scratch space, kept so that counting doesn't allocate.
pub type Counter {
  memory: Memory,
  depths: List<u32>,  // How many words each bank has to serve.
  seen: WordSet,
}

pub fn Counter.new(memory: Memory) -> Counter {
  Counter { memory, depths: List.filled(memory.banks, u32(0)), seen: WordSet() }
}

// Returns how many more waits there are than the traffic's floor, or none as soon as that's over
// `limit`. `place` is that of the first field that's read, and has to keep the loads whole.
pub fn Counter.avoidable_waits(edit self, traffic: Traffic, place: Place, limit: Int) -> Int? {
  unit_bytes = unit_size(traffic.load, @memory)
  var total = 0
  for pattern in traffic.patterns {
    turns = if unit_bytes is some(bytes) {
      @turns_by_unit(pattern.cells, place, traffic.load.bytes, bytes)
    } else {
      @turns_by_word(pattern.cells, place, traffic.load.bytes)
    }

    total += (turns - 1 - pattern.floor) * pattern.repeats
    if total > limit { return none }
  }

  total
}

// If loads can't overlap, and consist of aligned runs of whole words, then different cells never
// share a word, and the banks of a run are always equally busy. This is the size of such a run.
fn unit_size(load: Load, memory: Memory) -> Int? {
  may_overlap = load.width > 1 and load.alignment < load.bytes
  bytes = load.bytes.gcd(load.alignment).gcd(memory.sweep_bytes())
  if may_overlap or bytes < memory.word_bytes { none } else { bytes }
}

// The usual case is a plain histogram, which treats each unit's banks as one.
fn Counter.turns_by_unit(
  edit self,
  cells: [Cell],
  place: Place,
  load_bytes: Int,
  unit_bytes: Int,
) -> Int {
  shift = unit_bytes.trailing_zeros()
  edit depths = @depths[..@memory.sweep_bytes() >> shift]
  depths.fill(0)
  var deepest: u32 = 0
  for part in 0..load_bytes >> shift {
    for cell in cells {
      edit depth = depths[bank_of((place.address(cell) >> shift) + part, depths.size)]
      depth += 1
      deepest = max(deepest, depth)
    }
  }

  deepest
}

// In general, each word has to be looked up among those that other lanes have read.
fn Counter.turns_by_word(edit self, cells: [Cell], place: Place, load_bytes: Int) -> Int {
  shift = @memory.word_bytes.trailing_zeros()
  @depths.fill(0)
  @seen.reset(cells.size * (load_bytes.ceil_div(@memory.word_bytes) + 1))
  var deepest: u32 = 0
  for cell in cells {
    address = place.address(cell)
    for word in (address >> shift)..=((address + load_bytes - 1) >> shift) {
      edit depth = @depths[bank_of(word, @memory.banks)]
      depth += u32(Int(@seen.add(word)))
      deepest = max(deepest, depth)
    }
  }

  deepest
}

// Avoids a division for the usual numbers of banks.
fn bank_of(word: Int, banks: Int) -> Int {
  require word >= 0, banks > 0
  claim result == word % banks

  if banks.is_power_of_two() { word & (banks - 1) } else { word % banks }
}
