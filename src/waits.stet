// Counts waits. This is where the search spends its time.
import ./layout { Place }
import ./problem { Cell, Count, Load, Memory }
import ./lemmas/floors
import ./lemmas/queues
import ./rules { longest_queue, queue, words_read }
import ./traffic { Traffic }
import ./word_set { WordSet }

// Scratch space, kept so that counting doesn't allocate.
pub type Counter {
  pub readonly memory: Memory,
  depths: List<u32>,  // How many words each bank has to serve.
  seen: WordSet,
}
  claim @depths.size == @memory.banks

pub fn Counter.new(memory: Memory) -> Counter {
  Counter { memory, depths: List.filled(memory.banks, u32(0)), seen: WordSet() }
}

// Returns how many more waits there are than the traffic's floor, or none as soon as that's over
// `most_over_floor`. `place` is that of the first field that's read, and has to keep the loads
// whole.
pub fn Counter.avoidable_waits(
  edit self,
  flow: Traffic,
  place: Place,
  most_over_floor: Int,
) -> Int? {
  spec is_usable = flow.memory == (old @memory) and floors.suit(flow.starts, flow.load, place)
  spec avoidable = rules.waits(flow.statement, place, flow.memory) - flow.floor
  claim if is_usable {
    if result is some(count) { count == avoidable } else { avoidable > most_over_floor }
  }

  claim if result is some(count) { count <= max(most_over_floor, 0) }
  claim @memory == old @memory

  unit_bytes = unit_size(flow.load, @memory)
  var total = 0
  for at, pattern in flow.patterns {
    invariant if is_usable { total == flow.waits_over_floor(place, at) }

    turns = if unit_bytes is some(bytes) {
      prove if is_usable {
        queues.are_apart(pattern.cells, place, flow.load.bytes)
          and queues.are_aligned(pattern.cells, place, bytes)
      } by {
        traffic.pattern_is_usable(flow, place, at)
        floors.loads_are_apart(pattern.cells, flow.load, place)
      }

      @turns_by_unit(pattern.cells, place, flow.load.bytes, bytes)
    } else {
      @turns_by_word(pattern.cells, place, flow.load.bytes)
    }

    total += (turns - 1 - pattern.floor) * pattern.repeats
    prove if is_usable { total <= avoidable } by { traffic.waits_only_grow(flow, place, at + 1) }
    if total > most_over_floor { return none }
  }

  proof traffic.waits_add_up(flow, place)
  total
}

// If loads can't overlap, and consist of aligned runs of whole words, then different cells never
// share a word, and the banks of a run are always equally busy. This is the size of such a run.
fn unit_size(load: Load, memory: Memory) -> Count? {
  claim if result is some(bytes) {
    is_unit(bytes, load.bytes, memory) and load.alignment % bytes == 0
  }

  claim if result is not none { load.width == 1 or load.alignment >= load.bytes }

  may_overlap = load.width > 1 and load.alignment < load.bytes
  bytes = load.bytes.gcd(load.alignment).gcd(memory.sweep_bytes())
  proof problem.divisor_is_a_power(bytes, load.alignment)
  if may_overlap or bytes < memory.word_bytes { none } else { bytes }
}

spec fn is_unit(bytes: Count, load_bytes: Int, memory: Memory) -> Bool {
  bytes.is_power_of_two()
    and bytes >= memory.word_bytes
    and load_bytes % bytes == 0
    and memory.sweep_bytes() % bytes == 0
}

// The usual case is a plain histogram, which treats each unit's banks as one.
fn Counter.turns_by_unit(
  edit self,
  cells: [Cell],
  place: Place,
  load_bytes: Count,
  unit_bytes: Count,
) -> Int {
  proved require is_unit(unit_bytes, load_bytes, @memory)
  spec is_usual =
    queues.are_apart(cells, place, load_bytes) and queues.are_aligned(cells, place, unit_bytes)
  claim if is_usual { result == rules.turns(cells, place, load_bytes, @memory) }
  claim @memory == old @memory

  shift = unit_bytes.trailing_zeros()
  spec memory = @memory
  spec firsts = cells.map(cell => place.address(cell) / unit_bytes)
  spec parts = load_bytes / unit_bytes
  prove if is_usual { queues.are_spaced(firsts, parts) } by {
    queues.units_are_spaced(cells, place, load_bytes, unit_bytes)
  }

  edit depths = @depths[..@memory.sweep_bytes() >> shift]
  depths.fill(0)
  var deepest: u32 = 0
  spec var units: [Int] = []
  for part in 0..load_bytes >> shift {
    invariant if is_usual { has_counted(depths, deepest, units) }

    for at, cell in cells {
      invariant queues.has_parts(units, firsts, part, at)
      invariant if is_usual { has_counted(depths, deepest, units) }

      unit = (place.address(cell) >> shift) + part
      prove unit == firsts[at] + part
      proof queues.next_part(units, firsts, parts, part, at)
      proof queues.after_reading(units, unit, depths.size)
      spec units = units + [unit]
      edit depth = depths[bank_of(unit, depths.size)]
      depth += 1
      deepest = max(deepest, depth)
    }
  }

  prove if is_usual { deepest == rules.turns(cells, place, load_bytes, memory) } by {
    queues.units_take_the_same_turns(units, cells, place, load_bytes, unit_bytes, memory)
  }

  deepest
}

// In general, each word has to be looked up among those that other lanes have read.
fn Counter.turns_by_word(edit self, cells: [Cell], place: Place, load_bytes: Count) -> Int {
  claim result == rules.turns(cells, place, load_bytes, @memory) and @memory == old @memory

  shift = @memory.word_bytes.trailing_zeros()
  @depths.fill(0)
  @seen.reset(cells.size * (load_bytes.ceil_div(@memory.word_bytes) + 1))
  var deepest: u32 = 0
  spec var words: [Int] = []
  for at, cell in cells {
    invariant words == words_read(cells[..at], place, load_bytes, @memory.word_bytes)
    invariant has_counted(@depths, deepest, words)
    invariant every word: Int { @seen.has(word) == words.has(word) }

    address = place.address(cell)
    spec earlier = words
    prove address >> shift == address / @memory.word_bytes
    prove (address + load_bytes - 1) >> shift == (address + load_bytes - 1) / @memory.word_bytes
    for word in (address >> shift)..=((address + load_bytes - 1) >> shift) {
      invariant words == earlier + range_list(address >> shift, word)
      invariant has_counted(@depths, deepest, words)
      invariant every other: Int { @seen.has(other) == words.has(other) }

      proof queues.after_reading(words, word, @memory.banks)
      spec words = words + [word]
      edit depth = @depths[bank_of(word, @memory.banks)]
      depth += u32(Int(@seen.add(word)))
      deepest = max(deepest, depth)
    }
  }

  deepest
}

// There's a depth for each bank, which is the length of its queue.
spec fn has_counted(depths: [u32], deepest: Int, words: [Int]) -> Bool {
  depths.size > 0
    and deepest == longest_queue(words, depths.size, depths.size)
    and every bank, depth in depths { depth == queue(words, depths.size, bank).size }
}

// Avoids a division for the usual numbers of banks.
fn bank_of(word: Int, banks: Int) -> Int {
  require word >= 0, banks > 0
  claim result == word % banks

  if banks.is_power_of_two() { word & (banks - 1) } else { word % banks }
}
