// Draws the collisions that a layout leaves: for each read, the banks' queues in its worst step.
import ./layout { Layout, Place }
import ./problem { Memory, Problem, Read, Step }

const banks_per_line = 32
const banks_per_label = 4
const most_turns_named = 8

// The words that one bank has to serve, each with the lanes that want it.
type Queue { lanes_by_word: Map<Int, List<u16>> = Map() }

fn Queue.turns(self) -> Int { @lanes_by_word.size }

pub fn text(given: Problem, best: Layout) -> Text {
  pictures = given.reads.filter_map(statement => {
    read_picture(statement, best.places[statement.load.first_field], given.memory)
  })

  if pictures.is_empty() { return "No collisions remain.\n" }
  "Remaining collisions (o is served at once, # has to wait, . is idle)\n\n" + pictures.join("\n")
}

// Returns none if the read never waits.
fn read_picture(statement: Read, place: Place, memory: Memory) -> Text? {
  bytes = statement.load.bytes
  waits = statement.steps.map(step => most_turns(queues_of(step, place, bytes, memory)) - 1)
  colliding = waits.count(count => count > 0)
  if colliding == 0 { return none }

  worst = waits.find_min_by(count => -count) else panic("a read has no steps")
  step = statement.steps[worst]
  var out =
    "  {statement.name} collides in {colliding.with_commas()} of {waits.size.with_noun("step")}."
  out.add(" The worst has {waits[worst].with_noun("wait")}")
  labels = problem.loop_labels(statement.loops, step.iteration)
  if not labels.is_empty() { out.add(", at {labels.join(", ")}") }
  out.add(":\n")

  var queues = List.filled(memory.banks, Queue {})
  for bank, queue in queues_of(step, place, bytes, memory) { queues[bank] = queue }
  for first in 0..queues.size by banks_per_line {
    out.add(chart(queues[first..].first_items(banks_per_line), first))
  }

  out + busiest_bank(queues)
}

// Returns the queues by bank, and leaves out idle banks, which may be nearly all of them.
fn queues_of(step: Step, place: Place, load_bytes: Int, memory: Memory) -> Map<Int, Queue> {
  var queues = Map<Int, Queue>()
  for at, cell in step.cells {
    address = place.address(cell)
    for word in address / memory.word_bytes..(address + load_bytes).ceil_div(memory.word_bytes) {
      edit queue = queues.get_or_insert(word % memory.banks, Queue {})
      queue.lanes_by_word.get_or_insert(word, []).push(step.lanes[at])
    }
  }

  queues
}

fn most_turns(queues: Map<Int, Queue>) -> Int {
  queues.map((_, queue) => queue.turns()).max() else panic("a memory has no banks")
}

// Banks go across and turns go down. Turns that would look the same share a line.
fn chart(queues: [Queue], first_bank: Int) -> Text {
  var numbers = ""
  for at in 0..queues.size by banks_per_label {
    numbers.add("{first_bank + at}".pad_end(2 * banks_per_label))
  }

  var out = chart_line("bank", numbers.trim_end()), done = 0
  for turn in (queues.map(queue => queue.turns()) + [1]).sorted() {
    if turn <= done { continue }
    mark = if turn == 1 { "o" } else { "#" }
    marks = queues.map(queue => if queue.turns() >= turn { mark } else { "." })
    label = if turn == done + 1 { "turn {turn}" } else { "turns {done + 1}-{turn}" }
    out.add(chart_line(label, marks.join(" ")))
    done = turn
  }

  out
}

fn chart_line(label: Str, cells: Str) -> Text { "{label.pad_start(15)}  {cells}\n" }

fn busiest_bank(queues: [Queue]) -> Text {
  bank = queues.find_min_by(queue => -queue.turns()) else panic("a memory has no banks")
  turns = queues[bank].lanes_by_word.values()
  var named =
    turns.first_items(most_turns_named).map(lanes => lanes.map(lane => "{lane}").join("+"))
  if turns.size > named.size {
    named.push("and {(turns.size - named.size).with_noun("more turn")}")
  }

  "    Bank {bank} serves these lanes in turn: {named.join(", ")}\n"
}
