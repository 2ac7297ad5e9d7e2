import random
import ./description
import ./model
import ./samples
import ./search

fn plain_picture(description_text: Str) -> Text {
  given = description.parse(description_text)
  text(given, layout.plain(given.tile))
}

test "it draws the worst step, and lanes that share a word share a turn" {
  drawn = plain_picture(
    "banks 8\nlanes 8\ntile 8 by 8\nfield x 4\nread calm: x[0][lane]\nread down for i in 0..2: x[i * lane / 2][5 + lane / 7]"
  )
  expect drawn == """
    Remaining collisions (o is served at once, # has to wait, . is idle)

      down collides in 1 of 2 steps. The worst has 3 waits, at i = 1:
               bank  0       4
             turn 1  . . . . . o o .
          turns 2-4  . . . . . # . .
        Bank 5 serves these lanes in turn: 0+1, 2+3, 4+5, 6

    """
}

test "many banks wrap, and a long queue is cut short" {
  drawn = plain_picture("banks 36\ntile 32 by 36\nfield x 4\nread r: x[lane][33]")
  expect drawn.contains("bank  32\n         turn 1  . o . .\n     turns 2-32  . # . .\n")
  expect drawn.ends_with(
    "Bank 33 serves these lanes in turn: 0, 1, 2, 3, 4, 5, 6, 7, and 24 more turns\n"
  )
}

test "the queues that are drawn add up to the model's waits" (seed: u32) {
  var rng = random.new(seed)
  given = samples.draw(edit rng).meaning
  plain = layout.plain(given.tile)
  for statement in given.reads {
    expected = model.read_waits(given, plain, statement) else continue
    place = plain.places[statement.load.first_field]
    drawn = statement.steps.sum(
      step => most_turns(queues_of(step, place, statement.load.bytes, given.memory)) - 1
    )
    expect drawn * statement.times == expected
  }
}

test "each read's heading agrees with the model, step by step, in the best layout" (seed: u32) {
  var rng = random.new(seed)
  for _ in 0..4 {
    given = samples.draw(edit rng).meaning
    best = search.best_layout(given).layout catch _ { continue }
    drawn = text(given, best)
    for statement in given.reads {
      waits = statement.steps.map(step => {
        alone = Read { ..statement, times: 1, steps: [step] }
        model.read_waits(given, best, alone) else panic("a wide read is broken")
      })

      worst = waits.max() else panic("a read has no steps")
      expect drawn.contains("  {statement.name} collides") == (worst > 0)
      if worst == 0 { continue }
      counts = "{waits.count(count => count > 0)} of {waits.size.with_noun("step")}"
      expect drawn.contains("  {statement.name} collides in {counts}. The worst has {worst} wait")
    }
  }
}
