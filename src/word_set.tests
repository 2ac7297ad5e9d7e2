import random

test "it agrees with a Set, as it's emptied and as it grows" (seed: u32) {
  var rng = random.new(seed), words = WordSet()
  for count in [3, 511, 511, 2000, 40] {
    var plain = Set<Int>()
    words.reset(count)
    for _ in 0..count {
      word = rng.below(5000)
      expect words.add(word) == not plain.has(word)
      plain.add(word)
    }
  }
}
