// Sets puzzles. It spells out a route at random, by the player's own rules, and then scatters
// pearls along it.
import random { Rng }
import ./dragon { Dragon }
import ./grid { Bounds, Corner }
import ./lexicon { everyday_words }
import ./puzzle { Puzzle }
import ./strip { Strip, tail }

// A route has to stay within a square whose side is `span`, which is what makes it coil.
pub table Level | title: Str  | words: Int | pearls: Int | span: Int {
  hatchling     | "Hatchling" | 3          | 4           | 6
  drake         | "Drake"     | 5          | 7           | 8
  elder         | "Elder"     | 8          | 12          | 11
}

const draws_per_word = 24

// The same level and seed always give the same puzzle.
pub fn set_puzzle(level: Level, seed: Int) -> Puzzle {
  claim result.par() == level.words and result.pearls.size == level.pearls

  var rng = random.stream(seed, Int(level))
  loop {
    route = spell_route(level, edit rng)
    if route.words.size != level.words { continue }

    // If it ended on a scale, its last pearl would be gathered early, and par would be too high.
    if route.strip.folds.last()?.is_scale != false { continue }
    puzzle = Puzzle(route, pearl_places(route.strip, level.pearls, edit rng))
    if puzzle.pearls.size == level.pearls and are_scattered(puzzle.pearls) { return puzzle }
  }
}

// The route comes out short if it coils into a dead end.
fn spell_route(level: Level, edit rng: Rng) -> Dragon {
  var route = Dragon()
  for _ in 0..level.words {
    route = with_another_word(route, level.span, edit rng) else break
  }

  route
}

// Of the words that are drawn and fit, this takes the first that earns the most scales.
fn with_another_word(route: Dragon, span: Int, edit rng: Rng) -> Dragon? {
  var fitting = List<Dragon>()
  for _ in 0..draws_per_word {
    word = everyday_words[rng.below(everyday_words.size)]
    var longer = copy route
    if route.words.has(word) or longer.add(word) is not none { continue }
    if Bounds.around(tail, longer.strip.corners()).span() <= span { fitting.push(longer) }
  }

  fitting.min_by(longer => -longer.strip.scales())
}

// Cuts the route into a stretch for each pearl, and picks a letter late in each. The last stretch
// is left out, since a puzzle always has a pearl at its route's end.
fn pearl_places(route: Strip, count: Int, edit rng: Rng) -> List<Size> {
  size = route.folds.size
  List.filled_by(count - 1, stretch => (stretch + 1) * size / count - 1 - rng.below(2))
}

// No pearl is beside another, or beside the tail.
fn are_scattered(pearls: [Corner]) -> Bool {
  pearls.all(a => a.distance(tail) > 1 and pearls.all(b => a.distance(b) != 1))
}
