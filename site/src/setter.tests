test "every puzzle is solved by typing its route, and not before the last word" {
  set_time_limit(120s)
  level = each(Level.hatchling, Level.drake, Level.elder)
  for seed in 1..=200 {
    puzzle = set_puzzle(level, seed)
    var dragon = Dragon()
    for word in puzzle.route.words {
      expect not puzzle.is_solved_by(dragon.strip)
      expect dragon.add(word) is none
    }

    expect puzzle.is_solved_by(dragon.strip)
    expect dragon.words.size == level.words and puzzle.pearls.size == level.pearls
    expect Bounds.around(tail, puzzle.pearls).span() <= level.span
  }
}

test "any seed gives a puzzle" (level: Level, seed: Int) {
  expect set_puzzle(level, seed).pearls.size == level.pearls
}

test "different seeds give different puzzles" {
  routes = Set.of(List.filled_by(50, seed => set_puzzle(:hatchling, seed).route.words))
  expect routes.size == 50
}
