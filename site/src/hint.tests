import ./setter { Level, set_puzzle }

test "on the route, the hint is its next word" {
  puzzle = set_puzzle(:hatchling, 1)
  expect hint(puzzle, Dragon()) == "dreamer"
  expect hint(puzzle, Dragon.from_words(["dreamer", "find"])) == "unite"
}

test "off the route, the hint gathers what it can with the least paper" {
  // The pearls are under the last letters of "paper" and "papertiger".
  puzzle = Puzzle(Dragon.from_words(["paper", "tiger"]), [4])
  var dragon = Dragon.from_words(["cat"])
  word = hint(puzzle, dragon) else panic("there's no hint")
  expect word.size == 7 and dragon.add(word) is none
  expect puzzle.is_solved_by(dragon.strip)
}

test "a dragon that's boxed in gets no hint" {
  expect hint(set_puzzle(:hatchling, 1), Dragon.from_words(["dry"])) is none
}

test "hints finish the first puzzles after a false start" {
  set_time_limit(120s)
  puzzle = set_puzzle(each(Level.hatchling, Level.drake), each(1..=5))
  var dragon = Dragon.from_words(["cat"])
  for _ in 0..2 * puzzle.par() {
    if puzzle.is_solved_by(dragon.strip) { break }
    expect dragon.add(hint(puzzle, dragon) else panic("there's no hint")) is none
  }

  expect puzzle.is_solved_by(dragon.strip)
}
