import random
import ./setter { Level, set_puzzle }

test "on the route, the hint is its next word" {
  puzzle = set_puzzle(:hatchling, 1)
  expect hint(puzzle, Dragon()) == "dreamer"
  expect hint(puzzle, Dragon.from_words(["dreamer", "find"])) == "unite"
}

test "off the route, the hint gathers what it can with the least paper" {
  // The pearls are under the last letters of "paper" and "papertiger".
  puzzle = Puzzle(Dragon.from_words(["paper", "tiger"]), [4])
  var dragon = Dragon.from_words(["cat"])
  word = hint(puzzle, dragon) else panic("there's no hint")
  expect word.size == 7 and dragon.add(word) is none
  expect puzzle.is_solved_by(dragon.strip)
}

test "a dragon that's boxed in gets no hint" {
  expect hint(set_puzzle(:hatchling, 1), Dragon.from_words(["dry"])) is none
}

test "hints finish the first puzzles after a false start" {
  set_time_limit(120s)
  puzzle = set_puzzle(each(Level.hatchling, Level.drake), each(1..=5))
  var dragon = Dragon.from_words(["cat"])
  for _ in 0..2 * puzzle.par() {
    if puzzle.is_solved_by(dragon.strip) { break }
    expect dragon.add(hint(puzzle, dragon) else panic("there's no hint")) is none
  }

  expect puzzle.is_solved_by(dragon.strip)
}

// The claims would let the hints dry up halfway, or never start.
test "most first words get a hint, and hints that have begun go on to the last pearl" {
  set_time_limit(5m)
  level = each(Level.all)
  var rng = random.new(1), helped = 0
  for number in 1..=12 {
    puzzle = set_puzzle(level, number)
    var dragon = Dragon()
    while dragon.words.is_empty() { _ = dragon.add(all_words()[rng.below(all_words().size)]) }
    if hint(puzzle, dragon) is none { continue }
    helped += 1
    while not puzzle.is_solved_by(dragon.strip) {
      word = hint(puzzle, dragon) else panic("the hints ran out after {dragon.words.join(" ")}")
      expect dragon.add(word) is none and dragon.words.size <= 2 * puzzle.par()
    }
  }

  expect helped >= 10
}

test "hints bring a dragon back from 22 words away, and give up on one that's 200 away" {
  set_time_limit(120s)
  puzzle = set_puzzle(:hatchling, 1)
  expect hint(puzzle, Dragon.from_words(List.filled(200, "potato"))) is none
  var dragon = Dragon.from_words(List.filled(22, "potato"))
  while not puzzle.is_solved_by(dragon.strip) {
    expect dragon.add(hint(puzzle, dragon) else panic("there's no hint")) is none
  }
}
