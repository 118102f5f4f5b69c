fn strip_of(words: [Text]) -> Strip { Dragon.from_words(words).strip }

test "pearls go under the chosen letters and the last, and never two on a corner" {
  // The first and fifth letters of "extreme" share a corner.
  puzzle = Puzzle(Dragon.from_words(["extreme"]), [0, 2, 4, 6])
  expect puzzle.pearls.map(it => (it.x, it.y)) == [(0, 1), (1, 0), (2, -1)]
  expect puzzle.par() == 1
}

test "a puzzle is solved by any strip that passes all its pearls" {
  puzzle = Puzzle(Dragon.from_words(["paper"]), [1])
  expect puzzle.pearls_left(Strip()).size == 2
  expect puzzle.pearls_left(strip_of(["cat"])) == [Corner { x: 3, y: 2 }]
  expect not puzzle.is_solved_by(strip_of(["cat"]))
  expect puzzle.is_solved_by(strip_of(["banana"]))
}
