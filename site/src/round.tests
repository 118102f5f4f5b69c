// The pearls are under the last letters of "paper" and "papertiger".
fn paper_tiger() -> Puzzle { Puzzle(Dragon.from_words(["paper", "tiger"]), [4]) }

test "no word is played after the one that gathers the last pearl" {
  var round = Round(paper_tiger(), ["paper"])
  expect not round.is_solved()
  expect round.play("tiger") and round.is_solved()
  expect round.dragon.accepts("banana") and not round.play("banana")
  expect round.dragon.words == ["paper", "tiger"]
}

test "the word that gathers the last pearl is played whole, though it runs on past it" {
  round = Round(paper_tiger(), ["paper", "tigers", "banana"])
  expect round.is_solved() and round.dragon.words == ["paper", "tigers"]
}

test "a word that reaches the last pearl and then collides solves nothing" {
  var round = Round(Puzzle(Dragon.from_words(["an"]), []), [])
  expect not round.play("angle") and not round.is_solved()
}

test "a doodle takes every word that fits" {
  round = Round(none, ["paper", "tiger", "banana"])
  expect not round.is_solved() and round.dragon.words.size == 3
}

test "a swap keeps the pearls that were gathered, and the puzzle can be finished after it" {
  var round = Round(paper_tiger(), ["paper"])
  expect round.swap(0, "lemon") is none and not round.is_solved()
  expect round.play("tiger") and round.is_solved()
}
