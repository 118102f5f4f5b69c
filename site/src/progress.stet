// What's kept for one sheet.
import json { Json }
import ./best { Best, SavedBest, Solve, better }
import ./puzzle { Puzzle }
import ./round { Round }
import ./sheet { Sheet }

// Only words are saved. A dragon is grown from them again, so it always keeps the rules.
pub data Progress {
  words: List<Text> = [],
  // Whether those words are a helped result. It's settled at the last pearl, so it has to be kept.
  is_helped: Bool = false,
  fewest_words: Int? = none,
  best_solve: Solve? = none,
  // The words that Hint has offered here, or Solution has shown.
  given: List<Text> = [],
}

Progress is Json

// An earlier version saved only the count, and its board may still have the dragon that earned it.
pub fn Progress.saved_best(self) -> SavedBest? {
  on_board = Solve { words: @words, is_helped: @is_helped, at_ms: 0 }
  SavedBest { count: try @fewest_words, solve: @best_solve else on_board }
}

pub fn Progress.best(self, puzzle: Puzzle?) -> Best? { Best(puzzle, try @saved_best()) }

fn Progress.with_best(self, best: SavedBest?) -> Progress {
  Progress { ..self, fewest_words: best?.count, best_solve: best?.solve }
}

pub fn Progress.with_given(self, words: [Text]) -> Progress {
  Progress { ..self, given: Set.of(@given + words).keys() }
}

// The progress once a move has left this round on the board.
pub fn Progress.after(self, round: Round, now_ms: Int) -> Progress {
  words = round.dragon.words
  moved = Progress { ..@with_best(@saved_best()), words, is_helped: false }
  if not round.is_solved() { return moved }

  standing = @best(round.puzzle)
  if standing is some(best) and best.has_words(words) {
    return Progress { ..moved, is_helped: best.is_helped }
  }

  is_helped = words.any(word => @given.has(word))
  solved = Progress { ..moved, is_helped }
  latest = SavedBest { count: words.size, solve: Solve { words, is_helped, at_ms: now_ms } }
  if standing is some(best) and not Best(round.puzzle, latest).beats(best) { return solved }
  solved.with_best(latest)
}

// The newer words stand, with the better Best, and the words that were given in either. Setting a
// puzzle is slow, so that's only done if there are two Bests to compare.
pub fn Progress.under(self, newer: Progress, sheet: Sheet?) -> Progress {
  best = match (@saved_best(), newer.saved_best()) {
    (some(standing), some(rival)) if standing != rival =>
      some(better(sheet?.puzzle(), standing, rival))
    (some(standing), _) => some(standing)
    (none, rival) => rival
  }

  newer.with_best(best).with_given(@given)
}
