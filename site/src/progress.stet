// What's kept for one sheet.
import json { Json }
import ./best { Best, SavedBest, Solve, better }
import ./puzzle { Puzzle }
import ./round { Round }
import ./sheet { Sheet }

// Only words are saved. A dragon is grown from them again, so it always keeps the rules.
pub data Progress { words: List<Text> = [], fewest_words: Int? = none, best_solve: Solve? = none }
Progress is Json

// An earlier version saved only the count, and its board may still have the dragon that earned it.
pub fn Progress.saved_best(self) -> SavedBest? {
  SavedBest { count: try @fewest_words, solve: @best_solve else Solve { words: @words, at_ms: 0 } }
}

pub fn Progress.best(self, puzzle: Puzzle?) -> Best? { Best(puzzle, try @saved_best()) }

fn Progress.with_best(self, best: SavedBest?) -> Progress {
  Progress { ..self, fewest_words: best?.count, best_solve: best?.solve }
}

// The progress once a move has left this round on the board.
pub fn Progress.after(self, round: Round, now_ms: Int) -> Progress {
  words = round.dragon.words
  moved = Progress { ..@with_best(@saved_best()), words }
  if not round.is_solved() { return moved }

  latest = SavedBest { count: words.size, solve: Solve { words, at_ms: now_ms } }
  if @best(round.puzzle) is some(best) and not Best(round.puzzle, latest).beats(best) {
    return moved
  }

  moved.with_best(latest)
}

// The newer words stand, with the better Best. Setting a puzzle is slow, so that's only done if
// there are two Bests to compare.
pub fn Progress.under(self, newer: Progress, sheet: Sheet?) -> Progress {
  newer.with_best(match (@saved_best(), newer.saved_best()) {
    (some(standing), some(rival)) if standing != rival => better(sheet?.puzzle(), standing, rival)
    (some(standing), _) => standing
    (none, rival) => rival
  })
}
