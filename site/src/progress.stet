// What's kept for one sheet.
import json { Json }
import ./best { Best, SavedBest, Solve, better, is_better }
import ./puzzle { Puzzle }
import ./round { Round }
import ./sheet { Sheet }

// Only words are saved. A dragon is grown from them again, so it always keeps the rules.
pub data Progress {
  words: List<Text> = [],
  // Whether those words are a helped result. It's settled at the last pearl, so it has to be kept.
  is_helped: Bool = false,
  fewest_words: Int? = none,
  best_solve: Solve? = none,
  // The words that Hint has offered here, or Solution has shown.
  given: List<Text> = [],
}

Progress is Json

// An earlier version saved only the count, and its board may still have the dragon that earned it.
pub fn Progress.saved_best(self) -> SavedBest? {
  on_board = Solve { words: @words, is_helped: @is_helped, at_ms: 0 }
  SavedBest { count: try @fewest_words, solve: @best_solve else on_board }
}

pub fn Progress.best(self, puzzle: Puzzle?) -> Best? { Best(puzzle, try @saved_best()) }

fn Progress.with_best(self, best: SavedBest?) -> Progress {
  Progress { ..self, fewest_words: best?.count, best_solve: best?.solve }
}

pub fn Progress.with_given(self, words: [Text]) -> Progress {
  claim every word: Text {
    result.given.has(word) == (@given.has(word) or words.has(word))
  }

  // Help changes no words, no Best, and no result that's already been reached.
  claim result == Progress { ..self, given: result.given }

  Progress { ..self, given: Set.of(@given + words).keys() }
}

// If there was a Best, there still is one, and it's at least as good.
pub spec fn is_no_worse(later: Progress, earlier: Progress, puzzle: Puzzle?) -> Bool {
  if earlier.best(puzzle) is some(was) {
    later.best(puzzle) is some(now) and not is_better(was, now)
  }
}

// The progress once a move has left this round on the board.
pub fn Progress.after(self, round: Round, now_ms: Int) -> Progress {
  spec before = @best(round.puzzle)
  spec is_best_again = before is some(best) and best.has_words(round.dragon.words)
  claim result.words == round.dragon.words and result.given == @given
  claim if round.is_solved() {
    result.is_helped
      == if is_best_again {
        before?.is_helped == true
      } else {
        any word in result.words { @given.has(word) }
      }
  } else {
    not result.is_helped
  }

  // A solve becomes the Best just when it's better. Any other move leaves the Best as it was.
  spec solve = Solve { words: result.words, is_helped: result.is_helped, at_ms: now_ms }
  spec earned = SavedBest { count: result.words.size, solve }
  spec is_new_best = round.is_solved()
    and not is_best_again
    and (if before is some(best) { is_better(Best(round.puzzle, earned), best) })
  claim result.saved_best() == if is_new_best { some(earned) } else { @saved_best() }
  claim if Best(round.puzzle, earned) returns it {
    not round.is_solved() or it.has_words(result.words)
  }

  // No move makes the Best worse.
  claim is_no_worse(result, self, round.puzzle)

  // Copying given words never earns an unhelped Best.
  claim if result.best(round.puzzle) returns now {
    if result.saved_best() != @saved_best() and (any word in result.words { @given.has(word) }) {
      now?.is_helped == true
    }
  }

  words = round.dragon.words
  moved = Progress { ..@with_best(@saved_best()), words, is_helped: false }
  if not round.is_solved() { return moved }

  standing = @best(round.puzzle)
  if standing is some(best) and best.has_words(words) {
    return Progress { ..moved, is_helped: best.is_helped }
  }

  is_helped = words.any(word => @given.has(word))
  solved = Progress { ..moved, is_helped }
  latest = SavedBest { count: words.size, solve: Solve { words, is_helped, at_ms: now_ms } }
  if standing is some(best) and not Best(round.puzzle, latest).beats(best) { return solved }
  solved.with_best(latest)
}

// The winner's words stand, with the better Best, and the words that were given in either. Setting
// a puzzle is slow, so that's only done if there are two Bests to compare.
pub fn Progress.overridden_by(self, winner: Progress, sheet: Sheet?) -> Progress {
  claim result.words == winner.words and result.is_helped == winner.is_helped
  claim every word: Text {
    result.given.has(word) == (@given.has(word) or winner.given.has(word))
  }

  claim result.saved_best() == @saved_best() or result.saved_best() == winner.saved_best()
  claim is_no_worse(result, self, sheet?.puzzle()) and is_no_worse(result, winner, sheet?.puzzle())

  best = match (@saved_best(), winner.saved_best()) {
    (some(standing), some(rival)) if standing != rival =>
      some(better(sheet?.puzzle(), standing, rival))
    (some(standing), _) => some(standing)
    (none, rival) => rival
  }

  winner.with_best(best).with_given(@given)
}
