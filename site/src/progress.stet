// What's kept for one sheet.
import json { Json }
import ./best { Best, SavedBest, better, is_better }
import ./dragon { Dragon }
import ./puzzle { Puzzle }
import ./round { Round }
import ./sheet { Sheet }

// Only words are saved. A dragon is grown from them again, so it always keeps the rules.
pub type Progress {
  pub readonly words: List<Text> = [],
  // Whether those words are a helped result. It's settled at the last pearl, so it has to be kept.
  pub readonly is_helped: Bool = false,
  // A SavedBest is stored in two parts, since an earlier version saved only its count. Players'
  // notebooks have these names, so they have to stay.
  fewest_words: Int? = none,
  best_solve: Solve? = none,
  // The words that Hint has offered here, or Solution has shown.
  pub readonly given: List<Text> = [],
}

pub Progress is Json

data Solve { words: List<Text>, is_helped: Bool, at_ms: Int }
Solve is Json

pub fn Progress.new() -> Progress { Progress {} }

// Where only the count was saved, the board may still have the dragon that earned it.
pub fn Progress.saved_best(self) -> SavedBest? {
  count = try @fewest_words
  match @best_solve {
    some(it) => SavedBest { count, words: it.words, is_helped: it.is_helped, at_ms: it.at_ms }
    none => SavedBest { count, words: @words, is_helped: @is_helped, at_ms: 0 }
  }
}

// This needs no puzzle, and setting one is slow.
pub fn Progress.best_count(self) -> Int? {
  claim result == @saved_best()?.count

  @fewest_words
}

pub fn Progress.best(self, puzzle: Puzzle?) -> Best? { Best(puzzle, try @saved_best()) }

fn Progress.with_best(self, best: SavedBest?) -> Progress {
  best_solve = best.map(it => Solve { words: it.words, is_helped: it.is_helped, at_ms: it.at_ms })
  Progress { ..self, fewest_words: best?.count, best_solve }
}

pub fn Progress.with_given(self, words: [Text]) -> Progress {
  claim every word: Text {
    result.given.has(word) == (@given.has(word) or words.has(word))
  }

  // Help changes no words, no Best, and no result that's already been reached.
  claim result == Progress { ..self, given: result.given }

  Progress { ..self, given: Set.of(@given + words).keys() }
}

// If there was a Best, there still is one, and it's at least as good.
pub spec fn is_no_worse(later: Progress, earlier: Progress, puzzle: Puzzle?) -> Bool {
  if earlier.best(puzzle) is some(was) {
    later.best(puzzle) is some(now) and not is_better(was, now)
  }
}

// The progress once a move has left this round on the board.
pub fn Progress.after(self, round: Round, now_ms: Int) -> Progress {
  spec before = @best(round.puzzle)
  spec is_best_again = before is some(best) and best.has_words(round.dragon.words)
  claim result.words == round.dragon.words and result.given == @given
  claim if round.is_solved() {
    result.is_helped
      == if is_best_again {
        before?.is_helped == true
      } else {
        any word in result.words { @given.has(word) }
      }
  } else {
    not result.is_helped
  }

  // A solve becomes the Best just when it's better. Any other move leaves the Best as it was.
  spec earned = SavedBest {
    count: result.words.size,
    words: result.words,
    is_helped: result.is_helped,
    at_ms: now_ms,
  }

  spec is_new_best = round.is_solved()
    and not is_best_again
    and (if before is some(best) { is_better(Best(round.puzzle, earned), best) })
  claim result.saved_best() == if is_new_best { some(earned) } else { @saved_best() }
  claim if Best(round.puzzle, earned) returns it {
    not round.is_solved() or it.has_words(result.words)
  }

  // No move makes the Best worse.
  claim is_no_worse(result, self, round.puzzle)

  // Copying given words never earns an unhelped Best.
  claim if result.best(round.puzzle) returns now {
    if result.saved_best() != @saved_best() and (any word in result.words { @given.has(word) }) {
      now?.is_helped == true
    }
  }

  words = round.dragon.words
  moved = Progress { ..@with_best(@saved_best()), words, is_helped: false }
  if not round.is_solved() { return moved }

  standing = @best(round.puzzle)
  if standing is some(best) and best.has_words(words) {
    return Progress { ..moved, is_helped: best.is_helped }
  }

  is_helped = words.any(word => @given.has(word))
  solved = Progress { ..moved, is_helped }
  latest = SavedBest { count: words.size, words, is_helped, at_ms: now_ms }
  if standing is some(best) and not Best(round.puzzle, latest).beats(best) { return solved }
  solved.with_best(latest)
}

// The winner's words stand, with the better Best, and the words that were given in either. Setting
// a puzzle is slow, so that's only done if there are two Bests to compare.
pub fn Progress.overridden_by(self, winner: Progress, sheet: Sheet?) -> Progress {
  claim result.words == winner.words and result.is_helped == winner.is_helped
  claim every word: Text {
    result.given.has(word) == (@given.has(word) or winner.given.has(word))
  }

  claim result.saved_best() == @saved_best() or result.saved_best() == winner.saved_best()
  claim is_no_worse(result, self, sheet?.puzzle()) and is_no_worse(result, winner, sheet?.puzzle())

  best = match (@saved_best(), winner.saved_best()) {
    (some(standing), some(rival)) if standing != rival =>
      some(better(sheet?.puzzle(), standing, rival))
    (some(standing), _) => some(standing)
    (none, rival) => rival
  }

  winner.with_best(best).with_given(@given)
}

spec fn can_be_played(words: [Text], sheet: Sheet) -> Bool {
  (any dragon: Dragon { dragon.words == words }) or Round(sheet.puzzle(), words).is_solved()
}

pub spec fn opens_whole(game: Progress, sheet: Sheet) -> Bool {
  can_be_played(game.words, sheet)
    and (if game.fewest_words is some(count) { count >= 1 })
    and (if game.best_solve is some(it) {
      game.fewest_words is not none and can_be_played(it.words, sheet)
    })
}

// The game without whatever no version of the page could have saved.
pub fn Progress.mended(self, sheet: Sheet) -> Progress {
  claim (result == self) == opens_whole(self, sheet)

  words = playable(@words, sheet)
  if @fewest_words is some(count) and count >= 1 {
    best_solve = @best_solve.map(it => Solve { ..it, words: playable(it.words, sheet) })
    Progress { ..self, words, best_solve }
  } else {
    Progress { ..self, words, fewest_words: none, best_solve: none }
  }
}

// Words after the last pearl aren't damage. Setting a puzzle is slow, so that's asked last.
fn playable(words: [Text], sheet: Sheet) -> List<Text> {
  claim (result == words) == can_be_played(words, sheet)

  grown = Dragon.from_words(words).words
  if grown == words or Round(sheet.puzzle(), words).is_solved() { words } else { grown }
}
