// A sheet's best result, and what makes one result better than another.
//
// A Best has two shapes. A `SavedBest` is what storage says, which is quick to read, but unchecked.
// `Best(puzzle, saved)` plays its words on the puzzle, to make the one that's ranked and shown.
// Only progress.stet knows how a SavedBest is spelled in the stored text.
import ./dragon { Dragon, same_words_same_path }
import ./puzzle { Puzzle }
import ./round { Round }

// Nothing says that these words solve the puzzle, or do so in this count. Scales aren't saved, so
// they're always those that the words earn. The time only settles a tie between two tabs.
pub data SavedBest { count: Int, words: List<Text>, is_helped: Bool, at_ms: Int }

// A Best with no round is a bare count.
pub type Best { pub readonly count: Int, pub readonly round: Round?, pub readonly is_helped: Bool }
  claim if @round is some(it) {
    it.is_solved() and it.dragon.words.size == @count
  } else {
    not @is_helped
  }

pub fn Best.new(puzzle: Puzzle?, saved: SavedBest) -> Best {
  claim result.count == saved.count
  claim if result.round is some(it) {
    it.puzzle == puzzle
      and it.dragon.words.is_prefix_of(saved.words)
      and result.is_helped == saved.is_helped
  }

  // Words that do solve the puzzle in that count never become a bare count.
  claim every real: Round {
    if real.puzzle == puzzle and real.is_solved() and real.dragon.words == saved.words {
      saved.count != real.dragon.words.size or result.has_words(real.dragon.words)
    }
  }

  round = Round(puzzle, saved.words)
  prove every real: Round {
    if real.puzzle == puzzle and real.dragon.words == round.dragon.words and real.is_solved() {
      round.is_solved()
    }
  } by {
    same_words_same_path(real.dragon, round.dragon)
  }

  if round.is_solved() and round.dragon.words.size == saved.count {
    Best { count: saved.count, round, is_helped: saved.is_helped }
  } else {
    Best { count: saved.count, round: none, is_helped: false }
  }
}

pub fn Best.has_words(self, words: [Text]) -> Bool {
  @round is some(it) and it.dragon.words == words
}

pub fn Best.beats(self, other: Best) -> Bool {
  claim result == is_better(self, other)

  @rank() < other.rank()
}

// Fewer words is better, then unhelped, then more scales.
pub spec fn is_better(a: Best, b: Best) -> Bool {
  if a.count != b.count { return a.count < b.count }
  ours = a.round else return false
  theirs = b.round else return true
  if a.is_helped != b.is_helped { return b.is_helped }
  ours.dragon.strip.scales() > theirs.dragon.strip.scales()
}

// The lower rank is the better. Any dragon beats a bare count of as many words.
fn Best.rank(self) -> (Int, Bool, Bool, Int) {
  (@count, @round is none, @is_helped, -(@round?.dragon.strip.scales() else 0))
}

// Such as "2 words, 1 scale, helped".
pub fn Best.in_words(self) -> Text {
  words = @count.with_noun("word", "words")
  round = @round else return words
  scales = round.dragon.strip.scales().with_noun("scale", "scales")
  if @is_helped { "{words}, {scales}, helped" } else { "{words}, {scales}" }
}

// On a full tie this is the earlier, or else the one that was standing.
pub fn better(puzzle: Puzzle?, standing: SavedBest, rival: SavedBest) -> SavedBest {
  spec ours = Best(puzzle, standing)
  spec theirs = Best(puzzle, rival)
  spec wins_a_tie = not is_better(ours, theirs) and rival.at_ms < standing.at_ms
  claim result == if is_better(theirs, ours) or wins_a_tie { rival } else { standing }

  (a, b) = (Best(puzzle, standing), Best(puzzle, rival))
  if (b.rank(), rival.at_ms) < (a.rank(), standing.at_ms) { rival } else { standing }
}
