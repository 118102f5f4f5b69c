// A sheet's best result, and what makes one result better than another.
import json { Json }
import ./dragon { Dragon }
import ./puzzle { Puzzle }
import ./round { Round }

// A result as it's saved. Its scales aren't, so they're always those that its words earn. Its time
// only settles a tie between two tabs.
pub data Solve { words: List<Text>, is_helped: Bool, at_ms: Int }
Solve is Json

// Nothing says that these words solve the puzzle, or do so in this count.
pub data SavedBest { count: Int, solve: Solve }

// A Best with no round is a bare count.
pub type Best { pub readonly count: Int, pub readonly round: Round?, pub readonly is_helped: Bool }
  claim if @round is some(it) {
    it.is_solved() and it.dragon.words.size == @count
  } else {
    not @is_helped
  }

pub fn Best.new(puzzle: Puzzle?, saved: SavedBest) -> Best {
  round = Round(puzzle, saved.solve.words)
  if round.is_solved() and round.dragon.words.size == saved.count {
    Best { count: saved.count, round, is_helped: saved.solve.is_helped }
  } else {
    Best { count: saved.count, round: none, is_helped: false }
  }
}

pub fn Best.has_words(self, words: [Text]) -> Bool {
  @round is some(it) and it.dragon.words == words
}

pub fn Best.beats(self, other: Best) -> Bool { @rank() < other.rank() }

// The lower rank is the better. Any dragon beats a bare count of as many words.
fn Best.rank(self) -> (Int, Bool, Bool, Int) {
  (@count, @round is none, @is_helped, -(@round?.dragon.strip.scales() else 0))
}

// Such as "2 words, 1 scale, helped".
pub fn Best.in_words(self) -> Text {
  words = @count.with_noun("word", "words")
  round = @round else return words
  scales = round.dragon.strip.scales().with_noun("scale", "scales")
  if @is_helped { "{words}, {scales}, helped" } else { "{words}, {scales}" }
}

// On a full tie this is the earlier, or else the one that was standing.
pub fn better(puzzle: Puzzle?, standing: SavedBest, rival: SavedBest) -> SavedBest {
  (a, b) = (Best(puzzle, standing), Best(puzzle, rival))
  if (b.rank(), rival.solve.at_ms) < (a.rank(), standing.solve.at_ms) { rival } else { standing }
}
