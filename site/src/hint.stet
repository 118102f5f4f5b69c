// Picks a word for a player who's stuck.
import ./dragon { Dragon }
import ./grid { Corner }
import ./lexicon { all_words }
import ./puzzle { Puzzle }
import ./strip { Strip }

// This looks only one word ahead, so off the route it can lead into a dead end.
pub fn hint(puzzle: Puzzle, dragon: Dragon) -> Text? {
  played = dragon.words.size
  route = puzzle.route.words
  if played < route.size and route[..played] == dragon.words { return route[played] }

  left = puzzle.pearls_left(dragon.strip)
  all_words
    .filter(word => dragon.accepts(word))
    .min_by(word => cost(dragon.try_out(word).strip, left))
}

// Lower is better. The first things are to keep a way open and to gather pearls, and the next are
// to get near another and to use little paper.
fn cost(strip: Strip, pearls: [Corner]) -> (Bool, Int, Int, Int) {
  left = pearls.filter(pearl => strip.letter_at(pearl) is none)
  nearest = left.map(pearl => pearl.distance(strip.ahead())).min() else 0
  is_blocked = not left.is_empty() and strip.faces_itself()
  (is_blocked, left.size, nearest, strip.folds.size)
}
