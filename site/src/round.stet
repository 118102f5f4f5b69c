// A round is the play on one sheet: a dragon, and the puzzle that it's chasing, if there is one.
import ./dragon { Dragon, SwapRefusal, fold_alike, goes_on_with, same_words_same_path, spelling }
import ./puzzle { Puzzle }
import ./strip { same_turns_same_path }

spec fn has_every_pearl(puzzle: Puzzle?, dragon: Dragon) -> Bool {
  puzzle is some(it)
    and (every pearl in it.pearls {
      any fold in dragon.strip.folds { fold.at == pearl }
    })
}

spec fn grew_from(dragon: Dragon, earlier: Dragon) -> Bool {
  earlier.words.size < dragon.words.size and earlier.words.is_prefix_of(dragon.words)
}

pub type Round { pub readonly puzzle: Puzzle?, pub readonly dragon: Dragon }
  // A puzzle ends with the word that gathers its last pearl, so no word comes after that one.
  claim every earlier: Dragon {
    if grew_from(@dragon, earlier) { not has_every_pearl(@puzzle, earlier) }
  }

// Plays saved words again, until one is refused or the puzzle ends.
pub fn Round.new(take puzzle: Puzzle?, words: [Text]) -> Round {
  claim result.puzzle == puzzle and result.dragon.words.is_prefix_of(words)
  claim if words.get(result.dragon.words.size) is some(next) {
    result.is_solved() or result.dragon.try_out(next).refusal is not none
  }

  // A round whose words were saved comes back with all of them.
  claim every saved: Round {
    if saved.puzzle == puzzle and saved.dragon.words == words { result.dragon.words == words }
  }

  var round = Round { puzzle, dragon: Dragon() }
  for at, word in words {
    invariant round.puzzle == old puzzle and round.dragon.words == words[..at]

    if not round.play(word) { break }
  }

  round
}

// A doodle is never solved.
pub fn Round.is_solved(self) -> Bool {
  claim result == has_every_pearl(@puzzle, @dragon)

  @puzzle?.is_solved_by(@dragon.strip) else false
}

// Returns false if the word is refused, or the puzzle has ended.
pub fn Round.play(edit self, word: Str) -> Bool {
  claim result == (not old @is_solved() and (old @dragon).try_out(word).refusal is none)
  claim if result { @dragon.words == old @dragon.words + [word] } else { identical(self, old self) }
  claim @puzzle == old @puzzle
  claim every whole: Dragon {
    if goes_on_with(whole, old @dragon, word) { result or has_every_pearl(@puzzle, old @dragon) }
  }

  if @is_solved() { return false }
  prove every same: Dragon {
    if same.words == @dragon.words { not has_every_pearl(@puzzle, same) }
  } by {
    same_words_same_path(same, @dragon)
  }

  @dragon.add(word) is none
}

pub fn Round.swap(edit self, index: Size, word: Str) -> SwapRefusal? {
  require index < @dragon.words.size and not @is_solved()

  spec was = old @dragon.words
  spec wanted = was[..index] + [word] + was[index + 1..]
  claim if result is none { @dragon.words == wanted } else { identical(self, old self) }
  claim every other: Dragon {
    if fold_alike(word, was[index]) and other.words == wanted { result is none }
  }

  // It gathers no pearl and loses none. So it solves nothing, and can't set a best result.
  claim @puzzle == old @puzzle and not @is_solved()
  claim if @puzzle is some(it) {
    it.pearls_left(@dragon.strip) == it.pearls_left(old @dragon.strip)
  }

  refusal = @dragon.swap(index, word)
  proof same_corners_same_pearls(@puzzle, old @dragon, @dragon)

  // The whole dragon still lacks a pearl, so every earlier part of it does.
  prove every earlier: Dragon {
    if grew_from(@dragon, earlier) { not has_every_pearl(@puzzle, earlier) }
  } by {
    if grew_from(@dragon, earlier) { pearls_stay_gathered(@puzzle, earlier, @dragon) }
  }

  refusal
}

proof fn same_corners_same_pearls(puzzle: Puzzle?, a: Dragon, b: Dragon) {
  require a.strip.corners() == b.strip.corners()
  claim has_every_pearl(puzzle, a) == has_every_pearl(puzzle, b)
  claim if puzzle is some(it) { it.pearls_left(a.strip) == it.pearls_left(b.strip) }

  if puzzle is some(it) {
    filter_same(
      it.pearls,
      pearl => every fold in a.strip.folds { fold.at != pearl },
      pearl => every fold in b.strip.folds { fold.at != pearl },
    )
  }
}

proof fn pearls_stay_gathered(puzzle: Puzzle?, earlier: Dragon, later: Dragon) {
  require grew_from(later, earlier)
  claim if has_every_pearl(puzzle, earlier) { has_every_pearl(puzzle, later) }

  rest = later.words[earlier.words.size..]
  prove later.words == earlier.words + rest
  same_turns_same_path(earlier.strip, later.strip, earlier.strip.folds.size)
}

// The round as it was after its first `count` words.
pub fn Round.cut_to(self, count: Size) -> Round {
  require count <= @dragon.words.size
  claim result.puzzle == @puzzle and result.dragon.words == @dragon.words[..count]

  // Taking a word back always opens the puzzle again, so it can't set a best result.
  claim if count < @dragon.words.size { not result.is_solved() }

  Round { puzzle: @puzzle, dragon: Dragon.from_words(@dragon.words[..count]) }
}

// Par can always be matched. Typing the route's words solves the puzzle, at the last and no sooner.
pub proof fn the_route_takes_par(puzzle: Puzzle) {
  claim if Round(puzzle, puzzle.route.words) returns round {
    round.is_solved() and round.dragon.words.size == puzzle.par()
  }

  if Round(puzzle, puzzle.route.words) returns round {
    prove every earlier: Dragon {
      if grew_from(puzzle.route, earlier) { not has_every_pearl(puzzle, earlier) }
    } by {
      the_last_pearl_waits(puzzle, earlier)
    }

    whole = Round { puzzle, dragon: puzzle.route }
    prove round.dragon.words == whole.dragon.words
    same_words_same_path(round.dragon, puzzle.route)
  }
}

proof fn the_last_pearl_waits(puzzle: Puzzle, earlier: Dragon) {
  require grew_from(puzzle.route, earlier)
  claim not has_every_pearl(puzzle, earlier)

  route = puzzle.route
  (played, size) = (earlier.words.size, earlier.strip.folds.size)
  (next, rest) = (route.words[played], route.words[played + 1..])
  prove route.words == earlier.words + [next] + rest
  prove spelling(route.words) == spelling(earlier.words) + next.bytes + spelling(rest)

  // No word is empty, so the route's last letter is still to come, and its corner is new.
  prove size < route.strip.folds.size
  same_turns_same_path(earlier.strip, route.strip, size)
}
