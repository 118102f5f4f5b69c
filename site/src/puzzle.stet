// A puzzle is a scattering of pearls, with the route that they were placed along.
import ./dragon { Dragon }
import ./grid { Corner }
import ./strip { Strip }

// The route is a Dragon, so it keeps every rule that a player's has to.
pub type Puzzle { pub readonly route: Dragon, pub readonly pearls: List<Corner> }
  claim @pearls.size > 0
  claim every pearl in @pearls {
    any fold in @route.strip.folds { fold.at == pearl }
  }
  claim every i in 0..@pearls.size {
    every j in 0..i { @pearls[i] != @pearls[j] }
  }
  // The route's last letter reaches a pearl for the first time, so no part of it will do.
  claim @route.strip.folds.last() is some(last) and not last.is_scale and @pearls.has(last.at)

// Puts a pearl under each of the route's letters whose position is in `places`, and under its last.
pub fn Puzzle.new(take route: Dragon, places: [Size]) -> Puzzle {
  require route.strip.folds.size > 0
  proved require route.strip.folds.last()?.is_scale == false
  require every place in places { place < route.strip.folds.size }
  claim result.route == route

  folds = route.strip.folds
  var pearls: List<Corner> = [folds[folds.size - 1].at]
  for place in places {
    if not pearls.has(folds[place].at) { pearls.push(folds[place].at) }
  }

  Puzzle { route, pearls }
}

// The number of words to match or beat.
pub fn Puzzle.par(self) -> Int {
  claim result == @route.words.size and result >= 1

  @route.words.size
}

pub fn Puzzle.pearls_left(self, strip: Strip) -> List<Corner> {
  claim result == @pearls.filter(pearl => every fold in strip.folds { fold.at != pearl })

  @pearls.filter(pearl => strip.letter_at(pearl) is none)
}

pub fn Puzzle.is_solved_by(self, strip: Strip) -> Bool {
  claim result == (every pearl in @pearls {
    any fold in strip.folds { fold.at == pearl }
  })

  @pearls.all(pearl => strip.letter_at(pearl) is not none)
}
