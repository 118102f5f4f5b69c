// The paper strip, and the rules for where it may lie.
import ./grid { Corner, Heading, Turn }

// The strip begins here. This corner has no letter, so no letter may return to it.
pub const tail = Corner { x: 0, y: 0 }
pub const first_heading = Heading.east

// Y counts as a consonant.
pub fn turn_for(letter: u8) -> Turn {
  claim (result == :left) == "aeiou".bytes.has(letter)

  if letter is 'a' | 'e' | 'i' | 'o' | 'u' { :left } else { :right }
}

pub fn starts_by_folding_like(word: Str, model: Str) -> Bool {
  claim result
    == (word.size >= model.size
      and (every i in 0..model.size { turn_for(word[i]) == turn_for(model[i]) }))

  if word.size < model.size { return false }
  for i, letter in model.bytes {
    if turn_for(word[i]) != turn_for(letter) { return false }
  }

  true
}

// One letter's piece of the strip. It runs along the grid edge that starts at `from`, and then
// folds at the corner `at`, where the letter is written.
pub data Fold {
  letter: u8,
  from: Corner,
  at: Corner,
  arriving: Heading,
  leaving: Heading,
  is_scale: Bool,
}

spec fn is_folded_by_its_letter(fold: Fold) -> Bool {
  is_vowel = any vowel in "aeiou".bytes { vowel == fold.letter }
  fold.at.x == fold.from.x + fold.arriving.dx
    and fold.at.y == fold.from.y + fold.arriving.dy
    and fold.leaving == fold.arriving.turned(if is_vowel { :left } else { :right })
}

spec fn runs_between(fold: Fold, a: Corner, b: Corner) -> Bool {
  (fold.from == a and fold.at == b) or (fold.from == b and fold.at == a)
}

pub type Strip { pub readonly folds: List<Fold> }
  // Each letter advances the strip one step from the last, and folds it to its own side.
  claim every fold in @folds { is_folded_by_its_letter(fold) }
  claim if @folds.size > 0 {
    @folds[0].from == tail and @folds[0].arriving == first_heading
  }
  claim every i in 1..@folds.size {
    @folds[i].from == @folds[i - 1].at and @folds[i].arriving == @folds[i - 1].leaving
  }
  // It touches itself only where the letters match.
  claim every fold in @folds { fold.at != tail }
  claim every i in 0..@folds.size {
    every j in 0..i {
      if @folds[i].at == @folds[j].at { @folds[i].letter == @folds[j].letter }
    }
  }
  // Each return to a corner earns a scale, and nothing else does.
  claim every i in 0..@folds.size {
    @folds[i].is_scale == (any j in 0..i { @folds[j].at == @folds[i].at })
  }
  // It never runs along an edge twice, in either direction. No code tests for that, since it
  // follows from the rule about letters, as `next_edge_is_new` shows.
  claim every i in 0..@folds.size {
    every j in 0..i { not runs_between(@folds[j], @folds[i].from, @folds[i].at) }
  }
  // If the corners were colored like a chessboard, it would leave one color across the page, and
  // the other up or down.
  claim every fold in @folds {
    ((fold.from.x + fold.from.y) % 2 == 0) == (fold.arriving.dy == 0)
  }

pub fn Strip.new() -> Strip { Strip { folds: [] } }

pub fn Strip.head(self) -> Corner { @folds.last()?.at else tail }

pub fn Strip.heading(self) -> Heading { @folds.last()?.leaving else first_heading }

// The next letter lands here, whichever letter it is.
pub fn Strip.ahead(self) -> Corner {
  claim match @folds.last() {
    some(last) =>
      result.x == last.at.x + last.leaving.dx and result.y == last.at.y + last.leaving.dy
    none => result.x == 1 and result.y == 0
  }

  @head().step(@heading())
}

pub fn Strip.letter_at(self, corner: Corner) -> u8? {
  claim (result is none) == (every fold in @folds { fold.at != corner })
  claim every fold in @folds {
    if fold.at == corner { result == fold.letter }
  }

  @folds.first_where(fold => fold.at == corner)?.letter
}

pub fn Strip.faces_itself(self) -> Bool { @ahead() == tail or @letter_at(@ahead()) is not none }

pub fn Strip.corners(self) -> List<Corner> { @folds.map(fold => fold.at) }

pub fn Strip.scales(self) -> Int {
  // Each letter either reaches a new corner or earns one scale.
  claim result == @folds.size - Set.of(@folds.map(fold => fold.at)).size

  proof first_visits_count_the_corners(self, Set.of(@folds.map(fold => fold.at)))
  @folds.count(fold => fold.is_scale)
}

proof fn first_visits_count_the_corners(strip: Strip, corners: Set<Corner>) {
  require every corner: Corner {
    corners.has(corner) == (any fold in strip.folds { fold.at == corner })
  }

  claim strip.folds.count(fold => not fold.is_scale) == corners.size

  firsts = strip.folds.filter(fold => not fold.is_scale)
  prove firsts.all_distinct(fold => fold.at)
  prove every corner in corners {
    any fold in firsts { fold.at == corner }
  } by {
    if strip.folds.find_where(fold => fold.at == corner) is some(i) {
      prove not strip.folds[i].is_scale
      prove firsts.has(strip.folds[i])
    }
  }

  pigeonhole(firsts, fold => fold.at, corners.keys())
  pigeonhole(corners.keys(), corner => corner, firsts.map(fold => fold.at))
}

// Whether the next corner is the tail, or has some other letter.
pub spec fn would_collide(strip: Strip, letter: u8) -> Bool {
  strip.ahead() == tail
    or (any fold in strip.folds { fold.at == strip.ahead() and fold.letter != letter })
}

// The edge in front of the head isn't the one that letter `j` ran along.
proof fn next_edge_is_new(strip: Strip, j: Int) {
  require 0 <= j < strip.folds.size
  claim not runs_between(strip.folds[j], strip.head(), strip.ahead())

  earlier = strip.folds[j]
  last = strip.folds[strip.folds.size - 1]

  // The chessboard rules out running backward along an edge.
  prove ((last.at.x + last.at.y) % 2 == 0) == (last.leaving.dy == 0)
  prove not (earlier.from == strip.ahead() and earlier.at == last.at)

  // To run forward along one, the strip would have to leave a corner twice by the same side. It has
  // the same letter both times, so it would also have arrived twice by the same edge.
  if j > 0 and earlier.from == last.at and earlier.arriving == last.leaving {
    first_visit = strip.folds[j - 1]
    prove first_visit.letter == last.letter
    prove first_visit.arriving == last.arriving
    prove runs_between(first_visit, last.from, last.at)
  }
}

pub fn Strip.has_room_for(self, letter: u8) -> Bool {
  claim result == not would_collide(self, letter)

  at = @ahead()
  at != tail and (@letter_at(at) else letter) == letter
}

// Adds a letter, or returns false if it would collide.
pub fn Strip.push(edit self, letter: u8) -> Bool {
  claim result == not would_collide(old self, letter)
  claim if not result { identical(self, old self) }
  claim if result {
    @folds.size == old @folds.size + 1 and @folds[old @folds.size].letter == letter
  }

  claim if result { @folds[old @folds.size].at == old @ahead() }
  claim @folds[..old @folds.size] == old @folds

  if not @has_room_for(letter) { return false }
  at = @ahead()

  prove every j in 0..@folds.size { not runs_between(@folds[j], @head(), at) } by {
    next_edge_is_new(self, j)
  }

  arriving = @heading()
  leaving = arriving.turned(turn_for(letter))
  @folds.push(Fold {
    letter,
    from: @head(),
    at,
    arriving,
    leaving,
    is_scale: @letter_at(at) is not none,
  })

  true
}

// Adds letters up to the first that would collide, and returns that one's position.
pub fn Strip.spell(edit self, letters: [u8]) -> Size? {
  spec start = old @folds.size
  claim @folds.size == start + (result else letters.size)
  claim @folds[..start] == old @folds
  claim every i in start..@folds.size { @folds[i].letter == letters[i - start] }
  claim if result is some(i) { i < letters.size and would_collide(self, letters[i]) }
  claim if letters.size > 0 and would_collide(old self, letters[0]) { result is not none }

  for i, letter in letters {
    if not @push(letter) { return i }
  }

  none
}

// The letter at this position in a word would share a corner with a different one, `held`.
pub data Mismatch { at: Size, held: u8 }

// Whether `letters[at]` would meet `held`, if the letters were written from `start` on. It can meet
// one of those before it, or any that they don't replace.
pub spec fn would_meet(strip: Strip, start: Int, letters: [u8], at: Int, held: u8) -> Bool {
  any j in 0..strip.folds.size {
    strip.folds[j].at == strip.folds[start + at].at
      and (if start <= j < start + letters.size {
        j < start + at and letters[j - start] == held
      } else {
        strip.folds[j].letter == held
      })
  }
}

pub spec fn is_first_mismatch(strip: Strip, start: Int, letters: [u8], it: Mismatch) -> Bool {
  it.at < letters.size
    and it.held != letters[it.at]
    and would_meet(strip, start, letters, it.at, it.held)
    and (every at in 0..it.at {
      every held: u8 {
        held == letters[at] or not would_meet(strip, start, letters, at, held)
      }
    })
}

// Writes other letters along the same path, from `start` on, or else returns the first that would
// collide. That can be with a letter further along the strip, which was there first.
pub fn Strip.respell(edit self, start: Size, letters: [u8]) -> Mismatch? {
  require start + letters.size <= @folds.size
  require every i in 0..letters.size { turn_for(letters[i]) == turn_for(@folds[start + i].letter) }

  claim if result is some(it) {
    identical(self, old self) and is_first_mismatch(self, start, letters, it)
  }

  claim @folds.size == old @folds.size
  claim every i in 0..@folds.size {
    is_new = result is none and start <= i < start + letters.size
    was = (old @folds)[i]
    @folds[i] == Fold { ..was, letter: if is_new { letters[i - start] } else { was.letter } }
  }

  end = start + letters.size
  var folds = @folds
  for i, letter in letters {
    invariant folds.size == @folds.size
    invariant every j in 0..folds.size {
      is_new = start <= j < start + i
      folds[j]
        == Fold { ..@folds[j], letter: if is_new { letters[j - start] } else { @folds[j].letter } }
    }

    folds[start + i].letter = letter
  }

  for i in start..end {
    invariant every done in start..i {
      every j in 0..folds.size {
        if (j < done or j >= end) and folds[j].at == folds[done].at {
          folds[j].letter == folds[done].letter
        }
      }
    }

    for j, other in folds {
      is_written = j < i or j >= end
      if is_written and other.at == folds[i].at and other.letter != folds[i].letter {
        return Mismatch { at: i - start, held: other.letter }
      }
    }
  }

  @folds = folds
  none
}

// Two strips whose first letters turn the same way, as equal letters do, lie along the same path.
pub proof fn same_turns_same_path(a: Strip, b: Strip, size: Int) {
  require 0 <= size <= a.folds.size and size <= b.folds.size
  require every i in 0..size { turn_for(a.folds[i].letter) == turn_for(b.folds[i].letter) }
  claim every i in 0..size {
    a.folds[i].at == b.folds[i].at and a.folds[i].leaving == b.folds[i].leaving
  }

  if size > 0 { same_turns_same_path(a, b, size - 1) }
}
