// Picks a word for a player who's stuck.
import ./chart { Chart }
import ./dragon { Dragon, goes_on_with }
import ./grid { Bounds }
import ./lexicon { all_words, is_misspelled, longest_word }
import ./puzzle { Puzzle }
import ./strip { tail, turn_for }

// Exploring the grid is too slow to do for every word. It's done for a shortlist, until enough of
// those have a clear way.
const shortlist_size = 120
const enough_words = 16

// What one hint may spend. Each search for a word costs as much as the strip's letters, and each
// word that it weighs costs the corners of the rectangle around the dragon.
data Budget { letters: Int = 3000, corners: Int = 4_000_000 }

// Off the route, a word is offered only if the hints after it would finish the puzzle.
pub fn hint(puzzle: Puzzle, dragon: Dragon) -> Text? {
  // A hint can always be played, since a word that the route has here is never refused either.
  claim if result is some(word) {
    dragon.accepts(word) or goes_on_with(puzzle.route, dragon, word)
  }

  // A hint never leads to a dead end.
  claim if result is some(word) {
    any whole: Dragon {
      goes_on_with(whole, dragon, word) and puzzle.is_solved_by(whole.strip)
    }
  }

  // No route has a misspelling either, which is only tested.
  claim if result is some(word) { not is_misspelled(word) or puzzle.route.words.has(word) }

  // On the route it's the route's next word, so hints alone solve a puzzle at par.
  claim if dragon.words.is_prefix_of(puzzle.route.words) and dragon.words.size < puzzle.par() {
    result == puzzle.route.words[dragon.words.size]
  }

  played = dragon.words.size
  route = puzzle.route.words
  if played < route.size and route[..played] == dragon.words { return route[played] }

  var budget = Budget {}
  for word in best_words(puzzle, dragon, edit budget) {
    if play_out(puzzle, dragon, word, edit budget) is not none { return word }
  }

  none
}

// Plays `first`, and then the best word each time. The next hint tries that same word first, with a
// full budget, so it keeps to this way.
fn play_out(puzzle: Puzzle, dragon: Dragon, first: Str, edit budget: Budget) -> Dragon? {
  claim if result is some(whole) {
    goes_on_with(whole, dragon, first) and puzzle.is_solved_by(whole.strip)
  }

  var longer = copy dragon
  if longer.add(first) is not none { panic("a shortlisted word was refused") }
  while not puzzle.is_solved_by(longer.strip) {
    budget.letters -= longer.strip.folds.size
    if budget.letters < 0 { return none }
    next = try best_words(puzzle, longer, edit budget).first()
    if longer.add(next) is not none { panic("a shortlisted word was refused") }
  }

  longer
}

// Words that leave a clear way to each pearl. The first gathers the most, and ends nearest the
// next. There are none if the budget runs out, so that it has no say in which is first.
fn best_words(puzzle: Puzzle, dragon: Dragon, edit budget: Budget) -> List<Text> {
  claim every word in result { dragon.accepts(word) and not is_misspelled(word) }

  var rated = List<(Size, Int, Size, Text)>()
  for word in shortlist(puzzle, dragon) {
    invariant every rating in rated { dragon.accepts(rating.3) and not is_misspelled(rating.3) }

    if rated.size == enough_words { break }
    strip = dragon.try_out(word).strip
    left = puzzle.pearls_left(strip)
    bounds = Bounds.around(tail, strip.corners() + left).widened(3)
    budget.corners -= bounds.area()
    if budget.corners < 0 { return [] }
    steps = Chart(strip, bounds).steps_to_nearest(left) else continue
    rated.push((left.size, steps, word.size, word))
  }

  rated.sorted().map(rating => rating.3)
}

// One word for each of the paths that look best as the crow flies.
fn shortlist(puzzle: Puzzle, dragon: Dragon) -> List<Text> {
  claim every word in result { dragon.accepts(word) and not is_misspelled(word) }

  chart = Chart(dragon.strip, Bounds.around(dragon.strip.head(), []).widened(longest_word))
  pearls = puzzle.pearls_left(dragon.strip)
  var paths = Set<Int>(), rated = List<((Size, Int, Size), Text)>()
  for word in all_words() {
    path = path_number(word)
    if paths.has(path) or is_misspelled(word) { continue }
    course = chart.course_of(word) else continue
    paths.add(path)
    left = pearls.filter(pearl => not course.corners.has(pearl))
    distance = left.map(pearl => pearl.distance(course.ahead)).min() else 0
    rated.push(((left.size, distance, word.size), word))
  }

  rated.sort_by(rating => rating.0)
  rated.truncate(shortlist_size)

  // The chart only proposes, and the rules decide.
  rated.map(rating => rating.1).filter(word => dragon.accepts(word))
}

// Two words have the same number just when they fold the same way.
fn path_number(word: Str) -> Int {
  var number = 1
  for letter in word.bytes { number = 2 * number + Int(turn_for(letter)) }

  number
}
