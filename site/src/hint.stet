// Picks a word for a player who's stuck.
import ./dragon { Dragon, goes_on_with }
import ./grid { Bounds, Corner, Heading }
import ./lexicon { all_words }
import ./puzzle { Puzzle }
import ./strip { Strip, tail, turn_for }

// Exploring the grid is too slow to do for every word. It's done for a shortlist, until enough of
// those have a clear way.
const shortlist_size = 120
const enough_words = 16

// A longer strip is slower to search from, so each search for a word costs as much as its letters.
const search_budget = 3000

// Off the route, a word is offered only if the hints after it would finish the puzzle.
pub fn hint(puzzle: Puzzle, dragon: Dragon) -> Text? {
  // A hint can always be played, since a word that the route has here is never refused either.
  claim if result is some(word) {
    dragon.accepts(word) or goes_on_with(puzzle.route, dragon, word)
  }

  // A hint never leads to a dead end.
  claim if result is some(word) {
    any whole: Dragon {
      goes_on_with(whole, dragon, word) and puzzle.is_solved_by(whole.strip)
    }
  }

  // On the route it's the route's next word, so hints alone solve a puzzle at par.
  claim if dragon.words.is_prefix_of(puzzle.route.words) and dragon.words.size < puzzle.par() {
    result == puzzle.route.words[dragon.words.size]
  }

  played = dragon.words.size
  route = puzzle.route.words
  if played < route.size and route[..played] == dragon.words { return route[played] }

  var budget = search_budget
  for word in best_words(puzzle, dragon) {
    if play_out(puzzle, dragon, word, edit budget) is not none { return word }
  }

  none
}

// Plays `first`, and then the best word each time. The next hint tries that same word first, with a
// full budget, so it keeps to this way.
fn play_out(puzzle: Puzzle, dragon: Dragon, first: Str, edit budget: Int) -> Dragon? {
  claim if result is some(whole) {
    goes_on_with(whole, dragon, first) and puzzle.is_solved_by(whole.strip)
  }

  var longer = copy dragon
  if longer.add(first) is not none { panic("a shortlisted word was refused") }
  while not puzzle.is_solved_by(longer.strip) {
    budget -= longer.strip.folds.size
    if budget < 0 { return none }
    next = try best_words(puzzle, longer).first()
    if longer.add(next) is not none { panic("a shortlisted word was refused") }
  }

  longer
}

// Words that leave a clear way to each pearl. The first gathers the most, and ends nearest the
// next.
fn best_words(puzzle: Puzzle, dragon: Dragon) -> List<Text> {
  claim every word in result { dragon.accepts(word) }

  var rated = List<(Size, Int, Size, Text)>()
  for word in shortlist(puzzle, dragon) {
    invariant every rating in rated { dragon.accepts(rating.3) }

    if rated.size == enough_words { break }
    strip = dragon.try_out(word).strip
    left = puzzle.pearls_left(strip)
    steps = steps_to_nearest(strip, left) else continue
    rated.push((left.size, steps, word.size, word))
  }

  rated.sorted().map(rating => rating.3)
}

// One word for each of the paths that look best as the crow flies.
fn shortlist(puzzle: Puzzle, dragon: Dragon) -> List<Text> {
  claim every word in result { dragon.accepts(word) }

  var paths = Map<List<Bool>, Text>()
  for word in all_words() {
    invariant every _, found in paths { dragon.accepts(found) }

    path = word.bytes.map(letter => turn_for(letter) == :left)
    if not paths.has(path) and dragon.accepts(word) { paths[path] = word }
  }

  var words = paths.values().sorted_by(word => {
    strip = dragon.try_out(word).strip
    left = puzzle.pearls_left(strip)
    (left.size, left.map(pearl => pearl.distance(strip.ahead())).min() else 0, word.size)
  })

  words.truncate(shortlist_size)
  words
}

// This is none if any of the pearls is walled off.
fn steps_to_nearest(strip: Strip, pearls: [Corner]) -> Int? {
  steps = explore(strip, Bounds.around(tail, strip.corners() + pearls).widened(3))
  if not pearls.all(pearl => steps.has(pearl)) { return none }
  pearls.filter_map(pearl => steps.get(pearl)).min() else 0
}

// How many letters it would take to reach each corner, by way of empty corners alone.
fn explore(strip: Strip, bounds: Bounds) -> Map<Corner, Int> {
  occupied = Set.of(strip.corners() + [tail])
  var steps = Map<Corner, Int>(), queue = Deque<(Corner, Heading, Int)>()
  queue.push_back((strip.ahead(), strip.heading(), 1))
  while queue.pop_front() is some((corner, arriving, count)) {
    if steps.has(corner) or occupied.has(corner) or not bounds.holds(corner) { continue }
    steps[corner] = count
    for leaving in [arriving.turned(:left), arriving.turned(:right)] {
      queue.push_back((corner.step(leaving), leaving, count + 1))
    }
  }

  steps
}
