// Picks a word for a player who's stuck.
import ./dragon { Dragon, goes_on_with }
import ./grid { Bounds, Corner, Heading }
import ./lexicon { all_words }
import ./puzzle { Puzzle }
import ./strip { Strip, tail, turn_for }

// Exploring the grid is too slow to do for every word.
const shortlist_size = 120

// Off the route, this looks for the word that gathers the most pearls and leaves a clear way to
// each of the rest. That doesn't promise that words exist to finish the puzzle.
pub fn hint(puzzle: Puzzle, dragon: Dragon) -> Text? {
  // A hint can always be played, since a word that the route has here is never refused either.
  claim if result is some(word) {
    dragon.accepts(word) or goes_on_with(puzzle.route, dragon, word)
  }

  // A hint never leads to a dead end.
  claim if result is some(word) {
    any whole: Dragon {
      goes_on_with(whole, dragon, word) and puzzle.is_solved_by(whole.strip)
    }
  }

  // On the route it's the route's next word, so hints alone solve a puzzle at par.
  claim if dragon.words.is_prefix_of(puzzle.route.words) and dragon.words.size < puzzle.par() {
    result == puzzle.route.words[dragon.words.size]
  }

  played = dragon.words.size
  route = puzzle.route.words
  if played < route.size and route[..played] == dragon.words { return route[played] }

  rated = shortlist(puzzle, dragon).filter_map(word => {
    strip = dragon.try_out(word).strip
    left = puzzle.pearls_left(strip)
    steps = try steps_to_nearest(strip, left)
    some((left.size, steps, word.size, word))
  })

  rated.min()?.3
}

// One word for each of the paths that look best as the crow flies.
fn shortlist(puzzle: Puzzle, dragon: Dragon) -> List<Text> {
  claim every word in result { dragon.accepts(word) }

  var paths = Map<List<Bool>, Text>()
  for word in all_words() {
    invariant every _, found in paths { dragon.accepts(found) }

    path = word.bytes.map(letter => turn_for(letter) == :left)
    if not paths.has(path) and dragon.accepts(word) { paths[path] = word }
  }

  var words = paths.values().sorted_by(word => {
    strip = dragon.try_out(word).strip
    left = puzzle.pearls_left(strip)
    (left.size, left.map(pearl => pearl.distance(strip.ahead())).min() else 0, word.size)
  })

  words.truncate(shortlist_size)
  words
}

// This is none if any of the pearls is walled off.
fn steps_to_nearest(strip: Strip, pearls: [Corner]) -> Int? {
  steps = explore(strip, Bounds.around(tail, strip.corners() + pearls).widened(3))
  if not pearls.all(pearl => steps.has(pearl)) { return none }
  pearls.filter_map(pearl => steps.get(pearl)).min() else 0
}

// How many letters it would take to reach each corner, by way of empty corners alone.
fn explore(strip: Strip, bounds: Bounds) -> Map<Corner, Int> {
  occupied = Set.of(strip.corners() + [tail])
  var steps = Map<Corner, Int>(), queue = Deque<(Corner, Heading, Int)>()
  queue.push_back((strip.ahead(), strip.heading(), 1))
  while queue.pop_front() is some((corner, arriving, count)) {
    if steps.has(corner) or occupied.has(corner) or not bounds.holds(corner) { continue }
    steps[corner] = count
    for leaving in [arriving.turned(:left), arriving.turned(:right)] {
      queue.push_back((corner.step(leaving), leaving, count + 1))
    }
  }

  steps
}
