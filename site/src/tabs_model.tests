// What several tabs keep of Hatchling 1 and 2, when some saves fail. It's written from the README,
// and uses none of the game's code.

// Each way to solve Hatchling 1, with its scales. The second is the Solution.
const solutions: List<(List<Text>, Int)> = [
  (["dreamer", "find", "unit", "a"], 0),
  (["dreamer", "find", "unite"], 0),
  (["dreamer", "find", "overcome"], 1),
  (["dreamer", "breakfast"], 1),
  (["bleakest", "absolute"], 0),
  (["bleaker", "breakfast"], 1),
  (["bleaker", "treatment"], 1),
]

pub data Outcome { words: List<Text>, scales: Int, is_helped: Bool, time: Int }

pub data Game {
  words: List<Text> = [],
  is_helped: Bool = false,
  best: Outcome? = none,
  given: List<Text> = [],
}

fn best_of(outcomes: [Outcome?]) -> Outcome? {
  outcomes.filter_map(it => it).min_by(it => (it.words.size, it.is_helped, -it.scales, it.time))
}

pub fn Game.is_solved(self) -> Bool { solutions.any(it => it.0 == @words) }

// The words that lead on toward a solution.
pub fn Game.next_words(self) -> List<Text> {
  ways = solutions.filter(it => @words.size < it.0.size and it.0[..@words.size] == @words)
  ways.map(it => it.0[@words.size])
}

// A word that folds like the first, which shares no corner here. A solved dragon has none.
pub fn Game.swap_for_first(self) -> Text? {
  if @is_solved() { return none }
  match try @words.first() {
    "dreamer" => "bleaker"
    "bleaker" => "dreamer"
    "banana" => "potato"
    "potato" => "banana"
    else => none
  }
}

pub fn Game.best_note(self) -> Text {
  best = @best else return ""
  help = if best.is_helped { ", helped" } else { "" }
  " Best: {best.words.size} words, {best.scales.with_noun("scale", "scales")}{help}"
}

pub data Player { number: Int = 1, games: Map<Int, Game> = Map(), help: List<(Int, Text)> = [] }

pub fn Player.has_unsaved(self) -> Bool { not @games.is_empty() or not @help.is_empty() }

pub fn Player.sees(self, number: Int, stored: Map<Int, Game>) -> Game {
  theirs = stored.get(number) else Game {}
  ours = @games.get(number) else theirs
  given = theirs.given + ours.given + @help.filter(it => it.0 == number).map(it => it.1)
  Game { ..ours, best: best_of([theirs.best, ours.best]), given: Set.of(given).keys() }
}

pub fn Player.take_help(edit self, words: [Text]) {
  for word in words { @help.push((@number, word)) }
}

// Any move is a change to the words on the open sheet.
pub fn Player.lay(edit self, words: [Text], stored: Map<Int, Game>, time: Int) {
  var game = Game { ..@sees(@number, stored), words, is_helped: false }
  if solutions.first_where(it => it.0 == words) is some((_, scales)) {
    game.is_helped = match game.best {
      some(best) if best.words == words => best.is_helped
      else => words.any(word => game.given.has(word))
    }

    game.best = best_of([game.best, Outcome { words, scales, is_helped: game.is_helped, time }])
  }

  @games[@number] = game
}

pub fn Player.save(edit self, edit stored: Map<Int, Game>) {
  stored = Map.of([1, 2], number => (number, @sees(number, stored)))
  @reload()
}

pub fn Player.reload(edit self) { self = Player { number: @number } }
