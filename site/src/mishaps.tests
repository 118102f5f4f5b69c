// What the page keeps when its storage fails.
import random
import test_tabs { css, open_tab, BrowserTab }
import ./helpers { play, played_letters, title }

with test_tabs

fn says_unsaved(tab: BrowserTab) -> Bool {
  tab.has_text(css("body"), "Your changes couldn't be saved on this device.")
}

test "a tab whose save failed saves again, though another tab has saved since" {
  (first, second) = (open_tab("/?sheet=doodle"), open_tab("/?sheet=elder-2"))
  first.set_storage_full(true)
  play(first, "paper")
  expect says_unsaved(first)
  first.set_storage_full(false)
  play(second, "cat")
  play(first, "tiger")
  expect not says_unsaved(first)
  first.reload()
  second.reload()
  expect played_letters(first) == "papertiger" and played_letters(second) == "cat"
}

test "if both tabs played a sheet, the last save's words stand, with the better result" {
  (short, long) = ("bleakest absolute", "dreamer find unite")
  (unsaved, saved) = each((short, long), (long, short))
  (first, second) = (open_tab("/?sheet=hatchling-1"), open_tab("/?sheet=hatchling-1"))
  first.set_storage_full(true)
  play(first, unsaved)
  first.set_storage_full(false)
  play(second, saved)

  // A move on any sheet will do.
  first.click("Doodle")
  play(first, "cat")
  second.reload()
  expect title(second) == "Hatchling 1 Best: 2 words"
  expect played_letters(second) == unsaved.replace(" ", "")
}

// The model is of Hatchling 1 and 2. It's written from the README, and uses none of the game's
// code.
data Game { words: List<Text> = [], best: Int? = none }
data Player { number: Int = 1, unsaved: Map<Int, Game> = Map() }

fn Player.sees(self, number: Int, stored: Map<Int, Game>) -> Game {
  theirs = stored.get(number) else Game {}
  ours = @unsaved.get(number) else return theirs
  Game { words: ours.words, best: [ours.best, theirs.best].filter_map(it => it).min() }
}

const solutions: List<List<Text>> = [
  ["dreamer", "find", "unit", "a"],
  ["dreamer", "find", "unite"],
  ["bleakest", "absolute"],
]

type Move = play | turn_the_page | fill_or_free | reload

const moves: List<Move> = [
  :play, :play, :play, :play, :play, :turn_the_page, :turn_the_page, :fill_or_free, :fill_or_free,
  :reload,
]

test "three tabs keep the model's games, whichever of their saves fail" {
  set_time_limit(5m)
  var rng = random.new(each(1, 2, 3))
  tabs = List.filled_by(3, _ => open_tab("/?sheet=hatchling-1"))
  var players = List.filled(3, Player {}), stored = Map<Int, Game>()
  var is_full = false, late_saves = 0
  for _ in 0..60 {
    who = rng.below(3)
    tab = tabs[who]
    edit player = players[who]
    match moves[rng.below(moves.size)] {
      :play => {
        var game = player.sees(player.number, stored)
        ways =
          solutions.filter(it => game.words.size < it.size and it[..game.words.size] == game.words)
        if player.number == 2 {
          // This word runs off along a diagonal, so it never collides or solves a puzzle.
          play(tab, "banana")
          game.words.push("banana")
        } else if ways.is_empty() {
          tab.click("Start over")
          tab.click("Unfold it")
          game.words.clear()
        } else {
          way = ways[rng.below(ways.size)]
          play(tab, way[game.words.size])
          game.words.push(way[game.words.size])
          if game.words == way { game.best = min(game.best else way.size, way.size) }
        }

        if not is_full and not player.unsaved.is_empty() { late_saves += 1 }
        player.unsaved[player.number] = game

        // Full storage still takes a text that's no longer than the last.
        if not (is_full and says_unsaved(tab)) {
          stored = Map.of([1, 2], number => (number, player.sees(number, stored)))
          player.unsaved = Map()
        }
      }
      :turn_the_page => {
        tab.click(if player.number == 1 { "Next sheet" } else { "Previous sheet" })
        player.number = 3 - player.number
      }
      :fill_or_free => {
        is_full = not is_full
        for it in tabs { it.set_storage_full(is_full) }
      }
      :reload => {
        tab.reload()
        player.unsaved = Map()
      }
    }

    for i, it in players {
      game = it.sees(it.number, stored)
      best = if game.best is some(fewest) { " Best: {fewest} words" } else { "" }
      expect title(tabs[i]) == "Hatchling {it.number}{best}"
      expect played_letters(tabs[i]) == game.words.join("")
      expect says_unsaved(tabs[i]) == not it.unsaved.is_empty()
    }
  }

  expect late_saves > 0
}
