import random
import test_tabs { css, open_tab, wait }
import ./helpers {
  open_with, play, played_letters, saved_text, says_damaged, says_helped, says_unsaved, score,
  start_over, store, swap, title,
}
import ./tabs_model { Game, Player }

with test_tabs

test "each sheet keeps its own words, and a draft doesn't follow" {
  tab = open_tab("/")
  play(tab, "paper baba")
  tab.click("Elder")
  expect title(tab) == "Elder 1" and score(tab) == ["0 of 12", "0 par 8", "0"]
  expect tab.value("Your word") == ""
  play(tab, "cat")
  tab.back()
  expect title(tab) == "Hatchling 1" and played_letters(tab) == "paper"
  tab.click("Next sheet")
  expect title(tab) == "Hatchling 2" and played_letters(tab) == ""
  tab.click("Previous sheet")
  expect played_letters(tab) == "paper"
}

test "two tabs grow the same dragon" {
  (first, second) = (open_tab("/"), open_tab("/"))
  play(first, "dreamer")
  play(second, "find")
  second.type("Your word", "cat")
  play(first, "unite")
  expect second.is_visible("Every pearl!")
  expect played_letters(second) == "dreamerfindunite" and second.count(css("#board .draft")) == 0
}

test "a save keeps the other sheets and the best result that this tab hasn't yet heard of" {
  tab = open_tab("/")
  play(tab, "dreamer find")
  saved = `{"sheets":{"hatchling-1":{"words":["dreamer","find"],"fewest_words":2},`
    + `"doodle":{"words":["cat"]}}}`
  store(tab, saved, is_heard: false)
  each(play(tab, "unite"), tab.click("Undo"))
  tab.reload()
  expect title(tab) == "Hatchling 1 Best: 2 words"
  tab.click("Doodle")
  expect played_letters(tab) == "cat"
}

// Other builds read this text, so its names and their order have to stay.
test "the saved text is spelled as it always was" {
  tab = open_tab("/")
  tab.click("Hint")
  play(tab, "dreamer")
  before = Clock.now().ms()
  play(tab, "breakfast")
  after = Clock.now().ms()
  wait(1m)
  tab.click("Undo")
  tab.click("Doodle")
  play(tab, "cat")
  text = saved_text(tab) else panic("expected a save")
  at_ms = text.cut_text(`"at_ms":`).1?.cut('}').0.to_int() else panic("expected a time")
  expect before <= at_ms <= after
  expect text.replace("{at_ms}", "T")
    == `{"sheets":{"hatchling-1":{"words":["dreamer"],"is_helped":false,"fewest_words":2,`
      + `"best_solve":{"words":["dreamer","breakfast"],"is_helped":true,"at_ms":T},`
      + `"given":["dreamer"]},"doodle":{"words":["cat"],"is_helped":false,"given":[]}},`
      + `"last_played":"doodle"}`
}

// Players have notebooks like this one, so leave its text as it is.
test "a notebook from an earlier version opens with each sheet's words and best result" {
  saved = `{"sheets":{"elder-2":{"words":["paper","tiger"],"fewest_words":11},`
    + `"daily-2027-01-08":{"words":["cat"],"fewest_words":null},`
    + `"doodle":{"words":["vineyard"]}},"last_played":"elder-2"}`
  tab = open_with(saved)
  expect title(tab) == "Elder 2 Best: 11 words" and played_letters(tab) == "papertiger"
  tab.visit("/?sheet=daily-2027-01-08")
  expect title(tab) == "Daily 2027-01-08" and played_letters(tab) == "cat"
  tab.click("Doodle")
  expect played_letters(tab) == "vineyard"
  expect not says_damaged(tab)
}

test "the game goes on when nothing can be saved" {
  tab = open_tab("/")
  tab.set_storage_full(true)
  play(tab, "paper tiger")
  expect played_letters(tab) == "papertiger"
}

test "the player is told of a failed save, and the next one makes it good" {
  tab = open_tab("/?sheet=doodle")
  tab.set_storage_full(true)
  play(tab, "paper")
  expect says_unsaved(tab)
  tab.set_storage_full(false)
  play(tab, "tiger")
  tab.reload()
  expect played_letters(tab) == "papertiger"
}

test "a tab whose save failed saves again, though another tab has saved since" {
  (first, second) = (open_tab("/?sheet=doodle"), open_tab("/?sheet=elder-2"))
  first.set_storage_full(true)
  play(first, "paper")
  expect says_unsaved(first)
  first.set_storage_full(false)
  play(second, "cat")
  play(first, "tiger")
  expect not says_unsaved(first)
  first.reload()
  second.reload()
  expect played_letters(first) == "papertiger" and played_letters(second) == "cat"
}

test "if both tabs played a sheet, the last save's words stand, with the better result" {
  set_time_limit(120s)
  (short, long) = ("bleakest absolute", "dreamer find unite")
  (saved_late, saved) = each((short, long), (long, short))
  (first, second) = (open_tab("/?sheet=hatchling-1"), open_tab("/?sheet=hatchling-1"))
  first.set_storage_full(true)
  play(first, saved_late)
  first.set_storage_full(false)
  play(second, saved)

  // A move on any sheet will do.
  first.click("Doodle")
  play(first, "cat")
  second.reload()
  expect title(second) == "Hatchling 1 Best: 2 words, 0 scales"
  expect played_letters(second) == saved_late.replace(" ", "")
}

test "of two tabs' results that tie, the earlier is the Best, whichever is saved first" {
  set_time_limit(120s)
  (first, second) = (open_tab("/?sheet=hatchling-1"), open_tab("/?sheet=hatchling-1"))
  for tab in [first, second] { tab.set_storage_full(true) }
  play(first, "bleaker breakfast")
  wait(1s)
  play(second, "bleaker treatment")
  for tab in [first, second] { tab.set_storage_full(false) }
  for tab in each([first, second], [second, first]) { tab.click("Undo") }
  first.reload()
  play(first, "breakfast")
  expect first.is_visible("This is your best")
}

test "a failed save holds a Best and a hint for the next that works" {
  set_time_limit(120s)
  (first, second) = (open_tab("/?sheet=hatchling-1"), open_tab("/?sheet=hatchling-1"))
  first.set_storage_full(true)
  first.click("Hint")
  expect first.value("Your word") == "dreamer"
  play(first, "breeziest befriending")
  first.set_storage_full(false)
  play(second, "bleaker bantering")
  first.click("Doodle")
  play(first, "cat")
  second.reload()
  expect played_letters(second) == "breeziestbefriending"
  expect title(second) == "Hatchling 1 Best: 2 words, 2 scales"
  start_over(second)
  play(second, "dreamer bantering")
  expect says_helped(second)
}

test "help that's saved late takes neither words nor an unhelped Best from another tab" {
  set_time_limit(120s)
  (first, second) = (open_tab("/?sheet=hatchling-1"), open_tab("/?sheet=hatchling-1"))
  first.set_storage_full(true)
  first.click("Hint")
  expect says_unsaved(first)
  first.set_storage_full(false)
  play(second, "dreamer breakfast")
  first.click("Drake")
  first.click("Solution")
  second.visit("/")
  expect title(second) == "Hatchling 1 Best: 2 words, 1 scale" and not says_helped(second)
  second.click("Undo")
  play(second, "treatment")
  expect says_helped(second)
}

type Move = play | swap | solution | best_back | turn_the_page | fill_or_free | reload

const moves: List<Move> = [
  :play, :play, :play, :play, :play, :play, :solution, :best_back, :turn_the_page, :turn_the_page,
  :fill_or_free, :fill_or_free, :fill_or_free, :reload,
]

test "three tabs keep the model's games, whichever of their saves fail" {
  set_time_limit(5m)
  var rng = random.new(each(1, 2, 3))
  tabs = List.filled_by(3, _ => open_tab("/?sheet=hatchling-1"))
  var players = List.filled(3, Player {}), games = Map<Int, Game>()
  var is_full = false, late_saves = 0, swaps = 0
  for step in 0..60 {
    who = rng.below(3)
    tab = tabs[who]
    edit player = players[who]
    (before, was_behind) = (player.sees(player.number, games), player.has_unsaved())
    can_swap = before.swap_for_first() is not none
    move = if can_swap and rng.below(4) == 0 { Move.swap } else { moves[rng.below(moves.size)] }
    match move {
      :play => {
        // BANANA runs off along a diagonal, so it never collides or solves a puzzle.
        choices: List<Text> = if player.number == 2 { ["banana"] } else { before.next_words() }
        if choices.is_empty() {
          start_over(tab)
          player.lay([], games, step)
        } else {
          word = choices[rng.below(choices.size)]
          play(tab, word)
          player.lay(before.words + [word], games, step)
        }
      }
      :swap => {
        word = before.swap_for_first() else continue
        swap(tab, 0, word)
        player.lay([word] + before.words[1..], games, step)
        swaps += 1
      }
      :solution => {
        tab.click("Solution")
        player.take_help(tab.texts(css("ol.route li")))
        tab.click("Solution")
      }
      :best_back => {
        best = before.best else continue
        if best.words == before.words { continue }
        tab.click("Bring back best")
        if not before.words.is_empty() and not before.is_solved() { tab.click("Bring it back") }
        player.lay(best.words, games, step)
      }
      :turn_the_page => {
        tab.click(if player.number == 1 { "Next sheet" } else { "Previous sheet" })
        player.number = 3 - player.number
      }
      :fill_or_free => {
        is_full = not is_full
        for it in tabs { it.set_storage_full(is_full) }
      }
      :reload => {
        tab.reload()
        player.reload()
      }
    }

    if move is :play | :swap | :solution | :best_back {
      if not is_full and was_behind { late_saves += 1 }

      // Full storage still takes a text that's no longer than the last.
      if not (is_full and says_unsaved(tab)) { player.save(edit games) }
    }

    for i, it in players {
      game = it.sees(it.number, games)
      expect title(tabs[i]) == "Hatchling {it.number}{game.best_note()}"
      expect played_letters(tabs[i]) == game.words.join("")
      expect says_helped(tabs[i]) == game.is_helped
      expect says_unsaved(tabs[i]) == it.has_unsaved()
    }
  }

  expect late_saves > 0 and swaps > 0
}
