// What the page keeps when a save fails, or the saved text is damaged.
import random
import test_tabs { css, open_tab, wait, BrowserTab }
import ./helpers {
  damage_notice, open_with, play, played_letters, saved_text, says_damaged, says_helped,
  says_unsaved, start_over, store, swap, text_set_aside, title,
}
import ./model { Game, Player }

with test_tabs

test "a tab whose save failed saves again, though another tab has saved since" {
  (first, second) = (open_tab("/?sheet=doodle"), open_tab("/?sheet=elder-2"))
  first.set_storage_full(true)
  play(first, "paper")
  expect says_unsaved(first)
  first.set_storage_full(false)
  play(second, "cat")
  play(first, "tiger")
  expect not says_unsaved(first)
  first.reload()
  second.reload()
  expect played_letters(first) == "papertiger" and played_letters(second) == "cat"
}

test "if both tabs played a sheet, the last save's words stand, with the better result" {
  set_time_limit(120s)
  (short, long) = ("bleakest absolute", "dreamer find unite")
  (unsaved, saved) = each((short, long), (long, short))
  (first, second) = (open_tab("/?sheet=hatchling-1"), open_tab("/?sheet=hatchling-1"))
  first.set_storage_full(true)
  play(first, unsaved)
  first.set_storage_full(false)
  play(second, saved)

  // A move on any sheet will do.
  first.click("Doodle")
  play(first, "cat")
  second.reload()
  expect title(second) == "Hatchling 1 Best: 2 words, 0 scales"
  expect played_letters(second) == unsaved.replace(" ", "")
}

test "of two tabs' results that tie, the earlier is the Best, whichever is saved first" {
  set_time_limit(120s)
  (first, second) = (open_tab("/?sheet=hatchling-1"), open_tab("/?sheet=hatchling-1"))
  for tab in [first, second] { tab.set_storage_full(true) }
  play(first, "bleaker breakfast")
  wait(1s)
  play(second, "bleaker treatment")
  for tab in [first, second] { tab.set_storage_full(false) }
  for tab in each([first, second], [second, first]) { tab.click("Undo") }
  first.reload()
  play(first, "breakfast")
  expect first.is_visible("This is your best")
}

test "a failed save holds a Best and a hint for the next that works" {
  set_time_limit(120s)
  (first, second) = (open_tab("/?sheet=hatchling-1"), open_tab("/?sheet=hatchling-1"))
  first.set_storage_full(true)
  first.click("Hint")
  expect first.value("Your word") == "dreamer"
  play(first, "breeziest befriending")
  first.set_storage_full(false)
  play(second, "bleaker bantering")
  first.click("Doodle")
  play(first, "cat")
  second.reload()
  expect played_letters(second) == "breeziestbefriending"
  expect title(second) == "Hatchling 1 Best: 2 words, 2 scales"
  start_over(second)
  play(second, "dreamer bantering")
  expect says_helped(second)
}

test "help that's saved late takes neither words nor an unhelped Best from another tab" {
  set_time_limit(120s)
  (first, second) = (open_tab("/?sheet=hatchling-1"), open_tab("/?sheet=hatchling-1"))
  first.set_storage_full(true)
  first.click("Hint")
  expect says_unsaved(first)
  first.set_storage_full(false)
  play(second, "dreamer breakfast")
  first.click("Drake")
  first.click("Solution")
  second.visit("/")
  expect title(second) == "Hatchling 1 Best: 2 words, 1 scale" and not says_helped(second)
  second.click("Undo")
  play(second, "treatment")
  expect says_helped(second)
}

const one_damaged = `{"sheets":{"elder-2":{"words":["paper","tiger"],"fewest_words":11},`
  + `"doodle":{"words":7}},"last_played":"elder-2"}`

test "a damaged entry costs only its own sheet, and the player is told" {
  tab = open_with(one_damaged)
  expect title(tab) == "Elder 2 Best: 11 words" and played_letters(tab) == "papertiger"
  expect says_damaged(tab)
  tab.click("Doodle")
  expect played_letters(tab) == ""
  play(tab, "cat")
  tab.reload()
  expect played_letters(tab) == "cat" and not says_damaged(tab)
  expect text_set_aside(tab) == one_damaged
  tab.visit("/?sheet=elder-2")
  expect title(tab) == "Elder 2 Best: 11 words" and played_letters(tab) == "papertiger"
}

test "the player is told too when no game can be read, but not on a first visit" {
  expect not says_damaged(open_tab("/"))
  saved = each(`{"sheets":{"elder-2":{"wor`, "")
  tab = open_with(saved)
  expect title(tab) == "Hatchling 1" and played_letters(tab) == "" and says_damaged(tab)
  play(tab, "cat")
  expect text_set_aside(tab) == saved
}

test "damage is set aside by the first save that works, and costs no more for one that fails" {
  tab = open_with(one_damaged)
  tab.click("Doodle")
  tab.set_storage_full(true)
  play(tab, "paper")
  expect says_unsaved(tab) and saved_text(tab) == one_damaged
  tab.set_storage_full(false)
  play(tab, "tiger")
  tab.reload()
  expect played_letters(tab) == "papertiger"
  expect text_set_aside(tab) == one_damaged
  tab.visit("/?sheet=elder-2")
  expect title(tab) == "Elder 2 Best: 11 words" and played_letters(tab) == "papertiger"
}

test "a tab that's open when the text is damaged saves the games that it knew, with the rest" {
  set_time_limit(120s)
  tab = open_tab("/?sheet=doodle")
  play(tab, "paper")
  tab.click("Drake")
  if each(false, true) {
    tab.set_storage_full(true)
    play(tab, "paper")
    tab.click("Undo")
    tab.set_storage_full(false)
  }

  cut_off = one_damaged.first_bytes(one_damaged.size - 30)
  store(tab, cut_off, is_heard: each(true, false))
  play(tab, "cat")
  expect tab.texts(css("body")).join("").split_text(damage_notice).list().size == 2
  expect text_set_aside(tab) == cut_off
  for (key, letters) in [("drake-1", "cat"), ("doodle", "paper"), ("elder-2", "papertiger")] {
    tab.visit("/?sheet={key}")
    expect played_letters(tab) == letters
  }
}

// Returns the damaged text, with Doodle open.
fn damage_two_games(tab: BrowserTab, was: Str, now: Str) -> Text {
  play(tab, "bleaker find abide")
  tab.click("Doodle")
  play(tab, "paper tiger lemon")
  damaged = saved_text(tab)?.replace(was, now) else panic("expected a save")
  store(tab, damaged, is_heard: false)
  tab.reload()
  damaged
}

test "damage that's still JSON is reported and set aside, and costs no intact game" {
  set_time_limit(120s)
  (was, now, left) = each(
    ("tiger", "tigxr", "paper"),
    ("sheets", "sheetz", "papertigerlemon"),
    (`"doodle":{"words"`, `"doodle":{"wordz"`, ""),
  )
  tab = open_tab("/")
  damaged = damage_two_games(tab, was, now)
  expect played_letters(tab) == left and says_damaged(tab)
  play(tab, "cat")
  expect text_set_aside(tab) == damaged
  tab.reload()
  expect played_letters(tab) == "{left}cat" and not says_damaged(tab)
  tab.visit("/?sheet=hatchling-1")
  expect title(tab) == "Hatchling 1 Best: 3 words, 0 scales"
  expect played_letters(tab) == "bleakerfindabide"
}

test "damage to several sheets, or to a Best's dragon, goes in one copy before any is saved over" {
  set_time_limit(120s)
  tab = open_tab("/")
  damaged = damage_two_games(tab, `er","`, `xr","`)
  expect played_letters(tab) == "" and says_damaged(tab)

  // The mended text is shorter, so there would be room for it alone.
  tab.set_storage_full(true)
  play(tab, "a")
  expect says_unsaved(tab) and saved_text(tab) == damaged
  tab.set_storage_full(false)
  play(tab, "cat")
  tab.visit("/?sheet=hatchling-1")
  expect title(tab) == "Hatchling 1 Best: 3 words" and not says_damaged(tab)
  play(tab, "cat")
  expect text_set_aside(tab) == damaged
}

test "a tab that's open when a dragon is cut short keeps all of it" {
  set_time_limit(120s)
  tab = open_tab("/?sheet=doodle")
  play(tab, "paper tiger lemon")
  damaged = saved_text(tab)?.replace(each("tiger", "words"), "zzz")
  store(tab, damaged, is_heard: each(true, false))
  tab.click("Drake")
  play(tab, "cat")
  expect says_damaged(tab) and text_set_aside(tab) == damaged
  tab.visit("/?sheet=doodle")
  expect played_letters(tab) == "papertigerlemon"
}

test "a count below one is no Best" {
  set_time_limit(120s)
  tab = open_with(`{"sheets":{"hatchling-1":{"words":[],"fewest_words":` + each("-3", "0") + "}}}")
  expect title(tab) == "Hatchling 1" and says_damaged(tab)
  tab.click("Album")
  expect tab.has_text(css(".album"), "Your album is empty.")
  tab.click("Close")
  play(tab, "bleaker find abide")
  expect tab.is_visible("This is your best")
}

test "a count of one or more is a Best, and isn't damage" {
  (count, best) = each(("1", "1 word"), ("2", "2 words"))
  tab = open_with(`{"sheets":{"hatchling-1":{"words":[],"fewest_words":` + count + "}}}")
  expect title(tab) == "Hatchling 1 Best: {best}" and not says_damaged(tab)
}

type Move = play | swap | solution | best_back | turn_the_page | fill_or_free | reload

const moves: List<Move> = [
  :play, :play, :play, :play, :play, :play, :solution, :best_back, :turn_the_page, :turn_the_page,
  :fill_or_free, :fill_or_free, :fill_or_free, :reload,
]

test "three tabs keep the model's games, whichever of their saves fail" {
  set_time_limit(5m)
  var rng = random.new(each(1, 2, 3))
  tabs = List.filled_by(3, _ => open_tab("/?sheet=hatchling-1"))
  var players = List.filled(3, Player {}), stored = Map<Int, Game>()
  var is_full = false, late_saves = 0, swaps = 0
  for step in 0..60 {
    who = rng.below(3)
    tab = tabs[who]
    edit player = players[who]
    (before, was_behind) = (player.sees(player.number, stored), player.has_unsaved())
    can_swap = before.swap_for_first() is not none
    move = if can_swap and rng.below(4) == 0 { Move.swap } else { moves[rng.below(moves.size)] }
    match move {
      :play => {
        // BANANA runs off along a diagonal, so it never collides or solves a puzzle.
        next: List<Text> = if player.number == 2 { ["banana"] } else { before.next_words() }
        if next.is_empty() {
          start_over(tab)
          player.lay([], stored, step)
        } else {
          word = next[rng.below(next.size)]
          play(tab, word)
          player.lay(before.words + [word], stored, step)
        }
      }
      :swap => {
        word = before.swap_for_first() else continue
        swap(tab, 0, word)
        player.lay([word] + before.words[1..], stored, step)
        swaps += 1
      }
      :solution => {
        tab.click("Solution")
        player.take_help(tab.texts(css("ol.route li")))
        tab.click("Solution")
      }
      :best_back => {
        best = before.best else continue
        if best.words == before.words { continue }
        tab.click("Bring back best")
        if not before.words.is_empty() and not before.is_solved() { tab.click("Bring it back") }
        player.lay(best.words, stored, step)
      }
      :turn_the_page => {
        tab.click(if player.number == 1 { "Next sheet" } else { "Previous sheet" })
        player.number = 3 - player.number
      }
      :fill_or_free => {
        is_full = not is_full
        for it in tabs { it.set_storage_full(is_full) }
      }
      :reload => {
        tab.reload()
        player.reload()
      }
    }

    if move is :play | :swap | :solution | :best_back {
      if not is_full and was_behind { late_saves += 1 }

      // Full storage still takes a text that's no longer than the last.
      if not (is_full and says_unsaved(tab)) { player.save(edit stored) }
    }

    for i, it in players {
      game = it.sees(it.number, stored)
      expect title(tabs[i]) == "Hatchling {it.number}{game.best_note()}"
      expect played_letters(tabs[i]) == game.words.join("")
      expect says_helped(tabs[i]) == game.is_helped
      expect says_unsaved(tabs[i]) == it.has_unsaved()
    }
  }

  expect late_saves > 0 and swaps > 0
}
