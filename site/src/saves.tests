import test_tabs { css, open_tab }
import ./helpers {
  open_with, play, played_letters, says_damaged, says_unsaved, score, store, title,
}

with test_tabs

test "each sheet keeps its own words, and a draft doesn't follow" {
  tab = open_tab("/")
  play(tab, "paper baba")
  tab.click("Elder")
  expect title(tab) == "Elder 1" and score(tab) == ["0 of 12", "0 par 8", "0"]
  expect tab.value("Your word") == ""
  play(tab, "cat")
  tab.back()
  expect title(tab) == "Hatchling 1" and played_letters(tab) == "paper"
  tab.click("Next sheet")
  expect title(tab) == "Hatchling 2" and played_letters(tab) == ""
  tab.click("Previous sheet")
  expect played_letters(tab) == "paper"
}

test "a doodle has no pearls, and never ends" {
  tab = open_tab("/")
  tab.click("Doodle")
  play(tab, "paper fleet")
  expect score(tab) == ["10", "2", "1"]
  expect tab.count(css("#board .pearl")) == 0 and tab.is_visible("Your word")
}

test "two tabs grow the same dragon" {
  (first, second) = (open_tab("/"), open_tab("/"))
  play(first, "dreamer")
  play(second, "find")
  second.type("Your word", "cat")
  play(first, "unite")
  expect second.is_visible("Every pearl!")
  expect played_letters(second) == "dreamerfindunite" and second.count(css("#board .draft")) == 0
}

test "a save keeps the other sheets and the best result that this tab hasn't yet heard of" {
  tab = open_tab("/")
  play(tab, "dreamer find")
  saved = `{"sheets":{"hatchling-1":{"words":["dreamer","find"],"fewest_words":2},`
    + `"doodle":{"words":["cat"]}}}`
  store(tab, saved, is_heard: false)
  each(play(tab, "unite"), tab.click("Undo"))
  tab.reload()
  expect title(tab) == "Hatchling 1 Best: 2 words"
  tab.click("Doodle")
  expect played_letters(tab) == "cat"
}

// Players have notebooks like this one, so leave its text as it is.
test "a notebook from an earlier version opens with each sheet's words and best result" {
  saved = `{"sheets":{"elder-2":{"words":["paper","tiger"],"fewest_words":11},`
    + `"daily-2027-01-08":{"words":["cat"],"fewest_words":null},`
    + `"doodle":{"words":["vineyard"]}},"last_played":"elder-2"}`
  tab = open_with(saved)
  expect title(tab) == "Elder 2 Best: 11 words" and played_letters(tab) == "papertiger"
  tab.visit("/?sheet=daily-2027-01-08")
  expect title(tab) == "Daily 2027-01-08" and played_letters(tab) == "cat"
  tab.click("Doodle")
  expect played_letters(tab) == "vineyard"
  expect not says_damaged(tab)
}

test "saved words that break the rules are left off" {
  tab = open_with(`{"sheets":{"hatchling-1":{"words":["paper","flame","cat"]}}}`)
  expect played_letters(tab) == "paper" and says_damaged(tab)
}

test "saved words after the last pearl are left off, so one Undo opens the puzzle again" {
  saved = `{"sheets":{"hatchling-1":{"words":["dreamer","find","unite","banana"]}}}`
  tab = open_with(saved)
  expect score(tab) == ["4 of 4", "3 par 3", "0"]
  expect not says_damaged(tab)
  tab.click("Undo")
  expect played_letters(tab) == "dreamerfind" and tab.is_visible("Your word")
}

test "the game goes on when nothing can be saved" {
  tab = open_tab("/")
  tab.set_storage_full(true)
  play(tab, "paper tiger")
  expect played_letters(tab) == "papertiger"
}

test "the player is told of a failed save, and the next one makes it good" {
  tab = open_tab("/?sheet=doodle")
  tab.set_storage_full(true)
  play(tab, "paper")
  expect says_unsaved(tab)
  tab.set_storage_full(false)
  play(tab, "tiger")
  tab.reload()
  expect played_letters(tab) == "papertiger"
}

test "going Back withdraws the question, so it can't unfold another sheet" {
  tab = open_tab("/")
  play(tab, "paper")
  tab.click("Doodle")
  play(tab, "cat")
  tab.click("Start over")
  expect tab.is_visible("Unfold it")
  tab.back()
  expect not tab.is_visible("Unfold it") and played_letters(tab) == "paper"
  tab.forward()
  expect played_letters(tab) == "cat"
}
