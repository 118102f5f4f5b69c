import test_tabs { css, open_tab }
import ./helpers { advice, play, played_letters, played_words, score, start_over, title }

with test_tabs

const route = "verb equip kiosk notice justify"

test "the figures count what's been played, and leave out the draft" {
  tab = open_tab("/?sheet=drake-1")
  expect score(tab) == ["0 of 7", "0 par 5", "0"]
  play(tab, "paper")
  tab.type("Your word", "fleet")
  expect score(tab) == ["1 of 7", "1 par 5", "0"]
  tab.press("enter")
  tab.type("Your word", "orange")
  expect score(tab) == ["1 of 7", "2 par 5", "1"]
  expect tab.count(css("#board .pearl")) == 7 and tab.count(css("#board .gathered")) == 1
  expect played_words(tab) == "paper fleet"
}

test "gathering the last pearl ends the puzzle, and Undo opens it again" {
  tab = open_tab("/?sheet=drake-1")
  tab.paste("Your word", "{route} cat dog")

  // The O of "notice" lands on the O of "kiosk".
  expect score(tab) == ["7 of 7", "5 par 5", "1"]
  expect tab.is_visible("You took 5 words, which is right on par.")
  expect tab.count(css("#word, #board .draft")) == 0

  tab.click("Undo")
  expect not tab.is_visible("Every pearl!") and tab.is_visible("Your word")
  expect played_letters(tab) == "verbequipkiosknotice"
}

test "Undo gives back a word's pearls and scales, and clears a refused draft" {
  tab = open_tab("/?sheet=drake-1")
  expect tab.is_disabled("Undo")
  play(tab, "paper fleet baba")
  tab.click("Undo")
  expect score(tab) == ["1 of 7", "1 par 5", "0"] and tab.value("Your word") == ""
  tab.click("Undo")
  expect score(tab) == ["0 of 7", "0 par 5", "0"] and tab.is_disabled("Undo")
}

test "a dragon that's boxed in is told so" {
  tab = open_tab("/?sheet=drake-1")
  play(tab, "dry")
  expect advice(tab) == "No word fits from here. Undo to back out."
}

test "starting over asks first" {
  tab = open_tab("/?sheet=drake-1")
  play(tab, "paper tiger")
  tab.click("Start over")
  tab.click("Cancel")
  expect played_letters(tab) == "papertiger"
  start_over(tab)
  expect played_letters(tab) == ""
}

test "starting over unfolds every word, and gives back every scale" {
  tab = open_tab("/?sheet=doodle")
  play(tab, "extreme banana paper fleet")
  expect score(tab) == ["23", "4", "2"]
  start_over(tab)
  expect score(tab) == ["0", "0", "0"]
}

test "par can be beaten" {
  tab = open_tab("/")
  play(tab, "bleakest absolute")
  expect tab.is_visible("You took 2 words, which is 1 under par.")
  expect title(tab) == "Hatchling 1 Best: 2 words, 0 scales"
}

test "a result is copied with a link to its puzzle" {
  tab = open_tab("/?sheet=drake-1")

  // The last three words reach the same corners as "justify".
  play(tab, "verb equip kiosk notice just if a")
  expect tab.is_visible("You took 7 words, which is 2 over par.")
  tab.click("Copy result")
  [figures, link] = (tab.copied() else "").lines() else panic("expected two lines")
  expect figures == "The Paper Dragon, Drake 1: 7 words, 2 over par, with 1 scale."
  expect link.starts_with("http") and link.ends_with("/?sheet=drake-1")
}
