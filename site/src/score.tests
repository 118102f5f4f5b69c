import test_tabs { css, open_tab }
import ./helpers { play, played_words, score, title }

with test_tabs

test "the figures count what's been played, and leave out the draft" {
  tab = open_tab("/?sheet=drake-1")
  expect score(tab) == ["0 of 7", "0 par 5", "0"]
  play(tab, "paper")
  tab.type("Your word", "fleet")
  expect score(tab) == ["1 of 7", "1 par 5", "0"]
  tab.press("enter")
  tab.type("Your word", "orange")
  expect score(tab) == ["1 of 7", "2 par 5", "1"]
  expect tab.count(css("#board .pearl")) == 7 and tab.count(css("#board .gathered")) == 1
  expect played_words(tab) == "paper fleet"
}

test "par can be beaten" {
  tab = open_tab("/")
  play(tab, "bleakest absolute")
  expect tab.is_visible("You took 2 words, which is 1 under par.")
  expect title(tab) == "Hatchling 1 Best: 2 words, 0 scales"
}

test "a result is copied with a link to its puzzle" {
  tab = open_tab("/?sheet=drake-1")

  // The last three words reach the same corners as "justify".
  play(tab, "verb equip kiosk notice just if a")
  expect tab.is_visible("You took 7 words, which is 2 over par.")
  tab.click("Copy result")
  [figures, link] = (tab.copied() else "").lines() else panic("expected two lines")
  expect figures == "The Paper Dragon, Drake 1: 7 words, 2 over par, with 1 scale."
  expect link.starts_with("http") and link.ends_with("/?sheet=drake-1")
}
