import test_tabs { open_tab, role }
import ./helpers { open_with, play, played_letters, says_helped, start_over, title }

with test_tabs

test "a hinted word helps a result after a reload, and an unhelped result with fewer scales wins" {
  tab = open_tab("/")
  tab.click("Hint")
  expect tab.value("Your word") == "dreamer"
  tab.type("Your word", "")
  tab.reload()
  play(tab, "dreamer breakfast")
  expect title(tab) == "Hatchling 1 Best: 2 words, 1 scale, helped"
  expect says_helped(tab) and tab.is_visible("This is your best")
  tab.click("Copy result")
  expect (tab.copied() else "").lines().first()
    == "The Paper Dragon, Hatchling 1: 2 words, 1 under par, with 1 scale (helped)."
  start_over(tab)
  play(tab, "bleaker bantering")
  expect title(tab) == "Hatchling 1 Best: 2 words, 0 scales" and not says_helped(tab)
}

test "later help changes no result, and Best's own words are that same result" {
  tab = open_tab("/")
  play(tab, "dreamer find abide")
  tab.click("Solution")
  tab.reload()
  expect title(tab) == "Hatchling 1 Best: 3 words, 0 scales" and not says_helped(tab)
  tab.click("Undo")
  play(tab, "overcome")
  expect title(tab) == "Hatchling 1 Best: 3 words, 0 scales" and says_helped(tab)
  tab.click("Undo")
  play(tab, "abide")
  expect tab.is_visible("This is your best") and not says_helped(tab)
  start_over(tab)
  play(tab, "bleaker bantering")
  expect title(tab) == "Hatchling 1 Best: 2 words, 0 scales" and not says_helped(tab)
}

test "later help doesn't change a result that isn't the Best, or is from an earlier version" {
  saved = `{"sheets":{"hatchling-1":{"words":["dreamer","find","abide"],"fewest_words":2}}}`
  tab = open_with(saved)
  if each(false, true) {
    tab.click("Undo")
    play(tab, "unite")
  }

  tab.click("Solution")
  tab.reload()
  expect tab.is_visible("Best to beat: 2 words") and not says_helped(tab)
}

test "a suggestion gives nothing, and nor does help on another sheet" {
  tab = open_tab("/?sheet=hatchling-2")
  tab.click("Solution")
  tab.click("Previous sheet")
  play(tab, "dreamer find")
  tab.type("Your word", "unit")
  tab.click(role(:option, "unite"))
  tab.press("enter")
  expect title(tab) == "Hatchling 1 Best: 3 words, 0 scales"
}

test "taking help doesn't change which sheet is resumed" {
  tab = open_tab("/?sheet=doodle")
  play(tab, "cat")
  tab.click("Drake")
  tab.click(each("Hint", "Solution"))
  tab.visit("/")
  expect title(tab) == "Doodle" and played_letters(tab) == "cat"
}
