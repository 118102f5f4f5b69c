import test_tabs { open_tab }
import ./helpers { open_with, play, played_letters, start_over, title }

with test_tabs

test "fewer words is better, and then more scales, and a tie leaves the earlier Best" {
  tab = open_tab("/")
  play(tab, "dreamer find abide")
  expect title(tab) == "Hatchling 1 Best: 3 words, 0 scales"
  tab.click("Undo")
  play(tab, "overcome")
  expect title(tab) == "Hatchling 1 Best: 3 words, 1 scale"
  start_over(tab)
  play(tab, "bleaker bantering")
  expect title(tab) == "Hatchling 1 Best: 2 words, 0 scales"
  tab.click("Undo")
  play(tab, "breakfast")
  expect title(tab) == "Hatchling 1 Best: 2 words, 1 scale" and tab.is_visible("This is your best")
  tab.click("Undo")
  play(tab, "treatment")
  expect tab.is_visible("Best to beat: 2 words, 1 scale")
    and not tab.is_visible("This is your best")
}

// Players have notebooks like this one, so leave its text as it is.
const earlier = `{"sheets":{"hatchling-1":{"words":["bleaker","breakfast"],"fewest_words":2},`
  + `"hatchling-2":{"words":["settle"],"fewest_words":2}},"last_played":"hatchling-1"}`

test "an earlier version's words are its Best if they solve the puzzle in that count" {
  tab = open_with(earlier)
  expect not tab.is_visible("Some saved games couldn't be read.")
  expect title(tab) == "Hatchling 1 Best: 2 words, 1 scale" and tab.is_visible("This is your best")
  tab.click("Undo")
  tab.reload()
  expect title(tab) == "Hatchling 1 Best: 2 words, 1 scale"
}

test "otherwise its Best is a bare count, until a result has as few words" {
  tab = open_with(earlier)
  tab.click("Next sheet")
  expect title(tab) == "Hatchling 2 Best: 2 words" and played_letters(tab) == "settle"
  play(tab, "apricot scout")
  expect title(tab) == "Hatchling 2 Best: 2 words" and tab.is_visible("Best to beat: 2 words")
  start_over(tab)
  play(tab, "conservatives bread")
  expect title(tab) == "Hatchling 2 Best: 2 words, 1 scale"
}

test "a saved Best whose dragon doesn't solve its puzzle in its count is a bare count" {
  set_time_limit(120s)
  words = each(`"bleaker"`, `"bleaker","banana"`, `"bleaker","zzz"`, `"dreamer","find","abide"`, "")
  solve = `{"words":[` + words + `],"is_helped":true,"at_ms":1}`
  tab = open_with(`{"sheets":{"hatchling-1":{"fewest_words":2,"best_solve":` + solve + "}}}")
  expect title(tab) == "Hatchling 1 Best: 2 words"
  play(tab, "bleaker bantering")
  expect title(tab) == "Hatchling 1 Best: 2 words, 0 scales"
}
