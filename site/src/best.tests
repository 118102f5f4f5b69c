import test_tabs { open_tab }
import ./helpers {
  letters, open_with, play, played_letters, says_damaged, says_helped, score, start_over, store,
  title,
}

with test_tabs

test "fewer words is better, and then more scales, and a tie leaves the earlier Best" {
  set_time_limit(120s)
  tab = open_tab("/")
  play(tab, "dreamer find abide")
  expect title(tab) == "Hatchling 1 Best: 3 words, 0 scales"
  tab.click("Undo")
  play(tab, "overcome")
  expect title(tab) == "Hatchling 1 Best: 3 words, 1 scale"
  start_over(tab)
  play(tab, "bleaker bantering")
  expect title(tab) == "Hatchling 1 Best: 2 words, 0 scales"
  tab.click("Undo")
  play(tab, "breakfast")
  expect title(tab) == "Hatchling 1 Best: 2 words, 1 scale" and tab.is_visible("This is your best")
  tab.click("Undo")
  play(tab, "treatment")
  expect tab.is_visible("Best to beat: 2 words, 1 scale")
    and not tab.is_visible("This is your best")
  tab.click("Bring back best")
  expect played_letters(tab) == "bleakerbreakfast" and tab.is_visible("This is your best")
}

test "Bring back best asks before it replaces an unsolved dragon, and saves what it brings" {
  set_time_limit(120s)
  tab = open_tab("/")
  play(tab, "bleaker breakfast")
  expect not tab.is_visible("Bring back best")
  start_over(tab)
  play(tab, "paper")
  tab.reload()
  tab.click("Bring back best")
  tab.click("Cancel")
  expect played_letters(tab) == "paper"
  tab.type("Your word", "cat")
  tab.click("Bring back best")
  tab.click("Bring it back")
  expect letters(tab, "#board .letter") == "bleakerbreakfast" and tab.is_focused("Result")
  tab.reload()
  expect played_letters(tab) == "bleakerbreakfast" and tab.is_visible("Every pearl!")
  tab.click("Undo")
  expect played_letters(tab) == "bleaker" and title(tab) == "Hatchling 1 Best: 2 words, 1 scale"
}

test "an empty sheet gets its Best back unasked, and as helped as it was" {
  set_time_limit(120s)
  is_helped = each(false, true)
  tab = open_tab("/")
  if is_helped { tab.click("Hint") }
  play(tab, "dreamer breakfast")
  before = title(tab)
  start_over(tab)
  tab.click("Solution")
  tab.click("Bring back best")
  expect tab.is_visible("This is your best") and says_helped(tab) == is_helped
  expect title(tab) == before
}

test "the Best that's brought back is the newest, though this tab hasn't heard of it" {
  tab = open_tab("/")
  play(tab, "dreamer find abide")
  start_over(tab)
  store(tab, earlier, is_heard: false)
  tab.click("Bring back best")
  expect played_letters(tab) == "bleakerbreakfast"
}

// Players have notebooks like this one, so leave its text as it is.
const earlier = `{"sheets":{"hatchling-1":{"words":["bleaker","breakfast"],"fewest_words":2},`
  + `"hatchling-2":{"words":["settle"],"fewest_words":2}},"last_played":"hatchling-1"}`

test "an earlier version's words are its Best if they solve the puzzle in that count" {
  tab = open_with(earlier)
  expect not says_damaged(tab)
  expect title(tab) == "Hatchling 1 Best: 2 words, 1 scale" and tab.is_visible("This is your best")
  tab.click("Undo")
  tab.reload()
  tab.click("Bring back best")
  tab.click("Bring it back")
  expect title(tab) == "Hatchling 1 Best: 2 words, 1 scale"
  expect played_letters(tab) == "bleakerbreakfast"
}

test "otherwise its Best is a bare count, until a result has as few words" {
  tab = open_with(earlier)
  tab.click("Next sheet")
  expect title(tab) == "Hatchling 2 Best: 2 words" and played_letters(tab) == "settle"
  expect not tab.is_visible("Bring back best")
  play(tab, "apricot scout")
  expect score(tab) == ["4 of 4", "3 par 3", "2"]
  expect title(tab) == "Hatchling 2 Best: 2 words" and tab.is_visible("Best to beat: 2 words")
  start_over(tab)
  play(tab, "conservatives bread")
  expect title(tab) == "Hatchling 2 Best: 2 words, 1 scale"
}

test "a saved Best whose dragon doesn't solve its puzzle in its count is a bare count" {
  set_time_limit(120s)
  words = each(`"bleaker"`, `"bleaker","banana"`, `"bleaker","zzz"`, `"dreamer","find","abide"`, "")
  solve = `{"words":[` + words + `],"is_helped":true,"at_ms":1}`
  tab = open_with(`{"sheets":{"hatchling-1":{"fewest_words":2,"best_solve":` + solve + "}}}")
  expect title(tab) == "Hatchling 1 Best: 2 words" and not tab.is_visible("Bring back best")
  play(tab, "bleaker bantering")
  expect title(tab) == "Hatchling 1 Best: 2 words, 0 scales"
}
