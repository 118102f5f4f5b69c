import test_tabs { css, open_blank_tab, open_tab, wait }
import time
import ./helpers {
  is_enabled, open_with, play, played_letters, says_damaged, says_unsaved, score, store, title,
}

with test_tabs

test "a first visit, or an address that names no sheet, opens the first puzzle" {
  tab = open_tab(each("/", "/?sheet=wyrm-0"))
  expect title(tab) == "Hatchling 1" and score(tab) == ["0 of 4", "0 par 3", "0"]
}

test "each sheet keeps its own words, and a draft doesn't follow" {
  tab = open_tab("/")
  play(tab, "paper baba")
  tab.click("Elder")
  expect title(tab) == "Elder 1" and score(tab) == ["0 of 12", "0 par 8", "0"]
  expect tab.value("Your word") == ""
  play(tab, "cat")
  tab.back()
  expect title(tab) == "Hatchling 1" and played_letters(tab) == "paper"
  tab.click("Next sheet")
  expect title(tab) == "Hatchling 2" and played_letters(tab) == ""
  tab.click("Previous sheet")
  expect played_letters(tab) == "paper"
}

test "a later visit resumes the sheet that was last played" {
  tab = open_tab("/?sheet=elder-7")
  play(tab, "paper tiger")
  tab.close()
  later = open_tab("/")
  expect title(later) == "Elder 7" and played_letters(later) == "papertiger"
}

test "a best result outlasts Undo, and the level's tab moves on from it" {
  tab = open_tab("/")
  play(tab, "dreamer find unite")
  tab.click("Undo")
  tab.reload()
  expect title(tab) == "Hatchling 1 Best: 3 words, 0 scales"
  tab.click("Drake")
  tab.click("Hatchling")
  expect title(tab) == "Hatchling 2"
}

test "a solved puzzle leads to the next" {
  tab = open_tab("/")
  play(tab, "dreamer find unite")
  tab.click("Next puzzle")
  expect title(tab) == "Hatchling 2" and tab.is_focused("Your word")
}

test "the daily puzzle goes by the player's own date" {
  (zone, offset) = each(("Pacific/Kiritimati", 14h), ("Pacific/Honolulu", -10h))
  tab = open_blank_tab()
  tab.set_time_zone(zone)
  tab.visit("/")
  tab.click("Daily")
  expect title(tab) == "Daily {time.date(Clock.now() + offset)}"
}

// A test's clock starts at 09:00 on 1 March 2027.
test "the next day's visit opens its own daily, and the old one is still at its address" {
  tab = open_tab("/")
  tab.click("Daily")
  play(tab, "paper")
  tab.close()
  wait(24h)
  later = open_tab("/")
  expect title(later) == "Daily 2027-03-02" and score(later)[1] == "0 par 5"
  later.visit("/?sheet=daily-2027-03-01")
  expect title(later) == "Daily 2027-03-01" and played_letters(later) == "paper"
}

test "Daily leads from another day's puzzle to today's, and Back returns" {
  tab = open_blank_tab()
  wait(24h)
  tab.visit("/?sheet=daily-2027-03-01")
  each(tab.click("Daily"), tab.press_in("Daily", "enter"), tab.press_in("Daily", "space"))
  expect title(tab) == "Daily 2027-03-02"
  tab.back()
  expect title(tab) == "Daily 2027-03-01"
}

test "a click in the gap beside Daily chooses nothing" {
  tab = open_tab("/?sheet=daily-2027-02-28")
  (row, daily) = (tab.bounding_box(css("[role=tablist]")), tab.bounding_box("Daily"))
  tab.point_at(css("[role=tablist]"), daily.x - row.x - 5.0, 10.0)
  tab.pointer_down()
  tab.pointer_up()
  expect title(tab) == "Daily 2027-02-28"

  // The tab's own edge is clear of its label.
  tab.point_at("Daily", 1.0, 1.0)
  tab.pointer_down()
  tab.pointer_up()
  expect title(tab) == "Daily 2027-03-01"
}

test "the arrow keys lead from another day's puzzle to today's too" {
  tab = open_tab("/?sheet=daily-2027-02-28")
  tab.press_in("Daily", "right")
  expect title(tab) == "Doodle"
  tab.press("left")
  expect title(tab) == "Daily 2027-03-01"
}

test "a daily that's open at midnight stays, and is finished under its own date" {
  first = open_tab("/")
  first.click("Daily")
  play(first, "poodle")
  first.close()
  tab = open_tab("/")
  wait(16h)
  expect title(tab) == "Daily 2027-03-01"
  play(tab, "amend feature plank outlaw")
  expect title(tab) == "Daily 2027-03-01 Best: 5 words, 1 scale" and score(tab)[0] == "7 of 7"
  tab.click("Daily")
  expect title(tab) == "Daily 2027-03-02" and score(tab)[1] == "0 par 5"
  tab.back()
  expect title(tab) == "Daily 2027-03-01 Best: 5 words, 1 scale"
}

test "Daily changes nothing when today's is open" {
  tab = open_tab("/")
  tab.click("Daily")
  tab.type("Your word", "pap")
  tab.click("Daily")
  expect title(tab) == "Daily 2027-03-01" and tab.value("Your word") == "pap"
  tab.back()
  expect title(tab) == "Hatchling 1"
}

test "a numbered puzzle is still resumed the next day" {
  tab = open_tab("/?sheet=elder-7")
  play(tab, "paper")
  tab.close()
  wait(24h)
  later = open_tab("/")
  expect title(later) == "Elder 7" and played_letters(later) == "paper"
}

test "a doodle has no pearls, and never ends" {
  tab = open_tab("/")
  tab.click("Doodle")
  play(tab, "paper fleet")
  expect score(tab) == ["10", "2", "1"]
  expect tab.count(css("#board .pearl")) == 0 and tab.is_visible("Your word")
}

test "two tabs grow the same dragon" {
  (first, second) = (open_tab("/"), open_tab("/"))
  play(first, "dreamer")
  play(second, "find")
  second.type("Your word", "cat")
  play(first, "unite")
  expect second.is_visible("Every pearl!")
  expect played_letters(second) == "dreamerfindunite" and second.count(css("#board .draft")) == 0
}

test "playing in one tab leaves another on its own sheet" {
  (first, second) = (open_tab("/"), open_tab("/?sheet=doodle"))
  play(second, "cat")
  play(first, "paper")
  expect title(first) == "Hatchling 1" and played_letters(second) == "cat"
}

test "a save keeps the other sheets and the best result that this tab hasn't yet heard of" {
  tab = open_tab("/")
  play(tab, "dreamer find")
  saved = `{"sheets":{"hatchling-1":{"words":["dreamer","find"],"fewest_words":2},`
    + `"doodle":{"words":["cat"]}}}`
  store(tab, saved, is_heard: false)
  each(play(tab, "unite"), tab.click("Undo"))
  tab.reload()
  expect title(tab) == "Hatchling 1 Best: 2 words"
  tab.click("Doodle")
  expect played_letters(tab) == "cat"
}

// Players have notebooks like this one, so leave its text as it is.
test "a notebook from an earlier version opens with each sheet's words and best result" {
  saved = `{"sheets":{"elder-2":{"words":["paper","tiger"],"fewest_words":11},`
    + `"daily-2027-01-08":{"words":["cat"],"fewest_words":null},`
    + `"doodle":{"words":["vineyard"]}},"last_played":"elder-2"}`
  tab = open_with(saved)
  expect title(tab) == "Elder 2 Best: 11 words" and played_letters(tab) == "papertiger"
  tab.visit("/?sheet=daily-2027-01-08")
  expect title(tab) == "Daily 2027-01-08" and played_letters(tab) == "cat"
  tab.click("Doodle")
  expect played_letters(tab) == "vineyard"
  expect not says_damaged(tab)
}

test "saved words that break the rules are left off" {
  tab = open_with(`{"sheets":{"hatchling-1":{"words":["paper","flame","cat"]}}}`)
  expect played_letters(tab) == "paper" and says_damaged(tab)
}

test "saved words after the last pearl are left off, so one Undo opens the puzzle again" {
  saved = `{"sheets":{"hatchling-1":{"words":["dreamer","find","unite","banana"]}}}`
  tab = open_with(saved)
  expect score(tab) == ["4 of 4", "3 par 3", "0"]
  expect not says_damaged(tab)
  tab.click("Undo")
  expect played_letters(tab) == "dreamerfind" and tab.is_visible("Your word")
}

test "the game goes on when nothing can be saved" {
  tab = open_tab("/")
  tab.set_storage_full(true)
  play(tab, "paper tiger")
  expect played_letters(tab) == "papertiger"
}

test "the player is told of a failed save, and the next one makes it good" {
  tab = open_tab("/?sheet=doodle")
  tab.set_storage_full(true)
  play(tab, "paper")
  expect says_unsaved(tab)
  tab.set_storage_full(false)
  play(tab, "tiger")
  tab.reload()
  expect played_letters(tab) == "papertiger"
}

test "going Back withdraws the question, so it can't unfold another sheet" {
  tab = open_tab("/")
  play(tab, "paper")
  tab.click("Doodle")
  play(tab, "cat")
  tab.click("Start over")
  expect tab.is_visible("Unfold it")
  tab.back()
  expect not tab.is_visible("Unfold it") and played_letters(tab) == "paper"
  tab.forward()
  expect played_letters(tab) == "cat"
}

test "a half-played daily is one step back after midnight, and leads on to today's" {
  set_time_limit(120s)
  first = open_tab("/")
  first.click("Daily")
  play(first, "poodle")
  first.close()
  tab = open_tab("/")
  wait(16h)
  tab.reload()
  expect title(tab) == "Daily 2027-03-02" and not is_enabled(tab, "Next sheet")
  tab.click("Previous sheet")
  expect title(tab) == "Daily 2027-03-01" and played_letters(tab) == "poodle"
  play(tab, "amend feature plank outlaw")
  expect title(tab) == "Daily 2027-03-01 Best: 5 words, 1 scale"
  tab.click("Next puzzle")
  expect title(tab) == "Daily 2027-03-02"
}

test "the dailies go back from any day, and forward as far as today" {
  tab = open_tab("/")
  tab.click("Daily")
  tab.click("Previous sheet")
  expect title(tab) == "Daily 2027-02-28"
  tab.click("Next sheet")
  expect title(tab) == "Daily 2027-03-01"
  play(tab, "poodle amend feature plank outlaw")
  expect tab.is_visible("Every pearl!") and not tab.is_visible("Next puzzle")
  tab.visit("/?sheet=daily-2027-03-05")
  expect not is_enabled(tab, "Next sheet")
  tab.click("Previous sheet")
  expect title(tab) == "Daily 2027-03-04" and not is_enabled(tab, "Next sheet")
}

test "a solved daily that's left open offers the next one at midnight" {
  tab = open_tab("/?sheet=daily-2027-03-01")
  play(tab, "poodle amend feature plank outlaw")
  wait(time.Date { year: 2027, month: 3, day: 2 }.start_of_day() - Clock.now() - 1s)
  expect not is_enabled(tab, "Next sheet") and not tab.is_visible("Next puzzle")
  wait(2s)
  expect is_enabled(tab, "Next sheet") and tab.is_visible("Next puzzle")
  expect title(tab) == "Daily 2027-03-01 Best: 5 words, 1 scale"
}
