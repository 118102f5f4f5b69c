import test_tabs { css, open_blank_tab, open_tab, wait }
import time
import ./helpers { is_enabled, play, played_letters, score, title }

with test_tabs

test "a first visit, or an address that names no sheet, opens the first puzzle" {
  tab = open_tab(each("/", "/?sheet=wyrm-0"))
  expect title(tab) == "Hatchling 1" and score(tab) == ["0 of 4", "0 par 3", "0"]
}

test "an address with a leading zero opens the same sheet, and the same game" {
  set_time_limit(120s)
  tab = open_tab("/?sheet=drake-01")
  expect title(tab) == "Drake 1"
  play(tab, "verb")
  tab.visit("/?sheet=drake-1")
  expect played_letters(tab) == "verb"
  tab.click("Album")
  expect tab.texts(css(".keepsake :is(b, small)")) == ["Drake 1", "1 of 7 pearls"]
}

test "a later visit resumes the sheet that was last played" {
  tab = open_tab("/?sheet=elder-7")
  play(tab, "paper tiger")
  tab.close()
  later = open_tab("/")
  expect title(later) == "Elder 7" and played_letters(later) == "papertiger"
}

test "a numbered puzzle is still resumed the next day" {
  tab = open_tab("/?sheet=elder-7")
  play(tab, "paper")
  tab.close()
  wait(24h)
  later = open_tab("/")
  expect title(later) == "Elder 7" and played_letters(later) == "paper"
}

test "playing in one tab leaves another on its own sheet" {
  (first, second) = (open_tab("/"), open_tab("/?sheet=doodle"))
  play(second, "cat")
  play(first, "paper")
  expect title(first) == "Hatchling 1" and played_letters(second) == "cat"
}

test "the daily puzzle goes by the player's own date" {
  (zone, offset) = each(("Pacific/Kiritimati", 14h), ("Pacific/Honolulu", -10h))
  tab = open_blank_tab()
  tab.set_time_zone(zone)
  tab.visit("/")
  tab.click("Daily")
  expect title(tab) == "Daily {time.date(Clock.now() + offset)}"
}

// A test's clock starts at 09:00 on 1 March 2027.
test "the next day's visit opens its own daily, and the old one is still at its address" {
  tab = open_tab("/")
  tab.click("Daily")
  play(tab, "paper")
  tab.close()
  wait(24h)
  later = open_tab("/")
  expect title(later) == "Daily 2027-03-02" and score(later)[1] == "0 par 5"
  later.visit("/?sheet=daily-2027-03-01")
  expect title(later) == "Daily 2027-03-01" and played_letters(later) == "paper"
}

test "a daily that's open at midnight stays, and is finished under its own date" {
  first = open_tab("/")
  first.click("Daily")
  play(first, "poodle")
  first.close()
  tab = open_tab("/")
  wait(16h)
  expect title(tab) == "Daily 2027-03-01"
  play(tab, "amend feature plank outlaw")
  expect title(tab) == "Daily 2027-03-01 Best: 5 words, 1 scale" and score(tab)[0] == "7 of 7"
  tab.click("Daily")
  expect title(tab) == "Daily 2027-03-02" and score(tab)[1] == "0 par 5"
  tab.back()
  expect title(tab) == "Daily 2027-03-01 Best: 5 words, 1 scale"
}

test "a half-played daily is one step back after midnight, and leads on to today's" {
  set_time_limit(120s)
  first = open_tab("/")
  first.click("Daily")
  play(first, "poodle")
  first.close()
  tab = open_tab("/")
  wait(16h)
  tab.reload()
  expect title(tab) == "Daily 2027-03-02" and not is_enabled(tab, "Next sheet")
  tab.click("Previous sheet")
  expect title(tab) == "Daily 2027-03-01" and played_letters(tab) == "poodle"
  play(tab, "amend feature plank outlaw")
  expect title(tab) == "Daily 2027-03-01 Best: 5 words, 1 scale"
  tab.click("Next puzzle")
  expect title(tab) == "Daily 2027-03-02"
}

test "a solved daily that's left open offers the next one at midnight" {
  tab = open_tab("/?sheet=daily-2027-03-01")
  play(tab, "poodle amend feature plank outlaw")
  wait(time.Date { year: 2027, month: 3, day: 2 }.start_of_day() - Clock.now() - 1s)
  expect not is_enabled(tab, "Next sheet") and not tab.is_visible("Next puzzle")
  wait(2s)
  expect is_enabled(tab, "Next sheet") and tab.is_visible("Next puzzle")
  expect title(tab) == "Daily 2027-03-01 Best: 5 words, 1 scale"
}
