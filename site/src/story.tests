import test_tabs { css, open_tab }
import ./helpers { play, played_letters, score }

with test_tabs

test "a hint goes in the field, and hints alone solve a puzzle at par" {
  tab = open_tab("/")
  tab.click("Hint")
  expect tab.value("Your word") == "dreamer" and played_letters(tab) == ""
  for _ in 0..3 {
    tab.click("Hint")
    tab.press("enter")
  }

  expect score(tab) == ["4 of 4", "3 par 3", "0"] and tab.is_disabled("Hint")
}

test "hints that begin off the route don't lead into a dead end" {
  set_time_limit(120s)
  tab = open_tab("/?sheet=elder-8")
  play(tab, "statue")
  for _ in 0..16 {
    if tab.is_disabled("Hint") { break }
    tab.click("Hint")
    expect tab.value("Your word") != ""
    tab.press("enter")
  }

  expect score(tab)[0] == "12 of 12"
}

test "a dragon that's boxed in is told to undo, in place of a hint" {
  tab = open_tab("/")
  play(tab, "dry")
  tab.click("Hint")
  expect tab.is_visible("There seems to be no clear way to every pearl from here. Try Undo.")
  expect tab.value("Your word") == ""
}

test "the solution is drawn when it's asked for, and only on that sheet" {
  tab = open_tab("/")
  expect tab.count(css(".route")) == 0
  tab.click("Solution")
  expect tab.texts(css("ol.route li")) == ["dreamer", "find", "unite"]
  expect tab.is_visible(css("h3", text: "The Solution's words"))
  expect tab.name_of(css("ol.route")).lower_ascii() == "the solution's words"
  points = tab.attribute(css("#board .route"), "points") else ""
  expect points.starts_with("0,0 100,0 100,100 0,100 0,200 100,200 100,300 200,300 ")
  expect points.words().list().size == 17

  tab.click("Solution")
  expect tab.count(css(".route")) == 0
  tab.click("Solution")
  tab.click("Next sheet")
  expect tab.count(css(".route")) == 0
}
