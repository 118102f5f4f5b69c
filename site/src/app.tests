import test_tabs { css, open_tab }

with test_tabs

test "a word is drawn along the strip" {
  tab = open_tab("/")
  tab.type("Your word", "paper")
  tab.press("enter")
  expect tab.texts(css(".letter")).join("").lower_ascii() == "paper"
}
