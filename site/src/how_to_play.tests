import test_tabs { css, open_tab }
import ./helpers { letters }

with test_tabs

test "the examples show what their captions say" {
  tab = open_tab("/")
  tab.click("How to play")
  expect letters(tab, "figure:nth-child(1) .letter") == "paper"
  expect letters(tab, "figure:nth-child(2) .scale") == "e"
  expect letters(tab, "figure:nth-child(3) .clash") == "e"
  tab.click("Start folding")
  expect tab.count(css("figure")) == 0
}

test "the rules explain swapping, Best and help" {
  tab = open_tab("/")
  tab.click("How to play")
  expect tab.has_text(css(".how-to-play"), "to swap it for one that folds the same way")
  expect tab.has_text(
    css(".how-to-play"),
    "Fewer words is better, then unhelped, then more scales.",
  )
  expect tab.has_text(css(".how-to-play"), "A result is helped if it holds a word that was given")
}
