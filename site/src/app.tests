import test_tabs { css, open_tab, wait }
import ./helpers { advice, play, score, title }

with test_tabs

test "the README's first puzzle goes as it says" {
  tab = open_tab("/")
  expect title(tab) == "Hatchling 1"
  play(tab, "BLEAKER")
  expect score(tab) == ["2 of 4", "1 par 3", "0"]
  tab.type("Your word", "BREAKFAST")
  expect advice(tab) == "It wins 2 pearls and 1 scale! Press Enter to fold it in."
  tab.press("enter")
  expect tab.is_visible("You took 2 words, which is 1 under par.")
  expect title(tab) == "Hatchling 1 Best: 2 words, 1 scale"
  tab.click("Copy result")
  expect tab.is_visible("Copied, with a link to this puzzle.")
}

test "the page fits a small phone, with the field just under the board" {
  tab = open_tab("/?sheet=elder-1")
  tab.resize(340, 640)
  play(tab, "puma freeze steeple")
  tab.type("Your word", "abababababababababababab")
  expect not tab.overflows_horizontally(css("html"))
  board = tab.bounding_box(css("#board"))
  expect 0.0 < tab.bounding_box("Your word").y - (board.y + board.height) < 20.0
}

test "the head, the tail end and the pearls stay inside the board, however far the dragon strays" {
  tab = open_tab("/")
  play(tab, "banana banana banana banana")
  wait(1s)
  board = tab.bounding_box(css("#board"))
  for part in [".head", ".pearl:nth-child(1 of .pearl)", ".letter:nth-child(1 of .letter)"] {
    box = tab.bounding_box(css("#board {part}"))
    expect board.x <= box.x and box.x + box.width <= board.x + board.width
    expect board.y <= box.y and box.y + box.height <= board.y + board.height
  }
}

test "random clicks and keys never break the page" {
  set_time_limit(120s)
  open_tab("/").run_random_steps(80)
}
