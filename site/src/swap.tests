import test_tabs { css, open_blank_tab, open_tab, BrowserTab }
import ./helpers {
  advice, choose_word, letters, play, played_letters, played_words, saved_text, says_helped, score,
  store, swap, title,
}

with test_tabs

fn doodle(words: Str) -> BrowserTab {
  tab = open_tab("/?sheet=doodle")
  play(tab, words)
  tab
}

fn is_open(tab: BrowserTab) -> Bool { tab.count(css("dialog.swap")) == 1 }

fn reason(tab: BrowserTab) -> Text { tab.texts(css("#swap-reason")).join("") }

// Where each played letter is drawn.
fn path(tab: BrowserTab) -> List<Text?> {
  List.filled_by(
    played_letters(tab).size,
    i => tab.attribute(css("#board .letter:nth-child({i + 1} of .letter)"), "transform"),
  )
}

test "a swap changes one word along the same path, and is saved, and leaves the draft" {
  tab = doodle("paper tiger")
  tab.type("Your word", "moo")
  before = path(tab)
  choose_word(tab, 0)
  expect is_open(tab) and tab.is_focused("Swap PAPER for")
  tab.type("Swap PAPER for", "LEMON")
  tab.press("enter")
  expect not is_open(tab) and played_words(tab) == "lemon tiger"
  expect played_letters(tab) == "lemontiger" and path(tab) == before
  expect tab.value("Your word") == "moo"
  tab.reload()
  expect played_words(tab) == "lemon tiger"
  tab.click("Undo")
  expect played_words(tab) == "lemon"
}

test "a refused word stays in the box with its reason, and changes nothing" {
  tab = doodle("paper tiger")
  before = saved_text(tab)
  choose_word(tab, 0)
  for (word, why) in [
    ("bobob", "BOBOB isn't in the word list."),
    ("apple", "APPLE doesn't fold like PAPER."),
    ("papers", "PAPERS doesn't fold like PAPER."),
  ] {
    tab.type("Swap PAPER for", word)
    expect reason(tab) == ""
    tab.press("enter")
    expect reason(tab) == why and tab.value("Swap PAPER for") == word
  }

  tab.press("escape")
  expect not is_open(tab) and played_words(tab) == "paper tiger" and saved_text(tab) == before
  tab.reload()
  expect played_words(tab) == "paper tiger"
  swap(tab, 0, "Cafés")
  expect played_words(tab) == "cafes tiger"
}

test "the box keeps its caret at a capital or an accent, and drops other characters" {
  tab = doodle("paper")
  choose_word(tab, 0)
  for key in ["c", "s", "left", "A", "f", "É"] { tab.press(key) }
  expect tab.value("Swap PAPER for") == "cafes"
  for key in ["3", "space"] { tab.press(key) }
  expect tab.value("Swap PAPER for") == "cafes" and played_words(tab) == "paper"
}

test "the box keeps 20 letters as the field does, and a pasted space swaps nothing" {
  (alphabet, kept) = ("ABCDEFGHIJKLMNOPQRSTUVWXYZ", "abcdefghijklmnopqrst")
  tab = open_tab("/?sheet=doodle")
  tab.paste("Your word", alphabet)
  expect tab.value("Your word") == kept
  play(tab, "paper")
  choose_word(tab, 0)
  tab.paste("Swap PAPER for", alphabet)
  expect tab.value("Swap PAPER for") == kept
  tab.type("Swap PAPER for", "")
  tab.paste("Swap PAPER for", "le mon ")
  expect tab.value("Swap PAPER for") == "lemon" and played_words(tab) == "paper"
  tab.press("enter")
  expect played_words(tab) == "lemon"
}

test "a swap that would collide is refused, so that no word is lost" {
  tab = doodle("paper fleet")
  before = saved_text(tab)
  swap(tab, 0, "lemon")
  expect reason(tab) == "LEMON doesn't fit there. The O would land on a corner that holds E."
  expect played_words(tab) == "paper fleet" and saved_text(tab) == before
  tab.type("Swap PAPER for", "camel")
  tab.click("Swap")
  expect played_words(tab) == "camel fleet" and score(tab) == ["10", "2", "1"]
}

test "the letter that would collide is marked, until the word is changed" {
  (first, second) = (doodle("paper fleet"), open_tab("/?sheet=doodle"))
  swap(first, 0, "lemon")
  expect letters(first, ".swap .offending") == "o" and letters(first, ".swap .unreached") == "n"
  first.type("Swap PAPER for", "lem")
  expect first.count(css(".swap .tiles")) == 0
  first.click("Cancel")
  swap(first, 1, "float")
  expect letters(first, ".swap .offending") == "o" and letters(first, ".swap .unreached") == "at"

  // The tiles lie along a part of the strip that has now gone.
  second.click("Undo")
  expect not is_open(first) and played_words(first) == "paper"
}

test "a repeated word is swapped only where it's chosen, by keyboard or by touch" {
  set_time_limit(120s)
  tab = open_blank_tab()
  tab.add_touch_screen()
  tab.visit("/?sheet=doodle")
  play(tab, "cat dog cat")

  // The way leads past Fold, Undo, Start over and the first two words.
  for _ in 0..6 { tab.press("tab") }
  for key in [each("enter", "space"), "h", "e", "n", "enter"] { tab.press(key) }
  expect played_words(tab) == "cat dog hen" and tab.value("Your word") == ""
  expect tab.is_focused("Swap HEN, word 3")

  tab.resize(390, 800)
  tab.tap("Swap CAT, word 1")
  box = tab.bounding_box(css("dialog.swap"))
  expect box.x >= 0.0 and box.x + box.width <= 390.0
  tab.type("Swap CAT for", "day")
  tab.tap("Swap")
  expect played_words(tab) == "day dog hen"
  swap(tab, 1, "sky")
  expect reason(tab) == "SKY doesn't fold like DOG." and played_words(tab) == "day dog hen"
}

test "the next corner holds the swapped word's letter" {
  tab = doodle("birds")
  expect advice(tab) == "The next corner holds I, so start with that, and earn a scale."
  play(tab, "air")
  expect advice(tab) == "Refused. The A would land on a corner that holds I."
  tab.type("Your word", "")
  swap(tab, 0, "lamps")
  expect advice(tab) == "The next corner holds A, so start with that, and earn a scale."
  play(tab, "air")
  expect score(tab) == ["8", "2", "1"]
}

test "a swap keeps a puzzle's figures and makes it the one to resume, until it's solved" {
  set_time_limit(120s)
  tab = open_tab("/")
  tab.click("Daily")
  play(tab, "poodle amend feature plank")
  tab.click("Doodle")
  play(tab, "cat")
  tab.click("Daily")
  swap(tab, 0, "noodle")
  expect score(tab) == ["6 of 7", "4 par 5", "1"]
  tab.visit("/")
  expect title(tab) == "Daily 2027-03-01" and played_words(tab) == "noodle amend feature plank"
  play(tab, "outlaw")
  expect title(tab) == "Daily 2027-03-01 Best: 5 words, 1 scale"
  tab.click("Solution")
  expect tab.count(css(".played li")) == 5 and tab.count(css(".story li button")) == 0
  tab.click("Undo")
  expect tab.count(css(".played button")) == 4
  expect tab.count(css("ol.route li")) == 5 and tab.count(css("ol.route button")) == 0
}

test "help goes by the words at the last pearl, and a swap leaves Best as it was" {
  set_time_limit(120s)
  tab = open_tab("/")
  tab.click("Hint")
  tab.press("enter")
  play(tab, "find")
  expect played_words(tab) == "dreamer find"
  swap(tab, 0, "bleaker")
  play(tab, "abide")
  expect title(tab) == "Hatchling 1 Best: 3 words, 0 scales" and not says_helped(tab)
  tab.click("Undo")
  swap(tab, 0, "dreamer")
  expect title(tab) == "Hatchling 1 Best: 3 words, 0 scales" and played_words(tab) == "dreamer find"
  play(tab, "abide")
  expect says_helped(tab)
  tab.click("Bring back best")
  expect played_words(tab) == "bleaker find abide" and not says_helped(tab)
}

test "cancelling, or swapping a word for itself, only closes the box" {
  set_time_limit(120s)
  tab = doodle("paper tiger")
  tab.click("Drake")
  play(tab, "cat")
  tab.click("Doodle")
  tab.type("Your word", "moo")
  before = saved_text(tab)
  choose_word(tab, 0)
  tab.press("enter")
  expect is_open(tab) and reason(tab) == ""
  (word, control, key) = each(
    ("lemon", "Swap PAPER for", "escape"),
    ("lemon", "Cancel", "enter"),
    ("PAPER", "Swap PAPER for", "enter"),
  )

  tab.type("Swap PAPER for", word)
  tab.press_in(control, key)
  expect not is_open(tab) and played_words(tab) == "paper tiger" and saved_text(tab) == before
  expect tab.value("Your word") == "moo"
  choose_word(tab, 1)
  expect tab.value("Swap TIGER for") == ""
}

test "the box closes when another tab changes the words, even if the chosen one is still there" {
  set_time_limit(120s)
  (first, second) = (doodle("paper tiger"), open_tab("/?sheet=doodle"))
  choose_word(first, each(1, 0))
  first.type(css("#swap"), "camel")
  second.click("Undo")
  expect not is_open(first) and played_words(first) == "paper" and played_words(second) == "paper"
  play(second, "tiger")
  expect not is_open(first) and played_words(first) == "paper tiger"
}

test "the box closes when the sheet changes, even to one with the same words" {
  tab = doodle("paper")
  tab.click("Drake")
  play(tab, "paper")
  choose_word(tab, 0)
  tab.back()
  expect title(tab) == "Doodle" and not is_open(tab)
}

test "the box stays open while another tab takes help, or plays another sheet" {
  (first, second) = (open_tab("/?sheet=drake-1"), open_tab("/?sheet=drake-1"))
  play(first, "paper")
  choose_word(first, 0)
  first.type("Swap PAPER for", "lemon")
  second.click("Solution")
  second.click("Doodle")
  play(second, "cat")
  first.press("enter")
  expect played_words(first) == "lemon" and played_words(second) == "cat"
}

fn store_doodle(tab: BrowserTab, words: Str, is_heard: Bool) -> Text {
  text = `{"sheets":{"doodle":{"words":` + words + `}},"last_played":"doodle"}`
  store(tab, text, is_heard: is_heard)
  text
}

test "a swap doesn't bring back a word that another tab took off, unheard" {
  tab = doodle("paper tiger")
  choose_word(tab, 0)
  tab.type("Swap PAPER for", "lemon")
  theirs = store_doodle(tab, `["paper"]`, is_heard: false)
  tab.press("enter")
  expect not is_open(tab) and played_words(tab) == "paper" and saved_text(tab) == theirs
}

test "the box closes when a shorter word takes the place of one whose swap collided" {
  tab = doodle("paper fleet")
  swap(tab, 0, "lemon")
  _ = store_doodle(tab, `["a"]`, is_heard: true)
  expect not is_open(tab) and played_words(tab) == "a"
}
