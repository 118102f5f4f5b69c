import test_tabs { BrowserTab, css, open_tab }
import ./helpers { open_with, play, played_letters, start_over, store, title }

with test_tabs

fn titles(tab: BrowserTab) -> List<Text> { tab.texts(css(".keepsake b")) }

fn keepsake(title: Str) -> Text { css(".keepsake b", text: title) }

test "the album lists what's been played, with each Best, and opens a sheet as it was left" {
  set_time_limit(120s)
  tab = open_tab("/")
  tab.click("Album")
  expect titles(tab).is_empty() and tab.has_text(css(".album"), "Play a word on any Hatchling")
  for (key, words) in [
    ("hatchling-10", "paper"),
    ("hatchling-3", "intelligence"),
    ("hatchling-1", "dreamer find abide"),
    ("daily-2027-03-01", "poodle amend feature plank outlaw"),
    ("daily-2027-02-28", "paper"),
    ("doodle", "cat"),
  ] {
    tab.visit("/?sheet={key}")
    play(tab, words)
    if key == "hatchling-1" { start_over(tab) }
  }

  tab.click("Drake")
  tab.click("Solution")
  tab.visit("/")
  expect title(tab) == "Doodle"
  tab.click("Album")
  expect titles(tab)
    == ["Hatchling 1", "Hatchling 3", "Hatchling 10", "Daily 2027-03-01", "Daily 2027-02-28"]
  expect tab.texts(css(".keepsake small")) == [
    "Best: 3 words, 0 scales",
    "Best: 1 word, 0 scales",
    "1 of 4 pearls",
    "Best: 5 words, 1 scale",
    "1 of 7 pearls",
  ]
  expect tab.texts(css(".album h3")) == ["Hatchling", "Drake", "Elder", "Daily"]
  nothing = "0 solved, 0 under par"
  expect tab.texts(css(".album hgroup p"))
    == ["2 solved, 1 under par", nothing, nothing, "1 solved, 0 under par"]

  // The tail, and a corner for each letter of DREAMER FIND ABIDE.
  first = "[aria-label=Hatchling] li:first-child"
  points = tab.attribute(css("{first} polyline"), "points") else ""
  expect points.starts_with("0,0 100,0 100,100 0,100 0,200 ") and points.words().list().size == 17
  expect tab.count(css("{first} .pearl")) == 4
  expect tab.count(css("{first} .pearl[cx='200'][cy='300']")) == 1
  expect tab.count(css(".album .scale")) == 1

  tab.click(keepsake("Hatchling 1"))
  expect tab.count(css(".album")) == 0 and title(tab) == "Hatchling 1 Best: 3 words, 0 scales"
  expect played_letters(tab) == "" and tab.is_visible("Bring back best")
}

fn bare_counts(count: Int) -> Text {
  entries = List.filled_by(count, i => "\"elder-{i + 1}\":" + `{"fewest_words":7}`)
  `{"sheets":{` + entries.join(",") + "}}"
}

test "a bare count is pictured by its pearls alone, and the keyboard can choose it" {
  tab = open_with(bare_counts(2))
  tab.press_in("Album", "enter")
  expect tab.count(css(".album .pearl")) == 24
    and tab.count(css(".album :is(polyline, .head)")) == 0
  tab.press("escape")
  expect tab.is_focused("Album")
  tab.press("enter")
  for key in ["tab", "tab", "tab", "enter"] { tab.press(key) }
  expect title(tab) == "Elder 2 Best: 7 words"
  tab.press("c")
  expect tab.value("Your word") == "c"
}

test "a long shelf has pages that fit a phone, and counts what's on all of them" {
  set_time_limit(120s)
  tab = open_with(bare_counts(993))
  tab.resize(340, 640)
  expect not tab.overflows_horizontally(css("html"))
  tab.click("Album")
  expect titles(tab) == List.filled_by(8, i => "Elder {i + 1}")
  expect tab.is_visible("993 solved, 993 under par")
  tab.click(css(".album nav button", text: "2"))
  expect titles(tab) == List.filled_by(8, i => "Elder {i + 9}")
  tab.click(css(".album nav button", text: "125"))
  expect titles(tab) == ["Elder 993"] and not tab.overflows_horizontally(css(".album"))

  // Another tab leaves it with fewer pages.
  store(tab, bare_counts(10))
  expect titles(tab) == ["Elder 9", "Elder 10"]
}
