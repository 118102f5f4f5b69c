import random
import test_tabs { BrowserTab, css, open_tab, role }
import ./dragon { Dragon }
import ./helpers { advice, letters, play, played_letters }
import ./lexicon { all_words }

with test_tabs

const draft_letters = "#board .letter.draft"

test "a suggestion is shown when it's pointed at, and goes in the field when it's clicked" {
  tab = open_tab("/")
  tab.type("Your word", "drago")
  tab.hover(role(:option, "dragons"))
  expect letters(tab, draft_letters) == "dragons" and tab.value("Your word") == "drago"
  tab.hover("Fold")
  expect letters(tab, draft_letters) == "drago"
  tab.click(role(:option, "dragon"))
  expect tab.value("Your word") == "dragon" and tab.is_focused("Your word")
  tab.press("enter")
  expect played_letters(tab) == "dragon"
}

test "typing takes the board back from a pointer that's resting on the list" {
  tab = open_tab("/")
  tab.type("Your word", "drago")
  tab.hover(role(:option, "dragons"))
  tab.press("n")
  expect letters(tab, draft_letters) == "dragon"
}

test "a refusal takes the board back too, to mark the offending letter" {
  tab = open_tab("/")
  tab.type("Your word", "angle")
  tab.hover(role(:option, "alpha"))
  tab.press("enter")
  expect letters(tab, draft_letters) == "angl" and letters(tab, "#board .clash") == "e"
}

test "however a suggestion is shown and the draft is entered, each refusal shows the draft" {
  set_time_limit(120s)
  tab = open_tab("/")
  (word, drawn, marked) = each(("angle", "angl", "e"), ("drago", "drago", ""))
  tab.type("Your word", word)

  // Enter after an arrow key is left out, since that picks the suggestion.
  ways = [
    ("point", "enter"), ("point", "space"), ("point", "paste"), ("down", "space"), ("up", "paste"),
  ]
  for (showing, entering) in ways {
    first = css(".group:first-child h3 + div")
    if showing == "point" { tab.hover(first) } else { tab.press(showing) }
    expect letters(tab, draft_letters) != drawn
    if entering == "paste" { tab.paste("Your word", " ") } else { tab.press(entering) }
    expect letters(tab, draft_letters) == drawn and letters(tab, "#board .clash") == marked
    tab.hover("Fold")
  }
}

test "the arrow keys and Enter pick a suggestion, and a second Enter plays it" {
  tab = open_tab("/")
  tab.type("Your word", "drago")
  tab.press("down")
  tab.press("down")
  expect letters(tab, draft_letters) == "dragons"
  tab.press("enter")
  expect tab.value("Your word") == "dragons" and played_letters(tab) == ""
  tab.press("enter")
  expect played_letters(tab) == "dragons" and letters(tab, draft_letters) == ""
}

test "an empty doodle has twelve words to try, and one Escape clears a draft and its suggestion" {
  tab = open_tab("/?sheet=doodle")
  expect advice(tab) == "There's nothing to chase here. Coil as you like, and hunt for scales."
  offered = tab.texts(css("[aria-label='Words to try'] [role=option]"))
  expect offered.size == 12 and offered[..3] == ["grassy", "scarab", "boom"]
  tab.type("Your word", "DRAGO")
  tab.press("down")
  expect letters(tab, draft_letters) == "dragon"
  tab.press("escape")
  expect tab.value("Your word") == "" and letters(tab, "#board .letter") == ""
}

test "a suggestion's shape is the path that it would take from the head" {
  tab = open_tab("/")
  play(tab, "cat")
  tab.type("Your word", "orang")

  // The head faces south after "cat".
  expect tab.texts(role(:option))[0] == "orange"
  expect tab.attribute(css(".group:first-child h3 + div polyline"), "points")
    == "0,0 0,1 1,1 1,2 2,2 2,3 1,3"
}

test "a dragon in a tight corner is offered the few words that fit" {
  tab = open_tab("/?sheet=doodle")
  play(tab, "birth")
  expect tab.texts(role(:option)) == ["i", "if", "ion", "ions", "iota", "iotas"]
}

test "a misspelling isn't suggested, though it's played if it's typed in full" {
  tab = open_tab("/?sheet=doodle")
  tab.type("Your word", "emit")
  offered = tab.texts(role(:option))
  expect offered.has("emits") and offered.has("emitted")
  expect not offered.has("emited") and not offered.has("emiting")
  for draft in ["yeoman", "emite", "emiti"] {
    tab.type("Your word", draft)
    expect not tab.texts(role(:option)).any(word => word is "yeomans" | "emited" | "emiting")
  }

  play(tab, "emited")
  expect played_letters(tab) == "emited"
}

test "PAP is offered nine completions, and PAPER is one" {
  tab = open_tab("/?sheet=doodle")
  tab.type("Your word", "pap")
  offered = tab.texts(css("[aria-label='Starting with PAP'] [role=option]"))
  expect offered.size == 9 and offered.has("paper")
}

fn expect_whole_suggestions(tab: BrowserTab) {
  expect not tab.overflows_horizontally(css("html, .finder, .finder :is(div, span)"))
  expect tab.bounding_boxes(css("[role=option] svg")).all(path => path.width >= 24.0)

  // One line of 12-pixel type is about 14 pixels tall.
  expect tab.bounding_boxes(css("[role=option] span")).all(word => 14.0 <= word.height < 28.0)
}

test "long completions can be read whole, on a wide screen or a phone" {
  set_time_limit(120s)
  tab = open_tab("/?sheet=doodle")
  tab.resize(each(1280, 390, 320), 800)
  tab.type("Your word", "communic")
  expect tab.texts(css("[aria-label='Starting with COMMUNIC'] [role=option]"))
    == ["e", "ed", "es", "ing", "ion", "ions"].map(ending => "communicat{ending}")
  expect_whole_suggestions(tab)
  tab.type("Your word", "responsib")
  expect tab.texts(role(:option)).has("responsibilities")
  expect_whole_suggestions(tab)
}

test "words of every length are suggested whole, at any width" {
  set_time_limit(120s)
  tab = open_tab("/?sheet=doodle")
  var rng = random.new(1)
  for size in Set.of(all_words().map(word => word.size)) {
    fitting = all_words().filter(word => word.size == size and Dragon().accepts(word))
    tab.press_in("Your word", "ctrl+a")
    tab.paste("Your word", fitting[rng.below(fitting.size)].first_bytes(max(size - 1, 1)))
    for width in [320, 320 + rng.below(1000)] {
      tab.resize(width, 800)
      expect_whole_suggestions(tab)
    }
  }
}
