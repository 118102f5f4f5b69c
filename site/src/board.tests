import random
import test_tabs { BrowserTab, css, open_blank_tab, open_tab, wait }
import ./helpers { letters, play }

with test_tabs

// An attribute of each of the board's parts that have this class, in the order they're drawn.
fn drawn(tab: BrowserTab, class: Str, attribute: Str, inside: Str = "") -> List<Text> {
  List.filled_by(tab.count(css("#board .{class}")), i => {
    tab.attribute(css("#board :nth-child({i + 1} of .{class}) {inside}"), attribute) else ""
  })
}

test "the pearls are drawn on the corners of the route that spelled them" {
  tab = open_tab("/")

  // In "dreamer find unite", these are the corners of the last E, and of A, F and U.
  places = ["-200 200", "0 200", "200 300", "0 400"]
  expect drawn(tab, "pearl", "transform") == places.map(place => "translate({place}) rotate(0)")
}

test "a pearl shows the letter that reaches it, and is gathered once that's played" {
  tab = open_tab("/")
  tab.type("Your word", "dream")
  expect letters(tab, "#board .pearl") == "a" and letters(tab, ".tiles .on-pearl") == "a"
  expect tab.count(css("#board .gathered")) == 0
  tab.press("enter")
  expect letters(tab, "#board .gathered") == "a"
}

test "each piece of paper runs along its own edge, and is creased to its letters' sides" {
  tab = open_tab("/")
  play(tab, "cat")
  expect drawn(tab, "piece", "transform")
    == ["translate(0 0) rotate(0)", "translate(100 0) rotate(90)", "translate(100 100) rotate(0)"]
  expect drawn(tab, "piece", "points", inside: "polygon")
    == ["0,-26 74,-26 126,26 0,26", "26,-26 126,-26 74,26 -26,26", "-26,-26 74,-26 126,26 26,26"]

  head = tab.attribute(css("#board .head"), "style") else ""
  expect head.contains("translate: 200px 100px") and head.contains("rotate: 90deg")
}

test "a scale is drawn where the letters meet" {
  tab = open_tab("/")
  play(tab, "paper fleet")
  expect drawn(tab, "scale", "transform") == ["translate(200 200) rotate(0)"]
}

test "a pearl's tile is the letter that reaches it first" {
  tab = open_tab("/")
  tab.type("Your word", "dreambla")
  expect letters(tab, ".tiles .on-pearl") == "a" and tab.count(css(".tiles .on-scale")) == 1
}

test "letters are inside their bends, and dark wherever a draft's paper is under them" {
  tab = open_tab("/?sheet=doodle")
  play(tab, "cat")
  expect drawn(tab, "letter", "x") == ["-13", "13", "-13"]
  expect drawn(tab, "letter", "y") == ["13", "-13", "13"]
  expect letters(tab, "#board .on-plain-paper") == ""
  tab.type("Your word", "ap")
  expect letters(tab, "#board .on-plain-paper") == "tap"
}

test "on a phone, the labels by the head can be read, however it faces or far it strays" {
  set_time_limit(120s)
  tab = open_tab("/?sheet=elder-2")
  tab.resize(390, 800)
  tab.click("Solution")
  expect tab.bounding_box(css("h3", text: "The Solution's words")).height >= 11.0
  var headings = Set<Text>()
  for words in ["paper tiger", "banana bananas", "a", "banana banana banana a", "a"] {
    play(tab, words)
    wait(1s)
    board = tab.bounding_box(css("#board"))
    headings.add(tab.attribute(css("#board .labels"), "class") else "")
    [vowel, consonant] = tab.bounding_boxes(css("#board .fork text")) else panic("expected two")
    expect not vowel.overlaps(consonant)
    for box in [vowel, consonant] {
      // A line of 11-pixel type is about 12.5 pixels tall.
      expect 12.5 <= box.height <= 16.0
      expect board.x <= box.x and box.x + box.width <= board.x + board.width
      expect board.y <= box.y and box.y + box.height <= board.y + board.height
    }
  }

  expect headings.size == 4

  // Zooming in mustn't let them hide the dragon.
  tab.click("Zoom in")
  wait(1s)
  expect 12.5 <= tab.bounding_box(css("#board text.vowel")).height <= 16.0
}

// A pearl's box takes in its glow. A button that's disabled counts too, though it doesn't show.
fn is_clear_of_buttons(tab: BrowserTab, parts: Str) -> Bool {
  buttons = tab.bounding_boxes(css("button"))
  tab.bounding_boxes(css(parts)).all(part => buttons.all(button => not button.overlaps(part)))
}

test "on a phone, no button covers a pearl, the head or its labels, and the board still zooms" {
  set_time_limit(120s)
  tab = open_tab("/")
  tab.resize(each(320, 360, 390), 800)
  for number in [3, 54, 198, 199, 275] {
    tab.visit("/?sheet=elder-{number}")
    expect tab.count(css("#board .pearl")) == 12
    expect is_clear_of_buttons(tab, "#board :is(.pearl, .head, .fork text)")
  }

  head = tab.bounding_box(css("#board .head"))
  tab.click("Zoom in")
  wait(1s)
  expect tab.bounding_box(css("#board .head")).width > 1.9 * head.width
  tab.click("Zoom out")
  wait(1s)
  expect tab.bounding_box(css("#board .head")) == head
}

// Nothing is drawn outside the drawing's box, so this holds whatever the sheet and the dragon are.
test "in a window of any size, no button is over any of the drawing" {
  set_time_limit(120s)
  tab = open_blank_tab()
  if each(false, true) { tab.add_touch_screen() }
  tab.visit("/")
  var rng = random.new(1)
  phones = List.filled_by(15, _ => (320 + rng.below(300), 300 + rng.below(700)))
  larger = List.filled_by(15, _ => (620 + rng.below(1300), 300 + rng.below(1100)))
  for (width, height) in phones + larger + [(320, 300), (832, 800), (833, 800), (1160, 800)] {
    tab.resize(width, height)
    expect is_clear_of_buttons(tab, "#board [role=img]")

    // The buttons take no more than a strip along one side.
    (board, drawing) = (tab.bounding_box(css("#board")), tab.bounding_box(css("#board [role=img]")))
    expect drawing.width >= min(board.width, board.height) - 60.0
  }
}
