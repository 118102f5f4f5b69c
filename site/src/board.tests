import test_tabs { BrowserTab, css, open_tab }
import ./helpers { letters, play }

with test_tabs

// An attribute of each of the board's parts that have this class, in the order they're drawn.
fn drawn(tab: BrowserTab, class: Str, attribute: Str, inside: Str = "") -> List<Text> {
  List.filled_by(tab.count(css("#board .{class}")), i => {
    tab.attribute(css("#board :nth-child({i + 1} of .{class}) {inside}"), attribute) else ""
  })
}

test "the pearls are drawn on the corners of the route that spelled them" {
  tab = open_tab("/")

  // In "dreamer find unite", these are the corners of the last E, and of A, F and U.
  places = ["-200 200", "0 200", "200 300", "0 400"]
  expect drawn(tab, "pearl", "transform") == places.map(place => "translate({place}) rotate(0)")
}

test "a pearl shows the letter that reaches it, and is gathered once that's played" {
  tab = open_tab("/")
  tab.type("Your word", "dream")
  expect letters(tab, "#board .pearl") == "a" and letters(tab, ".tiles .on-pearl") == "a"
  expect tab.count(css("#board .gathered")) == 0
  tab.press("enter")
  expect letters(tab, "#board .gathered") == "a"
}

test "each piece of paper runs along its own edge, and is creased to its letters' sides" {
  tab = open_tab("/")
  play(tab, "cat")
  expect drawn(tab, "piece", "transform")
    == ["translate(0 0) rotate(0)", "translate(100 0) rotate(90)", "translate(100 100) rotate(0)"]
  expect drawn(tab, "piece", "points", inside: "polygon")
    == ["0,-26 74,-26 126,26 0,26", "26,-26 126,-26 74,26 -26,26", "-26,-26 74,-26 126,26 26,26"]

  head = tab.attribute(css("#board .head"), "style") else ""
  expect head.contains("translate: 200px 100px") and head.contains("rotate: 90deg")
}

test "a scale is drawn where the letters meet" {
  tab = open_tab("/")
  play(tab, "paper fleet")
  expect drawn(tab, "scale", "transform") == ["translate(200 200) rotate(0)"]
}

test "a pearl's tile is the letter that reaches it first" {
  tab = open_tab("/")
  tab.type("Your word", "dreambla")
  expect letters(tab, ".tiles .on-pearl") == "a" and tab.count(css(".tiles .on-scale")) == 1
}

test "letters are inside their bends, and dark wherever a draft's paper is under them" {
  tab = open_tab("/?sheet=doodle")
  play(tab, "cat")
  expect drawn(tab, "letter", "x") == ["-13", "13", "-13"]
  expect drawn(tab, "letter", "y") == ["13", "-13", "13"]
  expect letters(tab, "#board .on-plain-paper") == ""
  tab.type("Your word", "ap")
  expect letters(tab, "#board .on-plain-paper") == "tap"
}
