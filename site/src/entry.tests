import test_tabs { css, open_tab }
import ./helpers { advice, letters, play, played_letters, score }

with test_tabs

test "a draft is drawn as it's typed, and joins the dragon at Enter" {
  tab = open_tab("/?sheet=drake-1")
  tab.type("Your word", "paper")
  expect letters(tab, "#board .letter.draft") == "paper" and played_letters(tab) == ""
  expect letters(tab, ".tiles .vowel") == "ae"
  tab.press("enter")
  expect letters(tab, "#board .letter.draft") == "" and played_letters(tab) == "paper"
  expect tab.value("Your word") == ""

  // A second Enter has nothing to play.
  tab.press("enter")
  expect played_letters(tab) == "paper"
}

test "each letter is drawn on the corner that it reaches" {
  tab = open_tab("/?sheet=drake-1")
  play(tab, "dragon")
  places = ["100 0", "100 100", "0 100", "0 200", "-100 200", "-100 300"]
  for i, letter in "dragon".chars.list() {
    drawn = tab.attribute(css("#board .letter", text: "{letter}"), "transform")
    expect drawn == "translate({places[i]}) rotate(0)"
  }

  expect tab.attribute(css("#board .neck"), "transform") == "translate(-100 300) rotate(180)"
  expect tab.attribute(css("#board .fork"), "transform") == "translate(-200 300) rotate(0)"

  // The head faces west, so its left is the south.
  expect tab.attribute(css(".fork path.vowel"), "transform") == "matrix(0 1 -1 0 0 0)"
  expect tab.texts(css(".fork .south")) == ["vowel"]
    and tab.texts(css(".fork .north")) == ["consonant"]
}

test "a word that collides is refused whole, with the offending letter marked" {
  tab = open_tab("/?sheet=drake-1")
  play(tab, "paper flame")
  expect played_letters(tab) == "paper" and tab.value("Your word") == "flame"
  expect letters(tab, ".tiles .offending") == "a" and letters(tab, ".tiles .unreached") == "me"
  expect letters(tab, "#board .clash") == "a"
  expect tab.attribute(css("#board .clash"), "transform") == "translate(200 200) rotate(0)"
  expect advice(tab) == "Refused. The A would land on a corner that holds E."

  tab.type("Your word", "fleet")
  expect tab.count(css(".offending, #board .clash")) == 0
  expect letters(tab, ".tiles .on-scale") == "e"
  tab.click("Fold")
  expect played_letters(tab) == "paperfleet" and letters(tab, "#board .scale") == "e"
}

test "a word that isn't listed is refused, and Escape clears it" {
  tab = open_tab("/?sheet=drake-1")
  play(tab, "baba")
  expect played_letters(tab) == "" and advice(tab) == "Refused. BABA isn't in the word list."
  tab.press("escape")
  expect tab.value("Your word") == ""
    and advice(tab) == "Steer through every pearl, in as few words as you can."
}

test "everyday words are taken, with their endings" {
  (word, size) = each(("man", 3), ("lads", 4), ("birth", 5), ("rigged", 6), ("national", 8))
  tab = open_tab("/?sheet=doodle")
  play(tab, word)
  expect played_letters(tab) == word and score(tab)[0] == "{size}"
}

test "less common words are taken too" {
  word = each("tern", "terns", "banal", "atoning", "cameos")
  tab = open_tab("/?sheet=doodle")
  play(tab, word)
  expect played_letters(tab) == word
}

test "a misspelled ending is refused, and so is an everyday word that collides" {
  tab = open_tab("/?sheet=doodle")
  play(tab, "riged")
  expect advice(tab) == "Refused. RIGED isn't in the word list."
  play(tab, "government")
  expect played_letters(tab) == "" and letters(tab, ".tiles .offending") == "t"
  expect advice(tab) == "Refused. The T would land on a corner that holds O."
}

test "a word's first letter is marked too, whether it meets a letter or the tail" {
  (played, corner) = each(("ants", "100 0"), ("dry", "0 0"))
  tab = open_tab("/?sheet=doodle")
  play(tab, "{played} cat")
  expect played_letters(tab) == played
  expect letters(tab, ".tiles .offending") == "c" and letters(tab, ".tiles .unreached") == "at"
  expect letters(tab, "#board .clash") == "c"
  expect tab.attribute(css("#board .clash"), "transform") == "translate({corner}) rotate(0)"
}

test "a letter that's typed elsewhere on the page goes to the field" {
  tab = open_tab("/?sheet=drake-1")
  tab.focus("Fold")
  tab.press("p")
  expect tab.is_focused("Your word") and tab.value("Your word") == "p"
}

test "a dragon that's boxed in is told so" {
  tab = open_tab("/?sheet=drake-1")
  play(tab, "dry")
  expect advice(tab) == "No word fits from here. Undo to back out."
}
