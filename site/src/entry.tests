import test_tabs { css, open_tab }
import unicode
import ./helpers { advice, letters, play, played_letters, played_words, score }

with test_tabs

test "a draft is drawn as it's typed, and joins the dragon at Enter" {
  tab = open_tab("/?sheet=drake-1")
  tab.type("Your word", "paper")
  expect letters(tab, "#board .letter.draft") == "paper" and played_letters(tab) == ""
  expect letters(tab, ".tiles .vowel") == "ae"
  tab.press("enter")
  expect letters(tab, "#board .letter.draft") == "" and played_letters(tab) == "paper"
  expect tab.value("Your word") == ""

  // A second Enter has nothing to play.
  tab.press("enter")
  expect played_letters(tab) == "paper"
}

test "each letter is drawn on the corner that it reaches" {
  tab = open_tab("/?sheet=drake-1")
  play(tab, "dragon")
  places = ["100 0", "100 100", "0 100", "0 200", "-100 200", "-100 300"]
  for i, letter in "dragon".chars.list() {
    drawn = tab.attribute(css("#board .letter", text: "{letter}"), "transform")
    expect drawn == "translate({places[i]}) rotate(0)"
  }

  expect tab.attribute(css("#board .neck"), "transform") == "translate(-100 300) rotate(180)"
  expect tab.attribute(css("#board .fork"), "transform") == "translate(-200 300) rotate(0)"

  // The head faces west, so its left is the south.
  expect tab.attribute(css(".fork path.vowel"), "transform") == "matrix(0 1 -1 0 0 0)"
  expect tab.texts(css(".fork .south")) == ["vowel"]
    and tab.texts(css(".fork .north")) == ["consonant"]
}

test "a word that collides is refused whole, with the offending letter marked" {
  tab = open_tab("/?sheet=drake-1")
  play(tab, "paper flame")
  expect played_letters(tab) == "paper" and tab.value("Your word") == "flame"
  expect letters(tab, ".tiles .offending") == "a" and letters(tab, ".tiles .unreached") == "me"
  expect letters(tab, "#board .clash") == "a"
  expect tab.attribute(css("#board .clash"), "transform") == "translate(200 200) rotate(0)"
  expect advice(tab) == "Refused. The A would land on a corner that holds E."

  tab.type("Your word", "fleet")
  expect tab.count(css(".offending, #board .clash")) == 0
  expect letters(tab, ".tiles .on-scale") == "e"
  tab.click("Fold")
  expect played_letters(tab) == "paperfleet" and letters(tab, "#board .scale") == "e"
}

test "a word that isn't listed is refused, and Escape clears it" {
  tab = open_tab("/?sheet=drake-1")
  play(tab, "baba")
  expect played_letters(tab) == "" and advice(tab) == "Refused. BABA isn't in the word list."
  tab.press("escape")
  expect tab.value("Your word") == ""
    and advice(tab) == "Steer through every pearl, in as few words as you can."
}

test "everyday words are taken, with their endings" {
  (word, size) = each(("man", 3), ("lads", 4), ("birth", 5), ("rigged", 6), ("national", 8))
  tab = open_tab("/?sheet=doodle")
  play(tab, word)
  expect played_letters(tab) == word and score(tab)[0] == "{size}"
}

test "less common words are taken too" {
  word = each("tern", "terns", "banal", "atoning", "cameos")
  tab = open_tab("/?sheet=doodle")
  play(tab, word)
  expect played_letters(tab) == word
}

test "a misspelled ending is refused, and so is an everyday word that collides" {
  tab = open_tab("/?sheet=doodle")
  play(tab, "riged")
  expect advice(tab) == "Refused. RIGED isn't in the word list."
  play(tab, "government")
  expect played_letters(tab) == "" and letters(tab, ".tiles .offending") == "t"
  expect advice(tab) == "Refused. The T would land on a corner that holds O."
}

test "capitals are accepted, and other characters are dropped" {
  tab = open_tab("/?sheet=drake-1")
  tab.type("Your word", "Pa-p3ør!")
  expect tab.value("Your word") == "papr"
}

test "an accent doesn't change the word" {
  tab = open_tab("/?sheet=doodle")
  (text, played, left) =
    each(("PURÉE ", "puree", ""), ("naïve ", "naive", ""), ("CAFÉ", "", "cafe"))
  each(tab.type("Your word", text), tab.paste("Your word", text))
  expect played_letters(tab) == played and tab.value("Your word") == left
}

// Unicode says what each letter is without its accent. It may come as one character or as two.
test "each accented Latin-1 letter is read as its plain one, and the rest are still dropped" {
  set_time_limit(120s)
  tab = open_tab("/?sheet=doodle")
  for some_letters in ["àáâãäåçèéêëìíî", "ïñòóôõöùúûüýÿ"] {
    plain = unicode.nfd(some_letters).bytes.filter(it => it is 'a'..='z').utf8_lossy()
    expect plain.size == some_letters.char_count()
    for text in [some_letters, unicode.upper(some_letters), unicode.nfd(some_letters)] {
      tab.type("Your word", "")
      tab.paste("Your word", text)
      expect tab.value("Your word") == plain
    }
  }

  tab.type("Your word", "aæÆðÐøØþÞßœšŠāığ×÷\u{212a}\u{212b}z")
  expect tab.value("Your word") == "az"
}

test "an accented letter does what a plain one does, wherever the focus and the caret are" {
  tab = open_tab("/?sheet=doodle")
  key = each("e", "é", "É")
  tab.focus("Fold")
  tab.press(key)
  expect tab.is_focused("Your word") and tab.value("Your word") == "e"
  tab.type("Your word", "pe")
  for it in ["left", key, "r"] { tab.press(it) }
  expect tab.value("Your word") == "pere"
}

test "every letter can be typed, and so can the longest word" {
  tab = open_tab("/?sheet=doodle")
  for half in ["abcdefghijklm", "nopqrstuvwxyz"] {
    tab.type("Your word", half.upper_ascii())
    expect tab.value("Your word") == half
  }

  play(tab, "responsibilities")
  expect played_letters(tab) == "responsibilities"
}

test "a word's first letter is marked too, whether it meets a letter or the tail" {
  (played, corner) = each(("ants", "100 0"), ("dry", "0 0"))
  tab = open_tab("/?sheet=doodle")
  play(tab, "{played} cat")
  expect played_letters(tab) == played
  expect letters(tab, ".tiles .offending") == "c" and letters(tab, ".tiles .unreached") == "at"
  expect letters(tab, "#board .clash") == "c"
  expect tab.attribute(css("#board .clash"), "transform") == "translate({corner}) rotate(0)"
}

test "spaces play a phrase, up to its first refused word" {
  tab = open_tab("/?sheet=drake-1")
  tab.paste("Your word", " paper  tiger flame cat")
  expect played_letters(tab) == "papertiger" and tab.value("Your word") == "flame"
}

test "any kind of space parts the words of a pasted phrase" {
  tab = open_tab("/?sheet=doodle")
  tab.paste("Your word", "car\tpet\u{a0}a\u{2009}way\u{3000}")
  expect played_words(tab) == "car pet a way"
}

test "a space plays the whole word after a slip in its middle is mended" {
  tab = open_tab("/?sheet=doodle")
  tab.type("Your word", "draon")
  for key in ["left", "left", "g", "space"] { tab.press(key) }
  expect played_letters(tab) == "dragon" and tab.value("Your word") == ""
}

// A phone's keyboard may put its space in with no key event, as a paste does.
type Spacing = pressed | pasted | over_selection

test "a space does just what Enter does, from any place in the word" {
  set_time_limit(5m)
  (tab, twin) = (open_tab("/?sheet=doodle"), open_tab("/?sheet=doodle", browser: "twin"))

  // These fit, collide and aren't listed, and each begins with a shorter word.
  word = each("and", "angle", "anx")
  for way in Spacing.all {
    for back in 0..=word.size {
      tab.type("Your word", word)
      for _ in 0..back {
        tab.press(if way == :over_selection { "shift+left" } else { "left" })
      }

      if way == :pasted { tab.paste("Your word", " ") } else { tab.press("space") }
      play(twin, word)
      expect played_letters(tab) == played_letters(twin) and advice(tab) == advice(twin)
      expect tab.value("Your word") == twin.value("Your word")
      for shown in [tab, twin] {
        if shown.is_enabled("Undo") { shown.click("Undo") }
      }
    }
  }
}

test "a letter that's typed elsewhere on the page goes to the field" {
  tab = open_tab("/?sheet=drake-1")
  tab.focus("Fold")
  tab.press("p")
  expect tab.is_focused("Your word") and tab.value("Your word") == "p"
}

test "a dragon that's boxed in is told so" {
  tab = open_tab("/?sheet=drake-1")
  play(tab, "dry")
  expect advice(tab) == "No word fits from here. Undo to back out."
}
