import test_tabs { open_tab }
import unicode
import ./helpers { advice, play, played_letters, played_words }
import ./lexicon { all_words }

with test_tabs

// So no word is too long to type, and a longer draft is never cut down to a word and played.
expect all_words().all(word => word.size < longest_draft)

test "capitals are accepted, and other characters are dropped" {
  tab = open_tab("/?sheet=drake-1")
  tab.type("Your word", "Pa-p3ør!")
  expect tab.value("Your word") == "papr"
}

test "an accent doesn't change the word" {
  tab = open_tab("/?sheet=doodle")
  (text, played, left) =
    each(("PURÉE ", "puree", ""), ("naïve ", "naive", ""), ("CAFÉ", "", "cafe"))
  each(tab.type("Your word", text), tab.paste("Your word", text))
  expect played_letters(tab) == played and tab.value("Your word") == left
}

// Unicode says what each letter is without its accent. It may come as one character or as two.
test "each accented Latin-1 letter is read as its plain one, and the rest are still dropped" {
  set_time_limit(120s)
  tab = open_tab("/?sheet=doodle")
  for some_letters in ["àáâãäåçèéêëìíî", "ïñòóôõöùúûüýÿ"] {
    plain = unicode.nfd(some_letters).bytes.filter(it => it is 'a'..='z').utf8_lossy()
    expect plain.size == some_letters.char_count()
    for text in [some_letters, unicode.upper(some_letters), unicode.nfd(some_letters)] {
      tab.type("Your word", "")
      tab.paste("Your word", text)
      expect tab.value("Your word") == plain
    }
  }

  tab.type("Your word", "aæÆðÐøØþÞßœšŠāığ×÷\u{212a}\u{212b}z")
  expect tab.value("Your word") == "az"
}

test "an accented letter does what a plain one does, wherever the focus and the caret are" {
  tab = open_tab("/?sheet=doodle")
  key = each("e", "é", "É")
  tab.focus("Fold")
  tab.press(key)
  expect tab.is_focused("Your word") and tab.value("Your word") == "e"
  tab.type("Your word", "pe")
  for it in ["left", key, "r"] { tab.press(it) }
  expect tab.value("Your word") == "pere"
}

test "every letter can be typed, and so can the longest word" {
  tab = open_tab("/?sheet=doodle")
  for half in ["abcdefghijklm", "nopqrstuvwxyz"] {
    tab.type("Your word", half.upper_ascii())
    expect tab.value("Your word") == half
  }

  play(tab, "responsibilities")
  expect played_letters(tab) == "responsibilities"
}

test "spaces play a phrase, up to its first refused word" {
  tab = open_tab("/?sheet=drake-1")
  tab.paste("Your word", " paper  tiger flame cat")
  expect played_letters(tab) == "papertiger" and tab.value("Your word") == "flame"
}

test "any kind of space parts the words of a pasted phrase" {
  tab = open_tab("/?sheet=doodle")
  tab.paste("Your word", "car\tpet\u{a0}a\u{2009}way\u{3000}")
  expect played_words(tab) == "car pet a way"
}

test "a space plays the whole word after a slip in its middle is mended" {
  tab = open_tab("/?sheet=doodle")
  tab.type("Your word", "draon")
  for key in ["left", "left", "g", "space"] { tab.press(key) }
  expect played_letters(tab) == "dragon" and tab.value("Your word") == ""
}

// A phone's keyboard may put its space in with no key event, as a paste does.
type Spacing = pressed | pasted | over_selection

test "a space does just what Enter does, from any place in the word" {
  set_time_limit(5m)
  (tab, twin) = (open_tab("/?sheet=doodle"), open_tab("/?sheet=doodle", browser: "twin"))

  // These fit, collide and aren't listed, and each begins with a shorter word.
  word = each("and", "angle", "anx")
  for way in Spacing.all {
    for back in 0..=word.size {
      tab.type("Your word", word)
      for _ in 0..back {
        tab.press(if way == :over_selection { "shift+left" } else { "left" })
      }

      if way == :pasted { tab.paste("Your word", " ") } else { tab.press("space") }
      play(twin, word)
      expect played_letters(tab) == played_letters(twin) and advice(tab) == advice(twin)
      expect tab.value("Your word") == twin.value("Your word")
      for shown in [tab, twin] {
        if shown.is_enabled("Undo") { shown.click("Undo") }
      }
    }
  }
}
