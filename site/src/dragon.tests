fn letters(dragon: Dragon) -> List<u8> { dragon.strip.folds.map(fold => fold.letter) }

test "each word goes on from the end of the last" {
  dragon = Dragon.from_words(["paper", "tiger"])
  expect dragon.words == ["paper", "tiger"]
  expect letters(dragon) == "papertiger".bytes
}

test "a word that collides is refused whole, at its offending letter" {
  var dragon = Dragon.from_words(["paper"])

  // The R, F and L are three right turns, which bring the A back to the E of "paper".
  expect dragon.add("flame") == some(:collides(2))
  expect dragon == Dragon.from_words(["paper"])
}

test "a scale can be earned across two words" {
  var dragon = Dragon.from_words(["paper"])
  expect dragon.add("fleet") is none
  expect dragon.strip.scales() == 1
}

test "a word that isn't listed is refused" {
  var dragon = Dragon()
  expect dragon.add(each("", "baba", "Paper", "a a")) == some(:unlisted)
  expect dragon == Dragon()
}

test "a trial shows the letters that fit" {
  trial = Dragon.from_words(["paper"]).try_out("flam")
  expect trial.refusal == some(:collides(2))
  expect trial.strip.folds.map(fold => fold.letter) == "paperfl".bytes
}

test "regrowing a dragon stops at the first word that's refused" {
  expect Dragon.from_words(["paper", each("flame", "qqq"), "tiger"]).words == ["paper"]
}

fn swapped(words: [Text], index: Size, word: Str) -> (SwapRefusal?, Dragon) {
  var dragon = Dragon.from_words(words)
  refusal = dragon.swap(index, word)
  (refusal, dragon)
}

test "a swap gives the dragon that would have grown from the new word" {
  expect swapped(["paper", "tiger"], 0, "lemon") == (none, Dragon.from_words(["lemon", "tiger"]))
  expect swapped(["cat", "dog", "cat"], 2, "hen")
    == (none, Dragon.from_words(["cat", "dog", "hen"]))
}

test "a swap is refused for a word that isn't listed, whatever its shape" {
  expect swapped(["paper"], 0, each("bobob", "qq", ""))
    == (some(:unlisted), Dragon.from_words(["paper"]))
}

test "a swap is refused for a word that's longer, shorter, or has its vowels elsewhere" {
  expect swapped(["paper"], 0, each("papers", "cape", "apple", "daddy"))
    == (some(:other_shape), Dragon.from_words(["paper"]))
}

test "a swap has to keep a letter that it shares with an earlier or a later word" {
  words: List<Text> = ["paper", "fleet"]
  dragon = Dragon.from_words(words)
  expect swapped(words, 0, "lemon") == (some(:collides(Mismatch { at: 3, held: 'e' })), dragon)
  expect swapped(words, 1, "float") == (some(:collides(Mismatch { at: 2, held: 'e' })), dragon)
  expect swapped(words, 0, "camel") == (none, Dragon.from_words(["camel", "fleet"]))
}

test "a scale inside one word may change its letter, but only on both visits" {
  expect swapped(["emblem"], 0, "unplug") == (none, Dragon.from_words(["unplug"]))
  expect swapped(["alpha"], 0, "angle").0 == some(:collides(Mismatch { at: 4, held: 'a' }))
}
