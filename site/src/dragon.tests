fn letters(dragon: Dragon) -> List<u8> { dragon.strip.folds.map(fold => fold.letter) }

test "each word goes on from the end of the last" {
  dragon = Dragon.from_words(["paper", "tiger"])
  expect dragon.words == ["paper", "tiger"]
  expect letters(dragon) == "papertiger".bytes
}

test "a word that collides is refused whole, at its offending letter" {
  var dragon = Dragon.from_words(["paper"])

  // The R, F and L are three right turns, which bring the A back to the E of "paper".
  expect dragon.add("flame") == some(:collides(2))
  expect dragon == Dragon.from_words(["paper"])
}

test "a scale can be earned across two words" {
  var dragon = Dragon.from_words(["paper"])
  expect dragon.add("fleet") is none
  expect dragon.strip.scales() == 1
}

test "a word that isn't listed is refused" {
  var dragon = Dragon()
  expect dragon.add(each("", "baba", "Paper", "a a")) == some(:unlisted)
  expect dragon == Dragon()
}

test "a trial shows the letters that fit" {
  trial = Dragon.from_words(["paper"]).try_out("flam")
  expect trial.refusal == some(:collides(2))
  expect trial.strip.folds.map(fold => fold.letter) == "paperfl".bytes
}

test "regrowing a dragon stops at the first word that's refused" {
  expect Dragon.from_words(["paper", each("flame", "qqq"), "tiger"]).words == ["paper"]
}
