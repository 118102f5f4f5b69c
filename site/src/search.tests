import ./strip { turn_for }

fn offered(played: [Text], draft: Str) -> List<(Text, List<Text>)> {
  suggest(Dragon.from_words(played), draft).map(group => (group.title, group.words))
}

test "the start of a word is completed, shortest first, by the words that fit" {
  // The Y of "dragonfly" would land on its O.
  expect offered([], "drago")[0] == ("Starting with DRAGO", ["dragon", "dragons"])
}

test "a sketch finds words that fold like it" {
  [(title, words)] = offered([], "abbab") else panic("expected one group")
  expect title == "Folding the same way" and words.size == 9
  for word in words {
    expect word.bytes.map(letter => "aeiou".bytes.has(letter)) == [true, false, false, true, false]
  }
}

test "a word that collides is offered others that earn a scale there" {
  [(_, words)] = offered(["paper"], "flame") else panic("expected one group")

  // That path meets the E of "paper", and then its A.
  expect words.size == 8 and words.all(word => word[2] == 'e' and word[4] == 'a')
}

test "nothing is offered to a dragon that's boxed in" {
  expect offered(["dry"], each("", "a")).is_empty()
}

test "every suggestion can be played, and none is offered twice" {
  played = each("a", "paper", "ants", "extreme")
  draft = each("", "a", "ap", "abba")
  words = offered([played], draft).flat_map(group => group.1)
  runs_into_tail = played == "ants" and draft == "abba"
  expect words.is_empty() == runs_into_tail and Set.of(words).size == words.size
  for word in words { expect Dragon.from_words([played, word]).words.size == 2 }
}

test "words that go on past the draft each take a different path" {
  words = offered([], each("", "s", "aa")).last()?.1 else []
  paths = words.filter(word => word.size > 2).map(word => word.bytes.map(turn_for))
  expect paths.size > 1 and Set.of(paths).size == paths.size
}

test "spare places go to the other completions that fit, and none is taken from a new path" {
  (played, draft) = (each("a", "paper", "extreme"), each("s", "pap", "drea", "emit", "cat", "ban"))
  dragon = Dragon.from_words([played])
  fitting = starting_with(draft).filter(word => {
    word != draft and not is_misspelled(word) and dragon.accepts(word)
  })

  words = completions(dragon, draft)
  expect words.size == min(fitting.size, 9) and Set.of(words).size == words.size
  expect words.map(word => word.size) == words.map(word => word.size).sorted()
  paths = Set.of(fitting.map(word => word.bytes.map(turn_for)))
  expect Set.of(words.map(word => word.bytes.map(turn_for))).size == min(paths.size, 9)
}
