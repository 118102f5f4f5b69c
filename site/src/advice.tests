const pearls: List<Corner> = [Corner { x: 1, y: 0 }, Corner { x: 2, y: 0 }, Corner { x: 9, y: 9 }]

fn said(words: [Text], draft: Str, was_entered: Bool = false) -> Text {
  dragon = Dragon.from_words(words)
  expect dragon.words == words
  advise(dragon, pearls, draft, was_entered).text
}

test "a word that fits is told what it wins, and a pearl that's passed twice counts once" {
  expect said([], "extreme") == "It wins 2 pearls and 1 scale! Press Enter to fold it in."
  expect said([], "cat") == "It wins 1 pearl! Press Enter to fold it in."
  expect said(["cat"], "ape") == "It fits. Press Enter to fold it in."
}

test "a word isn't credited with the scales that came before it" {
  expect said(["extreme"], "banana") == "It fits. Press Enter to fold it in."
  expect said(["extreme", "banana", "paper"], "fleet")
    == "It wins 1 scale! Press Enter to fold it in."
}

test "a collision names both letters, or the tail" {
  expect said([], "angle") == "The E would land on a corner that holds A."
  expect said([], "straw", was_entered: true) == "Refused. The A would run into the tail."
}

test "the start of a word isn't called wrong until it's entered" {
  expect said([], "drago") == "It fits so far, but it isn't a word yet."
  expect said([], "drago", was_entered: true) == "Refused. DRAGO isn't in the word list."
  expect said([], "dragoz") == "DRAGOZ isn't in the word list."
}

test "an occupied corner ahead says how the next word has to start" {
  expect said(["ants"], "") == "The next corner holds A, so start with that, and earn a scale."
}

test "a head that faces the tail is boxed in" {
  expect said(["dry"], "") == "No word fits from here. Undo to back out."
}

expect [3, 5, 6].map(words => against_par(words, 5))
  == ["2 under par", "right on par", "1 over par"]
