import json
import ./best { Solve }
import ./puzzle { Puzzle }
import ./round { Round }

const games: List<(Text, Progress)> = [
  ("elder-2", Progress { words: ["paper", "tiger"], fewest_words: 11 }),
  ("doodle", Progress { words: ["doodle", "sheets", "a", "words"] }),
  ("daily-2027-03-01", Progress { fewest_words: 5 }),
  (
    "hatchling-1",
    Progress {
      fewest_words: 2,
      best_solve: Solve { words: ["dreamer", "breakfast"], is_helped: true, at_ms: 7 },
      given: ["dreamer"],
    },
  ),
  ("hatchling-9999", Progress { words: ["a"] }),
]

fn entry(game: (Text, Progress)) -> Text { "{json.quote(game.0)}:{json.encode(game.1)}" }

fn text_of(entries: [Text]) -> Text {
  `{"sheets":{` + entries.join(",") + `},"last_played":"doodle"}`
}

// So the tests here damage the text that the page really writes.
expect text_of(games.map(entry))
  == json.encode(Notebook { sheets: Map.of(games, game => game), last_played: "doodle" })

const scraps = [
  "\{",
  "}",
  "[",
  "]",
  "\"",
  ":",
  ",",
  "\\",
  " ",
  "7",
  "null",
  "é",
  "\"words\":",
  "\{}",
]

type Position = Int where 0 <= it < games.size
type Scrap = Int where 0 <= it < scraps.size

test "whatever befalls one entry, every other sheet is as it was" (
  victim: Position,
  from: u8,
  size: u8,
  junk: List<Scrap>,
) {
  var entries = games.map(entry)
  whole = copy entries[victim]
  start = Int(from) % (whole.size + 1)
  end = min(start + size, whole.size)
  entries[victim] = whole[..start] + junk.map(i => scraps[i]).join("") + whole[end..]
  found = salvage(text_of(entries))
  for i, (key, progress) in games {
    if i != victim { expect found.sheets.get(key) == progress }
  }

  expect found.last_played == "doodle"
}

test "text that's cut off anywhere keeps just the entries before the cut" {
  text = text_of(games.map(entry))
  kept = text.first_bytes(each(0..text.size))
  expect salvage(kept).sheets == Map.of(games.filter(it => kept.contains(entry(it))), it => it)
}

test "an entry of the wrong shape is left out whole, however the text is spaced" {
  wrong = each(
    "7",
    "null",
    `"cat"`,
    `[{"words":["cat"]}]`,
    `{"words":7,"fewest_words":3}`,
    `{"words":["cat",7]}`,
    `{"words":{"words":["cat"]}}`,
    `{"words":["cat"],"fewest_words":"3"}`,
  )
  text = text_of([`"drake-1":` + wrong] + games.map(entry))
  found = salvage(each(text, json.pretty(text)))
  expect found.sheets == Map.of(games, game => game) and found.last_played == "doodle"
}

test "a field from a later version, or a damaged last_played, costs no game" {
  found = salvage(`{"last_played":7,"sheets":{"doodle":{"pen":{"ink":1},"words":["cat"]}}}`)
  expect found.sheets.keys() == ["doodle"] and found.progress(:doodle).words == ["cat"]
}

const winning_words: List<Text> = ["bleaker", "find", "abide"]

const solved = Progress {
  words: winning_words,
  fewest_words: 3,
  best_solve: Solve { words: winning_words, is_helped: false, at_ms: 7 },
}

// The dragon and the Best that a player would find on the sheet.
fn as_opened(game: Progress, puzzle: Puzzle?) -> (List<Text>, Text?) {
  (Round(puzzle, game.words).dragon.words, game.best(puzzle)?.in_words())
}

test "a slip anywhere in the text is noticed if it costs anything, and costs no other game" {
  set_time_limit(120s)
  begun = Progress { words: ["paper", "tiger"], fewest_words: 9 }
  played = games[1..3] + [("elder-2", begun), ("hatchling-1", solved)]
  text = text_of(played.map(entry))
  puzzles = played.map(game => Sheet.from_key(game.0)?.puzzle())

  // None of these makes another word, count or sheet, which nothing could notice.
  slip = each("q", "-", " ", "\"", "}")
  for at in 0..text.size {
    damaged = text[..at] + slip + text[at + 1..]
    whole = read_whole(damaged)
    found = whole else salvage(damaged)
    for i, (key, game) in played {
      if whole is none and not damaged.contains(entry(played[i])) { continue }
      kept = found.sheets.get(key) else Progress {}
      expect as_opened(kept, puzzles[i]) == as_opened(game, puzzles[i])
    }

    // Once that's saved, there's no more notice.
    expect read_whole(json.encode(found)) == found
  }
}

test "a null, a lost member or a stray key is damage" {
  text = each(
    `{"last_played":"doodle"}`,
    `{"sheets":null}`,
    text_of([`"doodle":{"words":null}`]),
    text_of([entry(("drake-01", solved))]),
    text_of([entry(("hatchling-1", Progress { ..solved, fewest_words: none }))]),
  )
  expect read_whole(text) is none
}

test "words after the last pearl aren't damage, even if they couldn't be played" {
  game = Progress { words: winning_words + [each("banana", "zzz")], fewest_words: 3 }
  expect read_whole(text_of([entry(("hatchling-1", game))])) is not none
}

test "a solved game outlasts another that damage has given its key" {
  (own, stray) = (entry(("hatchling-1", solved)), entry(("hatchling-1", games[0].1)))
  text = text_of(each([own, stray], [stray, own]))
  expect read_whole(text) is none and salvage(text).sheets.get("hatchling-1") == solved
}
