import json
import test_tabs { BrowserTab, css, open_tab }
import ./helpers {
  damage_notice, open_with, play, played_letters, saved_text, says_damaged, says_unsaved, score,
  store, text_set_aside, title,
}
import ./puzzle { Puzzle }
import ./round { Round }

fn game_of(text: Str) -> Progress {
  json.try_decode<Progress>(text) else panic("expected a game")
}

const games: List<(Text, Progress)> = [
  ("elder-2", game_of(`{"words":["paper","tiger"],"fewest_words":11}`)),
  ("doodle", game_of(`{"words":["doodle","sheets","a","words"]}`)),
  ("daily-2027-03-01", game_of(`{"fewest_words":5}`)),
  (
    "hatchling-1",
    game_of(
      `{"fewest_words":2,"given":["dreamer"],`
        + `"best_solve":{"words":["dreamer","breakfast"],"is_helped":true,"at_ms":7}}`
    ),
  ),
  ("hatchling-9999", game_of(`{"words":["a"]}`)),
]

fn entry(game: (Text, Progress)) -> Text { "{json.quote(game.0)}:{json.encode(game.1)}" }

fn text_of(entries: [Text]) -> Text {
  `{"sheets":{` + entries.join(",") + `},"last_played":"doodle"}`
}

// So the tests here damage the text that the page really writes.
expect text_of(games.map(entry))
  == json.encode(Notebook { sheets: Map.of(games, game => game), last_played: "doodle" })

const scraps = [
  "\{",
  "}",
  "[",
  "]",
  "\"",
  ":",
  ",",
  "\\",
  " ",
  "7",
  "null",
  "é",
  "\"words\":",
  "\{}",
]

type Position = Int where 0 <= it < games.size
type Scrap = Int where 0 <= it < scraps.size

test "whatever befalls one entry, every other sheet is as it was" (
  victim: Position,
  from: u8,
  size: u8,
  junk: List<Scrap>,
) {
  var entries = games.map(entry)
  whole = copy entries[victim]
  start = Int(from) % (whole.size + 1)
  end = min(start + size, whole.size)
  entries[victim] = whole[..start] + junk.map(i => scraps[i]).join("") + whole[end..]
  found = salvage(text_of(entries))
  for i, (key, progress) in games {
    if i != victim { expect found.sheets.get(key) == progress }
  }

  expect found.last_played == "doodle"
}

test "text that's cut off anywhere keeps just the entries before the cut" {
  text = text_of(games.map(entry))
  kept = text.first_bytes(each(0..text.size))
  expect salvage(kept).sheets == Map.of(games.filter(it => kept.contains(entry(it))), it => it)
}

test "an entry of the wrong shape is left out whole, however the text is spaced" {
  wrong = each(
    "7",
    "null",
    `"cat"`,
    `[{"words":["cat"]}]`,
    `{"words":7,"fewest_words":3}`,
    `{"words":["cat",7]}`,
    `{"words":{"words":["cat"]}}`,
    `{"words":["cat"],"fewest_words":"3"}`,
  )
  text = text_of([`"drake-1":` + wrong] + games.map(entry))
  found = salvage(each(text, json.pretty(text)))
  expect found.sheets == Map.of(games, game => game) and found.last_played == "doodle"
}

test "a field from a later version, or a damaged last_played, costs no game" {
  found = salvage(`{"last_played":7,"sheets":{"doodle":{"pen":{"ink":1},"words":["cat"]}}}`)
  expect found.sheets.keys() == ["doodle"] and found.progress(:doodle).words == ["cat"]
}

const solved = game_of(
  `{"words":["bleaker","find","abide"],"fewest_words":3,`
    + `"best_solve":{"words":["bleaker","find","abide"],"is_helped":false,"at_ms":7}}`
)

// The dragon and the Best that a player would find on the sheet.
fn as_opened(game: Progress, puzzle: Puzzle?) -> (List<Text>, Text?) {
  (Round(puzzle, game.words).dragon.words, game.best(puzzle)?.in_words())
}

test "a slip anywhere in the text is noticed if it costs anything, and costs no other game" {
  set_time_limit(120s)
  begun = game_of(`{"words":["paper","tiger"],"fewest_words":9}`)
  played = games[1..3] + [("elder-2", begun), ("hatchling-1", solved)]
  text = text_of(played.map(entry))
  puzzles = played.map(game => Sheet.from_key(game.0)?.puzzle())

  // None of these makes another word, count or sheet, which nothing could notice.
  slip = each("q", "-", " ", "\"", "}")
  for at in 0..text.size {
    damaged = text[..at] + slip + text[at + 1..]
    whole = read_whole(damaged)
    found = whole else salvage(damaged)
    for i, (key, game) in played {
      if whole is none and not damaged.contains(entry(played[i])) { continue }
      kept = found.sheets.get(key) else Progress()
      expect as_opened(kept, puzzles[i]) == as_opened(game, puzzles[i])
    }

    // Once that's saved, there's no more notice.
    expect read_whole(json.encode(found)) == found
  }
}

test "a null, a lost member or a stray key is damage" {
  text = each(
    `{"last_played":"doodle"}`,
    `{"sheets":null}`,
    text_of([`"doodle":{"words":null}`]),
    text_of([entry(("drake-01", solved))]),
    text_of([entry(("hatchling-1", solved)).replace(`"fewest_words":3,`, "")]),
  )
  expect read_whole(text) is none
}

test "words after the last pearl aren't damage, even if they couldn't be played" {
  game =
    game_of(`{"words":["bleaker","find","abide","` + each("banana", "zzz") + `"],"fewest_words":3}`)
  expect read_whole(text_of([entry(("hatchling-1", game))])) is not none
}

test "a solved game outlasts another that damage has given its key" {
  (own, stray) = (entry(("hatchling-1", solved)), entry(("hatchling-1", games[0].1)))
  text = text_of(each([own, stray], [stray, own]))
  expect read_whole(text) is none and salvage(text).sheets.get("hatchling-1") == solved
}

// The rest are about what the page says and keeps when its saved text is damaged.

const one_damaged = `{"sheets":{"elder-2":{"words":["paper","tiger"],"fewest_words":11},`
  + `"doodle":{"words":7}},"last_played":"elder-2"}`

test "a damaged entry costs only its own sheet, and the player is told" with test_tabs {
  tab = open_with(one_damaged)
  expect title(tab) == "Elder 2 Best: 11 words" and played_letters(tab) == "papertiger"
  expect says_damaged(tab)
  tab.click("Doodle")
  expect played_letters(tab) == ""
  play(tab, "cat")
  tab.reload()
  expect played_letters(tab) == "cat" and not says_damaged(tab)
  expect text_set_aside(tab) == one_damaged
  tab.visit("/?sheet=elder-2")
  expect title(tab) == "Elder 2 Best: 11 words" and played_letters(tab) == "papertiger"
}

test "the player is told too when no game can be read, but not on a first visit" with test_tabs {
  expect not says_damaged(open_tab("/"))
  saved = each(`{"sheets":{"elder-2":{"wor`, "")
  tab = open_with(saved)
  expect title(tab) == "Hatchling 1" and played_letters(tab) == "" and says_damaged(tab)
  play(tab, "cat")
  expect text_set_aside(tab) == saved
}

test "damage is set aside by the first save that works, and costs no more for one that fails"
    with test_tabs {
  tab = open_with(one_damaged)
  tab.click("Doodle")
  tab.set_storage_full(true)
  play(tab, "paper")
  expect says_unsaved(tab) and saved_text(tab) == one_damaged
  tab.set_storage_full(false)
  play(tab, "tiger")
  tab.reload()
  expect played_letters(tab) == "papertiger"
  expect text_set_aside(tab) == one_damaged
  tab.visit("/?sheet=elder-2")
  expect title(tab) == "Elder 2 Best: 11 words" and played_letters(tab) == "papertiger"
}

test "a tab that's open when the text is damaged saves the games that it knew, with the rest"
    with test_tabs {
  set_time_limit(120s)
  tab = open_tab("/?sheet=doodle")
  play(tab, "paper")
  tab.click("Drake")
  if each(false, true) {
    tab.set_storage_full(true)
    play(tab, "paper")
    tab.click("Undo")
    tab.set_storage_full(false)
  }

  cut_off = one_damaged.first_bytes(one_damaged.size - 30)
  store(tab, cut_off, is_heard: each(true, false))
  play(tab, "cat")
  expect tab.texts(css("body")).join("").split_text(damage_notice).list().size == 2
  expect text_set_aside(tab) == cut_off
  for (key, letters) in [("drake-1", "cat"), ("doodle", "paper"), ("elder-2", "papertiger")] {
    tab.visit("/?sheet={key}")
    expect played_letters(tab) == letters
  }
}

// Returns the damaged text, with Doodle open.
fn damage_two_games(tab: BrowserTab, was: Str, now: Str) -> Text {
  play(tab, "bleaker find abide")
  tab.click("Doodle")
  play(tab, "paper tiger lemon")
  damaged = saved_text(tab)?.replace(was, now) else panic("expected a save")
  store(tab, damaged, is_heard: false)
  tab.reload()
  damaged
}

test "damage that's still JSON is reported and set aside, and costs no intact game" with test_tabs {
  set_time_limit(120s)
  (was, now, left) = each(
    ("tiger", "tigxr", "paper"),
    ("sheets", "sheetz", "papertigerlemon"),
    (`"doodle":{"words"`, `"doodle":{"wordz"`, ""),
  )
  tab = open_tab("/")
  damaged = damage_two_games(tab, was, now)
  expect played_letters(tab) == left and says_damaged(tab)
  play(tab, "cat")
  expect text_set_aside(tab) == damaged
  tab.reload()
  expect played_letters(tab) == "{left}cat" and not says_damaged(tab)
  tab.visit("/?sheet=hatchling-1")
  expect title(tab) == "Hatchling 1 Best: 3 words, 0 scales"
  expect played_letters(tab) == "bleakerfindabide"
}

test "damage to several sheets, or to a Best's dragon, goes in one copy before any is saved over"
    with test_tabs {
  set_time_limit(120s)
  tab = open_tab("/")
  damaged = damage_two_games(tab, `er","`, `xr","`)
  expect played_letters(tab) == "" and says_damaged(tab)

  // The mended text is shorter, so there would be room for it alone.
  tab.set_storage_full(true)
  play(tab, "a")
  expect says_unsaved(tab) and saved_text(tab) == damaged
  tab.set_storage_full(false)
  play(tab, "cat")
  tab.visit("/?sheet=hatchling-1")
  expect title(tab) == "Hatchling 1 Best: 3 words" and not says_damaged(tab)
  play(tab, "cat")
  expect text_set_aside(tab) == damaged
}

test "a tab that's open when a dragon is cut short keeps all of it" with test_tabs {
  set_time_limit(120s)
  tab = open_tab("/?sheet=doodle")
  play(tab, "paper tiger lemon")
  damaged = saved_text(tab)?.replace(each("tiger", "words"), "zzz")
  store(tab, damaged, is_heard: each(true, false))
  tab.click("Drake")
  play(tab, "cat")
  expect says_damaged(tab) and text_set_aside(tab) == damaged
  tab.visit("/?sheet=doodle")
  expect played_letters(tab) == "papertigerlemon"
}

test "a count below one is no Best" with test_tabs {
  set_time_limit(120s)
  tab = open_with(`{"sheets":{"hatchling-1":{"words":[],"fewest_words":` + each("-3", "0") + "}}}")
  expect title(tab) == "Hatchling 1" and says_damaged(tab)
  tab.click("Album")
  expect tab.has_text(css(".album"), "Your album is empty.")
  tab.click("Close")
  play(tab, "bleaker find abide")
  expect tab.is_visible("This is your best")
}

test "a solved dragon whose count is below one is solved, but has no Best" with test_tabs {
  set_time_limit(120s)
  game = `{"words":["bleaker","find","abide"],"fewest_words":-3}`
  tab = open_with(`{"sheets":{"hatchling-1":` + game + "}}")
  expect tab.is_visible("Every pearl!") and says_damaged(tab) and title(tab) == "Hatchling 1"
  expect tab.count(css(".standing")) == 0
  tab.click("Album")
  expect tab.texts(css(".keepsake small")) == ["4 of 4 pearls"]
  expect tab.texts(css(".album hgroup p"))[0] == "0 solved, 0 under par"
  tab.click("Close")
  tab.click("Undo")
  play(tab, "abide")
  expect title(tab) == "Hatchling 1 Best: 3 words, 0 scales" and tab.count(css(".standing")) == 1
}

test "a game under a key with a leading zero is damage, and belongs to no sheet" with test_tabs {
  set_time_limit(120s)
  tab = open_with(`{"sheets":{"drake-01":{"words":["verb"]},"doodle":{"words":["cat"]}}}`)
  expect says_damaged(tab)
  tab.click("Drake")
  expect title(tab) == "Drake 1" and played_letters(tab) == ""
  tab.click("Doodle")
  expect played_letters(tab) == "cat"
  tab.click("Album")
  expect tab.has_text(css(".album"), "Your album is empty.")
}

test "a count of one or more is a Best, and isn't damage" with test_tabs {
  (count, best) = each(("1", "1 word"), ("2", "2 words"))
  tab = open_with(`{"sheets":{"hatchling-1":{"words":[],"fewest_words":` + count + "}}}")
  expect title(tab) == "Hatchling 1 Best: {best}" and not says_damaged(tab)
}

test "saved words that break the rules are left off" with test_tabs {
  tab = open_with(`{"sheets":{"hatchling-1":{"words":["paper","flame","cat"]}}}`)
  expect played_letters(tab) == "paper" and says_damaged(tab)
}

test "saved words after the last pearl are left off, so one Undo opens the puzzle again"
    with test_tabs {
  saved = `{"sheets":{"hatchling-1":{"words":["dreamer","find","unite","banana"]}}}`
  tab = open_with(saved)
  expect score(tab) == ["4 of 4", "3 par 3", "0"]
  expect not says_damaged(tab)
  tab.click("Undo")
  expect played_letters(tab) == "dreamerfind" and tab.is_visible("Your word")
}
