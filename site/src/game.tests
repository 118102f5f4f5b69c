import random
import test_tabs { css, open_tab }
import ./folding_model { follow }
import ./helpers { letters, play, played_letters, score, start_over, title }

with test_tabs

const route = "verb equip kiosk notice justify"

test "gathering the last pearl ends the puzzle, and Undo opens it again" {
  tab = open_tab("/?sheet=drake-1")
  tab.paste("Your word", "{route} cat dog")

  // The O of "notice" lands on the O of "kiosk".
  expect score(tab) == ["7 of 7", "5 par 5", "1"]
  expect tab.is_visible("You took 5 words, which is right on par.")
  expect tab.count(css("#word, #board .draft")) == 0

  tab.click("Undo")
  expect not tab.is_visible("Every pearl!") and tab.is_visible("Your word")
  expect played_letters(tab) == "verbequipkiosknotice"
}

test "Undo gives back a word's pearls and scales, and clears a refused draft" {
  tab = open_tab("/?sheet=drake-1")
  expect tab.is_disabled("Undo")
  play(tab, "paper fleet baba")
  tab.click("Undo")
  expect score(tab) == ["1 of 7", "1 par 5", "0"] and tab.value("Your word") == ""
  tab.click("Undo")
  expect score(tab) == ["0 of 7", "0 par 5", "0"] and tab.is_disabled("Undo")
}

test "starting over asks first" {
  tab = open_tab("/?sheet=drake-1")
  play(tab, "paper tiger")
  tab.click("Start over")
  tab.click("Cancel")
  expect played_letters(tab) == "papertiger"
  start_over(tab)
  expect played_letters(tab) == ""
}

test "starting over unfolds every word, and gives back every scale" {
  tab = open_tab("/?sheet=doodle")
  play(tab, "extreme banana paper fleet")
  expect score(tab) == ["23", "4", "2"]
  start_over(tab)
  expect score(tab) == ["0", "0", "0"]
}

test "going Back withdraws the question, so it can't unfold another sheet" {
  tab = open_tab("/")
  play(tab, "paper")
  tab.click("Doodle")
  play(tab, "cat")
  tab.click("Start over")
  expect tab.is_visible("Unfold it")
  tab.back()
  expect not tab.is_visible("Unfold it") and played_letters(tab) == "paper"
  tab.forward()
  expect played_letters(tab) == "cat"
}

test "a doodle has no pearls, and never ends" {
  tab = open_tab("/")
  tab.click("Doodle")
  play(tab, "paper fleet")
  expect score(tab) == ["10", "2", "1"]
  expect tab.count(css("#board .pearl")) == 0 and tab.is_visible("Your word")
}

// Over par, at par and under par. Random words alone would seldom finish.
const solutions: List<List<Text>> = [
  ["dreamer", "find", "unit", "a"],
  ["dreamer", "find", "unite"],
  ["bleakest", "absolute"],
]

const strays: List<Text> = ["extreme", "paper", "fleet", "flame", "ants", "banana", "baba"]

type Move = go_on | stray | undo | start_over | reload

const moves: List<Move> = [
  :go_on, :go_on, :go_on, :go_on, :go_on, :stray, :stray, :stray, :undo, :start_over, :reload,
]

test "two tabs that take turns show the model's words, score and best result" {
  set_time_limit(5m)
  var rng = random.new(1)
  tabs = [open_tab("/"), open_tab("/")]
  var words = List<Text>(), results = List<(Int, Int)>(), collisions = 0
  for _ in 0..90 {
    tab = tabs[rng.below(2)]
    was_solved = follow(words.join("")).pearls == 4
    aim = solutions.first_where(it => results.all(result => it.size < result.0)) else solutions[0]
    is_on_course = words.size < aim.size and aim[..words.size] == words
    match moves[rng.below(moves.size)] {
      :go_on if is_on_course => {
        play(tab, aim[words.size])
        words.push(aim[words.size])
      }
      :stray if not was_solved => {
        word = strays[rng.below(strays.size)]
        play(tab, word)
        text = words.join("") + word
        collision = follow(text).collision
        marked = if collision is some(at) { "{Char(text[at])}" } else { "" }
        expect letters(tab, ".tiles .offending") == marked
          and letters(tab, "#board .clash") == marked
        if collision is not none { collisions += 1 } else if word != "baba" { words.push(word) }
      }
      :go_on | :stray | :undo => if words.pop() is not none { tab.click("Undo") }
      :start_over => if not words.is_empty() {
        start_over(tab)
        words.clear()
      }
      :reload => tab.reload()
    }

    path = follow(words.join(""))
    if path.pearls == 4 and not was_solved { results.push((words.size, path.scales)) }
    note = match results.min_by(it => (it.0, -it.1)) {
      some((count, scales)) => " Best: {count} words, {scales.with_noun("scale", "scales")}"
      none => ""
    }

    for shown in tabs {
      expect played_letters(shown) == words.join("")
      expect score(shown) == ["{path.pearls} of 4", "{words.size} par 3", "{path.scales}"]
      expect title(shown) == "Hatchling 1{note}"
      expect shown.count(css("#word")) == if path.pearls == 4 { 0 } else { 1 }
    }
  }

  // The walk has to have bettered its result twice, and then done worse.
  counts = results.map(result => result.0)
  expect [4, 3, 2].all(count => counts.has(count)) and counts.last() != 2 and collisions > 0
}
