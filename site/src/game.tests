import random
import test_tabs { css, open_tab }
import ./helpers { letters, play, played_letters, score, start_over, title }
import ./lexicon { all_words }

// So no word is too long to type, and a longer draft is never cut down to a word and played.
expect all_words().all(word => word.size < longest_draft)

// The model is of Hatchling 1. It's written from the README, and uses none of the game's code.
const model_pearls: List<(Int, Int)> = [(-2, 2), (0, 2), (2, 3), (0, 4)]

data Path { collision: Size?, pearls: Int, scales: Int }

fn follow(text: Str) -> Path {
  var (x, y, dx, dy) = (0, 0, 1, 0)
  var written = Map<(Int, Int), u8>(), scales = 0, collision: Size? = none
  written[(0, 0)] = ' '
  for i, letter in text.bytes {
    (x, y) = (x + dx, y + dy)
    if written.get((x, y)) is some(held) {
      if held != letter {
        collision = i
        break
      }

      scales += 1
    }

    written[(x, y)] = letter
    (dx, dy) = if "aeiou".bytes.has(letter) { (dy, -dx) } else { (-dy, dx) }
  }

  Path { collision, pearls: model_pearls.count(pearl => written.has(pearl)), scales }
}

// Over par, at par and under par. Random words alone would seldom finish.
const solutions: List<List<Text>> = [
  ["dreamer", "find", "unit", "a"],
  ["dreamer", "find", "unite"],
  ["bleakest", "absolute"],
]

const strays: List<Text> = ["extreme", "paper", "fleet", "flame", "ants", "banana", "baba"]

type Move = go_on | stray | undo | start_over | reload

const moves: List<Move> = [
  :go_on, :go_on, :go_on, :go_on, :go_on, :stray, :stray, :stray, :undo, :start_over, :reload,
]

test "two tabs that take turns show the model's words, score and best result" with test_tabs {
  set_time_limit(5m)
  var rng = random.new(1)
  tabs = [open_tab("/"), open_tab("/")]
  var words = List<Text>(), results = List<(Int, Int)>(), collisions = 0
  for _ in 0..90 {
    tab = tabs[rng.below(2)]
    was_solved = follow(words.join("")).pearls == 4
    aim = solutions.first_where(it => results.all(result => it.size < result.0)) else solutions[0]
    is_on_course = words.size < aim.size and aim[..words.size] == words
    match moves[rng.below(moves.size)] {
      :go_on if is_on_course => {
        play(tab, aim[words.size])
        words.push(aim[words.size])
      }
      :stray if not was_solved => {
        word = strays[rng.below(strays.size)]
        play(tab, word)
        text = words.join("") + word
        collision = follow(text).collision
        marked = if collision is some(at) { "{Char(text[at])}" } else { "" }
        expect letters(tab, ".tiles .offending") == marked
          and letters(tab, "#board .clash") == marked
        if collision is not none { collisions += 1 } else if word != "baba" { words.push(word) }
      }
      :go_on | :stray | :undo => if words.pop() is not none { tab.click("Undo") }
      :start_over => if not words.is_empty() {
        start_over(tab)
        words.clear()
      }
      :reload => tab.reload()
    }

    path = follow(words.join(""))
    if path.pearls == 4 and not was_solved { results.push((words.size, path.scales)) }
    note = match results.min_by(it => (it.0, -it.1)) {
      some((count, scales)) => " Best: {count} words, {scales.with_noun("scale", "scales")}"
      none => ""
    }

    for shown in tabs {
      expect played_letters(shown) == words.join("")
      expect score(shown) == ["{path.pearls} of 4", "{words.size} par 3", "{path.scales}"]
      expect title(shown) == "Hatchling 1{note}"
      expect shown.count(css("#word")) == if path.pearls == 4 { 0 } else { 1 }
    }
  }

  // The walk has to have bettered its result twice, and then done worse.
  counts = results.map(result => result.0)
  expect [4, 3, 2].all(count => counts.has(count)) and counts.last() != 2 and collisions > 0
}

// These are of four shapes, and often earn scales from each other.
const swappable: List<Text> = [
  "paper", "camel", "lemon", "fleet", "float", "sweet", "cat", "hen", "pet", "emblem", "unplug",
  "bobob",
]

fn shape(word: Str) -> List<Bool> { word.bytes.map(letter => "aeiou".bytes.has(letter)) }

test "a swap is made just when the model has a listed word of that shape, and no collision" {
  var rng = random.new(each(0..8))
  var played = Round(none, []), words = List<Text>(), swaps = 0, collisions = 0
  for _ in 0..600 {
    word = swappable[rng.below(swappable.size)]
    if words.size < 6 and played.play(word) {
      words.push(word)
      continue
    }

    if words.is_empty() { continue }
    index = rng.below(words.size)
    wanted = words[..index] + [word] + words[index + 1..]
    scales = follow(words.join("")).scales
    refusal = played.swap(index, word)
    if word == "bobob" {
      expect refusal == some(:unlisted)
    } else if shape(word) != shape(words[index]) {
      expect refusal == some(:other_shape)
    } else if follow(wanted.join("")).collision is not none {
      expect refusal is some(:collides(_))
      collisions += 1
    } else {
      expect refusal is none
      words = wanted
      swaps += 1
    }

    expect played == Round(none, words) and played.dragon.strip.scales() == scales
    if rng.below(10) == 0 {
      words.truncate(index)
      played = played.cut_to(index)
    }
  }

  expect swaps > 0 and collisions > 0
}
