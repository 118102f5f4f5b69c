import random
import ./folding_model { follow }

// The pearls are under the last letters of "paper" and "papertiger".
fn paper_tiger() -> Puzzle { Puzzle(Dragon.from_words(["paper", "tiger"]), [4]) }

test "no word is played after the one that gathers the last pearl" {
  var round = Round(paper_tiger(), ["paper"])
  expect not round.is_solved()
  expect round.play("tiger") and round.is_solved()
  expect round.dragon.accepts("banana") and not round.play("banana")
  expect round.dragon.words == ["paper", "tiger"]
}

test "the word that gathers the last pearl is played whole, though it runs on past it" {
  round = Round(paper_tiger(), ["paper", "tigers", "banana"])
  expect round.is_solved() and round.dragon.words == ["paper", "tigers"]
}

test "a word that reaches the last pearl and then collides solves nothing" {
  var round = Round(Puzzle(Dragon.from_words(["an"]), []), [])
  expect not round.play("angle") and not round.is_solved()
}

test "a doodle takes every word that fits" {
  round = Round(none, ["paper", "tiger", "banana"])
  expect not round.is_solved() and round.dragon.words.size == 3
}

test "a swap keeps the pearls that were gathered, and the puzzle can be finished after it" {
  var round = Round(paper_tiger(), ["paper"])
  expect round.swap(0, "lemon") is none and not round.is_solved()
  expect round.play("tiger") and round.is_solved()
}

// These are of four shapes, and often earn scales from each other.
const swappable: List<Text> = [
  "paper", "camel", "lemon", "fleet", "float", "sweet", "cat", "hen", "pet", "emblem", "unplug",
  "bobob",
]

fn shape(word: Str) -> List<Bool> { word.bytes.map(letter => "aeiou".bytes.has(letter)) }

test "a swap is made just when the model has a listed word of that shape, and no collision" {
  var rng = random.new(each(0..8))
  var played = Round(none, []), words = List<Text>(), swaps = 0, collisions = 0
  for _ in 0..600 {
    word = swappable[rng.below(swappable.size)]
    if words.size < 6 and played.play(word) {
      words.push(word)
      continue
    }

    if words.is_empty() { continue }
    index = rng.below(words.size)
    wanted = words[..index] + [word] + words[index + 1..]
    scales = follow(words.join("")).scales
    refusal = played.swap(index, word)
    if word == "bobob" {
      expect refusal == some(:unlisted)
    } else if shape(word) != shape(words[index]) {
      expect refusal == some(:other_shape)
    } else if follow(wanted.join("")).collision is not none {
      expect refusal is some(:collides(_))
      collisions += 1
    } else {
      expect refusal is none
      words = wanted
      swaps += 1
    }

    expect played == Round(none, words) and played.dragon.strip.scales() == scales
    if rng.below(10) == 0 {
      words.truncate(index)
      played = played.cut_to(index)
    }
  }

  expect swaps > 0 and collisions > 0
}
