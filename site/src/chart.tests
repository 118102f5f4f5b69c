import random
import ./dragon { Dragon }
import ./lexicon { all_words, longest_word }

test "a chart takes just the words that the strip does, by the same corners" (seed: u8) {
  var rng = random.new(seed), dragon = Dragon()
  for _ in 0..300 {
    chart = Chart(dragon.strip, Bounds.around(dragon.strip.head(), []).widened(longest_word))
    word = all_words()[rng.below(all_words().size)]
    start = dragon.strip.folds.size
    course = chart.course_of(word)
    if dragon.add(word) is none {
      expect course
        == Course { corners: dragon.strip.corners()[start..], ahead: dragon.strip.ahead() }
    } else {
      expect course is none
    }
  }
}

fn steps(pearls: [(Int, Int)]) -> Int? {
  // CAT lies on (1, 0), (1, 1) and (2, 1), and its head faces (2, 2).
  strip = Dragon.from_words(["cat"]).strip
  chart = Chart(strip, Bounds { left: -1, top: 0, right: 4, bottom: 3 })
  chart.steps_to_nearest(pearls.map(((x, y)) => Corner { x, y }))
}

test "the way to a pearl turns at every corner, and keeps to empty ones inside the bounds" {
  expect steps([]) == 0 and steps([(2, 2)]) == 1
  expect steps([(4, 3), (3, 2)]) == 2 and steps([(4, 3)]) == 4
  expect steps([(2, 3)]) == 4
  expect steps([(3, 2), each((5, 2), (1, 1), (0, 0))]) is none
}
