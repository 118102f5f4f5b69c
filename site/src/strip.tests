fn spelled(letters: Str) -> (Strip, Size?) {
  var strip = Strip()
  collision = strip.spell(letters)
  (strip, collision)
}

fn corners(letters: Str) -> List<(Int, Int)> {
  spelled(letters).0.folds.map(fold => (fold.at.x, fold.at.y))
}

test "a letter steps first, and then folds left at a vowel or right at a consonant" {
  expect corners("ab") == [(1, 0), (1, -1)]
  expect corners("ba") == [(1, 0), (1, 1)]
  expect corners("yes") == [(1, 0), (1, 1), (2, 1)]
  expect corners("dragon") == [(1, 0), (1, 1), (0, 1), (0, 2), (-1, 2), (-1, 3)]
}

test "returning with the same letter earns a scale" {
  (strip, collision) = spelled("extreme")
  expect collision is none
  expect strip.folds[4].at == strip.folds[0].at
  expect strip.folds[4].is_scale and strip.scales() == 1
}

test "returning with another letter collides, even if both are vowels" {
  (strip, collision) = spelled("angle")
  expect collision == 4
  expect strip.folds.size == 4 and strip.scales() == 0
}

test "no letter may return to the tail" { expect spelled("str{each("a", "s", "t")}").1 == 3 }

// This model keeps a set of the edges, and tests the rule about them directly.
fn model(letters: [u8]) -> (Size?, Int) {
  var (x, y, dx, dy) = (0, 0, 1, 0)
  var written = Map<(Int, Int), u8>(), edges = Set<(Int, Int)>(), scales = 0
  written[(0, 0)] = ' '
  for i, letter in letters {
    twice_the_middle = (2 * x + dx, 2 * y + dy)
    (x, y) = (x + dx, y + dy)
    if edges.has(twice_the_middle) { return (i, scales) }
    if written.get((x, y)) is some(held) {
      if held != letter { return (i, scales) }
      scales += 1
    }

    edges.add(twice_the_middle)
    written[(x, y)] = letter
    (dx, dy) = if "aeiou".bytes.has(letter) { (dy, -dx) } else { (-dy, dx) }
  }

  (none, scales)
}

test "every strip of up to 14 As and Bs agrees with the model" {
  for bits in 0..1 << 14 {
    letters = List.filled_by(14, i => if ((bits >> i) & 1) == 1 { u8('a') } else { u8('b') })
    var strip = Strip()
    collision = strip.spell(letters)
    expect (collision, strip.scales()) == model(letters)
  }
}

type Pick = Int where 0 <= it < 4

test "strips of mixed letters agree with the model" (picks: List<Pick>) {
  letters = picks.map(pick => "aebt"[pick])
  var strip = Strip()
  collision = strip.spell(letters)
  expect (collision, strip.scales()) == model(letters)
}
