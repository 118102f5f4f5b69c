// How letters fold, and what they win on Hatchling 1. It's written from the README, and uses none
// of the game's code.

const model_pearls: List<(Int, Int)> = [(-2, 2), (0, 2), (2, 3), (0, 4)]

pub data Path { collision: Size?, pearls: Int, scales: Int }

pub fn follow(text: Str) -> Path {
  var (x, y, dx, dy) = (0, 0, 1, 0)
  var written = Map<(Int, Int), u8>(), scales = 0, collision: Size? = none
  written[(0, 0)] = ' '
  for i, letter in text.bytes {
    (x, y) = (x + dx, y + dy)
    if written.get((x, y)) is some(held) {
      if held != letter {
        collision = i
        break
      }

      scales += 1
    }

    written[(x, y)] = letter
    (dx, dy) = if "aeiou".bytes.has(letter) { (dy, -dx) } else { (-dy, dx) }
  }

  Path { collision, pearls: model_pearls.count(pearl => written.has(pearl)), scales }
}
