// A strip's letters on a rectangle of the grid, for a search that asks about many corners. The
// strip itself has to look through all its folds each time.
import ./grid { Bounds, Corner, Heading }
import ./strip { Strip, tail, turn_for }

// Neither of these is a letter.
const empty: u8 = 0
const blocked: u8 = 1

pub type Chart { bounds: Bounds, cells: List<u8>, ahead: Corner, heading: Heading }

pub fn Chart.new(strip: Strip, bounds: Bounds) -> Chart {
  cells = List.filled(bounds.area(), empty)
  var chart = Chart { bounds, cells, ahead: strip.ahead(), heading: strip.heading() }
  chart.mark(tail, blocked)
  for fold in strip.folds { chart.mark(fold.at, fold.letter) }

  chart
}

fn Chart.index(self, corner: Corner) -> Int {
  (corner.y - @bounds.top) * @bounds.width() + corner.x - @bounds.left
}

// Nothing may lie outside the bounds.
fn Chart.at(self, corner: Corner) -> u8 {
  if @bounds.holds(corner) { @cells[@index(corner)] } else { blocked }
}

fn Chart.mark(edit self, corner: Corner, letter: u8) {
  if @bounds.holds(corner) { @cells[@index(corner)] = letter }
}

// The corners that a word's letters would land on, and the one that the next letter would.
pub data Course { corners: List<Corner>, ahead: Corner }

// This is none if the word would collide.
pub fn Chart.course_of(self, word: Str) -> Course? {
  var corners = List<Corner>(), ahead = @ahead, heading = @heading
  for letter in word.bytes {
    held = if corners.find(ahead) is some(earlier) { word[earlier] } else { @at(ahead) }
    if held != empty and held != letter { return none }
    corners.push(ahead)
    heading = heading.turned(turn_for(letter))
    ahead = ahead.step(heading)
  }

  Course { corners, ahead }
}

// How many letters it would take to reach the nearest pearl, by way of empty corners alone. This is
// none if any of the pearls is walled off.
pub fn Chart.steps_to_nearest(take self, pearls: [Corner]) -> Int? {
  var nearest: Int? = none, reached = 0, queue = Deque<(Corner, Heading, Int)>()
  queue.push_back((@ahead, @heading, 1))
  while reached < pearls.size {
    (corner, arriving, count) = try queue.pop_front()
    if @at(corner) != empty { continue }
    @mark(corner, blocked)
    if pearls.has(corner) {
      nearest = nearest else count
      reached += 1
    }

    for leaving in [arriving.turned(:left), arriving.turned(:right)] {
      queue.push_back((corner.step(leaving), leaving, count + 1))
    }
  }

  nearest else 0
}
