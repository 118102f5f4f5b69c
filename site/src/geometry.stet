// Where things go in the drawing, whose units are hundredths of a grid square.
import ./grid { Bounds, Corner, Heading, Turn }
import ./strip { Fold, Strip, first_heading, tail, turn_for }

pub const square = 100
const half_width = 26

// Degrees clockwise from the east.
pub table angle(heading: Heading) -> Int {
  :east  => 0
  :south => 90
  :west  => 180
  :north => 270
}

fn clockwise(turn: Turn) -> Int {
  if turn == :right { 1 } else { -1 }
}

// This counts whole circles too, so that the head never spins the long way round.
pub fn head_angle(strip: Strip) -> Int {
  angle(first_heading) + 90 * strip.folds.sum(fold => clockwise(turn_for(fold.letter)))
}

pub fn placed(corner: Corner, heading: Heading = :east) -> Text {
  "translate({corner.x * square} {corner.y * square}) rotate({angle(heading)})"
}

pub fn points_from_tail(corners: [Corner]) -> Text {
  ([tail] + corners).map(corner => "{corner.x * square},{corner.y * square}").join(" ")
}

// The outline of a piece of paper that runs east from the origin. Real paper that's folded through
// a right angle has a diagonal crease, so each end leans one way or the other, or is cut square.
pub fn outline(start: Turn?, end: Turn?, length: Int = square) -> Text {
  start_lean = half_width * (start.map(clockwise) else 0)
  end_lean = half_width * (end.map(clockwise) else 0)
  "{start_lean},{-half_width} {length - end_lean},{-half_width} "
    + "{length + end_lean},{half_width} {-start_lean},{half_width}"
}

// The turn that the strip made before its letter at `index`.
pub fn turn_before(strip: Strip, index: Size) -> Turn? {
  if index == 0 { none } else { turn_for(strip.folds[index - 1].letter) }
}

// The crease runs through the corner itself, so a letter is written just inside the bend.
pub fn inside_of(fold: Fold) -> (Int, Int) {
  inset = 13
  (inset * (fold.leaving.dx - fold.arriving.dx), inset * (fold.leaving.dy - fold.arriving.dy))
}

// The board shows a square that's `side` long, around the point (x, y).
pub data Frame { x: Int, y: Int, side: Int }

pub fn Frame.around(corners: [Corner], least_span: Int = 5) -> Frame {
  margin = square
  bounds = Bounds.around(tail, corners)
  Frame {
    x: (bounds.left + bounds.right) * square / 2,
    y: (bounds.top + bounds.bottom) * square / 2,
    side: max(bounds.span(), least_span) * square + 2 * margin,
  }
}

// A small drawing of a path, in grid squares, with its start at the origin.
pub data Thumbnail { view_box: Text, points: Text }

pub fn thumbnail(start: Corner, path: [Corner]) -> Thumbnail {
  moved = ([start] + path).map(corner => Corner { x: corner.x - start.x, y: corner.y - start.y })
  bounds = Bounds.around(Corner { x: 0, y: 0 }, moved)
  side = max(bounds.span(), 3) + 1
  left = F64(bounds.left + bounds.right - side) / 2.0
  top = F64(bounds.top + bounds.bottom - side) / 2.0
  Thumbnail {
    view_box: "{left} {top} {side} {side}",
    points: moved.map(corner => "{corner.x},{corner.y}").join(" "),
  }
}
