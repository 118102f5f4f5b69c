// The square grid that the strip lies on. As on a screen, x grows to the east and y to the south.

pub data Corner { x: Int, y: Int }

pub table Heading | dx: Int | dy: Int {
  north           | 0       | -1
  east            | 1       | 0
  south           | 0       | 1
  west            | -1      | 0
}

pub type Turn = left | right

pub fn Heading.turned(self, turn: Turn) -> Heading {
  // A turn is a quarter of a circle, and a right one goes clockwise on the screen.
  claim if turn == :right { result.dx == -@dy and result.dy == @dx }
  claim if turn == :left { result.dx == @dy and result.dy == -@dx }

  match self {
    :north => if turn == :left { :west } else { :east }
    :east => if turn == :left { :north } else { :south }
    :south => if turn == :left { :east } else { :west }
    :west => if turn == :left { :south } else { :north }
  }
}

pub fn Corner.step(self, heading: Heading) -> Corner {
  Corner { x: @x + heading.dx, y: @y + heading.dy }
}

// The number of steps between two corners, if nothing is in the way.
pub fn Corner.distance(self, other: Corner) -> Int { (@x - other.x).abs() + (@y - other.y).abs() }
