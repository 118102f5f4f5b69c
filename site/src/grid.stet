// The square grid that the strip lies on. As on a screen, x grows to the east and y to the south.

pub data Corner { x: Int, y: Int }

pub table Heading | dx: Int | dy: Int {
  north           | 0       | -1
  east            | 1       | 0
  south           | 0       | 1
  west            | -1      | 0
}

// A step goes along one edge of the grid.
claim every heading: Heading { heading.dx.abs() + heading.dy.abs() == 1 }

pub type Turn = left | right

pub fn Heading.turned(self, turn: Turn) -> Heading {
  // A turn is a quarter of a circle, and a right one goes clockwise on the screen.
  claim if turn == :right { result.dx == -@dy and result.dy == @dx }
  claim if turn == :left { result.dx == @dy and result.dy == -@dx }

  match self {
    :north => if turn == :left { :west } else { :east }
    :east => if turn == :left { :north } else { :south }
    :south => if turn == :left { :east } else { :west }
    :west => if turn == :left { :south } else { :north }
  }
}

pub fn Corner.step(self, heading: Heading) -> Corner {
  Corner { x: @x + heading.dx, y: @y + heading.dy }
}

// The number of steps between two corners, if nothing is in the way.
pub fn Corner.distance(self, other: Corner) -> Int { (@x - other.x).abs() + (@y - other.y).abs() }

pub data Bounds { left: Int, top: Int, right: Int, bottom: Int }

pub fn Bounds.around(first: Corner, others: [Corner]) -> Bounds {
  claim result.holds(first) and (every corner in others { result.holds(corner) })

  var bounds = Bounds { left: first.x, top: first.y, right: first.x, bottom: first.y }
  for corner in others {
    bounds.left = min(bounds.left, corner.x)
    bounds.top = min(bounds.top, corner.y)
    bounds.right = max(bounds.right, corner.x)
    bounds.bottom = max(bounds.bottom, corner.y)
  }

  bounds
}

pub fn Bounds.holds(self, corner: Corner) -> Bool {
  @left <= corner.x <= @right and @top <= corner.y <= @bottom
}

// These two count corners, and not steps.
pub fn Bounds.width(self) -> Int { @right - @left + 1 }

pub fn Bounds.area(self) -> Int { @width() * (@bottom - @top + 1) }

// The length of the longer side.
pub fn Bounds.span(self) -> Int { max(@right - @left, @bottom - @top) }

pub fn Bounds.widened(self, margin: Int) -> Bounds {
  Bounds {
    left: @left - margin,
    top: @top - margin,
    right: @right + margin,
    bottom: @bottom + margin,
  }
}
