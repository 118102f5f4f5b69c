test "a crease leans toward the side that the strip turns to" {
  expect outline(none, :right) == "0,-26 74,-26 126,26 0,26"
  expect outline(:right, :left) == "26,-26 126,-26 74,26 -26,26"
}

test "the head's angle adds up its turns" {
  var strip = Strip()
  expect strip.spell("entree") is none
  expect head_angle(strip) == 0
  expect strip.spell("a") is none
  expect head_angle(strip) == -90
}

test "the frame has room for the tail and every corner" (points: List<(i16, i16)>) {
  corners = points.map(point => Corner { x: point.0, y: point.1 })
  frame = Frame.around(corners)
  for corner in corners + [tail] {
    expect (corner.x * square - frame.x).abs() + square <= frame.side / 2
    expect (corner.y * square - frame.y).abs() + square <= frame.side / 2
  }
}
