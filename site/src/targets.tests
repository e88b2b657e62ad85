type Step = Int where 1 <= it <= 40
type Height = Int where 0 <= it <= 20
type Offset = Int where -8 <= it <= 8

// Whether a point is inside a convex shape whose corners go clockwise on the screen.
fn is_inside(point: Point, corners: [Point]) -> Bool {
  for i, from in corners {
    to = corners[(i + 1) % corners.size]
    turn = (to.x - from.x) * (point.y - from.y) - (to.y - from.y) * (point.x - from.x)
    if turn < -0.000001 { return false }
  }

  corners.size >= 3
}

test "a place within a dot's reach is in its target just if no other dot is nearer" (
  dots: List<(Step, Height)>,
  right: Offset,
  down: Offset,
) {
  // A minute is a fifth of a pixel on a phone.
  var middles = List<Point>()
  for (step, height) in dots {
    middles.push(Point { x: (middles.last()?.x else 0.0) + F64(step) / 5.0, y: F64(height) })
  }

  if right * right + down * down > 81 { return }
  for i, own in middles {
    (x, y) = (own.x + F64(right), own.y + F64(down))
    squares = middles.map(it => (it.x - x) * (it.x - x) + (it.y - y) * (it.y - y))
    is_taken = is_inside(Point { x: F64(right), y: F64(down) }, target_of(middles, i))
    if squares.count(it => it < squares[i] + 0.001) == 1 { expect is_taken }
    if squares.any(it => it < squares[i] - 0.001) { expect not is_taken }
  }
}
