// Shares out the room between dots, so that the pointer is always on the one whose middle is
// nearest. Everything here is in pixels.

pub data Point { x: F64, y: F64 }

// How far from its middle a dot takes the pointer, if no other is nearer.
pub const reach = 9.0

// The corners of the part of a dot's square that's nearer to its middle than to any other's,
// measured from that middle. The middles go from left to right.
pub fn target_of(middles: [Point], index: Int) -> List<Point> {
  own = middles[index]
  var corners = [(-1.0, -1.0), (1.0, -1.0), (1.0, 1.0), (-1.0, 1.0)].map(((x, y)) => Point {
    x: x * reach,
    y: y * reach,
  })

  first = middles.partition_point(it => it.x < own.x - 2.0 * reach)
  last = middles.partition_point(it => it.x <= own.x + 2.0 * reach)
  for other in middles[first..last] {
    // This is above zero for a point that's nearer to the other, and zero halfway between them.
    (x, y) = (other.x - own.x, other.y - own.y)
    cut_off(edit corners, it => 2.0 * (it.x * x + it.y * y) - x * x - y * y)
  }

  corners
}

// Cuts a convex shape along the straight line on which `excess` is zero, and drops what's above.
fn cut_off(edit corners: List<Point>, excess: fn(Point) -> F64) {
  if corners.all(it => excess(it) <= 0.0) { return }
  var kept = List<Point>()
  for i, from in corners {
    to = corners[(i + 1) % corners.size]
    (before, after) = (excess(from), excess(to))
    if before <= 0.0 { kept.push(from) }
    if before * after < 0.0 {
      share = before / (before - after)
      kept.push(Point { x: from.x + share * (to.x - from.x), y: from.y + share * (to.y - from.y) })
    }
  }

  corners = kept
}
