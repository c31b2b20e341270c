// How near shapes come to each other, and where. A shape is given by its corners, so it may be a
// polygon, a line or a point.
import ./geometry { Bounds, Point, Segment, line_crossing, rounded, sides }
import ./polygon

// Shapes this many micrometres apart are touching, since slanted faces are rounded to the grid.
pub const touching = 2

pub fn are_touching(a: [Point], b: [Point]) -> Bool { distance(a, b) <= touching }

// Returns the corners of what two convex shapes share. There's at least one if they're touching.
pub fn contacts(a: [Point], b: [Point]) -> List<Point> {
  crossings = sides(a).flat_map(side => {
    sides(b).filter(other => side.crosses(other)).map(other => line_crossing(side, other))
  })

  a.filter(corner => are_touching([corner], b))
    + b.filter(corner => are_touching([corner], a))
    + crossings
}

// Returns the part of a shape that's in the box. The new corners are rounded to the grid.
pub fn part_within(body: [Point], box: Bounds) -> List<Point> {
  size = box.low.vector_to(box.high)
  var corners = body.map(corner => box.low.vector_to(corner))
  corners = polygon.clip(corners, point => -point.x)
  corners = polygon.clip(corners, point => -point.y)
  corners = polygon.clip(corners, point => point.x - size.x)
  corners = polygon.clip(corners, point => point.y - size.y)
  corners.map(corner => box.low.moved(corner))
}

// Returns the clear distance between two shapes, which is zero if they overlap.
pub fn distance(a: [Point], b: [Point]) -> Int {
  (a_sides, b_sides) = (sides(a), sides(b))
  if surrounds(a_sides, b[0]) or surrounds(b_sides, a[0]) { return 0 }
  if a_sides.any(side => b_sides.any(other => side.crosses(other))) { return 0 }
  rounded(min(least_distance(a, b_sides), least_distance(b, a_sides)))
}

// Returns the shortest line from each corner of one shape to each side of another.
pub fn lines_to(from: [Point], to: [Point]) -> List<Segment> {
  from.flat_map(corner => sides(to).map(side => side.shortest_from(corner)))
}

fn least_distance(points: [Point], lines: [Segment]) -> F64 {
  var least = F64.infinity()
  for point in points {
    for line in lines { least = min(least, line.distance_from(point)) }
  }

  least
}

// Counts the sides that are due east of the point.
fn surrounds(boundary: [Segment], point: Point) -> Bool {
  crossings = boundary.count(side => {
    rising = if side.from.y < side.to.y { side } else { side.reversed() }
    rising.from.y <= point.y < rising.to.y and rising.side(point) > 0
  })

  crossings % 2 == 1
}
