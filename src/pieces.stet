// The solid pieces of a floor, which are its walls and their corners, and how near they come to
// each other.
import vectors { vec2 }
import ./bends { Bends, Stop }
import ./box_tree { BoxTree }
import ./geometry { Bounds, Point, Segment, line_crossing, rounded, sides }
import ./network { Network }
import ./polygon
import ./wall { Wall }

// Pieces this many micrometres apart are touching, since slanted faces are rounded to the grid.
pub const touching = 2

// The body is convex. The spine is a wall's centre line, or the point that a corner is at.
pub data Piece { body: List<Point>, spine: Segment }

// Two pieces by their positions, the lesser first, and the clear distance between them.
pub data Pair { first: Size, second: Size, distance: Int }

// The first pieces are the walls', in the same order.
pub type Pieces {
  pub readonly walls: List<Wall>,
  pub readonly all: List<Piece>,
  index: BoxTree,
  bends: Bends,
}

pub fn Pieces.of(walls: [Wall]) -> Pieces {
  claim result.walls == walls

  var all = walls.map(each => Piece { body: each.body(), spine: each.line })
  for corner in Network.of(walls, []).corners() {
    spine = Segment { from: corner.at, to: corner.at }
    all.push(Piece { body: corner.body, spine })
  }

  index = BoxTree.of(all.map(piece => Bounds.around(piece.body)))
  Pieces { walls, all, index, bends: Bends.of(walls) }
}

pub fn Pieces.corners(self) -> [Piece] { @all[@walls.size..] }

// Returns the positions of the pieces that may be within `reach` of the shape.
pub fn Pieces.near(self, shape: [Point], reach: Int) -> List<Size> {
  @index.overlapping(Bounds.around(shape).grown(reach + 1))
}

pub fn Pieces.touched_by(self, shape: [Point]) -> List<Size> {
  @near(shape, touching).filter(position => are_touching(shape, @all[position].body))
}

pub fn Pieces.pair(self, a: Size, b: Size) -> Pair {
  Pair { first: min(a, b), second: max(a, b), distance: distance(@all[a].body, @all[b].body) }
}

pub fn Pieces.pairs_within(self, reach: Int) -> List<Pair> {
  claim every pair in result { pair.distance <= reach }

  var pairs = List<Pair>()
  for first, piece in @all {
    for second in @near(piece.body, reach) {
      if second <= first { continue }
      pair = @pair(first, second)
      if pair.distance <= reach { pairs.push(pair) }
    }
  }

  pairs
}

// Tests whether a line from the first of a pair to the second only cuts across a bend.
pub fn Pieces.is_across_bend(self, pair: Pair, line: Segment) -> Bool {
  @bends.join(@ends_from(pair.first, line.from), @ends_from(pair.second, line.to))
}

// Returns the ends of a piece's spine, and how far along it they are from abreast of the point.
fn Pieces.ends_from(self, position: Size, point: Point) -> List<Stop> {
  spine = @all[position].spine
  Wall { thickness, .. } = @walls.get(position) else return [Stop { at: spine.from, distance: 0 }]
  foot = spine.shortest_from(point).to
  spine.ends().map(at => Stop { at, distance: foot.vector_to(at).length() / F64(thickness) })
}

pub fn are_touching(a: [Point], b: [Point]) -> Bool { distance(a, b) <= touching }

// Returns the corners of what two convex shapes share. There's at least one if they're touching.
pub fn contacts(a: [Point], b: [Point]) -> List<Point> {
  crossings = sides(a).flat_map(side => {
    sides(b).filter(other => side.crosses(other)).map(other => line_crossing(side, other))
  })

  a.filter(corner => are_touching([corner], b))
    + b.filter(corner => are_touching([corner], a))
    + crossings
}

// The new corners are rounded to the grid.
pub fn part_within(body: [Point], box: Bounds) -> List<Point> {
  size = box.low.vector_to(box.high)
  var corners = body.map(corner => box.low.vector_to(corner))
  corners = polygon.clip(corners, point => -point.x)
  corners = polygon.clip(corners, point => -point.y)
  corners = polygon.clip(corners, point => point.x - size.x)
  corners = polygon.clip(corners, point => point.y - size.y)
  corners.map(corner => box.low.moved(corner))
}

// Returns the clear distance between two shapes, each of which is a polygon or a line's two ends.
pub fn distance(a: [Point], b: [Point]) -> Int {
  (a_sides, b_sides) = (sides(a), sides(b))
  if surrounds(a_sides, b[0]) or surrounds(b_sides, a[0]) { return 0 }
  if a_sides.any(side => b_sides.any(other => side.crosses(other))) { return 0 }
  rounded(min(least_distance(a, b_sides), least_distance(b, a_sides)))
}

// Returns the shortest line from each corner of one shape to each side of another.
pub fn lines_to(from: [Point], to: [Point]) -> List<Segment> {
  from.flat_map(corner => sides(to).map(side => side.shortest_from(corner)))
}

fn least_distance(points: [Point], lines: [Segment]) -> F64 {
  var least = F64.infinity()
  for point in points {
    for line in lines {
      least = min(least, line.distance_from(point, vec2(0.0, 0.0)))
    }
  }

  least
}

// Counts the sides that are due east of the point.
fn surrounds(boundary: [Segment], point: Point) -> Bool {
  crossings = boundary.count(side => {
    rising = if side.from.y < side.to.y { side } else { side.reversed() }
    rising.from.y <= point.y < rising.to.y and rising.side(point) > 0
  })

  crossings % 2 == 1
}
