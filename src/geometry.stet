// Points, segments and boxes on a grid of whole micrometres. Whether things cross, and how large
// they are, is worked out in integers, so it's exact. Only directions and distances use floats.
import vectors { Vec2, vec2 }

pub type Vector = Vec2<F64>

// An area in half square micrometres, in which every polygon on the grid has a whole size.
pub type Area = i128

pub data Point { x: Int, y: Int }
pub Point is Ordered

pub data Segment { from: Point, to: Point }
pub Segment is Ordered

// A rectangle that's parallel to the axes, and includes its border.
pub data Bounds { low: Point, high: Point }

pub fn Point.vector_to(self, other: Point) -> Vector { vec2(F64(other.x - @x), F64(other.y - @y)) }

// Returns the grid point that's nearest to this one plus `offset`.
pub fn Point.moved(self, offset: Vector) -> Point {
  Point { x: @x + rounded(offset.x), y: @y + rounded(offset.y) }
}

pub fn rounded(length: F64) -> Int {
  length.round().to_int() else panic("a length within a drawing fits in an Int")
}

// Is positive if `b` points to the left of `a`, and zero if they're parallel.
pub fn cross(a: Segment, b: Segment) -> i128 {
  i128(a.to.x - a.from.x) * (b.to.y - b.from.y) - i128(a.to.y - a.from.y) * (b.to.x - b.from.x)
}

fn dot(a: Segment, b: Segment) -> i128 {
  i128(a.to.x - a.from.x) * (b.to.x - b.from.x) + i128(a.to.y - a.from.y) * (b.to.y - b.from.y)
}

pub fn Segment.reversed(self) -> Segment { Segment { from: @to, to: @from } }

pub fn Segment.undirected(self) -> Segment {
  if @from < @to { self } else { @reversed() }
}

pub fn Segment.ends(self) -> List<Point> { [@from, @to] }

pub fn Segment.length(self) -> F64 { @from.vector_to(@to).length() }

// This is the limit for an opening to continue a wall, and for a wall to stop alongside an end.
// Corners have a slightly lower one, in `wall.make_no_corner`. Either segment may point either way.
pub fn Segment.is_within_15_degrees_of(self, other: Segment) -> Bool {
  turn = @from.vector_to(@to).cross(other.from.vector_to(other.to))
  turn.abs() <= F64(15).to_radians().sin() * @length() * other.length()
}

// Is positive if the point is to the left of this segment's line, and zero if it's on it.
pub fn Segment.side(self, point: Point) -> i128 { cross(self, Segment { from: @from, to: point }) }

// Grows as the point moves in this segment's direction, from zero at its start.
pub fn Segment.progress(self, point: Point) -> i128 {
  dot(self, Segment { from: @from, to: point })
}

// Adding this up around a counterclockwise ring gives the area inside it.
pub fn Segment.swept_area(self) -> Area {
  claim result == shoelace(self)

  i128(@from.x) * @to.y - i128(@to.x) * @from.y
}

// A side's term in the shoelace formula, which is the usual way to find a polygon's area.
pub spec fn shoelace(side: Segment) -> Int { side.from.x * side.to.y - side.to.x * side.from.y }

// Returns the area of the polygons that have these sides, with their insides on the left.
pub fn area_within(boundary: [Segment]) -> Area {
  claim result == boundary.sum(side => shoelace(side))

  var area: Area = 0
  for side in boundary { area += side.swept_area() }
  area
}

// Returns the grid point nearest to the point that's `part / whole` of the way along. Halves round
// toward the upper right, which `passes_through` has to agree with.
fn Segment.point_at(self, part: i128, whole: i128) -> Point {
  Point {
    x: @from.x + nearest_share(@to.x - @from.x, part, whole),
    y: @from.y + nearest_share(@to.y - @from.y, part, whole),
  }
}

pub fn Segment.middle(self) -> Point { @point_at(1, 2) }

fn nearest_share(length: Int, part: i128, whole: i128) -> Int {
  doubled = i128(2 * length).mul_div(part, whole, :floor) else panic("the point is on the drawing")
  Int((doubled + 1).floor_div(2))
}

// Tests whether the segment has a point that rounds to this grid point.
pub fn Segment.passes_through(self, point: Point) -> Bool {
  if not @bounds().overlaps(Bounds.around([point])) { return false }
  width = @to.x - @from.x
  height = @to.y - @from.y
  offset = 2 * @side(point)

  // Of the four corners of the square that rounds to a point, only the lower left is part of it.
  offset.abs() < width.abs() + height.abs() or offset == width - height
}

// Returns where the lines through two segments cross. They can't be parallel.
pub fn line_crossing(a: Segment, b: Segment) -> Point {
  a.point_at(cross(Segment { from: a.from, to: b.from }, b), cross(a, b))
}

// Tests whether two segments cross at a point that's strictly between the ends of both.
pub fn Segment.crosses(self, other: Segment) -> Bool {
  @bounds().overlaps(other.bounds())
    and @side(other.from).sign() * @side(other.to).sign() < 0
    and other.side(@from).sign() * other.side(@to).sign() < 0
}

pub fn Segment.bounds(self) -> Bounds {
  Bounds { low: @from, high: @from }.joined(Bounds { low: @to, high: @to })
}

// Tests whether the segment touches the box.
pub fn Segment.meets(self, box: Bounds) -> Bool {
  if not @bounds().overlaps(box) { return false }

  // These two corners are the furthest to either side of the line.
  (one, other) = if (@to.x > @from.x) == (@to.y > @from.y) {
    (Point { x: box.low.x, y: box.high.y }, Point { x: box.high.x, y: box.low.y })
  } else {
    (box.low, box.high)
  }

  @side(one).sign() * @side(other).sign() <= 0
}

pub fn Bounds.around(points: [Point]) -> Bounds {
  require points.size > 0

  var box = Bounds { low: points[0], high: points[0] }
  for point in points[1..] { box = box.joined(Bounds { low: point, high: point }) }
  box
}

pub fn Bounds.joined(self, other: Bounds) -> Bounds {
  Bounds {
    low: Point { x: min(@low.x, other.low.x), y: min(@low.y, other.low.y) },
    high: Point { x: max(@high.x, other.high.x), y: max(@high.y, other.high.y) },
  }
}

pub fn Bounds.grown(self, margin: Int) -> Bounds {
  Bounds {
    low: Point { x: @low.x - margin, y: @low.y - margin },
    high: Point { x: @high.x + margin, y: @high.y + margin },
  }
}

pub fn Bounds.overlaps(self, other: Bounds) -> Bool {
  @low.x <= other.high.x
    and other.low.x <= @high.x
    and @low.y <= other.high.y
    and other.low.y <= @high.y
}

// Returns the sides of the polygon with these corners.
pub fn sides(corners: [Point]) -> List<Segment> {
  List.filled_by(corners.size, i => Segment {
    from: corners[i],
    to: corners[(i + 1) % corners.size],
  })
}

pub fn Segment.distance_from(self, point: Point) -> F64 {
  @distance_from_offset(point, vec2(0.0, 0.0))
}

// Returns the distance from a point that's `offset` away from `origin`, and so may be off the grid.
pub fn Segment.distance_from_offset(self, origin: Point, offset: Vector) -> F64 {
  start = origin.vector_to(@from) - offset
  run = @from.vector_to(@to)
  if start.dot(run) >= 0 { return start.length() }
  if (start + run).dot(run) <= 0 { return (start + run).length() }
  start.cross(run).abs() / run.length()
}

// Tests whether the point is neither before the segment's start nor past its end.
pub fn Segment.is_abreast_of(self, point: Point) -> Bool { 0 <= @progress(point) <= @progress(@to) }

// Returns the nearest point on the segment's line, which may be past its ends.
pub fn Segment.projection(self, point: Point) -> Point {
  @point_at(@progress(point), @progress(@to))
}

// Returns the shortest line from the point to this segment, ending on the grid.
pub fn Segment.shortest_from(self, point: Point) -> Segment {
  if @progress(point) <= 0 { return Segment { from: point, to: @from } }
  Segment { from: point, to: if @is_abreast_of(point) { @projection(point) } else { @to } }
}
