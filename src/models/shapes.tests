// Plain geometry in floats and millimetres, for the models of plans that aren't on a square grid.
// It shares no code with the program.
import vectors { Vec2, vec2 }

pub type Spot = Vec2<F64>

pub fn spot(at: (Int, Int)) -> Spot { vec2(F64(at.0), F64(at.1)) }

pub fn direction(from: Spot, to: Spot) -> Spot { (to - from) / (to - from).length() }

// A polygon, and the box around it.
pub data Shape { corners: List<Spot>, low: Spot, high: Spot }

pub fn Shape.of(corners: [Spot]) -> Shape {
  var low = vec2(1e30, 1e30), high = vec2(-1e30, -1e30)
  for corner in corners {
    low = low.min(corner)
    high = high.max(corner)
  }

  Shape { corners, low, high }
}

// The rectangle of a wall with this centre line.
pub fn Shape.strip(from: Spot, to: Spot, thickness: F64) -> Shape {
  left = direction(from, to).perpendicular() * (thickness / 2)
  Shape.of([from - left, to - left, to + left, from + left])
}

pub fn Shape.sides(self) -> List<(Spot, Spot)> {
  List.filled_by(@corners.size, i => (@corners[i], @corners[(i + 1) % @corners.size]))
}

pub fn Shape.area(self) -> F64 { @sides().sum(((from, to)) => from.cross(to)).abs() / 2 }

// Is inside the shape, if that's convex.
pub fn Shape.middle(self) -> Spot {
  vec2(@corners.sum(corner => corner.x), @corners.sum(corner => corner.y)) / F64(@corners.size)
}

pub fn Shape.is_near(self, other: Shape) -> Bool {
  @low.x < other.high.x
    and other.low.x < @high.x
    and @low.y < other.high.y
    and other.low.y < @high.y
}

// Tests whether the boundary winds around the point.
pub fn Shape.holds(self, at: Spot) -> Bool {
  if not (@low.x < at.x < @high.x and @low.y < at.y < @high.y) { return false }
  var turns = 0
  for (from, to) in @sides() {
    side = (to - from).cross(at - from)
    if from.y <= at.y < to.y and side > 0 { turns += 1 }
    if to.y <= at.y < from.y and side < 0 { turns -= 1 }
  }

  turns != 0
}

// Returns the part of a convex shape that's to the left of a line.
pub fn Shape.left_of(self, on: Spot, along: Spot) -> Shape {
  var kept = List<Spot>()
  for (from, to) in @sides() {
    (here, there) = (along.cross(from - on), along.cross(to - on))
    if here >= 0 { kept.push(from) }
    if here * there < 0 { kept.push(from + (to - from) * (here / (here - there))) }
  }

  Shape.of(kept)
}

// Cuts a convex shape into convex cells, none of which has a side of a cutter running through it.
pub fn Shape.cut_by(self, cutters: [Shape]) -> List<Shape> {
  @cut_along(cutters.flat_map(cutter => cutter.sides().map(((from, to)) => Shape.of([from, to]))))
}

fn Shape.cut_along(self, lines: [Shape]) -> List<Shape> {
  crossing = lines.filter(line => @is_near(line) and @straddles(line.corners[0], line.corners[1]))
  if crossing.is_empty() { return [self] }
  (from, to) = (crossing[0].corners[0], crossing[0].corners[1])
  @left_of(from, to - from).cut_along(crossing[1..])
    + @left_of(from, from - to).cut_along(crossing[1..])
}

fn Shape.straddles(self, from: Spot, to: Spot) -> Bool {
  @corners.any(corner => (to - from).cross(corner - from) > 1e-6)
    and @corners.any(corner => (to - from).cross(corner - from) < -1e-6)
}

// Returns the ends of a shortest line from one convex shape to another, which are the same point if
// the shapes overlap.
pub fn Shape.shortest_to(self, other: Shape) -> (Spot, Spot) {
  shared = @overlap(other)
  if not shared.corners.is_empty() { return (shared.middle(), shared.middle()) }
  lines = @corners.map(corner => (corner, other.nearest_to(corner)))
    + other.corners.map(corner => (@nearest_to(corner), corner))
  lines.min_by(((from, to)) => (to - from).length()) else panic("a shape has corners")
}

// Both are convex, and the other one runs counterclockwise.
pub fn Shape.overlap(self, other: Shape) -> Shape {
  var shared = copy self
  for (from, to) in other.sides() { shared = shared.left_of(from, to - from) }
  shared
}

// Returns the nearest point of the boundary.
pub fn Shape.nearest_to(self, at: Spot) -> Spot {
  feet = @sides().map(((from, to)) => {
    from + (to - from) * ((at - from).dot(to - from) / (to - from).length_squared()).clamp(0, 1)
  })

  feet.min_by(foot => (foot - at).length()) else panic("a shape has sides")
}

fn box(left: Int, bottom: Int, right: Int, top: Int) -> Shape {
  Shape.of([(left, bottom), (right, bottom), (right, top), (left, top)].map(at => spot(at)))
}

test "the cells inside a concave cutter add up to its area" {
  dart = Shape.of([(1, 1), (9, 1), (3, 3), (1, 9)].map(at => spot(at)))
  cells = box(0, 0, 10, 10).cut_by([box(2, 2, 7, 7), dart])
  expect (cells.sum(cell => cell.area()) - 100).abs() < 1e-9
  expect (cells.filter(cell => dart.holds(cell.middle())).sum(cell => cell.area()) - 16).abs()
    < 1e-9
}
