// One straight wall. Its body is a rectangle, which stops square at the ends of its centre line.
import ./geometry { Point, Segment, Vector }

pub type Thickness = Int where it > 0

// `line` is the centre line.
pub data Wall { line: Segment, thickness: Thickness } where line.from != line.to
pub Wall is Ordered

pub fn Wall.reversed(self) -> Wall { Wall { ..self, line: @line.reversed() } }

pub fn Wall.undirected(self) -> Wall {
  if @line.from < @line.to { self } else { @reversed() }
}

// Has a length of one.
pub fn Wall.direction(self) -> Vector { @line.from.vector_to(@line.to) / @line.length() }

pub fn Wall.half_thickness(self) -> F64 { F64(@thickness) / 2 }

// Returns the corners of the body along a stretch of the centre line, counterclockwise. A short
// stretch has no accurate direction of its own, so this uses the whole wall's.
pub fn Wall.body_along(self, stretch: Segment) -> List<Point> {
  left = @direction().perpendicular() * @half_thickness()
  [
    stretch.from.moved(-left),
    stretch.to.moved(-left),
    stretch.to.moved(left),
    stretch.from.moved(left),
  ]
}

pub fn Wall.body(self) -> List<Point> { @body_along(@line) }

// Walls at a shallower angle than this, which is about 14.5 degrees, run alongside each other. It's
// not the limit of `Segment.is_within_15_degrees_of`, and changing either would change some areas.
const least_corner_sine = 0.25

pub fn make_no_corner(a: Wall, b: Wall) -> Bool {
  a.direction().cross(b.direction()).abs() < least_corner_sine
}

// Tests whether two walls make no corner, and point the same way.
pub fn run_together(a: Wall, b: Wall) -> Bool {
  make_no_corner(a, b) and a.direction().dot(b.direction()) > 0
}
