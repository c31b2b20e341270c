// Small shapes that several modules' tests share.
import ../geometry { Point, Segment }

// On a grid this coarse, segments often overlap, share ends or cross between grid points.
pub type Coordinate = Int where 0 <= it <= 9
pub data SmallPoint { x: Coordinate, y: Coordinate }
pub data SmallSegment { from: SmallPoint, to: SmallPoint }

pub fn SmallPoint.point(self) -> Point { Point { x: @x, y: @y } }
pub fn SmallSegment.segment(self) -> Segment { Segment { from: @from.point(), to: @to.point() } }

pub fn segment(x1: Int, y1: Int, x2: Int, y2: Int) -> Segment {
  Segment { from: Point { x: x1, y: y1 }, to: Point { x: x2, y: y2 } }
}

// Returns a rectangle's corners, counterclockwise.
pub fn rectangle(left: Int, bottom: Int, right: Int, top: Int) -> List<Point> {
  [
    Point { x: left, y: bottom },
    Point { x: right, y: bottom },
    Point { x: right, y: top },
    Point { x: left, y: top },
  ]
}

// Its floor is 7.7 m by 4.7 m, from (150, 150).
pub const hall =
  "wall 0 0 8000 0 300; wall 8000 0 8000 5000 300; wall 8000 5000 0 5000 300; wall 0 5000 0 0 300"
