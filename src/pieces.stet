// The solid pieces of a floor, which are its walls and their corners, and how near they come to
// each other.
import ./bends { Bends, Stop }
import ./box_tree { BoxTree }
import ./geometry { Bounds, Point, Segment }
import ./mitres
import ./network { Network }
import ./proximity { are_touching, distance, touching }
import ./wall { Wall }

// The body is convex. The spine is a wall's centre line, or the point that a corner is at.
pub data Piece { body: List<Point>, spine: Segment }

// Two pieces by their positions, the lesser first, and the clear distance between them.
pub data Pair { first: Size, second: Size, distance: Int }

// The first pieces are the walls', in the same order.
pub type Pieces {
  pub readonly walls: List<Wall>,
  pub readonly all: List<Piece>,
  index: BoxTree,
  bends: Bends,
}

pub fn Pieces.of(walls: [Wall]) -> Pieces {
  claim result.walls == walls

  var all = walls.map(each => Piece { body: each.body(), spine: each.line })
  for corner in mitres.corners(Network.of(walls, [])) {
    spine = Segment { from: corner.at, to: corner.at }
    all.push(Piece { body: corner.body, spine })
  }

  index = BoxTree.of(all.map(piece => Bounds.around(piece.body)))
  Pieces { walls, all, index, bends: Bends.of(walls) }
}

pub fn Pieces.corners(self) -> [Piece] { @all[@walls.size..] }

// Returns the positions of the pieces that may be within `reach` of the shape.
pub fn Pieces.near(self, shape: [Point], reach: Int) -> List<Size> {
  @index.overlapping(Bounds.around(shape).grown(reach + 1))
}

pub fn Pieces.touched_by(self, shape: [Point]) -> List<Size> {
  @near(shape, touching).filter(position => are_touching(shape, @all[position].body))
}

pub fn Pieces.pair(self, a: Size, b: Size) -> Pair {
  Pair { first: min(a, b), second: max(a, b), distance: distance(@all[a].body, @all[b].body) }
}

pub fn Pieces.pairs_within(self, reach: Int) -> List<Pair> {
  claim every pair in result { pair.distance <= reach }

  var pairs = List<Pair>()
  for first, piece in @all {
    for second in @near(piece.body, reach) {
      if second <= first { continue }
      pair = @pair(first, second)
      if pair.distance <= reach { pairs.push(pair) }
    }
  }

  pairs
}

// Tests whether a line from the first of a pair to the second only cuts across a bend.
pub fn Pieces.is_across_bend(self, pair: Pair, line: Segment) -> Bool {
  @bends.join(@ends_from(pair.first, line.from), @ends_from(pair.second, line.to))
}

// Returns the ends of a piece's spine, and how far along it they are from abreast of the point.
fn Pieces.ends_from(self, position: Size, point: Point) -> List<Stop> {
  spine = @all[position].spine
  Wall { thickness, .. } = @walls.get(position) else return [Stop { at: spine.from, distance: 0 }]
  foot = spine.shortest_from(point).to
  spine.ends().map(at => Stop { at, distance: foot.vector_to(at).length() / F64(thickness) })
}
