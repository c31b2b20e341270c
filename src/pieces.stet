// The solid pieces of a floor, which are its walls and their corners, and how near they come to
// each other.
import ./box_tree { BoxTree }
import ./curves { Bends, Stop }
import ./geometry { Bounds, Point, Segment }
import ./mitres
import ./network { Network }
import ./proximity { are_touching, distance, touching }
import ./wall { Wall }

// The body is convex. The spine is a wall's centre line, or the point that a corner is at.
pub data Piece { body: List<Point>, spine: Segment }

// Two pieces by their positions, the lesser first, and the clear distance between them.
pub data Pair { first: Size, second: Size, distance: Int }

// The first pieces are the walls', in the same order.
pub type Pieces {
  pub readonly walls: List<Wall>,
  pub readonly all: List<Piece>,
  index: BoxTree,
  bends: Bends,
}

pub fn Pieces.of(walls: [Wall]) -> Pieces {
  claim result.walls == walls

  var all = walls.map(each => Piece { body: each.body(), spine: each.line })
  for corner in mitres.corners(Network.of(walls, [])) {
    spine = Segment { from: corner.at, to: corner.at }
    all.push(Piece { body: corner.body, spine })
  }

  index = BoxTree.of(all.map(piece => Bounds.around(piece.body)))
  Pieces { walls, all, index, bends: Bends.of(walls) }
}

pub fn Pieces.corners(self) -> [Piece] { @all[@walls.size..] }

// Returns the positions of the pieces that may be within `reach` of the shape.
pub fn Pieces.near(self, shape: [Point], reach: Int) -> List<Size> {
  @index.overlapping(Bounds.around(shape).grown(reach + 1))
}

pub fn Pieces.touched_by(self, shape: [Point]) -> List<Size> {
  @near(shape, touching).filter(position => are_touching(shape, @all[position].body))
}

pub fn Pieces.pair(self, a: Size, b: Size) -> Pair {
  Pair { first: min(a, b), second: max(a, b), distance: distance(@all[a].body, @all[b].body) }
}

pub fn Pieces.pairs_within(self, reach: Int) -> List<Pair> {
  claim every pair in result { pair.distance <= reach }

  var pairs = List<Pair>()
  for first, piece in @all {
    for second in @near(piece.body, reach) {
      if second <= first { continue }
      pair = @pair(first, second)
      if pair.distance <= reach { pairs.push(pair) }
    }
  }

  pairs
}

// Tests whether a bend joins the pair already, between the places that are nearest to two points.
pub fn Pieces.bend_joins(self, pair: Pair, by_first: Point, by_second: Point) -> Bool {
  @bends.join(@stops_from(pair.first, by_first), @stops_from(pair.second, by_second))
}

fn Pieces.stops_from(self, position: Size, point: Point) -> List<Stop> {
  drawn = @walls.get(position) else return [Stop { at: @all[position].spine.from, distance: 0 }]
  curves.stops_from(drawn, point)
}
