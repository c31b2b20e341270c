// Walls that run side by side are leaves of one wall, if they're joined at both ends of the stretch
// where they do. They may not be quite parallel, so each end has to be looked at by itself.
import ./geometry { Point, Segment }
import ./pieces { Pair, Pieces }
import ./proximity { touching }
import ./wall { Wall, make_no_corner }

// One end of that stretch. `first` and `second` are what the pair have there: the square end of the
// one that stops, and the body of the other. The tie runs from one centre line to the other.
pub data LeafEnd { first: List<Point>, second: List<Point>, tie: Segment }

// Returns both ends, or none unless the pair are walls that run side by side.
pub fn ends(solids: Pieces, pair: Pair) -> List<LeafEnd> {
  if pair.second >= solids.walls.size { return [] }
  (a, drawn) = (solids.walls[pair.first], solids.walls[pair.second])
  if not run_side_by_side(a, drawn) { return [] }

  b = if a.direction().dot(drawn.direction()) > 0 { drawn } else { drawn.reversed() }
  [start_of(a, b), start_of(a.reversed(), b.reversed())]
}

// Where a wall and its lining stop at another wall, closing the gap from either closes both, so the
// other's isn't repaired. It still has to run on to the corner. Returns the `close` pairs of walls
// that have a gap, and that a leaf of one of them joins.
pub fn joined_by_lining(solids: Pieces, close: [Pair]) -> Set<Pair> {
  var neighbors = List.filled(solids.walls.size, List<Size>())
  for pair in close.filter(pair => pair.second < solids.walls.size) {
    neighbors[pair.first].push(pair.second)
    neighbors[pair.second].push(pair.first)
  }

  lined = close.filter(pair => {
    pair.distance > touching
      and pair.second < solids.walls.size
      and neighbors[pair.first].any(third => {
        neighbors[pair.second].has(third)
          and [pair.first, pair.second].any(
            own => run_side_by_side(solids.walls[own], solids.walls[third])
          )
      })
  })

  Set.of(lined)
}

fn run_side_by_side(a: Wall, b: Wall) -> Bool {
  make_no_corner(a, b)
    and b.line.ends().any(end => a.line.progress(end) >= 0)
    and b.line.ends().any(end => a.reversed().line.progress(end) >= 0)
}

// Both walls point the same way.
fn start_of(a: Wall, b: Wall) -> LeafEnd {
  if a.line.progress(b.line.from) > 0 {
    LeafEnd { first: a.body(), second: square_start(b), tie: a.line.shortest_from(b.line.from) }
  } else {
    LeafEnd { first: square_start(a), second: b.body(), tie: b.line.shortest_from(a.line.from) }
  }
}

fn square_start(leaf: Wall) -> List<Point> {
  body = leaf.body()
  [body[0], body[3]]
}
