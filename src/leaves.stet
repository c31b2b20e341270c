// Walls that run side by side are leaves of one wall, if they're joined at both ends of the stretch
// where they do. They may not be quite parallel, so each end has to be looked at by itself.
import ./geometry { Point, Segment }
import ./pieces { Pair, Pieces }
import ./wall { Wall, are_nearly_parallel }

// One end of that stretch. `first` and `second` are what the pair have there: the square end of the
// one that stops, and the body of the other. The tie runs from one centre line to the other.
pub data LeafEnd { first: List<Point>, second: List<Point>, tie: Segment }

// Returns both ends, or none unless the pair are walls that run side by side.
pub fn ends(solids: Pieces, pair: Pair) -> List<LeafEnd> {
  if pair.second >= solids.walls.size { return [] }
  (a, drawn) = (solids.walls[pair.first], solids.walls[pair.second])
  if not are_nearly_parallel(a, drawn) { return [] }

  b = if a.direction().dot(drawn.direction()) > 0 { drawn } else { drawn.reversed() }
  if a.line.progress(b.line.to) < 0 or a.reversed().line.progress(b.line.from) < 0 { return [] }
  [start_of(a, b), start_of(a.reversed(), b.reversed())]
}

// Both walls point the same way.
fn start_of(a: Wall, b: Wall) -> LeafEnd {
  if a.line.progress(b.line.from) > 0 {
    LeafEnd { first: a.body(), second: square_start(b), tie: a.line.shortest_from(b.line.from) }
  } else {
    LeafEnd { first: square_start(a), second: b.body(), tie: b.line.shortest_from(a.line.from) }
  }
}

fn square_start(leaf: Wall) -> List<Point> {
  body = leaf.body()
  [body[0], body[3]]
}
