// Where a wall, an opening or a divider stops.
import ./geometry { Point, Segment }
import ./proximity { touching }
import ./wall { Wall }

// `inward` runs from the end to its line's other one. `face` is a square end, or just a point.
pub data End { inward: Segment, face: List<Point> }

pub fn of_wall(drawn: Wall) -> List<End> {
  body = drawn.body()
  [
    End { inward: drawn.line, face: [body[0], body[3]] },
    End { inward: drawn.line.reversed(), face: [body[1], body[2]] },
  ]
}

pub fn of_divider(line: Segment) -> List<End> {
  [line, line.reversed()].map(inward => End { inward, face: [inward.from] })
}

// Tests whether a wall with this centre line runs alongside the end, and goes no further.
pub fn stops_alongside(line: Segment, end: End) -> Bool {
  Segment { from, to } = end.inward
  outward = to.vector_to(from) / end.inward.length()
  line.is_within_15_degrees_of(end.inward)
    and line.ends().all(point => from.vector_to(point).dot(outward) <= F64(touching))
}
