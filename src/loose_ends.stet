// Finds where walls, openings and dividers stop with nothing to meet, as they were drawn.
import ./box_tree { BoxTree }
import ./geometry { Bounds, Point, Segment }
import ./openings
import ./pieces { distance, touching }
import ./plan { Floor, distinct }

// A wall, an opening or a divider. A divider's body is just its line.
data Stroke { line: Segment, body: List<Point>, is_wall: Bool }

// `inward` runs from the end to the stroke's other one. `face` is its square end, or just a point.
data End { inward: Segment, face: List<Point> }

// Returns each point once, in ascending order.
pub fn find(floor: Floor, tolerance: Int) -> List<Point> {
  strokes = strokes_of(floor.in_standard_order(), tolerance)
  index = BoxTree.of(strokes.map(stroke => Bounds.around(stroke.body)))
  reach = max(tolerance, touching)
  var loose = List<Point>()
  for own, stroke in strokes {
    for end in stroke.ends() {
      is_met = index.overlapping(Bounds.around(end.face).grown(reach + 1)).any(other => {
        other != own
          and distance(end.face, strokes[other].body) <= reach
          and not strokes[other].stops_alongside(end)
      })

      if not is_met { loose.push(end.inward.from) }
    }
  }

  distinct(loose)
}

fn strokes_of(floor: Floor, tolerance: Int) -> List<Stroke> {
  walls = openings.fill(floor.openings, floor.walls, tolerance).among(floor.walls)
  walls.map(each => Stroke { line: each.line, body: each.body(), is_wall: true })
    + floor.dividers.map(line => Stroke { line, body: line.ends(), is_wall: false })
}

fn Stroke.ends(self) -> List<End> {
  (first, last): (List<Point>, List<Point>) = if @is_wall {
    ([@body[0], @body[3]], [@body[1], @body[2]])
  } else {
    ([@line.from], [@line.to])
  }

  [End { inward: @line, face: first }, End { inward: @line.reversed(), face: last }]
}

// Tests whether this is a wall that runs alongside the end, and goes no further.
fn Stroke.stops_alongside(self, end: End) -> Bool {
  Segment { from, to } = end.inward
  outward = to.vector_to(from) / end.inward.length()
  @is_wall
    and @line.is_within_15_degrees_of(end.inward)
    and @line.ends().all(point => from.vector_to(point).dot(outward) <= F64(touching))
}
