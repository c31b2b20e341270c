// Finds where walls, openings and dividers stop with nothing to meet, as they were drawn.
import ./box_tree { BoxTree }
import ./ends { End, stops_alongside }
import ./geometry { Bounds, Point, Segment }
import ./lists { distinct }
import ./openings
import ./plan { Floor }
import ./proximity { distance, touching }

// A wall, an opening or a divider. A divider's body is just its line.
data Stroke { line: Segment, body: List<Point>, ends: List<End>, is_wall: Bool }

// Returns each point once, in ascending order.
pub fn find(floor: Floor, tolerance: Int) -> List<Point> {
  strokes = strokes_of(floor.in_standard_order(), tolerance)
  index = BoxTree.of(strokes.map(stroke => Bounds.around(stroke.body)))
  reach = max(tolerance, touching)
  var loose = List<Point>()
  for own, stroke in strokes {
    for end in stroke.ends {
      is_met = index.overlapping(Bounds.around(end.face).grown(reach + 1)).any(other => {
        other != own
          and distance(end.face, strokes[other].body) <= reach
          and not (strokes[other].is_wall and stops_alongside(strokes[other].line, end))
      })

      if not is_met { loose.push(end.inward.from) }
    }
  }

  distinct(loose)
}

fn strokes_of(floor: Floor, tolerance: Int) -> List<Stroke> {
  walls = openings.fill(floor.openings, floor.walls, tolerance).among(floor.walls)
  walls.map(each => Stroke {
    line: each.line,
    body: each.body(),
    ends: ends.of_wall(each),
    is_wall: true,
  })
    + floor.dividers.map(line => Stroke {
      line,
      body: line.ends(),
      ends: ends.of_divider(line),
      is_wall: false,
    })
}
