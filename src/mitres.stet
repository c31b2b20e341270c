// Walls have square ends, so a corner has a piece missing. Finds the mitres that fill those in.
import ./geometry { Point, Vector, cross, sides }
import ./network { Arm, Network }
import ./overshoots
import ./partings { Partings }
import ./planar { Edge }
import ./polygon
import ./wall { run_together }

// A sharp corner is cut off this many half thicknesses from its point, which is below 28 degrees.
const mitre_limit = 4.0

// Rounding to the grid can spread a junction over points that are this many micrometres apart.
const junction_blur = 4.0

// The piece between the square ends of the walls along two edges, out to where their faces meet.
pub data Mitre { at: Point, edges: [Size; 2], body: List<Point> }

// A mitre that's a corner of the building if its own walls enclose something, and those along the
// edges `behind` it don't.
pub data Joint { mitre: Mitre, behind: List<Size> }

// Its arms are counterclockwise.
data Junction { at: Point, arms: List<Arm> }

fn junctions(network: Network) -> List<Junction> {
  var found = List<Junction>(), seen = Set<Point>()
  for at, _ in network.graph.spokes {
    if seen.has(at) { continue }
    points = blurred_with(network, at)
    seen.extend(points)
    var arms = points
      .flat_map(point => network.arms_at(point))
      .filter(arm => not points.has(network.graph.line(arm.spoke).to))
    arms.sort_by(arm => arm.wall.direction().y.atan2(arm.wall.direction().x))
    found.push(Junction {
      at,
      arms: arms.filter(arm => not overshoots.is_slight(network, arm, arms)),
    })
  }

  found
}

// Returns the points that only rounding keeps apart from this one, and the point itself.
fn blurred_with(network: Network, at: Point) -> List<Point> {
  var points: List<Point> = [at], waiting: List<Point> = [at]
  while waiting.pop() is some(point) {
    for line in network.graph.spokes_at(point).map(spoke => network.graph.line(spoke)) {
      if line.length() > junction_blur or points.has(line.to) { continue }
      points.push(line.to)
      waiting.push(line.to)
    }
  }

  points
}

// Returns a mitre for each corner: a junction where the arms leave more than a half turn empty.
pub fn corners(network: Network, partings: Partings = Partings {}) -> List<Mitre> {
  var found = List<Mitre>()
  for Junction { at, arms } in junctions(network) {
    found.extend(corners_between(at, arms))

    // A parting takes nothing from the corner that's drawn.
    drawn = arms.filter(arm => not partings.undrawn.has(arm.spoke.edge))
    if drawn.size < arms.size { found.extend(corners_between(at, drawn)) }
  }

  found
}

fn corners_between(at: Point, arms: [Arm]) -> List<Mitre> {
  var found = List<Mitre>()
  for i, arm in arms {
    next = arms[(i + 1) % arms.size]
    is_reflex = arm.wall.direction().cross(next.wall.direction()) < 0
    if is_reflex and mitre(at, arm, next) is some(corner) { found.push(corner) }
  }

  found
}

// Returns a joint for each pair of arms at each junction that's beside open air or on a parting.
// Which of them makes the building's corner depends on which walls run off into the open.
pub fn joints(
  network: Network,
  is_open_air: fn(Size) -> Bool,
  partings: Partings = Partings {},
) -> List<Joint> {
  var found = List<Joint>()
  for Junction { at, arms } in junctions(network) {
    is_on_outside = arms.any(arm => {
      Edge { left, right, .. } = network.graph.edges[arm.spoke.edge]
      is_open_air(left) or is_open_air(right) or partings.edges.has(arm.spoke.edge)
    })

    if arms.size < 3 or not is_on_outside { continue }
    for i, arm in arms {
      for other in arms[..i] {
        between = mitre(at, other, arm) else continue
        behind = arms.filter(
          third => not is_between(third, other, arm) and not partings.undrawn.has(third.spoke.edge)
        )
        found.push(Joint { mitre: between, behind: behind.map(third => third.spoke.edge) })
      }
    }
  }

  found
}

// Tests whether an arm is within the lesser angle between two others, or along one of them.
fn is_between(arm: Arm, a: Arm, b: Arm) -> Bool {
  turn = cross(a.wall.line, b.wall.line).sign()
  cross(a.wall.line, arm.wall.line).sign() * turn >= 0
    and cross(arm.wall.line, b.wall.line).sign() * turn >= 0
}

// Returns what both walls would cover if they ran on past the point, or none if that's nothing.
fn mitre(at: Point, a: Arm, b: Arm) -> Mitre? {
  if run_together(a.wall, b.wall) { return none }

  (first, second) = (a.wall.direction(), b.wall.direction())
  reach = mitre_limit * max(a.wall.half_thickness(), b.wall.half_thickness())
  left = first.perpendicular() * a.wall.half_thickness()
  var corners: List<Vector> = [left, left - first * reach, -left - first * reach, -left]
  corners = polygon.clip(corners, point => second.dot(point))
  corners = polygon.clip(corners, point => -second.dot(point) - reach)
  corners = polygon.clip(corners, point => second.cross(point) - b.wall.half_thickness())
  corners = polygon.clip(corners, point => -second.cross(point) - b.wall.half_thickness())

  body = corners.map(corner => at.moved(corner))
  if sides(body).sum(side => side.swept_area()) <= 0 { return none }
  Mitre { at, edges: [a.spoke.edge, b.spoke.edge], body }
}
