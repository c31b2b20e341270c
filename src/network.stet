// The graph of a floor's centre lines. Its faces are the spaces that the walls enclose, and its
// points are where corners need filling in.
import ./geometry { Point, Segment, Vector, cross, sides }
import ./planar { Edge, Graph, Spoke }
import ./polygon
import ./wall { Wall, make_no_corner }

// A sharp corner is cut off this many half thicknesses from its point, which is below 28 degrees.
const mitre_limit = 4.0

// Rounding to the grid can spread a junction over points that are this many micrometres apart.
const junction_blur = 4.0

// A curve's pieces may miss each other by this many micrometres, and be joined by a link.
const rough_joint = 5000.0

pub type Network {
  pub readonly graph: Graph,
  // The thickest wall along each edge, pointing the way that the edge does. A link has none.
  pub readonly walls: List<Wall?>,
  // The edges that are along partings, and those of them that have no wall but a parting's.
  pub readonly partings: Set<Size> = Set(),
  undrawn: Set<Size> = Set(),
}

// The piece between the square ends of the walls along two edges, out to where their faces meet.
pub data Mitre { at: Point, edges: [Size; 2], body: List<Point> }

// A mitre that's a corner of the building if its own walls enclose something, and those along the
// edges `behind` it don't.
pub data Joint { mitre: Mitre, behind: List<Size> }

// A line across a wall of several leaves, and the wall that's carried on along it, pointing
// the same way.
pub data Parting { line: Segment, wall: Wall? = none }

// An edge at a junction, with its wall pointing away from there.
data Arm { spoke: Spoke, wall: Wall }

data Junction { at: Point, arms: List<Arm> }

pub fn Network.of(walls: [Wall], links: [Segment]) -> Network {
  var along: List<Wall?> = walls.map(each => some(each))
  along.grow_by(links.size, none)
  Network.along(walls.map(each => each.line) + links, along)
}

// The new graph's sources are this one's edges, and then the partings.
pub fn Network.parted(self, partings: [Parting]) -> Network {
  lines = @graph.edges.map(edge => edge.line) + partings.map(parting => parting.line)
  var parted = Network.along(lines, @walls + partings.map(parting => parting.wall))
  for number, Edge { sources, .. } in parted.graph.edges {
    if sources.all(source => source.position < @walls.size) { continue }
    parted.partings.add(number)
    if not sources.any(source => @walls.get(source.position) is some(some(_))) {
      parted.undrawn.add(number)
    }
  }

  parted
}

// Each line has its wall, if it has one, at the same position.
fn Network.along(lines: [Segment], walls: [Wall?]) -> Network {
  graph = Graph.of(lines)
  Network { walls: graph.edges.map(edge => thickest_along(edge, walls)), graph }
}

fn thickest_along(edge: Edge, walls: [Wall?]) -> Wall? {
  along = edge.sources.filter_map(source => {
    drawn = try walls[source.position]
    if source.is_forward { drawn } else { drawn.reversed() }
  })

  along.max_by(each => each.thickness)
}

// Returns the wall's body along an edge, or none if the edge is only a link.
pub fn Network.body(self, edge: Size) -> List<Point>? {
  @walls[edge]?.body_along(@graph.edges[edge].line)
}

// The wall points away from the spoke's own end.
pub fn Network.wall_along(self, spoke: Spoke) -> Wall? {
  along = try @walls[spoke.edge]
  if spoke.is_forward { along } else { along.reversed() }
}

// Returns the junctions, each with its arms counterclockwise.
fn Network.junctions(self) -> List<Junction> {
  var junctions = List<Junction>(), seen = Set<Point>()
  for at, _ in @graph.spokes {
    if seen.has(at) { continue }
    points = @blurred_with(at)
    seen.extend(points)
    var arms = points
      .flat_map(point => @arms_at(point))
      .filter(arm => not points.has(@graph.line(arm.spoke).to))
    arms.sort_by(arm => arm.wall.direction().y.atan2(arm.wall.direction().x))
    junctions.push(Junction { at, arms: arms.filter(arm => not @is_slight_overshoot(arm, arms)) })
  }

  junctions
}

// Returns the points that only rounding keeps apart from this one, and the point itself.
fn Network.blurred_with(self, at: Point) -> List<Point> {
  var points: List<Point> = [at], waiting: List<Point> = [at]
  while waiting.pop() is some(point) {
    for line in @graph.spokes_at(point).map(spoke => @graph.line(spoke)) {
      if line.length() > junction_blur or points.has(line.to) { continue }
      points.push(line.to)
      waiting.push(line.to)
    }
  }

  points
}

// Returns a mitre for each corner: a junction where the arms leave more than a half turn empty.
pub fn Network.corners(self) -> List<Mitre> {
  var mitres = List<Mitre>()
  for Junction { at, arms } in @junctions() {
    mitres.extend(corners_between(at, arms))

    // A parting takes nothing from the corner that's drawn.
    drawn = arms.filter(arm => not @undrawn.has(arm.spoke.edge))
    if drawn.size < arms.size { mitres.extend(corners_between(at, drawn)) }
  }

  mitres
}

fn corners_between(at: Point, arms: [Arm]) -> List<Mitre> {
  var mitres = List<Mitre>()
  for i, arm in arms {
    next = arms[(i + 1) % arms.size]
    is_reflex = arm.wall.direction().cross(next.wall.direction()) < 0
    if is_reflex and mitre(at, arm, next) is some(corner) { mitres.push(corner) }
  }

  mitres
}

// Returns a joint for each pair of arms at each junction that's beside open air or on a parting.
// Which of them makes the building's corner depends on which walls run off into the open.
pub fn Network.joints(self, is_open_air: fn(Size) -> Bool) -> List<Joint> {
  var joints = List<Joint>()
  for Junction { at, arms } in @junctions() {
    is_on_outside = arms.any(arm => {
      Edge { left, right, .. } = @graph.edges[arm.spoke.edge]
      is_open_air(left) or is_open_air(right) or @partings.has(arm.spoke.edge)
    })

    if arms.size < 3 or not is_on_outside { continue }
    for i, arm in arms {
      for other in arms[..i] {
        between = mitre(at, other, arm) else continue
        behind = arms.filter(
          third => not third.is_between(other, arm) and not @undrawn.has(third.spoke.edge)
        )
        joints.push(Joint { mitre: between, behind: behind.map(third => third.spoke.edge) })
      }
    }
  }

  joints
}

// Tests whether this is within the lesser angle between two arms, or along one of them.
fn Arm.is_between(self, a: Arm, b: Arm) -> Bool {
  turn = cross(a.wall.line, b.wall.line).sign()
  cross(a.wall.line, @wall.line).sign() * turn >= 0
    and cross(@wall.line, b.wall.line).sign() * turn >= 0
}

// Tests whether the arm is just the end of a wall that was drawn past a junction, but not as far as
// the far face. The corner there is mitred as if the wall had stopped in time.
// If it leads on to another wall, the corner is there and not here.
fn Network.is_slight_overshoot(self, arm: Arm, arms: [Arm]) -> Bool {
  if arms.size <= 2 { return false }
  far_face = arms.map(other => other.wall.half_thickness()).max() else panic("there are arms")
  stops = @stops_within(arm, far_face, false) else return false
  not @curves_away(arm, far_face)
    and @stops_within(arm, far_face, true) is not none
    and stops.flat_map(point => @arms_at(point)).all(other => {
      make_no_corner(arm.wall, other.wall) or @stops_within(other, far_face, true) is not none
    })
}

// Tests whether the arm is part of a curve that goes on as far as `reach`, or comes full circle.
fn Network.curves_away(self, arm: Arm, reach: F64) -> Bool {
  start = @graph.line(arm.spoke).from
  var seen = Set<Spoke>(), waiting: List<Arm> = [arm]
  while waiting.pop() is some(piece) {
    point = @graph.line(piece.spoke).to
    is_far = start.vector_to(point).length() >= reach
    if (is_far or point == start) and not run_together(arm.wall, piece.wall) { return true }
    if is_far { continue }
    for spoke in @graph.spokes_at(point) {
      if @walls[spoke.edge] is none and @graph.line(spoke).length() > rough_joint { continue }
      next = Arm { spoke, wall: @wall_along(spoke) else piece.wall }
      if seen.has(spoke) or not next.wall.heads_on_from(piece.wall) { continue }
      seen.add(spoke)
      waiting.push(next)
    }
  }

  false
}

// Follows an arm's wall, which may be in pieces or drawn twice, and returns the points on the way.
// Returns none if it goes on as far as `reach`.
fn Network.stops_within(self, arm: Arm, reach: F64, follows_links: Bool) -> List<Point>? {
  start = @graph.line(arm.spoke).from
  var stops = List<Point>(), waiting: List<Spoke> = [arm.spoke]
  while waiting.pop() is some(spoke) {
    point = @graph.line(spoke).to
    ahead = start.vector_to(point).dot(arm.wall.direction())
    if ahead >= reach and @walls[spoke.edge] is not none { return none }
    if ahead <= 0 or ahead >= reach or stops.has(point) { continue }
    stops.push(point)
    waiting.extend(@graph.spokes_at(point).filter(next => {
      along = @wall_along(next) else return follows_links
      run_together(arm.wall, along) and not passes_beside(along, arm.wall, start)
    }))
  }

  stops
}

fn Network.arms_at(self, point: Point) -> List<Arm> {
  @graph.spokes_at(point).filter_map(spoke => Arm { spoke, wall: try @wall_along(spoke) })
}

fn run_together(a: Wall, b: Wall) -> Bool {
  make_no_corner(a, b) and a.direction().dot(b.direction()) > 0
}

// Tests whether a wall comes from well behind the junction `at`, and clear of the `main` one. It's
// then a leaf of that wall, and doesn't carry it on.
fn passes_beside(leaf: Wall, main: Wall, at: Point) -> Bool {
  leaf.line.from.vector_to(at).dot(leaf.direction()) > F64(leaf.thickness + main.thickness)
    and leaf.line.shortest_from(at).length() > main.half_thickness()
}

// Returns what both walls would cover if they ran on past the point, or none if that's nothing.
fn mitre(at: Point, a: Arm, b: Arm) -> Mitre? {
  if run_together(a.wall, b.wall) { return none }

  (first, second) = (a.wall.direction(), b.wall.direction())
  reach = mitre_limit * max(a.wall.half_thickness(), b.wall.half_thickness())
  left = first.perpendicular() * a.wall.half_thickness()
  var corners: List<Vector> = [left, left - first * reach, -left - first * reach, -left]
  corners = polygon.clip(corners, point => second.dot(point))
  corners = polygon.clip(corners, point => -second.dot(point) - reach)
  corners = polygon.clip(corners, point => second.cross(point) - b.wall.half_thickness())
  corners = polygon.clip(corners, point => -second.cross(point) - b.wall.half_thickness())

  body = corners.map(corner => at.moved(corner))
  if sides(body).sum(side => side.swept_area()) <= 0 { return none }
  Mitre { at, edges: [a.spoke.edge, b.spoke.edge], body }
}
