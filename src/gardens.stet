// Where a wall of two leaves runs on past the building, one face lies between its leaves all the
// way. Finds the lines that part the building's stretch of it from the garden wall.
import ./box_tree { BoxTree }
import ./geometry { Point, Segment, Vector, line_crossing, rounded }
import ./network { CentreLine, Network }
import ./planar { Edge, Spoke }
import ./roles { Roles, widest_cavity }
import ./units { millimetre }
import ./wall { Wall, make_no_corner }

// Rounding to whole millimetres moves two walls together or apart by less than this.
const slack = F64(2 * millimetre)

// A garden wall is looked for this many millimetres past the building's face, since one that leaves
// at a slant has a leaf that starts before the other.
const distances: List<Int> = [0, 100, 200, 400, 800, 1600]

// A line that's 15 degrees from a wall takes this many of its widths to cross it.
const longest_crossing = 4.0

// These are sines. Pieces of a straight wall turn by less than the first, which is about a degree.
const least_turn = 0.015
const least_slant = 0.1

type Site { network: read Network, roles: read Roles }

// One of two walls that meet with open air in the angle between them. It points away from `at`,
// and `outward` points from it to the open air.
data Flank { at: Point, wall: Wall, outward: Vector }

// Leaves that go no further than a wall's far face have only been drawn past a corner.
fn Flank.past_face(self) -> F64 { @wall.half_thickness() + slack }

// An outside wall that's carried straight on across a garden wall, along `line`.
data CarriedWall {
  line: Segment,
  wall: Wall,
  step: Step,
  // Where a wall is drawn along the line already, rounding may leave it a hair to one side. So it's
  // made part of the parting too.
  already_drawn: List<Segment>,
}

// The way from where a carried wall stops to the far leaf, which is carried on along it. It has no
// length unless the wall misses that leaf's end.
data Step { line: Segment, leaf: Wall }

fn CarriedWall.lines(self) -> List<CentreLine> {
  [CentreLine { line: @line, wall: @wall }, CentreLine { line: @step.line, wall: @step.leaf }]
    + @already_drawn.map(line => CentreLine { line })
}

pub fn parting_lines(network: Network, roles: Roles) -> List<CentreLine> {
  site = Site { network, roles }
  var carried = List<CentreLine>(), square = List<Segment>()
  for (outside_wall, leaf) in site.angles().flat_map(((a, b)) => [(a, b), (b, a)]) {
    if site.carried_across(outside_wall, leaf) is some(across) {
      carried.extend(across.lines())
    } else if site.line_across(leaf, outside_wall.past_face()) is some(line) {
      square.push(site.line_across(leaf, slack) else line)
    }
  }

  // A garden wall that no wall is carried across is parted squarely, where it starts.
  index = BoxTree.of(carried.map(each => each.line.bounds()))
  needed = square.filter(line => {
    index.overlapping(line.bounds().grown(rounded(line.length()))).is_empty()
  })

  (carried + needed.map(line => CentreLine { line })).filter(each => each.line.from != each.line.to)
}

// Returns the angles that a garden wall could make with the building, as seen from the open air.
fn Site.angles(self) -> List<(Flank, Flank)> {
  graph = @network.graph
  var angles = List<(Flank, Flank)>()
  for edge in 0..graph.edges.size {
    spoke = @facing_out(edge) else continue
    before = @network.wall_along(spoke) else continue
    (next, after) = @next_wall(spoke)
    if before.direction().cross(after.direction()) < least_turn { continue }
    angles.push(
      (
        Flank { at: graph.line(spoke).to, wall: before.reversed(), outward: left_of(before) },
        Flank { at: graph.line(next).from, wall: after, outward: left_of(after) },
      )
    )
  }

  angles
}

fn left_of(wall: Wall) -> Vector { wall.direction().perpendicular() }

// Returns the way along an edge that has open air on its left, if it has that on just one side.
fn Site.facing_out(self, edge: Size) -> Spoke? {
  Edge { left, right, .. } = @network.graph.edges[edge]
  is_forward = @roles.is_open_air(left)
  if is_forward == @roles.is_open_air(right) { none } else { Spoke { edge, is_forward } }
}

// Returns the next wall that faces the same open air. The start has to be a wall's.
fn Site.next_wall(self, start: Spoke) -> (Spoke, Wall) {
  var spoke = start
  loop {
    spoke = @network.graph.next_around(spoke, edge => @facing_out(edge) is not none)
    if @network.wall_along(spoke) is some(wall) { return (spoke, wall) }
  }
}

// If `leaf` is one of a garden wall's, carries the wall that it leaves straight on across that. The
// corner there is then mitred as a solid wall's is.
fn Site.carried_across(self, outside_wall: Flank, leaf: Flank) -> CarriedWall? {
  if make_no_corner(outside_wall.wall, leaf.wall) { return none }
  face = outside_wall.past_face()
  lines = distances.filter_map(distance => @line_across(leaf, face + F64(distance * millimetre)))
  width = (try lines.first()).length()
  wall = outside_wall.wall.reversed()
  from = outside_wall.at
  ray = Segment { from, to: from.moved(wall.direction() * (longest_crossing * width + face)) }
  step = try @way_out(ray, wall.half_thickness())
  line = Segment { from, to: step.line.from }
  CarriedWall { line, wall, step, already_drawn: @walls_along(line) }
}

// Finds where a ray comes to a wall that has open air beyond it, or misses its end by no more than
// `miss`. Returns the step from there to that wall.
fn Site.way_out(self, ray: Segment, miss: F64) -> Step? {
  onward = ray.from.vector_to(ray.to) / ray.length()
  steps = @network.graph.edges_near(ray, rounded(miss)).filter_map(edge => {
    spoke = try @facing_out(edge)
    far = try @network.wall_along(spoke)
    if far.direction().cross(onward) < least_slant { return none }
    line = @network.graph.line(spoke).shortest_from(line_crossing(ray, far.line))
    if not ray.is_abreast_of(line.from) or line.length() > miss { return none }
    is_forward = line.from.vector_to(line.to).dot(far.direction()) > 0
    Step { line, leaf: if is_forward { far } else { far.reversed() } }
  })

  steps.min_by(step => ray.from.vector_to(step.line.from).length() + step.line.length())
}

fn Site.walls_along(self, line: Segment) -> List<Segment> {
  @network.graph.edges_near(line, rounded(slack))
    .filter(edge => @network.walls[edge] is not none)
    .map(edge => @network.graph.edges[edge].line)
    .filter(drawn => drawn.ends().all(end => line.distance_from(end) <= slack))
}

// Where a line crosses an edge, on its way from one face to another.
data Crossing { at: Point, wall: Wall?, from: Size, to: Size }

// Returns the line from a leaf to the far one of its garden wall, at this distance along it.
// Returns none unless there are just leaves and cavities there, with open air on both sides.
fn Site.line_across(self, leaf: Flank, distance: F64) -> Segment? {
  crossings = @through_wall(leaf, distance)
  (start, end) = (try crossings.first(), try crossings.last())
  (near, far) = (try start.wall, try end.wall)
  if not (@roles.is_open_air(end.to) and make_no_corner(near, far)) { return none }

  // A cavity may be wider here than on average. The one around a bay or a pier isn't so long.
  widest = max(widest_cavity + slack, distance / 4)
  var reached = 0.0
  for Crossing { at, wall, .. } in crossings {
    next = wall else continue
    if not make_no_corner(next, near) { continue }
    depth = start.at.vector_to(at).length()
    if depth - next.half_thickness() - reached > widest { return none }
    reached = max(reached, depth + next.half_thickness())
  }

  Segment { from: start.at, to: end.at }
}

// Goes squarely into a leaf from the open air, and returns the crossings as far as a space or more
// open air. Returns nothing if the leaf isn't there, or has one of those straight behind it.
fn Site.through_wall(self, leaf: Flank, distance: F64) -> List<Crossing> {
  centre = leaf.at.moved(leaf.wall.direction() * distance)
  from = centre.moved(leaf.outward * leaf.past_face())
  var depth = leaf.past_face()
  loop {
    crossings = @crossings(Segment { from, to: centre.moved(-leaf.outward * depth) })
    start = crossings.first() else return []
    if not (@roles.is_open_air(start.from) and @is_in_wall(start.to)) { return [] }
    if crossings.find_where(each => not @is_in_wall(each.to)) is some(last) {
      return copy crossings[..=last]
    }

    depth *= 2
  }
}

fn Site.is_in_wall(self, face: Size) -> Bool {
  not @roles.is_open_air(face) and @roles.space_of(face) is none
}

// Returns them in order along the ray.
fn Site.crossings(self, ray: Segment) -> List<Crossing> {
  crossings = @network.graph.edges_near(ray, 0).filter_map(edge => {
    Edge { line, left, right, .. } = @network.graph.edges[edge]
    is_leftward = ray.side(line.from) > 0
    if is_leftward == (ray.side(line.to) > 0) { return none }
    (from, to) = if is_leftward { (right, left) } else { (left, right) }
    Crossing { at: line_crossing(line, ray), wall: @network.walls[edge], from, to }
  })

  crossings.filter(each => ray.is_abreast_of(each.at)).sorted_by(each => ray.progress(each.at))
}
