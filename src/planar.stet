// Turns segments that cross and overlap in any way into a graph whose edges meet only at their
// ends, and finds the faces between those edges.
//
// This is snap rounding: every crossing is rounded to the grid, and every segment is bent through
// each such point that it passes within half a step of. That never makes a new crossing.
part proofs/planar

import ./box_tree { BoxTree }
import ./geometry { Area, Bounds, Point, Segment, cross, line_crossing, shoelace }

// The face around everything.
pub const outside = 0

// A segment that runs along an edge, by its position in the input.
pub data Source { position: Size, is_forward: Bool }

// The edge runs forward from its lesser point. `left` and `right` are the faces beside it.
pub data Edge { line: Segment, sources: List<Source>, left: Size = outside, right: Size = outside }

// An edge, as seen from one of its ends.
pub data Spoke { edge: Size, is_forward: Bool }

pub type Ring = List<Point>

pub type Graph {
  pub readonly edges: List<Edge>,
  // Each point's spokes are in counterclockwise order, and the points are in ascending order.
  pub readonly spokes: Map<Point, List<Spoke>>,
  // Each face's rim and the rims of its islands, with the face on their left.
  pub readonly rings: List<List<Ring>>,
  index: BoxTree,
}

pub fn Graph.of(segments: [Segment]) -> Graph {
  points = meeting_points(segments)
  edges = split_at(segments, points)
  index = BoxTree.of(edges.map(edge => edge.line.bounds()))
  var graph = Graph { edges, spokes: Map(), rings: [[]], index }
  graph.spokes = graph.spokes_around(points)
  graph.number_faces()
  graph
}

// Returns every end and crossing, in ascending order.
fn meeting_points(segments: [Segment]) -> List<Point> {
  index = BoxTree.of(segments.map(segment => segment.bounds()))
  var points = Set<Point>()
  for position, segment in segments {
    points.extend([segment.from, segment.to])
    for other in index.search(box => segment.meets(box)) {
      if other > position and segment.crosses(segments[other]) {
        points.add(line_crossing(segment, segments[other]))
      }
    }
  }

  points.keys().sorted()
}

fn split_at(segments: [Segment], points: [Point]) -> List<Edge> {
  index = BoxTree.of(points.map(point => Bounds { low: point, high: point }))
  var sources = Map<Segment, List<Source>>()
  for position, segment in segments {
    stops = index
      .search(box => segment.meets(box.grown(1)))
      .map(found => points[found])
      .filter(point => segment.passes_through(point))
      .sorted_by(point => segment.progress(point))
    for i in 1..stops.size {
      step = Segment { from: stops[i - 1], to: stops[i] }
      is_forward = step.from < step.to
      line = if is_forward { step } else { step.reversed() }
      sources.get_or_insert(line, []).push(Source { position, is_forward })
    }
  }

  sources.map((line, along) => Edge { line, sources: along })
}

fn Graph.spokes_around(self, points: [Point]) -> Map<Point, List<Spoke>> {
  var spokes = Map.of(points, point => (point, List<Spoke>()))
  for edge, Edge { line, .. } in @edges {
    spokes.get_or_insert(line.from, []).push(Spoke { edge, is_forward: true })
    spokes.get_or_insert(line.to, []).push(Spoke { edge, is_forward: false })
  }

  // Forward spokes fill the right half of the circle, and backward ones the left.
  for _, edit around in spokes {
    around.sort_with((a, b) => {
      if a.is_forward == b.is_forward { cross(@line(a), @line(b)) > 0 } else { a.is_forward }
    })
  }

  spokes
}

pub fn Graph.face_count(self) -> Size { @rings.size }

// Returns the spoke's edge, starting from the spoke's own end.
pub fn Graph.line(self, spoke: Spoke) -> Segment {
  line = @edges[spoke.edge].line
  if spoke.is_forward { line } else { line.reversed() }
}

pub fn Graph.spokes_at(self, point: Point) -> [Spoke] {
  @spokes.get(point) else panic("the point is in the graph")
}

// Returns the positions of the edges that may be within `reach` of the line.
pub fn Graph.edges_near(self, line: Segment, reach: Int) -> List<Size> {
  @index.search(box => line.meets(box.grown(reach + 1)))
}

// Returns the spoke that goes on from this one with the same face on its left, if only the edges
// that `is_wanted` accepts were there. It has to accept this one's.
pub fn Graph.next_around(self, spoke: Spoke, is_wanted: fn(Size) -> Bool) -> Spoke {
  around = @spokes_at(@line(spoke).to)
  var at = around.find_where(other => other.edge == spoke.edge) else panic("an edge has two spokes")
  loop {
    at = (at + around.size - 1) % around.size
    if is_wanted(around[at].edge) { return around[at] }
  }
}

// Returns the closed walk that starts along `first`, and keeps the same face on its left.
fn Graph.ring_from(self, first: Spoke) -> List<Spoke> {
  var ring: List<Spoke> = [first], spoke = first
  loop {
    spoke = @next_around(spoke, _ => true)
    if spoke == first { return ring }
    ring.push(spoke)
  }
}

// A counterclockwise ring is the rim of a new face. Any other ring goes around an island, and is
// part of the face to its west, which has a number already because points come in ascending order.
fn Graph.number_faces(edit self) {
  var walked = Set<Spoke>()
  for first in @spokes.values().flat_map(around => around) {
    if walked.has(first) { continue }
    ring = @ring_from(first)
    is_rim = ring.sum(spoke => @line(spoke).swept_area()) > 0
    face = if is_rim { @face_count() } else { @face_at(@line(first).from) }
    if is_rim { @rings.push([]) }
    corners = ring.map(spoke => @line(spoke).from)
    @rings[face].push(corners)

    walked.extend(ring)
    for spoke in ring {
      edit edge = @edges[spoke.edge]
      if spoke.is_forward { edge.left = face } else { edge.right = face }
    }
  }
}

// Returns the face that holds the point. A point on an edge counts as being just to its west.
pub fn Graph.face_at(self, point: Point) -> Size {
  var nearest: Segment? = none, face: Size = outside
  for number in @index.search(box => box.low.x < point.x and box.low.y <= point.y < box.high.y) {
    edge = @edges[number]
    is_rising = edge.line.from.y < edge.line.to.y
    rising = if is_rising { edge.line } else { edge.line.reversed() }
    if rising.side(point) >= 0 { continue }
    if nearest is some(best) and not is_east_of(rising, best) { continue }
    nearest = rising
    face = if is_rising { edge.right } else { edge.left }
  }

  face
}

// Compares two rising edges that don't cross, and that have some heights in common.
fn is_east_of(a: Segment, b: Segment) -> Bool {
  if a.from == b.from { return cross(a, b) > 0 }
  if a.from.y >= b.from.y { b.side(a.from) < 0 } else { a.side(b.from) > 0 }
}

pub spec fn face_area(edges: [Edge], face: Int) -> Int {
  edges.sum(edge => term_for(edge, edge.left == face, edge.right == face))
}

// What an edge adds to the area of a region, given which of its sides are in that region.
pub spec fn term_for(edge: Edge, has_left: Bool, has_right: Bool) -> Int {
  (if has_left { shoelace(edge.line) } else { 0 })
    - (if has_right { shoelace(edge.line) } else { 0 })
}

// Returns the sides of the region that these faces make up, with the region on their left.
pub fn Graph.boundary(self, is_inside: [Bool]) -> List<Segment> {
  // The area within it is that of those faces, each counted once.
  claim result.sum(side => shoelace(side))
    == range_list(0, is_inside.size)
      .sum(face => if is_inside[face] { face_area(@edges, face) } else { 0 })

  var boundary = List<Segment>()
  for number, edge in @edges {
    invariant boundary.sum(side => shoelace(side)) == region_area(@edges[..number], is_inside)

    if is_inside[edge.left] == is_inside[edge.right] { continue }
    boundary.push(if is_inside[edge.left] { edge.line } else { edge.line.reversed() })
  }

  proof inner_edges_cancel(@edges, is_inside)
  boundary
}

// Returns each face's area. The outside's is minus the sum of the others.
pub fn Graph.face_areas(self) -> List<Area> {
  claim result.size == @face_count()
  claim every face, area in result { area == face_area(@edges, face) }

  var areas = List.filled(@face_count(), Area(0))
  for number, edge in @edges {
    invariant every face, area in areas { area == face_area(@edges[..number], face) }

    areas[edge.left] += edge.line.swept_area()
    areas[edge.right] -= edge.line.swept_area()
  }

  areas
}

// Calls `step(edge, from, to)` once for each face `to` but the outside, with an edge between it and
// a face `from` that's the outside or has had its own call.
pub fn Graph.spread(self, step: fn(Edge, Size, Size)) {
  var borders = List.filled(@face_count(), List<Size>())
  for number, edge in @edges {
    borders[edge.left].push(number)
    borders[edge.right].push(number)
  }

  var is_reached = List.filled(@face_count(), false), waiting: List<Size> = [outside]
  is_reached[outside] = true
  while waiting.pop() is some(from) {
    for number in borders[from] {
      edge = @edges[number]
      to = if edge.left == from { edge.right } else { edge.left }
      if is_reached[to] { continue }
      is_reached[to] = true
      step(edge, from, to)
      waiting.push(to)
    }
  }
}

// This graph's first sources have to be the other's edges. Returns the face of that one which each
// face is part of.
pub fn Graph.faces_within(self, whole: Graph) -> List<Size> {
  var within: List<Size> = List.filled(@face_count(), outside)
  @spread((edge, from, to) => {
    // Rounding may have pressed several edges together, and they're crossed one after another.
    var steps = edge.sources.filter_map(source => {
      Edge { left, right, .. } = try whole.edges.get(source.position)
      if source.is_forward == (to == edge.left) { (right, left) } else { (left, right) }
    })

    var face = within[from]
    while steps.find_where(step => step.0 == face) is some(next) { face = steps.remove(next).1 }
    within[to] = face
  })

  within
}
