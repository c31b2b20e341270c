// A slow and plain way to measure plans whose walls meet at a slant. A plan is a patchwork of
// convex bays, with walls along some of their sides. It shares no code with the program.
import random
import vectors { vec2 }
import ./grid { Measures, Room }
import ./shapes { Shape, Spot, direction, spot }

const columns = 3
const rows = 2
const spacing = 4000

// In millimetres.
pub type Node = (Int, Int)

// Its corners run counterclockwise.
pub data Bay { corners: List<Node> }

pub fn Bay.shape(self) -> Shape { Shape.of(@corners.map(corner => spot(corner))) }

pub fn Bay.sides(self) -> List<(Node, Node)> {
  List.filled_by(@corners.size, i => (@corners[i], @corners[(i + 1) % @corners.size]))
}

pub fn node(at: Spot) -> Node { (whole(at.x), whole(at.y)) }

pub fn whole(number: F64) -> Int {
  number.round().to_int() else panic("a model's plan is small")
}

// Returns the corners of a warped grid, by column and row.
fn random_nodes(edit rng: random.Rng) -> Map<(Int, Int), Node> {
  var nodes = Map<(Int, Int), Node>()
  for x in 0..=columns {
    for y in 0..=rows {
      nodes[(x, y)] = (spacing * x + rng.between(-700, 700), spacing * y + rng.between(-700, 700))
    }
  }

  nodes
}

fn quadrilaterals(nodes: Map<(Int, Int), Node>) -> List<Bay> {
  nodes.keys().filter(((x, y)) => x > 0 and y > 0).map(((x, y)) => {
    Bay { corners: [(x - 1, y - 1), (x, y - 1), (x, y), (x - 1, y)].map(at => nodes[at]) }
  })
}

// Their angles run from about 17 to 145 degrees.
fn random_triangles(edit rng: random.Rng) -> List<Bay> {
  var bays = List<Bay>()
  for around in quadrilaterals(random_nodes(edit rng)) {
    first = rng.below(2)
    for start in [first, first + 2] {
      bays.push(Bay { corners: List.filled_by(3, i => around.corners[(start + i) % 4]) })
    }
  }

  bays
}

// A wall along one side of a bay. It may have an opening in its middle, which is this wide.
pub data Span { from: Node, to: Node, thickness: Int, opening: F64 = 0 }

fn Span.bodies(self) -> List<Shape> {
  (from, to) = (spot(@from), spot(@to))
  if @opening == 0 { return [Shape.strip(from, to, F64(@thickness))] }
  [from, to].map(end => {
    jamb = (from + to) / 2 + direction((from + to) / 2, end) * (@opening / 2)
    Shape.strip(end, jamb, F64(@thickness))
  })
}

fn Span.has_end(self, end: Node) -> Bool { @from == end or @to == end }

fn Span.away_from(self, end: Node) -> Spot {
  direction(spot(end), spot(if @from == end { @to } else { @from }))
}

// `marked` has the positions of the bays with an outside mark.
pub data SlantedPlan {
  bays: List<Bay>,
  spans: List<Span>,
  voids: List<List<Node>>,
  marked: List<Int> = [],
}

pub type Pattern = triangles | quadrilaterals

pub fn SlantedPlan.from_seed(seed: Int, pattern: Pattern) -> SlantedPlan {
  var rng = random.new(seed)
  bays = match pattern {
    :triangles => random_triangles(edit rng)
    :quadrilaterals => quadrilaterals(random_nodes(edit rng))
  }

  var spans = List<Span>()
  for (from, to) in every_side(bays) {
    if rng.chance(0.75) {
      spans.push(Span { from, to, thickness: rng.between(60, 400) })
    }
  }

  SlantedPlan { bays, spans, voids: random_voids(edit rng) }
}

// Has a four-sided room in each bay.
pub fn SlantedPlan.fully_walled(edit rng: random.Rng, thickness: Int) -> SlantedPlan {
  bays = quadrilaterals(random_nodes(edit rng))
  spans = every_side(bays).map(((from, to)) => Span { from, to, thickness })
  SlantedPlan { bays, spans, voids: random_voids(edit rng) }
}

// Returns the corners around all the bays, counterclockwise.
pub fn SlantedPlan.perimeter(self) -> List<Node> {
  sides = @bays.flat_map(bay => bay.sides())
  next = Map.of_pairs(sides.filter(((from, to)) => not sides.has((to, from))))
  var corners: List<Node> = [next.keys()[0]]
  while corners.size < next.size { corners.push(next[corners[corners.size - 1]]) }
  corners
}

// These are triangles, and polygons that may be concave or cross themselves. They're near each
// other, so they often overlap, and they may reach outside.
fn random_voids(edit rng: random.Rng) -> List<List<Node>> {
  (x, y) = (rng.between(0, spacing * columns), rng.between(0, spacing * rows))
  List.filled_by(rng.below(4), _ => {
    List.filled_by(rng.between(3, 6), _ => {
      (x + rng.between(-2500, 2500), y + rng.between(-2500, 2500))
    })
  })
}

fn every_side(bays: [Bay]) -> List<(Node, Node)> {
  sides = bays.flat_map(bay => bay.sides())
  Set.of(sides.map(((from, to)) => if from < to { (from, to) } else { (to, from) })).keys()
}

// Returns the numbers of the two rooms beside a side, where the outside is 0.
fn SlantedPlan.beside(self, numbers: [Int], from: Node, to: Node) -> List<Int> {
  [(from, to), (to, from)].map(side => {
    if @bays.find_where(bay => bay.sides().has(side)) is some(bay) { numbers[bay] } else { 0 }
  })
}

// Numbers the bays so that those with no wall between them are alike, and those open to the
// outside or to a mark have 0.
fn SlantedPlan.number_bays(self) -> List<Int> {
  var numbers = List.filled_by(@bays.size, bay => bay + 1)
  for (from, to) in every_side(@bays) {
    if @spans.any(span => span.has_end(from) and span.has_end(to) and span.opening == 0) {
      continue
    }

    [a, b] = @beside(numbers, from, to) else panic("a side has two rooms")
    for edit number in numbers {
      if number == max(a, b) { number = min(a, b) }
    }
  }

  numbers.map(number => if @marked.any(bay => numbers[bay] == number) { 0 } else { number })
}

// Returns what's past the square ends of two walls and between the faces of both, as far as twice
// the thicker wall's thickness.
fn mitre(end: Node, a: Span, b: Span) -> Shape {
  reach = 2 * F64(max(a.thickness, b.thickness))
  var shape = Shape.strip(spot(end), spot(end) - a.away_from(end) * reach, F64(a.thickness))
  for (from, to) in Shape.strip(spot(end), spot(end) - b.away_from(end) * reach, F64(b.thickness))
      .sides() {
    shape = shape.left_of(from, to - from)
  }

  shape
}

// A part of the plan that's wall, and the rooms that could have what's outside of it.
data Solid { shape: Shape, rooms: List<Int> = [] }

// Returns the mitre of each angle between two of these walls, if every other wall that ends there
// is within that angle.
fn mitres(spans: [Span]) -> List<(Node, Shape)> {
  var found = List<(Node, Shape)>()
  for end in Set.of(spans.flat_map(span => [span.from, span.to])) {
    meeting = spans.filter(span => span.has_end(end))
    for a in meeting {
      for b in meeting.filter(b => a.away_from(end).cross(b.away_from(end)) > 0) {
        is_corner = meeting.map(other => other.away_from(end)).all(other => {
          a.away_from(end).cross(other) >= 0 and other.cross(b.away_from(end)) >= 0
        })

        if is_corner { found.push((end, mitre(end, a, b))) }
      }
    }
  }

  found
}

// The walls of the building, by how they claim what's outside its centre lines. An outside wall
// belongs to its own room. Anything else at a junction may go to any room there.
data Envelope { outside_walls: List<Solid> = [], junctions: List<Solid> = [] }

fn SlantedPlan.envelope(self, numbers: [Int]) -> Envelope {
  var envelope = Envelope {}, enclosing = List<Span>()
  for span in @spans {
    rooms = @beside(numbers, span.from, span.to).filter(room => room != 0)
    if rooms.is_empty() { continue }
    enclosing.push(span)

    rooms_at_ends = @rooms_at(numbers, span.from) + @rooms_at(numbers, span.to)
    for shape in span.bodies() {
      if rooms.size == 1 { envelope.outside_walls.push(Solid { shape, rooms }) }
      envelope.junctions.push(Solid { shape, rooms: rooms_at_ends })
    }
  }

  for (end, shape) in mitres(enclosing) {
    envelope.junctions.push(Solid { shape, rooms: @rooms_at(numbers, end) })
  }

  envelope
}

fn SlantedPlan.rooms_at(self, numbers: [Int], end: Node) -> List<Int> {
  List
    .filled_by(@bays.size, bay => if @bays[bay].corners.has(end) { numbers[bay] } else { 0 })
    .filter(room => room != 0)
}

fn Envelope.owners(self, at: Spot) -> Set<Int> {
  var covering = @outside_walls.filter(solid => solid.shape.holds(at))
  if covering.is_empty() { covering = @junctions.filter(solid => solid.shape.holds(at)) }
  Set.of(covering.flat_map(solid => solid.rooms))
}

pub fn SlantedPlan.measure(self) -> Measures {
  numbers = @number_bays()
  var measures = Measures { rooms: Map(), open_points: [] }
  for bay, number in numbers {
    at = node(@bays[bay].shape().middle())
    if number == 0 { measures.open_points.push(at) } else { measures.rooms[number] = Room { at } }
  }

  bays = @bays.map(bay => bay.shape())
  solids = @spans.flat_map(span => span.bodies()) + mitres(@spans).map(found => found.1)
  voids = @voids.map(corners => Shape.of(corners.map(corner => spot(corner))))
  envelope = @envelope(numbers)
  site = Shape.strip(vec2(-9000.0, 0.0), vec2(30_000.0, 0.0), 60_000)
  for cell in site.cut_by(bays + solids + voids + envelope.junctions.map(solid => solid.shape)) {
    at = cell.middle()
    number = bays.find_where(bay => bay.holds(at)).map(bay => numbers[bay]) else 0
    is_solid = number == 0 or solids.any(solid => solid.holds(at))
    owners = if number == 0 { envelope.owners(at) } else { Set.of([number]) }
    if owners.is_empty() { continue }
    measures.count(cell.area(), owners, is_solid, voids.any(void => void.holds(at)))
  }

  measures
}
