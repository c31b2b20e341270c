// Lengthens walls so that their centre lines meet. A junction that was drawn roughly, or only up to
// a wall's face, then measures the same as a neat one.
import ./curves
import ./geometry { Point, Segment, line_crossing }
import ./pieces { Pair, Pieces }
import ./proximity { touching }
import ./wall { Wall, make_no_corner }

// Says which end of which wall, by that wall's position.
pub data EndId { wall: Size, is_start: Bool }

// The line runs from where the end is to where it should be.
pub data Extension { end: EndId, line: Segment }

// The extensions that join the centre lines of a pair.
pub data Meeting { pair: Pair, extensions: List<Extension> }

// Takes each end that's short of a junction to the nearest centre line of a wall that it touches.
// The `lined` pairs touch by way of a lining.
pub fn for_touching_walls(solids: Pieces, close: [Pair], lined: Set<Pair>) -> List<Meeting> {
  claim every meeting in result { is_touching(meeting.pair, lined) }

  walls = solids.walls
  pairs = close.filter(pair => is_touching(pair, lined) and pair.second < walls.size)
  var joined = Set<EndId>()
  for Pair { first, second, .. } in pairs {
    joined.extend(ends_on(walls, first, second) + ends_on(walls, second, first))
  }

  var meetings = List<Meeting>()
  for pair in pairs {
    invariant every meeting in meetings { is_touching(meeting.pair, lined) }

    // A gap that a lining has closed counts for no more than a hairline.
    extensions = to_meet(walls, pair, min(pair.distance, touching)) else continue

    // The walls touch, so there's no gap to measure across. Both are taken at the end that would
    // move.
    moving = extensions.map(each => each.line.from)
    if moving.any(end => solids.bend_joins(pair, end, end)) { continue }

    // An end that has met one wall goes no further, unless it's all but on the line of the other.
    slack = min(walls[pair.first].half_thickness(), walls[pair.second].half_thickness())
    if extensions.all(each => not joined.has(each.end) or each.line.length() < slack) {
      meetings.push(Meeting { pair, extensions })
    }
  }

  // Both ends of a corner rank it alike. Otherwise each could stop at the line of some third wall
  // that never gets there, and they'd miss each other.
  meetings.sort_by(meeting => meeting.extensions.sum(each => each.line.length()))
  var needed = List<Meeting>(), moved = Set<EndId>()
  for Meeting { pair, extensions } in meetings {
    fresh = extensions.filter(each => not moved.has(each.end) and not each.is_held(solids))
    if fresh.all(each => joined.has(each.end)) { continue }
    moved.extend(fresh.map(each => each.end))
    needed.push(Meeting { pair, extensions: fresh })
  }

  needed
}

fn is_touching(pair: Pair, lined: Set<Pair>) -> Bool {
  pair.distance <= touching or lined.has(pair)
}

// Tests whether the end has to stay where it is, as part of a curve.
pub fn Extension.is_held(self, solids: Pieces) -> Bool {
  drawn = solids.walls[@end.wall]
  nearby = solids.near([@line.from], 0).filter_map(position => solids.walls.get(position))
  curves.holds_end(if @end.is_start { drawn.reversed() } else { drawn }, @line.to, nearby)
}

// Returns the ends of a wall that have reached the other's centre line, and stop inside its body.
fn ends_on(walls: [Wall], position: Size, other_position: Size) -> List<EndId> {
  (own, other) = (walls[position], walls[other_position])
  if make_no_corner(own, other) { return [] }
  crossing = line_crossing(own.line, other.line)
  if not (own.line.is_abreast_of(crossing) and other.line.is_abreast_of(crossing)) { return [] }

  [true, false].map(is_start => EndId { wall: position, is_start }).filter(end => {
    other.line.shortest_from(end.point(walls)).length() <= other.half_thickness()
  })
}

fn EndId.point(self, walls: [Wall]) -> Point {
  if @is_start { walls[@wall].line.from } else { walls[@wall].line.to }
}

// Returns the extensions that make two walls meet, or none if they don't point at each other. The
// wider the `gap` that's to be closed, the further they may go.
pub fn to_meet(walls: [Wall], pair: Pair, gap: Int) -> List<Extension>? {
  (a, b) = (walls[pair.first], walls[pair.second])
  if make_no_corner(a, b) {
    (thin, thick) = if a.thickness <= b.thickness { (pair.first, b) } else { (pair.second, a) }
    return [try up_to(walls, thin, thick)]
  }

  // This is far enough for walls that meet at 20 degrees.
  reach = 3 * (a.half_thickness() + b.half_thickness()) + 2 * F64(gap)
  crossing = line_crossing(a.line, b.line)
  extensions = [pair.first, pair.second].filter_map(position => toward(walls, position, crossing))
  if extensions.all(extension => extension.line.length() <= reach) { extensions } else { none }
}

// Extends a wall to a point on its line. Returns none if it reaches that point already.
fn toward(walls: [Wall], position: Size, target: Point) -> Extension? {
  line = walls[position].line
  if line.is_abreast_of(target) { return none }
  end = EndId { wall: position, is_start: line.progress(target) < 0 }
  Extension { end, line: Segment { from: end.point(walls), to: target } }
}

// Extends a wall until it's abreast of the next one in its run, if that lies wholly beyond one end.
fn up_to(walls: [Wall], position: Size, next: Wall) -> Extension? {
  line = walls[position].line
  one = try toward(walls, position, line.projection(next.line.from))
  other = try toward(walls, position, line.projection(next.line.to))
  if one.end != other.end { return none }
  if one.line.length() < other.line.length() { one } else { other }
}

// If an end has several extensions, it gets the longest.
pub fn lengthened(walls: [Wall], extensions: [Extension]) -> List<Wall> {
  claim result.size == walls.size
  claim if extensions.is_empty() { result == walls }

  var longer = copy walls
  for extension in extensions.sorted_by(each => each.line.length()) {
    extension.apply(edit longer[extension.end.wall])
  }

  longer
}

pub fn Extension.apply(self, edit moving: Wall) {
  if @end.is_start { moving.line.from = @line.to } else { moving.line.to = @line.to }
}
