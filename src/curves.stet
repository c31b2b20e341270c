// A curve is drawn as a chain of short walls, and its pieces have to stay as they're drawn. They
// overlap all over, or just miss each other, so they look like a rough junction. Three steps would
// tidy that up, and each asks this module first:
//
// 1. Finding what to join (gaps.stet, junctions.stet and links.stet) passes over two places that a
//    bend joins already: `Bends.join`.
// 2. Walls that are to be joined may be lengthened, but not at an end that the chain carries on
//    from: `holds_end`. So a wall that runs into a curve doesn't pull a piece out of it.
// 3. Mitring (overshoots.stet) doesn't take a short piece for an overshoot: `leads_away`.
//
// The first two work on the drawn walls, and need the pieces to meet exactly. The last works on the
// network, once they're joined, so it follows a rough curve too.
import ./geometry { Point }
import ./network { Arm, Network }
import ./planar { Spoke }
import ./wall { Wall, run_together }

// A bend is a stretch of a chain that's no longer than this many thicknesses. Even as a loop, it
// has no room for floor between its walls.
const longest = 2.0

// A curve's pieces may miss each other by this many micrometres, and be joined by a link.
const rough_joint = 5000.0

// For each end of a short wall, how far it is to those that are no further than `longest`.
pub type Bends { distances: Map<Point, Map<Point, F64>> }

// A point on the way along a bend, and how far it is to there.
pub data Stop { at: Point, distance: F64 }

pub fn Bends.of(walls: [Wall]) -> Bends {
  var steps = Map<Point, List<Stop>>()
  for Wall { line, thickness } in walls {
    distance = line.length() / F64(thickness)
    if distance > longest { continue }
    steps.get_or_insert(line.from, []).push(Stop { at: line.to, distance })
    steps.get_or_insert(line.to, []).push(Stop { at: line.from, distance })
  }

  Bends { distances: Map.of(steps.keys(), start => (start, distances_from(start, steps))) }
}

fn distances_from(start: Point, steps: Map<Point, List<Stop>>) -> Map<Point, F64> {
  var distances = Map.of_pairs([(start, 0.0)]), waiting = Deque<Point>()
  waiting.push_back(start)
  while waiting.pop_front() is some(point) {
    for step in steps[point] {
      distance = distances[point] + step.distance
      if distance > longest or (distances.get(step.at) is some(known) and known <= distance) {
        continue
      }

      distances[step.at] = distance
      waiting.push_back(step.at)
    }
  }

  distances
}

// Returns the wall's ends, and how far they are from the place on it that's nearest to the point.
pub fn stops_from(drawn: Wall, point: Point) -> List<Stop> {
  place = drawn.line.shortest_from(point).to
  drawn.line.ends()
    .map(at => Stop { at, distance: place.vector_to(at).length() / F64(drawn.thickness) })
}

// Tests whether it's a short way from one place to another. Each is given by the stops next to it.
pub fn Bends.join(self, first: [Stop], second: [Stop]) -> Bool {
  first.any(from => {
    @distances.get(from.at) is some(onward) and second.any(to => {
      onward.get(to.at) is some(between) and from.distance + between + to.distance <= longest
    })
  })
}

// Tests whether one of the `others` carries on from where this wall ends, so that lengthening it to
// `target` would stick out of the curve. It may go on to take the place of a thinner wall.
pub fn holds_end(own: Wall, target: Point, others: [Wall]) -> Bool {
  others.any(other => {
    [other, other.reversed()].any(next => next.line.from == own.line.to and heads_on(own, next))
      and (other.thickness >= own.thickness or not other.line.is_abreast_of(target))
  })
}

// Tests whether the arm is part of a curve that goes on as far as `reach`, or comes full circle.
pub fn leads_away(network: Network, arm: Arm, reach: F64) -> Bool {
  graph = network.graph
  start = graph.line(arm.spoke).from
  var seen = Set<Spoke>(), waiting: List<Arm> = [arm]
  while waiting.pop() is some(piece) {
    point = graph.line(piece.spoke).to
    is_far = start.vector_to(point).length() >= reach
    if (is_far or point == start) and not run_together(arm.wall, piece.wall) { return true }
    if is_far { continue }
    for spoke in graph.spokes_at(point) {
      if network.walls[spoke.edge] is none and graph.line(spoke).length() > rough_joint { continue }
      next = Arm { spoke, wall: network.wall_along(spoke) else piece.wall }
      if seen.has(spoke) or not heads_on(piece.wall, next.wall) { continue }
      seen.add(spoke)
      waiting.push(next)
    }
  }

  false
}

// A curve turns by less than about 53 degrees from one piece to the next.
fn heads_on(piece: Wall, next: Wall) -> Bool { next.direction().dot(piece.direction()) > 0.6 }
