// A bend is a chain of short walls that meet exactly, end to end, as in a rounded corner. Its
// pieces overlap all over, or just miss each other, but they're joined already.
import ./geometry { Point }
import ./wall { Wall }

// Distances along a bend are in thicknesses. A loop that's no longer than this has no room for
// floor between its walls.
const longest = 2.0

// For each end of a short wall, how far it is to those that are no further than `longest`.
pub type Bends { distances: Map<Point, Map<Point, F64>> }

// A point on the way along a bend, and how far it is to there.
pub data Stop { at: Point, distance: F64 }

pub fn Bends.of(walls: [Wall]) -> Bends {
  var steps = Map<Point, List<Stop>>()
  for Wall { line, thickness } in walls {
    distance = line.length() / F64(thickness)
    if distance > longest { continue }
    steps.get_or_insert(line.from, []).push(Stop { at: line.to, distance })
    steps.get_or_insert(line.to, []).push(Stop { at: line.from, distance })
  }

  Bends { distances: Map.of(steps.keys(), start => (start, distances_from(start, steps))) }
}

fn distances_from(start: Point, steps: Map<Point, List<Stop>>) -> Map<Point, F64> {
  var distances = Map.of_pairs([(start, 0.0)]), waiting = Deque<Point>()
  waiting.push_back(start)
  while waiting.pop_front() is some(point) {
    for step in steps[point] {
      distance = distances[point] + step.distance
      if distance > longest or (distances.get(step.at) is some(known) and known <= distance) {
        continue
      }

      distances[step.at] = distance
      waiting.push_back(step.at)
    }
  }

  distances
}

// Tests whether it's a short way from one place to another. Each is given by the ends of its wall.
pub fn Bends.join(self, first: [Stop], second: [Stop]) -> Bool {
  first.any(from => {
    @distances.get(from.at) is some(onward) and second.any(to => {
      onward.get(to.at) is some(between) and from.distance + between + to.distance <= longest
    })
  })
}
