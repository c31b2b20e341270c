// Finds the gap that has to be closed last, if convex bodies are to enclose a label at the origin.
// It shares no code with the program.
import ./shapes { Shape, Spot }

// A way across from one body to another, and how far around the label that goes between their
// middles.
pub data Crossing { from: Size, to: Size, at: Spot, width: F64, angle: F64 }

fn crossing(bodies: [Shape], from: Size, to: Size) -> Crossing {
  (start, end) = bodies[from].shortest_to(bodies[to])
  legs = [(bodies[from].middle(), start), (start, end), (end, bodies[to].middle())]
  angle = legs.sum(((a, b)) => a.cross(b).atan2(a.dot(b)))
  Crossing { from, to, at: (start + end) / 2, width: (end - start).length(), angle }
}

// Joins the bodies across their narrowest gaps first, until a loop of them goes around the label.
// Returns the last of those gaps.
pub fn sealing_gap(bodies: [Shape]) -> Crossing {
  var crossings = List<Crossing>()
  for from in 0..bodies.size {
    for to in 0..from { crossings.push(crossing(bodies, from, to)) }
  }

  var groups = List.filled_by(bodies.size, body => body), bearings = List.filled(bodies.size, 0.0)
  for gap in crossings.sorted_by(each => each.width) {
    Crossing { from, to, angle, .. } = gap
    (joining, mismatch) = (groups[to], bearings[from] + angle - bearings[to])
    if joining == groups[from] {
      if mismatch.abs() > 1 { return gap }
      continue
    }

    for body in 0..bodies.size {
      if groups[body] != joining { continue }
      groups[body] = groups[from]
      bearings[body] += mismatch
    }
  }

  panic("the bodies are all around the label")
}
