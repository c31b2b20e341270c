// Polygons with float corners, measured from some nearby origin.
import ./geometry { Vector }

// Returns the part of the polygon where `height` is at most zero. It's exact if `height` is linear.
pub fn clip(corners: [Vector], height: fn(Vector) -> F64) -> List<Vector> {
  heights = corners.map(corner => height(corner))
  var kept = List<Vector>()
  for i, corner in corners {
    next = (i + 1) % corners.size
    (here, there) = (heights[i], heights[next])
    if here <= 0 { kept.push(corner) }
    if here * there < 0 { kept.push(corner.mix(corners[next], here / (here - there))) }
  }

  kept
}

// Returns the part of the polygon where `is_in` holds, and the rest. It's exact if they meet in a
// straight line.
pub fn split(corners: [Vector], is_in: fn(Vector) -> Bool) -> (List<Vector>, List<Vector>) {
  are_in = corners.map(corner => is_in(corner))
  var part = List<Vector>(), rest = List<Vector>()
  for i, corner in corners {
    if are_in[i] { part.push(corner) } else { rest.push(corner) }
    next = (i + 1) % corners.size
    if are_in[i] == are_in[next] { continue }

    // This finds where the side changes over, to a billionth of its length.
    var near = corner, far = corners[next]
    for _ in 0..30 {
      middle = (near + far) / 2
      if is_in(middle) == are_in[i] { near = middle } else { far = middle }
    }

    part.push(near)
    rest.push(near)
  }

  (part, rest)
}

// Is negative if the corners run clockwise.
pub fn area(corners: [Vector]) -> F64 {
  var doubled = 0.0
  for i in 2..corners.size {
    doubled += (corners[i - 1] - corners[0]).cross(corners[i] - corners[0])
  }

  doubled / 2
}
