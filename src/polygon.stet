// Polygons with float corners, measured from some nearby origin.
import ./geometry { Vector }

// Returns the part of the polygon where `height` is at most zero. It's exact if `height` is linear.
pub fn clip(corners: [Vector], height: fn(Vector) -> F64) -> List<Vector> {
  heights = corners.map(corner => height(corner))
  var kept = List<Vector>()
  for i, corner in corners {
    next = (i + 1) % corners.size
    (here, there) = (heights[i], heights[next])
    if here <= 0 { kept.push(corner) }
    if here * there < 0 { kept.push(corner.mix(corners[next], here / (here - there))) }
  }

  kept
}

// Is negative if the corners run clockwise.
pub fn area(corners: [Vector]) -> F64 {
  var doubled = 0.0
  for i in 2..corners.size {
    doubled += (corners[i - 1] - corners[0]).cross(corners[i] - corners[0])
  }

  doubled / 2
}
