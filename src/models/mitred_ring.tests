// Measures a ring of walls that meet exactly, by adding up their rectangles and mitres. It shares
// no code with the program. Sizes are in millimetres.
import vectors { vec2 }
import ./shapes { Shape, Spot, direction }

// Returns what's past the square ends of the two walls that meet `at`, and between the faces of
// both.
fn mitre(before: Spot, at: Spot, after: Spot, thickness: F64) -> Shape {
  (first, second) = (direction(before, at), direction(at, after))
  outward = if first.cross(second) > 0 { -thickness / 2 } else { thickness / 2 }
  (a, b) = (first.perpendicular() * outward, second.perpendicular() * outward)
  Shape.of([at, at + a, at + (a + b) / (1 + first.dot(second)), at + b])
}

// Returns the net and gross areas, in square metres.
pub fn areas(corners: [Spot], thickness: F64) -> (F64, F64) {
  inside = Shape.of(corners)
  sides = inside.sides()
  solids = sides.map(((from, to)) => Shape.strip(from, to, thickness)) + List.filled_by(
    sides.size,
    i => mitre(sides[i].0, sides[i].1, sides[(i + 1) % sides.size].1, thickness),
  )
  var net = 0.0, gross = 0.0
  for cell in Shape.strip(vec2(-2e4, 0.0), vec2(2e4, 0.0), 4e4).cut_by([inside] + solids) {
    is_solid = solids.any(solid => solid.holds(cell.middle()))
    if is_solid or inside.holds(cell.middle()) { gross += cell.area() }
    if not is_solid and inside.holds(cell.middle()) { net += cell.area() }
  }

  (net / 1e6, gross / 1e6)
}
