// Rooms with lined walls and butt joints, at any angle. Their areas are worked out from their
// sizes, which are in millimetres.
import random
import vectors { vec2 }
import ./helpers/drawing { heading, snapped, stroke, turned }
import ./helpers/measuring { measure }
import ./wall { Wall }

test "lined corners are whole at any angle, whichever wall stops at the other's face" (seed: Int) {
  var rng = random.new(seed), drawn = List<Wall>()
  corners = [vec2(0.0, 0.0), vec2(5000.0, 0.0), vec2(5000.0, 4000.0), vec2(0.0, 4000.0)]
  thickness = F64(rng.between(200, 600))
  linings = List.filled_by(4, _ => F64(rng.below(2) * rng.between(12, 150)))

  // At each corner, this is how far short the wall that starts there stops, and the one that ends.
  (face, short) = (thickness / 2, thickness / 2 + each(0.0, 3.0))
  joints = List.filled_by(4, _ => {
    [(0.0, 0.0), (short, 0.0), (0.0, short), (short, -face), (-face, short)][rng.below(5)]
  })

  for i, from in corners {
    (along, next) = (heading(90 * F64(i)), (i + 1) % 4)
    to = corners[next]
    drawn.push(stroke(from + along * joints[i].0, to - along * joints[next].1, thickness))
    if linings[i] == 0 { continue }
    inward = along.perpendicular() * (face + linings[i] / 2)
    drawn.push(stroke(from + inward + along * face, to + inward - along * face, linings[i]))
  }

  // Rounding to whole millimetres moves an area by less than 0.02 m², and a corner is at least
  // 0.04.
  found = measure(snapped(turned(drawn, 360 * rng.float()), each(1, 1000)))
  net = (5000 - thickness - linings[1] - linings[3]) * (4000 - thickness - linings[0] - linings[2])
  expect found.size == 1
  expect (found[0].0 - net / 1e6).abs() < 0.02
  expect (found[0].1 - (5000 + thickness) * (4000 + thickness) / 1e6).abs() < 0.02
}
