// Rooms with rounded corners, which are drawn as short walls that meet exactly. Sizes are in
// millimetres.
import random
import vectors { vec2 }
import ./gaps
import ./helpers/drawing { heading, ring, snapped, spot_of, stroke, turned, walls }
import ./helpers/measuring { measure, usual_tolerance }
import ./models/mitred_ring
import ./models/shapes { Spot, direction }
import ./network { Network }
import ./plan { Floor }
import ./schedule { Schedule }
import ./units { millimetre }

// Returns the points of an arc that rounds off the corner between two others.
fn rounded_off(before: Spot, corner: Spot, after: Spot, radius: F64, pieces: Int) -> List<Spot> {
  (back, on) = (direction(corner, before), direction(corner, after))
  centre = corner + (back + on) * radius
  List.filled_by(pieces + 1, i => {
    turn = heading(90 * F64(i) / F64(pieces))
    centre - (on * turn.x + back * turn.y) * radius
  })
}

// An L-shaped room, with one rounded corner that juts out and one that juts in.
fn ell(radius: F64, pieces: Int) -> List<Spot> {
  corners = [(0, 0), (8000, 0), (8000, 3000), (4000, 3000), (4000, 6000), (0, 6000)].map(
    at => shapes.spot(at)
  )
  [corners[0]]
    + rounded_off(corners[0], corners[1], corners[2], radius, pieces)
    + [corners[2]]
    + rounded_off(corners[2], corners[3], corners[4], radius, pieces)
    + [corners[4], corners[5]]
}

test "a rounded corner has just the wall that its mitred pieces cover" (seed: Int) {
  var rng = random.new(seed)
  thickness = F64(rng.between(100, 600))
  radius = thickness * (0.25 + [0.5, 2.0][rng.below(2)] * rng.float())
  neat = ring(ell(radius, rng.between(1, 12)), thickness)
  drawn = snapped(turned(neat, [0.0, 360 * rng.float()][rng.below(2)]), each(1, 1000))
  (net, gross) = mitred_ring.areas(drawn.map(each => spot_of(each.line.from)), thickness)
  found = measure(drawn)
  expect found.size == 1
  expect (found[0].0 - net).abs() < 0.0002
  expect (found[0].1 - gross).abs() < 0.0002
  expect Schedule.of(Floor { name: "G", walls: drawn }, 50 * millimetre).closed_gaps.is_empty()
}

test "a wall that runs into a rounded corner, or stops at its face, takes none away" (seed: Int) {
  var rng = random.new(seed)
  (thickness, pieces) = (F64(rng.between(200, 600)), rng.between(2, 12))
  corners = ell(thickness * (0.25 + rng.float()), pieces)
  start = corners[rng.between(1, pieces + 1)]
  screen = stroke(
    start + heading(135) * (each(0.0, thickness / 2) * rng.float()),
    vec2(6500.0, 1500.0),
    50,
  )
  angle = 360 * rng.float()
  [plain, screened] = [ring(corners, thickness), ring(corners, thickness) + [screen]].map(drawn => {
    measure(turned(drawn, angle))
  }) else panic("there are two plans")

  expect screened.size == 1
  expect (screened[0].1 - plain[0].1).abs() < 0.0002
}

// All that follows takes time by the size of the network, so this is a steadier test than a clock.
test "a curve's network grows no faster than its pieces" (seed: Int) {
  var rng = random.new(seed)
  (thickness, pieces) = (F64(rng.between(100, 600)), rng.between(8, 48))
  radius = thickness * (0.25 + rng.float())
  column = List.filled_by(pieces, i => heading(360 * F64(i) / F64(pieces)) * radius)
  neat = ring(each(column, ell(radius, pieces / 2)), thickness)
  drawn = snapped(turned(neat, 360 * rng.float()), [1, 1000][rng.below(2)])
  closed = gaps.close(drawn, usual_tolerance)
  expect Network.of(closed.walls, closed.links).graph.edges.size <= 2 * drawn.size
}

test "a rounded corner gains no wall though its pieces only nearly meet" {
  corner = "5000.1 3800.3 4993.3 3852.1 400; 4993.5 3852.2 4973.3 3899.7 400; "
    + "4973.5 3900.4 4941.7 3941.5 400; 4941.6 3941.2 4900.3 3973.3 400; "
    + "4899.8 3972.9 4852.0 3993.6 400; 4851.4 3993.4 4799.9 3999.7 400"
  rest = "4800 4000 0 4000 400; 0 4000 0 0 400; 0 0 5000 0 400; 5000 0 5000 3800 400"
  expect (measure(walls("{corner}; {rest}"))[0].1 - 23.725).abs() < 0.005
}
