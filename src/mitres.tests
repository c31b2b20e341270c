import ./helpers/drawing { walls }
import ./helpers/samples { rectangle }

fn corner_bodies(lines: Str) -> List<List<Point>> {
  corners(Network.of(walls(lines), [])).map(corner => corner.body.sorted())
}

test "a right angle is filled out to both faces" {
  expect corner_bodies("0 0 9 0 2; 0 0 0 9 4") == [rectangle(-2000, -1000, 0, 0).sorted()]
}

test "a slight overshoot doesn't spoil a corner" {
  expect corner_bodies("-0.3 0 9 0 2; 0 -0.2 0 9 2") == [rectangle(-1000, -1000, 0, 0).sorted()]
}

test "straight runs, tees and crossings have no corners" {
  lines = each("0 0 4 0 2; 4 0 9 0 1", "0 0 9 0 2; 4 0 4 9 2", "0 0 9 0 2; 4 -9 4 9 2", "0 0 9 0 2")
  expect corner_bodies(lines).is_empty()
}

test "a slanted corner reaches the point where the faces meet" {
  // The angle's half has a tangent of 1/2.
  expect corner_bodies("0 0 50 0 2; 0 0 30 40 2")[0].has(Point { x: -2000, y: -1000 })
}

test "a sharp corner is cut off" {
  expect corner_bodies("0 0 50 0 2; 0 0 50 15 2")[0].all(point => point.x >= -4000)
}

test "points that only rounding keeps apart are one junction" {
  network = Network.of(walls("-9 0 0 0 2; 0 0 9 0 4; 0.001 0 0.001 -9 1"), [])
  expect joints(network, face => face == planar.outside).map(joint => joint.mitre.body.sorted())
    == [rectangle(-500, 0, 0, 2000).sorted(), rectangle(0, 0, 500, 1000).sorted()]
}

test "a slight overshoot at a tee makes no joints of its own" {
  network = Network.of(walls("-9 0 0 0 2; 0 0 9 0 4; 0 0.5 0 -9 2"), [])
  expect joints(network, face => face == planar.outside).size == 2
}
