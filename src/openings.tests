import ./helpers/drawing { floor_from }
import ./helpers/measuring { usual_tolerance }
import ./units { millimetre }

// Returns the thickness of each opening that isn't ignored, in millimetres.
fn thicknesses(lines: Str, tolerance: Int = usual_tolerance) -> List<Int> {
  floor = floor_from(lines).in_standard_order()
  fill(floor.openings, floor.walls, tolerance).walls.map(each => each.thickness / millimetre)
}

const door = "opening 0 0 900 0"

test "an opening takes the thinnest wall at either end, unless it has its own thickness" {
  around = "wall -500 0 0 0 300; wall 900 0 2000 0 200; wall 0 0 0 500 50"
  expect thicknesses("{door}; {around}") == [200]
  expect thicknesses("{door} 400; {around}") == [400]
}

test "an opening continues a wall that runs through it, but not one that reaches neither end" {
  expect thicknesses("{door}; wall -500 0 2000 0 300; wall 100 0 800 0 100") == [300]
}

test "an opening continues a wall only if its centre line comes within the tolerance" {
  expect thicknesses("{door}; wall {each("910 0 2000 0", "-500 10 2000 10")} 300") == [300]
  expect thicknesses("{door}; wall {each("910.001 0 2000 0", "908 8 2000 8")} 300") == []
}

test "an opening continues a wall only if that's within 15 degrees" {
  expect thicknesses("{door}; wall 900 0 1900 267.9 300") == [300]
  expect thicknesses("{door}; wall 900 0 1900 268 300") == []
}

test "an opening that's rounded onto a slanted wall continues it at no tolerance" {
  expect thicknesses("opening 1000 333.334 2000 666.666; wall 0 0 3000 1000 200", 0) == [200]
}

test "an opening takes no thickness from another" {
  expect thicknesses("{door}; opening 900 0 2000 0 300") == [300]
}

test "a repeated opening counts once" {
  expect thicknesses("{door}; opening 900 0 0 0; {door} 300; wall -500 0 0 0 300") == [300]
}
