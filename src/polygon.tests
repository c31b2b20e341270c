import vectors { vec2 }

test "clipping a square leaves all, some or none of it" {
  square: List<Vector> = [vec2(0.0, 0.0), vec2(4.0, 0.0), vec2(4.0, 4.0), vec2(0.0, 4.0)]
  expect area(clip(square, point => point.x - 4)) == 16
  expect area(clip(square, point => point.x + point.y - 2)) == 2
  expect area(clip(square, point => point.x + 1)) == 0
  expect area(square.reversed()) == -16
}
