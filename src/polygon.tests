import vectors { vec2 }

test "clipping a square leaves all, some or none of it" {
  square: List<Vector> = [vec2(0.0, 0.0), vec2(4.0, 0.0), vec2(4.0, 4.0), vec2(0.0, 4.0)]
  expect area(clip(square, point => point.x - 4)) == 16
  expect area(clip(square, point => point.x + point.y - 2)) == 2
  expect area(clip(square, point => point.x + 1)) == 0
  expect area(square.reversed()) == -16
}

test "a split finds a straight line by any test that changes there" {
  square: List<Vector> = [vec2(0.0, 0.0), vec2(4.0, 0.0), vec2(4.0, 4.0), vec2(0.0, 4.0)]
  (part, rest) = split(square, point => point.x * point.x < 2)
  expect (area(part) - 4 * F64(2).sqrt()).abs() < 1e-7
  expect (area(part) + area(rest) - 16).abs() < 1e-12
}
