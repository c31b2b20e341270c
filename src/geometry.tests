import ./helpers/samples { SmallPoint, SmallSegment, rectangle, segment }

expect sides(rectangle(1, 1, 4, 3)).sum(side => side.swept_area()) == 2 * 6
expect line_crossing(segment(0, 0, 1, 0), segment(5, 1, 5, 2)) == Point { x: 5, y: 0 }

test "a crossing between grid points rounds up and to the right" {
  expect line_crossing(segment(0, 0, -1, -1), segment(-1, 0, 0, -1)) == Point { x: 0, y: 0 }
}

test "a crossing is exact at survey coordinates" {
  far = 10_000_000_000_000
  expect line_crossing(segment(-far, -far, far, far), segment(-far + 2, far, far, -far + 2))
    == Point { x: 1, y: 1 }
}

test "both segments pass through their crossing" (first: SmallSegment, second: SmallSegment) {
  (a, b) = (first.segment(), second.segment())
  if a.crosses(b) {
    crossing = line_crossing(a, b)
    expect crossing == line_crossing(b, a)
    expect a.passes_through(crossing) and b.passes_through(crossing)
  }
}

test "a segment passes through just the points that its own points round to" (
  small: SmallSegment,
  target: SmallPoint,
) {
  // The steps land on every place where rounding changes, and between each two of them.
  line = small.segment()
  steps = 4 * max((line.to.x - line.from.x).abs(), 1) * max((line.to.y - line.from.y).abs(), 1)
  visited = List.filled_by(steps + 1, step => line.point_at(step, steps))
  expect line.passes_through(target.point()) == visited.has(target.point())
}

test "a slanted segment meets only the boxes that it touches" {
  expect segment(0, 0, 10, 10).meets(Bounds.around(rectangle(5, 0, 9, 5)))
  expect not segment(0, 0, 10, 10).meets(Bounds.around(rectangle(6, 0, 9, 5)))
}

test "a segment meets a box just if one of its points is in it" (
  small: SmallSegment,
  one: SmallPoint,
  other: SmallPoint,
) {
  (line, box) = (small.segment(), Bounds.around([one.point(), other.point()]))
  (width, height) = (line.to.x - line.from.x, line.to.y - line.from.y)

  // The steps land on every line of the grid that it crosses.
  steps = max(width.abs(), 1) * max(height.abs(), 1)
  is_met = List.filled_by(steps + 1, step => step).any(step => {
    box.low.x * steps <= line.from.x * steps + width * step <= box.high.x * steps
      and box.low.y * steps <= line.from.y * steps + height * step <= box.high.y * steps
  })

  expect line.meets(box) == is_met
}
