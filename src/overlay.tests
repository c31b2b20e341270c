import ./geometry { Point, sides }
import ./helpers/samples { SmallPoint, SmallSegment, rectangle }

fn area_of(overlay: Overlay<Int>, tag: Int) -> Area {
  overlay.cells.filter(cell => cell.tags.has(tag)).sum(cell => cell.area)
}

test "each rectangle's cells add up to its area" (diagonals: List<SmallSegment>) {
  shapes = List.filled_by(diagonals.size, tag => {
    line = diagonals[tag].segment()
    Shape<Int> { tag, boundary: sides(rectangle(line.from.x, line.from.y, line.to.x, line.to.y)) }
  })

  overlay = Overlay.of(shapes)
  for tag, SmallSegment { from, to } in diagonals {
    expect area_of(overlay, tag) == 2 * ((to.x - from.x) * (to.y - from.y)).abs()
  }
}

test "each triangle's cells add up to its area, apart from rounding" (
  triangles: List<[SmallPoint; 3]>,
) {
  scale = 1_000_000
  shapes = List.filled_by(min(triangles.size, 8), tag => {
    corners = triangles[tag].map(corner => Point { x: scale * corner.x, y: scale * corner.y })
    Shape<Int> { tag, boundary: sides(corners) }
  })

  overlay = Overlay.of(shapes)
  for Shape { tag, boundary } in shapes {
    // No side moves by as much as one step, and the perimeter is under 40 * scale.
    error = area_of(overlay, tag) - boundary.sum(side => side.swept_area()).abs()
    expect error.abs() < 2 * 40 * scale
  }
}

test "both loops of a figure of eight are covered" {
  corners = [(0, 0), (4, 4), (4, 0), (0, 4)].map(((x, y)) => Point { x, y })
  expect area_of(Overlay.of([Shape<Int> { tag: 1, boundary: sides(corners) }]), 1) == 2 * 8
}
