import graph { UnionFind }
import ./geometry { sides }
import ./helpers/samples { SmallSegment, rectangle, segment }

fn Graph.area_at(self, x: Int, y: Int) -> Area { @face_areas()[@face_at(Point { x, y })] / 2 }

test "crossing and overlapping segments enclose a face" {
  plane = Graph.of([
    segment(-5, 0, 8, 0),
    segment(15, 0, 3, 0),
    segment(-5, 10, 15, 10),
    segment(0, -5, 0, 15),
    segment(10, 15, 10, -5),
  ])
  expect plane.face_count() == 2 and plane.area_at(5, 5) == 100
  expect plane.face_at(Point { x: 12, y: 5 }) == outside
}

test "islands are taken out of the face around them" {
  squares = [rectangle(0, 0, 20, 10), rectangle(2, 2, 4, 4), rectangle(8, 2, 11, 5)]
  plane = Graph.of(squares.flat_map(square => sides(square)) + [segment(14, 3, 18, 3)])
  expect plane.area_at(6, 3) == 200 - 4 - 9 and plane.area_at(19, 2) == 200 - 4 - 9
  expect plane.area_at(3, 3) == 4 and plane.area_at(9, 3) == 9
}

test "edges meet only at their ends" (segments: List<SmallSegment>) {
  plane = Graph.of(segments.map(small => small.segment()))
  for Edge { line, .. } in plane.edges {
    expect not plane.edges.any(other => line.crosses(other.line))
    for point, _ in plane.spokes {
      expect not (line.side(point) == 0 and line.from < point < line.to)
    }
  }
}

test "the faces satisfy Euler's formula, and each has an area" (segments: List<SmallSegment>) {
  plane = Graph.of(segments.map(small => small.segment()))
  var joined = UnionFind.new(), ring_count = 0
  for Edge { line, .. } in plane.edges {
    if not joined.union(10 * line.from.x + line.from.y, 10 * line.to.x + line.to.y) {
      ring_count += 1
    }
  }

  expect plane.face_count() == ring_count + 1
  expect plane.face_areas()[1..].all(area => area > 0)
}
