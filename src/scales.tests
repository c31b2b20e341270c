// Plans whose lengths run from a micrometre to the width of a continent.
import ./geometry { Point, Segment, sides }
import ./helpers/comparing { expect_only_shared_out }
import ./helpers/samples { SmallPoint, SmallSegment, rectangle }
import ./plan { Floor, Label }
import ./schedule { Schedule }
import ./wall { Wall }

// From the smallest lengths that a plan can have to the largest.
table Scale  | length: Int {
  micrometre | 1
  few        | 3
  hand       | 100_000
  continent  | 1_100_000_000_000
}

test "any walls at any scale give a schedule that adds up" (
  drawn: List<(SmallSegment, Scale)>,
  label: SmallPoint,
  scale: Scale,
  tolerance: Scale,
) {
  var floor = Floor { name: "G", labels: [Label { name: "A", at: scaled(label, scale) }] }
  for (small, thickness) in drawn.first_items(12) {
    line = Segment { from: scaled(small.from, scale), to: scaled(small.to, scale) }
    if line.from != line.to { floor.walls.push(Wall { line, thickness: thickness.length }) }
  }

  found = Schedule.of(floor, tolerance.length)
  expect found.rows.sum(row => row.areas.gross + row.areas.void) == found.outline
  expect found.flags.size + found.rows.count(row => row.title is :room(_)) == 1
}

test "any dividers at any scale only share out what's there" (
  drawn: List<SmallSegment>,
  labels: List<SmallPoint>,
  scale: Scale,
  thickness: Scale,
  tolerance: Scale,
) {
  set_time_limit(120s)
  around = sides(rectangle(0, 0, 9 * scale.length, 9 * scale.length))
  lines =
    drawn.map(small => Segment { from: scaled(small.from, scale), to: scaled(small.to, scale) })
  floor = Floor {
    name: "G",
    walls: around.map(line => Wall { line, thickness: thickness.length }),
    dividers: lines.first_items(8).filter(line => line.from != line.to),
    labels: labels.first_items(4).map(at => Label { name: "A", at: scaled(at, scale) }),
  }

  expect_only_shared_out(floor, tolerance.length)
}

fn scaled(point: SmallPoint, scale: Scale) -> Point {
  Point { x: point.x * scale.length, y: point.y * scale.length }
}
