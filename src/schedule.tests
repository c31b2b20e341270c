import random
import vectors { vec2 }
import ./geometry { Segment }
import ./model { GridPlan }
import ./units { millimetre }
import ./wall { Wall }

const square_millimetre = 2 * millimetre * millimetre

// Where a grid plan is put: turned about its origin, which is then moved.
data Placement { angle: F64 = 0, origin: Point = Point { x: 0, y: 0 } }

fn Placement.point(self, at: (Int, Int)) -> Point {
  offset = vec2(F64(at.0 * millimetre), F64(at.1 * millimetre))
  @origin.moved(offset.rotate(vec2(@angle.cos(), @angle.sin())))
}

// Gives each room the model's number as its name, and labels each open bay too.
fn Placement.draw(self, grid: GridPlan, expected: model.Measures) -> Floor {
  Floor {
    name: "G",
    walls: grid.sides.map(side => Wall {
      line: Segment { from: @point((side.x, side.y)), to: @point(side.far_end()) },
      thickness: side.thickness * millimetre,
    }),
    labels: expected.rooms.map((number, room) => Label { name: "{number}", at: @point(room.at) })
      + expected.open_points.map(at => Label { name: "open", at: @point(at) }),
    voids: grid.voids.map(box => {
      [
        (box.left, box.bottom),
        (box.right, box.bottom),
        (box.right, box.top),
        (box.left, box.top),
      ].map(at => @point(at))
    }),
  }
}

fn Schedule.areas_of(self, name: Str) -> Areas {
  @rows.first_where(row => row.title is :room(label) and label.name == name)?.areas
    else panic("{name} has no area")
}

// `slack` is in square millimetres.
fn expect_matches(found: Schedule, expected: model.Measures, slack: Int) {
  expect found.rows.size == expected.rooms.size
  expect found.flags.map(flag => flag.fault) == expected.open_points.map(_ => Fault.not_enclosed)
  expect_between(found.outline, expected.outline - slack, expected.outline + slack)
  expect_between(
    found.rows.sum(row => row.areas.void),
    expected.void - slack,
    expected.void + slack,
  )
  for number, room in expected.rooms {
    areas = found.areas_of("{number}")
    expect_between(areas.net, room.net - slack, room.net + slack)
    expect_between(areas.gross, room.gross - slack, room.gross + room.contested + slack)
  }
}

fn expect_between(area: Area, low: Int, high: Int) {
  expect low * square_millimetre <= area <= high * square_millimetre
}

test "a tidy plan measures exactly as the model does" (seed: Int) {
  grid = GridPlan.from_seed(seed)
  expected = grid.measure()
  found = Schedule.of(Placement {}.draw(grid, expected), 10 * millimetre)
  expect_matches(found, expected, 0)
  expect found.closed_gaps.is_empty()
}

test "so does one at any angle, far from the origin" (seed: Int) {
  grid = GridPlan.from_seed(seed)
  expected = grid.measure()
  var rng = random.stream(seed, 1)
  placement = Placement {
    angle: 7 * rng.float(),
    origin: Point { x: 9_000_000_000_000, y: -123_456_789 },
  }

  found = Schedule.of(placement.draw(grid, expected), 0)

  // Rounding to the grid moves each face by about a micrometre, along some 30 m of wall.
  expect_matches(found, expected, 50)
  expect found.closed_gaps.is_empty()
}

// Draws each wall in two pieces, which overlap, abut or have a break of up to 10 mm between them.
// Returns the number of breaks.
fn roughen(edit floor: Floor, edit rng: random.Rng) -> Int {
  var rough = List<Wall>(), breaks = 0
  for whole in floor.walls {
    Segment { from, to } = whole.line
    cut = F64(rng.between(400, 600) * millimetre)
    gap = rng.choice([-200, -1, 0, 0, 1, 9]) else panic("there are choices")
    if gap > 0 { breaks += 1 }
    resume = from.moved(whole.direction() * (cut + F64(gap * millimetre)))
    rough.push(Wall { ..whole, line: Segment { from, to: from.moved(whole.direction() * cut) } })
    rough.push(Wall { ..whole, line: Segment { from: to, to: resume } })
  }

  floor.walls = rough
  breaks
}

test "so does one whose walls are in pieces, and each break is reported once" (seed: Int) {
  grid = GridPlan.from_seed(seed)
  expected = grid.measure()
  var rng = random.stream(seed, 1)
  var floor = Placement { angle: 7 * rng.float() }.draw(grid, expected)
  breaks = roughen(edit floor, edit rng)
  found = Schedule.of(floor, 10 * millimetre)
  expect_matches(found, expected, 50)
  expect found.closed_gaps.size == breaks
}
