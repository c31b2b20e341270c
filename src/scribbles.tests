// Plans that are drawn at random. No model knows their areas, so most of these tests change a plan
// in a way that shouldn't matter, and compare the two schedules.
import random
import vectors { vec2 }
import ./geometry { Area, Point, Segment, sides }
import ./helpers/comparing { expect_between, expect_only_shared_out, totals }
import ./helpers/drawing { stretch }
import ./helpers/measuring { usual_tolerance }
import ./helpers/samples { rectangle }
import ./openings { Infill }
import ./plan { Floor, Label }
import ./schedule { Row, Schedule }
import ./units { millimetre }
import ./wall { Wall }

// Walls at all angles in a square of 6 m, many of which start near the end of another.
fn scribble(edit rng: random.Rng) -> Floor {
  var floor = Floor { name: "G" }, last = random_point(edit rng)
  for _ in 0..rng.between(3, 25) {
    miss = vec2(rng.normal(), rng.normal()) * [0.0, 2.0, 20_000.0, 200_000.0][rng.below(4)]
    from = if rng.chance(0.3) { random_point(edit rng) } else { last.moved(miss) }
    last = random_point(edit rng)
    thickness = rng.choice([100, 100, 215, 500]) else panic("there are choices")
    if from != last {
      floor.walls.push(Wall { line: Segment { from, to: last }, thickness: thickness * millimetre })
    }
  }

  for i in 0..6 {
    floor.labels.push(Label { name: "{i}", at: random_point(edit rng) })
  }

  for _ in 0..rng.below(3) {
    floor.voids.push(List.filled_by(4, _ => random_point(edit rng)))
  }

  floor
}

// Half of the points are on a coarse grid, so that walls overlap and share their ends.
fn random_point(edit rng: random.Rng) -> Point {
  step = if rng.chance(0.5) { 1 } else { 1_500_000 }
  Point { x: step * rng.between(0, 6_000_000 / step), y: step * rng.between(0, 6_000_000 / step) }
}

fn any_tolerance(edit rng: random.Rng) -> Int { [0, 10, 400][rng.below(3)] * millimetre }

test "a scribble gives the same schedule in any order" (seed: Int) {
  var rng = random.new(seed)
  floor = scribble(edit rng)
  var shuffled = Floor {
    ..floor,
    walls: floor.walls.map(each => if rng.chance(0.5) { each.reversed() } else { each }),
  }

  rng.shuffle(edit shuffled.walls)
  rng.shuffle(edit shuffled.labels)
  rng.shuffle(edit shuffled.voids)
  tolerance = any_tolerance(edit rng)
  expect Schedule.of(shuffled, tolerance) == Schedule.of(floor, tolerance)
}

test "openings measure exactly as walls in their places do" (seed: Int) {
  var rng = random.new(seed)
  floor = scribble(edit rng)
  var marked = Floor { ..floor, walls: [] }
  for each in floor.walls {
    if rng.chance(0.4) {
      marked.openings.sized.push(each.reversed())
    } else {
      marked.walls.push(each)
    }
  }

  tolerance = any_tolerance(edit rng)
  expect Schedule { ..Schedule.of(marked, tolerance), infill: Infill {} }
    == Schedule.of(floor, tolerance)
}

// A scribble with openings over some of its walls, and dividers that start near walls' corners and
// each other's ends, or run along walls' faces.
fn marked_scribble(edit rng: random.Rng) -> Floor {
  var floor = scribble(edit rng)
  floor.dividers = scribble(edit rng).walls.first_items(8).map(each => each.line)
  for each in floor.walls {
    body = each.body()
    match rng.below(10) {
      0 => floor.dividers.push(Segment { from: body[0], to: body[1] })
      1 => floor.dividers.push(Segment { from: body[0], to: random_point(edit rng) })
      2 => floor.openings.bare.push(stretch(each, 1, 1.5).line)
      3 => floor.openings.sized.push(stretch(each, -0.5, 0))
      else => {}
    }
  }

  floor
}

test "openings and dividers give the same schedule in any order, however often" (seed: Int) {
  set_time_limit(120s)
  var rng = random.new(seed)
  floor = marked_scribble(edit rng)
  var shuffled = copy floor
  shuffled.dividers = floor.dividers.map(line => line.reversed()) + floor.dividers.first_items(2)
  shuffled.openings.bare = floor.openings.bare.map(line => line.reversed())
  shuffled.openings.sized = floor.openings.sized.map(each => each.reversed())
  rng.shuffle(edit shuffled.dividers)
  rng.shuffle(edit shuffled.openings.bare)
  rng.shuffle(edit shuffled.openings.sized)
  tolerance = any_tolerance(edit rng)
  expect Schedule.of(shuffled, tolerance) == Schedule.of(floor, tolerance)
}

test "dividers only share out what's there, and are ignored just if they make no space" (
  seed: Int,
) {
  set_time_limit(120s)
  var rng = random.new(seed)
  floor = marked_scribble(edit rng)
  expect_only_shared_out(floor, any_tolerance(edit rng))
}

// Puts a wall around a scribble, well clear of it. Returns a point in the yard that this makes.
fn wall_in(edit floor: Floor) -> Point {
  around = sides(rectangle(-9_000_000, -9_000_000, 15_000_000, 15_000_000))
  floor.walls.extend(around.map(line => Wall { line, thickness: 200 * millimetre }))
  Point { x: -8_000_000, y: -8_000_000 }
}

test "a scribble measures the same in a marked courtyard as in the open" (seed: Int) {
  set_time_limit(120s)
  var rng = random.new(seed)
  var floor = scribble(edit rng)
  in_the_open = Schedule.of(floor, usual_tolerance)
  floor.marks = [wall_in(edit floor)]
  found = Schedule.of(floor, usual_tolerance)
  expect found.flags.map(flag => flag.label) == in_the_open.flags.map(flag => flag.label)
  expect found.rows.size == in_the_open.rows.size

  // Rounding to the grid moves each face by under a micrometre.
  (expected, slack) = (figures(in_the_open), 100.0)
  for i, area in figures(found) { expect_between(area - expected[i], -slack, slack) }

  // Where rooms share a junction, which is nearest is estimated, and that depends on how it's cut
  // into tiles. This allows a quarter of the largest piece that's cut in a straight line.
  traded = 2500.0
  for i, Row { areas, .. } in found.rows {
    expect_between(areas.gross - in_the_open.rows[i].areas.gross, -traded, traded)
    expect_between(areas.void - in_the_open.rows[i].areas.void, -traded, traded)
  }
}

// Returns the areas that don't depend on how walls are shared.
fn figures(found: Schedule) -> List<Area> {
  totals(found)
    + found.overhangs.map(overhang => overhang.area)
    + found.rows.map(row => Area(row.areas.net))
}

test "marks leave every other space's net area exactly as it was, in any order" (seed: Int) {
  set_time_limit(120s)
  var rng = random.new(seed)
  var floor = marked_scribble(edit rng)
  yard = wall_in(edit floor)
  tolerance = any_tolerance(edit rng)
  plain = Schedule.of(floor, tolerance)

  floor.marks = [yard, random_point(edit rng), random_point(edit rng)]
  found = Schedule.of(floor, tolerance)

  // A label on a divider that split only a courtyard is no longer flagged, so it retitles its
  // space.
  is_retitled = plain.flags.any(flag => {
    flag.fault is :label_on_divider and not found.flags.any(now => {
      now.label == flag.label and now.fault is :label_on_divider | :not_enclosed
    })
  })

  for row in found.rows {
    expect plain.rows.any(
      before => before.areas.net == row.areas.net and (before.title == row.title or is_retitled)
    )
  }

  floor.marks = floor.marks.reversed() + [yard]
  expect Schedule.of(floor, tolerance) == found
}

// Tests whether a walk in 40 mm steps gets out of a scribble, while it stays `clearance` away from
// every wall's rectangle. A negative clearance lets it into their edges.
fn can_escape(walls: [Wall], start: Point, clearance: F64) -> Bool {
  step = 40 * millimetre
  var seen = Set.of([start]), waiting: List<Point> = [start]
  while waiting.pop() is some(at) {
    if walls.any(each => is_within(each, at, clearance)) { continue }
    if max((at.x - 3_000_000).abs(), (at.y - 3_000_000).abs()) > 5_000_000 { return true }
    for (x, y) in [(step, 0), (0, step), (-step, 0), (0, -step)] {
      next = Point { x: at.x + x, y: at.y + y }
      if not seen.has(next) {
        seen.add(next)
        waiting.push(next)
      }
    }
  }

  false
}

fn is_within(solid: Wall, point: Point, margin: F64) -> Bool {
  offset = solid.line.from.vector_to(point)
  -margin <= offset.dot(solid.direction()) <= solid.line.length() + margin
    and offset.cross(solid.direction()).abs() <= solid.half_thickness() + margin
}

test "in a scribble, a room with a wide way out has no area, and a sealed one is enclosed" (
  seed: Int,
) {
  var rng = random.new(seed)
  floor = scribble(edit rng)
  label = floor.labels[0]
  found = Schedule.of(Floor { ..floor, labels: [label] }, usual_tolerance)
  if found.flags.is_empty() {
    expect not can_escape(floor.walls, label.at, F64(100 * millimetre))
  } else if found.flags[0].fault is :not_enclosed {
    expect can_escape(floor.walls, label.at, F64(-30 * millimetre))
  }
}
