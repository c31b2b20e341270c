// Plans with right angles, which have to measure as models/grid.tests says.
import random
import ./geometry { Point, Segment }
import ./helpers/comparing { expect_matches }
import ./helpers/measuring { usual_tolerance }
import ./helpers/placement { Placement }
import ./models/division
import ./models/grid { GridPlan, Side }
import ./plan { Floor }
import ./schedule { Schedule }
import ./units { millimetre }
import ./wall { Wall }

test "a tidy plan measures exactly as the model does" (seed: Int) {
  grid = GridPlan.from_seed(seed)
  expected = grid.measure()
  found = Schedule.of(Placement {}.draw(grid, expected), usual_tolerance)
  expect_matches(found, expected, 0)
  expect found.closed_gaps.is_empty()
}

test "a plan at any angle, far from the origin, measures as the model does" (seed: Int) {
  grid = GridPlan.from_seed(seed)
  expected = grid.measure()
  var rng = random.stream(seed, 1)
  placement = Placement {
    angle: 360 * rng.float(),
    origin: Point { x: 9_000_000_000_000, y: -123_456_789 },
  }

  found = Schedule.of(placement.draw(grid, expected), 0)

  // Rounding to the grid moves each face by about a micrometre, along some 30 m of wall.
  expect_matches(found, expected, 50)
  expect found.closed_gaps.is_empty()
}

test "a plan with courtyards measures exactly as the model does" (seed: Int) {
  var grid = GridPlan.from_seed(seed), rng = random.stream(seed, 1)
  grid.add_marks(edit rng)
  expected = grid.measure()
  expect_matches(Schedule.of(Placement {}.draw(grid, expected), usual_tolerance), expected, 0)
}

test "a plan with dividers measures as the model does, even if they stop just short" (seed: Int) {
  set_time_limit(120s)
  var rng = random.stream(seed, 1)
  expect_divided_as_model(GridPlan.from_seed(seed), edit rng)
}

test "a plan with both courtyards and dividers measures as the model does" (seed: Int) {
  set_time_limit(120s)
  var grid = GridPlan.from_seed(seed), rng = random.stream(seed, 1)
  grid.add_marks(edit rng)
  expect_divided_as_model(grid, edit rng)
}

fn expect_divided_as_model(grid: GridPlan, edit rng: random.Rng) {
  lines = division.random_dividers(edit rng)
  expected = division.divide(grid.measure(), lines)
  placement = Placement { angle: if rng.chance(0.3) { 0 } else { 360 * rng.float() } }
  var floor = placement.draw(grid, expected)
  for line in lines {
    short = [0, 0, 3, 7][rng.below(4)]
    (x, y) = if line.left == line.right { (0, short) } else { (short, 0) }
    from = placement.point((line.left + x, line.bottom + y))
    floor.dividers.push(Segment { from, to: placement.point((line.right - x, line.top - y)) })
  }

  // A gap at a corner is closed across it, which moves up to 25 mm² of floor. The model gives a
  // whole pixel of wall to the floor that's nearest to its centre.
  expect_matches(Schedule.of(floor, usual_tolerance), expected, 100, traded: 2500)
}

// Draws each wall in two pieces, which overlap, abut or have a break of up to 10 mm between them.
// Returns the number of breaks.
fn roughen(edit floor: Floor, edit rng: random.Rng) -> Int {
  var rough = List<Wall>(), breaks = 0
  for whole in floor.walls {
    Segment { from, to } = whole.line
    cut = F64(rng.between(400, 600) * millimetre)
    gap = rng.choice([-200, -1, 0, 0, 1, 9]) else panic("there are choices")
    if gap > 0 { breaks += 1 }
    resume = from.moved(whole.direction() * (cut + F64(gap * millimetre)))
    rough.push(Wall { ..whole, line: Segment { from, to: from.moved(whole.direction() * cut) } })
    rough.push(Wall { ..whole, line: Segment { from: to, to: resume } })
  }

  floor.walls = rough
  breaks
}

test "walls in pieces measure as the model does, and each break is reported once" (seed: Int) {
  grid = GridPlan.from_seed(seed)
  expected = grid.measure()
  var rng = random.stream(seed, 1)
  var floor = Placement { angle: 360 * rng.float() }.draw(grid, expected)
  breaks = roughen(edit floor, edit rng)
  found = Schedule.of(floor, usual_tolerance)
  expect_matches(found, expected, 50)
  expect found.closed_gaps.size == breaks
}

// Tests whether the side's end is at a corner, or is the stem of a tee.
fn turns_at(grid: GridPlan, side: Side, end: (Int, Int)) -> Bool {
  others = grid.sides.filter(other => other != side and other.has_end(end))
  others.size > 0 and others.all(other => other.is_level != side.is_level)
}

test "walls that stop short of their junctions, or just past, measure as the model does" (
  seed: Int,
) {
  grid = GridPlan.from_seed(seed)
  expected = grid.measure()
  var rng = random.stream(seed, 1)
  var floor = Placement { angle: 360 * rng.float() }.draw(grid, expected)
  for i, side in grid.sides {
    edit rough = floor.walls[i]
    step = rough.direction() * F64(millimetre)
    if turns_at(grid, side, (side.x, side.y)) {
      rough.line.from = rough.line.from.moved(step * F64(rng.between(-40, 200)))
    }

    if turns_at(grid, side, side.far_end()) {
      rough.line.to = rough.line.to.moved(-step * F64(rng.between(-40, 200)))
    }
  }

  expect_matches(Schedule.of(floor, 250 * millimetre), expected, 50)
}
