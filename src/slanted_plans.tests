// Plans with slanted walls, which have to measure as models/slanted.tests says.
import random
import ./geometry { Point, Segment, sides }
import ./helpers/comparing { expect_matches }
import ./helpers/drawing { stretch }
import ./helpers/measuring { listing, usual_tolerance }
import ./helpers/placement { Placement, blur }
import ./models/slanted { Bay, Pattern, SlantedPlan, Span }
import ./plan { Floor }
import ./schedule { Schedule }
import ./units { millimetre }
import ./wall { Wall }

// Rounding to the grid moves each face by under a micrometre, along some 200 m of faces.
const slanted_slack = 100.0

test "slanted walls and voids of any shape measure as their model does" (seed: Int) {
  patchwork = SlantedPlan.from_seed(seed, each(Pattern.all))
  expected = patchwork.measure()
  var rng = random.stream(seed, 1)
  floor = Placement { angle: 360 * rng.float() }.draw_slanted(patchwork, expected)
  found = Schedule.of(floor, usual_tolerance)
  expect_matches(found, expected, slanted_slack)
  expect found.closed_gaps.is_empty()
}

test "slanted courtyards measure as their model does" (seed: Int) {
  var patchwork = SlantedPlan.from_seed(seed, each(Pattern.all)), rng = random.stream(seed, 1)
  for _ in 0..rng.between(1, 2) { patchwork.marked.push(rng.below(patchwork.bays.size)) }
  expected = patchwork.measure()
  floor = Placement { angle: 360 * rng.float() }.draw_slanted(patchwork, expected)
  expect_matches(Schedule.of(floor, usual_tolerance), expected, slanted_slack)
}

test "breaks just within any tolerance are closed, and those just over it stay open" (seed: Int) {
  var patchwork = SlantedPlan.from_seed(seed, :quadrilaterals), rng = random.stream(seed, 1)
  tolerance = rng.between(10, [100, 20_000, 400_000][rng.below(3)])
  widths = patchwork.spans.map(_ => tolerance + if rng.chance(0.2) { blur } else { -blur })
  for i, width in widths {
    if width > tolerance { patchwork.spans[i].opening = F64(width) / F64(millimetre) }
  }

  expected = patchwork.measure()
  var floor = Placement { angle: 360 * rng.float() }.draw_slanted(patchwork, expected)
  var broken = List<Wall>(), narrow = List<Point>()
  for i, whole in floor.walls {
    half = F64(widths[i]) / whole.line.length() / 2
    broken.extend([stretch(whole, 0, 0.5 - half), stretch(whole, 0.5 + half, 1)])
    if widths[i] <= tolerance { narrow.push(whole.line.middle()) }
  }

  floor.walls = broken
  found = Schedule.of(floor, tolerance)
  expect_matches(found, expected, slanted_slack)
  expect found.closed_gaps.size == narrow.size
  expect found.closed_gaps.all(gap => tolerance - 2 * blur < gap.width <= tolerance)
  for middle in narrow {
    // It may be reported at either face of the wall.
    expect found.closed_gaps.any(gap => gap.at.vector_to(middle).length() < 201_000)
  }
}

// Returns two or three walls side by side, whose outer faces are the whole wall's. They overlap,
// stand back to back, or have a cavity of up to 80 mm between them.
fn leaves_of(whole: Wall, edit rng: random.Rng) -> List<Wall> {
  width = whole.thickness
  between = rng.choice([-20, 0, 0, 5, 40, 80]) else panic("there are choices")
  cavity = min(between * millimetre, width / 2)
  near = rng.between(20 * millimetre, max(width - cavity - 20 * millimetre, 20 * millimetre))
  var faces: List<(Int, Int)> = [(0, near), (near + cavity, width)]
  if rng.chance(0.3) { faces.push((near / 2, (near + cavity + width) / 2)) }
  faces.map(((start, end)) => {
    shift = whole.direction().perpendicular() * (F64(start + end - width) / 2)
    line = Segment { from: whole.line.from.moved(shift), to: whole.line.to.moved(shift) }
    Wall { line, thickness: end - start }
  })
}

// In a sharp triangle the leaves could overlap another wall, and would then be split along with it.
test "walls in several leaves for part of their length measure as solid ones do" (seed: Int) {
  patchwork = SlantedPlan.from_seed(seed, :quadrilaterals)
  expected = patchwork.measure()
  var rng = random.stream(seed, 1)
  var floor = Placement { angle: 360 * rng.float() }.draw_slanted(patchwork, expected)
  var drawn = List<Wall>()
  for whole in floor.walls {
    drawn.extend([stretch(whole, 0, 0.4), stretch(whole, 0.6, 1)])
    drawn.extend(leaves_of(stretch(whole, 0.4, 0.6), edit rng))
  }

  floor.walls = drawn
  expect_matches(Schedule.of(floor, each(0, usual_tolerance)), expected, slanted_slack)
}

// Returns a ring of walls whose centre lines are `inset` to the left of these corners' sides.
fn ring_of_walls(corners: [Point], inset: Int, thickness: Int) -> List<Wall> {
  normals = sides(corners).map(side => side.from.vector_to(side.to).perpendicular() / side.length())
  moved = List.filled_by(corners.size, i => {
    (before, after) = (normals[(i + corners.size - 1) % corners.size], normals[i])
    corners[i].moved((before + after) * (F64(inset) / (1 + before.dot(after))))
  })

  sides(moved).map(line => Wall { line, thickness })
}

test "rooms with their own walls, in an outer skin, measure as with shared walls" (seed: Int) {
  var rng = random.new(seed)
  half = rng.between(80, 150)
  patchwork = SlantedPlan.fully_walled(edit rng, 2 * half)
  expected = patchwork.measure()
  placement = Placement { angle: 360 * rng.float() }
  var floor = Floor { ..placement.draw_slanted(patchwork, expected), walls: [] }
  for corners in patchwork.bays.map(bay => bay.corners) + [patchwork.perimeter().reversed()] {
    thickness = millimetre * (half + [-40, -15, 0, 0, 15][rng.below(5)])
    inset = half * millimetre - thickness / 2
    floor.walls.extend(ring_of_walls(corners.map(at => placement.point(at)), inset, thickness))
  }

  found = Schedule.of(floor, each(0, usual_tolerance))

  // A slanted junction goes to the nearest floors, which isn't quite along the centre lines. A room
  // has a quarter of each of four junctions.
  expect_matches(found, expected, slanted_slack, traded: F64(4 * half * half))
}

test "a slanted partition whose leaves run into the outside walls measures as one wall" (
  seed: Int,
) {
  var rng = random.new(seed)
  foot = (rng.between(2000, 5000), 0)
  head = (rng.between(2000, 5000), 4000)
  partition = Span { from: foot, to: head, thickness: rng.between(100, 300) }
  bays: List<Bay> = [
    Bay { corners: [(0, 0), foot, head, (0, 4000)] },
    Bay { corners: [foot, (7000, 0), (7000, 4000), head] },
  ]
  var patchwork = SlantedPlan { bays, spans: [], voids: [] }
  outside = Bay { corners: patchwork.perimeter() }.sides()
  patchwork.spans = outside.map(((from, to)) => Span { from, to, thickness: 400 }) + [partition]
  expected = patchwork.measure()
  var floor = Placement { angle: 360 * rng.float() }.draw_slanted(patchwork, expected)
  whole = floor.walls.pop() else panic("the partition is last")
  floor.walls.extend(leaves_of(whole, edit rng))
  found = Schedule.of(floor, each(0, usual_tolerance))

  // A room has half of each of two junctions.
  expect_matches(found, expected, slanted_slack, traded: F64(partition.thickness * 400))
}

test "a cavity that goes all around six rooms is shared out to the nearest of them" {
  lines = """
    wall 420.987 -127.981 3968.297 -1702.818 119
    wall 3968.297 -1702.818 5277.579 1412.244 119
    wall 5277.579 1412.244 2150.984 3428.988 119
    wall 2150.984 3428.988 420.987 -127.981 119
    wall 2203.453 3536.752 5316.455 1528.776 119
    wall 5316.455 1528.776 6476.289 5619.475 119
    wall 6476.289 5619.475 3787.381 6785.558 119
    wall 3787.381 6785.558 2203.453 3536.752 119
    wall 4063.55 -1763.951 6939.431 -3849.721 134
    wall 6939.431 -3849.721 9021.426 -550.019 134
    wall 9021.426 -550.019 5377.755 1362.822 134
    wall 5377.755 1362.822 4063.55 -1763.951 134
    wall 5422.184 1465.428 9068.626 -448.867 119
    wall 9068.626 -448.867 10906.98 3358.006 119
    wall 10906.98 3358.006 6585.205 5567.366 119
    wall 6585.205 5567.366 5422.184 1465.428 119
    wall 7065.865 -3895.768 10394.307 -5748.292 79
    wall 10394.307 -5748.292 12681.136 -1529.103 79
    wall 12681.136 -1529.103 9131.809 -621.505 79
    wall 9131.809 -621.505 7065.865 -3895.768 79
    wall 9169.918 -495.518 12770.149 -1416.134 134
    wall 12770.149 -1416.134 14450.732 2316.295 134
    wall 14450.732 2316.295 11013.524 3322.23 134
    wall 11013.524 3322.23 9169.918 -495.518 134
    wall 2055.357 3550.176 3720.705 6965.981 79
    wall 3720.705 6965.981 6581.68 5725.278 79
    wall 6581.68 5725.278 11015.371 3458.705 79
    wall 11015.371 3458.705 14632.667 2400.066 79
    wall 14632.667 2400.066 12870.906 -1512.651 79
    wall 12870.906 -1512.651 10457.477 -5965.418 79
    wall 10457.477 -5965.418 6910.985 -3991.535 79
    wall 6910.985 -3991.535 3959.726 -1851.095 79
    wall 3959.726 -1851.095 233.034 -196.621 79
    wall 233.034 -196.621 2055.357 3550.176 79
    room 2954.356 752.73 1
    room 4446.181 4367.009 2
    room 6350.498 -1200.178 3
    room 7994.978 2485.836 4
    room 9818.689 -2946.623 5
    room 11850.564 931.497 6
    """
  expect listing(lines)[3..] == [
    "4 (7994.978, 2485.836) 17.82 20.49 0.00",
    "5 (9818.689, -2946.623) 15.26 18.28 0.00",
    "6 (11850.564, 931.497) 13.95 16.76 0.00",
  ]
}
