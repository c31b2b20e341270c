import random
import vectors { vec2 }
import ./geometry { sides }
import ./helpers/drawing { heading, stretch }
import ./helpers/measuring { usual_tolerance }
import ./helpers/samples { SmallPoint, SmallSegment, rectangle }
import ./models/division
import ./models/grid { GridPlan, Measures, Side }
import ./models/slanted { Bay, Pattern, SlantedPlan, Span }
import ./units { millimetre }
import ./wall { Wall }

const square_millimetre = 2 * millimetre * millimetre

// Where a grid plan is put: turned by so many degrees about its origin, which is then moved.
data Placement { angle: F64 = 0, origin: Point = Point { x: 0, y: 0 } }

fn Placement.point(self, at: (Int, Int)) -> Point {
  offset = vec2(F64(at.0 * millimetre), F64(at.1 * millimetre))
  @origin.moved(offset.rotate(heading(@angle)))
}

// Gives each room the model's number as its name, and labels each open bay too.
fn Placement.labels(self, expected: Measures) -> List<Label> {
  expected.rooms.map((number, room) => Label { name: "{number}", at: @point(room.at) })
    + expected.open_points.map(at => Label { name: "open", at: @point(at) })
}

fn Placement.draw(self, grid: GridPlan, expected: Measures) -> Floor {
  Floor {
    name: "G",
    walls: grid.sides.map(side => Wall {
      line: Segment { from: @point((side.x, side.y)), to: @point(side.far_end()) },
      thickness: side.thickness * millimetre,
    }),
    labels: @labels(expected),
    marks: grid.marks.map(at => @point(at)),
    voids: grid.voids.map(box => {
      [
        (box.left, box.bottom),
        (box.right, box.bottom),
        (box.right, box.top),
        (box.left, box.top),
      ].map(at => @point(at))
    }),
  }
}

fn Schedule.areas_of(self, name: Str) -> Areas {
  @rows.first_where(row => row.title is :room(label) and label.name == name)?.areas
    else panic("{name} has no area")
}

// `slack` is in square millimetres. `traded` is how much more a room's gross area may be off by,
// where it's gained from a neighbor or lost to one.
fn expect_matches(found: Schedule, expected: Measures, slack: F64, traded: F64 = 0) {
  expect found.rows.size == expected.rooms.size
  expect found.flags.map(flag => flag.fault) == expected.open_points.map(_ => Fault.not_enclosed)
  expect_between(found.outline, expected.outline - slack, expected.outline + slack)
  expect_between(
    found.rows.sum(row => row.areas.void),
    expected.void - slack,
    expected.void + slack,
  )
  for number, room in expected.rooms {
    areas = found.areas_of("{number}")
    expect_between(areas.net, room.net - slack, room.net + slack)
    expect_between(
      areas.gross,
      room.gross - slack - traded,
      room.gross + room.contested + slack + traded,
    )
  }
}

fn expect_between(area: Area, low: F64, high: F64) {
  expect low <= F64(Int(area)) / F64(square_millimetre) <= high
}

test "a tidy plan measures exactly as the model does" (seed: Int) {
  grid = GridPlan.from_seed(seed)
  expected = grid.measure()
  found = Schedule.of(Placement {}.draw(grid, expected), usual_tolerance)
  expect_matches(found, expected, 0)
  expect found.closed_gaps.is_empty()
}

test "so does one at any angle, far from the origin" (seed: Int) {
  grid = GridPlan.from_seed(seed)
  expected = grid.measure()
  var rng = random.stream(seed, 1)
  placement = Placement {
    angle: 360 * rng.float(),
    origin: Point { x: 9_000_000_000_000, y: -123_456_789 },
  }

  found = Schedule.of(placement.draw(grid, expected), 0)

  // Rounding to the grid moves each face by about a micrometre, along some 30 m of wall.
  expect_matches(found, expected, 50)
  expect found.closed_gaps.is_empty()
}

test "so does one with courtyards" (seed: Int) {
  var grid = GridPlan.from_seed(seed), rng = random.stream(seed, 1)
  grid.add_marks(edit rng)
  expected = grid.measure()
  expect_matches(Schedule.of(Placement {}.draw(grid, expected), usual_tolerance), expected, 0)
}

test "so does one with dividers, even if they stop just short" (seed: Int) {
  set_time_limit(120s)
  var rng = random.stream(seed, 1)
  expect_divided_as_model(GridPlan.from_seed(seed), edit rng)
}

test "so does one with both courtyards and dividers" (seed: Int) {
  set_time_limit(120s)
  var grid = GridPlan.from_seed(seed), rng = random.stream(seed, 1)
  grid.add_marks(edit rng)
  expect_divided_as_model(grid, edit rng)
}

fn expect_divided_as_model(grid: GridPlan, edit rng: random.Rng) {
  lines = division.random_dividers(edit rng)
  expected = division.divide(grid.measure(), lines)
  placement = Placement { angle: if rng.chance(0.3) { 0 } else { 360 * rng.float() } }
  var floor = placement.draw(grid, expected)
  for line in lines {
    short = [0, 0, 3, 7][rng.below(4)]
    (x, y) = if line.left == line.right { (0, short) } else { (short, 0) }
    from = placement.point((line.left + x, line.bottom + y))
    floor.dividers.push(Segment { from, to: placement.point((line.right - x, line.top - y)) })
  }

  // A gap at a corner is closed across it, which moves up to 25 mm² of floor. The model gives a
  // whole pixel of wall to the floor that's nearest to its centre.
  expect_matches(Schedule.of(floor, usual_tolerance), expected, 100, traded: 2500)
}

test "a wall at any slant is joined to a divider's side just if it's within the tolerance" (
  seed: Int,
) {
  var rng = random.new(seed)
  placement = Placement { angle: 360 * rng.float() }
  corners = [(0, 0), (8000, 0), (8000, 6000), (0, 6000)].map(at => placement.point(at))
  (lean, thickness) = (rng.below(2) * rng.between(-3000, 3000), rng.between(50, 400))
  stem = Segment { from: placement.point((4000 + lean, 0)), to: placement.point((4000, 3000)) }

  // The nearer corner of the wall's end is this far north of its centre.
  rise = F64(thickness * lean.abs()) / 2 / vec2(F64(lean), 3000.0).length()
  level = 3000 + geometry.rounded(rise) + rng.between(1, 300)
  width = geometry.rounded((F64(level - 3000) - rise) * F64(millimetre))
  floor = Floor {
    name: "G",
    walls: (sides(corners) + [stem]).map(line => Wall { line, thickness: thickness * millimetre }),
    dividers: [Segment { from: placement.point((0, level)), to: placement.point((8000, level)) }],
  }

  open = Schedule.of(floor, width - blur)
  expect open.rows.size == 2 and open.divider_gaps.is_empty()

  closed = Schedule.of(floor, width + blur)
  expect closed.rows.size == 3 and closed.divider_gaps.size == 1
  gap = closed.divider_gaps[0]
  expect (gap.width - width).abs() < blur
  if lean == 0 {
    expect stem.projection(gap.at).vector_to(gap.at).length() < F64(blur)
  }
}

// Draws each wall in two pieces, which overlap, abut or have a break of up to 10 mm between them.
// Returns the number of breaks.
fn roughen(edit floor: Floor, edit rng: random.Rng) -> Int {
  var rough = List<Wall>(), breaks = 0
  for whole in floor.walls {
    Segment { from, to } = whole.line
    cut = F64(rng.between(400, 600) * millimetre)
    gap = rng.choice([-200, -1, 0, 0, 1, 9]) else panic("there are choices")
    if gap > 0 { breaks += 1 }
    resume = from.moved(whole.direction() * (cut + F64(gap * millimetre)))
    rough.push(Wall { ..whole, line: Segment { from, to: from.moved(whole.direction() * cut) } })
    rough.push(Wall { ..whole, line: Segment { from: to, to: resume } })
  }

  floor.walls = rough
  breaks
}

test "so does one whose walls are in pieces, and each break is reported once" (seed: Int) {
  grid = GridPlan.from_seed(seed)
  expected = grid.measure()
  var rng = random.stream(seed, 1)
  var floor = Placement { angle: 360 * rng.float() }.draw(grid, expected)
  breaks = roughen(edit floor, edit rng)
  found = Schedule.of(floor, usual_tolerance)
  expect_matches(found, expected, 50)
  expect found.closed_gaps.size == breaks
}

// Tests whether the side's end is at a corner, or is the stem of a tee.
fn turns_at(grid: GridPlan, side: Side, end: (Int, Int)) -> Bool {
  others = grid.sides.filter(other => other != side and other.has_end(end))
  others.size > 0 and others.all(other => other.is_level != side.is_level)
}

test "so does one whose walls stop short of their junctions, or just past them" (seed: Int) {
  grid = GridPlan.from_seed(seed)
  expected = grid.measure()
  var rng = random.stream(seed, 1)
  var floor = Placement { angle: 360 * rng.float() }.draw(grid, expected)
  for i, side in grid.sides {
    edit rough = floor.walls[i]
    step = rough.direction() * F64(millimetre)
    if turns_at(grid, side, (side.x, side.y)) {
      rough.line.from = rough.line.from.moved(step * F64(rng.between(-40, 200)))
    }

    if turns_at(grid, side, side.far_end()) {
      rough.line.to = rough.line.to.moved(-step * F64(rng.between(-40, 200)))
    }
  }

  expect_matches(Schedule.of(floor, 250 * millimetre), expected, 50)
}

fn Placement.draw_slanted(self, patchwork: SlantedPlan, expected: Measures) -> Floor {
  Floor {
    name: "G",
    walls: patchwork.spans.map(span => Wall {
      line: Segment { from: @point(span.from), to: @point(span.to) },
      thickness: span.thickness * millimetre,
    }),
    labels: @labels(expected),
    marks: patchwork.marked.map(bay => @point(slanted.node(patchwork.bays[bay].shape().middle()))),
    voids: patchwork.voids.map(corners => corners.map(at => @point(at))),
  }
}

// Rounding to the grid moves each face by under a micrometre, along some 200 m of faces.
const slanted_slack = 100.0

test "slanted walls and voids of any shape measure as their model does" (seed: Int) {
  patchwork = SlantedPlan.from_seed(seed, each(Pattern.all))
  expected = patchwork.measure()
  var rng = random.stream(seed, 1)
  floor = Placement { angle: 360 * rng.float() }.draw_slanted(patchwork, expected)
  found = Schedule.of(floor, usual_tolerance)
  expect_matches(found, expected, slanted_slack)
  expect found.closed_gaps.is_empty()
}

test "so do slanted courtyards" (seed: Int) {
  var patchwork = SlantedPlan.from_seed(seed, each(Pattern.all)), rng = random.stream(seed, 1)
  for _ in 0..rng.between(1, 2) { patchwork.marked.push(rng.below(patchwork.bays.size)) }
  expected = patchwork.measure()
  floor = Placement { angle: 360 * rng.float() }.draw_slanted(patchwork, expected)
  expect_matches(Schedule.of(floor, usual_tolerance), expected, slanted_slack)
}

// Turning a plan rounds both sides of a break to the grid, which changes it by less than this.
const blur = 3

test "breaks just within any tolerance are closed, and those just over it stay open" (seed: Int) {
  var patchwork = SlantedPlan.from_seed(seed, :quadrilaterals), rng = random.stream(seed, 1)
  tolerance = rng.between(10, [100, 20_000, 400_000][rng.below(3)])
  widths = patchwork.spans.map(_ => tolerance + if rng.chance(0.2) { blur } else { -blur })
  for i, width in widths {
    if width > tolerance { patchwork.spans[i].opening = F64(width) / F64(millimetre) }
  }

  expected = patchwork.measure()
  var floor = Placement { angle: 360 * rng.float() }.draw_slanted(patchwork, expected)
  var broken = List<Wall>(), narrow = List<Point>()
  for i, whole in floor.walls {
    half = F64(widths[i]) / whole.line.length() / 2
    broken.extend([stretch(whole, 0, 0.5 - half), stretch(whole, 0.5 + half, 1)])
    if widths[i] <= tolerance { narrow.push(whole.line.middle()) }
  }

  floor.walls = broken
  found = Schedule.of(floor, tolerance)
  expect_matches(found, expected, slanted_slack)
  expect found.closed_gaps.size == narrow.size
  expect found.closed_gaps.all(gap => tolerance - 2 * blur < gap.width <= tolerance)
  for middle in narrow {
    // It may be reported at either face of the wall.
    expect found.closed_gaps.any(gap => gap.at.vector_to(middle).length() < 201_000)
  }
}

// Returns two or three walls side by side, whose outer faces are the whole wall's. They overlap,
// stand back to back, or have a cavity of up to 80 mm between them.
fn leaves_of(whole: Wall, edit rng: random.Rng) -> List<Wall> {
  width = whole.thickness
  between = rng.choice([-20, 0, 0, 5, 40, 80]) else panic("there are choices")
  cavity = min(between * millimetre, width / 2)
  near = rng.between(20 * millimetre, max(width - cavity - 20 * millimetre, 20 * millimetre))
  var faces: List<(Int, Int)> = [(0, near), (near + cavity, width)]
  if rng.chance(0.3) { faces.push((near / 2, (near + cavity + width) / 2)) }
  faces.map(((start, end)) => {
    shift = whole.direction().perpendicular() * (F64(start + end - width) / 2)
    line = Segment { from: whole.line.from.moved(shift), to: whole.line.to.moved(shift) }
    Wall { line, thickness: end - start }
  })
}

// In a sharp triangle the leaves could overlap another wall, and would then be split along with it.
test "so do walls that are in several leaves for part of their length" (seed: Int) {
  patchwork = SlantedPlan.from_seed(seed, :quadrilaterals)
  expected = patchwork.measure()
  var rng = random.stream(seed, 1)
  var floor = Placement { angle: 360 * rng.float() }.draw_slanted(patchwork, expected)
  var drawn = List<Wall>()
  for whole in floor.walls {
    drawn.extend([stretch(whole, 0, 0.4), stretch(whole, 0.6, 1)])
    drawn.extend(leaves_of(stretch(whole, 0.4, 0.6), edit rng))
  }

  floor.walls = drawn
  expect_matches(Schedule.of(floor, each(0, usual_tolerance)), expected, slanted_slack)
}

// Returns a ring of walls whose centre lines are `inset` to the left of these corners' sides.
fn ring_of_walls(corners: [Point], inset: Int, thickness: Int) -> List<Wall> {
  normals = sides(corners).map(side => side.from.vector_to(side.to).perpendicular() / side.length())
  moved = List.filled_by(corners.size, i => {
    (before, after) = (normals[(i + corners.size - 1) % corners.size], normals[i])
    corners[i].moved((before + after) * (F64(inset) / (1 + before.dot(after))))
  })

  sides(moved).map(line => Wall { line, thickness })
}

test "so do rooms that each have walls of their own, within an outer skin" (seed: Int) {
  var rng = random.new(seed)
  half = rng.between(80, 150)
  patchwork = SlantedPlan.fully_walled(edit rng, 2 * half)
  expected = patchwork.measure()
  placement = Placement { angle: 360 * rng.float() }
  var floor = Floor { ..placement.draw_slanted(patchwork, expected), walls: [] }
  for corners in patchwork.bays.map(bay => bay.corners) + [patchwork.perimeter().reversed()] {
    thickness = millimetre * (half + [-40, -15, 0, 0, 15][rng.below(5)])
    inset = half * millimetre - thickness / 2
    floor.walls.extend(ring_of_walls(corners.map(at => placement.point(at)), inset, thickness))
  }

  found = Schedule.of(floor, each(0, usual_tolerance))

  // A slanted junction goes to the nearest floors, which isn't quite along the centre lines. A room
  // has a quarter of each of four junctions.
  expect_matches(found, expected, slanted_slack, traded: F64(4 * half * half))
}

test "so does a slanted partition whose leaves each run into the outside walls" (seed: Int) {
  var rng = random.new(seed)
  foot = (rng.between(2000, 5000), 0)
  head = (rng.between(2000, 5000), 4000)
  partition = Span { from: foot, to: head, thickness: rng.between(100, 300) }
  bays: List<Bay> = [
    Bay { corners: [(0, 0), foot, head, (0, 4000)] },
    Bay { corners: [foot, (7000, 0), (7000, 4000), head] },
  ]
  var patchwork = SlantedPlan { bays, spans: [], voids: [] }
  outside = Bay { corners: patchwork.perimeter() }.sides()
  patchwork.spans = outside.map(((from, to)) => Span { from, to, thickness: 400 }) + [partition]
  expected = patchwork.measure()
  var floor = Placement { angle: 360 * rng.float() }.draw_slanted(patchwork, expected)
  whole = floor.walls.pop() else panic("the partition is last")
  floor.walls.extend(leaves_of(whole, edit rng))
  found = Schedule.of(floor, each(0, usual_tolerance))

  // A room has half of each of two junctions.
  expect_matches(found, expected, slanted_slack, traded: F64(partition.thickness * 400))
}

// Walls at all angles in a square of 6 m, many of which start near the end of another.
fn scribble(edit rng: random.Rng) -> Floor {
  var floor = Floor { name: "G" }, last = random_point(edit rng)
  for _ in 0..rng.between(3, 25) {
    miss = vec2(rng.normal(), rng.normal()) * [0.0, 2.0, 20_000.0, 200_000.0][rng.below(4)]
    from = if rng.chance(0.3) { random_point(edit rng) } else { last.moved(miss) }
    last = random_point(edit rng)
    thickness = rng.choice([100, 100, 215, 500]) else panic("there are choices")
    if from != last {
      floor.walls.push(Wall { line: Segment { from, to: last }, thickness: thickness * millimetre })
    }
  }

  for i in 0..6 {
    floor.labels.push(Label { name: "{i}", at: random_point(edit rng) })
  }

  for _ in 0..rng.below(3) {
    floor.voids.push(List.filled_by(4, _ => random_point(edit rng)))
  }

  floor
}

// Half of the points are on a coarse grid, so that walls overlap and share their ends.
fn random_point(edit rng: random.Rng) -> Point {
  step = if rng.chance(0.5) { 1 } else { 1_500_000 }
  Point { x: step * rng.between(0, 6_000_000 / step), y: step * rng.between(0, 6_000_000 / step) }
}

fn any_tolerance(edit rng: random.Rng) -> Int { [0, 10, 400][rng.below(3)] * millimetre }

test "a scribble gives the same schedule in any order" (seed: Int) {
  var rng = random.new(seed)
  floor = scribble(edit rng)
  var shuffled = Floor {
    ..floor,
    walls: floor.walls.map(each => if rng.chance(0.5) { each.reversed() } else { each }),
  }

  rng.shuffle(edit shuffled.walls)
  rng.shuffle(edit shuffled.labels)
  rng.shuffle(edit shuffled.voids)
  tolerance = any_tolerance(edit rng)
  expect Schedule.of(shuffled, tolerance) == Schedule.of(floor, tolerance)
}

test "openings measure exactly as walls in their places do" (seed: Int) {
  var rng = random.new(seed)
  floor = scribble(edit rng)
  var marked = Floor { ..floor, walls: [] }
  for each in floor.walls {
    if rng.chance(0.4) {
      marked.openings.sized.push(each.reversed())
    } else {
      marked.walls.push(each)
    }
  }

  tolerance = any_tolerance(edit rng)
  expect Schedule { ..Schedule.of(marked, tolerance), infill: Infill {} }
    == Schedule.of(floor, tolerance)
}

// A scribble with openings over some of its walls, and dividers that start near walls' corners and
// each other's ends, or run along walls' faces.
fn marked_scribble(edit rng: random.Rng) -> Floor {
  var floor = scribble(edit rng)
  floor.dividers = scribble(edit rng).walls.first_items(8).map(each => each.line)
  for each in floor.walls {
    body = each.body()
    match rng.below(10) {
      0 => floor.dividers.push(Segment { from: body[0], to: body[1] })
      1 => floor.dividers.push(Segment { from: body[0], to: random_point(edit rng) })
      2 => floor.openings.bare.push(stretch(each, 1, 1.5).line)
      3 => floor.openings.sized.push(stretch(each, -0.5, 0))
      else => {}
    }
  }

  floor
}

test "openings and dividers give the same schedule in any order, however often" (seed: Int) {
  set_time_limit(120s)
  var rng = random.new(seed)
  floor = marked_scribble(edit rng)
  var shuffled = copy floor
  shuffled.dividers = floor.dividers.map(line => line.reversed()) + floor.dividers.first_items(2)
  shuffled.openings.bare = floor.openings.bare.map(line => line.reversed())
  shuffled.openings.sized = floor.openings.sized.map(each => each.reversed())
  rng.shuffle(edit shuffled.dividers)
  rng.shuffle(edit shuffled.openings.bare)
  rng.shuffle(edit shuffled.openings.sized)
  tolerance = any_tolerance(edit rng)
  expect Schedule.of(shuffled, tolerance) == Schedule.of(floor, tolerance)
}

fn Schedule.totals(self) -> List<Area> {
  areas = @rows.map(row => row.areas)
  [
    @outline,
    areas.sum(each => each.net),
    areas.sum(each => each.gross),
    areas.sum(each => each.void),
  ]
}

fn expect_only_shared_out(floor: Floor, tolerance: Int) {
  divided = Schedule.of(floor, tolerance)
  whole = Schedule.of(Floor { ..floor, dividers: [] }, tolerance)
  expect divided.totals() == whole.totals()
  expect divided.flags.filter(flag => flag.fault is :not_enclosed | :label_in_wall)
    == whole.flags.filter(flag => flag.fault is :not_enclosed | :label_in_wall)
  if divided.ignored_dividers == floor.in_standard_order().dividers {
    expect Schedule { ..divided, ignored_dividers: [] } == whole
  } else {
    expect divided.rows.size > whole.rows.size
  }
}

test "dividers only share out what's there, and are ignored just if they make no space" (
  seed: Int,
) {
  set_time_limit(120s)
  var rng = random.new(seed)
  floor = marked_scribble(edit rng)
  expect_only_shared_out(floor, any_tolerance(edit rng))
}

// Puts a wall around a scribble, well clear of it. Returns a point in the yard that this makes.
fn wall_in(edit floor: Floor) -> Point {
  around = sides(rectangle(-9_000_000, -9_000_000, 15_000_000, 15_000_000))
  floor.walls.extend(around.map(line => Wall { line, thickness: 200 * millimetre }))
  Point { x: -8_000_000, y: -8_000_000 }
}

test "a scribble measures the same in a marked courtyard as in the open" (seed: Int) {
  set_time_limit(120s)
  var rng = random.new(seed)
  var floor = scribble(edit rng)
  in_the_open = Schedule.of(floor, usual_tolerance)
  floor.marks = [wall_in(edit floor)]
  found = Schedule.of(floor, usual_tolerance)
  expect found.flags.map(flag => flag.label) == in_the_open.flags.map(flag => flag.label)
  expect found.rows.size == in_the_open.rows.size

  expected = in_the_open.figures()
  for i, area in found.figures() {
    expect_between(area - expected[i], -slanted_slack, slanted_slack)
  }

  // Where rooms share a junction, which is nearest is estimated, and that depends on how it's cut
  // into tiles. This allows a quarter of the largest piece that's cut in a straight line.
  traded = 2500.0
  for i, Row { areas, .. } in found.rows {
    expect_between(areas.gross - in_the_open.rows[i].areas.gross, -traded, traded)
    expect_between(areas.void - in_the_open.rows[i].areas.void, -traded, traded)
  }
}

// Returns the areas that don't depend on how walls are shared.
fn Schedule.figures(self) -> List<Area> {
  @totals() + @overhangs.map(overhang => overhang.area) + @rows.map(row => Area(row.areas.net))
}

test "marks leave every other space's net area exactly as it was, in any order" (seed: Int) {
  set_time_limit(120s)
  var rng = random.new(seed)
  var floor = marked_scribble(edit rng)
  yard = wall_in(edit floor)
  tolerance = any_tolerance(edit rng)
  plain = Schedule.of(floor, tolerance)

  floor.marks = [yard, random_point(edit rng), random_point(edit rng)]
  found = Schedule.of(floor, tolerance)

  // A label on a divider that split only a courtyard is no longer flagged, so it retitles its
  // space.
  is_retitled = plain.flags.any(flag => {
    flag.fault is :label_on_divider and not found.flags.any(now => {
      now.label == flag.label and now.fault is :label_on_divider | :not_enclosed
    })
  })

  for row in found.rows {
    expect plain.rows.any(
      before => before.areas.net == row.areas.net and (before.title == row.title or is_retitled)
    )
  }

  floor.marks = floor.marks.reversed() + [yard]
  expect Schedule.of(floor, tolerance) == found
}

// Tests whether a walk in 40 mm steps gets out of a scribble, while it stays `clearance` away from
// every wall's rectangle. A negative clearance lets it into their edges.
fn can_escape(walls: [Wall], start: Point, clearance: F64) -> Bool {
  step = 40 * millimetre
  var seen = Set.of([start]), waiting: List<Point> = [start]
  while waiting.pop() is some(at) {
    if walls.any(each => is_within(each, at, clearance)) { continue }
    if max((at.x - 3_000_000).abs(), (at.y - 3_000_000).abs()) > 5_000_000 { return true }
    for (x, y) in [(step, 0), (0, step), (-step, 0), (0, -step)] {
      next = Point { x: at.x + x, y: at.y + y }
      if not seen.has(next) {
        seen.add(next)
        waiting.push(next)
      }
    }
  }

  false
}

fn is_within(solid: Wall, point: Point, margin: F64) -> Bool {
  offset = solid.line.from.vector_to(point)
  -margin <= offset.dot(solid.direction()) <= solid.line.length() + margin
    and offset.cross(solid.direction()).abs() <= solid.half_thickness() + margin
}

test "in a scribble, a room with a wide way out has no area, and a sealed one is enclosed" (
  seed: Int,
) {
  var rng = random.new(seed)
  floor = scribble(edit rng)
  label = floor.labels[0]
  found = Schedule.of(Floor { ..floor, labels: [label] }, usual_tolerance)
  if found.flags.is_empty() {
    expect not can_escape(floor.walls, label.at, F64(100 * millimetre))
  } else if found.flags[0].fault is :not_enclosed {
    expect can_escape(floor.walls, label.at, F64(-30 * millimetre))
  }
}

// From the smallest lengths that a plan can have to the largest.
table Scale  | length: Int {
  micrometre | 1
  few        | 3
  hand       | 100_000
  continent  | 1_100_000_000_000
}

test "any walls at any scale give a schedule that adds up" (
  drawn: List<(SmallSegment, Scale)>,
  label: SmallPoint,
  scale: Scale,
  tolerance: Scale,
) {
  var floor = Floor { name: "G", labels: [Label { name: "A", at: scaled(label, scale) }] }
  for (small, thickness) in drawn.first_items(12) {
    line = Segment { from: scaled(small.from, scale), to: scaled(small.to, scale) }
    if line.from != line.to { floor.walls.push(Wall { line, thickness: thickness.length }) }
  }

  found = Schedule.of(floor, tolerance.length)
  expect found.rows.sum(row => row.areas.gross + row.areas.void) == found.outline
  expect found.flags.size + found.rows.count(row => row.title is :room(_)) == 1
}

test "any dividers at any scale only share out what's there" (
  drawn: List<SmallSegment>,
  labels: List<SmallPoint>,
  scale: Scale,
  thickness: Scale,
  tolerance: Scale,
) {
  set_time_limit(120s)
  around = sides(rectangle(0, 0, 9 * scale.length, 9 * scale.length))
  lines =
    drawn.map(small => Segment { from: scaled(small.from, scale), to: scaled(small.to, scale) })
  floor = Floor {
    name: "G",
    walls: around.map(line => Wall { line, thickness: thickness.length }),
    dividers: lines.first_items(8).filter(line => line.from != line.to),
    labels: labels.first_items(4).map(at => Label { name: "A", at: scaled(at, scale) }),
  }

  expect_only_shared_out(floor, tolerance.length)
}

fn scaled(point: SmallPoint, scale: Scale) -> Point {
  Point { x: point.x * scale.length, y: point.y * scale.length }
}
