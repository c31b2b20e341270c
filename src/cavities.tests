// Buildings with cavity walls, at any angle. Their areas are worked out from their sizes, which are
// in millimetres.
import random
import vectors { vec2 }
import ./geometry { Vector }
import ./helpers/drawing { box, chain, heading, point_at, ring, snapped, stroke, turned, walls }
import ./helpers/measuring { listing, measure, usual_tolerance }
import ./plan { Floor }
import ./schedule { Schedule }
import ./wall { Wall }

test "a 100 mm cavity is wall at any angle, however it branches" (seed: Int) {
  var rng = random.new(seed), drawn = List<Wall>()
  (columns, rows) = (rng.between(1, 3), rng.between(1, 2))
  (width, depth) = (F64(rng.between(1500, 6000)), F64(rng.between(1500, 6000)))
  leaf = F64(rng.between(50, 215))

  // Each room has its own four walls, and one outer leaf goes around them all.
  apart = leaf + 100
  for column in 0..columns {
    for row in 0..rows {
      (west, south) = (F64(column) * (width + apart), F64(row) * (depth + apart))
      drawn.extend(box(west, south, west + width, south + depth, leaf))
    }
  }

  (east, north) = (F64(columns) * (width + apart), F64(rows) * (depth + apart))
  drawn.extend(box(-apart, -apart, east, north, leaf))

  // Rounding moves each face by less than a step.
  step = each(1, 1000)
  slack = 0.001 + 2 * (east + north) * F64(step) / 1e9
  found = measure(snapped(turned(drawn, 360 * rng.float()), step))
  expect found.size == columns * rows
  expect found.all(((net, _)) => (net - (width - leaf) * (depth - leaf) / 1e6).abs() < slack)
  outline = (east + apart + leaf) * (north + apart + leaf) / 1e6
  expect (found.sum(((_, gross)) => gross) - outline).abs() < slack
}

// Two leaves, whose centre lines are `apart`. They may touch, or have a cavity of up to 100 mm.
data Leaves { inner: F64, outer: F64, apart: F64 }

fn Leaves.random(edit rng: random.Rng) -> Leaves {
  (inner, outer) = (F64(rng.between(75, 215)), F64(rng.between(75, 215)))
  Leaves { inner, outer, apart: (inner + outer) / 2 + [0.0, 25.0, 50.0, 100.0][rng.below(4)] }
}

// From the inner leaf's centre line to the wall's outer face.
fn Leaves.depth(self) -> F64 { @apart + @outer / 2 }

// From a stub to many times the building's size.
fn garden_length(edit rng: random.Rng) -> F64 { 200 * F64(200).pow(rng.float()) }

// The plan has one room, of this size in millimetres over its walls. Rounding to whole millimetres
// moves its area by less than 0.014 m².
fn expect_gross(drawn: [Wall], marks: [Vector], size: Vector, edit rng: random.Rng) {
  (angle, step) = (360 * rng.float(), each(1, 1000))
  floor = Floor {
    name: "G",
    walls: snapped(turned(drawn, angle), step),
    marks: marks.map(at => point_at(at.rotate(heading(angle)))),
  }

  rows = Schedule.of(floor, usual_tolerance).rows
  slack = if step == 1 { 0.001 } else { 0.014 }
  expect rows.size == 1
  expect (F64(Int(rows[0].areas.gross)) / 2e12 - size.x * size.y / 1e6).abs() < slack
}

test "a flat's cavity wall stops at its end wall's face, however long the terrace" (seed: Int) {
  var rng = random.new(seed)
  leaves = Leaves.random(edit rng)
  Leaves { inner, outer, apart } = leaves
  (east, end_wall) = (5800 + garden_length(edit rng), F64(rng.between(100, 300)))

  // The end wall stops at the inner leaf's face or centre, in the cavity, or at the outer leaf.
  short = [inner / 2, 0.0, -apart / 2, -apart][rng.below(4)]
  drawn = box(0, 0, east, 4000, inner)
    + box(-apart, -apart, east + apart, 4000 + apart, outer)
    + [stroke(vec2(5000.0, short), vec2(5000.0, 4000 - short), end_wall)]
  size = vec2(5000 + leaves.depth() + end_wall / 2, 4000 + 2 * leaves.depth())
  expect_gross(drawn, [vec2(5500.0, 2000.0)], size, edit rng)
}

// Where a garden wall leaves the building: in line with a wall, from its side, from its side with
// the outer leaf unbroken, or from the tip of a corner.
type Branch = in_line | from_side | butting | from_tip

test "a garden wall of two leaves adds nothing, wherever it leaves and however far it runs" (
  seed: Int,
) {
  var rng = random.new(seed)
  leaves = Leaves.random(edit rng)
  Leaves { inner, outer, apart } = leaves
  (tip, branch) = (vec2(5000 + apart, -apart), each(Branch.all))

  // The outer leaf runs counterclockwise from `left` to `right`, where the garden's leaves start.
  slant = F64(rng.between(-135, -45))
  side = vec2(2000.0, -apart)
  (left, right, bearing) = match branch {
    :in_line => (tip + vec2(0.0, apart), tip, 0.0)
    :from_side | :butting => (side - vec2(apart / heading(slant).y, 0.0), side, slant)
    :from_tip =>
      (tip + heading(90) * apart * heading(45).x, tip - heading(0) * apart * heading(45).x, -45.0)
  }

  along = heading(bearing)
  end = right + along * (garden_length(edit rng) + max((left - right).dot(along), 0.0))
  across = end + along.perpendicular() * apart
  garden = chain([right, end, across], outer) + chain([across, left], inner)
  north = [vec2(5000 + apart, 4000 + apart), vec2(-apart, 4000 + apart), vec2(-apart, -apart)]
  skin = match branch {
    :in_line => chain([left] + north + [right], outer) + chain([vec2(5000.0, 0.0), left], inner)
    :from_side => chain([left, tip] + north + [right], outer)
    :butting => ring([tip] + north, outer)
    :from_tip => chain([left] + north + [right], outer)
  }

  size = vec2(5000 + 2 * leaves.depth(), 4000 + 2 * leaves.depth())
  expect_gross(box(0, 0, 5000, 4000, inner) + skin + garden, [], size, edit rng)
}

test "a garden wall's length doesn't matter where the building curves away from it" (seed: Int) {
  var rng = random.new(seed)
  (pieces, angle) = (rng.between(3, 12), 360 * rng.float())
  curve = List.filled_by(pieces + 1, i => {
    vec2(4000.0, 1000.0) + heading(90 * F64(i) / F64(pieces) - 90) * 1000
  })

  [short, long] = [5000.0, 5000 + garden_length(edit rng)].map(east => {
    outer = [
      (5000.0, 4000.0),
      (5000.0, 4150.0),
      (-150.0, 4150.0),
      (-150.0, -150.0),
      (east, -150.0),
      (east, 0.0),
      (4000.0, 0.0),
    ]
    inner = [vec2(0.0, 0.0)] + curve + [vec2(5000.0, 4000.0), vec2(0.0, 4000.0)]
    measure(turned(ring(inner, 100) + chain(outer.map(((x, y)) => vec2(x, y)), 100), angle))
  }) else panic("there are two lengths")

  // The outer leaf is in the gross area at least as far as the curve's start.
  expect short.size == 1 and long.size == 1 and short[0].1 > 22.6
  expect (long[0].1 - short[0].1).abs() < 0.001
}

// A cavity wall, and the solid one that has the same faces. Each goes around a flat and a terrace.
const two_leaves = "wall 0 0 15000 0 100; wall 15000 0 15000 4000 100; wall 15000 4000 0 4000 100; wall 0 4000 0 0 100; wall -150 -150 15150 -150 100; wall 15150 -150 15150 4150 100; wall 15150 4150 -150 4150 100; wall -150 4150 -150 -150 100"
const solid = "wall -75 -75 15075 -75 250; wall 15075 -75 15075 4075 250; wall 15075 4075 -75 4075 250; wall -75 4075 -75 -75 250"

test "rooms, dividers and voids beside a terrace measure as they do with a solid wall" {
  lines = "wall 5000 0 5000 4000 100; outside 7000 2000; " + each(
    "wall 2000 0 2000 4000 100",
    "wall 12000 0 12000 4000 200",
    "divider 0 1000 5000 1000",
    "void 4000 -900 9000 1000",
    "outside 900 900; wall 2000 0 2000 4000 100",
  )

  expect listing("{two_leaves}; {lines}") == listing("{solid}; {lines}")
}

test "a window is one opening in each leaf, or one with the wall's whole thickness" {
  broken = two_leaves
    .replace("wall 0 0 15000", "wall 0 0 1000 0 100; wall 2000 0 15000")
    .replace("wall -150 -150 15150", "wall -150 -150 1000 -150 100; wall 2000 -150 15150")
  window =
    each("opening 1000 0 2000 0; opening 1000 -150 2000 -150", "opening 1000 -75 2000 -75 250")
  expect listing("{broken}; {window}; wall 5000 0 5000 4000 100; outside 7000 2000")[0]
    == "(unlabeled space) (50, 50) 19.11 23.10 0.00"
}

test "a corner is whole where a window through both leaves stops at the end wall's face" (
  seed: Int,
) {
  var rng = random.new(seed)
  [inner, outer] = [0.0, 259.0].map(out => {
    [
      (4950.0, -out),
      (9000 + out, -out),
      (9000 + out, 4000 + out),
      (-out, 4000 + out),
      (-out, -out),
      (3950.0, -out),
    ].map(((x, y)) => vec2(x, y))
  }) else panic("there are two leaves")

  drawn =
    chain(inner, 216) + chain(outer, 102) + walls("3950 -101 4950 -101 418; 5000 0 5000 4000 100")
  expect_gross(drawn, [vec2(7000.0, 2000.0)], vec2(5360.0, 4620.0), edit rng)
}

test "the cavity around a small bay isn't taken for a garden wall's" (seed: Int) {
  var rng = random.new(seed)
  (width, depth) = (F64(rng.between(400, 1500)), F64(rng.between(200, 2000)))
  [inner, outer] = [0.0, 150.0].map(out => {
    (west, east) = (2000 - out, 2000 + width + out)
    corners = [
      (-out, -out),
      (west, -out),
      (west, -depth - out),
      (east, -depth - out),
      (east, -out),
      (5000 + out, -out),
      (5000 + out, 4000 + out),
      (-out, 4000 + out),
    ]
    ring(corners.map(((x, y)) => vec2(x, y)), 100)
  }) else panic("there are two leaves")

  found = measure(turned(inner + outer, 360 * rng.float()))
  expect found.size == 1
  expect (found[0].1 - 23.76 - (width + 400) * depth / 1e6).abs() < 0.001
}
