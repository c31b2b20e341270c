// Tries the program on both sides of the least tolerance that encloses a room, which
// models/sealing.tests works out.
import random
import vectors { vec2 }
import ./gaps { Gap }
import ./geometry { Point }
import ./helpers/drawing { any_way, heading, micrometres, spot_of, stroke }
import ./helpers/measuring { flagged, usual_tolerance }
import ./models/sealing { sealing_gap }
import ./models/shapes { Shape, Spot, spot }
import ./pieces { Pieces }
import ./plan { Floor, Label }
import ./schedule { Schedule }
import ./units { millimetre }
import ./wall { Wall }

// A wall before it's rounded to the grid, in millimetres. Every plan here has its label at the
// origin.
data Strip { from: Spot, to: Spot, thickness: F64 }

fn Strip.body(self) -> Shape { Shape.strip(@from, @to, @thickness) }

fn room_within(strips: [Strip]) -> Floor {
  Floor {
    name: "G",
    walls: strips.map(strip => stroke(strip.from, strip.to, strip.thickness)),
    labels: [Label { name: "Room", at: Point { x: 0, y: 0 } }],
  }
}

// Rounding to the grid changes a gap by less than this many micrometres.
const blur = 3

// A ring of walls of any thickness, whose corners point in or out. Each end misses its corner, in
// any direction.
fn rough_ring(edit rng: random.Rng) -> List<Strip> {
  count = rng.between(4, 9)
  corners = List.filled_by(count, i => {
    radius = 3000 + 4000 * rng.float()
    heading((F64(i) + 0.5 * rng.float()) * 360 / F64(count)) * radius
  })

  miss = [30.0, 150.0, 400.0][rng.below(3)]
  List.filled_by(count, i => Strip {
    from: corners[i] + any_way(miss * rng.float(), edit rng),
    to: corners[(i + 1) % count] + any_way(miss * rng.float(), edit rng),
    thickness: F64(rng.between(10, 400)),
  })
}

// Returns the gaps that were reported when the tolerance was just enough.
fn expect_sealed_from(floor: Floor, width: F64) -> List<Gap> {
  least = micrometres(width)
  if least >= 2 * blur {
    expect Schedule.of(floor, least - blur).flags.map(flag => flag.fault) == [:not_enclosed]
  }

  sealed = Schedule.of(floor, least + blur)
  expect sealed.flags.is_empty()
  sealed.closed_gaps
}

test "a rough ring is a room just when the tolerance covers its widest gap" (seed: Int) {
  var rng = random.new(seed)
  strips = rough_ring(edit rng)
  widest = sealing_gap(strips.map(strip => strip.body()))
  reported = expect_sealed_from(room_within(strips), widest.width)
  least = micrometres(widest.width)
  expect least <= 2 * blur or reported.any(gap => (gap.width - least).abs() <= blur)
}

// Adds short walls that start near the ring's corners. Some share an end with another wall.
fn cluttered_ring(edit rng: random.Rng) -> List<Strip> {
  var strips = rough_ring(edit rng)
  for corner in strips.map(strip => strip.to) {
    for _ in 0..rng.below(3) {
      last = strips[strips.size - 1]
      near = corner + any_way(400 * rng.float(), edit rng)
      from = [near, near, near, corner, last.to][rng.below(5)]
      to = from + any_way(50 + 700 * rng.float(), edit rng)
      strips.push(Strip { from, to, thickness: F64(rng.between(10, 400)) })
    }
  }

  strips
}

// Returns the walls' bodies and the mitres where their centre lines meet, as the program has them.
fn bodies_of(walls: [Wall]) -> List<Shape> {
  Pieces.of(walls).all.map(piece => { Shape.of(piece.body.map(corner => spot_of(corner))) })
}

test "a ring with other walls near its gaps is a room just when the tolerance seals it" (
  seed: Int,
) {
  var rng = random.new(seed)
  floor = room_within(cluttered_ring(edit rng))
  widest = sealing_gap(bodies_of(floor.walls))
  reported = expect_sealed_from(floor, widest.width)

  // Gaps that one repair closes are reported once, so this may be another at the same junction.
  expect micrometres(widest.width) <= 2 * blur
    or reported.any(gap => (spot_of(gap.at) - widest.at).length() < 1500)
}

test "a nook between two walls stays open, whatever is joined to them from behind" (seed: Int) {
  var rng = random.new(seed)
  (mouth, thickness) = (F64(rng.between(40, 300)), F64(rng.between(100, 600)))
  (along, gap) = (heading(22.9 + 131.8 * rng.float()), each(-5.0, 5.0))

  // The nook's sides touch at x = -3000. The wall behind is aimed at x = 1500, near its mouth.
  end = vec2(1500.0, 35.0) + along * ((25 + gap + thickness / 2 * along.x.abs()) / along.y)
  strips: List<Strip> = [
    Strip { from: vec2(-4000.0, 35.0), to: vec2(5000.0, 35.0), thickness: 50 },
    Strip { from: vec2(-3000.0, -10.0), to: vec2(1800.0, -15 - mouth), thickness: 50 },
    Strip { from: end, to: end + along * 2000, thickness },
  ]

  turn = heading(360 * rng.float())
  floor = room_within(strips.map(strip => {
    Strip { ..strip, from: strip.from.rotate(turn), to: strip.to.rotate(turn) }
  }))

  expect Schedule.of(floor, usual_tolerance).flags.map(flag => flag.fault) == [:not_enclosed]
  expect Schedule.of(floor, micrometres(mouth + 1)).flags.is_empty()
}

test "with no gap to close, what divides one space from another is all within walls" (seed: Int) {
  var rng = random.new(seed)
  floor = room_within(
    if each(true, false) { cluttered_ring(edit rng) } else { scribble_around_label(edit rng) }
  )
  closed = gaps.close(floor.walls, 0)

  // Lengthening a wall can take a mitre away, and a link then keeps what that had joined.
  bodies = bodies_of(closed.walls) + bodies_of(floor.walls)
  for link in closed.links {
    (from, to) = (spot_of(link.from), spot_of(link.to))
    for step in 1..20 {
      at = from.mix(to, F64(step) / 20)
      expect bodies.any(body => body.holds(at) or (body.nearest_to(at) - at).length() < 0.005)
    }
  }
}

test "closing a corner's gap doesn't close a wider one beside it" {
  // The hut's corner is 5 mm open. The annex stops 104 mm from the hut, where that corner would be.
  lines = """
    wall 103 0 4000 0 200
    wall 4000 0 4000 3000 200
    wall 4000 3000 -3000 3000 200
    wall 0 3000 0 104 200
    wall -3000 3000 -3000 -50 100
    wall -3000 -50 -100 -50 100
    room 2000 1500 Hut
    room -1500 1500 Annex
    """
  expect flagged(lines, 5 * millimetre - 1) == ["Annex", "Hut"]
  expect flagged(lines, each(5 * millimetre, 104 * millimetre - 1)) == ["Annex"]
  expect flagged(lines, 104 * millimetre).is_empty()
}

test "joining a fin to the end of a partition doesn't close the doorway there" {
  // The doorway is 620 mm wide. The fin points into it at 20 degrees.
  lines = """
    wall 0 0 8000 0 400
    wall 8000 0 8000 6000 400
    wall 8000 6000 0 6000 400
    wall 0 6000 0 0 400
    wall 0 3000 7180 3000 400
    wall 7080 3240 6140 3582 100
    room 1000 1000 South
    room 1000 5000 North
    """
  expect flagged(lines, each(0, 620 * millimetre - 1)) == ["North", "South"]
  expect flagged(lines, 620 * millimetre).is_empty()
}

test "closing a gap doesn't close a wider one between walls that touch somewhere else" {
  // The thick wall stops 5 mm short of the partition, and would stick out through it if it ran on.
  // The screen leaves the other side of the partition 4 m away, and is some 150 mm off it there.
  lines = """
    wall 0 0 8000 0 200
    wall 8000 0 8000 6000 200
    wall 8000 6000 0 6000 200
    wall 0 6000 0 0 200
    wall 0 3000 8000 3000 50
    wall 5500 3270 7100 4470 600
    wall 1000 2950 5500 2785 50
    room 1000 1000 South
    room 4500 2920 Nook
    """
  expect flagged(lines, each(0, 10 * millimetre)) == ["Nook", "South"]
}

test "closing a gap at a corner doesn't open what its mitre had sealed" {
  lines = """
    wall -2469.634 5074.794 -3087.89 113.245 293
    wall -3087.89 113.245 -2904.765 264.809 27
    wall -3258.124 225.923 -3331.4 153.762 100
    wall -3113.897 -49.873 -4080.546 -2210.922 223
    wall -4080.546 -2210.922 4000 0 200
    wall 4000 0 -2469.634 5074.794 200
    room 0 0 Room
    """
  expect flagged(lines, each(0, 125 * millimetre, 300 * millimetre)).is_empty()
}

// Walls that cross in any way, on the four sides of the label. They're 1.5 m from it and the first
// on each side is long, so the label isn't itself in a gap. On a grid, they often overlap, share
// their ends, and have gaps of just the same width.
fn scribble_around_label(edit rng: random.Rng) -> List<Strip> {
  step = [1, 100, 300][rng.below(3)]
  var strips = List<Strip>()
  for quarter in 0..4 {
    for number in 0..rng.between(1, 4) {
      var ends = List.filled_by(2, end => {
        across = step * (rng.between(1500, 2400) / step)
        along = step * (rng.between(if number == 0 { 1200 } else { -900 }, 2700) / step)
        (across, if end == 0 { along } else { -along })
      })

      if rng.chance(0.5) { ends[1].0 = ends[0].0 }
      for _ in 0..quarter { ends = ends.map(((x, y)) => (-y, x)) }
      thickness = F64(100 * rng.between(1, 3))
      if ends[0] != ends[1] {
        strips.push(Strip { from: spot(ends[0]), to: spot(ends[1]), thickness })
      }
    }
  }

  strips
}

test "a room in a scribble is enclosed just when the tolerance seals it" (seed: Int) {
  var rng = random.new(seed)
  floor = room_within(scribble_around_label(edit rng))
  _ = expect_sealed_from(floor, sealing_gap(bodies_of(floor.walls)).width)
}

test "a duct whose only gap is reported closed is measured" {
  lines = """
    wall 5131 2384 1115 818 900
    wall 5014 3702 2393 3821 900
    wall 4945 2725 920 3677 300
    room 4600 3150 Duct
    """
  expect flagged(lines, 374 * millimetre) == ["Duct"]
  expect flagged(lines, 400 * millimetre).is_empty()
}

// A room's south wall stops at (0, -3000), and the last of the `others` carries on from near there.
// At any angle, the room has to be enclosed from the model's tolerance upward, and not below it.
fn expect_south_side_sealed(others: [Strip], edit rng: random.Rng) {
  rest = [
    (vec2(-4000 + 90 * rng.float(), -3000.0), spot((0, -3000))),
    (others[others.size - 1].to, spot((5000, 4000))),
    (spot((5000, 4000)), spot((-4000, 4000))),
    (spot((-4000, 4000)), spot((-4000, -3000))),
  ].map(((from, to)) => Strip { from, to, thickness: 200 })

  turn = heading(360 * rng.float())
  floor = room_within((rest + others).map(strip => {
    Strip { ..strip, from: strip.from.rotate(turn), to: strip.to.rotate(turn) }
  }))

  width = sealing_gap(bodies_of(floor.walls)).width
  _ = expect_sealed_from(floor, width)
  expect Schedule.of(floor, micrometres(width + 1 + 400 * rng.float())).flags.is_empty()
}

test "a splayed wall is joined to the face of one that's lengthened" (seed: Int) {
  var rng = random.new(seed)
  (along, gap) = (heading(-2.86 - 11.47 * rng.float()), 10 * rng.float())
  from = vec2(-3500 * rng.float(), -3100 - gap - 100 * along.x)
  fin = Strip { from: spot((50, -3000)), to: spot((50, -2500)), thickness: 200 }
  expect_south_side_sealed([fin, Strip { from, to: from + along * 7000, thickness: 200 }], edit rng)
}

test "a wall that barely touches one that's lengthened stays joined to it" (seed: Int) {
  var rng = random.new(seed)
  along = heading(each(0.0, -5.73))
  from = vec2(-3500 * rng.float(), -3100 - 0.004 * rng.float() - 100 * along.x)
  expect_south_side_sealed([Strip { from, to: from + along * 7000, thickness: 200 }], edit rng)
}

test "a gap stays closed though another repair turns the wall beyond it" {
  lines = """
    wall -3041.892 -3906.363 766.134 -2900.524 200
    wall 817.739 -3030.179 828.793 -3027.26 200
    wall 935.128 -2930.223 942.382 -3074.152 200
    wall 879.718 -2782.543 3778.429 -2009.582 200
    wall 3786.909 -2007.32 3812.694 5144.256 200
    wall 3812.694 5144.256 -4888.878 2845.852 200
    wall -4888.878 2845.852 -3101.231 -3922.036 200
    room 0 0 Room
    """
  expect flagged(lines, 100 * millimetre).is_empty()
}

test "a gap stays closed though another repair takes away the mitre beyond it" {
  lines = """
    wall 721.611 4937.233 -2111.15 2131.442 200
    wall -2273.855 1867.814 -1762.116 1351.155 600
    wall -2282.42 2290.643 -2279.55 2890.636 200
    wall -2302.468 2276.071 -2456.279 2164.271 29
    wall -2282.42 2290.643 -5282.386 2304.992 200
    wall -5282.386 2304.992 -737.538 -6360.506 200
    wall -737.538 -6360.506 5656.79 -27.057 200
    wall 5656.79 -27.057 730.774 4946.309 200
    room 0 0 Room
    """
  expect flagged(lines, 10 * millimetre).is_empty()
}

// A stub that's a little beyond the end of the south wall, which is lengthened to meet it.
fn stub_ahead(thickness: F64, edit rng: random.Rng) -> Strip {
  x = thickness / 2 + 1 + 4 * rng.float()
  Strip { from: vec2(x, -2980 + 80 * rng.float()), to: vec2(x, -2200.0), thickness }
}

test "a wall that's grazed in passing is joined" (seed: Int) {
  var rng = random.new(seed)
  from = vec2(5 + 5 * rng.float(), -3200.001 - 0.003 * rng.float())
  others = [stub_ahead(200, edit rng), Strip { from, to: from + spot((3000, 0)), thickness: 200 }]
  expect_south_side_sealed(others, edit rng)
}

test "a mitre that's clipped in passing is joined, whatever else meets its corner" (seed: Int) {
  var rng = random.new(seed)
  corner = vec2(5 + 5 * rng.float(), -3241 + 30 * rng.float())
  aside = heading(212.1 * rng.float() - 17.2)
  others = [
    stub_ahead(600, edit rng),
    Strip {
      from: corner + aside * (5 + 145 * rng.float()),
      to: corner + aside * 220,
      thickness: 30,
    },
    Strip { from: corner, to: corner + spot((-400, -400)), thickness: 200 },
    Strip { from: corner, to: corner + spot((2000, -2000)), thickness: 200 },
  ]
  expect_south_side_sealed(others, edit rng)
}

test "a wall isn't lengthened if it would graze one that's further off than the tolerance" {
  // The first wall is 2.83 mm short of the fifth, and 7.576 mm from the sixth.
  lines = """
    wall 3217.825 3756.607 -627.835 2933.568 200
    wall -3610.668 2499.723 -4052.167 -4957.816 200
    wall -4052.167 -4957.816 4748.538 -3074.311 200
    wall 4748.538 -3074.311 3283.59 3770.682 200
    wall -710.223 2827.17 -560.966 2129.763 200
    wall -677.1 3127.557 -3610.668 2499.723 200
    room 0 0 Room
    """
  expect flagged(lines, each(5 * millimetre, micrometres(7.575))) == ["Room"]
  expect flagged(lines, micrometres(7.576)).is_empty()
}
