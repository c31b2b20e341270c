// What's done to join an untidy drawing up mustn't change its areas by more than the untidiness.
import random
import vectors { vec2 }
import ./geometry { Segment }
import ./helpers/drawing { any_way, heading, stroke, turned, walls }
import ./helpers/measuring { measure }
import ./wall { Wall }

// Its net area is 9.36 m², and its gross is 14.96 m².
const hut = "0 0 4000 0 400; 4000 0 4000 3000 400; 4000 3000 0 3000 400; 0 3000 0 0 400"

test "a pier that's 5 mm off a wall counts for just itself and that slit" {
  expect measure(walls("{hut}; 1500 405 2500 405 400")) == [(8.955, 14.96)]
  expect measure(walls("{hut}; 1500 -405 2500 -405 400")) == [(9.36, 15.365)]
}

// Both plans have the same rooms, whose areas agree to within `slack` square metres.
fn expect_alike(rough: [Wall], neat: [Wall], slack: F64) {
  (found, expected) = (measure(rough), measure(neat))
  expect found.size == expected.size and expected.size > 0
  for i, (net, gross) in expected {
    expect (found[i].0 - net).abs() <= slack
    expect (found[i].1 - gross).abs() <= slack
  }
}

test "a wall that's 1 mm off another, at any slant, measures as if it touched" (seed: Int) {
  var rng = random.new(seed)
  (slant, side) = (each(0.0, 3.0, 10.0, 30.0, 60.0, 90.0), each(1.0, -1.0))
  (thickness, angle) = (F64(rng.between(50, 600)), 360 * rng.float())
  [off, touching] = [1.0, -0.01].map(gap => {
    start = vec2(1500.0, side * (200 + gap + thickness / 2 * heading(slant).x))
    stub = stroke(start, start + heading(side * slant) * 1200, thickness)
    turned(walls(hut) + [stub], angle)
  }) else panic("there are two gaps")

  // Moving the wall sweeps 1 mm by less than 2 m.
  expect_alike(off, touching, 0.002)
}

test "the floor in the angle between two walls that touch stays with its own room" {
  // The thin wall leaves a corner of the thick one's end, and has a slope of -7/24.
  hall = "0 0 8800 0 200; 8800 0 8800 6000 200; 8800 6000 0 6000 200; 0 6000 0 0 200"
  found = measure(walls("{hall}; 0 3000 4000 3000 1000; 4014 3548 8814 2148 100"))
  expect found[0].0 == 22.1185
}

test "an outer leaf counts though it's 0.01 mm out of true" {
  expect measure(walls("{hut}; 0 -250 4000 -250.01 100")) == [(9.36, 15.36)]
}

// Moves each end by up to `miss` millimetres, in any direction.
fn jittered(drawn: [Wall], miss: F64, edit rng: random.Rng) -> List<Wall> {
  drawn.map(each => {
    from = each.line.from.moved(any_way(1000 * miss * rng.float(), edit rng))
    to = each.line.to.moved(any_way(1000 * miss * rng.float(), edit rng))
    Wall { ..each, line: Segment { from, to } }
  })
}

test "a leaf whose ends are up to 1 mm out measures as a true one does" (seed: Int) {
  var rng = random.new(seed)
  thickness = F64(rng.between(50, 300))
  beside = 200 + each(0.0, 5.0) + thickness / 2
  leaf = each(
    stroke(vec2(0.0, -beside), vec2(4000.0, -beside), thickness),
    stroke(vec2(500.0, -beside), vec2(3000.0, -beside), thickness),
    stroke(vec2(4000 + beside, 500.0), vec2(4000 + beside, 2500.0), thickness),
  )

  // The last of those leaves is on the wall that the hut shares with this.
  annex = walls("4000 0 9000 0 400; 9000 0 9000 3000 400; 9000 3000 4000 3000 400")
  (angle, miss) = (360 * rng.float(), [0.01, 1.0][rng.below(2)])
  rough = turned(walls(hut) + annex + jittered([leaf], miss, edit rng), angle)
  expect_alike(rough, turned(walls(hut) + annex + [leaf], angle), 0.005)
}

test "a corner is whole though two copies of a wall run just past it" {
  expect measure(walls("{hut}; -10 0 2000 0 400; -20 0 3000 0 400")) == [(9.36, 14.96)]
}

test "a corner is whole though its walls are in short pieces that just miss each other" {
  rest = "4000 0 4000 3000 400; 4000 3000 0 3000 400"
  corner = each(
    // Each end is nearest to the line of a piece that doesn't reach it.
    "0.1 0.2 4000 0 400; 0.13 0.4 -0.3 76.6 400; 0.3 76.5 0 3000 400",
    // A piece lies wholly past the corner.
    "-37.3 0 -8 -0.2 400; -8.2 0.1 4000 0 400; -0.25 -16.1 0 3000 400",
    // The short piece has met the other wall, and the long one is just outside it.
    "0.181 0.014 4000 0 400; 0.188 -0.035 0.033 174.6 400; -0.126 175.2 0 3000 400",
    // A hairline mitre between two pieces lies within a third.
    "-7.999 0 56 0 400; 9 0.001 67.001 -0.001 400; 67.001 -0.001 4000 0.001 400; 0.001 19.999 0 3000 400",
    // Two copies of each wall cross within a few micrometres.
    "-19.763 0.002 4000 -2.6 400; -18.062 -0.003 244.894 -0.181 400; -0.17 -16.744 0.09 3000 400; -0.172 -16.96 0.01 3000 400",
  )

  expect_alike(walls("{corner}; {rest}"), walls(hut), 0.01)
}

// Returns one to three copies of the wall, each in two pieces. Their ends are up to 40 mm past the
// wall's, or short of them.
fn redrawn(whole: Wall, edit rng: random.Rng) -> List<Wall> {
  var pieces = List<Wall>()
  for _ in 0..rng.between(1, 3) {
    step = whole.direction() * 1000
    from = whole.line.from.moved(step * F64(rng.between(-40, 40)))
    to = whole.line.to.moved(step * F64(rng.between(-40, 40)))
    cut = from.moved(step * F64(rng.between(20, 300)))
    for line in [Segment { from, to: cut }, Segment { from: cut, to }] {
      pieces.push(Wall { ..whole, line })
    }
  }

  pieces
}

test "corners are whole however their walls overlap, break and overshoot" (seed: Int) {
  var rng = random.new(seed), rough = List<Wall>()
  ell = "0 0 4000 0 400; 4000 0 4000 2000 400; 4000 2000 2000 2000 400; "
    + "2000 2000 2000 3000 400; 2000 3000 0 3000 400; 0 3000 0 0 400"
  neat = turned(walls(ell), [0.0, 360 * rng.float()][rng.below(2)])
  for whole in neat { rough.extend(redrawn(whole, edit rng)) }

  // Moving every face by 0.3 mm would change an area by less than 0.005 m², and a corner is 0.04.
  expect_alike(jittered(rough, each(0.0, 0.3), edit rng), neat, 0.005)
}

test "a garden wall that leaves a corner takes nothing from it" {
  expect measure(walls("{hut}; 0 0 {each("-3000 0", "-3000 -3000")} 100")) == [(9.36, 14.96)]
}

test "a corner is whole though copies of its walls run past it, one far and one by a hair" {
  north = "4710.6 3000.205 -787.735 3000.386 400; 4488.937 3000.111 -518.81 3000.007 400"
  west = "-0.332 3000.456 -0.115 0 400; 0.15 3744.403 0.487 0 400"
  expect_alike(walls("0 0 4000 0 400; 4000 0 4000 3000 400; {north}; {west}"), walls(hut), 0.005)
}
