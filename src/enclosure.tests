// Works out the least tolerance that encloses a room, without the program's code, and tries the
// program on both sides of it.
import random
import vectors { vec2 }
import ./geometry { Point, Segment }
import ./plan { Floor, Label }
import ./schedule { Schedule }
import ./shapes { Shape, Spot }
import ./slanted { whole }
import ./wall { Wall }

// In millimetres. Every plan here has its label at the origin.
data Stroke { from: Spot, to: Spot, thickness: F64 }

fn Stroke.body(self) -> Shape { Shape.strip(@from, @to, @thickness) }

// A way across from one body to another, and how far around the label that goes between their
// middles.
data Crossing { from: Size, to: Size, width: F64, angle: F64 }

fn crossing(bodies: [Shape], from: Size, to: Size) -> Crossing {
  (start, end) = bodies[from].shortest_to(bodies[to])
  legs = [(bodies[from].middle(), start), (start, end), (end, bodies[to].middle())]
  angle = legs.sum(((a, b)) => a.cross(b).atan2(a.dot(b)))
  Crossing { from, to, width: (end - start).length(), angle }
}

// Joins the bodies across their narrowest gaps first, until a loop of them goes around the label.
// Returns the last gap's width.
fn sealing_width(bodies: [Shape]) -> F64? {
  var crossings = List<Crossing>()
  for from in 0..bodies.size {
    for to in 0..from { crossings.push(crossing(bodies, from, to)) }
  }

  var groups = List.filled_by(bodies.size, body => body), bearings = List.filled(bodies.size, 0.0)
  for Crossing { from, to, width, angle } in crossings.sorted_by(each => each.width) {
    (joining, mismatch) = (groups[to], bearings[from] + angle - bearings[to])
    if joining == groups[from] {
      if mismatch.abs() > 1 { return width }
      continue
    }

    for body in 0..bodies.size {
      if groups[body] != joining { continue }
      groups[body] = groups[from]
      bearings[body] += mismatch
    }
  }

  none
}

fn micrometres(length: F64) -> Int { whole(1000 * length) }

fn point(at: Spot) -> Point { Point { x: micrometres(at.x), y: micrometres(at.y) } }

fn floor_of(strokes: [Stroke]) -> Floor {
  walls = strokes.map(stroke => Wall {
    line: Segment { from: point(stroke.from), to: point(stroke.to) },
    thickness: micrometres(stroke.thickness),
  })

  labels: List<Label> = [Label { name: "Room", at: Point { x: 0, y: 0 } }]
  Floor { name: "G", walls, labels }
}

// Rounding to the grid changes a gap by less than this many micrometres.
const blur = 3

fn polar(radius: F64, angle: F64) -> Spot { vec2(angle.cos(), angle.sin()) * radius }

// A ring of walls of any thickness, whose corners point in or out. Each end misses its corner, in
// any direction.
fn rough_ring(edit rng: random.Rng) -> List<Stroke> {
  count = rng.between(4, 9)
  corners = List.filled_by(count, i => {
    polar(3000 + 4000 * rng.float(), (F64(i) + 0.5 * rng.float()) * 6.283 / F64(count))
  })

  miss = [30.0, 150.0, 400.0][rng.below(3)]
  List.filled_by(count, i => Stroke {
    from: corners[i] + polar(miss * rng.float(), 7 * rng.float()),
    to: corners[(i + 1) % count] + polar(miss * rng.float(), 7 * rng.float()),
    thickness: F64(rng.between(10, 400)),
  })
}

fn expect_sealed_from(floor: Floor, least: Int) {
  sealed = Schedule.of(floor, least + blur)
  expect sealed.flags.is_empty()
  if least <= 2 * blur { return }
  expect sealed.closed_gaps.any(gap => (gap.width - least).abs() <= blur)
  expect Schedule.of(floor, least - blur).flags.map(flag => flag.fault) == [:not_enclosed]
}

test "a rough ring is a room just when the tolerance covers its widest gap" (seed: Int) {
  var rng = random.new(seed)
  strokes = rough_ring(edit rng)
  least = sealing_width(strokes.map(stroke => stroke.body())) else panic("a ring can be sealed")
  expect_sealed_from(floor_of(strokes), micrometres(least))
}
