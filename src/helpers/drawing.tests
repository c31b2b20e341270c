// Draws the plans that tests measure. Lengths are in millimetres, and angles in degrees.
import random
import vectors { vec2 }
import ../geometry { Point, Segment, Vector, rounded }
import ../plan { Floor }
import ../units { millimetre }
import ../wall { Wall }

// Returns the floor that has these lines of a plan, which semicolons may separate.
pub fn floor_from(lines: Str) -> Floor {
  plan.parse("floor G\n" + lines.replace(";", "\n"))[0] catch _ {
    panic("a test's plan is well formed")
  }
}

// Returns the walls in these lines, which are separated by semicolons and have no keyword.
pub fn walls(lines: Str) -> List<Wall> { floor_from("wall " + lines.replace(";", "; wall ")).walls }

pub fn micrometres(length: F64) -> Int { rounded(length * F64(millimetre)) }

pub fn point_at(at: Vector) -> Point { Point { x: micrometres(at.x), y: micrometres(at.y) } }

pub fn spot_of(point: Point) -> Vector { vec2(F64(point.x), F64(point.y)) / F64(millimetre) }

pub fn heading(degrees: F64) -> Vector {
  vec2(degrees.to_radians().cos(), degrees.to_radians().sin())
}

pub fn any_way(length: F64, edit rng: random.Rng) -> Vector { heading(360 * rng.float()) * length }

pub fn stroke(from: Vector, to: Vector, thickness: F64) -> Wall {
  Wall {
    line: Segment { from: point_at(from), to: point_at(to) },
    thickness: micrometres(thickness),
  }
}

// Returns a wall from each corner to the next.
pub fn chain(corners: [Vector], thickness: F64) -> List<Wall> {
  List.filled_by(corners.size - 1, i => stroke(corners[i], corners[i + 1], thickness))
}

// Returns a chain that comes back to its first corner.
pub fn ring(corners: [Vector], thickness: F64) -> List<Wall> {
  chain(corners + [corners[0]], thickness)
}

pub fn box(west: F64, south: F64, east: F64, north: F64, thickness: F64) -> List<Wall> {
  ring([vec2(west, south), vec2(east, south), vec2(east, north), vec2(west, north)], thickness)
}

// Returns the wall between two fractions of its length.
pub fn stretch(whole: Wall, start: F64, end: F64) -> Wall {
  Segment { from, to } = whole.line
  run = from.vector_to(to)
  Wall { ..whole, line: Segment { from: from.moved(run * start), to: from.moved(run * end) } }
}

pub fn turned(drawn: [Wall], degrees: F64) -> List<Wall> {
  drawn.map(each => {
    [from, to] = each.line.ends().map(end => point_at(spot_of(end).rotate(heading(degrees))))
      else panic("a wall has two ends")

    Wall { ..each, line: Segment { from, to } }
  })
}

// Rounds the walls' ends to `step` micrometres, and leaves out any that then have no length.
pub fn snapped(drawn: [Wall], step: Int) -> List<Wall> {
  drawn.filter_map(each => {
    [from, to] = each.line.ends().map(end => Point {
      x: step * rounded(F64(end.x) / F64(step)),
      y: step * rounded(F64(end.y) / F64(step)),
    }) else panic("a wall has two ends")

    if from == to { none } else { Wall { ..each, line: Segment { from, to } } }
  })
}
