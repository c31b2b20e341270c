// Buildings with cavity walls, at any angle. Their areas are worked out from their sizes, which are
// in millimetres.
import random
import vectors { vec2 }
import ./untidy { measure, ring, snapped, turned }
import ./wall { Wall }

fn box(west: F64, south: F64, east: F64, north: F64, thickness: F64) -> List<Wall> {
  ring([vec2(west, south), vec2(east, south), vec2(east, north), vec2(west, north)], thickness)
}

test "a 100 mm cavity is wall at any angle, however it branches" (seed: Int) {
  var rng = random.new(seed), drawn = List<Wall>()
  (columns, rows) = (rng.between(1, 3), rng.between(1, 2))
  (width, depth) = (F64(rng.between(1500, 6000)), F64(rng.between(1500, 6000)))
  leaf = F64(rng.between(50, 215))

  // Each room has its own four walls, and one outer leaf goes around them all.
  apart = leaf + 100
  for column in 0..columns {
    for row in 0..rows {
      (west, south) = (F64(column) * (width + apart), F64(row) * (depth + apart))
      drawn.extend(box(west, south, west + width, south + depth, leaf))
    }
  }

  (east, north) = (F64(columns) * (width + apart), F64(rows) * (depth + apart))
  drawn.extend(box(-apart, -apart, east, north, leaf))

  // Rounding moves each face by less than a step.
  step = each(1, 1000)
  slack = 0.001 + 2 * (east + north) * F64(step) / 1e9
  found = measure(snapped(turned(drawn, 360 * rng.float()), step))
  expect found.size == columns * rows
  expect found.all(((net, _)) => (net - (width - leaf) * (depth - leaf) / 1e6).abs() < slack)
  outline = (east + apart + leaf) * (north + apart + leaf) / 1e6
  expect (found.sum(((_, gross)) => gross) - outline).abs() < slack
}
