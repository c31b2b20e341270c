// Adds dividers to the grid model, by flooding its pixels. It shares no code with the program.
import random
import ./grid { Box, Measures, Pixel, Room, pixel }

// A divider is a box of no width or no height. These run along the sides of bays or near their
// middles, so that they leave no thin parts, and they meet, cross, overshoot and stop short.
pub fn random_dividers(edit rng: random.Rng) -> List<Box> {
  middle = pixel * rng.between(9, 11)
  List.filled_by(rng.between(1, 10), _ => {
    across = 1000 * rng.below(4) + middle * rng.below(2)
    start = 1000 * rng.between(-1, 2)
    end = start + 1000 * rng.between(1, 4) + middle * rng.below(2)
    if rng.chance(0.5) {
      Box { left: across, right: across, bottom: start, top: end }
    } else {
      Box { left: start, right: end, bottom: across, top: across }
    }
  })
}

// Returns the measures of the parts that the rooms are divided into.
pub fn divide(whole: Measures, dividers: [Box]) -> Measures {
  floor = Map.of(whole.pixels.filter(each => not each.is_solid), each => (each.at, each.owners[0]))
  var parts = Map<(Int, Int), Int>()
  var divided = Measures { rooms: Map(), open_points: whole.open_points }
  for start, _ in floor {
    if parts.has(start) { continue }
    number = divided.rooms.size
    divided.rooms[number] = Room { at: start }
    var waiting: List<(Int, Int)> = [start]
    while waiting.pop() is some(at) {
      if parts.has(at) or not floor.has(at) { continue }
      parts[at] = number
      waiting.extend(steps_from(at, dividers))
    }
  }

  for each in whole.pixels {
    owners = each.owners.flat_map(room => nearest_floor(each, room, floor).map(at => parts[at]))
    divided.count(F64(pixel * pixel), Set.of(owners), each.is_solid, each.is_void)
  }

  divided
}

fn steps_from(at: (Int, Int), dividers: [Box]) -> List<(Int, Int)> {
  (x, y) = at
  [(x - pixel, y), (x + pixel, y), (x, y - pixel), (x, y + pixel)].filter(((to_x, to_y)) => {
    not dividers.any(line => {
      line.left <= (x + to_x) / 2 <= line.right and line.bottom <= (y + to_y) / 2 <= line.top
    })
  })
}

// Returns the pixels of a room's floor that are nearest to the centre of this one.
fn nearest_floor(from: Pixel, room: Int, floor: Map<(Int, Int), Int>) -> List<(Int, Int)> {
  if not from.is_solid { return [from.at] }
  var found = List<(Int, Int)>(), least = Int.max_value()
  for x in -400..=400 by pixel {
    for y in -400..=400 by pixel {
      at = (from.at.0 + x, from.at.1 + y)
      squared = max(x.abs() - pixel / 2, 0).pow(2) + max(y.abs() - pixel / 2, 0).pow(2)
      if squared > least or floor.get(at) != room { continue }
      if squared < least { found.clear() }
      least = squared
      found.push(at)
    }
  }

  found
}
