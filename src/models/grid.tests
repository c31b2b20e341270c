// A slow and plain way to measure tidy plans on a grid of 1 m bays, by counting 50 mm pixels. It
// shares no code with the program.
import random

const columns = 4
const rows = 3
pub const pixel = 50

// All in millimetres.
pub data Box { left: Int, bottom: Int, right: Int, top: Int }

fn Box.holds(self, x: Int, y: Int) -> Bool { @left < x < @right and @bottom < y < @top }

// One side of a bay, from (x, y) to the east or the north.
pub data Side { x: Int, y: Int, is_level: Bool, thickness: Int }

pub fn Side.far_end(self) -> (Int, Int) {
  if @is_level { (@x + 1000, @y) } else { (@x, @y + 1000) }
}

fn Side.body(self) -> Box {
  half = @thickness / 2
  if @is_level {
    return Box { left: @x, bottom: @y - half, right: @x + 1000, top: @y + half }
  }

  Box { left: @x - half, bottom: @y, right: @x + half, top: @y + 1000 }
}

// Returns the lower left corners of the two bays beside it.
fn Side.bays(self) -> [(Int, Int); 2] {
  [(@x, @y), if @is_level { (@x, @y - 1000) } else { (@x - 1000, @y) }]
}

pub fn Side.has_end(self, point: (Int, Int)) -> Bool { point == (@x, @y) or point == @far_end() }

// The outside marks are at the centres of bays.
pub data GridPlan { sides: List<Side>, voids: List<Box>, marks: List<(Int, Int)> = [] }

pub fn GridPlan.from_seed(seed: Int) -> GridPlan {
  var rng = random.new(seed), sides = List<Side>()
  for side in every_side() {
    if rng.chance(0.75) {
      sides.push(Side { ..side, thickness: 100 * rng.between(1, 3) })
    }
  }

  var voids = List<Box>()
  for _ in 0..rng.below(4) {
    (left, bottom) = (pixel * rng.between(-5, 70), pixel * rng.between(-5, 50))
    (width, height) = (pixel * rng.between(1, 30), pixel * rng.between(1, 30))
    voids.push(Box { left, bottom, right: left + width, top: bottom + height })
  }

  GridPlan { sides, voids }
}

pub fn GridPlan.add_marks(edit self, edit rng: random.Rng) {
  for _ in 0..rng.between(1, 3) {
    @marks.push((1000 * rng.below(columns) + 500, 1000 * rng.below(rows) + 500))
  }
}

fn every_side() -> List<Side> {
  var sides = List<Side>()
  for x in 0..=1000 * columns by 1000 {
    for y in 0..=1000 * rows by 1000 {
      if x < 1000 * columns { sides.push(Side { x, y, is_level: true, thickness: 0 }) }
      if y < 1000 * rows { sides.push(Side { x, y, is_level: false, thickness: 0 }) }
    }
  }

  sides
}

// Numbers the bays so that those with no wall between them are alike, and those open to the
// outside or to a mark have 0.
fn GridPlan.number_bays(self) -> Map<(Int, Int), Int> {
  var numbers = Map<(Int, Int), Int>()
  for column in -1..=columns {
    for row in -1..=rows {
      is_inside = 0 <= column < columns and 0 <= row < rows
      numbers[(1000 * column, 1000 * row)] = if is_inside { numbers.size } else { 0 }
    }
  }

  for side in every_side() {
    if @sides.any(drawn => Side { ..drawn, thickness: 0 } == side) { continue }
    [a, b] = side.bays().map(bay => numbers[bay]) else panic("a side has two bays")
    for _, edit number in numbers {
      if number == max(a, b) { number = min(a, b) }
    }
  }

  marked = @marks.map(((x, y)) => numbers[(x - 500, y - 500)])
  for _, edit number in numbers {
    if marked.has(number) { number = 0 }
  }

  numbers
}

// Returns the square outside each right angle of these sides, where no third side meets them.
fn angle_squares(sides: [Side]) -> List<Box> {
  var squares = List<Box>()
  for level in sides.filter(side => side.is_level) {
    for (x, y) in [(level.x, level.y), level.far_end()] {
      meeting = sides.filter(side => side.has_end((x, y)))
      if meeting.size > 2 { continue }
      for upright in meeting.filter(side => not side.is_level) {
        left = if level.x == x { x - upright.thickness / 2 } else { x }
        bottom = if upright.y == y { y - level.thickness / 2 } else { y }
        squares.push(Box {
          left,
          bottom,
          right: left + upright.thickness / 2,
          top: bottom + level.thickness / 2,
        })
      }
    }
  }

  squares
}

// In square millimetres. `at` is a point on the room's floor. `gross` leaves out the outside
// corners that the room has a part in along with another room, which are `contested`.
pub data Room { at: (Int, Int), net: F64 = 0, gross: F64 = 0, contested: F64 = 0 }

// A pixel within the outline, by its centre, and the rooms that have a part in it.
pub data Pixel { at: (Int, Int), owners: List<Int>, is_solid: Bool, is_void: Bool }

pub data Measures {
  rooms: Map<Int, Room>,
  open_points: List<(Int, Int)>,
  void: F64 = 0,
  outline: F64 = 0,
  pixels: List<Pixel> = [],
}

pub fn GridPlan.measure(self) -> Measures {
  numbers = @number_bays()
  var measures = Measures { rooms: Map(), open_points: [] }
  for (x, y), number in numbers {
    at = (x + 500, y + 500)
    if number == 0 { measures.open_points.push(at) } else { measures.rooms[number] = Room { at } }
  }

  solids = @sides.map(side => side.body()) + angle_squares(@sides)
  enclosing = @sides.filter(side => side.bays().any(bay => numbers[bay] != 0))

  // The outline has these corners, whatever other walls run off from them into the open.
  outer_squares = angle_squares(enclosing)
  for x in -175..1000 * columns + 200 by pixel {
    for y in -175..1000 * rows + 200 by pixel {
      number = numbers[(1000 * x.floor_div(1000), 1000 * y.floor_div(1000))]
      is_solid = solids.any(box => box.holds(x, y))
      var owners = Set.of([number])
      if number == 0 {
        var walls = enclosing.filter(side => side.body().holds(x, y))
        if walls.is_empty() {
          if not outer_squares.any(box => box.holds(x, y)) { continue }
          node = (1000 * (x + 500).floor_div(1000), 1000 * (y + 500).floor_div(1000))
          walls = enclosing.filter(side => side.has_end(node))
        }

        owners = Set.of(
          walls.flat_map(side => side.bays().map(bay => numbers[bay])).filter(each => each != 0)
        )
      }

      is_wall = is_solid or number == 0
      is_void = @voids.any(box => box.holds(x, y))
      measures.count(F64(pixel * pixel), owners, is_wall, is_void)
      measures.pixels.push(Pixel { at: (x, y), owners: owners.keys(), is_solid: is_wall, is_void })
    }
  }

  measures
}

pub fn Measures.count(edit self, area: F64, owners: Set<Int>, is_solid: Bool, is_void: Bool) {
  @outline += area
  if is_void {
    @void += area
    return
  }

  for owner in owners {
    edit room = @rooms[owner]
    if owners.size == 1 { room.gross += area } else { room.contested += area }
    if not is_solid { room.net += area }
  }
}
