// Rooms with an outer leaf, as they're drawn on a real site: at any angle, with rounded ends that
// stop short of their corners. Their areas are worked out from their sizes, in millimetres.
import random
import vectors { vec2 }
import ./helpers/drawing { heading, snapped, stroke, turned }
import ./helpers/measuring { measure, printed_gross }
import ./wall { Wall }

fn uniform(edit rng: random.Rng, low: F64, high: F64) -> F64 { low + (high - low) * rng.float() }

// It stands outside the south wall, from x = `west` to `east`, with a gap at each end.
data Leaf { west: F64, east: F64, thickness: F64, gaps: [F64; 2] }

// Its centre lines are 5 m by 4 m, from the origin. The south wall is the first.
data Room { thickness: F64, walls: List<Wall>, leaf: Leaf }

fn Room.random(edit rng: random.Rng, least_thickness: Int = 100) -> Room {
  thickness = F64(rng.between(least_thickness, 600))
  corners = [vec2(0.0, 0.0), vec2(5000.0, 0.0), vec2(5000.0, 4000.0), vec2(0.0, 4000.0)]
  walls = List.filled_by(4, i => {
    miss = heading(90 * F64(i)) * (thickness / 2 - 2)
    stroke(corners[i] + miss * rng.float(), corners[(i + 1) % 4] - miss * rng.float(), thickness)
  })

  leaf = Leaf {
    west: uniform(edit rng, 500, 2000),
    east: uniform(edit rng, 3000, 4500),
    thickness: F64(rng.between(50, 300)),
    gaps: [uniform(edit rng, 2, 8), uniform(edit rng, 2, 8)],
  }

  Room { thickness, walls, leaf }
}

// Returns the y of the leaf's centre line where it has this gap.
fn Room.leaf_y(self, gap: F64) -> F64 { -(@thickness + @leaf.thickness) / 2 - gap }

// Turns the room, and rounds its ends to `step` micrometres. Rounding to whole millimetres moves an
// area by less than 0.02 m².
fn Room.expect_leaf_counted(self, edit rng: random.Rng, step: Int) {
  Leaf { west, east, thickness, gaps } = @leaf
  leaf = stroke(vec2(west, @leaf_y(gaps[0])), vec2(east, @leaf_y(gaps[1])), thickness)
  found = measure(snapped(turned(@walls + [leaf], 360 * rng.float()), step))

  net = (5000 - @thickness) * (4000 - @thickness)
  added = (min(east, 5000) - max(west, 0)) * (thickness + (gaps[0] + gaps[1]) / 2)
  gross = (5000 + @thickness) * (4000 + @thickness) + added
  expect found.size == 1
  expect (found[0].0 - net / 1e6).abs() < 0.02
  expect (found[0].1 - gross / 1e6).abs() < 0.02
}

test "an outer leaf adds itself and its slit to the gross area" (seed: Int) {
  var rng = random.new(seed)
  room = Room.random(edit rng)
  room.expect_leaf_counted(edit rng, each(1, 1000))
}

test "a flush leaf counts though its wall is lengthened" {
  lines = """
    wall -1516.224 -2795.733 3006.445 -916.621 200
    wall 3076.032 -887.708 1541.283 2806.144 200
    wall 1541.283 2806.144 -3076.032 887.708 200
    wall -3041.512 804.624 -1541.283 -2806.144 200
    wall -274.253 -2442.143 2591.417 -1251.494 100
    """
  expect printed_gross(lines) == ["22.15"]
}

test "a leaf that barely touches its wall is counted" (seed: Int) {
  var rng = random.new(seed)
  var room = Room.random(edit rng)
  room.leaf.gaps = [uniform(edit rng, 0, 0.004), uniform(edit rng, 0, 0.004)]
  room.expect_leaf_counted(edit rng, 1)
}

test "a leaf that ends at a garden wall counts" {
  lines = """
    wall -2611 1596 -1143 -2991 491
    wall -950 -2929 2542 -1811 491
    wall 2657 -1740 1152 2962 491
    wall 1143 2991 -2518 1819 491
    wall -2839 1039 -1630 -2737 273
    wall -2827 1019 -3129 922 279
    """
  expect printed_gross(lines) == ["25.76"]
}

test "a leaf that ends at a joint in its wall counts" {
  lines = """
    wall 1733 2600 1454 2517 362
    wall -2920 1054 -1876 -2467 362
    wall -1828 -2628 2966 -1207 362
    wall 2962 -1194 1828 2628 362
    wall 1388 2739 -1511 1879 100
    wall 1454 2517 -2966 1207 362
    """
  expect printed_gross(lines) == ["23.69"]
}

test "a leaf is counted whatever else is at its end" (seed: Int) {
  var rng = random.new(seed)
  var room = Room.random(edit rng)
  room.leaf.thickness = F64(rng.between(150, 300))
  Leaf { west, east, thickness, gaps } = copy room.leaf
  end = vec2(west, room.leaf_y(gaps[0]))
  start = end + vec2(uniform(edit rng, 0, 30), uniform(edit rng, 0, 10))
  garden_wall = stroke(start, start + heading(uniform(edit rng, 250, 290)) * 1000, 100)
  near_copy = stroke(end, vec2(east, room.leaf_y(gaps[1] + 0.5)), thickness)
  room.walls.push(each(garden_wall, near_copy))
  room.expect_leaf_counted(edit rng, each(1, 1000))
}

test "a leaf that passes a corner leaves it whole" {
  lines = """
    wall -1771 -2667 2991 -1142 489
    wall 2991 -1142 1771 2667 489
    wall 1735 2656 -2991 1142 489
    wall -2991 1142 -1832 -2475 489
    wall -1912 -3027 3082 -1427 100
    """
  expect printed_gross(lines) == ["25.16"]
}

test "a leaf is counted as far as its wall goes, with the corners there" (seed: Int) {
  var rng = random.new(seed)
  var room = Room.random(edit rng, least_thickness: 350)
  past = each(0.0, 3.0) * rng.float()
  room.walls[0] = stroke(vec2(-past, 0.0), vec2(5000 + past, 0.0), room.thickness)
  room.leaf.west = -room.thickness * rng.float()
  room.leaf.east = 5000 + room.thickness / 2
  room.expect_leaf_counted(edit rng, each(1, 1000))
}

test "a short leaf counts, but a stub that's thicker than it's long doesn't" {
  lines = """
    wall 0 0 5000 0 600
    wall 5000 0 5000 4000 600
    wall 5000 4000 0 4000 600
    wall 0 4000 0 0 600
    """
  expect printed_gross("{lines}\nwall 2000 -405 2250 -405 200") == ["25.81"]
  expect printed_gross("{lines}\nwall 2000 -430 2200 -430 250") == ["25.76"]
}

test "a leaf is counted however short it is beside its wall's thickness" (seed: Int) {
  var rng = random.new(seed)
  var room = Room.random(edit rng, least_thickness: 400)
  room.leaf.east = room.leaf.west + room.leaf.thickness + uniform(edit rng, 20, 100)
  room.expect_leaf_counted(edit rng, each(1, 1000))
}
