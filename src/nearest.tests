import ./geometry { sides }
import ./helpers/samples { rectangle }

fn metres(left: F64, bottom: F64, right: F64, top: F64) -> Ring {
  rectangle(rounded(left * 1e6), rounded(bottom * 1e6), rounded(right * 1e6), rounded(top * 1e6))
}

// Returns each room's share of the region, in hundredths of a percent.
fn split(region: [Ring], rooms: [Ring], is_part: Bool = false) -> List<Int> {
  var borders = List<Border>(), parts = List.filled(rooms.size, 0)
  for owner, room in rooms {
    borders.extend(sides(room).map(line => Border { line, owner, is_part }))
  }

  for share in Borders.of(borders).shares(region, _ => true) {
    parts[share.space] = rounded(F64(Int(share.weight)) / total_weight * 10_000)
  }

  parts
}

test "a piece between two rooms is split halfway between their faces" {
  rooms = [metres(-4, 0, -0.1, 3), metres(0.3, 0, 4, 3), metres(20, 0, 24, 3)]
  expect split([metres(0, 0, 0.25, 3)], rooms) == [4000, 6000, 0]
}

test "the square in an inside corner is split along its diagonal" {
  expect split([metres(0, 0, 0.1, 0.1)], [metres(-3, 0, -0.1, 3), metres(0, -3, 3, -0.1)])
    == [5000, 5000]
}

test "a ring around two rooms is split where they meet" {
  rooms = [metres(0, 0, 2.9, 4), metres(3.1, 0, 6, 4)]
  expect split([metres(-0.2, -0.2, 6.2, 4.2), metres(-0.1, -0.1, 6.1, 4.1).reversed()], rooms)
    == [5000, 5000]
}

test "a wall is cut square where two parts meet at its face" {
  at = each(7, 123, 500, 871)
  parts = [metres(0, 0, F64(at) / 1000, 3), metres(F64(at) / 1000, 0, 1, 3)]
  expect split([metres(0, -0.3, 1, 0)], parts, is_part: true) == [10 * at, 10_000 - 10 * at]
}

test "the wall behind a corner is halved between two parts that meet there" {
  [a, b, c, d] = metres(0, 0, 8, 1) else panic("a rectangle has four corners")
  expect split([metres(-0.3, -0.3, 0, 0)], [[a, b, c], [a, c, d]], is_part: true) == [5000, 5000]
}

test "a room is found however far away it is" {
  expect split([metres(0, 0, 1, 1)], [metres(900, 0, 901, 1), metres(0, 800, 1, 801)])
    == [0, 10_000]
}

test "a crack isn't part of a floor's rim, unless the floor is no more than that" {
  room = sides(metres(0, 0, 3, 3))
  crack = sides(rectangle(3_000_010, 0, 3_000_012, 50_000))
  expect without_cracks(room + crack) == room and without_cracks(crack) == crack
}
