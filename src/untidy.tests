// What's done to join an untidy drawing up mustn't change its areas by more than the untidiness.
import ./geometry { Area }
import ./plan
import ./schedule { Schedule }

// To four places.
fn square_metres(area: Area) -> F64 { F64(Int((area + 100_000_000) / 200_000_000)) / 10_000 }

// Returns each space's net and gross areas, from left to right. Semicolons separate the walls.
fn areas(lines: Str, tolerance: Int = 10_000) -> List<(F64, F64)> {
  floor = plan.parse("floor G\nwall " + lines.replace(";", "\nwall "))[0]
  Schedule.of(floor, tolerance).rows.map(row => {
    (square_metres(row.areas.net), square_metres(row.areas.gross))
  })
}

// Its net area is 9.36 m², and its gross is 14.96 m².
const hut = "0 0 4000 0 400; 4000 0 4000 3000 400; 4000 3000 0 3000 400; 0 3000 0 0 400"

test "a pier that's 5 mm off a wall counts for just itself and that slit" {
  expect areas("{hut}; 1500 405 2500 405 400") == [(8.955, 14.96)]
  expect areas("{hut}; 1500 -405 2500 -405 400") == [(9.36, 15.365)]
}
