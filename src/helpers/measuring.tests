// Measures a test's plan, and gives the part of its schedule that the test looks at. In every test,
// a tolerance is in the program's own micrometres, so it's written as in `5 * millimetre`.
import ../geometry { Area }
import ../plan { Floor }
import ../report
import ../schedule { Schedule }
import ../units { area_text, hundredths, millimetre }
import ../wall { Wall }
import ./drawing { floor_from }

pub const usual_tolerance = 10 * millimetre

// To four places.
pub fn square_metres(area: Area) -> F64 { F64(Int((area + 100_000_000) / 200_000_000)) / 10_000 }

// Returns each space's net and gross areas in square metres, from left to right.
pub fn measure(drawn: [Wall]) -> List<(F64, F64)> {
  Schedule.of(Floor { name: "G", walls: drawn }, usual_tolerance).rows.map(row => {
    (square_metres(row.areas.net), square_metres(row.areas.gross))
  })
}

fn schedule_of(lines: Str, tolerance: Int = usual_tolerance) -> Schedule {
  Schedule.of(floor_from(lines), tolerance)
}

// Returns the rows and notes that are printed for these lines of a plan, with single spaces.
pub fn listing(lines: Str, tolerance: Int = usual_tolerance) -> List<Text> {
  page = report.render([schedule_of(lines, tolerance)], [[]])
  page.lines()[2..]
    .filter(line => not (line.starts_with("Total") or line.starts_with("Outline")))
    .map(line => line.words().list().join(" "))
}

// Returns each space's gross area as it's printed, from left to right.
pub fn printed_gross(lines: Str) -> List<Text> {
  schedule_of(lines).rows.map(row => area_text(hundredths(row.areas.gross)))
}

// Returns the names of the rooms that are flagged.
pub fn flagged(lines: Str, tolerance: Int) -> List<Text> {
  schedule_of(lines, tolerance).flags.map(flag => flag.label.name)
}
