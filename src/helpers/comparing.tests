// Compares a schedule with what a model expects, or with another schedule.
import ../geometry { Area }
import ../ledger { Areas }
import ../models/grid { Measures }
import ../plan { Floor }
import ../schedule { Fault, Schedule }
import ../units { millimetre }

const square_millimetre = 2 * millimetre * millimetre

fn areas_of(found: Schedule, name: Str) -> Areas {
  found.rows.first_where(row => row.title is :room(label) and label.name == name)?.areas
    else panic("{name} has no area")
}

// `slack` is in square millimetres. `traded` is how much more a room's gross area may be off by,
// where it's gained from a neighbor or lost to one.
pub fn expect_matches(found: Schedule, expected: Measures, slack: F64, traded: F64 = 0) {
  expect found.rows.size == expected.rooms.size
  expect found.flags.map(flag => flag.fault) == expected.open_points.map(_ => Fault.not_enclosed)
  expect_between(found.outline, expected.outline - slack, expected.outline + slack)
  expect_between(
    found.rows.sum(row => row.areas.void),
    expected.void - slack,
    expected.void + slack,
  )
  for number, room in expected.rooms {
    areas = areas_of(found, "{number}")
    expect_between(areas.net, room.net - slack, room.net + slack)
    expect_between(
      areas.gross,
      room.gross - slack - traded,
      room.gross + room.contested + slack + traded,
    )
  }
}

// The limits are in square millimetres.
pub fn expect_between(area: Area, low: F64, high: F64) {
  expect low <= F64(Int(area)) / F64(square_millimetre) <= high
}

pub fn totals(found: Schedule) -> List<Area> {
  areas = found.rows.map(row => row.areas)
  [
    found.outline,
    areas.sum(each => each.net),
    areas.sum(each => each.gross),
    areas.sum(each => each.void),
  ]
}

// Compares the floor with the same one without its dividers.
pub fn expect_only_shared_out(floor: Floor, tolerance: Int) {
  divided = Schedule.of(floor, tolerance)
  whole = Schedule.of(Floor { ..floor, dividers: [] }, tolerance)
  expect totals(divided) == totals(whole)
  expect divided.flags.filter(flag => flag.fault is :not_enclosed | :label_in_wall)
    == whole.flags.filter(flag => flag.fault is :not_enclosed | :label_in_wall)
  if divided.ignored_dividers == floor.in_standard_order().dividers {
    expect Schedule { ..divided, ignored_dividers: [] } == whole
  } else {
    expect divided.rows.size > whole.rows.size
  }
}
