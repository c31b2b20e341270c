import ./helpers/measuring { listing }
import ./helpers/samples { hall }
import ./units { millimetre }

// A light well in the hall, whose centre lines are 2 m square.
const well = "wall 3000 1000 5000 1000 200; wall 5000 1000 5000 3000 200; wall 5000 3000 3000 3000 200; wall 3000 3000 3000 1000 200"

const marked = "{hall}; {well}; room 900 900 Hall; outside 3500 1500"
const hall_row = "Hall (900, 900) 31.35 40.75 0.00"
const note = "Outside at (3500, 1500)"

test "a label in a marked courtyard is flagged, even behind a divider" {
  expect listing("{marked}; divider 4000 1000 4000 3000; room 4500 2000 Veranda") == [
    hall_row,
    "Veranda (4500, 2000) - - - NOT ENCLOSED: open to the outside",
    "Any wall beside a room that's open to the outside is counted as an outside wall",
    "Ignored a divider at (4000, 2000), which divides nothing",
    note,
  ]
}

test "a room with a gap onto a marked courtyard is measured only if that's closed" {
  broken = marked.replace("wall 3000 1000 5000", "wall 3120 1000 5000")
  expect listing(broken, 20 * millimetre)
    == [hall_row, "Closed a gap of 20 mm at (3110, 1000)", note]
  expect listing(broken) == ["Hall (900, 900) - - - NOT ENCLOSED: open to the outside", note]
}

test "a leaf on a courtyard's side is counted whole, and a garden wall of two leaves isn't" {
  expect listing("{marked}; wall 3500 2850 4500 2850 100")
    == ["Hall (900, 900) 31.35 40.85 0.00", note]

  leaves = "wall 4000 1000 4000 2500 50; wall 4100 1000 4100 2500 50; wall 4000 2500 4100 2500 50"
  expect listing("{marked}; {leaves}; outside 4050 2000; outside 4000 2000") == [
    hall_row,
    note,
    "Ignored an outside mark at (4000, 2000), which is inside a wall",
    "Ignored an outside mark at (4050, 2000), which is inside a wall",
  ]
}

test "a wall with open air on both sides is a garden wall" {
  expect listing("{marked}; wall 4000 1000 4000 3000 100; outside 4500 1500")[0] == hall_row
  expect listing("{hall}; {well}; outside 900 900")
    == ["(unlabeled space) (3100, 1100) 3.24 4.84 0.00", "Outside at (900, 900)"]
}

test "a thin space with a label isn't a cavity, so it can be marked" {
  duct = "{hall}; wall 3000 0 3000 5000 100; wall 3180 0 3180 5000 100; room 3090 900 Duct"
  printed = listing("{duct}; outside 3090 2000")
  expect printed[0] == "Duct (3090, 900) - - - NOT ENCLOSED: open to the outside"
  expect printed.has("Outside at (3090, 2000)")
}

test "a mark beyond the building or in a wall only adds its note" {
  plain = "{hall}; {well}; wall 8000 0 9000 0 200; void 2000 2000 9000 2500"
  expect listing("{plain}; outside 8500 900; outside 8500 0; outside 3050 2000")
    == listing(plain) + [
      "Outside at (8500, 900)",
      "Ignored an outside mark at (3050, 2000), which is inside a wall",
      "Ignored an outside mark at (8500, 0), which is inside a wall",
    ]
}

test "a corner in a courtyard goes to the nearest part, though a garden wall leaves it" {
  lines = "{hall}; {well}; divider 4000 0 4000 5000; outside 900 900"
  expect listing("{lines}; wall 5000 3000 6000 3000 100") == listing(lines)
}

test "a corner that several rooms claim is shared in a courtyard as it is in the open" {
  huddle = """
    wall 3378.320 3390.587 2313.923 4433.256 500
    wall 2385.119 4411.898 -1237.103 6059.668 500
    wall -1241.852 6069.590 3671.443 2752.618 215
    wall 3761.646 2795.787 1759.059 6748.577 500
    wall -211.302 325.694 2350.905 5511.905 215
    outside -8000 -8000
    """
  around = "wall -9000 -9000 40000 -9000 200; wall 40000 -9000 -9000 40000 200; wall -9000 40000 -9000 -9000 200"
  [walled, open] = ["{huddle}; {around}", "{huddle}"].map(lines => {
    listing(lines).map(line => line.words().list().last_items(3).join(" "))
  }) else panic("there are two plans")

  expect walled == open
}

test "a divider that split only a courtyard is ignored, so a label on its overshoot is measured" {
  lines = "{hall}; {well}; divider 4000 500 4000 3000; room 4000 600 Hall"
  expect listing(lines)[0] == "Hall (4000, 600) - - - NOT MEASURED: the label is on a divider"
  expect listing("{lines}; outside 3500 1500")[0] == "Hall (4000, 600) 31.35 40.75 0.00"
}
