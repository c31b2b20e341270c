import ./helpers/measuring { listing }
import ./helpers/samples { hall }

test "dividers may meet, cross and overshoot" {
  lines = "divider 3150 -900 3150 5900; divider 0 2150 5150 2150; divider 5150 2150 5150 150"
  expect listing("{hall}; {lines}") == [
    "(unlabeled space) (150, 150) 6.00 7.59 0.00",
    "(unlabeled space) (150, 2150) 8.10 9.90 0.00",
    "(unlabeled space) (3150, 150) 4.00 4.60 0.00",
    "(unlabeled space) (3150, 2150) 18.09 21.90 0.00",
  ]
}

test "an island of dividers has no wall" {
  island = "divider 1000 1000 3000 1000; divider 3000 1000 1000 2000; divider 1000 2000 1000 1000"
  expect listing("{hall}; {island}; room 1200 1200 Desk")
    == ["Desk (1200, 1200) 1.00 1.00 0.00", "(unlabeled space) (150, 150) 35.19 42.99 0.00"]
}

test "a wall that a divider carries on is split down the middle" {
  expect listing("{hall}; wall 3150 0 3150 2150 200; divider 3150 2150 3150 5000") == [
    "(unlabeled space) (150, 150) 13.90 17.49 0.00",
    "(unlabeled space) (3150, 2150) 21.89 26.50 0.00",
  ]
}

test "a divider in a wall, along its face, outside or short of the far side is ignored" {
  line = each("0 0 8000 0", "0 150 8000 150", "0 -900 8000 -900", "4000 0 4000 3000")
  [space, note] = listing("{hall}; divider {line}") else panic("there's a space and a note")
  expect space == "(unlabeled space) (150, 150) 36.19 43.99 0.00"
  expect note.starts_with("Ignored a divider at (4000, ")
}

test "a divider makes no spaces of a cavity" {
  leaves = "{hall}; wall 3000 0 3000 5000 100; wall 3180 0 3180 5000 100"
  expect listing("{leaves}; divider 3000 900 3180 900")
    == listing(leaves) + ["Ignored a divider at (3090, 900), which divides nothing"]
}

test "a space's half of a cavity wall is shared among its parts" {
  leaves = "wall 2900 0 2900 5000 100; wall 3100 0 3100 5000 100"
  divided = "{hall}; divider 0 1234 2900 1234"
  expect listing("{divided}; {leaves}") == listing("{divided}; wall 3000 0 3000 5000 300")
}

test "an area that's halfway between two figures rounds up, as any other does" {
  expect listing("{hall}; divider 3100 0 3100 5000") == [
    "(unlabeled space) (150, 150) 13.87 17.23 0.00",
    "(unlabeled space) (3100, 150) 22.33 26.77 0.00",
  ]
}

// It's 80 mm wide, with 14.10 m² to its west and 21.71 m² to its east.
const strip = "divider 3150 0 3150 5000; divider 3230 0 3230 5000"

test "a part is thin up to 105 mm on average, as a cavity is" {
  // They're 4.7 m long, so their averages are 104.6 mm and 105.6 mm.
  expect listing("{hall}; divider 257 0 257 5000") == [
    "(unlabeled space) (150, 150) 36.19 43.99 0.00",
    "Ignored a divider at (257, 2500), which divides nothing",
  ]
  expect listing("{hall}; divider 258 0 258 5000")[0]
    == "(unlabeled space) (150, 150) 0.51 2.16 0.00"
}

test "a thin part stands by itself if it has a label" {
  expect listing("{hall}; {strip}; room 3190 900 Sill")[0] == "Sill (3190, 900) 0.38 0.42 0.00"
}

test "on a tie, a thin part joins the first in the table" {
  west = "Ignored a divider at (3150, 2500), which divides nothing"
  east = "Ignored a divider at (3230, 2500), which divides nothing"
  expect listing("{hall}; {strip}; room 900 900 B; room 5000 900 A")
    == ["A (5000, 900) 22.09 26.50 0.00", "B (900, 900) 14.10 17.49 0.00", east]
  expect listing("{hall}; {strip}; room 900 900 A; room 5000 900 {each("A", "B")}").has(west)
  expect listing("{hall}; {strip}").has(west)
  expect listing("{hall}; {strip}; room 5000 900 A; room 6000 900 B").has(east)
  expect listing("{hall}; {strip}; room 900 900 A; room 999 900 B; room 5000 900 Z").has(east)
}

test "a thin part joins the one with which it shares the most divider" {
  rooms = "divider 0 2150 3150 2150; room 900 900 A; room 900 3000 B; room 5000 900 C"
  expect listing("{hall}; {strip}; {rooms}")[2] == "C (5000, 900) 22.09 26.50 0.00"
}

test "a thin part behind another joins the same room" {
  lines = "{hall}; divider 230 0 230 5000; divider 310 0 310 5000"
  expect listing(lines) == [
    "(unlabeled space) (150, 150) 36.19 43.99 0.00",
    "Ignored a divider at (230, 2500), which divides nothing",
    "Ignored a divider at (310, 2500), which divides nothing",
  ]
}

test "a space that's all thin parts stays whole" {
  duct = "{hall}; wall 350 0 350 5000 100"
  expect listing("{duct}; divider 225 0 225 5000")
    == listing(duct) + ["Ignored a divider at (225, 2500), which divides nothing"]
}

test "a label anywhere on a divider that's in use is flagged, unless it's not in a space" {
  lines = "divider 3000 -900 3000 3000; divider 0 2000 3000 2000"
  labels = "room 3000 -500 A; room 3000 0 B; room 3000 2500 C; room 3000.003 900 D"
  expect listing("{hall}; {lines}; {labels}")[..4] == [
    "A (3000, -500) - - - NOT ENCLOSED: open to the outside",
    "B (3000, 0) - - - NOT MEASURED: the label is inside a wall",
    "C (3000, 2500) - - - NOT MEASURED: the label is on a divider",
    "D (3000.003, 900) 30.92 37.22 0.00",
  ]
}

test "a label on an ignored divider is measured" {
  (line, at) = each(("3000 0 3000 3000", 3000), ("200 0 200 5000", 200), ("7800 0 7800 5000", 7800))
  expect listing("{hall}; divider {line}; room {at} 900 A")[0] == "A ({at}, 900) 36.19 43.99 0.00"
}
