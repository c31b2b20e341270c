import ./helpers/drawing { floor_from, walls }
import ./helpers/measuring { square_metres }
import ./links
import ./pieces { Pieces }

// `others` has the plan's other lines. Walls that touch are linked but not lengthened, so that a
// survey is tested on the junctions as they're drawn.
fn survey(lines: Str, others: Str = "") -> Survey {
  (drawn, floor) = (walls(lines), floor_from(others))
  Survey.of(Network.of(drawn, links.find(Pieces.of(drawn))), floor.labels, floor.voids, floor.marks)
}

// Returns each space's net, gross and void areas, from left to right.
fn areas(lines: Str, others: Str = "") -> List<(F64, F64, F64)> {
  survey(lines, others).ledger.spaces.map(space => {
    (square_metres(space.net), square_metres(space.gross), square_metres(space.void))
  })
}

const hut = "0 0 4000 0 200; 4000 0 4000 3000 200; 4000 3000 0 3000 200; 0 3000 0 0 200"

test "outside walls are counted whole" { expect areas(hut) == [(10.64, 13.44, 0.0)] }

test "a shared wall is split down the middle" {
  expect areas("{hut}; 1000 0 1000 3000 100") == [(2.38, 3.52, 0.0), (7.98, 9.92, 0.0)]
}

test "outside walls of different thicknesses stay with their own rooms" {
  expect areas("{hut}; 1000 0 1000 3000 100; 0 0 1000 0 600")
    == [(2.21, 3.74, 0.0), (7.98, 9.92, 0.0)]
}

test "walls that run on into the open aren't part of the building" {
  crossed = "-900 0 4900 0 200; 4000 -900 4000 3030 200; 4020 3000 0 3000 200; 0 3900 0 -50 200"
  expect areas("{crossed}; 2000 0 2000 -9000 300; 9000 0 9000 500 100") == areas(hut)
}

test "a wall that's drawn twice is counted once" {
  expect areas("{hut}; 500 0 3000 0 200; 0 3000 0 0 100") == areas(hut)
}

test "a wall that stands in a room takes only from its net area" {
  expect areas("{hut}; 1000 1000 1000 2000 100") == [(10.54, 13.44, 0.0)]
}

test "a room inside a room shares all of its walls" {
  inner = "1000 1000 2000 1000 100; 2000 1000 2000 2000 100; 2000 2000 1000 2000 100; 1000 2000 1000 1000 100"
  expect areas("{hut}; {inner}") == [(9.43, 12.44, 0.0), (0.81, 1.0, 0.0)]
}

test "a triangle's faces are a smaller and a larger triangle" {
  // The circle inside this triangle has a radius of 1 m, so they're 0.9 and 1.1 times its size.
  expect areas("0 0 4000 0 200; 4000 0 0 3000 200; 0 3000 0 0 200") == [(4.86, 7.26, 0.0)]
}

test "overlapping voids are subtracted once" {
  expect areas(hut, "void 1000 1000 2000 2000\nvoid 1500 1000 2500 2000") == [(9.14, 11.94, 1.5)]
}

test "a void across a wall takes that wall from the gross areas alone" {
  expect areas("{hut}; 1000 0 1000 3000 100", "void 500 1000 2000 2000")
    == [(1.93, 3.02, 0.5), (7.03, 8.92, 1.0)]
}

test "a void counts only as far as the outline" {
  marks = "void 3000 1000 5000 2000"
  expect areas(hut, marks) == [(9.74, 12.34, 1.1)]
  expect survey(hut, marks).void_overhangs.map(area => square_metres(area)) == [0.9]
}

test "a label is in a space, in a wall or in the open" {
  expect survey(hut, "room 500 500 a\nroom 50 500 b\nroom -500 500 c").places
    == [Place.in_space(0), :in_wall, :in_the_open]
}

test "overlapping walls side by side are split down the middle of the two" {
  expect areas("{hut}; 960 0 960 3000 120; 1050 0 1050 3000 100")
    == areas("{hut}; 1000 0 1000 3000 200")
}

test "a thin wall inside a thick one changes nothing" {
  expect areas("{hut}; 1000 0 1000 3000 400; 1100 0 1100 3000 100")
    == areas("{hut}; 1000 0 1000 3000 400")
}

test "a cavity is part of its wall, unless it has a label" {
  leaves = "{hut}; 900 0 900 3000 100; 1100 0 1100 3000 100"
  expect areas(leaves) == areas("{hut}; 1000 0 1000 3000 300")
  expect areas(leaves, "room 1000 1000 Duct")[1] == (0.28, 0.64, 0.0)
}

test "both leaves of an outside cavity wall are counted" {
  outer = "-200 -200 4200 -200 100; 4200 -200 4200 3200 100; 4200 3200 -200 3200 100"
  expect areas("{hut}; {outer}; -200 3200 -200 -200 100") == [(10.64, 15.75, 0.0)]
}

test "a garden wall of two leaves isn't part of the building" {
  expect areas("{hut}; 900 0 900 -5000 100; 1000 0 1000 -5000 100; 900 -5000 1000 -5000 100")
    == areas(hut)
}

test "a partition that's drawn from face to face divides a room" {
  expect areas("{hut}; 1000 100 1000 2900 100") == areas("{hut}; 1000 0 1000 3000 100")
}

test "rooms that each have their own four walls share the two that touch" {
  annex = "4200 0 6000 0 200; 6000 0 6000 3000 200; 6000 3000 4200 3000 200; 4200 3000 4200 0 200"
  expect areas("{hut}; {annex}") == [(10.64, 13.44, 0.0), (4.48, 6.4, 0.0)]
}

test "a second leaf along part of an outside wall is counted whole" {
  expect areas("{hut}; 1000 -150 3000 -150 100") == [(10.64, 13.64, 0.0)]
}

test "a wall whose pieces are out of line still encloses" {
  jogged =
    hut.replace("0 0 4000 0 200", "0 0 2000 0 200; 2000 -50 4000 -50 200; 4000 -50 4000 0 200")
  expect areas(jogged) == [(10.735, 13.545, 0.0)]
}

test "a wall that touches only the tip of a corner encloses" {
  porch = "-100 -100 -1100 -1100 20; -1100 -1100 -1100 1000 20; -1100 1000 0 1000 20"
  expect areas("{hut}; {porch}").size == 2
}

test "a room that has neither of the outside walls at an inside corner gets none of that corner" {
  wings = "4000 0 6000 0 200; 6000 0 6000 3000 200; 6000 3000 4000 3000 600; "
    + "0 3000 0 5000 200; 0 5000 4000 5000 200; 4000 5000 4000 3000 600"
  expect areas("{hut}; {wings}")[0].1 == 12.71
}

test "a hairline between the end of a slanted wall and its leaves takes nothing from a neighbor" {
  around = "2478.768 -3139.38 4957.537 -6278.76 400; 4957.537 -6278.76 -1321.223 -11236.297 400; "
    + "-1321.223 -11236.297 -3799.992 -8096.917 400; -3799.992 -8096.917 2478.768 -3139.38 400"
  ends = "-660.612 -5618.148 330.896 -6873.9 315; 826.649 -7501.777 1818.157 -8757.529 315"
  leaves = "310.807 -6889.762 806.56 -7517.639 263.807; 426.571 -6798.358 922.324 -7426.235 71.193"
  expect areas("{around}; {ends}; {leaves}")
    == areas("{around}; -660.612 -5618.148 1818.157 -8757.529 315")
}

test "a duct that's packed with fins leaves no hole in the outline" {
  duct = "1000 1000 2000 1000 100; 2000 1000 2000 2000 100; 2000 2000 1000 2000 100; 1000 2000 1000 1000 100"
  fins = List.filled_by(11, i => "{1100 + 80 * i} 1070 {1100 + 80 * i} 1930 50").join("; ")
  expect areas("{hut}; {duct}; {fins}") == [(9.43, 13.44, 0.0)]
}

test "a garden wall leaves a corner whole in a courtyard, as it does outside" {
  around = "-3000 -3000 9000 -3000 200; 9000 -3000 9000 9000 200; 9000 9000 -3000 9000 200; "
    + "-3000 9000 -3000 -3000 200"
  lines = "{hut}; {around}; 4000 3000 {each("5000 3000", "5000 4000")} 100"
  expect areas(lines, "outside -900 0") == [(10.64, 13.44, 0.0)]

  marks = "outside -900 0\nvoid 4000 3000 5000 4000"
  expect areas(lines, marks) == [(10.64, 13.43, 0.01)]
  expect survey(lines, marks).void_overhangs.map(area => square_metres(area)) == [0.99]
}
