import ./helpers/drawing { walls }
import ./helpers/samples { segment }
import ./units { millimetre }

fn widths(lines: Str, tolerance: Int = 20 * millimetre) -> List<Int> {
  close(walls(lines), tolerance).gaps.map(gap => gap.width)
}

fn expect_closed(lines: Str, width: Int, closed: Str) {
  expect widths(lines, width) == [width] and close(walls(lines), width).walls == walls(closed)
  expect close(walls(lines), width - 1) == Closed { walls: walls(lines), links: [], gaps: [] }
}

test "a wall that stops short of another is lengthened" {
  expect_closed(
    "0 0 900 0 200; 500 110 500 900 100",
    10 * millimetre,
    "0 0 900 0 200; 500 0 500 900 100",
  )
}

test "a break in a run is filled by the thinner wall" {
  expect_closed("0 0 500 0 200; 512 0 900 0 100", 12 * millimetre, "0 0 500 0 200; 500 0 900 0 100")
}

test "an open corner is completed" {
  expect_closed("103 0 900 0 200; 0 104 0 900 200", 5 * millimetre, "0 0 900 0 200; 0 0 0 900 200")
}

test "walls that would pass each other are joined by a link across the gap" {
  drawn = "0 0 500 0 100; 503 104 900 104 100"
  expect_closed(drawn, 5 * millimetre, drawn)
  expect close(walls(drawn), 5 * millimetre).links.has(segment(500_000, 50_000, 503_000, 54_000))
}

test "a gap at a junction, a corner or a repeated wall is reported once" {
  expect widths("0 0 500 0 200; 500 0 900 0 200; 500 110 500 900 100") == [10 * millimetre]
  expect widths("0 0 900 0 200; 0 0 0 900 200; -110 0 -900 0 200") == [10 * millimetre]
  expect widths("0 0 900 0 200; 500 110 500 900 100; 500 110 500 700 100") == [10 * millimetre]
}

test "a slit between two walls is closed at both ends" {
  expect widths("0 0 900 0 100; 0 110 900 110 100") == [10 * millimetre, 10 * millimetre]
}

test "there's no gap where a third wall stands between" {
  expect widths("0 0 500 0 200; 500 0 510 0 200; 510 0 900 0 200").is_empty()
  expect widths("0 0 900 0 10; 500 0 500 900 100; 500 -5 500 -900 100").is_empty()
}

test "a closed room that's narrower than the tolerance has no gaps" {
  cupboard = "0 0 600 0 100; 600 0 600 2000 100; 600 2000 0 2000 100; 0 2000 0 0 100"
  expect widths(cupboard, 900 * millimetre).is_empty()
}

test "two corners aren't completed if they'd then touch each other" {
  drawn =
    walls("103 0 900 0 200; 0 104 0 900 200; -293 -190 -900 -190 200; -190 -294 -190 -900 200")
  closed = close(drawn, 5 * millimetre)
  expect closed.walls == drawn
    and closed.gaps.map(gap => gap.width) == [5 * millimetre, 5 * millimetre]
}
