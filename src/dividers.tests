import random
import vectors { vec2 }
import ./helpers/measuring { listing, usual_tolerance }
import ./helpers/placement { Placement, blur }
import ./helpers/samples { hall }
import ./plan { Floor }
import ./schedule { Schedule }
import ./units { millimetre }

// Returns how many spaces these lines make of the hall, and the width and place of each listed gap.
fn placed(lines: Str, tolerance: Int = usual_tolerance) -> (Int, List<Text>) {
  printed = listing("{hall}; {lines}", tolerance)
  listed: List<Text> = printed.filter_map(line => { "{try line.strip_prefix("Closed a gap of ")}" })
  (printed.count(line => line.starts_with("(unlabeled")), listed)
}

// Like `placed`, but with just the widths.
fn outcome(lines: Str, tolerance: Int = usual_tolerance) -> (Int, List<Text>) {
  (spaces, listed) = placed(lines, tolerance)
  (spaces, listed.map(gap => { "{gap.cut(' ').0}" }))
}

test "a divider's gap is closed only if it's within the tolerance" {
  expect outcome("divider 3000 160 3000 4845") == (2, ["10", "5"])
  expect outcome("divider 3000 160.001 3000 4845") == (1, [])
  expect outcome("divider 3000 150.002 3000 4850", 0) == (2, [])
}

test "a gap between dividers is listed once" {
  south = "divider 3000 0 3000 2000"
  expect outcome("{south}; divider 3000 2007 3000 5000") == (2, ["7"])
  expect outcome("{south}; divider 0 2007 8000 2007") == (3, ["7"])
  expect outcome("{south}; divider 0 2007 3000 2007; divider 3000 2007 8000 2007") == (3, ["7"])
  expect outcome("{south}; divider 0 2000 2997 2000; divider 3000 2004 3000 5000")
    == (3, ["3", "4"])
}

test "a divider's gap to where two others meet is listed once, whichever side it's on" {
  (short, other) = each(("0 3000 1995", 5000), ("5000 3000 2005", 0))
  lines = "divider 3000 {short}; divider 3000 2000 3000 {other}; divider 0 2000 8000 2000"
  expect outcome(lines) == (4, ["5"])
}

test "a gap is listed once if it's to a corner, to a window, or from two dividers that meet" {
  expect outcome("divider 156 158 5000 5000") == (2, ["6"])
  expect outcome("divider 3000 158 3000 5000; opening 2000 0 3000 0") == (2, ["8"])
  expect outcome("divider 3000 158 1000 5000; divider 3000 158 5000 5000") == (3, ["8"])
}

test "an overshoot isn't a gap" {
  expect outcome("divider 3000 -155 3000 2005; divider 0 2000 3005 2000") == (2, [])
}

test "a wall's gap isn't listed again for a divider that ends beside it" {
  partition = "wall 4000 0 4000 2000 100; wall 4000 2006 4000 5000 100"
  expect outcome("{partition}; divider 0 {each("2000 4000 2000", "2003 3950 2003")}") == (3, ["6"])
}

test "a wide tolerance closes the same gap, and doesn't reach through a wall" {
  expect outcome("divider 0 900 742 158", each(10, 1000) * millimetre) == (2, ["8"])
  lines = "wall 4000 0 4000 5000 100; divider 0 2500 4000 2500; divider 4400 0 4400 5000"
  expect outcome(lines, 500 * millimetre) == (4, [])
}

test "a divider that ends between two walls is joined to both" {
  partition = "wall 4000 0 4000 2000 100; wall 4000 2016 4000 5000 100"
  expect outcome("{partition}; divider 0 2007 4000 2007") == (3, ["7", "9"])
  expect outcome("{partition}; divider 900 2007 4000 2007") == (2, ["7", "9"])
}

test "a stray divider has no gaps listed, but for those that separate two spaces" {
  expect outcome("divider 3000 0 3000 5000; divider 3005 900 4000 900") == (2, [])
  broken = "divider 3000 0 3000 1997; divider 3000 2004 3000 5000"
  expect outcome("{broken}; divider 2000 2000 4000 2000") == (2, ["3", "4"])
}

test "the slit behind a divider that's out of true takes no wall from its room" {
  printed = listing("{hall}; divider 150 150 3150 155; divider 3150 155 3150 5000")
  expect printed[0] == "(unlabeled space) (150, 150) 14.10 17.49 0.00"
}

test "no wall is lengthened or mitred for a divider" {
  stub = "{hall}; wall 3000 0 3000 2000 400"
  expect listing("{stub}; divider 3000 2300 3000 5000", 400 * millimetre)[..2]
    == listing("{stub}; divider 3000 2000 3000 5000", 400 * millimetre)
  expect listing("{stub}; divider 3000 2000 5000 2000")[..1] == listing(stub)
}

const across = "divider 0 3000 8000 3000"
const stem = "wall 4000 0 4000 2995 100"
const at_centre: List<Text> = ["5 mm at (4000, 2997.5)"]

test "a gap at a divider's side is closed only if it's within the tolerance" {
  kind = each("wall", "opening")
  expect placed("{across}; {kind} 4000 0 4000 2990 100") == (3, ["10 mm at (4000, 2995)"])
  expect placed("{across}; {kind} 4000 0 4000 2989.999 100") == (2, [])
  expect placed("{across}; {kind} 4000 0 4000 2999.998 100") == (3, [])
  expect placed("{across}; {stem}", each(5, 1000) * millimetre) == (3, at_centre)
}

test "a slanted wall's gap to a divider's side is closed from its nearer corner" {
  expect placed("{across}; wall 1776.25 0 4000 2965 100") == (3, ["5 mm at (3960, 2997.5)"])
}

test "a wall between two dividers is joined to both" {
  expect outcome("{across}; divider 0 1000 8000 1000; wall 4000 1007 4000 2995 100")
    == (4, ["7", "5"])
}

test "a wall that overshoots a divider has no gap" {
  expect placed("{across}; wall 4000 0 4000 3005 100", each(10, 1000) * millimetre) == (3, [])
}

test "an end that meets something else has no gap to a divider's side" {
  expect placed("{across}; {stem}; wall 4000 2935 5000 2935 100") == (2, [])
  expect placed("{across}; {stem}; wall 4000 2934 5000 2934 100") == (3, at_centre)
  expect placed("{across}; {stem}; divider 4050 2988 8000 1000") == (3, [])
}

test "a gap that's as near to a divider's end is closed from there" {
  x = each(3950, 4030, 4050)
  expect placed("{stem}; divider 0 3000 {x} 3000") == (2, ["5 mm at ({x}, 2997.5)"])
  expect placed("{stem}; {across}; divider {x} 3000 {x} 5000") == (4, ["5 mm at ({x}, 2997.5)"])
}

test "a gap at a side is listed once, if the divider stops just past it or is drawn twice" {
  expect placed("{stem}; divider 0 3000 {each(4055, 4300)} 3000", each(10, 400) * millimetre)
    == (2, at_centre)
  expect placed("{stem}; divider 0 3000 5000 3000; divider 3000 3000 8000 3000") == (3, at_centre)
}

test "leaves that stop together have one gap if they touch, and otherwise one each" {
  expect placed(
    "{across}; {stem}; {each("opening 4000 2000 4000 2995", "wall 4100 0 4100 2995 100")}"
  ) == (3, at_centre)
  expect outcome("{across}; {stem}; wall 4150 0 4150 2995 100") == (3, ["5", "5"])
}

test "a gap at the side of a divider that divides nothing isn't listed" {
  expect listing("{hall}; {stem}; divider 3000 3000 5000 3000")
    == listing("{hall}; {stem}") + ["Ignored a divider at (4000, 3000), which divides nothing"]
}

test "a wall at any slant is joined to a divider's side just if it's within the tolerance" (
  seed: Int,
) {
  var rng = random.new(seed)
  placement = Placement { angle: 360 * rng.float() }
  corners = [(0, 0), (8000, 0), (8000, 6000), (0, 6000)].map(at => placement.point(at))
  (lean, thickness) = (rng.below(2) * rng.between(-3000, 3000), rng.between(50, 400))
  leaning = Segment { from: placement.point((4000 + lean, 0)), to: placement.point((4000, 3000)) }

  // The nearer corner of the wall's end is this far north of its centre.
  rise = F64(thickness * lean.abs()) / 2 / vec2(F64(lean), 3000.0).length()
  level = 3000 + geometry.rounded(rise) + rng.between(1, 300)
  width = geometry.rounded((F64(level - 3000) - rise) * F64(millimetre))
  floor = Floor {
    name: "G",
    walls: (sides(corners) + [leaning]).map(line => Wall {
      line,
      thickness: thickness * millimetre,
    }),
    dividers: [Segment { from: placement.point((0, level)), to: placement.point((8000, level)) }],
  }

  open = Schedule.of(floor, width - blur)
  expect open.rows.size == 2 and open.divider_gaps.is_empty()

  closed = Schedule.of(floor, width + blur)
  expect closed.rows.size == 3 and closed.divider_gaps.size == 1
  gap = closed.divider_gaps[0]
  expect (gap.width - width).abs() < blur
  if lean == 0 {
    expect leaning.projection(gap.at).vector_to(gap.at).length() < F64(blur)
  }
}
