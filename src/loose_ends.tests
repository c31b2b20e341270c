import ./helpers/drawing { floor_from }
import ./helpers/measuring { usual_tolerance }
import ./helpers/samples { hall }
import ./units { point_text }

// Returns the loose ends when these lines are added to the hall.
fn loose(lines: Str, tolerance: Int = usual_tolerance) -> Text {
  floor = floor_from("{hall}; {lines}")
  find(floor, tolerance).map(point => point_text(point)).join(" ")
}

const stub = "wall 3000 0 3000 2000 200"

test "an end is loose unless something comes within the tolerance" {
  (kind, thickness) = each(("wall", "100"), ("opening", "100"), ("divider", ""))
  expect loose("{kind} 3000 160 3000 5160 {thickness}") == ""
  expect loose("{kind} 3000 5161 3000 160.001 {thickness}") == "(3000, 160.001) (3000, 5161)"
}

test "a wall's end is met at any part of its square end, but not along its side" {
  expect loose("{stub}; divider 3110 2000 8000 2000") == ""
  expect loose("{stub}; divider 3100 1989 8000 1989") == "(3000, 2000)"
}

test "leaves that stop together are both loose, and otherwise just the longer one is" {
  expect loose("{stub}; wall 3150 2000 3150 0 100") == "(3000, 2000) (3150, 2000)"
  expect loose("{stub}; wall 3150 2005 3150 0 100") == "(3150, 2005)"
}

test "a line that's repeated or drawn over doesn't meet itself, and is listed once" {
  over = each("wall 3000 2000 3000 0 200", "wall 3000 0 3000 2000 50", "opening 3000 900 3000 2000")
  expect loose("{stub}; {over}") == "(3000, 2000)"
  expect loose("divider 3000 0 3000 2000; divider 3000 2000 3000 0") == "(3000, 2000)"
}

test "a wall that's carried on isn't loose, even by an ignored divider" {
  expect loose("{stub}; {each("opening", "divider")} 3000 2000 3000 3000", 0) == "(3000, 3000)"
}
