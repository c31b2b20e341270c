import ./helpers/drawing { walls }

test "walls make a corner from about 14.5 degrees, though they're still within 15" {
  // These are at 14.47, 14.48, 14.99 and 15.01 degrees.
  (rise, is_corner, is_within) = each(
    ("258.1", false, true),
    ("258.3", true, true),
    ("267.8", true, true),
    ("268.1", true, false),
  )
  drawn = walls("0 0 1000 0 100; 0 0 1000 {rise} 100")
  expect make_no_corner(drawn[0], drawn[1]) == not is_corner
  expect drawn[0].line.is_within_15_degrees_of(drawn[1].line) == is_within
}
