#!/bin/sh
# Measures a slanted floor that dividers cut into 10,000 desks, each 4 m by 3 m. Every short divider
# stops 5 mm before the next long one, and each desk along the south wall has a window.
set -eu

awk 'function at(x, y) { return sprintf("%.1f %.1f", 0.8 * x - 0.6 * y, 0.6 * x + 0.8 * y) }
BEGIN {
  print "floor Ground"
  print "wall", at(-100, -100), at(-100, 300100), 200
  print "wall", at(-100, 300100), at(400100, 300100), 200
  print "wall", at(400100, 300100), at(400100, -100), 200
  for (i = 0; i < 100; i++) {
    print "wall", at(4000 * i, -100), at(4000 * i + 1000, -100), 200
    print "opening", at(4000 * i + 1000, -100), at(4000 * i + 4000, -100)
    if (i > 0) print "divider", at(0, 3000 * i), at(401000, 3000 * i)
    for (j = 0; j < 100; j++) {
      if (i > 0) print "divider", at(4000 * i, 3000 * j), at(4000 * i, 3000 * j + 2995)
      print "room", at(4000 * i + 2000, 3000 * j + 1500), "Desk"
    }
  }
}' | "$PROGRAM" --loose-ends > out

[ "$(grep -c '^Desk .* 12\.00  *12\.00 ' out)" = 9604 ]
[ "$(grep -c '^Desk .* 12\.00  *12\.60 ' out)" = 196 ]
[ "$(grep -c '^Desk .* 12\.00  *12\.80 ' out)" = 196 ]
[ "$(grep -c '^Desk .* 12\.00  *13\.44 ' out)" = 4 ]
[ "$(grep -c '^Closed a gap of 5 mm' out)" = 9900 ]
[ "$(grep -c '^Opening of 3000 mm .* 200 mm thick' out)" = 100 ]
[ "$(grep -c '^Loose end' out)" = 99 ]
grep -qxF 'Outline 120280.16 m² = 120280.16 gross + 0.00 voids' out
