#!/bin/sh
# Measures a slanted floor of 10,000 rooms, each 4 m by 3 m, where every partition stops 5 mm short
# of a wall's face. It does so in both orders, and the schedules have to be the same.
set -eu

awk 'function at(x, y) { return sprintf("%.1f %.1f", 0.8 * x - 0.6 * y, 0.6 * x + 0.8 * y) }
BEGIN {
  for (i = 0; i <= 100; i++) {
    print "wall", at(0, 3000 * i), at(400000, 3000 * i), 200
    for (j = 0; j < 100; j++) {
      print "wall", at(4000 * i, 3000 * j + 105), at(4000 * i, 3000 * j + 3000), 200
      if (i < 100) print "room", at(4000 * i + 2000, 3000 * j + 1500), "Office"
    }
  }
}' > lines

{ echo 'floor Ground'; cat lines; } | "$PROGRAM" > forward
{ echo 'floor Ground'; sort -r lines; } | "$PROGRAM" > backward
cmp forward backward

[ "$(grep -c '^Office .* 10\.64 ' forward)" = 10000 ]
[ "$(grep -c '^Closed a gap of 5 mm' forward)" = 10100 ]
grep -qxF 'Outline 120140.04 m² = 120140.04 gross + 0.00 voids' forward

# Every other room of every other row, away from the edge, becomes a light well.
awk 'BEGIN {
  for (x = 6000; x < 396000; x += 8000)
    for (y = 4500; y < 297000; y += 6000)
      printf "outside %.1f %.1f\n", 0.8 * x - 0.6 * y, 0.6 * x + 0.8 * y
}' > marks

{ echo 'floor Ground'; grep '^wall' lines; cat marks; } | "$PROGRAM" > marked
[ "$(grep -c '^Outside at' marked)" = 2401 ]
[ "$(grep -c '^(unlabeled space) .* 10\.64 ' marked)" = 7599 ]
grep -qxF 'Outline 94593.40 m² = 94593.40 gross + 0.00 voids' marked
