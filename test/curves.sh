#!/bin/sh
# Measures curves that are drawn in many short pieces. Each takes well under a second, and the limit
# leaves room for a slow machine.
set -eu

# Prints an arc of walls in whole millimetres: X Y RADIUS FROM TO PIECES THICKNESS, with the angles
# in quarter turns.
arc() {
  awk -v x="$1" -v y="$2" -v r="$3" -v from="$4" -v to="$5" -v n="$6" -v thickness="$7" '
  function at(i) {
    angle = atan2(1, 0) * (from + (to - from) * i / n)
    return sprintf("%.0f %.0f", x + r * cos(angle), y + r * sin(angle))
  }
  BEGIN { for (i = 0; i < n; i++) print "wall", at(i), at(i + 1), thickness }'
}

measure() { { echo 'floor G'; echo 'room 1000 1000 A'; cat; } | timeout 5 "$PROGRAM" > out; }

square='wall 0 0 6000 0 200
wall 6000 0 6000 6000 200
wall 6000 6000 0 6000 200
wall 0 6000 0 0 200'

# A solid round column.
{ echo "$square"; arc 3000 3000 150 0 4 48 300; } | measure
diff - out <<'END'
Floor: G
Room   At (mm)       Net m²  Gross m²  Voids m²
A      (1000, 1000)   33.36     38.44      0.00
Total                 33.36     38.44      0.00
Outline 38.44 m² = 38.44 gross + 0.00 voids
END

# Four rounded corners, in as many pieces each.
{
  echo 'wall 150 0 4850 0 300'; arc 4850 150 150 -1 0 48 300
  echo 'wall 5000 150 5000 3850 300'; arc 4850 3850 150 0 1 48 300
  echo 'wall 4850 4000 150 4000 300'; arc 150 3850 150 1 2 48 300
  echo 'wall 0 3850 0 150 300'; arc 150 150 150 2 3 48 300
} | measure
grep -qxF 'A      (1000, 1000)   17.39     22.71      0.00' out
