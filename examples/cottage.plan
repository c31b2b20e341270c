# Lengths are in millimetres. A wall is its centre line and then its thickness.
floor Ground
wall 0 0 9000 0 300
wall 9000 0 9000 4500 300
wall 9000 4500 7500 6000 300
wall 7500 6000 0 6000 300
wall 0 6000 0 0 300
# This partition stops 8 mm short of the north wall's face.
wall 5000 0 5000 5842 100
wall 0 2000 5000 2000 100
wall 1200 0 1200 2000 100
room 7000 3000 Living room
room 2500 4000 Kitchen
room 3000 1000 Hall

floor First
wall 0 0 9000 0 300
wall 9000 0 9000 4500 300
wall 9000 4500 7500 6000 300
wall 7500 6000 0 6000 300
# This wall stops 40 mm short of the north wall's face.
wall 0 0 0 5810 300
wall 5000 0 5000 6000 100
wall 0 2000 5000 2000 100
room 7000 3000 Bedroom
room 2500 4000 Study
room 1000 1000 Landing
# The stair opening, and a shaft that overlaps it.
void 2000 150 4500 1050
void 4300 150 4950 750
