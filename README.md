# Floor plan area scheduler

A command that rebuilds rooms from drawn wall segments, and prints their net and gross areas. Walls
may cross, overlap, run at any angle or stop just short of meeting. You can mark doors and windows,
divide open-plan rooms, and mark a courtyard as outside.

    stet build
    tmp/main examples/cottage.plan

```
Floor: Ground
Room               At (mm)       Net m²  Gross m²  Voids m²
Hall               (3000, 1000)    6.66      8.17      0.00
Kitchen            (2500, 4000)   18.24     21.37      0.00
Living room        (7000, 3000)   20.66     24.88      0.00
(unlabeled space)  (150, 150)      1.80      2.90      0.00
Total                             47.36     57.32      0.00
Outline 57.33 m² = 57.32 gross + 0.00 voids + 0.01 rounding
Closed a gap of 8 mm at (5050, 5846)

Floor: First
Room     At (mm)       Net m²  Gross m²  Voids m²
Bedroom  (7000, 3000)   20.66     25.09      0.00
Landing  (1000, 1000)    6.12      8.81      2.52
Study    (2500, 4000)       -         -         -  NOT ENCLOSED: open to the outside
Total                   26.78     33.90      2.52
Outline 36.42 m² = 33.90 gross + 2.52 voids
Any wall beside a room that's open to the outside is counted as an outside wall

All floors: 74.14 m² net, 91.22 m² gross, 2.52 m² voids
```

The study has a 40 mm gap, and the tolerance is 10 mm unless you set it. This closes the gap, and
says where it was:

    tmp/main --tolerance 40 examples/cottage.plan

With no file, it reads standard input. It exits with 0 if every room has an area, 1 if some room is
flagged, 2 if the plan or an option can't be used, and 3 if the output couldn't be written.

## The plan file

Lengths are in millimetres, and are read to the nearest 0.001. Blank lines and lines that start with
`#` are skipped. A line ends in LF, CR LF or a bare CR, in any mix.

| Line | Meaning |
|-|-|
| `floor NAME` | The lines that follow are on this floor. |
| `wall X1 Y1 X2 Y2 THICKNESS` | A wall, by its centre line. |
| `opening X1 Y1 X2 Y2 [THICKNESS]` | A door or a window of any width, along its wall's centre line. |
| `divider X1 Y1 X2 Y2` | A line of no thickness that splits an enclosed space. |
| `room X Y NAME` | A label, anywhere on the room's floor. |
| `void X1 Y1 X2 Y2 ...` | A stair opening or a shaft: a polygon, or a rectangle by two opposite corners. |
| `outside X Y` | The space at this point is open air, such as a courtyard or a light well. |

## How it measures

- **Net area** is the floor inside a room's wall faces. **Gross area** runs to the centre lines of
  shared walls, and to the far faces of outside walls. Voids are taken from both.
- **The outline** goes around the enclosed spaces and their walls. A marked courtyard, a garden wall
  or a wall drawn past a corner isn't part of it. Each area is rounded on its own and the totals add
  the printed figures, so any difference from the outline is shown as rounding.
- **Corners** are mitred. Walls that overlap or stand back to back are one wall, which is split down
  the middle of the whole. Draw a curve as short walls that meet exactly, end to end.
- **A cavity** is an unlabeled space that's on average 105 mm wide or less, and counts as wall. Both
  leaves and the cavity count whole beside an enclosed space, and are garden wall beyond it. A cavity
  has to be closed all round, so give such a garden wall a wall across its far end. If you leave that
  open, the building's own cavity is open air too, and its whole outer leaf is left out of the gross
  area. Only `--loose-ends` gives a hint.
- **A gap** is the clear distance between walls' faces, so a partition drawn up to a face has none.
  One within the tolerance is closed by lengthening the walls, or by a line of no thickness if they
  don't point at each other. A tolerance as wide as a door closes doorways, and may close a passage
  that's no wider, so mark doors as openings instead.
- **A room is flagged,** with no area, if it's open to the outside, if it's open to another labeled
  room, or if its label is inside a wall or on a divider that separates two spaces.
- **Other enclosed spaces** are listed too, so that the floor adds up: `(unlabeled space)` has no
  label, and `(undivided space)` has several.

## Doors, windows and open-plan rooms

examples/flat.plan has all three. Their notes follow a floor's others, and don't change the exit
code. An opening or a divider is placed by its midpoint, and a repeated line counts once.

**An opening** is measured exactly as a wall on its line would be, so a threshold isn't net floor.
With no thickness, it takes that of the thinnest wall that it continues: a drawn wall within 15
degrees of parallel, whose centre line comes within the tolerance of either of its ends. If there's
no such wall, it counts for nothing.

    Opening of 950 mm at (4975, 0), 300 mm thick
    Ignored an opening at (3500, 150), which continues no wall

In a wall of two leaves, mark one opening in each leaf, or one with the wall's whole thickness along
the middle of the whole wall. If a leaf is left unmarked, the cavity is open there, and isn't wall.

**A divider** splits an enclosed space into parts, each with its own labels and voids. The walls in
the space's gross area are shared among them, each point to the nearest floor. Dividers may meet,
cross and overshoot, and a gap within the tolerance at a divider's end is closed and reported. So is
one to a divider's side from the end of a wall or opening that meets nothing else. Dividers
enclose nothing, so a room that's open to the outside stays flagged. An unlabeled part that's as
thin as a cavity, 105 mm on average, joins the part with which it shares the most divider, or on a
tie the first in the table. A divider that ends up separating no two spaces gets a note:

    Ignored a divider at (3150, 2171), which divides nothing

**`--loose-ends`** shows what's still to be marked. It lists each end of a wall, an opening or a
divider that has no other within the tolerance of any part of its square end. Walls that run
alongside it and go no further don't count, so two leaves that stop together are both loose.

    grep -v '^opening 2800' examples/flat.plan | tmp/main --loose-ends

With a window left out like that, the notes end with its two sides:

    Loose end at (1300, 8000)
    Loose end at (2800, 8000)

## Courtyards

A courtyard is an enclosed space like any other until you mark it. `outside X Y` makes the space at
that point open air, on that floor, as in examples/courtyard.plan. It then has no row, and isn't in
the outline or the totals. The walls around it are outside walls, and are counted whole. A wall that
only stands in it is a garden wall, and any part of a void that lies in it is ignored, with a note.

A mark opens the whole space, as far as its walls and openings. A divider doesn't stop it, and a
label in it is flagged as open to the outside, so take a courtyard's own label out.

Each mark is listed once, after the floor's other notes and before its loose ends. One that's beyond
the building changes nothing, and nor does one in a wall or a cavity:

    Outside at (6000, 5000)
    Ignored an outside mark at (50, 5000), which is inside a wall

## Limits

- Lengthening walls that touch at a shallow angle can take floor, and that isn't reported. A 600 mm
  wall that a 100 mm one leaves at 17 degrees grows by 1 m, which takes 0.5 m².
- A plan may need a higher tolerance than any width that's listed, since gaps that one repair closes
  are listed once, with the narrowest width.
- A stray millimetre of wall can move an area, since it counts at its full thickness.
- Dozens of near copies of one wall are slow to measure, and so is a tight curve in dozens of pieces
  that don't meet exactly. Such a curve may also be out by about 0.02 m².
- Where a garden wall of two leaves starts right at a corner or an opening's end, and the walls there
  are rough or differ in thickness, that corner may be out by a few hundredths of a square metre.
- A corner of two walls that's just short of a divider's side isn't joined to it, and isn't listed
  as loose.
- Where one slanted divider is drawn along another, rounding may leave the shorter one ignored.

## What's proved, and what's tested

The program cuts a floor into tiles, each of which is all floor, all wall or all void. The proofs
cover what's done with those tiles. Reading the plan and all of the geometry are only tested: where
the outline runs, what covers each tile, which space a tile or a label is in, and whose share a wall
is. So a schedule can add up and still be wrong, as in the cases in REVIEWS.md.

Proved, for every run that finishes:

- **The areas add up.** Before rounding, a floor's gross areas plus its voids equal the area within
  its outline. No tile is dropped or counted twice, even under several voids, and no net area is
  more than its gross. On a floor with a courtyard, or a garden wall of two leaves, the two halves of
  each outside wall are measured separately, and it's only tested that they meet.
- **A space's net area is its tiles that no wall or void covers,** on a floor with no dividers.
- **Outside marks leave other rooms' net areas alone.** This is proved on a floor with no dividers,
  for an enclosed room that has a label, and has no mark in it or in its walls. Other cases are only
  tested, and so is what a mark does to its own space.
- **Dividers only share out what's there.** Before rounding, they don't change a floor's outline, or
  its total net, gross or void area. But once a floor has a divider, how much each room gets is only
  tested, even for a room that no divider crosses.
- **Each label gets one area or one flag, and never both.** It gets the area of its space if it's
  alone there. It's flagged if it's found in the open, in a wall, on a divider or with another label.
- **No gap that's listed as closed is wider than your tolerance,** as the program measured it. The
  rest of the rule is only tested: that every gap within the tolerance is really closed, that you're
  told about it, and that wider ones stay open.
- **An opening with a thickness is measured as one of the walls.** One without is either measured as
  a wall on its line, or ignored. Which of those, and how thick it is, are only tested.
- **Reordering a floor's walls, openings, dividers and outside marks doesn't change its schedule.**
  Reversing lines, and reordering labels and voids, are only tested.
- **Each floor's table is printed,** unless the plan is refused or the output can't be written. It
  has a line of figures for each space, a line of dashes for each flag, and no others but its
  headings and total. Rounding moves a space's figure by at most 0.005 m². The exit code is 1 if
  there's a flag, and otherwise 0. The totals, the lines under the table, the wording of a flag, and
  turning the figures and the table into text are only tested.

The tests have hand-worked cases and two floors of 10,000 rooms, one walled and one open-plan, and
they time curves of 48 pieces. They also generate plans, and compare the results with models that
don't use the program's geometry:

| Plans | What has to agree |
|-|-|
| Right angles, tidy, turned, in pieces or rough at their junctions | Net, gross, voids and outline, to 50 mm² |
| Right angles, turned, with dividers that meet, cross, overshoot or stop short | The same, to 100 mm², and each part's gross to 2,600 mm² |
| Slanted walls, with voids that overlap, are concave or cross themselves | Net, gross, voids and outline, to 100 mm² |
| Walls in two or three leaves, and rooms that each have their own walls | The same, but where leaves run into a junction, gross only to within that junction's area |
| Breaks 0.003 mm either side of a tolerance of up to 400 mm | The same, and which breaks are reported |
| Rough rings of walls, scribbles, and gaps beside lengthened walls | The least tolerance that encloses the room, to 0.003 mm |
| Rooms with an outer leaf, turned and rounded to whole millimetres | Net and gross, to 0.02 m² |
| Tidy, divided or slanted plans with courtyards | As for the same plans without them |
| Lined corners, and 100 mm cavities that branch, turned and rounded | Net and gross, to within what the rounding moves |
| Walls of two leaves that run on for up to 40 m, turned and rounded | Gross, as for a solid wall, to 0.001 m², or 0.014 m² in whole millimetres |
| Rounded corners of up to 12 pieces, jutting out and in | Net and gross, as for their mitred pieces, to 200 mm² |

The models let an outside corner go to any of the rooms that meet there. Where a ring has other
walls near its gaps, in a scribble, and beside lengthened walls, the model takes the drawn walls'
rectangles and mitres from the program.

Other tests compare an untidy plan with the same one drawn neatly, to 0.005 m²: a wall 1 mm off
another, a leaf that's out of true, and corners whose walls overlap, break and overshoot. A
scribble in a marked courtyard is compared with the same one in the open: net areas and totals to
100 mm², and each room's gross and voids to 2,500 mm².

Overflow and indexes are checked at run time.
