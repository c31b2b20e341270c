# Floor plan area scheduler

This command turns a floor plan into an area schedule, which is the table that an architect uses to
report the size of each room. You give it a text file of walls and room labels. It works out the
rooms on each floor, and prints their net and gross areas.

The drawing needn't be tidy. Walls may cross, overlap, run at any angle or stop just short of
meeting. You can also mark doors and windows, divide open-plan rooms, and mark a courtyard as
outside.

## Measuring a plan

This plan, examples/lodge.plan, has two rooms and a stair opening:

```
floor Ground
# Four outside walls and a partition, each by its centre line and thickness, in millimetres.
wall 0 0 8000 0 200
wall 8000 0 8000 5000 200
wall 8000 5000 0 5000 200
wall 0 5000 0 0 200
wall 3000 0 3000 5000 100
# A label anywhere in each room, and a stair opening by two opposite corners.
room 1500 2500 Kitchen
room 5000 2500 Living room
void 6000 1000 7000 3000
```

Build the program, and give it the plan:

    stet build
    tmp/main examples/lodge.plan

```
Floor: Ground
Room         At (mm)       Net m²  Gross m²  Voids m²
Kitchen      (1500, 2500)   13.68     16.12      0.00
Living room  (5000, 2500)   21.28     24.52      2.00
Total                       34.96     40.64      2.00
Outline 42.64 m² = 40.64 gross + 2.00 voids
```

A room's net area is the floor inside its walls, and its gross area adds its share of those walls.
The stair opening is a void, so it's taken from both. The last line shows that the gross areas and
the voids add up to all that's within the building's outline.

The program closes any gap in the walls that's within a tolerance, and says where it was. The
tolerance is 10 mm unless you set it. A wider gap stays open, and a room that it leaves unenclosed
is flagged instead of being given an area. The study in examples/cottage.plan has a 40 mm gap, so
the first of these commands flags it, and the second measures it:

    tmp/main examples/cottage.plan
    tmp/main --tolerance 40 examples/cottage.plan

With no file, the program reads standard input. It exits with 0 if every room has an area, 1 if some
room is flagged, 2 if the plan or an option can't be used, and 3 if the output couldn't be written.

## The plan file

Lengths are in millimetres, and are read to the nearest 0.001. Blank lines and lines that start with
`#` are skipped. A line ends in LF, CR LF or a bare CR, in any mix.

| Line | Meaning |
|-|-|
| `floor NAME` | The lines that follow are on this floor. |
| `wall X1 Y1 X2 Y2 THICKNESS` | A wall, by its centre line. |
| `opening X1 Y1 X2 Y2 [THICKNESS]` | A door or a window of any width, along its wall's centre line. |
| `divider X1 Y1 X2 Y2` | A line of no thickness that splits an enclosed space. |
| `room X Y NAME` | A label, anywhere on the room's floor. |
| `void X1 Y1 X2 Y2 ...` | A stair opening or a shaft: a polygon, or a rectangle by two opposite corners. |
| `outside X Y` | The space at this point is open air, such as a courtyard or a light well. |

## How it measures

- **Net area** is the floor inside a room's wall faces. **Gross area** runs to the centre lines of
  shared walls, and to the far faces of outside walls. Voids are taken from both.
- **The outline** goes around the enclosed spaces and their walls. A marked courtyard, a garden wall
  or a wall drawn past a corner isn't part of it. Each area is rounded on its own and the totals add
  the printed figures, so any difference from the outline is shown as rounding.
- **Corners** are mitred. Walls that overlap or stand back to back are the leaves of one wall, which
  is split down the middle of the whole. Draw a curve as short walls that meet exactly, end to end.
- **A cavity** is an unlabeled space that's on average 105 mm wide or less, and counts as wall. Both
  leaves and the cavity count whole beside an enclosed space, and are garden wall beyond it. A cavity
  has to be closed all round, so give such a garden wall a wall across its far end. If you leave that
  open, the building's own cavity is open air too, and its whole outer leaf is left out of the gross
  area. Only `--loose-ends` gives a hint.
- **A gap** is the clear distance between walls' faces, so a partition drawn up to a face has none.
  One within the tolerance is closed by lengthening the walls, or by a line of no thickness if they
  don't point at each other. A tolerance as wide as a door closes doorways, and may close a passage
  that's no wider, so mark doors as openings instead.
- **A room is flagged,** with no area, if it's open to the outside, if it's open to another labeled
  room, or if its label is inside a wall or on a divider that separates two spaces.
- **Other enclosed spaces** are listed too, so that the floor adds up: `(unlabeled space)` has no
  label, and `(undivided space)` has several.

## Doors, windows and open-plan rooms

examples/flat.plan has all three. Their notes follow a floor's others, and don't change the exit
code. An opening or a divider is placed by its midpoint, and a repeated line counts once.

**An opening** is measured exactly as a wall on its line would be, so a threshold isn't net floor.
With no thickness, it takes that of the thinnest wall that it continues: a drawn wall within 15
degrees of parallel, whose centre line comes within the tolerance of either of its ends. If there's
no such wall, it counts for nothing.

    Opening of 950 mm at (4975, 0), 300 mm thick
    Ignored an opening at (3500, 150), which continues no wall

In a wall of two leaves, mark one opening in each leaf, or one with the wall's whole thickness along
the middle of the whole wall. If a leaf is left unmarked, the cavity is open there, and isn't wall.

**A divider** splits an enclosed space into parts, each with its own labels and voids. The walls in
the space's gross area are shared among them, each point to the nearest floor. Dividers may meet,
cross and overshoot, and a gap within the tolerance at a divider's end is closed and reported. So is
one to a divider's side from the end of a wall or opening that meets nothing else. Dividers
enclose nothing, so a room that's open to the outside stays flagged. An unlabeled part that's as
thin as a cavity, 105 mm on average, joins the part with which it shares the most divider, or on a
tie the first in the table. A divider that ends up separating no two spaces gets a note:

    Ignored a divider at (3150, 2171), which divides nothing

**`--loose-ends`** shows what's still to be marked. It lists each end of a wall, an opening or a
divider that has no other within the tolerance of any part of its square end. Walls that run
alongside it and go no further don't count, so two leaves that stop together are both loose.

    grep -v '^opening 2800' examples/flat.plan | tmp/main --loose-ends

With a window left out like that, the notes end with its two sides:

    Loose end at (1300, 8000)
    Loose end at (2800, 8000)

## Courtyards

A courtyard is an enclosed space like any other until you mark it. `outside X Y` makes the space at
that point open air, on that floor, as in examples/courtyard.plan. It then has no row, and isn't in
the outline or the totals. The walls around it are outside walls, and are counted whole. A wall that
only stands in it is a garden wall, and any part of a void that lies in it is ignored, with a note.

A mark opens the whole space, as far as its walls and openings. A divider doesn't stop it, and a
label in it is flagged as open to the outside, so take a courtyard's own label out.

Each mark is listed once, after the floor's other notes and before its loose ends. One that's beyond
the building changes nothing, and nor does one in a wall or a cavity:

    Outside at (6000, 5000)
    Ignored an outside mark at (50, 5000), which is inside a wall

## Limits

Three bugs are known:

- Where a divider meets a wall at a rough joint, some wall can go to the wrong room. With 600 mm
  walls, that has moved 0.17 m² of gross area.
- A gap to a divider's side can stay open, and not be listed, if a slanted wall's last piece is
  shorter than the tolerance.
- Two leaves that stop together, but converge by a millimetre, may be neither listed as loose nor
  joined to a divider's side.

The program has these other limits:

- Lengthening walls that touch at a shallow angle can take floor, and that isn't reported. A 600 mm
  wall that a 100 mm one leaves at 17 degrees grows by 1 m, which takes 0.5 m².
- A plan may need a higher tolerance than any width that's listed, since gaps that one repair closes
  are listed once, with the narrowest width.
- A stray millimetre of wall can move an area, since it counts at its full thickness.
- Dozens of near copies of one wall are slow to measure, and so is a tight curve in dozens of pieces
  that don't meet exactly. Such a curve may also be out by about 0.02 m².
- Where a garden wall of two leaves starts right at a corner or an opening's end, and the walls there
  are rough or differ in thickness, that corner may be out by a few hundredths of a square metre.
- A corner of two walls that's just short of a divider's side isn't joined to it, and isn't listed
  as loose.
- Where one slanted divider is drawn along another, rounding may leave the shorter one ignored.

## What's proved, and what's tested

The program cuts a floor into tiles, each of which is all floor, all wall or all void. The proofs
cover what's done with those tiles. Reading the plan and all of the geometry are only tested: where
the outline runs, what covers each tile, which space a tile or a label is in, and whose share a wall
is. So a schedule can add up and still be wrong, as it is in some of the limits above.

These are proved for every run that finishes:

- **The areas add up.** Before rounding, a floor's gross areas plus its voids equal the area within
  its outline. No tile is dropped or counted twice, even under several voids, and no net area is
  more than its gross. On a floor with a courtyard, or a garden wall of two leaves, the two halves of
  each outside wall are measured separately, and it's only tested that they meet.
- **A space's net area is its tiles that no wall or void covers,** on a floor with no dividers.
- **Outside marks leave other rooms' net areas alone.** This is proved on a floor with no dividers,
  for an enclosed room that has a label, and has no mark in it or in its walls. Other cases are only
  tested, and so is what a mark does to its own space.
- **Dividers only share out what's there.** Before rounding, they don't change a floor's outline, or
  its total net, gross or void area. But once a floor has a divider, how much each room gets is only
  tested, even for a room that no divider crosses.
- **Each label gets one area or one flag, and never both.** It gets the area of its space if it's
  alone there. It's flagged if it's found in the open, in a wall, on a divider or with another label.
- **No gap that's listed as closed is wider than your tolerance,** as the program measured it. The
  rest of the rule is only tested: that every gap within the tolerance is really closed, that you're
  told about it, and that wider ones stay open.
- **An opening with a thickness is measured as one of the walls.** One without is either measured as
  a wall on its line, or ignored. Which of those, and how thick it is, are only tested.
- **Reordering a floor's walls, openings, dividers and outside marks doesn't change its schedule.**
  Reversing lines, and reordering labels and voids, are only tested.
- **Each floor's table is printed,** unless the plan is refused or the output can't be written. It
  has a line of figures for each space, a line of dashes for each flag, and no others but its
  headings and total. Rounding moves a space's figure by at most 0.005 m². The exit code is 1 if
  there's a flag, and otherwise 0. The totals, the lines under the table, the wording of a flag, and
  turning the figures and the table into text are only tested.

Everything else is only tested. Some tests are plans whose areas were worked out by hand. Others
generate plans, and compare the program's areas with those of slow, simple models, or with the same
plan drawn more neatly or in another order. Most areas have to agree to far less than the 0.01 m²
that's printed. Looser limits apply where a plan is rounded to whole millimetres (0.02 m²), and to
how the wall at a junction is shared among its rooms. The models use none of the program's geometry,
except that some tests of gaps take the walls' rectangles and mitres from it. Two floors of 10,000
rooms test it at size.

Overflow and indexes are checked at run time. To run the proofs and then the tests:

    stet prove --thorough
    stet test --thorough --scripts
