# Reviews

Since these were written, bugs 1, 2 and 5 of the first review have been fixed, and bugs 1 to 3 of the
second. The owner has settled the questions: the first review's 1 and 3 as README.md now has them,
and the rest as the program had them.

## 2027-01-07, at fc01251

Tried by hand: cavity walls with doors and terraces, curved walls, columns, courtyards with a
pavilion or piers, labels and marks on a wall's face, repeated voids, odd names and numbers, and the
largest coordinates. Large plans, such as 200 floors or 1,500 columns with dividers, took 11 s at
most.

Generated: 15,000 scribbles with every kind of line, 12,000 buildings compared with themselves
turned and mirrored, and 12,000 walls that stop either side of the tolerance from a divider. None
panicked. In the scribbles, no order of lines changed the output, and no mark changed the net area
of a room that was still measured. No gap to a divider that was wider than the tolerance was closed.

### Bugs, worst first

**1. A 100 mm cavity stops being wall when the building is turned.** This is a 5 m by 4 m room with
two 100 mm leaves, turned by 30 degrees. As drawn, its cavity is just under 100 mm on every side.

    floor G
    wall 0 0 4330.127 2500 100
    wall 4330.127 2500 2330.127 5964.102 100
    wall 2330.127 5964.102 -2000 3464.102 100
    wall -2000 3464.102 0 0 100
    wall -73.205 -273.205 4603.332 2426.795 100
    wall 4603.332 2426.795 2403.332 6237.307 100
    wall 2403.332 6237.307 -2273.205 3537.307 100
    wall -2273.205 3537.307 -73.205 -273.205 100
    room 366.025 1366.025 A

- Right: A has 24.75 gross, and the floor 19.11 net, as when it isn't turned. NOTES.md makes a space
  of "100 mm wide or less" a cavity, and that's a usual width to build.
- Got: A has 20.00 gross. The cavity is an `(unlabeled space)` of 1.88 net and 4.75 gross, so the
  floor has 20.99 net. Exit 0. This happens at 52 of the whole angles from 1 to 89 degrees, and at 36
  with coordinates in whole millimetres.

**2. A room loses its whole outer leaf when its cavity wall runs on around a large terrace.**

    floor G
    wall 0 0 15000 0 100
    wall 15000 0 15000 4000 100
    wall 15000 4000 0 4000 100
    wall 0 4000 0 0 100
    wall -150 -150 15150 -150 100
    wall 15150 -150 15150 4150 100
    wall 15150 4150 -150 4150 100
    wall -150 4150 -150 -150 100
    wall 5000 0 5000 4000 100
    room 1000 1000 Flat
    outside 7000 2000

- Right: Flat's gross and the outline are 5.25 m by 4.4 m, or 23.10, since outside walls count whole
  (rule 2). The program gives that once the cavity is stopped by `wall 5000 0 5000 -150 100` and
  `wall 5000 4000 5000 4150 100`.
- Got: 20.91, which is the inner leaf alone, with no note and exit 0. A long garden wall of two
  leaves does the same with no mark. README.md warns only of the opposite error, which is the first
  question for the owner below.

**3. Where a divider meets a wall at a rough joint, wall goes to the wrong room.**

    floor G
    wall 0 0 3001 2 600
    wall 3004 0 6000 0 600
    wall 6000 0 6000 3000 600
    wall 6000 3000 0 3000 600
    wall 0 3000 0 0 600
    divider 3000 0 3000 3000
    room 1500 1500 A
    room 4500 1500 B

- Right: 11.88 gross each, as with the south wall in one piece. The rooms are mirror images to within
  3 mm, and the gap is reported as closed.
- Got: A has 11.71 and B 12.05, exit 0. With 300 mm walls it's 10.35 and 10.44. Among generated
  buildings whose ends were up to 4 mm out, about 1 in 100 changed by 0.03 to 0.09 m² when turned or
  mirrored. The six that I cut down all had such a joint at a divider.

**4. A gap to a divider's side stays open if a slanted wall's last piece is shorter than the
tolerance.** Run this with `--tolerance 50 --loose-ends`. The two 100 mm walls are one straight line.

    floor G
    wall 0 0 8000 0 300
    wall 8000 0 8000 6000 300
    wall 8000 6000 0 6000 300
    wall 0 6000 0 0 300
    wall 3000 0 4000 3180 100
    wall 4000 3180 4012.579 3220 100
    divider 0 3250 8000 3250
    room 2000 1000 A
    room 6000 1000 B
    room 4000 5000 C

- Right: a gap of 15.001 mm is closed, and A and B have 10.33 and 13.22 net, as with the one line
  `wall 3000 0 4012.579 3220 100`. The end meets nothing else (rule 4), and NOTES.md says that a wall
  that runs alongside and goes no further doesn't count.
- Got: A and B are flagged as open to another room, exit 1. No gap or loose end says where.

**5. A finely drawn curve in whole millimetres is measured with too little wall.** Draw a circle of
radius 5000 as 3,600 equal walls, 300 thick, with their ends rounded to whole millimetres.

- Right: 73.90 net and 83.32 gross, as with 1,000 walls, or with ends to 0.001 mm. Rounding moves no
  end by more than 0.71 mm, which is worth 0.02 m² at most.
- Got: 73.96 net and 83.24 gross, exit 0.

### For the owner to decide

README.md or NOTES.md names each of these, but a user could be hurt by it.

1. **Should a two-leaf wall around a terrace count as building?** In bug 2, with 13000 and 13150 in
   place of 15000 and 15150, Flat has 28.15 gross and not 23.10, with no note. The walls of a
   neighbor that's flagged as open can be added in the same way: 26.43 in the case that I tried.
2. **Should a door that's marked in just the inner leaf drop the whole outer leaf?** A 5 m by 4 m
   room with a 50 mm cavity falls from 23.76 gross to 20.91. Only `--loose-ends` gives a hint.
3. **Should 100 mm cavities that branch still be cavities?** Take two 4 m square rooms with their
   own walls, inside one outer leaf, with every cavity 100 mm wide. Twice the area over the perimeter
   is then just over 100 mm, so the cavity is listed as 2.93 m² of net floor.
4. **Should a room that's open to an unlabeled space get a note?** With a partition 50 mm short, a
   room has 43.33 net, about twice its own, and exit 0.
5. **Should a mark stop at a divider?** An unlabeled veranda leaves the schedule with the courtyard.
   The only sign is that its divider "divides nothing".
6. **Should a courtyard's own label be flagged?** It gives exit 1 for a plan that's complete.
7. **Should a column at a corner count whole?** One that's 400 mm square, drawn as a wall, is cut back
   like an overshoot. Four of them on 200 mm walls give 21.96 gross, where the drawing covers 22.12.
8. **Should a corner that's 5 mm short of a divider's side be joined, or listed?** Its rooms are
   flagged, and nothing says where the gap is.
9. **Should lengthening a wall at a shallow angle be reported?** README.md's case takes about 0.5 m²
   of net area with no note.
10. **Is it all right for near copies to be this slow?** A room drawn 25 times, each within 1 mm,
    took 68 s. Ten copies took 0.4 s.

## 2027-01-07, at 71b9a74

This looked where the review above didn't. The code is the same, so that one's bugs still stand.

Tried by hand: options, pipes, links, a full disk, UTF-16, stray byte order marks, names in other
scripts and with control characters, odd voids, chimneys, linings, ducts, boundary walls, dividers in
doorways, along wall faces and in curves, and loose ends. Timed: turned and rough grids, 120 walls at
one point, 400 round voids, tolerances up to 5 m, and plans drawn in metres by mistake.

Generated, and compared with areas worked out separately: about 55,000 buildings with butt joints,
doors at corners, leaves, cavities and ends up to 2 mm out, 12,000 rooms with stepped or cavity walls
and windows, and 4,000 with jogs, bays, niches and rounded corners. None panicked. Another 4,000 with
no marks printed just what they did before the ticket, and their voids moved no wall between rooms.

### Bugs, worst first

**1. A tight rounded corner gains wall that isn't drawn.** This room's north-east corner has a radius
of 200 mm, in four pieces. Every joint is exact.

    floor G
    wall 0 0 5000 0 400
    wall 5000 0 5000 3800 400
    wall 5000 3800 4985 3877 400
    wall 4985 3877 4941 3941 400
    wall 4941 3941 4877 3985 400
    wall 4877 3985 4800 4000 400
    wall 4800 4000 0 4000 400
    wall 0 4000 0 0 400
    room 2000 2000 A

- Right: 23.72 gross, which is what the mitred walls cover. With a square corner it's 23.76, and
  rounding the corner off can't add to that.
- Got: 23.89, with no note and exit 0.
- With all four corners like that, in six pieces each, it gives 24.59 for 23.62. In three or eight
  pieces it's right to 0.01. It happens with walls of 100 to 400 mm, in four to six pieces, where the
  radius is up to about two thirds of the thickness.
- Where such a corner juts into the room, it takes floor: 12.35 net for 12.59 in an L-shaped room,
  which has 12.56 with a square corner.
- With 300 mm walls and six pieces, the room above has 22.89 gross, but the right 22.76 with
  `--tolerance 0`. So the tolerance changes the area, though no gap is listed as closed (rule 4).

**2. A lined wall loses its whole corner when the building is turned.** This is a 5 m by 4 m room,
turned by 10 degrees and rounded to whole millimetres. Its west wall has a 100 mm lining, and both
stop at the north wall's face.

    floor G
    wall 0 0 4924 868 400
    wall 4924 868 4229 4807 400
    wall 4229 4807 -695 3939 400
    wall 0 0 -660 3742 400
    wall 246 43 -414 3786 100
    room 1622 2317 A

- Right: 5.4 m by 4.4 m, or 23.76 gross, as when it isn't turned, or has no lining. Corners are
  mitred, and a lining inside the room can't change the outline.
- Got: 23.60, with no note and exit 0. The 400 mm square at the north-west corner is outside the
  outline. This happens at 4 of the whole angles from 1 to 89 degrees, and at 7 with 300 mm walls and
  a 50 mm lining.

**3. One round column takes minutes.** Draw a 6 m square room with 200 mm walls. In its middle, draw a
solid 600 mm column as a circle of radius 150, in 48 equal walls that are 300 thick, with their ends
in whole millimetres.

- Right: an answer in a second or so. The plan has 52 walls, and none is a copy of another, which is
  the only slow case that README.md names.
- Got: the right areas after 289 s. It takes 0.1 s in 24 pieces, 9 s in 32 and 17 s in 36. A room with
  300 mm walls, whose four corners have a radius of 150 mm in 32 pieces each, takes 65 s.

**4. Two leaves that stop together aren't loose if they converge by a millimetre or two.** Run this
with `--loose-ends`. A 1 m door is missing from the south wall.

    floor G
    wall 0 1 2000 0 100
    wall 0 -101 2000 -100 100
    wall 3000 0 5000 1 100
    wall 3000 -100 5000 -101 100
    wall 5000 -50 5000 4000 200
    wall 5000 4000 0 4000 200
    wall 0 4000 0 -50 200
    room 1000 1000 A

- Right: loose ends at (2000, -100), (2000, 0), (3000, -100) and (3000, 0), as when the leaves are
  parallel. README.md says that "two leaves that stop together are both loose".
- Got: A is flagged as open to the outside, and no loose end is listed at all. With parallel leaves,
  turned and rounded to whole millimetres, all four ends are listed at only 4 of the 360 whole angles.
  At four others, one side of the door has none.

**5. Such leaves aren't joined to a divider's side either.** Both of these stop 5 mm short of it.

    floor G
    wall 0 0 8000 0 300
    wall 8000 0 8000 6000 300
    wall 8000 6000 0 6000 300
    wall 0 6000 0 0 300
    wall 3949 0 3950 3245 100
    wall 4051 0 4050 3245 100
    divider 0 3250 8000 3250
    room 2000 1000 A
    room 6000 1000 B
    room 4000 5000 C

- Right: the gap is closed and reported, and A and B have about 11.63 net each, as with 3950 and 4050
  in place of 3949 and 4051. NOTES.md says that leaves that touch and stop together have one gap
  between them.
- Got: A and B are flagged as open to another room, exit 1. No gap or loose end says where. The
  parallel leaves fail in the same way when they're turned 45 degrees and rounded to whole
  millimetres.

**6. Two windows at a rough corner lose gross area.** The east window stops 3 mm short of its wall.

    floor G
    wall 0 0 5000 0 400
    wall 0 0 0 4000 400
    wall 5000 4000 4801 3999 400
    opening 4801 3999 4000 4000 400
    wall 4000 4000 0 4000 400
    wall 5000 4000 5000 3800 400
    opening 5001 3797 5000 3000 400
    wall 5000 3000 5000 0 400
    room 2000 2000 A

- Right: 5.4 m by 4.4 m, or 23.76 gross, as with 5000 in place of 5001, or 3800 in place of 3797.
- Got: 23.60, exit 0, with the gap reported as closed. Walls in place of the openings do the same.
  It's rare: 3 of 8,000 rough corners with windows.

### For the owner to decide

README.md, NOTES.md or a ticket allows each of these, but a user could be hurt by it.

1. **Should a label that lands in a cavity be flagged?** In a 5 m by 4 m room with a 50 mm cavity, it
   gets the cavity: 0.93 net for 19.11, exit 0. The room is listed as an `(unlabeled space)`. A label
   in either leaf is flagged, and an outside mark in the same place is "inside a wall".
2. **Should a zone that's outlined just inside the walls keep its walls?** Outline two zones with
   dividers 20 mm inside the faces of an 8 m by 6 m room. The whole strip around them joins the larger
   one, and takes all the wall with it. They have 16.02 and 36.27 gross, where one divider across the
   room gives 19.85 and 32.45. The exit code is 0.
3. **Should a void that crosses itself, or has no area, get a note?** A rectangle whose last two
   corners are swapped, as in `void 1000 1000 2000 1000 1000 2000 2000 2000`, takes 0.50 m² and not
   1.00. `void 1000 1000 2000 2000 1000 1000` takes nothing. Neither is mentioned.
4. **Should a window take its thickness from a garden fence?** A 2 m one at the corner of a 300 mm
   wall is 20 mm thick if a 20 mm fence carries on from there. The room gains 0.26 m² of net area. The
   only sign is the thickness in the opening's note.
