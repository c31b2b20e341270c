# Reviews

## 2027-01-07, at fc01251

Tried by hand: cavity walls with doors and terraces, curved walls, columns, courtyards with a
pavilion or piers, labels and marks on a wall's face, repeated voids, odd names and numbers, and the
largest coordinates. Large plans, such as 200 floors or 1,500 columns with dividers, took 11 s at
most.

Generated: 15,000 scribbles with every kind of line, 12,000 buildings compared with themselves
turned and mirrored, and 12,000 walls that stop either side of the tolerance from a divider. None
panicked. In the scribbles, no order of lines changed the output, and no mark changed the net area
of a room that was still measured. No gap to a divider that was wider than the tolerance was closed.

### Bugs, worst first

**1. A 100 mm cavity stops being wall when the building is turned.** This is a 5 m by 4 m room with
two 100 mm leaves, turned by 30 degrees. As drawn, its cavity is just under 100 mm on every side.

    floor G
    wall 0 0 4330.127 2500 100
    wall 4330.127 2500 2330.127 5964.102 100
    wall 2330.127 5964.102 -2000 3464.102 100
    wall -2000 3464.102 0 0 100
    wall -73.205 -273.205 4603.332 2426.795 100
    wall 4603.332 2426.795 2403.332 6237.307 100
    wall 2403.332 6237.307 -2273.205 3537.307 100
    wall -2273.205 3537.307 -73.205 -273.205 100
    room 366.025 1366.025 A

- Right: A has 24.75 gross, and the floor 19.11 net, as when it isn't turned. NOTES.md makes a space
  of "100 mm wide or less" a cavity, and that's a usual width to build.
- Got: A has 20.00 gross. The cavity is an `(unlabeled space)` of 1.88 net and 4.75 gross, so the
  floor has 20.99 net. Exit 0. This happens at 52 of the whole angles from 1 to 89 degrees, and at 36
  with coordinates in whole millimetres.

**2. A room loses its whole outer leaf when its cavity wall runs on around a large terrace.**

    floor G
    wall 0 0 15000 0 100
    wall 15000 0 15000 4000 100
    wall 15000 4000 0 4000 100
    wall 0 4000 0 0 100
    wall -150 -150 15150 -150 100
    wall 15150 -150 15150 4150 100
    wall 15150 4150 -150 4150 100
    wall -150 4150 -150 -150 100
    wall 5000 0 5000 4000 100
    room 1000 1000 Flat
    outside 7000 2000

- Right: Flat's gross and the outline are 5.25 m by 4.4 m, or 23.10, since outside walls count whole
  (rule 2). The program gives that once the cavity is stopped by `wall 5000 0 5000 -150 100` and
  `wall 5000 4000 5000 4150 100`.
- Got: 20.91, which is the inner leaf alone, with no note and exit 0. A long garden wall of two
  leaves does the same with no mark. README.md warns only of the opposite error, which is the first
  question for the owner below.

**3. Where a divider meets a wall at a rough joint, wall goes to the wrong room.**

    floor G
    wall 0 0 3001 2 600
    wall 3004 0 6000 0 600
    wall 6000 0 6000 3000 600
    wall 6000 3000 0 3000 600
    wall 0 3000 0 0 600
    divider 3000 0 3000 3000
    room 1500 1500 A
    room 4500 1500 B

- Right: 11.88 gross each, as with the south wall in one piece. The rooms are mirror images to within
  3 mm, and the gap is reported as closed.
- Got: A has 11.71 and B 12.05, exit 0. With 300 mm walls it's 10.35 and 10.44. Among generated
  buildings whose ends were up to 4 mm out, about 1 in 100 changed by 0.03 to 0.09 m² when turned or
  mirrored. The six that I cut down all had such a joint at a divider.

**4. A gap to a divider's side stays open if a slanted wall's last piece is shorter than the
tolerance.** Run this with `--tolerance 50 --loose-ends`. The two 100 mm walls are one straight line.

    floor G
    wall 0 0 8000 0 300
    wall 8000 0 8000 6000 300
    wall 8000 6000 0 6000 300
    wall 0 6000 0 0 300
    wall 3000 0 4000 3180 100
    wall 4000 3180 4012.579 3220 100
    divider 0 3250 8000 3250
    room 2000 1000 A
    room 6000 1000 B
    room 4000 5000 C

- Right: a gap of 15.001 mm is closed, and A and B have 10.33 and 13.22 net, as with the one line
  `wall 3000 0 4012.579 3220 100`. The end meets nothing else (rule 4), and NOTES.md says that a wall
  that runs alongside and goes no further doesn't count.
- Got: A and B are flagged as open to another room, exit 1. No gap or loose end says where.

**5. A finely drawn curve in whole millimetres is measured with too little wall.** Draw a circle of
radius 5000 as 3,600 equal walls, 300 thick, with their ends rounded to whole millimetres.

- Right: 73.90 net and 83.32 gross, as with 1,000 walls, or with ends to 0.001 mm. Rounding moves no
  end by more than 0.71 mm, which is worth 0.02 m² at most.
- Got: 73.96 net and 83.24 gross, exit 0.

### For the owner to decide

README.md or NOTES.md names each of these, but a user could be hurt by it.

1. **Should a two-leaf wall around a terrace count as building?** In bug 2, with 13000 and 13150 in
   place of 15000 and 15150, Flat has 28.15 gross and not 23.10, with no note. The walls of a
   neighbor that's flagged as open can be added in the same way: 26.43 in the case that I tried.
2. **Should a door that's marked in just the inner leaf drop the whole outer leaf?** A 5 m by 4 m
   room with a 50 mm cavity falls from 23.76 gross to 20.91. Only `--loose-ends` gives a hint.
3. **Should 100 mm cavities that branch still be cavities?** Take two 4 m square rooms with their
   own walls, inside one outer leaf, with every cavity 100 mm wide. Twice the area over the perimeter
   is then just over 100 mm, so the cavity is listed as 2.93 m² of net floor.
4. **Should a room that's open to an unlabeled space get a note?** With a partition 50 mm short, a
   room has 43.33 net, about twice its own, and exit 0.
5. **Should a mark stop at a divider?** An unlabeled veranda leaves the schedule with the courtyard.
   The only sign is that its divider "divides nothing".
6. **Should a courtyard's own label be flagged?** It gives exit 1 for a plan that's complete.
7. **Should a column at a corner count whole?** One that's 400 mm square, drawn as a wall, is cut back
   like an overshoot. Four of them on 200 mm walls give 21.96 gross, where the drawing covers 22.12.
8. **Should a corner that's 5 mm short of a divider's side be joined, or listed?** Its rooms are
   flagged, and nothing says where the gap is.
9. **Should lengthening a wall at a shallow angle be reported?** README.md's case takes about 0.5 m²
   of net area with no note.
10. **Is it all right for near copies to be this slow?** A room drawn 25 times, each within 1 mm,
    took 68 s. Ten copies took 0.4 s.
