# Notes

## Open questions
- **Is a gap measured between wall faces or centre lines?** Between faces. A partition drawn up to
  the face of another wall has no gap, whatever the tolerance.
- **How much floor may joining two walls take?** Walls that touch are lengthened until their centre
  lines meet, by up to one and a half times their two thicknesses, unless that would close a wider
  gap. At a shallow angle that shows: a 600 mm wall that a 100 mm one leaves at 17 degrees grows by
  1 m, which takes 0.5 m² of floor, unreported. The alternative is to lengthen only within the other
  wall, which would leave a notch at every corner that's drawn to its inside.
- **Is a corner inside the building mitred if a third wall leaves its back?** No. If a 100 mm
  partition carries on from a corner of two 400 mm walls, the 0.03 m² notch beside it is floor. The
  alternative is to fill it, though at a sharp angle the tip could then stick out through a wall.
- **Should every gap at a junction be listed?** Gaps that one repair closes are reported once, with
  the narrowest one's width. So the widths that are listed may all be less than the tolerance that
  the plan needs. The alternative is a line for each pair of walls.
- **Whose is a slanted junction of walls that have several leaves?** Each point goes to the nearest
  floor. That has moved up to 0.02 m² of gross area between two rooms, compared with one solid wall.
  The alternative is to merge the leaves into one wall first.
- **Is a room unenclosed when a wide gap leads only to another room?** If both have labels, both are
  flagged. If the other side has no label, nothing says that it was meant to be a room of its own,
  so the two sides are measured as one room.
- **Are a courtyard's walls outside walls?** No. A courtyard is an enclosed space like any other, so
  it takes half of them. Marking it as a void removes its floor.

## Rules that must always hold
1. A room's net area is the floor inside its wall faces, less voids.
2. Its gross area adds half of each shared wall and the whole of each outside wall, less voids.
3. Gross areas plus voids add up to the floor's outline. No wall or void is counted twice.
4. A gap within my tolerance is closed, and I'm told. A wider one stays open.
5. A room that isn't enclosed is flagged, and never gets an area. Every other label gets an area or
   a flag, and never both.
6. Reordering the segments never changes the answer.

## Other rules
- Numbers in a plan run from -10,000 km to 10,000 km, so that areas can be worked out exactly.
- Walls within 0.002 mm of each other are touching, and that isn't reported as a gap.
- Walls that touch, but whose centre lines stop short of each other, are lengthened to meet. That
  isn't reported either.
- A wall that's drawn past a corner, but not as far as the far face, is mitred as if it had stopped.
- Gaps are measured between the walls as they're drawn, and from the mitre of any corner whose
  centre lines already meet.
- No wall is lengthened if that would close a gap that's wider than the tolerance. It's joined by a
  line of no thickness instead, and the floor runs up to that line. But it may reach a third wall
  that's already within the tolerance of one of the two, no more than a wall's thickness away.
- A slit between two walls that run side by side has a gap at each end, with its own width. A leaf
  that's open at either end isn't part of the other wall.
- A wall's free end is square. A corner sharper than about 28 degrees has its tip cut off, and walls
  that leave a point within about 15 degrees of each other get no mitre.
- A junction is mitred only if its walls leave more than a half turn empty. Walls that run off into
  the open don't count toward that for the outline, so a garden wall leaves its corner whole.
- A wall that stands inside a room comes off its net area, but not its gross.
- An unlabeled space whose floor is on average 100 mm wide or less (twice its area over its
  perimeter) is a cavity, and counts as wall. With a label, it's a room.
- Where two rooms' outside walls overlap or turn a corner, each point goes to the nearer room.
- A void that covers some wall takes it from the gross area alone. The part of a void that's outside
  the outline is ignored, with a note if it rounds to 0.01 m² or more.
- Two labels in one space are both flagged, even with the same name, unless they're at the same
  point too.
- A wall of no length is ignored, with a note. One of no thickness is refused.
- Floors are printed in the order that they're first named, and naming one again adds to it. Rooms
  are sorted by name.
