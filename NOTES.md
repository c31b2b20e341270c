# Notes

## Rules that must always hold
1. A room's net area is the floor inside its wall faces, less voids.
2. Its gross area adds half of each shared wall and the whole of each outside wall, less voids.
3. Gross areas plus voids add up to the floor's outline. No wall or void is counted twice.
4. A gap within the tolerance is reported, and really is closed: a room with no other gap is
   measured, and a leaf that's closed at both ends counts as wall. A wider gap stays open. For a
   divider, a gap is from one of its ends, or to its side from the end of a wall or opening that
   meets nothing else.
5. Every label gets an area or a flag, and never both. A room that isn't enclosed is flagged.
6. The answer never depends on the order of walls, openings, dividers and outside marks, on which way
   they're drawn, or on the kind of line ending.
7. At whatever angle the building is drawn, a reported gap is closed, a 100 mm cavity is wall, and a
   lined corner is whole.
8. Dividers only share out what's there. Before rounding, they never change a floor's outline, or
   its total net, gross or void area.
9. An opening that isn't ignored gives the same areas and flags as a wall of its thickness in its
   place.
10. Marking a courtyard never changes the net area of a room that's walled off from it.
11. However far a wall of two leaves runs on as a garden wall, no room's area changes.
12. A rounded corner whose pieces meet exactly has just the wall that its mitred pieces cover.

## Other rules
These are the ones that neither SPEC.md nor README.md gives.

### The plan and the table
- Numbers in a plan run from -10,000 km to 10,000 km, so that areas can be worked out exactly.
- A wall of no length is ignored, with a note. One of no thickness is refused.
- Floors are printed in the order that they're first named, and naming one again adds to it. Rooms
  are sorted by name.
- Two labels in one space are both flagged, even with the same name, unless they're at the same
  point too. A room that's open to an unlabeled space is measured with it.
- A void that covers some wall takes it from the gross area alone. The part of a void that's outside
  the outline is ignored, with a note if it rounds to 0.01 m² or more.
- An opening never takes its thickness from another opening. Two on the same line that come to the
  same thickness are listed once.

### Gaps between walls
- Gaps are measured between the walls as they're drawn, and from the mitre of any corner whose
  centre lines already meet. Walls within 0.002 mm of each other are touching, and have no gap.
- Walls that touch are lengthened until their centre lines meet, by up to one and a half times their
  two thicknesses. That isn't reported. The same goes for a wall that's within the tolerance of
  another, where its lining closes the gap.
- An end that another wall carries on from exactly isn't lengthened, unless that wall is thinner and
  it only takes its place. There's no gap between walls that meet exactly in a chain, at places
  within two thicknesses of each other along it.
- No wall is lengthened if that would close a gap that's wider than the tolerance. It's joined by a
  line of no thickness instead, and the floor runs up to that line. But it may reach a third wall
  that's already within the tolerance of one of the two, no more than a wall's thickness away.
- A slit between two walls that run side by side has a gap at each end, with its own width.

### Corners, and whose a wall is
- A wall's free end is square. One that's drawn past a corner, but not as far as the far face, is
  mitred as if it had stopped.
- A corner sharper than about 28 degrees has its tip cut off, and walls that leave a point within
  about 14.5 degrees of each other get no mitre.
- A junction is mitred only if its walls leave more than a half turn empty, so an inside corner with
  a third wall at its back keeps its notch, which is floor. Garden walls don't count toward that for
  the outline, so they leave an outside corner whole, in a marked courtyard too.
- Each point goes to the nearest floor at a slanted junction of several leaves, and where two rooms'
  outside walls overlap or turn a corner.
- A wall that stands inside a room comes off its net area, but not its gross.

### Leaves, cavities and garden walls
- A leaf that's open at either end isn't part of the other wall.
- A wall that's thicker than it's long isn't a leaf for that alone. Against an outside wall, it's in
  the gross area only if its length is at least two thirds of the distance between their centre
  lines.
- A space's average width is twice its floor's area over its perimeter. With a label, a thin space is
  a room and not a cavity, so an outside mark there makes it open air.
- A wall between a marked courtyard and the outside, or between two of them, is a garden wall. An
  outside mark in a garden wall, or in its cavity, is inside a wall.
- Where a wall of two leaves runs on, the outline follows the building's outside wall straight across
  it. If that wall doesn't point across it, as on a curve, the outline crosses it squarely.
- Leaves that stop by the far face of the wall that they pass haven't run on. Any that go further
  are a garden wall, even a hollow pier whose sides are 105 mm apart or less.

### Dividers
- A divider's gap is measured to the walls once their own gaps are closed, and is closed by the
  shortest line across it. That line counts as part of the divider.
- A divider's end has no gap to what's behind a wall, or to what it's already joined to close by. So
  one that overshoots has none, and one that stops short of a corner has just the narrower.
- A wall's end meets something else if another wall, a corner, another divider's end or a divider
  that touches the wall is within the tolerance of it. As for loose ends, a wall that runs alongside
  and goes no further doesn't count.
- A wall's end that stops short of several dividers' sides is joined to the nearest. If that
  divider's own end is as near as its side, the gap is from there. A wall that overshoots has no gap,
  and leaves that touch and stop together have one between them.
- Two dividers that overlap and stop together aren't loose.
- A gap between an ignored divider and another is listed only if closing it separates two spaces.
- Where a divider runs exactly into a room's corner, the wall behind is as near to one part as to
  the other. It's split along the line that halves the corner.
- Thin parts all choose what to join at once, and on a tie, another thin part comes last. If some
  join only each other, they're judged again as one part.
- A label is on a divider if it's within 0.002 mm of any of it, even an overshoot. One that's also
  in a wall or in the open is flagged for that instead.
- A divider that splits only a marked courtyard is ignored. So a label on its overshoot isn't flagged
  for that, and counts as a label of the room that it's in.
