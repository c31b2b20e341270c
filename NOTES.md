# Notes

## Open questions
- **Is a gap measured between wall faces or centre lines?** Between faces. A partition drawn up to
  the face of another wall has no gap, whatever the tolerance.
- **Is a room unenclosed when a wide gap leads only to another room?** If both have labels, both are
  flagged. If the other side has no label, nothing says that it was meant to be a room of its own,
  so the two sides are measured as one room.
- **Are a courtyard's walls outside walls?** No. A courtyard is an enclosed space like any other, so
  it takes half of them. Marking it as a void removes its floor.

## Rules that must always hold
1. A room's net area is the floor inside its wall faces, less voids.
2. Its gross area adds half of each shared wall and the whole of each outside wall, less voids.
3. Gross areas plus voids add up to the floor's outline. No wall or void is counted twice.
4. A gap within my tolerance is closed, and I'm told. A wider one stays open.
5. A room that isn't enclosed is flagged, and never gets an area.
6. Reordering the segments never changes the answer.
