import ./helpers/samples { SmallSegment }

test "a search finds what a scan of every box does" (
  diagonals: List<SmallSegment>,
  query: SmallSegment,
) {
  // The repeats make the tree several levels deep.
  boxes = (diagonals + diagonals + diagonals).map(diagonal => diagonal.segment().bounds())
  area = query.segment().bounds()
  var expected = List<Size>()
  for position, box in boxes {
    if box.overlaps(area) { expected.push(position) }
  }

  expect BoxTree.of(boxes).overlapping(area) == expected
}
