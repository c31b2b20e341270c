import ./samples { rectangle, walls }

test "the distance between shapes is the clear space between them" {
  square = rectangle(0, 0, 10, 10)
  expect distance(square, rectangle(13, 14, 20, 20)) == 5
  expect distance(square, rectangle(2, 17, 8, 20)) == 7
  expect distance(square, each(rectangle(2, 2, 3, 3), rectangle(-5, 2, 15, 3), square)) == 0
  expect distance([Point { x: 12, y: -9 }, Point { x: 12, y: 19 }], square) == 2
}

test "a corner is a piece too" {
  solids = Pieces.of(walls("0 0 9 0 2; 0 0 0 9 2; -1.3 -1.4 -9 -1.4 0.002"))
  expect solids.pairs_within(500).filter(pair => pair.distance > 0)
    == [Pair { first: 2, second: 3, distance: 499 }]
}
