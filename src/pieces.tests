import ./helpers/drawing { walls }

test "a corner is one of a floor's solid pieces" {
  solids = Pieces.of(walls("0 0 9 0 2; 0 0 0 9 2; -1.3 -1.4 -9 -1.4 0.002"))
  expect solids.pairs_within(500).filter(pair => pair.distance > 0)
    == [Pair { first: 2, second: 3, distance: 499 }]
}
