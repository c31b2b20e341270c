test "floor is net and gross, wall is only gross, and a void is neither" {
  var ledger = Ledger.new(1)
  whole = [Share { space: 0, weight: 1 }]
  ledger.enter(100, :floor, whole)
  ledger.enter(20, :wall, whole)
  ledger.enter(3, :void, whole)
  expect ledger.spaces == [Areas { net: 100, gross: 120, void: 3 }] and ledger.outline == 123
}

test "an uneven split loses nothing" {
  var ledger = Ledger.new(3)
  shares = [(0, 1), (1, 1), (2, 2)].map(((space, weight)) => Share { space, weight })
  ledger.enter(101, :wall, shares)
  expect ledger.spaces.map(areas => areas.gross) == [26, 25, 50]
}
