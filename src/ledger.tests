test "floor is net and gross, wall is only gross, and a void is neither" {
  var ledger = Ledger.new(1)
  whole = [Share { space: 0, weight: 1 }]
  ledger.enter(100, :floor, whole)
  ledger.enter(20, :wall, whole)
  ledger.enter(3, :void, whole)
  expect ledger.spaces == [Areas { net: 100, gross: 120, void: 3 }] and ledger.outline == 123
}

test "an uneven split loses nothing" {
  var ledger = Ledger.new(3)
  shares = [(0, 1), (1, 1), (2, 2)].map(((space, weight)) => Share { space, weight })
  ledger.enter(101, :wall, shares)
  expect ledger.spaces.map(areas => areas.gross) == [26, 25, 50]
}

test "a space is shared among its own parts, whatever their estimates come to" {
  var ledger = Ledger.new(2)
  ledger.enter(100, :floor, [Share { space: 0, weight: 1 }])
  ledger.enter(20, :wall, [Share { space: 0, weight: 1 }])
  ledger.enter(3, :void, [Share { space: 0, weight: 1 }])
  ledger.enter(7, :floor, [Share { space: 1, weight: 1 }])
  estimates = [
    Areas { net: 1_000_000, gross: 2_000_001 },
    Areas { net: 3_000_000, gross: 3_999_999 },
    Areas {},
  ]
  expect ledger.shared_out([[0, 1], [2]], estimates).spaces == [
    Areas { net: 25, gross: 35, void: 3 },
    Areas { net: 75, gross: 85 },
    Areas { net: 7, gross: 7 },
  ]
}
