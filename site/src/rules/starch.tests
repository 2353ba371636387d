test "a division leaves the odd gram behind" {
  var stores = Stores()
  piece = stores.open(100)
  stores.divide([Offcut { source: piece, part: 2, whole: 3 }])
  expect stores.pieces.map(store => store.grams) == [34, 66]
  claim stores.total() == 100
}

test "a piece can't spend its neighbor's starch" {
  var stores = Stores()
  (poor, rich) = (stores.open(5), stores.open(500))
  expect not stores.spend(poor, 6)
  expect stores.spend(poor, 5)
  expect stores.pieces[rich].grams == 500
}

test "a piece lives on its last gram, and once it has starved it stays dead" {
  var stores = Stores()
  piece = stores.open(10)
  stores.settle(piece, 20, 30, 35)
  expect stores.pieces[piece] == Store { grams: 0 }
  stores.settle(piece, 29, 30, 87)
  stores.settle(piece, 900, 30, 139)
  expect stores.pieces[piece] == Store { grams: 0, starved: 87 }
}
