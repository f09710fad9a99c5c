fn pack() -> Purchase {
  Purchase {
    store: "Phone store",
    price: 9.99,
    paid_coins: 700,
    bonus_coins: 50,
    tax_percent: 20,
    store_fee_percent: 30,
  }
}

test "a whole pack is worth its price, with the tax inside it and the fee on the rest" {
  var lot = Lot.new(1, pack(), :paid)
  expect lot.spend(700) == Draw {
    purchase_number: 1,
    store: "Phone store",
    kind: :paid,
    coins: 700,
    cash_value: 9.99,
    tax: 1.67,
    store_fee: 2.50,
  }
}

test "bonus coins are worth no cash" {
  var lot = Lot.new(1, pack(), :bonus)
  draw = lot.spend(50)
  expect (draw.cash_value, draw.tax, draw.store_fee) == (0, 0, 0)
  expect lot.coins_left() == 0
}

test "a price that doesn't divide is spread over the coins" {
  var lot = Lot.new(1, Purchase { store: "Web", price: 1, paid_coins: 3 }, :paid)
  expect lot.spend(1).cash_value == 0.333333
  expect lot.spend(1).cash_value == 0.333334
  expect lot.spend(1).cash_value == 0.333333
}

test "a pack that's spent in any pieces has the same price, tax and fee" (
  purchase: Purchase,
  pieces: List<Coins>,
) {
  if purchase.paid_coins == 0 or purchase.price > most_paid { return }
  var at_once = Lot.new(1, purchase, :paid)
  expected = at_once.spend(purchase.paid_coins)

  var lot = Lot.new(1, purchase, :paid), draws = List<Draw>()
  for piece in pieces {
    if 0 < piece < lot.coins_left() { draws.push(lot.spend(piece)) }
  }

  draws.push(lot.spend(lot.coins_left()))
  expect draws.sum(draw => draw.cash_value) == as_money(purchase.price)
  expect draws.sum(draw => draw.tax) == expected.tax
  expect draws.sum(draw => draw.store_fee) == expected.store_fee
}
