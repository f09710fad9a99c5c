import ./sharing { Partner, Payout }

const terms = Terms { spending_order: :pack_by_pack, app_percent: 50 }

// Each of these coins is worth one millionth, which can't be split.
const millionth_coins = Purchase { store: "Web", price: 0.01, paid_coins: 10_000 }

fn viewer_with_two_packs() -> Viewer {
  var viewer = Viewer.new()
  viewer.buy(Purchase {
    store: "Phone store",
    price: 12,
    paid_coins: 1000,
    bonus_coins: 100,
    tax_percent: 20,
    store_fee_percent: 30,
  })

  viewer.buy(Purchase { store: "Web", price: 10, paid_coins: 1000, store_fee_percent: 4 })
  viewer
}

fn gift_to(creator: Str, coins: GiftCoins) -> Gift {
  Gift { name: "Rose", coins, to: Recipients { creator } }
}

test "a receipt follows a gift from two stores to everyone who shares it" {
  var viewer = viewer_with_two_packs()
  to = Recipients {
    creator: "Mia",
    agency: Partner { name: "Starlight", percent: 20 },
    cohosts: [Partner { name: "Leo", percent: 25 }],
  }

  receipt = viewer.send(Gift { name: "Galaxy", coins: 1600, to }, terms)
  expect receipt.draws.map(draw => draw.coins) == [1000, 100, 500]
  expect (receipt.cash_value, receipt.tax, receipt.store_fees) == (17, 2, 3.20)
  expect receipt.shares == Shares {
    app: 5.90,
    agency: Payout { name: "Starlight", amount: 1.18 },
    cohosts: [Payout { name: "Leo", amount: 1.18 }],
    creator: Payout { name: "Mia", amount: 3.54 },
  }
}

test "a gift of free coins pays nobody" {
  var viewer = viewer_with_two_packs()
  receipt = viewer.send(gift_to("Mia", 100), Terms { ..terms, spending_order: :bonus_first })
  expect (receipt.cash_value, receipt.shares.app, receipt.shares.creator.amount) == (0, 0, 0)
}

test "a gift that the viewer can't afford changes nothing" {
  var viewer = viewer_with_two_packs()
  expect viewer.send(gift_to("Mia", 2101), terms) fails NotEnoughCoins { needed: 2101, held: 2100 }
  expect viewer == viewer_with_two_packs()
}

test "single coins pay the creator what one large gift does" {
  var at_once = viewer_with_two_packs()
  expect at_once.send(gift_to("Mia", 2100), terms).shares.creator.amount == 8.30

  var one_by_one = viewer_with_two_packs(), earned: Money = 0
  for _ in 0..2100 {
    earned += one_by_one.send(gift_to("Mia", 1), terms).shares.creator.amount
  }

  expect earned == 8.30
}

test "gifts to one creator don't shift the odd millionths of another" {
  var viewer = Viewer.new(), mia: Money = 0, leo: Money = 0
  viewer.buy(millionth_coins)
  for _ in 0..50 {
    mia += viewer.send(gift_to("Mia", 1), terms).shares.creator.amount
    leo += viewer.send(gift_to("Leo", 1), terms).shares.creator.amount
  }

  expect (mia, leo) == (0.000025, 0.000025)
}

test "gifts that take turns in a pack share its cash evenly" {
  var viewer = Viewer.new(), mia: Money = 0, leo: Money = 0
  viewer.buy(Purchase { store: "Web", price: 0.50, paid_coins: 100 })
  for _ in 0..50 {
    mia += viewer.send(gift_to("Mia", 1), terms).cash_value
    leo += viewer.send(gift_to("Leo", 1), terms).cash_value
  }

  expect (mia, leo) == (0.25, 0.25)
}

test "gifts that take turns bear the store's fee evenly, pack after pack" {
  var viewer = Viewer.new(), earned = List.filled<Money>(10, 0), app: Money = 0, store: Money = 0
  for _ in 0..100 {
    viewer.buy(Purchase { store: "Phone store", price: 1, paid_coins: 100, store_fee_percent: 30 })
    for coin in 0..100 {
      receipt = viewer.send(gift_to("{coin % 10}", 1), terms)
      earned[coin % 10] += receipt.shares.creator.amount
      app += receipt.shares.app
      store += receipt.store_fees
    }
  }

  expect earned == List.filled<Money>(10, 3.50)
  expect (app, store) == (35, 30)
}

test "gifts that take turns bear the tax evenly too" {
  var viewer = Viewer.new(), mia: Money = 0, leo: Money = 0
  viewer.buy(Purchase {
    store: "Web",
    price: 15,
    paid_coins: 1000,
    tax_percent: 20,
    store_fee_percent: 30,
  })

  for _ in 0..500 {
    mia += viewer.send(gift_to("Mia", 1), terms).shares.creator.amount
    leo += viewer.send(gift_to("Leo", 1), terms).shares.creator.amount
  }

  expect (mia, leo) == (2.1875, 2.1875)
}

test "a creator gets her share of one coin from each of a thousand viewers" {
  var app: Money = 0, mia: Money = 0
  for _ in 0..1000 {
    var viewer = Viewer.new()
    viewer.buy(Purchase { store: "Web", price: 1, paid_coins: 100 })
    shares = viewer.send(gift_to("Mia", 1), terms).shares
    app += shares.app
    mia += shares.creator.amount
  }

  expect (app, mia) == (5, 5)
}

// The cash value, tax, store fees, and the app's and the creator's shares.
fn amounts(receipt: Receipt) -> List<Money> {
  shares = receipt.shares
  [receipt.cash_value, receipt.tax, receipt.store_fees, shares.app, shares.creator.amount]
}

test "a pack's coins share the tax and fee that were charged in whole cents" {
  var viewer = Viewer.new()
  viewer.buy(Purchase {
    store: "Web",
    price: 0.99,
    paid_coins: 70,
    tax_percent: 20,
    store_fee_percent: 30,
  })

  first = viewer.send(gift_to("Mia", 1), terms)
  rest = viewer.send(gift_to("Mia", 69), terms)
  expect amounts(first) == [0.014143, 0.002429, 0.003571, 0.004072, 0.004071]
  expect amounts(rest) == [0.975857, 0.167571, 0.246429, 0.280928, 0.280929]
  expect first.cash_value + rest.cash_value == 0.99
  expect (first.tax + rest.tax, first.store_fees + rest.store_fees) == (0.17, 0.25)
}

const web_pack = Purchase {
  store: "Web",
  price: 0.99,
  paid_coins: 70,
  store_fee_percent: 2.9,
  store_fee_flat: 0.30,
}

test "a pack's paid coins share its flat fee, and its bonus coins bear none" {
  var viewer = Viewer.new()
  viewer.buy(Purchase { ..web_pack, bonus_coins: 5 })
  expect amounts(viewer.send(gift_to("Mia", 1), terms))
    == [0.014143, 0, 0.004714, 0.004715, 0.004714]
  expect amounts(viewer.send(gift_to("Mia", 69), terms))
    == [0.975857, 0, 0.325286, 0.325285, 0.325286]
  expect amounts(viewer.send(gift_to("Mia", 5), terms)) == [0, 0, 0, 0, 0]
}

test "a flat fee changes neither the cash value nor the tax" {
  var viewer = Viewer.new()
  viewer.buy(Purchase { ..web_pack, price: 12, paid_coins: 1000, tax_percent: 20 })
  expect amounts(viewer.send(gift_to("Mia", 1000), terms)) == [12, 2, 0.59, 4.705, 4.705]
}

test "a flat fee can take all that tax and the percent fee leave" {
  var viewer = Viewer.new()
  viewer.buy(Purchase { ..web_pack, price: 12, tax_percent: 20, store_fee_flat: 9.71 })
  expect amounts(viewer.send(gift_to("Mia", 1), terms)) == [0.171429, 0.028572, 0.142857, 0, 0]
  expect amounts(viewer.send(gift_to("Mia", 69), terms)) == [11.828571, 1.971428, 9.857143, 0, 0]
}

test "three coins for 1.00 differ by a millionth" {
  var viewer = Viewer.new()
  viewer.buy(Purchase { store: "Web", price: 1, paid_coins: 3 })
  expect amounts(viewer.send(gift_to("Mia", 1), terms)) == [0.333333, 0, 0, 0.166667, 0.166666]
  expect amounts(viewer.send(gift_to("Mia", 1), terms)) == [0.333334, 0, 0, 0.166667, 0.166667]
  expect amounts(viewer.send(gift_to("Mia", 1), terms)) == [0.333333, 0, 0, 0.166666, 0.166667]
}

test "viewers with the same coins differ if their running totals do" {
  var to_mia = viewer_with_two_packs(), to_leo = viewer_with_two_packs()
  _ = to_mia.send(gift_to("Mia", 10), terms)
  _ = to_leo.send(gift_to("Leo", 10), terms)
  expect to_mia.wallet == to_leo.wallet and to_mia != to_leo
}

const usual = Recipients {
  creator: "Mia",
  agency: Partner { name: "Starlight", percent: 20 },
  cohosts: [Partner { name: "Leo", percent: 25 }, Partner { name: "Ana", percent: 10 }],
}

test "a deal that differs in any one way has its own running total" {
  (leo, ana) = (usual.cohosts[0], usual.cohosts[1])
  (other_terms, other) = each(
    (Terms { ..terms, app_percent: 50.0001 }, usual),
    (terms, Recipients { ..usual, creator: "Zoe" }),
    (terms, Recipients { ..usual, creator: "Mia " }),
    (terms, Recipients { ..usual, agency: none }),
    (terms, Recipients { ..usual, agency: Partner { name: "Moonlight", percent: 20 } }),
    (terms, Recipients { ..usual, agency: Partner { name: "Starlight", percent: 20.0001 } }),
    (terms, Recipients { ..usual, cohosts: [leo] }),
    (terms, Recipients { ..usual, cohosts: [ana, leo] }),
    (terms, Recipients { ..usual, cohosts: [leo, Partner { ..ana, name: "Zoe" }] }),
    (terms, Recipients { ..usual, cohosts: [leo, Partner { ..ana, percent: 10.0001 }] }),
  )

  // With one total for both deals, the app would get all of every gift to the first.
  var viewer = Viewer.new(), app: Money = 0, mia: Money = 0
  viewer.buy(millionth_coins)
  for _ in 0..200 {
    shares = viewer.send(Gift { name: "Rose", coins: 1, to: usual }, terms).shares
    app += shares.app
    mia += shares.creator.amount
    _ = viewer.send(Gift { name: "Rose", coins: 1, to: other }, other_terms)
  }

  expect (app, mia) == (0.000100, 0.000052)
}

test "a running total is kept when the gift, the pack and the spending order change" {
  var viewer = Viewer.new(), mia: Money = 0
  for order in SpendingOrder.all {
    viewer.buy(Purchase { ..millionth_coins, store: order.name })
    gift = Gift { name: order.name, coins: 1, to: Recipients { creator: "Mia" } }
    mia += viewer.send(gift, Terms { ..terms, spending_order: order }).shares.creator.amount
    _ = viewer.send(gift_to("Leo", 9999), terms)
  }

  expect mia == 0.000001
}

test "the largest pack is traced to the millionth" {
  most = Int.max_value()
  var viewer = Viewer.new()
  viewer.buy(Purchase {
    store: "Web",
    price: 9_223_372_036_854.77,
    paid_coins: most - 1,
    tax_percent: 100,
    store_fee_percent: 99.9999,
  })

  first = viewer.send(gift_to("Mia", most - 2), terms)
  last = viewer.send(gift_to("Mia", 1), terms)
  expect first.cash_value + last.cash_value == 9_223_372_036_854.77
  expect first.tax + last.tax == 4_611_686_018_427.39
}
