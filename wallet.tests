fn two_packs() -> Wallet {
  var wallet = Wallet.new()
  wallet.buy(Purchase { store: "Phone store", price: 1.50, paid_coins: 100, bonus_coins: 10 })
  wallet.buy(Purchase { store: "Web", price: 2, paid_coins: 200, bonus_coins: 20 })
  wallet
}

fn summary(draws: [Draw]) -> Text {
  draws
    .map(draw => "#{draw.purchase_number} {draw.coins} {draw.kind.name} {draw.cash_value}")
    .join(", ")
}

test "pack by pack, a pack's bonus coins go before the next pack" {
  var wallet = two_packs()
  expect summary(wallet.spend(150, :pack_by_pack))
    == "#1 100 paid 1.500000, #1 10 bonus 0.000000, #2 40 paid 0.400000"
  expect summary(wallet.spend(180, :pack_by_pack)) == "#2 160 paid 1.600000, #2 20 bonus 0.000000"
  expect wallet.coins == 0
}

test "paid coins can go first" {
  var wallet = two_packs()
  expect summary(wallet.spend(315, :paid_first))
    == "#1 100 paid 1.500000, #2 200 paid 2.000000, #1 10 bonus 0.000000, #2 5 bonus 0.000000"
}

test "bonus coins can go first" {
  var wallet = two_packs()
  expect summary(wallet.spend(50, :bonus_first))
    == "#1 10 bonus 0.000000, #2 20 bonus 0.000000, #1 20 paid 0.300000"
}

test "with too few coins, nothing is spent" {
  var wallet = two_packs()
  expect wallet.spend(331, each(SpendingOrder.all)) fails NotEnoughCoins { needed: 331, held: 330 }
  expect wallet == two_packs()
}

test "a purchase that would overflow a total changes nothing" {
  most = Int.max_value()
  var wallet = two_packs()
  purchase = each(
    Purchase { store: "Web", price: 1, paid_coins: most },
    Purchase { store: "Web", bonus_coins: most },
    Purchase { store: "Web", price: Price.units(most), paid_coins: 1 },
    Purchase { store: "Web", price: 9_223_372_036_851.28, paid_coins: 1 },
  )
  expect wallet.buy(purchase) fails TotalTooLarge {}
  expect wallet == two_packs()
}

test "a viewer can pay 9,223,372,036,854.77 in all, and spending it makes no room for more" {
  var wallet = two_packs()
  wallet.buy(Purchase { store: "Web", price: 9_223_372_036_851.27, paid_coins: 1 })
  expect wallet.total_paid == 9_223_372_036_854.77

  _ = wallet.spend(331, :paid_first)
  expect wallet.buy(Purchase { store: "Web", price: 0.01, paid_coins: 1 }) fails TotalTooLarge {}
  expect wallet.buy(Purchase { store: "Reward", bonus_coins: 1 }) succeeds
}
