// The example in README.md, with the imports that it needs inside this package.
import ./gifts { Gift, Terms, Viewer }
import ./packs { Purchase }
import ./sharing { Recipients }

test "Mia gets 0.35 of a gift of 100 coins" {
  var viewer = Viewer.new()
  viewer.buy(Purchase { store: "Phone store", price: 5, paid_coins: 500, store_fee_percent: 30 })

  gift = Gift { name: "Confetti", coins: 100, to: Recipients { creator: "Mia" } }
  receipt = viewer.send(gift, Terms { spending_order: :paid_first, app_percent: 50 })
  expect receipt.cash_value == 1.00
  expect receipt.shares.creator.amount == 0.35
}
