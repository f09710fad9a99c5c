import ./gifts { Gift, Terms, Viewer }
import ./packs { Purchase }
import ./sharing { Recipients }

fn report_of(purchase: Purchase, gift: Str, creator: Str) -> Text {
  var viewer = Viewer.new()
  viewer.buy(purchase)
  terms = Terms { spending_order: :paid_first, app_percent: 50 }
  text(viewer.send(Gift { name: gift, coins: 1, to: Recipients { creator } }, terms))
}

test "a gift of free coins says that it has no cash value" {
  expect report_of(Purchase { store: "Reward", bonus_coins: 5 }, "Rose", "Mia") == """
    Rose, 1 coin: no cash value, so Mia gets nothing

    Purchase   Kind   Coins  Cash   Tax  Store fee
    #1 Reward  bonus      1  0.00  0.00       0.00

    Tax           0.00
    Store fees    0.00
    App           0.00
    Creator: Mia  0.00
    Cash value    0.00

    """
}

test "large amounts have commas" {
  report = report_of(Purchase { store: "Web", price: 2500, paid_coins: 1 }, "Lion", "Mia")
  expect report.lines()[0] == "Lion, 1 coin: Mia gets 1,250.00 of the 2,500.00 paid (50.0%)"
}

test "a name can't add a line to a receipt" {
  forged = "x\nApp  0.00"
  report = report_of(Purchase { store: forged, price: 1, paid_coins: 1 }, forged, forged)
  expect report.lines().size == 10
}
