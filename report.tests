import ./gifts { Gift, Terms, Viewer }
import ./names { Name }
import ./packs { Purchase }
import ./sharing { Partner, Recipients }

fn report_of(purchase: Purchase, gift: Str, creator: Str) -> Text {
  var viewer = Viewer.new()
  viewer.buy(purchase)
  terms = Terms { spending_order: :paid_first, app_percent: 50 }
  text(viewer.send(Gift { name: gift, coins: 1, to: Recipients { creator } }, terms))
}

test "a gift of free coins says that it has no cash value" {
  expect report_of(Purchase { store: "Reward", bonus_coins: 5 }, "Rose", "Mia") == """
    Rose, 1 coin: no cash value, so Mia gets nothing

    Purchase   Kind   Coins  Cash   Tax  Store fee
    #1 Reward  bonus      1  0.00  0.00       0.00

    Tax           0.00
    Store fees    0.00
    App           0.00
    Creator: Mia  0.00
    Cash value    0.00

    """
}

test "large amounts have commas" {
  report = report_of(Purchase { store: "Web", price: 2500, paid_coins: 1 }, "Lion", "Mia")
  expect report.lines()[0] == "Lion, 1 coin: Mia gets 1,250.00 of the 2,500.00 paid (50.0%)"
}

test "every amount has the fewest places that show all of them exactly" {
  (coins, paid) = each(
    (1, "0.50 of the 1.00"),
    (4, "0.125 of the 0.250"),
    (8, "0.0625 of the 0.1250"),
    (16, "0.03125 of the 0.06250"),
    (32, "0.015625 of the 0.031250"),
  )

  report = report_of(Purchase { store: "Web", price: 1, paid_coins: coins }, "Rose", "Mia")
  expect report.lines()[0] == "Rose, 1 coin: Mia gets {paid} paid (50.0%)"
}

test "draws that need more places than their totals set the places for the whole receipt" {
  var viewer = Viewer.new()
  for _ in 0..2 {
    viewer.buy(Purchase { store: "Web", price: 0.02, paid_coins: 4 })
  }

  terms = Terms { spending_order: :paid_first, app_percent: 0 }
  to = Recipients { creator: "Mia" }
  _ = viewer.send(Gift { name: "Rose", coins: 3, to }, terms)
  expect text(viewer.send(Gift { name: "Rose", coins: 2, to }, terms)) == """
    Rose, 2 coins: Mia gets 0.010 of the 0.010 paid (100.0%)

    Purchase  Kind  Coins   Cash    Tax  Store fee
    #1 Web    paid      1  0.005  0.000      0.000
    #2 Web    paid      1  0.005  0.000      0.000

    Tax           0.000
    Store fees    0.000
    App           0.000
    Creator: Mia  0.010
    Cash value    0.010

    """
}

test "a name can't add a line to a receipt" {
  forged = "x\nApp  0.00"
  report = report_of(Purchase { store: forged, price: 1, paid_coins: 1 }, forged, forged)
  expect report.lines().size == 10
}

test "each co-host has a line, in order, and no partner's name can add another" {
  var viewer = Viewer.new()
  viewer.buy(Purchase { store: "Web", price: 10, paid_coins: 1 })
  to = Recipients {
    creator: "Mia",
    agency: Partner { name: "a\nb", percent: 10 },
    cohosts: [Partner { name: "Leo", percent: 20 }, Partner { name: "c\nd", percent: 30 }],
  }

  terms = Terms { spending_order: :paid_first, app_percent: 0 }
  expect shares_table(viewer.send(Gift { name: "Rose", coins: 1, to }, terms), 2) == """
    Tax            0.00
    Store fees     0.00
    App            0.00
    Agency: a\u{fffd}b    1.00
    Co-host: Leo   1.80
    Co-host: c\u{fffd}d   2.70
    Creator: Mia   4.50
    Cash value    10.00

    """
}

test "the creator's percent is rounded to the nearest tenth" {
  expect percent_of(2, 3) == "66.7"
  expect percent_of(1, 3) == "33.3"
  expect percent_of(0.01, 20) == "0.1"
}

test "one long name doesn't pad the other rows" {
  long = "x".repeat(200)
  var viewer = Viewer.new()
  viewer.buy(Purchase { store: long, price: 4, paid_coins: 1 })
  viewer.buy(Purchase { store: "Web", price: 6, paid_coins: 1 })
  to = Recipients {
    creator: "Mia",
    cohosts: [Partner { name: long, percent: 20 }, Partner { name: "Leo", percent: 30 }],
  }

  terms = Terms { spending_order: :paid_first, app_percent: 0 }
  expect text(viewer.send(Gift { name: "Rose", coins: 2, to }, terms)) == """
    Rose, 2 coins: Mia gets 5.00 of the 10.00 paid (50.0%)

    Purchase  Kind  Coins  Cash   Tax  Store fee
    #1 {long}  paid  1  4.00  0.00  0.00
    #2 Web    paid      1  6.00  0.00       0.00

    Tax            0.00
    Store fees     0.00
    App            0.00
    Co-host: {long}  2.00
    Co-host: Leo   3.00
    Creator: Mia   5.00
    Cash value    10.00

    """
}

type Repeats = Int where 1 <= it <= 200
data AnyName { piece: Name, repeats: Repeats }

fn AnyName.spelled(self) -> Name { @piece.repeat(min(@repeats, 200 / @piece.char_count())) }

test "whatever the names, a receipt has every row, and grows no faster than they do" (
  gift: AnyName,
  creator: AnyName,
  agency: AnyName,
  stores: List<AnyName>,
  cohosts: List<AnyName>,
) {
  var viewer = Viewer.new()
  viewer.buy(Purchase { store: "Web", price: 1, paid_coins: 1 })
  for store in stores {
    viewer.buy(Purchase { store: store.spelled(), price: 1, paid_coins: 1 })
  }

  to = Recipients {
    creator: creator.spelled(),
    agency: Partner { name: agency.spelled(), percent: 10 },
    cohosts: cohosts.map(cohost => Partner { name: cohost.spelled(), percent: 0.01 }),
  }

  terms = Terms { spending_order: :paid_first, app_percent: 50 }
  report = text(viewer.send(Gift { name: gift.spelled(), coins: stores.size + 1, to }, terms))
  lines = 11 + stores.size + cohosts.size
  expect report.lines().size == lines

  // The creator is named twice, and a control character is replaced by three bytes.
  names = [gift, creator, creator, agency] + stores + cohosts
  expect report.size <= 3 * names.sum(name => name.spelled().size) + 150 * lines
}

test "rows are lined up with a label of up to 80 columns, however it's spelled" {
  (letter, count) = each(("x", 80), ("é", 80), ("美", 40), ("\n", 80))
  expect format_rows([["a", "1"], [letter.repeat(count), "2"]], []).lines()[0].size == 83
  expect format_rows([["a", "1"], [letter.repeat(count + 1), "2"]], []).lines()[0] == "a  1"
}
