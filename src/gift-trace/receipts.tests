// The receipts that the command prints.
import gifts { Receipt }
import json
import server/scenarios { CommandResult, run_command }
import ./inputs { galaxy, gift_json, history_json, plain_pack, purchase_json }
import ./main { with_tool }

test "a receipt shows the coins that were spent, and who gets the money" with scenarios {
  expected = """
    Galaxy, 1,600 coins: Mia gets 3.54 of the 17.00 paid (20.8%)

    Purchase        Kind   Coins   Cash   Tax  Store fee
    #1 Phone store  paid   1,000  12.00  2.00       3.00
    #1 Phone store  bonus    100   0.00  0.00       0.00
    #2 Web          paid     500   5.00  0.00       0.20

    Tax                 2.00
    Store fees          3.20
    App                 5.90
    Agency: Starlight   1.18
    Co-host: Leo        1.18
    Creator: Mia        3.54
    Cash value         17.00

    """
  with_tool(() => {
    expect run_command("galaxy.json") == CommandResult { stdout: expected }
  })
}

test "receipts can be printed as JSON" with scenarios {
  expected = `[{"gift":"Galaxy","coins":1600,"draws":[`
    + `{"purchase_number":1,"store":"Phone store","kind":"paid","coins":1000,`
    + `"cash_value":12.000000,"tax":2.000000,"store_fee":3.000000},`
    + `{"purchase_number":1,"store":"Phone store","kind":"bonus","coins":100,`
    + `"cash_value":0.000000,"tax":0.000000,"store_fee":0.000000},`
    + `{"purchase_number":2,"store":"Web","kind":"paid","coins":500,`
    + `"cash_value":5.000000,"tax":0.000000,"store_fee":0.200000}],`
    + `"cash_value":17.000000,"tax":2.000000,"store_fees":3.200000,"shares":{"app":5.900000,`
    + `"agency":{"name":"Starlight","amount":1.180000},"cohosts":[{"name":"Leo","amount":1.180000}],`
    + `"creator":{"name":"Mia","amount":3.540000}}}]`
  printed = CommandResult { stdout: "{json.pretty(expected)}\n" }
  with_tool(() => {
    expect run_command("--json galaxy.json") == printed
    expect run_command("--json", input: galaxy) == printed
  })
}

test "a receipt shows parts of a cent" with scenarios {
  input = history_json([purchase_json(`"price": 1.00, "paid_coins": 100`), gift_json(1)])
  expected = """
    Rose, 1 coin: Mia gets 0.005 of the 0.010 paid (50.0%)

    Purchase  Kind  Coins   Cash    Tax  Store fee
    #1 Web    paid      1  0.010  0.000      0.000

    Tax           0.000
    Store fees    0.000
    App           0.005
    Creator: Mia  0.005
    Cash value    0.010

    """
  with_tool(() => {
    expect run_command("", input: input) == CommandResult { stdout: expected }
    expect run_command("--json", input: input).stdout.contains(`"amount": 0.005000`)
  })
}

test "the headline's percent keeps one place" with scenarios {
  pack = `"price": 0.99, "paid_coins": 70, "tax_percent": 20, "store_fee_percent": 30`
  input = history_json([purchase_json(pack), gift_json(1)])
  with_tool(() => {
    expect run_command("", input: input).stdout.lines()[0]
      == "Rose, 1 coin: Mia gets 0.004071 of the 0.014143 paid (28.8%)"
  })
}

test "if tax takes the whole price, there's no fee" with scenarios {
  pack = `"price": 0.01, "paid_coins": 1, "tax_percent": 100, "store_fee_percent": 30`
  input = history_json([purchase_json(pack), gift_json(1)])
  expected = """
    Rose, 1 coin: Mia gets 0.00 of the 0.01 paid (0.0%)

    Purchase  Kind  Coins  Cash   Tax  Store fee
    #1 Web    paid      1  0.01  0.01       0.00

    Tax           0.01
    Store fees    0.00
    App           0.00
    Creator: Mia  0.00
    Cash value    0.01

    """
  with_tool(() => {
    expect run_command("", input: input) == CommandResult { stdout: expected }
  })
}

test "numbers can be written as strings, and an agency of null is left out" with scenarios {
  pack = purchase_json(`"price": "1.00", "paid_coins": 100, "store_fee_percent": "12.5"`)
  input = history_json([pack, gift_json(100, partners: `"agency": null`)], app_percent: `"40"`)
  expected = """
    Rose, 100 coins: Mia gets 0.522 of the 1.000 paid (52.2%)

    Purchase  Kind  Coins   Cash    Tax  Store fee
    #1 Web    paid    100  1.000  0.000      0.130

    Tax           0.000
    Store fees    0.130
    App           0.348
    Creator: Mia  0.522
    Cash value    1.000

    """
  with_tool(() => {
    expect run_command("", input: input) == CommandResult { stdout: expected }
  })
}

test "a coin can be worth less than a millionth, and later coins make that up" with scenarios {
  pack = purchase_json(`"price": 0.01, "paid_coins": 30000`)
  input = history_json([pack, gift_json(1), gift_json(1), gift_json(29_998)])
  with_tool(() => {
    expect run_command("", input: input).stdout.lines().filter(line => line.starts_with("Rose"))
      == [
        "Rose, 1 coin: no cash value, so Mia gets nothing",
        "Rose, 1 coin: Mia gets 0.000000 of the 0.000001 paid (0.0%)",
        "Rose, 29,998 coins: Mia gets 0.005000 of the 0.009999 paid (50.0%)",
      ]
  })
}

// A pack with bonus coins, a second pack, and then two gifts. Each order spends them differently.
fn two_gifts(order: Str) -> Text {
  events = [
    purchase_json(`"price": 4, "paid_coins": 2, "bonus_coins": 1`, store: "Phone"),
    purchase_json(`"price": 1, "paid_coins": 1`),
    gift_json(1, name: "Tulip"),
    gift_json(2, creator: "Leo"),
  ]

  history_json(events, order)
}

test "several receipts are printed oldest first, with a blank line between them" with scenarios {
  expected = """
    Tulip, 1 coin: Mia gets 1.00 of the 2.00 paid (50.0%)

    Purchase  Kind  Coins  Cash   Tax  Store fee
    #1 Phone  paid      1  2.00  0.00       0.00

    Tax           0.00
    Store fees    0.00
    App           1.00
    Creator: Mia  1.00
    Cash value    2.00

    Rose, 2 coins: Leo gets 1.50 of the 3.00 paid (50.0%)

    Purchase  Kind  Coins  Cash   Tax  Store fee
    #1 Phone  paid      1  2.00  0.00       0.00
    #2 Web    paid      1  1.00  0.00       0.00

    Tax           0.00
    Store fees    0.00
    App           1.50
    Creator: Leo  1.50
    Cash value    3.00

    """
  with_tool(() => {
    expect run_command("", input: two_gifts("paid_first")) == CommandResult { stdout: expected }
  })
}

table Spending | printed: Str {
  pack_by_pack | "Tulip: #1 1 paid; Rose: #1 1 paid, #1 1 bonus"
  paid_first   | "Tulip: #1 1 paid; Rose: #1 1 paid, #2 1 paid"
  bonus_first  | "Tulip: #1 1 bonus; Rose: #1 2 paid"
}

fn summary(receipt: Receipt) -> Text {
  draws = receipt.draws.map(draw => "#{draw.purchase_number} {draw.coins} {draw.kind.name}")
  "{receipt.gift}: {draws.join(", ")}"
}

test "coins are spent in the history's spending order" with scenarios {
  order = each(Spending.all)
  with_tool(() => {
    result = run_command("--json", input: two_gifts(order.name))
    receipts = json.decode<List<Receipt>>(result.stdout)
    expect receipts.map(receipt => summary(receipt)).join("; ") == order.printed
  })
}

test "a history with no gifts has no receipts" with scenarios {
  with_tool(() => {
    expect run_command("", input: history_json([])) == CommandResult {}
    expect run_command("--json", input: history_json([])) == CommandResult { stdout: "[]\n" }
  })
}
