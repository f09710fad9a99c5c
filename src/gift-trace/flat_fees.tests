// How the command reads a store's flat fee, and shows it on a receipt.
import server/scenarios { CommandResult, run_command }
import ./inputs { galaxy, gift_json, history_json, purchase_json }
import ./main { expect_refused, with_tool }

const web_pack = `"price": 0.99, "paid_coins": 70, "store_fee_percent": 2.9`

test "a flat fee is a part of the store's fee" with scenarios {
  expected = """
    Rose, 70 coins: Mia gets 0.33 of the 0.99 paid (33.3%)

    Purchase  Kind  Coins  Cash   Tax  Store fee
    #1 Web    paid     70  0.99  0.00       0.33

    Tax           0.00
    Store fees    0.33
    App           0.33
    Creator: Mia  0.33
    Cash value    0.99

    """
  input = history_json([purchase_json(web_pack + `, "store_fee_flat": 0.30`), gift_json(70)])
  with_tool(() => {
    expect run_command("", input: input) == CommandResult { stdout: expected }
  })
}

test "with a flat fee of 0, or none, the store has just its percent" with scenarios {
  expected = """
    Rose, 70 coins: Mia gets 0.48 of the 0.99 paid (48.5%)

    Purchase  Kind  Coins  Cash   Tax  Store fee
    #1 Web    paid     70  0.99  0.00       0.03

    Tax           0.00
    Store fees    0.03
    App           0.48
    Creator: Mia  0.48
    Cash value    0.99

    """
  flat_fee = each(`, "store_fee_flat": 0`, "")
  input = history_json([purchase_json(web_pack + flat_fee), gift_json(70)])
  with_tool(() => {
    expect run_command("", input: input) == CommandResult { stdout: expected }
  })
}

test "a flat fee can be written as a string" with scenarios {
  expected = """
    Galaxy, 1,600 coins: Mia gets 3.495 of the 17.000 paid (20.6%)

    Purchase        Kind   Coins    Cash    Tax  Store fee
    #1 Phone store  paid   1,000  12.000  2.000      3.000
    #1 Phone store  bonus    100   0.000  0.000      0.000
    #2 Web          paid     500   5.000  0.000      0.350

    Tax                 2.000
    Store fees          3.350
    App                 5.825
    Agency: Starlight   1.165
    Co-host: Leo        1.165
    Creator: Mia        3.495
    Cash value         17.000

    """
  input = galaxy.replace(`"Web", `, `"Web", "store_fee_flat": "0.30", `)
  with_tool(() => {
    expect run_command("", input: input) == CommandResult { stdout: expected }
  })
}

test "a flat fee that's written wrongly is refused as a price is" with scenarios {
  (written, problem) = each(
    ("-0.30", "must be at least 0"),
    ("0.305", "must have at most 2 digits after the point"),
    (`"free"`, "must be a number"),
    ("null", "is null"),
  )

  with_tool(() => {
    expect_refused(
      [purchase_json(`"price": ` + written), gift_json(1)],
      `"events[0].price": ` + problem,
    )
    expect_refused(
      [purchase_json(web_pack + `, "store_fee_flat": ` + written), gift_json(1)],
      `"events[0].store_fee_flat": ` + problem,
    )
  })
}

test "a flat fee that the price can't cover is refused" with scenarios {
  (pack, flat_fee) = each(
    (`"price": 0.25, "paid_coins": 10`, "0.30"),
    (web_pack, "0.97"),
    (web_pack, "92233720368547758.07"),
    (`"price": 12, "paid_coins": 70, "tax_percent": 20, "store_fee_percent": 2.9`, "9.72"),
    (`"price": 1, "paid_coins": 1, "store_fee_percent": 100`, "0.01"),
    (`"price": 0.01, "paid_coins": 1, "tax_percent": 100`, "0.01"),
    (`"bonus_coins": 5`, "0.01"),
  )

  options = each("", "--statement")
  with_tool(
    () => expect_refused(
      [purchase_json(pack + `, "store_fee_flat": ` + flat_fee), gift_json(1)],
      `"events[0]": store_fee_flat is more than the price leaves after tax and the percent fee`,
      options,
    )
  )
}
