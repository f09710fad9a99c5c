// The statements that the command prints, and those that it refuses.
import json
import server/scenarios { CommandResult, run_command }
import ./inputs { galaxy, gift_json, history_json, plain_pack, purchase_json, winter }
import ./main { expect_refused, with_tool }

test "a statement is printed instead of the receipts" with scenarios {
  expected = """
    Statement, start to end: creators get 3.54 of the 17.00 spent

    Balance  Paid coins  Bonus coins   Cash
    Opening           0            0   0.00
    Bought        2,000          100  22.00
    Spent         1,500          100  17.00
    Closing         500            0   5.00

    Creator  Gifts  Coins  Cash value      Gets  Percent
    Mia          1  1,600   17.000000  3.540000    20.8%

    Paid to             Amount     Exact
    Creator: Mia          3.54  3.540000
    Co-host: Leo          1.18  1.180000
    Agency: Starlight     1.18  1.180000
    App                   5.90  5.900000
    Store: Phone store    3.00  3.000000
    Store: Web            0.20  0.200000
    Tax                   2.00  2.000000

    """
  with_tool(() => {
    expect run_command("--statement galaxy.json") == CommandResult { stdout: expected }

    as_json = json.parse(run_command("--statement --json galaxy.json").stdout)
    expect as_json.at("lines").items().map(line => line.at("role").text()).join(" ")
      == "creator cohost agency app store store tax"
  })
}

test "co-hosts are in the gift's order on a receipt, and largest first on a statement"
    with scenarios {
  cohosts = `"cohosts": [{"name": "Ana", "percent": 40}, {"name": "Leo", "percent": 60}]`
  input = history_json([purchase_json(plain_pack), gift_json(100, partners: cohosts)])
  with_tool(() => {
    expect run_command("", input: input).stdout.contains("Co-host: Ana  0.20\nCo-host: Leo  0.30\n")
    expect run_command("--statement", input: input).stdout.lines()[8..] == [
      "Creator  Gifts  Coins  Cash value      Gets  Percent",
      "Mia          1    100    1.000000  0.000000     0.0%",
      "",
      "Paid to       Amount     Exact",
      "Creator: Mia    0.00  0.000000",
      "Co-host: Leo    0.30  0.300000",
      "Co-host: Ana    0.20  0.200000",
      "App             0.50  0.500000",
      "Store: Web      0.00  0.000000",
      "Tax             0.00  0.000000",
    ]
  })
}

test "the options give a statement's first and last days" with scenarios {
  (options, headline) = each(
    (
      "--from 2026-12-01 --to 2026-12-31",
      "2026-12-01 to 2026-12-31: creators get 0.14 of the 0.56",
    ),
    (
      "--from 2026-12-01 --to 2026-12-01",
      "2026-12-01 to 2026-12-01: creators get 0.10 of the 0.43",
    ),
    ("--from 2027-01-01", "2027-01-01 to end: creators get 0.12 of the 0.42"),
    ("--to 2026-11-30", "start to 2026-11-30: creators get 0.00 of the 0.01"),
  )

  with_tool(() => {
    expect run_command("--statement {options}", input: winter).stdout.lines()[0]
      == "Statement, {headline} spent"
  })
}

test "a statement can be printed as JSON" with scenarios {
  expected = `{"to":"2026-11-30",`
    + `"opening":{"paid_coins":0,"bonus_coins":0,"cash":0.00},`
    + `"bought":{"paid_coins":70,"bonus_coins":5,"cash":0.99},`
    + `"spent":{"paid_coins":1,"bonus_coins":0,"cash":0.01},`
    + `"closing":{"paid_coins":69,"bonus_coins":5,"cash":0.98},`
    + `"creators":[{"name":"Mia","gifts":1,"coins":1,"cash_value":0.014143,"gets":0.004071}],`
    + `"lines":[{"role":"creator","name":"Mia","amount":0.00,"exact":0.004071},`
    + `{"role":"app","amount":0.01,"exact":0.004072},`
    + `{"role":"store","name":"Web","amount":0.00,"exact":0.003571},`
    + `{"role":"tax","amount":0.00,"exact":0.002429}]}`
  with_tool(() => {
    expect run_command("--statement --json --to 2026-11-30", input: winter)
      == CommandResult { stdout: "{json.pretty(expected)}\n" }
    expect run_command("--statement --json --from 2027-01-01", input: winter).stdout
      .starts_with("\{\n  \"from\": \"2027-01-01\",\n  \"opening\": ")
  })
}

test "a first or last day is refused for undated events" with scenarios {
  option = each("--from", "--to")
  message = "the events have no dates, so a statement can't have a first or last day"
  with_tool(() => {
    expect run_command("--statement {option} 2026-12-01 galaxy.json")
      == CommandResult { exit_code: 1, stderr: "gift-trace: {message}\n" }
  })
}

test "an event that's refused after the period refuses the statement" with scenarios {
  events = [
    purchase_json(`"bonus_coins": 1`, date: "2026-12-01"),
    gift_json(1, date: "2026-12-01"),
    gift_json(1, date: "2026-12-09"),
  ]

  message = `"events[2]": the gift costs 1 coin, but the viewer has 0`
  with_tool(() => expect_refused(events, message, "--statement --to 2026-12-01"))
}

test "a statement whose coins can't be counted is refused, but its receipts aren't" with scenarios {
  events = [
    purchase_json(`"bonus_coins": 9223372036854775807`, date: "2026-12-01"),
    gift_json(Int.max_value(), date: "2026-12-01"),
    purchase_json(`"bonus_coins": 1`, date: "2026-12-02"),
  ]

  input = history_json(events)
  with_tool(() => {
    expect run_command("", input: input).stdout.lines()[0]
      == "Rose, 9,223,372,036,854,775,807 coins: no cash value, so Mia gets nothing"
    expect run_command("--statement --to 2026-12-01", input: input).stdout.lines()[4]
      == "Bought            0  9,223,372,036,854,775,807  0.00"
    expect run_command("--statement --from 2026-12-02", input: input).stdout.lines()[4]
      == "Bought            0            1  0.00"
    expect_refused(events, "the statement would have more coins than can be counted", "--statement")
  })
}
