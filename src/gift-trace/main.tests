// These tests run the real main on a simulated machine.
import gifts { Receipt }
import server/scenarios { CommandResult, run_command }

const galaxy: Str = embed "../../examples/galaxy.json"
const winter: Str = embed "../../examples/winter.json"

fn with_tool(scene: fn()) {
  scenarios.run(main, autostart: false, files: [("galaxy.json", galaxy)], scene)
}

// These three write a history's JSON. They escape nothing, so that a test can write it wrongly.
fn history_json(events: [Text], order: Str = "paid_first") -> Text {
  terms = `{"spending_order": "` + order + `", "app_percent": 50}`
  `{"terms": ` + terms + `, "events": [` + events.join(", ") + "]}"
}

fn purchase_json(fields: Str, store: Str = "Web", date: Str = "") -> Text {
  event_json("purchase", date, `"store": "` + store + `", ` + fields)
}

// `partners` has any more fields of `to`, such as its agency.
fn gift_json(
  coins: Int,
  creator: Str = "Mia",
  name: Str = "Rose",
  partners: Str = "",
  date: Str = "",
) -> Text {
  to = `"creator": "` + creator + `"` + if partners.is_empty() { "" } else { ", {partners}" }
  event_json("gift", date, `"name": "` + name + `", "coins": ` + "{coins}" + `, "to": {` + to + "}")
}

// An empty date is left out.
fn event_json(kind: Str, date: Str, fields: Str) -> Text {
  dated = if date.is_empty() { "" } else { `"date": "` + date + `", ` }
  `{"type": "` + kind + `", ` + dated + fields + "}"
}

fn expect_refused(events: [Text], message: Str, options: Str = "") {
  expect run_command(options, input: history_json(events))
    == CommandResult { exit_code: 1, stderr: "gift-trace: {message}\n" }
}

test "a receipt shows the coins that were spent, and who gets the money" with scenarios {
  expected = """
    Galaxy, 1,600 coins: Mia gets 3.54 of the 17.00 paid (20.8%)

    Purchase        Kind   Coins   Cash   Tax  Store fee
    #1 Phone store  paid   1,000  12.00  2.00       3.00
    #1 Phone store  bonus    100   0.00  0.00       0.00
    #2 Web          paid     500   5.00  0.00       0.20

    Tax                 2.00
    Store fees          3.20
    App                 5.90
    Agency: Starlight   1.18
    Co-host: Leo        1.18
    Creator: Mia        3.54
    Cash value         17.00

    """
  with_tool(() => {
    expect run_command("galaxy.json") == CommandResult { stdout: expected }
  })
}

test "receipts can be printed as JSON" with scenarios {
  expected = `[{"gift":"Galaxy","coins":1600,"draws":[`
    + `{"purchase_number":1,"store":"Phone store","kind":"paid","coins":1000,`
    + `"cash_value":12.000000,"tax":2.000000,"store_fee":3.000000},`
    + `{"purchase_number":1,"store":"Phone store","kind":"bonus","coins":100,`
    + `"cash_value":0.000000,"tax":0.000000,"store_fee":0.000000},`
    + `{"purchase_number":2,"store":"Web","kind":"paid","coins":500,`
    + `"cash_value":5.000000,"tax":0.000000,"store_fee":0.200000}],`
    + `"cash_value":17.000000,"tax":2.000000,"store_fees":3.200000,"shares":{"app":5.900000,`
    + `"agency":{"name":"Starlight","amount":1.180000},"cohosts":[{"name":"Leo","amount":1.180000}],`
    + `"creator":{"name":"Mia","amount":3.540000}}}]`
  printed = CommandResult { stdout: "{json.pretty(expected)}\n" }
  with_tool(() => {
    expect run_command("--json galaxy.json") == printed
    expect run_command("--json", input: galaxy) == printed
  })
}

test "a receipt shows parts of a cent" with scenarios {
  input = history_json([purchase_json(`"price": 1.00, "paid_coins": 100`), gift_json(1)])
  expected = """
    Rose, 1 coin: Mia gets 0.005 of the 0.010 paid (50.0%)

    Purchase  Kind  Coins   Cash    Tax  Store fee
    #1 Web    paid      1  0.010  0.000      0.000

    Tax           0.000
    Store fees    0.000
    App           0.005
    Creator: Mia  0.005
    Cash value    0.010

    """
  with_tool(() => {
    expect run_command("", input: input) == CommandResult { stdout: expected }
    expect run_command("--json", input: input).stdout.contains(`"amount": 0.005000`)
  })
}

test "the headline's percent keeps one place" with scenarios {
  pack = `"price": 0.99, "paid_coins": 70, "tax_percent": 20, "store_fee_percent": 30`
  input = history_json([purchase_json(pack), gift_json(1)])
  with_tool(() => {
    expect run_command("", input: input).stdout.lines()[0]
      == "Rose, 1 coin: Mia gets 0.004071 of the 0.014143 paid (28.8%)"
  })
}

test "if tax takes the whole price, there's no fee" with scenarios {
  pack = `"price": 0.01, "paid_coins": 1, "tax_percent": 100, "store_fee_percent": 30`
  input = history_json([purchase_json(pack), gift_json(1)])
  expected = """
    Rose, 1 coin: Mia gets 0.00 of the 0.01 paid (0.0%)

    Purchase  Kind  Coins  Cash   Tax  Store fee
    #1 Web    paid      1  0.01  0.01       0.00

    Tax           0.01
    Store fees    0.00
    App           0.00
    Creator: Mia  0.00
    Cash value    0.01

    """
  with_tool(() => {
    expect run_command("", input: input) == CommandResult { stdout: expected }
  })
}

const web_pack = `"price": 0.99, "paid_coins": 70, "store_fee_percent": 2.9`

test "a flat fee is a part of the store's fee" with scenarios {
  expected = """
    Rose, 70 coins: Mia gets 0.33 of the 0.99 paid (33.3%)

    Purchase  Kind  Coins  Cash   Tax  Store fee
    #1 Web    paid     70  0.99  0.00       0.33

    Tax           0.00
    Store fees    0.33
    App           0.33
    Creator: Mia  0.33
    Cash value    0.99

    """
  input = history_json([purchase_json(web_pack + `, "store_fee_flat": 0.30`), gift_json(70)])
  with_tool(() => {
    expect run_command("", input: input) == CommandResult { stdout: expected }
  })
}

test "with a flat fee of 0, or none, the store has just its percent" with scenarios {
  expected = """
    Rose, 70 coins: Mia gets 0.48 of the 0.99 paid (48.5%)

    Purchase  Kind  Coins  Cash   Tax  Store fee
    #1 Web    paid     70  0.99  0.00       0.03

    Tax           0.00
    Store fees    0.03
    App           0.48
    Creator: Mia  0.48
    Cash value    0.99

    """
  flat_fee = each(`, "store_fee_flat": 0`, "")
  input = history_json([purchase_json(web_pack + flat_fee), gift_json(70)])
  with_tool(() => {
    expect run_command("", input: input) == CommandResult { stdout: expected }
  })
}

test "a flat fee can be written as a string" with scenarios {
  expected = """
    Galaxy, 1,600 coins: Mia gets 3.495 of the 17.000 paid (20.6%)

    Purchase        Kind   Coins    Cash    Tax  Store fee
    #1 Phone store  paid   1,000  12.000  2.000      3.000
    #1 Phone store  bonus    100   0.000  0.000      0.000
    #2 Web          paid     500   5.000  0.000      0.350

    Tax                 2.000
    Store fees          3.350
    App                 5.825
    Agency: Starlight   1.165
    Co-host: Leo        1.165
    Creator: Mia        3.495
    Cash value         17.000

    """
  input = galaxy.replace(`"Web", `, `"Web", "store_fee_flat": "0.30", `)
  with_tool(() => {
    expect run_command("", input: input) == CommandResult { stdout: expected }
  })
}

test "a flat fee that's written wrongly is refused as a price is" with scenarios {
  (written, problem) = each(
    ("-0.30", "must be at least 0"),
    ("0.305", "must have at most 2 digits after the point"),
    (`"free"`, "must be a number"),
    ("null", "is null"),
  )

  with_tool(() => {
    expect_refused(
      [purchase_json(`"price": ` + written), gift_json(1)],
      `"events[0].price": ` + problem,
    )
    expect_refused(
      [purchase_json(web_pack + `, "store_fee_flat": ` + written), gift_json(1)],
      `"events[0].store_fee_flat": ` + problem,
    )
  })
}

test "a flat fee that the price can't cover is refused" with scenarios {
  (pack, flat_fee) = each(
    (`"price": 0.25, "paid_coins": 10`, "0.30"),
    (web_pack, "0.97"),
    (web_pack, "92233720368547758.07"),
    (`"price": 12, "paid_coins": 70, "tax_percent": 20, "store_fee_percent": 2.9`, "9.72"),
    (`"price": 1, "paid_coins": 1, "store_fee_percent": 100`, "0.01"),
    (`"price": 0.01, "paid_coins": 1, "tax_percent": 100`, "0.01"),
    (`"bonus_coins": 5`, "0.01"),
  )

  options = each("", "--statement")
  with_tool(
    () => expect_refused(
      [purchase_json(pack + `, "store_fee_flat": ` + flat_fee), gift_json(1)],
      `"events[0]": store_fee_flat is more than the price leaves after tax and the percent fee`,
      options,
    )
  )
}

test "the most that can be paid is printed exactly, and a cent more is refused" with scenarios {
  events: List<Text> = [purchase_json(`"price": 9223372036854.77, "paid_coins": 1`), gift_json(1)]
  with_tool(() => {
    expect run_command("", input: history_json(events)).stdout.lines()[0]
      == "Rose, 1 coin: Mia gets 4,611,686,018,427.385 of the 9,223,372,036,854.770 paid (50.0%)"
    expect_refused(
      events + [purchase_json(`"price": 0.01, "paid_coins": 1`)],
      `"events[2]": the purchases add up to more coins or money than can be counted`,
    )
  })
}

// A pack with bonus coins, a second pack, and then two gifts. Each order spends them differently.
fn two_gifts(order: Str) -> Text {
  events = [
    purchase_json(`"price": 4, "paid_coins": 2, "bonus_coins": 1`, store: "Phone"),
    purchase_json(`"price": 1, "paid_coins": 1`),
    gift_json(1, name: "Tulip"),
    gift_json(2, creator: "Leo"),
  ]

  history_json(events, order)
}

test "several receipts are printed oldest first, with a blank line between them" with scenarios {
  expected = """
    Tulip, 1 coin: Mia gets 1.00 of the 2.00 paid (50.0%)

    Purchase  Kind  Coins  Cash   Tax  Store fee
    #1 Phone  paid      1  2.00  0.00       0.00

    Tax           0.00
    Store fees    0.00
    App           1.00
    Creator: Mia  1.00
    Cash value    2.00

    Rose, 2 coins: Leo gets 1.50 of the 3.00 paid (50.0%)

    Purchase  Kind  Coins  Cash   Tax  Store fee
    #1 Phone  paid      1  2.00  0.00       0.00
    #2 Web    paid      1  1.00  0.00       0.00

    Tax           0.00
    Store fees    0.00
    App           1.50
    Creator: Leo  1.50
    Cash value    3.00

    """
  with_tool(() => {
    expect run_command("", input: two_gifts("paid_first")) == CommandResult { stdout: expected }
  })
}

table Spending | printed: Str {
  pack_by_pack | "Tulip: #1 1 paid; Rose: #1 1 paid, #1 1 bonus"
  paid_first   | "Tulip: #1 1 paid; Rose: #1 1 paid, #2 1 paid"
  bonus_first  | "Tulip: #1 1 bonus; Rose: #1 2 paid"
}

fn summary(receipt: Receipt) -> Text {
  draws = receipt.draws.map(draw => "#{draw.purchase_number} {draw.coins} {draw.kind.name}")
  "{receipt.gift}: {draws.join(", ")}"
}

test "coins are spent in the history's spending order" with scenarios {
  order = each(Spending.all)
  with_tool(() => {
    result = run_command("--json", input: two_gifts(order.name))
    receipts = json.decode<List<Receipt>>(result.stdout)
    expect receipts.map(receipt => summary(receipt)).join("; ") == order.printed
  })
}

test "a history with no gifts has no receipts" with scenarios {
  with_tool(() => {
    expect run_command("", input: history_json([])) == CommandResult {}
    expect run_command("--json", input: history_json([])) == CommandResult { stdout: "[]\n" }
  })
}

test "a gift can't spend coins that are bought after it" with scenarios {
  events = [
    purchase_json(`"bonus_coins": 2`),
    gift_json(1),
    gift_json(2, name: "Tulip"),
    purchase_json(`"bonus_coins": 9`),
  ]

  with_tool(
    () => expect_refused(events, `"events[2]": the gift costs 2 coins, but the viewer has 1`)
  )
}

table BadPurchase | fields: Str                       | message: Str {
  part_cent       | `"price": 0.999, "paid_coins": 1` | `.price": must have at most 2 digits after the point`
  over_a_unit     | `"price": 1.001, "paid_coins": 1` | `.price": must have at most 2 digits after the point`
  negative        | `"price": -1, "paid_coins": 1`    | `.price": must be at least 0`
  no_coins        | `"price": 1, "bonus_coins": 5`    | `": a purchase with a price needs paid_coins`
  no_price        | `"paid_coins": 1`                 | `": paid_coins need a price, and free coins are bonus_coins`
  owed_coins      | `"bonus_coins": -1`               | `.bonus_coins": must be at least 0`
  large_fee       | `"store_fee_percent": 101`        | `.store_fee_percent": must be 0 to 100`
}

test "a purchase that makes no sense is refused" with scenarios {
  bad = each(BadPurchase.all)
  with_tool(() => expect_refused([purchase_json(bad.fields)], `"events[0]` + bad.message))
}

test "a gift that makes no sense is refused" with scenarios {
  cohosts = `"cohosts": [{"name": "Leo", "percent": 60}, {"name": "Ana", "percent": 40.0001}]`
  with_tool(() => {
    expect_refused(
      [gift_json(1, creator: "")],
      `"events[0].to.creator": must have from 1 to 200 characters`,
    )
    expect_refused([gift_json(0)], `"events[0].coins": must be at least 1`)
    expect_refused(
      [gift_json(1, partners: cohosts)],
      `"events[0].to.cohosts": the co-hosts' percents add up to more than 100`,
    )
  })
}

test "a very long store's name is refused, and isn't printed for each gift" with scenarios {
  reward = purchase_json(`"bonus_coins": 4000`, store: "x".repeat(120_000))
  input = history_json([reward, gift_json(1), gift_json(1), gift_json(1)])
  with_tool(() => {
    result = run_command("", input: input)
    expect (result.exit_code, result.stdout.size) == (1, 0)
    expect result.stderr
      == `gift-trace: "events[0].store": must have from 1 to 200 characters` + "\n"
  })
}

test "a store's name can have 200 letters of two bytes each, but not 201" with scenarios {
  longest = purchase_json(`"bonus_coins": 4000`, store: "\u{e9}".repeat(200))
  too_long = purchase_json(`"bonus_coins": 4000`, store: "\u{e9}".repeat(201))
  with_tool(() => {
    expect run_command("", input: history_json([longest])) == CommandResult {}
    expect_refused([too_long], `"events[0].store": must have from 1 to 200 characters`)
  })
}

test "a name that's cut inside an emoji is refused, and the message says where" with scenarios {
  pack = purchase_json(`"price": 1, "paid_coins": 100`)
  (cut, whole) = (gift_json(1, creator: `Mia \ud83c`), gift_json(1, creator: `Mia \ud83c\udf39`))
  with_tool(() => {
    expect_refused([pack, cut], `"events[1].to.creator": has half of a surrogate pair`)
    expect run_command("", input: history_json([pack, whole])).stdout
      .starts_with("Rose, 1 coin: Mia \u{1f339} gets 0.005")
  })
}

// Each name and date in this history is written as its path.
const every_text = `{"type": "purchase", "date": "events[0].date", "store": "events[0].store",`
  + `"bonus_coins": 1}, {"date": "events[1].date", "name": "events[1].name", "coins": 1, "to": {`
  + `"creator": "events[1].to.creator", "agency": {"name": "events[1].to.agency.name",`
  + `"percent": 1}, "cohosts": [{"name": "events[1].to.cohosts[0].name", "percent": 1},`
  + `{"name": "events[1].to.cohosts[1].name", "percent": 1}]}, "type": "gift"}`

test "whatever is wrong with a name or a date, the message has its path" with scenarios {
  paths = every_text.split('"').filter(word => word.starts_with("events["))
  path = paths[each(0..paths.size)]
  bad = each(`"Mia \ud83c"`, `"\udf39 Mia"`, `"\ud83c\ud83c\udf39"`, `""`, "7", "[]", `{}`)

  // A date is a good name too.
  var events = every_text.replace("\"{path}\"", bad)
  for other in paths { events = events.replace(other, "2026-12-01") }
  with_tool(() => {
    result = run_command("", input: history_json([events]))
    expect (result.exit_code, result.stdout) == (1, "")
    expect result.stderr.starts_with("gift-trace: \"{path}\": ")
  })
}

test "purchases that can't be added up are refused" with scenarios {
  huge = purchase_json(`"bonus_coins": 9223372036854775807`)
  with_tool(
    () => expect_refused(
      [huge, huge],
      `"events[1]": the purchases add up to more coins or money than can be counted`,
    )
  )
}

test "a misspelled fee isn't taken as no fee" with scenarios {
  with_tool(() => {
    result = run_command("", input: galaxy.replace("store_fee_percent", "store_fee_precent"))
    expect result.exit_code == 1 and result.stdout == ""
    expect result.stderr.contains("Did you mean store_fee_percent?")
  })
}

test "a missing file exits with 2" with scenarios {
  with_tool(() => {
    expect run_command("x")
      == CommandResult { exit_code: 2, stderr: "gift-trace: \"x\": no such file or folder\n" }
  })
}

test "a wrong option exits with 2" with scenarios {
  with_tool(() => {
    expect run_command("--xml galaxy.json")
      == CommandResult { exit_code: 2, stderr: "gift-trace: unknown option --xml (see --help)\n" }
  })
}

test "dates change no receipt" with scenarios {
  dated = galaxy.replace(`{"type"`, `{"date": "2024-02-29", "type"`)
  options = each("", "--json")
  with_tool(() => {
    expect run_command(options, input: dated) == run_command(options, input: galaxy)
  })
}

table BadDates | first: Str   | second: Str  | message: Str {
  backwards    | "2026-12-02" | "2026-12-01" | `": its date, 2026-12-01, is earlier than the one before it, 2026-12-02`
  only_first   | "2026-12-01" | ""           | `": it needs a date, since the first event has one`
  only_second  | ""           | "2026-12-01" | `": it can't have a date, since the first event has none`
  no_such_day  | "2026-12-01" | "2027-02-29" | `.date": must be a date, such as 2026-01-02`
  too_short    | "2026-12-01" | "2027-1-5"   | `.date": must be a date, such as 2026-01-02`
  year_zero    | "0001-01-01" | "0000-12-31" | `.date": must be in the years 0001 to 9999`
}

test "an event with a bad date is refused" with scenarios {
  bad = each(BadDates.all)
  options = each("", "--statement")
  events = [purchase_json(`"bonus_coins": 1`, date: bad.first), gift_json(1, date: bad.second)]
  with_tool(() => expect_refused(events, `"events[1]` + bad.message, options))
}

test "dates can run from the year 1 to the year 9999" with scenarios {
  dated = [purchase_json(`"bonus_coins": 1`, date: "0001-01-01"), gift_json(1, date: "9999-12-31")]
  undated = [purchase_json(`"bonus_coins": 1`), gift_json(1)]
  with_tool(() => {
    expect run_command("", input: history_json(dated))
      == run_command("", input: history_json(undated))
  })
}

test "a statement is printed instead of the receipts" with scenarios {
  expected = """
    Statement, start to end: creators get 3.54 of the 17.00 spent

    Balance  Paid coins  Bonus coins   Cash
    Opening           0            0   0.00
    Bought        2,000          100  22.00
    Spent         1,500          100  17.00
    Closing         500            0   5.00

    Creator  Gifts  Coins  Cash value      Gets  Percent
    Mia          1  1,600   17.000000  3.540000    20.8%

    Paid to             Amount     Exact
    Creator: Mia          3.54  3.540000
    Co-host: Leo          1.18  1.180000
    Agency: Starlight     1.18  1.180000
    App                   5.90  5.900000
    Store: Phone store    3.00  3.000000
    Store: Web            0.20  0.200000
    Tax                   2.00  2.000000

    """
  with_tool(() => {
    expect run_command("--statement galaxy.json") == CommandResult { stdout: expected }

    as_json = json.parse(run_command("--statement --json galaxy.json").stdout)
    expect as_json.at("lines").items().map(line => line.at("role").text()).join(" ")
      == "creator cohost agency app store store tax"
  })
}

test "the options give a statement's first and last days" with scenarios {
  (options, headline) = each(
    (
      "--from 2026-12-01 --to 2026-12-31",
      "2026-12-01 to 2026-12-31: creators get 0.14 of the 0.56",
    ),
    (
      "--from 2026-12-01 --to 2026-12-01",
      "2026-12-01 to 2026-12-01: creators get 0.10 of the 0.43",
    ),
    ("--from 2027-01-01", "2027-01-01 to end: creators get 0.12 of the 0.42"),
    ("--to 2026-11-30", "start to 2026-11-30: creators get 0.00 of the 0.01"),
  )

  with_tool(() => {
    expect run_command("--statement {options}", input: winter).stdout.lines()[0]
      == "Statement, {headline} spent"
  })
}

test "a statement can be printed as JSON" with scenarios {
  expected = `{"to":"2026-11-30",`
    + `"opening":{"paid_coins":0,"bonus_coins":0,"cash":0.00},`
    + `"bought":{"paid_coins":70,"bonus_coins":5,"cash":0.99},`
    + `"spent":{"paid_coins":1,"bonus_coins":0,"cash":0.01},`
    + `"closing":{"paid_coins":69,"bonus_coins":5,"cash":0.98},`
    + `"creators":[{"name":"Mia","gifts":1,"coins":1,"cash_value":0.014143,"gets":0.004071}],`
    + `"lines":[{"role":"creator","name":"Mia","amount":0.00,"exact":0.004071},`
    + `{"role":"app","amount":0.01,"exact":0.004072},`
    + `{"role":"store","name":"Web","amount":0.00,"exact":0.003571},`
    + `{"role":"tax","amount":0.00,"exact":0.002429}]}`
  with_tool(() => {
    expect run_command("--statement --json --to 2026-11-30", input: winter)
      == CommandResult { stdout: "{json.pretty(expected)}\n" }
    expect run_command("--statement --json --from 2027-01-01", input: winter).stdout
      .starts_with("\{\n  \"from\": \"2027-01-01\",\n  \"opening\": ")
  })
}

test "a period that makes no sense exits with 2, before the history is read" with scenarios {
  (options, message) = each(
    ("--statement --from 2027-02-29", "--from must be a date, such as 2026-01-02"),
    ("--statement --to 2027-1-5", "--to must be a date, such as 2026-01-02"),
    ("--statement --to 0000-12-31", "--to: must be in the years 0001 to 9999"),
    ("--statement --from 2026-12-02 --to 2026-12-01", "--from is later than --to"),
    ("--to 2026-12-01", "--from and --to need --statement"),
    ("--from 2026-12-01", "--from and --to need --statement"),
  )

  with_tool(() => {
    expect run_command(options, input: "not a history")
      == CommandResult { exit_code: 2, stderr: "gift-trace: {message} (see --help)\n" }
  })
}

test "a first or last day is refused for undated events" with scenarios {
  option = each("--from", "--to")
  message = "the events have no dates, so a statement can't have a first or last day"
  with_tool(() => {
    expect run_command("--statement {option} 2026-12-01 galaxy.json")
      == CommandResult { exit_code: 1, stderr: "gift-trace: {message}\n" }
  })
}

test "an event that's refused after the period refuses the statement" with scenarios {
  events = [
    purchase_json(`"bonus_coins": 1`, date: "2026-12-01"),
    gift_json(1, date: "2026-12-01"),
    gift_json(1, date: "2026-12-09"),
  ]

  message = `"events[2]": the gift costs 1 coin, but the viewer has 0`
  with_tool(() => expect_refused(events, message, "--statement --to 2026-12-01"))
}

test "a statement whose coins can't be counted is refused, but its receipts aren't" with scenarios {
  events = [
    purchase_json(`"bonus_coins": 9223372036854775807`, date: "2026-12-01"),
    gift_json(Int.max_value(), date: "2026-12-01"),
    purchase_json(`"bonus_coins": 1`, date: "2026-12-02"),
  ]

  input = history_json(events)
  with_tool(() => {
    expect run_command("", input: input).stdout.lines()[0]
      == "Rose, 9,223,372,036,854,775,807 coins: no cash value, so Mia gets nothing"
    expect run_command("--statement --to 2026-12-01", input: input).stdout.lines()[4]
      == "Bought            0  9,223,372,036,854,775,807  0.00"
    expect run_command("--statement --from 2026-12-02", input: input).stdout.lines()[4]
      == "Bought            0            1  0.00"
    expect_refused(events, "the statement would have more coins than can be counted", "--statement")
  })
}

test "a date of null counts as left out" with scenarios {
  with_tool(() => {
    expect run_command("", input: galaxy.replace(`"gift", `, `"gift", "date": null, `))
      == run_command("galaxy.json")
  })
}
