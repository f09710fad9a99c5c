import ./cases { day, gift, history_of, pack, period, reward, shared_gift, thirds, winter }
import ./gifts { Terms }
import ./packs { Purchase }
import ./sharing { Partner, Recipients }
import ./wallet { SpendingOrder }

const galaxy: Str = embed "examples/galaxy.json"
const most = Int.max_value()

// Opening, Bought, Spent and Closing, each as its paid coins, bonus coins and cash.
fn Statement.balances(self) -> Text {
  [@opening, @bought, @spent, @closing]
    .map(row => "{row.paid_coins} {row.bonus_coins} {row.cash}")
    .join(", ")
}

table Winter | from: Str    | to: Str      | balances: Str {
  november   | ""           | "2026-11-30" | "0 0 0.00, 70 5 0.99, 1 0 0.01, 69 5 0.98"
  december   | "2026-12-01" | "2026-12-31" | "69 5 0.98, 0 0 0.00, 39 0 0.56, 30 5 0.42"
  january    | "2027-01-01" | ""           | "30 5 0.42, 0 0 0.00, 30 5 0.42, 0 0 0.00"
  whole      | ""           | ""           | "0 0 0.00, 70 5 0.99, 70 5 0.99, 0 0 0.00"
  too_early  | ""           | "2026-11-29" | "0 0 0.00, 0 0 0.00, 0 0 0.00, 0 0 0.00"
  quiet      | "2026-12-02" | "2026-12-30" | "39 5 0.55, 0 0 0.00, 0 0 0.00, 39 5 0.55"
}

test "a period has the events from its first day to its last" {
  part = each(Winter.all)
  expect Statement.of(winter(), period(part.from, part.to)).balances() == part.balances
}

test "undated events have a statement, but not for a period with a first or last day" {
  history = json.decode<History>(galaxy)
  expect Statement.of(history).balances() == "0 0 0.00, 2000 100 22.00, 1500 100 17.00, 500 0 5.00"
  expect Statement.of(history, period("2026-12-01", "")) fails NoStatement.undated
  expect Statement.of(history, period("", "2026-12-01")) fails NoStatement.undated
}

test "a history with no events has a statement for any period" {
  expect Statement.of(history_of([]), period("2026-12-01", "2026-12-31")).balances()
    == "0 0 0.00, 0 0 0.00, 0 0 0.00, 0 0 0.00"
}

test "one day after another loses no cent" {
  (date, balances) = each(
    ("2026-12-01", "0 0 0.00, 3 0 1.00, 1 0 0.33, 2 0 0.67"),
    ("2026-12-02", "2 0 0.67, 0 0 0.00, 1 0 0.34, 1 0 0.33"),
    ("2026-12-03", "1 0 0.33, 0 0 0.00, 1 0 0.33, 0 0 0.00"),
  )

  expect Statement.of(thirds(), period(date, date)).balances() == balances
}

test "half a cent that's still held is rounded up" {
  statement = Statement.of(history_of([pack("", 1, 200), gift("", "Mia", 1)]))
  expect statement.balances() == "0 0 0.00, 200 0 1.00, 1 0 0.00, 199 0 1.00"
}

test "an event after the period still refuses the history" {
  history = history_of(thirds().events + [gift("2026-12-09", "Mia", 1)])
  expect Statement.of(history, period("", "2026-12-01")) fails Refused { event_index: 4, .. }
}

test "only the coins that a statement shows have to be few enough to count" {
  history = history_of([
    reward("2026-12-01", most),
    gift("2026-12-01", "Mia", most),
    reward("2026-12-02", 1),
    gift("2026-12-03", "Leo", 1),
  ])

  expect Statement.of(history, period("2026-12-01", "2026-12-01")).balances()
    == "0 0 0.00, 0 {most} 0.00, 0 {most} 0.00, 0 0 0.00"
  expect Statement.of(history, period("2026-12-02", "2026-12-02")).balances()
    == "0 0 0.00, 0 1 0.00, 0 0 0.00, 0 1 0.00"
  expect Statement.of(history, period("2026-12-04", "")).balances()
    == "0 0 0.00, 0 0 0.00, 0 0 0.00, 0 0 0.00"
  expect Statement.of(history, period("2026-12-01", "2026-12-02")) fails NoStatement.count_too_large
}

test "Spent can be too large to count where Bought isn't" {
  (first, second) = each(
    (reward("2026-12-01", most), reward("2026-12-02", 1)),
    (pack("2026-12-01", 1, most), pack("2026-12-02", 1, 1)),
  )

  history =
    history_of([first, gift("2026-12-02", "Mia", most), second, gift("2026-12-02", "Leo", 1)])
  expect Statement.of(history, period("2026-12-02", "")) fails NoStatement.count_too_large
}

test "the most that can be paid is held, and then spent, to the cent" {
  history = history_of([pack("2026-12-01", 9_223_372_036_854.77, 1), gift("2026-12-02", "Mia", 1)])
  expect Statement.of(history, period("2026-12-02", "")).balances()
    == "1 0 9223372036854.77, 0 0 0.00, 1 0 9223372036854.77, 0 0 0.00"
}

// Each line's name, or else its role, and its Amount.
fn Statement.amounts(self) -> Text {
  @lines.map(line => "{line.name else line.role.name} {line.amount}").join(", ")
}

test "the lines have the creators, co-hosts, agencies, app, stores and tax, in that order" {
  expect Statement.of(winter()).amounts()
    == "Mia 0.16, Leo 0.10, Mia 0.02, app 0.29, Web 0.25, tax 0.17"
  expect Statement.of(json.decode<History>(galaxy)).amounts()
    == "Mia 3.54, Leo 1.18, Starlight 1.18, app 5.90, Phone store 3.00, Web 0.20, tax 2.00"
}

test "each day's lines add up to what was spent on it" {
  (from, to, amounts) = each(
    ("2026-12-01", "2026-12-01", "Mia 0.16, app 0.17, Web 0.00, tax 0.00"),
    ("2026-12-02", "2026-12-02", "Mia 0.17, app 0.17, Web 0.00, tax 0.00"),
    ("2026-12-03", "2026-12-03", "Mia 0.17, app 0.16, Web 0.00, tax 0.00"),
    ("2026-12-04", "", "app 0.00, tax 0.00"),
  )

  expect Statement.of(thirds(), period(from, to)).amounts() == amounts
}

test "tied lines go by their names' code points, and the earlier ones get the odd cents" {
  history =
    history_of([pack("", 1, 100), gift("", "Mia", 1), gift("", "Leo", 1), gift("", "ana", 1)])
  statement = Statement.of(history)
  expect statement.amounts() == "Leo 0.01, Mia 0.01, ana 0.00, app 0.01, Web 0.00, tax 0.00"
  expect statement.lines.map(line => line.exact) == [0.005, 0.005, 0.005, 0.015, 0, 0]
}

test "names that only look alike stay apart, and aren't ordered as UTF-16 would be" {
  names: List<Text> = [
    "A",
    "M ia",
    "Mia",
    "Mia\u{200b}",
    "e",
    "mia",
    "\u{e9}",
    "\u{410}",
    "\u{ff21}",
    "\u{1f339}",
  ]

  history = history_of([reward("", names.size)] + names.reversed().map(name => gift("", name, 1)))
  statement = Statement.of(history)
  expect statement.lines[..names.size].map(line => "{line.name else ""}") == names
  expect statement.creators.map(creator => "{creator.name}") == names
}

test "names that match have one row and one line, in their first spelling" {
  names: List<Text> = ["Zo\u{e9}", "Zoe\u{301}", "Mia ", "Mia", "\u{200f}שרה", "שרה", "mia"]
  history = history_of([pack("", 1, 100)] + names.map(name => gift("", name, 10)))
  statement = Statement.of(history)
  expect statement.spent.cash == 0.70
  expect statement.amounts()
    == "Mia  0.10, Zo\u{e9} 0.10, \u{200f}שרה 0.10, mia 0.05, app 0.35, Web 0.00, tax 0.00"
  expect statement.lines[..4].map(line => line.exact) == [0.1, 0.1, 0.1, 0.05]

  twice = CreatorTotal { name: "Mia ", gifts: 2, coins: 20, cash_value: 0.2, gets: 0.1 }
  expect statement.creators == [
    twice,
    CreatorTotal { ..twice, name: "Zo\u{e9}" },
    CreatorTotal { ..twice, name: "\u{200f}שרה" },
    CreatorTotal { name: "mia", gifts: 1, coins: 10, cash_value: 0.1, gets: 0.05 },
  ]

  expect history.receipts().map(receipt => "{receipt.shares.creator.name}") == names
}

fn pack_sent_with_cohost(date: Str, store: Str, cohost: Str) -> List<Event> {
  to = Recipients { creator: "Mia", cohosts: [Partner { name: cohost, percent: 20 }] }
  [
    :purchase(Purchase {
      store,
      price: 1,
      paid_coins: 100,
      store_fee_percent: 30,
      date: day(date),
    }),
    shared_gift(date, to, 100),
  ]
}

test "stores and co-hosts match too, and are spelled as they first are in the period" {
  history = history_of(
    pack_sent_with_cohost("2026-12-01", "Web", "Leo")
      + pack_sent_with_cohost("2026-12-02", " Web", "Leo ")
  )

  expect Statement.of(history).amounts() == "Mia 0.56, Leo 0.14, app 0.70, Web 0.60, tax 0.00"
  expect Statement.of(history, period("2026-12-02", "")).amounts()
    == "Mia 0.28, Leo  0.07, app 0.35,  Web 0.30, tax 0.00"
}

test "a store is spelled as on the coins that were spent first" {
  (spending_order, amounts): (SpendingOrder, Str) = each(
    (:bonus_first, "Mia 0.04, app 0.03, Web  0.03, tax 0.00"),
    (:paid_first, "Mia 0.07, app 0.07, Web 0.06, tax 0.00"),
  )

  events = [
    :purchase(Purchase { store: "Web", price: 1, paid_coins: 100, store_fee_percent: 30 }),
    reward("", 10, store: "Web "),
    gift("", "Mia", 20),
  ]

  history = History { terms: Terms { spending_order, app_percent: 50 }, events }
  expect Statement.of(history).amounts() == amounts
}

test "an agency has one line across its spellings and percents" {
  first = Recipients { creator: "Mia", agency: Partner { name: "Star", percent: 20 } }
  second = Recipients { creator: "Mia", agency: Partner { name: "Star ", percent: 10 } }
  statement = Statement.of(history_of([
    pack("", 1, 100),
    shared_gift("", first, 50),
    shared_gift("", second, 50),
  ]))
  expect statement.amounts() == "Mia 0.43, Star 0.07, app 0.50, Web 0.00, tax 0.00"
  expect statement.lines.map(line => line.exact) == [0.425, 0.075, 0.5, 0, 0]
}

test "names that are all spaces and marks match each other" {
  history = history_of([reward("", 2), gift("", "\u{200e}", 1), gift("", " \t", 1)])
  expect Statement.of(history).creators == [CreatorTotal { name: "\u{200e}", gifts: 2, coins: 2 }]
}

test "a line keeps its Exact when no whole cent was spent" {
  statement = Statement.of(history_of([pack("", 1, 200), gift("", "Mia", 1)]))
  expect statement.lines[0] == Line { role: :creator, name: "Mia", amount: 0, exact: 0.0025 }
}

test "those who got nothing have lines, but a store whose coins weren't spent has none" {
  history = history_of([reward("", 10), gift("", "Mia", 4), pack("", 1, 100)])
  expect Statement.of(history).amounts() == "Mia 0.00, app 0.00, Daily reward 0.00, tax 0.00"
}

test "one name has one line in each of its roles, across deals and packs" {
  purchase = Purchase { store: "Mia", price: 100, paid_coins: 1, store_fee_percent: 20 }
  mia = Partner { name: "Mia", percent: 25 }
  to = Recipients { creator: "Mia", agency: mia, cohosts: [mia, Partner { ..mia, percent: 10 }] }
  history = history_of([
    :purchase(purchase),
    :purchase(Purchase { ..purchase, store_fee_percent: 4 }),
    shared_gift("", to, 1),
    gift("", "Mia", 1),
  ])

  expect Statement.of(history).amounts()
    == "Mia 67.50, Mia 10.50, Mia 10.00, app 88.00, Mia 24.00, tax 0.00"
}

test "each purchase has its own flat fee, which its coins bear in the period that they're sent" {
  date = day("2026-11-30")
  purchase = Purchase { store: "Web", price: 5, paid_coins: 500, store_fee_flat: 0.30, date }
  history = history_of([
    :purchase(purchase),
    :purchase(purchase),
    gift("2026-11-30", "Mia", 600),
    gift("2026-12-01", "Mia", 400),
  ])

  fees = history.receipts().map(receipt => receipt.draws.map(draw => draw.store_fee))
  expect fees == [[0.30, 0.06], [0.24]]

  november = Statement.of(history, period("", "2026-11-30"))
  expect november.spent.cash == 6 and november.amounts() == "Mia 2.82, app 2.82, Web 0.36, tax 0.00"

  december = Statement.of(history, period("2026-12-01", ""))
  expect december.spent.cash == 4 and december.amounts() == "Mia 1.88, app 1.88, Web 0.24, tax 0.00"

  whole = Statement.of(history)
  expect (whole.bought.cash, whole.spent.cash) == (10, 10)
  expect whole.amounts() == "Mia 4.70, app 4.70, Web 0.60, tax 0.00"
}

test "a creator's total leaves out what they got as a co-host" {
  expect Statement.of(winter()).creators == [
    CreatorTotal { name: "Mia", gifts: 3, coins: 45, cash_value: 0.565714, gets: 0.162857 },
    CreatorTotal { name: "Leo", gifts: 1, coins: 30, cash_value: 0.424286, gets: 0.097714 },
  ]
}

test "one creator's coins can be too many to count where each kind isn't" {
  first: List<Event> = [reward("", most), gift("", "Mia", most), pack("", 1, 1)]
  mia = each("Mia", "Mia ")
  expect Statement.of(history_of(first + [gift("", mia, 1)])) fails NoStatement.count_too_large
  expect Statement.of(history_of(first + [gift("", "Leo", 1)])).creators.map(total => total.coins)
    == [1, most]
}
