// Lays a receipt or a statement out for a viewer to read.
pub module

import printf
import unicode
import ./balance { Balance }
import ./creators { CreatorTotal }
import ./gifts { Receipt }
import ./lines { Line, Role }
import ./money { Money, Price }
import ./names { without_direction_marks }
import ./statement { Statement }

// A cell that's wider than a terminal can't be lined up with anything.
const widest_padded_cell = 80

// How many digits an amount has after its point.
type Places = Int where 2 <= it <= 6

pub fn text(receipt: Receipt) -> Text {
  places = places_for(receipt)
  "{headline(receipt, places)}\n\n{coins_table(receipt, places)}\n{shares_table(receipt, places)}"
}

// The fewest places that show all of a receipt's amounts exactly, so that they add up as printed.
// Its cash value, tax and fees are sums of the draws', so they never need more than those do.
fn places_for(receipt: Receipt) -> Places {
  shares = receipt.shares
  var places: Places = 2
  for draw in receipt.draws {
    for money in [draw.cash_value, draw.tax, draw.store_fee] { widen(edit places, money) }
  }

  widen(edit places, shares.app)
  if shares.agency is some(agency) { widen(edit places, agency.amount) }
  for cohost in shares.cohosts { widen(edit places, cohost.amount) }
  widen(edit places, shares.creator.amount)
  places
}

// Adds places until they show this amount exactly.
fn widen(edit places: Places, money: Money) {
  while money.units % last_place(places) != 0 { places += 1 }
}

// The millionths that a 1 in the last place stands for.
table last_place(places: Places) -> Int {
  2 => 10_000
  3 => 1000
  4 => 100
  5 => 10
  6 => 1
}

fn headline(receipt: Receipt, places: Places) -> Text {
  creator = receipt.shares.creator
  coins = "{receipt.coins.with_commas()} {if receipt.coins == 1 { "coin" } else { "coins" }}"
  outcome = if receipt.cash_value == 0 {
    "no cash value, so {creator.name} gets nothing"
  } else {
    "{creator.name} gets {amount(creator.amount, places)}"
      + " of the {amount(receipt.cash_value, places)} paid"
      + " ({percent_of(creator.amount, receipt.cash_value)}%)"
  }

  as_in_a_table("{receipt.gift}, {coins}: {outcome}")
}

// What `unicode.format_table` prints for this text.
fn as_in_a_table(raw: Str) -> Text { printf.replace_control_chars(without_direction_marks(raw)) }

fn coins_table(receipt: Receipt, places: Places) -> Text {
  var rows: List<List<Text>> = [["Purchase", "Kind", "Coins", "Cash", "Tax", "Store fee"]]
  for draw in receipt.draws {
    rows.push([
      "#{draw.purchase_number} {draw.store}",
      draw.kind.name,
      draw.coins.with_commas(),
      amount(draw.cash_value, places),
      amount(draw.tax, places),
      amount(draw.store_fee, places),
    ])
  }

  format_rows(rows, [:left, :left, :right, :right, :right, :right])
}

fn shares_table(receipt: Receipt, places: Places) -> Text {
  shares = receipt.shares
  var rows: List<List<Text>> = [
    ["Tax", amount(receipt.tax, places)],
    ["Store fees", amount(receipt.store_fees, places)],
    ["App", amount(shares.app, places)],
  ]

  if shares.agency is some(agency) {
    rows.push(["Agency: {agency.name}", amount(agency.amount, places)])
  }

  for cohost in shares.cohosts {
    rows.push(["Co-host: {cohost.name}", amount(cohost.amount, places)])
  }

  rows.push(["Creator: {shares.creator.name}", amount(shares.creator.amount, places)])
  rows.push(["Cash value", amount(receipt.cash_value, places)])
  format_rows(rows, [:left, :right])
}

pub fn statement_text(statement: Statement) -> Text {
  var parts: List<Text> = ["{statement_headline(statement)}\n", balance_table(statement)]
  if not statement.creators.is_empty() { parts.push(creators_table(statement.creators)) }
  parts.push(lines_table(statement.lines))
  parts.join("\n")
}

fn statement_headline(statement: Statement) -> Text {
  from = statement.from.map(day => "{day}") else "start"
  to = statement.to.map(day => "{day}") else "end"
  "Statement, {from} to {to}: creators get {cents(statement.creators_get())}"
    + " of the {cents(statement.spent.cash)} spent"
}

fn balance_table(statement: Statement) -> Text {
  rows: List<List<Text>> = [
    ["Balance", "Paid coins", "Bonus coins", "Cash"],
    balance_row("Opening", statement.opening),
    balance_row("Bought", statement.bought),
    balance_row("Spent", statement.spent),
    balance_row("Closing", statement.closing),
  ]

  format_rows(rows, [:left, :right, :right, :right])
}

fn balance_row(label: Str, balance: Balance) -> List<Text> {
  [label, balance.paid_coins.with_commas(), balance.bonus_coins.with_commas(), cents(balance.cash)]
}

fn creators_table(creators: [CreatorTotal]) -> Text {
  var rows: List<List<Text>> = [["Creator", "Gifts", "Coins", "Cash value", "Gets", "Percent"]]
  for creator in creators {
    rows.push([
      creator.name,
      creator.gifts.with_commas(),
      creator.coins.with_commas(),
      amount(creator.cash_value, 6),
      amount(creator.gets, 6),
      if creator.cash_value == 0 { "-" } else { "{percent_of(creator.gets, creator.cash_value)}%" },
    ])
  }

  format_rows(rows, [:left, :right, :right, :right, :right, :right])
}

fn lines_table(lines: [Line]) -> Text {
  var rows: List<List<Text>> = [["Paid to", "Amount", "Exact"]]
  for line in lines {
    label = if line.name is some(name) {
      "{title(line.role)}: {name}"
    } else {
      "{title(line.role)}"
    }

    rows.push([label, cents(line.amount), amount(line.exact, 6)])
  }

  format_rows(rows, [:left, :right, :right])
}

table title(role: Role) -> Str {
  :creator => "Creator"
  :cohost  => "Co-host"
  :agency  => "Agency"
  :app     => "App"
  :store   => "Store"
  :tax     => "Tax"
}

// Lines the rows up in columns. A row with a very long label is laid out by itself, since padding
// every other row to match would make a receipt as large as that label times its rows.
fn format_rows(rows: [List<Text>], alignments: [unicode.Align]) -> Text {
  if rows.all(row => is_narrow(row)) { return unicode.format_table(rows, alignments) }

  narrow_table = unicode.format_table(rows.filter(row => is_narrow(row)), alignments)
  var lines_left = narrow_table.lines().reversed(), output = ""
  for row in rows {
    if is_narrow(row) {
      line = lines_left.pop() else panic("a table has one line for each row")
      output.add("{line}\n")
    } else {
      output.add(unicode.format_table([row], alignments))
    }
  }

  output
}

// A cell has no more columns than bytes, so most needn't be measured. The rest are measured as
// they're printed, since a control character has no width until it's replaced.
fn is_narrow(row: [Text]) -> Bool {
  row.all(
    cell => cell.size <= widest_padded_cell
      or unicode.display_width(as_in_a_table(cell)) <= widest_padded_cell
  )
}

fn amount(money: Money, places: Places) -> Text {
  digits = money.units % 1_000_000 / last_place(places)
  "{(money.units / 1_000_000).with_commas()}.{digits.zero_pad(places)}"
}

fn cents(price: Price) -> Text { price.text().with_commas() }

fn percent_of(part: Money, total: Money) -> Text {
  proved require part <= total and total > 0

  tenths = part.units.mul_div(1000, total.units, :half_up) else never
  "{tenths / 10}.{tenths % 10}"
}
