// Lays a receipt out for a viewer to read.
pub module

import printf
import unicode
import ./gifts { Receipt }
import ./money { Money }

pub fn text(receipt: Receipt) -> Text {
  "{headline(receipt)}\n\n{coins_table(receipt)}\n{shares_table(receipt)}"
}

fn headline(receipt: Receipt) -> Text {
  creator = receipt.shares.creator
  coins = "{receipt.coins.with_commas()} {if receipt.coins == 1 { "coin" } else { "coins" }}"
  outcome = if receipt.cash_value == 0 {
    "no cash value, so {creator.name} gets nothing"
  } else {
    "{creator.name} gets {amount(creator.amount)} of the {amount(receipt.cash_value)} paid"
      + " ({percent_of(creator.amount, receipt.cash_value)}%)"
  }

  printf.replace_control_chars("{receipt.gift}, {coins}: {outcome}")
}

fn coins_table(receipt: Receipt) -> Text {
  var rows: List<List<Text>> = [["Purchase", "Kind", "Coins", "Cash", "Tax", "Store fee"]]
  for draw in receipt.draws {
    rows.push([
      "#{draw.purchase_number} {draw.store}",
      draw.kind.name,
      draw.coins.with_commas(),
      amount(draw.cash_value),
      amount(draw.tax),
      amount(draw.store_fee),
    ])
  }

  unicode.format_table(rows, [:left, :left, :right, :right, :right, :right])
}

fn shares_table(receipt: Receipt) -> Text {
  shares = receipt.shares
  var rows: List<List<Text>> = [
    ["Tax", amount(receipt.tax)],
    ["Store fees", amount(receipt.store_fees)],
    ["App", amount(shares.app)],
  ]

  if shares.agency is some(agency) { rows.push(["Agency: {agency.name}", amount(agency.amount)]) }
  for cohost in shares.cohosts { rows.push(["Co-host: {cohost.name}", amount(cohost.amount)]) }
  rows.push(["Creator: {shares.creator.name}", amount(shares.creator.amount)])
  rows.push(["Cash value", amount(receipt.cash_value)])
  unicode.format_table(rows, [:left, :right])
}

fn amount(money: Money) -> Text { money.text().with_commas() }

fn percent_of(part: Money, total: Money) -> Text {
  tenths = part.units.mul_div(1000, total.units, :half_up) else panic("a share is part of a total")
  "{tenths / 10}.{tenths % 10}"
}
