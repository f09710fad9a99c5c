# Where a Video Gift Goes

A library that traces a viewer's virtual gift back to the coins that they bought, and forward
through tax, the store, the app, an agency and any co-hosts to the creator. A small command drives
it.

## The command

    stet build
    tmp/main examples/galaxy.json

prints

    Galaxy, 1,600 coins: Mia gets 3.54 of the 17.00 paid (20.8%)

    Purchase        Kind   Coins   Cash   Tax  Store fee
    #1 Phone store  paid   1,000  12.00  2.00       3.00
    #1 Phone store  bonus    100   0.00  0.00       0.00
    #2 Web          paid     500   5.00  0.00       0.20

    Tax                 2.00
    Store fees          3.20
    App                 5.90
    Agency: Starlight   1.18
    Co-host: Leo        1.18
    Creator: Mia        3.54
    Cash value         17.00

With no file it reads standard input, and `--json` prints the receipts as JSON. It exits with 1 if
the history is refused, 2 for a wrong option or a file that it can't read, and 3 if output is lost.

A history, such as [examples/galaxy.json](examples/galaxy.json), has the app's `terms` and a list of
`events`, oldest first. Each event's `type` is `purchase` or `gift`.

| In | Field | Meaning |
|-|-|-|
| terms | `spending_order` | `pack_by_pack` (a pack's paid coins, then its bonus coins), `paid_first` or `bonus_first`. Coins of one kind always go oldest first. |
| | `app_percent` | The app's share of what's left after tax and the store's fee. |
| purchase | `store` | Where the coins came from. The other fields are 0 if they're left out. |
| | `price`, `paid_coins` | What the viewer paid, including tax, and the coins that it bought. |
| | `bonus_coins` | Free coins. A reward has only these. |
| | `tax_percent`, `store_fee_percent` | Each is of the price without tax. |
| gift | `name`, `coins` | The gift and what it cost. |
| | `to.creator` | Who gets what's left at the end. |
| | `to.agency` | Optional: a `name`, and a `percent` of what the app leaves. |
| | `to.cohosts` | Optional: each has a `name`, and a `percent` of what the agency leaves. |

## The library

Start from `Viewer` in [src/gifts.stet](src/gifts.stet). From a module in src/:

```stet
import ./gifts { Gift, Terms, Viewer }
import ./packs { Purchase }
import ./sharing { Recipients }

test "Mia gets 0.35 of a gift of 100 coins" {
  var viewer = Viewer.new()
  viewer.buy(Purchase { store: "Phone store", price: 5, paid_coins: 500, store_fee_percent: 30 })

  gift = Gift { name: "Confetti", coins: 100, to: Recipients { creator: "Mia" } }
  receipt = viewer.send(gift, Terms { spending_order: :paid_first, app_percent: 50 })
  expect receipt.cash_value == 1.00
  expect receipt.shares.creator.amount == 0.35
}
```

## Rounding

A coin is worth about a cent, so rounding each gift by itself would lose real money. The library
rounds running totals instead, to the nearest cent with a half going up, and a receipt shows what
each total grew by. Cash, tax and the store's fee have a total for each pack. The other shares have
one for each set of recipients and percents. So two equal gifts may have slightly different
receipts: three coins that cost 1.00 are worth 0.33, 0.34 and 0.33.

## What's proved

For every call of the library that returns:

- A gift takes exactly its coins, in the stated order, and each purchase loses just the coins that
  the receipt shows. It's refused only if there are too few coins, and then nothing changes.
- Bonus coins have no cash value.
- Tax, store fees and the shares add up to the gift's cash value exactly. None can be negative.
- Once a pack's paid coins are spent, their cash values have added up to its full price.
- The app and the agency get their percents to within a cent. So does the first co-host, and each
  later co-host gets one more cent of leeway than the one before.
- Within one pack's coins, the cash, tax and fee follow the rounding above.

## What's only tested

- That a receipt has the right pack's tax, fee and cash for each coin, and that many small gifts pay
  everyone what one large gift would. Generated histories are compared with a model that follows
  each coin by itself.
- That no call panics, even with the largest amounts.
- Reading a history, and printing receipts as text or JSON. A million purchases and a million gifts
  take about 5 seconds and 1.5 GB of memory, or 2.3 GB with `--json`.

Ranges, such as a percent's, are checked as a history is read. A library caller who builds a value
that's out of range gets a compile error or a panic.
