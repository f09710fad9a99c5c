# Where a Video Gift Goes

Viewers of a short video app buy coins, and spend them on gifts for creators. This library works
out how much of a viewer's money reaches the creator. It traces each gift back to the coins that
paid for it, and forward through tax, the store that sold them, the app, any agency and any
co-hosts. A small command prints a receipt for each gift, or a statement for any period.

## A first receipt

A *history* lists what one viewer bought and sent. In this one, they buy a *pack* of 500 coins for
5.00, and send 100 of them to Mia. The store keeps 30%, and the app keeps half of the rest. Build
the command in this folder, and give it the history:

```sh
stet build src/gift-trace/main.stet -o tmp/gift-trace
tmp/gift-trace <<'END'
{
  "terms": {"spending_order": "paid_first", "app_percent": 50},
  "events": [
    {"type": "purchase", "store": "Phone store", "price": 5.00, "paid_coins": 500,
     "store_fee_percent": 30},
    {"type": "gift", "name": "Confetti", "coins": 100, "to": {"creator": "Mia"}}
  ]
}
END
```

```text
Confetti, 100 coins: Mia gets 0.35 of the 1.00 paid (35.0%)

Purchase        Kind  Coins  Cash   Tax  Store fee
#1 Phone store  paid    100  1.00  0.00       0.30

Tax           0.00
Store fees    0.30
App           0.35
Creator: Mia  0.35
Cash value    1.00
```

Each row of the first table is a *draw*: the paid coins, or the free bonus coins, that the gift took
from one purchase. The gift's *cash value* is what the viewer paid for those coins. After tax and
the store's fee, it's split into *shares* for the app, any agency, each co-host and the creator.

The command also takes a file, such as [examples/galaxy.json](examples/galaxy.json), which has bonus
coins, tax, an agency and a co-host. With `--json` it prints JSON. It exits with 1 if it refuses the
history, 2 for a wrong option or a file that it can't read, and 3 if the output can't all be
written.

## Writing a history

The `events` go oldest first, and each one's `type` is `purchase` or `gift`. A name has from 1 to
200 Unicode code points.

| In | Field | Meaning |
|-|-|-|
| terms | `spending_order` | `pack_by_pack` (a pack's paid coins, then its bonus coins), `paid_first` or `bonus_first`. Coins of one kind always go oldest first. |
| | `app_percent` | The app's percent of what's left after tax and the store's fee. |
| purchase | `store` | Where the coins came from. The other fields are 0 if they're left out. |
| | `price`, `paid_coins` | What the viewer paid, including tax, and the coins that it bought. |
| | `bonus_coins` | Free coins. A reward has only these. |
| | `tax_percent`, `store_fee_percent` | Each is of the price without tax. |
| | `store_fee_flat` | An amount that the store keeps as well as its percent. It comes out of the price and doesn't change the tax. The purchase is refused if this is more than tax and the percent fee leave. |
| gift | `name`, `coins` | The gift and what it cost. |
| | `to.creator` | Who gets what's left at the end. |
| | `to.agency` | Optional: a `name`, and a `percent` of what the app leaves. |
| | `to.cohosts` | Optional: each has a `name`, and a `percent` of what the agency leaves. |

An event may have a `date`, which is a real day in the years 0001 to 9999, written as YYYY-MM-DD. If
the first event has one, all must, and otherwise none may. No date may be earlier than the one
before it. [NOTES.md](NOTES.md) has the finer rules, such as the limits on amounts.

## How a receipt is rounded

A coin is worth about a cent, so receipts are kept in millionths. JSON shows all six places. A
printed receipt uses the fewest, from two to six, that show all of its amounts exactly.

The library rounds running totals, to the nearest millionth with a half going up, and a receipt
shows what each total grew by. So equal gifts may differ slightly: three coins that cost 1.00 are
worth 0.333333, 0.333334 and 0.333333.

A pack's tax and percent fee are first rounded to the nearest cent, and its paid coins share those
and any flat fee. NOTES.md gives the ratios. The shares come from a total that each viewer has for
each *deal*. Gifts are under one deal if they have the same app percent, and the same recipients and
percents, spelled alike and in the same order.

## Statements

A statement totals the receipts of a period, including its first and last days. Either day may be
left out.

```sh
tmp/gift-trace --statement --from 2026-12-01 --to 2026-12-31 examples/winter.json
```

```text
Statement, 2026-12-01 to 2026-12-31: creators get 0.14 of the 0.56 spent

Balance  Paid coins  Bonus coins  Cash
Opening          69            5  0.98
Bought            0            0  0.00
Spent            39            0  0.56
Closing          30            5  0.42

Creator  Gifts  Coins  Cash value      Gets  Percent
Leo          1     30    0.424286  0.097714    23.0%
Mia          1      9    0.127285  0.036643    28.8%

Paid to       Amount     Exact
Creator: Leo    0.10  0.097714
Creator: Mia    0.04  0.036643
Co-host: Mia    0.02  0.024429
App             0.16  0.158785
Store: Web      0.14  0.139286
Tax             0.10  0.094714
```

*Opening* is what the viewer held before the period, and *Closing* is what they hold after it. Their
cash is all that had been paid by then, less the gifts' cash value, to the nearest cent with a half
going up. Spent's cash is Opening plus Bought minus Closing.

The last table has a *line* for each name in each role, such as creator or co-host. A line's *Exact*
is its total on the receipts. Its *Amount* is that total rounded down to a cent, and the cents still
needed to reach Spent go, one each, to the lines that lost most. On a tie, the earlier line wins.

**Don't add up the Amounts of several statements.** The same line may win the odd cent every time,
so Amounts, and the creators' sum in the headline, can eat a share or overstate a fee. Say that 100
coins cost 1.00, with a fee of 5% plus 0.30, and one is sent each day. The daily Amounts give the
store 1.00 and the creator nothing, though they got 0.35 and 0.325. Add up the Exacts instead, or
ask for one statement.

Names in one role *match*, and share a line, if they're identical after dropping direction marks
(U+200E, U+200F and U+061C), then dropping white space at both ends, then composing accents
(Unicode's NFC). The line shows their first spelling in the period, while receipts keep each one.
Other names stay apart, even "Mia" and "mia", or two that merely look alike.

The command exits with 2 for a bad date in an option, `--from` later than `--to`, or either without
`--statement`. It exits with 1 if either is given for undated events, if a count on the statement
would pass 2^63 - 1, or if any event is refused, even one outside the period.

## Using the library

Add it to your project with `stet add THIS_FOLDER video/gifts`. A `Viewer`, from
[gifts.stet](gifts.stet), takes events one at a time:

```stet
import video/gifts { Gift, Terms, Viewer }
import video/gifts/packs { Purchase }
import video/gifts/sharing { Recipients }

fn main() {
  var viewer = Viewer.new()
  viewer.buy(Purchase { store: "Phone store", price: 5, paid_coins: 500, store_fee_percent: 30 })

  gift = Gift { name: "Confetti", coins: 100, to: Recipients { creator: "Mia" } }
  receipt = viewer.send(gift, Terms { spending_order: :paid_first, app_percent: 50 })
  Console.print("Mia gets {receipt.shares.creator.amount} of {receipt.cash_value}")
}
```

```text
Mia gets 0.350000 of 1.000000
```

`buy` and `send` fail with `DateOutOfTurn` where a history's date would be refused. A refused event
changes nothing, so its date doesn't count. A value that breaks a limit, such as an empty name or a
flat fee that the price can't cover, is a compile error or a panic.

A price is a `Price`, with two places, and an amount on a receipt is `Money`, with six.
`History.receipts` traces a whole history, and `Statement.of(history, Period { from, to })` makes a
statement, whose period may be left out. Print them with `report.text`, `report.statement_text` or
`json.encode`. The types are in the modules [money](money.stet), [history](history.stet),
[statement](statement.stet) and [dates](dates.stet).

### Reading a statement back

`json.decode_strict<Statement>` reads a saved statement, and refuses it unless:
- Opening plus Bought minus Spent is Closing, the Amounts add up to Spent's cash, and each is less
  than a cent from its Exact.
- The table of creators and the creators' lines have the same names, spelled alike and once each.
- Each creator's `gets` is their line's Exact, and no more than their cash value.

This doesn't show that a statement is true to any history, so edits that agree with each other get
through. It doesn't check the period, the order of rows and lines, a creator's gifts and coins, the
other roles' names, that App and Tax have one line each, or that the creators' cash values or the
Exacts add up to Spent. Names that match may have separate rows, as in older saved statements.

## What's proved

`stet prove` proves these of every viewer, history and statement.

**Coins**
- A gift takes exactly its coins, in the stated order, and none that are dated after it. Every coin
  is either still held or was spent once.
- A gift is refused just when there are too few coins or its date breaks the rules above. Then
  nothing changes.
- Each draw has its purchase's store, and its cash, tax and fee are each less than a millionth from
  what the pack's ratios give. Bonus coins have no cash value.
- However a pack's coins are split among gifts, their cash, tax and fee add up to those of one gift,
  and in the end to exactly the pack's own. They never bear more than its fee, so receipts never
  charge a flat fee twice.

**Shares**
- Tax, store fees and the shares add up to the gift's cash value exactly, and none is negative.
- Rounding can't eat a share on a receipt. Suppose that each paid coin had an equal part of its
  pack's price, tax and fee, and that nothing after that were rounded. Each share is off that value
  by at most three millionths for each draw, plus one for each share on the receipt. For each draw,
  the cash value is off by at most one millionth, the tax by two and the store fees by three.
- The gifts under one deal together pay everyone just what one gift would, if it left the same money
  after tax and the store's fee. The creator's total is off their percent of that money by at most a
  millionth, plus half a millionth for each co-host.
- On each receipt, the app and the agency are each less than a millionth from their percent of
  what's left for them, and the creator at most a millionth for each co-host. A co-host is less than
  a millionth off, plus up to one for each co-host before them, so one on 80% who follows 49 others
  can be 19 off. Co-hosts on equal percents are less than two off, or one in a deal's total.

**Histories**
- A history gets one receipt for each gift, in order. Each follows the history's terms and the rules
  above, and spends only coins that were bought before it.
- Once it has been read, it's refused just when a gift can't be afforded, a purchase is too large to
  count or a date is missing, unexpected or out of order. The refusal names the first such event.

**Statements**
- The app, tax and each set of matching names in each role on the period's receipts have one line,
  and there are no others. It has their first spelling, and its Exact is all that those receipts pay
  them.
- Each creator has one row, with just their own gifts' count, coins and cash value, and what they
  got as creator.
- Opening and Closing are as described above, and Bought is the period's purchases. Spent's cash is
  less than a cent from the cash value of the period's receipts. No balance is negative.
- One period's Closing is the Opening of the period that starts next day.
- A statement is refused just when its history is, when undated events are given a first or last
  day, or when a count on it would pass 2^63 - 1.
- Every statement passes the three checks for reading one back, so its balances and Amounts add up.
  The check of the creators refuses just the tables that break those rules.
- A printed percent is of a part that's no more than its total, also after reading back.

In the library and the command, no arithmetic overflows and no index or value is out of range, apart
from a count of 2^63 purchases.

### Where the proofs stop

- The bound on a share is for each receipt, so over many receipts the millionths can add up. That
  only matters if each share is worth just a few of them. With 10,000 coins for 0.01, an app on 50%
  gets all of each viewer's first coin.
- Apart from the two points on reading back, the proofs start from a history that has been read, and
  end before anything is printed. They take the standard library's claims as given.
- They cover calls that return. Running out of memory isn't ruled out, nor is a panic inside the
  standard library, or the one in report.stet for a table that can't be laid out.
- Ranges, such as a percent's or a name's length, are checked at run time, and so is the rule that a
  price covers its flat fee.

## What's only tested

`stet test --scripts` runs the tests, which include this page's examples. They compare generated
histories and statements with slow models, and they alone check these things:
- Histories are read correctly, and the text, JSON, messages and exit codes are right. Each amount
  on a receipt is printed exactly, in the fewest places.
- A receipt has a single draw for the coins of one kind from one purchase.
- Dates change no receipt, and events entered one at a time get the same receipts and refusals as in
  a history.
- A flat fee is refused just when the price can't cover it. The stores' Exacts on daily statements
  add up to the fees of the packs spent.
- The right names match, lines and creators are in the right order, and the right lines get the odd
  cents. The headline's sum and the percents are only checked on examples.
- A statement's JSON reads back unchanged, and one that's read back prints.
- Another project can add the library and use each of its public modules.
- Long histories work. Measured by hand, a million purchases and a million gifts take 3 to 5 seconds
  and 1 GB of memory, or 2 GB with `--json`. Their statement, with a million creators, takes about
  as long, and 1 GB in either form. One with 200,000 creators reads back in under a second.
