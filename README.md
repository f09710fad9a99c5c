# Where a Video Gift Goes

A library that traces a viewer's virtual gift back to the coins that they bought, and forward
through tax, the store, the app, an agency and any co-hosts to the creator. It gives a receipt for
each gift, or a statement for any period. A small command drives it.

## The command

    stet build src/gift-trace/main.stet -o tmp/gift-trace
    tmp/gift-trace examples/galaxy.json

prints

    Galaxy, 1,600 coins: Mia gets 3.54 of the 17.00 paid (20.8%)

    Purchase        Kind   Coins   Cash   Tax  Store fee
    #1 Phone store  paid   1,000  12.00  2.00       3.00
    #1 Phone store  bonus    100   0.00  0.00       0.00
    #2 Web          paid     500   5.00  0.00       0.20

    Tax                 2.00
    Store fees          3.20
    App                 5.90
    Agency: Starlight   1.18
    Co-host: Leo        1.18
    Creator: Mia        3.54
    Cash value         17.00

With no file it reads standard input, and `--json` prints the receipts as JSON. It exits with 1 if
the history is refused, 2 for a wrong option or a file that it can't read, and 3 if the output
can't all be written.

All the amounts on a printed receipt have the same number of places: the fewest, from two to six,
that show every one of them exactly. In JSON, each has six.

A history, such as [examples/galaxy.json](examples/galaxy.json), has the app's `terms` and a list of
`events`, oldest first. Each event's `type` is `purchase` or `gift`. A name has from 1 to 200
characters.

| In | Field | Meaning |
|-|-|-|
| terms | `spending_order` | `pack_by_pack` (a pack's paid coins, then its bonus coins), `paid_first` or `bonus_first`. Coins of one kind always go oldest first. |
| | `app_percent` | The app's share of what's left after tax and the store's fee. |
| any event | `date` | Optional: a real day in the years 0001 to 9999, as YYYY-MM-DD. If the first event has one, all must, and otherwise none may. None is earlier than the one before it. |
| purchase | `store` | Where the coins came from. The other fields are 0 if they're left out. |
| | `price`, `paid_coins` | What the viewer paid, including tax, and the coins that it bought. |
| | `bonus_coins` | Free coins. A reward has only these. |
| | `tax_percent`, `store_fee_percent` | Each is of the price without tax. |
| | `store_fee_flat` | An amount that the store keeps as well as its percent, written as a price is. It comes out of the price and doesn't change the tax. A purchase is refused if this is more than the price leaves after tax and the percent fee. |
| gift | `name`, `coins` | The gift and what it cost. |
| | `to.creator` | Who gets what's left at the end. |
| | `to.agency` | Optional: a `name`, and a `percent` of what the app leaves. |
| | `to.cohosts` | Optional: each has a `name`, and a `percent` of what the agency leaves. |

## Statements

    tmp/gift-trace --statement --from 2026-12-01 --to 2026-12-31 examples/winter.json

totals the receipts of the gifts from the first of those days to the last, and prints

    Statement, 2026-12-01 to 2026-12-31: creators get 0.14 of the 0.56 spent

    Balance  Paid coins  Bonus coins  Cash
    Opening          69            5  0.98
    Bought            0            0  0.00
    Spent            39            0  0.56
    Closing          30            5  0.42

    Creator  Gifts  Coins  Cash value      Gets  Percent
    Leo          1     30    0.424286  0.097714    23.0%
    Mia          1      9    0.127285  0.036643    28.8%

    Paid to       Amount     Exact
    Creator: Leo    0.10  0.097714
    Creator: Mia    0.04  0.036643
    Co-host: Mia    0.02  0.024429
    App             0.16  0.158785
    Store: Web      0.14  0.139286
    Tax             0.10  0.094714

Either day may be left out, and `--json` prints the statement as JSON. Opening is what the viewer
held before the period, and Closing what they hold after it. A line's Exact is its total on the
receipts, and its Amount is in whole cents.

Names in one role match, and share a line, if they're identical after dropping direction marks
(U+200E, U+200F and U+061C), then dropping white space at both ends, then composing accents
(Unicode's NFC). The name shown is its first spelling in that role on the period's receipts. Other
names stay apart, even if they differ only in case or merely look alike, so "Mia" and "mia" have two
lines. Receipts keep each spelling, and two spellings are two deals.

The command exits with 2 for a bad date in an option, `--from` later than `--to`, or either without
`--statement`. It exits with 1 if either is given for undated events, if a count on the statement
would pass 2^63 - 1, or if any event is refused, even one outside the period.

## The library

Add it to your project with `stet add THIS_FOLDER video/gifts`, and start from `Viewer` in
[gifts.stet](gifts.stet):

```stet
import video/gifts { Gift, Terms, Viewer }
import video/gifts/packs { Purchase }
import video/gifts/sharing { Recipients }

test "Mia gets 0.35 of a gift of 100 coins" {
  var viewer = Viewer.new()
  viewer.buy(Purchase { store: "Phone store", price: 5, paid_coins: 500, store_fee_percent: 30 })

  gift = Gift { name: "Confetti", coins: 100, to: Recipients { creator: "Mia" } }
  receipt = viewer.send(gift, Terms { spending_order: :paid_first, app_percent: 50 })
  expect receipt.cash_value == 1.00
  expect receipt.shares.creator.amount == 0.35
}
```

`buy` and `send` follow a history's rules for dates, and fail with `DateOutOfTurn` for the same
reasons. A refused event changes nothing, so its date doesn't count.

A price is a `Price`, with two places, and an amount on a receipt is `Money`, with six. Both are in
[money.stet](money.stet).

For a statement, call `Statement.of(history, Period { from, to })`, or leave the period out. It's in
[statement.stet](statement.stet), and `Period` is in [dates.stet](dates.stet). Print it with
`report.statement_text` or `json.encode`.

`json.decode_strict<Statement>` reads a saved statement back. It refuses one unless:
- Opening plus Bought minus Spent is Closing, the Amounts add up to Spent's cash, and each is less
  than a cent from its Exact.
- The table of creators and the creators' lines have the same names, spelled alike and once each.
- Each creator's `gets` is their line's Exact, and no more than their cash value.

Reading back doesn't show that a statement is true to any history, so edits that agree with each
other get through. Nor does it check the period, the order of rows and lines, a creator's gifts and
coins, or that the creators' cash values or the Exacts add up to Spent. It doesn't check the other
roles' names, or that App and Tax have one line each. Two spellings of one name may have separate
rows, as they do in a statement that was saved before names matched.

## Rounding

A coin is worth about a cent, so receipts are kept in millionths. The library rounds running totals,
to the nearest millionth with a half going up, and a receipt shows what each total grew by. So two
equal gifts may have slightly different receipts: three coins that cost 1.00 are worth 0.333333,
0.333334 and 0.333333.

A pack's tax and percent fee were charged in whole cents, so they're first rounded to the nearest
cent. The pack's fee is that percent fee plus any flat fee, and its paid coins share the tax and the
whole fee. Each pack has three totals:
- Its cash so far is its price, in the ratio of the paid coins spent to all its paid coins.
- Of that cash, the tax is in the ratio of the pack's tax to its price.
- Of what that leaves, the fee is in the ratio of the pack's fee to its price without tax. If tax
  takes the whole price, there's no fee.

The other shares come from the viewer's total for each deal, which is a set of recipients and
percents.

On a statement, Opening's and Closing's cash is all that the viewer had paid by then, less their
gifts' cash value, to the nearest cent with a half going up. Spent's cash is Opening plus Bought
minus Closing. Each line's Exact is rounded down, and the cents still needed to reach Spent go, one
each, to the lines that lost most. On a tie, the earlier line wins.

## What's proved

The claims are on `Viewer.buy`, `Viewer.send`, `History.receipts`, `Statement.of` and the types that
they use, and cover all that a viewer has bought and sent. A *draw* is a row in a receipt's first
table: the coins of one kind that the gift took from one purchase.

**Rounding can't eat a share on a receipt**
- A share's exact value is what it would be if each paid coin had an equal part of its pack's price,
  tax and fee, and nothing after that were rounded.
- Each share is off its exact value by at most three millionths for each draw, plus one for each
  party: the app, any agency, each co-host and the creator.
- The receipt's cash value is off by at most one millionth for each draw, its tax by two and its
  store fees by three.
- That holds for every receipt of every viewer, whatever was sent before it.

**Coins**
- A gift takes exactly its coins, in the stated order. Every coin that was bought is either still
  held or was spent once.
- No gift spends coins that are dated after it.
- A gift is refused just when there are too few coins, or its date is missing, unexpected or earlier
  than the last accepted event's. Then nothing changes.
- Each draw on a receipt has the store of the purchase that it names, and its coins' part of that
  purchase's price, tax and fee. Each amount is less than a millionth from what the ratios under
  "Rounding" give.
- Bonus coins have no cash value.
- However a pack's coins are split among gifts, their cash, tax and fee add up to those of one gift.
  Once its paid coins are all spent, they have added up to exactly its price, tax and fee.
- A pack's fee is its percent fee plus its own flat fee, and its draws together never bear more than
  that. So receipts never charge a flat fee twice.

**Shares**
- Tax, store fees and the shares add up to the gift's cash value exactly. None can be negative.
- A viewer's gifts under one deal together pay everyone just what one gift would, if it left the
  same money after tax and the store's fee. The creator's total is off their percent of that money
  by at most a millionth, plus half a millionth for each co-host.
- On each receipt, the app and the agency are each less than a millionth from their percent of
  what's left for them.
- The rest is shared by the co-hosts' percents, and on each receipt:
  - The creator is off by at most a millionth for each co-host.
  - Co-hosts who are all on the same percent are less than two millionths off, however many there
    are. In a deal's total, they're less than one off.
  - Any co-host is less than a millionth off, plus up to one for each co-host before them. That
    extra is in proportion to how much they take of what the earlier ones leave. In
    [sharing.tests](sharing.tests), one on 80% who follows 49 others is 19 millionths off.

**Histories**
- A history gets one receipt for each gift, in order. Each follows the history's terms and the rules
  above, and spends only coins that were bought before it.
- Once it has been read, it's refused just when a gift can't be afforded, a purchase is too large to
  count or a date is missing, unexpected or out of order. The refusal names the first such event.

**Statements**
- The lines' Amounts add up to Spent's cash exactly, and each is less than a cent from its Exact.
- The app, tax and each set of matching names in each role on the period's receipts have one line,
  and there are no others. It has their first spelling, and its Exact is all that those receipts pay
  them, with none missed or counted twice. Which names match is only tested.
- Each creator on those receipts has one total, of just their own gifts' count, coins and cash
  value, and what they got as creator, under any name that matches.
- Opening and Closing are what was bought, less what was spent, before the period and by its end,
  with the cash rounded as above. Bought is the period's purchases. Spent's cash is less than a cent
  from the cash value of the period's receipts.
- Opening plus Bought minus Spent is Closing, for both kinds of coin and for cash. None can be
  negative.
- One period's Closing is the Opening of the period that starts next day.
- A statement is refused just when its history is, when undated events are given a first or last
  day, or when a count on it would pass 2^63 - 1.
- Every statement passes the checks that are listed for reading one back. The check of the creators
  refuses just the tables that break those rules.
- A printed percent is of a part that's no more than its total, also on a statement that was read
  back.

**Overflow**
- In the library and the command, no arithmetic overflows and no index or value is out of range,
  apart from a count of 2^63 purchases.

## Where the proofs stop

- The bound on a share is for each receipt, so over many receipts the millionths can add up. That
  only matters if each share is worth just a few of them. With 10,000 coins for 0.01, an app on 50%
  gets all of each viewer's first coin.
- A statement's whole-cent Amounts, and the creators' sum in its headline, can eat a share or
  overstate a fee. Each statement rounds by itself, and the same line may win the odd cent every
  time. Say that 100 coins cost 1.00, with a fee of 5% plus 0.30, and one is sent each day. The
  daily Amounts give the store 1.00 in all and the creator nothing, though they got 0.35 and 0.325.
  To total several periods, add up the Exacts, or ask for one statement that covers them all.
- The proofs start from a history that has been read, and end at the receipts or the statement,
  before those are printed. The rules above on reading a statement back are the exception. They all
  take the standard library's claims as given.
- They cover calls that return. Running out of memory isn't ruled out, nor is a panic inside the
  standard library, or the one in report.stet, for a table that can't be laid out.

## What's only tested

- Reading a history, printing receipts and statements as text or JSON, the messages and the exit
  codes. Generated receipts are read back, to check that each amount is printed exactly, in the
  fewest places.
- That a receipt has a single draw for the coins of one kind from one purchase. Generated histories
  are compared with a model that follows each coin by itself, which also checks the amounts again.
- Which names match, the order of a statement's lines and creators, and which lines get the odd
  cents. Generated statements are compared with a slow model. The headline's sum and the percents
  have examples.
- That dates change no receipt.
- That events entered one at a time get the same receipts and reasons as in a history.
- That a flat fee is refused just when the price can't cover it. What the price leaves for it is
  proved.
- That the stores' Exacts on a statement for each day add up to the fees of the packs spent.
- That a statement's JSON reads back unchanged, and that one which is read back prints. One with
  200,000 creators is read in under a second.
- That another project can add the library and use each of its public modules.
- A long history, through the built program. By hand, a million purchases and a million gifts take
  about 3 seconds and 1 GB of memory, or 2 GB with `--json`. Their statement, with a million
  creators, takes about as long, and 1 GB in either form.

## What's checked at run time

Ranges, such as a percent's or the length of a name, are checked as a history is read, and so is
the rule that a price covers its flat fee. A library caller who builds a value that breaks one of
those gets a compile error or a panic.
