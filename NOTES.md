# Notes

## Open questions
None.

## Rules that must always hold
1. My coins are spent in the stated order, and none is spent twice.
2. A gift takes exactly its coins. If I don't have enough, it takes nothing.
3. Free coins never count as cash that I paid.
4. The amounts on a receipt add up to the gift's cash value exactly, also as printed, and none is
   negative.
5. Spending a whole pack accounts for exactly its price, its tax and its fee.
6. Rounding can't eat a creator's share, or anyone else's, however gifts take turns and however
   many viewers send them. Measured from the pack's own price, tax and fee, each share on a receipt
   is off its exact value by at most three millionths for each draw, plus one for each party paid.
7. My many small gifts under one deal pay everyone what one large gift would, if it left the same
   money after tax and the store's fee.
8. A statement's Amounts add up to Spent's cash exactly. Each is less than a cent from its Exact,
   which misses no receipt in the period and counts none twice.
9. Opening plus Bought minus Spent is Closing, for both kinds of coin and for cash, and none is
   negative.
10. One period's Closing is the Opening of the period that starts next day, so no cent is lost
    however I divide my history.
11. A purchase's flat fee is never charged twice, however many gifts or periods its coins are spread
    over. This is about the receipts and the Exacts. Each statement rounds its own Amounts, so over
    several periods a store's can come to more or less than its fees.
12. Events that I enter one at a time get just the receipts, and the first refusal, that a history
    of them gets. No gift spends coins dated after it.
13. Names that match have one line in each role, with nothing missed or counted twice.
14. Every statement that the program writes can be read back, and any that's read back prints
    without a crash.

## Other rules
- A free coin earns nobody anything.
- The history and the terms state the order together. Purchases are spent in the order that they're
  given, and the app's terms may put all paid coins, or all bonus coins, first.
- Each percent is of what's left at that point, in the order tax, store, app, agency, co-hosts. The
  price includes tax, so the store's percent is of the price without it.
- A pack's fee is its percent fee, rounded to the cent, plus its own flat fee. The flat fee comes
  out of the price and doesn't change the tax. Paid coins share the whole fee, and bonus coins bear
  none.
- A fee may take all that tax leaves of the price, and then the pack's coins earn nobody anything.
- A purchase whose price can't cover its flat fee, after tax and the percent fee, is refused, and so
  is its history.
- All amounts are in one currency. A price or a flat fee with more than two decimal places is
  refused.
- A name has from 1 to 200 Unicode code points. Any other is refused, as is a name or a date with
  half of a surrogate pair, and the message names the event and the field.
- A percent is from 0 to 100, with up to four decimal places. A gift's co-hosts can't have more than
  100 between them.
- A price, a flat fee or a percent may also be written as a JSON string, such as "4.99".
- A price needs paid coins, and paid coins need a price. A gift costs at least one coin.
- A history with an unknown field, or an event that's refused, prints no receipts at all, and no
  statement for any period. The message names the event by its index, counting from 0.
- A purchase is refused if the coins held would pass 2^63 - 1, or all that the viewer has paid would
  pass 9,223,372,036,854.77.
- A running total belongs to one viewer and one exact deal: the same app percent, and the same
  names and percents in the same order. No total is shared between viewers.
- A paid coin that's worth less than a millionth may have a cash value of 0. A later coin of its
  pack makes that up.
- On a printed receipt or statement, a row whose label is over 80 columns wide isn't lined up with
  the others.
- A printed name leaves out direction marks, and has U+FFFD for each control character, line break
  or direction override, in a headline as in a table.
- Coins don't expire, and there are no refunds.
- A date of `null` counts as left out, as an agency of `null` does.
- If both an event's date and its coins are at fault, the reason that's given is its date.
- A history with no events has a statement for any period.
- The counts that can make a statement too large are Bought's or Spent's coins of one kind, and one
  creator's coins. Totals that it doesn't show may be any size.
- A statement has a line for each creator, co-host, agency and store on the period's receipts, even
  if it got nothing, and always one each for App and Tax. A store's line is its fees.
- Names that match in the same role are one line, across deals and packs, and one name in two roles
  has two lines. Names that are all white space and direction marks match each other.
- A name's first spelling goes by the receipts' order, and then by the order of a receipt's draws or
  co-hosts. So a store's is that of the coins spent first, and not of those bought first.
- The lines' order is creators, co-hosts, agencies, App, stores, Tax. Within a role, the largest
  Exact comes first, and ties go by the code points of the names as they're spelled there.
- The table of creators is in the order of their lines, and has only what each got as creator. A
  percent is rounded as on a receipt, or is `-` with no cash value. With no gifts, the text leaves
  the table out.
