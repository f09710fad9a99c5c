# Notes

## Rules that must always hold
1. My coins are spent in the stated order, none is spent twice, and no gift spends coins dated after
   it. Events that I enter one at a time get just the receipts, and the first refusal, that a
   history of them gets.
2. A gift takes exactly its coins. If I don't have enough, it takes nothing.
3. Free coins never count as cash that I paid, and earn nobody anything.
4. The amounts on a receipt add up to the gift's cash value exactly, also as printed, and none is
   negative.
5. Spending a whole pack accounts for exactly its price, its tax and its fee. The receipts and the
   Exacts never charge its flat fee twice, however many gifts or periods its coins are spread over.
6. Rounding can't eat a creator's share, or anyone else's, however gifts take turns and however
   many viewers send them. Measured from the pack's own price, tax and fee, each share on a receipt
   is off its exact value by at most three millionths for each draw, plus one for each party paid.
7. My many small gifts under one deal pay everyone what one large gift would, if it left the same
   money after tax and the store's fee.
8. A statement's Amounts add up to Spent's cash exactly, and each is less than a cent from its
   Exact. Names that match have one line in each role, whose Exact misses no receipt in the period
   and counts none twice.
9. Opening plus Bought minus Spent is Closing, for both kinds of coin and for cash, and none is
   negative.
10. One period's Closing is the Opening of the period that starts next day, so no cent is lost
    however I divide my history.
11. Every statement that the program writes can be read back, and any that's read back prints
    without a crash.

## Other rules

### Histories
- All amounts are in one currency. Coins don't expire, and there are no refunds.
- A price or a flat fee has at most two decimal places. A percent is from 0 to 100, with at most
  four. Any of them may also be written as a JSON string, such as "4.99".
- A gift's co-hosts can't have more than 100% between them.
- A price needs paid coins, and paid coins need a price. A gift costs at least one coin.
- A date or an agency of `null` counts as left out.
- A purchase is refused if the coins held would pass 2^63 - 1, or all that the viewer has paid would
  pass 9,223,372,036,854.77.
- A history with an unknown field, or an event that's refused, prints no receipts at all, and no
  statement. The message names the event by its index, counting from 0.
- A name or a date with half of a surrogate pair is refused. The message for that, or for a name of
  the wrong length, names the field too.
- If both an event's date and its coins are at fault, the reason that's given is its date.

### Receipts
- A pack's fee is its percent fee plus its flat fee. It may take all that tax leaves of the price.
- Each pack has three running totals, each rounded to the nearest millionth:
  - Its cash so far is its price, in the ratio of the paid coins spent to all its paid coins.
  - Of that cash, the tax is in the ratio of the pack's tax to its price.
  - Of what that leaves, the fee is in the ratio of the pack's fee to its price without tax. If tax
    takes the whole price, there's no fee.
- A paid coin that's worth less than a millionth may have a cash value of 0. A later coin of its
  pack makes that up.

### Statements
- A history with no events has a statement for any period.
- The counts that can make a statement too large are Bought's or Spent's coins of one kind, and one
  creator's coins. Totals that it doesn't show may be any size.
- Everyone on the period's receipts has a line, even if they got nothing. A store's line is its
  fees.
- Names that are all white space and direction marks match each other.
- A name's first spelling goes by the receipts' order, and then by the order of a receipt's draws or
  co-hosts. So a store's is that of the coins spent first, and not of those bought first.
- The lines' order is creators, co-hosts, agencies, App, stores, Tax. Within a role, the largest
  Exact comes first, and ties go by the code points of the names as they're spelled there.
- The table of creators is in the order of their lines. A percent is rounded as on a receipt, or is
  `-` with no cash value. With no gifts, the text leaves the table out.

### Printing
- A row whose label is over 80 columns wide isn't lined up with the others.
- A printed name leaves out direction marks, and has U+FFFD for each control character, line break
  or direction override, in a headline as in a table.
