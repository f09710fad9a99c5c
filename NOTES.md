# Notes

## Open questions about the spec
- **Should rule 6 hold when gifts under different deals take turns in one pack?** Today it doesn't,
  and the loss has no limit. A pack's cash, tax and fee are rounded in the order that its coins are
  spent, whoever gets them. With packs of 100 coins for 1.00, a 30% fee, the app on 50%, and single
  coins sent to ten creators in turn, a hundred packs pay three of them 0.00 and the rest 5.00. Each
  one's exact share is 3.50. Rounding tax and fees for each deal would mend that case, but a pack's
  receipts would then no longer add up to its own tax and fee. The cash can drift too: if 100 coins
  cost 0.50, and go to Mia and Leo in turn, Mia's gifts are worth 0.50 and Leo's 0.00. No rounding
  to whole cents keeps both rules exactly there, so rule 5 wins. Parts of a cent on receipts would.
- **Who should get a deal's first odd cent?** Here, the app does, if it's on 50% or more. Each
  viewer has their own running totals, so if a thousand viewers each send Mia one coin that's worth
  0.01, an app on 50% gets 10.00 and Mia gets nothing. A new co-host starts a new total too. That
  matters if receipts are added up to pay creators. Totals that all viewers share would mend it,
  but then one viewer's receipt would depend on the others' gifts.
- **Is it fair that many small co-hosts can shift cents to or from whoever is paid after them?** Of
  1.00, fifty co-hosts on 0.6% leave the creator 0.58 and not 0.70. After 49 on 0.39%, a co-host on
  80% gets 0.99. It's at most about half a cent for each co-host, over all of a deal's gifts.
  Rounding the largest percent first, counting the creator's, brings everyone within a cent in both
  cases and breaks no rule, but it changes who gets the odd cents on ordinary receipts.
- **Should names have a longest length?** Here they have none, and may be empty. Each receipt
  repeats its stores' names, and all receipts are kept until they're printed. So a store's name of
  120,000 letters and 4,000 gifts, a history of 0.4 MB, print 480 MB and take 1.9 GB of memory. A
  limit would be needed before histories are taken from strangers.
- **Does a creator earn anything from a free coin?** Here, no. The shares have to equal the gift's
  cash value, and a free coin has none. An app that pays for bonus coins out of its own pocket
  would need a subsidy that's shown apart from the viewer's money.
- **Who states "the stated order"?** Here, both sides do. Purchases are spent in the order that
  they're given, and the app's terms may put all paid coins, or all bonus coins, first.
- **What is each percent a percent of?** Here, of what's left at that point, in the spec's order:
  tax, store, app, agency, co-hosts. The price includes tax, so the store's fee is on the price
  without it. Some real stores charge on the whole price, or add a flat fee.

## Rules that must always hold
1. My coins are spent in the stated order, and none is spent twice.
2. A gift takes exactly its coins. If I don't have enough, it takes nothing.
3. Free coins never count as cash that I paid.
4. The shares on a receipt add up to the gift's cash value exactly, and none is negative.
5. Spending a whole pack accounts for its full price, with no cent lost to rounding.
6. My many small gifts under one deal pay everyone what one large gift would, if it left the same
   money after tax and the store's fee.

## Other rules
- All amounts are in one currency, with two decimal places. A price with more is refused.
- A percent is from 0 to 100, with up to four decimal places. A gift's co-hosts can't have more than
  100 between them.
- A price or a percent may also be written as a JSON string, such as "4.99".
- A price needs paid coins, and paid coins need a price. A gift costs at least one coin.
- A history with an unknown field, or an event that's refused, prints no receipts at all. The
  message names the event by its index, counting from 0.
- A purchase is refused if the coins held would pass 2^63 - 1, or all that the viewer has paid would
  pass 9,223,372,036,854.77.
- A running total belongs to one viewer and one exact deal: the same app percent, and the same
  names and percents in the same order.
- A paid coin that's worth less than a cent may have a cash value of 0.00. A later coin of its pack
  makes that up.
- On a printed receipt, a row whose label is over 80 columns wide isn't lined up with the others.
- Coins don't expire, and there are no refunds.
