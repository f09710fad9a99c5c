# Notes

## Open questions about the spec
- **Does a creator earn anything from a free coin?** Here, no. The shares have to equal the gift's
  cash value, and a free coin has none. An app that pays for bonus coins out of its own pocket
  would need a subsidy that's shown apart from the viewer's money.
- **Who states "the stated order"?** Here, both sides do. Purchases are spent in the order that
  they're given, and the app's terms may put all paid coins, or all bonus coins, first.
- **What is each percent a percent of?** Here, of what's left at that point, in the spec's order:
  tax, store, app, agency, co-hosts. The price includes tax, so the store's fee is on the price
  without it. Some real stores charge on the whole price, or add a flat fee.

## Rules that must always hold
1. My coins are spent in the stated order, and none is spent twice.
2. A gift takes exactly its coins. If I don't have enough, it takes nothing.
3. Free coins never count as cash that I paid.
4. The shares on a receipt add up to the gift's cash value exactly, and none is negative.
5. Spending a whole pack accounts for its full price, with no cent lost to rounding.
6. Rounding can't eat a creator's share: many small gifts pay everyone what one large gift would.
