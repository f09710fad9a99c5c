# Reviews

## 2027-01-07, after flat fees (4ec0b2d)

No bug was found.

### For the owner to decide

README.md or NOTES.md names each of these gaps, and the program does what they say. The app is on
50%, and the gifts are for Mia.

1. **Short statements can give one line every cent, so a flat fee can look charged many times.** Buy
   100 coins for 1.00, with a fee of 5% and a flat fee of 0.30, and send one a day for 100 days. The
   receipts and the Exacts are right: the store has 0.35, and the app and Mia 0.325 each. But each
   day's statement says "creators get 0.00 of the 0.01 spent", and over the 100 of them the store's
   Amounts come to 1.00, and Mia's to 0.00. It goes the other way too. With a 30% fee and no flat
   fee, Mia's Amounts come to 1.00, though she got 0.35. The statement ticket asked for this
   rounding, but it sits badly with "never charged twice, however many gifts or periods". Should
   Amounts add up across periods, or a statement say that they don't? Either would change today's
   statements.
2. **One cheap purchase can refuse a whole history.** A price of 0.25 with a flat fee of 0.30 exits
   with 1, and there's then no receipt for any gift and no statement for any period. The message is
   clear, but if a store really charged that, the viewer has to enter a smaller fee than the true
   one. Is refusing it what you want?
3. **Two spellings that look the same are two creators.** Gifts to `Zo\u00e9` and `Zoe\u0301` give
   a statement two rows that both read "Zoé", each with a part of her total. No money is lost, and
   the statement ticket asked that names match only if they're identical.

The other named gaps were tried too, and move only millionths. With 10,000 coins for 0.01, the app
gets all of the first coin's 0.000001. A co-host after 49 others got 31 millionths in place of 28.

### What was tried

- 4,000 random histories through the built command, against a separate model in exact fractions:
  16,845 receipts, 7,252 statements and 374 refusals, as text and JSON. They had each spending
  order, percents of 0 and 100, flat fees at the limit and a cent over, tied lines and packs of up
  to 10^18 coins. Every draw and statement matched, and every share was within its bound.
- About 30 spellings each of a price, a flat fee and a percent, and bad counts, dates and options.
  Repeated, misspelled and null fields. The most coins and money that can be counted.
- Names with control characters, emoji or other scripts, and names that look like a receipt's rows.
- Input that's empty, cut short, doubled, nested, in UTF-16, behind a link or the command's own
  output. Output that's full or closed.
- 400,000 draws on one receipt, a million co-hosts, 200,000 deals, 200,000 tied creators with long
  names, and an error in the last of 200,000 events. None took 2 seconds.
- From another project: a copied viewer, a refused gift, terms that change between gifts, a history,
  receipt and statement saved as JSON and read back, and 400,000 purchases and gifts. A saved
  receipt or statement that no longer adds up is refused. Lowering a price below its flat fee
  panics, as README.md says.
