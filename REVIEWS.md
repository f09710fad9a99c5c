# Reviews

## 2027-01-07, a second look (d552855)

One small bug was found, in a message. No history gave a wrong amount.

### Bug

**A name that ends in half an emoji is refused without saying where it is.** JavaScript writes such
a name when it cuts a text short, as in `JSON.stringify("Mia 🌹".slice(0, 5))`.

    {"terms": {"spending_order": "paid_first", "app_percent": 50}, "events": [
      {"type": "purchase", "store": "Web", "price": 1, "paid_coins": 100},
      {"type": "gift", "name": "Rose", "coins": 10, "to": {"creator": "Mia \ud83c"}}]}

- The right answer is exit code 1, with `events[1].to.creator` in the message. NOTES.md says that
  the message for a refused name names the field, and that for a refused event gives its index.
- The program exits with 1, and says only `gift-trace: "*": has half of a surrogate pair`. There's
  no event, field, line or byte, so a viewer with hundreds of gifts has nothing to go by. It's the
  same for a store's, a gift's or a co-host's name.

### For the owner to decide

The three questions in the review below are still open. These are new:

1. **`Viewer` takes dates and ignores them, so a gift can spend later coins.** NOTES.md names this
   gap. With bonus coins first and the app on 50%, buy 100 coins for 1.00 on December 1, send them
   to Mia on the 5th, and get 100 free coins on the 20th. A caller who enters both purchases and
   then the gift, each with its date, is told "no cash value, so Mia gets nothing", with no warning.
   She got 0.50. A `History` in that order is refused. Should `Viewer` refuse it too?
2. **A statement that's read back from JSON isn't checked in its table of creators.** Change Mia's
   `gets` from 0.50 to 7, and `json.decode_strict<Statement>` accepts it. It then prints that she
   got 700.0% of 1.00, above a line that pays her 0.50. With a `gets` of 9000000000000 and a
   `cash_value` of 0.000001, printing it reaches a panic that README.md names. It takes an edited
   file, and the command never reads one. Is reading statements back meant to be safe?
3. **A direction mark in a name shows as � in a receipt's headline.** Hebrew and Arabic text often
   has one. The creator `\u200fשרה` has a � before her name there, but not in the tables. A
   statement also lists her apart from the same name without the mark, in rows that look the same,
   as it does `Mia` and `Mia ` with a space. That's the third question below, with likelier input.

### What was tried

- 1,000 random histories without flat fees, against a build from before that ticket (bbea2aa).
  Receipts and statements were the same byte for byte, as text and JSON, and also with flat fees of
  "0.00" and the fields in another order.
- Changing one thing in those histories. A flat fee of a cent added just a cent to the stores' fees,
  and changed no cash or tax. Later events changed no earlier receipt. Two periods' Exacts added up
  to those of the whole.
- An event's `type` last, twice, escaped or in the wrong object. Escaped and repeated keys, values
  of the wrong shape, a byte order mark, Latin-1, numbers of five million digits, exponents past
  2^64, and dates in other forms and at both ends of their range.
- Input and output that stall for five minutes, as in a pager. A named pipe, non-blocking pipes, a
  stopped and resumed process, and a file name that isn't UTF-8.
- Up to 200,000 deals that differ only in one percent, the end of a name or the co-hosts' order.
  Tables with 100,000 over-wide rows, and names made of accents or flags. The slowest took 2 seconds.
- From another project: `stet prove deps`, comparing viewers, 100,000 refused gifts among good ones,
  10,000 events inside a caller's test, and generated histories written as JSON and read back.

## 2027-01-07, after flat fees (4ec0b2d)

No bug was found.

### For the owner to decide

README.md or NOTES.md names each of these gaps, and the program does what they say. The app is on
50%, and the gifts are for Mia.

1. **Short statements can give one line every cent, so a flat fee can look charged many times.** Buy
   100 coins for 1.00, with a fee of 5% and a flat fee of 0.30, and send one a day for 100 days. The
   receipts and the Exacts are right: the store has 0.35, and the app and Mia 0.325 each. But each
   day's statement says "creators get 0.00 of the 0.01 spent", and over the 100 of them the store's
   Amounts come to 1.00, and Mia's to 0.00. It goes the other way too. With a 30% fee and no flat
   fee, Mia's Amounts come to 1.00, though she got 0.35. The statement ticket asked for this
   rounding, but it sits badly with "never charged twice, however many gifts or periods". Should
   Amounts add up across periods, or a statement say that they don't? Either would change today's
   statements.
2. **One cheap purchase can refuse a whole history.** A price of 0.25 with a flat fee of 0.30 exits
   with 1, and there's then no receipt for any gift and no statement for any period. The message is
   clear, but if a store really charged that, the viewer has to enter a smaller fee than the true
   one. Is refusing it what you want?
3. **Two spellings that look the same are two creators.** Gifts to `Zo\u00e9` and `Zoe\u0301` give
   a statement two rows that both read "Zoé", each with a part of her total. No money is lost, and
   the statement ticket asked that names match only if they're identical.

The other named gaps were tried too, and move only millionths. With 10,000 coins for 0.01, the app
gets all of the first coin's 0.000001. A co-host after 49 others got 31 millionths in place of 28.

### What was tried

- 4,000 random histories through the built command, against a separate model in exact fractions:
  16,845 receipts, 7,252 statements and 374 refusals, as text and JSON. They had each spending
  order, percents of 0 and 100, flat fees at the limit and a cent over, tied lines and packs of up
  to 10^18 coins. Every draw and statement matched, and every share was within its bound.
- About 30 spellings each of a price, a flat fee and a percent, and bad counts, dates and options.
  Repeated, misspelled and null fields. The most coins and money that can be counted.
- Names with control characters, emoji or other scripts, and names that look like a receipt's rows.
- Input that's empty, cut short, doubled, nested, in UTF-16, behind a link or the command's own
  output. Output that's full or closed.
- 400,000 draws on one receipt, a million co-hosts, 200,000 deals, 200,000 tied creators with long
  names, and an error in the last of 200,000 events. None took 2 seconds.
- From another project: a copied viewer, a refused gift, terms that change between gifts, a history,
  receipt and statement saved as JSON and read back, and 400,000 purchases and gifts. A saved
  receipt or statement that no longer adds up is refused. Lowering a price below its flat fee
  panics, as README.md says.
