import ./cases { gift, history_of, pack, period, reward, shared_gift, thirds, winter }
import ./history { Event }
import ./money { Percent }
import ./names { Name }
import ./sharing { Partner, Recipients }

fn last_receipt(events: [Event], app_percent: Percent = 50) -> Receipt {
  history_of(copy events, app_percent).receipts().last() else panic("there's a gift")
}

test "a gift of free coins says that it has no cash value" {
  expect text(last_receipt([reward("", 5, store: "Reward"), gift("", "Mia", 1)])) == """
    Rose, 1 coin: no cash value, so Mia gets nothing

    Purchase   Kind   Coins  Cash   Tax  Store fee
    #1 Reward  bonus      1  0.00  0.00       0.00

    Tax           0.00
    Store fees    0.00
    App           0.00
    Creator: Mia  0.00
    Cash value    0.00

    """
}

test "large amounts have commas" {
  report = text(last_receipt([pack("", 2500, 1), gift("", "Mia", 1, name: "Lion")]))
  expect report.lines()[0] == "Lion, 1 coin: Mia gets 1,250.00 of the 2,500.00 paid (50.0%)"
}

test "every amount has the fewest places that show all of them exactly" {
  (coins, paid) = each(
    (1, "0.50 of the 1.00"),
    (4, "0.125 of the 0.250"),
    (8, "0.0625 of the 0.1250"),
    (16, "0.03125 of the 0.06250"),
    (32, "0.015625 of the 0.031250"),
  )

  report = text(last_receipt([pack("", 1, coins), gift("", "Mia", 1)]))
  expect report.lines()[0] == "Rose, 1 coin: Mia gets {paid} paid (50.0%)"
}

test "draws that need more places than their totals set the places for the whole receipt" {
  events = [pack("", 0.02, 4), pack("", 0.02, 4), gift("", "Mia", 3), gift("", "Mia", 2)]
  expect text(last_receipt(events, app_percent: 0)) == """
    Rose, 2 coins: Mia gets 0.010 of the 0.010 paid (100.0%)

    Purchase  Kind  Coins   Cash    Tax  Store fee
    #1 Web    paid      1  0.005  0.000      0.000
    #2 Web    paid      1  0.005  0.000      0.000

    Tax           0.000
    Store fees    0.000
    App           0.000
    Creator: Mia  0.010
    Cash value    0.010

    """
}

test "a name can't add a line to a receipt" {
  forged = "x\nApp  0.00"
  receipt = last_receipt([pack("", 1, 1, store: forged), gift("", forged, 1, name: forged)])
  expect text(receipt).lines().size == 10
}

test "a headline leaves out direction marks" {
  mark = each("\u{200f}", "\u{200e}", "\u{61c}")
  marked = each(gift("", "{mark}שרה", 10), gift("", "שרה", 10, name: "{mark}Rose"))
  receipt = last_receipt([pack("", 1, 100), marked])
  expect text(receipt).lines()[0] == "Rose, 10 coins: שרה gets 0.05 of the 0.10 paid (50.0%)"
}

test "a line break or a direction override is replaced in the headline and the tables" {
  creator = each("a\nb", "a\u{202e}b")
  lines = text(last_receipt([pack("", 1, 100), gift("", creator, 10)])).lines()
  expect lines[0] == "Rose, 10 coins: a\u{fffd}b gets 0.05 of the 0.10 paid (50.0%)"
  expect lines[8] == "Creator: a\u{fffd}b  0.05"
}

// Expects a name to be shown in a headline, and measured for its row, as a table shows it.
fn expect_shown_as_in_tables(name: Str) {
  written = "<{name}>"
  shown = format_rows([[written]], []).trim_suffix("\n")
  paid = last_receipt([pack("", 1, 100), gift("", written, 10, name: written)])
  free = last_receipt([reward("", 1), gift("", written, 1)])
  expect text(paid).lines()[0] == "{shown}, 10 coins: {shown} gets 0.05 of the 0.10 paid (50.0%)"
  expect text(free).lines()[0] == "Rose, 1 coin: no cash value, so {shown} gets nothing"

  widest = written + "x".repeat(80 - unicode.display_width(shown))
  expect is_narrow([widest]) and not is_narrow(["{widest}x"])
}

test "any name is shown and measured as the tables show it" (letters: [Char; 6]) {
  expect_shown_as_in_tables(letters.map(letter => "{letter}").join(""))
}

test "each invisible or unsafe character is shown and measured as the tables show it" {
  for code in 0..=0xffff {
    letter = Char.of(u32(code)) else continue
    if letter.is_unsafe_to_print() or unicode.is_default_ignorable(letter) {
      expect_shown_as_in_tables("{letter}")
    }
  }
}

test "each co-host has a line, in order, and no partner's name can add another" {
  to = Recipients {
    creator: "Mia",
    agency: Partner { name: "a\nb", percent: 10 },
    cohosts: [Partner { name: "Leo", percent: 20 }, Partner { name: "c\nd", percent: 30 }],
  }

  receipt = last_receipt([pack("", 10, 1), shared_gift("", to, 1)], app_percent: 0)
  expect shares_table(receipt, 2) == """
    Tax            0.00
    Store fees     0.00
    App            0.00
    Agency: a\u{fffd}b    1.00
    Co-host: Leo   1.80
    Co-host: c\u{fffd}d   2.70
    Creator: Mia   4.50
    Cash value    10.00

    """
}

test "the creator's percent is rounded to the nearest tenth" {
  expect percent_of(2, 3) == "66.7"
  expect percent_of(1, 3) == "33.3"
  expect percent_of(0.01, 20) == "0.1"
}

test "one long name doesn't pad the other rows" {
  long = "x".repeat(200)
  to = Recipients {
    creator: "Mia",
    cohosts: [Partner { name: long, percent: 20 }, Partner { name: "Leo", percent: 30 }],
  }

  events = [pack("", 4, 1, store: long), pack("", 6, 1), shared_gift("", to, 2)]
  expect text(last_receipt(events, app_percent: 0)) == """
    Rose, 2 coins: Mia gets 5.00 of the 10.00 paid (50.0%)

    Purchase  Kind  Coins  Cash   Tax  Store fee
    #1 {long}  paid  1  4.00  0.00  0.00
    #2 Web    paid      1  6.00  0.00       0.00

    Tax            0.00
    Store fees     0.00
    App            0.00
    Co-host: {long}  2.00
    Co-host: Leo   3.00
    Creator: Mia   5.00
    Cash value    10.00

    """
}

type Repeats = Int where 1 <= it <= 200
data AnyName { piece: Name, repeats: Repeats }

fn AnyName.spelled(self) -> Name { @piece.repeat(min(@repeats, 200 / @piece.char_count())) }

test "whatever the names, a receipt has every row, and grows no faster than they do" (
  gift_name: AnyName,
  creator: AnyName,
  agency: AnyName,
  stores: List<AnyName>,
  cohosts: List<AnyName>,
) {
  to = Recipients {
    creator: creator.spelled(),
    agency: Partner { name: agency.spelled(), percent: 10 },
    cohosts: cohosts.map(cohost => Partner { name: cohost.spelled(), percent: 0.01 }),
  }

  events = [pack("", 1, 1)]
    + stores.map(store => pack("", 1, 1, store: store.spelled()))
    + [shared_gift("", to, stores.size + 1, name: gift_name.spelled())]
  report = text(last_receipt(events))
  lines = 11 + stores.size + cohosts.size
  expect report.lines().size == lines

  // The creator is named twice, and a control character is replaced by three bytes.
  names = [gift_name, creator, creator, agency] + stores + cohosts
  expect report.size <= 3 * names.sum(name => name.spelled().size) + 150 * lines
}

test "rows are lined up with a label of up to 80 columns, however it's spelled" {
  (letter, count) = each(("x", 80), ("é", 80), ("美", 40), ("\n", 80))
  expect format_rows([["a", "1"], [letter.repeat(count), "2"]], []).lines()[0].size == 83
  expect format_rows([["a", "1"], [letter.repeat(count + 1), "2"]], []).lines()[0] == "a  1"
}

test "a statement has a headline, a balance, its creators and its lines" {
  expect statement_text(Statement.of(winter(), period("2026-12-01", "2026-12-31"))) == """
    Statement, 2026-12-01 to 2026-12-31: creators get 0.14 of the 0.56 spent

    Balance  Paid coins  Bonus coins  Cash
    Opening          69            5  0.98
    Bought            0            0  0.00
    Spent            39            0  0.56
    Closing          30            5  0.42

    Creator  Gifts  Coins  Cash value      Gets  Percent
    Leo          1     30    0.424286  0.097714    23.0%
    Mia          1      9    0.127285  0.036643    28.8%

    Paid to       Amount     Exact
    Creator: Leo    0.10  0.097714
    Creator: Mia    0.04  0.036643
    Co-host: Mia    0.02  0.024429
    App             0.16  0.158785
    Store: Web      0.14  0.139286
    Tax             0.10  0.094714

    """
  expect statement_text(Statement.of(winter())).lines()[0]
    == "Statement, start to end: creators get 0.26 of the 0.99 spent"
}

test "a statement with no gifts has no table of creators" {
  expect statement_text(Statement.of(thirds(), period("2026-12-04", ""))) == """
    Statement, 2026-12-04 to end: creators get 0.00 of the 0.00 spent

    Balance  Paid coins  Bonus coins  Cash
    Opening           0            0  0.00
    Bought            0            0  0.00
    Spent             0            0  0.00
    Closing           0            0  0.00

    Paid to  Amount     Exact
    App        0.00  0.000000
    Tax        0.00  0.000000

    """
}

test "a creator who was sent only free coins has no percent" {
  history = history_of([reward("", 10), gift("", "Mia", 4)])
  expect statement_text(Statement.of(history)) == """
    Statement, start to end: creators get 0.00 of the 0.00 spent

    Balance  Paid coins  Bonus coins  Cash
    Opening           0            0  0.00
    Bought            0           10  0.00
    Spent             0            4  0.00
    Closing           0            6  0.00

    Creator  Gifts  Coins  Cash value      Gets  Percent
    Mia          1      4    0.000000  0.000000        -

    Paid to              Amount     Exact
    Creator: Mia           0.00  0.000000
    App                    0.00  0.000000
    Store: Daily reward    0.00  0.000000
    Tax                    0.00  0.000000

    """
}

test "a statement's large numbers have commas" {
  to = Recipients { creator: "Mia", agency: Partner { name: "Starlight", percent: 20 } }
  history = history_of(
    [pack("", 20_000, 4000), reward("", 1000)] + List.filled(1000, shared_gift("", to, 3))
  )

  expect statement_text(Statement.of(history)) == """
    Statement, start to end: creators get 6,000.00 of the 15,000.00 spent

    Balance  Paid coins  Bonus coins       Cash
    Opening           0            0       0.00
    Bought        4,000        1,000  20,000.00
    Spent         3,000            0  15,000.00
    Closing       1,000        1,000   5,000.00

    Creator  Gifts  Coins     Cash value          Gets  Percent
    Mia      1,000  3,000  15,000.000000  6,000.000000    40.0%

    Paid to              Amount         Exact
    Creator: Mia       6,000.00  6,000.000000
    Agency: Starlight  1,500.00  1,500.000000
    App                7,500.00  7,500.000000
    Store: Web             0.00      0.000000
    Tax                    0.00      0.000000

    """
}

test "a name on a statement can't add a line, or widen the other rows" {
  long = "x".repeat(81)
  history = history_of([reward("", 2), gift("", "A\nB", 1), gift("", long, 1)])
  expect statement_text(Statement.of(history)).lines()[8..16] == [
    "Creator  Gifts  Coins  Cash value      Gets  Percent",
    "A\u{fffd}B          1      1    0.000000  0.000000        -",
    "{long}  1  1  0.000000  0.000000  -",
    "",
    "Paid to              Amount     Exact",
    "Creator: A\u{fffd}B           0.00  0.000000",
    "Creator: {long}  0.00  0.000000",
    "App                    0.00  0.000000",
  ]
}
