// Checks what happens to a statement that's saved as JSON, perhaps damaged, and read back.
import json
import ./cases { gift, history_of, pack, reward }
import ./money { Price, most_paid }
import ./report
import ./statement { Statement }

const mias_row = `{"name":"Mia","gifts":1,"coins":100,"cash_value":1.000000,"gets":0.500000}`

fn one_gift() -> Statement {
  Statement.of(history_of([pack("", 1, 100), gift("", "Mia", 100)]))
}

test "a saved statement reads back, and prints what the original does" {
  read_back = json.decode_strict<Statement>(json.encode(one_gift()))
  expect report.statement_text(read_back) == report.statement_text(one_gift())
}

test "a statement whose table of creators was edited is refused" {
  edited = each(
    mias_row.replace("0.500000", "7"),
    mias_row.replace("0.500000", "0.6"),
    mias_row.replace("1.000000", "0.000001"),
    mias_row.replace("0.500000", "9000000000000").replace("1.000000", "0.000001"),
    mias_row.replace("Mia", "Leo"),
    "",
    "{mias_row},{mias_row}",
  )

  saved = json.encode(one_gift()).replace(mias_row, edited)
  expect json.decode_strict<Statement>(saved) fails json.Error { .. }
  expect json.decode<Statement>(saved) fails json.Error { .. }
}

test "reading back checks neither the order of the creators nor their gifts" {
  history = history_of([pack("", 1, 100), gift("", "Mia", 60), gift("", "Leo", 40)])
  mia = `{"name":"Mia","gifts":1,"coins":60,"cash_value":0.600000,"gets":0.300000}`
  leo = `{"name":"Leo","gifts":1,"coins":40,"cash_value":0.400000,"gets":0.200000}`
  swapped = leo.replace(`"gifts":1`, `"gifts":5`) + ",{mia}"
  saved = json.encode(Statement.of(history)).replace("{mia},{leo}", swapped)
  expect report.statement_text(json.decode_strict<Statement>(saved)).lines()[8..15] == [
    "Creator  Gifts  Coins  Cash value      Gets  Percent",
    "Leo          5     40    0.400000  0.200000    50.0%",
    "Mia          1     60    0.600000  0.300000    50.0%",
    "",
    "Paid to       Amount     Exact",
    "Creator: Mia    0.30  0.300000",
    "Creator: Leo    0.20  0.200000",
  ]
}

test "a statement reads back whatever its names, and with the most that can be counted" (
  creators: List<Name>,
) {
  most = Int.max_value()
  statement = Statement.of(
    history_of(
      [pack("", 9_223_372_036_854.77, most)]
        + creators.map(creator => gift("", creator, 1))
        + [gift("", "The rest", most - creators.size), reward("", most)]
    )
  )

  saved = json.encode(statement)
  expect json.encode(json.decode_strict<Statement>(json.pretty(saved))) == saved
}

test "a statement with any one number made extreme is refused, or else it prints" {
  extreme = each(
    "-9223372036854775808",
    "9223372036854775807",
    "92233720368547758.07",
    "9223372036854.775807",
    "0",
  )

  lines = json.pretty(json.encode(one_gift())).lines()
  for at, line in lines {
    (label, rest) = line.cut(':')
    value = (rest else continue).trim().trim_suffix(",")
    if value.to_float() is none { continue }
    var edited = lines.map(kept => "{kept}")
    edited[at] = line.replace("{label}: {value}", "{label}: {extreme}")
    statement = json.try_decode<Statement>(edited.join("\n")) else continue
    expect report.statement_text(statement).lines().size
      == report.statement_text(one_gift()).lines().size
  }
}

test "a huge Amount that agrees with Spent, but not with its Exact, is refused" {
  saved = json.encode(one_gift())
    .replace(`"cash":1.00`, `"cash":92233720368547758.07`)
    .replace(`"role":"app","amount":0.50`, `"role":"app","amount":92233720368547757.57`)
  _ = json.decode_strict<Statement>(saved) catch e {
    expect "{e}" == `breaks a rule on "lines"`
    return
  }

  expect false
}

// There are few of these, so that a row and a line often agree. A statement from before names
// matched may have both of Mia's spellings.
table Who | written: Str {
  mia     | "Mia"
  spaced  | "Mia "
  leo     | "Leo"
}

table Sum | written: Str {
  nothing | "0"
  little  | "0.000001"
  more    | "0.009999"
  most    | "9223372036854.775807"
}

data Row { who: Who, gifts: Int, cash_value: Sum, gets: Sum }
data Entry { is_creator: Bool, who: Who?, exact: Sum }

fn Row.saved(self) -> Text {
  json.object()
    .put("name", @who.written)
    .put("gifts", @gifts)
    .put("cash_value", @cash_value.written)
    .put("gets", @gets.written)
    .finish()
}

fn Entry.amount(self) -> Price {
  if @exact == :most { most_paid } else { 0 }
}

fn Entry.saved(self) -> Text {
  json.object()
    .put("role", if @is_creator { "creator" } else { "cohost" })
    .put("name", @who?.written)
    .put("amount", @amount())
    .put("exact", @exact.written)
    .finish()
}

const template =
  `{"opening":NONE,"bought":ALL,"spent":ALL,"closing":NONE,` + `"creators":[ROWS],"lines":[LINES]}`

fn saved_balance(cash: Price) -> Text {
  json.object().put("paid_coins", 0).put("bonus_coins", 0).put("cash", cash).finish()
}

// A saved statement with these rows and lines, which is sound in every other way.
fn saved_with(rows: [Row], entries: [Entry]) -> Text {
  template
    .replace("NONE", saved_balance(0))
    .replace("ALL", saved_balance(Price.units(entries.sum(entry => entry.amount().units))))
    .replace("ROWS", rows.map(row => row.saved()).join(","))
    .replace("LINES", entries.map(entry => entry.saved()).join(","))
}

fn is_sound(rows: [Row], entries: [Entry]) -> Bool {
  paid = entries.filter(entry => entry.is_creator)
  paid.all(entry => rows.count(row => entry.who == row.who) == 1)
    and rows.all(
      row => paid.count(entry => entry.who == row.who) == 1
        and paid.any(entry => entry.who == row.who and entry.exact == row.gets)
        and Int(row.gets) <= Int(row.cash_value)
    )
}

fn expect_read_if_sound(rows: [Row], entries: [Entry]) {
  read_back = json.try_decode<Statement>(saved_with(rows, entries))
  expect (read_back is not none) == is_sound(rows, entries)
  if read_back is some(statement) { expect report.statement_text(statement).ends_with("\n") }
}

test "a statement is read back just if its creators agree with its lines, and then it prints" (
  matched: List<Row>,
  row: Row,
  entry: Entry,
) {
  rows = copy matched.first_items(3)
  entries = rows.reversed().map(one => Entry { is_creator: true, who: one.who, exact: one.gets })

  // These are tried as they are, with one more, with one in place of another, and twice over.
  for new_rows in [rows, rows + [row], [row] + rows.last_items(2), rows + rows] {
    for new_entries in [
      entries,
      entries + [entry],
      [entry] + entries.last_items(2),
      entries + entries,
    ] {
      expect_read_if_sound(new_rows, new_entries)
    }
  }
}
