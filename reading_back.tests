// Checks what happens to a statement that's saved as JSON, perhaps damaged, and read back.
import json
import ./cases { gift, history_of, pack, reward }
import ./report
import ./statement { Statement }

const mias_row = `{"name":"Mia","gifts":1,"coins":100,"cash_value":1.000000,"gets":0.500000}`

fn one_gift() -> Statement {
  Statement.of(history_of([pack("", 1, 100), gift("", "Mia", 100)]))
}

test "a saved statement reads back, and prints what the original does" {
  read_back = json.decode_strict<Statement>(json.encode(one_gift()))
  expect report.statement_text(read_back) == report.statement_text(one_gift())
}

test "a statement whose table of creators was edited is refused" {
  edited = each(
    mias_row.replace("0.500000", "7"),
    mias_row.replace("0.500000", "0.6"),
    mias_row.replace("1.000000", "0.000001"),
    mias_row.replace("0.500000", "9000000000000").replace("1.000000", "0.000001"),
    mias_row.replace("Mia", "Leo"),
    "",
    "{mias_row},{mias_row}",
  )

  saved = json.encode(one_gift()).replace(mias_row, edited)
  expect json.decode_strict<Statement>(saved) fails json.Error { .. }
  expect json.decode<Statement>(saved) fails json.Error { .. }
}
