import json
import sim
import tasks
import ./gifts { Gift }
import ./history { History }
import ./packs { Purchase }
import ./sharing { Partner, Recipients }

// Every name in a history. The sample below has each of these in capitals.
table Field | path: Str {
  store     | "events[0].store"
  present   | "events[1].name"
  host      | "events[1].to.creator"
  manager   | "events[1].to.agency.name"
  guest     | "events[1].to.cohosts[1].name"
}

const sample = `{"terms": {"spending_order": "paid_first", "app_percent": 50}, "events": [`
  + `{"type": "purchase", "store": "STORE", "price": 1, "paid_coins": 1},`
  + `{"type": "gift", "name": "PRESENT", "coins": 1, "to": {"creator": "HOST",`
  + `"agency": {"name": "MANAGER", "percent": 10},`
  + `"cohosts": [{"name": "Leo", "percent": 10}, {"name": "GUEST", "percent": 10}]}}]}`

// Expects a name of `count` letters to reach the receipt whole, or else to be refused.
fn expect_limit(field: Field, letter: Char, count: Int) {
  written = json.encode("{letter}".repeat(count))
  input = sample.replace("\"{field.name.upper_ascii()}\"", written)
  history = json.decode_strict<History>(input) catch e {
    expect count == 0 or count > 200
    expect "{e}" == "\"{field.path}\": must have from 1 to 200 characters"
    return
  }

  expect 1 <= count <= 200
  expect json.encode(history.receipts()).contains(written)
}

type Length = Int where 0 <= it <= 400

test "any name is accepted just if it has from 1 to 200 code points" (
  field: Field,
  letter: Char,
  count: Length,
) {
  expect_limit(field, letter, count)
}

test "the limit counts code points, and not bytes or what a reader sees" {
  // The last is an accent that combines with the letter before it.
  letter: Char = each('x', '\u{e9}', '\u{1f339}', '\u{301}')
  expect_limit(each(Field.all), letter, each(0, 1, 200, 201))
}

fn is_refused<T: Copy + Owned>(build: concurrent fn() -> T) -> Bool {
  _ = tasks.isolated(() => build()) catch _ { return true }
  false
}

test "a library caller can't use a name that's empty or too long" {
  (count, refused) = each((0, true), (1, false), (200, false), (201, true))
  if refused { sim.allow_panics(4) }
  name = "x".repeat(count)
  expect is_refused(() => Purchase { store: name, bonus_coins: 1 }) == refused
  expect is_refused(() => Gift { name, coins: 1, to: Recipients { creator: "Mia" } }) == refused
  expect is_refused(() => Recipients { creator: name }) == refused
  expect is_refused(() => Partner { name, percent: 10 }) == refused
}
