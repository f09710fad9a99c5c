#!/bin/sh
# Adds the library to a new project, as an app would, and checks that all of it works from there.
set -eu

library=$(cd "$(dirname "$0")/.." && pwd)
work=$(mktemp -d)
trap 'rm -rf "$work"' EXIT

stet new "$work/app" tool empty > /dev/null
cd "$work/app"
stet add "$library" video/gifts

# Every module that says it's public can be imported, and each of its public types can be compared.
# Inside the library, `==` also works on types that an app couldn't use it on.
(cd "$library" && find . -name '*.stet' -not -path './tmp/*' -not -path './out/*') |
  while read -r file; do
    grep -q '^pub module' "$library/$file" || continue
    module=$(basename "$file" .stet)
    path=video/gifts/$module
    [ "$module" = gifts ] && path=video/gifts
    sed -nE 's/^pub (type|data|table) ([A-Za-z]+).*/\2/p' "$library/$file" | {
      echo "import $path"
      while read -r type; do
        echo "pub fn same_$type(a: $module.$type, b: $module.$type) -> Bool { a == b }"
      done
    } > "src/uses_$module.stet"
  done

cat > src/main.tests <<'END'
import time
import video/gifts { Gift, Terms, Viewer }
import video/gifts/dates { DateOutOfTurn, Day, Period }
import video/gifts/history { Event, History }
import video/gifts/packs { Purchase }
import video/gifts/report
import video/gifts/sharing { Recipients }
import video/gifts/statement { NoStatement, Statement }

const pack = Purchase { store: "Phone store", price: 5, paid_coins: 500, store_fee_percent: 30 }
const gift = Gift { name: "Confetti", coins: 100, to: Recipients { creator: "Mia" } }
const terms = Terms { spending_order: :paid_first, app_percent: 50 }

test "an app can trace a gift" {
  var viewer = Viewer.new()
  viewer.buy(pack)
  expect viewer.send(gift, terms).shares.creator.amount == 0.35
}

test "an app can tell that an event was refused for its date" {
  var viewer = Viewer.new()
  viewer.buy(Purchase { ..pack, date: Day(time.Date { year: 2026, month: 12, day: 1 }) })
  expect viewer.send(gift, terms) fails DateOutOfTurn.missing
}

test "an app can give a flat fee" {
  var viewer = Viewer.new()
  viewer.buy(Purchase { ..pack, store_fee_flat: 0.50 })
  expect viewer.send(gift, terms).store_fees == 0.40
}

test "an app can print a history's receipts, or why it was refused" {
  receipts = History { terms, events: [:purchase(pack), :gift(gift)] }.receipts()
  expect report.text(receipts[0]).starts_with("Confetti, 100 coins: Mia gets 0.35 of the 1.00 paid")

  _ = History { terms, events: [:gift(gift)] }.receipts() catch e {
    expect "{e}" == `"events[0]": the gift costs 100 coins, but the viewer has 0`
    return
  }

  expect false
}

test "an app can get and print a statement" {
  day = Day(time.Date { year: 2026, month: 12, day: 1 })
  events: List<Event> = [
    :purchase(Purchase { ..pack, date: day }),
    :gift(Gift { ..gift, date: day }),
  ]

  december = Statement.of(History { terms, events }, Period { from: day })
  expect december.closing.cash == 4 and december.lines[0].amount == 0.35
  expect report.statement_text(december)
    .starts_with("Statement, 2026-12-01 to end: creators get 0.35 of the 1.00 spent")

  undated = History { terms, events: [:purchase(pack)] }
  expect Statement.of(undated, Period { to: day }) fails NoStatement.undated
}
END

stet check
stet test
