#!/bin/sh
# Adds the library to a new project, as an app would, and traces a gift from there.
set -eu

library=$(cd "$(dirname "$0")/.." && pwd)
work=$(mktemp -d)
trap 'rm -rf "$work"' EXIT

stet new "$work/app" tool empty > /dev/null
cd "$work/app"
stet add "$library" video/gifts

cat > src/main.tests <<'END'
import video/gifts { Gift, Terms, Viewer }
import video/gifts/packs { Purchase }
import video/gifts/sharing { Recipients }

const pack = Purchase { store: "Phone store", price: 5, paid_coins: 500, store_fee_percent: 30 }
const gift = Gift { name: "Confetti", coins: 100, to: Recipients { creator: "Mia" } }
const terms = Terms { spending_order: :paid_first, app_percent: 50 }

test "an app can trace a gift" {
  var viewer = Viewer.new()
  viewer.buy(pack)
  expect viewer.send(gift, terms).shares.creator.amount == 0.35
}
END

stet test
