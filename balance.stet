// The coins and cash that a viewer bought, spent and was left with.
pub module

import ./gifts { Receipt }
import ./history { Event }
import ./money { Price, millionths_per_cent }
import ./packs { CoinKind, Coins }

pub data Balance { paid_coins: Coins, bonus_coins: Coins, cash: Price }

// What a viewer holds after a history's first events, given the receipts of the gifts among them.
// The cash is rounded to the nearest cent, with a half going up.
internal fn held_after(events: [Event], receipts: [Receipt]) -> Balance {
  millionths = cents_paid(events) * millionths_per_cent - cash_spent(receipts)
  Balance {
    paid_coins: Coins(coins_bought(events, :paid) - coins_spent(receipts, :paid)),
    bonus_coins: Coins(coins_bought(events, :bonus) - coins_spent(receipts, :bonus)),
    cash: Price.units(Int((millionths + millionths_per_cent / 2) / millionths_per_cent)),
  }
}

// This is none if there are too many coins to count.
internal fn bought_in(events: [Event]) -> Balance? {
  Balance {
    paid_coins: try Coins.of(coins_bought(events, :paid)),
    bonus_coins: try Coins.of(coins_bought(events, :bonus)),
    cash: Price.units(Int(cents_paid(events))),
  }
}

// So is this. The cash is given, since it has to agree with the rounded balances on either side.
internal fn spent_on(receipts: [Receipt], cash: Price) -> Balance? {
  Balance {
    paid_coins: try Coins.of(coins_spent(receipts, :paid)),
    bonus_coins: try Coins.of(coins_spent(receipts, :bonus)),
    cash,
  }
}

// Only the coins held at one time have to fit in an Int, so these totals are wider.
fn coins_bought(events: [Event], kind: CoinKind) -> i128 {
  var coins: i128 = 0
  for event in events {
    :purchase(purchase) = event else continue
    coins += if kind == :paid { purchase.paid_coins } else { purchase.bonus_coins }
  }

  coins
}

fn coins_spent(receipts: [Receipt], kind: CoinKind) -> i128 {
  receipts.sum(receipt => i128(receipt.draws.sum(draw => if draw.kind == kind {
    draw.coins
  } else {
    0
  })))
}

fn cents_paid(events: [Event]) -> i128 {
  events.sum(event => i128(if event is :purchase(purchase) { purchase.price.units } else { 0 }))
}

fn cash_spent(receipts: [Receipt]) -> i128 {
  receipts.sum(receipt => i128(receipt.cash_value.units))
}
