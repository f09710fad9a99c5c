// The coins and cash that a viewer bought, spent and was left with.
pub module

import ./gifts { Receipt }
import ./history { Event }
import ./ledger { coins_in }
import ./money { Price, millionths_per_cent, most_paid, nearest }
import ./packs { CoinKind, Coins }
import ./totals { cash_value_of, cents_paid_in, coins_bought_in, coins_spent_on, is_in_credit }

pub data Balance { paid_coins: Coins, bonus_coins: Coins, cash: Price }

pub spec fn Balance.is_held_after(self, events: [Event], receipts: [Receipt]) -> Bool {
  millionths = cents_paid_in(events) * millionths_per_cent - cash_value_of(receipts)
  @paid_coins == coins_bought_in(events, :paid) - coins_spent_on(receipts, :paid)
    and @bonus_coins == coins_bought_in(events, :bonus) - coins_spent_on(receipts, :bonus)
    and @cash.units == nearest(millionths, 1, millionths_per_cent)
}

pub spec fn Balance.is_bought_in(self, events: [Event]) -> Bool {
  @paid_coins == coins_bought_in(events, :paid)
    and @bonus_coins == coins_bought_in(events, :bonus)
    and @cash.units == cents_paid_in(events)
}

// What a viewer holds after a history's first events, given the receipts of the gifts among them.
// The cash is rounded to the nearest cent, with a half going up.
internal fn held_balance(events: [Event], receipts: [Receipt]) -> Balance {
  proved require is_in_credit(events, receipts)

  claim result.is_held_after(events, receipts)

  millionths = add_up_cents_paid(events) * millionths_per_cent - add_up_cash_value(receipts)
  Balance {
    paid_coins: Coins(add_up_coins_bought(events, :paid) - add_up_coins_spent(receipts, :paid)),
    bonus_coins: Coins(add_up_coins_bought(events, :bonus) - add_up_coins_spent(receipts, :bonus)),
    cash: Price.units(Int((millionths + millionths_per_cent / 2) / millionths_per_cent)),
  }
}

// What these events bought, or none if there are too many coins to count.
internal fn bought_balance(events: [Event]) -> Balance? {
  proved require cents_paid_in(events) <= most_paid.units

  claim (result is none)
    == (max(coins_bought_in(events, :paid), coins_bought_in(events, :bonus)) > Int.max_value())
  claim if result is some(bought) { bought.is_bought_in(events) }

  Balance {
    paid_coins: try Coins.of(add_up_coins_bought(events, :paid)),
    bonus_coins: try Coins.of(add_up_coins_bought(events, :bonus)),
    cash: Price.units(Int(add_up_cents_paid(events))),
  }
}

// What these receipts spent, or none if there are too many coins to count. The cash is given, since
// it has to agree with the rounded balances on either side.
internal fn spent_balance(receipts: [Receipt], cash: Price) -> Balance? {
  claim (result is none)
    == (max(coins_spent_on(receipts, :paid), coins_spent_on(receipts, :bonus)) > Int.max_value())
  claim if result is some(spent) {
    spent.paid_coins == coins_spent_on(receipts, :paid)
      and spent.bonus_coins == coins_spent_on(receipts, :bonus)
      and spent.cash == cash
  }

  Balance {
    paid_coins: try Coins.of(add_up_coins_spent(receipts, :paid)),
    bonus_coins: try Coins.of(add_up_coins_spent(receipts, :bonus)),
    cash,
  }
}

// Only the coins held at one time have to fit in an Int, so these totals are wider.
fn add_up_coins_bought(events: [Event], kind: CoinKind) -> i128 {
  claim result == coins_bought_in(events, kind) and result >= 0

  var coins: i128 = 0
  for event in events {
    :purchase(purchase) = event else continue
    coins += if kind == :paid { purchase.paid_coins } else { purchase.bonus_coins }
  }

  coins
}

fn add_up_coins_spent(receipts: [Receipt], kind: CoinKind) -> i128 {
  claim result == coins_spent_on(receipts, kind) and result >= 0

  receipts.sum(receipt => i128(add_up_draws(receipt, kind)))
}

fn add_up_draws(receipt: Receipt, kind: CoinKind) -> Coins {
  claim result == coins_in(receipt.draws, kind)

  var coins = 0
  for at, draw in receipt.draws {
    invariant 0 <= coins <= receipt.draws[..at].sum(each => each.coins)

    if draw.kind == kind { coins += draw.coins }
  }

  coins
}

fn add_up_cents_paid(events: [Event]) -> i128 {
  claim result == cents_paid_in(events) and result >= 0

  events.sum(event => i128(if event is :purchase(purchase) { purchase.price.units } else { 0 }))
}

fn add_up_cash_value(receipts: [Receipt]) -> i128 {
  claim result == cash_value_of(receipts) and result >= 0

  receipts.sum(receipt => i128(receipt.cash_value.units))
}
