// What some events bought and their receipts spent, as the claims on a statement define it. None of
// this runs. The code that's checked against it has names that begin with `add_up` or `count`.

part proofs/totals

import ./gifts { Receipt, Terms }
import ./history { Event, History, are_receipts_for, can_happen, draws_in, gifts_in, purchases_in }
import ./ledger { are_traced, cash_in, coins_in, no_more_is_drawn_than_bought, stays_traced }
import ./money { millionths_per_cent, most_paid }
import ./packs { CoinKind }

pub spec fn coins_bought_in(events: [Event], kind: CoinKind) -> Int {
  events.sum(event => if event is :purchase(purchase) { purchase.coins_of(kind) } else { 0 })
}

pub spec fn cents_paid_in(events: [Event]) -> Int {
  events.sum(event => if event is :purchase(purchase) { purchase.price.units } else { 0 })
}

pub spec fn gifts_sent_in(events: [Event]) -> Int { events.count(event => event is :gift(_)) }

pub spec fn coins_spent_on(receipts: [Receipt], kind: CoinKind) -> Int {
  receipts.sum(receipt => coins_in(receipt.draws, kind))
}

// The receipts' cash value, in millionths.
pub spec fn cash_value_of(receipts: [Receipt]) -> Int {
  receipts.sum(receipt => receipt.cash_value.units)
}

// Whether no more was spent than bought, and what's left can be counted.
pub spec fn is_in_credit(events: [Event], receipts: [Receipt]) -> Bool {
  paid = coins_bought_in(events, :paid) - coins_spent_on(receipts, :paid)
  bonus = coins_bought_in(events, :bonus) - coins_spent_on(receipts, :bonus)
  paid >= 0
    and bonus >= 0
    and paid + bonus <= Int.max_value()
    and cents_paid_in(events) <= most_paid.units
    and cash_value_of(receipts) <= cents_paid_in(events) * millionths_per_cent
}
