// Why the start of a history that has been traced is in credit, and how its totals split at a
// period's first day.
part of totals

// The first events have the first receipts, and leave the viewer in credit.
pub proof fn start_is_in_credit(history: History, receipts: [Receipt], count: Int) {
  require can_happen(history.events) and are_receipts_for(receipts, history.events, history.terms)
  require 0 <= count <= history.events.size

  spec start = history.events[..count]

  claim gifts_sent_in(start) <= receipts.size
    and is_in_credit(start, receipts[..gifts_sent_in(start)])

  spec first = receipts[..gifts_sent_in(start)]
  start_has_first_receipts(receipts, history.events, history.terms, count)
  totals_agree(first, start, history.terms)
  no_more_is_drawn_than_bought(draws_in(first), purchases_in(start))
  totals_fit(start)
}

proof fn start_has_first_receipts(receipts: [Receipt], events: [Event], terms: Terms, count: Int) {
  require are_receipts_for(receipts, events, terms) and 0 <= count <= events.size

  claim gifts_sent_in(events[..count]) <= receipts.size
    and are_receipts_for(receipts[..gifts_sent_in(events[..count])], events[..count], terms)

  totals_agree(receipts, events, terms)
  if count < events.size {
    before = events[..events.size - 1]
    earlier = if events[events.size - 1] is :gift(_) {
      receipts[..receipts.size - 1]
    } else {
      receipts
    }

    start_has_first_receipts(earlier, before, terms, count)
  }
}

// Adding up the events and their receipts is the same as adding up the ledger.
proof fn totals_agree(receipts: [Receipt], events: [Event], terms: Terms) {
  require are_receipts_for(receipts, events, terms)

  spec purchases = purchases_in(events)
  spec draws = draws_in(receipts)

  claim receipts.size == gifts_sent_in(events)
  claim are_traced(draws, purchases)
  claim coins_bought_in(events, :paid) == purchases.sum(purchase => purchase.paid_coins)
  claim coins_bought_in(events, :bonus) == purchases.sum(purchase => purchase.bonus_coins)
  claim cents_paid_in(events) == purchases.sum(purchase => purchase.price.units)
  claim coins_spent_on(receipts, :paid) == coins_in(draws, :paid)
  claim coins_spent_on(receipts, :bonus) == coins_in(draws, :bonus)
  claim cash_value_of(receipts) == cash_in(draws)
  claim gifts_in(events).sum(gift => gift.coins) == coins_in(draws, :paid) + coins_in(draws, :bonus)

  if events.last() is some(last) {
    before = events[..events.size - 1]
    match last {
      :purchase(purchase) => {
        totals_agree(receipts, before, terms)
        stays_traced(draws, purchases_in(before), purchase)
      }
      :gift(gift) => {
        earlier = receipts[..receipts.size - 1]
        receipt = receipts[receipts.size - 1]
        totals_agree(earlier, before, terms)
        prove draws == draws_in(earlier) + receipt.draws
        prove purchases == purchases_in(before)
        prove receipt.coins == gift.coins and are_traced(draws, purchases) by {
          unfold receipt.is_for(gift, terms, purchases_in(before), draws_in(earlier))
        }

        prove receipt.coins == coins_in(receipt.draws, :paid) + coins_in(receipt.draws, :bonus)
      }
    }
  }
}

proof fn totals_fit(events: [Event]) {
  require can_happen(events)

  spec purchases = purchases_in(events)

  claim purchases.sum(purchase => purchase.price.units) <= most_paid.units
  claim purchases.sum(purchase => purchase.paid_coins + purchase.bonus_coins)
      - gifts_in(events).sum(gift => gift.coins)
    <= Int.max_value()

  if events.last() is some(last) {
    before = events[..events.size - 1]
    totals_fit(before)
  }
}

pub proof fn event_totals_split(events: [Event], start: Int, end: Int) {
  require 0 <= start <= end <= events.size

  spec before = events[..start]
  spec within = events[start..end]

  claim gifts_sent_in(before) <= gifts_sent_in(events[..end])
  claim cents_paid_in(before) >= 0
    and cents_paid_in(events[..end]) == cents_paid_in(before) + cents_paid_in(within)
  claim every kind: CoinKind {
    coins_bought_in(events[..end], kind)
      == coins_bought_in(before, kind) + coins_bought_in(within, kind)
  }
}

pub proof fn receipt_totals_split(receipts: [Receipt], start: Int, end: Int) {
  require 0 <= start <= end <= receipts.size

  spec before = receipts[..start]
  spec within = receipts[start..end]

  claim cash_value_of(before) >= 0 and cash_value_of(within) >= 0
  claim cash_value_of(receipts[..end]) == cash_value_of(before) + cash_value_of(within)
  claim every kind: CoinKind {
    coins_spent_on(receipts[..end], kind)
      == coins_spent_on(before, kind) + coins_spent_on(within, kind)
  }
}
