// Traces all of a viewer's gifts at once, from a list of what they bought and sent.
pub module

part proofs/history

import json { Json }
import ./dates { Day, are_in_order }
import ./deals { Settlement, pay_as_one_gift }
import ./gifts { Gift, Receipt, Terms, Viewer }
import ./money { most_paid }
import ./packs { Draw, Purchase }

pub type Event = purchase(Purchase) | gift(Gift)
pub data History { terms: Terms, events: List<Event> }  // The oldest event is first.

pub Event is Json { tag = :member("type") }
pub History is Json

pub fn Event.date(self) -> Day? {
  match self {
    :purchase(purchase) => purchase.date
    :gift(gift) => gift.date
  }
}

pub data Refused { event_index: Int, reason: Text }

Refused is Shown {
  // This names the event in the same way as an error in the JSON does.
  fn text(self) -> Text { "\"events[{@event_index}]\": {@reason}" }
}

internal spec fn purchases_in(events: [Event]) -> [Purchase] {
  events.flat_map(event => if event is :purchase(purchase) { [purchase] } else { [] })
}

internal spec fn gifts_in(events: [Event]) -> [Gift] {
  events.flat_map(event => if event is :gift(gift) { [gift] } else { [] })
}

internal spec fn draws_in(receipts: [Receipt]) -> [Draw] {
  receipts.flat_map(receipt => receipt.draws)
}

spec fn settlements_of(receipts: [Receipt], gifts: [Gift], terms: Terms) -> [Settlement] {
  receipt = receipts.last() else return []
  gift = gifts.last() else return []
  settlements_of(receipts[..receipts.size - 1], gifts[..gifts.size - 1], terms)
    + [Settlement { app_percent: terms.app_percent, to: gift.to, shares: receipt.shares }]
}

// Whether each gift has its receipt, in order, and there are no others.
internal spec fn are_receipts_for(receipts: [Receipt], events: [Event], terms: Terms) -> Bool {
  last = events.last() else return receipts.is_empty()
  before = events[..events.size - 1]
  :gift(gift) = last else return are_receipts_for(receipts, before, terms)
  receipt = receipts.last() else return false
  earlier = receipts[..receipts.size - 1]
  receipt.is_for(gift, terms, purchases_in(before), draws_in(earlier))
    and are_receipts_for(earlier, before, terms)
}

// Whether an event has a date just if the first one does, and isn't earlier than the one before it.
spec fn is_dated_in_turn(event: Event, before: [Event]) -> Bool {
  first = before.first() else return true
  date = event.date() else return first.date() is none
  first.date() is not none and before[before.size - 1].date() is some(last) and last <= date
}

// Whether an event's date is in turn, and a viewer can afford a gift after these events, or a
// purchase's totals can be counted.
spec fn can_follow(event: Event, before: [Event]) -> Bool {
  purchases = purchases_in(before)
  held = purchases.sum(purchase => purchase.paid_coins + purchase.bonus_coins)
    - gifts_in(before).sum(gift => gift.coins)
  paid = purchases.sum(purchase => purchase.price.units)
  is_dated_in_turn(event, before) and match event {
    :gift(gift) => gift.coins <= held
    :purchase(purchase) => held + purchase.paid_coins + purchase.bonus_coins <= Int.max_value()
      and paid + purchase.price.units <= most_paid.units
  }
}

pub spec fn can_happen(events: [Event]) -> Bool {
  every at, event in events { can_follow(event, events[..at]) }
}

// Returns a receipt for each gift. An event that can't have happened fails the whole history,
// since the receipts after it would be for the wrong coins.
pub fn History.receipts(self) -> List<Receipt> fails Refused {
  claim succeeds == can_happen(@events)
  claim if fails Refused { event_index: at, .. } {
    0 <= at < @events.size
      and can_happen(@events[..at])
      and not can_follow(@events[at], @events[..at])
  }

  claim if succeeds { are_receipts_for(result, @events, @terms) }
  claim if succeeds {
    pay_as_one_gift(settlements_of(result, gifts_in(@events), @terms))
  }

  var viewer = Viewer.new(), receipts = List<Receipt>()
  for event_index, event in @events {
    invariant can_happen(@events[..event_index])
    invariant are_receipts_for(receipts, @events[..event_index], @terms)
    invariant viewer.wallet.ledger.purchases() == purchases_in(@events[..event_index])
    invariant viewer.wallet.ledger.draws() == draws_in(receipts)
    invariant draws_in(receipts).sum(draw => draw.coins)
      == gifts_in(@events[..event_index]).sum(gift => gift.coins)
    invariant viewer.deals.settlements()
      == settlements_of(receipts, gifts_in(@events[..event_index]), @terms)
    invariant if event_index > 0 {
      not purchases_in(@events[..event_index]).is_empty()
        and viewer.last_date == @events[event_index - 1].date()
    }

    match event {
      :purchase(purchase) => viewer.buy(purchase)
      :gift(gift) => receipts.push(viewer.send(gift, @terms))
    } catch e {
      fail Refused { event_index, reason: "{e}" }
    }
  }

  receipts
}
