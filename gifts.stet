// The library's entry point. A Viewer buys coins and sends gifts, and gets a Receipt for each gift.
pub module

import json { Json }
import ./dates { DateOutOfTurn, Day, are_in_order }
import ./deals { Deals, Settlement, pay_as_one_gift, proceeds_in }
import ./exact { are_nearly_exact, exact_total, shares_are_nearly_exact, totals_are_nearly_exact }
import ./ledger { are_traced, cash_in }
import ./money { Money, Percent }
import ./names { Name }
import ./packs { Coins, Draw, Purchase }
import ./sharing { Recipients, Shares }
import ./wallet {
  NotEnoughCoins, SpendingOrder, TotalTooLarge, Wallet, accounts_for, adds_purchase, follows_order,
  is_ahead_of_unspent, no_more_is_spent_than_paid, order_holds_in_ledger,
}

// The app's terms. Its percent is of what's left after tax and the store's fee.
pub data Terms { spending_order: SpendingOrder, app_percent: Percent }

pub type GiftCoins = Int where it >= 1
pub data Gift { name: Name, coins: GiftCoins, to: Recipients, date: Day? = none }

pub type Receipt {
  pub readonly gift: Name,
  pub readonly coins: GiftCoins,
  pub readonly draws: List<Draw>,  // In the order that they were spent.
  pub readonly cash_value: Money,
  pub readonly tax: Money,
  pub readonly store_fees: Money,
  pub readonly shares: Shares,
}
  claim @tax.units + @store_fees.units + @shares.millionths() == @cash_value.units
  claim @coins == @draws.sum(draw => draw.coins)
  claim @cash_value.units == @draws.sum(draw => draw.cash_value.units)
  claim @tax.units == @draws.sum(draw => draw.tax.units)
  claim @store_fees.units == @draws.sum(draw => draw.store_fee.units)
  claim every draw in @draws { draw.is_sound() }

pub Receipt is Json

// Whether rounding has left every amount within a few millionths of its exact value, as measured
// from the price, tax and fee of the packs themselves.
pub spec fn Receipt.is_nearly_exact(self, gift: Gift, terms: Terms, purchases: [Purchase]) -> Bool {
  exact_total(:cash, @draws, purchases).is_within(@draws.size, @cash_value.units)
    and exact_total(:tax, @draws, purchases).is_within(2 * @draws.size, @tax.units)
    and exact_total(:store_fee, @draws, purchases).is_within(3 * @draws.size, @store_fees.units)
    and are_nearly_exact(@shares, @draws, purchases, terms.app_percent, gift.to)
}

// Whether this is the right receipt for a gift that was sent after these purchases and draws.
pub spec fn Receipt.is_for(
  self,
  gift: Gift,
  terms: Terms,
  purchases: [Purchase],
  earlier: [Draw],
) -> Bool {
  opaque
  spent = earlier + @draws
  @gift == gift.name
    and @coins == gift.coins
    and are_traced(spent, purchases)
    and follows_order(@draws, [], terms.spending_order)
    and (every draw in @draws {
      is_ahead_of_unspent(draw, purchases, spent, terms.spending_order)
    })
    and @shares.go_to(gift.to)
    and @shares.follow(terms.app_percent, gift.to)
    and @is_nearly_exact(gift, terms, purchases)
}

pub type Viewer {
  pub readonly wallet: Wallet,
  pub readonly deals: Deals,
  pub readonly last_date: Day?,  // Of the last event that was accepted.
}
  claim proceeds_in(@deals.settlements()) <= cash_in(@wallet.ledger.draws())
  claim every purchase in @wallet.ledger.purchases() {
    (purchase.date is none) == (@last_date is none) and are_in_order(purchase.date, @last_date)
  }

// Whether the next event may have this date. The first, which can only be a purchase, may have any.
pub spec fn Viewer.allows_date(self, date: Day?) -> Bool {
  @wallet.ledger.purchases().is_empty()
    or ((date is none) == (@last_date is none) and are_in_order(@last_date, date))
}

pub fn Viewer.new() -> Viewer {
  claim result.wallet.ledger.purchases().is_empty() and result.wallet.ledger.draws().is_empty()
  claim result.deals.settlements().is_empty()

  Viewer { wallet: Wallet.new(), deals: Deals.new(), last_date: none }
}

// Call `buy` and `send` in the order that things happened, so that a gift can't spend later coins.
// If the events have dates, one that's out of order is refused.
pub fn Viewer.buy(edit self, purchase: Purchase) fails DateOutOfTurn | TotalTooLarge {
  claim succeeds == ((old self).allows_date(purchase.date) and (old @wallet).has_room_for(purchase))
  claim if fails { identical(self, old self) }
  claim if succeeds { adds_purchase(purchase, old @wallet, @wallet) }
  claim if succeeds { @last_date == purchase.date }
  claim identical(@deals, old @deals)

  @check_date(purchase.date)
  @wallet.buy(purchase)
  @last_date = purchase.date
}

pub fn Viewer.send(edit self, gift: Gift, terms: Terms) -> Receipt
    fails DateOutOfTurn | NotEnoughCoins {
  claim succeeds == ((old self).allows_date(gift.date) and gift.coins <= old @wallet.coins)
  claim if fails { identical(self, old self) }
  claim if succeeds { @last_date == gift.date }

  // The receipt's draws go on from the earlier ones. It has the gift's coins, in the stated order,
  // and rounding can't eat anyone's share on it, whatever was sent before.
  claim if succeeds {
    @wallet.ledger.purchases() == old @wallet.ledger.purchases()
      and @wallet.ledger.draws() == old @wallet.ledger.draws() + result.draws
      and result.is_for(gift, terms, @wallet.ledger.purchases(), old @wallet.ledger.draws())
  }

  // `is_for` is about the ledger, which only proofs keep. This claim is about the lots that the
  // wallet really holds: they lose just the draws' coins and cash, and none of them was due first.
  claim if succeeds {
    accounts_for(result.draws, old @wallet.lots(), @wallet.lots())
      and follows_order(result.draws, @wallet.lots(), terms.spending_order)
  }

  // The draws come from the ledger's purchases, so no gift spends coins that are dated after it.
  claim if succeeds {
    every purchase in @wallet.ledger.purchases() { are_in_order(purchase.date, gift.date) }
  }

  // With this gift too, the gifts under each deal have paid everyone what one large gift would.
  claim if succeeds {
    settlement = Settlement { app_percent: terms.app_percent, to: gift.to, shares: result.shares }
    @deals.settlements() == old @deals.settlements() + [settlement]
      and pay_as_one_gift(@deals.settlements())
  }

  @check_date(gift.date)
  draws = @wallet.spend(gift.coins, terms.spending_order)
  @last_date = gift.date
  proof order_holds_in_ledger(@wallet, draws, terms.spending_order)
  proof no_more_is_spent_than_paid(@wallet)
  prove cash_in(old @wallet.ledger.draws()) >= 0
  prove cash_in(old @wallet.ledger.draws()) + cash_in(draws) <= Int.max_value()
  (cash_value, tax, store_fees) = add_up(draws)
  shares = @deals.settle(cash_value - tax - store_fees, terms.app_percent, gift.to)
  proof totals_are_nearly_exact(old @wallet.ledger.draws(), draws, @wallet.ledger.purchases())
  proof shares_are_nearly_exact(
    shares,
    draws,
    @wallet.ledger.purchases(),
    terms.app_percent,
    gift.to,
  )
  Receipt { gift: gift.name, coins: gift.coins, draws, cash_value, tax, store_fees, shares }
}

fn Viewer.check_date(self, date: Day?) fails DateOutOfTurn {
  claim succeeds == @allows_date(date)

  if @wallet.purchase_count == 0 { return }
  match (date, @last_date) {
    (none, none) => {}
    (none, some(_)) => fail :missing
    (some(_), none) => fail :unexpected
    (some(day), some(last)) => if day < last { fail :too_early(date: day, previous: last) }
  }
}

// The cash value, tax and store fees of all the draws.
fn add_up(draws: [Draw]) -> (Money, Money, Money) {
  proved require cash_in(draws) <= Int.max_value()
  proved require every draw in draws { draw.is_sound() }

  claim result.0.units == cash_in(draws)
  claim result.1.units == draws.sum(draw => draw.tax.units)
  claim result.2.units == draws.sum(draw => draw.store_fee.units)
  claim result.1.units + result.2.units <= result.0.units

  var cash_value: Money = 0, tax: Money = 0, store_fees: Money = 0
  for draw in draws {
    cash_value += draw.cash_value
    tax += draw.tax
    store_fees += draw.store_fee
  }

  (cash_value, tax, store_fees)
}
