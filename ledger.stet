// The record of all that a viewer has bought and spent, which claims use to trace a coin back to
// its purchase. It exists only in proofs, so it never grows as the program runs.
pub module

import ./money { millionths_per_cent }
import ./packs { CoinKind, Draw, Purchase }
import ./sums { only_if }

pub type Ledger {
  bought: ProofOnly<List<Purchase>> = proof_only([]),
  drawn: ProofOnly<List<Draw>> = proof_only([]),
}
  // Every coin that was ever spent has the store, cash, tax and fee of its own purchase.
  claim are_traced(@drawn, @bought)

// This keeps `==` for what holds a Ledger. A claim has to compare the lists, or use `identical`.
pub Ledger is Equal {
  fn equals(self, _other: Ledger) -> Bool { true }
}

// Each list is oldest first.
pub spec fn Ledger.purchases(self) -> [Purchase] { @bought }
pub spec fn Ledger.draws(self) -> [Draw] { @drawn }

pub fn Ledger.new() -> Ledger {
  claim result.bought.is_empty() and result.drawn.is_empty()

  Ledger {}
}

pub fn Ledger.add_purchase(edit self, purchase: Purchase) {
  claim @bought == old @bought + [purchase] and @drawn == old @drawn
  claim every kind: CoinKind { coins_drawn(@drawn, @bought.size, kind) == 0 }

  proof stays_traced(@drawn, @bought, purchase)
  @bought = proof_only(@bought + [purchase])
}

pub fn Ledger.add_draw(edit self, draw: Draw) {
  proved require is_traced(draw, @drawn, @bought)

  claim @drawn == old @drawn + [draw] and @bought == old @bought

  @drawn = proof_only(@drawn + [draw])
}

// The coins of one kind that came with one purchase. The first purchase has the number 1.
pub spec fn coins_in_purchase(purchases: [Purchase], number: Int, kind: CoinKind) -> Int {
  if 1 <= number <= purchases.size { purchases[number - 1].coins_of(kind) } else { 0 }
}

pub spec fn coins_drawn(draws: [Draw], number: Int, kind: CoinKind) -> Int {
  draws.sum(draw => only_if(draw.purchase_number == number and draw.kind == kind, draw.coins))
}

pub spec fn coins_unspent(purchases: [Purchase], draws: [Draw]) -> Int {
  purchases.sum(purchase => purchase.paid_coins + purchase.bonus_coins)
    - draws.sum(draw => draw.coins)
}

pub spec fn coins_in(draws: [Draw], kind: CoinKind) -> Int {
  draws.sum(draw => only_if(draw.kind == kind, draw.coins))
}

pub spec fn cash_in(draws: [Draw]) -> Int { draws.sum(draw => draw.cash_value.units) }

pub spec fn cash_drawn(draws: [Draw], number: Int) -> Int {
  draws.sum(draw => only_if(draw.purchase_number == number, draw.cash_value.units))
}

pub spec fn tax_drawn(draws: [Draw], number: Int) -> Int {
  draws.sum(draw => only_if(draw.purchase_number == number, draw.tax.units))
}

pub spec fn fee_drawn(draws: [Draw], number: Int) -> Int {
  draws.sum(draw => only_if(draw.purchase_number == number, draw.store_fee.units))
}

// Whether a draw has the store, cash, tax and fee of the purchase that it names, for the coins that
// follow those of the earlier draws.
pub spec fn is_traced(draw: Draw, earlier: [Draw], purchases: [Purchase]) -> Bool {
  number = draw.purchase_number
  1 <= number <= purchases.size
    and draw.comes_from(purchases[number - 1], coins_drawn(earlier, number, draw.kind))
    and draw.is_fair_part_of(purchases[number - 1])
}

// Whether each draw is traced to its purchase, given the draws before it.
pub spec fn are_traced(draws: [Draw], purchases: [Purchase]) -> Bool {
  last = draws.last() else return true
  earlier = draws[..draws.size - 1]
  is_traced(last, earlier, purchases) and are_traced(earlier, purchases)
}

// However a pack's coins are split among gifts, their cash, tax and fee add up to what one draw of
// them all would have. With every paid coin, that's exactly the pack's price, tax and fee.
pub proof fn pieces_add_up(draws: [Draw], purchases: [Purchase], number: Int) {
  require are_traced(draws, purchases) and 1 <= number <= purchases.size

  spec purchase = purchases[number - 1]
  spec coins = coins_drawn(draws, number, :paid)

  claim cash_drawn(draws, number) == purchase.cash_of_first(coins, :paid)
  claim tax_drawn(draws, number) == purchase.tax_of_first(coins, :paid)
  claim fee_drawn(draws, number) == purchase.fee_of_first(coins, :paid)
  claim if coins == purchase.paid_coins {
    cash_drawn(draws, number) == purchase.price.units * millionths_per_cent
      and tax_drawn(draws, number) == purchase.tax_cents() * millionths_per_cent
      and fee_drawn(draws, number) == purchase.fee_cents() * millionths_per_cent
  }

  all_coins_make_the_pack(purchase)
  if not draws.is_empty() { pieces_add_up(draws[..draws.size - 1], purchases, number) }
}

// At no point have a pack's draws together borne more than its fee, so a flat fee is never charged
// twice.
pub proof fn fee_is_charged_at_most_once(draws: [Draw], purchases: [Purchase], number: Int) {
  require are_traced(draws, purchases) and 1 <= number <= purchases.size

  claim fee_drawn(draws, number) <= purchases[number - 1].fee_cents() * millionths_per_cent

  pieces_add_up(draws, purchases, number)
  draws_are_within_purchases(draws, purchases)
  some_coins_bear_no_more_than_all(purchases[number - 1], coins_drawn(draws, number, :paid))
}

proof fn some_coins_bear_no_more_than_all(pack: Purchase, coins: Int) {
  require 0 <= coins <= pack.paid_coins

  claim pack.fee_of_first(coins, :paid) <= pack.fee_cents() * millionths_per_cent

  (cash, tax) = (pack.cash_of_first(coins, :paid), pack.tax_of_first(coins, :paid))
  prove 0 <= cash <= pack.cash()
  prove 0 <= pack.tax_cents() <= pack.price.units
  prove 0 <= cash - tax <= (pack.price.units - pack.tax_cents()) * millionths_per_cent
}

proof fn all_coins_make_the_pack(pack: Purchase) {
  claim pack.cash_of_first(pack.paid_coins, :paid) == pack.price.units * millionths_per_cent
  claim pack.tax_of_first(pack.paid_coins, :paid) == pack.tax_cents() * millionths_per_cent
  claim pack.fee_of_first(pack.paid_coins, :paid) == pack.fee_cents() * millionths_per_cent
}

// A new purchase doesn't change where the earlier coins came from, and none of its own are spent.
pub proof fn stays_traced(draws: [Draw], purchases: [Purchase], next: Purchase) {
  require are_traced(draws, purchases)

  claim are_traced(draws, purchases + [next])
  claim every kind: CoinKind { coins_drawn(draws, purchases.size + 1, kind) == 0 }

  if not draws.is_empty() { stays_traced(draws[..draws.size - 1], purchases, next) }
}

// No purchase gives more coins or cash than it had, so nor do all of them together.
pub proof fn no_more_is_drawn_than_bought(draws: [Draw], purchases: [Purchase]) {
  require are_traced(draws, purchases)

  claim coins_in(draws, :paid) <= purchases.sum(purchase => purchase.paid_coins)
  claim coins_in(draws, :bonus) <= purchases.sum(purchase => purchase.bonus_coins)
  claim cash_in(draws) <= purchases.sum(purchase => purchase.price.units) * millionths_per_cent

  draws_are_within_purchases(draws, purchases)
  first_purchases_cover_their_draws(draws, purchases, purchases.size)
}

proof fn first_purchases_cover_their_draws(draws: [Draw], purchases: [Purchase], count: Int) {
  require are_traced(draws, purchases) and 0 <= count <= purchases.size

  spec first = purchases[..count]

  claim draws.sum(draw => only_if(draw.purchase_number <= count and draw.kind == :paid, draw.coins))
    <= first.sum(purchase => purchase.paid_coins)
  claim draws.sum(
    draw => only_if(draw.purchase_number <= count and draw.kind == :bonus, draw.coins)
  ) <= first.sum(purchase => purchase.bonus_coins)
  claim draws.sum(draw => only_if(draw.purchase_number <= count, draw.cash_value.units))
    <= first.sum(purchase => purchase.price.units) * millionths_per_cent

  draws_are_within_purchases(draws, purchases)
  if count > 0 {
    first_purchases_cover_their_draws(draws, purchases, count - 1)
    pieces_add_up(draws, purchases, count)
    prove 0 <= coins_drawn(draws, count, :paid) <= purchases[count - 1].paid_coins
    prove coins_drawn(draws, count, :bonus) <= purchases[count - 1].bonus_coins
    prove cash_drawn(draws, count) <= purchases[count - 1].cash()
  }
}

proof fn draws_are_within_purchases(draws: [Draw], purchases: [Purchase]) {
  require are_traced(draws, purchases)

  claim every draw in draws { 1 <= draw.purchase_number <= purchases.size }
  claim every number: Int, kind: CoinKind {
    coins_drawn(draws, number, kind) <= coins_in_purchase(purchases, number, kind)
  }

  if not draws.is_empty() {
    draws_are_within_purchases(draws[..draws.size - 1], purchases)
  }
}
