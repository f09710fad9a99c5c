// The coins that a viewer holds, and which of them are spent next.
pub module

import ./ledger { Ledger, cash_drawn, cash_in, coins_drawn, coins_in_purchase, coins_unspent }
import ./money { Price, millionths_per_cent, most_paid }
import ./packs { CoinKind, Coins, Draw, Lot, Purchase }
import ./sums { only_if }

// Whichever is chosen, coins of the same kind are spent in the order that they were bought.
pub type SpendingOrder =
  | pack_by_pack  // a pack's paid coins, then its bonus coins, then the next pack
  | paid_first    // every paid coin before any bonus coin
  | bonus_first   // every bonus coin before any paid coin

pub data NotEnoughCoins { needed: Coins, held: Coins }
pub data TotalTooLarge {}

NotEnoughCoins is Shown {
  fn text(self) -> Text {
    "the gift costs {@needed.with_noun("coin", "coins")}, but the viewer has {@held}"
  }
}

TotalTooLarge is Shown {
  fn text(self) -> Text {
    "the purchases add up to more coins or money than can be counted"
  }
}

pub type Wallet {
  // The lots that still have coins, oldest first.
  paid: Deque<Lot> = Deque(),
  bonus: Deque<Lot> = Deque(),
  pub readonly purchase_count: Int = 0,
  pub readonly coins: Coins = 0,
  pub readonly total_paid: Price = 0,
  pub readonly ledger: Ledger = Ledger.new(),
}
  claim is_queue(@paid.items(), :paid, @purchase_count)
  claim is_queue(@bonus.items(), :bonus, @purchase_count)
  claim @coins == @lots().sum(lot => lot.coins_left())
  claim @purchase_count == @ledger.purchases().size
  claim @total_paid <= most_paid
  claim @total_paid.units == @ledger.purchases().sum(purchase => purchase.price.units)
  claim @total_paid.units * millionths_per_cent
    == cash_in(@ledger.draws()) + @lots().sum(lot => lot.cash_left())
  claim @coins == coins_unspent(@ledger.purchases(), @ledger.draws())
  claim match_ledger(@paid.items(), @ledger.purchases(), @ledger.draws())
  claim match_ledger(@bonus.items(), @ledger.purchases(), @ledger.draws())

  // Every coin that was bought is either still here, or was spent once.
  claim every number: Int, kind: CoinKind {
    coins_left(@lots(), number, kind) + coins_drawn(@ledger.draws(), number, kind)
      == coins_in_purchase(@ledger.purchases(), number, kind)
  }

// This lets other packages compare a Wallet, and so a Viewer.
pub Wallet is Equal

spec fn match_ledger(lots: [Lot], purchases: [Purchase], draws: [Draw]) -> Bool {
  every lot in lots {
    1 <= lot.purchase_number <= purchases.size
      and lot.purchase == purchases[lot.purchase_number - 1]
      and lot.spent == coins_drawn(draws, lot.purchase_number, lot.kind)
  }
}

spec fn is_queue(lots: [Lot], kind: CoinKind, purchase_count: Int) -> Bool {
  (every lot in lots {
    lot.kind == kind and lot.coins_left() > 0 and lot.purchase_number <= purchase_count
  })
    and every j in 0..lots.size {
      every i in 0..j { lots[i].purchase_number < lots[j].purchase_number }
    }
}

pub spec fn Wallet.lots(self) -> [Lot] { @paid.items() + @bonus.items() }

// The coins of one kind that are left from a purchase.
pub spec fn coins_left(lots: [Lot], number: Int, kind: CoinKind) -> Int {
  lots.sum(lot => only_if(lot.purchase_number == number and lot.kind == kind, lot.coins_left()))
}

// The millionths of a purchase's price that haven't been accounted for.
pub spec fn cash_left(lots: [Lot], number: Int) -> Int {
  lots.sum(lot => only_if(lot.purchase_number == number, lot.cash_left()))
}

// Whether the order lets a draw be made while these other coins are in the wallet.
pub spec fn is_in_turn(draw: Draw, number: Int, kind: CoinKind, order: SpendingOrder) -> Bool {
  if draw.kind == kind { return draw.purchase_number <= number }
  match order {
    :pack_by_pack =>
      draw.purchase_number < number or (draw.purchase_number == number and draw.kind == :paid)
    :paid_first => draw.kind == :paid
    :bonus_first => draw.kind == :bonus
  }
}

// Whether the order lets a draw be made, given the coins that were bought and are still unspent.
pub spec fn is_ahead_of_unspent(
  draw: Draw,
  purchases: [Purchase],
  spent: [Draw],
  order: SpendingOrder,
) -> Bool {
  every number: Int, kind: CoinKind {
    if coins_drawn(spent, number, kind) < coins_in_purchase(purchases, number, kind) {
      is_in_turn(draw, number, kind, order)
    }
  }
}

pub fn Wallet.new() -> Wallet {
  claim result.lots().is_empty()
    and result.ledger.purchases().is_empty()
    and result.ledger.draws().is_empty()

  Wallet {}
}

pub spec fn Wallet.has_room_for(self, purchase: Purchase) -> Bool {
  @coins + purchase.paid_coins + purchase.bonus_coins <= Int.max_value()
    and @total_paid.units + purchase.price.units <= most_paid.units
}

// The purchase has the next number, which holds all of its coins and its whole price, and the
// other purchases are left as they were.
pub spec fn adds_purchase(purchase: Purchase, before: Wallet, after: Wallet) -> Bool {
  added = after.purchase_count
  added == before.purchase_count + 1
    and after.ledger.purchases() == before.ledger.purchases() + [purchase]
    and after.ledger.draws() == before.ledger.draws()
    and coins_left(after.lots(), added, :paid) == purchase.paid_coins
    and coins_left(after.lots(), added, :bonus) == purchase.bonus_coins
    and cash_left(after.lots(), added) == purchase.cash()
    and every number: Int, kind: CoinKind {
      if number != added {
        coins_left(after.lots(), number, kind) == coins_left(before.lots(), number, kind)
          and cash_left(after.lots(), number) == cash_left(before.lots(), number)
      }
    }
}

pub fn Wallet.buy(edit self, purchase: Purchase) fails TotalTooLarge {
  claim succeeds == (old self).has_room_for(purchase)
  claim if fails { identical(self, old self) }
  claim if succeeds { adds_purchase(purchase, old self, self) }

  // Every other total is a part of one of these, so none of them can overflow later.
  coins = @coins.checked_add(purchase.paid_coins)?.checked_add(purchase.bonus_coins)
    else fail TotalTooLarge {}
  if purchase.price > most_paid - @total_paid { fail TotalTooLarge {} }

  @ledger.add_purchase(purchase)
  @coins = coins
  @total_paid += purchase.price
  @purchase_count += 1
  add_lot(edit @paid, @purchase_count, purchase, :paid)
  add_lot(edit @bonus, @purchase_count, purchase, :bonus)

  proof totals_add_up(old @paid.items(), old @bonus.items())
  proof totals_add_up(@paid.items(), @bonus.items())
  proof nothing_is_left_of(old @lots(), @purchase_count)
}

fn add_lot(edit lots: Deque<Lot>, number: Int, purchase: Purchase, kind: CoinKind) {
  spec before = (old lots).items()

  require purchase.price <= most_paid

  claim lots.items()
    == if purchase.coins_of(kind) > 0 { before + [Lot.new(number, purchase, kind)] } else { before }
  claim every each: Int, each_kind: CoinKind {
    coins_left(lots.items(), each, each_kind)
      == coins_left(before, each, each_kind)
        + only_if(each == number and each_kind == kind, purchase.coins_of(kind))
  }

  claim every each: Int {
    cash_left(lots.items(), each)
      == cash_left(before, each) + only_if(each == number and kind == :paid, purchase.cash())
  }

  lot = Lot.new(number, purchase, kind)
  if lot.coins() > 0 { lots.push_back(lot) }
}

proof fn totals_add_up(first: [Lot], second: [Lot]) {
  claim every number: Int, kind: CoinKind {
    coins_left(first + second, number, kind)
      == coins_left(first, number, kind) + coins_left(second, number, kind)
  }

  claim every number: Int {
    cash_left(first + second, number) == cash_left(first, number) + cash_left(second, number)
  }
}

proof fn nothing_is_left_of(lots: [Lot], number: Int) {
  require every lot in lots { lot.purchase_number != number }

  claim coins_left(lots, number, :paid) == 0 and coins_left(lots, number, :bonus) == 0
  claim cash_left(lots, number) == 0
}

// What each purchase has lost, in coins and in cash, is just what the draws show.
pub spec fn accounts_for(draws: [Draw], before: [Lot], after: [Lot]) -> Bool {
  every number: Int, kind: CoinKind {
    coins_left(before, number, kind)
        == coins_left(after, number, kind) + coins_drawn(draws, number, kind)
      and cash_left(before, number) == cash_left(after, number) + cash_drawn(draws, number)
  }
}

// No draw jumps ahead of a later draw, or of a coin that's still in the wallet.
pub spec fn follows_order(draws: [Draw], left: [Lot], order: SpendingOrder) -> Bool {
  every at, draw in draws {
    (every later in draws[at..] { is_in_turn(draw, later.purchase_number, later.kind, order) })
      and every lot in left { is_in_turn(draw, lot.purchase_number, lot.kind, order) }
  }
}

// Spends coins, and says which they were, in the order that they were spent.
pub fn Wallet.spend(edit self, coins: Coins, order: SpendingOrder) -> List<Draw>
    fails NotEnoughCoins {
  claim fails == (coins > old @coins)
  claim if fails { identical(self, old self) }
  claim if succeeds { accounts_for(result, old @lots(), @lots()) }
  claim if succeeds { follows_order(result, @lots(), order) }
  claim if succeeds {
    @ledger.draws() == old @ledger.draws() + result
      and @ledger.purchases() == old @ledger.purchases()
  }

  claim if succeeds {
    every draw in result { draw.is_sound() }
  }

  claim if succeeds { result.sum(draw => draw.coins) == coins }

  if coins > @coins { fail NotEnoughCoins { needed: coins, held: @coins } }

  var draws = List<Draw>(), needed = coins
  while needed > 0 {
    // The draws so far are just what the wallet has lost, and what the ledger has gained.
    invariant 0 <= needed <= @coins and draws.sum(draw => draw.coins) + needed == coins
    invariant accounts_for(draws, old @lots(), @lots())
    invariant @ledger.draws() == old @ledger.draws() + draws
      and @ledger.purchases() == old @ledger.purchases()

    draw = @spend_from_next_lot(needed, order)
    needed -= draw.coins
    draws.push(draw)
  }

  draws
}

// All the gifts together are worth no more than the viewer paid, so no sum of them overflows.
pub proof fn no_more_is_spent_than_paid(wallet: Wallet) {
  claim cash_in(wallet.ledger.draws()) <= wallet.total_paid.units * millionths_per_cent

  prove every lot in wallet.lots() { lot.cash_left() >= 0 }
}

// The wallet's lots are all the unspent coins, so the order can be checked against its ledger.
pub proof fn order_holds_in_ledger(wallet: Wallet, draws: [Draw], order: SpendingOrder) {
  require follows_order(draws, wallet.lots(), order)

  claim every draw in draws {
    is_ahead_of_unspent(draw, wallet.ledger.purchases(), wallet.ledger.draws(), order)
  }

  prove every number: Int, kind: CoinKind {
    coins_left(wallet.lots(), number, kind) == 0
      or any lot in wallet.lots() { lot.purchase_number == number and lot.kind == kind }
  }
}

fn Wallet.spend_from_next_lot(edit self, needed: Coins, order: SpendingOrder) -> Draw {
  require 1 <= needed <= @coins

  claim 1 <= result.coins <= needed and @coins == old @coins - result.coins
  claim accounts_for([result], old @lots(), @lots())
  claim follows_order([result], @lots(), order)
  claim result.is_sound()
  claim @ledger.draws() == old @ledger.draws() + [result]
    and @ledger.purchases() == old @ledger.purchases()
  claim any lot in old @lots() {
    lot.purchase_number == result.purchase_number and lot.kind == result.kind
  }

  claim every lot in @lots() {
    any was in old @lots() {
      was.purchase_number == lot.purchase_number and was.kind == lot.kind
    }
  }

  draw = match @next_kind(order) {
    :paid => spend_from_oldest(edit @paid, needed)
    :bonus => spend_from_oldest(edit @bonus, needed)
  }

  proof totals_add_up(old @paid.items(), old @bonus.items())
  proof totals_add_up(@paid.items(), @bonus.items())
  prove accounts_for([draw], old @lots(), @paid.items() + @bonus.items())
  @ledger.add_draw(draw)
  @coins -= draw.coins
  draw
}

fn Wallet.next_kind(self, order: SpendingOrder) -> CoinKind {
  paid = @paid.first() else return :bonus
  bonus = @bonus.first() else return :paid
  match order {
    :pack_by_pack => if paid.purchase_number <= bonus.purchase_number { :paid } else { :bonus }
    :paid_first => :paid
    :bonus_first => :bonus
  }
}

fn spend_from_oldest(edit lots: Deque<Lot>, needed: Coins) -> Draw {
  spec before = (old lots).items()

  require needed >= 1 and not lots.is_empty()
  proved require lots[0].coins_left() > 0

  claim result.purchase_number == before[0].purchase_number and result.kind == before[0].kind
  claim 1 <= result.coins <= needed and result.is_sound()
  claim result.comes_from(before[0].purchase, before[0].spent)
  claim result.is_fair_part_of(before[0].purchase)
  claim lots.items() == before[1..]
    or (lots.size == before.size
      and lots.items()[1..] == before[1..]
      and lots[0].purchase_number == result.purchase_number
      and lots[0].kind == result.kind
      and lots[0].purchase == before[0].purchase
      and lots[0].spent == before[0].spent + result.coins
      and lots[0].coins_left() > 0)
  claim before.sum(lot => lot.coins_left())
    == lots.items().sum(lot => lot.coins_left()) + result.coins
  claim before.sum(lot => lot.cash_left())
    == lots.items().sum(lot => lot.cash_left()) + result.cash_value.units
  claim accounts_for([result], before, lots.items())

  edit lot = lots[0]
  draw = lot.spend(min(needed, lot.coins_left()))
  prove before == [before[0]] + before[1..]
  proof totals_add_up([before[0]], before[1..])
  proof totals_add_up([lot], before[1..])
  prove before[0].cash_left() == lot.cash_left() + draw.cash_value.units
  prove accounts_for([draw], [before[0]], [lot])
  prove accounts_for([draw], before, [lot] + before[1..])
  if lot.coins_left() == 0 { lots.pop_front() }
  draw
}
