// The coins that a viewer holds, and which of them are spent next.
pub module

import ./money { Money }
import ./packs { CoinKind, Coins, Draw, Lot, Purchase }

// Whichever is chosen, coins of the same kind are spent in the order that they were bought.
pub type SpendingOrder =
  | pack_by_pack  // a pack's paid coins, then its bonus coins, then the next pack
  | paid_first    // every paid coin before any bonus coin
  | bonus_first   // every bonus coin before any paid coin

pub data NotEnoughCoins { needed: Coins, held: Coins }
pub data TotalTooLarge {}

NotEnoughCoins is Shown {
  fn text(self) -> Text {
    "the gift costs {@needed.with_noun("coin", "coins")}, but the viewer has {@held}"
  }
}

TotalTooLarge is Shown {
  fn text(self) -> Text {
    "the purchases add up to more coins or money than can be counted"
  }
}

pub type Wallet {
  // The lots that still have coins, oldest first.
  paid: Deque<Lot> = Deque(),
  bonus: Deque<Lot> = Deque(),
  pub readonly purchase_count: Int = 0,
  pub readonly coins: Coins = 0,
  pub readonly total_paid: Money = 0,
}

pub fn Wallet.new() -> Wallet { Wallet {} }

pub fn Wallet.buy(edit self, purchase: Purchase) fails TotalTooLarge {
  // Every other total is a part of one of these, so none of them can overflow later.
  coins = @coins.checked_add(purchase.paid_coins)?.checked_add(purchase.bonus_coins)
    else fail TotalTooLarge {}
  total_paid = @total_paid.checked_add(purchase.price) else fail TotalTooLarge {}

  @coins = coins
  @total_paid = total_paid
  @purchase_count += 1
  if purchase.paid_coins > 0 { @paid.push_back(Lot.new(@purchase_count, purchase, :paid)) }
  if purchase.bonus_coins > 0 { @bonus.push_back(Lot.new(@purchase_count, purchase, :bonus)) }
}

// Spends coins, and says which they were, in the order that they were spent.
pub fn Wallet.spend(edit self, coins: Coins, order: SpendingOrder) -> List<Draw>
    fails NotEnoughCoins {
  if coins > @coins { fail NotEnoughCoins { needed: coins, held: @coins } }

  var draws = List<Draw>(), needed = coins
  while needed > 0 {
    draw = @spend_from_next_lot(needed, order)
    needed -= draw.coins
    draws.push(draw)
  }

  draws
}

fn Wallet.spend_from_next_lot(edit self, needed: Coins, order: SpendingOrder) -> Draw {
  draw = match @next_kind(order) {
    :paid => spend_from_oldest(edit @paid, needed)
    :bonus => spend_from_oldest(edit @bonus, needed)
  }

  @coins -= draw.coins
  draw
}

fn Wallet.next_kind(self, order: SpendingOrder) -> CoinKind {
  paid = @paid.first() else return :bonus
  bonus = @bonus.first() else return :paid
  match order {
    :pack_by_pack => if paid.purchase_number <= bonus.purchase_number { :paid } else { :bonus }
    :paid_first => :paid
    :bonus_first => :bonus
  }
}

fn spend_from_oldest(edit lots: Deque<Lot>, needed: Coins) -> Draw {
  edit lot = lots[0]
  draw = lot.spend(min(needed, lot.coins_left()))
  if lot.coins_left() == 0 { lots.pop_front() }
  draw
}
