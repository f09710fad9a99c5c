// A purchase of coins, and the cash that each of its coins stands for.
pub module

import ./money { Fraction, Money, Percent, Price, Span, as_money, most_paid, nearest, whole }

pub type Coins = Int where it >= 0
pub type CoinKind = paid | bonus

// A pack of coins. A reward is a pack with no price, whose coins are all bonus coins.
pub data Purchase {
  store: Text,
  price: Price = 0,  // All that the viewer paid, including tax.
  paid_coins: Coins = 0,
  bonus_coins: Coins = 0,
  tax_percent: Percent = 0,        // Of the price without tax.
  store_fee_percent: Percent = 0,  // Of the price without tax.
}
  where price == 0 or paid_coins > 0, "a purchase with a price needs paid_coins",
    price > 0 or paid_coins == 0, "paid_coins need a price, and free coins are bonus_coins"

pub spec fn Purchase.coins_of(self, kind: CoinKind) -> Int {
  if kind == :paid { @paid_coins } else { @bonus_coins }
}

// The cash, tax and store fee that a pack's first coins of one kind stand for, in cents.
pub spec fn Purchase.cash_of_first(self, coins: Int, kind: CoinKind) -> Int {
  if kind == :bonus { 0 } else { nearest(@price.units, coins, @paid_coins) }
}

pub spec fn Purchase.tax_of_first(self, coins: Int, kind: CoinKind) -> Int {
  nearest(@cash_of_first(coins, kind), @tax_percent.units, whole + @tax_percent.units)
}

pub spec fn Purchase.fee_of_first(self, coins: Int, kind: CoinKind) -> Int {
  without_tax = @cash_of_first(coins, kind) - @tax_of_first(coins, kind)
  nearest(without_tax, @store_fee_percent.units, whole)
}

// Coins that were spent together from one lot, and the cash behind them.
pub data Draw {
  purchase_number: Int,  // The viewer's first purchase is 1.
  store: Text,
  kind: CoinKind,
  coins: Coins,
  cash_value: Money,
  tax: Money,
  store_fee: Money,
}

// Tax and the fee come out of the cash, and a bonus coin has none.
pub spec fn Draw.is_sound(self) -> Bool {
  @tax.units + @store_fee.units <= @cash_value.units and (@kind == :paid or @cash_value == 0)
}

// Whether these are the purchase's next coins after `spent` of their kind. Each amount is what a
// running total grew by, so no cent is lost between one draw and the next.
pub spec fn Draw.comes_from(self, purchase: Purchase, spent: Int) -> Bool {
  end = spent + @coins
  @store == purchase.store
    and 0 <= spent < end <= purchase.coins_of(@kind)
    and @cash_value.units
      == purchase.cash_of_first(end, @kind) - purchase.cash_of_first(spent, @kind)
    and @tax.units == purchase.tax_of_first(end, @kind) - purchase.tax_of_first(spent, @kind)
    and @store_fee.units == purchase.fee_of_first(end, @kind) - purchase.fee_of_first(spent, @kind)
}

// However it's rounded, the cash is less than a cent from these coins' part of the price, the tax
// from the exact tax that's included in that cash, and the fee from its percent of what's left.
pub spec fn Draw.is_fair_part_of(self, purchase: Purchase) -> Bool {
  (cash, tax, fee) = (@cash_value.units, @tax.units, @store_fee.units)
  with_tax = whole + purchase.tax_percent.units
  (@kind == :bonus
      or (cash * purchase.paid_coins - purchase.price.units * @coins).abs() < purchase.paid_coins)
    and (tax * with_tax - cash * purchase.tax_percent.units).abs() < with_tax
    and (fee * whole - (cash - tax) * purchase.store_fee_percent.units).abs() < whole
}

// The paid coins of one purchase, or its bonus coins.
pub type Lot {
  pub readonly purchase_number: Int,
  pub readonly purchase: Purchase,
  pub readonly kind: CoinKind,
  pub readonly spent: Coins,
}
  claim @spent <= @coins()
  claim @purchase.price <= most_paid

pub fn Lot.new(purchase_number: Int, take purchase: Purchase, kind: CoinKind) -> Lot {
  require purchase.price <= most_paid

  claim result.purchase_number == purchase_number and result.kind == kind
  claim result.purchase == old purchase and result.spent == 0 and result.cash_spent() == 0

  Lot { purchase_number, purchase, kind, spent: 0 }
}

pub fn Lot.coins(self) -> Coins {
  claim result == @purchase.coins_of(@kind)

  match @kind {
    :paid => @purchase.paid_coins
    :bonus => @purchase.bonus_coins
  }
}

pub fn Lot.coins_left(self) -> Coins {
  claim result + @spent == @purchase.coins_of(@kind)

  @coins() - @spent
}

pub spec fn Lot.cash_spent(self) -> Int { @purchase.cash_of_first(@spent, @kind) }

// The cents of the price that no spent coin has accounted for yet.
pub spec fn Lot.cash_left(self) -> Int {
  if @kind == :bonus { 0 } else { @purchase.price.units - @cash_spent() }
}

// Spends the lot's next coins.
pub fn Lot.spend(edit self, coins: Coins) -> Draw {
  require 1 <= coins <= @coins_left()

  claim self == Lot { ..old self, spent: old @spent + coins }
  claim result.purchase_number == @purchase_number
    and result.kind == @kind
    and result.coins == coins
  claim result.comes_from(@purchase, old @spent)
  claim result.is_fair_part_of(@purchase)
  claim result.is_sound()
  claim if @coins_left() == 0 { @cash_left() == 0 }

  var cash = Span { start: @value_of_first(@spent), end: @value_of_first(@spent + coins) }
  @spent += coins

  cash_value = cash.amount()
  tax = cash.deduct(tax_within_price(@purchase.tax_percent))
  store_fee = cash.deduct(Fraction.percent(@purchase.store_fee_percent))
  Draw {
    purchase_number: @purchase_number,
    store: @purchase.store,
    kind: @kind,
    coins,
    cash_value,
    tax,
    store_fee,
  }
}

fn Lot.value_of_first(self, coins: Coins) -> Money {
  require coins <= @coins() and @coins() > 0

  match @kind {
    :paid =>
      Fraction { numerator: coins, denominator: @purchase.paid_coins }.of(as_money(@purchase.price))
    :bonus => 0
  }
}

// A price includes its tax, so a tax of 20% is 20/120 of it.
fn tax_within_price(tax: Percent) -> Fraction {
  Fraction { numerator: tax.units, denominator: whole + tax.units }
}
