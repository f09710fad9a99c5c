// A purchase of coins, and the cash that each of its coins stands for.
pub module

import ./dates { Day }
import ./money {
  Fraction, Money, Percent, Price, Span, as_money, millionths_per_cent, most_paid, nearest, whole,
}
import ./names { Name }

pub type Coins = Int where it >= 0
pub type CoinKind = paid | bonus

// A pack of coins. A reward is a pack with no price, whose coins are all bonus coins.
pub data Purchase {
  store: Name,
  price: Price = 0,  // All that the viewer paid, including tax.
  paid_coins: Coins = 0,
  bonus_coins: Coins = 0,
  tax_percent: Percent = 0,        // Of the price without tax.
  store_fee_percent: Percent = 0,  // Of the price without tax.
  store_fee_flat: Price = 0,       // Comes out of the price, as the percent fee does.
  date: Day? = none,
}
  where price == 0 or paid_coins > 0, "a purchase with a price needs paid_coins",
    price > 0 or paid_coins == 0, "paid_coins need a price, and free coins are bonus_coins",
    store_fee_flat == 0
      or store_fee_flat <= left_after_percents(price, tax_percent, store_fee_percent),
    "store_fee_flat is more than the price leaves after tax and the percent fee"

pub spec fn Purchase.coins_of(self, kind: CoinKind) -> Int {
  if kind == :paid { @paid_coins } else { @bonus_coins }
}

// The tax and the store's fee that were charged on the whole pack, in cents.
pub spec fn Purchase.tax_cents(self) -> Int {
  nearest(@price.units, @tax_percent.units, whole + @tax_percent.units)
}

pub spec fn Purchase.fee_cents(self) -> Int {
  nearest(@price.units - @tax_cents(), @store_fee_percent.units, whole) + @store_fee_flat.units
}

// The pack's whole price, in millionths.
pub spec fn Purchase.cash(self) -> Int { @price.units * millionths_per_cent }

// The cash, tax and store fee that a pack's first coins of one kind stand for, in millionths.
pub spec fn Purchase.cash_of_first(self, coins: Int, kind: CoinKind) -> Int {
  if kind == :bonus { 0 } else { nearest(@cash(), coins, @paid_coins) }
}

pub spec fn Purchase.tax_of_first(self, coins: Int, kind: CoinKind) -> Int {
  nearest(@cash_of_first(coins, kind), @tax_cents(), @price.units)
}

pub spec fn Purchase.fee_of_first(self, coins: Int, kind: CoinKind) -> Int {
  without_tax = @cash_of_first(coins, kind) - @tax_of_first(coins, kind)
  nearest(without_tax, @fee_cents(), @price.units - @tax_cents())
}

// Coins that were spent together from one lot, and the cash behind them.
pub data Draw {
  purchase_number: Int,  // The viewer's first purchase is 1.
  store: Name,
  kind: CoinKind,
  coins: Coins,
  cash_value: Money,
  tax: Money,
  store_fee: Money,
}

// Tax and the fee come out of the cash, and a bonus coin has none.
pub spec fn Draw.is_sound(self) -> Bool {
  @tax.units + @store_fee.units <= @cash_value.units and (@kind == :paid or @cash_value == 0)
}

// Whether these are the purchase's next coins after `spent` of their kind. Each amount is what a
// running total grew by, so nothing is lost between one draw and the next.
pub spec fn Draw.comes_from(self, purchase: Purchase, spent: Int) -> Bool {
  end = spent + @coins
  @store == purchase.store
    and 0 <= spent < end <= purchase.coins_of(@kind)
    and @cash_value.units
      == purchase.cash_of_first(end, @kind) - purchase.cash_of_first(spent, @kind)
    and @tax.units == purchase.tax_of_first(end, @kind) - purchase.tax_of_first(spent, @kind)
    and @store_fee.units == purchase.fee_of_first(end, @kind) - purchase.fee_of_first(spent, @kind)
}

// However it's rounded, the cash is less than a millionth from these coins' part of the price. So
// is the tax from the pack's own ratio of that cash, and the fee from its ratio of what's left.
pub spec fn Draw.is_fair_part_of(self, purchase: Purchase) -> Bool {
  (cash, tax, fee) = (@cash_value.units, @tax.units, @store_fee.units)
  price = purchase.price.units
  (@kind == :bonus or is_near_part(cash, purchase.cash(), @coins, purchase.paid_coins))
    and is_near_part(tax, cash, purchase.tax_cents(), price)
    and is_near_part(fee, cash - tax, purchase.fee_cents(), price - purchase.tax_cents())
}

// Whether an amount is less than a millionth from `total * part / out_of`, where 0/0 is nothing.
pub spec fn is_near_part(amount: Int, total: Int, part: Int, out_of: Int) -> Bool {
  if out_of == 0 { amount == 0 } else { (amount * out_of - total * part).abs() < out_of }
}

// The paid coins of one purchase, or its bonus coins.
pub type Lot {
  pub readonly purchase_number: Int,
  pub readonly purchase: Purchase,
  pub readonly kind: CoinKind,
  pub readonly spent: Coins,
}
  claim @spent <= @coins()
  claim @purchase.price <= most_paid

pub fn Lot.new(purchase_number: Int, take purchase: Purchase, kind: CoinKind) -> Lot {
  require purchase.price <= most_paid

  claim result.purchase_number == purchase_number and result.kind == kind
  claim result.purchase == old purchase and result.spent == 0 and result.cash_spent() == 0

  Lot { purchase_number, purchase, kind, spent: 0 }
}

pub fn Lot.coins(self) -> Coins {
  claim result == @purchase.coins_of(@kind)

  match @kind {
    :paid => @purchase.paid_coins
    :bonus => @purchase.bonus_coins
  }
}

pub fn Lot.coins_left(self) -> Coins {
  claim result + @spent == @purchase.coins_of(@kind)

  @coins() - @spent
}

pub spec fn Lot.cash_spent(self) -> Int { @purchase.cash_of_first(@spent, @kind) }

// The millionths of the price that no spent coin has accounted for yet.
pub spec fn Lot.cash_left(self) -> Int {
  if @kind == :bonus { 0 } else { @purchase.cash() - @cash_spent() }
}

// Spends the lot's next coins.
pub fn Lot.spend(edit self, coins: Coins) -> Draw {
  require 1 <= coins <= @coins_left()

  claim self == Lot { ..old self, spent: old @spent + coins }
  claim result.purchase_number == @purchase_number
    and result.kind == @kind
    and result.coins == coins
  claim result.comes_from(@purchase, old @spent)
  claim result.is_fair_part_of(@purchase)
  claim result.is_sound()
  claim if @coins_left() == 0 { @cash_left() == 0 }

  var cash = Span { start: @value_of_first(@spent), end: @value_of_first(@spent + coins) }
  @spent += coins

  (tax_ratio, fee_ratio) = @purchase.tax_and_fee_ratios()
  cash_value = cash.amount()
  tax = cash.deduct(tax_ratio)
  store_fee = cash.deduct(fee_ratio)
  Draw {
    purchase_number: @purchase_number,
    store: @purchase.store,
    kind: @kind,
    coins,
    cash_value,
    tax,
    store_fee,
  }
}

fn Lot.value_of_first(self, coins: Coins) -> Money {
  require coins <= @coins() and @coins() > 0

  match @kind {
    :paid =>
      Fraction { numerator: coins, denominator: @purchase.paid_coins }.of(as_money(@purchase.price))
    :bonus => 0
  }
}

// Tax and the fee were charged in whole cents, so the coins share those amounts and not the
// percents. The tax is a part of the price, and the fee is a part of the price without tax.
fn Purchase.tax_and_fee_ratios(self) -> (Fraction, Fraction) {
  (tax, percent_fee) = tax_and_percent_fee(@price, @tax_percent, @store_fee_percent)
  (Fraction.ratio(tax, @price), Fraction.ratio(percent_fee + @store_fee_flat, @price - tax))
}

fn tax_and_percent_fee(price: Price, tax_percent: Percent, fee_percent: Percent) -> (Price, Price) {
  tax = tax_within_price(tax_percent).of_price(price)
  (tax, Fraction.percent(fee_percent).of_price(price - tax))
}

// The most that a flat fee can be. Any more would leave the app and the creator less than nothing.
fn left_after_percents(price: Price, tax_percent: Percent, fee_percent: Percent) -> Price {
  spec without_tax =
    price.units - nearest(price.units, tax_percent.units, whole + tax_percent.units)

  claim result.units == without_tax - nearest(without_tax, fee_percent.units, whole)

  (tax, percent_fee) = tax_and_percent_fee(price, tax_percent, fee_percent)
  price - tax - percent_fee
}

// A price includes its tax, so a tax of 20% is 20/120 of it.
fn tax_within_price(tax: Percent) -> Fraction {
  Fraction { numerator: tax.units, denominator: whole + tax.units }
}
