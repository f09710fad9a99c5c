// Amounts of money, and how a fraction of one is rounded for a receipt. A statement rounds to whole
// cents by rules of its own, which are in balance.stet and cents.stet.
pub module

// What a store charges, in any one currency that has cents.
pub type Price = Decimal(2) where it >= 0

// An amount on a receipt. A coin is worth about a cent, so its shares need much smaller parts.
pub type Money = Decimal(6) where it >= 0

pub const millionths_per_cent = 10_000

// The most that a viewer can pay in all. Any more couldn't be counted in millionths.
pub const most_paid: Price = 9_223_372_036_854.77

// Four places hold any real tax rate, such as Quebec's 14.975.
pub type Percent = Decimal(4) where 0 <= it <= 100

// 100%, counted as a Percent's `units` are.
pub const whole = 1_000_000

// The code and its claims share these scales, so no other claim would notice a slip in one.
claim whole == Percent(100).units
claim Price.units(100) == 1
claim Money.units(100 * millionths_per_cent) == 1 and Money.units(1_000_000) == 1

// The code and its claims share `most_paid` too, so no other claim would notice if it were too low.
claim (most_paid.units + 1) * millionths_per_cent > Int.max_value()

pub fn as_money(price: Price) -> Money {
  require price <= most_paid

  Money.units(price.units * millionths_per_cent)
}

pub data Fraction { numerator: Int, denominator: Int }
  where 0 <= numerator <= denominator and denominator >= 1

pub fn Fraction.percent(percent: Percent) -> Fraction {
  Fraction { numerator: percent.units, denominator: whole }
}

// The ratio of one price to another. If the total is 0, there's nothing to take.
pub fn Fraction.ratio(part: Price, total: Price) -> Fraction {
  require part <= total

  Fraction { numerator: part.units, denominator: if total == 0 { 1 } else { total.units } }
}

// The whole number that's nearest to `units * numerator / denominator`. A half goes up.
pub spec fn nearest(units: Int, numerator: Int, denominator: Int) -> Int {
  claim if units >= 0 and numerator >= 0 and denominator > 0 {
    -denominator < 2 * (result * denominator - units * numerator) <= denominator
  }

  if denominator <= 0 { 0 } else { (2 * units * numerator + denominator) / (2 * denominator) }
}

// Returns this fraction of an amount, to the nearest millionth.
pub fn Fraction.of(self, amount: Money) -> Money {
  claim result.units == nearest(amount.units, @numerator, @denominator)
  claim result <= amount
  claim if @numerator == @denominator { result == amount }
  claim if @numerator == 0 { result == 0 }

  Money.units(amount.units.mul_div(@numerator, @denominator, :half_up) else never)
}

// Returns this fraction of a price, to the nearest cent.
pub fn Fraction.of_price(self, price: Price) -> Price {
  claim result.units == nearest(price.units, @numerator, @denominator)
  claim result <= price

  Price.units(price.units.mul_div(@numerator, @denominator, :half_up) else never)
}

// The money that takes a running total from `start` to `end`.
//
// Rounding each gift by itself could give the same party the odd millionth every time. A Span
// rounds the running total instead, and takes the difference.
pub data Span { start: Money, end: Money } where start <= end

pub fn Span.amount(self) -> Money {
  claim @start.units + result.units == @end.units

  @end - @start
}

// Removes a fraction of this money and returns it. What's left is a span of the running total of
// what was left, so the next party's cut can be deducted in the same way.
pub fn Span.deduct(edit self, fraction: Fraction) -> Money {
  spec start_cut = nearest((old @start).units, fraction.numerator, fraction.denominator)
  spec end_cut = nearest((old @end).units, fraction.numerator, fraction.denominator)

  claim result.units == end_cut - start_cut
  claim @start.units == (old @start).units - start_cut
  claim @end.units == (old @end).units - end_cut

  // The cut is less than a millionth away from its exact value.
  claim (result.units * fraction.denominator - (old self).amount().units * fraction.numerator).abs()
    < fraction.denominator

  before = fraction.of(@start)
  after = fraction.of(@end)
  self = Span { start: @start - before, end: @end - after }
  after - before
}
