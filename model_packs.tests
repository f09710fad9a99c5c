// The packs that both slow models generate. What a pack is charged is worked out here without the
// library's code.
import ./dates { Day }
import ./money { Percent, Price }
import ./names { Name }
import ./packs { Purchase }

pub type Few = Int where 0 <= it <= 12
pub type Rate = Int where 0 <= it <= 100
pub type Cents = Int where 1 <= it <= 2000

// A pack with no paid coins is free. `flat` places the flat fee between nothing and all that the
// price has left to cover it.
pub data Pack { cents: Cents, paid: Few, bonus: Few, tax: Rate, fee: Rate, flat: Rate }

// What a whole pack was charged, in cents.
pub data Charges { price: Int = 0, tax: Int = 0, percent_fee: Int = 0, flat_fee: Int = 0 }

pub fn Charges.fee(self) -> Int { @percent_fee + @flat_fee }

// The nearest whole number to `amount * part / out_of`. A half goes up.
pub fn rounded(amount: Int, part: Int, out_of: Int) -> Int {
  if part == 0 { return 0 }
  amount * part / out_of + if amount * part % out_of * 2 >= out_of { 1 } else { 0 }
}

pub fn Pack.charges(self) -> Charges {
  if @paid == 0 { return Charges {} }
  tax = rounded(@cents, @tax, 100 + @tax)
  percent_fee = rounded(@cents - tax, @fee, 100)
  Charges { price: @cents, tax, percent_fee, flat_fee: (@cents - tax - percent_fee) * @flat / 100 }
}

pub fn Pack.purchase(self, store: Name, date: Day? = none) -> Purchase {
  Purchase {
    store,
    price: Price.units(@charges().price),
    paid_coins: @paid,
    bonus_coins: @bonus,
    tax_percent: Percent(@tax),
    store_fee_percent: Percent(@fee),
    store_fee_flat: Price.units(@charges().flat_fee),
    date,
  }
}
