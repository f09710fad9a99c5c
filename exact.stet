// What each amount on a receipt would be if nothing were rounded. Only claims use this, to say that
// rounding can't eat anyone's share.

part proofs/exact

import ./ledger { are_traced, is_traced }
import ./money { Percent, millionths_per_cent, whole }
import ./packs { Draw, Purchase, is_near_part }
import ./sharing { Party, Recipients, Shares, cohost_is_within_their_place, unassigned_by }

// An exact number of millionths.
pub spec data Ratio { numerator: Int, denominator: Int }

spec fn Ratio.plus(self, other: Ratio) -> Ratio {
  Ratio {
    numerator: @numerator * other.denominator + other.numerator * @denominator,
    denominator: @denominator * other.denominator,
  }
}

// The part is counted as a Percent's `units` are.
spec fn Ratio.percent(self, part: Int) -> Ratio {
  Ratio { numerator: @numerator * part, denominator: @denominator * whole }
}

// Whether an amount is at most `slack` millionths from this one.
pub spec fn Ratio.is_within(self, slack: Int, amount: Int) -> Bool {
  @denominator > 0 and (amount * @denominator - @numerator).abs() <= slack * @denominator
}

pub type Portion = cash | tax | store_fee | proceeds

// Each paid coin stands for an equal part of its pack's own price, tax and fee.
spec fn exact_portion(portion: Portion, coins: Int, pack: Purchase) -> Ratio {
  cents = match portion {
    :cash => pack.price.units
    :tax => pack.tax_cents()
    :store_fee => pack.fee_cents()
    :proceeds => pack.price.units - pack.tax_cents() - pack.fee_cents()
  }

  Ratio { numerator: cents * millionths_per_cent * coins, denominator: pack.paid_coins }
}

// What the coins that were drawn stand for. It reads no amount from the draws themselves.
pub spec fn exact_total(portion: Portion, draws: [Draw], purchases: [Purchase]) -> Ratio {
  last = draws.last() else return Ratio { numerator: 0, denominator: 1 }
  earlier = exact_total(portion, draws[..draws.size - 1], purchases)
  if last.kind == :bonus or not 1 <= last.purchase_number <= purchases.size { return earlier }
  earlier.plus(exact_portion(portion, last.coins, purchases[last.purchase_number - 1]))
}

spec fn exact_share(party: Party, proceeds: Ratio, app_percent: Percent, to: Recipients) -> Ratio {
  agency = (to.agency?.percent else 0).units
  after_app = proceeds.percent(whole - app_percent.units)
  pool = after_app.percent(whole - agency)
  match party {
    :app => proceeds.percent(app_percent.units)
    :agency => after_app.percent(agency)
    :cohost(at) =>
      pool.percent(if 0 <= at < to.cohosts.size { to.cohosts[at].percent.units } else { 0 })
    :creator => pool.percent(unassigned_by(to.cohosts))
  }
}

// The app, any agency, the co-hosts and the creator.
spec fn parties_paid(to: Recipients) -> Int {
  2 + to.cohosts.size + if to.agency is none { 0 } else { 1 }
}

// Whether each share is at most three millionths for each draw, plus one for each party, from its
// exact value.
pub spec fn are_nearly_exact(
  shares: Shares,
  draws: [Draw],
  purchases: [Purchase],
  app_percent: Percent,
  to: Recipients,
) -> Bool {
  every party: Party {
    exact_share(party, exact_total(:proceeds, draws, purchases), app_percent, to)
      .is_within(3 * draws.size + parties_paid(to), shares.millionths_to(party))
  }
}
